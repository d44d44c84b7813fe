# Notes

## Open questions about the spec
None.

## Rules that must always hold
1. An edit changes its key in just the combinations that meet its condition, and changes no other key.
2. Choosing options and then editing gives the same map as editing and then choosing.
3. A lookup's conditions never overlap, and together cover every combination, including those where the key is absent.
4. A lookup gives each value once, under the condition where the key really has it, and gives no value that can't occur.
5. An option that makes no difference to a key never appears in its answer.
6. Fixing options changes no value in the combinations that are left, and fixing them all gives that combination's ordinary map.
7. A call that's refused changes nothing.
8. `holds`, `terms` and the printed formula each say exactly where a condition holds.
9. A key or a condition stores each different branch once. So a key with one edit under each of twenty single options stays small, whatever their names and order.

## Other rules
- A key of over 64 branches may keep replaced values in memory until edits have made it half as large again, or have left it with a single value.
- A printed condition puts an option's name in double quotes unless it's one word of ASCII letters, digits, `_` and `-`, and isn't `and`, `or`, `not`, `always` or `never`. Only `"` and `\` are escaped there, and an error's message escapes nothing.
- The order of the entries in `keys()`, `to_map` and a lookup isn't promised, and may differ between maps that are `==`.
- An option that's declared twice, or chosen the same way twice, counts once.
- A condition is only checked for the options that it depends on, so `x or not x` is accepted even if the map has no `x`.
