# Notes

## Open questions about the spec
- **Should a "reduced" tree also share branches that are alike?** Here it only drops tests that make no difference. So twenty inserts into one key, each under an option that sorts after the last, make a million leaves and take about 100 MB. Sharing would make that about 200 nodes, but needs a new representation and new proofs, and some keys would still be large.
- **Does printing have to stay fast far beyond twenty options?** Here terms have nothing to spare, which can take exponential time even on a small tree. Listing the tree's paths would follow its size, but would print `a or b` as `a or (b and not a)`.
- **Does a smaller map remember what was chosen?** Here it does. After choosing `sunroof`, an edit under `not sunroof` changes nothing. Otherwise the same edit couldn't give the same result before and after the choice.
- **Is the set of options declared?** Here it is, when the map is made, and any other name is refused. Otherwise a misspelled option would silently give the wrong parts list.
- **Can an option have more than two settings?** Here it can't, since twenty features are said to make a million combinations.
- **Should `holds` refuse a bad name, as `get` does?** Here it refuses none, and ignores those that it doesn't depend on, since a condition belongs to no map. So `holds(["towbr"])` answers for a car with no towbar. To refuse that, a lookup's conditions would have to carry their map's options.

## Rules that must always hold
1. An edit changes its key in just the combinations that meet its condition, and changes no other key.
2. Choosing options and then editing gives the same map as editing and then choosing.
3. A lookup's conditions never overlap, and together cover every combination, including those where the key is absent.
4. A lookup gives each value once, under the condition where the key really has it, and gives no value that can't occur.
5. An option that makes no difference to a key never appears in its answer.
6. Fixing options changes no value in the combinations that are left, and fixing them all gives that combination's ordinary map.
7. A call that's refused changes nothing.
8. `holds`, `terms` and the printed formula each say exactly where a condition holds.

## Other rules
- A printed condition puts an option's name in double quotes unless it's one word of ASCII letters, digits, `_` and `-`, and isn't `and`, `or`, `not`, `always` or `never`. Only `"` and `\` are escaped there, and an error's message escapes nothing.
- The order of the entries in `keys()`, `to_map` and a lookup isn't promised, and may differ between maps that are `==`.
- An option that's declared twice, or chosen the same way twice, counts once.
- A condition is only checked for the options that it depends on, so `x or not x` is accepted even if the map has no `x`.
