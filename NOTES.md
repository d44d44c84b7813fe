# Notes

## Open questions about the spec
- May a refusal take more memory if an early rule is all that keeps the later ones simple? To show that the early rule is needed, it has to combine the others without it, which adding them never did. We let it, since a search that kept nothing could be far slower than today, and naming the rule untried would break rule 12. With twenty options that took up to 15 MB more, but it can double with each further pair of options. README.md has an example.

## Rules that must always hold
A combination is *allowed* if it agrees with a map's choices and meets all of that map's rules.

1. An insert or a removal changes its key in just the allowed combinations that meet its condition, and changes no other key.
2. Adding a rule, choosing options and editing (inserting, removing or replacing) give equal maps in any order, if none is refused.
3. In each allowed combination, exactly one of a lookup's conditions holds, including where the key is absent.
4. A lookup gives each value once, under a condition that picks out the allowed combinations where the key really has it.
5. A lookup's condition names as few options as any that picks out the same allowed combinations, and has no term, or option in a term, to spare there. So without rules, an option that makes no difference to a key never appears in its answer.
6. Fixing options or adding a rule changes no value in the combinations that stay allowed, and fixing them all gives that combination's ordinary map.
7. A call that's refused changes nothing.
8. `holds`, `terms` and the printed formula each say exactly where a condition holds.
9. A key or a condition stores each different branch once. So without rules, a key with one insert or removal under each of twenty single options has at most 231 branches, whatever their names and order. Replacements can make a key larger.
10. A map always has an allowed combination. It never gives the parts for a forbidden one, or lists a key or a value that only forbidden ones have.
11. Maps are equal just when their options, choices, allowed combinations and entries there are the same, and equal maps give equal lookups.
12. A refusal for one combination names the first rule that it breaks. One for a choice or a new rule names rules that together leave no combination, none of which could be left out, in the order that they were added.
13. A replacement leaves each allowed combination's parts list as it was, except that the old value becomes the new one if the combination meets the condition.
14. A replacement lists exactly the keys that changed in some allowed combination, each once.
15. The memory that a key takes, and the time of later calls, follow what it holds now and not what it once held, with or without rules.
16. A refusal takes little more memory than adding the map's rules did. The open question above gives the one exception.

## Other rules
- Where several sets of rules would explain a refusal, it names the one that's left by going from the last rule to the first, and dropping each that the rest can do without.
- A printed condition puts an option's name in double quotes unless it's one word of ASCII letters, digits, `_` and `-`, and isn't `and`, `or`, `not`, `always` or `never`. Only `"` and `\` are escaped there, and an error's message escapes nothing.
- The order of the entries in `keys()`, `to_map`, a lookup and a replacement's list isn't promised, and may differ between maps that are `==`.
- An option that's declared twice, or chosen the same way twice, counts once.
- A condition is only checked for the options that it depends on, so `x or not x` is accepted even if the map has no `x`. That goes for a rule too, such as at most one of just `x`.
- A rule is kept, and its name is taken, even if it forbids nothing new. Any text can be a name, including an option's.
- Exactly one of no options never holds, and at most one of them always does.
