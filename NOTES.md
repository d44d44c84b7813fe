# Notes

## Rules that must always hold
A combination is *allowed* if it agrees with a map's choices and meets all of that map's rules.

1. An insert or a removal changes its key in just the allowed combinations that meet its condition, and changes no other key.
2. A replacement turns the old value into the new one in just the allowed combinations that meet its condition, and changes nothing else. It lists exactly the keys that changed there, each once.
3. A map always has an allowed combination, and stands for those alone. Fixing options or adding a rule changes no value in the ones that stay allowed, and fixing every option gives that combination's ordinary map. A map never gives the parts for a forbidden combination, or lists a key or a value that only forbidden ones have.
4. Adding a rule, choosing options and editing (inserting, removing or replacing) give equal maps in any order, if none is refused.
5. A lookup gives each value once, counting absence as a value. In each allowed combination exactly one of its conditions holds, which is the one for the value that the key has there.
6. A lookup's condition names as few options as any that picks out the same allowed combinations, and has no term, or option in a term, to spare there. So without rules, an option that makes no difference to a key never appears in its answer.
7. Maps are equal just when their options, choices, allowed combinations and entries there are the same, and equal maps give equal lookups.
8. `holds`, `terms` and the printed formula each say exactly where a condition holds.
9. A call that's refused changes nothing. A refusal for one combination names the first rule that it breaks. One for a choice or a new rule names rules that together leave no combination, none of which could be left out, in the order that they were added.
10. A refusal takes little more memory than adding the map's rules did, except where an early rule is all that keeps the later ones simple. It may take more there, since it has to combine the later rules without that one.
11. A key or a condition stores each different branch once. So without rules, a key with one insert or removal under each of twenty single options has at most 231 branches, whatever their names and order. Replacements can make a key larger.
12. The memory that a key takes, and the time of later calls, follow what it holds now and not what it once held, with or without rules.

## Other rules
- Where several sets of rules would explain a refusal, it names the one that's left by going from the last rule to the first, and dropping each that the rest can do without.
- A printed condition puts an option's name in double quotes unless it's one word of ASCII letters, digits, `_` and `-`, and isn't `and`, `or`, `not`, `always` or `never`. Only `"` and `\` are escaped there, and an error's message escapes nothing.
- The order of the entries in `keys()`, `to_map`, a lookup and a replacement's list isn't promised, and may differ between maps that are `==`.
- An option that's declared twice, or chosen the same way twice, counts once.
- A condition is only checked for the options that it depends on, so `x or not x` is accepted even if the map has no `x`. That goes for a rule too, such as at most one of just `x`.
- A rule is kept, and its name is taken, even if it forbids nothing new. Any text can be a name, including an option's.
- Exactly one of no options never holds, and at most one of them always does.
