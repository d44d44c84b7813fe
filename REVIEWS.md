# Reviews

## 2027-01-08, of commit 2b27ab8
**No bug found.** I tried the package from built programs that import it:
- 3,000 random histories of 60 inserts, removals, replacements, rules and choices, over three to eight oddly named options, against a plain table. Values, the keys that `replace` lists, earlier copies and refusals all agreed. So did what's only tested: terms with nothing to spare, ties between single options, equal lookups from equal maps, wording after a replacement, and the order of options and rules.
- Keys and values that are Decimals, optionals, tuples, records, lists, trees and Conditions. Also a map with no options, eight tasks editing copies of one map, and README.md's three examples.
- About 160 pairs of rules and a key over twenty options: groups, pairs, chains, packs, counts and a budget, with up to 16,384 values. Where the rules follow a pattern, most lookups took under a second, and the slowest took 6 s.
- A replacement in a million keys (0.2 s), values of 1 MB, and a condition on 100,000 options.

### For the owner to decide
The documents name each of these gaps. I tried them, and they could hurt a user.

1. **A lookup under a list of builds can take minutes, and is slow sooner than README.md says.** You accepted this limit as README.md gives it: 7 s, where an answer needs "about ten options or more". But the time also grows with the number of values. Take twenty options, one rule that's `any_of` some random exact combinations, and one key with a different value in nearly each, such as a build number. One lookup took 11 s for 500 builds, 45 s for 1,000 and **159 s for 2,000**, though no answer named more than eight options. The inserts took 0.3 s at most. Is that still acceptable? If so, README.md should give this case too.
2. **Replacing by a value that a key already has can't be undone** (NOTES.md's open question). Wheel is B1, and B2 under sport. Replace B1 by B2, and then B2 by B1: wheel is now B1 "always", so the sport car has lost its B2. The list of keys doesn't say which ones merged. Only a copy made beforehand gets it back.
3. **A lookup's condition answers for a car that can't be built.** With exactly one of petrol, diesel and electric, and a pump under petrol or diesel, the pump's condition is "not electric". So `holds([])` and `holds(["eletric"])` both say that it's fitted. README.md warns of this and points to `get`, and you've already decided that `holds` refuses no name.
4. **Far beyond twenty options, a lookup needs much more memory than its key.** With no rules, and one insert under each of 500 options in order of name, the inserts took 29 MB, and one lookup then took 1.2 GB. With 1,000 options the inserts took 44 s, and the lookup 18 s and 9.4 GB. README.md only says that a key with more options can use up your memory.
