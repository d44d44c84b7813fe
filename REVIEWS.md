# Reviews

## 2027-01-08, of commit 2b27ab8
**No bug found.** I tried the package from built programs that import it:
- 3,000 random histories of 60 inserts, removals, replacements, rules and choices, over three to eight oddly named options, against a plain table. Values, the keys that `replace` lists, earlier copies and refusals all agreed. So did what's only tested: terms with nothing to spare, ties between single options, equal lookups from equal maps, wording after a replacement, and the order of options and rules.
- Keys and values that are Decimals, optionals, tuples, records, lists, trees and Conditions. Also a map with no options, eight tasks editing copies of one map, and README.md's three examples.
- About 160 pairs of rules and a key over twenty options: groups, pairs, chains, packs, counts and a budget, with up to 16,384 values. Where the rules follow a pattern, most lookups took under a second, and the slowest took 6 s.
- A replacement in a million keys (0.2 s), values of 1 MB, and a condition on 100,000 options.

### For the owner to decide
The documents name each of these gaps. I tried them, and they could hurt a user.

1. **A lookup under a list of builds can take minutes, and is slow sooner than README.md says.** You accepted this limit as README.md gives it: 7 s, where an answer needs "about ten options or more". But the time also grows with the number of values. Take twenty options, one rule that's `any_of` some random exact combinations, and one key with a different value in nearly each, such as a build number. One lookup took 11 s for 500 builds, 45 s for 1,000 and **159 s for 2,000**, though no answer named more than eight options. The inserts took 0.3 s at most. Is that still acceptable? If so, README.md should give this case too.
2. **Replacing by a value that a key already has can't be undone** (NOTES.md's open question). Wheel is B1, and B2 under sport. Replace B1 by B2, and then B2 by B1: wheel is now B1 "always", so the sport car has lost its B2. The list of keys doesn't say which ones merged. Only a copy made beforehand gets it back.
3. **A lookup's condition answers for a car that can't be built.** With exactly one of petrol, diesel and electric, and a pump under petrol or diesel, the pump's condition is "not electric". So `holds([])` and `holds(["eletric"])` both say that it's fitted. README.md warns of this and points to `get`, and you've already decided that `holds` refuses no name.
4. **Far beyond twenty options, a lookup needs much more memory than its key.** With no rules, and one insert under each of 500 options in order of name, the inserts took 29 MB, and one lookup then took 1.2 GB. With 1,000 options the inserts took 44 s, and the lookup 18 s and 9.4 GB. README.md only says that a key with more options can use up your memory.

## 2027-01-08, of commit c1fb93a
**Two bugs, both about memory and time. I saw no wrong answer.** I looked where the review above didn't:
- Adding the package to a new project and releasing it, which proves some of its claims again for the user's types. All 14 programs, each with other key and value types, released and ran, in 18 to 70 s a release.
- About 3,000 random maps with rules over all twenty options. No term or option was spare in 36,000 terms. Ties, wording after a replacement, and lookups of equal maps were right, and writing a lookup's answer back gave an equal map.
- The calls other than `lookup`, with up to 10,000 rules, and keys that grow large and then small again.
- Lookups of a total price, and of up to 786,432 values, under rules that follow a pattern. The slowest took 26 s. Exactly one of 500 colours took 8 s.

### Bugs
1. **In a map with a rule, a key that's left with a single value keeps all its old values in memory.**
   - Input: the options o01 to o20, towbar and cooling, with the rule that exactly one of o01 to o20 is on. For each of 200 keys in turn, insert a different text of 1 MB under each of o01 to o20, and then insert "grey" with no condition.
   - Right: about 22 MB, which is what it takes without the rule. A lookup gives just grey "always", and NOTES.md says that replaced values are only kept until edits "have left it with a single value".
   - Seen: **3.8 GB**, so nearly all 4,000 replaced texts. The only rule can also be "cooling or not towbar", which no edit names. Removing the key before inserting grey brings it down to 24 MB.
   - It costs time too, though README.md says that a call's cost follows the number of different branches. With the rule "o20 or not o19", give one key a value for each combination of o01 to o18, and then one value with no condition. 1,000 replacements that find nothing then took **12 to 16 s**, against under 1 ms without the rule.
2. **Twenty edits under single options can make a key of 1,555 branches, if some are replacements.** This one is minor.
   - Input: the options o01 to o20, and no rules. Insert 0 under o10. For n from 1 to 9, replace 0 by n under option n, and then n by 0 under option n + 10. Then remove the key under o20.
   - Right: README.md says that such a key "has at most 231", and NOTES.md's rule 9 that it stays small. Both documents count a replacement as an edit. Those sentences are older than `replace`, so you may only want them for inserts and removals.
   - Seen: 1,555 branches. Editing and looking up 2,000 such keys took 4.7 s and 86 MB, where README.md gives 14 MB for its 2,000 keys of twenty colours.

### For the owner to decide
1. **Without rules, a small key can keep its old values too.** NOTES.md allows this, but README.md doesn't warn of it, and lists as tested "that replaced branches don't pile up". Take bug 1's input with no rule, and end each key with black under o01 and grey under not o01. Each key has two short values, and the program took 3.8 GB.
2. **With very many rules, refusing a new one takes far more memory than the map.** README.md gives no cost for a refusal. With 1,000 random rules of eight options each, the program took under 15 MB, and one refused `add_rule` then took 4 s and 590 MB. With 10,000 rules that each forbid one exact combination, it was 21 MB, and then 7 s and 1.6 GB. With 100 rules of four options it took 29 ms.
