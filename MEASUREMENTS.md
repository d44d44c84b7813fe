# Measurements
These are the figures behind [README.md's account](README.md#whats-quick-and-what-can-be-slow-or-large) of what's quick, and what can be slow or large.

## Without rules
A key or a condition stores each different branch once. Each inserted value is stored once too, and smaller maps share it. Without rules, a key that gets one insert or removal under each of twenty single options has at most 231 branches, whatever the options are called and whatever order those come in. **Replacements can make a key larger:** an insert, eighteen replacements and a removal, each under a single option, can make 1,555.

We measured these with twenty options and no rules. An edit's time includes building its condition, and the memory is the whole program's peak.

| Keys | What each one gets | An edit | A lookup | Memory |
|-|-|-|-|-|
| 20,000 | Five edits, each under one option | 0.5 µs | 2 µs | 15 MB |
| 20,000 | Five edits, each under three options | 3 µs | 16 µs | 41 MB |
| 2,000 | Twenty colours, from o01 up to o20 | 12 µs | 75 µs | 14 MB |
| 2,000 | The same, from o20 down to o01 | 0.5 µs | 17 µs | 5 MB |
| 200 | Twenty values, each under three options | 30 µs | 0.8 ms | 25 MB |
| 1 | A value for each combination of 14 options | 12 µs | 30 ms | 28 MB |
| 1 | A value for each combination of all twenty | 30 µs | 5 s | 2.1 GB |

`replace` reads every branch of every key, and edits only the keys that change. With four edits in each of 20,000 keys, it took 2 ms to find nothing and 20 ms to change them all. It took about as long, or less, for 2,000 such keys with exactly one option on in each of four groups, and 0.1 s for the last row's key.

## Memory
**A key's memory follows what it holds now,** and so does the time of later calls, with or without rules. As soon as a value is left in none of a key's allowed combinations, the key lets go of it, which frees it unless another key or map shares it.

To keep edits quick, a key of over 40 branches may hold back old branches, but **always fewer than half as many as it has now.** It then keeps an index too, and we measured 200 to 260 bytes for each branch that it has now, against about 35 without, apart from the values. And like an ordinary Map, the map keeps a removed key's place for a later key. `choose()` with no options returns a map that holds nothing back.

**Some keys are still large.** Nothing limits them, so many such keys, or one with more options, can use up your memory.
- A key with a different value in every combination has nothing to share, and doubles with each option. One whose values follow no pattern shares little.
- A key can double with each pair of options that act together, if the pairs interleave in the order of names. Ten inserts under "o01 and o11", "o02 and o12" and so on make about 2,000 branches, and a lookup then takes a millisecond.

**With hundreds of options, a lookup can take far more memory than its key,** even with no rules. One insert under each of 500 options, in order of name, took about 4 s and 40 MB in all, and the key's lookup then took 3 s and 1.2 GB. With 250 options that lookup took 160 MB, so it grows about eightfold when the options double.

## Conditions
**Join many conditions with `all_of` or `any_of`.** Each `and` or `or` copies its condition, so joining 3,000 exact combinations one at a time takes 0.6 seconds, where `any_of` takes 14 ms.

**`terms` and printing are only meant to be quick up to about twenty options.** There a short formula prints quickly, but a condition can have half a million terms, which take up to a few seconds and 500 MB to list. With more options even a short formula can be slow: one over sixty took 14 seconds and about 3 GB for twenty terms. `holds` and `options` don't have this cost.

## With rules
A map with no rules pays nothing that we could measure, and rules are only meant to be quick up to about twenty options. Each key also stores where it's forbidden, so even a simple one can be as large as `allowed()`, and `add_rule` edits every key. A lookup searches for each value's fewest options.

| The rules | Keys | What each one gets | All its edits | A lookup | Memory |
|-|-|-|-|-|-|
| One option needs another | 2,000 | Five edits, each under three options | 16 µs | 0.2 ms | 12 MB |
| Exactly one of twenty | 200 | Twenty colours | 70 µs | 0.4 ms | 7 MB |
| Exactly one in each of four groups | 2,000 | Four edits, under five options in all | 20 µs | 0.1 ms | 39 MB |
| The same, with the groups' names interleaved | 2,000 | The same | 80 µs | 1 ms | 83 MB |
| Exactly one in each of ten interleaved pairs | 200 | The same | 1 ms | 5 ms | 106 MB |
| A list of 500 random combinations | 20 | The same | 0.7 ms | 18 ms | 19 MB |
| The same | 1 | Five edits, each under three options | 0.8 ms | 7 s | 680 MB |

Adding one more rule to those maps took from 7 to 230 µs a key. A group is cheapest if its names sort together, as `paint_red` and `paint_blue` do.

**A refusal takes little more memory than adding the rules did.** It keeps one more condition each time that the number of rules doubles. With 3,000 rules that each withdraw one build, the program took 6 MB, and 8 to 11 MB with a refusal, which took 0.03 to 0.3 s. With 10,000 it took 19 MB, and 26 MB with a refusal. The exception is where an early rule is all that keeps the later ones simple, since the refusal has to try them without it. With twenty options that took up to 15 MB more. With forty it took 530 MB and 7 s, where one rule turned the first twenty off, each of the rest needed one of those, and the refused rule asked for any of the rest.

**A lookup can take minutes under rules that follow no pattern,** such as a list of builds. `get`, `to_map`, `keys` and `replace` don't search, and stay quick.
- It's slow if an answer needs about ten options or more, as in the table's last row. The search then has to rule out most of the smaller sets of options one by one.
- It's also slow if the key has many values, even with shorter answers, since each has a search of its own. With one rule that lists random builds over twenty options, and a different value in each, a lookup took 3 s for 250 builds, 12 s for 500, and 45 to 60 s for 1,000. On another machine the last two took 28 s and two minutes.

## The limits that the scripts hold
- test/full_size.stet runs a large catalog and the longest formula with twenty options, and one condition with a thousand. It sets no limits.
- test/paint_colours.stet holds six catalogs to 3 seconds and 200 MB each.
- test/rules_at_size.stet holds catalogs with rules, and a replacement in 2,000 keys, to 10 seconds and 200 MB each.
- test/old_values.stet holds keys that once had large values to 100 MB.
- test/refusals.stet holds refusals to twice the memory of adding their rules.
