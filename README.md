# variantmap
One map that stands for every combination of a set of options. You insert and remove entries under conditions, and a lookup returns a key's different values with the condition for each. A product with twenty optional features has a million parts lists, and this keeps them all without listing them.

Add the package to your project with `stet add PATH/TO/THIS/FOLDER local/variantmap`.

```stet
import local/variantmap { Condition, VariantMap }

fn main() {
  var parts = VariantMap<Text, Text>.new(["sport", "sunroof", "towbar"])
  parts.insert("roof", "steel")
  parts.insert("roof", "glass", when: Condition.on("sunroof"))
  parts.insert("hitch", "ball", when: Condition.on("towbar"))
  parts.remove("hitch", when: Condition.on("sport"))

  // Prints "absent if sport or not towbar", and "ball if towbar and not sport".
  for value, when in parts.lookup("hitch") { Console.print("{value else "absent"} if {when}") }

  // Fixing some options gives a smaller map. This prints "ball if towbar", and "absent if not towbar".
  touring = parts.choose(off: ["sport"])
  for value, when in touring.lookup("hitch") { Console.print("{value else "absent"} if {when}") }

  // Fixing them all gives an ordinary Map. This prints "glass".
  order = touring.to_map(on: ["sunroof"])
  Console.print(order["roof"])
}
```

demo/main.stet is a longer example.

## The map
| Call | What it does |
|-|-|
| `VariantMap<K, V>.new(options)` | Makes an empty map over these options, each of which can be on or off. |
| `insert(key, value, when)` | Sets the key wherever the condition holds, over any earlier edit. Without `when`, that's everywhere. |
| `remove(key, when)` | Makes the key absent wherever the condition holds. |
| `lookup(key)` | Returns a `Map<V?, Condition>` of each value that the key can have. `none` stands for absence. |
| `choose(on, off)` | Returns a smaller map with those options fixed. It remembers them, so once `sport` is on, an edit under `sport` applies everywhere, and one under `not sport` does nothing. |
| `to_map(on)` | Returns the ordinary Map in which those options are on, and all other open ones are off. |
| `get(key, on)` | Returns one value of that Map, without building it. |
| `keys()` | Lists the keys that are present in at least one combination. |
| `open_options()` | Lists the options that haven't been chosen, in the order that they were declared. |

A call fails with `:unknown(option)` if it depends on an option that the map wasn't made with, and with `:contradicted(option)` if it would choose an option to be both on and off. Either way nothing changes. Two maps are `==` if they have the same options, the same choices and the same entries in every combination.

Keys and values can be of any owned type that can be copied and be a Map's key. That leaves out Maps, Sets and floats, so keep a price as a Decimal.

## Conditions
| Call | What it does |
|-|-|
| `Condition.on(option)`, `Condition.off(option)` | Tests one option. |
| `Condition.always()`, `Condition.impossible()` | Holds everywhere, or nowhere. |
| `a.and(b)`, `a.or(b)`, `a.unless(b)`, `a.negated()` | Combines conditions. |
| `Condition.all_of(list)`, `Condition.any_of(list)` | Combines any number of them. |
| `Condition.exactly_one_of(options)`, `Condition.at_most_one_of(options)` | Limits how many of these options are on. A name that's repeated counts once. |
| `holds(on)` | Says whether it holds when just those options are on. It can't tell that a name is misspelled or contradicts a choice, so use the map's `get` for outside input. |
| `options()` | Lists the options that make a difference to it. |
| `terms()` | Lists the ways to meet it, each as a `Term { on, off }`. They may overlap, but have nothing to spare. It prints as these, too. |

Conditions are `==` if they mean the same, however they were built.

## Size and speed
Each key keeps a decision tree that tests options in the order of their names, and only where they make a difference. Branches that are alike are stored once, and so is each inserted value, which smaller maps share. Conditions are kept in the same way. So the cost of a call follows the number of different branches, and not the number of combinations. A key that gets one edit under each of twenty single options has at most 231, whatever the options are called and whatever order the edits come in.

We measured these with twenty options. An edit's time includes building its condition, and the memory is the whole program's peak.

| Keys | What each one gets | An edit | A lookup | Memory |
|-|-|-|-|-|
| 20,000 | Five edits, each under one option | 0.5 µs | 2 µs | 15 MB |
| 20,000 | Five edits, each under three options | 3 µs | 16 µs | 41 MB |
| 2,000 | Twenty colours, from o01 up to o20 | 12 µs | 75 µs | 14 MB |
| 2,000 | The same, from o20 down to o01 | 0.5 µs | 17 µs | 5 MB |
| 200 | Twenty values, each under three options | 30 µs | 0.8 ms | 25 MB |
| 1 | A value for each combination of 14 options | 12 µs | 30 ms | 28 MB |
| 1 | A value for each combination of all twenty | 30 µs | 5 s | 2.1 GB |

**Some keys are still large.** Nothing limits them, so many such keys, or one with more options, can use up your memory.
- A key with a different value in every combination has nothing to share, and doubles with each option. One whose values follow no pattern shares little.
- A key can double with each pair of options that act together, if the pairs interleave in the order of names. Ten inserts under "o01 and o11", "o02 and o12" and so on make about 2,000 branches, and a lookup then takes a millisecond.

**Join many conditions with `all_of` or `any_of`.** Each `and` or `or` copies its condition, so joining 3,000 exact combinations one at a time takes 0.6 seconds, where `any_of` takes 14 ms.

**`terms` and printing are only meant to be quick up to about twenty options.** There a short formula prints quickly, but a condition can have half a million terms, which take up to a few seconds and 500 MB to list. With more options even a short formula can be slow: one over sixty took 14 seconds and about 3 GB for twenty terms. `holds` and `options` don't have this cost.

## What's proved
Of a map:
- An edit changes its key in just the combinations that meet its condition, and changes no other key.
- Choosing options and then making an edit gives the same map as making the edit and then choosing.
- A lookup's conditions never overlap, and together cover every combination, including absence. Each holds exactly where the key has that value, and each value does occur.
- Asking each of a lookup's conditions whether it `holds` picks out the value that `get` gives for those options, and no other.
- If a lookup's condition depends on an option, or one of its terms names it, there's a combination in which switching that option alone changes the key's value.
- `choose` changes no value in the combinations that are left, and no lookup depends on a chosen option afterward. `to_map` and `get` give their combination's values.
- `keys` lists just the keys that are present somewhere, and `open_options` just the options that haven't been chosen, each once.
- Maps are `==` just when they have the same options, the same choices and the same entries in every combination.
- A call is refused just when an option is unknown or contradicted, and the error names one that is. A refused edit changes nothing.

Of a condition, with any number of options:
- The ways to build one mean what the table says, and conditions are `==` just when they mean the same.
- `holds` answers truly for any list of names. `options` lists just those that make a difference, each once and in order of name.
- It holds exactly where one of its `terms` is met.
- Its printed formula is true exactly where it holds, whatever its options are called, so different conditions never print alike. reading.stet defines how a formula is read.

Of both, no key or condition stores the same branch twice. Every call in the tables ends, as does `==`, and doesn't panic unless it runs out of memory or stack. Nothing is proved about how much time or memory a call takes.

The laws are in proved.stet, and the rest are claims on the functions. They speak of the plain trees in tree.stet, which the code that shares branches is proved to agree with. A map's proofs are checked for Text keys and Int values, and for the other types that the demo and the scripts give each call.

## What's only tested
- That `terms` has nothing to spare: no term, and no option in a term, could be left out.
- That a printed formula is just those terms, and so names no needless option, and where it puts its parentheses, quotes and `and`s.
- That `open_options` keeps the order in which the options were declared, and the wording of errors.
- That twenty single-option edits, and conditions on how many options are on, are cheap in any order, and that replaced branches don't pile up.
- That a call only copies the values that it's given or returns.

The tests compare the package with a plain model that replays the edits in every combination of four options, and try terms and printing on generated conditions over twenty. test/full_size.stet runs a large catalog and the longest formula with twenty options, and one condition with a thousand. test/paint_colours.stet holds six catalogs to 3 seconds and 200 MB each.
