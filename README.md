# variantmap
One map that stands for every combination of a set of options. You insert and remove entries under conditions, and a lookup returns a key's different values with the condition for each. A product with twenty optional features has a million parts lists, and this keeps them all without listing them.

Add the package to your project with `stet add PATH/TO/THIS/FOLDER local/variantmap`.

```stet
import local/variantmap { Condition, VariantMap }

fn main() {
  var parts = VariantMap<Text, Text>.new(["sport", "sunroof", "towbar"])
  parts.insert("roof", "steel")
  parts.insert("roof", "glass", when: Condition.on("sunroof"))
  parts.insert("hitch", "ball", when: Condition.on("towbar"))
  parts.remove("hitch", when: Condition.on("sport"))

  // Prints "absent if sport or not towbar", and "ball if towbar and not sport".
  for value, when in parts.lookup("hitch") { Console.print("{value else "absent"} if {when}") }

  // Fixing some options gives a smaller map. This prints "ball if towbar", and "absent if not towbar".
  touring = parts.choose(off: ["sport"])
  for value, when in touring.lookup("hitch") { Console.print("{value else "absent"} if {when}") }

  // Fixing them all gives an ordinary Map. This prints "glass".
  order = touring.to_map(on: ["sunroof"])
  Console.print(order["roof"])
}
```

demo/main.stet is a longer example.

## The map
| Call | What it does |
|-|-|
| `VariantMap<K, V>.new(options)` | Makes an empty map over these options, each of which can be on or off. |
| `insert(key, value, when)` | Sets the key wherever the condition holds, over any earlier edit. Without `when`, that's everywhere. |
| `remove(key, when)` | Makes the key absent wherever the condition holds. |
| `lookup(key)` | Returns a `Map<V?, Condition>` of each value that the key can have. `none` stands for absence. |
| `choose(on, off)` | Returns a smaller map with those options fixed. It remembers them, so once `sport` is on, an edit under `sport` applies everywhere, and one under `not sport` does nothing. |
| `to_map(on)` | Returns the ordinary Map in which those options are on, and all other open ones are off. |
| `get(key, on)` | Returns one value of that Map, without building it. |
| `keys()` | Lists the keys that are present in at least one combination. |
| `open_options()` | Lists the options that haven't been chosen, in the order that they were declared. |

A call fails with `:unknown(option)` if it depends on an option that the map wasn't made with, and with `:contradicted(option)` if it would choose an option to be both on and off. Either way nothing changes. Two maps are `==` if they have the same options, the same choices and the same entries in every combination.

Keys and values can be of any owned type that can be copied and be a Map's key. That leaves out Maps, Sets and floats, so keep a price as a Decimal.

## Conditions
| Call | What it does |
|-|-|
| `Condition.on(option)`, `Condition.off(option)` | Tests one option. |
| `Condition.always()`, `Condition.impossible()` | Holds everywhere, or nowhere. |
| `a.and(b)`, `a.or(b)`, `a.unless(b)`, `a.negated()` | Combines conditions. |
| `Condition.all_of(list)`, `Condition.any_of(list)` | Combines any number of them. |
| `holds(on)` | Says whether it holds when just those options are on. It can't tell that a name is misspelled or contradicts a choice, so use the map's `get` for outside input. |
| `options()` | Lists the options that make a difference to it. |
| `terms()` | Lists the ways to meet it, each as a `Term { on, off }`. They may overlap, but have nothing to spare. It prints as these, too. |

Conditions are `==` if they mean the same, however they were built.

## Size and speed
Each key keeps a decision tree that tests options in the order of their names, and only where they make a difference. The cost of an edit or a lookup follows the size of those trees, and not the number of combinations. With twenty options and 20,000 keys of five edits each, we measured 2 to 3 µs for an edit and 10 to 30 µs for a lookup. An inserted value is stored once, and shared by its leaves and by smaller maps.

A tree can double with each option that matters to its key. If all twenty matter everywhere, it has a million leaves and takes about 100 MB, and an edit or a lookup takes about a third of a second. If those leaves all differ, a lookup takes about 3 seconds and up to 2 GB. Nothing limits this, so many such keys, or one with more options, can use up your memory.

**Name an option so that it sorts before those that it overrides.** Say that twenty inserts each give one key a new value under one option. If each option sorts before the one it overrides, the tree has 21 leaves. If each sorts after it, the tree has a million.

`terms` and printing can cost far more than the tree. With twenty options, a condition can have half a million terms, which take seconds to list. With more, even a small tree can be slow: one over sixty options took 9 seconds and 800 MB for 61 terms. `holds` and `options` don't have this cost.

## What's proved
Of a map:
- An edit changes its key in just the combinations that meet its condition, and changes no other key.
- Choosing options and then making an edit gives the same map as making the edit and then choosing.
- A lookup's conditions never overlap, and together cover every combination, including absence. Each holds exactly where the key has that value, and each value does occur.
- Asking each of a lookup's conditions whether it `holds` picks out the value that `get` gives for those options, and no other.
- If a lookup's condition depends on an option, or one of its terms names it, there's a combination in which switching that option alone changes the key's value.
- `choose` changes no value in the combinations that are left, and no lookup depends on a chosen option afterward. `to_map` and `get` give their combination's values.
- `keys` lists just the keys that are present somewhere, and `open_options` just the options that haven't been chosen, each once.
- Maps are `==` just when they have the same options, the same choices and the same entries in every combination.
- A call is refused just when an option is unknown or contradicted, and the error names one that is. A refused edit changes nothing.

Of a condition, with any number of options:
- The ways to build one mean what the table says, and conditions are `==` just when they mean the same.
- `holds` answers truly for any list of names. `options` lists just those that make a difference, each once and in order of name.
- It holds exactly where one of its `terms` is met.
- Its printed formula is true exactly where it holds, whatever its options are called, so different conditions never print alike. reading.stet defines how a formula is read.

Of both, every call in the tables ends, and doesn't panic unless it runs out of memory or stack. Nothing is proved about how long it takes.

The laws are in proved.stet, and the rest are claims on the functions. A map's proofs are checked for Int values, with Text keys for the laws, and Text or Int keys for each call.

## What's only tested
- That `terms` has nothing to spare: no term, and no option in a term, could be left out.
- That a printed formula is just those terms, and so names no needless option, and where it puts its parentheses, quotes and `and`s.
- That `open_options` keeps the order in which the options were declared, and the wording of errors.
- That a call only copies the values that it's given or returns.

The tests compare the package with a plain model that replays the edits in every combination of four options, and try terms and printing on generated conditions over twenty. test/full_size.stet runs a large catalog and the largest tree with twenty options, and one condition with a thousand.
