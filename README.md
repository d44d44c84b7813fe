# variantmap
One map that stands for every combination of a set of options. You insert and remove entries under conditions, and a lookup returns a key's different values with the condition for each. A product with twenty optional features has a million parts lists, and this keeps them all without listing them. Rules say which of them can be built.

Add the package to your project with `stet add PATH/TO/THIS/FOLDER local/variantmap`.

```stet
import local/variantmap { Condition, VariantMap }

fn main() {
  var parts = VariantMap<Text, Text>.new(["sport", "sunroof", "towbar"])
  parts.insert("roof", "steel")
  parts.insert("roof", "glass", when: Condition.on("sunroof"))
  parts.insert("hitch", "ball", when: Condition.on("towbar"))
  parts.remove("hitch", when: Condition.on("sport"))

  // Prints "absent if sport or not towbar", and "ball if towbar and not sport".
  for value, when in parts.lookup("hitch") { Console.print("{value else "absent"} if {when}") }

  // Fixing some options gives a smaller map. This prints "ball if towbar", and "absent if not towbar".
  touring = parts.choose(off: ["sport"])
  for value, when in touring.lookup("hitch") { Console.print("{value else "absent"} if {when}") }

  // Fixing them all gives an ordinary Map. This prints "glass".
  order = touring.to_map(on: ["sunroof"])
  Console.print(order["roof"])
}
```

demo/main.stet is a longer example.

## The map
| Call | What it does |
|-|-|
| `VariantMap<K, V>.new(options)` | Makes an empty map over these options, each of which can be on or off. |
| `add_rule(name, when)` | Forbids the combinations that don't meet the condition. See [Rules](#rules). |
| `insert(key, value, when)` | Sets the key wherever the condition holds, over any earlier edit. Without `when`, that's everywhere. |
| `remove(key, when)` | Makes the key absent wherever the condition holds. |
| `replace(old_value, new_value, when)` | Gives every key the new value wherever it has the old one and the condition holds, and lists the keys that changed. See [Replacing a value](#replacing-a-value). |
| `lookup(key)` | Returns a `Map<V?, Condition>` of each value that the key can have. `none` stands for absence. |
| `choose(on, off)` | Returns a smaller map with those options fixed, and the same rules. It remembers the choices, so once `sport` is on, an edit under `sport` applies everywhere, and one under `not sport` does nothing. |
| `to_map(on)` | Returns the ordinary Map in which those options are on, and all other open ones are off. |
| `get(key, on)` | Returns one value of that Map, without building it. |
| `keys()` | Lists the keys that are present in at least one allowed combination. |
| `open_options()` | Lists the options that haven't been chosen, in the order that they were declared. |
| `allowed()` | Returns the allowed combinations, as one condition on the open options. |
| `forced_on()`, `forced_off()` | Lists the open options that are on, or off, in every allowed combination, in the order that they were declared. They stay open until you choose them. |

A call that's refused changes nothing, and fails with the first of these that applies:

| `OptionError` | When |
|-|-|
| `:name_taken(name)` | The map already has a rule with that name. |
| `:unknown(option)`, `:contradicted(option)` | The call depends on an option that the map wasn't made with, or would choose one to be both on and off. |
| `:forbidden(rules)` | The combination for `to_map` or `get` breaks a rule, and this names the first. Or `choose` or `add_rule` would leave no allowed combination, and this names rules that together leave none, with none to spare, in the order that they were added. |

Two maps are `==` if they have the same options, the same choices, the same allowed combinations and the same entries in each of those, however their rules are named or worded.

Keys and values can be of any owned type that can be copied and be a Map's key. That leaves out Maps, Sets and floats, so keep a price as a Decimal.

## Replacing a value
`replace` changes a value wherever it's used, or only under a condition if you give one. It returns the keys that changed in some allowed combination, each once and in no particular order.

```stet
import local/variantmap { Condition, VariantMap }

fn main() {
  var bolts = VariantMap<Text, Text>.new(["sport", "towbar"])
  bolts.insert("wheel", "B1")
  bolts.insert("wheel", "B2", when: Condition.on("sport"))
  bolts.insert("hitch", "B1", when: Condition.on("towbar"))
  bolts.insert("seat", "B3")

  // Prints "reissue hitch", and "reissue wheel".
  for key in bolts.replace("B1", "B9").sorted() { Console.print("reissue {key}") }

  // Prints "B2 if sport", and "B9 if not sport".
  for value, when in bolts.lookup("wheel") { Console.print("{value else "absent"} if {when}") }

  // A sport wheel has no B9, so this only prints "reissue hitch".
  for key in bolts.replace("B9", "B2", when: Condition.on("sport")) {
    Console.print("reissue {key}")
  }
}
```

The condition is read as an insert's is, and one that depends on an unknown option is refused even if there's nothing to replace. Replacing a value by itself, or one that no key has there, lists no keys. Copies of the map, and maps made by `choose`, aren't affected.

After a replacement with no condition, a lookup reads as it did, with the new value in the old one's place. **But if a key had both values, their two entries become one,** since a lookup gives each value once. Replacing it back won't part them again.

## Rules
A combination is *allowed* if it agrees with the map's choices and meets all its rules. A map stands for those combinations alone, and always has at least one. You can add a rule at any time, and an edit that no allowed combination meets changes nothing.

```stet
import local/variantmap { Condition, VariantMap }

fn main() {
  var car = VariantMap<Text, Text>.new(["petrol", "diesel", "electric", "towbar", "cooling"])
  car.add_rule("engine", Condition.exactly_one_of(["petrol", "diesel", "electric"]))
  car.add_rule("towing", Condition.on("cooling").or(Condition.off("towbar")))
  car.add_rule("battery", Condition.at_most_one_of(["electric", "cooling"]))
  car.insert("pump", "fitted", when: Condition.on("petrol").or(Condition.on("diesel")))

  // Prints "absent if electric", and "fitted if not electric".
  for value, when in car.lookup("pump") { Console.print("{value else "absent"} if {when}") }

  // Prints "cooling", and then "electric". Both are still open.
  towing = car.choose(on: ["towbar"])
  for option in towing.forced_on() + towing.forced_off() { Console.print(option) }

  // Prints: that's forbidden by the rules "towing" and "battery"
  _ = towing.choose(on: ["electric"]) catch error { Console.print("{error}") }

  // Nothing is switched on for you, so this prints: that's forbidden by the rule "towing"
  _ = towing.to_map(on: ["diesel"]) catch error { Console.print("{error}") }
}
```

A lookup gives just the values that occur in allowed combinations, and in each of those exactly one of its conditions holds. **In a forbidden combination they may overlap or leave gaps.** So for outside input use `get`, which refuses one.

That lets an answer leave out what the rules already say. Each condition names as few options as any that picks out the same allowed combinations, even if no edit named them, and has no term or option in a term to spare there. If one option would do, one that's on beats one that's off, and then the first by name wins. Equal maps give equal answers.

## Conditions
| Call | What it does |
|-|-|
| `Condition.on(option)`, `Condition.off(option)` | Tests one option. |
| `Condition.always()`, `Condition.impossible()` | Holds everywhere, or nowhere. |
| `a.and(b)`, `a.or(b)`, `a.unless(b)`, `a.negated()` | Combines conditions. |
| `Condition.all_of(list)`, `Condition.any_of(list)` | Combines any number of them. |
| `Condition.exactly_one_of(options)`, `Condition.at_most_one_of(options)` | Limits how many of these options are on. A name that's repeated counts once. |
| `holds(on)` | Says whether it holds when just those options are on. It can't tell that a name is misspelled or contradicts a choice, so use the map's `get` for outside input. |
| `options()` | Lists the options that make a difference to it. |
| `terms()` | Lists the ways to meet it, each as a `Term { on, off }`. They may overlap, but have nothing to spare. It prints as these, too. |

Conditions are `==` if they mean the same, however they were built.

## Size and speed
Each key keeps a decision tree that tests options in the order of their names, and only where they make a difference. Branches that are alike are stored once, and so is each inserted value, which smaller maps share. Conditions are kept in the same way. So the cost of a call follows the number of different branches, and not the number of combinations. Without rules, a key that gets one insert or removal under each of twenty single options has at most 231, whatever the options are called and whatever order those come in. **Replacements can make a key larger:** an insert, eighteen replacements and a removal, each under a single option, can make 1,555.

We measured these with twenty options and no rules. An edit's time includes building its condition, and the memory is the whole program's peak.

| Keys | What each one gets | An edit | A lookup | Memory |
|-|-|-|-|-|
| 20,000 | Five edits, each under one option | 0.5 µs | 2 µs | 15 MB |
| 20,000 | Five edits, each under three options | 3 µs | 16 µs | 41 MB |
| 2,000 | Twenty colours, from o01 up to o20 | 12 µs | 75 µs | 14 MB |
| 2,000 | The same, from o20 down to o01 | 0.5 µs | 17 µs | 5 MB |
| 200 | Twenty values, each under three options | 30 µs | 0.8 ms | 25 MB |
| 1 | A value for each combination of 14 options | 12 µs | 30 ms | 28 MB |
| 1 | A value for each combination of all twenty | 30 µs | 5 s | 2.1 GB |

`replace` reads every branch of every key, and edits only the keys that change. With four edits in each of 20,000 keys, it took 2 ms to find nothing and 20 ms to change them all. It took about as long, or less, for 2,000 such keys with exactly one option on in each of four groups, and 0.1 s for the last row's key.

**A key's memory follows what it holds now,** and so does the time of later calls, with or without rules. As soon as a value is left in none of a key's allowed combinations, the key lets go of it, which frees it unless another key or map shares it.

To keep edits quick, a key of over 40 branches may hold back old branches, but **always fewer than half as many as it has now.** It then keeps an index too, and we measured 200 to 260 bytes for each branch that it has now, against about 35 without, apart from the values. And like an ordinary Map, the map keeps a removed key's place for a later key. `choose()` with no options returns a map that holds nothing back.

**Some keys are still large.** Nothing limits them, so many such keys, or one with more options, can use up your memory.
- A key with a different value in every combination has nothing to share, and doubles with each option. One whose values follow no pattern shares little.
- A key can double with each pair of options that act together, if the pairs interleave in the order of names. Ten inserts under "o01 and o11", "o02 and o12" and so on make about 2,000 branches, and a lookup then takes a millisecond.

**With hundreds of options, a lookup can take far more memory than its key,** even with no rules. One insert under each of 500 options, in order of name, took about 4 s and 40 MB in all, and the key's lookup then took 3 s and 1.2 GB. With 250 options that lookup took 160 MB, so it grows about eightfold when the options double.

**Join many conditions with `all_of` or `any_of`.** Each `and` or `or` copies its condition, so joining 3,000 exact combinations one at a time takes 0.6 seconds, where `any_of` takes 14 ms.

**`terms` and printing are only meant to be quick up to about twenty options.** There a short formula prints quickly, but a condition can have half a million terms, which take up to a few seconds and 500 MB to list. With more options even a short formula can be slow: one over sixty took 14 seconds and about 3 GB for twenty terms. `holds` and `options` don't have this cost.

### What rules cost
A map with no rules pays nothing that we could measure, and rules are only meant to be quick up to about twenty options. Each key also stores where it's forbidden, so even a simple one can be as large as `allowed()`, and `add_rule` edits every key. A lookup searches for each value's fewest options.

| The rules | Keys | What each one gets | All its edits | A lookup | Memory |
|-|-|-|-|-|-|
| One option needs another | 2,000 | Five edits, each under three options | 16 µs | 0.2 ms | 12 MB |
| Exactly one of twenty | 200 | Twenty colours | 70 µs | 0.4 ms | 7 MB |
| Exactly one in each of four groups | 2,000 | Four edits, under five options in all | 20 µs | 0.1 ms | 39 MB |
| The same, with the groups' names interleaved | 2,000 | The same | 80 µs | 1 ms | 83 MB |
| Exactly one in each of ten interleaved pairs | 200 | The same | 1 ms | 5 ms | 106 MB |
| A list of 500 random combinations | 20 | The same | 0.7 ms | 18 ms | 19 MB |
| The same | 1 | Five edits, each under three options | 0.8 ms | 7 s | 680 MB |

Adding one more rule to those maps took from 7 to 230 µs a key. A group is cheapest if its names sort together, as `paint_red` and `paint_blue` do.

**A refusal takes little more memory than adding the rules did.** It keeps one more condition each time that the number of rules doubles. With 3,000 rules that each withdraw one build, the program took 6 MB, and 8 to 11 MB with a refusal, which took 0.03 to 0.3 s. With 10,000 it took 19 MB, and 26 MB with a refusal. The exception is where an early rule is all that keeps the later ones simple, since the refusal has to try them without it. With twenty options that took up to 15 MB more. With forty it took 530 MB and 7 s, where one rule turned the first twenty off, each of the rest needed one of those, and the refused rule asked for any of the rest.

**A lookup can take minutes under rules that follow no pattern,** such as a list of builds. `get`, `to_map`, `keys` and `replace` don't search, and stay quick.
- It's slow if an answer needs about ten options or more, as in the table's last row. The search then has to rule out most of the smaller sets of options one by one.
- It's also slow if the key has many values, even with shorter answers, since each has a search of its own. With one rule that lists random builds over twenty options, and a different value in each, a lookup took 3 s for 250 builds, 12 s for 500, and 45 to 60 s for 1,000. On another machine the last two took 28 s and two minutes.

## What's proved
In these rules about a map, a combination means an allowed one. An edit is an insert, a removal or a replacement.

Changing a map:
- An insert or a removal changes its key in just the combinations that meet its condition, and changes no other key.
- A replacement turns the old value into the new one in the combinations that meet its condition, and changes nothing else. So no combination gains or loses a key, and once a value has been replaced everywhere by another, no lookup gives it.
- A replacement lists just the keys that changed in some combination, each once.
- Adding a rule forbids just the combinations that break it. Neither that nor `choose` changes a value in the combinations that are left, and at least one is always left.
- A choice and an edit, a rule and an edit, a rule and a choice, or two rules give equal maps in either order, if neither is refused.

Looking up a key:
- In each combination, exactly one of a lookup's conditions holds: the one for the key's value there, or for its absence. Each value that's listed does occur.
- If `get` accepts a list of options, then asking each condition whether it `holds` for them picks out the value that `get` gives, and no other.
- Each condition names as few options as any that picks out the same combinations, and never depends on a chosen option.
- If the rules forbid nothing, a condition and its terms only name options that make a difference: in some combination, switching that option alone changes the key's value.

The map's other calls:
- `to_map` and `get` give their combination's values.
- `allowed` holds just where all the map's rules are met.
- `keys` lists just the keys that are present somewhere, and `open_options` just the options that haven't been chosen. `forced_on` and `forced_off` list just the open options that every combination sets that way. None of them lists anything twice.
- Maps are `==` just when they have the same options, the same choices, the same combinations and the same entries in each.
- A call is refused just when the table of errors says. So two rules never share a name, and a free name is never refused as taken.
- An error names what's at fault: an option, the new rule's name, the first rule that's broken, or rules that leave no combination and have none to spare. A refused edit or rule changes nothing.

Conditions, with any number of options:
- The ways to build one mean what the table says, and conditions are `==` just when they mean the same.
- `holds` answers truly for any list of names. `options` lists just those that make a difference, each once and in order of name.
- A condition holds exactly where at least one of its `terms` is met.
- Its printed formula is true exactly where it holds, whatever its options are called, so different conditions never print alike. reading.stet defines how a formula is read.

No key or condition stores the same branch twice. Every call in the tables ends, as does `==`, and doesn't panic unless it runs out of memory or stack. Nothing is proved about how much time or memory a call takes.

The laws are in proved.stet, and the rest are claims on the functions. They speak of the plain trees in tree.stet, which the code that shares branches is proved to agree with. A map's proofs are checked for Text keys and Int values, and for the other types that the demo and the scripts give each call.

## What's only tested
- That `terms` has nothing to spare: no term, and no option in a term, could be left out.
- That a lookup's terms have nothing to spare in the allowed combinations, which single option wins a tie, and that equal maps with rules give equal answers.
- That after a replacement with no condition, a lookup's conditions are worded as they were, for a key that didn't have both values. Which allowed combinations they pick out is proved.
- That a printed formula is just those terms, and so names no needless option, and where it puts its parentheses, quotes and `and`s.
- That `open_options`, `forced_on` and `forced_off` keep the order in which the options were declared, that `:forbidden` keeps the order of the rules, and the wording of errors.
- That twenty single-option inserts and removals make at most 231 branches, and that they, and conditions on how many options are on, are cheap in any order.
- That a key lets go of every value that it has lost, and how many old branches it holds back. That it never lets go of one that it still has is proved.
- Which conflict a refusal names when there are several, and how much memory it takes.
- That a call only copies the values that it's given or returns.

The tests compare the package with a plain model that replays the edits, rules and choices in every combination of four options, and try terms and printing on generated conditions over twenty. test/full_size.stet runs a large catalog and the longest formula with twenty options, and one condition with a thousand. test/paint_colours.stet holds six catalogs to 3 seconds and 200 MB each. test/rules_at_size.stet holds catalogs with rules, and a replacement in 2,000 keys, to 10 seconds and 200 MB each, and checks answers over eight options against every set of them. test/old_values.stet holds keys that once had large values to 100 MB, and test/refusals.stet holds refusals to twice the memory of adding their rules.
