# variantmap
This package gives you one map that stands for every combination of a set of options. A product with twenty optional features has a million parts lists, most of them nearly alike, and a `VariantMap` keeps them all without listing them. You insert and remove entries under conditions, and a lookup returns a key's different values with the condition for each. Rules can say which combinations may be built.

## Getting started
Add the package to your project with `stet add PATH/TO/THIS/FOLDER local/variantmap`. Then make a map with the names of your options, and edit it under conditions. Where two edits overlap, the later one wins. You can ask about every combination at once with `lookup`, fix some options with `choose`, or get one combination's ordinary Map with `to_map`.

```stet
import local/variantmap { Condition, VariantMap }

fn main() {
  var parts = VariantMap<Text, Text>.new(["sport", "sunroof", "towbar"])
  parts.insert("roof", "steel")
  parts.insert("roof", "glass", when: Condition.on("sunroof"))
  parts.insert("hitch", "ball", when: Condition.on("towbar"))
  parts.remove("hitch", when: Condition.on("sport"))

  // Prints "absent if sport or not towbar", and "ball if towbar and not sport".
  for value, when in parts.lookup("hitch") { Console.print("{value else "absent"} if {when}") }

  // Fixing some options gives a smaller map. This prints "ball if towbar", and "absent if not towbar".
  touring = parts.choose(off: ["sport"])
  for value, when in touring.lookup("hitch") { Console.print("{value else "absent"} if {when}") }

  // Fixing them all gives an ordinary Map. This prints "glass".
  order = touring.to_map(on: ["sunroof"])
  Console.print(order["roof"])
}
```

demo/main.stet is a longer example.

## The map
A *combination* sets each option on or off. Every combination is allowed until you choose options or add [rules](#rules).

| Call | What it does |
|-|-|
| `VariantMap<K, V>.new(options)` | Makes an empty map over these options, each of which can be on or off. |
| `add_rule(name, when)` | Forbids the combinations that don't meet the condition. See [Rules](#rules). |
| `insert(key, value, when)` | Sets the key wherever the condition holds, over any earlier edit. Without `when`, that's everywhere. |
| `remove(key, when)` | Makes the key absent wherever the condition holds. |
| `replace(old_value, new_value, when)` | Gives every key the new value wherever it has the old one and the condition holds, and lists the keys that changed. See [Replacing a value](#replacing-a-value). |
| `lookup(key)` | Returns a `Map<V?, Condition>` of each value that the key can have. `none` stands for absence. |
| `choose(on, off)` | Returns a smaller map with those options fixed, and the same rules. It remembers the choices, so once `sport` is on, an edit under `sport` applies everywhere, and one under `not sport` does nothing. |
| `to_map(on)` | Returns the ordinary Map in which those options are on, and all other open ones are off. |
| `get(key, on)` | Returns one value of that Map, without building it. |
| `keys()` | Lists the keys that are present in at least one allowed combination. |
| `open_options()` | Lists the options that haven't been chosen, in the order that they were declared. |
| `allowed()` | Returns the allowed combinations, as one condition on the open options. |
| `forced_on()`, `forced_off()` | Lists the open options that are on, or off, in every allowed combination, in the order that they were declared. They stay open until you choose them. |

A call that's refused changes nothing, and fails with the first of these that applies:

| `OptionError` | When |
|-|-|
| `:name_taken(name)` | The map already has a rule with that name. |
| `:unknown(option)`, `:contradicted(option)` | The call depends on an option that the map wasn't made with, or would choose one to be both on and off. |
| `:forbidden(rules)` | The combination for `to_map` or `get` breaks a rule, and this names the first. Or `choose` or `add_rule` would leave no allowed combination, and this names rules that together leave none, with none to spare, in the order that they were added. |

Two maps are `==` if they have the same options, the same choices, the same allowed combinations and the same entries in each of those, however their rules are named or worded.

Keys and values can be of any owned type that can be copied and be a Map's key. That leaves out Maps, Sets and floats, so keep a price as a Decimal.

## Conditions
A condition says which combinations an edit, a rule or an answer is about.

| Call | What it does |
|-|-|
| `Condition.on(option)`, `Condition.off(option)` | Tests one option. |
| `Condition.always()`, `Condition.impossible()` | Holds everywhere, or nowhere. |
| `a.and(b)`, `a.or(b)`, `a.unless(b)`, `a.negated()` | Combines conditions. |
| `Condition.all_of(list)`, `Condition.any_of(list)` | Combines any number of them. |
| `Condition.exactly_one_of(options)`, `Condition.at_most_one_of(options)` | Limits how many of these options are on. A name that's repeated counts once. |
| `holds(on)` | Says whether it holds when just those options are on. It can't tell that a name is misspelled or contradicts a choice, so use the map's `get` for outside input. |
| `options()` | Lists the options that make a difference to it. |
| `terms()` | Lists the ways to meet it, each as a `Term { on, off }`. They may overlap, but have nothing to spare. It prints as these, too. |

Conditions are `==` if they mean the same, however they were built.

## Rules
A combination is *allowed* if it agrees with the map's choices and meets all its rules. A map stands for those combinations alone, and always has at least one. You can add a rule at any time, and an edit that no allowed combination meets changes nothing.

```stet
import local/variantmap { Condition, VariantMap }

fn main() {
  var car = VariantMap<Text, Text>.new(["petrol", "diesel", "electric", "towbar", "cooling"])
  car.add_rule("engine", Condition.exactly_one_of(["petrol", "diesel", "electric"]))
  car.add_rule("towing", Condition.on("cooling").or(Condition.off("towbar")))
  car.add_rule("battery", Condition.at_most_one_of(["electric", "cooling"]))
  car.insert("pump", "fitted", when: Condition.on("petrol").or(Condition.on("diesel")))

  // Prints "absent if electric", and "fitted if not electric".
  for value, when in car.lookup("pump") { Console.print("{value else "absent"} if {when}") }

  // Prints "cooling", and then "electric". Both are still open.
  towing = car.choose(on: ["towbar"])
  for option in towing.forced_on() + towing.forced_off() { Console.print(option) }

  // Prints: that's forbidden by the rules "towing" and "battery"
  _ = towing.choose(on: ["electric"]) catch error { Console.print("{error}") }

  // Nothing is switched on for you, so this prints: that's forbidden by the rule "towing"
  _ = towing.to_map(on: ["diesel"]) catch error { Console.print("{error}") }
}
```

A lookup gives just the values that occur in allowed combinations, and in each of those exactly one of its conditions holds. **In a forbidden combination they may overlap or leave gaps.** So for outside input use `get`, which refuses one.

That lets an answer leave out what the rules already say. Each condition names as few options as any that picks out the same allowed combinations, even if no edit named them, and has no term or option in a term to spare there. If one option would do, one that's on beats one that's off, and then the first by name wins. Equal maps give equal answers.

## Replacing a value
`replace` changes a value wherever it's used, or only under a condition if you give one. It returns the keys that changed in some allowed combination, each once and in no particular order.

```stet
import local/variantmap { Condition, VariantMap }

fn main() {
  var bolts = VariantMap<Text, Text>.new(["sport", "towbar"])
  bolts.insert("wheel", "B1")
  bolts.insert("wheel", "B2", when: Condition.on("sport"))
  bolts.insert("hitch", "B1", when: Condition.on("towbar"))
  bolts.insert("seat", "B3")

  // Prints "reissue hitch", and "reissue wheel".
  for key in bolts.replace("B1", "B9").sorted() { Console.print("reissue {key}") }

  // Prints "B2 if sport", and "B9 if not sport".
  for value, when in bolts.lookup("wheel") { Console.print("{value else "absent"} if {when}") }

  // A sport wheel has no B9, so this only prints "reissue hitch".
  for key in bolts.replace("B9", "B2", when: Condition.on("sport")) {
    Console.print("reissue {key}")
  }
}
```

The condition is read as an insert's is, and one that depends on an unknown option is refused even if there's nothing to replace. Replacing a value by itself, or one that no key has there, lists no keys. Copies of the map, and maps made by `choose`, aren't affected.

After a replacement with no condition, a lookup reads as it did, with the new value in the old one's place. **But if a key had both values, their two entries become one,** since a lookup gives each value once. Replacing it back won't part them again.

## What's quick, and what can be slow or large
Each key keeps a decision tree that tests options in the order of their names, and only where they make a difference. Branches that are alike are stored once, so the cost of a call follows the number of different branches, and not the number of combinations. With twenty options, an edit or a lookup usually takes well under a millisecond, and rules add to that. [MEASUREMENTS.md](MEASUREMENTS.md) has the figures for everything in this section.

Without rules, a key that gets one insert or removal under each of twenty single options has at most 231 branches. A key's memory follows what it holds now, and it lets go of a value as soon as no allowed combination has it. A large key may hold back an index and some old branches, but always fewer than half as many as it has now. The map also keeps a removed key's place for a later key. `choose()` with no options returns a map that holds nothing back.

Nothing limits the time or the memory that a call takes, so watch for these cases.
- **Some keys are large, and can use up your memory.** A key with a different value in every combination doubles with each option, and one whose values follow no pattern shares little. A key can also double with each pair of options that act together, if the pairs interleave in the order of names. So name the options of a group to sort together, as `paint_red` and `paint_blue` do.
- **Replacements can make a key larger** than inserts and removals would. `replace` also reads every branch of every key.
- **With hundreds of options, a lookup can take far more memory than its key,** even with no rules.
- **Joining many conditions one at a time is slow,** since each `and` or `or` copies its condition. Use `all_of` or `any_of`.
- **`terms` and printing are only meant to be quick up to about twenty options.** Even there, a condition can have half a million terms. With more options, a short formula can take many seconds and gigabytes. `holds` and `options` don't have this cost.
- **Rules are only meant to be quick up to about twenty options too.** Each key stores where it's forbidden, so even a simple one can be as large as `allowed()`, and `add_rule` edits every key.
- **A lookup can take minutes under rules that follow no pattern,** such as a list of builds. That happens if an answer needs about ten options or more, or if the key has many values. `get`, `to_map`, `keys` and `replace` stay quick.
- **A refusal can take much more memory if an early rule is all that keeps the later ones simple,** since it has to try them without that rule. Otherwise it takes little more than adding the rules did.

## What's proved
In these rules about a map, a combination means an allowed one. An edit is an insert, a removal or a replacement.

These are proved about changing a map:
- An insert or a removal changes its key in just the combinations that meet its condition, and changes no other key.
- A replacement turns the old value into the new one in the combinations that meet its condition, and changes nothing else. So no combination gains or loses a key, and once a value has been replaced everywhere by another, no lookup gives it.
- A replacement lists just the keys that changed in some combination, each once.
- Adding a rule forbids just the combinations that break it. Neither that nor `choose` changes a value in the combinations that are left, and at least one is always left.
- A choice and an edit, a rule and an edit, a rule and a choice, or two rules give equal maps in either order, if neither is refused.

These are proved about looking up a key:
- In each combination, exactly one of a lookup's conditions holds: the one for the key's value there, or for its absence. Each value that's listed does occur.
- If `get` accepts a list of options, then asking each condition whether it `holds` for them picks out the value that `get` gives, and no other.
- Each condition names as few options as any that picks out the same combinations, and never depends on a chosen option.
- If the rules forbid nothing, a condition and its terms only name options that make a difference: in some combination, switching that option alone changes the key's value.

These are proved about the map's other calls:
- `to_map` and `get` give their combination's values.
- `allowed` holds just where all the map's rules are met.
- `keys` lists just the keys that are present somewhere, and `open_options` just the options that haven't been chosen. `forced_on` and `forced_off` list just the open options that every combination sets that way. None of them lists anything twice.
- Maps are `==` just when they have the same options, the same choices, the same combinations and the same entries in each.
- A call is refused just when the table of errors says. So two rules never share a name, and a free name is never refused as taken.
- An error names what's at fault: an option, the new rule's name, the first rule that's broken, or rules that leave no combination and have none to spare. A refused edit or rule changes nothing.

These are proved about conditions, with any number of options:
- The ways to build one mean what the table says, and conditions are `==` just when they mean the same.
- `holds` answers truly for any list of names. `options` lists just those that make a difference, each once and in order of name.
- A condition holds exactly where at least one of its `terms` is met.
- Its printed formula is true exactly where it holds, whatever its options are called, so different conditions never print alike. reading.stet defines how a formula is read.

No key or condition stores the same branch twice. Every call in the tables ends, as does `==`, and doesn't panic unless it runs out of memory or stack. Nothing is proved about how much time or memory a call takes.

The laws are in proved.stet, and the rest are claims on the functions. They speak of the plain trees in tree.stet, which the code that shares branches is proved to agree with. A map's proofs are checked for Text keys and Int values, and for the other types that the demo and the scripts give each call.

## What's only tested
- `terms` has nothing to spare: no term, and no option in a term, could be left out.
- A lookup's terms have nothing to spare in the allowed combinations, a tie between single options is broken as [Rules](#rules) says, and equal maps with rules give equal answers.
- After a replacement with no condition, a lookup's conditions are worded as they were, for a key that didn't have both values. Which allowed combinations they pick out is proved.
- A printed formula is just the condition's terms, and so names no needless option. Where it puts its parentheses, quotes and `and`s is only tested too.
- `open_options`, `forced_on` and `forced_off` keep the order in which the options were declared, and `:forbidden` keeps the order of the rules.
- How errors are worded, which option or conflict a refusal names when there are several, and how much memory a refusal takes are only tested.
- Twenty single-option inserts and removals make at most 231 branches. They are cheap in any order, and so are conditions on how many options are on.
- A key lets go of every value that it has lost, and holds back few old branches. That it never lets go of a value that it still has is proved.
- A call only copies the values that it's given or returns.

The tests compare the package with a plain model that replays the edits, rules and choices in every combination of four options, and try terms and printing on generated conditions over twenty. The scripts in test/ run large catalogs with twenty options, most of them under limits on time and memory, and check answers over eight options against every set of them. `stet prove` checks the proofs, and `stet test --scripts` runs the tests and the scripts.
