// A map's calls, where it has no rules.

import ./test/support/model {
  Choices, Edit, Finish, Part, built, combinations, edited, names, options_that_matter, replayed,
}

fn car() -> VariantMap<Text, Text> {
  var parts = VariantMap<Text, Text>.new(["sport", "sunroof", "towbar"])
  parts.insert("roof", "steel")
  parts.insert("roof", "glass", Condition.on("sunroof"))
  parts.insert("hitch", "fixed", Condition.on("towbar"))
  parts.remove("hitch", Condition.on("sport"))
  parts
}

test "an edit applies where its condition holds, and the latest one wins" {
  parts = car()
  expect parts.get("roof") == "steel"
  expect parts.get("roof", on: ["sunroof", "sport"]) == "glass"
  expect parts.get("hitch", on: ["towbar"]) == "fixed"
  expect parts.get("hitch", on: ["towbar", "sport"]) is none
  expect parts.get("wing") is none
}

test "each combination is the ordinary map that its edits would make" (edits: List<Edit>) {
  map = built(edits)
  for on in combinations() {
    for part in Part.all { expect map.get(part, on) == replayed(edits, on).get(part) }
  }

  present = Part.all.filter(part => combinations().any(on => replayed(edits, on).has(part)))
  expect Set.of(map.keys()) == Set.of(present)
}

test "maps are equal exactly when every combination is" (left: List<Edit>, right: List<Edit>) {
  // These share their last edits, so they're often equal.
  means_the_same = combinations().all(on => replayed(left + right, on) == replayed(right, on))
  expect (built(left + right) == built(right)) == means_the_same
}

test "maps with the same entries differ if their options or choices do" {
  map = VariantMap<Int, Int>.new(["a", "b"])
  expect map == VariantMap<Int, Int>.new(["b", "a"])
  expect map != VariantMap<Int, Int>.new(["a"])
  expect map != map.choose(off: ["a"])
  expect map.choose(on: ["a"]) != map.choose(off: ["a"])
}

test "a key that's removed piece by piece leaves no trace" {
  var parts = car()
  parts.insert("wing", "carbon")
  parts.remove("wing", Condition.on("sport"))
  parts.remove("wing", Condition.off("sport"))
  expect parts == car()
}

test "a misspelled option is refused, and changes nothing" {
  var parts = car()
  typo = Condition.on("sport").or(Condition.on("sunrof"))
  expect parts.insert("roof", "cloth", typo) fails :unknown("sunrof")
  expect parts.remove("roof", typo) fails :unknown("sunrof")
  expect parts.get("roof", on: ["sunrof"]) fails :unknown("sunrof")
  expect parts == car()
}

test "a lookup gives each value with its condition, including absence" {
  parts = car()
  sunroof = Condition.on("sunroof")
  roof = parts.lookup("roof")
  expect roof.size == 2 and roof.get("glass") == sunroof and roof.get("steel") == sunroof.negated()

  hitch = parts.lookup("hitch")
  expect hitch.size == 2
  expect "{hitch["fixed"]}" == "towbar and not sport"
  expect "{hitch[none]}" == "sport or not towbar"

  wing = parts.lookup("wing")
  expect wing.size == 1 and wing.get(none) == Condition.always()
}

test "an option that stops making a difference leaves the answer" {
  var parts = car()
  parts.insert("roof", "glass", Condition.off("sunroof"))
  roof = parts.lookup("roof")
  expect roof.size == 1 and roof.get("glass") == Condition.always()
}

test "just one condition holds in each combination, and it's the right one" (
  edits: List<Edit>,
  part: Part,
) {
  answer = built(edits).lookup(part)
  for on in combinations() {
    expect answer.filter((_, when) => when.holds(on)).keys() == [replayed(edits, on).get(part)]
  }

  expect answer.all((_, when) => combinations().any(on => when.holds(on)))
}

test "an answer names just the options that matter to its key" (edits: List<Edit>, part: Part) {
  named = built(edits).lookup(part).values().flat_map(when => when.options())
  expect Set.of(named) == Set.of(options_that_matter(on => replayed(edits, on).get(part)))
}

test "choosing gives a smaller map, and leaves the original alone" {
  parts = car()
  sporty = parts.choose(on: ["sport"])
  expect sporty.open_options() == ["sunroof", "towbar"]
  expect sporty.keys() == ["roof"]
  expect sporty.lookup("roof") == parts.lookup("roof")
  expect parts.choose(off: ["sport"]).lookup("hitch").get("fixed") == Condition.on("towbar")
  expect parts == car()
}

test "a smaller map reads a later edit's condition by its choices" {
  var sporty = car().choose(on: ["sport"])
  sporty.insert("wing", "carbon", Condition.on("sport"))
  sporty.remove("roof", Condition.off("sport"))
  expect sporty.lookup("wing").get("carbon") == Condition.always()
  expect sporty.get("roof") == "steel"
}

test "a choice can be repeated, but not contradicted or misspelled" {
  sporty = car().choose(on: ["sport"])
  expect sporty.choose(on: ["sport", "sport"]) == sporty
  expect sporty.choose(off: ["sport"]) fails :contradicted("sport")
  expect sporty.choose(on: ["towbar"], off: ["towbar"]) fails :contradicted("towbar")
  expect sporty.choose(off: ["sunrof"]) fails :unknown("sunrof")
  expect car().choose(off: ["sport"]).get("roof", on: ["sport"]) fails :contradicted("sport")
}

test "of several options at fault, an edit names the first by name, and a choice the first given" {
  var parts = VariantMap<Text, Text>.new(["sport"])
  both = Condition.on("zeta").and(Condition.on("alpha"))
  expect parts.insert("wing", "carbon", both) fails :unknown("alpha")
  expect parts.choose(on: ["zeta", "alpha"]) fails :unknown("zeta")
  expect parts.choose(on: ["zeta"], off: ["alpha"]) fails :unknown("zeta")

  touring = parts.choose(off: ["sport"])
  expect touring.choose(on: ["sport", "zeta"]) fails :contradicted("sport")
  expect touring.choose(on: ["zeta", "sport"]) fails :unknown("zeta")
}

test "a smaller map answers for the combinations that are left" (
  edits: List<Edit>,
  choices: Choices,
  part: Part,
) {
  smaller = choices.made_in(built(edits))
  expect smaller.open_options() == choices.set_to(none)

  answer = smaller.lookup(part)
  for on in combinations() {
    value = replayed(edits, choices.applied_to(on)).get(part)
    expect answer.filter((_, when) => when.holds(on)).keys() == [value]
  }

  named = answer.values().flat_map(when => when.options())
  matter = options_that_matter(on => replayed(edits, choices.applied_to(on)).get(part))
  expect Set.of(named) == Set.of(matter)
}

test "choosing and editing can come in either order" (
  earlier: List<Edit>,
  later: List<Edit>,
  choices: Choices,
) {
  expect edited(choices.made_in(built(earlier)), later) == choices.made_in(built(earlier + later))
}

test "choosing one option at a time is like choosing them together" (
  edits: List<Edit>,
  choices: Choices,
) {
  var map = built(edits)
  for option in choices.set_to(false) { map = map.choose(off: [option]) }
  for option in choices.set_to(true) { map = map.choose(on: [option]) }
  expect map == choices.made_in(built(edits))
}

test "fixing every option gives an ordinary map" {
  loaded = Map<Text, Text>.of_pairs([("roof", "glass"), ("hitch", "fixed")])
  expect car().to_map(on: ["sunroof", "towbar"]) == loaded
  expect car().choose(on: ["towbar"]).to_map(on: ["sunroof"]) == loaded
  expect car().choose(on: ["sunroof", "towbar"], off: ["sport"]).to_map() == loaded
  expect car().to_map(on: ["sunrof"]) fails :unknown("sunrof")
  expect car().choose(off: ["sport"]).to_map(on: ["sport"]) fails :contradicted("sport")
}

test "the ordinary map is the one that the edits would make" (edits: List<Edit>, choices: Choices) {
  map = built(edits)
  for on in combinations() { expect map.to_map(on) == replayed(edits, on) }
  expect choices.made_in(map).to_map() == replayed(edits, choices.set_to(true))
}

test "a map with no options is an ordinary one" {
  var map = VariantMap<Int, Int>.new([])
  expect map.to_map().is_empty()
  map.insert(1, 10)
  map.insert(2, 20)
  map.insert(3, 30, Condition.impossible())
  map.remove(1)
  expect map.to_map() == Map.of_pairs([(2, 20)])
}

test "a stored none isn't mistaken for absence" {
  var map = VariantMap<Int, Int?>.new(["a"])
  blank: Int? = none
  map.insert(1, blank, Condition.on("a"))
  expect map.lookup(1).get(some(blank)) == Condition.on("a")
  expect map.to_map(on: ["a"]).has(1) and not map.to_map().has(1)
}

expect "{OptionError.unknown("sunrof")}" == `there's no option called "sunrof"`
expect "{OptionError.contradicted("sport")}" == `the option "sport" can't be both on and off`
expect "{OptionError.forbidden(["paint"])}" == `that's forbidden by the rule "paint"`
expect "{OptionError.forbidden(["b", "a"])}" == `that's forbidden by the rules "b" and "a"`
expect "{OptionError.name_taken("paint")}" == `there's already a rule called "paint"`

test "an option that's declared twice counts once" {
  expect VariantMap<Int, Int>.new(["b", "a", "b"]).open_options() == ["b", "a"]
}

test "an unknown option that makes no difference to a condition is accepted" {
  var parts = car()
  parts.insert("wing", "carbon", Condition.on("x").or(Condition.off("x")))
  expect parts.get("wing") == "carbon"
}

// The tests in test/ can't see how a key is stored, so they ask these.

pub fn is_left_open(map: VariantMap<Int, Int>, key: Int) -> Bool {
  map.entries.drafts[key] is :open(_)
}

pub fn branch_count(map: VariantMap<Int, Int>, key: Int) -> Int {
  map.entries.drafts.get(key)?.diagram().nodes.list.size else 0
}
