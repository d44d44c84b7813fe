import ./model { Edit, Part, built, combinations, options_that_matter, replayed }

fn car() -> VariantMap<Text, Text> {
  var parts = VariantMap<Text, Text>.new(["sport", "sunroof", "towbar"])
  parts.insert("roof", "steel")
  parts.insert("roof", "glass", Condition.on("sunroof"))
  parts.insert("hitch", "fixed", Condition.on("towbar"))
  parts.remove("hitch", Condition.on("sport"))
  parts
}

test "an edit applies where its condition holds, and the latest one wins" {
  parts = car()
  expect parts.get("roof") == "steel"
  expect parts.get("roof", on: ["sunroof", "sport"]) == "glass"
  expect parts.get("hitch", on: ["towbar"]) == "fixed"
  expect parts.get("hitch", on: ["towbar", "sport"]) is none
  expect parts.get("wing") is none
}

test "each combination is the ordinary map that its edits would make" (edits: List<Edit>) {
  map = built(edits)
  for on in combinations() {
    for part in Part.all { expect map.get(part, on) == replayed(edits, on).get(part) }
  }

  present = Part.all.filter(part => combinations().any(on => replayed(edits, on).has(part)))
  expect Set.of(map.keys()) == Set.of(present)
}

test "maps are equal exactly when every combination is" (left: List<Edit>, right: List<Edit>) {
  // These share their last edits, so they're often equal.
  means_the_same = combinations().all(on => replayed(left + right, on) == replayed(right, on))
  expect (built(left + right) == built(right)) == means_the_same
}

test "a key that's removed piece by piece leaves no trace" {
  var parts = car()
  parts.insert("wing", "carbon")
  parts.remove("wing", Condition.on("sport"))
  parts.remove("wing", Condition.off("sport"))
  expect parts == car()
}

test "a misspelled option is refused, and changes nothing" {
  var parts = car()
  typo = Condition.on("sport").or(Condition.on("sunrof"))
  expect parts.insert("roof", "cloth", typo) fails :unknown("sunrof")
  expect parts.remove("roof", typo) fails :unknown("sunrof")
  expect parts.get("roof", on: ["sunrof"]) fails :unknown("sunrof")
  expect parts == car()
}

test "a lookup gives each value with its condition, including absence" {
  parts = car()
  sunroof = Condition.on("sunroof")
  roof = parts.lookup("roof")
  expect roof.size == 2 and roof.get("glass") == sunroof and roof.get("steel") == sunroof.negated()

  hitch = parts.lookup("hitch")
  expect hitch.size == 2
  expect "{hitch["fixed"]}" == "towbar and not sport"
  expect "{hitch[none]}" == "sport or not towbar"

  wing = parts.lookup("wing")
  expect wing.size == 1 and wing.get(none) == Condition.always()
}

test "an option that stops making a difference leaves the answer" {
  var parts = car()
  parts.insert("roof", "glass", Condition.off("sunroof"))
  roof = parts.lookup("roof")
  expect roof.size == 1 and roof.get("glass") == Condition.always()
}

test "just one condition holds in each combination, and it's the right one" (
  edits: List<Edit>,
  part: Part,
) {
  answer = built(edits).lookup(part)
  for on in combinations() {
    expect answer.filter((_, when) => when.holds(on)).keys() == [replayed(edits, on).get(part)]
  }

  expect answer.all((_, when) => combinations().any(on => when.holds(on)))
}

test "an answer names just the options that matter to its key" (edits: List<Edit>, part: Part) {
  named = built(edits).lookup(part).values().flat_map(when => when.options())
  expect Set.of(named) == Set.of(options_that_matter(on => replayed(edits, on).get(part)))
}
