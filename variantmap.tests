import ./model { Edit, Part, built, combinations, replayed }

fn car() -> VariantMap<Text, Text> {
  var parts = VariantMap<Text, Text>.new(["sport", "sunroof", "towbar"])
  parts.insert("roof", "steel")
  parts.insert("roof", "glass", Condition.on("sunroof"))
  parts.insert("hitch", "fixed", Condition.on("towbar"))
  parts.remove("hitch", Condition.on("sport"))
  parts
}

test "an edit applies where its condition holds, and the latest one wins" {
  parts = car()
  expect parts.get("roof") == "steel"
  expect parts.get("roof", on: ["sunroof", "sport"]) == "glass"
  expect parts.get("hitch", on: ["towbar"]) == "fixed"
  expect parts.get("hitch", on: ["towbar", "sport"]) is none
  expect parts.get("wing") is none
}

test "each combination is the ordinary map that its edits would make" (edits: List<Edit>) {
  map = built(edits)
  for on in combinations() {
    for part in Part.all { expect map.get(part, on) == replayed(edits, on).get(part) }
  }

  present = Part.all.filter(part => combinations().any(on => replayed(edits, on).has(part)))
  expect Set.of(map.keys()) == Set.of(present)
}

test "maps are equal exactly when every combination is" (left: List<Edit>, right: List<Edit>) {
  // These share their last edits, so they're often equal.
  means_the_same = combinations().all(on => replayed(left + right, on) == replayed(right, on))
  expect (built(left + right) == built(right)) == means_the_same
}

test "a key that's removed piece by piece leaves no trace" {
  var parts = car()
  parts.insert("wing", "carbon")
  parts.remove("wing", Condition.on("sport"))
  parts.remove("wing", Condition.off("sport"))
  expect parts == car()
}

test "a misspelled option is refused, and changes nothing" {
  var parts = car()
  typo = Condition.on("sport").or(Condition.on("sunrof"))
  expect parts.insert("roof", "cloth", typo) fails :unknown("sunrof")
  expect parts.remove("roof", typo) fails :unknown("sunrof")
  expect parts.get("roof", on: ["sunrof"]) fails :unknown("sunrof")
  expect parts == car()
}
