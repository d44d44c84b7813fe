import sim
import ./test/support/model {
  Choices, Edit, Finish, Part, built, combinations, edited, names, options_that_matter, replayed,
}
import ./test/support/samples { eight, spelling, twenty }

fn car() -> VariantMap<Text, Text> {
  var parts = VariantMap<Text, Text>.new(["sport", "sunroof", "towbar"])
  parts.insert("roof", "steel")
  parts.insert("roof", "glass", Condition.on("sunroof"))
  parts.insert("hitch", "fixed", Condition.on("towbar"))
  parts.remove("hitch", Condition.on("sport"))
  parts
}

test "an edit applies where its condition holds, and the latest one wins" {
  parts = car()
  expect parts.get("roof") == "steel"
  expect parts.get("roof", on: ["sunroof", "sport"]) == "glass"
  expect parts.get("hitch", on: ["towbar"]) == "fixed"
  expect parts.get("hitch", on: ["towbar", "sport"]) is none
  expect parts.get("wing") is none
}

test "each combination is the ordinary map that its edits would make" (edits: List<Edit>) {
  map = built(edits)
  for on in combinations() {
    for part in Part.all { expect map.get(part, on) == replayed(edits, on).get(part) }
  }

  present = Part.all.filter(part => combinations().any(on => replayed(edits, on).has(part)))
  expect Set.of(map.keys()) == Set.of(present)
}

test "maps are equal exactly when every combination is" (left: List<Edit>, right: List<Edit>) {
  // These share their last edits, so they're often equal.
  means_the_same = combinations().all(on => replayed(left + right, on) == replayed(right, on))
  expect (built(left + right) == built(right)) == means_the_same
}

test "maps with the same entries differ if their options or choices do" {
  map = VariantMap<Int, Int>.new(["a", "b"])
  expect map == VariantMap<Int, Int>.new(["b", "a"])
  expect map != VariantMap<Int, Int>.new(["a"])
  expect map != map.choose(off: ["a"])
  expect map.choose(on: ["a"]) != map.choose(off: ["a"])
}

test "a key that's removed piece by piece leaves no trace" {
  var parts = car()
  parts.insert("wing", "carbon")
  parts.remove("wing", Condition.on("sport"))
  parts.remove("wing", Condition.off("sport"))
  expect parts == car()
}

test "a misspelled option is refused, and changes nothing" {
  var parts = car()
  typo = Condition.on("sport").or(Condition.on("sunrof"))
  expect parts.insert("roof", "cloth", typo) fails :unknown("sunrof")
  expect parts.remove("roof", typo) fails :unknown("sunrof")
  expect parts.get("roof", on: ["sunrof"]) fails :unknown("sunrof")
  expect parts == car()
}

test "a lookup gives each value with its condition, including absence" {
  parts = car()
  sunroof = Condition.on("sunroof")
  roof = parts.lookup("roof")
  expect roof.size == 2 and roof.get("glass") == sunroof and roof.get("steel") == sunroof.negated()

  hitch = parts.lookup("hitch")
  expect hitch.size == 2
  expect "{hitch["fixed"]}" == "towbar and not sport"
  expect "{hitch[none]}" == "sport or not towbar"

  wing = parts.lookup("wing")
  expect wing.size == 1 and wing.get(none) == Condition.always()
}

test "an option that stops making a difference leaves the answer" {
  var parts = car()
  parts.insert("roof", "glass", Condition.off("sunroof"))
  roof = parts.lookup("roof")
  expect roof.size == 1 and roof.get("glass") == Condition.always()
}

test "just one condition holds in each combination, and it's the right one" (
  edits: List<Edit>,
  part: Part,
) {
  answer = built(edits).lookup(part)
  for on in combinations() {
    expect answer.filter((_, when) => when.holds(on)).keys() == [replayed(edits, on).get(part)]
  }

  expect answer.all((_, when) => combinations().any(on => when.holds(on)))
}

test "an answer names just the options that matter to its key" (edits: List<Edit>, part: Part) {
  named = built(edits).lookup(part).values().flat_map(when => when.options())
  expect Set.of(named) == Set.of(options_that_matter(on => replayed(edits, on).get(part)))
}

test "choosing gives a smaller map, and leaves the original alone" {
  parts = car()
  sporty = parts.choose(on: ["sport"])
  expect sporty.open_options() == ["sunroof", "towbar"]
  expect sporty.keys() == ["roof"]
  expect sporty.lookup("roof") == parts.lookup("roof")
  expect parts.choose(off: ["sport"]).lookup("hitch").get("fixed") == Condition.on("towbar")
  expect parts == car()
}

test "a smaller map reads a later edit's condition by its choices" {
  var sporty = car().choose(on: ["sport"])
  sporty.insert("wing", "carbon", Condition.on("sport"))
  sporty.remove("roof", Condition.off("sport"))
  expect sporty.lookup("wing").get("carbon") == Condition.always()
  expect sporty.get("roof") == "steel"
}

test "a choice can be repeated, but not contradicted or misspelled" {
  sporty = car().choose(on: ["sport"])
  expect sporty.choose(on: ["sport", "sport"]) == sporty
  expect sporty.choose(off: ["sport"]) fails :contradicted("sport")
  expect sporty.choose(on: ["towbar"], off: ["towbar"]) fails :contradicted("towbar")
  expect sporty.choose(off: ["sunrof"]) fails :unknown("sunrof")
  expect car().choose(off: ["sport"]).get("roof", on: ["sport"]) fails :contradicted("sport")
}

test "of several options at fault, an edit names the first by name, and a choice the first given" {
  var parts = VariantMap<Text, Text>.new(["sport"])
  both = Condition.on("zeta").and(Condition.on("alpha"))
  expect parts.insert("wing", "carbon", both) fails :unknown("alpha")
  expect parts.choose(on: ["zeta", "alpha"]) fails :unknown("zeta")
  expect parts.choose(on: ["zeta"], off: ["alpha"]) fails :unknown("zeta")

  touring = parts.choose(off: ["sport"])
  expect touring.choose(on: ["sport", "zeta"]) fails :contradicted("sport")
  expect touring.choose(on: ["zeta", "sport"]) fails :unknown("zeta")
}

test "a smaller map answers for the combinations that are left" (
  edits: List<Edit>,
  choices: Choices,
  part: Part,
) {
  smaller = choices.made_in(built(edits))
  expect smaller.open_options() == choices.set_to(none)

  answer = smaller.lookup(part)
  for on in combinations() {
    value = replayed(edits, choices.applied_to(on)).get(part)
    expect answer.filter((_, when) => when.holds(on)).keys() == [value]
  }

  named = answer.values().flat_map(when => when.options())
  matter = options_that_matter(on => replayed(edits, choices.applied_to(on)).get(part))
  expect Set.of(named) == Set.of(matter)
}

test "choosing and editing can come in either order" (
  earlier: List<Edit>,
  later: List<Edit>,
  choices: Choices,
) {
  expect edited(choices.made_in(built(earlier)), later) == choices.made_in(built(earlier + later))
}

test "choosing one option at a time is like choosing them together" (
  edits: List<Edit>,
  choices: Choices,
) {
  var map = built(edits)
  for option in choices.set_to(false) { map = map.choose(off: [option]) }
  for option in choices.set_to(true) { map = map.choose(on: [option]) }
  expect map == choices.made_in(built(edits))
}

test "fixing every option gives an ordinary map" {
  loaded = Map<Text, Text>.of_pairs([("roof", "glass"), ("hitch", "fixed")])
  expect car().to_map(on: ["sunroof", "towbar"]) == loaded
  expect car().choose(on: ["towbar"]).to_map(on: ["sunroof"]) == loaded
  expect car().choose(on: ["sunroof", "towbar"], off: ["sport"]).to_map() == loaded
  expect car().to_map(on: ["sunrof"]) fails :unknown("sunrof")
  expect car().choose(off: ["sport"]).to_map(on: ["sport"]) fails :contradicted("sport")
}

test "the ordinary map is the one that the edits would make" (edits: List<Edit>, choices: Choices) {
  map = built(edits)
  for on in combinations() { expect map.to_map(on) == replayed(edits, on) }
  expect choices.made_in(map).to_map() == replayed(edits, choices.set_to(true))
}

test "a map with no options is an ordinary one" {
  var map = VariantMap<Int, Int>.new([])
  expect map.to_map().is_empty()
  map.insert(1, 10)
  map.insert(2, 20)
  map.insert(3, 30, Condition.impossible())
  map.remove(1)
  expect map.to_map() == Map.of_pairs([(2, 20)])
}

test "a stored none isn't mistaken for absence" {
  var map = VariantMap<Int, Int?>.new(["a"])
  blank: Int? = none
  map.insert(1, blank, Condition.on("a"))
  expect map.lookup(1).get(some(blank)) == Condition.on("a")
  expect map.to_map(on: ["a"]).has(1) and not map.to_map().has(1)
}

expect "{OptionError.unknown("sunrof")}" == `there's no option called "sunrof"`
expect "{OptionError.contradicted("sport")}" == `the option "sport" can't be both on and off`
expect "{OptionError.forbidden(["paint"])}" == `that's forbidden by the rule "paint"`
expect "{OptionError.forbidden(["b", "a"])}" == `that's forbidden by the rules "b" and "a"`
expect "{OptionError.name_taken("paint")}" == `there's already a rule called "paint"`

test "an option that's declared twice counts once" {
  expect VariantMap<Int, Int>.new(["b", "a", "b"]).open_options() == ["b", "a"]
}

test "an unknown option that makes no difference to a condition is accepted" {
  var parts = car()
  parts.insert("wing", "carbon", Condition.on("x").or(Condition.off("x")))
  expect parts.get("wing") == "carbon"
}

test "a large value isn't copied for each way to meet its condition" {
  options = List.filled_by(20, n => "option_{n.zero_pad(2)}")
  pairs =
    List.filled_by(10, n => Condition.on(options[2 * n]).and(Condition.on(options[2 * n + 1])))
  has_a_pair = Condition.any_of(pairs)
  var parts = VariantMap<Text, Text>.new(options)
  manual = "x".repeat(100_000)
  expect sim.bytes_allocated(() => parts.insert("manual", manual, has_a_pair)) < 20 * manual.size
}

// This dwarfs any tree over four options, so the memory that a call takes counts its copies.
const large_size = 100_000

fn large(finish: Finish) -> Text { "x".repeat(large_size - finish.name.size) + finish.name }

fn copies_made_by<E>(call: fn() fails E) -> Int { sim.bytes_allocated(call) / large_size }

test "a call only copies the values that it's given or returns" (
  edits: List<Edit>,
  choices: Choices,
  part: Part,
) {
  var map = VariantMap<Part, Text>.new(names())
  for change in edits {
    when = change.when.condition()
    match change.effect {
      :put(key, some(finish)) => {
        value = large(finish)
        expect copies_made_by(() => map.insert(key, value, when)) <= 1
      }
      :put(key, none) => expect copies_made_by(() => map.remove(key, when)) == 0
      :replacement(from, to) => {
        (old_value, new_value) = (large(from), large(to))
        expect copies_made_by(() => { _ = map.replace(old_value, new_value, when) }) <= 2
      }
    }
  }

  on = choices.set_to(true)
  value_count = map.lookup(part).count((value, _) => value is not none)
  expect copies_made_by(() => { _ = map.choose(on, choices.set_to(false)) }) == 0
  expect copies_made_by(() => { _ = map.lookup(part) }) <= value_count
  expect copies_made_by(() => { _ = map.get(part, on) }) <= 1
  expect copies_made_by(() => { _ = map.to_map(on) }) <= map.to_map(on).size
}

test "the keys that a replacement changes share one copy of the new value" {
  var map = VariantMap<Int, Text>.new([])
  for key in 0..50 { map.insert(key, "small") }
  value = large(:glass)
  expect copies_made_by(() => { _ = map.replace("small", value) }) <= 1
  expect map.get(49) == value
}

// Gives key 0 its own value in each of these combinations of eight options, in turn.
fn numbered(numbers: [Int]) -> VariantMap<Int, Int> {
  var map = VariantMap<Int, Int>.new(eight)
  for number in numbers { map.insert(0, number, spelling(eight, number)) }
  map
}

// Four options are too few for the model's keys to be left open between edits, as these are.
test "a large key shows no trace of the order of its edits" {
  numbers = List.filled_by(each(100, 150, 256), number => number)
  (up, down) = (numbered(numbers), numbered(numbers.reversed()))
  expect up.drafts[0] is :open(_)
  expect up == down and up != numbered(numbers[1..])
  expect up.lookup(0) == down.lookup(0)
  expect up.choose(on: ["o4"]) == down.choose(on: ["o4"])
  expect up.to_map(["o1", "o3"]) == Map.of_pairs([(0, 5)])
}

test "a copy of a large key is edited alone, and can be removed without a trace" {
  original = numbered(List.filled_by(256, number => number))
  var map = copy original
  map.remove(0, Condition.on("o1"))
  expect map.get(0, ["o1"]) is none and original.get(0, ["o1"]) == 1
  map.remove(0, Condition.off("o1"))
  expect map.keys().is_empty() and map == numbered([]) and map != original and original != map
}

test "a large key isn't listed for a value that it has lost, though it still keeps that leaf" {
  original = numbered(List.filled_by(256, number => number))
  var map = copy original
  expect map.replace(5, -5) == [0] and map.drafts[0] is :open(_)
  expect map.get(0, ["o1", "o3"]) == -5 and original.get(0, ["o1", "o3"]) == 5
  expect map.replace(5, 6).is_empty()
  expect map.replace(-5, 5) == [0] and map == original
}

fn odd_numbers() -> VariantMap<Int, Int> { numbered(List.filled_by(128, at => 2 * at + 1)) }

test "a rule that forbids all of a large key leaves no trace of it" {
  var map = odd_numbers(), blank = numbered([])
  expect map.lookup(0).size == 129
  map.add_rule("even", Condition.off("o1"))
  blank.add_rule("even", Condition.off("o1"))

  answer = map.lookup(0)
  expect answer.size == 1 and "{answer[none]}" == "always"
  expect map.keys().is_empty() and map == blank
}

test "a value that a large key has lost and got again is replaced just where it is now" {
  var map = odd_numbers()
  map.remove(0, spelling(eight, 5))
  expect map.replace(5, 1000).is_empty()

  map.insert(0, 5, spelling(eight, 2))
  expect map.replace(5, 1000) == [0]
  expect map.get(0, ["o2"]) == 1000 and map.get(0, ["o1", "o3"]) is none
  expect map.lookup(0).size == 129
}

fn branches_of(map: VariantMap<Int, Int>) -> Int {
  map.drafts.get(0)?.diagram().nodes.list.size else 0
}

// The steps are taken in order of rank. One with no value is a removal.
data SingleStep { rank: u8, is_on: Bool, value: u8? }

test "an insert or a removal under each of twenty options makes at most 231 branches" (
  steps: [SingleStep; 20],
) {
  var map = VariantMap<Int, Int>.new(twenty)
  for at in List.filled_by(20, at => at).sorted_by(at => steps[at].rank) {
    when = if steps[at].is_on { Condition.on(twenty[at]) } else { Condition.off(twenty[at]) }
    if steps[at].value is some(value) { map.insert(0, value, when) } else { map.remove(0, when) }
  }

  expect branches_of(map) <= 231
}

test "twenty colours reach that bound, and replacements can pass it" {
  var painted = VariantMap<Int, Int>.new(twenty), map = VariantMap<Int, Int>.new(twenty)
  for at, option in twenty { painted.insert(0, at, Condition.on(option)) }
  expect branches_of(painted) == 231

  map.insert(0, 0, Condition.on("o10"))
  for n in 1..=9 {
    _ = map.replace(0, n, Condition.on(twenty[n - 1]))
    _ = map.replace(n, 0, Condition.on(twenty[n + 9]))
  }

  map.remove(0, Condition.on("o20"))
  expect branches_of(map) == 1555
}
