// Replacing a value wherever it's used.

import variantmap { Condition, VariantMap }
import ./support/model { Edit, Finish, Formula, History, Part, Step, after, replayed }
import ./support/car { Parts, answer, car_rules, engines, on }

// This car comes in no colours, so it has no rule about paint.
fn car() -> Parts {
  var parts = Parts.new(engines + ["towbar", "cooling", "sport"])
  for (name, when) in car_rules() {
    if name != "paint" { parts.add_rule(name, when) }
  }

  parts.insert("seat", "B1")
  parts.insert("wheel", "B1")
  parts.insert("wheel", "B2", on("sport"))
  parts.insert("hitch", "B1", on("towbar"))
  parts.insert("tray", "B1", on("electric"))
  parts.insert("tank", "B3", on("petrol"))
  parts.insert("tank", "B4", on("diesel"))
  parts
}

test "a part is replaced wherever it's used, and not in a copy" {
  var parts = car()
  before = copy parts
  expect parts.replace("B1", "B9").sorted() == ["hitch", "seat", "tray", "wheel"]
  expect answer(parts, "seat") == ["B9: always"]
  expect answer(parts, "wheel") == ["B2: sport", "B9: not sport"]
  expect answer(parts, "hitch") == ["B9: towbar", "absent: not towbar"]
  expect parts.to_map(["diesel", "towbar", "cooling", "sport"])
    == Map<Text, Text>.of_pairs([("seat", "B9"), ("wheel", "B2"), ("hitch", "B9"), ("tank", "B4")])
  expect answer(before, "seat") == ["B1: always"]

  expect parts.replace("B9", "B1").sorted() == ["hitch", "seat", "tray", "wheel"]
  expect parts == before
}

test "a replacement under a condition passes over a key that the rules keep out of it" {
  var parts = car()
  expect parts.replace("B1", "B9", on("electric")).sorted() == ["seat", "tray", "wheel"]
  expect answer(parts, "seat") == ["B1: not electric", "B9: electric"]
  expect answer(parts, "tray") == ["B9: electric", "absent: not electric"]
  expect answer(parts, "wheel")
    == ["B1: not electric and not sport", "B2: sport", "B9: electric and not sport"]
  expect answer(parts, "hitch") == ["B1: towbar", "absent: not towbar"]
}

test "a replacement that has nothing to change succeeds, and lists no keys" {
  var parts = car()
  expect parts.replace("B7", "B9").is_empty() and parts == car()
  expect parts.replace("B1", "B1").is_empty() and parts == car()
  expect parts.replace("B3", "B9", on("diesel")).is_empty() and parts == car()
  expect parts.replace("B1", "B9", on("electric").and(on("towbar"))).is_empty() and parts == car()
}

test "a smaller map reads a replacement's condition by its choices, and is changed alone" {
  parts = car()
  var towing = parts.choose(on: ["towbar"])
  expect towing.replace("B1", "B9", Condition.off("towbar")).is_empty()
  expect towing.replace("B1", "B9", on("towbar")).sorted() == ["hitch", "seat", "wheel"]
  expect answer(towing, "hitch") == ["B9: always"]
  expect answer(parts, "seat") == ["B1: always"] and parts == car()
}

test "a replacement doesn't reach a smaller map that was made earlier" {
  var parts = car()
  towing = parts.choose(on: ["towbar"])
  expect parts.replace("B1", "B9").size == 4
  expect towing == car().choose(on: ["towbar"])
}

test "a replacement under a misspelled option is refused, even with nothing to replace" {
  var parts = car()
  expect parts.replace("B1", "B9", on("tobar")) fails :unknown("tobar")
  expect parts.replace("B7", "B9", on("tobar")) fails :unknown("tobar")
  expect parts.replace("B1", "B1", on("tobar")) fails :unknown("tobar")
  expect parts == car()
}

test "a key that already had the new value gives it once, under the simplest condition" {
  var parts = car()
  expect parts.replace("B2", "B1") == ["wheel"] and answer(parts, "wheel") == ["B1: always"]
  expect parts.replace("B3", "B4") == ["tank"]
  expect answer(parts, "tank") == ["B4: not electric", "absent: electric"]
}

test "replacing a stored none doesn't fill an absence, and replacing by one removes nothing" {
  var map = VariantMap<Int, Int?>.new(["a"])
  blank: Int? = none
  map.insert(1, blank, on("a"))
  before = copy map
  expect map.replace(blank, 5) == [1] and map.to_map(["a"])[1] == 5 and map.to_map().is_empty()
  expect map.replace(5, blank) == [1] and map == before
}

// Says where each part gets each finish, so that there's nearly always something to replace.
data Stock { places: [[u16; 3]; 2] }

fn Stock.and_then(self, steps: [Step]) -> (VariantMap<Part, Finish>, History) {
  var inserts = List<Step>()
  for part in Part.all {
    for finish in Finish.all {
      place = @places[Int(part)][Int(finish)]
      inserts.push(:change(Edit { effect: :put(part, finish), when: :truth_table(place) }))
    }
  }

  after(inserts + steps)
}

test "a replacement changes what the model does, and lists just those keys" (
  stock: Stock,
  steps: List<Step>,
  from: Finish,
  to: Finish,
  when: Formula,
) {
  (start, history) = stock.and_then(steps)
  var map = start
  listed = map.replace(from, to, when.condition())

  edits = history.edits + [Edit { effect: :replacement(from, to), when }]
  for combination in history.allowed() {
    expect map.to_map(combination) == replayed(edits, combination)
  }

  changed = Part.all.filter(part => history.allowed().any(combination => {
    replayed(edits, combination).get(part) != replayed(history.edits, combination).get(part)
  }))

  expect Set.of(listed) == Set.of(changed) and listed.size == changed.size
}

test "after a replacement everywhere, a lookup reads as it did but for the value" (
  stock: Stock,
  steps: List<Step>,
  from: Finish,
  to: Finish,
) {
  // The roof loses the new value first, so only the seat can have both.
  (start, _) = stock.and_then(steps)
  var map = start
  map.remove(:roof, map.lookup(:roof).get(to) else Condition.impossible())
  before = copy map
  _ = map.replace(from, to)

  for part in Part.all {
    (was, now) = (before.lookup(part), map.lookup(part))
    if from != to and was.has(from) and was.has(to) {
      expect now[to].and(map.allowed()) == was[from].or(was[to]).and(map.allowed())
      expect now.filter((value, _) => value != to)
        == was.filter((value, _) => value != from and value != to)
    } else {
      expect now.keys() == was.keys().map(value => if value == from { some(to) } else { value })
      expect now.values() == was.values()
    }
  }
}
