// Maps with rules, in worked examples. Most are of a car with eleven options and four rules.

import variantmap { Condition, OptionError }
import ./support/car { Parts, answer, car_rules, colours, engines, on }
import ./support/samples { combinations_of }

const options: List<Text> = engines + colours + ["towbar", "cooling", "sunroof"]

fn fit_tank(edit parts: Parts) {
  parts.insert("tank", "50L", on("petrol"))
  parts.insert("tank", "60L", on("diesel"))
}

fn car() -> Parts {
  var parts = Parts.new(options)
  for (name, when) in car_rules() { parts.add_rule(name, when) }
  fit_tank(edit parts)
  parts
}

test "a lookup doesn't repeat what the rules say" {
  var parts = car()
  expect answer(parts, "tank") == ["50L: petrol", "60L: diesel", "absent: electric"]

  for colour in colours { parts.insert("door", colour, on(colour)) }
  expect answer(parts, "door") == colours.map(colour => "{colour}: {colour}")

  parts.insert("stripe", "yes", on("red").or(on("blue")))
  expect answer(parts, "stripe") == ["absent: not blue and not red", "yes: blue or red"]
}

test "it makes no difference when the rules come, in what order, or what they're called" {
  var parts = Parts.new(options)
  fit_tank(edit parts)
  for (name, when) in car_rules().reversed() { parts.add_rule("other {name}", when) }
  expect parts == car() and parts.lookup("tank") == car().lookup("tank")
}

test "a lookup names as few options as it can, even one that no edit did" {
  var parts = car()
  parts.insert("hitch", "yes", on("towbar").and(on("cooling")))
  parts.insert("pump", "yes", on("petrol").or(on("diesel")))
  parts.insert("fan", "yes", on("cooling").unless(on("electric")))
  expect answer(parts, "hitch") == ["absent: not towbar", "yes: towbar"]
  expect answer(parts, "pump") == ["absent: electric", "yes: not electric"]
  expect answer(parts, "fan") == ["absent: not cooling", "yes: cooling"]
}

test "a smaller map's lookup goes by its choices and its rules" {
  towing = car().choose(on: ["towbar"])
  expect answer(towing, "tank") == ["50L: petrol", "60L: diesel"]
  expect answer(towing.choose(off: ["petrol"]), "tank") == ["60L: always"]
}

test "a combination that breaks a rule has no parts list" {
  expect car().to_map(["petrol", "diesel", "red"]) fails :forbidden(["engine"])
  expect car().to_map(["petrol", "red", "towbar"]) fails :forbidden(["towing"])
  expect car().get("tank", ["petrol", "red", "towbar"]) fails :forbidden(["towing"])
  expect car().get("wing", ["petrol", "red", "towbar"]) fails :forbidden(["towing"])
  expect car().to_map() fails :forbidden(["engine"])
  expect car().to_map(["petrol", "diesel", "tobar"]) fails :unknown("tobar")

  order = car().to_map(["petrol", "red", "towbar", "cooling"])
  expect order == Map<Text, Text>.of_pairs([("tank", "50L")])
}

test "70 of the 2,048 combinations are allowed" {
  all = combinations_of(options)
  allowed = car().allowed()
  expect all.size == 2048 and all.count(combination => allowed.holds(combination)) == 70
}

test "choices force other options, which stay open and are never switched on for you" {
  expect car().forced_on().is_empty() and car().forced_off().is_empty()

  towing = car().choose(on: ["towbar"])
  expect towing.forced_on() == ["cooling"] and towing.forced_off() == ["electric"]
  expect towing.open_options() == engines + colours + ["cooling", "sunroof"]
  expect towing.to_map(["petrol", "red"]) fails :forbidden(["towing"])

  diesel = towing.choose(off: ["petrol"])
  expect diesel.forced_on() == ["diesel", "cooling"] and diesel.forced_off() == ["electric"]
}

test "a choice that leaves nothing names the rules in its way" {
  expect car().choose(on: ["towbar", "electric"]) fails :forbidden(["towing", "battery"])
  expect car().choose(on: ["towbar"], off: ["petrol", "diesel"]) fails :forbidden([
    "engine", "towing", "battery",
  ])
  expect car().choose(on: ["towbar", "electric", "tobar"]) fails :unknown("tobar")
  expect car().choose(on: ["towbar", "electric"], off: ["towbar"]) fails :contradicted("towbar")
}

test "a rule that's refused changes nothing, and leaves its name free" {
  var towing = car().choose(on: ["towbar"])
  expect towing.add_rule("cheap", Condition.off("cooling")) fails :forbidden(["towing", "cheap"])
  expect towing == car().choose(on: ["towbar"])
  towing.add_rule("cheap", Condition.off("sunroof"))

  var parts = car()
  expect parts.add_rule("none", Condition.impossible()) fails :forbidden(["none"])
  expect parts.add_rule("paint", on("red")) fails :name_taken("paint")
  expect parts.add_rule("paint", on("tobar")) fails :name_taken("paint")
  expect parts.add_rule("paint", Condition.impossible()) fails :name_taken("paint")
  expect parts.add_rule("cheap", on("tobar")) fails :unknown("tobar")
  expect parts.add_rule("cheap", on("tobar").and(on("red")).and(on("blue"))) fails :unknown("tobar")
  expect parts == car()
  parts.add_rule("cheap", Condition.off("cooling"))
}

test "a rule that forbids nothing new still takes its name, in a smaller map too" {
  var parts = car()
  parts.add_rule("towbar", Condition.at_most_one_of(["tobar"]))
  expect parts == car()

  var smaller = parts.choose(on: ["towbar", "cooling"])
  expect smaller.add_rule("towbar", on("red")) fails :name_taken("towbar")
  expect smaller.add_rule("towing", on("red")) fails :name_taken("towing")
}

test "a key that only forbidden combinations have isn't listed" {
  var parts = car()
  parts.insert("booster", "yes", on("electric").and(on("towbar")))
  expect parts == car() and parts.keys() == ["tank"]

  parts.insert("cable", "yes", on("electric"))
  expect parts.keys().sorted() == ["cable", "tank"]

  parts.add_rule("fuel", Condition.off("electric"))
  expect parts.keys() == ["tank"] and answer(parts, "cable") == ["absent: always"]
}

test "which conflict a refusal names goes by the order of the rules" {
  hitch = (Text("hitch"), on("cooling").or(Condition.off("towbar")))
  wiring = (Text("wiring"), on("battery").or(Condition.off("cooling")))
  direct = (Text("direct"), on("battery").or(Condition.off("towbar")))

  var late = Parts.new(["towbar", "cooling", "battery"]), early = copy late
  for (name, when) in [hitch, wiring, direct] { late.add_rule(name, when) }
  for (name, when) in [direct, hitch, wiring] { early.add_rule(name, when) }
  expect late.choose(on: ["towbar"], off: ["battery"]) fails :forbidden(["hitch", "wiring"])
  expect early.choose(on: ["towbar"], off: ["battery"]) fails :forbidden(["direct"])
}

test "a refusal prints its rules' names as they are" {
  var parts = Parts.new(["a", "b", "c"])
  parts.add_rule(`19"`, on("a"))
  parts.add_rule(`x\y`, on("b"))
  parts.add_rule("last", on("c"))
  not_all = Condition.off("a").or(Condition.off("b")).or(Condition.off("c"))
  expect parts.add_rule("new", not_all) fails OptionError(error)
    and "{error}" == `that's forbidden by the rules "19"" and "x\y" and "last" and "new"`
}

test "where rules tie options in pairs, a lookup names the first of each pair" {
  var parts = Parts.new(["a", "b", "c", "d"])
  parts.add_rule("front", Condition.exactly_one_of(["a", "b"]).negated())
  parts.add_rule("back", Condition.exactly_one_of(["c", "d"]).negated())
  parts.insert("key", "x", on("b").and(on("d")))
  expect answer(parts, "key") == ["absent: not a or not c", "x: a and c"]
}
