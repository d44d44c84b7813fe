// A car that has one engine and one colour, and whose towbar needs cooling.

import variantmap { Condition, VariantMap }

pub type Parts = VariantMap<Text, Text>

pub const engines: List<Text> = ["petrol", "diesel", "electric"]
pub const colours: List<Text> = ["black", "blue", "green", "red", "white"]

pub fn on(option: Str) -> Condition { Condition.on(option) }

pub fn car_rules() -> List<(Text, Condition)> {
  [
    ("engine", Condition.exactly_one_of(engines)),
    ("paint", Condition.exactly_one_of(colours)),
    ("towing", on("cooling").or(Condition.off("towbar"))),
    ("battery", on("electric").and(on("cooling")).negated()),
  ]
}

// Each of a key's values with its printed condition, in order of value.
pub fn answer(parts: Parts, key: Str) -> List<Text> {
  parts.lookup(key).map((value, when) => "{value else "absent"}: {when}").sorted()
}
