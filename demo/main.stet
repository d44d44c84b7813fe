// A car's parts list, for every combination of four options at once.

import variantmap { Condition, VariantMap }

fn catalog() -> VariantMap<Text, Text> {
  var parts = VariantMap<Text, Text>.new(["sport", "sunroof", "towbar", "winter"])
  sport = Condition.on("sport")
  towbar = Condition.on("towbar")

  parts.insert("roof", "steel")
  parts.insert("roof", "glass", when: Condition.on("sunroof"))

  // Where conditions overlap, the later edit wins.
  parts.insert("battery", "60 Ah")
  parts.insert("battery", "80 Ah", when: towbar.or(Condition.on("winter")))
  parts.insert("battery", "lithium", when: sport)

  parts.insert("hitch", "ball", when: towbar)
  parts.remove("hitch", when: sport)
  parts
}

fn print_variants(title: Str, parts: VariantMap<Text, Text>) {
  Console.print("{title}:")
  for part in parts.keys().sorted() {
    for value, when in parts.lookup(part) {
      Console.print("  {part.pad_end(8)} {(value else "(absent)").pad_end(9)} {when}")
    }
  }
}

fn main() {
  parts = catalog()
  print_variants("Every car", parts)

  touring = parts.choose(on: ["winter"], off: ["sport"])
  print_variants("Winter cars that aren't sporty", touring)

  Console.print("One of those, with a towbar:")
  order = touring.to_map(on: ["towbar"])
  for part in order.keys().sorted() { Console.print("  {part.pad_end(8)} {order[part]}") }
}
