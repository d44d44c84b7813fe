// Catalogs in which a key depends on all twenty options, but the same few cases keep coming up.
// Each has to take under 3 seconds and 200 MB.

import tasks
import variantmap { Condition, Term, VariantMap }
import ./support/confirming { confirm }
import ./support/samples { spelling, twenty }

const key_count = 200
const limits = tasks.Limits { cpu: :total(3s), memory: 200_000_000 }

type Parts = VariantMap<Int, Text>

// Makes the same edits to each key.
fn filled<E>(take parts: Parts, fill: fn(edit Parts, Int) fails E) -> Parts {
  for key in 0..key_count { fill(edit parts, key) }

  parts
}

fn painted(take parts: Parts, colours: [Text]) -> Parts {
  filled(parts, (edit map, key) => {
    for colour in colours {
      map.insert(key, colour.replace("o", "v"), Condition.on(colour))
    }
  })
}

fn all_off(names: [Text]) -> Condition { Condition.all_of(names.map(name => Condition.off(name))) }

fn colours_in_alphabetical_order() {
  var parts = painted(Parts.new(twenty), twenty)
  for key in 0..key_count {
    answer = parts.lookup(key)
    confirm(answer.size == 21 and answer[none] == all_off(twenty), "the entries")
    confirm("{answer["v20"]}" == "o20" and "{answer["v19"]}" == "o19 and not o20", "the last two")
    confirm("{answer["v18"]}" == "o18 and not o19 and not o20", "v18")
    confirm(parts.get(key, ["o03", "o17"]) == "v17", "the later colour")

    parts.insert(key, "grey")
    grey = parts.lookup(key)
    confirm(grey.size == 1 and "{grey["grey"]}" == "always", "grey")
  }
}

fn colours_in_the_opposite_order() {
  parts = painted(Parts.new(twenty), twenty.reversed())
  for key in 0..key_count {
    answer = parts.lookup(key)
    confirm(answer.size == 21, "the entries")
    confirm("{answer["v01"]}" == "o01" and "{answer["v02"]}" == "o02 and not o01", "the last two")
    confirm(parts.get(key, ["o03", "o17"]) == "v03", "the later colour")
  }
}

fn a_chosen_colour() {
  parts = painted(Parts.new(twenty), twenty).choose(on: ["o10"])
  for key in 0..key_count {
    answer = parts.lookup(key)
    confirm(answer.size == 11 and answer["v10"] == all_off(twenty[10..]), "the entries")
    for n in 10..=20 { confirm(answer.has("v{n}"), "v{n}") }
  }

  confirm(parts == painted(Parts.new(twenty).choose(on: ["o10"]), twenty), "choosing first")
}

fn inserts_and_removals_in_turn() {
  parts = filled(Parts.new(twenty), (edit map, key) => {
    for at in 0..twenty.size by 2 {
      map.insert(key, "bracket", Condition.on(twenty[at]))
      map.remove(key, Condition.on(twenty[at + 1]))
    }
  })

  for key in 0..key_count {
    answer = parts.lookup(key)
    (present, absent) = (answer["bracket"].terms(), answer[none].terms())
    confirm(answer.size == 2, "the entries")
    confirm(present.size == 10 and present.has(Term { on: ["o19"], off: ["o20"] }), "bracket")
    confirm(absent.size == 11 and absent.has(Term { on: ["o20"] }), "absence")
    confirm(parts.get(key, ["o02", "o07"]) == "bracket", "a later insert")
    confirm(parts.get(key, ["o07", "o08"]) is none, "a later removal")
  }
}

fn at_least_ten_options() {
  var at_least = [Condition.always()] + List.filled(10, Condition.impossible())
  for option in twenty {
    for k in reverse 1..11 {
      at_least[k] = at_least[k].or(Condition.on(option).and(at_least[k - 1]))
    }
  }

  parts = filled(Parts.new(twenty), (edit map, key) => {
    map.insert(key, "standard")
    map.insert(key, "heavy", at_least[10])
  })

  for key in 0..key_count {
    answer = parts.lookup(key)
    confirm(answer.size == 2 and answer["heavy"] == at_least[10], "the entries")
    confirm(parts.get(key, twenty[..9]) == "standard", "nine options")
    confirm(parts.get(key, twenty[10..]) == "heavy", "ten options")
  }
}

fn a_value_for_each_combination() {
  var numbers = VariantMap<Int, Int>.new(twenty)
  for number in 0..1 << 14 { numbers.insert(0, number, spelling(twenty[..14], number)) }

  answer = numbers.lookup(0)
  confirm(answer.size == 1 << 14 and not answer.has(none), "the entries")
  confirm(numbers.get(0, ["o01", "o03"]) == 5, "one combination")
}

fn main() {
  tasks.isolated(limits: limits, colours_in_alphabetical_order)
  tasks.isolated(limits: limits, colours_in_the_opposite_order)
  tasks.isolated(limits: limits, a_chosen_colour)
  tasks.isolated(limits: limits, inserts_and_removals_in_turn)
  tasks.isolated(limits: limits, at_least_ten_options)
  tasks.isolated(limits: limits, a_value_for_each_combination)
}
