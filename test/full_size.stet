// Runs the package at the spec's size, which is twenty options and a million combinations.

import random
import variantmap { Condition, Term, VariantMap }
import ./support/confirming { Mismatch, confirm }
import ./support/samples { is_met, listed, odd_count_of, setting }

const option_count = 20
const combination_count = 1 << option_count
const key_count = 5000

// Here a combination is a number with a bit for each option. This edit applies where the bits in
// `mask` are as they are in `bits`.
data Edit { key: Int, value: Int?, mask: Int, bits: Int }

fn option_names(count: Size) -> List<Text> { List.filled_by(count, n => "option_{n.zero_pad(4)}") }

fn random_edit(edit rng: random.Rng) -> Edit {
  var mask = 0
  for _ in 0..3 { mask |= 1 << rng.below(option_count) }
  value: Int? = if rng.below(5) == 0 { none } else { rng.below(4) }
  Edit { key: rng.below(key_count), value, mask, bits: mask & rng.below(combination_count) }
}

fn apply(edit map: VariantMap<Int, Int>, options: [Text], change: Edit) {
  when = setting(options, change.mask, change.bits)
  if change.value is some(value) {
    map.insert(change.key, value, when)
  } else {
    map.remove(change.key, when)
  }
}

fn replayed(edits: [Edit], combination: Int) -> Map<Int, Int> {
  var plain = Map<Int, Int>()
  for change in edits {
    if (combination & change.mask) != change.bits { continue }
    if change.value is some(value) {
      plain[change.key] = value
    } else {
      plain.swap_remove(change.key)
    }
  }

  plain
}

fn a_large_catalog() {
  options = option_names(option_count)
  var rng = random.new(1), map = VariantMap<Int, Int>.new(options)
  edits = List.filled_by(5 * key_count, _ => random_edit(edit rng))
  var chosen_first = map.choose(on: options[..3], off: options[17..])
  for change in edits {
    apply(edit map, options, change)
    apply(edit chosen_first, options, change)
  }

  confirm(map.choose(on: options[..3], off: options[17..]) == chosen_first, "the order of choosing")
  for _ in 0..100 {
    combination = rng.below(combination_count)
    confirm(map.to_map(listed(options, combination)) == replayed(edits, combination), "to_map")
  }

  keys = Set.of(map.keys())
  for key in 0..key_count {
    confirm(keys.has(key) == map.lookup(key).any((value, _) => value is not none), "keys")
  }

  // One key's answer is tried in every combination.
  key = edits[0].key
  its_edits = edits.filter(change => change.key == key)
  answer = map.lookup(key)
  spelled_out = answer.map((value, when) => (value, when.terms()))
  for combination in 0..combination_count {
    on = listed(options, combination)
    expected = replayed(its_edits, combination).get(key)
    confirm(answer.has(expected), "a missing value")
    confirm(answer.all((value, when) => when.holds(on) == (value == expected)), "lookup")
    for (value, terms) in spelled_out {
      confirm(terms.any(term => is_met(term, on)) == (value == expected), "terms")
    }
  }
}

fn the_longest_formula() {
  options = option_names(option_count)
  is_odd = odd_count_of(options)
  var map = VariantMap<Int, Int>.new(options)
  map.insert(0, 1, is_odd)
  answer = map.lookup(0)
  confirm(answer.get(1) == is_odd and answer.get(none) == is_odd.negated(), "the largest lookup")
  last = map.choose(on: options[..option_count - 1]).lookup(0)
  confirm(last.get(1) == Condition.off(options[option_count - 1]), "the largest choice")

  // Each odd combination needs a term of its own, which sets all twenty options.
  terms = is_odd.terms()
  confirm(terms.size == combination_count / 2, "the number of terms")
  var seen = Set<Int>()
  for term in terms {
    bits = term.on.sum(option => 1 << (options.find(option) else fail Mismatch { what: option }))
    confirm(term.on.size % 2 == 1 and not seen.has(bits), "a term's options that are on")
    confirm(term.off == listed(options, ~bits), "a term's options that are off")
    seen.add(bits)
  }
}

// The work follows the size of the diagrams, and not the number of combinations.
fn a_thousand_options() {
  options = option_names(1000)
  var map = VariantMap<Int, Int>.new(options)
  map.insert(0, 1, Condition.all_of(options.map(option => Condition.on(option))))
  confirm(map.get(0, options) == 1 and map.get(0, options[1..]) is none, "a long condition")
  confirm(map.lookup(0)[none].terms().size == 1000, "a long answer")

  answer = map.lookup(0)
  confirm(answer[1].terms() == [Term { on: options }], "a long term")
  confirm("{answer[1]}" == options.join(" and "), "a long term's text")
  confirm("{answer[none]}" == "not " + options.join(" or not "), "a long answer's text")

  backward = VariantMap<Int, Int>.new(options.reversed()).choose(off: options[..10])
  confirm(backward.open_options() == options[10..].reversed(), "the order of open options")
}

fn main() {
  a_large_catalog()
  the_longest_formula()
  a_thousand_options()
}
