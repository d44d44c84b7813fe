// Catalogs with rules over twenty options. Each has to take under 10 seconds and 200 MB.

import random
import tasks
import variantmap { Condition, Term, VariantMap }
import ./support/confirming { confirm }
import ./support/samples { combinations_of, eight, is_met, odd_count_of, spelling, twenty }

const limits = tasks.Limits { cpu: :total(10s), memory: 200_000_000 }

type Parts = VariantMap<Int, Text>

fn any_on(names: [Text]) -> Condition { Condition.any_of(names.map(name => Condition.on(name))) }

fn one_of_twenty() {
  var parts = Parts.new(twenty)
  parts.add_rule("paint", Condition.exactly_one_of(twenty))
  for key in 0..200 {
    for colour in twenty {
      parts.insert(key, colour.replace("o", "v"), Condition.on(colour))
    }
  }

  for key in 0..200 {
    answer = parts.lookup(key)
    confirm(answer.size == 20 and not answer.has(none), "the entries")
    for colour in twenty {
      confirm("{answer[colour.replace("o", "v")]}" == colour, colour)
    }
  }

  parts.insert(200, "most", any_on(twenty[..17]))
  most = parts.lookup(200)
  confirm("{most["most"]}" == "not o18 and not o19 and not o20", "seventeen colours")
  confirm("{most[none]}" == "o18 or o19 or o20", "the other three")

  parts.insert(201, "some", any_on(twenty[..9]))
  confirm(parts.lookup(201).all((_, when) => when.options() == twenty[..9]), "nine colours")
}

fn four_groups() -> Parts {
  var parts = Parts.new(twenty)
  for group in twenty.chunks(5) { parts.add_rule(group[0], Condition.exactly_one_of(group)) }
  for key in 0..2000 {
    parts.insert(key, "a", Condition.on("o01"))
    parts.insert(key, "b", Condition.on("o02"))
    parts.insert(key, "c", Condition.on("o06"))
    parts.insert(key, "d", Condition.on("o11").and(Condition.on("o16")))
  }

  parts
}

fn one_in_each_of_four_groups() {
  parts = four_groups()
  for key in 0..2000 {
    answer = parts.lookup(key)
    confirm("{answer["d"]}" == "o11 and o16", "d")
    confirm(answer["c"].options() == ["o06", "o11", "o16"], "c")
    confirm(answer["a"].options() == ["o01", "o06", "o11", "o16"], "a")
  }
}

fn a_part_replaced_in_every_key() {
  var parts = four_groups()
  confirm(parts.replace("d", "e").sorted() == List.filled_by(2000, key => key), "the keys listed")
  for key in 0..2000 {
    answer = parts.lookup(key)
    confirm("{answer["e"]}" == "o11 and o16" and not answer.has("d"), "e in place of d")
  }

  for n in 0..200 {
    confirm(parts.replace("unused {n}", "e").is_empty(), "an unused part")
  }
}

// These conditions have half a million terms each, which a lookup mustn't list.
fn the_longest_formula() {
  is_odd = odd_count_of(twenty)
  var parts = Parts.new(twenty)
  parts.add_rule("towing", Condition.on("o03").or(Condition.off("o14")))
  for key in 0..200 {
    parts.insert(key, "odd", is_odd)
    answer = parts.lookup(key)
    confirm(answer["odd"].and(parts.allowed()) == is_odd.and(parts.allowed()), "odd")
  }
}

// No two options may be on, and each pair has a rule of its own.
fn a_rule_for_each_pair() {
  var parts = Parts.new(twenty)
  for at, first in twenty {
    for second in twenty[at + 1..] {
      parts.add_rule("{first} {second}", Condition.at_most_one_of([first, second]))
    }
  }

  confirm(parts.allowed() == Condition.at_most_one_of(twenty), "what's allowed")
  confirm(parts.choose(on: ["o07"]).forced_off().size == 19, "what's forced")
  _ = parts.choose(on: ["o19", "o07"]) catch error {
    confirm(error == :forbidden(["o07 o19"]), "the conflict")
    return
  }

  confirm(false, "the refusal")
}

// The model's four options are too few for a long search, so this tries every set of eight. A
// combination, or a set of options, is a number with a bit for each.
fn answers_are_simplest_with_eight_options() {
  all = combinations_of(eight)
  exact = List.filled_by(all.size, bits => spelling(eight, bits))

  var rng = random.new(1)
  for _ in 0..300 {
    allowed = Set.of(List.filled_by(2 + rng.below(60), _ => rng.below(256))).keys()
    var parts = Parts.new(eight)
    for bits in allowed { parts.insert(0, "{rng.below(3)}", exact[bits]) }
    parts.add_rule("builds", Condition.any_of(allowed.map(bits => exact[bits])))

    for value, when in parts.lookup(0) {
      meeting = allowed.filter(bits => parts.get(0, all[bits]) == value)
      others = allowed.filter(bits => not meeting.has(bits))
      confirm(allowed.filter(bits => when.holds(all[bits])) == meeting, "where it holds")
      for set, named in all {
        is_enough = meeting.all(a => others.all(b => ((a ^ b) & set) != 0))
        confirm(not is_enough or named.size >= when.options().size, "the fewest options")
      }

      terms = when.terms()
      for term in terms {
        is_needed = meeting.any(
          bits => is_met(term, all[bits]) and terms.count(other => is_met(other, all[bits])) == 1
        )
        confirm(is_needed, "a spare term")
        for spare in term.on + term.off {
          shorter = Term {
            on: term.on.filter(o => o != spare),
            off: term.off.filter(o => o != spare),
          }

          confirm(others.any(bits => is_met(shorter, all[bits])), "a spare option")
        }
      }
    }
  }
}

fn main() {
  tasks.isolated(limits: limits, one_of_twenty)
  tasks.isolated(limits: limits, one_in_each_of_four_groups)
  tasks.isolated(limits: limits, a_part_replaced_in_every_key)
  tasks.isolated(limits: limits, the_longest_formula)
  tasks.isolated(limits: limits, a_rule_for_each_pair)
  tasks.isolated(limits: limits, answers_are_simplest_with_eight_options)
}
