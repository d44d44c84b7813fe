// The package's laws, in terms of the calls that its users make. This file is only here for its
// proofs, and users can't import it.

import ./condition { has_just, options_are_counted }
import ./diagram { equal_when_trees_are }
import ./lemmas {
  difference, goes_by_settings, ignores_repeats, is_canonical, tests_just_what_matters,
  turning_point,
}
import ./tree { Combination }
import ./variantmap { Condition, VariantMap }

pub type Parts = VariantMap<Text, Int>

pub proof fn conditions_are_equal_when_they_mean_the_same(a: Condition, b: Condition) {
  claim (a == b) == every c: Combination { a.at(c) == b.at(c) }

  // A tree has just one diagram, and a meaning has just one tree.
  equal_when_trees_are(a.diagram, b.diagram)
  if every c: Combination { a.at(c) == b.at(c) } { is_canonical(a.tree(), b.tree()) }
}

// The claim on `options` is about what a tree tests, and this says what that means.
pub proof fn options_are_those_that_make_a_difference(when: Condition, option: Text) {
  claim if when.options() returns options {
    options.has(option) == any c: Combination {
      when.at(c.with_entry(option, true)) != when.at(c.with_entry(option, false))
    }
  }

  tests_just_what_matters(when.tree(), option)
}

pub proof fn maps_are_equal_when_they_mean_the_same(a: Parts, b: Parts) {
  spec allow_the_same = every c: Combination { a.allows(c) == b.allows(c) }
  spec agree = every key: Text, c: Combination {
    if a.allows(c) { a.at(key, c) == b.at(key, c) }
  }

  spec have_same_options =
    a.options.names == b.options.names and a.options.chosen == b.options.chosen
  claim (a == b) == (have_same_options and allow_the_same and agree)
}

// No choice of names can make one condition look like another.
pub proof fn different_conditions_print_differently(a: Condition, b: Condition) {
  claim if a.text() == b.text() { a == b }

  conditions_are_equal_when_they_mean_the_same(a, b)
}

pub proof fn conditions_never_overlap(map: Parts, key: Text, c: Combination) {
  require map.allows(c)
  claim if map.lookup(key) returns answer {
    every value, when in answer {
      every other, other_when in answer {
        if when.at(c) and other_when.at(c) { value == other }
      }
    }
  }
}

pub proof fn conditions_cover_every_combination(map: Parts, key: Text, c: Combination) {
  require map.allows(c)
  claim if map.lookup(key) returns answer {
    any _, when in answer { when.at(c) }
  }
}

// Every list stands for a combination, so the claim on `holds` leaves out no list.
spec fn combination_of(on: [Text]) -> Combination {
  claim has_just(result, on)

  last = on.last() else return SpecMap<Text, Bool>()
  combination_of(on[..on.size - 1]).with_entry(last, true)
}

// Asking a lookup's conditions picks out the value that `get` gives, and no other. On a smaller map
// that's so whether or not `on` repeats the earlier choices, which a condition knows nothing about.
pub proof fn holds_picks_the_value_that_get_gives(map: Parts, key: Text, on: [Text]) {
  claim if map.lookup(key) returns answer and map.get(key, on) returns actual {
    answer.has(actual) and every value, when in answer {
      if when.holds(on) returns is_picked { is_picked == (value == actual) }
    }
  }

  if map.lookup(key) returns answer and map.options.choose(on, []) returns fixed {
    prove every _, when in answer {
      when.at(combination_of(on)) == when.at(SpecMap.of(fixed.chosen))
    } by {
      goes_by_settings(when.tree(), combination_of(on), SpecMap.of(fixed.chosen))
    }
  }
}

pub proof fn every_listed_value_occurs(map: Parts, key: Text, value: Int?) {
  claim if map.lookup(key) returns answer and answer.has(value) {
    any c: Combination { map.allows(c) and map.at(key, c) == value }
  }
}

pub proof fn a_map_has_an_allowed_combination(map: Parts) {
  claim any c: Combination { map.allows(c) }

  prove map.allows(difference(map.rules.allowed.tree(), :leaf(false)))
}

// No condition that picks out the same allowed combinations as an answer names fewer options.
pub proof fn answers_name_the_fewest_options(map: Parts, key: Text, value: Int?, other: Condition) {
  require every c: Combination {
    if map.allows(c) { other.at(c) == (map.at(key, c) == value) }
  }

  claim if map.lookup(key) returns answer
      and answer.get(value) is some(when)
      and when.options() returns ours
      and other.options() returns theirs {
    ours.size <= theirs.size
  }

  if map.lookup(key) returns answer and answer.get(value) is some(when) {
    prove when.agrees_within(other, map.rules.allowed)
    prove when.option_count() <= other.option_count()
    options_are_counted(when)
    options_are_counted(other)
  }
}

// If nothing is forbidden and an answer names an option, then somewhere that option alone changes
// the key's value.
pub proof fn named_options_make_a_difference(map: Parts, key: Text, value: Int?, option: Text) {
  require every c: Combination { map.allows(c) }
  claim if map.lookup(key) returns answer
      and answer.get(value) is some(when)
      and when.mentions(option) {
    any c: Combination {
      map.at(key, c.with_entry(option, true)) != map.at(key, c.with_entry(option, false))
    }
  }

  if map.lookup(key) returns answer and answer.get(value) is some(when) and when.mentions(option) {
    c = turning_point(when.tree(), option)
    prove when.at(c.with_entry(option, true)) != when.at(c.with_entry(option, false))

    // The condition says where the key has this value, so the value changes there too.
    prove map.at(key, c.with_entry(option, true)) != map.at(key, c.with_entry(option, false))
  }
}

// The same goes for the terms, which are what a person reads.
pub proof fn options_in_terms_make_a_difference(map: Parts, key: Text, value: Int?, option: Text) {
  require every c: Combination { map.allows(c) }
  claim if map.lookup(key) returns answer
      and answer.get(value) is some(when)
      and when.terms() returns terms
      and (any term in terms { term.mentions(option) }) {
    any c: Combination {
      map.at(key, c.with_entry(option, true)) != map.at(key, c.with_entry(option, false))
    }
  }

  named_options_make_a_difference(map, key, value, option)
}

// Inserts the value, or removes the key if there's none.
fn edited(take map: Parts, key: Text, value: Int?, when: Condition) -> Parts {
  claim succeeds == (old map).options.knows(when)
  claim if succeeds { result.is_edit_of(old map, key, value, when) }

  if value is some(number) { map.insert(key, number, when) } else { map.remove(key, when) }
  map
}

fn ruled(take map: Parts, name: Text, when: Condition) -> Parts {
  claim if succeeds { result.is_narrowing_of(old map, when) }

  map.add_rule(name, when)
  map
}

fn replaced(take map: Parts, from: Int, to: Int, when: Condition) -> Parts {
  claim succeeds == (old map).options.knows(when)
  claim if succeeds { result.is_replacement_in(old map, from, to, when) }

  _ = map.replace(from, to, when)
  map
}

// A smaller map's choices include those of the map that it came from, so a condition reads the same
// if the earlier ones are applied again.
proof fn earlier_choices_change_nothing(when: Condition, map: Parts, smaller: Parts) {
  require smaller.options.keeps_choices_of(map.options)
  claim every c: Combination {
    when.at(smaller.with_choices(c)) == when.at(map.with_choices(smaller.with_choices(c)))
  } by {
    ignores_repeats(when.tree(), c, map.options.chosen, smaller.options.chosen)
  }
}

// Makes the same choice and the same edit in both orders, and compares the maps.
pub fn choosing_and_editing_commute(
  map: Parts,
  on: [Text],
  off: [Text],
  key: Text,
  value: Int?,
  when: Condition,
) -> Bool {
  claim if map.choose(on, off) returns _ and map.options.knows(when) { succeeds and result }

  chosen_first = edited(map.choose(on, off), key, value, when)
  edited_first = edited(map, key, value, when).choose(on, off)

  proof earlier_choices_change_nothing(when, map, chosen_first)
  prove identical(chosen_first.options, edited_first.options)
  prove every c: Combination { chosen_first.allows(c) == edited_first.allows(c) }
  prove every other: Text, c: Combination { chosen_first.at(other, c) == edited_first.at(other, c) }
  chosen_first == edited_first
}

// Adds the same rule and makes the same edit in both orders. Its name makes no difference.
pub fn adding_a_rule_and_editing_commute(
  map: Parts,
  names: [Text; 2],
  rule: Condition,
  key: Text,
  value: Int?,
  when: Condition,
) -> Bool {
  claim if succeeds { result }

  ruled_first = edited(ruled(map, names[0], rule), key, value, when)
  edited_first = ruled(edited(map, key, value, when), names[1], rule)
  ruled_first == edited_first
}

pub fn adding_a_rule_and_choosing_commute(
  map: Parts,
  names: [Text; 2],
  rule: Condition,
  on: [Text],
  off: [Text],
) -> Bool {
  claim if succeeds { result }

  ruled_first = ruled(map, names[0], rule).choose(on, off)
  chosen_first = ruled(map.choose(on, off), names[1], rule)
  proof earlier_choices_change_nothing(rule, map, chosen_first)
  prove identical(ruled_first.options, chosen_first.options)
  prove every c: Combination { ruled_first.allows(c) == chosen_first.allows(c) }
  prove every other: Text, c: Combination { ruled_first.at(other, c) == chosen_first.at(other, c) }
  ruled_first == chosen_first
}

pub fn adding_two_rules_commutes(map: Parts, names: [Text; 4], a: Condition, b: Condition) -> Bool {
  claim if succeeds { result }

  a_first = ruled(ruled(map, names[0], a), names[1], b)
  b_first = ruled(ruled(map, names[2], b), names[3], a)
  a_first == b_first
}

pub fn choosing_and_replacing_commute(
  map: Parts,
  on: [Text],
  off: [Text],
  from: Int,
  to: Int,
  when: Condition,
) -> Bool {
  claim if map.choose(on, off) returns _ and map.options.knows(when) { succeeds and result }

  chosen_first = replaced(map.choose(on, off), from, to, when)
  replaced_first = replaced(map, from, to, when).choose(on, off)
  proof earlier_choices_change_nothing(when, map, chosen_first)
  prove identical(chosen_first.options, replaced_first.options)
  prove every c: Combination { chosen_first.allows(c) == replaced_first.allows(c) }
  prove every key: Text, c: Combination { chosen_first.at(key, c) == replaced_first.at(key, c) }
  chosen_first == replaced_first
}

pub fn adding_a_rule_and_replacing_commute(
  map: Parts,
  names: [Text; 2],
  rule: Condition,
  from: Int,
  to: Int,
  when: Condition,
) -> Bool {
  claim if succeeds { result }

  ruled_first = replaced(ruled(map, names[0], rule), from, to, when)
  replaced_first = ruled(replaced(map, from, to, when), names[1], rule)
  ruled_first == replaced_first
}

// Whatever is replaced, no product is left short of a part, or gains one.
pub proof fn replacing_adds_and_removes_no_entry(
  map: Parts,
  from: Int,
  to: Int,
  when: Condition,
  on: [Text],
) {
  claim if map.to_map(on) returns before and replaced(map, from, to, when) returns changed {
    changed.to_map(on) returns after and every key: Text { after.has(key) == before.has(key) }
  }
}

// Once a part has been replaced everywhere, no answer calls for it.
pub proof fn a_part_replaced_everywhere_is_gone(map: Parts, from: Int, to: Int, key: Text) {
  require from != to
  claim if replaced(map, from, to, Condition.always()) returns changed
      and changed.lookup(key) returns answer {
    not answer.has(from)
  }
}

// The other claims say nothing of a call that panics or never ends. This makes every call that a
// user can, so add any new one here.
pub fn every_call_comes_back(
  map: Parts,
  other_map: Parts,
  on: [Text],
  off: [Text],
  key: Text,
  value: Int?,
  parts: [Int; 2],
  a: Condition,
  b: Condition,
  conditions: [Condition],
) {
  claim terminates
  claim never panics except ["deep recursion"]

  _ = (Parts.new(on), map.lookup(key), map.keys(), map.open_options())
  _ = (map.allowed(), map.forced_on(), map.forced_off())
  _ = ruled(map, key, a) catch _ {}
  _ = edited(map, key, value, a) catch _ {}
  _ = replaced(map, parts[0], parts[1], a) catch _ {}
  _ = map.choose(on, off) catch _ {}
  _ = map.to_map(on) catch _ {}
  _ = map.get(key, on) catch _ {}

  _ = (Condition.always(), Condition.impossible(), Condition.on(key), Condition.off(key))
  _ = (a.and(b), a.or(b), a.unless(b), a.negated())
  _ = (Condition.all_of(conditions), Condition.any_of(conditions))
  _ = (Condition.exactly_one_of(on), Condition.at_most_one_of(on))
  _ = (a.holds(on), a.options(), a.terms(), a.text())
  _ = (map == other_map, a == b)
}
