// One map that stands for every combination of a set of options that its rules allow.
//
// This file has the calls that users make. meaning.stet defines the terms in their claims.

pub module

part meaning, proofs/variantmap

import ./condition
import ./diagram { equal_when_trees_are }
import ./entries { Entries, thawed }
import ./lemmas { difference, is_canonical }
import ./options { Options }
import ./rules { Rule, Rules, is_conflict, is_taken }
import ./tree { Combination }

pub type Condition = condition.Condition
pub type Term = condition.Term
pub type OptionError = options.OptionError

// Two maps are `==` exactly when they have the same options, the same choices, the same allowed
// combinations, and the same entries in each of those.
pub type VariantMap<K: Key + Copy + Owned, V: Key + Copy + Owned> {
  internal readonly options: Options,
  internal readonly rules: Rules,
  entries: Entries<K, V>,
}
  // A forbidden combination has no entries, so it can't show in `keys` or `==`.
  claim every key: K, c: Combination { @rules.allowed.at(c) or @entries.tree_of(key).at(c) is none }

  // No key depends on an option that has been chosen.
  claim every key: K, option: Text {
    if @entries.tree_of(key).mentions(option) { not @options.chosen.has(option) }
  }

  // What's allowed depends only on the open options.
  claim every option: Text {
    if @rules.allowed.mentions(option) {
      @options.names.has(option) and not @options.chosen.has(option)
    }
  }

VariantMap<K, V> is Equal {
  fn equals(self, other: Self) -> Bool {
    claim result
      == (@options == other.options
        and (every c: Combination { @allows(c) == other.allows(c) })
        and every key: K, c: Combination { @at(key, c) == other.at(key, c) })

    // A law that uses `==` can only rely on the claim above if the call returns.
    claim terminates
    claim never panics except ["deep recursion"]

    proof same_trees_when_they_agree(self, other)
    proof same_rules_when_they_agree(@rules, other.rules)
    @options == other.options
      and @rules.allowed == other.rules.allowed
      and @entries.have_same_trees(other.entries)
  }
}

// Returns a map that's empty in every combination of the options.
pub fn VariantMap.new(option_names: [Text]) -> VariantMap<K, V> {
  claim every key: K, c: Combination { result.at(key, c) is none }
  claim every option: Text { result.options.names.has(option) == option_names.has(option) }
  claim result.options.chosen.is_empty() and result.rules.list.is_empty()

  VariantMap { options: Options.new(option_names), rules: Rules.new(), entries: Entries.new() }
}

// Forbids the combinations in which the condition doesn't hold.
pub fn VariantMap.add_rule(edit self, name: Str, when: Condition) fails OptionError {
  spec is_free = not is_taken(name, old @rules.list)
  spec leaves_some = any c: Combination {
    (old self).allows(c) and when.at((old self).with_choices(c))
  }

  claim succeeds == (is_free and (old @options).knows(when) and leaves_some)
  claim if fails error {
    if not is_free {
      error is :name_taken(taken) and taken == name
    } else if not @options.knows(when) {
      @options.is_fault_of_edit(error, when)
    } else {
      error is :forbidden(names)
        and is_conflict(
          names,
          @rules.list + [Rule { name, when: when.restricted(@options.chosen) }],
        )
    }
  }

  // A name is only refused as taken if one of the map's rules has it.
  claim if fails :name_taken(_) {
    any rule in old @rules.list { rule.name == name }
  }

  claim if succeeds { @is_narrowing_of(old self, when) } else { identical(self, old self) }
  claim if succeeds {
    @rules.list == old @rules.list + [Rule { name, when: when.restricted(@options.chosen) }]
  }

  if @rules.has(name) { fail :name_taken(name) }
  @options.check_known(when)

  rule = Rule { name, when: when.restricted(@options.chosen) }
  @rules.add(rule)
  @entries.keep_within(rule.when.diagram)
}

// Gives the key this value wherever the condition holds, in place of any that it had there.
pub fn VariantMap.insert(edit self, key: K, take value: V, when: Condition = Condition.always())
    fails OptionError {
  claim succeeds == (old @options).knows(when)
  claim if fails error { @options.is_fault_of_edit(error, when) }
  claim if succeeds {
    @is_edit_of(old self, key, some(old value), when)
  } else {
    identical(self, old self)
  }

  @overwrite(key, some(Frozen.of(value)), when)
}

// Makes the key absent wherever the condition holds.
pub fn VariantMap.remove(edit self, key: K, when: Condition = Condition.always())
    fails OptionError {
  claim succeeds == (old @options).knows(when)
  claim if fails error { @options.is_fault_of_edit(error, when) }
  claim if succeeds { @is_edit_of(old self, key, none, when) } else { identical(self, old self) }

  @overwrite(key, none, when)
}

fn VariantMap.overwrite(edit self, key: K, value: Frozen<V>?, when: Condition) fails OptionError {
  claim succeeds == (old @options).knows(when)
  claim if fails error { @options.is_fault_of_edit(error, when) }
  claim if succeeds {
    @is_edit_of(old self, key, thawed(value), when)
  } else {
    identical(self, old self)
  }

  @options.check_known(when)

  // The condition is read in the light of earlier choices, so that it makes no difference whether
  // an edit comes before a choice or after it.
  mask = @rules.allowed.and(when.restricted(@options.chosen))
  @entries.overwrite(key, value, mask.diagram)
}

// Gives every key the new value wherever it has the old one and the condition holds. Returns the
// keys that changed, in no particular order.
pub fn VariantMap.replace(
  edit self,
  take old_value: V,
  take new_value: V,
  when: Condition = Condition.always(),
) -> List<K> fails OptionError {
  claim succeeds == (old @options).knows(when)
  claim if fails error { @options.is_fault_of_edit(error, when) }
  claim if succeeds {
    @is_replacement_in(old self, old old_value, old new_value, when)
  } else {
    identical(self, old self)
  }

  claim if succeeds {
    every key: K {
      result.has(key) == any c: Combination { @allows(c) and @at(key, c) != (old self).at(key, c) }
    }
  }

  claim if succeeds { result.all_distinct(key => key) }

  @options.check_known(when)
  if old_value == new_value { return [] }

  // The rules needn't narrow the condition, since no key has a value in a forbidden combination.
  within = when.restricted(@options.chosen)
  changed = @entries.replace(Frozen.of(old_value), Frozen.of(new_value), within.diagram)
  proof changed_keys_differ(old self, self)
  changed
}

// Returns each value that the key can have, with the condition under which it does. If the key can
// be absent, then none is one of the values.
pub fn VariantMap.lookup(self, key: K) -> Map<V?, Condition> {
  claim every c: Combination {
    if @allows(c) { result.has(@at(key, c)) }
  }

  claim every value, when in result {
    every c: Combination {
      if @allows(c) { when.at(c) == (@at(key, c) == value) }
    }
  }

  claim every _, when in result {
    any c: Combination { @allows(c) and when.at(c) }
  }

  claim every _, when in result { when.is_shortest_within(@rules.allowed) }
  claim every _, when in result {
    every option: Text {
      if when.mentions(option) { not @options.chosen.has(option) }
    }
  }

  whole = @entries.diagram(key)
  var answer = Map<V?, Condition>()
  masks = whole.by_value()
  for value, mask in masks {
    invariant every done, _ in masks {
      _rest.has(done)
        or answer.has(thawed(done))
        or every c: Combination { not (@allows(c) and whole.tree().at(c) == done) }
    }

    when = @rules.allowed.and(Condition.of(mask))
    if when.is_possible() {
      answer.put(thawed(value), when.simplest_within(@rules.allowed))
    }
  }

  answer
}

// Returns the smaller map in which these options are fixed. It remembers the choices, and applies
// them to the conditions of later edits.
pub fn VariantMap.choose(self, on: [Text] = [], off: [Text] = []) -> VariantMap<K, V>
    fails OptionError {
  claim succeeds
    == (@options.can_choose(on, off) and any c: Combination {
      @allows(c.union(SpecMap.of(@options.choose(on, off).chosen)))
    })

  claim if fails error {
    if @options.can_choose(on, off) {
      error is :forbidden(names)
        and is_conflict(names, @rules.each_restricted(@options.choose(on, off).chosen))
    } else {
      @options.is_fault_of_choice(error, on, off)
    }
  }

  claim if succeeds {
    result.rules.list == @rules.each_restricted(result.options.chosen)
  }

  claim if succeeds {
    every c: Combination { result.allows(c) == @allows(result.with_choices(c)) }
  }

  claim if succeeds { identical(result.options, @options.choose(on, off)) }
  claim if succeeds {
    identical(result.options.names, @options.names) and result.options.keeps_choices_of(@options)
  }

  claim if succeeds {
    every key: K, c: Combination { result.at(key, c) == @at(key, result.with_choices(c)) }
  }

  narrowed = @options.choose(on, off)
  rules = @rules.restricted(narrowed.chosen)
  VariantMap { options: narrowed, rules, entries: @entries.restricted(narrowed.chosen) }
}

// Fixes every option, with the listed ones on and all other open ones off, and returns that
// combination's ordinary map.
pub fn VariantMap.to_map(self, on: [Text] = []) -> Map<K, V> fails OptionError {
  claim succeeds == @accepts(on)
  claim if fails error { @is_fault_of_combination(error, on) }
  claim if succeeds {
    every key: K { result.get(key) == @at(key, @combination(on)) }
  }

  chosen = @checked_settings(on)
  @entries.to_map(chosen)
}

// Returns the key's value when the listed options are on, and all other open ones are off.
pub fn VariantMap.get(self, key: K, on: [Text] = []) -> V? fails OptionError {
  claim succeeds == @accepts(on)
  claim if fails error { @is_fault_of_combination(error, on) }
  claim if succeeds { result == @at(key, @combination(on)) }

  chosen = @checked_settings(on)
  @entries.get(key, chosen)
}

// Returns the map's choices with these options on too, if that's an allowed combination. It's
// inline because `to_map` takes 8% more instructions otherwise.
inline fn VariantMap.checked_settings(self, on: [Text]) -> Map<Text, Bool> fails OptionError {
  chosen = @options.choose(on, []).chosen
  @rules.check(chosen)
  chosen
}

// Returns each key that's present in at least one combination, in no particular order.
pub fn VariantMap.keys(self) -> List<K> {
  claim every key: K {
    result.has(key) == any c: Combination { @allows(c) and @at(key, c) is not none }
  }

  claim result.all_distinct(key => key)

  @entries.keys()
}

// Returns the options that haven't been chosen yet, in the order that they were declared.
pub fn VariantMap.open_options(self) -> List<Text> {
  claim every option: Text {
    result.has(option) == (@options.names.has(option) and not @options.chosen.has(option))
  }

  claim result.all_distinct(option => option)

  @options.open()
}

// Returns the condition on the open options that the allowed combinations meet.
pub fn VariantMap.allowed(self) -> Condition {
  claim every c: Combination { result.at(c) == @allows(c) }
  claim every option: Text {
    if result.mentions(option) {
      @options.names.has(option) and not @options.chosen.has(option)
    }
  }

  @rules.allowed
}

// Returns the open options that are on in every allowed combination, in the order declared.
pub fn VariantMap.forced_on(self) -> List<Text> {
  claim every option: Text { result.has(option) == @forces(option, true) }
  claim result.all_distinct(option => option)

  @open_options().filter(option => @rules.is_forced(option, true))
}

// Returns the open options that are off in every allowed combination, in the order declared.
pub fn VariantMap.forced_off(self) -> List<Text> {
  claim every option: Text { result.has(option) == @forces(option, false) }
  claim result.all_distinct(option => option)

  @open_options().filter(option => @rules.is_forced(option, false))
}
