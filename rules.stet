// A map's rules, and the combinations that they allow.

import ./condition { Condition }
import ./options { OptionError }
import ./tree { Combination }

pub data Rule { name: Text, when: Condition }

// The rules are in the order that they were added, and already have the map's choices filled in.
pub type Rules { pub readonly list: List<Rule>, pub readonly allowed: Condition }
  claim every c: Combination { @allowed.at(c) == meets_all(c, @list) }
  claim @allowed.tree() != :leaf(false)
  claim @list.all_distinct(rule => rule.name)

pub fn Rules.new() -> Rules { Rules { list: [], allowed: Condition.always() } }

pub fn Rules.has(self, name: Str) -> Bool {
  claim result == is_taken(name, @list)

  @list.any(rule => rule.name == name)
}

// Adds a rule, unless that would leave no combination.
pub fn Rules.add(edit self, rule: Rule) fails OptionError {
  proved require not is_taken(rule.name, @list)
  claim succeeds == any c: Combination { (old @allowed).at(c) and rule.when.at(c) }
  claim if fails error {
    error is :forbidden(names) and is_conflict(names, @list + [rule])
  }

  claim if succeeds { @list == old @list + [rule] } else { identical(self, old self) }
  claim if succeeds { @allowed.keeps_to(old @allowed, rule.when) }

  allowed = @allowed.and(rule.when)
  if not allowed.is_possible() { fail :forbidden(conflict(@list + [rule])) }
  @list.push(rule)
  @allowed = allowed
}

// Returns the rules that are left when some options are fixed, unless they'd leave no combination.
pub fn Rules.restricted(self, chosen: Map<Text, Bool>) -> Rules fails OptionError {
  claim succeeds == any c: Combination { @allowed.at(c.union(SpecMap.of(chosen))) }
  claim if fails error {
    error is :forbidden(names) and is_conflict(names, @each_restricted(chosen))
  }

  claim if succeeds { result.list == @each_restricted(chosen) }
  claim if succeeds {
    every c: Combination {
      result.allowed.at(c) == @allowed.at(c.union(SpecMap.of(chosen)))
    }
  }

  claim if succeeds {
    every option: Text {
      if result.allowed.mentions(option) { @allowed.mentions(option) and not chosen.has(option) }
    }
  }

  (list, allowed) = (@each_restricted(chosen), @allowed.restricted(chosen))
  if not allowed.is_possible() { fail :forbidden(conflict(list)) }
  Rules { list, allowed }
}

pub fn Rules.each_restricted(self, chosen: Map<Text, Bool>) -> List<Rule> {
  claim result.size == @list.size
  claim every at, rule in @list {
    result[at].name == rule.name and every c: Combination {
      result[at].when.at(c) == rule.when.at(c.union(SpecMap.of(chosen)))
    }
  }

  @list.map(rule => Rule { name: rule.name, when: rule.when.restricted(chosen) })
}

// Fails with the first rule that's broken where `chosen` says which options are on.
pub fn Rules.check(self, chosen: Map<Text, Bool>) fails OptionError {
  claim succeeds == @allowed.at(SpecMap.of(chosen))
  claim if fails error { @names_first_broken(error, SpecMap.of(chosen)) }

  for rule in @list {
    if not rule.when.diagram.get(chosen) { fail :forbidden([rule.name]) }
  }
}

// Whether the option is set this way in every allowed combination.
pub fn Rules.is_forced(self, option: Text, is_on: Bool) -> Bool {
  claim result == every c: Combination {
    if @allowed.at(c) { (c.get(option) == true) == is_on }
  }

  opposite = if is_on { Condition.off(option) } else { Condition.on(option) }
  not @allowed.and(opposite).is_possible()
}

// Given rules that leave no combination, names some that leave none and have no rule to spare.
fn conflict(rules: [Rule]) -> List<Text> {
  proved require every c: Combination { not meets_all(c, rules) }
  proved require rules.all_distinct(rule => rule.name)
  claim is_conflict(result, rules)

  needed_among(rules, Condition.always()).map(rule => rule.name)
}

// Given rules that leave no combination where `others` holds, returns those that are needed for
// that. A rule is needed if the earlier ones, and the later ones that are needed, leave one.
//
// Halving the rules keeps one condition for each halving, where a single pass would keep one for
// each rule.
fn needed_among(rules: [Rule], others: Condition) -> List<Rule> {
  proved require every c: Combination { not (others.at(c) and meets_all(c, rules)) }
  decreases rules.size
  claim terminates
  claim result.size <= rules.size and every rule in result { rules.has(rule) }
  claim every c: Combination { not (others.at(c) and meets_all(c, result)) }
  claim every spare in result {
    any c: Combination { others.at(c) and meets_all_but(c, result, spare) }
  }

  if not others.is_possible() { return [] }
  if rules.size == 1 { return copy rules }

  (earlier, later) = (rules[..rules.size / 2], rules[rules.size / 2..])

  // allow(deep-input): it goes one level deeper each time that the number of rules doubles.
  needed_later = needed_among(later, narrowed(others, earlier))
  needed_among(earlier, narrowed(others, needed_later)) + needed_later
}

// Holds where the condition does, and the rules are all met.
fn narrowed(when: Condition, rules: [Rule]) -> Condition {
  claim every c: Combination { result.at(c) == (when.at(c) and meets_all(c, rules)) }

  Condition.all_of([when] + rules.map(rule => rule.when))
}

pub spec fn is_taken(name: Str, rules: [Rule]) -> Bool {
  any rule in rules { rule.name == name }
}

pub spec fn meets_all(c: Combination, rules: [Rule]) -> Bool {
  every rule in rules { rule.when.at(c) }
}

spec fn meets_all_but(c: Combination, rules: [Rule], spare: Rule) -> Bool {
  every rule in rules { rule.name == spare.name or rule.when.at(c) }
}

// Whether the named rules together leave no combination, but would leave one without any of them.
pub spec fn is_conflict(names: [Text], rules: [Rule]) -> Bool {
  (every c: Combination { not meets_named(c, rules, names, none) }) and every spare in names {
    any c: Combination { meets_named(c, rules, names, spare) }
  }
}

spec fn meets_named(c: Combination, rules: [Rule], names: [Text], spare: Text?) -> Bool {
  every rule in rules {
    if names.has(rule.name) and rule.name != spare { rule.when.at(c) }
  }
}

// Whether the error names just the first rule that the combination breaks.
pub spec fn Rules.names_first_broken(self, error: OptionError, c: Combination) -> Bool {
  error is :forbidden(names) and any at, rule in @list {
    names == [rule.name] and not rule.when.at(c) and meets_all(c, @list[..at])
  }
}
