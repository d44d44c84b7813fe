// A map's rules, and the combinations that they allow.

import ./condition { Condition }
import ./options { OptionError }
import ./tree { Combination }

pub data Rule { name: Text, when: Condition }

// The rules are in the order that they were added, and already have the map's choices filled in.
pub type Rules { pub readonly list: List<Rule>, pub readonly allowed: Condition }
  claim every c: Combination { @allowed.at(c) == meets_all(c, @list) }
  claim any c: Combination { @allowed.at(c) }
  claim @list.all_distinct(rule => rule.name)

pub fn Rules.new() -> Rules { Rules { list: [], allowed: Condition.always() } }

pub fn Rules.has(self, name: Str) -> Bool { @list.any(rule => rule.name == name) }

// Returns these rules and one more, unless they'd leave no combination.
pub fn Rules.and(self, name: Str, when: Condition) -> Rules fails OptionError {
  proved require not @has(name)

  checked(@list + [Rule { name, when }], @allowed.and(when))
}

// Returns the rules that are left when some options are fixed, unless they'd leave no combination.
pub fn Rules.restricted(self, chosen: Map<Text, Bool>) -> Rules fails OptionError {
  list = @list.map(rule => Rule { name: rule.name, when: rule.when.restricted(chosen) })
  checked(list, @allowed.restricted(chosen))
}

// Fails with the first rule that's broken where `chosen` says which options are on.
pub fn Rules.check(self, chosen: Map<Text, Bool>) fails OptionError {
  for rule in @list {
    if not rule.when.diagram.get(chosen) { fail :forbidden([rule.name]) }
  }
}

fn checked(take list: List<Rule>, allowed: Condition) -> Rules fails OptionError {
  if not allowed.is_possible() { fail :forbidden(conflict(list).map(rule => rule.name)) }
  Rules { list, allowed }
}

// Given rules that leave no combination, returns some that leave none and have no rule to spare.
fn conflict(rules: [Rule]) -> List<Rule> {
  var before: List<Condition> = [Condition.always()]
  for at, rule in rules { before.push(before[at].and(rule.when)) }

  // A rule is needed if the earlier ones, and the later ones that were needed, leave a combination.
  var needed = List<Rule>(), after = Condition.always()
  for at, rule in reverse rules {
    if before[at].and(after).is_possible() {
      needed.insert(0, rule)
      after = after.and(rule.when)
    }
  }

  needed
}

pub spec fn meets_all(c: Combination, rules: [Rule]) -> Bool {
  every rule in rules { rule.when.at(c) }
}

pub spec fn Rules.mentions(self, option: Text) -> Bool {
  @allowed.mentions(option) or any rule in @list { rule.when.mentions(option) }
}
