// The Rules type by itself, and which rules it blames for a refusal. The tests of whole maps with
// rules are in test/.

import random
import ./test/support/model { Formula, combinations }

fn leave_a_combination(formulas: [Formula]) -> Bool {
  combinations().any(on => formulas.all(formula => formula.is_true(on)))
}

// Going from the last rule to the first, drops each that the rest can do without.
fn positions_in_conflict(formulas: [Formula]) -> List<Int> {
  var kept = List.filled_by(formulas.size, at => at)
  for spare in reverse 0..formulas.size {
    rest = kept.filter(at => at != spare)
    if not leave_a_combination(rest.map(at => formulas[at])) { kept = rest }
  }

  kept
}

// Each rule is named after its position, and one that's refused is left out.
test "a rule is refused just if it leaves nothing, and names a conflict with no rule to spare" (
  formulas: List<Formula>,
) {
  var rules = Rules.new(), kept = List<Formula>()
  for formula in formulas {
    all = kept + [formula]
    rules.add(Rule { name: "{kept.size}", when: formula.condition() }) catch error {
      :forbidden(names) = error else fail error
      positions = names.filter_map(name => name.to_int())
      expect positions.is_sorted() and positions.last() == kept.size
      expect positions == positions_in_conflict(all)
      named = positions.map(at => all[at])
      expect not leave_a_combination(named)
      for at, _ in named { expect leave_a_combination(named[..at] + named[at + 1..]) }
      continue
    }

    kept = all
    expect leave_a_combination(kept)
    for on in combinations() {
      expect rules.allowed.holds(on) == kept.all(rule => rule.is_true(on))
    }
  }
}

// Generated formulas seldom conflict in more than one way. These rules each forbid up to three
// combinations, so it takes many to leave none, and they overlap.
test "of many conflicts, a refusal names the one that does without the later rules" (seed: u8) {
  var rng = random.new(seed), formulas = List<Formula>(), rules = List<Rule>()
  while leave_a_combination(formulas) {
    forbidden = (1 << rng.below(16)) | (1 << rng.below(16)) | (1 << rng.below(16))
    formula = Formula.truth_table(~u16(forbidden))
    rules.push(Rule { name: "{formulas.size}", when: formula.condition() })
    formulas.push(formula)
  }

  // A choice can leave nothing before the last rule is reached.
  rules.push(Rule { name: "later", when: Condition.on("a") })
  expect conflict(rules) == positions_in_conflict(formulas).map(at => "{at}")
}

fn rules_of(named: [(Text, Condition)]) -> Rules {
  var rules = Rules.new()
  for (name, when) in named {
    if not rules.has(name) { rules.add(Rule { name, when }) }
  }

  rules
}

test "of two rules that say the same, a conflict names just one" {
  a = Condition.on("a")
  var rules = rules_of([("one", a), ("other", Condition.on("b")), ("two", a)])
  expect rules.add(Rule { name: "three", when: a.negated() }) fails :forbidden(["one", "three"])
  expect rules.restricted(Map.of_pairs([("a", false)])) fails :forbidden(["one"])
}

test "a combination is refused for the first rule that it breaks" {
  rules = rules_of([("z", Condition.on("b")), ("y", Condition.on("a"))])
  expect rules.check(Map()) fails :forbidden(["z"])
  expect rules.check(Map.of_pairs([("b", true)])) fails :forbidden(["y"])
  rules.check(Map.of_pairs([("a", true), ("b", true)]))
}
