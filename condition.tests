import ./model { Formula, combinations }

test "a condition holds where its formula is true" (formula: Formula) {
  condition = formula.condition()
  for on in combinations() { expect condition.holds(on) == formula.is_true(on) }
}

test "conditions are equal exactly when they mean the same" (left: Formula, right: Formula) {
  means_the_same = combinations().all(on => left.is_true(on) == right.is_true(on))
  expect (left.condition() == right.condition()) == means_the_same
}

test "the way that a condition was built leaves no trace" {
  a = Condition.on("a")
  b = Condition.on("b")
  expect a.and(b) == b.and(a)
  expect a.and(b).or(a.unless(b)) == a
  expect a.or(b).negated() == Condition.off("b").and(Condition.off("a"))
  expect a.or(a.negated()) == Condition.always()
  expect a.and(a.negated()) == Condition.impossible()
}

expect Condition.all_of([]) == Condition.always()
expect Condition.any_of([]) == Condition.impossible()
