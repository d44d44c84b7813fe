import ./model { Formula, combinations, options_that_matter }

test "a condition holds where its formula is true" (formula: Formula) {
  condition = formula.condition()
  for on in combinations() { expect condition.holds(on) == formula.is_true(on) }
}

test "holds ignores repeats, order and any number of other names" {
  others = List.filled_by(each(0..=64), n => "other_{n}")
  condition = Condition.on("a").and(Condition.on("b")).unless(Condition.on("c"))
  expect condition.holds(others + ["b", "a", "b"])
  expect not condition.holds(others + ["a", "a"])
  expect not condition.holds(others + ["a", "b", "c"])
}

test "conditions are equal exactly when they mean the same" (left: Formula, right: Formula) {
  means_the_same = combinations().all(on => left.is_true(on) == right.is_true(on))
  expect (left.condition() == right.condition()) == means_the_same
}

test "the way that a condition was built leaves no trace" {
  a = Condition.on("a")
  b = Condition.on("b")
  expect a.and(b) == b.and(a)
  expect a.and(b).or(a.unless(b)) == a
  expect a.or(b).negated() == Condition.off("b").and(Condition.off("a"))
  expect a.or(a.negated()) == Condition.always()
  expect a.and(a.negated()) == Condition.impossible()
}

expect Condition.all_of([]) == Condition.always()
expect Condition.any_of([]) == Condition.impossible()

fn is_met(term: Term, on: [Text]) -> Bool {
  term.on.all(option => on.has(option)) and not term.off.any(option => on.has(option))
}

fn spells_out(terms: [Term], formula: Formula) -> Bool {
  combinations().all(on => terms.any(term => is_met(term, on)) == formula.is_true(on))
}

test "the terms spell a condition out, with nothing to spare" (formula: Formula) {
  terms = formula.condition().terms()
  expect spells_out(terms, formula)

  for at, term in terms {
    others = terms[..at] + terms[at + 1..]
    expect not spells_out(others, formula)

    for dropped in term.on + term.off {
      shorter = Term {
        on: term.on.filter(o => o != dropped),
        off: term.off.filter(o => o != dropped),
      }

      expect not spells_out(others + [shorter], formula)
    }
  }
}

test "a condition prints as a short formula" {
  a = Condition.on("a")
  b = Condition.on("b")
  c = Condition.on("c")
  expect "{Condition.always()}, {Condition.impossible()}" == "always, never"
  expect "{b.unless(a)}" == "b and not a"
  expect "{b.or(a)}" == "a or b"
  expect "{a.or(b).and(c)}" == "(a and c) or (b and c)"
  expect "{a.and(b).or(c.negated())}" == "(a and b) or not c"
}

test "a name that could be misread is quoted" {
  expect "{Condition.on("tow-bar_2")}" == "tow-bar_2"
  expect "{Condition.off("nuts and bolts")}" == `not "nuts and bolts"`
  for word in ["and", "or", "not", "always", "never", "(a)", "café"] {
    expect "{Condition.on(word)}" == "\"{word}\""
  }

  expect "{Condition.on("")}" == `""`
  expect "{Condition.on(`19" \ 20"`)}" == `"19\" \\ 20\""`
}

test "a condition's options are those that can change whether it holds" (formula: Formula) {
  expect formula.condition().options() == options_that_matter(on => formula.is_true(on))
}
