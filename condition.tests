import ./test/support/model { Formula, abridgments, combinations, options_that_matter }
import ./test/support/samples { is_met }

test "a condition holds where its formula is true" (formula: Formula) {
  condition = formula.condition()
  for on in combinations() { expect condition.holds(on) == formula.is_true(on) }
}

test "holds ignores repeats, order and any number of other names" {
  others = List.filled_by(each(0..=64), n => "other_{n}")
  condition = Condition.on("a").and(Condition.on("b")).unless(Condition.on("c"))
  expect condition.holds(others + ["b", "a", "b"])
  expect not condition.holds(others + ["a", "a"])
  expect not condition.holds(others + ["a", "b", "c"])
}

test "conditions are equal exactly when they mean the same" (left: Formula, right: Formula) {
  means_the_same = combinations().all(on => left.is_true(on) == right.is_true(on))
  expect (left.condition() == right.condition()) == means_the_same
  expect Set.of([left.condition()]).has(right.condition()) == means_the_same
}

test "the way that a condition was built leaves no trace" {
  a = Condition.on("a")
  b = Condition.on("b")
  expect a.and(b) == b.and(a)
  expect a.and(b).or(a.unless(b)) == a
  expect a.or(b).negated() == Condition.off("b").and(Condition.off("a"))
  expect a.or(a.negated()) == Condition.always()
  expect a.and(a.negated()) == Condition.impossible()
}

expect Condition.all_of([]) == Condition.always()
expect Condition.any_of([]) == Condition.impossible()
expect Condition.exactly_one_of([]) == Condition.impossible()
expect Condition.at_most_one_of([]) == Condition.always()

test "an option that's repeated in a group counts once" {
  expect Condition.exactly_one_of(["a", "a"]) == Condition.on("a")
  expect Condition.at_most_one_of(["a", "a"]) == Condition.always()
  expect "{Condition.exactly_one_of(["b", "a", "b"])}" == "(a and not b) or (b and not a)"
  expect "{Condition.at_most_one_of(["b", "a", "b"])}" == "not a or not b"
}

fn spells_out(terms: [Term], formula: Formula) -> Bool {
  combinations().all(on => terms.any(term => is_met(term, on)) == formula.is_true(on))
}

test "the terms spell a condition out, with nothing to spare" (formula: Formula) {
  terms = formula.condition().terms()
  expect spells_out(terms, formula)
  for fewer in abridgments(terms) { expect not spells_out(fewer, formula) }
}

// Says how a term sets each of twenty options. One that's none is left out.
data WideTerm { settings: [Bool?; 20] }
type WideTerms = List<WideTerm> where it.size <= 5

fn WideTerm.set_to(self, setting: Bool) -> List<Text> {
  var options = List<Text>()
  for position, actual in @settings {
    if actual == setting { options.push("option_{position}") }
  }

  options
}

fn wide_condition(wide: [WideTerm]) -> Condition {
  rebuilt(wide.map(term => Term { on: term.set_to(true), off: term.set_to(false) }))
}

// There are too many combinations to try, so wide terms are rebuilt and compared by `==`, both of
// which are proved.
fn rebuilt(terms: [Term]) -> Condition {
  Condition.any_of(terms.map(term => {
    on = term.on.map(option => Condition.on(option))
    Condition.all_of(on + term.off.map(option => Condition.off(option)))
  }))
}

test "terms over twenty options are exact, with nothing to spare" (wide: WideTerms) {
  condition = wide_condition(wide)
  terms = condition.terms()
  expect rebuilt(terms) == condition
  for fewer in abridgments(terms) { expect rebuilt(fewer) != condition }
  for term in terms {
    expect Set.of(term.on + term.off).size == term.on.size + term.off.size
  }
}

// Reads a printed term whose names need no quotes.
fn read_term(text: Str) -> Term {
  var term = Term {}
  if text == "always" { return term }
  for word in text.trim_prefix("(").trim_suffix(")").split_text(" and ") {
    if word.strip_prefix("not ") is some(option) {
      term.off.push(option)
    } else {
      term.on.push(word)
    }
  }

  term
}

test "a condition over twenty options prints as just its terms" (wide: WideTerms) {
  condition = wide_condition(wide)
  printed = "{condition}"
  parts = printed.split_text(" or ").filter(part => part != "never")
  expect parts.map(part => read_term(part)) == condition.terms()
  for part in parts {
    is_grouped = parts.size > 1 and part.contains(" and ")
    expect part.starts_with("(") == is_grouped and part.ends_with(")") == is_grouped
  }
}

test "a condition prints as a short formula" {
  a = Condition.on("a")
  b = Condition.on("b")
  c = Condition.on("c")
  expect "{Condition.always()}, {Condition.impossible()}" == "always, never"
  expect "{b.unless(a)}" == "b and not a"
  expect "{b.or(a)}" == "a or b"
  expect "{a.or(b).and(c)}" == "(a and c) or (b and c)"
  expect "{a.and(b).or(c.negated())}" == "(a and b) or not c"
}

test "a name that could be misread is quoted" {
  expect "{Condition.on("tow-bar_2")}" == "tow-bar_2"
  expect "{Condition.off("nuts and bolts")}" == `not "nuts and bolts"`
  for word in ["and", "or", "not", "always", "never", "(a)", "café"] {
    expect "{Condition.on(word)}" == "\"{word}\""
  }

  expect "{Condition.on("")}" == `""`
  expect "{Condition.on(`19" \ 20"`)}" == `"19\" \\ 20\""`
}

test "a name is quoted if it has any character but a letter, a digit, _ or -" {
  plain = "abcdefghijklmnopqrstuvwxyzABCDEFGHIJKLMNOPQRSTUVWXYZ0123456789_-"
  character = "{Char(u8(each(0..=255)))}"
  for name in [character, "a{character}b"] {
    printed = "{Condition.on(name)}"
    if plain.contains(character) {
      expect printed == name
    } else {
      expect printed.starts_with(`"`) and printed.ends_with(`"`)
    }
  }
}

test "a condition's options are those that can change whether it holds" (formula: Formula) {
  expect formula.condition().options() == options_that_matter(on => formula.is_true(on))
}
