// Spells a condition out as a list of alternatives, and prints it.

part of condition

// One way to meet a condition: these options on, those off, and the rest set in any way.
pub data Term { on: List<Text> = [], off: List<Text> = [] }

// Returns terms such that the condition holds exactly where at least one of them does. They may
// overlap, but no term, and no option in a term, could be left out.
pub fn Condition.terms(self) -> List<Term> {
  claim terminates
  claim never panics except ["deep recursion", "deep values"]
  claim every c: Combination { any_is_met(result, c) == @at(c) }
  claim every term in result {
    every option: Text {
      if term.mentions(option) { @mentions(option) }
    }
  }

  var terms = List<Term>(), path = Term {}
  _ = cover(self, self, edit path, edit terms)
  terms
}

// Prints as in "(roof and tow) or not sport", or as "always" or "never".
Condition is Shown {
  fn text(self) -> Text {
    claim every c: Combination { reads_as_true(result, c) == @at(c) }

    match @terms() {
      [] => "never"
      [term] => term.words()
      terms => {
        parts = terms.map(term => term.grouped_words())
        prove every c: Combination {
          reads_as_true(parts.join(" or "), c) == any_is_met(terms, c)
        } by {
          reading.or_needs_one(parts, c, terms.map(term => term.at(c)))
        }

        parts.join(" or ")
      }
    }
  }
}

// Adds terms that cover all of `needed` and nothing outside `allowed`, each starting with `path`,
// and returns what they cover. This is Minato and Morreale's irredundant sum of products. The
// tree's own paths would be simpler to list, but they'd print "a or b" as "a or (b and not a)".
fn cover(
  needed: Condition,
  allowed: Condition,
  edit path: Term,
  edit terms: List<Term>,
) -> Condition {
  proved require needed.implies(allowed)
  decreases options_in(needed, allowed).size()
  claim terminates
  claim needed.implies(result) and result.implies(allowed)
  claim path == old path
  claim every c: Combination {
    any_is_met(terms, c) == (any_is_met(old terms, c) or (path.at(c) and result.at(c)))
  }

  claim result.keeps_to(needed, allowed)
  claim every term in terms {
    (old terms).has(term) or every option: Text {
      if term.mentions(option) {
        path.mentions(option) or needed.mentions(option) or allowed.mentions(option)
      }
    }
  }

  if needed.diagram.top() is :leaf(false) { return needed }
  if allowed.diagram.top() is :leaf(true) {
    terms.push(path)
    return allowed
  }

  // Neither is a leaf now, since only a leaf can hold everywhere or nowhere.
  prove if needed.tree() is :leaf(true) { allowed.tree() == :leaf(true) } by {
    is_canonical(allowed.tree(), :leaf(true))
  }

  prove if allowed.tree() is :leaf(false) { needed.tree() == :leaf(false) } by {
    is_canonical(needed.tree(), :leaf(false))
  }

  option = first_option(needed, allowed)
  (needed_off, needed_on) = needed.sides(option)
  (allowed_off, allowed_on) = allowed.sides(option)
  proof fewer_options_without(option, needed, allowed)

  // A term only names the option where the other setting isn't allowed.
  path.on.push(option)

  // allow(deep-input): it goes one level deeper for each option that the condition depends on.
  covered_on = cover(needed_on.unless(allowed_off), allowed_on, edit path, edit terms)
  _ = path.on.pop()

  path.off.push(option)
  covered_off = cover(needed_off.unless(allowed_on), allowed_off, edit path, edit terms)
  _ = path.off.pop()

  rest = needed_on.unless(covered_on).or(needed_off.unless(covered_off))
  prove rest.keeps_to(needed, allowed) and not rest.mentions(option)
  covered_both = cover(rest, allowed_on.and(allowed_off), edit path, edit terms)
  covered_on.and(Condition.on(option)).or(covered_off.and(Condition.off(option))).or(covered_both)
}

fn first_option(needed: Condition, allowed: Condition) -> Text {
  match (needed.diagram.top(), allowed.diagram.top()) {
    (:fork(a), :fork(b)) => if a.option < b.option { a.option.value } else { b.option.value }
    else => panic("what's needed is always allowed, so cover has dealt with the leaves")
  }
}

// Returns the condition with the option off, and with it on. No option in it may come earlier.
fn Condition.sides(self, option: Str) -> (Condition, Condition) {
  proved require if @tree() is :split(split) { option <= split.option }
  claim every c: Combination { result.0.at(c) == @at(c.with_entry(option, false)) }
  claim every c: Combination { result.1.at(c) == @at(c.with_entry(option, true)) }
  claim every c: Combination {
    @at(c) == if c.get(option) == true { result.1.at(c) } else { result.0.at(c) }
  }

  claim not result.0.mentions(option) and not result.1.mentions(option)

  proof sides_are_settings(@tree(), option)
  match @diagram.top() {
    :fork(fork) if fork.option.value == option => (
      Condition { diagram: Diagram.of(@diagram.nodes, fork.off) },
      Condition { diagram: Diagram.of(@diagram.nodes, fork.on) },
    )
    else => (self, self)
  }
}

fn Term.words(self) -> Text {
  claim every c: Combination { is_phrase(result, c, @at(c)) }

  parts = @on.map(option => spelled(option)) + @off.map(option => denied(option))
  prove every c: Combination {
    if not parts.is_empty() { is_phrase(parts.join(" and "), c, @at(c)) }
  } by {
    reading.and_needs_all(
      parts,
      c,
      @on.map(option => c.get(option) == true) + @off.map(option => c.get(option) != true),
    )
  }

  if parts.is_empty() { "always" } else { parts.join(" and ") }
}

fn Term.grouped_words(self) -> Text {
  claim every c: Combination { is_phrase(result, c, @at(c)) } by {
    reading.parentheses_change_nothing(@words(), c, @at(c))
  }

  if @on.size + @off.size > 1 { "({@words()})" } else { @words() }
}

fn denied(option: Str) -> Text {
  claim every c: Combination { is_phrase(result, c, c.get(option) != true) } by {
    reading.not_denies_a_name(spelled(option), c, c.get(option) == true)
  }

  "not {spelled(option)}"
}

// Quotes a name that could be misread as part of the formula, such as "nuts and bolts".
fn spelled(option: Str) -> Text {
  claim every c: Combination { is_name(result, c, c.get(option) == true) } by {
    if result == option {
      reading.a_word_is_a_name(option, c)
    } else {
      reading.a_quotation_is_a_name(option, c)
    }
  }

  is_word =
    not option.is_empty() and option.bytes.all(b => b.is_letter() or b.is_digit() or b is '_' | '-')
  if is_word and option is not "and" | "or" | "not" | "always" | "never" { return option }
  "\"" + option.replace("\\", "\\\\").replace("\"", "\\\"") + "\""
}

// Whether a combination meets the term, for claims.
pub spec fn Term.at(self, c: Combination) -> Bool {
  (every option in @on { c.get(option) == true }) and every option in @off { c.get(option) != true }
}

pub spec fn Term.mentions(self, option: Text) -> Bool { @on.has(option) or @off.has(option) }

pub spec fn any_is_met(terms: [Term], c: Combination) -> Bool {
  any term in terms { term.at(c) }
}

spec fn Condition.implies(self, other: Condition) -> Bool {
  every c: Combination {
    if @at(c) { other.at(c) }
  }
}

spec fn tested_by(tree: Tree<Bool>) -> SpecSet<Text> {
  claim every option: Text { result.has(option) == tree.mentions(option) }

  :split(split) = tree else return SpecSet<Text>()
  tested_by(split.off).union(tested_by(split.on)).with_key(split.option)
}

spec fn options_in(a: Condition, b: Condition) -> SpecSet<Text> {
  claim every option: Text {
    result.has(option) == (a.mentions(option) or b.mentions(option))
  }

  tested_by(a.tree()).union(tested_by(b.tree()))
}

// This is why `cover` ends: its inner calls lose one option, and gain none.
proof fn fewer_options_without(option: Text, a: Condition, b: Condition) {
  require a.mentions(option) or b.mentions(option)
  claim every x: Condition, y: Condition {
    if x.keeps_to(a, b) and y.keeps_to(a, b) and not x.mentions(option) and not y.mentions(option) {
      options_in(x, y).size() < options_in(a, b).size()
    }
  } by {
    pigeonhole(options_in(x, y).keys(), name => name, options_in(a, b).without(option).keys())
  }
}
