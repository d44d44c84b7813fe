// Spells a condition out as a list of alternatives, and prints it.

part of condition

// One way to meet a condition: these options on, those off, and the rest set in any way.
pub data Term { on: List<Text> = [], off: List<Text> = [] }

// Returns terms such that the condition holds exactly where at least one of them does. They may
// overlap, but no term, and no option in a term, could be left out.
pub fn Condition.terms(self) -> List<Term> {
  claim terminates
  claim never panics except ["deep recursion"]
  claim every c: Combination { any_is_met(result, c) == @at(c) }
  claim every term in result {
    every option: Text {
      if term.mentions(option) { @mentions(option) }
    }
  }

  var terms = List<Term>(), path = Term {}
  (start, whole) = Logic.of(@diagram)
  var logic = start
  _ = cover(edit logic, whole, whole, edit path, edit terms)
  terms
}

// Prints as in "(roof and tow) or not sport", or as "always" or "never".
Condition is Shown {
  fn text(self) -> Text {
    claim every c: Combination { reads_as_true(result, c) == @at(c) }

    match @terms() {
      [] => "never"
      [term] => term.words()
      terms => {
        parts = terms.map(term => term.grouped_words())
        prove every c: Combination {
          reads_as_true(parts.join(" or "), c) == any_is_met(terms, c)
        } by {
          reading.or_needs_one(parts, c, terms.map(term => term.at(c)))
        }

        parts.join(" or ")
      }
    }
  }
}

// Adds terms that cover all of `needed` and nothing outside `allowed`, each starting with `path`,
// and returns what they cover. This is Minato and Morreale's irredundant sum of products. The
// tree's own paths would be simpler to list, but they'd print "a or b" as "a or (b and not a)".
// `between` has to take the same steps, so change both or neither.
fn cover(
  edit logic: Logic,
  needed: Piece,
  allowed: Piece,
  edit path: Term,
  edit terms: List<Term>,
) -> Piece {
  proved require logic.has(needed) and logic.has(allowed) and implies(needed, allowed)
  decreases options_in(needed, allowed).size()
  claim terminates
  claim logic.extends(old logic) and logic.has(result)
  claim implies(needed, result) and implies(result, allowed)
  claim path == old path
  claim every c: Combination {
    any_is_met(terms, c) == (any_is_met(old terms, c) or (path.at(c) and result.at(c)))
  }

  claim result.keeps_to(needed, allowed)
  claim every term in terms {
    (old terms).has(term) or every option: Text {
      if term.mentions(option) {
        path.mentions(option) or needed.mentions(option) or allowed.mentions(option)
      }
    }
  }

  if logic.top(needed) is :leaf(false) { return needed }
  if logic.top(allowed) is :leaf(true) {
    terms.push(path)
    return allowed
  }

  option = first_option(logic, needed, allowed)
  (needed_off, needed_on) = logic.sides(needed, option.value)
  (allowed_off, allowed_on) = logic.sides(allowed, option.value)

  // A term only names the option where the other setting isn't allowed.
  only_on = logic.unless(needed_on, allowed_off)
  proof fewer_options_without(option, needed, allowed, only_on, allowed_on)
  path.on.push(option.value)

  // allow(deep-input): it goes one level deeper for each option that the condition depends on.
  covered_on = cover(edit logic, only_on, allowed_on, edit path, edit terms)
  _ = path.on.pop()

  only_off = logic.unless(needed_off, allowed_on)
  proof fewer_options_without(option, needed, allowed, only_off, allowed_off)
  path.off.push(option.value)
  covered_off = cover(edit logic, only_off, allowed_off, edit path, edit terms)
  _ = path.off.pop()

  rest_on = logic.unless(needed_on, covered_on)
  rest_off = logic.unless(needed_off, covered_off)
  rest = logic.or(rest_on, rest_off)
  allowed_both = logic.and(allowed_on, allowed_off)
  proof fewer_options_without(option, needed, allowed, rest, allowed_both)
  covered_both = cover(edit logic, rest, allowed_both, edit path, edit terms)

  covered_one = logic.branch(option, covered_off, covered_on)
  logic.or(covered_one, covered_both)
}

fn first_option(logic: Logic, needed: Piece, allowed: Piece) -> Frozen<Text> {
  proved require logic.has(needed) and logic.has(allowed) and implies(needed, allowed)
  proved require needed.tree != :leaf(false) and allowed.tree != :leaf(true)
  claim never panics
  claim needed.mentions(result.value) or allowed.mentions(result.value)
  claim needed.tree is :split(a)
    and allowed.tree is :split(b)
    and result.value == if a.option < b.option { a.option } else { b.option }

  // Neither is a leaf, since only a leaf can hold everywhere or nowhere.
  proof if needed.tree is :leaf(true) { is_canonical(allowed.tree, :leaf(true)) }
  proof if allowed.tree is :leaf(false) { is_canonical(needed.tree, :leaf(false)) }

  match (logic.top(needed), logic.top(allowed)) {
    (:fork(a), :fork(b)) => if a.option < b.option { a.option } else { b.option }
    else => panic("what's needed is always allowed, so cover has dealt with the leaves")
  }
}

fn Term.words(self) -> Text {
  claim every c: Combination { is_phrase(result, c, @at(c)) }

  parts = @on.map(option => spelled(option)) + @off.map(option => denied(option))
  prove every c: Combination {
    if not parts.is_empty() { is_phrase(parts.join(" and "), c, @at(c)) }
  } by {
    reading.and_needs_all(
      parts,
      c,
      @on.map(option => c.get(option) == true) + @off.map(option => c.get(option) != true),
    )
  }

  if parts.is_empty() { "always" } else { parts.join(" and ") }
}

fn Term.grouped_words(self) -> Text {
  claim every c: Combination { is_phrase(result, c, @at(c)) } by {
    reading.parentheses_change_nothing(@words(), c, @at(c))
  }

  if @on.size + @off.size > 1 { "({@words()})" } else { @words() }
}

fn denied(option: Str) -> Text {
  claim every c: Combination { is_phrase(result, c, c.get(option) != true) } by {
    reading.not_denies_a_name(spelled(option), c, c.get(option) == true)
  }

  "not {spelled(option)}"
}

// Quotes a name that could be misread as part of the formula, such as "nuts and bolts".
fn spelled(option: Str) -> Text {
  claim every c: Combination { is_name(result, c, c.get(option) == true) } by {
    if result == option {
      reading.a_word_is_a_name(option, c)
    } else {
      reading.a_quotation_is_a_name(option, c)
    }
  }

  is_word =
    not option.is_empty() and option.bytes.all(b => b.is_letter() or b.is_digit() or b is '_' | '-')
  if is_word and option is not "and" | "or" | "not" | "always" | "never" { return option }
  "\"" + option.replace("\\", "\\\\").replace("\"", "\\\"") + "\""
}

// Whether a combination meets the term, for claims.
pub spec fn Term.at(self, c: Combination) -> Bool {
  (every option in @on { c.get(option) == true }) and every option in @off { c.get(option) != true }
}

pub spec fn Term.mentions(self, option: Text) -> Bool { @on.has(option) or @off.has(option) }

pub spec fn any_is_met(terms: [Term], c: Combination) -> Bool {
  any term in terms { term.at(c) }
}

spec fn implies(a: Piece, b: Piece) -> Bool {
  every c: Combination {
    if a.at(c) { b.at(c) }
  }
}

spec fn tested_by(tree: Tree<Bool>) -> SpecSet<Text> {
  claim every option: Text { result.has(option) == tree.mentions(option) }

  :split(split) = tree else return SpecSet<Text>()
  tested_by(split.off).union(tested_by(split.on)).with_key(split.option)
}

spec fn options_in(a: Piece, b: Piece) -> SpecSet<Text> {
  opaque

  claim every option: Text {
    result.has(option) == (a.mentions(option) or b.mentions(option))
  }

  tested_by(a.tree).union(tested_by(b.tree))
}

// This is why `cover` ends: its inner calls, on x and y, lose one option and gain none.
proof fn fewer_options_without(option: Frozen<Text>, a: Piece, b: Piece, x: Piece, y: Piece) {
  require a.mentions(option.value) or b.mentions(option.value)
  require x.keeps_to(a, b) and x.tree.starts_after(option.value)
  require y.keeps_to(a, b) and y.tree.starts_after(option.value)
  claim options_in(x, y).size() < options_in(a, b).size()

  skips_earlier(x.tree, option.value)  // So x doesn't depend on the option,
  skips_earlier(y.tree, option.value)  // and nor does y.
  fewer_without(options_in(x, y), options_in(a, b), option.value)
}

proof fn fewer_without(few: SpecSet<Text>, all: SpecSet<Text>, option: Text) {
  require all.has(option) and not few.has(option)
  require every name: Text {
    if few.has(name) { all.has(name) }
  }

  claim few.size() < all.size()

  pigeonhole(few.keys(), name => name, all.without(option).keys())
}
