// Spells a condition out as a list of alternatives, and prints it.

part of condition

// One way to meet a condition: these options on, those off, and the rest set in any way.
pub data Term { on: List<Text> = [], off: List<Text> = [] }

// Returns terms such that the condition holds exactly where at least one of them does. They may
// overlap, but no term, and no option in a term, could be left out.
pub fn Condition.terms(self) -> List<Term> {
  claim terminates
  claim never panics except ["deep recursion"]
  claim every c: Combination { any_is_met(result, c) == @at(c) }
  claim every term in result {
    every option: Text {
      if term.mentions(option) { @mentions(option) }
    }
  }

  var terms = List<Term>(), path = Term {}
  (start, whole) = Logic.of(@diagram)
  var logic = start
  _ = cover(edit logic, whole, whole, edit path, edit terms)
  terms
}

// Prints as in "(roof and tow) or not sport", or as "always" or "never".
Condition is Shown {
  fn text(self) -> Text {
    claim every c: Combination { reads_as_true(result, c) == @at(c) }

    match @terms() {
      [] => "never"
      [term] => term.words()
      terms => {
        parts = terms.map(term => term.grouped_words())
        prove every c: Combination {
          reads_as_true(parts.join(" or "), c) == any_is_met(terms, c)
        } by {
          reading.or_needs_one(parts, c, terms.map(term => term.at(c)))
        }

        parts.join(" or ")
      }
    }
  }
}

// Adds terms that cover all of `needed` and nothing outside `room`, each starting with `path`,
// and returns what they cover. This is Minato and Morreale's irredundant sum of products. The
// tree's own paths would be simpler to list, but they'd print "a or b" as "a or (b and not a)".
// `between` has to take the same steps, so change both or neither.
fn cover(
  edit logic: Logic,
  needed: Piece,
  room: Piece,
  edit path: Term,
  edit terms: List<Term>,
) -> Piece {
  proved require logic.has(needed) and logic.has(room) and implies(needed, room)
  decreases options_in(needed, room).size()
  claim terminates
  claim logic.extends(old logic) and logic.has(result)
  claim implies(needed, result) and implies(result, room)
  claim path == old path
  claim every c: Combination {
    any_is_met(terms, c) == (any_is_met(old terms, c) or (path.at(c) and result.at(c)))
  }

  claim result.keeps_to(needed, room)
  claim every term in terms {
    (old terms).has(term) or every option: Text {
      if term.mentions(option) {
        path.mentions(option) or needed.mentions(option) or room.mentions(option)
      }
    }
  }

  if logic.top(needed) is :leaf(false) { return needed }
  if logic.top(room) is :leaf(true) {
    terms.push(path)
    return room
  }

  option = first_option(logic, needed, room)
  (needed_off, needed_on) = logic.sides(needed, option.value)
  (room_off, room_on) = logic.sides(room, option.value)

  // A term only names the option where the other setting has no room.
  only_on = logic.unless(needed_on, room_off)
  proof fewer_options_without(option, needed, room, only_on, room_on)
  path.on.push(option.value)

  // allow(deep-input): it goes one level deeper for each option that the condition depends on.
  covered_on = cover(edit logic, only_on, room_on, edit path, edit terms)
  _ = path.on.pop()

  only_off = logic.unless(needed_off, room_on)
  proof fewer_options_without(option, needed, room, only_off, room_off)
  path.off.push(option.value)
  covered_off = cover(edit logic, only_off, room_off, edit path, edit terms)
  _ = path.off.pop()

  rest_on = logic.unless(needed_on, covered_on)
  rest_off = logic.unless(needed_off, covered_off)
  rest = logic.or(rest_on, rest_off)
  room_both = logic.and(room_on, room_off)
  proof fewer_options_without(option, needed, room, rest, room_both)
  covered_both = cover(edit logic, rest, room_both, edit path, edit terms)

  covered_one = logic.branch(option, covered_off, covered_on)
  logic.or(covered_one, covered_both)
}

fn Term.words(self) -> Text {
  claim every c: Combination { is_phrase(result, c, @at(c)) }

  parts = @on.map(option => spelled(option)) + @off.map(option => denied(option))
  prove every c: Combination {
    if not parts.is_empty() { is_phrase(parts.join(" and "), c, @at(c)) }
  } by {
    reading.and_needs_all(
      parts,
      c,
      @on.map(option => c.get(option) == true) + @off.map(option => c.get(option) != true),
    )
  }

  if parts.is_empty() { "always" } else { parts.join(" and ") }
}

fn Term.grouped_words(self) -> Text {
  claim every c: Combination { is_phrase(result, c, @at(c)) } by {
    reading.parentheses_change_nothing(@words(), c, @at(c))
  }

  if @on.size + @off.size > 1 { "({@words()})" } else { @words() }
}

fn denied(option: Str) -> Text {
  claim every c: Combination { is_phrase(result, c, c.get(option) != true) } by {
    reading.not_denies_a_name(spelled(option), c, c.get(option) == true)
  }

  "not {spelled(option)}"
}

// Quotes a name that could be misread as part of the formula, such as "nuts and bolts".
fn spelled(option: Str) -> Text {
  claim every c: Combination { is_name(result, c, c.get(option) == true) } by {
    if result == option {
      reading.a_word_is_a_name(option, c)
    } else {
      reading.a_quotation_is_a_name(option, c)
    }
  }

  is_word =
    not option.is_empty() and option.bytes.all(b => b.is_letter() or b.is_digit() or b is '_' | '-')
  if is_word and option is not "and" | "or" | "not" | "always" | "never" { return option }
  "\"" + option.replace("\\", "\\\\").replace("\"", "\\\"") + "\""
}

// Whether a combination meets the term, for claims.
pub spec fn Term.at(self, c: Combination) -> Bool {
  (every option in @on { c.get(option) == true }) and every option in @off { c.get(option) != true }
}

pub spec fn Term.mentions(self, option: Text) -> Bool { @on.has(option) or @off.has(option) }

pub spec fn any_is_met(terms: [Term], c: Combination) -> Bool {
  any term in terms { term.at(c) }
}
