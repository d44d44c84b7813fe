// Spells a condition out as a list of alternatives, and prints it.

part of condition

// One way to meet a condition: these options on, those off, and the rest set in any way.
pub data Term { on: List<Text> = [], off: List<Text> = [] }

// Returns terms such that the condition holds exactly where at least one of them does. They may
// overlap, but no term, and no option in a term, could be left out.
pub fn Condition.terms(self) -> List<Term> {
  claim terminates
  claim never panics except ["deep recursion"]
  claim every c: Combination { any_is_met(result, c) == @at(c) }
  claim every term in result {
    every option: Text {
      if term.mentions(option) { @mentions(option) }
    }
  }

  (start, whole) = Logic.of(@diagram)
  var logic = start, trail = Trail { lists_terms: true }
  _ = cover(edit logic, whole, whole, edit trail)
  trail.terms
}

// Prints as in "(roof and tow) or not sport", or as "always" or "never".
Condition is Shown {
  fn text(self) -> Text {
    claim every c: Combination { reads_as_true(result, c) == @at(c) }

    match @terms() {
      [] => "never"
      [term] => term.words()
      terms => {
        parts = terms.map(term => term.grouped_words())
        prove every c: Combination {
          reads_as_true(parts.join(" or "), c) == any_is_met(terms, c)
        } by {
          reading.or_needs_one(parts, c, terms.map(term => term.at(c)))
        }

        parts.join(" or ")
      }
    }
  }
}

fn Term.words(self) -> Text {
  claim every c: Combination { is_phrase(result, c, @at(c)) }

  parts = @on.map(option => spelled(option)) + @off.map(option => denied(option))
  prove every c: Combination {
    if not parts.is_empty() { is_phrase(parts.join(" and "), c, @at(c)) }
  } by {
    reading.and_needs_all(
      parts,
      c,
      @on.map(option => c.get(option) == true) + @off.map(option => c.get(option) != true),
    )
  }

  if parts.is_empty() { "always" } else { parts.join(" and ") }
}

fn Term.grouped_words(self) -> Text {
  claim every c: Combination { is_phrase(result, c, @at(c)) } by {
    reading.parentheses_change_nothing(@words(), c, @at(c))
  }

  if @on.size + @off.size > 1 { "({@words()})" } else { @words() }
}

fn denied(option: Str) -> Text {
  claim every c: Combination { is_phrase(result, c, c.get(option) != true) } by {
    reading.not_denies_a_name(spelled(option), c, c.get(option) == true)
  }

  "not {spelled(option)}"
}

// Quotes a name that could be misread as part of the formula, such as "nuts and bolts".
fn spelled(option: Str) -> Text {
  claim every c: Combination { is_name(result, c, c.get(option) == true) } by {
    if result == option {
      reading.a_word_is_a_name(option, c)
    } else {
      reading.a_quotation_is_a_name(option, c)
    }
  }

  is_word =
    not option.is_empty() and option.bytes.all(b => b.is_letter() or b.is_digit() or b is '_' | '-')
  if is_word and option is not "and" | "or" | "not" | "always" | "never" { return option }
  "\"" + option.replace("\\", "\\\\").replace("\"", "\\\"") + "\""
}

// Whether a combination meets the term, for claims.
pub spec fn Term.at(self, c: Combination) -> Bool {
  (every option in @on { c.get(option) == true }) and every option in @off { c.get(option) != true }
}

pub spec fn Term.mentions(self, option: Text) -> Bool { @on.has(option) or @off.has(option) }

pub spec fn any_is_met(terms: [Term], c: Combination) -> Bool {
  any term in terms { term.at(c) }
}
