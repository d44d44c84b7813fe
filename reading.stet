// What a printed condition means to the person who reads it. This is only for claims, and shares
// nothing with the code that prints.

part proofs/reading

import ./tree { Combination }

// Whether a formula such as "(a and b) or not c" is true in a combination. `not` binds tightest and
// `or` loosest. It doesn't check the grammar: parentheses and `and` only separate words.
pub spec fn reads_as_true(formula: [u8], c: Combination) -> Bool {
  reader = Reader {}.after(formula, c)
  reader.earlier_term_is_met or reader.term_is_met
}

pub type Place = outside_quotes | in_quotes | after_backslash

pub spec data Reader {
  earlier_term_is_met: Bool = false,
  term_is_met: Bool = true,
  follows_not: Bool = false,
  word: List<u8> = [],
  place: Place = :outside_quotes,
}

// Reads the text, including the word that it ends with.
pub spec fn Reader.after(self, text: [u8], c: Combination) -> Reader {
  @after_bytes(text, c).after_word(c)
}

spec fn Reader.after_bytes(self, text: [u8], c: Combination) -> Reader {
  last = text.last() else return self
  @after_bytes(text[..text.size - 1], c).after_byte(last, c)
}

spec fn Reader.after_byte(self, byte: u8, c: Combination) -> Reader {
  match (@place, byte) {
    (:outside_quotes, ' ' | '(' | ')') => @after_word(c)
    (:outside_quotes, '"') => Reader { ..self, place: :in_quotes }
    (:in_quotes, '"') => @after_name(c)
    (:in_quotes, '\\') => Reader { ..self, place: :after_backslash }
    (:after_backslash, _) => Reader { ..self, word: @word + [byte], place: :in_quotes }
    else => Reader { ..self, word: @word + [byte] }
  }
}

spec fn Reader.after_word(self, c: Combination) -> Reader {
  if @place is not :outside_quotes or @word.is_empty() { return self }
  if @word == "and".bytes or @word == "always".bytes { return Reader { ..self, word: [] } }
  if @word == "never".bytes { return Reader { ..self, word: [], term_is_met: false } }
  if @word == "not".bytes {
    return Reader { ..self, word: [], follows_not: not @follows_not }
  }

  if @word == "or".bytes {
    return Reader { earlier_term_is_met: @earlier_term_is_met or @term_is_met }
  }

  @after_name(c)
}

spec fn Reader.after_name(self, c: Combination) -> Reader {
  Reader {
    earlier_term_is_met: @earlier_term_is_met,
    term_is_met: @term_is_met and is_on(@word, c) != @follows_not,
  }
}

spec fn is_on(name: [u8], c: Combination) -> Bool {
  any option: Text { option.bytes == name and c.get(option) == true }
}
