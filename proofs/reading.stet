// How a formula's meaning follows from those of its pieces.

part of reading

// Whether the text reads as the name of an option that's set this way, wherever it stands.
pub spec fn is_name(text: [u8], c: Combination, setting: Bool) -> Bool {
  every earlier_term_is_met: Bool, term_is_met: Bool, follows_not: Bool {
    Reader { earlier_term_is_met, term_is_met, follows_not }.after(text, c)
      == Reader { earlier_term_is_met, term_is_met: term_is_met and setting != follows_not }
  }
}

// Whether the text reads as all or part of a term, which is or isn't met, wherever it stands.
pub spec fn is_phrase(text: [u8], c: Combination, is_met: Bool) -> Bool {
  every earlier_term_is_met: Bool, term_is_met: Bool {
    Reader { earlier_term_is_met, term_is_met }.after(text, c)
      == Reader { earlier_term_is_met, term_is_met: term_is_met and is_met }
  }
}

proof fn reads_in_turn(reader: Reader, first: [u8], second: [u8], c: Combination) {
  claim reader.after_bytes(first + second, c) == reader.after_bytes(first, c).after_bytes(second, c)
}

proof fn collects_a_word(reader: Reader, word: [u8], c: Combination) {
  require reader.place is :outside_quotes
  require every byte in word { byte is not ' ' | '(' | ')' | '"' }
  claim reader.after_bytes(word, c) == Reader { ..reader, word: reader.word + word }
}

proof fn a_gap_ends_a_word(reader: Reader, first: [u8], gap: u8, second: [u8], c: Combination) {
  require gap is ' ' | '(' | ')', reader.after(first, c).place is :outside_quotes
  claim reader.after(first + [gap] + second, c) == reader.after(first, c).after(second, c)

  reads_in_turn(reader, first + [gap], second, c)
}

pub proof fn a_word_is_a_name(option: Text, c: Combination) {
  require option is not "" | "and" | "or" | "not" | "always" | "never"
  require every byte in option.bytes { byte is not ' ' | '(' | ')' | '"' }
  claim is_name(option, c, c.get(option) == true)

  prove every earlier_term_is_met: Bool, term_is_met: Bool, follows_not: Bool {
    Reader { earlier_term_is_met, term_is_met, follows_not }.after_bytes(option, c)
      == Reader { earlier_term_is_met, term_is_met, follows_not, word: option.bytes }
  } by {
    collects_a_word(Reader { earlier_term_is_met, term_is_met, follows_not }, option, c)
  }
}

proof fn replaces_first_byte(text: [u8], part: u8, by: [u8]) {
  require text.size > 0
  claim text.replace([part], by)
    == (if text[0] == part { by } else { text[..1] }) + text[1..].replace([part], by)
}

proof fn replaces_last_byte(text: [u8], last: u8, part: u8, by: [u8]) {
  decreases text.size
  claim (text + [last]).replace([part], by)
    == text.replace([part], by) + if last == part { by } else { [last] }

  replaces_first_byte(text + [last], part, by)
  if text.size > 0 { replaces_last_byte(text[1..], last, part, by) }
}

spec fn escaped(name: [u8]) -> [u8] { name.replace("\\", "\\\\").replace("\"", "\\\"") }

proof fn escapes_last_byte(name: [u8], last: u8) {
  claim escaped(name + [last])
    == escaped(name) + if last is '\\' | '"' { ['\\', last] } else { [last] }

  doubled = name.replace("\\", "\\\\")

  // The first pass doubles a backslash.
  replaces_last_byte(name, last, '\\', "\\\\")

  // So the second pass meets the last byte either once or twice.
  replaces_last_byte(doubled, last, '"', "\\\"")
  replaces_last_byte(doubled + [last], last, '"', "\\\"")
}

proof fn undoes_escapes(reader: Reader, name: [u8], c: Combination) {
  require reader.place is :in_quotes
  claim reader.after_bytes(escaped(name), c) == Reader { ..reader, word: reader.word + name }

  if name.last() is some(last) {
    start = name[..name.size - 1]
    prove name == start + [last]
    undoes_escapes(reader, start, c)
    escapes_last_byte(start, last)

    // The last byte is read either by itself or after a backslash.
    reads_in_turn(reader, escaped(start), [last], c)
    reads_in_turn(reader, escaped(start), ['\\', last], c)
  }
}

pub proof fn a_quotation_is_a_name(option: Text, c: Combination) {
  spec quotation = "\"".bytes + escaped(option) + "\"".bytes
  claim is_name(quotation, c, c.get(option) == true)

  prove every earlier_term_is_met: Bool, term_is_met: Bool, follows_not: Bool {
    Reader { earlier_term_is_met, term_is_met, follows_not }.after_bytes(quotation, c)
      == Reader { earlier_term_is_met, term_is_met, follows_not, word: option.bytes }.after_name(c)
  } by {
    reads_in_turn(
      Reader { earlier_term_is_met, term_is_met, follows_not },
      "\"",
      escaped(option),
      c,
    )
    undoes_escapes(
      Reader { earlier_term_is_met, term_is_met, follows_not, place: :in_quotes },
      option,
      c,
    )
  }
}

// Reads three pieces with spaces between them.
proof fn reads_around(reader: Reader, first: [u8], word: [u8], second: [u8], c: Combination) {
  require word == "and".bytes or word == "or".bytes
  require reader.after(first, c).place is :outside_quotes
  claim reader.after(first + " ".bytes + word + " ".bytes + second, c)
    == Reader { ..reader.after(first, c), word }.after_word(c).after(second, c)

  collects_a_word(reader.after(first, c), word, c)
  a_gap_ends_a_word(reader, first, ' ', word, c)

  // The second space ends the word in the middle.
  a_gap_ends_a_word(reader, first + [' '] + word, ' ', second, c)
}

pub proof fn not_denies_a_name(name: [u8], c: Combination, setting: Bool) {
  require is_name(name, c, setting)
  claim is_phrase("not ".bytes + name, c, not setting)

  prove every earlier_term_is_met: Bool, term_is_met: Bool {
    Reader { earlier_term_is_met, term_is_met }.after("not ".bytes + name, c)
      == Reader { earlier_term_is_met, term_is_met, follows_not: true }.after(name, c)
  } by {
    a_gap_ends_a_word(Reader { earlier_term_is_met, term_is_met }, "not", ' ', name, c)
  }
}

pub proof fn parentheses_change_nothing(phrase: [u8], c: Combination, is_met: Bool) {
  require is_phrase(phrase, c, is_met)
  claim is_phrase("(".bytes + phrase + ")".bytes, c, is_met)

  prove every earlier_term_is_met: Bool, term_is_met: Bool {
    Reader { earlier_term_is_met, term_is_met }.after_bytes("(".bytes + phrase + ")".bytes, c)
      == Reader { earlier_term_is_met, term_is_met }.after(phrase, c)
  } by {
    reads_in_turn(Reader { earlier_term_is_met, term_is_met }, "(", phrase, c)
  }
}

proof fn and_needs_both(first: [u8], second: [u8], c: Combination, a: Bool, b: Bool) {
  require is_phrase(first, c, a), is_phrase(second, c, b)
  claim is_phrase(first + " and ".bytes + second, c, a and b)

  prove every earlier_term_is_met: Bool, term_is_met: Bool {
    Reader { earlier_term_is_met, term_is_met }.after(first + " and ".bytes + second, c)
      == Reader { earlier_term_is_met, term_is_met }.after(first, c).after(second, c)
  } by {
    reads_around(Reader { earlier_term_is_met, term_is_met }, first, "and", second, c)
  }
}

pub proof fn and_needs_all(phrases: [[u8]], c: Combination, are_met: [Bool]) {
  require phrases.size == are_met.size, phrases.size > 0
  require every i, phrase in phrases { is_phrase(phrase, c, are_met[i]) }
  claim is_phrase(phrases.join(" and "), c, not are_met.has(false))

  last = phrases.size - 1
  if last > 0 {
    and_needs_all(phrases[..last], c, are_met[..last])
    and_needs_both(
      phrases[..last].join(" and "),
      phrases[last],
      c,
      not are_met[..last].has(false),
      are_met[last],
    )
  }
}

pub proof fn or_needs_one(phrases: [[u8]], c: Combination, are_met: [Bool]) {
  require phrases.size == are_met.size, phrases.size > 0
  require every i, phrase in phrases { is_phrase(phrase, c, are_met[i]) }

  spec last = phrases.size - 1
  claim Reader {}.after(phrases.join(" or "), c)
    == Reader { earlier_term_is_met: are_met[..last].has(true), term_is_met: are_met[last] }

  if last > 0 {
    or_needs_one(phrases[..last], c, are_met[..last])
    reads_around(Reader {}, phrases[..last].join(" or "), "or", phrases[last], c)
  }
}
