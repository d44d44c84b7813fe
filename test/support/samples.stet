// Options, combinations and conditions that the tests and the scripts share.
//
// A number stands for a combination by having a bit for each option, with the first option as its
// lowest bit.

import variantmap { Condition, Term }

// These are o01 to o20, and o1 to o8. Each list is in order of name.
pub const twenty: List<Text> = List.filled_by(20, n => "o{(n + 1).zero_pad(2)}")
pub const eight: List<Text> = List.filled_by(8, n => "o{n + 1}")

// Returns the options that are on in the number's combination.
pub fn listed(options: [Text], bits: Int) -> List<Text> {
  var on = List<Text>()
  for position, option in options {
    if ((bits >> position) & 1) == 1 { on.push(option) }
  }

  on
}

// Returns every combination in order of number, each as a list of the options that are on.
pub fn combinations_of(options: [Text]) -> List<List<Text>> {
  List.filled_by(1 << options.size, bits => listed(options, bits))
}

// Holds where the options in `fixed` are set as they are in `bits`.
pub fn setting(options: [Text], fixed: Int, bits: Int) -> Condition {
  var parts = List<Condition>()
  for position, option in options {
    if ((fixed >> position) & 1) == 0 { continue }
    is_on = ((bits >> position) & 1) == 1
    parts.push(if is_on { Condition.on(option) } else { Condition.off(option) })
  }

  Condition.all_of(parts)
}

// Holds in just the combination that spells the number.
pub fn spelling(options: [Text], number: Int) -> Condition {
  setting(options, (1 << options.size) - 1, number)
}

// Holds where an odd number of the options are on. Every option always matters to that, so its
// formula is as long as one can be.
pub fn odd_count_of(options: [Text]) -> Condition {
  var is_odd = Condition.impossible()
  for option in options {
    is_odd = is_odd.unless(Condition.on(option)).or(Condition.on(option).unless(is_odd))
  }

  is_odd
}

pub fn is_met(term: Term, on: [Text]) -> Bool {
  term.on.all(option => on.has(option)) and not term.off.any(option => on.has(option))
}
