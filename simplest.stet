// Words a condition as simply as the allowed combinations let it be.
//
// The new condition has to hold in all of `needed`, and has `room` to hold in any forbidden
// combination too.

part of condition

// Returns a condition that picks out the same allowed combinations as this one, which holds in no
// others. It names as few options as it can, and its terms have nothing to spare there.
internal fn Condition.simplest_within(self, allowed: Condition) -> Condition {
  proved require every c: Combination { allowed.at(c) or not @at(c) }
  claim every c: Combination {
    if allowed.at(c) { result.at(c) == @at(c) }
  }

  claim result.keeps_to(self, allowed)
  claim result.is_shortest_within(allowed)

  if allowed.diagram.top() is :leaf(true) {
    proof is_shortest_when_all_is_allowed(self, allowed)
    return self
  }

  (start, whole) = Logic.of(allowed.diagram)
  var logic = start
  needed = logic.add(@diagram)
  forbidden = logic.unless(logic.constant(true), whole)
  room = logic.or(needed, forbidden)

  named = fewest_options(edit logic, needed, room, @options())
  if named.size == 1 {
    // Of the options that would do alone, one that's on wins, and then the first by name.
    options = single_options(edit logic, needed, room)
    tests =
      options.map(option => Condition.on(option)) + options.map(option => Condition.off(option))
    if tests.first_where(test => allowed.and(test) == self) is some(test) {
      proof is_shortest_when_within(test, allowed, needed, room, 1)
      return test
    }
  }

  var widened = Map<Id, Spread>(), narrowed = Map<Id, Spread>()
  wider = spread(edit logic, needed, true, named, edit widened)
  narrower = spread(edit logic, room, false, named, edit narrowed)
  proof spreads_stay_apart(SpecMap.of(named), needed, room, wider, narrower)

  var trail = Trail { lists_terms: false }
  made = cover(edit logic, wider, narrower, edit trail)
  simplest = Condition.of(logic.diagram(made))
  proof pigeonhole(tested_by(made.tree).keys(), option => option, named.keys())
  proof is_shortest_when_within(simplest, allowed, needed, room, named.size)
  simplest
}

// What `spread` has made of a piece. It's kept under the piece's id.
type Spread { piece: ProofOnly<Piece>, made: Piece }

// Returns a piece that depends only on the named options. It has `value` wherever some setting of
// the others gives this one that value.
fn spread(
  edit logic: Logic,
  piece: Piece,
  value: Bool,
  named: Map<Text, Bool>,
  edit done: Map<Id, Spread>,
) -> Piece {
  proved require logic.has(piece) and are_spread(done, value, SpecMap.of(named), logic)
  proved require every _, is_named in named { is_named }
  decreases options_in(piece, piece).size()
  claim terminates
  claim logic.extends(old logic) and logic.has(result)
  claim are_spread(done, value, SpecMap.of(named), logic)
  claim is_spread(result, piece, value, SpecMap.of(named))

  option = match logic.top(piece) {
    :leaf(_) => return piece
    :fork(fork) => fork.option
  }

  if done.get(piece.id) is some(known) { return known.made }
  (piece_off, piece_on) = logic.sides(piece, option.value)
  proof fewer_options_without(option, piece, piece, piece_off, piece_on)

  // allow(deep-input): it goes one level deeper for each option that the piece depends on.
  off = spread(edit logic, piece_off, value, named, edit done)
  on = spread(edit logic, piece_on, value, named, edit done)
  made = if named.has(option.value) {
    logic.branch(option, off, on)
  } else if value {
    logic.or(off, on)
  } else {
    logic.and(off, on)
  }

  spec sides = Sides { option: option.value, whole: piece, off: piece_off, on: piece_on }
  proof spreads_join(sides, value, SpecMap.of(named), off, on, made)
  done[piece.id] = Spread { piece: proof_only(piece), made }
  made
}

spec fn is_spread(made: Piece, piece: Piece, value: Bool, set: Combination) -> Bool {
  made.keeps_to(piece, piece)
    and (every option: Text {
      if made.mentions(option) { set.has(option) }
    })
    and has_spread(made, piece, value, set)
}

spec fn has_spread(made: Piece, piece: Piece, value: Bool, set: Combination) -> Bool {
  opaque

  every c: Combination {
    if made.at(c) == value { reaches(piece, value, set, c) } else { piece.at(c) != value }
  }
}

// Whether the piece has this value in some combination that agrees with `c` on the set.
spec fn reaches(piece: Piece, value: Bool, set: Combination, c: Combination) -> Bool {
  opaque

  any other: Combination { agree_on(set, other, c) and piece.at(other) == value }
}

spec fn are_spread(done: Map<Id, Spread>, value: Bool, set: Combination, logic: Logic) -> Bool {
  every id, known in done {
    known.piece.id == id
      and logic.has(known.piece)
      and logic.has(known.made)
      and is_spread(known.made, known.piece, value, set)
  }
}

// How many options the condition depends on.
pub spec fn Condition.option_count(self) -> Int { tested_by(@tree()).size() }

// Whether no condition that picks out the same allowed combinations names fewer options.
pub spec fn Condition.is_shortest_within(self, allowed: Condition) -> Bool {
  opaque

  every other: Condition {
    if @agrees_within(other, allowed) { @option_count() <= other.option_count() }
  }
}

pub spec fn Condition.agrees_within(self, other: Condition, allowed: Condition) -> Bool {
  every c: Combination {
    if allowed.at(c) { @at(c) == other.at(c) }
  }
}
