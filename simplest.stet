// Words a condition as simply as the allowed combinations let it be.
//
// The new condition has to hold in all of `needed`, and has `room` to hold in any forbidden
// combination too.

part of condition

// Returns a condition that picks out the same allowed combinations as this one, which holds in no
// others. It names as few options as it can, and its terms have nothing to spare there.
internal fn Condition.simplest_within(self, allowed: Condition) -> Condition {
  proved require every c: Combination { allowed.at(c) or not @at(c) }
  claim every c: Combination {
    if allowed.at(c) { result.at(c) == @at(c) }
  }

  claim result.keeps_to(self, allowed)

  if allowed.diagram.top() is :leaf(true) { return self }

  (start, whole) = Logic.of(allowed.diagram)
  var logic = start
  needed = logic.add(@diagram)
  forbidden = logic.unless(logic.constant(true), whole)
  room = logic.or(needed, forbidden)

  named = fewest_options(edit logic, needed, room, @options())
  if named.size == 1 {
    // Of the options that would do alone, one that's on wins, and then the first by name.
    options = single_options(edit logic, needed, room)
    tests =
      options.map(option => Condition.on(option)) + options.map(option => Condition.off(option))
    if tests.first_where(test => allowed.and(test) == self) is some(test) { return test }
  }

  var widened = Map<Id, Answer>(), narrowed = Map<Id, Answer>(), done = Map<(Id, Id), Answer>()
  wider = spread(edit logic, needed, true, named, edit widened)
  narrower = spread(edit logic, room, false, named, edit narrowed)
  made = between(edit logic, wider, narrower, edit done)
  Condition { diagram: logic.diagram(made) }
}

// Returns a piece that depends only on the named options. It has `value` wherever some setting of
// the others gives this one that value.
fn spread(
  edit logic: Logic,
  piece: Piece,
  value: Bool,
  named: Map<Text, Bool>,
  edit done: Map<Id, Answer>,
) -> Piece {
  option = match logic.top(piece) {
    :leaf(_) => return piece
    :fork(fork) => fork.option
  }

  if done.get(piece.id) is some(known) { return known.made }
  (piece_off, piece_on) = logic.sides(piece, option.value)

  // allow(deep-input): it goes one level deeper for each option that the piece depends on.
  off = spread(edit logic, piece_off, value, named, edit done)
  on = spread(edit logic, piece_on, value, named, edit done)
  made = if named.has(option.value) {
    logic.branch(option, off, on)
  } else if value {
    logic.or(off, on)
  } else {
    logic.and(off, on)
  }

  done[piece.id] = Answer { needed: proof_only(piece), room: proof_only(piece), made }
  made
}

// What a walk has made of two pieces. It's kept under their ids, so that they're only walked once.
type Answer { needed: ProofOnly<Piece>, room: ProofOnly<Piece>, made: Piece }

// Returns what `cover` would, without listing terms that may run to half a million. The two have to
// take the same steps: only then does `terms` find those same terms again from the result alone, so
// that they have nothing to spare within the room.
fn between(
  edit logic: Logic,
  needed: Piece,
  room: Piece,
  edit done: Map<(Id, Id), Answer>,
) -> Piece {
  proved require logic.has(needed) and logic.has(room) and implies(needed, room)
  proved require are_between(done, logic)
  decreases options_in(needed, room).size()
  claim terminates
  claim logic.extends(old logic) and logic.has(result) and are_between(done, logic)
  claim is_between(result, needed, room)

  if logic.top(needed) is :leaf(false) { return needed }
  if logic.top(room) is :leaf(true) { return room }
  if done.get((needed.id, room.id)) is some(known) { return known.made }

  option = first_option(logic, needed, room)
  (needed_off, needed_on) = logic.sides(needed, option.value)
  (room_off, room_on) = logic.sides(room, option.value)

  only_on = logic.unless(needed_on, room_off)
  proof fewer_options_without(option, needed, room, only_on, room_on)

  // allow(deep-input): it goes one level deeper for each option that the two depend on.
  covered_on = between(edit logic, only_on, room_on, edit done)

  only_off = logic.unless(needed_off, room_on)
  proof fewer_options_without(option, needed, room, only_off, room_off)
  covered_off = between(edit logic, only_off, room_off, edit done)

  rest_on = logic.unless(needed_on, covered_on)
  rest_off = logic.unless(needed_off, covered_off)
  rest = logic.or(rest_on, rest_off)
  room_both = logic.and(room_on, room_off)
  proof fewer_options_without(option, needed, room, rest, room_both)
  covered_both = between(edit logic, rest, room_both, edit done)

  covered_one = logic.branch(option, covered_off, covered_on)
  made = logic.or(covered_one, covered_both)
  done[(needed.id, room.id)] = Answer { needed: proof_only(needed), room: proof_only(room), made }
  made
}

spec fn Answer.is_for(self, needed: Id, room: Id, logic: Logic) -> Bool {
  @needed.id == needed
    and @room.id == room
    and logic.has(@needed)
    and logic.has(@room)
    and logic.has(@made)
}

spec fn is_between(made: Piece, needed: Piece, room: Piece) -> Bool {
  implies(needed, made) and implies(made, room) and made.keeps_to(needed, room)
}

spec fn are_between(done: Map<(Id, Id), Answer>, logic: Logic) -> Bool {
  every ids, answer in done {
    answer.is_for(ids.0, ids.1, logic) and is_between(answer.made, answer.needed, answer.room)
  }
}
