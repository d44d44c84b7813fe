// Finds the fewest options that a condition has to name.
//
// Some options are *enough* if a condition on them alone can hold in all of `needed` and stay
// within `room`. Dropping options one at a time wouldn't find the fewest, since seventeen colours
// that can't be shortened may say the same as the other three. So the search keeps many sets of
// options in one piece, in which an option is on if it's in the set.

part of condition

// Returns the smallest set of options that's enough, given all those that `needed` depends on. The
// answer goes by the pieces' meanings alone, so equal maps break a tie in the same way.
fn fewest_options(edit logic: Logic, needed: Piece, room: Piece, all: [Text]) -> Map<Text, Bool> {
  // Small sets are much quicker to search, and most answers are small.
  var done = Map<(Id, Id, Size), Answer>()
  for limit in 0..all.size {
    sets = enough_sets(edit logic, needed, room, limit, edit done)
    if set_within(logic, sets, limit) is some(named) { return named }
  }

  Map.of(all, option => (option, true))
}

// Returns options, in order of name, among which are all those that are enough alone.
fn single_options(edit logic: Logic, needed: Piece, room: Piece) -> List<Text> {
  var done = Map<(Id, Id, Size), Answer>()
  sets = enough_sets(edit logic, needed, room, 1, edit done)
  Condition { diagram: logic.diagram(sets) }.options()
}

// Returns sets of options that are enough, including each such set of up to `limit` options.
fn enough_sets(
  edit logic: Logic,
  needed: Piece,
  room: Piece,
  limit: Size,
  edit done: Map<(Id, Id, Size), Answer>,
) -> Piece {
  if logic.top(needed) is :leaf(false) or logic.top(room) is :leaf(true) {
    return logic.constant(true)
  }

  if limit == 0 { return logic.constant(false) }
  if done.get((needed.id, room.id, limit)) is some(known) { return known.made }
  outside = logic.unless(needed, room)
  if logic.top(outside) is not :leaf(false) { return logic.constant(false) }

  option = first_option(logic, needed, room)
  (needed_off, needed_on) = logic.sides(needed, option.value)
  (room_off, room_on) = logic.sides(room, option.value)

  // With the option, the rest of the set has to be enough on each side of it.
  // allow(deep-input): it goes one level deeper for each option that the two depend on.
  var including = enough_sets(edit logic, needed_off, room_off, limit - 1, edit done)
  if logic.top(including) is not :leaf(false) {
    on = enough_sets(edit logic, needed_on, room_on, limit - 1, edit done)
    including = logic.and(including, on)
  }

  // Without it, one condition has to serve both sides.
  needed_either = logic.or(needed_off, needed_on)
  room_both = logic.and(room_off, room_on)
  excluding = enough_sets(edit logic, needed_either, room_both, limit, edit done)

  made = logic.branch(option, excluding, including)
  done[(needed.id, room.id, limit)] = Answer {
    needed: proof_only(needed),
    room: proof_only(room),
    made,
  }

  made
}

// Returns one of the sets that has at most `limit` options, if any does.
fn set_within(logic: Logic, sets: Piece, limit: Size) -> Map<Text, Bool>? {
  option = match logic.top(sets) {
    :leaf(true) => return Map<Text, Bool>()
    :leaf(false) => return none
    :fork(fork) => fork.option
  }

  (excluding, including) = logic.sides(sets, option.value)

  // allow(deep-input): it goes one level deeper for each option that the sets depend on.
  if limit > 0 and set_within(logic, including, limit - 1) is some(rest) {
    var named = rest
    named[option.value] = true
    return named
  }

  set_within(logic, excluding, limit)
}
