// Finds the fewest options that a condition has to name.
//
// Some options are *enough* if a condition on them alone can hold in all of `needed` and stay
// within `room`. Dropping options one at a time wouldn't find the fewest, since seventeen colours
// that can't be shortened may say the same as the other three. So the search keeps many sets of
// options in one piece, in which an option is on if it's in the set.

part of condition

// Returns the smallest set of options that's enough, given all those that `needed` depends on. The
// answer goes by the pieces' meanings alone, so equal maps break a tie in the same way.
fn fewest_options(edit logic: Logic, needed: Piece, room: Piece, all: [Text]) -> Map<Text, Bool> {
  proved require logic.has(needed) and logic.has(room) and implies(needed, room)
  proved require every option: Text { all.has(option) == needed.mentions(option) }
  claim logic.extends(old logic) and is_enough(SpecMap.of(result), needed, room)
  claim every _, is_named in result { is_named }
  claim every set: Combination {
    if is_enough(set, needed, room) { result.size <= set.size() }
  }

  // Small sets are much quicker to search, and most answers are small.
  var done = Map<(Id, Id, Size), Answer>()
  for limit in 0..all.size {
    invariant every set: Combination {
      if is_enough(set, needed, room) { limit <= set.size() }
    }

    sets = enough_sets(edit logic, needed, room, limit, edit done)
    if set_within(logic, sets, limit) is some(named) { return named }
  }

  named = Map.of(all, option => (option, true))
  proof own_options_are_enough(SpecMap.of(named), needed.tree, needed, room)
  named
}

// Returns options, in order of name, among which are all those that are enough alone.
fn single_options(edit logic: Logic, needed: Piece, room: Piece) -> List<Text> {
  proved require logic.has(needed) and logic.has(room)
  claim logic.extends(old logic)
  claim every option in result { needed.mentions(option) or room.mentions(option) }

  var done = Map<(Id, Id, Size), Answer>()
  sets = enough_sets(edit logic, needed, room, 1, edit done)
  Condition.of(logic.diagram(sets)).options()
}

// Returns sets of options that are enough, including each such set of up to `limit` options.
fn enough_sets(
  edit logic: Logic,
  needed: Piece,
  room: Piece,
  limit: Size,
  edit done: Map<(Id, Id, Size), Answer>,
) -> Piece {
  proved require logic.has(needed) and logic.has(room) and have_enough(done, logic)
  decreases options_in(needed, room).size()
  claim terminates
  claim logic.extends(old logic) and logic.has(result) and have_enough(done, logic)
  claim result.keeps_to(needed, room) and has_enough(result, needed, room, limit)

  proof enough_at_the_ends(needed, room)
  if logic.top(needed) is :leaf(false) or logic.top(room) is :leaf(true) {
    return logic.constant(true)
  }

  if limit == 0 { return logic.constant(false) }
  if done.get((needed.id, room.id, limit)) is some(known) { return known.made }
  outside = logic.unless(needed, room)
  if logic.top(outside) is not :leaf(false) {
    proof nothing_is_enough(needed, room, difference(outside.tree, :leaf(false)))
    return logic.constant(false)
  }

  option = first_option(logic, needed, room)
  (needed_off, needed_on) = logic.sides(needed, option.value)
  (room_off, room_on) = logic.sides(room, option.value)

  // With the option, the rest of the set has to be enough on each side of it.
  proof fewer_options_without(option, needed, room, needed_off, room_off)
  proof fewer_options_without(option, needed, room, needed_on, room_on)

  // allow(deep-input): it goes one level deeper for each option that the two depend on.
  off = enough_sets(edit logic, needed_off, room_off, limit - 1, edit done)
  including = if logic.top(off) is :leaf(false) {
    off
  } else {
    on = enough_sets(edit logic, needed_on, room_on, limit - 1, edit done)
    logic.and(off, on)
  }

  // Without it, one condition has to serve both sides.
  needed_either = logic.or(needed_off, needed_on)
  room_both = logic.and(room_off, room_on)
  proof fewer_options_without(option, needed, room, needed_either, room_both)
  excluding = enough_sets(edit logic, needed_either, room_both, limit, edit done)

  made = logic.branch(option, excluding, including)
  spec needs = Sides { option: option.value, whole: needed, off: needed_off, on: needed_on }
  spec rooms = Sides { option: option.value, whole: room, off: room_off, on: room_on }
  prove every set: Combination {
    is_right_about(
      set,
      including.at(set),
      is_enough(set, needed_off, room_off) and is_enough(set, needed_on, room_on),
      limit - 1,
    )
  }

  proof sets_with_and_without(
    needs, rooms, needed_either, room_both, limit, including, excluding, made,
  )
  done[(needed.id, room.id, limit)] = Answer {
    needed: proof_only(needed),
    room: proof_only(room),
    made,
  }

  made
}

// Returns one of the sets that has at most `limit` options, if any does.
fn set_within(logic: Logic, sets: Piece, limit: Size) -> Map<Text, Bool>? {
  proved require logic.has(sets)
  decreases options_in(sets, sets).size()
  claim terminates
  claim if result is some(named) {
    named.size <= limit
      and sets.at(SpecMap.of(named))
      and every option, is_named in named { is_named and sets.mentions(option) }
  } else {
    every set: Combination { set.size() > limit or not sets.at(set) }
  }

  option = match logic.top(sets) {
    :leaf(true) => return Map<Text, Bool>()
    :leaf(false) => return none
    :fork(fork) => fork.option
  }

  (excluding, including) = logic.sides(sets, option.value)
  proof fewer_options_without(option, sets, sets, including, excluding)
  proof skips_earlier(excluding.tree, option.value)
  proof ignores_its_absence(including, option.value)

  // allow(deep-input): it goes one level deeper for each option that the sets depend on.
  if limit > 0 and set_within(logic, including, limit - 1) is some(rest) {
    var named = rest
    named[option.value] = true
    return named
  }

  set_within(logic, excluding, limit)
}

// Whether a condition on just these options can hold in all of `needed`, and only within `room`.
spec fn is_enough(set: Combination, needed: Piece, room: Piece) -> Bool {
  opaque

  every a: Combination, b: Combination {
    if needed.at(a) and agree_on(set, a, b) { room.at(b) }
  }
}

spec fn agree_on(set: Combination, a: Combination, b: Combination) -> Bool {
  opaque

  every option: Text {
    if set.get(option) == true { (a.get(option) == true) == (b.get(option) == true) }
  }
}

spec fn has_enough(sets: Piece, needed: Piece, room: Piece, limit: Int) -> Bool {
  opaque

  every set: Combination {
    is_right_about(set, sets.at(set), is_enough(set, needed, room), limit)
  }
}

spec fn is_right_about(set: Combination, is_listed: Bool, is_wanted: Bool, limit: Int) -> Bool {
  if is_listed { is_wanted } else { set.size() > limit or not is_wanted }
}

spec fn have_enough(done: Map<(Id, Id, Size), Answer>, logic: Logic) -> Bool {
  every key, answer in done {
    answer.is_for(key.0, key.1, logic)
      and answer.made.keeps_to(answer.needed, answer.room)
      and has_enough(answer.made, answer.needed, answer.room, key.2)
  }
}
