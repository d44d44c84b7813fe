// Why the search in fewest.stet finds the fewest options, and why a condition on them can be made.

part of condition

// A piece, and what's left of it with its first option off and on.
data Sides { option: Text, whole: Piece, off: Piece, on: Piece }

spec fn Sides.are_right(self) -> Bool {
  (every c: Combination { @off.at(c) == @whole.at(c.with_entry(@option, false)) })
    and (every c: Combination { @on.at(c) == @whole.at(c.with_entry(@option, true)) })
    and every c: Combination { @whole.at(c) == @side(c.get(@option) == true).at(c) }
}

spec fn Sides.side(self, is_on: Bool) -> Piece {
  if is_on { @on } else { @off }
}

proof fn ignores_its_absence(sets: Piece, option: Text) {
  require sets.tree.starts_after(option)
  claim every set: Combination { sets.at(set.without(option)) == sets.at(set) } by {
    skips_earlier(sets.tree, option)
    goes_by_settings(sets.tree, set.without(option), set)
  }
}

proof fn enough_at_the_ends(needed: Piece, room: Piece) {
  spec is_trivial = needed.tree == :leaf(false) or room.tree == :leaf(true)
  claim every set: Combination {
    if is_trivial or set.size() == 0 { is_enough(set, needed, room) == is_trivial }
  } by {
    if not is_trivial {
      (a, b) = (difference(needed.tree, :leaf(false)), difference(room.tree, :leaf(true)))
      prove needed.at(a) and agree_on(set, a, b) and not room.at(b)
    }
  }
}

proof fn nothing_is_enough(needed: Piece, room: Piece, outside: Combination) {
  require needed.at(outside) and not room.at(outside)
  claim every set: Combination { not is_enough(set, needed, room) }
}

// A condition that does the job shows that the options it depends on are enough.
proof fn own_options_are_enough(set: Combination, example: Tree<Bool>, needed: Piece, room: Piece) {
  require every c: Combination {
    if example.at(c) { room.at(c) } else { not needed.at(c) }
  }

  require every option: Text {
    if example.mentions(option) { set.get(option) == true }
  }

  claim is_enough(set, needed, room)

  prove every a: Combination, b: Combination {
    if needed.at(a) and agree_on(set, a, b) { room.at(b) }
  } by {
    goes_by_settings(example, a, b)
  }
}

proof fn enough_on_a_side(set: Combination, needs: Sides, rooms: Sides, is_on: Bool) {
  require needs.are_right() and rooms.are_right() and needs.option == rooms.option
  require is_enough(set, needs.whole, rooms.whole)
  claim is_enough(set.without(needs.option), needs.side(is_on), rooms.side(is_on))

  prove every a: Combination, b: Combination {
    if needs.side(is_on).at(a) and agree_on(set.without(needs.option), a, b) {
      rooms.side(is_on).at(b)
    }
  } by {
    prove agree_on(set, a.with_entry(needs.option, is_on), b.with_entry(needs.option, is_on))
  }
}

// A set that has the first option is enough just if the rest of it is on each side.
proof fn enough_with(set: Combination, needs: Sides, rooms: Sides) {
  require needs.are_right() and rooms.are_right() and needs.option == rooms.option
  require set.get(needs.option) == true

  spec rest = set.without(needs.option)
  claim is_enough(set, needs.whole, rooms.whole)
    == (is_enough(rest, needs.off, rooms.off) and is_enough(rest, needs.on, rooms.on))

  if is_enough(set, needs.whole, rooms.whole) {
    enough_on_a_side(set, needs, rooms, false)  // The rest is enough where the option is off,
    enough_on_a_side(set, needs, rooms, true)   // and where it's on.
  } else if is_enough(rest, needs.off, rooms.off) and is_enough(rest, needs.on, rooms.on) {
    prove every a: Combination, b: Combination {
      if needs.whole.at(a) and agree_on(set, a, b) { rooms.whole.at(b) }
    }
  }
}

// A set that lacks it is enough just if it is for what either side needs, and both have room for.
proof fn enough_without(set: Combination, needs: Sides, rooms: Sides, either: Piece, both: Piece) {
  require needs.are_right() and rooms.are_right() and needs.option == rooms.option
  require every c: Combination { either.at(c) == (needs.off.at(c) or needs.on.at(c)) }
  require every c: Combination { both.at(c) == (rooms.off.at(c) and rooms.on.at(c)) }
  require set.get(needs.option) != true
  claim is_enough(set, needs.whole, rooms.whole) == is_enough(set, either, both)

  if is_enough(set, needs.whole, rooms.whole) {
    prove every a: Combination, b: Combination {
      if either.at(a) and agree_on(set, a, b) { both.at(b) }
    } by {
      inside = a.with_entry(needs.option, needs.on.at(a))
      prove agree_on(set, inside, b.with_entry(needs.option, false))
      prove agree_on(set, inside, b.with_entry(needs.option, true))
    }
  }
}

proof fn sets_with_and_without(
  needs: Sides,
  rooms: Sides,
  either: Piece,
  both: Piece,
  limit: Int,
  including: Piece,
  excluding: Piece,
  made: Piece,
) {
  require needs.are_right() and rooms.are_right() and needs.option == rooms.option
  require every c: Combination { either.at(c) == (needs.off.at(c) or needs.on.at(c)) }
  require every c: Combination { both.at(c) == (rooms.off.at(c) and rooms.on.at(c)) }
  require including.tree.starts_after(needs.option) and has_enough(excluding, either, both, limit)
  require every set: Combination {
    is_right_about(
      set,
      including.at(set),
      is_enough(set, needs.off, rooms.off) and is_enough(set, needs.on, rooms.on),
      limit - 1,
    )
  }

  require every set: Combination {
    made.at(set)
      == if set.get(needs.option) == true { including.at(set) } else { excluding.at(set) }
  }

  claim has_enough(made, needs.whole, rooms.whole, limit)

  prove every set: Combination {
    is_right_about(set, made.at(set), is_enough(set, needs.whole, rooms.whole), limit)
  } by {
    if set.get(needs.option) == true {
      enough_with(set, needs, rooms)
      ignores_its_absence(including, needs.option)
    } else {
      enough_without(set, needs, rooms, either, both)
    }
  }
}

proof fn reaches_through_a_side(
  sides: Sides,
  is_on: Bool,
  value: Bool,
  set: Combination,
  c: Combination,
) {
  require sides.are_right()
  require set.get(sides.option) != true or is_on == (c.get(sides.option) == true)
  claim if reaches(sides.side(is_on), value, set, c) { reaches(sides.whole, value, set, c) }
}

proof fn spreads_join(
  sides: Sides,
  value: Bool,
  set: Combination,
  off: Piece,
  on: Piece,
  made: Piece,
) {
  require sides.are_right()
  require has_spread(off, sides.off, value, set) and has_spread(on, sides.on, value, set)
  require every c: Combination {
    if set.get(sides.option) == true {
      made.at(c) == if c.get(sides.option) == true { on.at(c) } else { off.at(c) }
    } else {
      (made.at(c) == value) == (off.at(c) == value or on.at(c) == value)
    }
  }

  claim has_spread(made, sides.whole, value, set)

  prove every c: Combination {
    if made.at(c) == value { reaches(sides.whole, value, set, c) }
  } by {
    is_on = if set.get(sides.option) == true {
      c.get(sides.option) == true
    } else {
      on.at(c) == value
    }

    reaches_through_a_side(sides, is_on, value, set, c)
  }
}

proof fn spreads_stay_apart(
  set: Combination,
  needed: Piece,
  room: Piece,
  wider: Piece,
  narrower: Piece,
) {
  require is_enough(set, needed, room)
  require has_spread(wider, needed, true, set) and has_spread(narrower, room, false, set)
  claim implies(needed, wider) and implies(wider, narrower) and implies(narrower, room)

  // Otherwise a needed combination and one outside the room would both agree with c on the set, and
  // so with each other.
  prove every c: Combination {
    not (reaches(needed, true, set, c) and reaches(room, false, set, c))
  }
}

// The set that has just the listed options.
spec fn set_of(options: [Text]) -> Combination {
  claim result.size() <= options.size and has_just(result, options)

  last = options.last() else return SpecMap<Text, Bool>()
  set_of(options[..options.size - 1]).with_entry(last, true)
}

proof fn is_shortest_when_within(
  when: Condition,
  allowed: Condition,
  needed: Piece,
  room: Piece,
  count: Int,
) {
  require every c: Combination { needed.at(c) == (allowed.at(c) and when.at(c)) }
  require every c: Combination { room.at(c) == (not allowed.at(c) or when.at(c)) }
  require when.option_count() <= count and every set: Combination {
    if is_enough(set, needed, room) { count <= set.size() }
  }

  claim when.is_shortest_within(allowed)

  prove every other: Condition {
    if when.agrees_within(other, allowed) { when.option_count() <= other.option_count() }
  } by {
    own_options_are_enough(set_of(tested_by(other.tree()).keys()), other.tree(), needed, room)
  }
}

proof fn is_shortest_when_all_is_allowed(when: Condition, allowed: Condition) {
  require allowed.tree() == :leaf(true)
  claim when.is_shortest_within(allowed)

  prove every other: Condition {
    if when.agrees_within(other, allowed) { when.option_count() <= other.option_count() }
  } by {
    is_canonical(when.tree(), other.tree())
  }
}

pub proof fn options_are_counted(when: Condition) {
  claim if when.options() returns options { options.size == when.option_count() }

  if when.options() returns options {
    pigeonhole(options, option => option, tested_by(when.tree()).keys())
    pigeonhole(tested_by(when.tree()).keys(), option => option, options)
  }
}
