// Covers a condition with terms that have nothing to spare.
//
// A lookup uses this walk to make a condition, and `terms` uses it to spell one out. As it's the
// same walk, `terms` finds the terms that the lookup's condition was made from again, from that
// condition alone. That's why they have nothing to spare in the allowed combinations.

part of condition

// What `cover` keeps as it goes. If it lists terms, it has to walk a pair of pieces each time that
// they come up, and there may be half a million terms. Otherwise it remembers each pair's answer.
type Trail {
  lists_terms: Bool,
  path: Term = Term {},  // How the options that it has passed are set.
  terms: List<Term> = [],
  done: Map<(Id, Id), Answer> = Map(),
}

// Finds terms that cover all of `needed` and stay within `room`, and returns what they cover. This
// is Minato and Morreale's irredundant sum of products. The tree's own paths would be simpler to
// list, but they'd print "a or b" as "a or (b and not a)".
fn cover(edit logic: Logic, needed: Piece, room: Piece, edit trail: Trail) -> Piece {
  proved require logic.has(needed) and logic.has(room) and implies(needed, room)
  proved require are_between(trail.done, logic)
  decreases options_in(needed, room).size()
  claim terminates
  claim logic.extends(old logic) and logic.has(result) and are_between(trail.done, logic)
  claim implies(needed, result) and implies(result, room) and result.keeps_to(needed, room)
  claim trail.lists_terms == old trail.lists_terms and trail.path == old trail.path
  claim if trail.lists_terms {
    every c: Combination {
      any_is_met(trail.terms, c)
        == (any_is_met(old trail.terms, c) or (trail.path.at(c) and result.at(c)))
    }
  }

  claim every term in trail.terms {
    (old trail.terms).has(term) or every option: Text {
      if term.mentions(option) {
        trail.path.mentions(option) or needed.mentions(option) or room.mentions(option)
      }
    }
  }

  if logic.top(needed) is :leaf(false) { return needed }
  if logic.top(room) is :leaf(true) {
    if trail.lists_terms { trail.terms.push(trail.path) }
    return room
  }

  if not trail.lists_terms and trail.done.get((needed.id, room.id)) is some(known) {
    return known.made
  }

  option = first_option(logic, needed, room)
  (needed_off, needed_on) = logic.sides(needed, option.value)
  (room_off, room_on) = logic.sides(room, option.value)

  // A term only names the option where the other setting has no room.
  only_on = logic.unless(needed_on, room_off)
  proof fewer_options_without(option, needed, room, only_on, room_on)
  if trail.lists_terms { trail.path.on.push(option.value) }

  // allow(deep-input): it goes one level deeper for each option that the two depend on.
  covered_on = cover(edit logic, only_on, room_on, edit trail)
  if trail.lists_terms { _ = trail.path.on.pop() }

  only_off = logic.unless(needed_off, room_on)
  proof fewer_options_without(option, needed, room, only_off, room_off)
  if trail.lists_terms { trail.path.off.push(option.value) }
  covered_off = cover(edit logic, only_off, room_off, edit trail)
  if trail.lists_terms { _ = trail.path.off.pop() }

  var made = logic.branch(option, covered_off, covered_on)

  // What's left, if anything, is covered by terms that don't name the option.
  rest_on = logic.unless(needed_on, covered_on)
  rest_off = logic.unless(needed_off, covered_off)
  rest = logic.or(rest_on, rest_off)
  if logic.top(rest) is not :leaf(false) {
    room_both = logic.and(room_on, room_off)
    proof fewer_options_without(option, needed, room, rest, room_both)
    covered_both = cover(edit logic, rest, room_both, edit trail)
    made = logic.or(made, covered_both)
  }

  prove implies(needed, made) and implies(made, room) and made.keeps_to(needed, room)
  if not trail.lists_terms {
    answer = Answer { needed: proof_only(needed), room: proof_only(room), made }
    trail.done[(needed.id, room.id)] = answer
  }

  made
}

spec fn is_between(made: Piece, needed: Piece, room: Piece) -> Bool {
  opaque

  implies(needed, made) and implies(made, room) and made.keeps_to(needed, room)
}

spec fn are_between(done: Map<(Id, Id), Answer>, logic: Logic) -> Bool {
  every ids, answer in done {
    answer.is_for(ids.0, ids.1, logic) and is_between(answer.made, answer.needed, answer.room)
  }
}
