// What the recursive walks in cover.stet, fewest.stet and simplest.stet have in common.
//
// They look for a condition that holds in all of `needed`, and has `room` to hold in some other
// combinations too. Each step deals with the first option that's left, and recurses on its sides.

part of condition

// What a walk has made of two pieces. It's kept under their ids, so that they're only walked once.
type Answer { needed: ProofOnly<Piece>, room: ProofOnly<Piece>, made: Piece }

// Returns the earliest option that either piece tests.
fn first_option(logic: Logic, needed: Piece, room: Piece) -> Frozen<Text> {
  proved require logic.has(needed) and logic.has(room) and implies(needed, room)
  proved require needed.tree != :leaf(false) and room.tree != :leaf(true)
  claim never panics
  claim needed.mentions(result.value) or room.mentions(result.value)
  claim needed.tree is :split(a)
    and room.tree is :split(b)
    and result.value == if a.option < b.option { a.option } else { b.option }

  // Neither is a leaf, since only a leaf can hold everywhere or nowhere.
  proof if needed.tree is :leaf(true) { is_canonical(room.tree, :leaf(true)) }
  proof if room.tree is :leaf(false) { is_canonical(needed.tree, :leaf(false)) }

  match (logic.top(needed), logic.top(room)) {
    (:fork(a), :fork(b)) => if a.option < b.option { a.option } else { b.option }
    else => panic("neither piece is a leaf, since something is needed and the room has limits")
  }
}

spec fn Answer.is_for(self, needed: Id, room: Id, logic: Logic) -> Bool {
  @needed.id == needed
    and @room.id == room
    and logic.has(@needed)
    and logic.has(@room)
    and logic.has(@made)
}

spec fn implies(a: Piece, b: Piece) -> Bool {
  every c: Combination {
    if a.at(c) { b.at(c) }
  }
}

spec fn tested_by(tree: Tree<Bool>) -> SpecSet<Text> {
  claim every option: Text { result.has(option) == tree.mentions(option) }

  :split(split) = tree else return SpecSet<Text>()
  tested_by(split.off).union(tested_by(split.on)).with_key(split.option)
}

spec fn options_in(a: Piece, b: Piece) -> SpecSet<Text> {
  opaque

  claim every option: Text {
    result.has(option) == (a.mentions(option) or b.mentions(option))
  }

  tested_by(a.tree).union(tested_by(b.tree))
}

// This is why a walk ends: its inner calls, on x and y, lose one option and gain none.
proof fn fewer_options_without(option: Frozen<Text>, a: Piece, b: Piece, x: Piece, y: Piece) {
  require a.mentions(option.value) or b.mentions(option.value)
  require x.keeps_to(a, b) and x.tree.starts_after(option.value)
  require y.keeps_to(a, b) and y.tree.starts_after(option.value)
  claim options_in(x, y).size() < options_in(a, b).size()

  skips_earlier(x.tree, option.value)  // So x doesn't depend on the option,
  skips_earlier(y.tree, option.value)  // and nor does y.
  fewer_without(options_in(x, y), options_in(a, b), option.value)
}

proof fn fewer_without(few: SpecSet<Text>, all: SpecSet<Text>, option: Text) {
  require all.has(option) and not few.has(option)
  require every name: Text {
    if few.has(name) { all.has(name) }
  }

  claim few.size() < all.size()

  pigeonhole(few.keys(), name => name, all.without(option).keys())
}
