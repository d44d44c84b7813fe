// Conditions that share one table, for work that takes them apart and combines the pieces again
// and again. With a diagram for each piece, most of that work would be copying.

import ./diagram { Diagram }
import ./lemmas { sides_are_settings }
import ./nodes { Id, Node }
import ./table { Table }
import ./tree { Combination, Tree, branch }

pub type Logic {
  table: Table<Bool>,
  nowhere: Id,
  everywhere: Id,

  // What each tree, mask and change that has come up has made.
  done: Map<(Id, Id, Change), Id> = Map(),
}
  claim @table.has(@nowhere, :leaf(false)) and @table.has(@everywhere, :leaf(true))
  claim every key, made in @done { key.2.gives(made, key.0, key.1, @table.trees()) }

// One edit, which puts `value` wherever a mask is `marked`.
type Change { marked: Bool, value: Bool }

// One of a Logic's conditions.
pub type Piece { pub readonly id: Id, pub readonly tree: ProofOnly<Tree<Bool>> }

// Returns a Logic that has this condition, and the piece that stands for it.
pub fn Logic.of(whole: Diagram<Bool>) -> (Logic, Piece) {
  claim result.0.has(result.1) and result.1.tree == whole.tree()

  var start = Table.of(whole.nodes.copy_with_room())
  nowhere = start.leaf(false)
  everywhere = start.leaf(true)
  piece = Piece { id: whole.root(), tree: proof_only(whole.tree()) }
  (Logic { table: start, nowhere, everywhere }, piece)
}

// Returns the piece that stands for another condition.
pub fn Logic.add(edit self, whole: Diagram<Bool>) -> Piece {
  claim @extends(old self) and @has(result) and result.tree == whole.tree()

  made = whole.copy_into(edit @table)
  @piece(made)
}

// Returns the piece that holds everywhere, or nowhere.
pub fn Logic.constant(self, value: Bool) -> Piece {
  claim @has(result) and result.tree == :leaf(value)

  @piece(if value { @everywhere } else { @nowhere })
}

pub fn Logic.diagram(self, piece: Piece) -> Diagram<Bool> {
  proved require @has(piece)
  claim result.tree() == piece.tree

  Diagram.of(@table.nodes, piece.id)
}

// The node for a whole piece.
pub fn Logic.top(self, piece: Piece) -> read Node<Bool> {
  proved require @has(piece)
  claim if result is :leaf(value) { piece.tree == :leaf(value) }
  claim if result is :fork(fork) {
    piece.tree is :split(split) and split.option == fork.option.value
  }

  @table.nodes.list[piece.id]
}

// Returns the piece with the option off, and with it on. No option in it may come earlier.
pub fn Logic.sides(self, piece: Piece, option: Str) -> (Piece, Piece) {
  proved require @has(piece) and if piece.tree is :split(split) { option <= split.option }
  claim @has(result.0) and @has(result.1)
  claim every c: Combination { result.0.at(c) == piece.at(c.with_entry(option, false)) }
  claim every c: Combination { result.1.at(c) == piece.at(c.with_entry(option, true)) }
  claim every c: Combination {
    piece.at(c) == if c.get(option) == true { result.1.at(c) } else { result.0.at(c) }
  }

  claim result.0.keeps_to(piece, piece) and result.1.keeps_to(piece, piece)
  claim result.0.tree.starts_after(option) and result.1.tree.starts_after(option)

  proof sides_are_settings(piece.tree, option)
  match @table.nodes.list[piece.id] {
    :fork(fork) if fork.option.value == option => (@piece(fork.off), @piece(fork.on))
    else => (piece, piece)
  }
}

// Returns the piece that's `on` where the option is on, and `off` elsewhere.
pub fn Logic.branch(edit self, option: Frozen<Text>, off: Piece, on: Piece) -> Piece {
  proved require @has(off) and off.tree.starts_after(option.value)
  proved require @has(on) and on.tree.starts_after(option.value)
  claim @extends(old self) and @has(result)
  claim result.tree == branch(option.value, off.tree, on.tree)

  made = @table.branch(option, off.id, on.id)
  @piece(made)
}

pub fn Logic.and(edit self, a: Piece, b: Piece) -> Piece {
  proved require @has(a) and @has(b)
  claim @extends(old self) and @has(result) and result.keeps_to(a, b)
  claim every c: Combination { result.at(c) == (a.at(c) and b.at(c)) }

  made = @apply(Change { marked: false, value: false }, a.id, b.id)
  @piece(made)
}

pub fn Logic.or(edit self, a: Piece, b: Piece) -> Piece {
  proved require @has(a) and @has(b)
  claim @extends(old self) and @has(result) and result.keeps_to(a, b)
  claim every c: Combination { result.at(c) == (a.at(c) or b.at(c)) }

  made = @apply(Change { marked: true, value: true }, a.id, b.id)
  @piece(made)
}

pub fn Logic.unless(edit self, a: Piece, b: Piece) -> Piece {
  proved require @has(a) and @has(b)
  claim @extends(old self) and @has(result) and result.keeps_to(a, b)
  claim every c: Combination { result.at(c) == (a.at(c) and not b.at(c)) }

  made = @apply(Change { marked: true, value: false }, a.id, b.id)
  @piece(made)
}

// This is `Change.apply` in change.stet, step for step, but the mask is in the table being edited,
// and one `done` serves every change. The two are kept apart for speed. As one walk they'd need one
// kind of key for `done`, and keeping a map for each kind of change made lookups up to 2% slower.
fn Logic.apply(edit self, change: Change, id: Id, mask: Id) -> Id {
  proved require id < @table.trees().size and mask < @table.trees().size
  decreases id + mask
  claim terminates
  claim @table.extends(old @table) and change.gives(result, id, mask, @table.trees())

  leaf = if change.value { @everywhere } else { @nowhere }
  test = match @table.nodes.list[mask] {
    :leaf(only) => return if only == change.marked { leaf } else { id }
    :fork(fork) => fork
  }

  if id == leaf { return id }
  if @done.get((id, mask, change)) is some(known) { return known }

  (option, off, on) = @table.nodes.split_with(id, mask, test)

  // allow(deep-input): it goes one level deeper for each option that the two depend on.
  new_off = @apply(change, off.0, off.1)
  new_on = @apply(change, on.0, on.1)
  made = @table.branch(option, new_off, new_on)
  @done[(id, mask, change)] = made
  made
}

fn Logic.piece(self, id: Id) -> Piece {
  proved require id < @table.trees().size

  Piece { id, tree: proof_only(@table.trees()[id]) }
}

pub spec fn Logic.has(self, piece: Piece) -> Bool {
  opaque

  @table.has(piece.id, piece.tree)
}

pub spec fn Logic.extends(self, earlier: Logic) -> Bool {
  every piece: Piece {
    if earlier.has(piece) { @has(piece) }
  }
}

pub spec fn Piece.at(self, c: Combination) -> Bool { @tree.at(c) }

pub spec fn Piece.mentions(self, option: Text) -> Bool { @tree.mentions(option) }

// Whether the piece depends only on options that `a` or `b` does, and so starts no earlier.
pub spec fn Piece.keeps_to(self, a: Piece, b: Piece) -> Bool {
  (every option: Text {
    if @mentions(option) { a.mentions(option) or b.mentions(option) }
  })
    and every option: Text {
      if a.tree.starts_after(option) and b.tree.starts_after(option) { @tree.starts_after(option) }
    }
}

spec fn Change.gives(self, made: Id, id: Id, mask: Id, trees: [Tree<Bool>]) -> Bool {
  made < trees.size
    and id < trees.size
    and mask < trees.size
    and trees[made] == trees[id].overwritten(trees[mask], @marked, @value)
}
