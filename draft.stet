// How a key is kept between edits. `all_of` and `any_of` build a condition in the same way.
//
// A draft is usually *settled*: it's a plain diagram, and each edit lays out a new one. That takes
// time for every node, which is too much for a large key that gets many small edits. So:
//
// 1. An edit to a large draft *opens* it as a Workspace. That keeps its table and index from one
//    edit to the next, so an edit only costs the nodes that it makes.
// 2. The nodes that edits replace stay in the table. `Uses`, in uses.stet, counts which nodes the
//    tree still has.
// 3. One old value may outweigh all of those nodes. So a workspace's leaves only hold numbered
//    `Slots`, from slots.stet, and a value is dropped from its slot as soon as its leaf is unused.
// 4. Once the table has used up its headroom, the draft settles again. It lays out the nodes that
//    are in use, with their values back in the leaves, and frees the rest.
//
// Nothing but an edit opens or settles a draft. Other calls read it as it is, or lay out a copy.

import ./change { overwrite_in, overwritten }
import ./diagram { Diagram, Slot, Slots, equal_when_trees_are, from_slots, mask_in, to_slots }
import ./lemmas { difference, is_canonical }
import ./nodes { Id, Nodes }
import ./table { Table, headroom, max_unindexed_size }
import ./tree { Tree }
import ./uses { Uses, ignores_later_nodes }

// A draft with more nodes than this is opened to be edited. It's the size at which a table needs an
// index, which a settled draft would have to build again for every edit.
const max_size_to_edit_settled = max_unindexed_size

// `==` would tell two drafts of the same tree apart, so use `has_same_tree`.
pub type Draft<T: Key + Copy + Owned> = settled(Diagram<T>) | open(Box<Workspace<T>>)

// Gives the tree this value wherever `mask` is `marked`.
pub fn Draft.overwrite(edit self, mask: Diagram<Bool>, marked: Bool, value: T) {
  claim @tree() == (old self).tree().overwritten(mask.tree(), marked, value)

  if mask.top() is :leaf(everywhere) {
    if everywhere == marked { self = :settled(Diagram.leaf(value)) }
    return
  }

  match edit self {
    :settled(original) if original.nodes.list.size <= max_size_to_edit_settled =>
      self = :settled(overwritten(original, mask, marked, value))
    :settled(original) => {
      var space = Workspace.of(original)
      space.overwrite(mask, marked, value)
      self = if space.is_due_to_settle() { :settled(space.diagram()) } else { :open(Box.of(space)) }
    }
    :open(space) => {
      space.overwrite(mask, marked, value)
      if space.is_due_to_settle() { self = :settled(space.diagram()) }
    }
  }
}

// Turns `from` into `to` wherever `within` is true. Returns whether that changed anything.
pub fn Draft.replace(edit self, from: T, to: T, within: Diagram<Bool>) -> Bool {
  proved require from != to
  claim @tree() == (old self).tree().replaced(from, to, within.tree())
  claim result == (@tree() != (old self).tree())

  mask = overwritten(@mask_of(from), within, marked: false, value: false)
  if mask.top() is :leaf(false) { return false }

  // A mask that isn't the false one is true somewhere, and the value changes there.
  prove mask.tree().at(difference(mask.tree(), :leaf(false)))
  @overwrite(mask, marked: true, value: to)
  true
}

pub fn Draft.diagram(self) -> Diagram<T> {
  claim result.tree() == @tree()

  match self {
    :settled(whole) => whole
    :open(space) => space.diagram()
  }
}

// Returns the value in the combination where `choices` says which options are on.
pub fn Draft.get(self, choices: Map<Text, Bool>) -> T {
  claim result == @tree().at(SpecMap.of(choices))

  match self {
    :settled(whole) => whole.get(choices)
    :open(space) => space.get(choices)
  }
}

// Returns a mask that's true just where the tree has this value.
fn Draft.mask_of(self, value: T) -> Diagram<Bool> {
  claim result.tree() == @tree().mask_of(value)

  match self {
    :settled(whole) => mask_in(whole.nodes.value, whole.root(), value)
    :open(space) => space.mask_of(value)
  }
}

pub fn Draft.is_always(self, value: T) -> Bool {
  claim result == (@tree() == :leaf(value))

  match self {
    :settled(whole) => whole.top() is :leaf(only) and only == value
    :open(space) => space.is_always(value)
  }
}

pub fn Draft.has_same_tree(self, other: Draft<T>) -> Bool {
  claim result == (@tree() == other.tree())

  (ours, theirs) = (@diagram(), other.diagram())
  proof equal_when_trees_are(ours, theirs)
  ours == theirs
}

// The tree that the draft stands for, for claims.
pub spec fn Draft.tree(self) -> Tree<T> {
  match self {
    :settled(whole) => whole.tree()
    :open(space) => space.tree
  }
}

// An open draft. The tree at `root` has slots for leaves, and `tree` is what it stands for.
pub type Workspace<T: Key + Copy + Owned> {
  table: Table<Slot>,
  root: Id,
  slots: Slots<T>,
  uses: Uses,
  first_size: Size,  // How many nodes the table had when it was opened.
  tree: ProofOnly<Tree<T>>,
}
  claim @uses.is_for(@table.nodes.list, @root) and @root < @table.trees().size
  claim @slots.fill(@table.trees()[@root], @tree)

fn Workspace.of(original: Diagram<T>) -> Workspace<T> {
  claim result.tree == original.tree()

  (root, first_size) = (original.root(), original.nodes.list.size)

  // The last edit goes past the headroom, so there's as much room again for that one.
  (shape, slots) = to_slots(original.nodes.value, first_size + 2 * headroom(first_size))
  uses = Uses.of(shape, root)
  Workspace {
    table: Table.of(shape),
    root,
    slots,
    uses,
    first_size,
    tree: proof_only(original.tree()),
  }
}

fn Workspace.overwrite(edit self, mask: Diagram<Bool>, marked: Bool, value: T) {
  claim @tree == (old @tree).overwritten(mask.tree(), marked, value)

  slot = @slots.add(value)
  spec slot_count = @slots.values.size
  root = overwrite_in(edit @table, @root, mask, marked, slot)
  @tree = proof_only(@tree.overwritten(mask.tree(), marked, value))
  proof ignores_later_nodes(@uses, old @table.nodes, @table.nodes, @root)
  lost = @uses.move_root(@table.nodes, @root, root)

  // Each of those was in the old tree, and so is one of the slots.
  prove every gone in lost { gone < slot_count } by {
    c = difference(@table.trees()[@root].mask_of(gone), :leaf(false))
    prove @table.trees()[@root].at(c) == gone
  }

  @root = root
  for gone in lost {
    invariant @slots.fill(@table.trees()[root], @tree) and @slots.values.size == slot_count

    @slots.drop(gone)
  }
}

// Once a table has gained its headroom, settling costs about as much as making those nodes did. If
// the tree has shrunk, we go by its new size, so that memory follows what it holds now.
fn Workspace.is_due_to_settle(self) -> Bool {
  (size, needed) = (@table.nodes.list.size, min(@first_size, @uses.size))
  size - needed >= headroom(needed)
}

fn Workspace.diagram(self) -> Diagram<T> {
  claim result.tree() == @tree

  from_slots(Diagram.of(@table.nodes, @root), @slots, @tree)
}

fn Workspace.get(self, choices: Map<Text, Bool>) -> T {
  claim result == @tree.at(SpecMap.of(choices))

  @slots.get(@table.nodes.get(@root, choices))
}

fn Workspace.mask_of(self, value: T) -> Diagram<Bool> {
  claim result.tree() == @tree.mask_of(value)

  mask = if @slots.values.find(some(value)) is some(slot) {
    mask_in(@table.nodes, @root, slot)
  } else {
    Diagram.leaf(false)
  }

  proof is_canonical(mask.tree(), @tree.mask_of(value))
  mask
}

fn Workspace.is_always(self, value: T) -> Bool {
  claim result == (@tree == :leaf(value))

  // No two slots have the same value, so the tree is a leaf just when its shape is.
  spec shape = @table.trees()[@root]
  spec anywhere = shape.at(SpecMap<Text, Bool>())
  prove if @tree == :leaf(value) { shape == :leaf(anywhere) } by {
    is_canonical(shape, :leaf(anywhere))
  }

  prove if shape is :leaf(slot) and @slots.has(slot, value) { @tree == :leaf(value) } by {
    is_canonical(@tree, :leaf(value))
  }

  @table.nodes.list[@root] is :leaf(slot) and @slots.get(slot) == value
}
