// A large tree between edits. Its table keeps the nodes that edits have replaced, for a while. But
// any one value may outweigh them all, so leaves only hold slots, and a value goes with its last
// use.

part of draft

pub type Workspace<T: Key + Copy + Owned> {
  table: Table<Slot>,
  root: Id,
  slots: Slots<T>,
  uses: Uses,
  first_size: Size,  // How many nodes the table had when it was opened.
  tree: ProofOnly<Tree<T>>,
}
  claim @uses.is_for(@table.nodes.list, @root) and @root < @table.trees().size
  claim @slots.fill(@table.trees()[@root], @tree)

fn Workspace.of(original: Diagram<T>) -> Workspace<T> {
  claim result.tree == original.tree()

  (shape, slots) = emptied(original.nodes.value)
  (root, first_size) = (original.root(), shape.list.size)
  uses = Uses.of(shape, root)
  Workspace {
    table: Table.of(shape),
    root,
    slots,
    uses,
    first_size,
    tree: proof_only(original.tree()),
  }
}

fn Workspace.overwrite(edit self, mask: Diagram<Bool>, marked: Bool, value: T) {
  claim @tree == (old @tree).overwritten(mask.tree(), marked, value)

  slot = @slots.add(value)
  spec slot_count = @slots.values.size
  root = overwrite_in(edit @table, @root, mask, marked, slot)
  @tree = proof_only(@tree.overwritten(mask.tree(), marked, value))
  proof ignores_later_nodes(@uses, old @table.nodes, @table.nodes, @root)
  lost = @uses.move_root(@table.nodes, @root, root)

  // Each of those was in the old tree, and so is one of the slots.
  prove every gone in lost { gone < slot_count } by {
    c = difference(@table.trees()[@root].mask_of(gone), :leaf(false))
    prove @table.trees()[@root].at(c) == gone
  }

  @root = root
  for gone in lost {
    invariant @slots.fill(@table.trees()[root], @tree) and @slots.values.size == slot_count

    @slots.drop(gone)
  }
}

// Settling frees the nodes that edits have replaced. Once a table is half as large again as it
// was, or as the tree now is, that costs about as much as making those nodes did.
fn Workspace.is_due_to_settle(self) -> Bool {
  (size, needed) = (@table.nodes.list.size, min(@first_size, @uses.size))
  size - needed >= needed / 2
}

fn Workspace.diagram(self) -> Diagram<T> {
  claim result.tree() == @tree

  filled(Diagram.of(@table.nodes, @root), @slots, @tree)
}

fn Workspace.get(self, choices: Map<Text, Bool>) -> T {
  claim result == @tree.at(SpecMap.of(choices))

  @slots.get(@table.nodes.get(@root, choices))
}

fn Workspace.mask_of(self, value: T) -> Diagram<Bool> {
  claim result.tree() == @tree.mask_of(value)

  mask = if @slots.values.find(some(value)) is some(slot) {
    mask_in(@table.nodes, @root, slot)
  } else {
    Diagram.leaf(false)
  }

  proof is_canonical(mask.tree(), @tree.mask_of(value))
  mask
}

fn Workspace.is_always(self, value: T) -> Bool {
  claim result == (@tree == :leaf(value))

  // No two slots have the same value, so the tree is a leaf just when its shape is.
  spec shape = @table.trees()[@root]
  spec anywhere = shape.at(SpecMap<Text, Bool>())
  prove if @tree == :leaf(value) { shape == :leaf(anywhere) } by {
    is_canonical(shape, :leaf(anywhere))
  }

  prove if shape is :leaf(slot) and @slots.has(slot, value) { @tree == :leaf(value) } by {
    is_canonical(@tree, :leaf(value))
  }

  @table.nodes.list[@root] is :leaf(slot) and @slots.get(slot) == value
}
