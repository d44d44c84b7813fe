// Swaps a diagram's values for slots, and back. Every fork stays where it is.

part of diagram

// Returns the same nodes with a slot in place of each value, and with room for as many again.
pub fn emptied<T: Key + Copy + Owned>(source: Nodes<T>) -> (Nodes<Slot>, Slots<T>) {
  claim result.0.list.size == source.list.size
  claim every id, whole in source.trees() { result.1.fill(result.0.trees()[id], whole) }

  var shape = Nodes<Slot>.with_room_for(2 * source.list.size), slots = Slots<T>.new()
  for id, node in source.list {
    invariant shape.list.size == id and are_alike(shape, slots, source, id)

    _ = shape.push(match node {
      :leaf(value) => :leaf(slots.add(value))
      :fork(fork) => :fork(fork)
    })
  }

  prove every id, whole in source.trees() { slots.fill(shape.trees()[id], whole) } by {
    fills_alike(shape, slots, source, id)
  }

  (shape, slots)
}

// Returns the diagram that has each slot's value in its place.
pub fn filled<T: Key + Copy + Owned>(
  shape: Diagram<Slot>,
  slots: Slots<T>,
  whole: ProofOnly<Tree<T>>,
) -> Diagram<T> {
  proved require slots.fill(shape.tree(), whole)
  claim result.tree() == whole

  proof reaches_its_leaves(shape)
  var all = Nodes<T>.with_room_for(shape.nodes.list.size)
  for id, node in shape.nodes.list {
    invariant all.list.size == id and are_alike(shape.nodes.value, slots, all, id)

    _ = all.push(match node {
      :leaf(slot) => :leaf(slots.get(slot))
      :fork(fork) => :fork(fork)
    })
  }

  proof is_laid_out_alike(shape.nodes.value, slots, all, 0, shape.root())
  proof fills_alike(shape.nodes.value, slots, all, shape.root())
  proof is_canonical(all.trees()[shape.root()], whole)
  Diagram { nodes: Frozen.of(all) }
}

// Whether the first nodes of two lists are the same, except that `shape` has slots for values.
spec fn are_alike<T: Key + Copy + Owned>(
  shape: Nodes<Slot>,
  slots: Slots<T>,
  all: Nodes<T>,
  count: Int,
) -> Bool {
  count <= shape.list.size and count <= all.list.size and every id in 0..count {
    match shape.list[id] {
      :leaf(slot) => all.list[id] is :leaf(value) and slots.has(slot, value)
      :fork(fork) => all.list[id] == :fork(fork)
    }
  }
}
