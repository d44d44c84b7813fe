// Why swapping values and slots keeps a diagram's meaning and its layout.

part of diagram

proof fn fills_alike<T: Key + Copy + Owned>(
  shape: Nodes<Slot>,
  slots: Slots<T>,
  all: Nodes<T>,
  id: Id,
) {
  require are_alike(shape, slots, all, all.list.size) and id < all.list.size
  decreases id
  claim slots.fill(shape.trees()[id], all.trees()[id])

  if shape.list[id] is :fork(fork) {
    fills_alike(shape, slots, all, fork.off)
    fills_alike(shape, slots, all, fork.on)
  }
}

// Laying a tree out only goes by its forks, so the two lists take the same steps.
proof fn is_laid_out_alike<T: Key + Copy + Owned>(
  shape: Nodes<Slot>,
  slots: Slots<T>,
  all: Nodes<T>,
  count: Size,
  id: Id,
) {
  require are_alike(shape, slots, all, all.list.size) and shape.list.size == all.list.size
  require id < all.list.size and count <= all.list.size

  spec listed = laid_out(shape.trees()[..count], shape.trees()[id])

  require listed.is_prefix_of(shape.trees())
  decreases id

  claim laid_out(all.trees()[..count], all.trees()[id]) == all.trees()[..listed.size]

  if id >= count and shape.list[id] is :fork(fork) {
    with_off = laid_out(shape.trees()[..count], shape.trees()[fork.off])
    is_laid_out_alike(shape, slots, all, count, fork.off)
    prove with_off == shape.trees()[..with_off.size]
    is_laid_out_alike(shape, slots, all, with_off.size, fork.on)
  }
}

proof fn reaches_its_leaves(shape: Diagram<Slot>) {
  claim every node in shape.nodes.list {
    if node is :leaf(slot) {
      any c: Combination { shape.tree().at(c) == slot }
    }
  } by {
    if node is :leaf(slot) {
      c = difference(shape.tree().mask_of(slot), :leaf(false))
      prove shape.tree().at(c) == slot
    }
  }
}
