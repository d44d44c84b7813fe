// Gives each of a tree's values a number, so that one can be dropped while nodes still name it, and
// swaps a diagram's values for those slots and back. draft.stet says why.

part of diagram

pub type Slot = Size

// A slot is never used again once its value has been dropped.
pub type Slots<T: Key + Copy + Owned> { pub readonly values: List<T?>, slots: Map<T, Slot> }
  claim every value, slot in @slots { @has(slot, value) }
  claim every slot, held in @values {
    if held is some(value) { @slots.get(value) == slot }
  }

pub fn Slots.new() -> Slots<T> { Slots { values: [], slots: Map() } }

// Returns the value's slot, which is a new one if it had none.
pub fn Slots.add(edit self, value: T) -> Slot {
  claim @has(result, value)
  claim @values == old @values
    or (@values == old @values + [some(value)] and result == old @values.size)

  slot = @slots.get_or_insert(value, @values.size)
  if slot == @values.size { @values.push(value) }
  slot
}

pub fn Slots.drop(edit self, slot: Slot) {
  proved require slot < @values.size
  claim @values == (old @values).with_item_at(slot, none)

  if @values[slot].take() is some(value) { @slots.swap_remove(value) }
}

pub fn Slots.get(self, slot: Slot) -> T {
  proved require @values.get(slot) is some(some(_))
  claim @has(slot, result)

  @values[slot] else panic("only a slot that no tree uses has been dropped")
}

// Returns the same nodes with a slot in place of each value, in a list with room for `capacity`.
pub fn to_slots<T: Key + Copy + Owned>(
  source: Nodes<T>,
  capacity: Size,
) -> (Nodes<Slot>, Slots<T>) {
  claim result.0.list.size == source.list.size
  claim every id, whole in source.trees() { result.1.fill(result.0.trees()[id], whole) }

  var shape = Nodes<Slot>.with_room_for(capacity), slots = Slots<T>.new()
  for id, node in source.list {
    invariant shape.list.size == id and are_alike(shape, slots, source, id)

    _ = shape.push(match node {
      :leaf(value) => :leaf(slots.add(value))
      :fork(fork) => :fork(fork)
    })
  }

  prove every id, whole in source.trees() { slots.fill(shape.trees()[id], whole) } by {
    fills_alike(shape, slots, source, id)
  }

  (shape, slots)
}

// Returns the diagram that has each slot's value in its place.
pub fn from_slots<T: Key + Copy + Owned>(
  shape: Diagram<Slot>,
  slots: Slots<T>,
  whole: ProofOnly<Tree<T>>,
) -> Diagram<T> {
  proved require slots.fill(shape.tree(), whole)
  claim result.tree() == whole

  proof reaches_its_leaves(shape)
  var all = Nodes<T>.with_room_for(shape.nodes.list.size)
  for id, node in shape.nodes.list {
    invariant all.list.size == id and are_alike(shape.nodes.value, slots, all, id)

    _ = all.push(match node {
      :leaf(slot) => :leaf(slots.get(slot))
      :fork(fork) => :fork(fork)
    })
  }

  proof is_laid_out_alike(shape.nodes.value, slots, all, 0, shape.root())
  proof fills_alike(shape.nodes.value, slots, all, shape.root())
  proof is_canonical(all.trees()[shape.root()], whole)
  Diagram { nodes: Frozen.of(all) }
}

pub spec fn Slots.has(self, slot: Slot, value: T) -> Bool {
  slot < @values.size and @values[slot] == some(value)
}

// Whether putting each slot's value in its place turns `shape` into `whole`.
pub spec fn Slots.fill(self, shape: Tree<Slot>, whole: Tree<T>) -> Bool {
  every c: Combination { @has(shape.at(c), whole.at(c)) }
}

// Whether the first nodes of two lists are the same, except that `shape` has slots for values.
spec fn are_alike<T: Key + Copy + Owned>(
  shape: Nodes<Slot>,
  slots: Slots<T>,
  all: Nodes<T>,
  count: Int,
) -> Bool {
  count <= shape.list.size and count <= all.list.size and every id in 0..count {
    match shape.list[id] {
      :leaf(slot) => all.list[id] is :leaf(value) and slots.has(slot, value)
      :fork(fork) => all.list[id] == :fork(fork)
    }
  }
}
