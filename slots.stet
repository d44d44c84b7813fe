// Gives each of a tree's values a number, so that one can be dropped while nodes still name it.

import ./tree { Combination, Tree }

pub type Slot = Size

// A slot is never used again once its value has been dropped.
pub type Slots<T: Key + Copy + Owned> { pub readonly values: List<T?>, slots: Map<T, Slot> }
  claim every value, slot in @slots { @has(slot, value) }
  claim every slot, held in @values {
    if held is some(value) { @slots.get(value) == slot }
  }

pub fn Slots.new() -> Slots<T> { Slots { values: [], slots: Map() } }

// Returns the value's slot, which is a new one if it had none.
pub fn Slots.add(edit self, value: T) -> Slot {
  claim @has(result, value)
  claim @values == old @values
    or (@values == old @values + [some(value)] and result == old @values.size)

  slot = @slots.get_or_insert(value, @values.size)
  if slot == @values.size { @values.push(value) }
  slot
}

pub fn Slots.drop(edit self, slot: Slot) {
  proved require slot < @values.size
  claim @values == (old @values).with_item_at(slot, none)

  if @values[slot].take() is some(value) { @slots.swap_remove(value) }
}

pub fn Slots.get(self, slot: Slot) -> T {
  proved require @values.get(slot) is some(some(_))
  claim @has(slot, result)

  @values[slot] else panic("only a slot that no tree uses has been dropped")
}

pub spec fn Slots.has(self, slot: Slot, value: T) -> Bool {
  slot < @values.size and @values[slot] == some(value)
}

// Whether putting each slot's value in its place turns `shape` into `whole`.
pub spec fn Slots.fill(self, shape: Tree<Slot>, whole: Tree<T>) -> Bool {
  every c: Combination { @has(shape.at(c), whole.at(c)) }
}
