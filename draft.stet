// Edits a diagram. Laying one out takes time for each of its nodes, so a large one isn't laid out
// after every small edit. It's left open, and its table only gains the nodes that an edit makes.

part workspace

import ./change { overwrite_in, overwritten }
import ./diagram { Diagram, emptied, equal_when_trees_are, filled, mask_in }
import ./lemmas { difference, is_canonical }
import ./nodes { Id, Nodes }
import ./slots { Slot, Slots }
import ./table { Table, small_size }
import ./tree { Tree }
import ./uses { Uses, ignores_later_nodes }

// `==` would tell two drafts of the same tree apart, so use `has_same_tree`.
pub type Draft<T: Key + Copy + Owned> = settled(Diagram<T>) | open(Box<Workspace<T>>)

// Gives the tree this value wherever `mask` is `marked`.
pub fn Draft.overwrite(edit self, mask: Diagram<Bool>, marked: Bool, value: T) {
  claim @tree() == (old self).tree().overwritten(mask.tree(), marked, value)

  if mask.top() is :leaf(everywhere) {
    if everywhere == marked { self = :settled(Diagram.leaf(value)) }
    return
  }

  match edit self {
    :settled(original) if original.nodes.list.size <= small_size =>
      self = :settled(overwritten(original, mask, marked, value))
    :settled(original) => {
      var space = Workspace.of(original)
      space.overwrite(mask, marked, value)
      self = if space.is_due_to_settle() { :settled(space.diagram()) } else { :open(Box.of(space)) }
    }
    :open(space) => {
      space.overwrite(mask, marked, value)
      if space.is_due_to_settle() { self = :settled(space.diagram()) }
    }
  }
}

// Turns `from` into `to` wherever `within` is true. Returns whether that changed anything.
pub fn Draft.replace(edit self, from: T, to: T, within: Diagram<Bool>) -> Bool {
  proved require from != to
  claim @tree() == (old self).tree().replaced(from, to, within.tree())
  claim result == (@tree() != (old self).tree())

  mask = overwritten(@mask_of(from), within, marked: false, value: false)
  if mask.top() is :leaf(false) { return false }

  // A mask that isn't the false one is true somewhere, and the value changes there.
  prove mask.tree().at(difference(mask.tree(), :leaf(false)))
  @overwrite(mask, marked: true, value: to)
  true
}

pub fn Draft.diagram(self) -> Diagram<T> {
  claim result.tree() == @tree()

  match self {
    :settled(whole) => whole
    :open(space) => space.diagram()
  }
}

// Returns the value in the combination where `choices` says which options are on.
pub fn Draft.get(self, choices: Map<Text, Bool>) -> T {
  claim result == @tree().at(SpecMap.of(choices))

  match self {
    :settled(whole) => whole.get(choices)
    :open(space) => space.get(choices)
  }
}

// Returns a mask that's true just where the tree has this value.
fn Draft.mask_of(self, value: T) -> Diagram<Bool> {
  claim result.tree() == @tree().mask_of(value)

  match self {
    :settled(whole) => mask_in(whole.nodes.value, whole.root(), value)
    :open(space) => space.mask_of(value)
  }
}

pub fn Draft.is_always(self, value: T) -> Bool {
  claim result == (@tree() == :leaf(value))

  match self {
    :settled(whole) => whole.top() is :leaf(only) and only == value
    :open(space) => space.is_always(value)
  }
}

pub fn Draft.has_same_tree(self, other: Draft<T>) -> Bool {
  claim result == (@tree() == other.tree())

  (ours, theirs) = (@diagram(), other.diagram())
  proof equal_when_trees_are(ours, theirs)
  ours == theirs
}

// The tree that the draft stands for, for claims.
pub spec fn Draft.tree(self) -> Tree<T> {
  match self {
    :settled(whole) => whole.tree()
    :open(space) => space.tree
  }
}
