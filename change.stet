// Gives a tree one value wherever a mask says. That's how a key is edited, and how two conditions
// are combined.

import ./diagram { Diagram }
import ./nodes { Id, Nodes }
import ./table { Table }
import ./tree { Tree }

// Returns a diagram that has `value` wherever `mask` is `marked`, and is like this one elsewhere.
pub fn overwritten<T: Key + Copy + Owned>(
  original: Diagram<T>,
  mask: Diagram<Bool>,
  marked: Bool,
  value: T,
) -> Diagram<T> {
  claim result.tree() == original.tree().overwritten(mask.tree(), marked, value)

  if original.top() is :leaf(only) and only == value { return original }
  if mask.top() is :leaf(everywhere) {
    return if everywhere == marked { Diagram.leaf(value) } else { original }
  }

  var edited = Table.of(original.nodes.copy_with_room())
  root = overwrite_in(edit edited, original.root(), mask, marked, value)
  Diagram.of(edited.nodes, root)
}

// Adds the tree at `root` again, with this value wherever `mask` is `marked`.
pub fn overwrite_in<T: Key + Copy + Owned>(
  edit into: Table<T>,
  root: Id,
  mask: Diagram<Bool>,
  marked: Bool,
  value: T,
) -> Id {
  proved require root < into.trees().size
  claim into.extends(old into)
  claim into.has(result, (old into).trees()[root].overwritten(mask.tree(), marked, value))

  leaf = into.leaf(value)
  change = Change<T> { masks: mask.nodes, marked, leaf, value: proof_only(value) }
  var done = Map<(Id, Id), Id>()
  change.apply(edit into, root, mask.root(), edit done)
}

// One edit, whose value is at `leaf` in the table.
type Change<T: Key + Copy + Owned> {
  masks: Frozen<Nodes<Bool>>,
  marked: Bool,
  leaf: Id,
  value: ProofOnly<T>,
}

// Returns the tree at `id`, overwritten under the one at `mask`. `done` has each such pair that was
// met before, without which a shared branch would be visited once for each way to reach it.
//
// `Logic.apply` is this walk for masks that are in the table being edited, and says why it's apart.
fn Change.apply(self, edit into: Table<T>, id: Id, mask: Id, edit done: Map<(Id, Id), Id>) -> Id {
  proved require id < into.trees().size and mask < @masks.list.size
  proved require @has_made(done, into.trees())
  decreases id + mask
  claim terminates
  claim into.extends(old into) and @has_made(done, into.trees())
  claim @gives(result, id, mask, into.trees())

  test = match @masks.list[mask] {
    :leaf(only) => return if only == @marked { @leaf } else { id }
    :fork(fork) => fork
  }

  if id == @leaf { return id }
  if done.get((id, mask)) is some(known) { return known }

  (option, off, on) = into.nodes.split_with(id, mask, test)

  // allow(deep-input): it goes one level deeper for each option that the two depend on.
  new_off = @apply(edit into, off.0, off.1, edit done)
  new_on = @apply(edit into, on.0, on.1, edit done)
  made = into.branch(option, new_off, new_on)
  done[(id, mask)] = made
  made
}

spec fn Change.gives(self, made: Id, id: Id, mask: Id, trees: [Tree<T>]) -> Bool {
  made < trees.size
    and id < trees.size
    and mask < @masks.list.size
    and trees[made] == trees[id].overwritten(@masks.trees()[mask], @marked, @value)
}

spec fn Change.has_made(self, done: Map<(Id, Id), Id>, trees: [Tree<T>]) -> Bool {
  @leaf < trees.size
    and trees[@leaf] == :leaf(@value)
    and every pair, made in done { @gives(made, pair.0, pair.1, trees) }
}
