// Fixes some of a diagram's options.

part of diagram

// Returns the diagram that's left when some options are fixed.
pub fn Diagram.restricted(self, chosen: Map<Text, Bool>) -> Diagram<T> {
  claim result.tree() == @tree().restricted(chosen)

  if not @nodes.list.any(node => node is :fork(fork) and chosen.has(fork.option.value)) {
    proof mentions_its_forks(self)
    proof ignores_other_choices(@tree(), chosen)
    return self
  }

  var smaller = Table.of(Nodes<T>.with_room_for(@nodes.list.size))
  var done: List<Id?> = List.filled(@nodes.list.size, none)
  root = @restrict(@root(), chosen, edit smaller, edit done)
  Diagram.of(smaller.nodes, root)
}

// Returns what's left of the tree at `id`. `done` has the answer for each node that was met before.
fn Diagram.restrict(
  self,
  id: Id,
  chosen: Map<Text, Bool>,
  edit into: Table<T>,
  edit done: List<Id?>,
) -> Id {
  proved require id < @nodes.list.size and @has_left(done, into, chosen)
  decreases id
  claim terminates
  claim into.extends(old into) and @has_left(done, into, chosen)
  claim into.has(result, @nodes.trees()[id].restricted(chosen))

  if done[id] is some(known) { return known }
  made = match @nodes.list[id] {
    :leaf(value) => into.leaf(value)
    :fork(fork) => match chosen.get(fork.option.value) {
      // allow(deep-input): it goes one level deeper for each option that the tree depends on.
      some(is_on) => @restrict(if is_on { fork.on } else { fork.off }, chosen, edit into, edit done)
      none => {
        off = @restrict(fork.off, chosen, edit into, edit done)
        on = @restrict(fork.on, chosen, edit into, edit done)
        into.branch(fork.option, off, on)
      }
    }
  }

  done[id] = made
  made
}

spec fn Diagram.has_left(self, done: [Id?], into: Table<T>, chosen: Map<Text, Bool>) -> Bool {
  done.size == @nodes.list.size and every id, answer in done {
    if answer is some(made) { into.has(made, @nodes.trees()[id].restricted(chosen)) }
  }
}
