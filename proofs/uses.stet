// Why the counts stay right, and a leaf whose count is zero can't be reached.

part of uses

proof fn one_count_changes<T: Key + Copy + Owned>(
  list: [Node<T>],
  before: [Size],
  after: [Size],
  changed: Id,
) {
  require changed < before.size and after.size == before.size
  require every at, count in before { at == changed or after[at] == count }
  claim every id: Int {
    forks_to(list, after, id, after.size) - Int(leads(list, after, changed, id))
      == forks_to(list, before, id, after.size) - Int(leads(list, before, changed, id))
  }
}

// New nodes that start out unused change no count, and no earlier node leads to them.
proof fn ignores_unused<T: Key + Copy + Owned>(all: Nodes<T>, before: [Size], after: [Size]) {
  require before.is_prefix_of(after) and every at in before.size..after.size { after[at] == 0 }
  claim every id in 0..before.size {
    forks_to(all.list, after, id, after.size) == forks_to(all.list, before, id, before.size)
  }

  claim every id in before.size..after.size { forks_to(all.list, after, id, after.size) == 0 }
}

pub proof fn ignores_later_nodes<T: Key + Copy + Owned>(
  uses: Uses,
  earlier: Nodes<T>,
  all: Nodes<T>,
  root: Id,
) {
  require uses.is_for(earlier.list, root) and earlier.trees().is_prefix_of(all.trees())
  claim uses.is_for(all.list, root)

  prove every id, node in earlier.list { all.list[id] == node }
}

proof fn reaches_only_used<T: Key + Copy + Owned>(uses: Uses, all: Nodes<T>, root: Id, id: Id) {
  require uses.is_for(all.list, root) and id < uses.counts.size and uses.counts[id] > 0
  decreases id
  claim every c: Combination { uses.has_leaf(all.list, all.trees()[id].at(c)) }

  if all.list[id] is :fork(fork) {
    reaches_only_used(uses, all, root, fork.off)
    reaches_only_used(uses, all, root, fork.on)
  }
}
