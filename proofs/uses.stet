// Why the counts stay right, and a leaf whose count is zero can't be reached.

part of uses

proof fn one_count_changes<T: Key + Copy + Owned>(
  list: [Node<T>],
  before: [Size],
  after: [Size],
  changed: Id,
) {
  require changed < before.size and after.size == before.size
  require every at, count in before { at == changed or after[at] == count }
  claim every id: Int {
    forks_to(list, after, id, after.size) - Int(leads(list, after, changed, id))
      == forks_to(list, before, id, after.size) - Int(leads(list, before, changed, id))
  } by {
    differ_at(list, before, list, after, id, changed, after.size)
  }
}

proof fn differ_at<T: Key + Copy + Owned>(
  a: [Node<T>],
  a_counts: [Size],
  b: [Node<T>],
  b_counts: [Size],
  id: Int,
  changed: Int,
  end: Int,
) {
  require every from in 0..end {
    from == changed or leads(a, a_counts, from, id) == leads(b, b_counts, from, id)
  }

  decreases end
  claim forks_to(a, a_counts, id, end) - Int(changed < end and leads(a, a_counts, changed, id))
    == forks_to(b, b_counts, id, end) - Int(changed < end and leads(b, b_counts, changed, id))

  if end > 0 { differ_at(a, a_counts, b, b_counts, id, changed, end - 1) }
}

proof fn none_between<T: Key + Copy + Owned>(
  list: [Node<T>],
  counts: [Size],
  id: Int,
  start: Int,
  end: Int,
) {
  require 0 <= start <= end and every from in start..end { not leads(list, counts, from, id) }
  decreases end
  claim forks_to(list, counts, id, end) == forks_to(list, counts, id, start)

  if end > start { none_between(list, counts, id, start, end - 1) }
}

// New nodes that start out unused change no count, and no earlier node leads to them.
proof fn ignores_unused<T: Key + Copy + Owned>(all: Nodes<T>, before: [Size], after: [Size]) {
  require before.is_prefix_of(after) and every at in before.size..after.size { after[at] == 0 }
  claim every id in 0..before.size {
    forks_to(all.list, after, id, after.size) == forks_to(all.list, before, id, before.size)
  } by {
    none_between(all.list, after, id, before.size, after.size)
    differ_at(all.list, before, all.list, after, id, -1, before.size)
  }

  claim every id in before.size..after.size { forks_to(all.list, after, id, after.size) == 0 } by {
    none_between(all.list, after, id, 0, after.size)
  }
}

pub proof fn ignores_later_nodes<T: Key + Copy + Owned>(
  uses: Uses,
  earlier: Nodes<T>,
  all: Nodes<T>,
  root: Id,
) {
  require uses.is_for(earlier.list, root) and earlier.trees().is_prefix_of(all.trees())
  claim uses.is_for(all.list, root)

  prove every id, node in earlier.list { all.list[id] == node }
  prove every id in 0..uses.counts.size {
    uses.extra(all.list, id) == uses.extra(earlier.list, id)
  } by {
    differ_at(earlier.list, uses.counts, all.list, uses.counts, id, -1, uses.counts.size)
  }
}

proof fn counts_each_fork<T: Key + Copy + Owned>(
  list: [Node<T>],
  counts: [Size],
  from: Int,
  id: Int,
  end: Int,
) {
  require from < end and leads(list, counts, from, id)
  decreases end
  claim forks_to(list, counts, id, end) > 0

  if from < end - 1 { counts_each_fork(list, counts, from, id, end - 1) }
}

proof fn reaches_only_used<T: Key + Copy + Owned>(uses: Uses, all: Nodes<T>, root: Id, id: Id) {
  require uses.is_for(all.list, root) and id < uses.counts.size and uses.counts[id] > 0
  decreases id
  claim every c: Combination { uses.has_leaf(all.list, all.trees()[id].at(c)) }

  if all.list[id] is :fork(fork) {
    counts_each_fork(all.list, uses.counts, id, fork.off, uses.counts.size)
    counts_each_fork(all.list, uses.counts, id, fork.on, uses.counts.size)
    reaches_only_used(uses, all, root, fork.off)
    reaches_only_used(uses, all, root, fork.on)
  }
}
