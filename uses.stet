// Tracks which of a list's nodes a tree still uses, at a cost that follows what each edit changes.
// draft.stet says why.

part proofs/uses

import ./nodes { Id, Node, Nodes }
import ./tree { Combination }

pub type Uses {
  // For each node, how many of the forks in use lead to it, and one more if it's the root.
  counts: List<Size>,

  // How many nodes are in use.
  pub readonly size: Size,
}
  claim @size == @counts.count(count => count > 0)

pub fn Uses.of<T: Key + Copy + Owned>(all: Nodes<T>, root: Id) -> Uses {
  proved require root < all.list.size
  claim result.is_for(all.list, root)

  var uses = Uses { counts: List.filled(all.list.size, Size(0)), size: 0 }
  proof ignores_unused(all, [], uses.counts)
  uses.hold(all, root)
  uses
}

// Follows an edit, which may have added nodes. Returns the values that the tree has lost.
pub fn Uses.move_root<T: Key + Copy + Owned>(
  edit self,
  all: Nodes<T>,
  from: Id,
  to: Id,
) -> List<T> {
  proved require @is_for(all.list, from) and to < all.list.size
  claim @is_for(all.list, to)
  claim every value in result {
    all.trees()[from].mask_of(value) != :leaf(false)
      and every c: Combination { all.trees()[to].at(c) != value }
  }

  var lost = List<T>()
  @counts.grow_to(all.list.size, 0)
  proof ignores_unused(all, old @counts, @counts)
  @hold(all, to)
  @release(all, from, edit lost)
  proof reaches_only_used(self, all, to, to)
  lost
}

fn Uses.hold<T: Key + Copy + Owned>(edit self, all: Nodes<T>, id: Id) {
  proved require @counts.size == all.list.size and id < all.list.size
  proved require every below in 0..=id { @extra(all.list, below) <= 1 }
  decreases id
  claim terminates
  claim @has_gained(old self, all.list, id, 1)

  @counts[id] += 1
  proof one_count_changes(all.list, old @counts, @counts, id)
  if @counts[id] > 1 { return }

  @size += 1
  if all.list[id] is :fork(fork) {
    // allow(deep-input): it goes one level deeper for each option that the tree depends on.
    @hold(all, fork.off)
    @hold(all, fork.on)
  }
}

fn Uses.release<T: Key + Copy + Owned>(edit self, all: Nodes<T>, id: Id, edit lost: List<T>) {
  proved require @counts.size == all.list.size and id < all.list.size
  proved require every other in 0..@counts.size { @extra(all.list, other) >= Int(other == id) }
  proved require every value in lost { not @has_leaf(all.list, value) }
  decreases id
  claim terminates
  claim @has_gained(old self, all.list, id, -1)
  claim every value in lost { not @has_leaf(all.list, value) }
  claim every value in lost {
    (old lost).has(value) or all.trees()[id].mask_of(value) != :leaf(false)
  }

  @counts[id] -= 1
  proof one_count_changes(all.list, old @counts, @counts, id)
  if @counts[id] > 0 { return }

  @size -= 1
  match all.list[id] {
    :leaf(value) => lost.push(value)
    :fork(fork) => {
      // allow(deep-input): it goes one level deeper for each option that the tree depends on.
      @release(all, fork.off, edit lost)
      @release(all, fork.on, edit lost)
    }
  }
}

// Whether these are the counts for the tree at `root`. Later nodes needn't have counts yet.
pub spec fn Uses.is_for<T: Key + Copy + Owned>(self, list: [Node<T>], root: Id) -> Bool {
  root < @counts.size <= list.size
    and every id in 0..@counts.size { @extra(list, id) == Int(id == root) }
}

// How far a node's count is above the number of forks in use that lead to it.
spec fn Uses.extra<T: Key + Copy + Owned>(self, list: [Node<T>], id: Int) -> Int {
  (@counts.get(id) else 0) - forks_to(list, @counts, id, @counts.size)
}

// How many of the nodes before `end` are in use, and lead to `id`.
spec fn forks_to<T: Key + Copy + Owned>(list: [Node<T>], counts: [Size], id: Int, end: Int) -> Int {
  decreases end
  claim 0 <= result <= max(end, 0)

  if end <= 0 { return 0 }
  forks_to(list, counts, id, end - 1) + Int(leads(list, counts, end - 1, id))
}

spec fn leads<T: Key + Copy + Owned>(list: [Node<T>], counts: [Size], from: Int, to: Int) -> Bool {
  (counts.get(from) else 0) > 0
    and list.get(from) is some(:fork(fork))
    and (fork.off == to or fork.on == to)
}

spec fn Uses.has_gained<T: Key + Copy + Owned>(
  self,
  before: Uses,
  list: [Node<T>],
  id: Id,
  gain: Int,
) -> Bool {
  @counts.size == before.counts.size and every other in 0..@counts.size {
    @extra(list, other) == before.extra(list, other) + if other == id { gain } else { 0 }
  }
}

spec fn Uses.has_leaf<T: Key + Copy + Owned>(self, list: [Node<T>], value: T) -> Bool {
  any id, count in @counts { count > 0 and list.get(id) == some(:leaf(value)) }
}
