// Tracks which of a list's nodes a tree still uses, at a cost that follows what each edit changes.

import ./nodes { Id, Node, Nodes }

pub type Uses {
  // For each node, how many of the forks in use lead to it, and one more if it's the root.
  counts: List<Int>,

  // How many nodes are in use.
  pub readonly size: Int,
}

pub fn Uses.of<T: Key + Copy + Owned>(all: Nodes<T>, root: Id) -> Uses {
  var uses = Uses { counts: List.filled(all.list.size, 0), size: 0 }
  uses.hold(all.list, root)
  uses
}

// Follows an edit, which may have added nodes. Returns the leaves that it has left unused.
pub fn Uses.move_root<T: Key + Copy + Owned>(
  edit self,
  all: Nodes<T>,
  from: Id,
  to: Id,
) -> List<Id> {
  var lost = List<Id>()
  @counts.grow_to(all.list.size, 0)
  @hold(all.list, to)
  @release(all.list, from, edit lost)
  lost
}

fn Uses.hold<T: Key + Copy + Owned>(edit self, list: [Node<T>], id: Id) {
  if @counts[id] == 0 {
    if list[id] is :fork(fork) {
      // allow(deep-input): it goes one level deeper for each option that the tree depends on.
      @hold(list, fork.off)
      @hold(list, fork.on)
    }

    @size += 1
  }

  @counts[id] += 1
}

fn Uses.release<T: Key + Copy + Owned>(edit self, list: [Node<T>], id: Id, edit lost: List<Id>) {
  @counts[id] -= 1
  if @counts[id] > 0 { return }

  @size -= 1
  match list[id] {
    :leaf(_) => lost.push(id)
    :fork(fork) => {
      // allow(deep-input): it goes one level deeper for each option that the tree depends on.
      @release(list, fork.off, edit lost)
      @release(list, fork.on, edit lost)
    }
  }
}
