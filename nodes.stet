// Trees that share their branches. Each is a node in a list, and no tree is listed twice.

import ./tree { Tree, branch }

// A node's position in its list. Two ids in one list are equal just when their trees are.
pub type Id = Size

pub type Node<T: Key + Copy + Owned> = leaf(T) | fork(Fork)
pub data Fork { option: Frozen<Text>, off: Id, on: Id }

pub type Nodes<T: Key + Copy + Owned> { pub readonly list: List<Node<T>> }
  claim @trees().size == @list.size
  claim every id, node in @list {
    node.fits(@trees(), id) and @trees()[id] == node.tree(@trees())
  }
  claim every later in 0..@list.size {
    every earlier in 0..later { @trees()[earlier] != @trees()[later] }
  }

Nodes is Equal

pub fn Nodes.with_room_for(count: Size) -> Nodes<T> {
  claim result.list.is_empty()

  var list = List<Node<T>>()
  list.reserve(count)
  Nodes { list }
}

// Returns a copy that can take as many nodes as a typical edit adds.
pub fn Nodes.copy_with_room(self) -> Nodes<T> {
  claim result == self

  var list = List<Node<T>>()
  list.reserve(2 * @list.size + 4)
  list.extend(@list)
  Nodes { list }
}

// Adds a tree that isn't listed yet.
pub fn Nodes.push(edit self, take node: Node<T>) -> Id {
  proved require node.fits(@trees(), @list.size) and not @trees().has(node.tree(@trees()))
  claim result == old @list.size and @list == old @list + [old node]
  claim @trees() == (old self).trees() + [(old node).tree((old self).trees())]

  @list.push(node)
  @list.size - 1
}

// Returns a tree's value in the combination where `choices` says which options are on.
pub fn Nodes.get(self, root: Id, choices: Map<Text, Bool>) -> T {
  proved require root < @list.size
  decreases root
  claim terminates
  claim result == @trees()[root].at(SpecMap.of(choices))

  match @list[root] {
    :leaf(value) => value
    :fork(fork) => {
      side = if choices.get(fork.option.value) == true { fork.on } else { fork.off }

      // allow(deep-input): it goes one level deeper for each option that the tree depends on.
      @get(side, choices)
    }
  }
}

// Splits the tree at `id` and a mask, whose top is `test`, on the first option that either tests.
// Returns that option, and the two ids on its off side and on its on side.
pub inline fn Nodes.split_with(
  self,
  id: Id,
  mask: Id,
  test: Fork,
) -> (Frozen<Text>, (Id, Id), (Id, Id)) {
  match @list[id] {
    :fork(fork) if fork.option < test.option => (fork.option, (fork.off, mask), (fork.on, mask))
    :fork(fork) if fork.option == test.option =>
      (fork.option, (fork.off, test.off), (fork.on, test.on))
    else => (test.option, (id, test.off), (id, test.on))
  }
}

// The tree that each node stands for, for claims.
pub spec fn Nodes.trees(self) -> [Tree<T>] { trees_of(@list) }

spec fn trees_of<T: Key + Copy + Owned>(list: [Node<T>]) -> [Tree<T>] {
  opaque

  last = list.last() else return []
  earlier = trees_of(list[..list.size - 1])
  if last.fits(earlier, earlier.size) { earlier + [last.tree(earlier)] } else { earlier }
}

// Whether the node makes a reduced tree out of those that come before `id`.
pub spec fn Node.fits(self, trees: [Tree<T>], id: Int) -> Bool {
  :fork(fork) = self else return true
  fork.off < id
    and fork.on < id
    and id <= trees.size
    and trees[fork.off] != trees[fork.on]
    and trees[fork.off].starts_after(fork.option.value)
    and trees[fork.on].starts_after(fork.option.value)
}

pub spec fn Node.tree(self, trees: [Tree<T>]) -> Tree<T> {
  require @fits(trees, trees.size)

  match self {
    :leaf(value) => :leaf(value)
    :fork(fork) => branch(fork.option.value, trees[fork.off], trees[fork.on])
  }
}

pub spec fn Nodes.tests(self, option: Text) -> Bool {
  any node in @list { node is :fork(fork) and fork.option.value == option }
}

pub proof fn has_each_test<T: Key + Copy + Owned>(all: Nodes<T>, id: Id, option: Text) {
  require id < all.list.size
  decreases id
  claim if all.trees()[id].mentions(option) { all.tests(option) }

  if all.list[id] is :fork(fork) {
    has_each_test(all, fork.off, option)
    has_each_test(all, fork.on, option)
  }
}

pub proof fn equal_when_trees_are<T: Key + Copy + Owned>(a: Nodes<T>, b: Nodes<T>) {
  require a.trees() == b.trees()
  claim a == b
}
