// Builds trees, and uses the node that a tree already has whenever it comes up again.

import ./nodes { Fork, Id, Node, Nodes }
import ./tree { Tree }

// Up to this many nodes, searching the list is quicker than making an index.
pub const max_unindexed_size = 64

// How many nodes a table of this size can gain before its index may have to be rebuilt.
pub fn headroom(size: Size) -> Size { size / 2 }

pub type Table<T: Key + Copy + Owned> {
  pub readonly nodes: Nodes<T>,

  // The first nodes again, in order. It catches up when a large table is searched.
  index: Set<Node<T>> = Set(),
}
  claim @index.keys().is_prefix_of(@nodes.list)

pub fn Table.of(take start: Nodes<T>) -> Table<T> { Table { nodes: start } }

// Returns the tree that has this value everywhere.
pub fn Table.leaf(edit self, value: T) -> Id {
  claim @extends(old self) and @has(result, :leaf(value))

  @add(:leaf(value))
}

// Returns the tree that's `on` where the option is on, and `off` elsewhere.
pub fn Table.branch(edit self, option: Frozen<Text>, off: Id, on: Id) -> Id {
  spec before = (old self).trees()
  proved require off < before.size and before[off].starts_after(option.value)
  proved require on < before.size and before[on].starts_after(option.value)
  claim @extends(old self) and @has(result, tree.branch(option.value, before[off], before[on]))

  if off == on { off } else { @add(:fork(Fork { option, off, on })) }
}

fn Table.add(edit self, take node: Node<T>) -> Id {
  proved require node.fits(@trees(), @nodes.list.size)
  claim @extends(old self) and @has(result, (old node).tree((old self).trees()))

  if @find(node) is some(id) { return id }
  @nodes.push(node)
}

fn Table.find(edit self, node: Node<T>) -> Id? {
  claim @nodes == old @nodes
  claim if result is some(id) { @nodes.list.get(id) == node } else { not @nodes.list.has(node) }

  if @nodes.list.size > max_unindexed_size {
    if @index.is_empty() {
      @index.reserve(@nodes.list.size + headroom(@nodes.list.size))
    }

    for id in @index.size..@nodes.list.size {
      invariant @nodes == old @nodes and @index.keys() == @nodes.list[..id]

      @index.add(@nodes.list[id])
    }

    return @index.position(node)
  }

  // A fork comes after both of its branches.
  start = if node is :fork(fork) { max(fork.off, fork.on) } else { 0 }
  for id in start..@nodes.list.size {
    if @nodes.list[id] == node { return id }
  }

  none
}

pub spec fn Table.trees(self) -> [Tree<T>] { @nodes.trees() }

pub spec fn Table.has(self, id: Id, wanted: Tree<T>) -> Bool {
  id < @trees().size and @trees()[id] == wanted
}

// Whether every id of the earlier table still stands for the same tree.
pub spec fn Table.extends(self, earlier: Table<T>) -> Bool {
  earlier.trees().is_prefix_of(@trees())
}
