// A decision tree as it's stored, with one node for each different branch.

part copier, proofs/slots, restricting, slots, splitting

import ./lemmas { difference, ignores_other_choices, is_canonical }
import ./nodes { Fork, Id, Node, Nodes }
import ./table { Table }
import ./tree { Combination, Tree, branch }

// The nodes are always laid out in the same order, so `==` and a hash go by what a diagram means.
pub type Diagram<T: Key + Copy + Owned> { pub readonly nodes: Frozen<Nodes<T>> }
  claim not @nodes.list.is_empty()
  claim @nodes.trees() == laid_out([], @nodes.trees()[@nodes.list.size - 1])

Diagram is Equal

pub fn Diagram.leaf(value: T) -> Diagram<T> {
  claim result.tree() == :leaf(value)

  var only = Nodes<T>.with_room_for(1)
  _ = only.push(:leaf(value))
  Diagram { nodes: Frozen.of(only) }
}

// Returns the diagram that's `on` where the option is on, and `off` elsewhere.
pub fn Diagram.test(option: Str, off: T, on: T) -> Diagram<T> {
  proved require off != on
  claim result.tree() == branch<T>(option, :leaf(off), :leaf(on))

  var all = Nodes<T>.with_room_for(3)
  _ = all.push(:leaf(off))
  _ = all.push(:leaf(on))
  _ = all.push(:fork(Fork { option: Frozen.of(Text(option)), off: 0, on: 1 }))
  Diagram { nodes: Frozen.of(all) }
}

// Returns one of the listed trees, without the nodes that it doesn't use.
pub fn Diagram.of(source: Nodes<T>, root: Id) -> Diagram<T> {
  proved require root < source.list.size
  claim result.tree() == source.trees()[root]

  if source.list[root] is :leaf(value) { return Diagram.leaf(value) }
  var copier = Copier.new(source)
  copier.diagram(source, root)
}

// Adds the diagram's tree to a table.
pub fn Diagram.copy_into(self, edit into: Table<T>) -> Id {
  claim into.extends(old into) and into.has(result, @tree())

  // A fork comes after its branches, so `made` already has their copies.
  var made = List<Id>()
  made.reserve(@nodes.list.size)
  for id, node in @nodes.list {
    invariant made.size == id and into.extends(old into)
    invariant every done, copied in made { into.has(copied, @nodes.trees()[done]) }

    made.push(match node {
      :leaf(value) => into.leaf(value)
      :fork(fork) => into.branch(fork.option, made[fork.off], made[fork.on])
    })
  }

  made[@root()]
}

pub fn Diagram.root(self) -> Id { @nodes.list.size - 1 }

// The node for the whole tree.
pub fn Diagram.top(self) -> read Node<T> { @nodes.list[@root()] }

pub fn Diagram.get(self, choices: Map<Text, Bool>) -> T {
  claim result == @tree().at(SpecMap.of(choices))

  @nodes.get(@root(), choices)
}

// Returns each option that the diagram tests.
pub fn Diagram.options(self) -> Set<Text> {
  claim every option: Text { result.has(option) == @tree().mentions(option) }

  proof mentions_its_forks(self)
  var options = Set<Text>()
  for id, node in @nodes.list {
    // The set has only options that the tree tests, and has those of every fork so far.
    invariant every option in options { @tree().mentions(option) }
    invariant every done in @nodes.list[..id] {
      if done is :fork(fork) { options.has(fork.option.value) }
    }

    if node is :fork(fork) { options.add(fork.option.value) }
  }

  options
}

// Whether the diagram tests only these options. It's much quicker than listing those that it does.
pub fn Diagram.tests_only(self, names: Set<Text>) -> Bool {
  claim result == every option: Text {
    if @tree().mentions(option) { names.has(option) }
  }

  proof mentions_its_forks(self)
  not @nodes.list.any(node => node is :fork(fork) and not names.has(fork.option.value))
}

// The tree that the diagram stands for, for claims.
pub spec fn Diagram.tree(self) -> Tree<T> { @nodes.trees()[@nodes.list.size - 1] }

// Adds each part of the tree that isn't listed yet: its off side, its on side, and then itself.
spec fn laid_out<T: Key + Copy + Owned>(listed: [Tree<T>], whole: Tree<T>) -> [Tree<T>] {
  claim every part in result {
    listed.has(part) or every option: Text {
      if whole.starts_after(option) { part.starts_after(option) }
    }
  }

  claim every part in result {
    listed.has(part) or every option: Text {
      if part.mentions(option) { whole.mentions(option) }
    }
  }

  claim every part in result {
    if part is :leaf(value) { listed.has(part) or whole.mask_of(value) != :leaf(false) }
  }

  claim listed.is_prefix_of(result)

  if listed.has(whole) { return listed }
  :split(split) = whole else return listed + [whole]
  laid_out(laid_out(listed, split.off), split.on) + [whole]
}

pub proof fn equal_when_trees_are<T: Key + Copy + Owned>(a: Diagram<T>, b: Diagram<T>) {
  claim (a == b) == (a.tree() == b.tree())

  if a.tree() == b.tree() { nodes.equal_when_trees_are(a.nodes.value, b.nodes.value) }
}

// A diagram has no spare nodes, so its options can be read off the list.
pub proof fn mentions_its_forks<T: Key + Copy + Owned>(diagram: Diagram<T>) {
  claim every node in diagram.nodes.list {
    if node is :fork(fork) { diagram.tree().mentions(fork.option.value) }
  }

  claim every option: Text {
    if diagram.tree().mentions(option) { diagram.nodes.tests(option) }
  } by {
    nodes.has_each_test(diagram.nodes.value, diagram.root(), option)
  }
}
