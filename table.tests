test "a tree that's built again gets the node that it had, in a small table or a large one" {
  count = each(1, max_unindexed_size / 2, max_unindexed_size / 2 + 1, 4 * max_unindexed_size)
  var built = Table.of(Nodes<Int>.with_room_for(0))
  zero = built.leaf(0)
  for _ in 0..2 {
    for value in 1..=count {
      leaf = built.leaf(value)
      fork = built.branch(Frozen.of("a"), zero, leaf)
      expect fork == 2 * value
      expect built.nodes.get(fork, Map.of_pairs([("a", true)])) == value
      expect built.nodes.get(fork, Map()) == 0
    }
  }

  expect built.nodes.list.size == 1 + 2 * count
}

test "an option that makes no difference gets no node" {
  var built = Table.of(Nodes<Int>.with_room_for(0))
  leaf = built.leaf(7)
  expect built.branch(Frozen.of("a"), leaf, leaf) == leaf and built.nodes.list.size == 1
}
