import ./table { Table }

test "a diagram doesn't show how its tree was built, or what else was in the table" {
  var built = Table.of(Nodes<Int>.with_room_for(0))
  (spare, on, off) = (built.leaf(9), built.leaf(2), built.leaf(1))
  inner = built.branch(Frozen.of("b"), off, on)
  outer = built.branch(Frozen.of("a"), spare, inner)
  expect Diagram.of(built.nodes, inner) == Diagram.test("b", 1, 2)

  var copier = Copier.new(built.nodes)
  for root in [outer, inner, on, outer] {
    expect copier.diagram(built.nodes, root) == Diagram.of(built.nodes, root)
  }
}

test "a branch that's reached in two ways is copied once" {
  var built = Table.of(Nodes<Int>.with_room_for(0))
  (one, two) = (built.leaf(1), built.leaf(2))
  common = built.branch(Frozen.of("c"), one, two)
  inner = built.branch(Frozen.of("b"), common, one)
  root = built.branch(Frozen.of("a"), inner, common)
  copied = Diagram.of(built.nodes, root)
  expect copied.nodes.list.size == 5
  expect copied.get(Map.of_pairs([("c", true)])) == 2
  expect copied.get(Map.of_pairs([("b", true), ("c", true)])) == 1
}
