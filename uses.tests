import random
import ./diagram { Diagram }
import ./table { Table }

fn values_under(all: Nodes<Int>, root: Id) -> Set<Int> {
  Set.of(Diagram.of(all, root).by_value().keys())
}

// A root may be an earlier one again, or share any part of one.
test "the nodes in use are those of the root's diagram, wherever the root moves" (seed: u8) {
  var rng = random.new(seed), built = Table.of(Nodes<Int>.with_room_for(0))
  var root = built.leaf(0), uses = Uses.of(built.nodes, root)
  for _ in 0..30 {
    var level = List.filled_by(8, _ => built.leaf(rng.below(1 + rng.below(6))))
    for option in ["c", "b", "a"] {
      level = level.chunks(2).map(pair => built.branch(Frozen.of(option), pair[0], pair[1]))
    }

    gone = values_under(built.nodes, root).difference(values_under(built.nodes, level[0]))
    lost = uses.move_root(built.nodes, root, level[0])
    root = level[0]
    expect lost.sorted() == gone.keys().sorted()
    expect uses.size == Diagram.of(built.nodes, root).nodes.list.size
  }
}
