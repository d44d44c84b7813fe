import ./table { Table }

test "a diagram doesn't show how its tree was built, or what else was in the table" {
  var built = Table.of(Nodes<Int>.with_room_for(0))
  (spare, on, off) = (built.leaf(9), built.leaf(2), built.leaf(1))
  inner = built.branch(Frozen.of("b"), off, on)
  outer = built.branch(Frozen.of("a"), spare, inner)
  expect Diagram.of(built.nodes, inner) == Diagram.test("b", 1, 2)

  var copier = Copier.new(built.nodes)
  for root in [outer, inner, on, outer] {
    expect copier.diagram(built.nodes, root) == Diagram.of(built.nodes, root)
  }
}

test "a branch that's reached in two ways is copied once" {
  var built = Table.of(Nodes<Int>.with_room_for(0))
  (one, two) = (built.leaf(1), built.leaf(2))
  common = built.branch(Frozen.of("c"), one, two)
  inner = built.branch(Frozen.of("b"), common, one)
  root = built.branch(Frozen.of("a"), inner, common)
  copied = Diagram.of(built.nodes, root)
  expect copied.nodes.list.size == 5
  expect copied.get(Map.of_pairs([("c", true)])) == 2
  expect copied.get(Map.of_pairs([("b", true), ("c", true)])) == 1
}

// Has each of the values where the options are set as the bits of its position are. The options
// have to be in order of name.
pub fn diagram_of<T: Key + Copy + Owned>(options: [Text], values: [T]) -> Diagram<T> {
  var built = Table.of(Nodes<T>.with_room_for(0))
  var level = values.map(value => built.leaf(value))
  for option in options.reversed() {
    half = level.size / 2
    level = List.filled_by(half, at => built.branch(Frozen.of(option), level[at], level[half + at]))
  }

  Diagram.of(built.nodes, level[0])
}

const three: List<Text> = ["a", "b", "c"]

type Colour = red | green | blue

test "fixing an option leaves the values on that side" (values: [Colour; 8], is_on: Bool) {
  (option, bit) = each(("a", 1), ("b", 2), ("c", 4), ("unused", 0))
  left = List.filled_by(8, at => values[if is_on { at | bit } else { at & ~bit }])
  smaller = diagram_of(three, values).restricted(Map.of_pairs([(Text(option), is_on)]))
  expect smaller == diagram_of(three, left)
  expect not smaller.options().has(option)
}

test "each value gets a mask of where it is" (values: [Colour; 8]) {
  masks = diagram_of(three, values).by_value()
  expect Set.of(masks.keys()) == Set.of(values)
  for value, mask in masks {
    expect mask == diagram_of(three, values.map(other => other == value))
  }
}
