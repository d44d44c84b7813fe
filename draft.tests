import random
import ./diagram { diagram_of }
import ./test/support/samples { eight, listed, setting, spelling }

// Eight options are enough for a draft to be left open. A combination has a bit for each.
const combination_count = 1 << eight.size

test "a draft agrees with a list of values as it's opened and settled" {
  var rng = random.new(each(1, 2, 3)), values = List.filled(combination_count, 0)
  var edited: Draft<Int> = :settled(Diagram.leaf(0)), times_open = 0
  for _ in 0..300 {
    // Most edits are to a single combination, and now and then one wipes out many.
    fixed = if rng.below(20) == 0 { rng.below(combination_count) } else { combination_count - 1 }
    (bits, value) = (rng.below(combination_count), rng.below(50))
    edited.overwrite(setting(eight, fixed, bits).diagram, true, value)
    for combination in 0..combination_count {
      if (combination & fixed) == (bits & fixed) { values[combination] = value }
    }

    choices = Map.of(eight, option => (option, listed(eight, bits).has(option)))
    expect edited.get(choices) == value
    expect edited.diagram() == diagram_of(eight, values)
    if edited is :open(space) {
      times_open += 1
      expect Set.of(space.slots.values.filter_map(held => held)) == Set.of(values)
      expect 2 * space.table.nodes.list.size < 3 * diagram_of(eight, values).nodes.list.size
    }
  }

  expect times_open > 100
}

test "a long run of edits doesn't pile up the nodes that it replaces" {
  full = diagram_of(eight, List.filled_by(combination_count, combination => combination))
  var edited: Draft<Int> = :settled(full)
  for value in combination_count..10 * combination_count {
    edited.overwrite(spelling(eight, value).diagram, true, value)
    if edited is :open(space) {
      expect space.table.nodes.list.size <= full.nodes.list.size * 3 / 2
    }
  }
}

test "a value's mask says where it is now, though an open draft keeps its old nodes" {
  var values = List.filled_by(combination_count, combination => combination % 200)
  var edited: Draft<Int> = :settled(diagram_of(eight, values)), times_open = 0
  for combination in 0..combination_count {
    gone = replace(edit values[combination], -1)
    edited.overwrite(spelling(eight, combination).diagram, true, -1)
    for value in [gone, -1, -2] {
      expect edited.mask_of(value) == diagram_of(eight, values.map(other => other == value))
    }

    if edited is :open(_) { times_open += 1 }
  }

  expect 100 < times_open < combination_count
}
