import random

// Eight options are enough for a draft to be left open. A combination has a bit for each.
const option_count = 8
const combination_count = 1 << option_count

fn is_on(combination: Int, option: Int) -> Bool { ((combination >> option) & 1) == 1 }

// Is true where the options in `fixed` are set as they are in `bits`.
fn mask_of(fixed: Int, bits: Int) -> Diagram<Bool> {
  var mask = Diagram.leaf(true)
  for option in 0..option_count {
    setting = Diagram.test("{option}", not is_on(bits, option), is_on(bits, option))
    if is_on(fixed, option) {
      mask = overwritten(mask, setting, marked: false, value: false)
    }
  }

  mask
}

fn diagram_of<T: Key + Copy + Owned>(values: [T]) -> Diagram<T> {
  var built = Table.of(Nodes<T>.with_room_for(0))
  var level = values.map(value => built.leaf(value))
  for option in reverse 0..option_count {
    half = level.size / 2
    level =
      List.filled_by(half, at => built.branch(Frozen.of("{option}"), level[at], level[half + at]))
  }

  Diagram.of(built.nodes, level[0])
}

test "a draft agrees with a list of values as it's opened and settled" {
  var rng = random.new(each(1, 2, 3)), values = List.filled(combination_count, 0)
  var edited: Draft<Int> = :settled(Diagram.leaf(0)), times_open = 0
  for _ in 0..300 {
    // Most edits are to a single combination, and now and then one wipes out many.
    fixed = if rng.below(20) == 0 { rng.below(combination_count) } else { combination_count - 1 }
    (bits, value) = (rng.below(combination_count), rng.below(50))
    edited.overwrite(mask_of(fixed, bits), true, value)
    for combination in 0..combination_count {
      if (combination & fixed) == (bits & fixed) { values[combination] = value }
    }

    var choices = Map<Text, Bool>()
    for option in 0..option_count { choices["{option}"] = is_on(bits, option) }
    expect edited.get(choices) == value
    expect edited.diagram() == diagram_of(values)
    if edited is :open(space) {
      times_open += 1
      expect Set.of(space.slots.values.filter_map(held => held)) == Set.of(values)
      expect 2 * space.table.nodes.list.size < 3 * diagram_of(values).nodes.list.size
    }
  }

  expect times_open > 100
}

test "a long run of edits doesn't pile up the nodes that it replaces" {
  full = diagram_of(List.filled_by(combination_count, combination => combination))
  var edited: Draft<Int> = :settled(full)
  for value in combination_count..10 * combination_count {
    edited.overwrite(mask_of(combination_count - 1, value), true, value)
    if edited is :open(space) {
      expect space.table.nodes.list.size <= full.nodes.list.size * 3 / 2
    }
  }
}

test "a value's mask says where it is now, though an open draft keeps its old nodes" {
  var values = List.filled_by(combination_count, combination => combination % 200)
  var edited: Draft<Int> = :settled(diagram_of(values)), times_open = 0
  for combination in 0..combination_count {
    gone = replace(edit values[combination], -1)
    edited.overwrite(mask_of(combination_count - 1, combination), true, -1)
    for value in [gone, -1, -2] {
      expect edited.mask_of(value) == diagram_of(values.map(other => other == value))
    }

    if edited is :open(_) { times_open += 1 }
  }

  expect 100 < times_open < combination_count
}
