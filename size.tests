// A key or a condition in which the same few cases keep coming up has to be cheap in every call.
// The measure is the memory that a call asks for, freed or not, which follows its work too.

import sim
import ./variantmap { Condition, VariantMap }

// Twenty options make a million combinations, so this is a byte for each.
const budget = 1 << 20

fn is_cheap<E>(call: fn() fails E) -> Bool { sim.bytes_allocated(call) < budget }

// The prefix decides where the name sorts, and the position makes it differ from the others.
fn option_name(prefix: u8, position: Int) -> Text { "{prefix.hex(2)}_{position.zero_pad(2)}" }

type Change = own_value | common_value | removal
data SingleEdit { prefix: u8, is_on: Bool, change: Change }

test "one edit under each of twenty options is cheap, whatever their names and order" (
  edits: [SingleEdit; 20],
  pick: u8,
) {
  options = List.filled_by(20, at => option_name(edits[at].prefix, at))
  var map = VariantMap<Int, Int>.new(options)
  for at, step in edits {
    when = if step.is_on { Condition.on(options[at]) } else { Condition.off(options[at]) }
    expect is_cheap(() => match step.change {
      :own_value => map.insert(0, at, when)
      :common_value => map.insert(0, -1, when)
      :removal => map.remove(0, when)
    })
  }

  expect is_cheap(() => { _ = map.choose(off: [options[pick % 20]]) })
  expect is_cheap(() => { _ = map.lookup(0) })
  for _, when in map.lookup(0) {
    expect is_cheap(() => { _ = "{when}" })
  }
}

test "a condition on how many of twenty options are on is cheap" (
  prefixes: [u8; 20],
  is_wanted: [Bool; 21],
  pick: u8,
) {
  options = List.filled_by(20, at => option_name(prefixes[at], at))
  var exactly = [Condition.always()] + List.filled(20, Condition.impossible())
  for option in options {
    on = Condition.on(option)
    for count in reverse 1..21 {
      expect is_cheap(() => {
        exactly[count] = exactly[count].unless(on).or(exactly[count - 1].and(on))
      })
    }

    exactly[0] = exactly[0].unless(on)
  }

  var wanted = Condition.impossible(), map = VariantMap<Int, Int>.new(options)
  for count, when in exactly {
    if is_wanted[count] {
      expect is_cheap(() => { wanted = wanted.or(when) })
    }
  }

  expect is_cheap(() => map.insert(0, 1, wanted))
  expect is_cheap(() => { _ = map.choose(on: [options[pick % 20]]) })
  expect is_cheap(() => { _ = map.lookup(0) })
  expect (map.lookup(0).get(1) else Condition.impossible()) == wanted
}
