// How large a key gets, and how much memory its calls take. The scripts beside this file try the
// same at full size.

import bytes
import random
import sim
import variantmap { Condition, VariantMap, branch_count }
import ./support/model { Choices, Edit, Finish, Part, names }
import ./support/samples { eight, setting, spelling, twenty }

// ---- How many branches a key has

// The steps are taken in order of rank. One with no value is a removal.
data SingleStep { rank: u8, is_on: Bool, value: u8? }

test "an insert or a removal under each of twenty options makes at most 231 branches" (
  steps: [SingleStep; 20],
) {
  var map = VariantMap<Int, Int>.new(twenty)
  for at in List.filled_by(20, at => at).sorted_by(at => steps[at].rank) {
    when = if steps[at].is_on { Condition.on(twenty[at]) } else { Condition.off(twenty[at]) }
    if steps[at].value is some(value) { map.insert(0, value, when) } else { map.remove(0, when) }
  }

  expect branch_count(map, 0) <= 231
}

test "twenty colours reach that bound, and replacements can pass it" {
  var painted = VariantMap<Int, Int>.new(twenty), map = VariantMap<Int, Int>.new(twenty)
  for at, option in twenty { painted.insert(0, at, Condition.on(option)) }
  expect branch_count(painted, 0) == 231

  map.insert(0, 0, Condition.on("o10"))
  for n in 1..=9 {
    _ = map.replace(0, n, Condition.on(twenty[n - 1]))
    _ = map.replace(n, 0, Condition.on(twenty[n + 9]))
  }

  map.remove(0, Condition.on("o20"))
  expect branch_count(map, 0) == 1555
}

// ---- What a call costs

// A key or a condition in which the same few cases keep coming up has to be cheap in every call.
// The measure is the memory that a call asks for, freed or not, which follows its work too.
// Twenty options make a million combinations, so this is a byte for each.
const budget = 1 << 20

fn is_cheap<E>(call: fn() fails E) -> Bool { sim.bytes_allocated(call) < budget }

// The prefix decides where the name sorts, and the position makes it differ from the others.
fn option_name(prefix: u8, position: Int) -> Text { "{prefix.hex(2)}_{position.zero_pad(2)}" }

type Change = own_value | common_value | removal
data SingleEdit { prefix: u8, is_on: Bool, change: Change }

test "one edit under each of twenty options is cheap, whatever their names and order" (
  edits: [SingleEdit; 20],
  pick: u8,
) {
  options = List.filled_by(20, at => option_name(edits[at].prefix, at))
  var map = VariantMap<Int, Int>.new(options)
  for at, step in edits {
    when = if step.is_on { Condition.on(options[at]) } else { Condition.off(options[at]) }
    expect is_cheap(() => match step.change {
      :own_value => map.insert(0, at, when)
      :common_value => map.insert(0, -1, when)
      :removal => map.remove(0, when)
    })
  }

  expect is_cheap(() => { _ = map.choose(off: [options[pick % 20]]) })
  expect is_cheap(() => { _ = map.lookup(0) })
  for _, when in map.lookup(0) {
    expect is_cheap(() => { _ = "{when}" })
  }
}

test "a condition on how many of twenty options are on is cheap" (
  prefixes: [u8; 20],
  is_wanted: [Bool; 21],
  pick: u8,
) {
  options = List.filled_by(20, at => option_name(prefixes[at], at))
  var exactly = [Condition.always()] + List.filled(20, Condition.impossible())
  for option in options {
    on = Condition.on(option)
    for count in reverse 1..21 {
      expect is_cheap(() => {
        exactly[count] = exactly[count].unless(on).or(exactly[count - 1].and(on))
      })
    }

    exactly[0] = exactly[0].unless(on)
  }

  var wanted = Condition.impossible(), map = VariantMap<Int, Int>.new(options)
  for count, when in exactly {
    if is_wanted[count] {
      expect is_cheap(() => { wanted = wanted.or(when) })
    }
  }

  expect is_cheap(() => map.insert(0, 1, wanted))
  expect is_cheap(() => { _ = map.choose(on: [options[pick % 20]]) })
  expect is_cheap(() => { _ = map.lookup(0) })
  expect (map.lookup(0).get(1) else Condition.impossible()) == wanted
}

// ---- Which values a call copies

test "a large value isn't copied for each way to meet its condition" {
  options = List.filled_by(20, n => "option_{n.zero_pad(2)}")
  pairs =
    List.filled_by(10, n => Condition.on(options[2 * n]).and(Condition.on(options[2 * n + 1])))
  has_a_pair = Condition.any_of(pairs)
  var parts = VariantMap<Text, Text>.new(options)
  manual = "x".repeat(100_000)
  expect sim.bytes_allocated(() => parts.insert("manual", manual, has_a_pair)) < 20 * manual.size
}

// This dwarfs any tree over four options, so the memory that a call takes counts its copies.
const large_size = 100_000

fn large(finish: Finish) -> Text { "x".repeat(large_size - finish.name.size) + finish.name }

fn copies_made_by<E>(call: fn() fails E) -> Int { sim.bytes_allocated(call) / large_size }

test "a call only copies the values that it's given or returns" (
  edits: List<Edit>,
  choices: Choices,
  part: Part,
) {
  var map = VariantMap<Part, Text>.new(names())
  for change in edits {
    when = change.when.condition()
    match change.effect {
      :put(key, some(finish)) => {
        value = large(finish)
        expect copies_made_by(() => map.insert(key, value, when)) <= 1
      }
      :put(key, none) => expect copies_made_by(() => map.remove(key, when)) == 0
      :replacement(from, to) => {
        (old_value, new_value) = (large(from), large(to))
        expect copies_made_by(() => { _ = map.replace(old_value, new_value, when) }) <= 2
      }
    }
  }

  on = choices.set_to(true)
  value_count = map.lookup(part).count((value, _) => value is not none)
  expect copies_made_by(() => { _ = map.choose(on, choices.set_to(false)) }) == 0
  expect copies_made_by(() => { _ = map.lookup(part) }) <= value_count
  expect copies_made_by(() => { _ = map.get(part, on) }) <= 1
  expect copies_made_by(() => { _ = map.to_map(on) }) <= map.to_map(on).size
}

test "the keys that a replacement changes share one copy of the new value" {
  var map = VariantMap<Int, Text>.new([])
  for key in 0..50 { map.insert(key, "small") }
  value = large(:glass)
  expect copies_made_by(() => { _ = map.replace("small", value) }) <= 1
  expect map.get(49) == value
}

// ---- What a key keeps of its past

// A key's memory has to follow what it holds now, whatever it once held. So after each edit it's
// measured against the same key with no history, which is what `choose` makes of it.

// This dwarfs any key over eight options, so a map's memory shows whether it has such a value.
const drawing_size = 1 << 20

type Parts = VariantMap<Int, Text>

fn memory_of(parts: Parts) -> Int { bytes.memory_size(parts) else panic("a map can be measured") }

// Fixes no option, all of them or any number between, so that edits of every size come up.
fn any_setting(edit rng: random.Rng) -> Condition {
  var fixed = 255
  for _ in 0..rng.below(4) * rng.below(4) { fixed &= ~(1 << rng.below(8)) }
  setting(eight, fixed, rng.below(256))
}

// Makes a large key, and then puts it through edits and rules, with `special` among its values.
fn after_each_change<E>(seed: u8, special: Text, look: fn(Parts) fails E) {
  var rng = random.new(seed), parts = Parts.new(eight)
  for number in 0..256 { parts.insert(0, "{number}", spelling(eight, number)) }
  for step in 0..60 {
    narrow = any_setting(edit rng)
    when = if rng.below(20) == 0 { narrow.negated() } else { narrow }
    match rng.below(8) {
      0 | 1 => parts.insert(0, special, when)
      2 | 3 => parts.insert(0, "{rng.below(256)}", when)
      4 => parts.remove(0, when)
      5 => parts.add_rule("{step}", when.negated()) catch :forbidden(_) {}
      else => { _ = parts.replace(special, "{rng.below(256)}") }
    }

    look(parts)
  }
}

test "a key keeps a value in memory only while it has that value" (seed: u8) {
  drawing = "x".repeat(drawing_size)
  after_each_change(seed, drawing, parts => {
    expect (memory_of(parts) > drawing_size) == (memory_of(parts.choose()) > drawing_size)
  })
}

// Most of the difference is the index that a large key keeps between edits.
test "a key takes at most five times the memory that it would with no history" (seed: u8) {
  after_each_change(seed, "grey", parts => {
    expect memory_of(parts) <= 5 * memory_of(parts.choose())
  })
}
