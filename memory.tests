// A key's memory has to follow what it holds now, whatever it once held. So after each edit it's
// measured against the same key with no history, which is what `choose` makes of it.

import bytes
import random
import ./test/support/samples { eight, setting, spelling }
import ./variantmap { Condition, VariantMap }

// This dwarfs any key over eight options, so a map's memory shows whether it has such a value.
const large_size = 1 << 20

type Parts = VariantMap<Int, Text>

fn memory_of(parts: Parts) -> Int { bytes.memory_size(parts) else panic("a map can be measured") }

// Fixes no option, all of them or any number between, so that edits of every size come up.
fn any_setting(edit rng: random.Rng) -> Condition {
  var fixed = 255
  for _ in 0..rng.below(4) * rng.below(4) { fixed &= ~(1 << rng.below(8)) }
  setting(eight, fixed, rng.below(256))
}

// Makes a large key, and then puts it through edits and rules, with `special` among its values.
fn after_each_change<E>(seed: u8, special: Text, look: fn(Parts) fails E) {
  var rng = random.new(seed), parts = Parts.new(eight)
  for number in 0..256 { parts.insert(0, "{number}", spelling(eight, number)) }
  for step in 0..60 {
    narrow = any_setting(edit rng)
    when = if rng.below(20) == 0 { narrow.negated() } else { narrow }
    match rng.below(8) {
      0 | 1 => parts.insert(0, special, when)
      2 | 3 => parts.insert(0, "{rng.below(256)}", when)
      4 => parts.remove(0, when)
      5 => parts.add_rule("{step}", when.negated()) catch :forbidden(_) {}
      else => { _ = parts.replace(special, "{rng.below(256)}") }
    }

    look(parts)
  }
}

test "a key keeps a value in memory only while it has that value" (seed: u8) {
  drawing = "x".repeat(large_size)
  after_each_change(seed, drawing, parts => {
    expect (memory_of(parts) > large_size) == (memory_of(parts.choose()) > large_size)
  })
}

// Most of the difference is the index that a large key keeps between edits.
test "a key takes at most five times the memory that it would with no history" (seed: u8) {
  after_each_change(seed, "grey", parts => {
    expect memory_of(parts) <= 5 * memory_of(parts.choose())
  })
}
