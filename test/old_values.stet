// Keys that held much more than they end up with. Each case has to take under 10 seconds, and
// those with large texts under 100 MB.

import tasks
import variantmap { Condition, VariantMap }
import ./support/confirming { confirm }
import ./support/samples { spelling, twenty }

const key_count = 200
const limits = tasks.Limits { cpu: :total(10s), memory: 100_000_000 }

type Parts = VariantMap<Int, Text>

fn new_parts() -> Parts { Parts.new(twenty + ["towbar", "cooling"]) }

fn drawing(key: Int, colour: Str) -> Text { "{key.zero_pad(6)} {colour}".repeat(10_000) }

// Gives each key in turn a text of 100 KB under each colour, and then its last edits.
fn redrawn<E>(take parts: Parts, finish: fn(edit Parts, Int) fails E) -> Parts {
  for key in 0..key_count {
    for colour in twenty {
      parts.insert(key, drawing(key, colour), Condition.on(colour))
    }

    finish(edit parts, key)
  }

  parts
}

fn reads_as(parts: Parts, key: Int, entries: [(Text?, Text)]) -> Bool {
  answer = parts.lookup(key)
  answer.size == entries.size
    and entries.all(((value, formula)) => answer.get(value) is some(when) and "{when}" == formula)
}

fn is_just_grey(parts: Parts, key: Int) -> Bool { reads_as(parts, key, [("grey", "always")]) }

fn grey_with_one_colour_of_twenty() {
  var start = new_parts(), earlier = new_parts()
  start.add_rule("paint", Condition.exactly_one_of(twenty))
  parts = redrawn(start, (edit map, key) => {
    if key == 0 { earlier = map }
    map.insert(key, "grey")
  })

  for key in 0..key_count { confirm(is_just_grey(parts, key), "grey") }
  drawings: List<(Text?, Text)> = twenty.map(colour => (some(drawing(0, colour)), colour))
  confirm(reads_as(earlier, 0, drawings), "the copy's drawings")
}

fn grey_with_a_rule_that_no_edit_names() {
  var start = new_parts()
  start.add_rule("towing", Condition.on("cooling").or(Condition.off("towbar")))
  parts = redrawn(start, (edit map, key) => map.insert(key, "grey"))
  for key in 0..key_count { confirm(is_just_grey(parts, key), "grey") }
}

fn two_short_values() {
  parts = redrawn(new_parts(), (edit map, key) => {
    map.insert(key, "black", Condition.on("o01"))
    map.insert(key, "grey", Condition.off("o01"))
  })

  for key in 0..key_count {
    confirm(reads_as(parts, key, [("black", "o01"), ("grey", "not o01")]), "black and grey")
  }
}

fn removed_in_all_but_one_colour() {
  parts = redrawn(new_parts(), (edit map, key) => map.remove(key, Condition.off("o20")))
  for key in 0..key_count {
    entries: List<(Text?, Text)> = [(drawing(key, "o20"), "o20"), (none, "not o20")]
    confirm(reads_as(parts, key, entries), "the last drawing")
  }
}

// Here the old drawings are few beside the key's branches and values, but outweigh them all.
fn one_drawing_revised_in_a_large_key() {
  var parts = new_parts()
  for number in 0..1 << 14 { parts.insert(0, "{number}", spelling(twenty[..14], number)) }
  for revision in 0..2000 {
    parts.insert(0, drawing(revision, "o01").repeat(10), spelling(twenty[..14], 1))
  }

  confirm(parts.get(0, ["o01"]) == drawing(1999, "o01").repeat(10), "the last revision")
}

fn replacements_in_a_key_that_was_large() {
  var parts = new_parts()
  parts.add_rule("needs", Condition.on("o20").or(Condition.off("o19")))
  for number in 0..1 << 16 { parts.insert(0, "{number}", spelling(twenty[..16], number)) }
  parts.insert(0, "grey")

  tasks.isolated(limits: tasks.Limits { cpu: :total(500ms) }, () => {
    var later = copy parts
    for n in 0..1000 {
      confirm(later.replace("unused {n}", "black").is_empty(), "an unused part")
    }

    confirm(is_just_grey(later, 0), "grey")
  })
}

fn main() {
  tasks.isolated(limits: limits, grey_with_one_colour_of_twenty)
  tasks.isolated(limits: limits, grey_with_a_rule_that_no_edit_names)
  tasks.isolated(limits: limits, two_short_values)
  tasks.isolated(limits: limits, removed_in_all_but_one_colour)
  tasks.isolated(limits: limits, one_drawing_revised_in_a_large_key)
  tasks.isolated(limits: tasks.Limits { cpu: :total(10s) }, replacements_in_a_key_that_was_large)
}
