// Refusals in maps with very many rules, which mustn't take much more memory than the rules did.

import random
import tasks
import variantmap { Condition, OptionError, VariantMap }
import ./support/confirming { confirm }
import ./support/samples { setting, spelling, twenty }

const limits = tasks.Limits { cpu: :total(10s), memory: 60_000_000 }

type Parts = VariantMap<Int, Text>

// Returns the rules that the call's refusal names, or none if it isn't refused for them.
fn refusal_of(call: fn() fails OptionError) -> List<Text>? {
  call() catch error {
    if error is :forbidden(names) { return names }
  }

  none
}

fn build(n: Int) -> Condition { spelling(twenty, n * n * n % 1_000_003) }

fn with_builds_withdrawn() -> Parts {
  var parts = Parts.new(twenty + ["towbar", "cooling"])
  for n in 1..=3000 { parts.add_rule("r{n}", build(n).negated()) }
  parts
}

fn a_rule_that_demands_a_withdrawn_build() {
  var parts = with_builds_withdrawn()
  before = copy parts
  confirm(refusal_of(() => parts.add_rule("x", build(1))) == some(["r1", "x"]), "the refusal")
  confirm(parts == before, "the map afterward")
}

fn a_choice_that_breaks_the_last_rule() {
  var parts = with_builds_withdrawn()
  parts.add_rule("towing", Condition.on("cooling").or(Condition.off("towbar")))
  names = refusal_of(() => { _ = parts.choose(on: ["towbar"], off: ["cooling"]) })
  confirm(names == some(["towing"]), "the refusal")
}

// Each of these rules forbids one random setting of `width` options.
data Catalog { width: Size, rule_count: Size }

// Returns the map, and the setting that its middle rule forbids.
fn Catalog.drawn(self) -> (Parts, Condition) {
  var rng = random.new(@width), parts = Parts.new(twenty + ["towbar"])
  var middle = Condition.impossible()
  for n in 0..@rule_count {
    var positions = Set<Int>()
    while positions.size < @width { positions.add(rng.below(twenty.size)) }
    withdrawn = setting(twenty, positions.keys().sum(at => 1 << at), rng.below(1 << twenty.size))
    parts.add_rule("r{n}", withdrawn.negated())
    if n == @rule_count / 2 { middle = withdrawn }
  }

  parts.add_rule("no towing", Condition.off("towbar"))
  (parts, middle)
}

// Finds, to within a quarter, the memory that adding the rules takes. Each miss is logged.
fn Catalog.memory(self) -> Int {
  var memory = 500_000
  loop {
    tasks.isolated(limits: tasks.Limits { memory }, () => {
      _ = @drawn()
    }) catch tasks.StopReport { reason: :memory, .. } {
      memory += memory / 4
      continue
    }

    return memory
  }
}

// These slips conflict with the last rule, with one or more of the others, and with most of them.
fn Catalog.refuse_each_kind_of_slip(self) {
  (start, withdrawn) = @drawn()
  var parts = start
  confirm(refusal_of(() => { _ = parts.choose(on: ["towbar"]) }) is not none, "a choice")
  for slip in [Condition.on("towbar"), withdrawn, parts.allowed().negated()] {
    confirm(refusal_of(() => parts.add_rule("x", slip)) is not none, "a rule")
  }
}

fn main() {
  tasks.isolated(limits: limits, a_rule_that_demands_a_withdrawn_build)
  tasks.isolated(limits: limits, a_choice_that_breaks_the_last_rule)

  for (width, rule_count) in [(4, 60), (6, 100), (8, 150), (14, 500), (20, 1000)] {
    catalog = Catalog { width, rule_count }
    twice = tasks.Limits { memory: 2 * catalog.memory() }
    tasks.isolated(limits: twice, () => catalog.refuse_each_kind_of_slip())
  }
}
