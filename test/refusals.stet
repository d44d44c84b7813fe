// Refusals in maps with very many rules. Each case has to take under 10 seconds and 60 MB.

import tasks
import variantmap { Condition, OptionError, VariantMap }

const limits = tasks.Limits { cpu: :total(10s), memory: 60_000_000 }
const options: List<Text> = List.filled_by(20, n => "o{(n + 1).zero_pad(2)}")

type Parts = VariantMap<Int, Text>

data Mismatch { what: Text }

fn confirm(is_right: Bool, what: Str) {
  if not is_right { fail Mismatch { what } }
}

// Returns the rules that the call's refusal names, or none if it isn't refused for them.
fn refusal_of(call: fn() fails OptionError) -> List<Text>? {
  call() catch error {
    if error is :forbidden(names) { return names }
  }

  none
}

// Holds where the options in `fixed` are set as they are in `bits`.
fn setting(fixed: Int, bits: Int) -> Condition {
  var parts = List<Condition>()
  for at, option in options {
    if ((fixed >> at) & 1) == 0 { continue }
    parts.push(if ((bits >> at) & 1) == 1 { Condition.on(option) } else { Condition.off(option) })
  }

  Condition.all_of(parts)
}

fn build(n: Int) -> Condition { setting((1 << 20) - 1, n * n * n % 1_000_003) }

fn with_builds_withdrawn() -> Parts {
  var parts = Parts.new(options + ["towbar", "cooling"])
  for n in 1..=3000 { parts.add_rule("r{n}", build(n).negated()) }
  parts
}

fn a_rule_that_demands_a_withdrawn_build() {
  var parts = with_builds_withdrawn()
  before = copy parts
  confirm(refusal_of(() => parts.add_rule("x", build(1))) == some(["r1", "x"]), "the refusal")
  confirm(parts == before, "the map afterward")
}

fn a_choice_that_breaks_the_last_rule() {
  var parts = with_builds_withdrawn()
  parts.add_rule("towing", Condition.on("cooling").or(Condition.off("towbar")))
  names = refusal_of(() => { _ = parts.choose(on: ["towbar"], off: ["cooling"]) })
  confirm(names == some(["towing"]), "the refusal")
}

fn main() {
  tasks.isolated(limits: limits, a_rule_that_demands_a_withdrawn_build)
  tasks.isolated(limits: limits, a_choice_that_breaks_the_last_rule)
}
