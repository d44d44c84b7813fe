// A slow, plain model for the tests, in which there are four options and no decision trees.

import variantmap { Condition, Term, VariantMap }
import ./samples { combinations_of, spelling }

pub type Option = a | b | c | d

pub type Formula =
  | yes
  | no
  | on(Option)
  | off(Option)
  | negation(Formula)
  | both(Formula, Formula)
  | either(Formula, Formula)
  | just_first(Formula, Formula)
  | all_of(List<Formula>)
  | any_of(List<Formula>)
  | exactly_one_of(List<Option>)
  | at_most_one_of(List<Option>)
  | truth_table(u16)  // This has a bit for each combination, so it can be any condition at all.

pub fn names() -> List<Text> { Option.all.map(option => Text(option.name)) }

// Each of the 16 combinations, as a list of the options that are on.
pub fn combinations() -> List<List<Text>> { combinations_of(names()) }

// Returns the options that change `answer` when they alone are switched.
pub fn options_that_matter<T: Equal>(answer: fn([Text]) -> T) -> List<Text> {
  names().filter(option => {
    combinations().any(on => answer(on) != answer(on.filter(other => other != option)))
  })
}

pub fn Formula.is_true(self, on: [Text]) -> Bool {
  match self {
    :yes => true
    :no => false
    :on(option) => on.has(option.name)
    :off(option) => not on.has(option.name)
    :negation(inner) => not inner.is_true(on)
    :both(left, right) => left.is_true(on) and right.is_true(on)
    :either(left, right) => left.is_true(on) or right.is_true(on)
    :just_first(left, right) => left.is_true(on) and not right.is_true(on)
    :all_of(parts) => parts.all(part => part.is_true(on))
    :any_of(parts) => parts.any(part => part.is_true(on))
    :exactly_one_of(options) => count_on(options, on) == 1
    :at_most_one_of(options) => count_on(options, on) <= 1
    :truth_table(bits) => has_bit(bits, on)
  }
}

// Builds the real Condition for a formula.
pub fn Formula.condition(self) -> Condition {
  match self {
    :yes => Condition.always()
    :no => Condition.impossible()
    :on(option) => Condition.on(option.name)
    :off(option) => Condition.off(option.name)
    :negation(inner) => inner.condition().negated()
    :both(left, right) => left.condition().and(right.condition())
    :either(left, right) => left.condition().or(right.condition())
    :just_first(left, right) => left.condition().unless(right.condition())
    :all_of(parts) => Condition.all_of(parts.map(part => part.condition()))
    :any_of(parts) => Condition.any_of(parts.map(part => part.condition()))
    :exactly_one_of(options) => Condition.exactly_one_of(options.map(option => Text(option.name)))
    :at_most_one_of(options) => Condition.at_most_one_of(options.map(option => Text(option.name)))
    :truth_table(bits) => {
      true_in = combinations().filter(on => has_bit(bits, on))
      Condition.any_of(true_in.map(on => spelling(names(), number_of(on))))
    }
  }
}

fn count_on(options: [Option], on: [Text]) -> Int {
  Option.all.count(option => options.has(option) and on.has(option.name))
}

// The number of a combination, which is also its bit in a truth table.
fn number_of(on: [Text]) -> Int {
  Option.all.sum(option => if on.has(option.name) { 1 << Int(option) } else { 0 })
}

fn has_bit(bits: u16, on: [Text]) -> Bool { ((Int(bits) >> number_of(on)) & 1) == 1 }

// Each way to leave out one term, or one option of a term.
pub fn abridgments(terms: [Term]) -> List<List<Term>> {
  var all = List<List<Term>>()
  for at, term in terms {
    others = terms[..at] + terms[at + 1..]
    all.push(others)

    for dropped in term.on + term.off {
      shorter = Term {
        on: term.on.filter(o => o != dropped),
        off: term.off.filter(o => o != dropped),
      }

      all.push(others + [shorter])
    }
  }

  all
}

// There are few keys and values, so that edits often meet. A `put` with no value is a removal.
pub type Part = roof | seat
pub type Finish = cloth | glass | steel
pub type Effect = put(Part, Finish?) | replacement(Finish, Finish)
pub data Edit { effect: Effect, when: Formula }

// Returns one combination's ordinary map, by replaying the edits that apply to it.
pub fn replayed(edits: [Edit], on: [Text]) -> Map<Part, Finish> {
  var plain = Map<Part, Finish>()
  for change in edits {
    if not change.when.is_true(on) { continue }
    match change.effect {
      :put(part, some(finish)) => plain[part] = finish
      :put(part, none) => plain.swap_remove(part)
      :replacement(from, to) => {
        for _, edit finish in plain {
          if finish == from { finish = to }
        }
      }
    }
  }

  plain
}

// Makes the edits in a real map.
pub fn edited(take map: VariantMap<Part, Finish>, edits: [Edit]) -> VariantMap<Part, Finish> {
  for change in edits {
    when = change.when.condition()
    match change.effect {
      :put(part, some(finish)) => map.insert(part, finish, when)
      :put(part, none) => map.remove(part, when)
      :replacement(from, to) => _ = map.replace(from, to, when)
    }
  }

  map
}

pub fn built(edits: [Edit]) -> VariantMap<Part, Finish> { edited(VariantMap.new(names()), edits) }

// Says how each of the four options is chosen. One that's none is left open.
pub data Choices { settings: [Bool?; 4] }

pub fn Choices.set_to(self, setting: Bool?) -> List<Text> {
  Option.all.filter(option => @settings[Int(option)] == setting).map(option => Text(option.name))
}

pub fn Choices.made_in(self, map: VariantMap<Part, Finish>) -> VariantMap<Part, Finish> {
  map.choose(@set_to(true), @set_to(false))
}

// Returns the combination that has these choices, and otherwise is like `on`.
pub fn Choices.applied_to(self, on: [Text]) -> List<Text> {
  @set_to(true) + @set_to(none).filter(option => on.has(option))
}

pub type RuleName = engine | paint | towing | battery | cheap | fuel

// Any call that changes a map, or narrows it.
pub type Step = change(Edit) | rule(RuleName, Formula) | choice(Option, Bool)

pub fn Step.taken_in(self, take map: VariantMap<Part, Finish>) -> VariantMap<Part, Finish> {
  match self {
    :change(change) => edited(map, [change])
    :rule(name, when) => {
      map.add_rule(name.name, when.condition())
      map
    }
    :choice(option, true) => map.choose(on: [option.name])
    :choice(option, false) => map.choose(off: [option.name])
  }
}

// The steps that a map has accepted, from which the model works out every answer.
pub data History {
  edits: List<Edit> = [],
  rules: List<(RuleName, Formula)> = [],
  choices: Choices = Choices { settings: [none; 4] },
}

pub fn History.and(self, step: Step) -> History {
  var longer = self
  match step {
    :change(change) => longer.edits.push(change)
    :rule(name, when) => longer.rules.push((name, when))
    :choice(option, is_on) => longer.choices.settings[Int(option)] = is_on
  }

  longer
}

pub fn History.broken_rules(self, on: [Text]) -> List<Text> {
  @rules.filter(((_, when)) => not when.is_true(on)).map(((name, _)) => Text(name.name))
}

// The combinations that agree with the choices, whether or not they meet the rules.
pub fn History.candidates(self) -> List<List<Text>> {
  combinations().filter(on => Set.of(on) == Set.of(@choices.applied_to(on)))
}

pub fn History.allowed(self) -> List<List<Text>> {
  @candidates().filter(on => @broken_rules(on).is_empty())
}

// Takes each step in a real map, and passes over those that it refuses.
pub fn after(steps: [Step]) -> (VariantMap<Part, Finish>, History) {
  var map = built([]), history = History {}
  for step in steps {
    map = step.taken_in(map) catch _ { continue }
    history = history.and(step)
  }

  (map, history)
}
