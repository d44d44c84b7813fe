// Maps with rules, after generated steps that the model takes too.

import ./support/model {
  Edit, Finish, History, Part, Step, abridgments, after, built, combinations, replayed,
}
import variantmap { Condition, VariantMap }
import ./support/samples { is_met }

test "a map gives the parts of each allowed combination, and refuses the others" (
  steps: List<Step>,
) {
  (map, history) = after(steps)
  for on in history.candidates() {
    if history.broken_rules(on).first() is some(first) {
      expect map.to_map(on) fails :forbidden(names) and names == [first]
      expect map.get(:roof, on) fails :forbidden(names) and names == [first]
    } else {
      expect map.to_map(on) == replayed(history.edits, on)
      expect map.get(:roof, on) == replayed(history.edits, on).get(:roof)
    }
  }
}

test "a map's allowed combinations are a condition on its open options" (steps: List<Step>) {
  (map, history) = after(steps)
  expect history.candidates().filter(on => map.allowed().holds(on)) == history.allowed()
  expect map.allowed().options().all(option => map.open_options().has(option))
}

test "an open option is forced just if each allowed combination sets it alike" (steps: List<Step>) {
  (map, history) = after(steps)
  (open, allowed) = (history.choices.set_to(none), history.allowed())
  expect map.open_options() == open
  expect map.forced_on() == open.filter(option => allowed.all(on => on.has(option)))
  expect map.forced_off() == open.filter(option => not allowed.any(on => on.has(option)))
}

test "keys and lookups give just what's in the allowed combinations" (steps: List<Step>) {
  (map, history) = after(steps)
  for part in Part.all {
    answer = map.lookup(part)
    values = history.allowed().map(on => replayed(history.edits, on).get(part))
    expect Set.of(answer.keys()) == Set.of(values)
    expect map.keys().has(part) == values.any(value => value is not none)
    for at, on in history.allowed() {
      expect answer.filter((_, when) => when.holds(on)).keys() == [values[at]]
    }
  }
}

test "an answer has no term, and no option in a term, that the allowed combinations can spare" (
  rule: u16,
  fitted: u16,
) {
  (map, history) = with_one_rule(rule, fitted)
  for _, when in map.lookup(:roof) {
    for fewer in abridgments(when.terms()) {
      expect history.allowed().any(on => fewer.any(term => is_met(term, on)) != when.holds(on))
    }
  }
}

// Whether any two allowed combinations that set these options alike also agree on the condition.
fn History.can_tell(self, when: Condition, options: [Text]) -> Bool {
  (meeting, others) =
    (@allowed().filter(on => when.holds(on)), @allowed().filter(on => not when.holds(on)))
  meeting.all(a => others.all(b => options.any(option => a.has(option) != b.has(option))))
}

test "an answer names as few options as any that picks out the same allowed combinations" (
  rule: u16,
  fitted: u16,
) {
  (map, history) = with_one_rule(rule, fitted)
  for _, when in map.lookup(:roof) {
    for options in combinations() {
      if options.size < when.options().size { expect not history.can_tell(when, options) }
    }
  }
}

test "if one option would do, one that's on wins, and then the first by name" (
  rules: [u16; 2],
  fitted: u16,
) {
  // Few combinations are allowed, so that there are many ties.
  (map, history) = with_one_rule(rules[0] & rules[1], fitted)
  tests =
    model.names().map(name => Condition.on(name)) + model.names().map(name => Condition.off(name))
  for _, when in map.lookup(:roof) {
    best = ([Condition.always()] + tests).first_where(test => {
      history.allowed().all(on => test.holds(on) == when.holds(on))
    })

    if best is some(test) { expect when == test }
  }
}

// Any allowed combinations at all, and a roof that's fitted in any of them.
fn with_one_rule(rule: u16, fitted: u16) -> (VariantMap<Part, Finish>, History) {
  after([
    :rule(:engine, :truth_table(rule)),
    :change(Edit { effect: :put(:roof, :glass), when: :truth_table(fitted) }),
  ])
}

// Whether some combination agrees with the choices, and meets the rules with these names.
fn History.can_meet(self, names: [Text]) -> Bool {
  @candidates().any(on => not @broken_rules(on).any(name => names.has(name)))
}

test "a step is refused just when it has to be, and says why" (steps: List<Step>) {
  var map = built([]), history = History {}
  for step in steps {
    next = history.and(step)
    if step is :rule(name, _) and history.rules.any(((other, _)) => other == name) {
      expect step.taken_in(map) fails :name_taken(taken) and taken == name.name
    } else if step is :choice(option, is_on)
        and history.choices.set_to(not is_on).has(option.name) {
      expect step.taken_in(map) fails :contradicted(_)
    } else if next.allowed().is_empty() {
      in_order = next.rules.map(((name, _)) => Text(name.name))
      expect step.taken_in(map) fails :forbidden(names)
        and names == in_order.filter(name => names.has(name))
        and not next.can_meet(names)
        and names.all(spare => next.can_meet(names.filter(name => name != spare)))
    } else {
      map = step.taken_in(map)
      history = next
    }
  }
}

test "rules, choices and edits can come in any order" (steps: List<Step>) {
  (map, history) = after(steps)
  edits: List<Step> = history.edits.map(change => :change(change))
  rules: List<Step> = history.rules.reversed().map(((name, when)) => :rule(name, when))
  var choices = List<Step>()
  for option in model.Option.all {
    if history.choices.settings[Int(option)] is some(is_on) { choices.push(:choice(option, is_on)) }
  }

  for order in [
    edits + rules + choices,
    edits + choices + rules,
    rules + edits + choices,
    rules + choices + edits,
    choices + edits + rules,
    choices + rules + edits,
  ] {
    other = after(order).0
    expect other == map
    for part in Part.all { expect other.lookup(part) == map.lookup(part) }
  }
}

test "maps are equal just when their choices, allowed combinations and entries there are" (
  steps: List<Step>,
  extra: Step,
) {
  ((a, ours), (b, theirs)) = (after(steps), after([extra] + steps))
  means_the_same = ours.choices == theirs.choices
    and ours.allowed() == theirs.allowed()
    and ours.allowed().all(on => replayed(ours.edits, on) == replayed(theirs.edits, on))
  expect (a == b) == means_the_same
}
