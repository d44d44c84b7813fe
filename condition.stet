// Conditions on named options, such as "sunroof and not towbar".

part terms

import ./lemmas { goes_by_settings, is_canonical, sides_are_settings }
import ./reading { is_name, is_phrase, reads_as_true }
import ./tree { Combination, Tree, branch }

// Two conditions are `==` exactly when they hold in the same combinations, however they were built.
pub type Condition { internal readonly tree: Tree<Bool> }

Condition is Equal

// Holds in every combination.
pub fn Condition.always() -> Condition {
  claim every c: Combination { result.at(c) }

  Condition { tree: :leaf(true) }
}

// Holds in no combination.
pub fn Condition.impossible() -> Condition {
  claim every c: Combination { not result.at(c) }

  Condition { tree: :leaf(false) }
}

// Holds where the option is on.
pub fn Condition.on(option: Str) -> Condition {
  claim every c: Combination { result.at(c) == (c.get(option) == true) }

  Condition { tree: branch(option, :leaf(false), :leaf(true)) }
}

// Holds where the option is off.
pub fn Condition.off(option: Str) -> Condition {
  claim every c: Combination { result.at(c) == (c.get(option) != true) }

  Condition { tree: branch(option, :leaf(true), :leaf(false)) }
}

pub fn Condition.negated(self) -> Condition {
  claim every c: Combination { result.at(c) == not @at(c) }
  claim result.keeps_to(self, self)

  Condition.always().unless(self)
}

pub fn Condition.and(self, other: Condition) -> Condition {
  claim every c: Combination { result.at(c) == (@at(c) and other.at(c)) }
  claim result.keeps_to(self, other)

  @unless(other.negated())
}

pub fn Condition.or(self, other: Condition) -> Condition {
  claim every c: Combination { result.at(c) == (@at(c) or other.at(c)) }
  claim result.keeps_to(self, other)

  Condition { tree: @tree.overwritten(other.tree, true, true) }
}

// Holds where this condition does and the other doesn't.
pub fn Condition.unless(self, other: Condition) -> Condition {
  claim every c: Combination { result.at(c) == (@at(c) and not other.at(c)) }
  claim result.keeps_to(self, other)

  Condition { tree: @tree.overwritten(other.tree, true, false) }
}

// Holds where each of the conditions does, and so always if there are none.
pub fn Condition.all_of(conditions: [Condition]) -> Condition {
  claim every c: Combination {
    result.at(c) == every part in conditions { part.at(c) }
  }

  var all = Condition.always()
  for part in conditions { all = all.and(part) }

  all
}

// Holds where at least one of the conditions does, and so nowhere if there are none.
pub fn Condition.any_of(conditions: [Condition]) -> Condition {
  claim every c: Combination {
    result.at(c) == any part in conditions { part.at(c) }
  }

  var either = Condition.impossible()
  for part in conditions { either = either.or(part) }

  either
}

// Whether the condition holds when the listed options are on, and all others are off.
pub fn Condition.holds(self, on: [Text]) -> Bool {
  claim every c: Combination {
    if has_just(c, on) { result == @at(c) }
  }

  settings = Map.of(on, option => (option, true))
  prove every c: Combination {
    if has_just(c, on) { @at(c) == @at(SpecMap.of(settings)) }
  } by {
    goes_by_settings(@tree, c, SpecMap.of(settings))
  }

  @tree.get(settings)
}

// Returns the options that make a difference to the condition, sorted by name.
pub fn Condition.options(self) -> List<Text> {
  claim every option: Text { result.has(option) == @mentions(option) }
  claim every i in 1..result.size { result[i - 1] < result[i] }

  var options = Set<Text>()
  @tree.add_options_to(edit options)
  options.keys().sorted()
}

// Returns each of a tree's values, with the condition under which the tree has it.
pub fn by_value<T: Key + Copy + Owned>(tree: Tree<T>) -> Map<T, Condition> {
  claim every c: Combination { result.has(tree.at(c)) }
  claim every value, when in result {
    every c: Combination { when.at(c) == (tree.at(c) == value) }
  }

  claim every _, when in result { when.tree is not :leaf(false) }
  claim every _, when in result {
    every option: Text {
      if tree.starts_after(option) { when.tree.starts_after(option) }
    }
  }

  claim every _, when in result {
    every option: Text {
      if when.mentions(option) { tree.mentions(option) }
    }
  }

  var answer = Map<T, Condition>()
  match tree {
    :leaf(value) => answer[value] = Condition.always()
    :split(split) => {
      on = by_value(split.on)
      off = by_value(split.off)
      for value, when in on {
        invariant every seen, _ in on { _rest.has(seen) or answer.has(seen) }

        when_off: Tree<Bool> = off.get(value)?.tree else :leaf(false)
        answer[value] = Condition { tree: branch(split.option, when_off, when.tree) }
      }

      for value, when in off {
        invariant every seen, _ in on { answer.has(seen) }
        invariant every seen, _ in off { _rest.has(seen) or answer.has(seen) }

        if on.has(value) { continue }
        answer[value] = Condition { tree: branch(split.option, when.tree, :leaf(false)) }
      }
    }
  }

  answer
}

// Whether the condition holds in a combination, for claims.
pub spec fn Condition.at(self, c: Combination) -> Bool { @tree.at(c) }

pub spec fn Condition.mentions(self, option: Str) -> Bool { @tree.mentions(option) }

// Whether the condition depends only on options that `a` or `b` does.
pub spec fn Condition.keeps_to(self, a: Condition, b: Condition) -> Bool {
  every option: Text {
    if @mentions(option) { a.mentions(option) or b.mentions(option) }
  }
}

// Whether the listed options are the ones that are on in the combination.
pub spec fn has_just(c: Combination, on: [Text]) -> Bool {
  every option: Text { (c.get(option) == true) == on.has(option) }
}
