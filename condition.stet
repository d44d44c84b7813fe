// Conditions on named options, such as "sunroof and not towbar".

part cover, fewest, proofs/fewest, simplest, terms, walks

import ./change { overwritten }
import ./diagram { Diagram }
import ./draft { Draft }
import ./lemmas { difference, goes_by_settings, is_canonical, skips_earlier }
import ./logic { Logic, Piece }
import ./nodes { Id }
import ./reading { is_name, is_phrase, reads_as_true }
import ./tree { Combination, Tree }

// Two conditions are `==` exactly when they hold in the same combinations, however they were built.
pub type Condition { internal readonly diagram: Diagram<Bool> }

Condition is Equal

// Holds where the mask is true.
internal fn Condition.of(take mask: Diagram<Bool>) -> Condition { Condition { diagram: mask } }

// Holds in every combination.
pub fn Condition.always() -> Condition {
  claim every c: Combination { result.at(c) }

  Condition.of(Diagram.leaf(true))
}

// Holds in no combination.
pub fn Condition.impossible() -> Condition {
  claim every c: Combination { not result.at(c) }

  Condition.of(Diagram.leaf(false))
}

// Holds where the option is on.
pub fn Condition.on(option: Str) -> Condition {
  claim every c: Combination { result.at(c) == (c.get(option) == true) }

  Condition.of(Diagram.test(option, off: false, on: true))
}

// Holds where the option is off.
pub fn Condition.off(option: Str) -> Condition {
  claim every c: Combination { result.at(c) == (c.get(option) != true) }

  Condition.of(Diagram.test(option, off: true, on: false))
}

pub fn Condition.negated(self) -> Condition {
  claim every c: Combination { result.at(c) == not @at(c) }
  claim result.keeps_to(self, self)

  Condition.always().unless(self)
}

pub fn Condition.and(self, other: Condition) -> Condition {
  claim every c: Combination { result.at(c) == (@at(c) and other.at(c)) }
  claim result.keeps_to(self, other)

  if @diagram.top() is :leaf(true) { return other }
  Condition.of(overwritten(@diagram, other.diagram, marked: false, value: false))
}

pub fn Condition.or(self, other: Condition) -> Condition {
  claim every c: Combination { result.at(c) == (@at(c) or other.at(c)) }
  claim result.keeps_to(self, other)

  if @diagram.top() is :leaf(false) { return other }
  Condition.of(overwritten(@diagram, other.diagram, marked: true, value: true))
}

// Holds where this condition does and the other doesn't.
pub fn Condition.unless(self, other: Condition) -> Condition {
  claim every c: Combination { result.at(c) == (@at(c) and not other.at(c)) }
  claim result.keeps_to(self, other)

  Condition.of(overwritten(@diagram, other.diagram, marked: true, value: false))
}

// Holds where each of the conditions does, and so always if there are none.
pub fn Condition.all_of(conditions: [Condition]) -> Condition {
  claim every c: Combination {
    result.at(c) == every part in conditions { part.at(c) }
  }

  var all: Draft<Bool> = :settled(Diagram.leaf(true))
  for at, part in conditions {
    invariant every c: Combination {
      all.tree().at(c) == every done in conditions[..at] { done.at(c) }
    }

    all.overwrite(part.diagram, marked: false, value: false)
  }

  Condition.of(all.diagram())
}

// Holds where at least one of the conditions does, and so nowhere if there are none.
pub fn Condition.any_of(conditions: [Condition]) -> Condition {
  claim every c: Combination {
    result.at(c) == any part in conditions { part.at(c) }
  }

  var either: Draft<Bool> = :settled(Diagram.leaf(false))
  for at, part in conditions {
    invariant every c: Combination {
      either.tree().at(c) == any done in conditions[..at] { done.at(c) }
    }

    either.overwrite(part.diagram, marked: true, value: true)
  }

  Condition.of(either.diagram())
}

// Holds where no two of the options are on. A name that's repeated counts once.
pub fn Condition.at_most_one_of(options: [Text]) -> Condition {
  claim every c: Combination { result.at(c) == has_at_most_one(c, options) }

  var one_or_more = Condition.impossible(), two_or_more = Condition.impossible()
  for at, option in options {
    invariant every c: Combination { one_or_more.at(c) == has_any(c, options[..at]) }
    invariant every c: Combination { two_or_more.at(c) != has_at_most_one(c, options[..at]) }

    if options[..at].has(option) { continue }
    two_or_more = two_or_more.or(one_or_more.and(Condition.on(option)))
    one_or_more = one_or_more.or(Condition.on(option))
  }

  two_or_more.negated()
}

// Holds where one of the options is on, and the rest are off. A name that's repeated counts once.
pub fn Condition.exactly_one_of(options: [Text]) -> Condition {
  claim every c: Combination {
    result.at(c) == (has_any(c, options) and has_at_most_one(c, options))
  }

  Condition.any_of(options.map(option => Condition.on(option)))
    .and(Condition.at_most_one_of(options))
}

// Returns the condition that's left when some options are fixed.
internal fn Condition.restricted(self, chosen: Map<Text, Bool>) -> Condition {
  claim every c: Combination { result.at(c) == @at(c.union(SpecMap.of(chosen))) }
  claim every option: Text {
    if result.mentions(option) { @mentions(option) and not chosen.has(option) }
  }

  Condition.of(@diagram.restricted(chosen))
}

internal fn Condition.is_possible(self) -> Bool {
  claim result == any c: Combination { @at(c) }
  claim result == (@tree() != :leaf(false))

  prove if @tree() != :leaf(false) { @at(difference(@tree(), :leaf(false))) }
  @diagram.top() is not :leaf(false)
}

// Whether the condition holds when the listed options are on, and all others are off.
pub fn Condition.holds(self, on: [Text]) -> Bool {
  claim every c: Combination {
    if has_just(c, on) { result == @at(c) }
  }

  settings = Map.of(on, option => (option, true))
  prove every c: Combination {
    if has_just(c, on) { @at(c) == @at(SpecMap.of(settings)) }
  } by {
    goes_by_settings(@tree(), c, SpecMap.of(settings))
  }

  @diagram.get(settings)
}

// Returns the options that make a difference to the condition, sorted by name.
pub fn Condition.options(self) -> List<Text> {
  claim every option: Text { result.has(option) == @mentions(option) }
  claim every i in 1..result.size { result[i - 1] < result[i] }

  @diagram.options().keys().sorted()
}

internal spec fn Condition.tree(self) -> Tree<Bool> { @diagram.tree() }

// Whether the condition holds in a combination, for claims.
pub spec fn Condition.at(self, c: Combination) -> Bool { @tree().at(c) }

pub spec fn Condition.mentions(self, option: Str) -> Bool { @tree().mentions(option) }

// Whether the condition depends only on options that `a` or `b` does.
pub spec fn Condition.keeps_to(self, a: Condition, b: Condition) -> Bool {
  every option: Text {
    if @mentions(option) { a.mentions(option) or b.mentions(option) }
  }
}

// Whether the listed options are the ones that are on in the combination.
pub spec fn has_just(c: Combination, on: [Text]) -> Bool {
  every option: Text { (c.get(option) == true) == on.has(option) }
}

pub spec fn has_any(c: Combination, options: [Text]) -> Bool {
  any option in options { c.get(option) == true }
}

pub spec fn has_at_most_one(c: Combination, options: [Text]) -> Bool {
  every a in options {
    every b in options {
      if c.get(a) == true and c.get(b) == true { a == b }
    }
  }
}
