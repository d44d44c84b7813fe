// The package's laws, in terms of the calls that its users make. This file is only here for its
// proofs, and users can't import it.

import ./lemmas { difference, is_canonical, turning_point }
import ./tree { Combination }
import ./variantmap { Condition, VariantMap }

pub type Parts = VariantMap<Text, Int>

pub proof fn conditions_are_equal_when_they_mean_the_same(a: Condition, b: Condition) {
  claim (a == b) == every c: Combination { a.at(c) == b.at(c) }

  if every c: Combination { a.at(c) == b.at(c) } { is_canonical(a.tree, b.tree) }
}

pub proof fn conditions_never_overlap(map: Parts, key: Text, c: Combination) {
  claim if map.lookup(key) returns answer {
    every value, when in answer {
      every other, other_when in answer {
        if when.at(c) and other_when.at(c) { value == other }
      }
    }
  }
}

pub proof fn conditions_cover_every_combination(map: Parts, key: Text, c: Combination) {
  claim if map.lookup(key) returns answer {
    any _, when in answer { when.at(c) }
  }
}

pub proof fn every_listed_value_occurs(map: Parts, key: Text, value: Int?) {
  claim if map.lookup(key) returns answer and answer.has(value) {
    any c: Combination { map.at(key, c) == value }
  }

  if map.lookup(key) returns answer and answer.get(value) is some(when) {
    prove map.at(key, difference(when.tree, :leaf(false))) == value
  }
}

// If an answer names an option, then somewhere that option alone changes the key's value.
pub proof fn named_options_make_a_difference(map: Parts, key: Text, value: Int?, option: Text) {
  claim if map.lookup(key) returns answer
      and answer.get(value) is some(when)
      and when.mentions(option) {
    any c: Combination {
      map.at(key, c.with_entry(option, true)) != map.at(key, c.with_entry(option, false))
    }
  }

  if map.lookup(key) returns answer and answer.get(value) is some(when) and when.mentions(option) {
    c = turning_point(when.tree, option)
    prove when.at(c.with_entry(option, true)) != when.at(c.with_entry(option, false))
    prove map.at(key, c.with_entry(option, true)) != map.at(key, c.with_entry(option, false))
  }
}
