// One map that stands for every combination of a set of options.

pub module

import ./condition
import ./tree { Combination, Tree }

pub type Condition = condition.Condition
pub type Term = condition.Term

// Two maps are `==` exactly when they have the same options, and the same entries in every
// combination.
pub type VariantMap<K: Key + Copy + Owned, V: Key + Copy + Owned> {
  options: Set<Text>,
  trees: Map<K, Tree<V?>>,
}
  // A key that's absent from every combination isn't stored.
  claim every _, tree in @trees { tree is not :leaf(none) }

VariantMap is Equal

pub type OptionError = unknown(Text)

OptionError is Shown {
  fn text(self) -> Text {
    match self {
      :unknown(option) => "there's no option called \"{option}\""
    }
  }
}

// Returns a map that's empty in every combination of the options.
pub fn VariantMap.new(options: [Text]) -> VariantMap<K, V> {
  claim every key: K, c: Combination { result.at(key, c) is none }

  VariantMap { options: Set.of(options), trees: Map() }
}

// Gives the key this value wherever the condition holds, in place of any that it had there.
pub fn VariantMap.insert(edit self, key: K, take value: V, when: Condition = Condition.always())
    fails OptionError {
  claim fails == not (old self).knows(when)
  claim if succeeds {
    @is_edit_of(old self, key, some(old value), when)
  } else {
    identical(self, old self)
  }

  @overwrite(key, some(value), when)
}

// Makes the key absent wherever the condition holds.
pub fn VariantMap.remove(edit self, key: K, when: Condition = Condition.always())
    fails OptionError {
  claim fails == not (old self).knows(when)
  claim if succeeds { @is_edit_of(old self, key, none, when) } else { identical(self, old self) }

  @overwrite(key, none, when)
}

fn VariantMap.overwrite(edit self, key: K, value: V?, when: Condition) fails OptionError {
  claim fails == not (old self).knows(when)
  claim if succeeds { @is_edit_of(old self, key, value, when) } else { identical(self, old self) }

  @check_known(when.options())
  tree = @tree_of(key).overwritten(when.tree, value)
  if tree is :leaf(none) { @trees.swap_remove(key) } else { @trees[key] = tree }
}

// Returns each value that the key can have, with the condition under which it does. If the key can
// be absent, then none is one of the values.
pub fn VariantMap.lookup(self, key: K) -> Map<V?, Condition> {
  claim every c: Combination { result.has(@at(key, c)) }
  claim every value, when in result {
    every c: Combination { when.at(c) == (@at(key, c) == value) }
  }

  claim every _, when in result { when != Condition.impossible() }

  condition.by_value(@tree_of(key))
}

// Returns the key's value when the listed options are on, and all others are off.
pub fn VariantMap.get(self, key: K, on: [Text] = []) -> V? fails OptionError {
  @check_known(on)
  @tree_of(key).get(Map.of(on, option => (option, true)))
}

// Returns each key that's present in at least one combination, in no particular order.
pub fn VariantMap.keys(self) -> List<K> { @trees.keys() }

fn VariantMap.tree_of(self, key: K) -> Tree<V?> { @trees.get(key) else :leaf(none) }

fn VariantMap.check_known(self, options: [Text]) fails OptionError {
  claim succeeds == options.all(option => @options.has(option))

  for option in options {
    if not @options.has(option) { fail :unknown(option) }
  }
}

// The claims above are written in terms of these definitions, which are never compiled.

// The map's meaning: a key's value in a combination.
pub spec fn VariantMap.at(self, key: K, c: Combination) -> V? {
  if @trees.get(key) is some(tree) { tree.at(c) } else { none }
}

// Whether the map has every option that the condition depends on.
pub spec fn VariantMap.knows(self, when: Condition) -> Bool {
  every option: Text {
    if when.mentions(option) { @options.has(option) }
  }
}

// Whether this map is `before`, except that `key` has `value` wherever the condition holds.
pub spec fn VariantMap.is_edit_of(
  self,
  before: VariantMap<K, V>,
  key: K,
  value: V?,
  when: Condition,
) -> Bool {
  identical(@options, before.options) and every other: K, c: Combination {
    @at(other, c) == if other == key and when.at(c) { value } else { before.at(other, c) }
  }
}
