// What a map means. The claims in variantmap.stet are written in terms of these definitions, which
// are never compiled.

part of variantmap

// The map's meaning: a key's value in a combination.
pub spec fn VariantMap.at(self, key: K, c: Combination) -> V? {
  thawed(@entries.tree_of(key).at(c))
}

// Whether a combination, with the map's choices in it, meets all of the map's rules.
pub spec fn VariantMap.allows(self, c: Combination) -> Bool { @rules.allowed.at(c) }

// Whether the option is open, but is set this way in every allowed combination.
pub spec fn VariantMap.forces(self, option: Text, is_on: Bool) -> Bool {
  @options.names.has(option) and not @options.chosen.has(option) and every c: Combination {
    if @allows(c) { (c.get(option) == true) == is_on }
  }
}

// The combination with each option that this map has fixed set as it was chosen.
pub spec fn VariantMap.with_choices(self, c: Combination) -> Combination {
  c.union(SpecMap.of(@options.chosen))
}

// The combination that has the map's choices and these options on, and all other options off.
spec fn VariantMap.combination(self, on: [Text]) -> Combination fails OptionError {
  SpecMap.of(@options.choose(on, []).chosen)
}

// Whether `to_map` and `get` answer for this list of options.
spec fn VariantMap.accepts(self, on: [Text]) -> Bool fails OptionError {
  @options.can_choose(on, []) and @allows(@combination(on))
}

// Whether the error names an option that's at fault in the list, or else the first broken rule.
spec fn VariantMap.is_fault_of_combination(self, error: OptionError, on: [Text]) -> Bool
    fails OptionError {
  if @options.can_choose(on, []) {
    @rules.names_first_broken(error, @combination(on))
  } else {
    @options.is_fault_of_choice(error, on, [])
  }
}

// Whether this map is `before`, except that `key` has `value` in each allowed combination where the
// condition holds.
pub spec fn VariantMap.is_edit_of(
  self,
  before: VariantMap<K, V>,
  key: K,
  value: V?,
  when: Condition,
) -> Bool {
  identical(@options, before.options)
    and identical(@rules, before.rules)
    and every other: K, c: Combination {
      @at(other, c)
        == if other == key and @allows(c) and when.at(@with_choices(c)) {
          value
        } else {
          before.at(other, c)
        }
    }
}

// Whether this map is `before`, except that the old value has become the new one wherever the
// condition holds.
pub spec fn VariantMap.is_replacement_in(
  self,
  before: VariantMap<K, V>,
  old_value: V,
  new_value: V,
  when: Condition,
) -> Bool {
  identical(@options, before.options)
    and identical(@rules, before.rules)
    and every key: K, c: Combination {
      @at(key, c)
        == if before.at(key, c) == some(old_value) and when.at(@with_choices(c)) {
          some(new_value)
        } else {
          before.at(key, c)
        }
    }
}

// Whether this map is `before`, except that it only allows the combinations that meet the
// condition.
pub spec fn VariantMap.is_narrowing_of(self, before: VariantMap<K, V>, when: Condition) -> Bool {
  identical(@options, before.options)
    and (every c: Combination {
      @allows(c) == (before.allows(c) and when.at(@with_choices(c)))
    })
    and every key: K, c: Combination {
      @at(key, c) == if @allows(c) { before.at(key, c) } else { none }
    }
}
