// Why comparing two maps' trees is the same as comparing what the maps mean.

part of variantmap

proof fn same_trees_when_they_agree<K: Key + Copy + Owned, V: Key + Copy + Owned>(
  a: VariantMap<K, V>,
  b: VariantMap<K, V>,
) {
  spec agree = every key: K, c: Combination { a.at(key, c) == b.at(key, c) }
  claim agree == every key: K { a.entries.tree_of(key) == b.entries.tree_of(key) }

  if agree {
    prove every key: K { a.entries.tree_of(key) == b.entries.tree_of(key) } by {
      is_canonical(a.entries.tree_of(key), b.entries.tree_of(key))
    }
  }
}

proof fn same_rules_when_they_agree(a: Rules, b: Rules) {
  spec agree = every c: Combination { a.allowed.at(c) == b.allowed.at(c) }
  claim agree == (a.allowed == b.allowed)

  equal_when_trees_are(a.allowed.diagram, b.allowed.diagram)
  if agree { is_canonical(a.allowed.tree(), b.allowed.tree()) }
}

// A key whose tree has changed differs from what it was in some allowed combination.
proof fn changed_keys_differ<K: Key + Copy + Owned, V: Key + Copy + Owned>(
  before: VariantMap<K, V>,
  after: VariantMap<K, V>,
) {
  require identical(before.rules, after.rules)
  claim every key: K {
    if after.entries.tree_of(key) != before.entries.tree_of(key) {
      any c: Combination { after.allows(c) and after.at(key, c) != before.at(key, c) }
    }
  } by {
    c = difference(after.entries.tree_of(key), before.entries.tree_of(key))
    prove after.allows(c) and after.at(key, c) != before.at(key, c)
  }
}
