// A map's keys, each with a tree of its values. This knows nothing of rules or declared options.

import ./diagram { Diagram }
import ./draft { Draft }
import ./lemmas { difference }
import ./tree { Combination, Tree }

pub type Entries<K: Key + Copy + Owned, V: Key + Copy + Owned> {
  // A value is Frozen so that edits and smaller maps can share it, and none stands for absence.
  pub readonly drafts: Map<K, Draft<Frozen<V>?>>,
}
  // A key that's absent from every combination isn't stored.
  claim every _, draft in @drafts { draft.tree() is not :leaf(none) }

pub fn Entries.new() -> Entries<K, V> {
  claim every key: K { result.tree_of(key) == :leaf(none) }

  Entries { drafts: Map() }
}

// Gives the key this value wherever the mask is true.
pub fn Entries.overwrite(edit self, key: K, value: Frozen<V>?, mask: Diagram<Bool>) {
  claim @tree_of(key) == (old self).tree_of(key).overwritten(mask.tree(), true, value)
  claim every other: K { other == key or @tree_of(other) == (old self).tree_of(other) }

  edit draft = @drafts.get_or_insert_by(key, () => :settled(Diagram<Frozen<V>?>.leaf(none)))
  draft.overwrite(mask, marked: true, value: value)
  if draft.is_always(none) { @drafts.swap_remove(key) }
}

// Makes every key absent wherever `within` is false.
pub fn Entries.keep_within(edit self, within: Diagram<Bool>) {
  claim every key: K {
    @tree_of(key) == (old self).tree_of(key).overwritten(within.tree(), false, none)
  }

  for _, edit draft in @drafts { draft.overwrite(within, marked: false, value: none) }
  @drafts.retain((_, draft) => not draft.is_always(none))
}

// Turns the old value into the new one wherever `within` is true. Returns the keys that changed.
pub fn Entries.replace(
  edit self,
  old_value: Frozen<V>,
  new_value: Frozen<V>,
  within: Diagram<Bool>,
) -> List<K> {
  proved require old_value != new_value
  claim every key: K { @drafts.has(key) == (old @drafts).has(key) }
  claim every key, draft in @drafts {
    draft.tree()
      == (old self).tree_of(key).replaced(some(old_value), some(new_value), within.tree())
  }

  claim every key: K {
    result.has(key) == (@tree_of(key) != (old self).tree_of(key))
  }

  claim result.all_distinct(key => key)

  var changed = List<K>()
  for key, edit draft in @drafts {
    invariant changed.all_distinct(listed => listed)
    invariant every listed in changed { not _rest.has(listed) }
    invariant every other: K {
      changed.has(other) == (tree_in(@drafts, other) != tree_in(old @drafts, other))
    }

    // The key is present somewhere, and stays present there.
    spec present = difference(draft.tree(), :leaf(none))
    if draft.replace(some(old_value), some(new_value), within) { changed.push(key) }
    prove draft.tree().at(present) is not none
  }

  changed
}

// Returns what's left of each key when some options are fixed.
pub fn Entries.restricted(self, chosen: Map<Text, Bool>) -> Entries<K, V> {
  claim every key: K { result.tree_of(key) == @tree_of(key).restricted(chosen) }
  claim every key: K, c: Combination {
    result.tree_of(key).at(c) == @tree_of(key).at(c.union(SpecMap.of(chosen)))
  }

  var left = Map<K, Draft<Frozen<V>?>>()
  for key, draft in @drafts {
    invariant every done, _ in left { @drafts.has(done) and not _rest.has(done) }
    invariant every _, kept in left { kept.tree() is not :leaf(none) }
    invariant every done, original in @drafts {
      _rest.has(done) or tree_in(left, done) == original.tree().restricted(chosen)
    }

    smaller = draft.diagram().restricted(chosen)
    if smaller.top() is not :leaf(none) { left[key] = :settled(smaller) }
  }

  Entries { drafts: left }
}

pub fn Entries.diagram(self, key: K) -> Diagram<Frozen<V>?> {
  claim result.tree() == @tree_of(key)

  @drafts.get(key)?.diagram() else Diagram<Frozen<V>?>.leaf(none)
}

// Returns the key's value in the combination where `chosen` says which options are on.
pub fn Entries.get(self, key: K, chosen: Map<Text, Bool>) -> V? {
  claim result == thawed(@tree_of(key).at(SpecMap.of(chosen)))

  thawed((try @drafts.get(key)).get(chosen))
}

// Returns the entries of the combination where `chosen` says which options are on.
pub fn Entries.to_map(self, chosen: Map<Text, Bool>) -> Map<K, V> {
  claim every key: K {
    result.get(key) == thawed(@tree_of(key).at(SpecMap.of(chosen)))
  }

  var plain = Map<K, V>()
  for key, draft in @drafts {
    invariant every done, _ in plain { @drafts.has(done) and not _rest.has(done) }
    invariant every done, original in @drafts {
      _rest.has(done) or plain.get(done) == thawed(original.tree().at(SpecMap.of(chosen)))
    }

    if draft.get(chosen) is some(stored) { plain[key] = stored.value }
  }

  plain
}

pub fn Entries.keys(self) -> List<K> {
  claim every key: K {
    result.has(key) == any c: Combination { @tree_of(key).at(c) is not none }
  }

  claim result.all_distinct(key => key)

  // A stored tree isn't the empty one, so it differs from that somewhere.
  prove every key, draft in @drafts {
    @tree_of(key).at(difference(draft.tree(), :leaf(none))) is not none
  }

  @drafts.keys()
}

pub fn Entries.have_same_trees(self, other: Entries<K, V>) -> Bool {
  claim result == every key: K { @tree_of(key) == other.tree_of(key) }

  other.drafts.all((key, _) => @drafts.has(key))
    and @drafts.all(
      (key, ours) => other.drafts.get(key) is some(theirs) and ours.has_same_tree(theirs)
    )
}

pub fn thawed<V: Copy + Owned>(stored: Frozen<V>?) -> V? {
  if stored is some(frozen) { some(frozen.value) } else { none }
}

// The tree of a key's values, for claims.
pub spec fn Entries.tree_of(self, key: K) -> Tree<Frozen<V>?> { tree_in(@drafts, key) }

spec fn tree_in<K: Key + Copy + Owned, V: Key + Copy + Owned>(
  drafts: Map<K, Draft<Frozen<V>?>>,
  key: K,
) -> Tree<Frozen<V>?> {
  if drafts.get(key) is some(draft) { draft.tree() } else { :leaf(none) }
}
