// Reduced decision trees, which give a value for every combination of options.
//
// Options are tested in the order of their names, and never where both sides would be the same. So
// there's just one tree for each meaning, and `==` on trees compares their meanings.
//
// These are only for claims, since twenty options can make a million leaves. The code keeps
// diagrams, which share a tree's branches, and proves what tree each one stands for.

// Values have to be Keys, which rules out floats: NaN isn't equal to itself, so it can't be merged.
pub type Tree<T: Key + Copy + Owned> = leaf(T) | split(Split<T>)

pub type Split<T: Key + Copy + Owned> {
  pub readonly option: Text,
  pub readonly off: Tree<T>,
  pub readonly on: Tree<T>,
}
  claim @off != @on
  claim @off.starts_after(@option) and @on.starts_after(@option)

// Says which options are on, for claims. One that isn't listed is off.
pub type Combination = SpecMap<Text, Bool>

// Returns a tree that's `on` where the option is on, and `off` elsewhere.
pub spec fn branch<T: Key + Copy + Owned>(option: Str, off: Tree<T>, on: Tree<T>) -> Tree<T> {
  require off.starts_after(option) and on.starts_after(option)

  if off == on { off } else { :split(Split { option, off, on }) }
}

// Returns a tree that has `value` wherever `mask` is `marked`, and is like this one elsewhere.
pub spec fn Tree.overwritten(self, mask: Tree<Bool>, marked: Bool, value: T) -> Tree<T> {
  claim every c: Combination {
    result.at(c) == if mask.at(c) == marked { value } else { @at(c) }
  }

  claim every option: Text {
    if @starts_after(option) and mask.starts_after(option) { result.starts_after(option) }
  }

  claim every option: Text {
    if result.mentions(option) { @mentions(option) or mask.mentions(option) }
  }

  :split(test) = mask else return if mask == :leaf(marked) { :leaf(value) } else { self }
  match self {
    :leaf(present) if present == value => self
    :split(split) if split.option < test.option => branch(
      split.option,
      split.off.overwritten(mask, marked, value),
      split.on.overwritten(mask, marked, value),
    )
    :split(split) if split.option == test.option => {
      off = split.off.overwritten(test.off, marked, value)
      branch(split.option, off, split.on.overwritten(test.on, marked, value))
    }
    else => branch(
      test.option,
      @overwritten(test.off, marked, value),
      @overwritten(test.on, marked, value),
    )
  }
}

// Returns the tree that's left when some options are fixed.
pub spec fn Tree.restricted(self, chosen: Map<Text, Bool>) -> Tree<T> {
  claim every c: Combination { result.at(c) == @at(c.union(SpecMap.of(chosen))) }
  claim every option: Text {
    if @starts_after(option) { result.starts_after(option) }
  }

  claim every option: Text {
    if result.mentions(option) { @mentions(option) and not chosen.has(option) }
  }

  :split(split) = self else return self
  match chosen.get(split.option) {
    some(true) => split.on.restricted(chosen)
    some(false) => split.off.restricted(chosen)
    none => branch(split.option, split.off.restricted(chosen), split.on.restricted(chosen))
  }
}

// The tree that's true just where this one has `value`.
pub spec fn Tree.mask_of(self, value: T) -> Tree<Bool> {
  claim every c: Combination { result.at(c) == (@at(c) == value) }
  claim every option: Text {
    if @starts_after(option) { result.starts_after(option) }
  }

  claim every option: Text {
    if result.mentions(option) { @mentions(option) }
  }

  match self {
    :leaf(present) => :leaf(present == value)
    :split(split) => branch(split.option, split.off.mask_of(value), split.on.mask_of(value))
  }
}

// Returns a tree that has `to` wherever this one has `from` and `within` is true.
pub spec fn Tree.replaced(self, from: T, to: T, within: Tree<Bool>) -> Tree<T> {
  claim every c: Combination {
    result.at(c) == if @at(c) == from and within.at(c) { to } else { @at(c) }
  }

  claim every option: Text {
    if result.mentions(option) { @mentions(option) or within.mentions(option) }
  }

  @overwritten(@mask_of(from).overwritten(within, false, false), true, to)
}

// The tree's meaning: its value in a combination.
pub spec fn Tree.at(self, c: Combination) -> T {
  match self {
    :leaf(value) => value
    :split(split) => if c.get(split.option) == true { split.on.at(c) } else { split.off.at(c) }
  }
}

pub spec fn Tree.mentions(self, option: Str) -> Bool {
  match self {
    :leaf(_) => false
    :split(split) =>
      option == split.option or split.off.mentions(option) or split.on.mentions(option)
  }
}

// Whether the tree could be a branch of a test of `option`.
pub spec fn Tree.starts_after(self, option: Str) -> Bool {
  match self {
    :leaf(_) => true
    :split(split) => option < split.option
  }
}
