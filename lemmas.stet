// Why a reduced tree is the only one with its meaning. Nothing here is compiled.

import ./tree { Combination, Tree }

// Setting an option that comes before all of a tree's tests doesn't change its value.
proof fn ignores_earlier<T: Key + Copy + Owned>(
  tree: Tree<T>,
  option: Text,
  is_on: Bool,
  c: Combination,
) {
  require tree.starts_after(option)
  claim tree.at(c.with_entry(option, is_on)) == tree.at(c)

  if tree is :split(split) {
    ignores_earlier(split.off, option, is_on, c)
    ignores_earlier(split.on, option, is_on, c)
  }
}

// An option that comes before a tree's first test isn't tested further down.
pub proof fn skips_earlier(tree: Tree<Bool>, option: Text) {
  require tree.starts_after(option)
  claim not tree.mentions(option)
}

// A tree's value depends only on the settings of the options that it tests.
pub proof fn goes_by_settings<T: Key + Copy + Owned>(
  tree: Tree<T>,
  c: Combination,
  d: Combination,
) {
  require every option: Text {
    if tree.mentions(option) { (c.get(option) == true) == (d.get(option) == true) }
  }

  claim tree.at(c) == tree.at(d)

  if tree is :split(split) {
    goes_by_settings(split.off, c, d)
    goes_by_settings(split.on, c, d)
  }
}

// Making some choices again, after a set that includes them, doesn't change a tree's value.
pub proof fn ignores_repeats<T: Key + Copy + Owned>(
  tree: Tree<T>,
  c: Combination,
  few: Map<Text, Bool>,
  all: Map<Text, Bool>,
) {
  require every option, is_on in few { all.get(option) == is_on }
  claim tree.at(c.union(SpecMap.of(all)).union(SpecMap.of(few)))
    == tree.at(c.union(SpecMap.of(all)))

  // The two combinations give each option the same setting.
  goes_by_settings(tree, c.union(SpecMap.of(all)).union(SpecMap.of(few)), c.union(SpecMap.of(all)))
}

// Fixing options that a tree doesn't test leaves it as it is.
pub proof fn ignores_other_choices<T: Key + Copy + Owned>(tree: Tree<T>, chosen: Map<Text, Bool>) {
  require every option: Text {
    if tree.mentions(option) { not chosen.has(option) }
  }

  claim tree.restricted(chosen) == tree

  if tree is :split(split) {
    ignores_other_choices(split.off, chosen)
    ignores_other_choices(split.on, chosen)
  }
}

spec fn node_count<T: Key + Copy + Owned>(tree: Tree<T>) -> Int {
  claim result >= 1

  match tree {
    :leaf(_) => 1
    :split(split) => 1 + node_count(split.off) + node_count(split.on)
  }
}

// The tree that's left when `option` is set, if no test comes before it.
spec fn side<T: Key + Copy + Owned>(tree: Tree<T>, option: Text, is_on: Bool) -> Tree<T> {
  match tree {
    :split(split) if split.option == option => if is_on { split.on } else { split.off }
    else => tree
  }
}

// Going to one side is the same as setting the option that way.
pub proof fn sides_are_settings(tree: Tree<Bool>, option: Text) {
  require if tree is :split(split) { option <= split.option }
  claim every is_on: Bool { not side(tree, option, is_on).mentions(option) } by {
    skips_earlier(side(tree, option, is_on), option)
  }

  claim every is_on: Bool, c: Combination {
    side(tree, option, is_on).at(c) == tree.at(c.with_entry(option, is_on))
  } by {
    ignores_earlier(side(tree, option, is_on), option, is_on, c)
  }
}

// A combination in which two different trees have different values. It follows the earliest test
// in either of them to a side where they still differ.
pub spec fn difference<T: Key + Copy + Owned>(a: Tree<T>, b: Tree<T>) -> Combination {
  require a != b
  decreases node_count(a) + node_count(b)
  claim a.at(result) != b.at(result)

  if a is :leaf(_) and b is :leaf(_) { return SpecMap<Text, Bool>() }
  option = match (a, b) {
    (:split(x), :split(y)) => if x.option < y.option { x.option } else { y.option }
    (:split(x), _) => x.option
    (_, :split(y)) => y.option
    else => ""
  }

  is_on = side(a, option, true) != side(b, option, true)
  rest = difference(side(a, option, is_on), side(b, option, is_on))
  proof ignores_earlier(side(a, option, is_on), option, is_on, rest)
  proof ignores_earlier(side(b, option, is_on), option, is_on, rest)
  rest.with_entry(option, is_on)
}

// Trees that agree in every combination are the same tree.
pub proof fn is_canonical<T: Key + Copy + Owned>(a: Tree<T>, b: Tree<T>) {
  require every c: Combination { a.at(c) == b.at(c) }
  claim a == b

  if a != b { prove a.at(difference(a, b)) != b.at(difference(a, b)) }
}

// A combination in which switching `option`, and nothing else, changes the tree's value.
pub spec fn turning_point<T: Key + Copy + Owned>(tree: Tree<T>, option: Text) -> Combination {
  require tree.mentions(option)
  claim tree.at(result.with_entry(option, true)) != tree.at(result.with_entry(option, false))

  :split(split) = tree else return SpecMap<Text, Bool>()
  if split.option == option {
    c = difference(split.on, split.off)
    proof ignores_earlier(split.on, option, true, c)
    proof ignores_earlier(split.off, option, false, c)
    return c
  }

  is_on = split.on.mentions(option)
  below = side(tree, split.option, is_on)
  c = turning_point(below, option)
  proof ignores_order(below, c, split.option, is_on, option, true)
  proof ignores_order(below, c, split.option, is_on, option, false)
  c.with_entry(split.option, is_on)
}

// A tree tests an option exactly when switching it can change the tree's value.
pub proof fn tests_just_what_matters(tree: Tree<Bool>, option: Text) {
  claim tree.mentions(option) == any c: Combination {
    tree.at(c.with_entry(option, true)) != tree.at(c.with_entry(option, false))
  }

  if tree.mentions(option) {
    c = turning_point(tree, option)
    prove tree.at(c.with_entry(option, true)) != tree.at(c.with_entry(option, false))
  } else {
    prove every c: Combination {
      tree.at(c.with_entry(option, true)) == tree.at(c.with_entry(option, false))
    } by {
      goes_by_settings(tree, c.with_entry(option, true), c.with_entry(option, false))
    }
  }
}

// Like ignores_earlier, when another option is set afterward.
proof fn ignores_order<T: Key + Copy + Owned>(
  tree: Tree<T>,
  c: Combination,
  earlier: Text,
  earlier_is_on: Bool,
  option: Text,
  is_on: Bool,
) {
  require tree.starts_after(earlier), earlier != option
  claim tree.at(c.with_entry(earlier, earlier_is_on).with_entry(option, is_on))
    == tree.at(c.with_entry(option, is_on))

  if tree is :split(split) {
    ignores_order(split.off, c, earlier, earlier_is_on, option, is_on)
    ignores_order(split.on, c, earlier, earlier_is_on, option, is_on)
  }
}
