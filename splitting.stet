// Splits a diagram into a mask for each of its values.

part of diagram

// Returns a mask that's true just where one of the listed trees has this value. It takes one step
// for each node, where `by_value` takes one for each value below each node.
pub fn mask_in<T: Key + Copy + Owned>(source: Nodes<T>, root: Id, value: T) -> Diagram<Bool> {
  proved require root < source.list.size
  claim result.tree() == source.trees()[root].mask_of(value)

  var masks = Table.of(Nodes<Bool>.with_room_for(0)), made = List<Id>()
  made.reserve(source.list.size)
  for id, node in source.list {
    invariant made.size == id
    invariant every done, mask in made { masks.has(mask, source.trees()[done].mask_of(value)) }

    made.push(match node {
      :leaf(present) => masks.leaf(present == value)
      :fork(fork) => masks.branch(fork.option, made[fork.off], made[fork.on])
    })
  }

  Diagram.of(masks.nodes, made[root])
}

// Returns each of the diagram's values, with a mask that's true just where it has that value.
pub fn Diagram.by_value(self) -> Map<T, Diagram<Bool>> {
  claim every value: T {
    result.has(value) == (@tree().mask_of(value) != :leaf(false))
  }

  claim every value, mask in result { mask.tree() == @tree().mask_of(value) }

  // A fork comes after its branches, so `answers` already has their masks.
  var masks = Table.of(Nodes<Bool>.with_room_for(@nodes.list.size)), answers = List<Map<T, Id>>()
  for id, node in @nodes.list {
    invariant answers.size == id
    invariant every done in 0..id {
      has_masks(answers[done], masks.trees(), @nodes.trees()[done])
    }

    answer = match node {
      :leaf(value) => Map.of_pairs([(value, masks.leaf(true))])
      :fork(fork) => joined(
        edit masks,
        fork.option,
        answers[fork.off],
        answers[fork.on],
        proof_only(@nodes.trees()[id]),
      )
    }

    prove has_masks(answer, masks.trees(), @nodes.trees()[id])
    answers.push(answer)
  }

  var copier = Copier.new(masks.nodes), diagrams = Map<T, Diagram<Bool>>()
  roots = answers[@root()]
  for value, root in roots {
    invariant copier.is_for(masks.nodes)
    invariant every seen: T {
      diagrams.has(seen) == (roots.has(seen) and not _rest.has(seen))
    }

    invariant every seen, mask in diagrams { mask.tree() == @tree().mask_of(seen) }

    diagrams[value] = copier.diagram(masks.nodes, root)
  }

  diagrams
}

// Returns a fork's masks, given those of its branches.
fn joined<T: Key + Copy + Owned>(
  edit masks: Table<Bool>,
  option: Frozen<Text>,
  off: Map<T, Id>,
  on: Map<T, Id>,
  whole: ProofOnly<Tree<T>>,
) -> Map<T, Id> {
  proved require whole is :split(split)
    and split.option == option.value
    and has_masks(off, masks.trees(), split.off)
    and has_masks(on, masks.trees(), split.on)
  claim masks.extends(old masks) and has_masks(result, masks.trees(), whole)

  nowhere = masks.leaf(false)
  var answer = Map<T, Id>()
  for value, mask in on {
    invariant masks.extends(old masks) and masks.has(nowhere, :leaf(false))
    invariant every seen, made in answer { is_mask(made, seen, masks.trees(), whole) }
    invariant every seen, _ in on { _rest.has(seen) or answer.has(seen) }

    answer[value] = masks.branch(option, off.get(value) else nowhere, mask)
  }

  for value, mask in off {
    invariant masks.extends(old masks) and masks.has(nowhere, :leaf(false))
    invariant every seen, made in answer { is_mask(made, seen, masks.trees(), whole) }
    invariant every seen, _ in on { answer.has(seen) }
    invariant every seen, _ in off { _rest.has(seen) or answer.has(seen) }

    if not on.has(value) { answer[value] = masks.branch(option, mask, nowhere) }
  }

  answer
}

// Whether `answer` has just the tree's values, and says where each one's mask is in `masks`.
spec fn has_masks<T: Key + Copy + Owned>(
  answer: Map<T, Id>,
  masks: [Tree<Bool>],
  whole: Tree<T>,
) -> Bool {
  (every value, id in answer { is_mask(id, value, masks, whole) })
    and every value: T { answer.has(value) or whole.mask_of(value) == :leaf(false) }
}

spec fn is_mask<T: Key + Copy + Owned>(
  id: Id,
  value: T,
  masks: [Tree<Bool>],
  whole: Tree<T>,
) -> Bool {
  id < masks.size and masks[id] == whole.mask_of(value) and masks[id] != :leaf(false)
}
