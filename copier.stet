// Copies trees out of a list of nodes. One Copier can copy many, and each only costs its own size.

part of diagram

pub type Copier<T: Key + Copy + Owned> {
  // The source's nodes that the tree uses, in the order that its diagram has them.
  order: List<Id>,

  // Where each of those is in `order`. The other nodes' places are left over from earlier trees.
  places: List<Id>,
  trees: ProofOnly<List<Tree<T>>> = proof_only([]),
}

pub fn Copier.new(source: Nodes<T>) -> Copier<T> {
  claim result.is_for(source)

  var order = List<Id>()
  order.reserve(source.list.size)
  Copier { order, places: List.filled(source.list.size, Id(0)) }
}

pub fn Copier.diagram(edit self, source: Nodes<T>, root: Id) -> Diagram<T> {
  proved require @is_for(source) and root < source.list.size
  claim @is_for(source) and result.tree() == source.trees()[root]

  @order.clear()
  @trees = proof_only([])
  @visit(source, root)
  Diagram { nodes: Frozen.of(@renumbered(source)) }
}

fn Copier.visit(edit self, source: Nodes<T>, id: Id) {
  proved require @agrees_with(source) and id < source.list.size
  decreases id
  claim terminates
  claim @agrees_with(source) and (old @order).is_prefix_of(@order) and @order.has(id)
  claim @trees == laid_out(old @trees, source.trees()[id])

  if @order.get(@places[id]) == id { return }
  if source.list[id] is :fork(fork) {
    // allow(deep-input): it goes one level deeper for each option that the tree depends on.
    @visit(source, fork.off)
    @visit(source, fork.on)
  }

  @place(source, id)
}

fn Copier.place(edit self, source: Nodes<T>, id: Id) {
  proved require @agrees_with(source) and id < source.list.size
  proved require not @trees.has(source.trees()[id])
  proved require if source.list[id] is :fork(fork) { @order.has(fork.off) and @order.has(fork.on) }
  claim @agrees_with(source)
  claim @order == old @order + [id] and @trees == old @trees + [source.trees()[id]]

  @places[id] = @order.size
  @order.push(id)
  @trees = proof_only(@trees + [source.trees()[id]])
}

fn Copier.renumbered(self, source: Nodes<T>) -> Nodes<T> {
  proved require @agrees_with(source)
  claim result.trees() == @trees

  var copied = Nodes<T>.with_room_for(@order.size)
  for place, id in @order {
    invariant copied.trees() == @trees[..place]

    _ = copied.push(match source.list[id] {
      :leaf(value) => :leaf(value)
      :fork(fork) => :fork(Fork { ..fork, off: @places[fork.off], on: @places[fork.on] })
    })
  }

  copied
}

pub spec fn Copier.is_for(self, source: Nodes<T>) -> Bool { @places.size == source.list.size }

spec fn Copier.agrees_with(self, source: Nodes<T>) -> Bool {
  @is_for(source) and @trees.size == @order.size and every place, id in @order {
    id < source.list.size
      and @places[id] == place
      and @trees[place] == source.trees()[id]
      and if source.list[id] is :fork(fork) {
        @has_before(fork.off, place) and @has_before(fork.on, place)
      }
  }
}

spec fn Copier.has_before(self, id: Id, end: Int) -> Bool {
  @places.get(id) is some(place) and place < end and @order.get(place) == id
}
