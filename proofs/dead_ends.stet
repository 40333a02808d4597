// Why a numbered node is a dead end just when the caller's own node is.

part of align

// Whether a node's numbered edges are just those of an id in a graph whose numbers start at first.
spec fn LabeledGraph.has_edges_at(
  self,
  id: Id,
  edges: [network.Edge],
  node: Node,
  first: Int,
) -> Bool {
  0 <= first
    and first + @ids.size <= 1 << 32
    and @ids.position(id) == node - first
    and every other: Node {
      (network.ways_between(edges, node, other) != 0)
        == (first <= other < first + @ids.size and @joins(id, @ids.key_at(other - first)))
    }
}

proof fn LabeledGraph.same_dead_end(self, id: Id, edges: [network.Edge], node: Node, first: Int) {
  require @has_edges_at(id, edges, node, first)
  claim @is_dead_end(id) == has_one_neighbor(edges, node)
}

proof fn Numbered.same_dead_ends(self, l: Node, r: Node, a: Left, b: Right) {
  require @is_faithful(), @names(l, r, a, b)
  claim @stage.left.is_dead_end(a) == has_one_neighbor(@edges.all, l)
  claim @stage.right.is_dead_end(b) == has_one_neighbor(@edges.all, r)

  @stage.left.same_dead_end(a, @edges.all, l, 0)
  @stage.right.same_dead_end(b, @edges.all, r, @stage.left.ids.size)
}
