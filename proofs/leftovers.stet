// Why no node or edge goes missing from the report.

part of align

spec fn Side.number(self, id: Id) -> Int? { @first + (try @ids.position(id)) }

// Whether just the unmatched nodes before this number are listed.
spec fn Leftovers.has_nodes<Id: Key + Copy + Owned, Other: Key + Copy + Owned>(
  self,
  here: Side<Id>,
  matched: Matching,
  end: Int,
) -> Bool {
  every a: Id {
    @times_listed(a) == Int(here.number(a) is some(x) and x < end and matched.partner_of(x) is none)
  }
}

// Whether the right edges are listed, of those at the earlier nodes and at this one's first
// neighbors.
spec fn Leftovers.has_edges<Id: Key + Copy + Owned, Other: Key + Copy + Owned>(
  self,
  here: Side<Id>,
  edges: [network.Edge],
  matched: Matching,
  node: Int,
  neighbor: Int,
) -> Bool {
  every a: Id {
    every b: Id {
      if here.number(a) is some(x)
          and here.number(b) is some(y)
          and network.leads(edges, x, y)
          and (min(x, y) < node or (min(x, y) == node and max(x, y) < neighbor)) {
        if matched.partner_of(x) is some(from) and matched.partner_of(y) is some(to) {
          lists(@extra_edges, a, b) == (not network.leads(edges, from, to))
            and not lists(@unmatched_edges, a, b)
        } else {
          lists(@unmatched_edges, a, b) and not lists(@extra_edges, a, b)
        }
      } else {
        not lists(@extra_edges, a, b) and not lists(@unmatched_edges, a, b)
      }
    }
  }
}

proof fn lists_one_more<Id: Key + Copy + Owned>(edges: [Edge<Id>], edge: Edge<Id>) {
  claim every a: Id {
    every b: Id {
      lists(edges + [edge], a, b) == (lists(edges, a, b) or edge.leads(a, b))
    }
  }
}

proof fn ways_missing(edges: [network.Edge], a: Node, b: Node, from: Node, to: Node) {
  claim network.ways_between(edges, a, b) & ~network.ways_between(edges, from, to)
    == network.as_ways(
      network.leads(edges, a, b) and not network.leads(edges, from, to),
      network.leads(edges, b, a) and not network.leads(edges, to, from),
    )
}

// Whether the numbered edges between a side's nodes are just its graph's.
spec fn Side.has_edges_of<Id: Key + Copy + Owned, Label: Key + Copy + Owned>(
  self,
  graph: LabeledGraph<Id, Label>,
  edges: [network.Edge],
) -> Bool {
  identical(@ids, graph.ids) and every a: Id {
    every b: Id {
      if @number(a) is some(x) and @number(b) is some(y) {
        network.leads(edges, x, y) == graph.leads(a, b)
      }
    }
  }
}

// Whether the numbered nodes of a side have just these partners.
spec fn has_partners<Id: Key + Copy + Owned, Other: Key + Copy + Owned>(
  here: Side<Id>,
  there: Side<Other>,
  matched: Matching,
  pairs: [(Id, Other)],
) -> Bool {
  every a: Id {
    if partner_in(pairs, a) is some(other) {
      here.number(a) is some(x)
        and matched.partner_of(x) is some(y)
        and there.number(other) == Int(y)
    } else {
      if here.number(a) is some(x) { matched.partner_of(x) is none }
    }
  }
}

proof fn leftovers_by_id<Id: Key + Copy + Owned, Other: Key + Copy + Owned, Label: Key + Copy + Owned>(
  found: Leftovers<Id, Other>,
  here: Side<Id>,
  there: Side<Other>,
  graph: LabeledGraph<Id, Label>,
  other_graph: LabeledGraph<Other, Label>,
  edges: [network.Edge],
  matched: Matching,
  pairs: [(Id, Other)],
) {
  end = here.first + here.ids.size

  require here.has_edges_of(graph, edges),
    there.has_edges_of(other_graph, edges),
    has_partners(here, there, matched, pairs)
  require found.has_nodes(here, matched, end), found.has_edges(here, edges, matched, end, 0)

  claim found.accounts_for(graph, other_graph, pairs)
}

proof fn Numbered.has_both_sides(self, left: Side<Left>, right: Side<Right>, matched: Matching) {
  require @is_faithful(), matched.pairs == @pairs
  require identical(left.ids, @stage.left.ids), left.first == 0
  require identical(right.ids, @stage.right.ids), right.first == left.ids.size
  claim left.has_edges_of(@stage.left, @edges.all) and right.has_edges_of(@stage.right, @edges.all)
  claim has_partners(left, right, matched, @stage.matches.map(each => (each.left, each.right)))
  claim has_partners(right, left, matched, @stage.matches.map(each => (each.right, each.left)))
}
