// Why the links that are found for a kind are just those to the neighbors of that kind.

part of kinds

spec fn kind_in(of_nodes: [Kind], node: Node) -> Kind { of_nodes.get(node) else 0 }

spec fn stretch(starts: [Int], all_links: [Link], node: Int) -> [Link] {
  from = starts.get(node) else return []
  to = starts.get(node + 1) else return []
  if 0 <= from <= to <= all_links.size { all_links[from..to] } else { [] }
}

// Whether the first few nodes have all their links, in order of kind and then of neighbor.
spec fn lays_out(
  edges: [Edge],
  of_nodes: [Kind],
  few: Int,
  starts: [Int],
  all_links: [Link],
) -> Bool {
  opaque
  few >= 0 and starts.size == few + 1 and starts[few] == all_links.size and every node in 0..few {
    0 <= starts[node] <= starts[node + 1] <= all_links.size
      and are_by_kind(all_links[starts[node]..starts[node + 1]], edges, of_nodes, node)
  }
}

spec fn are_by_kind(links: [Link], edges: [Edge], of_nodes: [Kind], node: Int) -> Bool {
  opaque
  (every j in 0..links.size {
    every i in 0..j {
      (kind_in(of_nodes, links[i].neighbor), links[i].neighbor)
        < (kind_in(of_nodes, links[j].neighbor), links[j].neighbor)
    }
  })
    and (every link in links { link.ways == ways_between(edges, node, link.neighbor) })
    and every other: Node {
      ways_between(edges, node, other) == 0 or any link in links { link.neighbor == other }
    }
}

pub proof fn count_one_run<T: Exact>(items: [T], from: Int, to: Int, is_counted: fn(T) -> Bool) {
  require 0 <= from <= to <= items.size
  require every at, item in items { is_counted(item) == (from <= at < to) }
  claim items.count(is_counted) == to - from
}
