// Why a network has just the edges that it was given.

part of network

spec fn lays_out(edges: [Edge], node_count: Int, starts: [Int], all_links: [Link]) -> Bool {
  opaque
  starts.size == node_count + 1 and every node in 0..node_count {
    0 <= starts[node] <= starts[node + 1] <= all_links.size
      and are_links_of(all_links[starts[node]..starts[node + 1]], edges, node)
  }
}

// The links that an edge gives a node, which are two if it's a loop.
spec fn ends_of(edge: Edge, node: Int) -> [Link] {
  forth = Link { neighbor: edge.to, ways: as_ways(true, edge.is_two_way) }
  back = Link { neighbor: edge.from, ways: as_ways(edge.is_two_way, true) }
  if edge.to == node {
    if edge.from == node { [back, forth] } else { [back] }
  } else if edge.from == node {
    [forth]
  } else {
    []
  }
}

// The links that all the edges give a node, with the last edge's first.
spec fn ends_at(edges: [Edge], node: Int) -> [Link] {
  claim every link in result { 1 <= link.ways <= 3 }

  last = edges.last() else return []
  ends_of(last, node) + ends_at(edges[..edges.size - 1], node)
}

// How many links the nodes before this one get.
spec fn ends_before(edges: [Edge], node: Int) -> Int {
  claim result >= 0

  if node <= 0 { 0 } else { ends_before(edges, node - 1) + ends_at(edges, node - 1).size }
}

// Whether a node's stretch of the links has been filled with these, from its end back to the start.
spec fn holds_ends(links: [Link], start: Int, edges: [Edge], node: Int, ends: [Link]) -> Bool {
  start == ends_before(edges, node + 1) - ends.size
    and every i in 0..ends.size { 0 <= start + i < links.size and links[start + i] == ends[i] }
}

proof fn fewer_ends(edges: [Edge], at: Int, node: Int) {
  require 0 <= at <= edges.size
  claim ends_at(edges[..at], node).size <= ends_at(edges, node).size
}

proof fn stretches_are_apart(edges: [Edge], a: Int, b: Int) {
  require a >= 0, b >= 0
  claim if a < b { ends_before(edges, a + 1) <= ends_before(edges, b) }
  claim if b < a { ends_before(edges, b + 1) <= ends_before(edges, a) }
}

// Whether some link to the neighbor has this one direction.
spec fn has_way(links: [Link], neighbor: Int, way: Ways) -> Bool {
  any link in links {
    link.neighbor == neighbor and (link.ways == way or link.ways == both_ways)
  }
}

spec fn ways_in(links: [Link], neighbor: Int) -> Ways {
  opaque
  as_ways(has_way(links, neighbor, outward), has_way(links, neighbor, inward))
}

proof fn ways_in_join(a: [Link], b: [Link], neighbor: Int) {
  claim ways_in(a + b, neighbor) == ways_in(a, neighbor) | ways_in(b, neighbor)
}

proof fn ends_have_the_ways(edges: [Edge], node: Int, other: Int) {
  claim has_way(ends_at(edges, node), other, outward) == leads(edges, node, other)
  claim has_way(ends_at(edges, node), other, inward) == leads(edges, other, node)

  if edges.last() is some(last) {
    rest = edges[..edges.size - 1]
    ends_have_the_ways(rest, node, other)
  }
}

spec fn is_merged(merged: [Link], links: [Link]) -> Bool {
  opaque
  are_in_order(merged)
    and (every link in merged {
      link.ways != 0 and link.ways == ways_in(links, link.neighbor)
    })
    and every link in links {
      any each in merged { each.neighbor == link.neighbor }
    }
}

proof fn merge_into_last(merged: [Link], links: [Link], link: Link, after: [Link]) {
  last = merged.size - 1

  require is_merged(merged, links), 1 <= link.ways <= 3
  require last >= 0, merged[last].neighbor == link.neighbor
  require after == merged.with_item_at(last, Link { ..link, ways: merged[last].ways | link.ways })

  claim is_merged(after, links + [link])

  ways_in_join(links, [link], link.neighbor)
}

proof fn merged_ends_are_links(edges: [Edge], node: Int, sorted: [Link], merged: [Link]) {
  require is_permutation(sorted, ends_at(edges, node)), is_merged(merged, sorted)
  claim are_links_of(merged, edges, node)

  prove every other: Node { ways_in(sorted, other) == ways_between(edges, node, other) } by {
    ends_have_the_ways(edges, node, other)
  }
}

spec fn neighbors_below(edges: [Edge], node: Int, end: Int) -> Int {
  if end <= 0 { return 0 }
  neighbors_below(edges, node, end - 1) + Int(ways_between(edges, node, end - 1) != 0)
}

proof fn one_link_each(links: [Link], edges: [Edge], node: Int, end: Int) {
  require are_in_order(links), 0 <= end <= 1 << 32
  require every link in links {
    link.neighbor < end and ways_between(edges, node, link.neighbor) != 0
  }

  require every other: Node {
    other >= end
      or ways_between(edges, node, other) == 0
      or any link in links { link.neighbor == other }
  }

  decreases end
  claim links.size == neighbors_below(edges, node, end)

  if end > 0 {
    other = u32(end - 1)
    if links.last() is some(last) and last.neighbor == other {
      one_link_each(links[..links.size - 1], edges, node, end - 1)
    } else {
      one_link_each(links, edges, node, end - 1)
    }
  }
}
