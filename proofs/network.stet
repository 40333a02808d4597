// Why a network has just the edges that it was given.

part of network

spec fn lays_out(edges: [Edge], node_count: Int, starts: [Int], all_links: [Link]) -> Bool {
  opaque
  starts.size == node_count + 1 and every node in 0..node_count {
    0 <= starts[node] <= starts[node + 1] <= all_links.size
      and are_links_of(all_links[starts[node]..starts[node + 1]], edges, node)
  }
}

proof fn lays_out_one_more(edges: [Edge], node: Int, starts: [Int], before: [Link], after: [Link]) {
  require node >= 0, lays_out(edges, node, starts, before), starts[node] == before.size
  require before.is_prefix_of(after), are_links_of(after[before.size..], edges, node)
  claim lays_out(edges, node + 1, starts + [after.size], after)

  prove every n in 0..node {
    after[starts[n]..starts[n + 1]] == before[starts[n]..starts[n + 1]]
  }
}

// The links that an edge gives a node, which are two if it's a loop.
spec fn ends_of(edge: Edge, node: Int) -> [Link] {
  forth = Link { neighbor: edge.to, ways: as_ways(true, edge.is_two_way) }
  back = Link { neighbor: edge.from, ways: as_ways(edge.is_two_way, true) }
  if edge.to == node {
    if edge.from == node { [back, forth] } else { [back] }
  } else if edge.from == node {
    [forth]
  } else {
    []
  }
}

// The links that all the edges give a node, with the last edge's first.
spec fn ends_at(edges: [Edge], node: Int) -> [Link] {
  claim every link in result { 1 <= link.ways <= 3 }

  last = edges.last() else return []
  ends_of(last, node) + ends_at(edges[..edges.size - 1], node)
}

// How many links the nodes before this one get.
spec fn ends_before(edges: [Edge], node: Int) -> Int {
  claim result >= 0

  if node <= 0 { 0 } else { ends_before(edges, node - 1) + ends_at(edges, node - 1).size }
}

// Whether a node's stretch of the links has been filled with these, from its end back to the start.
spec fn holds_ends(links: [Link], start: Int, edges: [Edge], node: Int, ends: [Link]) -> Bool {
  start == ends_before(edges, node + 1) - ends.size
    and every i in 0..ends.size { 0 <= start + i < links.size and links[start + i] == ends[i] }
}

proof fn fewer_ends(edges: [Edge], at: Int, node: Int) {
  require 0 <= at <= edges.size
  claim ends_at(edges[..at], node).size <= ends_at(edges, node).size
}

proof fn stretches_are_apart(edges: [Edge], a: Int, b: Int) {
  require a >= 0, b >= 0
  claim if a < b { ends_before(edges, a + 1) <= ends_before(edges, b) }
  claim if b < a { ends_before(edges, b + 1) <= ends_before(edges, a) }
}

// Whether some link to the neighbor has this one direction.
spec fn has_way(links: [Link], neighbor: Int, way: Ways) -> Bool {
  any link in links {
    link.neighbor == neighbor and (link.ways == way or link.ways == both_ways)
  }
}

spec fn ways_in(links: [Link], neighbor: Int) -> Ways {
  opaque
  as_ways(has_way(links, neighbor, outward), has_way(links, neighbor, inward))
}

proof fn ways_in_join(a: [Link], b: [Link], neighbor: Int) {
  claim ways_in(a + b, neighbor) == ways_in(a, neighbor) | ways_in(b, neighbor)

  prove has_way(a + b, neighbor, outward)
    == (has_way(a, neighbor, outward) or has_way(b, neighbor, outward))
  prove has_way(a + b, neighbor, inward)
    == (has_way(a, neighbor, inward) or has_way(b, neighbor, inward))
}

proof fn ends_have_the_ways(edges: [Edge], node: Int, other: Int) {
  claim has_way(ends_at(edges, node), other, outward) == leads(edges, node, other)
  claim has_way(ends_at(edges, node), other, inward) == leads(edges, other, node)

  if edges.last() is some(last) {
    rest = edges[..edges.size - 1]
    ends_have_the_ways(rest, node, other)
    has_way_join(ends_of(last, node), ends_at(rest, node), other, outward)
    has_way_join(ends_of(last, node), ends_at(rest, node), other, inward)
    prove leads(edges, node, other) == (leads(rest, node, other) or leads([last], node, other))
    prove leads(edges, other, node) == (leads(rest, other, node) or leads([last], other, node))
    prove has_way(ends_of(last, node), other, outward) == leads([last], node, other)
    prove has_way(ends_of(last, node), other, inward) == leads([last], other, node)
  }
}

proof fn has_way_join(a: [Link], b: [Link], neighbor: Int, way: Ways) {
  claim has_way(a + b, neighbor, way) == (has_way(a, neighbor, way) or has_way(b, neighbor, way))
}

spec fn is_merged(merged: [Link], links: [Link]) -> Bool {
  opaque
  are_in_order(merged)
    and (every link in merged {
      link.ways != 0 and link.ways == ways_in(links, link.neighbor)
    })
    and every link in links {
      any each in merged { each.neighbor == link.neighbor }
    }
}

proof fn merge_as_new(merged: [Link], links: [Link], link: Link) {
  require is_merged(merged, links), 1 <= link.ways <= 3
  require merged.is_empty() or merged[merged.size - 1].neighbor < link.neighbor
  claim is_merged(merged + [link], links + [link])

  prove every each in merged { each.neighbor < link.neighbor }
  prove every each in links { each.neighbor < link.neighbor }
  prove every each in merged + [link] { each.ways == ways_in(links + [link], each.neighbor) } by {
    has_way_join(links, [link], each.neighbor, outward)
    has_way_join(links, [link], each.neighbor, inward)
  }
}

proof fn merge_into_last(merged: [Link], links: [Link], link: Link, after: [Link]) {
  last = merged.size - 1

  require is_merged(merged, links), 1 <= link.ways <= 3
  require last >= 0, merged[last].neighbor == link.neighbor
  require after == merged.with_item_at(last, Link { ..link, ways: merged[last].ways | link.ways })

  claim is_merged(after, links + [link])

  prove ways_in([link], link.neighbor) == link.ways
  ways_in_join(links, [link], link.neighbor)
  prove every i in 0..last { after[i].ways == ways_in(links + [link], after[i].neighbor) } by {
    has_way_join(links, [link], after[i].neighbor, outward)
    has_way_join(links, [link], after[i].neighbor, inward)
  }

  prove every i in 0..=last { after[i].neighbor == merged[i].neighbor }
}

proof fn merged_ends_are_links(edges: [Edge], node: Int, sorted: [Link], merged: [Link]) {
  require is_permutation(sorted, ends_at(edges, node)), is_merged(merged, sorted)
  claim are_links_of(merged, edges, node)

  permutation_has_same_items(sorted, ends_at(edges, node))
  prove every other: Node { ways_in(sorted, other) == ways_between(edges, node, other) } by {
    ends_have_the_ways(edges, node, other)
    prove has_way(sorted, other, outward) == has_way(ends_at(edges, node), other, outward)
    prove has_way(sorted, other, inward) == has_way(ends_at(edges, node), other, inward)
  }
}
