// A graph on numbered nodes, laid out so that a node's neighbors are quick to list and to look up.

part proofs/network

pub type Node = u32

// The directions in which a node is joined to a neighbor, as bits.
pub type Ways = u8

pub const outward: Ways = 1
pub const inward: Ways = 2
pub const both_ways: Ways = 3

// The same directions, as seen from the other end.
pub fn reversed(ways: Ways) -> Ways {
  if ways == outward { inward } else if ways == inward { outward } else { ways }
}

pub data Edge { from: Node, to: Node, is_two_way: Bool }

// One end's view of all the edges between two nodes.
pub data Link { neighbor: Node, ways: Ways }

// Node n's links are all_links[starts[n]..starts[n + 1]], in order of neighbor, with one for each.
pub type Network {
  pub readonly node_count: Size,
  pub readonly edges: ProofOnly<List<Edge>>,
  starts: List<Size>,
  all_links: List<Link>,
} where starts.size == node_count + 1
  claim lays_out(@edges, @node_count, @starts, @all_links)

// Whether one of the edges leads from one node to another.
pub spec fn leads(edges: [Edge], from: Int, to: Int) -> Bool {
  opaque
  any edge in edges {
    (edge.from == from and edge.to == to)
      or (edge.is_two_way and edge.from == to and edge.to == from)
  }
}

pub spec fn ways_between(edges: [Edge], node: Int, other: Int) -> Ways {
  as_ways(leads(edges, node, other), leads(edges, other, node))
}

// How many neighbors a node has.
pub spec fn degree_of(edges: [Edge], node: Int) -> Int {
  opaque
  neighbors_below(edges, node, 1 << 32)
}

// Whether a node has just one neighbor, not counting itself.
pub spec fn has_one_neighbor(edges: [Edge], node: Node) -> Bool {
  opaque
  any neighbor: Node { is_only_neighbor(edges, node, neighbor) }
}

pub spec fn is_only_neighbor(edges: [Edge], node: Node, neighbor: Node) -> Bool {
  neighbor != node and ways_between(edges, node, neighbor) != 0 and every other: Node {
    other == node or other == neighbor or ways_between(edges, node, other) == 0
  }
}

pub spec fn as_ways(is_outward: Bool, is_inward: Bool) -> Ways {
  if is_outward {
    if is_inward { both_ways } else { outward }
  } else if is_inward {
    inward
  } else {
    0
  }
}

// Whether the links name each of a node's neighbors once, in order, with just the right directions.
pub spec fn are_links_of(links: [Link], edges: [Edge], node: Int) -> Bool {
  are_in_order(links)
    and (every link in links {
      link.ways != 0 and link.ways == ways_between(edges, node, link.neighbor)
    })
    and every other: Node {
      ways_between(edges, node, other) == 0 or any link in links { link.neighbor == other }
    }
}

spec fn are_in_order(links: [Link]) -> Bool {
  every j in 0..links.size {
    every i in 0..j { links[i].neighbor < links[j].neighbor }
  }
}

// Both ends of each edge must be less than node_count. An edge may be repeated.
pub fn Network.new(node_count: Size, edges: [Edge]) -> Network {
  claim result.node_count == node_count and result.edges == edges

  var (starts, links) = group_by_node(node_count, edges)
  spec old_starts = starts
  spec old_links = links
  var all_links = List<Link>()
  all_links.reserve(links.size)
  for node in 0..node_count {
    // The earlier nodes' links are final, and the later nodes' stretches are untouched.
    invariant lays_out(edges, node, starts[..node] + [all_links.size], all_links)
    invariant every i in old_starts[node]..links.size { links[i] == old_links[i] }

    edit stretch = links[starts[node]..starts[node + 1]]
    prove stretch == ends_at(edges, node)
    stretch.sort_by_int(link => link.neighbor)
    spec links_before = all_links
    starts[node] = all_links.size
    append_merged(edit all_links, stretch)
    proof merged_ends_are_links(edges, node, stretch, all_links[links_before.size..])
  }

  starts[node_count] = all_links.size
  Network { node_count, edges: proof_only(edges), starts, all_links }
}

// Makes a link for each end of each edge, and returns where each node's links start.
fn group_by_node(node_count: Size, edges: [Edge]) -> (List<Size>, List<Link>) {
  claim result.0.size == node_count + 1
  claim every node in 0..node_count {
    result.0[node] <= result.0[node + 1] <= result.1.size
      and result.1[result.0[node]..result.0[node + 1]] == ends_at(edges, node)
  }

  // This is a counting sort by node. Each node's stretch is filled from its end to its start.
  var starts = List<Size>.filled(node_count + 1, 0)
  for at, edge in edges {
    invariant starts.size == node_count + 1
    invariant every n in 0..=node_count { starts[n] == ends_at(edges[..at], n).size }

    starts[edge.from] += 1
    starts[edge.to] += 1
  }

  for node in 0..node_count {
    invariant starts.size == node_count + 1
    invariant every n in 0..=node { starts[n] == ends_before(edges, n + 1) }
    invariant every n in node + 1..=node_count { starts[n] == ends_at(edges, n).size }

    starts[node + 1] += starts[node]
  }

  var links = List.filled(2 * edges.size, Link { neighbor: 0, ways: 0 })
  for at, edge in edges {
    invariant starts.size == node_count + 1 and links.size == 2 * edges.size
    invariant every n in 0..=node_count {
      holds_ends(links, starts[n], edges, n, ends_at(edges[..at], n))
    }

    (forth, back) = if edge.is_two_way { (both_ways, both_ways) } else { (outward, inward) }
    spec starts_before = starts
    spec links_before = links
    starts[edge.from] -= 1
    links[starts[edge.from]] = Link { neighbor: edge.to, ways: forth }
    starts[edge.to] -= 1
    links[starts[edge.to]] = Link { neighbor: edge.from, ways: back }
    prove every n in 0..=node_count {
      holds_ends(links, starts[n], edges, n, ends_at(edges[..at + 1], n))
    } by {
      fewer_ends(edges, at + 1, edge.from)
      fewer_ends(edges, at + 1, edge.to)
      fewer_ends(edges, at + 1, n)
      stretches_are_apart(edges, n, edge.from)
      stretches_are_apart(edges, n, edge.to)
      prove holds_ends(links_before, starts_before[n], edges, n, ends_at(edges[..at], n))
      prove ends_at(edges[..at + 1], n) == ends_of(edge, n) + ends_at(edges[..at], n)
      cases n == edge.from, n == edge.to
    }
  }

  (starts, links)
}

// Adds one link for each neighbor, with the directions of all the sorted links that name it.
fn append_merged(edit all_links: List<Link>, sorted: [Link]) {
  spec first = old all_links.size
  proved require every link in sorted { 1 <= link.ways <= 3 }
  proved require every j in 0..sorted.size {
    every i in 0..j { sorted[i].neighbor <= sorted[j].neighbor }
  }

  claim all_links.starts_with(old all_links) and is_merged(all_links[first..], sorted)

  for at, link in sorted {
    invariant all_links.starts_with(old all_links) and is_merged(all_links[first..], sorted[..at])

    spec merged = all_links[first..]
    if at > 0 and sorted[at - 1].neighbor == link.neighbor {
      all_links[all_links.size - 1].ways |= link.ways
      proof merge_into_last(merged, sorted[..at], link, all_links[first..])
    } else {
      all_links.push(link)
    }
  }
}

pub fn Network.links(self, node: Node) -> [Link] {
  claim node < @node_count and are_links_of(result, @edges, node)

  @all_links[@starts[node]..@starts[Int(node) + 1]]
}

pub fn Network.degree(self, node: Node) -> Size {
  claim result == degree_of(@edges, node)

  links = @links(node)
  proof one_link_each(links, @edges, node, 1 << 32)
  links.size
}

pub fn Network.is_dead_end(self, node: Node) -> Bool {
  claim result == has_one_neighbor(@edges, node)

  match @links(node) {
    [only] => only.neighbor != node
    [one, other] => one.neighbor == node or other.neighbor == node
    else => false
  }
}

// The directions in which a node is joined to another, or 0 if they aren't neighbors. It keeps to
// the first node's links, which stay in the cache while a caller asks about one node many times,
// unless the other has far fewer.
pub fn Network.ways(self, node: Node, neighbor: Node) -> Ways {
  claim result == ways_between(@edges, node, neighbor)

  links = @links(node)
  if links.size > far_more * few_links and links.size > far_more * @degree(neighbor) {
    reversed(search(@links(neighbor), node))
  } else {
    search(links, neighbor)
  }
}

// Searching a list this many times as long costs more than fetching the shorter one.
const far_more = 16

// The same, for a caller that has the node's links, and asks about the same neighbors many times.
internal inline fn Network.ways_among(self, links: [Link], node: Node, neighbor: Node) -> Ways {
  proved require are_links_of(links, @edges, node)
  claim result == ways_between(@edges, node, neighbor)

  if links.size <= few_links { return scan(links, neighbor) }

  // Either end knows of the link, and the shorter list is quicker to search.
  theirs = @links(neighbor)
  if theirs.size < links.size { reversed(search(theirs, node)) } else { search(links, neighbor) }
}

// A list of this many links is quicker to read in full than to search.
const few_links = 8

inline fn scan(links: [Link], neighbor: Node) -> Ways {
  var ways: Ways = 0
  for link in links {
    ways = if link.neighbor == neighbor { link.ways } else { ways }
  }

  ways
}

inline fn search(links: [Link], neighbor: Node) -> Ways {
  if links.size <= few_links { return scan(links, neighbor) }
  at = links.partition_point(link => link.neighbor < neighbor)
  if at < links.size and links[at].neighbor == neighbor { links[at].ways } else { 0 }
}
