// A graph on numbered nodes, laid out so that a node's neighbors are quick to list and to look up.

pub type Node = u32

// The directions in which a node is joined to a neighbor, as bits.
pub type Ways = u8

pub const outward: Ways = 1
pub const inward: Ways = 2
pub const both_ways: Ways = 3

// The same directions, as seen from the other end.
pub fn reversed(ways: Ways) -> Ways {
  if ways == outward { inward } else if ways == inward { outward } else { ways }
}

pub data Edge { from: Node, to: Node, is_two_way: Bool }

// One end's view of all the edges between two nodes.
pub data Link { neighbor: Node, ways: Ways }

// Node n's links are all_links[starts[n]..starts[n + 1]], in order of neighbor, with one for each.
pub type Network { pub readonly node_count: Size, starts: List<Size>, all_links: List<Link> }
  where starts.size == node_count + 1

// Both ends of each edge must be less than node_count. An edge may be repeated.
pub fn Network.new(node_count: Size, edges: [Edge]) -> Network {
  // This is a counting sort by node. Each node's stretch is filled from its end to its start.
  var starts = List<Size>.filled(node_count + 1, 0)
  for edge in edges {
    starts[edge.from] += 1
    starts[edge.to] += 1
  }

  for node in 0..node_count { starts[node + 1] += starts[node] }

  var links = List.filled(2 * edges.size, Link { neighbor: 0, ways: 0 })
  for edge in edges {
    (forth, back) = if edge.is_two_way { (both_ways, both_ways) } else { (outward, inward) }
    starts[edge.from] -= 1
    links[starts[edge.from]] = Link { neighbor: edge.to, ways: forth }
    starts[edge.to] -= 1
    links[starts[edge.to]] = Link { neighbor: edge.from, ways: back }
  }

  var all_links = List<Link>()
  all_links.reserve(links.size)
  for node in 0..node_count {
    edit stretch = links[starts[node]..starts[node + 1]]
    stretch.sort_by(link => link.neighbor)
    starts[node] = all_links.size
    for at, link in stretch {
      if at > 0 and stretch[at - 1].neighbor == link.neighbor {
        all_links[all_links.size - 1].ways |= link.ways
      } else {
        all_links.push(link)
      }
    }
  }

  starts[node_count] = all_links.size
  Network { node_count, starts, all_links }
}

pub fn Network.links(self, node: Node) -> [Link] {
  @all_links[@starts[node]..@starts[Int(node) + 1]]
}

// The directions in which a node is joined to another, or 0 if they aren't neighbors.
pub fn Network.ways(self, node: Node, neighbor: Node) -> Ways {
  links = @links(node)
  at = links.partition_point(link => link.neighbor < neighbor)
  if at < links.size and links[at].neighbor == neighbor { links[at].ways } else { 0 }
}
