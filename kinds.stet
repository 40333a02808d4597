// Numbers the nodes' kinds, and finds a node's neighbors of one kind without reading the rest.

part proofs/kinds

import ./network { Edge, Link, Network, Node, are_links_of, degree_of, ways_between }

pub type Kind = u32

// Node n's links are all_links[starts[n]..starts[n + 1]], in order of kind and then of neighbor. If
// all the nodes are of one kind, as when the caller gives none, the lists are empty.
pub type Kinds {
  pub readonly edges: ProofOnly<List<Edge>>,
  of_nodes: List<Kind> = [],
  starts: List<Size> = [],
  all_links: List<Link> = [],
  // The kind of each link's neighbor, so that a search needn't jump about in of_nodes.
  of_links: List<Kind> = [],
}
  claim @of_links == @all_links.map(link => kind_in(@of_nodes, link.neighbor))
  claim @of_nodes.is_empty() or lays_out(@edges, @of_nodes, @of_nodes.size, @starts, @all_links)

// Takes the caller's kind for each node of the network, in order.
pub fn Kinds.new<Given: Key + Copy + Owned>(network: Network, given: [Given]) -> Kinds {
  require given.size == network.node_count
  claim result.edges == network.edges
  claim every a: Node {
    every b: Node {
      max(a, b) >= given.size or result.are_same(a, b) == (given[a] == given[b])
    }
  }

  if given.all(each => each == given[0]) { return Kinds { edges: proof_only(network.edges) } }
  of_nodes = numbered(given)
  (starts, all_links) = links_by_kind(network, of_nodes)
  of_links = all_links.map(link => of_nodes[link.neighbor])
  Kinds { edges: proof_only(network.edges), of_nodes, starts, all_links, of_links }
}

fn numbered<Given: Key + Copy + Owned>(given: [Given]) -> List<Kind> {
  claim result.size == given.size
  claim every a in 0..given.size {
    every b in 0..given.size { (result[a] == result[b]) == (given[a] == given[b]) }
  }

  var seen = Set<Given>(), numbers = List<Kind>()
  for at, each in given {
    invariant numbers.size == at and every i in 0..at { seen.position(given[i]) == Int(numbers[i]) }

    numbers.push(u32(seen.position(each) else seen.size))
    seen.add(each)
  }

  numbers
}

fn links_by_kind(network: Network, of_nodes: [Kind]) -> (List<Size>, List<Link>) {
  claim lays_out(network.edges, of_nodes, of_nodes.size, result.0, result.1)

  var starts: List<Size> = [0], all_links = List<Link>()
  for node in 0..of_nodes.size {
    invariant lays_out(network.edges, of_nodes, node, starts, all_links)

    all_links.extend(network.links(u32(node)))
    all_links[starts[node]..].sort_by(link => of_nodes[link.neighbor])
    starts.push(all_links.size)
  }

  (starts, all_links)
}

pub spec fn Kinds.kind_of(self, node: Node) -> Kind { kind_in(@of_nodes, node) }

pub fn Kinds.are_same(self, a: Node, b: Node) -> Bool {
  @of_nodes.is_empty() or @of_nodes.get(a) == @of_nodes.get(b)
}

pub fn Kinds.of(self, node: Node) -> Kind {
  claim result == @kind_of(node)

  if @of_nodes.is_empty() { 0 } else { @of_nodes[node] }
}

// A node's links to the neighbors that are of the same kind as another node.
internal inline fn Kinds.links(self, network: Network, node: Node, like: Node) -> [Link] {
  proved require @edges == network.edges
  claim @are_links_to(result, node, @kind_of(like))

  if @of_nodes.is_empty() { network.links(node) } else { @search(node, @of_nodes[like]) }
}

fn Kinds.search(self, node: Node, kind: Kind) -> [Link] {
  proved require not @of_nodes.is_empty()
  claim @are_links_to(result, node, kind)
  claim result.size
    == stretch(@starts, @all_links, node).count(link => @kind_of(link.neighbor) == kind)

  (start, end) = (@starts[node], @starts[Int(node) + 1])
  from = start + @of_links[start..end].partition_point(each => each < kind)
  to = start + @of_links[start..end].partition_point(each => each <= kind)
  proof count_one_run(
    @all_links[start..end],
    from - start,
    to - start,
    link => @kind_of(link.neighbor) == kind,
  )
  @all_links[from..to]
}

// A list of this many links takes about as long to read as a hub's roster takes to search.
const few_links = 32

// How long that list counts as. Unless it has only a few links, that's as long as the node's whole
// list. Otherwise kinds would cut a hub's list into pieces that are just short enough to be read in
// full at every poll, and giving them would make it slower.
internal inline fn Kinds.weight(self, network: Network, node: Node, like: Node) -> Size {
  claim if @edges == network.edges { result == @weight_of(node, @kind_of(like)) }

  if @of_nodes.is_empty() { return network.degree(node) }
  size = @search(node, @of_nodes[like]).size
  if size <= few_links { size } else { network.degree(node) }
}

pub spec fn Kinds.weight_of(self, node: Node, kind: Kind) -> Int {
  opaque
  size = stretch(@starts, @all_links, node).count(link => @kind_of(link.neighbor) == kind)
  if @of_nodes.is_empty() or size > few_links { degree_of(@edges, node) } else { size }
}

// Whether a test only passes nodes of one kind.
pub spec fn Kinds.are_kept_by(self, could_match: pure fn(Node, Node) -> Bool) -> Bool {
  every a: Node {
    every b: Node { @kind_of(a) == @kind_of(b) or not could_match(a, b) }
  }
}

// Whether the links name each of a node's neighbors of a kind once, in order, with just the right
// directions.
pub spec fn Kinds.are_links_to(self, links: [Link], node: Node, kind: Kind) -> Bool {
  (every j in 0..links.size {
    every i in 0..j { links[i].neighbor < links[j].neighbor }
  })
    and (every link in links {
      @kind_of(link.neighbor) == kind and link.ways == ways_between(@edges, node, link.neighbor)
    })
    and every other: Node {
      ways_between(@edges, node, other) == 0
        or @kind_of(other) != kind
        or any link in links { link.neighbor == other }
    }
}
