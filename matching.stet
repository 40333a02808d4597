// The pairs that have been accepted so far. Both graphs lie side by side in one network, with the
// left graph's nodes numbered first, so the same code serves either side.

import ./network { Network, Node }

// The evidence has the positions of the earlier pairs that voted for this one.
pub data Pair { left: Node, right: Node, evidence: List<Size> }

// A matched node's partner, and the position of their pair.
pub data Entry { partner: Node, position: u32 }

// Pairs are only ever added, and stay in the order that they were accepted.
pub type Matching { pub readonly pairs: List<Pair>, pub readonly entries: List<Entry?> }

pub fn Matching.new(node_count: Size) -> Matching {
  Matching { pairs: [], entries: List<Entry?>.filled(node_count, none) }
}

pub fn Matching.is_free(self, node: Node) -> Bool { @entries[node] is none }

pub fn Matching.partner(self, node: Node) -> Node? { @entries[node]?.partner }

// Adds a pair that needs no evidence.
pub fn Matching.trust(edit self, left: Node, right: Node) {
  @add(Pair { left, right, evidence: [] })
}

// Adds a pair, with all the pairs that vote for it as its evidence.
pub fn Matching.accept(edit self, network: Network, left: Node, right: Node) {
  var evidence = List<Size>()
  for link in network.links(left) {
    entry = @entries[link.neighbor] else continue
    if (network.ways(right, entry.partner) & link.ways) != 0 { evidence.push(entry.position) }
  }

  evidence.sort()
  @add(Pair { left, right, evidence })
}

fn Matching.add(edit self, take pair: Pair) {
  require pair.left < pair.right, @is_free(pair.left), @is_free(pair.right)

  position = u32(@pairs.size)
  @entries[pair.left] = Entry { partner: pair.right, position }
  @entries[pair.right] = Entry { partner: pair.left, position }
  @pairs.push(pair)
}
