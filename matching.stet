// The pairs that have been accepted so far. Both graphs lie side by side in one network, with the
// left graph's nodes numbered first, so the same code serves either side.

import ./network { Network, Node }

// The evidence has the positions of the earlier pairs that voted for this one.
pub data Pair { left: Node, right: Node, evidence: List<Size> }

// A matched node's partner, and the position of their pair.
pub data Entry { partner: Node, position: u32 }

// Pairs are only ever added, and stay in the order that they were accepted.
pub type Matching { pub readonly pairs: List<Pair>, pub readonly entries: List<Entry?> }
  // A node has just one entry, so it can't be in two pairs.
  claim every at, pair in @pairs {
    pair.left < pair.right < @entries.size
      and @entries[pair.left] is some(left)
      and left.position == at
      and left.partner == pair.right
      and @entries[pair.right] is some(right)
      and right.position == at
      and right.partner == pair.left
  }

  claim every node, slot in @entries {
    if slot is some(entry) {
      entry.position < @pairs.size
        and (@pairs[entry.position].left == node or @pairs[entry.position].right == node)
    }
  }

  claim every at, pair in @pairs {
    every position in pair.evidence { position < at }
  }

pub fn Matching.new(node_count: Size) -> Matching {
  Matching { pairs: [], entries: List<Entry?>.filled(node_count, none) }
}

pub fn Matching.is_free(self, node: Node) -> Bool { @entries[node] is none }

pub fn Matching.partner(self, node: Node) -> Node? { @entries[node]?.partner }

// Adds a pair that needs no evidence.
pub fn Matching.trust(edit self, left: Node, right: Node) {
  @add(Pair { left, right, evidence: [] })
}

// Adds a pair, with all the pairs that vote for it as its evidence.
pub fn Matching.accept(edit self, network: Network, left: Node, right: Node) {
  claim @pairs.size == old @pairs.size + 1 and @pairs[..@pairs.size - 1] == old @pairs
  claim @pairs[@pairs.size - 1].left == left and @pairs[@pairs.size - 1].right == right
  claim every position in @pairs[@pairs.size - 1].evidence {
    position < old @pairs.size and is_neighbor(network, (old @pairs)[position], left, right)
  }

  var evidence = List<Size>()
  for link in network.links(left) {
    invariant every position in evidence {
      position < @pairs.size and is_neighbor(network, @pairs[position], left, right)
    }

    entry = @entries[link.neighbor] else continue
    if (network.ways(right, entry.partner) & link.ways) != 0 { evidence.push(entry.position) }
  }

  evidence.sort()
  @add(Pair { left, right, evidence })
}

fn Matching.add(edit self, take pair: Pair) {
  require pair.left < pair.right, @is_free(pair.left), @is_free(pair.right)
  proved require every position in pair.evidence { position < @pairs.size }

  position = u32(@pairs.size)
  @entries[pair.left] = Entry { partner: pair.right, position }
  @entries[pair.right] = Entry { partner: pair.left, position }
  @pairs.push(pair)
}

// Whether each pair from this position on has only earlier, neighboring pairs as its evidence.
pub spec fn Matching.has_true_evidence(self, network: Network, from: Size) -> Bool {
  every at in from..@pairs.size {
    every position in @pairs[at].evidence {
      position < at and is_neighbor(network, @pairs[position], @pairs[at].left, @pairs[at].right)
    }
  }
}

// Whether the network joins two nodes to the two nodes of a pair, in a direction that they share.
spec fn is_neighbor(network: Network, pair: Pair, left: Node, right: Node) -> Bool {
  are_joined_alike(network, left, pair.left, right, pair.right)
    or are_joined_alike(network, left, pair.right, right, pair.left)
}

spec fn are_joined_alike(network: Network, a: Node, a_end: Node, b: Node, b_end: Node) -> Bool {
  any a_link in network.links(a) {
    a_link.neighbor == a_end and any b_link in network.links(b) {
      b_link.neighbor == b_end and (a_link.ways & b_link.ways) != 0
    }
  }
}
