// The pairs that have been accepted so far. Both graphs lie side by side in one network, with the
// left graph's nodes numbered first, so the same code serves either side.

part proofs/matching

import ./network { Edge, Link, Network, Node, are_links_of, leads, ways_between }
import ./votes {
  Edges, are_joined_alike, earn_second_vote, first_votes, has_true_evidence, is_taken,
  keeps_sides_apart, second_votes,
}

// The evidence has the positions of the earlier pairs that voted for this one.
pub data Pair { left: Node, right: Node, evidence: List<Size> }

// A matched node's partner, and the position of their pair.
pub data Entry { partner: Node, position: u32 }

// Pairs are only ever added, and stay in the order that they were accepted.
pub type Matching {
  pub readonly left_count: Size,
  pub readonly pairs: List<Pair>,
  pub readonly entries: List<Entry?>,
}
  // A node has just one entry, so it can't be in two pairs.
  claim every at, pair in @pairs {
    pair.left < @left_count <= pair.right < @entries.size
      and @entries[pair.left] is some(left)
      and left.position == at
      and left.partner == pair.right
      and @entries[pair.right] is some(right)
      and right.position == at
      and right.partner == pair.left
  }

  claim every node, slot in @entries {
    if slot is some(entry) {
      entry.position < @pairs.size
        and (@pairs[entry.position].left == node or @pairs[entry.position].right == node)
    }
  }

  claim every at, pair in @pairs {
    every position in pair.evidence { position < at }
  }

pub fn Matching.new(left_count: Size, right_count: Size) -> Matching {
  Matching { left_count, pairs: [], entries: List<Entry?>.filled(left_count + right_count, none) }
}

pub fn Matching.is_free(self, node: Node) -> Bool {
  claim result == not is_taken(@pairs, node)

  @entries[node] is none
}

pub spec fn Matching.free_count(self) -> Int { @entries.count(entry => entry is none) }

pub fn Matching.partner(self, node: Node) -> Node? { @entries[node]?.partner }

pub spec fn Matching.partner_of(self, node: Int) -> Node? {
  entry = try try @entries.get(node)
  entry.partner
}

pub fn Matching.into_pairs(take self) -> List<Pair> { @pairs }

// Adds a pair that needs no evidence.
internal fn Matching.trust(edit self, left: Node, right: Node) {
  proved require @can_add(left, right)

  @add(Pair { left, right, evidence: [] })
}

// Adds a pair, with all the pairs that vote for it as its evidence.
internal fn Matching.accept(edit self, network: Network, left: Node, right: Node) {
  proved require keeps_sides_apart(network.edges, @left_count), @can_add(left, right)
  claim @pairs.size == old @pairs.size + 1 and @pairs[..@pairs.size - 1] == old @pairs
  claim @pairs[@pairs.size - 1].left == left and @pairs[@pairs.size - 1].right == right
  claim has_true_evidence(network.edges, old @pairs, @pairs[@pairs.size - 1])
  claim @free_count() < (old self).free_count()

  @add(Pair { left, right, evidence: @evidence_for(network, left, right) })
}

fn Matching.evidence_for(self, network: Network, left: Node, right: Node) -> List<Size> {
  proved require keeps_sides_apart(network.edges, @left_count)
  claim every position in result { position < @pairs.size }
  claim if left < @left_count {
    has_true_evidence(network.edges, @pairs, Pair { left, right, evidence: result })
  }

  var evidence = List<Size>()
  links = network.links(left)
  for at, link in links {
    invariant evidence.size == links[..at].count(
      each => @is_voter(network.edges, left, each.neighbor, right, @pairs.size)
    )
    invariant every position in evidence { position < @pairs.size }
    invariant if left < @left_count {
      evidence.all_distinct(position => position) and every position, voter in @pairs {
        evidence.has(position)
          == (@is_voter(network.edges, left, voter.left, right, @pairs.size)
            and at > 0
            and voter.left <= links[at - 1].neighbor)
      }
    }

    proof sides_stay_apart(network.edges, @left_count, left, link.neighbor)
    proof no_neighbor_between(network.edges, links, left, at)
    entry = @entries[link.neighbor] else continue
    proof ways_meet(network.edges, left, link.neighbor, right, entry.partner)
    if (network.ways(right, entry.partner) & link.ways) != 0 { evidence.push(entry.position) }
  }

  proof links_give_votes(self, network.edges, links, left, right, @pairs.size)
  spec unsorted = evidence
  evidence.sort()
  proof permutation_distinct(evidence, unsorted, position => position)
  prove every position in 0..@pairs.size { evidence.has(position) == unsorted.has(position) }
  evidence
}

fn Matching.add(edit self, take pair: Pair) {
  require pair.left < @left_count <= pair.right, @is_free(pair.left), @is_free(pair.right)
  proved require @can_add(pair.left, pair.right)
  proved require every position in pair.evidence { position < @pairs.size }

  position = u32(@pairs.size)
  @entries[pair.left] = Entry { partner: pair.right, position }
  @entries[pair.right] = Entry { partner: pair.left, position }
  @pairs.push(pair)
}

// Whether the two nodes are unmatched, and one is from each side.
pub spec fn Matching.can_add(self, left: Node, right: Node) -> Bool {
  left < @left_count <= right and not is_taken(@pairs, left) and not is_taken(@pairs, right)
}
