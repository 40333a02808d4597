// Why what's proved of numbered nodes holds for the caller's own graphs and ids.

part of align

// Whether the edges are those of both graphs, with the right graph's nodes numbered second.
spec fn holds_both<Left: Key + Copy + Owned, Right: Key + Copy + Owned>(
  left: Graph<Left>,
  right: Graph<Right>,
  edges: [network.Edge],
) -> Bool {
  opaque
  split = left.ids.size
  every a: Node {
    every b: Node {
      network.leads(edges, a, b)
        == (network.leads(left.edges, a, b) or network.leads(right.edges, a - split, b - split))
    }
  }
}

proof fn joined_edges_hold_both<Left: Key + Copy + Owned, Right: Key + Copy + Owned>(
  left: Graph<Left>,
  right: Graph<Right>,
  moved: [network.Edge],
) {
  split = left.ids.size

  require moved.size == right.edges.size
  require every at, edge in right.edges {
    moved[at].from == edge.from + split
      and moved[at].to == edge.to + split
      and moved[at].is_two_way == edge.is_two_way
  }

  claim holds_both(left, right, left.edges + moved)

  prove every a: Node {
    every b: Node {
      network.leads(moved, a, b) == network.leads(right.edges, a - split, b - split)
    }
  }

  prove every a: Node {
    every b: Node {
      network.leads(left.edges + moved, a, b)
        == (network.leads(left.edges, a, b) or network.leads(moved, a, b))
    }
  }
}

// Whether each match has the ids and the evidence of the pair at its position.
spec fn are_named<Left: Key + Copy + Owned, Right: Key + Copy + Owned>(
  left: Graph<Left>,
  right: Graph<Right>,
  pairs: [Pair],
  matches: [Match<Left, Right>],
) -> Bool {
  matches.size == pairs.size and every at, pair in pairs {
    are_numbers_of(left, right, pair.left, pair.right, matches[at].left, matches[at].right)
      and matches[at].evidence == pair.evidence
  }
}

spec fn are_numbers_of<Left: Key + Copy + Owned, Right: Key + Copy + Owned>(
  left: Graph<Left>,
  right: Graph<Right>,
  left_node: Node,
  right_node: Node,
  a: Left,
  b: Right,
) -> Bool {
  left.ids.position(a) == Int(left_node) and right.ids.position(b) == right_node - left.ids.size
}

proof fn vote_by_id<Left: Key + Copy + Owned, Right: Key + Copy + Owned>(
  left: Graph<Left>,
  right: Graph<Right>,
  edges: [network.Edge],
  pair: Pair,
  voter: Match<Left, Right>,
  left_node: Node,
  right_node: Node,
  a: Left,
  b: Right,
) {
  require holds_both(left, right, edges)
  require are_numbers_of(left, right, pair.left, pair.right, voter.left, voter.right)
  require are_numbers_of(left, right, left_node, right_node, a, b)
  claim votes.are_joined_alike(edges, left_node, pair.left, right_node, pair.right)
    == votes_for(left, right, voter, a, b)
  claim not votes.are_joined_alike(edges, left_node, pair.right, right_node, pair.left)
}

proof fn evidence_by_id<Left: Key + Copy + Owned, Right: Key + Copy + Owned>(
  left: Graph<Left>,
  right: Graph<Right>,
  edges: [network.Edge],
  pairs: [Pair],
  matches: [Match<Left, Right>],
  at: Int,
) {
  require holds_both(left, right, edges), are_named(left, right, pairs, matches)
  require 0 <= at < pairs.size, votes.has_true_evidence(edges, pairs[..at], pairs[at])
  claim has_true_evidence(left, right, matches[..at], matches[at])

  pair = pairs[at]
  each = matches[at]
  prove every i in 0..at {
    each.evidence.has(i) == votes_for(left, right, matches[i], each.left, each.right)
  } by {
    vote_by_id(
      left,
      right,
      edges,
      pairs[i],
      matches[i],
      pair.left,
      pair.right,
      each.left,
      each.right,
    )
  }
}
