// The spec's words, for claims about numbered nodes. Nothing here runs.

import ./labels { LabeledEdge, are_labeled_alike }
import ./matching { Pair }
import ./network { Edge, Node, leads }

// Both graphs' edges, and again those that have labels.
pub spec data Edges { all: [Edge], labeled: [LabeledEdge] }

pub spec fn is_taken(pairs: [Pair], node: Node) -> Bool {
  opaque
  any pair in pairs { pair.left == node or pair.right == node }
}

// Whether a is joined to a_end, and b to b_end, in a direction that they share.
pub spec fn are_joined_alike(edges: [Edge], a: Node, a_end: Node, b: Node, b_end: Node) -> Bool {
  (leads(edges, a, a_end) and leads(edges, b, b_end))
    or (leads(edges, a_end, a) and leads(edges, b_end, b))
}

// How many of the pairs vote for matching a with b. Either of those may be the left node.
pub spec fn first_votes(edges: [Edge], pairs: [Pair], a: Node, b: Node) -> Int {
  opaque

  claim result >= 0

  pairs.count(pair => are_joined_alike(edges, a, pair.left, b, pair.right))
    + pairs.count(pair => are_joined_alike(edges, a, pair.right, b, pair.left))
}

// Whether they're also joined by the same label, in a direction that they share.
pub spec fn earn_second_vote(edges: Edges, a: Node, a_end: Node, b: Node, b_end: Node) -> Bool {
  are_joined_alike(edges.all, a, a_end, b, b_end)
    and are_labeled_alike(edges.labeled, a, a_end, b, b_end)
}

// How many of those pairs cast a second vote.
pub spec fn second_votes(edges: Edges, pairs: [Pair], a: Node, b: Node) -> Int {
  opaque

  claim 0 <= result <= first_votes(edges.all, pairs, a, b)
  claim result == 0 or not edges.labeled.is_empty()

  pairs.count(pair => earn_second_vote(edges, a, pair.left, b, pair.right))
    + pairs.count(pair => earn_second_vote(edges, a, pair.right, b, pair.left))
}

pub spec fn votes(edges: Edges, pairs: [Pair], a: Node, b: Node) -> Int {
  first_votes(edges.all, pairs, a, b) + second_votes(edges, pairs, a, b)
}

// The votes that a with b gets from the match of a_end with b_end.
pub spec fn votes_by(edges: Edges, a: Node, a_end: Node, b: Node, b_end: Node) -> Int {
  Int(are_joined_alike(edges.all, a, a_end, b, b_end))
    + Int(earn_second_vote(edges, a, a_end, b, b_end))
}

// Whether the evidence lists each of the earlier pairs that votes for this one, once, and no other.
pub spec fn has_true_evidence(edges: [Edge], earlier: [Pair], pair: Pair) -> Bool {
  opaque
  pair.evidence.size == first_votes(edges, earlier, pair.left, pair.right)
    and (every j in 0..pair.evidence.size {
      every i in 0..j { pair.evidence[i] < pair.evidence[j] }
    })
    and every at, voter in earlier {
      pair.evidence.has(at)
        == are_joined_alike(edges, pair.left, voter.left, pair.right, voter.right)
    }
}

// Whether no edge joins one of the first left_count nodes to one of the rest.
pub spec fn keeps_sides_apart(edges: [Edge], left_count: Int) -> Bool {
  every edge in edges { (edge.from < left_count) == (edge.to < left_count) }
}

// The votes that another node has as this one's candidate. It has none if it's taken, or if the two
// fail the caller's test.
pub spec fn support(
  edges: Edges,
  pairs: [Pair],
  node: Node,
  other: Node,
  could_match: pure fn(Node, Node) -> Bool,
) -> Int {
  opaque
  count = votes(edges, pairs, node, other)
  if count > 0 and not is_taken(pairs, other) and could_match(node, other) { count } else { 0 }
}
