// The spec's words, for claims about the caller's own graphs. Nothing here runs.

part of align

pub spec fn Graph.has(self, id: Id) -> Bool { @ids.has(id) }

// Whether an edge leads from one node to the other.
pub spec fn Graph.leads(self, from: Id, to: Id) -> Bool {
  @ids.position(from) is some(a) and @ids.position(to) is some(b) and network.leads(@edges, a, b)
}

// Whether this graph is an earlier one with just this edge, and its ends, added.
spec fn Graph.is_joined(self, before: Graph<Id>, from: Id, to: Id, is_two_way: Bool) -> Bool {
  every a: Id {
    @has(a) == (before.has(a) or a == from or a == to) and every b: Id {
      @leads(a, b)
        == (before.leads(a, b) or (a == from and b == to) or (is_two_way and a == to and b == from))
    }
  }
}

// Whether a match votes for the pair of a and b, by edges that lead the same way in both graphs.
spec fn votes_for<Left: Key + Copy + Owned, Right: Key + Copy + Owned>(
  left: Graph<Left>,
  right: Graph<Right>,
  voter: Match<Left, Right>,
  a: Left,
  b: Right,
) -> Bool {
  (left.leads(voter.left, a) and right.leads(voter.right, b))
    or (left.leads(a, voter.left) and right.leads(b, voter.right))
}

// Whether the evidence lists each earlier match that votes for this one, once, and no other.
spec fn has_true_evidence<Left: Key + Copy + Owned, Right: Key + Copy + Owned>(
  left: Graph<Left>,
  right: Graph<Right>,
  earlier: [Match<Left, Right>],
  each: Match<Left, Right>,
) -> Bool {
  opaque
  (every j in 0..each.evidence.size {
    every i in 0..j { each.evidence[i] < each.evidence[j] }
  })
    and every at, voter in earlier {
      each.evidence.has(at) == votes_for(left, right, voter, each.left, each.right)
    }
}
