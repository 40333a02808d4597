// Why a poll's outcome can be kept until the poll is reopened.

part of search

spec fn outcome_of(standings: [Standing], node: Node) -> Outcome {
  if node < standings.size { standings[node].outcome } else { :no_winner }
}

spec fn watches(watchers: [List<Node>], node: Node, target: Node) -> Bool {
  target < watchers.size and watchers[target].has(node)
}

// Whether every outcome that's kept is still true, and will be reopened if that could change.
spec fn Search.is_current(
  self,
  edges: [Edge],
  pairs: [Pair],
  could_match: pure fn(Node, Node) -> Bool,
) -> Bool {
  @counter.bar == @bar and @counter.is_ready(edges, pairs) and every node: Node {
    is_taken(pairs, node)
      or holds(outcome_of(@standings, node), @watchers, edges, pairs, @bar, node, could_match)
  }
}

spec fn holds(
  outcome: Outcome,
  watchers: [List<Node>],
  edges: [Edge],
  pairs: [Pair],
  bar: Bar,
  node: Node,
  could_match: pure fn(Node, Node) -> Bool,
) -> Bool {
  if outcome is :won_by(winner) {
    watches(watchers, node, winner.node) and wins(edges, pairs, bar, node, winner.node, could_match)
  }
}

proof fn starts_current(
  search: Search,
  edges: [Edge],
  pairs: [Pair],
  could_match: pure fn(Node, Node) -> Bool,
) {
  require search.counter.bar == search.bar, search.counter.is_ready(edges, pairs)
  require every node: Node {
    is_taken(pairs, node) or outcome_of(search.standings, node) is not :won_by(_)
  }

  claim search.is_current(edges, pairs, could_match)
}

spec fn has_recorded(before: Search, after: Search, node: Node, poll: Poll) -> Bool {
  after.bar == before.bar
    and identical(after.counter, before.counter)
    and (every other: Node {
      other == node or outcome_of(after.standings, other) == outcome_of(before.standings, other)
    })
    and (every a: Node {
      every b: Node {
        not watches(before.watchers, a, b) or watches(after.watchers, a, b)
      }
    })
    and if poll.winner(before.bar) is some(winner) {
      outcome_of(after.standings, node) == :won_by(winner)
        and watches(after.watchers, node, winner.node)
    } else {
      outcome_of(after.standings, node) is :no_winner
    }
}

proof fn recording_keeps_current(
  before: Search,
  after: Search,
  edges: [Edge],
  pairs: [Pair],
  node: Node,
  poll: Poll,
  could_match: pure fn(Node, Node) -> Bool,
) {
  require before.is_current(edges, pairs, could_match), has_recorded(before, after, node, poll)
  require poll.sums_up(edges, pairs, before.bar, node, could_match)
  claim after.is_current(edges, pairs, could_match)

  winner_wins(poll, edges, pairs, before.bar, node, could_match)
}

// Whether just the polls of a taken node's neighbors and watchers were reopened.
spec fn has_announced(
  before: Search,
  after: Search,
  edges: [Edge],
  pairs: [Pair],
  taken: Node,
) -> Bool {
  after.bar == before.bar
    and identical(after.counter, before.counter)
    and (every a: Node {
      every b: Node {
        b == taken or watches(before.watchers, a, b) == watches(after.watchers, a, b)
      }
    })
    and every node: Node {
      is_taken(pairs, node)
        or outcome_of(after.standings, node)
          == if ways_between(edges, taken, node) != 0 or watches(before.watchers, node, taken) {
            :out_of_date
          } else {
            outcome_of(before.standings, node)
          }
    }
}

proof fn announcing_keeps_current(
  before: Search,
  between: Search,
  after: Search,
  edges: [Edge],
  earlier: [Pair],
  pair: Pair,
  one: Node,
  other: Node,
  could_match: pure fn(Node, Node) -> Bool,
) {
  pairs = earlier + [pair]

  require pair.left == min(one, other), pair.right == max(one, other), one != other
  require before.is_current(edges, earlier, could_match)
  require has_announced(before, between, edges, pairs, one),
    has_announced(between, after, edges, pairs, other)

  claim after.is_current(edges, pairs, could_match)

  stays_ready(before.counter, edges, earlier, pairs)
  prove every node: Node {
    is_taken(pairs, node)
      or holds(
        outcome_of(after.standings, node),
        after.watchers,
        edges,
        pairs,
        after.bar,
        node,
        could_match,
      )
  } by {
    prove not is_taken(earlier, node)
    prove ways_between(edges, one, node) == 0 and ways_between(edges, other, node) == 0
    prove outcome_of(after.standings, node) == outcome_of(before.standings, node)
    far_pair_keeps_outcome(
      outcome_of(before.standings, node),
      before.watchers,
      after.watchers,
      edges,
      earlier,
      pair,
      before.bar,
      node,
      could_match,
    )
  }
}

// A new pair changes nothing for a node that neither neighbors nor watches either of its nodes.
proof fn far_pair_keeps_outcome(
  outcome: Outcome,
  before: [List<Node>],
  after: [List<Node>],
  edges: [Edge],
  earlier: [Pair],
  pair: Pair,
  bar: Bar,
  node: Node,
  could_match: pure fn(Node, Node) -> Bool,
) {
  require holds(outcome, before, edges, earlier, bar, node, could_match)
  require ways_between(edges, pair.left, node) == 0, ways_between(edges, pair.right, node) == 0
  require every other: Node {
    if watches(before, node, other) {
      other != pair.left and other != pair.right and watches(after, node, other)
    }
  }

  claim holds(outcome, after, edges, earlier + [pair], bar, node, could_match)

  prove every other: Node {
    support(edges, earlier + [pair], node, other, could_match)
      == if other == pair.left or other == pair.right {
        0
      } else {
        support(edges, earlier, node, other, could_match)
      }
  } by {
    votes_of_one_more(edges, earlier, pair, node, other)
    prove is_taken(earlier + [pair], other)
      == (is_taken(earlier, other) or other == pair.left or other == pair.right)
  }
}

proof fn winner_has_votes(
  edges: [Edge],
  pairs: [Pair],
  bar: Bar,
  node: Node,
  winner: Node,
  could_match: pure fn(Node, Node) -> Bool,
) {
  require wins(edges, pairs, bar, node, winner, could_match)
  claim not is_taken(pairs, winner) and votes(edges, pairs, node, winner) >= bar.fewest_votes()
}

proof fn votes_cross_sides(matching: Matching, edges: [Edge], a: Node, b: Node) {
  require keeps_sides_apart(edges, matching.left_count), votes(edges, matching.pairs, a, b) > 0
  claim (a < matching.left_count) != (b < matching.left_count)
}
