// Why a poll's outcome can be kept until the poll is reopened, and why no pair is passed over.

part of search

spec fn outcome_of(standings: [Standing], node: Node) -> Outcome {
  if node < standings.size { standings[node].outcome } else { :no_winner }
}

spec fn voters_of(standings: [Standing], node: Node) -> Int {
  if node < standings.size { standings[node].voters } else { 0 }
}

spec fn watches(watchers: [List<Node>], node: Node, target: Node) -> Bool {
  target < watchers.size and watchers[target].has(node)
}

// Whether every outcome that's kept is still true, and will be reopened if that could change.
spec fn Search.is_current(
  self,
  edges: Edges,
  pairs: [Pair],
  could_match: pure fn(Node, Node) -> Bool,
) -> Bool {
  @counter.bar == @bar
    and @counter.is_ready(edges, pairs)
    and @counter.lists.kinds.are_kept_by(could_match)
    and every node: Node {
      node >= @standings.size
        or is_taken(pairs, node)
        or holds(outcome_of(@standings, node), @watchers, edges, pairs, @bar, node, could_match)
    }
}

spec fn holds(
  outcome: Outcome,
  watchers: [List<Node>],
  edges: Edges,
  pairs: [Pair],
  bar: Bar,
  node: Node,
  could_match: pure fn(Node, Node) -> Bool,
) -> Bool {
  match outcome {
    :out_of_date => true
    :won_by(winner) =>
      watches(watchers, node, winner) and wins(edges, pairs, bar, node, winner, could_match)
    :tied(leader, rival) => watches(watchers, node, leader)
      and watches(watchers, node, rival)
      and are_tied(edges, pairs, bar, node, leader, rival, could_match)
    :no_winner => has_too_few(edges, pairs, bar, node, could_match)
  }
}

// Whether no candidate beats the leader, and the leader doesn't lead the rival by the margin.
spec fn are_tied(
  edges: Edges,
  pairs: [Pair],
  bar: Bar,
  node: Node,
  leader: Node,
  rival: Node,
  could_match: pure fn(Node, Node) -> Bool,
) -> Bool {
  opaque
  most = support(edges, pairs, node, leader, could_match)
  next = support(edges, pairs, node, rival, could_match)
  rival != leader
    and next > 0
    and most - next < bar.margin
    and every other: Node { support(edges, pairs, node, other, could_match) <= most }
}

spec fn has_too_few(
  edges: Edges,
  pairs: [Pair],
  bar: Bar,
  node: Node,
  could_match: pure fn(Node, Node) -> Bool,
) -> Bool {
  opaque
  every other: Node {
    support(edges, pairs, node, other, could_match) < bar.fewest_votes_at(edges, node)
  }
}

// Whether a new match casts as many votes for the candidates that decided an outcome as for any.
spec fn survives(outcome: Outcome, lists: Lists, node: Node, taken: Node, partner: Node) -> Bool {
  ways_between(lists.kinds.edges, taken, node) == 0 or match outcome {
    :won_by(winner) => gains_most(lists, node, winner, taken, partner)
    :tied(leader, rival) => gains_most(lists, node, leader, taken, partner)
      and gains_most(lists, node, rival, taken, partner)
    :out_of_date | :no_winner => false
  }
}

spec fn gains_most(lists: Lists, node: Node, candidate: Node, taken: Node, partner: Node) -> Bool {
  opaque
  every other: Node {
    lists.kinds.kind_of(other) != lists.kinds.kind_of(node)
      or votes_by(lists.edges(), node, taken, other, partner)
        <= votes_by(lists.edges(), node, taken, candidate, partner)
  }
}

proof fn outcome_is_right(
  outcome: Outcome,
  watchers: [List<Node>],
  edges: Edges,
  pairs: [Pair],
  bar: Bar,
  node: Node,
  could_match: pure fn(Node, Node) -> Bool,
) {
  require holds(outcome, watchers, edges, pairs, bar, node, could_match)
  claim outcome is :out_of_date or every other: Node {
    wins(edges, pairs, bar, node, other, could_match)
      == (outcome is :won_by(winner) and winner == other)
  }
}

// Whether every poll that may have a new winner, and one node of every pair that may be accepted,
// is on the agenda or is having its turn.
spec fn Search.is_scheduled(
  self,
  edges: Edges,
  pairs: [Pair],
  could_match: pure fn(Node, Node) -> Bool,
  turn: Node?,
) -> Bool {
  @asks_few_enough(edges)
    and @has_polls_due(edges, pairs, turn)
    and @has_pairs_due(edges, pairs, could_match, turn)
}

// Whether a node with fewer than the fewest voters can't have the usual votes.
spec fn Search.asks_few_enough(self, edges: Edges) -> Bool {
  too_few = @fewest_voters - 1
  (if edges.labeled.is_empty() { too_few } else { 2 * too_few })
    < @bar.fewest_votes(is_lowered: false)
}

spec fn Search.has_polls_due(self, edges: Edges, pairs: [Pair], turn: Node?) -> Bool {
  every node: Node {
    node >= @standings.size
      or is_taken(pairs, node)
      or (has_voters(@standings, edges, pairs, node)
        and (turn == node or not @is_overlooked(edges, node)))
  }
}

spec fn Search.has_pairs_due(
  self,
  edges: Edges,
  pairs: [Pair],
  could_match: pure fn(Node, Node) -> Bool,
  turn: Node?,
) -> Bool {
  every a: Node {
    every b: Node {
      if max(a, b) < @standings.size and are_winners(edges, pairs, @bar, a, b, could_match) {
        not is_taken(pairs, a)
          and not is_taken(pairs, b)
          and (turn == a or turn == b or @agenda.has(a) or @agenda.has(b))
      }
    }
  }
}

spec fn has_voters(standings: [Standing], edges: Edges, pairs: [Pair], node: Node) -> Bool {
  every other: Node {
    first_votes(edges.all, pairs, node, other) <= voters_of(standings, node)
  }
}

spec fn Search.has_enough_voters(self, edges: Edges, node: Node) -> Bool {
  voters_of(@standings, node) >= @fewest_voters or @bar.is_lowered_at(edges, node)
}

spec fn Search.is_overlooked(self, edges: Edges, node: Node) -> Bool {
  outcome_of(@standings, node) is :out_of_date
    and @has_enough_voters(edges, node)
    and not @agenda.has(node)
}

spec fn keeps_schedule(before: Search, after: Search, edges: Edges) -> Bool {
  after.standings.size == before.standings.size
    and after.fewest_voters == before.fewest_voters
    and every node: Node {
      (after.agenda.has(node) or not before.agenda.has(node))
        and (before.is_overlooked(edges, node) or not after.is_overlooked(edges, node))
    }
}

// Whether nothing has changed about who's waiting, except that polls may be up to date.
spec fn has_polled(before: Search, after: Search, edges: Edges) -> Bool {
  keeps_schedule(before, after, edges) and every other: Node {
    voters_of(after.standings, other) == voters_of(before.standings, other)
  }
}

// Whether the only polls that aren't out of date are those that the announced pairs don't vote in.
spec fn Search.has_started(self, edges: Edges, pairs: [Pair], announced: [Pair]) -> Bool {
  every node: Node {
    node >= @standings.size
      or is_taken(pairs, node)
      or (has_voters(@standings, edges, announced, node)
        and not @is_overlooked(edges, node)
        and match outcome_of(@standings, node) {
          :out_of_date => true
          :won_by(_) | :tied(_, _) => false
          :no_winner => voters_of(@standings, node) == 0
        })
  }
}

proof fn taken_node_needs_no_turn(
  search: Search,
  edges: Edges,
  pairs: [Pair],
  node: Node,
  could_match: pure fn(Node, Node) -> Bool,
) {
  require search.is_scheduled(edges, pairs, could_match, turn: node)
  claim if is_taken(pairs, node) { search.is_scheduled(edges, pairs, could_match, turn: none) }
}

// A node's turn can end once it's been polled, unless it and its winner agree and neither is due.
proof fn turn_can_end(
  before: Search,
  after: Search,
  edges: Edges,
  pairs: [Pair],
  node: Node,
  winner: Node?,
  could_match: pure fn(Node, Node) -> Bool,
) {
  can_end = if winner is some(other) {
    outcome_of(after.standings, other) is :out_of_date
      or not wins(edges, pairs, after.bar, other, node, could_match)
  }

  require before.is_scheduled(edges, pairs, could_match, turn: node)
  require after.bar == before.bar, has_polled(before, after, edges)
  require outcome_of(after.standings, node) is not :out_of_date
  require every other: Node {
    wins(edges, pairs, after.bar, node, other, could_match) == (winner == other)
  }

  claim after.is_scheduled(edges, pairs, could_match, turn: node)
  claim if winner is some(other) { not is_taken(pairs, other) }
  claim if can_end { after.is_scheduled(edges, pairs, could_match, turn: none) }

  winners_have_votes(edges, pairs, after.bar, could_match)
  prove after.has_polls_due(edges, pairs, turn: none)
  prove after.has_pairs_due(edges, pairs, could_match, turn: node)
  if can_end {
    prove every other: Node {
      if other < after.standings.size
          and winner == other
          and wins(edges, pairs, after.bar, other, node, could_match) {
        after.agenda.has(node) or after.agenda.has(other)
      }
    } by {
      prove after.has_enough_voters(edges, other)
    }

    prove every a: Node {
      every b: Node {
        if max(a, b) < after.standings.size
            and are_winners(edges, pairs, after.bar, a, b, could_match) {
          after.agenda.has(a) or after.agenda.has(b)
        }
      }
    } by {
      cases a == node, b == node
    }
  }
}

proof fn waiting_ends_turn(
  before: Search,
  after: Search,
  edges: Edges,
  pairs: [Pair],
  node: Node,
  could_match: pure fn(Node, Node) -> Bool,
) {
  require before.is_scheduled(edges, pairs, could_match, turn: node)
  require after.bar == before.bar, has_polled(before, after, edges), after.agenda.has(node)
  claim after.is_scheduled(edges, pairs, could_match, turn: none)
}

proof fn announcing_starts(
  before: Search,
  between: Search,
  after: Search,
  edges: Edges,
  pairs: [Pair],
  at: Int,
) {
  require 0 <= at < pairs.size, before.has_started(edges, pairs, pairs[..at])
  require edges.all == before.counter.lists.kinds.edges
  require has_announced(before, between, edges, pairs, pairs[at].left, pairs[at].right)
  require has_announced(between, after, edges, pairs, pairs[at].right, pairs[at].left)
  claim after.has_started(edges, pairs, pairs[..at + 1])
}

proof fn one_vote_per_neighbor(edges: Edges, earlier: [Pair], pair: Pair, node: Node) {
  claim every other: Node {
    first_votes(edges.all, earlier + [pair], node, other)
      <= first_votes(edges.all, earlier, node, other)
        + Int(ways_between(edges.all, pair.left, node) != 0)
        + Int(ways_between(edges.all, pair.right, node) != 0)
  }
}

proof fn starts_current(
  search: Search,
  edges: Edges,
  pairs: [Pair],
  could_match: pure fn(Node, Node) -> Bool,
) {
  require search.counter.bar == search.bar, search.counter.is_ready(edges, pairs)
  require search.counter.lists.kinds.are_kept_by(could_match),
    search.has_started(edges, pairs, pairs)
  require search.asks_few_enough(edges)
  claim search.is_current(edges, pairs, could_match)
  claim search.is_scheduled(edges, pairs, could_match, turn: none)
}

proof fn announcing_keeps_schedule(
  before: Search,
  between: Search,
  after: Search,
  edges: Edges,
  earlier: [Pair],
  pair: Pair,
  one: Node,
  other: Node,
  could_match: pure fn(Node, Node) -> Bool,
) {
  pairs = earlier + [pair]

  require pair.left == min(one, other), pair.right == max(one, other)
  require before.is_current(edges, earlier, could_match),
    after.is_current(edges, pairs, could_match)
  require before.is_scheduled(edges, earlier, could_match, turn: one)
  require has_announced(before, between, edges, pairs, one, other),
    has_announced(between, after, edges, pairs, other, one)

  claim after.is_scheduled(edges, pairs, could_match, turn: none)

  prove every node: Node {
    is_taken(pairs, node) == (is_taken(earlier, node) or node == one or node == other)
  }

  prove every node: Node {
    node >= after.standings.size
      or is_taken(pairs, node)
      or has_voters(after.standings, edges, pairs, node)
  } by {
    one_vote_per_neighbor(edges, earlier, pair, node)
  }

  winners_have_votes(edges, pairs, after.bar, could_match)

  // A poll with a new winner has been reopened.
  prove every a: Node {
    every b: Node {
      if a < after.standings.size
          and not is_taken(pairs, a)
          and wins(edges, pairs, after.bar, a, b, could_match) {
        after.agenda.has(a) or wins(edges, earlier, before.bar, a, b, could_match)
      }
    }
  } by {
    if outcome_of(after.standings, a) is not :out_of_date {
      outcome_is_right(
        outcome_of(after.standings, a),
        after.watchers,
        edges,
        pairs,
        after.bar,
        a,
        could_match,
      )
    }
  }
}

proof fn winners_have_votes(
  edges: Edges,
  pairs: [Pair],
  bar: Bar,
  could_match: pure fn(Node, Node) -> Bool,
) {
  claim every node: Node {
    every winner: Node {
      if wins(edges, pairs, bar, node, winner, could_match) {
        not is_taken(pairs, winner)
          and votes(edges, pairs, node, winner) >= bar.fewest_votes_at(edges, node)
      }
    }
  }
}

spec fn has_recorded(
  before: Search,
  after: Search,
  node: Node,
  poll: Poll,
  fewest_votes: Int,
) -> Bool {
  after.bar == before.bar
    and after.standings.size == before.standings.size
    and identical(after.counter, before.counter)
    and (every other: Node {
      other == node or outcome_of(after.standings, other) == outcome_of(before.standings, other)
    })
    and (every a: Node {
      every b: Node {
        not watches(before.watchers, a, b) or watches(after.watchers, a, b)
      }
    })
    and if poll.most_votes() >= fewest_votes and not poll.is_settled(before.bar) {
      outcome_of(after.standings, node) is :out_of_date
        and node < after.standings.size
        and after.standings[node].most_votes == poll.most_votes()
    } else if poll.winner(fewest_votes) is some(winner) {
      outcome_of(after.standings, node) == :won_by(winner.node)
        and watches(after.watchers, node, winner.node)
    } else if poll.leader is some(leader) and leader.votes >= fewest_votes {
      poll.rival is some(rival)
        and outcome_of(after.standings, node) == :tied(leader.node, rival.node)
        and watches(after.watchers, node, leader.node)
        and watches(after.watchers, node, rival.node)
    } else {
      outcome_of(after.standings, node) is :no_winner
    }
}

proof fn recording_keeps_current(
  before: Search,
  after: Search,
  edges: Edges,
  pairs: [Pair],
  node: Node,
  poll: Poll,
  could_match: pure fn(Node, Node) -> Bool,
) {
  fewest_votes = before.bar.fewest_votes_at(edges, node)

  require before.is_current(edges, pairs, could_match)
  require has_recorded(before, after, node, poll, fewest_votes)
  require poll.sums_up_over_floor(edges, pairs, before.bar, node, could_match)

  claim after.is_current(edges, pairs, could_match)

  if poll.is_settled(before.bar) {
    winner_wins(poll, edges, pairs, before.bar, node, could_match)
  }

  prove holds(
    outcome_of(after.standings, node),
    after.watchers,
    edges,
    pairs,
    after.bar,
    node,
    could_match,
  )
}

// Whether a node has one more voter, and only kept its outcome if that survives.
spec fn has_added_voter(
  before: Search,
  after: Search,
  edges: Edges,
  node: Node,
  taken: Node,
  partner: Node,
) -> Bool {
  outcome = outcome_of(after.standings, node)
  after.bar == before.bar
    and identical(after.counter, before.counter)
    and identical(after.watchers, before.watchers)
    and keeps_schedule(before, after, edges)
    and (outcome is :out_of_date
      or (outcome == outcome_of(before.standings, node)
        and survives(outcome, before.counter.lists, node, taken, partner)))
    and every other: Node {
      voters_of(after.standings, other) == voters_of(before.standings, other) + Int(other == node)
        and (other == node
          or outcome_of(after.standings, other) == outcome_of(before.standings, other))
    }
}

// Whether the polls of a taken node's watchers were reopened, and those of its neighbors unless
// their outcomes survive.
spec fn has_announced(
  before: Search,
  after: Search,
  edges: Edges,
  pairs: [Pair],
  taken: Node,
  partner: Node,
) -> Bool {
  after.bar == before.bar
    and identical(after.counter, before.counter)
    and keeps_schedule(before, after, edges)
    and (every node: Node {
      is_taken(pairs, node)
        or voters_of(after.standings, node)
          == voters_of(before.standings, node) + Int(ways_between(edges.all, taken, node) != 0)
    })
    and (every a: Node {
      every b: Node {
        b == taken or watches(before.watchers, a, b) == watches(after.watchers, a, b)
      }
    })
    and every node: Node {
      is_taken(pairs, node)
        or outcome_of(after.standings, node) is :out_of_date
        or (outcome_of(after.standings, node) == outcome_of(before.standings, node)
          and not watches(before.watchers, node, taken)
          and survives(
            outcome_of(before.standings, node),
            before.counter.lists,
            node,
            taken,
            partner,
          ))
    }
}

proof fn announcing_keeps_current(
  before: Search,
  between: Search,
  after: Search,
  edges: Edges,
  earlier: [Pair],
  pair: Pair,
  one: Node,
  other: Node,
  could_match: pure fn(Node, Node) -> Bool,
) {
  pairs = earlier + [pair]

  require pair.left == min(one, other), pair.right == max(one, other), one != other
  require before.is_current(edges, earlier, could_match)
  require has_announced(before, between, edges, pairs, one, other),
    has_announced(between, after, edges, pairs, other, one)

  claim after.is_current(edges, pairs, could_match)

  stays_ready(before.counter, edges, earlier, pairs)
  prove every node: Node {
    node >= after.standings.size
      or is_taken(pairs, node)
      or holds(
        outcome_of(after.standings, node),
        after.watchers,
        edges,
        pairs,
        after.bar,
        node,
        could_match,
      )
  } by {
    prove outcome_of(after.standings, node) == outcome_of(before.standings, node)
    outcome_survives(
      outcome_of(before.standings, node),
      before.watchers,
      after.watchers,
      before.counter.lists,
      earlier,
      pair,
      before.bar,
      node,
      could_match,
    )
  }
}

// An outcome still holds after a new pair, if it survives its votes and watches neither node.
proof fn outcome_survives(
  outcome: Outcome,
  before: [List<Node>],
  after: [List<Node>],
  lists: Lists,
  earlier: [Pair],
  pair: Pair,
  bar: Bar,
  node: Node,
  could_match: pure fn(Node, Node) -> Bool,
) {
  edges = lists.edges()
  pairs = earlier + [pair]

  require holds(outcome, before, edges, earlier, bar, node, could_match)
  require lists.kinds.are_kept_by(could_match)
  require survives(outcome, lists, node, pair.left, pair.right),
    survives(outcome, lists, node, pair.right, pair.left)
  require every other: Node {
    if watches(before, node, other) {
      other != pair.left and other != pair.right and watches(after, node, other)
    }
  }

  claim holds(outcome, after, edges, pairs, bar, node, could_match)

  match outcome {
    :won_by(winner) => keeps_its_lead(lists, earlier, pair, node, winner, could_match)
    :tied(leader, rival) => {
      keeps_its_lead(lists, earlier, pair, node, leader, could_match)
      keeps_its_lead(lists, earlier, pair, node, rival, could_match)
    }
    :no_winner => {
      prove every other: Node {
        support(edges, pairs, node, other, could_match)
          <= support(edges, earlier, node, other, could_match)
      } by {
        support_after(edges, earlier, pair, node, other, could_match)
      }
    }
    :out_of_date => {}
  }
}

// No candidate gains on one that gets as many of a new pair's votes as any.
proof fn keeps_its_lead(
  lists: Lists,
  earlier: [Pair],
  pair: Pair,
  node: Node,
  candidate: Node,
  could_match: pure fn(Node, Node) -> Bool,
) {
  edges = lists.edges()
  pairs = earlier + [pair]
  gain = support(edges, pairs, node, candidate, could_match)
    - support(edges, earlier, node, candidate, could_match)

  require lists.kinds.are_kept_by(could_match), candidate != pair.left, candidate != pair.right
  require support(edges, earlier, node, candidate, could_match) > 0
  require survives(:won_by(candidate), lists, node, pair.left, pair.right),
    survives(:won_by(candidate), lists, node, pair.right, pair.left)

  claim gain >= 0
  claim every other: Node {
    support(edges, pairs, node, other, could_match)
      <= support(edges, earlier, node, other, could_match) + gain
  } by {
    support_after(edges, earlier, pair, node, other, could_match)
  }

  support_after(edges, earlier, pair, node, candidate, could_match)
}

proof fn support_after(
  edges: Edges,
  earlier: [Pair],
  pair: Pair,
  node: Node,
  other: Node,
  could_match: pure fn(Node, Node) -> Bool,
) {
  is_open = could_match(node, other)
    and not is_taken(earlier, other)
    and other != pair.left
    and other != pair.right

  claim support(edges, earlier + [pair], node, other, could_match)
    == if is_open {
      support(edges, earlier, node, other, could_match)
        + votes_by(edges, node, pair.left, other, pair.right)
        + votes_by(edges, node, pair.right, other, pair.left)
    } else {
      0
    }

  votes_of_one_more(edges.all, earlier, pair, node, other)
  second_votes_of_one_more(edges, earlier, pair, node, other)
}

proof fn votes_cross_sides(matching: Matching, edges: Edges, a: Node, b: Node) {
  require keeps_sides_apart(edges.all, matching.left_count), votes(edges, matching.pairs, a, b) > 0
  claim (a < matching.left_count) != (b < matching.left_count)
}
