// Why the counter's shortcuts don't change a poll.

part of counter

spec fn Voter.backs(self, edges: [Edge], other: Node) -> Bool {
  match @vote {
    :first(ways) => (ways_between(edges, @partner, other) & ways) != 0
    :second(node, neighbor) => are_labeled_alike([], node, neighbor, other, @partner)
  }
}

// How many of the first few voters vote for a candidate.
spec fn backers(edges: [Edge], voters: [Voter], few: Int, other: Node) -> Int {
  opaque

  claim result >= 0 and (few > 0 or result == 0)

  voters[..few.clamp(0, voters.size)].count(voter => voter.backs(edges, other))
}

spec fn are_voters(voters: [Voter], edges: [Edge], pairs: [Pair], node: Node) -> Bool {
  every other: Node {
    backers(edges, voters, voters.size, other) == votes(edges, pairs, node, other)
  }
}

spec fn are_shortest_first(voters: [Voter], kinds: Kinds, node: Node) -> Bool {
  opaque
  kind = kinds.kind_of(node)
  every j in 0..voters.size {
    every i in 0..j {
      kinds.weight_of(voters[i].partner, kind) <= kinds.weight_of(voters[j].partner, kind)
    }
  }
}

// Whether the counts have the votes of just the first few voters, for the nodes of this one's kind.
spec fn are_tallied(
  counts: [u32],
  counted: [Node],
  kinds: Kinds,
  node: Node,
  voters: [Voter],
  few: Int,
) -> Bool {
  every other: Node {
    is_counted(counts, counted, kinds, node, other, backers(kinds.edges, voters, few, other))
  }
}

spec fn is_counted(
  counts: [u32],
  counted: [Node],
  kinds: Kinds,
  node: Node,
  other: Node,
  votes: Int,
) -> Bool {
  count = if kinds.kind_of(other) == kinds.kind_of(node) { votes } else { 0 }
  (counts.get(other) else 0) == count and (count == 0 or counted.has(other))
}

spec fn are_open(rosters: Map<(Source, Kind), Roster>, lists: Lists, pairs: [Pair]) -> Bool {
  every list, groups in rosters { is_roster(groups, lists, pairs, list.0, list.1) }
}

// Accepting more pairs leaves a counter ready.
pub proof fn stays_ready(counter: Counter, edges: [Edge], earlier: [Pair], later: [Pair]) {
  require counter.is_ready(edges, earlier), earlier.is_prefix_of(later)
  claim counter.is_ready(edges, later)
}

proof fn backs_if_alike(edges: [Edge], node: Node, link: Link, voter: Voter) {
  require link.ways == ways_between(edges, node, link.neighbor),
    voter.vote == :first(reversed(link.ways))
  claim every other: Node {
    voter.backs(edges, other) == are_joined_alike(edges, node, link.neighbor, other, voter.partner)
  }
}

proof fn one_more_voter(edges: [Edge], voters: [Voter], at: Int, other: Node) {
  require 0 <= at < voters.size
  claim backers(edges, voters, at + 1, other)
    == backers(edges, voters, at, other) + Int(voters[at].backs(edges, other))
}

// The voters whose lists are at least as long as a hub's treat a group on its roster alike.
proof fn same_later_votes(
  lists: Lists,
  node: Node,
  voters: [Voter],
  at: Int,
  group: [Node],
  a: Node,
  b: Node,
) {
  kinds = lists.kinds
  edges = kinds.edges

  require 0 <= at < voters.size, are_shortest_first(voters, kinds, node)
  require are_alike(group, lists, Source { hub: voters[at].partner }, kinds.kind_of(node)),
    group.has(a),
    group.has(b)

  claim backers(edges, voters, voters.size, a) - backers(edges, voters, at, a)
    == backers(edges, voters, voters.size, b) - backers(edges, voters, at, b)

  prove voters[at..].count(voter => voter.backs(edges, a))
    == voters[at..].count(voter => voter.backs(edges, b))
}

// Each voter that's left can add at most one vote.
proof fn votes_so_far(
  edges: [Edge],
  pairs: [Pair],
  node: Node,
  voters: [Voter],
  at: Int,
  other: Node,
) {
  require are_voters(voters, edges, pairs, node), 0 <= at <= voters.size
  claim votes(edges, pairs, node, other) <= backers(edges, voters, at, other) + voters.size - at
}

spec fn are_clear(counts: [u32]) -> Bool {
  every other: Node { (counts.get(other) else 0) == 0 }
}

// Whether the poll covers every candidate that one of the first few voters votes for.
spec fn covers_backed(
  poll: Poll,
  edges: [Edge],
  pairs: [Pair],
  bar: Bar,
  node: Node,
  could_match: pure fn(Node, Node) -> Bool,
  voters: [Voter],
  few: Int,
) -> Bool {
  every other: Node {
    backers(edges, voters, few, other) == 0
      or poll.covers(bar, other, support(edges, pairs, node, other, could_match))
  }
}

spec fn covers_all(
  poll: Poll,
  edges: [Edge],
  pairs: [Pair],
  bar: Bar,
  node: Node,
  could_match: pure fn(Node, Node) -> Bool,
  group: [Node],
) -> Bool {
  every other in group {
    poll.covers(bar, other, support(edges, pairs, node, other, could_match))
  }
}

// Whether whoever was covered still is.
spec fn covers_more(before: Poll, after: Poll, bar: Bar) -> Bool {
  after.cutoff(bar) >= before.cutoff(bar)
    and if before.leader is some(leader) { after.covers(bar, leader.node, leader.votes) }
}

spec fn only_lost_taken(before: [Node], after: [Node], pairs: [Pair]) -> Bool {
  (every member in after { before.has(member) })
    and every member in before { is_taken(pairs, member) or after.has(member) }
}

// Any other candidate has at most one vote for each voter that's left.
proof fn rest_cant_matter(
  poll: Poll,
  edges: [Edge],
  pairs: [Pair],
  bar: Bar,
  node: Node,
  could_match: pure fn(Node, Node) -> Bool,
  voters: [Voter],
  few: Int,
) {
  require are_voters(voters, edges, pairs, node), 0 <= few <= voters.size
  claim if voters.size - few <= poll.cutoff(bar)
      and covers_backed(poll, edges, pairs, bar, node, could_match, voters, few) {
    every other: Node {
      poll.covers(bar, other, support(edges, pairs, node, other, could_match))
    }
  }

  prove every other: Node {
    support(edges, pairs, node, other, could_match)
      <= backers(edges, voters, few, other) + voters.size - few
  }
}
