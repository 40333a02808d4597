// Why the counter's shortcuts don't change a poll.

part of counter

spec fn Voter.backs(self, edges: Edges, other: Node) -> Bool {
  match @vote {
    :first(ways) => (ways_between(edges.all, @partner, other) & ways) != 0
    :second(node, neighbor) => are_labeled_alike(edges.labeled, node, neighbor, other, @partner)
  }
}

// How many of the first few voters vote for a candidate.
spec fn backers(edges: Edges, voters: [Voter], few: Int, other: Node) -> Int {
  opaque

  claim result >= 0 and (few > 0 or result == 0)

  voters[..few.clamp(0, voters.size)].count(voter => voter.backs(edges, other))
}

spec fn are_voters(voters: [Voter], edges: Edges, pairs: [Pair], node: Node) -> Bool {
  every other: Node {
    backers(edges, voters, voters.size, other) == votes(edges, pairs, node, other)
  }
}

// Whether this is one of the voter's lists.
spec fn Voter.reads(self, edges: Edges, source: Source) -> Bool {
  source.hub == @partner and match @vote {
    :first(_) => source.label is none
    :second(node, neighbor) =>
      source.label is some(label) and ways_with(edges.labeled, node, neighbor, label) != 0
  }
}

// Whether it votes in this node's poll, and has the weight of its longest list.
spec fn Voter.is_for(self, lists: Lists, node: Node) -> Bool {
  kind = lists.kinds.kind_of(node)
  match @vote {
    :first(_) => @weight == lists.kinds.weight_of(@partner, kind)
    :second(polled, neighbor) => polled == node
      and not lists.labels.edges.is_empty()
      and every label: Label {
        ways_with(lists.labels.edges, node, neighbor, label) == 0
          or lists.size_of(@partner, label, kind) <= @weight
      }
  }
}

spec fn are_shortest_first(voters: [Voter], lists: Lists, node: Node) -> Bool {
  opaque
  (every voter in voters { voter.is_for(lists, node) }) and every j in 0..voters.size {
    every i in 0..j { voters[i].weight <= voters[j].weight }
  }
}

// Whether the node's voters have been found, and just the first few have been tallied.
spec fn Counter.is_polling(
  self,
  network: Network,
  pairs: [Pair],
  node: Node,
  tallied: Int,
  could_match: pure fn(Node, Node) -> Bool,
) -> Bool {
  @lists.kinds.edges == network.edges
    and @lists.kinds.are_kept_by(could_match)
    and are_voters(@voters, @lists.edges(), pairs, node)
    and are_shortest_first(@voters, @lists, node)
    and are_tallied(@counts, @counted, @lists, pairs, node, @voters, tallied)
}

// Whether all the lists of the second voters in a range are here, and each has its true weight.
spec fn has_label_lists(
  found: [LabelList],
  voters: [Voter],
  lists: Lists,
  node: Node,
  from: Int,
  to: Int,
) -> Bool {
  (every list in found {
    list.weight == lists.weight_of(list.source, lists.kinds.kind_of(node))
  })
    and every at, voter in voters {
      every source: Source {
        if from <= at < to and source.label is not none and voter.reads(lists.edges(), source) {
          any list in found { list.voter == at and list.source == source }
        }
      }
    }
}

// The same for all the voters from a position on, in order of weight and then of voter.
spec fn are_label_lists(
  found: [LabelList],
  voters: [Voter],
  lists: Lists,
  node: Node,
  from: Int,
) -> Bool {
  has_label_lists(found, voters, lists, node, from, voters.size) and every j in 0..found.size {
    every i in 0..j {
      (found[i].weight, found[i].voter) <= (found[j].weight, found[j].voter)
    }
  }
}

// Whether the counts have the votes of just the first few voters, for the unmatched nodes of this
// one's kind.
spec fn are_tallied(
  counts: [u32],
  counted: [Node],
  lists: Lists,
  pairs: [Pair],
  node: Node,
  voters: [Voter],
  few: Int,
) -> Bool {
  every other: Node {
    is_counted(
      counts,
      counted,
      lists,
      pairs,
      node,
      other,
      backers(lists.edges(), voters, few, other),
    )
  }
}

spec fn is_counted(
  counts: [u32],
  counted: [Node],
  lists: Lists,
  pairs: [Pair],
  node: Node,
  other: Node,
  votes: Int,
) -> Bool {
  count = if lists.kinds.kind_of(other) == lists.kinds.kind_of(node) { votes } else { 0 }
  found = count_of(counts, other)
  if found == retired {
    is_taken(pairs, other)
  } else {
    found == count and (found == 0 or counted.has(other))
  }
}

spec fn count_of(counts: [u32], other: Node) -> Int { counts.get(other) else 0 }

spec fn are_listed(counts: [u32], counted: [Node]) -> Bool {
  every other: Node {
    count_of(counts, other) == 0 or count_of(counts, other) == retired or counted.has(other)
  }
}

spec fn are_open(
  rosters: Map<(Source, Kind), Roster>,
  twins: Twins,
  lists: Lists,
  pairs: [Pair],
) -> Bool {
  twins.are_true(lists)
    and every list, groups in rosters { is_roster(groups, lists, pairs, list.0, list.1) }
}

// Accepting more pairs leaves a counter ready.
pub proof fn stays_ready(counter: Counter, edges: Edges, earlier: [Pair], later: [Pair]) {
  require counter.is_ready(edges, earlier), earlier.is_prefix_of(later)
  claim counter.is_ready(edges, later)
}

proof fn backs_if_alike(edges: Edges, node: Node, link: Link, voter: Voter) {
  require link.ways == ways_between(edges.all, node, link.neighbor),
    voter.vote == :first(reversed(link.ways))
  claim every other: Node {
    voter.backs(edges, other)
      == are_joined_alike(edges.all, node, link.neighbor, other, voter.partner)
  }
}

proof fn one_more_voter(edges: Edges, voters: [Voter], at: Int, other: Node) {
  require 0 <= at < voters.size
  claim backers(edges, voters, at + 1, other)
    == backers(edges, voters, at, other) + Int(voters[at].backs(edges, other))
}

// A voter backs a candidate by one of its lists, and so backs any that's on it in the same way.
proof fn backs_by_a_list(edges: Edges, voter: Voter, a: Node, b: Node) {
  require voter.backs(edges, a)
  claim any source: Source {
    voter.reads(edges, source)
      and source.ways_to(edges, a) != 0
      and (voter.backs(edges, b) or source.ways_to(edges, a) != source.ways_to(edges, b))
  }

  match voter.vote {
    :first(_) => { prove voter.reads(edges, Source { hub: voter.partner }) }
    :second(node, neighbor) => {
      prove every label: Label {
        ways_with(edges.labeled, node, neighbor, label) == 0
          or voter.reads(edges, Source { hub: voter.partner, label })
      }
    }
  }
}

// Whether a candidate has no vote from the voters before this position, and is on none of the later
// ones' lists that are shorter than this one.
spec fn is_only_on_heavier(
  lists: Lists,
  node: Node,
  voters: [Voter],
  at: Int,
  source: Source,
  other: Node,
) -> Bool {
  opaque
  kind = lists.kinds.kind_of(node)
  backers(lists.edges(), voters, at, other) == 0 and every i, voter in voters {
    every list: Source {
      if i >= at and voter.reads(lists.edges(), list) and list.ways_to(lists.edges(), other) != 0 {
        lists.weight_of(list, kind) >= lists.weight_of(source, kind)
      }
    }
  }
}

// The lists that are at least as long as a roster's treat a group on it alike. So a member that's
// only on those has no more votes than the later voters give to any other member.
proof fn same_later_votes(
  lists: Lists,
  pairs: [Pair],
  node: Node,
  voters: [Voter],
  at: Int,
  source: Source,
  group: [Node],
  sample: Node,
) {
  edges = lists.edges()
  later = backers(edges, voters, voters.size, sample) - backers(edges, voters, at, sample)

  require 0 <= at < voters.size, are_voters(voters, edges, pairs, node)
  require are_alike(group, lists, source, lists.kinds.kind_of(node)), group.has(sample)

  claim every other in group {
    not is_only_on_heavier(lists, node, voters, at, source, other)
      or votes(edges, pairs, node, other) <= later
  }

  prove every other in group {
    if is_only_on_heavier(lists, node, voters, at, source, other) {
      votes(edges, pairs, node, other) <= later
    }
  } by {
    prove every i in at..voters.size {
      if voters[i].backs(edges, other) { voters[i].backs(edges, sample) }
    } by {
      backs_by_a_list(edges, voters[i], other, sample)
    }

    fewer_backers(edges, voters, at, voters.size, other, sample)
  }
}

proof fn fewer_backers(edges: Edges, voters: [Voter], from: Int, to: Int, a: Node, b: Node) {
  require 0 <= from <= to <= voters.size
  require every i in from..to { not voters[i].backs(edges, a) or voters[i].backs(edges, b) }
  decreases to
  claim backers(edges, voters, to, a) - backers(edges, voters, from, a)
    <= backers(edges, voters, to, b) - backers(edges, voters, from, b)

  if to > from { fewer_backers(edges, voters, from, to - 1, a, b) }
}

// Each voter that's left can add at most one vote.
proof fn votes_so_far(
  edges: Edges,
  pairs: [Pair],
  node: Node,
  voters: [Voter],
  at: Int,
  other: Node,
) {
  require are_voters(voters, edges, pairs, node), 0 <= at <= voters.size
  claim votes(edges, pairs, node, other) <= backers(edges, voters, at, other) + voters.size - at
}

spec fn are_ceilings(ceilings: Ceilings, edges: Edges, voters: [Voter], at: Int) -> Bool {
  opaque
  every other, most in ceilings {
    backers(edges, voters, voters.size, other) - backers(edges, voters, at, other) <= most
  }
}

spec fn are_clear(counts: [u32], pairs: [Pair]) -> Bool {
  every other: Node {
    count_of(counts, other) == 0 or (count_of(counts, other) == retired and is_taken(pairs, other))
  }
}

// Whether the poll covers every candidate that one of the first few voters votes for.
spec fn covers_backed(
  poll: Poll,
  edges: Edges,
  pairs: [Pair],
  bar: Bar,
  node: Node,
  could_match: pure fn(Node, Node) -> Bool,
  voters: [Voter],
  few: Int,
) -> Bool {
  every other: Node {
    backers(edges, voters, few, other) == 0
      or poll.covers(bar, other, support(edges, pairs, node, other, could_match))
  }
}

// Whether it covers every candidate on a list.
spec fn covers_list(
  poll: Poll,
  edges: Edges,
  pairs: [Pair],
  bar: Bar,
  node: Node,
  could_match: pure fn(Node, Node) -> Bool,
  source: Source,
) -> Bool {
  every other: Node {
    source.ways_to(edges, other) == 0
      or poll.covers(bar, other, support(edges, pairs, node, other, could_match))
  }
}

spec fn covers_lists(
  poll: Poll,
  edges: Edges,
  pairs: [Pair],
  bar: Bar,
  node: Node,
  could_match: pure fn(Node, Node) -> Bool,
  label_lists: [LabelList],
  few: Int,
) -> Bool {
  every at, list in label_lists {
    at >= few or covers_list(poll, edges, pairs, bar, node, could_match, list.source)
  }
}

// Whether it covers every candidate that could have been seen before a list is read.
spec fn covers_lighter(
  poll: Poll,
  lists: Lists,
  pairs: [Pair],
  bar: Bar,
  node: Node,
  could_match: pure fn(Node, Node) -> Bool,
  voters: [Voter],
  at: Int,
  source: Source,
) -> Bool {
  every other: Node {
    is_only_on_heavier(lists, node, voters, at, source, other)
      or poll.covers(bar, other, support(lists.edges(), pairs, node, other, could_match))
  }
}

spec fn covers_all(
  poll: Poll,
  edges: Edges,
  pairs: [Pair],
  bar: Bar,
  node: Node,
  could_match: pure fn(Node, Node) -> Bool,
  group: [Node],
) -> Bool {
  every other in group {
    poll.covers(bar, other, support(edges, pairs, node, other, could_match))
  }
}

// Whether whoever was covered still is.
spec fn covers_more(before: Poll, after: Poll, bar: Bar) -> Bool {
  after.floor == before.floor
    and after.cutoff(bar) >= before.cutoff(bar)
    and if before.leader is some(leader) { after.covers(bar, leader.node, leader.votes) }
}

proof fn covers_still_more(
  first: Poll,
  second: Poll,
  third: Poll,
  edges: Edges,
  pairs: [Pair],
  bar: Bar,
  node: Node,
  could_match: pure fn(Node, Node) -> Bool,
) {
  require first.is_honest(edges, pairs, bar, node, could_match), covers_more(first, second, bar)
  require second.is_honest(edges, pairs, bar, node, could_match), covers_more(second, third, bar)
  claim covers_more(first, third, bar)
}

spec fn only_lost_taken(before: [Node], after: [Node], pairs: [Pair]) -> Bool {
  (every member in after { before.has(member) })
    and every member in before { is_taken(pairs, member) or after.has(member) }
}

// Any other candidate has at most one vote for each voter that's left.
proof fn rest_cant_matter(
  poll: Poll,
  edges: Edges,
  pairs: [Pair],
  bar: Bar,
  node: Node,
  could_match: pure fn(Node, Node) -> Bool,
  voters: [Voter],
  few: Int,
) {
  require are_voters(voters, edges, pairs, node), 0 <= few <= voters.size
  claim if voters.size - few <= poll.cutoff(bar)
      and covers_backed(poll, edges, pairs, bar, node, could_match, voters, few) {
    every other: Node {
      poll.covers(bar, other, support(edges, pairs, node, other, could_match))
    }
  }

  prove every other: Node {
    support(edges, pairs, node, other, could_match)
      <= backers(edges, voters, few, other) + voters.size - few
  }
}

proof fn heavier_cant_matter(
  poll: Poll,
  lists: Lists,
  pairs: [Pair],
  bar: Bar,
  node: Node,
  could_match: pure fn(Node, Node) -> Bool,
  voters: [Voter],
  at: Int,
  source: Source,
) {
  edges = lists.edges()

  require are_voters(voters, edges, pairs, node), 0 <= at <= voters.size
  require covers_lighter(poll, lists, pairs, bar, node, could_match, voters, at, source)

  claim if voters.size - at <= poll.cutoff(bar) {
    covers_list(poll, edges, pairs, bar, node, could_match, source)
  }

  rest_cant_matter(poll, edges, pairs, bar, node, could_match, voters, at)
}

// The lists are read in order of weight, so all the shorter ones have been.
proof fn lighter_are_read(
  poll: Poll,
  lists: Lists,
  pairs: [Pair],
  bar: Bar,
  node: Node,
  could_match: pure fn(Node, Node) -> Bool,
  voters: [Voter],
  label_lists: [LabelList],
  next: Int,
  at: Int,
  source: Source,
) {
  edges = lists.edges()
  weight = lists.weight_of(source, lists.kinds.kind_of(node))

  require 0 <= at < voters.size, 0 <= next, are_shortest_first(voters, lists, node)
  require are_label_lists(label_lists, voters, lists, node, at), weight <= voters[at].weight
  require next >= label_lists.size or weight <= label_lists[next].weight
  require covers_backed(poll, edges, pairs, bar, node, could_match, voters, at)
  require covers_lists(poll, edges, pairs, bar, node, could_match, label_lists, next)

  claim covers_lighter(poll, lists, pairs, bar, node, could_match, voters, at, source)

  prove every i in at..voters.size {
    every list: Source {
      if voters[i].reads(edges, list)
          and lists.weight_of(list, lists.kinds.kind_of(node)) < weight {
        covers_list(poll, edges, pairs, bar, node, could_match, list)
      }
    }
  }
}

// Once all of a voter's lists have been read, everyone that it votes for is covered.
proof fn voter_is_done(
  poll: Poll,
  lists: Lists,
  pairs: [Pair],
  bar: Bar,
  node: Node,
  could_match: pure fn(Node, Node) -> Bool,
  voters: [Voter],
  label_lists: [LabelList],
  next: Int,
  at: Int,
) {
  edges = lists.edges()

  require 0 <= at < voters.size, 0 <= next, are_shortest_first(voters, lists, node)
  require are_label_lists(label_lists, voters, lists, node, at)
  require next >= label_lists.size
    or (label_lists[next].weight, label_lists[next].voter) > (voters[at].weight, at)
  require covers_backed(poll, edges, pairs, bar, node, could_match, voters, at)
  require covers_lists(poll, edges, pairs, bar, node, could_match, label_lists, next)
  require if voters[at].vote is :first(_) {
    covers_list(poll, edges, pairs, bar, node, could_match, Source { hub: voters[at].partner })
  }

  claim covers_backed(poll, edges, pairs, bar, node, could_match, voters, at + 1)

  prove every list: Source {
    if voters[at].reads(edges, list) {
      covers_list(poll, edges, pairs, bar, node, could_match, list)
    }
  }

  prove every other: Node {
    backers(edges, voters, at + 1, other) == 0
      or poll.covers(bar, other, support(edges, pairs, node, other, could_match))
  } by {
    if voters[at].backs(edges, other) { backs_by_a_list(edges, voters[at], other, other) }
  }
}
