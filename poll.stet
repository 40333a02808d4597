// Decides which of one node's candidates leads, and whether its lead is clear.

import ./matching { Pair }
import ./network { Network, Node, has_one_neighbor }
import ./votes { Edges, support }

// An unmatched node that passes the caller's test and has at least one vote.
pub data Candidate { node: Node, votes: Size }

// What it takes to win a poll. With match_dead_ends, one vote is enough in a dead end's. A pair has
// to win the polls of both its nodes, so that only helps a pair of two dead ends.
pub data Bar { min_votes: Int, margin: Int, match_dead_ends: Bool = false }
  where min_votes >= 1 and margin >= 1

// Whether one vote is enough in a node's poll.
pub fn Bar.is_lowered(self, network: Network, node: Node) -> Bool {
  @match_dead_ends and network.is_dead_end(node)
}

// The fewest votes that can win a poll. The margin counts too, since a rival may have no votes.
pub fn Bar.fewest_votes(self, is_lowered: Bool) -> Int {
  if is_lowered { @margin } else { max(@min_votes, @margin) }
}

pub spec fn Bar.is_lowered_at(self, edges: Edges, node: Node) -> Bool {
  @match_dead_ends and has_one_neighbor(edges.all, node)
}

pub spec fn Bar.fewest_votes_at(self, edges: Edges, node: Node) -> Int {
  @fewest_votes(@is_lowered_at(edges, node))
}

// No candidate has more votes than the leader. The rival is one that it doesn't lead by the margin.
// Candidates with no more votes than the floor are left out, which makes a poll quicker to hold.
pub data Poll { leader: Candidate? = none, rival: Candidate? = none, floor: u32 = 0 }

// The candidate that has enough votes and a clear lead, if there is one.
pub fn Poll.winner(self, fewest_votes: Int) -> Candidate? {
  leader = try @leader
  if leader.votes >= fewest_votes and @rival is none { leader } else { none }
}

pub fn Poll.best_except(self, node: Node) -> Candidate? {
  if @leader?.node == node { @rival } else { @leader }
}

// A candidate with no more votes than this can't change the poll, and needn't be offered.
pub fn Poll.cutoff(self, bar: Bar) -> Size { max(@cutoff_without_floor(bar), @floor) }

// No candidate has more votes than this, even one that was left out.
pub fn Poll.most_votes(self) -> Size { max(@leader?.votes else 0, @floor) }

// Whether the candidates that were left out couldn't have changed it.
pub fn Poll.is_settled(self, bar: Bar) -> Bool { @floor <= @cutoff_without_floor(bar) }

fn Poll.cutoff_without_floor(self, bar: Bar) -> Size {
  leader = @leader else return 0
  if @rival is none { max(leader.votes - bar.margin, 0) } else { leader.votes }
}

// Takes a candidate into account. Offering it again changes nothing.
pub fn Poll.offer(edit self, candidate: Candidate, bar: Bar) {
  if candidate.votes <= @cutoff(bar) { return }
  leader = @leader else {
    @leader = candidate
    return
  }

  if candidate.node == leader.node { return }
  if candidate.votes > leader.votes {
    @rival = if candidate.votes - leader.votes < bar.margin { leader } else { none }
    @leader = candidate
  } else {
    @rival = candidate
  }
}

// Whether this is the node's true poll: its leader and rival are real, and nobody was overlooked.
pub spec fn Poll.sums_up(
  self,
  edges: Edges,
  pairs: [Pair],
  bar: Bar,
  node: Node,
  could_match: pure fn(Node, Node) -> Bool,
) -> Bool {
  @is_settled(bar) and @sums_up_over_floor(edges, pairs, bar, node, could_match)
}

// The same, except that candidates may have been left out.
pub spec fn Poll.sums_up_over_floor(
  self,
  edges: Edges,
  pairs: [Pair],
  bar: Bar,
  node: Node,
  could_match: pure fn(Node, Node) -> Bool,
) -> Bool {
  @is_honest(edges, pairs, bar, node, could_match) and every other: Node {
    @covers(bar, other, support(edges, pairs, node, other, could_match))
  }
}

// Whether the leader and the rival are candidates with just these votes, and are that close.
pub spec fn Poll.is_honest(
  self,
  edges: Edges,
  pairs: [Pair],
  bar: Bar,
  node: Node,
  could_match: pure fn(Node, Node) -> Bool,
) -> Bool {
  leader = @leader else return @rival is none
  leader.votes > 0
    and leader.votes == support(edges, pairs, node, leader.node, could_match)
    and if @rival is some(rival) {
      rival.votes > 0
        and rival.votes == support(edges, pairs, node, rival.node, could_match)
        and rival.node != leader.node
        and 0 <= leader.votes - rival.votes < bar.margin
    }
}

// Whether offering a candidate with these votes would change nothing.
pub spec fn Poll.covers(self, bar: Bar, other: Node, votes: Int) -> Bool {
  @leader?.node == other or votes <= @cutoff(bar)
}

// Whether a candidate has enough votes, and leads all of the node's others by the margin.
pub spec fn wins(
  edges: Edges,
  pairs: [Pair],
  bar: Bar,
  node: Node,
  winner: Node,
  could_match: pure fn(Node, Node) -> Bool,
) -> Bool {
  opaque
  most = support(edges, pairs, node, winner, could_match)
  most >= bar.fewest_votes_at(edges, node) and every other: Node {
    other == winner or most - support(edges, pairs, node, other, could_match) >= bar.margin
  }
}

// A true poll's winner is the candidate that wins, and it has none if none does.
pub proof fn winner_wins(
  poll: Poll,
  edges: Edges,
  pairs: [Pair],
  bar: Bar,
  node: Node,
  could_match: pure fn(Node, Node) -> Bool,
) {
  require poll.sums_up(edges, pairs, bar, node, could_match)
  claim every other: Node {
    wins(edges, pairs, bar, node, other, could_match)
      == (poll.winner(bar.fewest_votes_at(edges, node))?.node == other)
  }
}
