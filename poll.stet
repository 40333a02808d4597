// Decides which of one node's candidates leads, and whether its lead is clear.

import ./network { Node }

// An unmatched node that passes the caller's test and has at least one vote.
pub data Candidate { node: Node, votes: Size }

// What it takes to win a poll.
pub data Bar { min_votes: Int, margin: Int } where min_votes >= 1 and margin >= 1

// The fewest votes that can win. The margin counts too, since a rival may have no votes.
pub fn Bar.fewest_votes(self) -> Int { max(@min_votes, @margin) }

// No candidate has more votes than the leader. The rival is one that it doesn't lead by the margin.
pub data Poll { leader: Candidate? = none, rival: Candidate? = none }

// The candidate that has enough votes and a clear lead, if there is one.
pub fn Poll.winner(self, bar: Bar) -> Candidate? {
  leader = try @leader
  if leader.votes >= bar.fewest_votes() and @rival is none { leader } else { none }
}

pub fn Poll.best_except(self, node: Node) -> Candidate? {
  if @leader?.node == node { @rival } else { @leader }
}

// A candidate with no more votes than this can't change the poll, and needn't be offered.
pub fn Poll.cutoff(self, bar: Bar) -> Size {
  leader = @leader else return 0
  if @rival is none { max(leader.votes - bar.margin, 0) } else { leader.votes }
}

// Takes a candidate into account. Offering it again changes nothing.
pub fn Poll.offer(edit self, candidate: Candidate, bar: Bar) {
  if candidate.votes <= @cutoff(bar) { return }
  leader = @leader else {
    @leader = candidate
    return
  }

  if candidate.node == leader.node { return }
  if candidate.votes > leader.votes {
    @rival = if candidate.votes - leader.votes < bar.margin { leader } else { none }
    @leader = candidate
  } else {
    @rival = candidate
  }
}
