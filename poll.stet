// Counts the votes for one unmatched node's candidates.
//
// Votes are counted when they're needed and never stored. A matched pair of hubs votes for every
// pair of their neighbors, so a table of votes could take far more memory than the graphs do.

import ./matching { Matching }
import ./network { Network, Node, reversed }

pub data Candidate { node: Node, votes: Size }

// A node's two best candidates. A candidate is an unmatched node that passes the user's test and
// has at least one vote.
pub data Poll { first: Candidate? = none, second: Candidate? = none }

// What it takes to win a poll.
pub data Bar { min_votes: Int, margin: Int } where min_votes >= 1 and margin >= 1

// The fewest votes that can win. The margin counts too, since a rival may have no votes.
pub fn Bar.fewest_votes(self) -> Int { max(@min_votes, @margin) }

// The candidate that has enough votes and a clear lead, if there is one.
pub fn Poll.winner(self, bar: Bar) -> Candidate? {
  first = try @first
  has_lead = first.votes - votes_of(@second) >= bar.margin
  if first.votes >= bar.min_votes and has_lead { first } else { none }
}

pub fn Poll.best_except(self, node: Node) -> Candidate? {
  if @first?.node == node { @second } else { @first }
}

fn votes_of(candidate: Candidate?) -> Size { candidate?.votes else 0 }

fn Poll.offer(edit self, candidate: Candidate) {
  if candidate.votes > votes_of(@first) {
    @second = @first
    @first = candidate
  } else if candidate.votes > votes_of(@second) {
    @second = candidate
  }
}

// Scratch space that's reused from one poll to the next. Between polls, every count is 0.
pub type Counter { counts: List<u32>, counted: List<Node> = [] }

pub fn Counter.new(node_count: Size) -> Counter {
  Counter { counts: List<u32>.filled(node_count, 0) }
}

pub fn Counter.poll(
  edit self,
  network: Network,
  matching: Matching,
  node: Node,
  is_allowed: pure fn(Node) -> Bool,
) -> Poll {
  for link in network.links(node) {
    partner = matching.partner(link.neighbor) else continue
    for far_link in network.links(partner) {
      if (reversed(far_link.ways) & link.ways) == 0 { continue }
      if @counts[far_link.neighbor] == 0 { @counted.push(far_link.neighbor) }
      @counts[far_link.neighbor] += 1
    }
  }

  var poll = Poll {}
  for candidate in @counted {
    votes = replace(edit @counts[candidate], 0)
    if votes > votes_of(poll.second) and matching.is_free(candidate) and is_allowed(candidate) {
      poll.offer(Candidate { node: candidate, votes })
    }
  }

  @counted.clear()
  poll
}
