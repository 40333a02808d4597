// Counts the votes for one unmatched node's candidates.
//
// Votes are counted when they're needed and never stored. A matched pair of hubs votes for every
// pair of their neighbors, so a table of votes could take far more memory than the graphs do.
//
// Each matched neighbor of the node is a voter, whose partner's links name the candidates that it
// votes for. A candidate that's on none of the lists read so far has at most one vote for each list
// that's left. So the lists are read from the shortest, and the longest are seldom read at all.

import ./matching { Matching }
import ./network { Link, Network, Node, Ways, reversed }
import ./poll { Bar, Candidate, Poll }

// It votes for the nodes that its partner is joined to in any of these ways.
type Voter { partner: Node, ways: Ways, link_count: Size }

pub type Counter {
  bar: Bar,
  // With n voters, a list of over long_factor * n * n links is too long to be tallied.
  long_factor: Size = 16,
  // The links of the partners whose lists were too long, less some that lead to matched nodes.
  open_links: Map<Node, List<Link>> = Map(),
  // The rest is scratch space. Between polls, every count is 0.
  voters: List<Voter> = [],
  counts: List<u32>,
  counted: List<Node> = [],
}

pub fn Counter.new(node_count: Size, bar: Bar) -> Counter {
  Counter { bar, counts: List<u32>.filled(node_count, 0) }
}

// Every call must have the same network, and a matching that has only grown since the last call.
pub fn Counter.poll(
  edit self,
  network: Network,
  matching: Matching,
  node: Node,
  is_allowed: pure fn(Node) -> Bool,
) -> Poll {
  @find_voters(network, matching, node)
  total = @voters.size
  short = @voters.partition_point(voter => voter.link_count / total <= @long_factor * total)

  // A sample of the lists usually shows who will lead, and its votes say how many more to tally.
  var poll = Poll {}
  sampled = min(total / 4 + 2, short)
  @tally(network, 0, sampled)
  if @counted.max_by(each => @counts[each]) is some(likely) and matching.is_free(likely) {
    @consider(edit poll, network, likely, sampled, is_allowed)
  }

  // The one extra list rules out the many candidates that are on just one.
  tallied = (total - poll.cutoff(@bar) + 1).clamp(sampled, short)
  @tally(network, sampled, tallied)
  for candidate in @counted {
    could_matter = Int(@counts[candidate]) + total - tallied > poll.cutoff(@bar)
    if could_matter and matching.is_free(candidate) {
      @consider(edit poll, network, candidate, tallied, is_allowed)
    }
  }

  // Any other candidate is only on lists that weren't tallied.
  for at in tallied..total {
    most_votes = total - at
    if most_votes <= poll.cutoff(@bar) { break }

    partner = @voters[at].partner
    var links = @open_links.swap_remove(partner) else copy network.links(partner)
    var next = 0
    while next < links.size and most_votes > poll.cutoff(@bar) {
      if matching.is_free(links[next].neighbor) {
        @consider(edit poll, network, links[next].neighbor, tallied, is_allowed)
        next += 1
      } else {
        _ = links.swap_remove(next)
      }
    }

    @open_links[partner] = links
  }

  for candidate in @counted { @counts[candidate] = 0 }
  @counted.clear()
  poll
}

fn Counter.find_voters(edit self, network: Network, matching: Matching, node: Node) {
  @voters.clear()
  for link in network.links(node) {
    partner = matching.partner(link.neighbor) else continue
    link_count = network.links(partner).size
    @voters.push(Voter { partner, ways: reversed(link.ways), link_count })
  }

  @voters.sort_by(voter => voter.link_count)
}

// Adds the votes of voters[from..to] to the counts.
fn Counter.tally(edit self, network: Network, from: Int, to: Int) {
  for voter in @voters[from..to] {
    for link in network.links(voter.partner) {
      if (link.ways & voter.ways) == 0 { continue }
      if @counts[link.neighbor] == 0 { @counted.push(link.neighbor) }
      @counts[link.neighbor] += 1
    }
  }
}

// Offers an unmatched node to the poll, after looking up its votes in the lists not yet tallied.
fn Counter.consider(
  self,
  edit poll: Poll,
  network: Network,
  node: Node,
  tallied: Int,
  is_allowed: pure fn(Node) -> Bool,
) {
  if poll.leader?.node == node { return }

  // Assume that it gets all of those votes, and stop as soon as it has lost too many.
  cutoff = poll.cutoff(@bar)
  var votes = Int(@counts[node]) + @voters.size - tallied
  for voter in @voters[tallied..] {
    if votes <= cutoff { return }
    if (network.ways(voter.partner, node) & voter.ways) == 0 { votes -= 1 }
  }

  if votes > cutoff and is_allowed(node) { poll.offer(Candidate { node, votes }, @bar) }
}
