// Counts the votes for one unmatched node's candidates.
//
// Votes are counted when they're needed and never stored. A matched pair of hubs votes for every
// pair of their neighbors, so a table of votes could take far more memory than the graphs do.
//
// Each matched neighbor of the node is a voter, whose partner's links name the candidates that it
// votes for. A candidate that's on none of the lists read so far has at most one vote for each list
// that's left. So the lists are read from the shortest, and the longest are seldom read at all.
//
// Candidates are considered in a shuffled order. A poll keeps the first two of those that tie, and
// is held again when either is taken. In the caller's order those are often the next to be taken,
// so every tied node would be polled again at every step.

part proofs/counter

import random
import ./matching { Matching, Pair, links_give_votes, no_neighbor_between }
import ./network { Edge, Link, Network, Node, Ways, reversed, ways_between }
import ./poll { Bar, Candidate, Poll }
import ./votes { are_joined_alike, is_taken, support, votes }

// It votes for the nodes that its partner is joined to in any of these ways.
type Voter { partner: Node, ways: Ways, link_count: Size }

pub type Counter {
  pub readonly bar: Bar,
  // With n voters, a list of over long_factor * n * n links is too long to be tallied.
  long_factor: Size = 16,
  // The links of the partners whose lists were too long, less some that lead to matched nodes.
  open_links: Map<Node, List<Link>> = Map(),
  // The seed is fixed, so that the same input gives the same answer.
  rng: random.Rng = random.new(0),
  // The rest is scratch space. Between polls, every count is 0.
  voters: List<Voter> = [],
  counts: List<u32>,
  counted: List<Node> = [],
}

pub fn Counter.new(node_count: Size, bar: Bar) -> Counter {
  Counter { bar, counts: List<u32>.filled(node_count, 0) }
}

// Whether the scratch space is clear, and the open links have lost only nodes that are taken.
pub spec fn Counter.is_ready(self, edges: [Edge], pairs: [Pair]) -> Bool {
  are_clear(@counts) and are_open(@open_links, edges, pairs)
}

internal fn Counter.poll(
  edit self,
  network: Network,
  matching: Matching,
  node: Node,
  could_match: pure fn(Node, Node) -> Bool,
) -> Poll {
  spec edges = network.edges
  spec pairs = matching.pairs
  proved require @is_ready(edges, pairs)
  claim @is_ready(edges, pairs) and @bar == old @bar
  claim result.sums_up(edges, pairs, @bar, node, could_match)

  @find_voters(network, matching, node)
  total = @voters.size
  short = @voters.partition_point(voter => voter.link_count / total <= @long_factor * total)

  // A sample of the lists usually shows who will lead, and its votes say how many more to tally.
  var poll = Poll {}
  sampled = min(total / 4 + 2, short)
  prove are_tallied(@counts, @counted, edges, @voters, 0)
  @tally(network, 0, sampled)
  if @counted.max_by(each => @counts[each]) is some(likely) and matching.is_free(likely) {
    @consider(edit poll, network, matching, node, likely, sampled, could_match)
  }

  // The one extra list rules out the many candidates that are on just one.
  tallied = (total - poll.cutoff(@bar) + 1).clamp(sampled, short)
  @tally(network, sampled, tallied)
  @rng.shuffle(edit @counted)
  for at, candidate in @counted {
    invariant poll.is_honest(edges, pairs, @bar, node, could_match)
    invariant every i in 0..at {
      poll.covers(@bar, @counted[i], support(edges, pairs, node, @counted[i], could_match))
    }

    proof votes_so_far(edges, pairs, node, @voters, tallied, candidate)
    could_matter = Int(@counts[candidate]) + total - tallied > poll.cutoff(@bar)
    if could_matter and matching.is_free(candidate) {
      @consider(edit poll, network, matching, node, candidate, tallied, could_match)
    }
  }

  // Any other candidate is only on lists that weren't tallied.
  prove covers_backed(poll, edges, pairs, @bar, node, could_match, @voters, tallied)
  for at in tallied..total {
    invariant are_open(@open_links, edges, pairs)
    invariant poll.is_honest(edges, pairs, @bar, node, could_match)
    invariant covers_backed(poll, edges, pairs, @bar, node, could_match, @voters, at)

    proof rest_cant_matter(poll, edges, pairs, @bar, node, could_match, @voters, at)
    if total - at <= poll.cutoff(@bar) { break }

    partner = @voters[at].partner
    var links = @open_links.swap_remove(partner) else @shuffled(network.links(partner))
    @consider_list(edit poll, edit links, network, matching, node, at, tallied, could_match)
    @open_links[partner] = links
  }

  proof rest_cant_matter(poll, edges, pairs, @bar, node, could_match, @voters, total)
  prove poll.sums_up(edges, pairs, @bar, node, could_match)
  @clear_counts()
  poll
}

fn Counter.shuffled(edit self, links: [Link]) -> List<Link> {
  var list = copy links
  @rng.shuffle(edit list)
  list
}

// Considers the candidates on one voter's list while they could matter, and drops the taken ones.
fn Counter.consider_list(
  self,
  edit poll: Poll,
  edit links: List<Link>,
  network: Network,
  matching: Matching,
  node: Node,
  at: Int,
  tallied: Int,
  could_match: pure fn(Node, Node) -> Bool,
) {
  spec edges = network.edges
  spec pairs = matching.pairs
  proved require 0 <= at < @voters.size, are_voters(@voters, edges, pairs, node)
  proved require are_tallied(@counts, @counted, edges, @voters, tallied)
  proved require has_free_neighbors(links, edges, pairs, @voters[at].partner)
  proved require poll.is_honest(edges, pairs, @bar, node, could_match)
  proved require covers_backed(poll, edges, pairs, @bar, node, could_match, @voters, at)
  claim has_free_neighbors(links, edges, pairs, @voters[at].partner)
  claim poll.is_honest(edges, pairs, @bar, node, could_match)
  claim covers_backed(poll, edges, pairs, @bar, node, could_match, @voters, at + 1)

  var next: Size = 0
  while next < links.size and @voters.size - at > poll.cutoff(@bar) {
    invariant next <= links.size and has_free_neighbors(links, edges, pairs, @voters[at].partner)
    invariant poll.is_honest(edges, pairs, @bar, node, could_match)
    invariant covers_backed(poll, edges, pairs, @bar, node, could_match, @voters, at)
    invariant every i in 0..next {
      poll.covers(
        @bar,
        links[i].neighbor,
        support(edges, pairs, node, links[i].neighbor, could_match),
      )
    }

    if matching.is_free(links[next].neighbor) {
      @consider(edit poll, network, matching, node, links[next].neighbor, tallied, could_match)
      next += 1
    } else {
      _ = links.swap_remove(next)
    }
  }

  proof rest_cant_matter(poll, edges, pairs, @bar, node, could_match, @voters, at)
  prove every other: Node {
    backers(edges, @voters, at + 1, other) == 0
      or poll.covers(@bar, other, support(edges, pairs, node, other, could_match))
  } by {
    one_more_voter(edges, @voters, at, other)
  }
}

fn Counter.clear_counts(edit self) {
  proved require every other: Node { (@counts.get(other) else 0) == 0 or @counted.has(other) }
  claim are_clear(@counts)

  for candidate in @counted { @counts[candidate] = 0 }

  @counted.clear()
}

fn Counter.find_voters(edit self, network: Network, matching: Matching, node: Node) {
  spec edges = network.edges
  claim are_voters(@voters, edges, matching.pairs, node)

  @voters.clear()
  links = network.links(node)
  for at, link in links {
    invariant every other: Node {
      @voters.count(voter => voter.backs(edges, other)) == links[..at].count(
        each => matching.is_voter(edges, node, each.neighbor, other, matching.pairs.size)
      )
    }

    partner = matching.partner(link.neighbor) else continue
    link_count = network.links(partner).size
    voter = Voter { partner, ways: reversed(link.ways), link_count }
    proof backs_if_alike(edges, node, link, voter)
    @voters.push(voter)
  }

  spec unsorted = @voters
  @voters.sort_by(voter => voter.link_count)
  prove every other: Node {
    backers(edges, @voters, @voters.size, other) == votes(edges, matching.pairs, node, other)
  } by {
    links_give_votes(matching, edges, links, node, other, matching.pairs.size)
    prove @voters.count(voter => voter.backs(edges, other))
      == unsorted.count(voter => voter.backs(edges, other))
    prove @voters[..@voters.size] == @voters
    prove matching.pairs[..matching.pairs.size] == matching.pairs
  }
}

// Adds the votes of voters[from..to] to the counts.
fn Counter.tally(edit self, network: Network, from: Int, to: Int) {
  spec edges = network.edges
  proved require are_tallied(@counts, @counted, edges, @voters, from)
  claim are_tallied(@counts, @counted, edges, @voters, to)

  for done, voter in @voters[from..to] {
    invariant are_tallied(@counts, @counted, edges, @voters, from + done)

    links = network.links(voter.partner)
    for at, link in links {
      invariant every other: Node {
        is_counted(
          @counts,
          @counted,
          other,
          backers(edges, @voters, from + done, other)
            + Int(at > 0 and other <= links[at - 1].neighbor and voter.backs(edges, other)),
        )
      }

      proof no_neighbor_between(edges, links, voter.partner, at)
      if (link.ways & voter.ways) == 0 { continue }
      if @counts[link.neighbor] == 0 { @counted.push(link.neighbor) }
      @counts[link.neighbor] += 1
    }

    prove every other: Node {
      is_counted(@counts, @counted, other, backers(edges, @voters, from + done + 1, other))
    } by {
      one_more_voter(edges, @voters, from + done, other)
    }
  }
}

// Offers an unmatched candidate to the node's poll, after looking up its votes in the lists not yet
// tallied.
fn Counter.consider(
  self,
  edit poll: Poll,
  network: Network,
  matching: Matching,
  node: Node,
  candidate: Node,
  tallied: Int,
  could_match: pure fn(Node, Node) -> Bool,
) {
  spec edges = network.edges
  spec pairs = matching.pairs
  proved require not is_taken(pairs, candidate), are_voters(@voters, edges, pairs, node)
  proved require are_tallied(@counts, @counted, edges, @voters, tallied)
  proved require poll.is_honest(edges, pairs, @bar, node, could_match)
  claim poll.is_honest(edges, pairs, @bar, node, could_match)
  claim poll.covers(@bar, candidate, support(edges, pairs, node, candidate, could_match))

  // Whoever was covered still is.
  claim poll.cutoff(@bar) >= (old poll).cutoff(@bar)
  claim if (old poll).leader is some(leader) { poll.covers(@bar, leader.node, leader.votes) }

  if poll.leader?.node == candidate { return }

  // Assume that it gets all of those votes, and stop as soon as it has lost too many.
  cutoff = poll.cutoff(@bar)
  var most = Int(@counts[candidate]) + @voters.size - tallied
  for at, voter in @voters[tallied..] {
    invariant most
      == backers(edges, @voters, tallied + at, candidate) + @voters.size - (tallied + at)

    proof votes_so_far(edges, pairs, node, @voters, tallied + at, candidate)
    proof one_more_voter(edges, @voters, tallied + at, candidate)
    if most <= cutoff { return }
    if (network.ways(voter.partner, candidate) & voter.ways) == 0 { most -= 1 }
  }

  prove most == votes(edges, pairs, node, candidate)
  proof unfold support(edges, pairs, node, candidate, could_match)
  if most > cutoff and could_match(node, candidate) {
    poll.offer(Candidate { node: candidate, votes: most }, @bar)
  }
}
