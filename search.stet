// Accepts pairs until no more can be. A pair is accepted when each of its nodes wins the other's
// poll, since its rivals are just the other candidates in those two polls.
//
// A poll's outcome is kept until something happens that could change it: one of the node's
// neighbors is matched, which casts new votes, or a candidate that decided the outcome is taken.

import ./agenda { Agenda }
import ./counter { Counter, stays_ready }
import ./matching { Matching }
import ./network { Network, Node }
import ./poll { Bar, Candidate, Poll }
import ./votes { keeps_sides_apart }

// What's known of an unmatched node's poll.
type Outcome = out_of_date | no_winner | won_by(Candidate)

type Standing {
  outcome: Outcome = :no_winner,
  // How many of the node's neighbors are matched, which no candidate's votes can exceed.
  voters: u32 = 0,
  // How many times its poll has been reopened since it was last held.
  changes: Size = 0,
}

// A poll takes time for each voter. So a hub that can't be matched isn't polled again at each
// change, but only when there's been a change for every few voters, or there's nothing else to do.
const voters_per_change = 16

fn Standing.is_put_off(self) -> Bool {
  @outcome is :out_of_date and @changes * voters_per_change < @voters
}

type Search {
  bar: Bar,
  standings: List<Standing>,
  // For each node, those that have to be polled again if it's taken.
  watchers: List<List<Node>>,
  // A node waits at the most votes that its winner could have, so strong pairs go first.
  agenda: Agenda,
  counter: Counter,
}

// Returns each node's poll as it stands at the end, which is empty for a matched node.
// could_match is given two nodes from opposite sides, in either order.
pub fn extend(
  edit matching: Matching,
  network: Network,
  bar: Bar,
  could_match: pure fn(Node, Node) -> Bool,
) -> List<Poll> {
  proved require keeps_sides_apart(network.edges, matching.left_count)
  claim matching.left_count == old matching.left_count
  claim matching.pairs.starts_with(old matching.pairs)
  claim matching.has_true_evidence(network, from: old matching.pairs.size)

  var search = Search(network.node_count, bar)
  prove search.counter.is_ready(network.edges, matching.pairs)
  for pair in matching.pairs { search.announce(network, matching, pair.left, pair.right) }

  while search.agenda.pop() is some((node, priority)) {
    invariant matching.pairs.starts_with(old matching.pairs)
    invariant matching.has_true_evidence(network, from: old matching.pairs.size)
    invariant search.counter.is_ready(network.edges, matching.pairs)

    if not matching.is_free(node) { continue }
    winner = search.winner(network, matching, node, could_match) else continue
    if not is_strong_enough(winner.votes, priority) {
      search.agenda.put(node, u32(winner.votes))
      continue
    }

    // If the winner's poll comes to agree later, its own turn will accept the pair.
    if search.standings[winner.node].is_put_off() { continue }
    if search.winner(network, matching, winner.node, could_match)?.node == node {
      spec earlier = matching.pairs
      matching.accept(network, min(node, winner.node), max(node, winner.node))
      proof stays_ready(search.counter, network.edges, earlier, matching.pairs)
      search.announce(network, matching, node, winner.node)
    }
  }

  var polls = List.filled(network.node_count, Poll {})
  for number, edit poll in polls {
    invariant search.counter.is_ready(network.edges, matching.pairs)

    node = u32(number)
    if matching.is_free(node) {
      poll = search.counter.poll(network, matching, node, could_match)
    }
  }

  polls
}

// Whether a pair may go now, when no other can have more votes than the priority. To insist on the
// very best pair would mean polling most of a dense graph again for each pair that's accepted.
fn is_strong_enough(votes: Size, priority: u32) -> Bool { 4 * votes >= 3 * Int(priority) }

fn Search.new(node_count: Size, bar: Bar) -> Search {
  Search {
    bar,
    standings: List.filled(node_count, Standing {}),
    watchers: List.filled(node_count, List<Node>()),
    agenda: Agenda(node_count),
    counter: Counter(node_count, bar),
  }
}

// The winner of an unmatched node's poll, which is only held again if it's out of date.
fn Search.winner(
  edit self,
  network: Network,
  matching: Matching,
  node: Node,
  could_match: pure fn(Node, Node) -> Bool,
) -> Candidate? {
  proved require @counter.is_ready(network.edges, matching.pairs)
  claim @counter.is_ready(network.edges, matching.pairs)

  if @standings[node].outcome is :out_of_date {
    @record(node, @counter.poll(network, matching, node, could_match))
  }

  if @standings[node].outcome is :won_by(winner) { winner } else { none }
}

fn Search.record(edit self, node: Node, poll: Poll) {
  @standings[node].changes = 0
  @standings[node].outcome = :no_winner
  if poll.winner(@bar) is some(winner) {
    @standings[node].outcome = :won_by(winner)
    @watchers[winner.node].push(node)
  } else if poll.leader is some(leader) and leader.votes >= @bar.fewest_votes() {
    rival = poll.rival else panic("a candidate with enough votes and no rival wins")
    @watchers[leader.node].push(node)
    @watchers[rival.node].push(node)
  }
}

// Reopens every poll that a new pair could change.
fn Search.announce(edit self, network: Network, matching: Matching, one: Node, other: Node) {
  for taken in [one, other] {
    for link in network.links(taken) {
      if not matching.is_free(link.neighbor) { continue }
      @standings[link.neighbor].voters += 1
      @reopen(link.neighbor)
    }

    for watcher in replace(edit @watchers[taken], []) {
      if matching.is_free(watcher) { @reopen(watcher) }
    }
  }
}

fn Search.reopen(edit self, node: Node) {
  edit standing = @standings[node]
  standing.outcome = :out_of_date
  standing.changes += 1
  if standing.voters >= @bar.fewest_votes() {
    @agenda.put(node, if standing.is_put_off() { 0 } else { standing.voters })
  }
}
