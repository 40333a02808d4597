// Accepts pairs until no more can be. A pair is accepted when each of its nodes wins the other's
// poll, since its rivals are just the other candidates in those two polls.
//
// A poll's outcome is kept until something happens that could change it: one of the node's
// neighbors is matched, which casts new votes, or a candidate that decided the outcome is taken.

import ./agenda { Agenda }
import ./counter { Counter }
import ./matching { Matching }
import ./network { Network, Node }
import ./poll { Bar, Candidate, Poll }

// What's known of an unmatched node's poll.
type Outcome = out_of_date | no_winner | won_by(Candidate)

type Search {
  bar: Bar,
  outcomes: List<Outcome>,
  // How many of each node's neighbors are matched, which no candidate's votes can exceed.
  voters: List<u32>,
  // For each node, those that have to be polled again if it's taken.
  watchers: List<List<Node>>,
  // A node waits at the most votes that its winner could have, so strong pairs go first.
  agenda: Agenda,
  counter: Counter,
}

// Returns each node's poll as it stands at the end, which is empty for a matched node.
// could_match is given two nodes from opposite sides, in either order.
pub fn extend(
  edit matching: Matching,
  network: Network,
  bar: Bar,
  could_match: pure fn(Node, Node) -> Bool,
) -> List<Poll> {
  var search = Search(network.node_count, bar)
  for pair in matching.pairs { search.announce(network, matching, pair.left, pair.right) }

  while search.agenda.pop() is some((node, priority)) {
    if not matching.is_free(node) { continue }
    winner = search.winner(network, matching, node, could_match) else continue
    if not is_strong_enough(winner.votes, priority) {
      search.agenda.put(node, u32(winner.votes))
      continue
    }

    // If the winner's poll comes to agree later, its own turn will accept the pair.
    if search.winner(network, matching, winner.node, could_match)?.node == node {
      matching.accept(network, min(node, winner.node), max(node, winner.node))
      search.announce(network, matching, node, winner.node)
    }
  }

  var polls = List.filled(network.node_count, Poll {})
  for number, edit poll in polls {
    node = u32(number)
    if matching.is_free(node) {
      poll = search.counter.poll(network, matching, node, other => could_match(node, other))
    }
  }

  polls
}

// Whether a pair may go now, when no other can have more votes than the priority. To insist on the
// very best pair would mean polling most of a dense graph again for each pair that's accepted.
fn is_strong_enough(votes: Size, priority: u32) -> Bool { 4 * votes >= 3 * Int(priority) }

fn Search.new(node_count: Size, bar: Bar) -> Search {
  Search {
    bar,
    outcomes: List.filled(node_count, Outcome.no_winner),
    voters: List<u32>.filled(node_count, 0),
    watchers: List.filled(node_count, List<Node>()),
    agenda: Agenda(node_count),
    counter: Counter(node_count, bar),
  }
}

// The winner of an unmatched node's poll, which is only held again if it's out of date.
fn Search.winner(
  edit self,
  network: Network,
  matching: Matching,
  node: Node,
  could_match: pure fn(Node, Node) -> Bool,
) -> Candidate? {
  if @outcomes[node] is :out_of_date {
    @record(node, @counter.poll(network, matching, node, other => could_match(node, other)))
  }

  if @outcomes[node] is :won_by(winner) { winner } else { none }
}

fn Search.record(edit self, node: Node, poll: Poll) {
  @outcomes[node] = :no_winner
  if poll.winner(@bar) is some(winner) {
    @outcomes[node] = :won_by(winner)
    @watchers[winner.node].push(node)
  } else if poll.leader is some(leader) and leader.votes >= @bar.fewest_votes() {
    rival = poll.rival else panic("a candidate with enough votes and no rival wins")
    @watchers[leader.node].push(node)
    @watchers[rival.node].push(node)
  }
}

// Reopens every poll that a new pair could change.
fn Search.announce(edit self, network: Network, matching: Matching, one: Node, other: Node) {
  for taken in [one, other] {
    for link in network.links(taken) {
      @voters[link.neighbor] += 1
      if matching.is_free(link.neighbor) { @reopen(link.neighbor) }
    }

    for watcher in replace(edit @watchers[taken], []) {
      if matching.is_free(watcher) { @reopen(watcher) }
    }
  }
}

fn Search.reopen(edit self, node: Node) {
  @outcomes[node] = :out_of_date
  if @voters[node] >= @bar.fewest_votes() { @agenda.put(node, @voters[node]) }
}
