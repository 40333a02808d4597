// Accepts pairs until no more can be. A pair is accepted when each of its nodes wins the other's
// poll, since its rivals are just the other candidates in those two polls.
//
// A poll's outcome is kept until something happens that could change it: one of the node's
// neighbors is matched, which casts new votes, or a candidate that decided the outcome is taken.
// New votes can't change it if those candidates get as many of them as any other could.

part proofs/search

import ./agenda { Agenda }
import ./counter { Counter, stays_ready }
import ./lists { Lists }
import ./matching { Matching, Pair, second_votes_of_one_more, votes_of_one_more }
import ./network { Link, Network, Node, ways_between }
import ./poll { Bar, Poll, winner_wins, wins }
import ./votes {
  Edges, first_votes, has_true_evidence, is_taken, keeps_sides_apart, support, votes, votes_by,
}

// What's known of an unmatched node's poll. In a tie, the leader has enough votes but a close
// rival.
type Outcome = out_of_date | no_winner | tied(leader: Node, rival: Node) | won_by(Node)

// A vote by a rare label often singles out a winner. So the first time that a node with many voters
// gets one, its poll isn't put off, and goes ahead of any others that could have as many votes.
type Clue = none_yet | fresh | followed

type Standing {
  outcome: Outcome = :no_winner,
  // How many of the node's neighbors are matched.
  voters: u32 = 0,
  // No candidate has more votes than this, and a winner has just this many.
  most_votes: u32 = 0,
  // How many times its poll has been held, and how many matches have touched it since.
  polls: u32 = 0,
  changes: u32 = 0,
  clue: Clue = :none_yet,
}

// A poll takes time for each voter. So a hub that can't be matched isn't polled again at each
// change, but only when there's been a change for every few voters, or there's nothing else to do.
const voters_per_change = 16

fn Standing.is_put_off(self) -> Bool {
  @outcome is :out_of_date
    and @clue is not :fresh
    and 0 < Int(@changes) * voters_per_change < @voters
}

// The lowest priorities are for polls that are put off, with one for each doubling of the time that
// a node's polls will then have taken. The cheapest go first, or a hub or a hopeless node would be
// polled again after each match that the others lead to.
const put_off_levels = 64

fn priority_for(votes: Int) -> u32 { u32(put_off_levels + votes) }

fn Standing.priority(self) -> u32 {
  if @is_put_off() {
    u32((u64(@voters) * (u64(@polls) + 1)).leading_zeros())
  } else {
    priority_for(@most_votes + Int(@clue is :fresh))
  }
}

type Search {
  bar: Bar,
  // A node with fewer matched neighbors than this has no candidate with enough votes, unless the
  // bar is lowered for it.
  fewest_voters: Int,
  standings: List<Standing>,
  // For each node, those that have to be polled again if it's taken.
  watchers: List<List<Node>>,
  // A node waits at the most votes that its winner could have, so strong pairs go first.
  agenda: Agenda,
  counter: Counter,
}

// Returns each node's poll as it stands at the end, which is empty for a matched node.
// could_match is given two nodes from opposite sides, in either order.
internal fn extend(
  edit matching: Matching,
  network: Network,
  lists: Lists,
  bar: Bar,
  could_match: pure fn(Node, Node) -> Bool,
) -> List<Poll> {
  spec edges = lists.edges()
  spec first = old matching.pairs.size
  proved require keeps_sides_apart(edges.all, matching.left_count)
  proved require edges.all == network.edges, lists.kinds.are_kept_by(could_match)
  claim matching.left_count == old matching.left_count
  claim matching.pairs.starts_with(old matching.pairs)
  claim every at in first..matching.pairs.size {
    is_earned(edges, matching.pairs[..at], bar, matching.pairs[at], could_match)
  }

  claim is_finished(edges, network.node_count, matching.pairs, bar, could_match)
  claim are_only_for_unmatched(result, matching) and result.size == network.node_count
  claim are_true_polls(result, edges, matching.pairs, bar, could_match)

  var search = Search.start(network, lists, matching, bar)
  proof starts_current(search, edges, matching.pairs, could_match)
  while search.agenda.pop() is some((node, priority)) {
    decreases (matching.free_count(), search.agenda.turns())
    invariant matching.pairs.starts_with(old matching.pairs)
    invariant every at in first..matching.pairs.size {
      is_earned(edges, matching.pairs[..at], bar, matching.pairs[at], could_match)
    }

    invariant search.bar == bar and search.is_current(edges, matching.pairs, could_match)
    invariant search.standings.size == network.node_count
    invariant search.is_scheduled(edges, matching.pairs, could_match, turn: none)

    prove search.is_scheduled(edges, matching.pairs, could_match, turn: node)
    proof taken_node_needs_no_turn(search, edges, matching.pairs, node, could_match)
    if not matching.is_free(node) { continue }
    partner = search.partner(network, lists, matching, node, priority, could_match) else continue
    spec earlier = matching.pairs
    search.accept(edit matching, network, lists, node, partner, could_match)
    prove every at in first..earlier.size { matching.pairs[..at] == earlier[..at] }
    prove matching.pairs[..earlier.size] == earlier
  }

  var polls = List.filled(network.node_count, Poll {})
  for number, edit poll in polls {
    invariant search.counter.is_ready(edges, matching.pairs)
    invariant search.counter.lists.kinds.are_kept_by(could_match)
    invariant are_only_for_unmatched(polls, matching)
    invariant are_true_polls(polls[..number], edges, matching.pairs, bar, could_match)

    node = u32(number)
    if matching.is_free(node) {
      poll = search.counter.poll(network, matching, node, floor: 0, could_match)
    }
  }

  polls
}

// Whether each of two nodes wins the other's poll.
pub spec fn are_winners(
  edges: Edges,
  pairs: [Pair],
  bar: Bar,
  a: Node,
  b: Node,
  could_match: pure fn(Node, Node) -> Bool,
) -> Bool {
  wins(edges, pairs, bar, a, b, could_match) and wins(edges, pairs, bar, b, a, could_match)
}

// Whether a pair may be accepted next, with this evidence.
pub spec fn is_earned(
  edges: Edges,
  earlier: [Pair],
  bar: Bar,
  pair: Pair,
  could_match: pure fn(Node, Node) -> Bool,
) -> Bool {
  opaque
  has_true_evidence(edges.all, earlier, pair)
    and are_winners(edges, earlier, bar, pair.left, pair.right, could_match)
}

// Whether no other pair may be accepted.
pub spec fn is_finished(
  edges: Edges,
  node_count: Int,
  pairs: [Pair],
  bar: Bar,
  could_match: pure fn(Node, Node) -> Bool,
) -> Bool {
  every a: Node {
    every b: Node {
      max(a, b) >= node_count or not are_winners(edges, pairs, bar, a, b, could_match)
    }
  }
}

pub spec fn are_only_for_unmatched(polls: [Poll], matching: Matching) -> Bool {
  every node, poll in polls {
    poll.leader is none or matching.entries.get(node) is some(none)
  }
}

pub spec fn are_true_polls(
  polls: [Poll],
  edges: Edges,
  pairs: [Pair],
  bar: Bar,
  could_match: pure fn(Node, Node) -> Bool,
) -> Bool {
  every node: Node {
    node >= polls.size
      or is_taken(pairs, node)
      or polls[node].sums_up(edges, pairs, bar, node, could_match)
  }
}

// Whether a pair may go now, when no other is waiting at a higher priority. To insist on the very
// best pair would mean polling most of a dense graph again for each pair that's accepted.
fn is_strong_enough(votes: Int, priority: u32) -> Bool {
  4 * votes >= 3 * (Int(priority) - put_off_levels)
}

// A node's turn only looks for a candidate with about as many votes as it waited at. Finding a weak
// best candidate means reading long lists, so that's left until most of their nodes are taken.
fn wanted_votes(priority: u32) -> Int {
  votes = Int(priority) - put_off_levels
  votes - votes / 8
}

fn Search.start(network: Network, lists: Lists, matching: Matching, bar: Bar) -> Search {
  from lists
  proved require lists.kinds.edges == network.edges
  claim result.bar == bar and result.counter.bar == bar and identical(result.counter.lists, lists)
  claim result.counter.is_ready(lists.edges(), matching.pairs)
  claim result.standings.size == network.node_count and result.asks_few_enough(lists.edges())
  claim result.has_started(lists.edges(), matching.pairs, matching.pairs)

  usual_votes = bar.fewest_votes(is_lowered: false)
  var search = Search {
    bar,
    fewest_voters: usual_votes.ceil_div(if lists.labels.is_empty() { 1 } else { 2 }),
    standings: List.filled(network.node_count, Standing {}),
    watchers: List.filled(network.node_count, List<Node>()),
    agenda: Agenda(network.node_count),
    counter: Counter(network.node_count, lists, bar),
  }

  for at, pair in matching.pairs {
    // Each poll that an earlier pair votes in has been opened.
    invariant search.has_started(lists.edges(), matching.pairs, matching.pairs[..at])

    spec before = search
    search.announce(network, matching, pair.left, pair.right)
    spec between = search
    search.announce(network, matching, pair.right, pair.left)
    proof announcing_starts(before, between, search, lists.edges(), matching.pairs, at)
  }

  search
}

// Takes an unmatched node's turn, and returns its partner if their pair is to be accepted now.
fn Search.partner(
  edit self,
  network: Network,
  lists: Lists,
  matching: Matching,
  node: Node,
  priority: u32,
  could_match: pure fn(Node, Node) -> Bool,
) -> Node? {
  spec edges = lists.edges()
  spec pairs = matching.pairs
  proved require edges.all == network.edges,
    @is_current(edges, pairs, could_match),
    not is_taken(pairs, node)
  proved require @is_scheduled(edges, pairs, could_match, turn: node)
  claim @is_current(edges, pairs, could_match) and @standings.size == old @standings.size
  claim if result is some(other) {
    are_winners(edges, pairs, @bar, node, other, could_match)
      and @is_scheduled(edges, pairs, could_match, turn: node)
  } else {
    @is_scheduled(edges, pairs, could_match, turn: none)
  }

  // A node only goes back on the agenda at a lower priority.
  claim @agenda.turns() <= (old @agenda).turns() + priority

  spec before = self
  found = @winner(network, lists, matching, node, wanted_votes(priority), could_match)
  most_votes = @standings[node].most_votes
  is_unsettled = @standings[node].outcome is :out_of_date
  if is_unsettled or (found is not none and not is_strong_enough(most_votes, priority)) {
    @agenda.put(node, priority_for(most_votes))
    proof waiting_ends_turn(before, self, edges, pairs, node, could_match)
    return none
  }

  proof turn_can_end(before, self, edges, pairs, node, found, could_match)
  winner = try found

  // If the winner's poll comes to agree later, its own turn will accept the pair.
  if @standings[winner].is_put_off() { return none }
  agrees = @winner(network, lists, matching, winner, wanted: most_votes, could_match) == node
  proof turn_can_end(before, self, edges, pairs, node, winner, could_match)
  if agrees { winner } else { none }
}

// The winner of an unmatched node's poll, which is only held again if it's out of date. If no
// candidate has the votes that are wanted, it may stay out of date, and then this returns none.
fn Search.winner(
  edit self,
  network: Network,
  lists: Lists,
  matching: Matching,
  node: Node,
  wanted: Int,
  could_match: pure fn(Node, Node) -> Bool,
) -> Node? {
  spec edges = lists.edges()
  spec pairs = matching.pairs
  proved require edges.all == network.edges,
    @is_current(edges, pairs, could_match),
    not is_taken(pairs, node)
  claim @is_current(edges, pairs, could_match)
  claim if outcome_of(@standings, node) is :out_of_date {
    result is none and node < @standings.size and @standings[node].most_votes < wanted
  } else {
    every other: Node {
      wins(edges, pairs, @bar, node, other, could_match) == (result == other)
    }
  }

  claim has_polled(old self, self, edges)

  if @standings[node].outcome is :out_of_date {
    fewest_votes = @bar.fewest_votes(@bar.is_lowered(network, node))
    floor = u32(min(max(wanted, fewest_votes) - @bar.margin, @standings[node].most_votes))
    poll = @counter.poll(network, matching, node, floor, could_match)
    spec before = self
    @record(node, poll, fewest_votes)
    proof recording_keeps_current(before, self, edges, pairs, node, poll, could_match)
  }

  proof outcome_is_right(@standings[node].outcome, @watchers, edges, pairs, @bar, node, could_match)
  if @standings[node].outcome is :won_by(winner) { winner } else { none }
}

fn Search.record(edit self, node: Node, poll: Poll, fewest_votes: Int) {
  proved require outcome_of(@standings, node) is :out_of_date
  claim has_recorded(old self, self, node, poll, fewest_votes)
  claim has_polled(old self, self, (old @counter).lists.edges())

  @standings[node].most_votes = u32(poll.most_votes())
  @standings[node].polls += 1
  @standings[node].changes = 0
  if @standings[node].clue is :fresh { @standings[node].clue = :followed }
  if poll.most_votes() >= fewest_votes and not poll.is_settled(@bar) { return }
  @standings[node].outcome = :no_winner
  if poll.winner(fewest_votes) is some(winner) {
    @standings[node].outcome = :won_by(winner.node)
    @watchers[winner.node].push(node)
  } else if poll.leader is some(leader) and leader.votes >= fewest_votes {
    rival = poll.rival else panic("a candidate with enough votes and no rival wins")
    @standings[node].outcome = :tied(leader.node, rival.node)
    @watchers[leader.node].push(node)
    @watchers[rival.node].push(node)
  }
}

// Matches two nodes that have won each other's polls.
fn Search.accept(
  edit self,
  edit matching: Matching,
  network: Network,
  lists: Lists,
  one: Node,
  other: Node,
  could_match: pure fn(Node, Node) -> Bool,
) {
  spec edges = lists.edges()
  spec earlier = old matching.pairs
  proved require keeps_sides_apart(edges.all, matching.left_count),
    @is_current(edges, earlier, could_match)
  proved require edges.all == network.edges,
    are_winners(edges, earlier, @bar, one, other, could_match)
  proved require @is_scheduled(edges, earlier, could_match, turn: one)
  claim matching.pairs.size == earlier.size + 1 and matching.pairs.starts_with(earlier)
  claim matching.free_count() < (old matching).free_count()
  claim is_earned(edges, earlier, @bar, matching.pairs[earlier.size], could_match)
  claim @is_current(edges, matching.pairs, could_match) and @standings.size == old @standings.size
  claim @is_scheduled(edges, matching.pairs, could_match, turn: none)

  proof votes_cross_sides(matching, edges, one, other)
  matching.accept(network, min(one, other), max(one, other))
  spec before = self
  @announce(network, matching, one, other)
  spec between = self
  @announce(network, matching, other, one)
  proof {
    pair = matching.pairs[earlier.size]
    announcing_keeps_current(before, between, self, edges, earlier, pair, one, other, could_match)
    announcing_keeps_schedule(before, between, self, edges, earlier, pair, one, other, could_match)
  }
}

// Reopens every poll that could change now that a node is taken.
fn Search.announce(edit self, network: Network, matching: Matching, taken: Node, partner: Node) {
  spec edges = (old @counter).lists.edges()
  spec pairs = matching.pairs
  proved require edges.all == network.edges
  claim has_announced(old self, self, edges, pairs, taken, partner)

  // The neighbors' standings are scattered, and it's quicker to wait for all of them at once.
  links = network.links(taken)
  for link in links { @standings.prefetch(link.neighbor) }
  for at, link in links {
    invariant every node: Node {
      is_taken(pairs, node)
        or outcome_of(@standings, node) is :out_of_date
        or (outcome_of(@standings, node) == outcome_of(old @standings, node)
          and (at == 0
            or node > links[at - 1].neighbor
            or survives(outcome_of(@standings, node), @counter.lists, node, taken, partner)))
    }

    invariant keeps_schedule(old self, self, edges) and every node: Node {
      is_taken(pairs, node)
        or voters_of(@standings, node)
          == voters_of(old @standings, node) + Int(
            at > 0 and node <= links[at - 1].neighbor and ways_between(edges.all, taken, node) != 0
          )
    }

    if matching.is_free(link.neighbor) { @add_voter(network, taken, partner, link) }
  }

  spec standings = @standings
  watchers = replace(edit @watchers[taken], [])
  for at, watcher in watchers {
    invariant every node: Node {
      is_taken(pairs, node)
        or outcome_of(@standings, node)
          == if watchers[..at].has(node) { :out_of_date } else { outcome_of(standings, node) }
    }

    if matching.is_free(watcher) { @reopen(network, watcher) }
  }
}

// Tells the node at the end of one of a taken node's links that it has one more voter.
inline fn Search.add_voter(edit self, network: Network, taken: Node, partner: Node, link: Link) {
  spec edges = (old @counter).lists.edges()
  proved require edges.all == network.edges,
    link.ways == ways_between(edges.all, taken, link.neighbor)
  claim has_added_voter(old self, self, edges, link.neighbor, taken, partner)

  node = link.neighbor
  lists = @counter.lists
  most = lists.most_votes_from(taken, partner, node)
  stands = match @standings[node].outcome {
    :won_by(winner) => lists.votes_from(network, taken, partner, link, winner) == most
    :tied(leader, rival) => lists.votes_from(network, taken, partner, link, leader) == most
      and lists.votes_from(network, taken, partner, link, rival) == most
    :out_of_date | :no_winner => false
  }

  edit standing = @standings[node]
  standing.voters += 1
  standing.most_votes += u32(most)
  if stands {
    standing.changes += 1
    if standing.outcome is :won_by(_) { @agenda.put(node, standing.priority()) }
    return
  }

  if most == 2 and standing.voters > voters_per_change and standing.clue is :none_yet {
    if lists.shares_rare_label(taken, partner, node) { standing.clue = :fresh }
  }

  @reopen(network, node)
}

fn Search.reopen(edit self, network: Network, node: Node) {
  edit standing = @standings[node]
  standing.outcome = :out_of_date
  standing.changes += 1
  if standing.voters >= @fewest_voters or @bar.is_lowered(network, node) {
    @agenda.put(node, standing.priority())
  }
}
