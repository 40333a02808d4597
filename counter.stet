// Counts the votes for one unmatched node's candidates.
//
// Votes are counted when they're needed and never stored. A matched pair of hubs votes for every
// pair of their neighbors, so a table of votes could take far more memory than the graphs do.
//
// Each matched neighbor of the node is a voter, whose partner's links name the candidates that it
// votes for. A candidate that's on none of the lists read so far has at most one vote for each list
// that's left. So the lists are read from the shortest, and the longest are seldom read at all.
//
// Short lists are tallied, a few at a time, since the likeliest candidate often settles the poll.
// A long list is read by its roster, unless its groups turn out to be so many that tallying it is
// quicker after all.
//
// If the edge to that neighbor has labels, the second vote is a voter of its own. It has a list for
// each label, and is done with when the longest of those has been read.
//
// A voter's list has only the links to nodes of the polled node's kind. Its length is judged by
// Lists.weight.
//
// Candidates are considered in a shuffled order. A poll keeps the first two of those that tie, and
// is held again when either is taken. In the caller's order those are often the next to be taken,
// so every tied node would be polled again at every step.

part proofs/counter

import random
import ./kinds { Kind }
import ./labels { Label, are_labeled_alike, ways_with }
import ./lists { Lists, Source }
import ./matching { Matching, Pair, links_give_second_votes, links_give_votes }
import ./network { Link, Network, Node, Ways, reversed, ways_between }
import ./poll { Bar, Candidate, Poll }
import ./roster { Roster, Twins, are_alike, is_roster }
import ./votes { Edges, are_joined_alike, earn_second_vote, is_taken, support, votes }

// Its weight is that of its longest list.
type Voter { partner: Node, vote: Vote, weight: Size }

type Vote =
  // It goes to the nodes that the partner is joined to in any of these ways.
  | first(Ways)
  // It goes to those whose edges share a label with the one between this node and its neighbor.
  | second(node: Node, neighbor: Node)

// One of the lists of the second voter at this position.
type LabelList { source: Source, weight: Size, voter: Size }

// For some candidates, the most votes that they can get from one voter and those after it.
type Ceilings = Map<Node, Int>

// About how many links can be tallied in the time that it takes to look one up.
const links_per_lookup = 16

// A matched node's count, so that a tally skips it without another look in memory.
const retired: u32 = 0xffff_ffff

pub type Counter {
  pub readonly lists: read Lists,
  pub readonly bar: Bar,
  // It scales the lists that count as short, so that a test can make any list long.
  long_factor: Size = links_per_lookup,
  // The lists that were too long, by source and kind, less some nodes that are matched.
  rosters: Map<(Source, Kind), Roster> = Map(),
  twins: Twins = Twins(),
  // The seed is fixed, so that the same input gives the same answer.
  rng: random.Rng = random.new(0),
  // The rest is scratch space. Between polls, every count is 0 or retired.
  voters: List<Voter> = [],
  counts: List<u32>,
  counted: List<Node> = [],
  // How many of the pairs have had their nodes' counts retired.
  retired_pairs: Size = 0,
}

pub fn Counter.new(node_count: Size, lists: Lists, bar: Bar) -> Counter {
  Counter { lists, bar, counts: List<u32>.filled(node_count, 0) }
}

// Whether the scratch space is clear, and the rosters have lost only nodes that are taken.
pub spec fn Counter.is_ready(self, edges: Edges, pairs: [Pair]) -> Bool {
  identical(@lists.edges(), edges)
    and are_clear(@counts, pairs)
    and are_open(@rosters, @twins, @lists, pairs)
}

// The caller can do without the candidates that have no more votes than the floor. They're only
// left out as far as that saves reading long lists.
internal fn Counter.poll(
  edit self,
  network: Network,
  matching: Matching,
  node: Node,
  floor: u32,
  could_match: pure fn(Node, Node) -> Bool,
) -> Poll {
  spec edges = (old @lists).edges()
  spec pairs = matching.pairs
  proved require edges.all == network.edges,
    @is_ready(edges, pairs),
    @lists.kinds.are_kept_by(could_match)
  claim @is_ready(edges, pairs) and @bar == old @bar and identical(@lists, old @lists)
  claim result.sums_up_over_floor(edges, pairs, @bar, node, could_match) and result.floor <= floor

  @retire(matching)
  @find_voters(network, matching, node)
  total = @voters.size
  if total == 0 { return Poll {} }
  var short = @short_count(), tallied: Size = 0
  var poll = Poll { floor: if short == total { 0 } else { min(floor, u32(total - short + 1)) } }
  loop {
    decreases total - short
    invariant max(tallied, short) <= total
      and @is_polling(network, pairs, node, tallied, could_match)
    invariant are_open(@rosters, @twins, @lists, pairs)
    invariant poll.is_honest(edges, pairs, @bar, node, could_match) and poll.floor <= floor

    tallied = @tally_enough(edit poll, network, matching, node, tallied, short, could_match)
    @consider_counted(edit poll, network, matching, node, tallied, could_match)

    // Any other candidate is only on lists that weren't tallied.
    proof rest_cant_matter(poll, edges, pairs, @bar, node, could_match, @voters, tallied)
    if total - tallied <= poll.cutoff(@bar) { break }
    slow = @consider_long_lists(edit poll, network, matching, node, tallied, could_match) else break

    // That voter's list counts as short from now on, and so do those that aren't much longer.
    short = slow + 1 + @voters[slow + 1..].count(voter => voter.weight / 4 <= @voters[slow].weight)
  }

  @clear_counts()
  poll
}

// A list is never short if it takes as long as this many lookups. So whatever the number of voters,
// a poll only spends so much on each before it tries the rosters.
const most_lookups = 40

// How many of the shortest voters may be tallied before any roster is tried. With n matched
// neighbors, n groups on a roster can take n * n lookups. A label's list counts as short only
// if it's tiny, or no longer than a short list of first votes. Otherwise labels would cut a hub's
// list into pieces that are just short enough to be read in full at every poll.
inline fn Counter.short_count(self) -> Size {
  claim result <= @voters.size

  neighbors = @voters.count(voter => voter.vote is :first(_))
  last = @voters.find_last_where(voter => match voter.vote {
    :first(_) => voter.weight <= @long_factor * min(neighbors * neighbors, most_lookups)
    :second(_, _) => voter.weight <= 2 * @long_factor
  })

  if last is some(at) { at + 1 } else { 0 }
}

// Tallies more lists, in ever larger batches, and returns how many have been tallied. The likeliest
// candidate's votes say how many of the short ones are needed, and one more rules out the many
// candidates that are on just one. After that, it goes on only while that's quicker than lookups.
fn Counter.tally_enough(
  edit self,
  edit poll: Poll,
  network: Network,
  matching: Matching,
  node: Node,
  from: Size,
  short: Size,
  could_match: pure fn(Node, Node) -> Bool,
) -> Size {
  spec edges = (old @lists).edges()
  spec pairs = matching.pairs
  proved require @is_polling(network, pairs, node, from, could_match),
    max(from, short) <= @voters.size
  proved require poll.is_honest(edges, pairs, @bar, node, could_match)
  claim @is_polling(network, pairs, node, result, could_match) and result <= @voters.size
  claim poll.is_honest(edges, pairs, @bar, node, could_match)
  claim poll.floor == old poll.floor
  claim result >= short or @voters.size - result <= poll.cutoff(@bar)

  var tallied = from, batch = @long_factor / 4 * (@voters.size + 4)
  while tallied < @voters.size {
    decreases @voters.size - tallied
    invariant tallied <= @voters.size and @is_polling(network, pairs, node, tallied, could_match)
    invariant poll.is_honest(edges, pairs, @bar, node, could_match)

    missing = @voters.size - tallied - poll.cutoff(@bar)
    is_needed = missing > 0 and tallied < short
    if not is_needed {
      saving = @lookup_cost(missing)
      if saving < @voters[tallied].weight + 2 * @long_factor { break }
      batch = min(batch / 2, saving)
    }

    limit = if is_needed { min(tallied + missing + 1, short) } else { @voters.size }
    end = tallied + batch_size(@voters[tallied..limit], batch)
    @tally(network, matching, node, tallied, end)
    (tallied, batch) = (end, 4 * batch)
    if @likeliest(besides: poll.leader?.node) is some(likely) and matching.is_free(likely) {
      @consider(edit poll, network, matching, node, likely, tallied, could_match)
    }
  }

  tallied
}

// About how many links could be tallied while the counted candidates were looked up, if one with no
// count could miss this many more votes. With more voters, they have more links to search.
fn Counter.lookup_cost(self, missing: Int) -> Int {
  lookups = @counted.sum(each => max(missing + @counts[each], 0))
  lookups * (@voters.size / 4).clamp(2, links_per_lookup)
}

// The candidate with the highest count, or a random one of those that tie. Of just a few, it's the
// first, so that a small graph's doubts follow the caller's order.
fn Counter.likeliest(edit self, besides: Node?) -> Node? {
  salt = if @counted.size <= 4 { 0 } else { u32.wrap(@rng.next()) | 1 }
  @counted.max_by(each => {
    if besides == each { 0 } else { (u64(@counts[each]) << 32) | u64(each *% salt) }
  })
}

// How many of the first voters have no more than this weight together, or else just one.
fn batch_size(voters: [Voter], weight: Int) -> Size {
  claim min(voters.size, 1) <= result <= voters.size

  var sum = 0
  for at, voter in voters {
    sum += voter.weight
    if sum > weight { return max(at, 1) }
  }

  voters.size
}

// Considers each candidate on the tallied lists that could matter.
fn Counter.consider_counted(
  edit self,
  edit poll: Poll,
  network: Network,
  matching: Matching,
  node: Node,
  tallied: Int,
  could_match: pure fn(Node, Node) -> Bool,
) {
  spec edges = (old @lists).edges()
  spec pairs = matching.pairs
  proved require @is_polling(network, pairs, node, tallied, could_match),
    0 <= tallied <= @voters.size
  proved require poll.is_honest(edges, pairs, @bar, node, could_match)
  claim poll.is_honest(edges, pairs, @bar, node, could_match) and covers_more(old poll, poll, @bar)
  claim covers_backed(poll, edges, pairs, @bar, node, could_match, @voters, tallied)

  untallied = @voters.size - tallied

  // Each voter that's left can add at most one vote to a candidate's count.
  prove every other: Node {
    support(edges, pairs, node, other, could_match) <= untallied + count_of(@counts, other)
  } by {
    votes_so_far(edges, pairs, node, @voters, tallied, other)
  }

  var contenders = @counted.filter(
    each => untallied + @counts[each] > poll.cutoff(@bar) and poll.leader?.node != each
  )
  @rng.shuffle(edit contenders)
  prove every other: Node {
    contenders.has(other)
      or backers(edges, @voters, tallied, other) == 0
      or poll.covers(@bar, other, support(edges, pairs, node, other, could_match))
  }

  for at, candidate in contenders {
    invariant poll.is_honest(edges, pairs, @bar, node, could_match)
    invariant covers_more(old poll, poll, @bar)
    invariant every i in 0..at {
      poll.covers(@bar, contenders[i], support(edges, pairs, node, contenders[i], could_match))
    }

    if untallied + @counts[candidate] > poll.cutoff(@bar) and matching.is_free(candidate) {
      spec before = poll
      @consider(edit poll, network, matching, node, candidate, tallied, could_match)

      // Whoever was covered at the start still is.
      proof covers_still_more(old poll, before, poll, edges, pairs, @bar, node, could_match)
    }

    // Otherwise it's taken, or has too few votes to matter.
    prove poll.covers(@bar, candidate, support(edges, pairs, node, candidate, could_match))
  }
}

// Reads the lists that weren't tallied, from the shortest, until the rest can't matter. If one's
// roster is too slow, it gives up, and returns that voter's position.
fn Counter.consider_long_lists(
  edit self,
  edit poll: Poll,
  network: Network,
  matching: Matching,
  node: Node,
  tallied: Int,
  could_match: pure fn(Node, Node) -> Bool,
) -> Size? {
  spec edges = (old @lists).edges()
  spec pairs = matching.pairs
  proved require @is_polling(network, pairs, node, tallied, could_match),
    0 <= tallied <= @voters.size
  proved require are_open(@rosters, @twins, @lists, pairs)
  proved require poll.is_honest(edges, pairs, @bar, node, could_match)
  proved require covers_backed(poll, edges, pairs, @bar, node, could_match, @voters, tallied)
  claim are_open(@rosters, @twins, @lists, pairs)
    and poll.is_honest(edges, pairs, @bar, node, could_match)
  claim poll.floor == old poll.floor
  claim if result is some(slow) {
    tallied <= slow < @voters.size
  } else {
    poll.sums_up_over_floor(edges, pairs, @bar, node, could_match)
  }

  label_lists = if @lists.labels.is_empty() { List() } else { @label_lists(node, from: tallied) }
  prove are_label_lists(label_lists, @voters, @lists, node, tallied)
  var next: Size = 0
  for at in tallied..@voters.size {
    invariant are_open(@rosters, @twins, @lists, pairs)
    invariant poll.is_honest(edges, pairs, @bar, node, could_match)
    invariant covers_backed(poll, edges, pairs, @bar, node, could_match, @voters, at)
    invariant covers_lists(poll, edges, pairs, @bar, node, could_match, label_lists, next)

    proof rest_cant_matter(poll, edges, pairs, @bar, node, could_match, @voters, at)
    if @voters.size - at <= poll.cutoff(@bar) { return none }

    // A later voter's shorter lists may come first, since this one's groups know nothing of them.
    voter = @voters[at]
    var ceilings = Ceilings()
    while label_lists.get(next) is some(list) and (list.weight, list.voter) <= (voter.weight, at) {
      decreases label_lists.size - next
      invariant are_open(@rosters, @twins, @lists, pairs)
        and are_ceilings(ceilings, edges, @voters, at)
      invariant poll.is_honest(edges, pairs, @bar, node, could_match)
      invariant covers_backed(poll, edges, pairs, @bar, node, could_match, @voters, at)
      invariant covers_lists(poll, edges, pairs, @bar, node, could_match, label_lists, next)

      proof lighter_are_read(
        poll, @lists, pairs, @bar, node, could_match, @voters, label_lists, next, at, list.source,
      )
      is_read = @read_list(
        edit poll,
        edit ceilings,
        network,
        matching,
        node,
        list.source,
        at,
        tallied,
        could_match,
      )
      if not is_read { return at }
      next += 1
    }

    if voter.vote is :first(_) {
      source = Source { hub: voter.partner }
      proof lighter_are_read(
        poll, @lists, pairs, @bar, node, could_match, @voters, label_lists, next, at, source,
      )
      is_read = @read_list(
        edit poll,
        edit ceilings,
        network,
        matching,
        node,
        source,
        at,
        tallied,
        could_match,
      )
      if not is_read { return at }
    }

    proof voter_is_done(
      poll, @lists, pairs, @bar, node, could_match, @voters, label_lists, next, at,
    )
  }

  proof rest_cant_matter(poll, edges, pairs, @bar, node, could_match, @voters, @voters.size)
  none
}

// The lists of the second voters from this position on, by weight and then by voter.
fn Counter.label_lists(edit self, node: Node, from: Int) -> List<LabelList> {
  proved require 0 <= from <= @voters.size, are_shortest_first(@voters, @lists, node)
  claim are_label_lists(result, @voters, @lists, node, from)

  var found = List<LabelList>()
  for at in from..@voters.size {
    :second(_, neighbor) = @voters[at].vote else continue
    hub = @voters[at].partner
    marks = @lists.labels.between(node, neighbor)
    for done, mark in marks {
      invariant has_label_lists(found, @voters, @lists, node, from, at)
      invariant every each in marks[..done] {
        any list in found {
          list.voter == at and list.source == Source { hub, label: each.label }
        }
      }

      weight = @lists.marks(hub, mark.label, like: node).size
      found.push(LabelList { source: Source { hub, label: mark.label }, weight, voter: at })
    }
  }

  @rng.shuffle(edit found)
  found.sort_by(list => (list.weight, list.voter))
  found
}

// Considers the candidates on one list by its roster, which is made when it's first needed.
// Returns false if that was too slow.
inline fn Counter.read_list(
  edit self,
  edit poll: Poll,
  edit ceilings: Ceilings,
  network: Network,
  matching: Matching,
  node: Node,
  source: Source,
  at: Int,
  tallied: Int,
  could_match: pure fn(Node, Node) -> Bool,
) -> Bool {
  spec edges = (old @lists).edges()
  spec pairs = matching.pairs
  proved require @is_polling(network, pairs, node, tallied, could_match), 0 <= at < @voters.size
  proved require poll.is_honest(edges, pairs, @bar, node, could_match)
  proved require covers_lighter(poll, @lists, pairs, @bar, node, could_match, @voters, at, source)
  proved require are_open(@rosters, @twins, @lists, pairs),
    are_ceilings(ceilings, edges, @voters, at)
  claim are_open(@rosters, @twins, @lists, pairs) and are_ceilings(ceilings, edges, @voters, at)
  claim poll.is_honest(edges, pairs, @bar, node, could_match) and covers_more(old poll, poll, @bar)
  claim if result {
    covers_list(poll, edges, pairs, @bar, node, could_match, source)
  }

  proof heavier_cant_matter(poll, @lists, pairs, @bar, node, could_match, @voters, at, source)
  if @voters.size - at <= poll.cutoff(@bar) { return true }
  key = (source, @lists.kinds.of(node))
  var groups = if edit @rosters.get(key) is some(kept) {
    replace(edit kept, [])
  } else {
    roster.of(network, @lists, matching, source, like: node, edit @twins)
  }

  is_read = @consider_list(
    edit poll,
    edit ceilings,
    edit groups,
    network,
    matching,
    node,
    proof_only(source),
    at,
    tallied,
    could_match,
  )
  @rosters[key] = groups
  is_read
}

// Considers the candidates on one list while they could matter, and drops the taken ones. It
// returns false when it has taken about as long as tallying the list would.
fn Counter.consider_list(
  self,
  edit poll: Poll,
  edit ceilings: Ceilings,
  edit groups: Roster,
  network: Network,
  matching: Matching,
  node: Node,
  source: ProofOnly<Source>,
  at: Int,
  tallied: Int,
  could_match: pure fn(Node, Node) -> Bool,
) -> Bool {
  spec edges = @lists.edges()
  spec pairs = matching.pairs
  spec kind = @lists.kinds.kind_of(node)
  proved require @is_polling(network, pairs, node, tallied, could_match), 0 <= at < @voters.size
  proved require poll.is_honest(edges, pairs, @bar, node, could_match)
  proved require covers_lighter(poll, @lists, pairs, @bar, node, could_match, @voters, at, source)
  proved require is_roster(groups, @lists, pairs, source, kind),
    are_ceilings(ceilings, edges, @voters, at)
  claim is_roster(groups, @lists, pairs, source, kind)
    and are_ceilings(ceilings, edges, @voters, at)
  claim poll.is_honest(edges, pairs, @bar, node, could_match) and covers_more(old poll, poll, @bar)
  claim if result {
    covers_list(poll, edges, pairs, @bar, node, could_match, source)
  }

  // That's counted in lookups. A tally only saves any if the next list is tallied too, and even
  // then it leaves some to do.
  var allowance = @voters[at..].first_items(2).sum(voter => voter.weight) / 4, next: Size = 0
  while next < groups.size and @voters.size - at > poll.cutoff(@bar) {
    invariant poll.is_honest(edges, pairs, @bar, node, could_match)
    invariant every i in 0..next {
      covers_all(poll, edges, pairs, @bar, node, could_match, groups[i])
    }

    if allowance < 0 { return false }
    @consider_group(
      edit poll,
      edit ceilings,
      edit groups[next],
      network,
      matching,
      node,
      source,
      at,
      tallied,
      could_match,
    )
    if groups[next].is_empty() {
      _ = groups.swap_remove(next)
    } else {
      // A group isn't ruled out until it has lost this many votes.
      allowance -= @voters.size - at - poll.cutoff(@bar)
      next += 1
    }
  }

  proof heavier_cant_matter(poll, @lists, pairs, @bar, node, could_match, @voters, at, source)
  true
}

// Does the same for one group. Its members all have the same votes from this voter on, except that
// one on a shorter list of a later voter may have more. That one has been considered already.
fn Counter.consider_group(
  self,
  edit poll: Poll,
  edit ceilings: Ceilings,
  edit group: List<Node>,
  network: Network,
  matching: Matching,
  node: Node,
  source: ProofOnly<Source>,
  at: Int,
  tallied: Int,
  could_match: pure fn(Node, Node) -> Bool,
) {
  spec edges = @lists.edges()
  spec pairs = matching.pairs
  spec kind = @lists.kinds.kind_of(node)
  proved require @is_polling(network, pairs, node, tallied, could_match), 0 <= at < @voters.size
  proved require poll.is_honest(edges, pairs, @bar, node, could_match)
  proved require covers_lighter(poll, @lists, pairs, @bar, node, could_match, @voters, at, source)
  proved require are_alike(group, @lists, source, kind), are_ceilings(ceilings, edges, @voters, at)
  claim only_lost_taken(old group, group, pairs) and are_ceilings(ceilings, edges, @voters, at)
  claim poll.is_honest(edges, pairs, @bar, node, could_match) and covers_more(old poll, poll, @bar)
  claim covers_all(poll, edges, pairs, @bar, node, could_match, group)

  while group.first() is some(member) and not matching.is_free(member) {
    invariant only_lost_taken(old group, group, pairs)

    _ = group.swap_remove(0)
  }

  sample = group.first() else return
  var cutoff = poll.cutoff(@bar), next: Size = 0
  var most = @ceiling(edit ceilings, network, sample, at, cutoff)
  proof same_later_votes(@lists, pairs, node, @voters, at, source, old group, sample)
  while next < group.size and most > cutoff {
    invariant every other in old group {
      not is_only_on_heavier(@lists, node, @voters, at, source, other)
        or votes(edges, pairs, node, other) <= most
    }

    invariant cutoff == poll.cutoff(@bar) and are_ceilings(ceilings, edges, @voters, at)
    invariant next <= group.size and only_lost_taken(old group, group, pairs)
    invariant poll.is_honest(edges, pairs, @bar, node, could_match)
    invariant covers_more(old poll, poll, @bar)
    invariant every i in 0..next {
      poll.covers(@bar, group[i], support(edges, pairs, node, group[i], could_match))
    }

    member = group[next]
    if matching.is_free(member) {
      // A strict test may fail nearly all of them, and is quicker to ask than the lists.
      if could_match(node, member) {
        @consider(edit poll, network, matching, node, member, tallied, could_match)
        cutoff = poll.cutoff(@bar)

        // The sample may have had more than the rest.
        if most > cutoff and not @lists.labels.is_empty() {
          proof same_later_votes(@lists, pairs, node, @voters, at, source, old group, member)
          most = min(most, @ceiling(edit ceilings, network, member, at, cutoff))
        }
      }

      next += 1
    } else {
      _ = group.swap_remove(next)
    }
  }
}

fn Counter.retire(edit self, matching: Matching) {
  proved require are_clear(@counts, matching.pairs)
  claim are_clear(@counts, matching.pairs)

  for pair in matching.pairs[@retired_pairs..] {
    @counts[pair.left] = retired
    @counts[pair.right] = retired
  }

  @retired_pairs = matching.pairs.size
}

fn Counter.clear_counts(edit self) {
  proved require are_listed(@counts, @counted)
  claim every other: Node {
    count_of(@counts, other) == 0
      or (count_of(@counts, other) == retired and count_of(old @counts, other) == retired)
  }

  for at, candidate in @counted {
    invariant every other: Node {
      count_of(@counts, other)
        == if @counted[..at].has(other) { 0 } else { count_of(old @counts, other) }
    }

    @counts[candidate] = 0
  }

  @counted.clear()
}

fn Counter.find_voters(edit self, network: Network, matching: Matching, node: Node) {
  spec edges = (old @lists).edges()
  proved require edges.all == network.edges
  claim are_voters(@voters, edges, matching.pairs, node)
    and are_shortest_first(@voters, @lists, node)

  @voters.clear()
  links = network.links(node)
  for at, link in links {
    invariant every other: Node {
      @voters.count(voter => voter.backs(edges, other))
        == links[..at].count(
          each => matching.is_voter(edges.all, node, each.neighbor, other, matching.pairs.size)
        )
          + links[..at].count(
            each => matching.is_seconder(edges, node, each.neighbor, other, matching.pairs.size)
          )
    }

    invariant every voter in @voters { voter.is_for(@lists, node) }

    partner = matching.partner(link.neighbor) else continue
    weight = @lists.kinds.weight(network, partner, like: node)
    voter = Voter { partner, vote: :first(reversed(link.ways)), weight }
    proof backs_if_alike(edges, node, link, voter)
    @voters.push(voter)
    if @second_voter(node, link.neighbor, partner) is some(second) { @voters.push(second) }
  }

  spec unsorted = @voters
  if @voters.size > 1 { @voters.sort_by(voter => voter.weight) }
  prove every other: Node {
    backers(edges, @voters, @voters.size, other) == votes(edges, matching.pairs, node, other)
  } by {
    links_give_votes(matching, edges.all, links, node, other, matching.pairs.size)
    links_give_second_votes(matching, edges, links, node, other, matching.pairs.size)
    prove @voters.count(voter => voter.backs(edges, other))
      == unsorted.count(voter => voter.backs(edges, other))
  }
}

// There's one if the edge between the node and its matched neighbor has a label.
inline fn Counter.second_voter(self, node: Node, neighbor: Node, partner: Node) -> Voter? {
  spec edges = @lists.edges()
  claim if result is some(voter) { voter.is_for(@lists, node) }
  claim every other: Node {
    (result is some(voter) and voter.backs(edges, other))
      == earn_second_vote(edges, node, neighbor, other, partner)
  }

  if @lists.labels.is_empty() { return none }
  marks = @lists.labels.between(node, neighbor)
  if marks.is_empty() { return none }
  var weight: Size = 0
  for mark in marks {
    weight = max(weight, @lists.marks(partner, mark.label, like: node).size)
  }

  Voter { partner, vote: :second(node, neighbor), weight }
}

// Adds the votes of voters[from..to] to the counts of the unmatched candidates.
inline fn Counter.tally(
  edit self,
  network: Network,
  matching: Matching,
  node: Node,
  from: Int,
  to: Int,
) {
  spec edges = (old @lists).edges()
  spec pairs = matching.pairs
  proved require edges.all == network.edges,
    are_tallied(@counts, @counted, @lists, pairs, node, @voters, from)
  proved require are_shortest_first(@voters, @lists, node)
  claim are_tallied(@counts, @counted, @lists, pairs, node, @voters, to)

  for done, voter in @voters[from..to] {
    invariant are_tallied(@counts, @counted, @lists, pairs, node, @voters, from + done)

    ways = match voter.vote {
      :first(ways) => ways
      :second(_, neighbor) => {
        add_votes(
          edit @counts,
          edit @counted,
          @lists.seconded(network, node, neighbor, voter.partner),
        )
        prove every other: Node {
          is_counted(
            @counts,
            @counted,
            @lists,
            pairs,
            node,
            other,
            backers(edges, @voters, from + done + 1, other),
          )
        } by {
          one_more_voter(edges, @voters, from + done, other)
        }

        continue
      }
    }

    links = @lists.kinds.links(network, voter.partner, like: node)
    for at, link in links {
      invariant every other: Node {
        is_counted(
          @counts,
          @counted,
          @lists,
          pairs,
          node,
          other,
          backers(edges, @voters, from + done, other)
            + Int(at > 0 and other <= links[at - 1].neighbor and voter.backs(edges, other)),
        )
      }

      if (link.ways & ways) == 0 { continue }
      add_vote(edit @counts, edit @counted, link.neighbor)
    }
  }
}

fn add_votes(edit counts: List<u32>, edit counted: List<Node>, candidates: [Node]) {
  proved require every j in 0..candidates.size {
    every i in 0..j { candidates[i] < candidates[j] }
  }

  proved require are_listed(counts, counted)
  claim are_listed(counts, counted) and every other: Node {
    (before, after) = (count_of(old counts, other), count_of(counts, other))
    (after == retired) == (before == retired)
      and (before == retired or after == before + Int(candidates.has(other)))
  }

  for candidate in candidates { add_vote(edit counts, edit counted, candidate) }
}

inline fn add_vote(edit counts: List<u32>, edit counted: List<Node>, candidate: Node) {
  count = counts[candidate]
  if count == 0 { counted.push(candidate) }
  if count == retired - 1 { panic("a candidate has fewer than 2^32 - 1 votes") }
  counts[candidate] = count + u32(count != retired)
}

// Offers an unmatched candidate to the node's poll, after looking up its votes in the lists not yet
// tallied.
fn Counter.consider(
  self,
  edit poll: Poll,
  network: Network,
  matching: Matching,
  node: Node,
  candidate: Node,
  tallied: Int,
  could_match: pure fn(Node, Node) -> Bool,
) {
  spec edges = @lists.edges()
  spec pairs = matching.pairs
  proved require edges.all == network.edges, @lists.kinds.are_kept_by(could_match)
  proved require not is_taken(pairs, candidate), are_voters(@voters, edges, pairs, node)
  proved require are_tallied(@counts, @counted, @lists, pairs, node, @voters, tallied)
  proved require poll.is_honest(edges, pairs, @bar, node, could_match)
  claim poll.is_honest(edges, pairs, @bar, node, could_match)
  claim poll.covers(@bar, candidate, support(edges, pairs, node, candidate, could_match))

  claim covers_more(old poll, poll, @bar)

  if poll.leader?.node == candidate { return }

  cutoff = poll.cutoff(@bar)
  counted = Int(@counts[candidate])
  most = counted + @look_up(network, candidate, tallied, cutoff - counted)
  if most > cutoff and could_match(node, candidate) {
    poll.offer(Candidate { node: candidate, votes: most }, @bar)
  }
}

// The most votes that a candidate can get from voters[from..], which is exact if it's over the
// cutoff. One with many labels is slow to look up, and may be on as many lists, so it's remembered.
inline fn Counter.ceiling(
  self,
  edit ceilings: Ceilings,
  network: Network,
  candidate: Node,
  from: Int,
  cutoff: Int,
) -> Int {
  spec edges = @lists.edges()
  proved require edges.all == network.edges, are_ceilings(ceilings, edges, @voters, from)
  claim are_ceilings(ceilings, edges, @voters, from)
  claim result
    >= backers(edges, @voters, @voters.size, candidate) - backers(edges, @voters, from, candidate)

  if ceilings.get(candidate) is some(known) { return known }
  most = @look_up(network, candidate, from, cutoff)
  if @lists.labels.of(candidate).size > 2 * @long_factor { ceilings[candidate] = most }
  most
}

// The votes that a candidate gets from voters[from..], if that's over the cutoff. Otherwise it's
// some number between those votes and the cutoff.
fn Counter.look_up(self, network: Network, candidate: Node, from: Int, cutoff: Int) -> Int {
  spec edges = @lists.edges()
  spec exact =
    backers(edges, @voters, @voters.size, candidate) - backers(edges, @voters, from, candidate)
  proved require edges.all == network.edges
  claim result == exact or exact <= result <= cutoff

  links = network.links(candidate)

  // Assume that it gets all of those votes, and stop as soon as it has lost too many.
  var most = @voters.size - from
  for at, voter in @voters[from..] {
    invariant most
      == backers(edges, @voters, from + at, candidate)
        - backers(edges, @voters, from, candidate)
        + @voters.size
        - (from + at)

    if most <= cutoff { break }

    is_backed = match voter.vote {
      :first(ways) => (reversed(network.ways_among(links, candidate, voter.partner)) & ways) != 0
      :second(node, neighbor) => @lists.labels.are_alike(node, neighbor, candidate, voter.partner)
    }

    if not is_backed { most -= 1 }
  }

  most
}
