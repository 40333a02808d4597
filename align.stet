// Extends a few known matches between two large, imperfectly similar graphs into a correspondence.

pub module

part leftovers
part rules
part proofs/align
part proofs/doubts
part proofs/leftovers
part proofs/labeled
part proofs/dead_ends

import ./changes { Change, are_all_changes, has_entry, is_changed, is_mirrored }
import ./kinds { Kinds }
import ./labels { LabeledEdge, Labels, are_among, are_labeled_alike, are_labels_on, carries }
import ./lists { Lists }
import ./matching {
  Matching, Pair, no_neighbor_between, second_votes_of_one_more, votes_of_one_more,
}
import ./network { Network, Node, has_one_neighbor, is_only_neighbor }
import ./poll { Bar, Candidate, Poll, wins }
import ./search
import ./votes {
  Edges, are_joined_alike, earn_second_vote, first_votes, has_true_evidence, is_taken,
  keeps_sides_apart, second_votes, support, votes,
}

// A graph whose nodes have the caller's own ids. Adding a node or an edge again changes nothing.
pub type Graph<Id: Key + Copy + Owned> { inner: LabeledGraph<Id, ()> }
  claim @inner.labeled.is_empty()

pub fn Graph.new() -> Graph<Id> {
  claim every a: Id {
    not result.has(a) and every b: Id { not result.leads(a, b) }
  }

  Graph { inner: LabeledGraph.new() }
}

// Adds a node, which is only needed for one that has no edges.
pub fn Graph.add_node(edit self, take id: Id) {
  claim every a: Id { @has(a) == ((old self).has(a) or a == id) }
  claim every a: Id {
    every b: Id { @leads(a, b) == (old self).leads(a, b) }
  }

  @inner.add_node(id)
}

// Adds an edge that leads both ways, and any end of it that's new.
pub fn Graph.add_edge(edit self, take from: Id, take to: Id) {
  claim @inner.is_joined(old @inner, from, to, is_two_way: true, none)

  @inner.add_edge(from, to)
}

// Adds an edge that leads one way, and any end of it that's new.
pub fn Graph.add_one_way(edit self, take from: Id, take to: Id) {
  claim @inner.is_joined(old @inner, from, to, is_two_way: false, none)

  @inner.add_one_way(from, to)
}

// The same, but any edge may have the caller's own labels, and keeps every one that it's given.
pub type LabeledGraph<Id: Key + Copy + Owned, Label: Key + Copy + Owned> {
  ids: Set<Id>,
  edges: List<network.Edge>,
  labels: Set<Label>,
  // The edges that were given a label are here too.
  labeled: List<LabeledEdge>,
}
  claim every edge in @edges { edge.from < @ids.size and edge.to < @ids.size }
  claim every edge in @labeled {
    max(edge.from, edge.to) < @ids.size and edge.label < @labels.size
  }
  claim are_among(@labeled, @edges)

pub fn LabeledGraph.new() -> LabeledGraph<Id, Label> {
  claim every a: Id {
    not result.has(a) and every b: Id {
      not result.leads(a, b) and every label: Label { not result.carries(a, b, label) }
    }
  }

  LabeledGraph { ids: Set(), edges: [], labels: Set(), labeled: [] }
}

// Adds a node, which is only needed for one that has no edges.
pub fn LabeledGraph.add_node(edit self, take id: Id) {
  claim every a: Id { @has(a) == ((old self).has(a) or a == id) }
  claim every a: Id {
    every b: Id { @leads(a, b) == (old self).leads(a, b) }
  }

  claim @has_labels_of(old self)

  _ = @number(id)
}

// Adds an edge that leads both ways, and any end of it that's new. Both directions get the label.
pub fn LabeledGraph.add_edge(edit self, take from: Id, take to: Id, take label: Label? = none) {
  claim @is_joined(old self, from, to, is_two_way: true, label)

  @join(from, to, is_two_way: true, label)
}

// Adds an edge that leads one way, and any end of it that's new.
pub fn LabeledGraph.add_one_way(edit self, take from: Id, take to: Id, take label: Label? = none) {
  claim @is_joined(old self, from, to, is_two_way: false, label)

  @join(from, to, is_two_way: false, label)
}

fn LabeledGraph.join(edit self, take from: Id, take to: Id, is_two_way: Bool, take label: Label?) {
  claim @is_joined(old self, from, to, is_two_way, label)

  edge = network.Edge { from: @number(from), to: @number(to), is_two_way }
  @edges.push(edge)
  if take label is some(given) {
    number = @label_number(given)
    @labeled.push(LabeledEdge { from: edge.from, to: edge.to, is_two_way, label: number })
  }
}

// Returns a label's number, and first adds the label if it's new.
fn LabeledGraph.label_number(edit self, take label: Label) -> u32 {
  claim @labels.position(label) == Int(result) and @labels.size >= old @labels.size
  claim every other: Label {
    other == label or @labels.position(other) == (old @labels).position(other)
  }

  claim result == ((old @labels).position(label) else old @labels.size)

  if @labels.position(label) is some(known) { return u32(known) }
  @labels.put(label)
  u32(@labels.size - 1)
}

// Returns a node's number, and first adds the node if it's new.
fn LabeledGraph.number(edit self, take id: Id) -> Node {
  claim @edges == old @edges and @ids.position(id) == Int(result)
  claim every a: Id { a == id or @ids.position(a) == (old @ids).position(a) }
  claim if (old @ids).position(id) is some(known) {
    result == known
  } else {
    result == old @ids.size
  }

  claim every a: Id {
    every b: Id { @leads(a, b) == (old self).leads(a, b) }
  }

  claim @has_labels_of(old self)

  if @ids.position(id) is some(known) { return u32(known) }
  @ids.put(id)
  u32(@ids.size - 1)
}

pub type Positive = Int where it >= 1

// A new field here would break any caller's pattern that lists these.
pub data Options {
  // The fewest votes that a pair needs.
  min_votes: Positive = 2,
  // How many more votes a pair needs than each of its rivals.
  margin: Positive = 1,
}

fn Options.bar(self, match_dead_ends: Bool) -> Bar {
  Bar { min_votes: @min_votes, margin: @margin, match_dead_ends }
}

// Two nodes that stand for the same thing. The evidence has the positions, in Alignment.matches, of
// the earlier matches that voted for this one, in rising order. A trusted pair has none.
pub data Match<Left, Right> { left: Left, right: Right, evidence: List<Size> }

// The matches are in the order that they were accepted, starting with the trusted pairs.
pub data Alignment<Left, Right> {
  matches: List<Match<Left, Right>>,
  left: Leftovers<Left, Right>,
  right: Leftovers<Right, Left>,
}

// A match between graphs whose edges have labels. Its second_votes are the items of its evidence
// whose matches voted twice, and so are positions in the list of matches too.
pub data LabeledMatch<Left, Right> {
  left: Left,
  right: Right,
  evidence: List<Size>,
  second_votes: List<Size>,
}

// An Alignment between such graphs.
pub data LabeledAlignment<Left, Right, Label> {
  matches: List<LabeledMatch<Left, Right>>,
  left: Leftovers<Left, Right>,
  right: Leftovers<Right, Left>,
  changed_labels: List<LabelChange<Left, Right, Label>>,
}

// An edge between matched nodes that both graphs have, and all of its labels in each, which differ.
// It's two-way if both directions changed alike, or it's a loop.
pub data LabelChange<Left, Right, Label> {
  left: Edge<Left>,
  right: Edge<Right>,
  left_labels: List<Label>,
  right_labels: List<Label>,
}

// Why the trusted pairs were refused. Each case has the position of the first pair at fault.
pub type BadPair =
  | unknown_left(Size)
  | unknown_right(Size)
  | left_in_two_pairs(Size)
  | right_in_two_pairs(Size)

BadPair is Shown {
  fn text(self) -> LogLine {
    match self {
      :unknown_left(at) => "trusted pair {at} names a node that isn't in the left graph"
      :unknown_right(at) => "trusted pair {at} names a node that isn't in the right graph"
      :left_in_two_pairs(at) => "trusted pair {at} gives its left node a second partner"
      :right_in_two_pairs(at) => "trusted pair {at} gives its right node a second partner"
    }
  }
}

// Aligns two graphs, starting from the trusted pairs. Any other pair has to pass could_match, which
// may be asked about a pair any number of times. A pair that fails it is nobody's rival.
//
// A dead end is a node with just one neighbor, not counting itself. With match_dead_ends, a pair of
// two of them needs one vote in place of min_votes. It still has to lead by the margin.
pub fn graphs<Left: Key + Copy + Owned, Right: Key + Copy + Owned>(
  left: Graph<Left>,
  right: Graph<Right>,
  trusted: [(Left, Right)],
  options: Options = Options {},
  could_match: pure fn(Left, Right) -> Bool = any_pair,
  match_dead_ends: Bool = false,
) -> Alignment<Left, Right> fails BadPair {
  claim terminates

  // No node is matched twice.
  claim if succeeds {
    every i, one in result.matches {
      every j, other in result.matches {
        i == j or (one.left != other.left and one.right != other.right)
      }
    }
  }

  // Every trusted pair is kept.
  claim if succeeds {
    every pair in trusted {
      any each in result.matches {
        each.left == pair.0 and each.right == pair.1 and each.evidence.is_empty()
      }
    }
  }

  // They come first, so their votes count for and against every other match.
  claim if succeeds { are_trusted_first(result.matches, trusted) }

  // The trusted pairs are refused just when one is at fault, and the refusal names the first.
  claim fails == has_bad_pair(left.inner.ids, right.inner.ids, trusted)
  claim if fails BadPair(refusal) {
    is_first_fault(left.inner.ids, right.inner.ids, trusted, refusal)
  }

  // Evidence comes from earlier matches.
  claim if succeeds {
    every at, each in result.matches {
      every position in each.evidence { position < at }
    }
  }

  // When any other match was accepted, it passed the caller's test, had enough votes, and led every
  // rival by the margin. Its evidence is just the earlier matches that cast those votes.
  claim if succeeds {
    Stage { left: left.inner, right: right.inner, matches: result.matches }.is_earned(
      trusted, options, match_dead_ends, could_match,
    )
  }

  // The search doesn't stop while some pair could still be accepted.
  claim if succeeds {
    Stage { left: left.inner, right: right.inner, matches: result.matches }.is_final(
      options, match_dead_ends, could_match,
    )
  }

  // Each node is matched or listed as unmatched, and each edge is on both sides or listed.
  claim if succeeds {
    result.left.accounts_for(
      left.inner,
      right.inner,
      result.matches.map(each => (each.left, each.right)),
    )
      and result.right.accounts_for(
        right.inner,
        left.inner,
        result.matches.map(each => (each.right, each.left)),
      )
  }

  // An unsupported node has no candidate with a vote, and all that a doubt says is true.
  claim if succeeds {
    Stage { left: left.inner, right: right.inner, matches: result.matches }.explains(
      result.left, result.right, options, match_dead_ends, could_match,
    )
  }

  found =
    graphs_with_kinds(left, right, trusted, _ => (), _ => (), options, could_match, match_dead_ends)
  proof Stage {
    left: left.inner,
    right: right.inner,
    matches: found.matches,
  }.one_kind_changes_nothing(options, match_dead_ends, could_match)

  found
}

// Does the same for nodes that have kinds. A pair whose kinds differ is treated as one that fails
// could_match, which isn't asked about it. This is much quicker than having could_match compare
// them, since a node's candidates are only looked for among those of its kind.
pub fn graphs_with_kinds<Left: Key + Copy + Owned, Right: Key + Copy + Owned, Kind: Key + Copy + Owned>(
  left: Graph<Left>,
  right: Graph<Right>,
  trusted: [(Left, Right)],
  left_kind: pure fn(Left) -> Kind,
  right_kind: pure fn(Right) -> Kind,
  options: Options = Options {},
  could_match: pure fn(Left, Right) -> Bool = any_pair,
  match_dead_ends: Bool = false,
) -> Alignment<Left, Right> fails BadPair {
  claim terminates

  // Two nodes of different kinds are only matched if they're a trusted pair.
  claim if succeeds {
    every each in result.matches {
      left_kind(each.left) == right_kind(each.right) or trusted.has((each.left, each.right))
    }
  }

  // The rest are the claims of `graphs`, for a test that compares the kinds first.
  claim if succeeds {
    every i, one in result.matches {
      every j, other in result.matches {
        i == j or (one.left != other.left and one.right != other.right)
      }
    }
  }

  claim if succeeds {
    every pair in trusted {
      any each in result.matches {
        each.left == pair.0 and each.right == pair.1 and each.evidence.is_empty()
      }
    }
  }

  claim if succeeds { are_trusted_first(result.matches, trusted) }

  claim fails == has_bad_pair(left.inner.ids, right.inner.ids, trusted)
  claim if fails BadPair(refusal) {
    is_first_fault(left.inner.ids, right.inner.ids, trusted, refusal)
  }

  claim if succeeds {
    every at, each in result.matches {
      every position in each.evidence { position < at }
    }
  }

  claim if succeeds {
    Stage { left: left.inner, right: right.inner, matches: result.matches }.is_earned(
      trusted,
      options,
      match_dead_ends,
      (a, b) => left_kind(a) == right_kind(b) and could_match(a, b),
    )
  }

  claim if succeeds {
    Stage { left: left.inner, right: right.inner, matches: result.matches }.is_final(
      options,
      match_dead_ends,
      (a, b) => left_kind(a) == right_kind(b) and could_match(a, b),
    )
  }

  claim if succeeds {
    result.left.accounts_for(
      left.inner,
      right.inner,
      result.matches.map(each => (each.left, each.right)),
    )
      and result.right.accounts_for(
        right.inner,
        left.inner,
        result.matches.map(each => (each.right, each.left)),
      )
  }

  claim if succeeds {
    Stage { left: left.inner, right: right.inner, matches: result.matches }.explains(
      result.left,
      result.right,
      options,
      match_dead_ends,
      (a, b) => left_kind(a) == right_kind(b) and could_match(a, b),
    )
  }

  found = graphs_with_labels(
    left.inner, right.inner, trusted, options, could_match, left_kind, right_kind, match_dead_ends,
  )
  spec labeled = found
  matches = without_second_votes(found.matches)
  proof Stage {
    left: left.inner,
    right: right.inner,
    matches: labeled.plain_matches(),
  }.same_verdicts(
    matches,
    labeled.left,
    labeled.right,
    trusted,
    options,
    match_dead_ends,
    (a, b) => left_kind(a) == right_kind(b) and could_match(a, b),
  )

  Alignment { matches, left: found.left, right: found.right }
}

fn without_second_votes<Left: Key + Copy + Owned, Right: Key + Copy + Owned>(
  take matches: List<LabeledMatch<Left, Right>>,
) -> List<Match<Left, Right>> {
  claim result == (old matches).map(each => each.plain())

  var plain = List<Match<Left, Right>>()
  plain.reserve_exact(matches.size)
  for each in take matches {
    plain.push(Match { left: each.left, right: each.right, evidence: each.evidence })
  }

  plain
}

// Does the same for edges that have labels. A match casts a second vote for a pair whose edges to
// it share a label, and the answer lists the labels that changed. Kinds are optional.
pub fn graphs_with_labels<Left: Key + Copy + Owned, Right: Key + Copy + Owned, Label: Key + Copy + Owned, Kind: Key + Copy + Owned>(
  left: LabeledGraph<Left, Label>,
  right: LabeledGraph<Right, Label>,
  trusted: [(Left, Right)],
  options: Options = Options {},
  could_match: pure fn(Left, Right) -> Bool = any_pair,
  left_kind: pure fn(Left) -> Kind = one_kind,
  right_kind: pure fn(Right) -> Kind = one_kind,
  match_dead_ends: Bool = false,
) -> LabeledAlignment<Left, Right, Label> fails BadPair {
  claim terminates

  // Each change of labels between matched nodes is listed once, and nothing else is listed as one.
  claim if succeeds {
    Stage { left, right, matches: result.plain_matches() }.has_changes(result.changed_labels)
  }

  // A match says just which of its evidence cast a second vote.
  claim if succeeds {
    Stage { left, right, matches: result.plain_matches() }.has_second_votes(result.matches)
  }

  // However many labels agree, a match never rests on fewer neighbors than half of min_votes.
  // Only two dead ends may, with the option on, and even they rest on one.
  claim if succeeds {
    every each in result.plain_matches() {
      2 * each.evidence.size >= options.min_votes
        or trusted.has((each.left, each.right))
        or (match_dead_ends
          and left.is_dead_end(each.left)
          and right.is_dead_end(each.right)
          and not each.evidence.is_empty())
    }
  }

  // The rest are the claims of `graphs_with_kinds`. A pair's votes include its second ones.
  claim if succeeds {
    every each in result.matches {
      left_kind(each.left) == right_kind(each.right) or trusted.has((each.left, each.right))
    }
  }

  claim if succeeds {
    every i, one in result.matches {
      every j, other in result.matches {
        i == j or (one.left != other.left and one.right != other.right)
      }
    }
  }

  claim if succeeds {
    every pair in trusted {
      any each in result.matches {
        each.left == pair.0 and each.right == pair.1 and each.evidence.is_empty()
      }
    }
  }

  claim if succeeds { are_trusted_first(result.plain_matches(), trusted) }

  claim fails == has_bad_pair(left.ids, right.ids, trusted)
  claim if fails BadPair(refusal) { is_first_fault(left.ids, right.ids, trusted, refusal) }

  claim if succeeds {
    every at, each in result.matches {
      every position in each.evidence { position < at }
    }
  }

  claim if succeeds {
    Stage { left, right, matches: result.plain_matches() }.is_earned(
      trusted,
      options,
      match_dead_ends,
      (a, b) => left_kind(a) == right_kind(b) and could_match(a, b),
    )
  }

  claim if succeeds {
    Stage { left, right, matches: result.plain_matches() }.is_final(
      options,
      match_dead_ends,
      (a, b) => left_kind(a) == right_kind(b) and could_match(a, b),
    )
  }

  claim if succeeds {
    result.left.accounts_for(
      left,
      right,
      result.plain_matches().map(each => (each.left, each.right)),
    )
      and result.right.accounts_for(
        right,
        left,
        result.plain_matches().map(each => (each.right, each.left)),
      )
  }

  claim if succeeds {
    Stage { left, right, matches: result.plain_matches() }.explains(
      result.left,
      result.right,
      options,
      match_dead_ends,
      (a, b) => left_kind(a) == right_kind(b) and could_match(a, b),
    )
  }

  left_side = Side<Left> { ids: left.ids, first: 0 }
  right_side = Side<Right> { ids: right.ids, first: left.ids.size }
  var matched = match_trusted(left.ids, right.ids, trusted)
  names = left.labels.union(right.labels)
  both = side_by_side(left, right)
  both_labels = labels_side_by_side(left, right, names)
  proof both_are_among(left, right, names, both.edges, both_labels.edges)
  lists = Lists(Kinds(both, left.ids.map(left_kind) + right.ids.map(right_kind)), both_labels)
  kinds = lists.kinds
  bar = options.bar(match_dead_ends)
  spec trusted_count = matched.pairs.size
  polls = search.extend(edit matched, both, lists, bar, (one, other) => {
    passes(left_side, right_side, kinds, could_match, one, other)
  })

  spec settled = matched
  relabeled = changes.find(both, lists.labels, matched)
  found = LabeledAlignment {
    left: leftovers(left_side, right_side, both, matched, polls, bar),
    right: leftovers(right_side, left_side, both, matched, polls, bar),
    changed_labels: relabeled.map(
      each => named_change(left_side, right_side, names, matched, each)
    ),
    matches: named_matches(left_side, right_side, lists.labels, matched.into_pairs()),
  }

  spec matches = found.plain_matches()
  prove every at, each in matches {
    left_side.number(each.left) == Int(settled.pairs[at].left)
      and right_side.number(each.right) == Int(settled.pairs[at].right)
      and each.evidence == settled.pairs[at].evidence
  }

  prove every at in 0..trusted_count { trusted.has((matches[at].left, matches[at].right)) }
  proof trusted_are_first(matches, trusted, trusted_count)
  spec numbered = Numbered {
    stage: Stage { left, right, matches },
    edges: lists.edges(),
    pairs: settled.pairs,
    labels: names,
  }

  proof numbered.follows_the_rules(
    trusted,
    trusted_count,
    options,
    match_dead_ends,
    (a, b) => left_kind(a) == right_kind(b) and could_match(a, b),
    (one, other) => passes(left_side, right_side, kinds, could_match, one, other),
  )

  proof numbered.stage.only_trusted_fail(
    trusted,
    options,
    match_dead_ends,
    (a, b) => left_kind(a) == right_kind(b) and could_match(a, b),
  )

  proof {
    numbered.has_both_sides(left_side, right_side, settled)
    leftovers_by_id(
      found.left,
      left_side,
      right_side,
      left,
      right,
      both.edges,
      settled,
      matches.map(each => (each.left, each.right)),
    )
    leftovers_by_id(
      found.right,
      right_side,
      left_side,
      right,
      left,
      both.edges,
      settled,
      matches.map(each => (each.right, each.left)),
    )
    numbered.explains_leftovers(
      found.left,
      found.right,
      left_side,
      right_side,
      settled,
      polls,
      options,
      match_dead_ends,
      (a, b) => left_kind(a) == right_kind(b) and could_match(a, b),
      (one, other) => passes(left_side, right_side, kinds, could_match, one, other),
    )
    numbered.same_changes(left_side, right_side, settled, relabeled, found.changed_labels)
    numbered.same_second_votes(found.matches)
    numbered.stage.rests_on_neighbors(
      trusted,
      options,
      match_dead_ends,
      (a, b) => left_kind(a) == right_kind(b) and could_match(a, b),
    )
  }

  found
}

// The test that is used when the caller gives none.
pub fn any_pair<Left, Right>(_left: Left, _right: Right) -> Bool { true }

// The kinds that are used when the caller gives none.
pub fn one_kind<Id>(_id: Id) {}

// Whether two nodes from opposite sides, in either order, are of one kind and pass the test.
fn passes<Left: Key + Copy + Owned, Right: Key + Copy + Owned>(
  left: Side<Left>,
  right: Side<Right>,
  kinds: Kinds,
  could_match: pure fn(Left, Right) -> Bool,
  one: Node,
  other: Node,
) -> Bool {
  kinds.are_same(one, other) and could_match(left.id(min(one, other)), right.id(max(one, other)))
}

// One network that holds both graphs, with the right graph's nodes numbered after the left's.
fn side_by_side<Left: Key + Copy + Owned, Right: Key + Copy + Owned, Label: Key + Copy + Owned>(
  left: LabeledGraph<Left, Label>,
  right: LabeledGraph<Right, Label>,
) -> Network {
  require left.ids.size + right.ids.size <= 1 << 32
  claim result.node_count == left.ids.size + right.ids.size
  claim holds_both(left, right, result.edges)
  claim keeps_sides_apart(result.edges, left.ids.size)

  split = u32(left.ids.size)
  moved =
    right.edges.map(edge => network.Edge { ..edge, from: edge.from + split, to: edge.to + split })
  Network(left.ids.size + right.ids.size, left.edges + moved)
}

// The labels of that network. A label's number is now its position among the names.
fn labels_side_by_side<Left: Key + Copy + Owned, Right: Key + Copy + Owned, Label: Key + Copy + Owned>(
  left: LabeledGraph<Left, Label>,
  right: LabeledGraph<Right, Label>,
  names: Set<Label>,
) -> Labels {
  claim holds_both_labels(left, right, names, result.edges)

  ours = left.renumbered(0, names)
  theirs = right.renumbered(u32(left.ids.size), names)
  proof carried_by_either(ours, theirs)
  Labels(left.ids.size + right.ids.size, ours + theirs)
}

fn LabeledGraph.renumbered(self, first: Node, names: Set<Label>) -> List<LabeledEdge> {
  claim every edge in result { edge.label < names.size }
  claim every a: Node {
    every b: Node {
      every label: Label {
        @carries_at(a - first, b - first, label) == carries_named(result, names, a, b, label)
      }
    }
  }

  numbers =
    @labels.map(label => u32(names.position(label) else panic("the names have every label")))
  @labeled.map(edge => LabeledEdge {
    from: first + edge.from,
    to: first + edge.to,
    is_two_way: edge.is_two_way,
    label: numbers[edge.label],
  })
}

// Each pair's evidence is moved, since copying it would take a noticeable share of the time.
fn named_matches<Left: Key + Copy + Owned, Right: Key + Copy + Owned>(
  left: Side<Left>,
  right: Side<Right>,
  labels: Labels,
  take pairs: List<Pair>,
) -> List<LabeledMatch<Left, Right>> {
  claim result.size == old pairs.size
  claim every at, each in result { each.is_named_from(left, right, labels.edges, old pairs, at) }

  var matches = List<LabeledMatch<Left, Right>>()
  matches.reserve_exact(pairs.size)
  for at in 0..pairs.size {
    invariant matches.size == at and pairs.size == old pairs.size
    invariant every i, each in matches {
      each.is_named_from(left, right, labels.edges, old pairs, i)
    }

    invariant every i, pair in pairs {
      pair.left == (old pairs)[i].left
        and pair.right == (old pairs)[i].right
        and (i < at or pair.evidence == (old pairs)[i].evidence)
    }

    matches.push(LabeledMatch {
      left: left.id(pairs[at].left),
      right: right.id(pairs[at].right),
      second_votes: find_seconders(labels, pairs, pairs[at]),
      evidence: replace(edit pairs[at].evidence, []),
    })
  }

  matches
}

inline fn find_seconders(labels: Labels, pairs: [Pair], pair: Pair) -> List<Size> {
  claim result == seconders(labels.edges, pairs, pair)

  if labels.is_empty() { return [] }
  pair.evidence.filter(
    at => labels.are_alike(pair.left, pairs[at].left, pair.right, pairs[at].right)
  )
}

fn named_change<Left: Key + Copy + Owned, Right: Key + Copy + Owned, Label: Key + Copy + Owned>(
  left: Side<Left>,
  right: Side<Right>,
  names: Set<Label>,
  matched: Matching,
  change: Change,
) -> LabelChange<Left, Right, Label> {
  claim result.is_named_from(left, right, names, matched, change)

  Change { from, to, is_two_way, labels } = change
  right_from = matched.partner(from) else panic("a change's ends are matched")
  right_to = matched.partner(to) else panic("a change's ends are matched")
  LabelChange {
    left: Edge { from: left.id(from), to: left.id(to), is_two_way },
    right: Edge { from: right.id(right_from), to: right.id(right_to), is_two_way },
    left_labels: labels.left.map(number => names.key_at(number)),
    right_labels: labels.right.map(number => names.key_at(number)),
  }
}

fn match_trusted<Left: Key, Right: Key>(
  left_ids: Set<Left>,
  right_ids: Set<Right>,
  trusted: [(Left, Right)],
) -> Matching fails BadPair {
  claim if succeeds {
    every pair in trusted { is_kept(left_ids, right_ids, result, pair) }
  }

  claim if succeeds {
    result.left_count == left_ids.size and result.entries.size == left_ids.size + right_ids.size
  }

  claim if succeeds {
    every each in result.pairs { is_trusted(left_ids, right_ids, trusted, each) }
  }

  claim fails == has_bad_pair(left_ids, right_ids, trusted)
  claim if fails BadPair(refusal) { is_first_fault(left_ids, right_ids, trusted, refusal) }

  var matched = Matching(left_ids.size, right_ids.size)
  for at, (left_id, right_id) in trusted {
    invariant every each in matched.pairs { is_trusted(left_ids, right_ids, trusted[..at], each) }

    invariant every pair in trusted[..at] { is_kept(left_ids, right_ids, matched, pair) }
    invariant not has_bad_pair(left_ids, right_ids, trusted[..at])

    left = u32(left_ids.position(left_id) else fail :unknown_left(at))
    right = u32(left_ids.size + (right_ids.position(right_id) else fail :unknown_right(at)))
    if matched.partner(left) == right { continue }
    if not matched.is_free(left) { fail :left_in_two_pairs(at) }
    if not matched.is_free(right) { fail :right_in_two_pairs(at) }
    matched.trust(left, right)
  }

  matched
}

// One graph's ids, and the number that its first node has in the network that holds both.
type Side<Id: Key + Copy + Owned> { ids: read Set<Id>, first: Size }

fn Side.id(self, node: Node) -> read Id { @ids.key_at(node - @first) }
