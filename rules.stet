// The spec's words, for claims about the caller's own graphs. Nothing here runs.

part of align

pub spec fn Graph.has(self, id: Id) -> Bool { @inner.has(id) }

pub spec fn Graph.leads(self, from: Id, to: Id) -> Bool { @inner.leads(from, to) }

pub spec fn LabeledGraph.has(self, id: Id) -> Bool { @ids.has(id) }

// Whether an edge leads from one node to the other.
pub spec fn LabeledGraph.leads(self, from: Id, to: Id) -> Bool {
  @ids.position(from) is some(a) and @ids.position(to) is some(b) and network.leads(@edges, a, b)
}

// Whether a node has exactly one neighbor, not counting itself.
spec fn LabeledGraph.is_dead_end(self, id: Id) -> Bool {
  opaque
  any neighbor: Id { @is_only_neighbor(id, neighbor) }
}

spec fn LabeledGraph.is_only_neighbor(self, id: Id, neighbor: Id) -> Bool {
  neighbor != id
    and @joins(id, neighbor)
    and every other: Id { other == id or other == neighbor or not @joins(id, other) }
}

spec fn LabeledGraph.joins(self, a: Id, b: Id) -> Bool { @leads(a, b) or @leads(b, a) }

// Whether an edge with this label leads from one node to the other.
pub spec fn LabeledGraph.carries(self, from: Id, to: Id, label: Label) -> Bool {
  @ids.position(from) is some(a) and @ids.position(to) is some(b) and @carries_at(a, b, label)
}

spec fn LabeledGraph.carries_at(self, from: Int, to: Int, label: Label) -> Bool {
  @labels.position(label) is some(number) and carries(@labeled, from, to, number)
}

spec fn LabeledGraph.has_labels_of(self, before: LabeledGraph<Id, Label>) -> Bool {
  every a: Id {
    every b: Id {
      every label: Label { @carries(a, b, label) == before.carries(a, b, label) }
    }
  }
}

// Whether this graph is an earlier one with just this edge, its ends and any label added.
spec fn LabeledGraph.is_joined(
  self,
  before: LabeledGraph<Id, Label>,
  from: Id,
  to: Id,
  is_two_way: Bool,
  given: Label?,
) -> Bool {
  every a: Id {
    @has(a) == (before.has(a) or a == from or a == to) and every b: Id {
      is_added = (a == from and b == to) or (is_two_way and a == to and b == from)
      @leads(a, b) == (before.leads(a, b) or is_added) and every label: Label {
        @carries(a, b, label) == (before.carries(a, b, label) or (is_added and given == label))
      }
    }
  }
}

// Whether a pair names an unknown node, or two pairs agree about one node and not the other.
spec fn has_bad_pair<Left: Key, Right: Key>(
  left_ids: Set<Left>,
  right_ids: Set<Right>,
  trusted: [(Left, Right)],
) -> Bool {
  any pair in trusted {
    not left_ids.has(pair.0)
      or not right_ids.has(pair.1)
      or any other in trusted { (other.0 == pair.0) != (other.1 == pair.1) }
  }
}

// Whether a refusal is true of the pair at its position, and no earlier pair is at fault.
spec fn is_first_fault<Left: Key, Right: Key>(
  left_ids: Set<Left>,
  right_ids: Set<Right>,
  trusted: [(Left, Right)],
  refusal: BadPair,
) -> Bool {
  at = match refusal {
    :unknown_left(n) | :unknown_right(n) | :left_in_two_pairs(n) | :right_in_two_pairs(n) => n
  }

  (a, b) = trusted.get(at) else return false
  not has_bad_pair(left_ids, right_ids, trusted[..at]) and match refusal {
    :unknown_left(_) => not left_ids.has(a)
    :unknown_right(_) => not right_ids.has(b)
    :left_in_two_pairs(_) => any pair in trusted[..at] { pair.0 == a and pair.1 != b }
    :right_in_two_pairs(_) => any pair in trusted[..at] { pair.0 != a and pair.1 == b }
  }
}

spec fn are_trusted_first<Left: Key + Copy + Owned, Right: Key + Copy + Owned>(
  matches: [Match<Left, Right>],
  trusted: [(Left, Right)],
) -> Bool {
  opaque
  every at, each in matches {
    if trusted.has((each.left, each.right)) {
      every earlier in matches[..at] { trusted.has((earlier.left, earlier.right)) }
    }
  }
}

spec fn LabeledMatch.plain<Left: Key + Copy + Owned, Right: Key + Copy + Owned>(
  self,
) -> Match<Left, Right> {
  Match { left: @left, right: @right, evidence: @evidence }
}

spec fn LabeledAlignment.plain_matches<Left: Key + Copy + Owned, Right: Key + Copy + Owned, Label: Key + Copy + Owned>(
  self,
) -> [Match<Left, Right>] {
  @matches.map(each => each.plain())
}

// The two graphs, and the matches that have been accepted so far.
spec data Stage<Left: Key + Copy + Owned, Right: Key + Copy + Owned, Label: Key + Copy + Owned> {
  left: LabeledGraph<Left, Label>,
  right: LabeledGraph<Right, Label>,
  matches: [Match<Left, Right>],
}

// How things stood just before the match at this position was accepted.
spec fn Stage.before(self, at: Int) -> Stage<Left, Right, Label> {
  require 0 <= at <= @matches.size

  Stage { ..self, matches: @matches[..at] }
}

// Whether a match votes for the pair of a and b, by edges that lead the same way in both graphs.
spec fn Stage.votes_for(self, voter: Match<Left, Right>, a: Left, b: Right) -> Bool {
  (@left.leads(voter.left, a) and @right.leads(voter.right, b))
    or (@left.leads(a, voter.left) and @right.leads(b, voter.right))
}

// Whether it casts a second vote too, since those edges share a label in the same direction.
spec fn Stage.seconds(self, voter: Match<Left, Right>, a: Left, b: Right) -> Bool {
  share_label(@left, @right, voter.left, voter.right, a, b)
}

spec fn share_label<Left: Key + Copy + Owned, Right: Key + Copy + Owned, Label: Key + Copy + Owned>(
  left: LabeledGraph<Left, Label>,
  right: LabeledGraph<Right, Label>,
  a_end: Left,
  b_end: Right,
  a: Left,
  b: Right,
) -> Bool {
  opaque
  any label: Label {
    (left.carries(a_end, a, label) and right.carries(b_end, b, label))
      or (left.carries(a, a_end, label) and right.carries(b, b_end, label))
  }
}

spec fn Stage.voter_count(self, a: Left, b: Right) -> Int {
  opaque

  claim result >= 0

  @matches.count(voter => @votes_for(voter, a, b))
}

spec fn Stage.second_count(self, a: Left, b: Right) -> Int {
  opaque

  claim result >= 0

  @matches.count(voter => @seconds(voter, a, b))
}

spec fn Stage.votes(self, a: Left, b: Right) -> Int {
  opaque

  claim result >= 0

  @voter_count(a, b) + @second_count(a, b)
}

// Whether the evidence lists each match that votes for this one, once, and no other.
spec fn Stage.is_evidence_of(self, each: Match<Left, Right>) -> Bool {
  opaque
  each.evidence.size == @voter_count(each.left, each.right)
    and (every j in 0..each.evidence.size {
      every i in 0..j { each.evidence[i] < each.evidence[j] }
    })
    and every at, voter in @matches {
      each.evidence.has(at) == @votes_for(voter, each.left, each.right)
    }
}

// Whether each match's second votes are just the items of its evidence that cast one.
spec fn Stage.has_second_votes(self, labeled: [LabeledMatch<Left, Right>]) -> Bool {
  opaque
  every each in labeled {
    each.second_votes == each.evidence.filter(at => {
      @matches.get(at) is some(voter) and @seconds(voter, each.left, each.right)
    })
  }
}

// Whether two nodes could still be matched: they exist, are unmatched, and pass the caller's test.
spec fn Stage.is_open(self, a: Left, b: Right, could_match: pure fn(Left, Right) -> Bool) -> Bool {
  opaque
  @left.has(a)
    and @right.has(b)
    and (every each in @matches { each.left != a and each.right != b })
    and could_match(a, b)
}

spec fn are_dead_ends<Left: Key + Copy + Owned, Right: Key + Copy + Owned, Label: Key + Copy + Owned>(
  left: LabeledGraph<Left, Label>,
  right: LabeledGraph<Right, Label>,
  a: Left,
  b: Right,
) -> Bool {
  opaque
  left.is_dead_end(a) and right.is_dead_end(b)
}

// The fewest votes that a pair needs, leaving the margin aside.
spec fn Stage.votes_needed(
  self,
  a: Left,
  b: Right,
  options: Options,
  match_dead_ends: Bool,
) -> Int {
  if match_dead_ends and are_dead_ends(@left, @right, a, b) { 1 } else { options.min_votes }
}

// Whether a pair may be accepted next. It has to be open, have enough votes, and lead every open
// pair that shares one of its nodes by the margin.
spec fn Stage.allows(
  self,
  a: Left,
  b: Right,
  options: Options,
  match_dead_ends: Bool,
  could_match: pure fn(Left, Right) -> Bool,
) -> Bool {
  opaque
  count = @votes(a, b)
  @is_open(a, b, could_match)
    and count >= @votes_needed(a, b, options, match_dead_ends)
    and count >= options.margin
    and (every rival: Right {
      if rival != b and @is_open(a, rival, could_match) {
        count - @votes(a, rival) >= options.margin
      }
    })
    and every rival: Left {
      if rival != a and @is_open(rival, b, could_match) {
        count - @votes(rival, b) >= options.margin
      }
    }
}

// Whether each match is trusted, or was allowed at its moment and has the right evidence.
spec fn Stage.is_earned(
  self,
  trusted: [(Left, Right)],
  options: Options,
  match_dead_ends: Bool,
  could_match: pure fn(Left, Right) -> Bool,
) -> Bool {
  opaque
  every at, each in @matches {
    trusted.has((each.left, each.right))
      or (@before(at).allows(each.left, each.right, options, match_dead_ends, could_match)
        and @before(at).is_evidence_of(each))
  }
}

spec fn Stage.is_final(
  self,
  options: Options,
  match_dead_ends: Bool,
  could_match: pure fn(Left, Right) -> Bool,
) -> Bool {
  opaque
  every a: Left {
    every b: Right { not @allows(a, b, options, match_dead_ends, could_match) }
  }
}

// A pair's votes if it's open, and otherwise 0.
spec fn Stage.open_votes(
  self,
  a: Left,
  b: Right,
  could_match: pure fn(Left, Right) -> Bool,
) -> Int {
  if @is_open(a, b, could_match) { @votes(a, b) } else { 0 }
}

// Whether what both reports say of their unmatched nodes is true.
spec fn Stage.explains(
  self,
  left_over: Leftovers<Left, Right>,
  right_over: Leftovers<Right, Left>,
  options: Options,
  match_dead_ends: Bool,
  could_match: pure fn(Left, Right) -> Bool,
) -> Bool {
  opaque
  left_over.is_true(
    options.margin,
    (a, b) => @votes_needed(a, b, options, match_dead_ends),
    (a, b) => @open_votes(a, b, could_match),
  )
    and right_over.is_true(
      options.margin,
      (b, a) => @votes_needed(a, b, options, match_dead_ends),
      (b, a) => @open_votes(a, b, could_match),
    )
}

spec fn Leftovers.is_true<Id: Key + Copy + Owned, Other: Key + Copy + Owned>(
  self,
  margin: Int,
  votes_needed: pure fn(Id, Other) -> Int,
  open_votes: pure fn(Id, Other) -> Int,
) -> Bool {
  (every node in @unsupported {
    every other: Other { open_votes(node, other) == 0 }
  }) and every each in @doubtful { each.is_true(margin, votes_needed, open_votes) }
}

// Whether no candidate beats this one, the votes are right, and the reason does stop the pair.
spec fn Doubt.is_true<Id: Key + Copy + Owned, Other: Key + Copy + Owned>(
  self,
  margin: Int,
  votes_needed: pure fn(Id, Other) -> Int,
  open_votes: pure fn(Id, Other) -> Int,
) -> Bool {
  has_enough = @votes >= votes_needed(@node, @candidate) and @votes >= margin
  @votes > 0
    and @votes == open_votes(@node, @candidate)
    and (every other: Other { open_votes(@node, other) <= @votes })
    and match @reason {
      :too_few_votes => not has_enough
      :other_candidate(other, count) => has_enough
        and other != @candidate
        and count == open_votes(@node, other)
        and @votes - count < margin
      :other_suitor(other, count) => has_enough
        and other != @node
        and count == open_votes(other, @candidate)
        and @votes - count < margin
    }
}

spec fn Edge.leads<Id: Key + Copy + Owned>(self, a: Id, b: Id) -> Bool {
  (@from == a and @to == b) or (@is_two_way and @from == b and @to == a)
}

spec fn lists<Id: Key + Copy + Owned>(edges: [Edge<Id>], a: Id, b: Id) -> Bool {
  opaque
  any edge in edges { edge.leads(a, b) }
}

spec fn Leftovers.times_listed<Id: Key + Copy + Owned, Other: Key + Copy + Owned>(
  self,
  id: Id,
) -> Int {
  @unsupported.count(each => each == id) + @doubtful.count(each => each.node == id)
}

// Whether these list each unmatched node of this graph once, each edge that has an unmatched end,
// each other edge that the other graph lacks, and nothing else. A pair starts with its node here.
spec fn Leftovers.accounts_for<Id: Key + Copy + Owned, Other: Key + Copy + Owned, Label: Key + Copy + Owned>(
  self,
  here: LabeledGraph<Id, Label>,
  there: LabeledGraph<Other, Label>,
  pairs: [(Id, Other)],
) -> Bool {
  opaque
  every a: Id {
    @times_listed(a) == Int(here.has(a) and partner_in(pairs, a) is none) and every b: Id {
      if partner_in(pairs, a) is some(from) and partner_in(pairs, b) is some(to) {
        lists(@extra_edges, a, b) == (here.leads(a, b) and not there.leads(from, to))
          and not lists(@unmatched_edges, a, b)
      } else {
        lists(@unmatched_edges, a, b) == here.leads(a, b) and not lists(@extra_edges, a, b)
      }
    }
  }
}

spec fn partner_in<Id: Key + Copy + Owned, Other: Key + Copy + Owned>(
  pairs: [(Id, Other)],
  id: Id,
) -> Other? {
  opaque
  at = try pairs.find_where(pair => pair.0 == id)
  pairs[at].1
}

spec fn Stage.partner(self, a: Left) -> Right? {
  partner_in(@matches.map(each => (each.left, each.right)), a)
}

// Whether both graphs have this direction of an edge between matched nodes, with different labels.
spec fn Stage.is_relabeled(self, a: Left, b: Left) -> Bool {
  opaque
  @partner(a) is some(from)
    and @partner(b) is some(to)
    and @left.leads(a, b)
    and @right.leads(from, to)
    and any label: Label {
      @left.carries(a, b, label) != @right.carries(from, to, label)
    }
}

// Whether that direction has just the labels that a change gives for each side.
spec fn Stage.is_described(
  self,
  a: Left,
  b: Left,
  change: LabelChange<Left, Right, Label>,
) -> Bool {
  opaque
  @is_relabeled(a, b)
    and @partner(a) is some(from)
    and @partner(b) is some(to)
    and every label: Label {
      change.left_labels.has(label) == @left.carries(a, b, label)
        and change.right_labels.has(label) == @right.carries(from, to, label)
    }
}

spec fn has_no_repeats<Label: Key + Copy + Owned>(labels: [Label]) -> Bool {
  every j in 0..labels.size {
    every i in 0..j { labels[i] != labels[j] }
  }
}

// Whether a change has the right ends and labels, each label once, and is two-way just if it's also
// true of the other direction.
spec fn Stage.is_true_change(self, change: LabelChange<Left, Right, Label>) -> Bool {
  opaque
  @is_described(change.left.from, change.left.to, change)
    and @partner(change.left.from) == change.right.from
    and @partner(change.left.to) == change.right.to
    and change.left.is_two_way == @is_described(change.left.to, change.left.from, change)
    and change.right.is_two_way == change.left.is_two_way
    and has_no_repeats(change.left_labels)
    and has_no_repeats(change.right_labels)
}

// Whether every change is true, and each direction whose labels changed is in just one of them.
spec fn Stage.has_changes(self, found: [LabelChange<Left, Right, Label>]) -> Bool {
  opaque
  (every change in found { @is_true_change(change) }) and every a: Left {
    every b: Left {
      @is_relabeled(a, b) == (any change in found { change.left.leads(a, b) })
        and every j in 0..found.size {
          every i in 0..j {
            not (found[i].left.leads(a, b) and found[j].left.leads(a, b))
          }
        }
    }
  }
}
