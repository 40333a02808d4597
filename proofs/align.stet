// Why what's proved of numbered nodes holds for the caller's own graphs and ids.

part of align

spec fn is_trusted<Left: Key, Right: Key>(
  left_ids: Set<Left>,
  right_ids: Set<Right>,
  trusted: [(Left, Right)],
  each: Pair,
) -> Bool {
  each.evidence.is_empty() and any pair in trusted {
    left_ids.position(pair.0) == Int(each.left)
      and right_ids.position(pair.1) == each.right - left_ids.size
  }
}

spec fn is_kept<Left: Key, Right: Key>(
  left_ids: Set<Left>,
  right_ids: Set<Right>,
  matched: Matching,
  pair: (Left, Right),
) -> Bool {
  any each in matched.pairs {
    each.evidence.is_empty()
      and left_ids.position(pair.0) == Int(each.left)
      and right_ids.position(pair.1) == each.right - left_ids.size
  }
}

proof fn trusted_are_first<Left: Key + Copy + Owned, Right: Key + Copy + Owned>(
  matches: [Match<Left, Right>],
  trusted: [(Left, Right)],
  count: Int,
) {
  require 0 <= count <= matches.size
  require every at in 0..count { trusted.has((matches[at].left, matches[at].right)) }
  require every pair in trusted {
    any at in 0..count { matches[at].left == pair.0 }
  }

  require every j in 0..matches.size {
    every i in 0..j { matches[i].left != matches[j].left }
  }

  claim are_trusted_first(matches, trusted)
}

proof fn Stage.only_trusted_fail(
  self,
  trusted: [(Left, Right)],
  options: Options,
  match_dead_ends: Bool,
  could_match: pure fn(Left, Right) -> Bool,
) {
  require @matches.size <= 1 << 56, @is_earned(trusted, options, match_dead_ends, could_match)
  claim every each in @matches {
    could_match(each.left, each.right) or trusted.has((each.left, each.right))
  }
}

// The rules say the same of a copy of the matches.
proof fn Stage.same_verdicts(
  self,
  matches: [Match<Left, Right>],
  left_over: Leftovers<Left, Right>,
  right_over: Leftovers<Right, Left>,
  trusted: [(Left, Right)],
  options: Options,
  match_dead_ends: Bool,
  could_match: pure fn(Left, Right) -> Bool,
) {
  other = Stage { left: @left, right: @right, matches }

  require matches.size <= 1 << 56, identical(matches, @matches)
  require @is_earned(trusted, options, match_dead_ends, could_match)
  require @is_final(options, match_dead_ends, could_match)
  require @explains(left_over, right_over, options, match_dead_ends, could_match)

  claim other.is_earned(trusted, options, match_dead_ends, could_match)
  claim other.is_final(options, match_dead_ends, could_match)
  claim other.explains(left_over, right_over, options, match_dead_ends, could_match)

  prove every a: Left {
    every b: Right {
      other.open_votes(a, b, could_match) == @open_votes(a, b, could_match)
    }
  }
}

proof fn Stage.one_kind_changes_nothing(
  self,
  options: Options,
  match_dead_ends: Bool,
  could_match: pure fn(Left, Right) -> Bool,
) {
  claim if @is_final(options, match_dead_ends, (a, b) => () == () and could_match(a, b)) {
    @is_final(options, match_dead_ends, could_match)
  }
}

// Whether the edges are those of both graphs, with the right graph's nodes numbered second.
spec fn holds_both<Left: Key + Copy + Owned, Right: Key + Copy + Owned, Label: Key + Copy + Owned>(
  left: LabeledGraph<Left, Label>,
  right: LabeledGraph<Right, Label>,
  edges: [network.Edge],
) -> Bool {
  opaque
  split = left.ids.size
  every a: Node {
    every b: Node {
      network.leads(edges, a, b)
        == (network.leads(left.edges, a, b) or network.leads(right.edges, a - split, b - split))
    }
  }
}

// A stage, and the numbered edges and pairs that stand for it in the search.
spec data Numbered<Left: Key + Copy + Owned, Right: Key + Copy + Owned, Label: Key + Copy + Owned> {
  stage: Stage<Left, Right, Label>,
  edges: Edges,
  pairs: [Pair],
  labels: Set<Label>,
}

spec fn Numbered.before(self, at: Int) -> Numbered<Left, Right, Label> {
  require 0 <= at <= @pairs.size, at <= @stage.matches.size

  Numbered { stage: @stage.before(at), edges: @edges, pairs: @pairs[..at], labels: @labels }
}

// Whether l and r are the numbers of a and b.
spec fn Numbered.names(self, l: Node, r: Node, a: Left, b: Right) -> Bool {
  @stage.left.ids.position(a) == Int(l) and @stage.right.ids.position(b) == r - @stage.left.ids.size
}

spec fn Numbered.is_faithful(self) -> Bool {
  @stage.left.ids.size + @stage.right.ids.size <= 1 << 32
    and @pairs.size <= 1 << 56
    and holds_both(@stage.left, @stage.right, @edges.all)
    and holds_both_labels(@stage.left, @stage.right, @labels, @edges.labeled)
    and are_among(@edges.labeled, @edges.all)
    and @stage.matches.size == @pairs.size
    and every at, each in @stage.matches {
      @names(@pairs[at].left, @pairs[at].right, each.left, each.right)
        and each.evidence == @pairs[at].evidence
    }
}

// Whether could_pair asks the caller's test about two numbered nodes, given in either order.
spec fn Numbered.has_same_test(
  self,
  could_match: pure fn(Left, Right) -> Bool,
  could_pair: pure fn(Node, Node) -> Bool,
) -> Bool {
  split = @stage.left.ids.size
  every l: Node {
    every r: Node {
      if l < split <= r < split + @stage.right.ids.size {
        could_pair(l, r)
            == could_match(@stage.left.ids.key_at(l), @stage.right.ids.key_at(r - split))
          and could_pair(r, l) == could_pair(l, r)
      }
    }
  }
}

proof fn Numbered.same_vote(self, at: Int, l: Node, r: Node, a: Left, b: Right) {
  require @is_faithful(), @names(l, r, a, b), 0 <= at < @pairs.size

  pair = @pairs[at]
  claim are_joined_alike(@edges.all, l, pair.left, r, pair.right)
    == @stage.votes_for(@stage.matches[at], a, b)
  claim not are_joined_alike(@edges.all, l, pair.right, r, pair.left)
}

proof fn Numbered.same_voter_count(self, l: Node, r: Node, a: Left, b: Right) {
  require @is_faithful(), @names(l, r, a, b)
  decreases @pairs.size
  claim first_votes(@edges.all, @pairs, l, r) == @stage.voter_count(a, b)
  claim first_votes(@edges.all, @pairs, r, l) == @stage.voter_count(a, b)

  if @pairs.size > 0 {
    last = @pairs.size - 1
    @before(last).same_voter_count(l, r, a, b)
    @same_vote(last, l, r, a, b)
    votes_of_one_more(@edges.all, @pairs[..last], @pairs[last], r, l)
    prove @stage.voter_count(a, b)
      == @stage.before(last).voter_count(a, b) + Int(@stage.votes_for(@stage.matches[last], a, b))
  }
}

proof fn Numbered.same_votes(self, l: Node, r: Node, a: Left, b: Right) {
  require @is_faithful(), @names(l, r, a, b)
  claim votes(@edges, @pairs, l, r) == @stage.votes(a, b)
  claim votes(@edges, @pairs, r, l) == @stage.votes(a, b)

  @same_voter_count(l, r, a, b)
  @same_second_count(l, r, a, b)
}

proof fn Numbered.same_evidence(self, pair: Pair, each: Match<Left, Right>) {
  require @is_faithful(), @names(pair.left, pair.right, each.left, each.right)
  require each.evidence == pair.evidence, has_true_evidence(@edges.all, @pairs, pair)
  claim @stage.is_evidence_of(each)

  @same_voter_count(pair.left, pair.right, each.left, each.right)
  prove every at, voter in @stage.matches {
    each.evidence.has(at) == @stage.votes_for(voter, each.left, each.right)
  } by {
    @same_vote(at, pair.left, pair.right, each.left, each.right)
  }
}

proof fn Numbered.same_support(
  self,
  l: Node,
  r: Node,
  a: Left,
  b: Right,
  could_match: pure fn(Left, Right) -> Bool,
  could_pair: pure fn(Node, Node) -> Bool,
) {
  require @is_faithful(), @names(l, r, a, b), @has_same_test(could_match, could_pair)

  is_open = @stage.is_open(a, b, could_match)
  count = if is_open { @stage.votes(a, b) } else { 0 }
  claim if is_taken(@pairs, l) {
    not is_open
  } else {
    support(@edges, @pairs, l, r, could_pair) == count
  }

  claim if is_taken(@pairs, r) {
    not is_open
  } else {
    support(@edges, @pairs, r, l, could_pair) == count
  }

  @same_votes(l, r, a, b)
  prove is_taken(@pairs, l) == any each in @stage.matches { each.left == a }
  prove is_taken(@pairs, r) == any each in @stage.matches { each.right == b }
  prove @stage.left.ids.key_at(l) == a and @stage.right.ids.key_at(r - @stage.left.ids.size) == b
  prove could_pair(l, r) == could_match(a, b) and could_pair(r, l) == could_match(a, b)
}

proof fn Numbered.winners_are_allowed(
  self,
  l: Node,
  r: Node,
  a: Left,
  b: Right,
  options: Options,
  match_dead_ends: Bool,
  could_match: pure fn(Left, Right) -> Bool,
  could_pair: pure fn(Node, Node) -> Bool,
) {
  require @is_faithful(), @names(l, r, a, b), @has_same_test(could_match, could_pair)
  require wins(@edges, @pairs, options.bar(match_dead_ends), l, r, could_pair)
  require wins(@edges, @pairs, options.bar(match_dead_ends), r, l, could_pair)
  claim @stage.allows(a, b, options, match_dead_ends, could_match)

  count = @stage.votes(a, b)
  @same_dead_ends(l, r, a, b)
  @same_support(l, r, a, b, could_match, could_pair)
  prove every rival: Right {
    if rival != b and @stage.is_open(a, rival, could_match) {
      count - @stage.votes(a, rival) >= options.margin
    }
  } by {
    if @stage.right.ids.position(rival) is some(at) {
      @same_support(l, u32(@stage.left.ids.size + at), a, rival, could_match, could_pair)
    }
  }

  prove every rival: Left {
    if rival != a and @stage.is_open(rival, b, could_match) {
      count - @stage.votes(rival, b) >= options.margin
    }
  } by {
    if @stage.left.ids.position(rival) is some(at) {
      @same_support(u32(at), r, rival, b, could_match, could_pair)
    }
  }
}

// Only a node of the other graph gets votes.
proof fn Numbered.votes_cross_sides(self, node: Node, other: Node) {
  split = @stage.left.ids.size

  require @is_faithful()

  claim if votes(@edges, @pairs, node, other) > 0 {
    (node < split) != (other < split) and other < split + @stage.right.ids.size
  }
}

proof fn Numbered.allowed_pairs_win(
  self,
  l: Node,
  r: Node,
  a: Left,
  b: Right,
  options: Options,
  match_dead_ends: Bool,
  could_match: pure fn(Left, Right) -> Bool,
  could_pair: pure fn(Node, Node) -> Bool,
) {
  require @is_faithful(), @names(l, r, a, b), @has_same_test(could_match, could_pair)
  require @stage.allows(a, b, options, match_dead_ends, could_match)
  claim search.are_winners(@edges, @pairs, options.bar(match_dead_ends), l, r, could_pair)

  split = @stage.left.ids.size
  most = @stage.votes(a, b) - options.margin
  @same_dead_ends(l, r, a, b)
  @same_support(l, r, a, b, could_match, could_pair)
  prove every rival: Node {
    rival == r or support(@edges, @pairs, l, rival, could_pair) <= most
  } by {
    @votes_cross_sides(l, rival)
    if votes(@edges, @pairs, l, rival) > 0 {
      @same_support(l, rival, a, @stage.right.ids.key_at(rival - split), could_match, could_pair)
    }
  }

  prove every rival: Node {
    rival == l or support(@edges, @pairs, r, rival, could_pair) <= most
  } by {
    @votes_cross_sides(r, rival)
    if votes(@edges, @pairs, r, rival) > 0 {
      @same_support(rival, r, @stage.left.ids.key_at(rival), b, could_match, could_pair)
    }
  }
}

// What the search claims of numbered nodes gives the rules for the caller's ids.
proof fn Numbered.follows_the_rules(
  self,
  trusted: [(Left, Right)],
  trusted_count: Int,
  options: Options,
  match_dead_ends: Bool,
  could_match: pure fn(Left, Right) -> Bool,
  could_pair: pure fn(Node, Node) -> Bool,
) {
  split = @stage.left.ids.size

  require @is_faithful(), @has_same_test(could_match, could_pair), 0 <= trusted_count <= @pairs.size
  require every at in 0..trusted_count {
    trusted.has((@stage.matches[at].left, @stage.matches[at].right))
  }

  require every at in trusted_count..@pairs.size {
    search.is_earned(@edges, @pairs[..at], options.bar(match_dead_ends), @pairs[at], could_pair)
  }

  require search.is_finished(
    @edges,
    split + @stage.right.ids.size,
    @pairs,
    options.bar(match_dead_ends),
    could_pair,
  )

  claim @stage.is_earned(trusted, options, match_dead_ends, could_match)
    and @stage.is_final(options, match_dead_ends, could_match)

  prove every at in trusted_count..@pairs.size {
    @stage.before(at).allows(
      @stage.matches[at].left,
      @stage.matches[at].right,
      options,
      match_dead_ends,
      could_match,
    ) and @stage.before(at).is_evidence_of(@stage.matches[at])
  } by {
    pair = @pairs[at]
    each = @stage.matches[at]
    @before(at).same_evidence(pair, each)
    prove @before(at).has_same_test(could_match, could_pair)
    prove search.are_winners(
      @edges,
      @pairs[..at],
      options.bar(match_dead_ends),
      pair.left,
      pair.right,
      could_pair,
    )
    @before(at).winners_are_allowed(
      pair.left, pair.right, each.left, each.right, options, match_dead_ends, could_match,
      could_pair,
    )
  }

  prove every a: Left {
    every b: Right {
      not @stage.allows(a, b, options, match_dead_ends, could_match)
    }
  } by {
    if @stage.left.ids.position(a) is some(l) and @stage.right.ids.position(b) is some(r) {
      @allowed_pairs_win(
        u32(l),
        u32(split + r),
        a,
        b,
        options,
        match_dead_ends,
        could_match,
        could_pair,
      )
    }
  }
}
