// Why what the report says of each unmatched node is true.

part of align

// Whether each unmatched node is listed with just what its poll says.
spec fn Leftovers.reports<Id: Key + Copy + Owned, Other: Key + Copy + Owned>(
  self,
  here: Side<Id>,
  there: Side<Other>,
  edges: [network.Edge],
  polls: [Poll],
  bar: Bar,
) -> Bool {
  (every node in @unsupported {
    here.number(node) is some(x) and polls.get(x) is some(poll) and poll.leader is none
  }) and every each in @doubtful { each.reports(here, there, edges, polls, bar) }
}

spec fn Doubt.reports<Id: Key + Copy + Owned, Other: Key + Copy + Owned>(
  self,
  here: Side<Id>,
  there: Side<Other>,
  edges: [network.Edge],
  polls: [Poll],
  bar: Bar,
) -> Bool {
  opaque
  x = here.number(@node) else return false
  if x >= 1 << 32 { return false }
  poll = polls.get(x) else return false
  best = poll.leader else return false
  are_dead_ends = has_one_neighbor(edges, u32(x)) and has_one_neighbor(edges, best.node)
  there.is_named(best, @candidate, @votes)
    and (@reason is :too_few_votes)
      == (@votes < bar.fewest_votes(bar.match_dead_ends and are_dead_ends))
    and match @reason {
      :too_few_votes => true
      :other_candidate(other, count) =>
        poll.rival is some(rival) and there.is_named(rival, other, count)
      :other_suitor(other, count) => polls.get(best.node) is some(theirs)
        and (if theirs.leader is some(leader) and leader.node == x {
          theirs.rival
        } else {
          theirs.leader
        }) is some(rival)
        and here.is_named(rival, other, count)
    }
}

spec fn Side.is_named(self, candidate: Candidate, id: Id, count: Int) -> Bool {
  @number(id) == Int(candidate.node) and count == candidate.votes
}

// Whether open_votes gives each pair of ids the support that either node has in the other's poll.
spec fn has_same_support<Id: Key + Copy + Owned, Other: Key + Copy + Owned>(
  here: Side<Id>,
  there: Side<Other>,
  edges: Edges,
  pairs: [Pair],
  could_pair: pure fn(Node, Node) -> Bool,
  open_votes: pure fn(Id, Other) -> Int,
) -> Bool {
  every a: Id {
    every b: Other {
      if here.number(a) is some(x) and there.number(b) is some(y) {
        x < 1 << 32
          and y < 1 << 32
          and if is_taken(pairs, u32(x)) or is_taken(pairs, u32(y)) {
            open_votes(a, b) == 0
          } else {
            open_votes(a, b) == support(edges, pairs, u32(x), u32(y), could_pair)
              and open_votes(a, b) == support(edges, pairs, u32(y), u32(x), could_pair)
          }
      } else {
        open_votes(a, b) == 0
      }
    }
  }
}

// Whether votes_needed gives each pair of ids what the bar asks of their nodes.
spec fn has_same_needs<Id: Key + Copy + Owned, Other: Key + Copy + Owned>(
  here: Side<Id>,
  there: Side<Other>,
  edges: Edges,
  bar: Bar,
  votes_needed: pure fn(Id, Other) -> Int,
) -> Bool {
  every a: Id {
    every b: Other {
      if here.number(a) is some(x) and there.number(b) is some(y) and max(x, y) < 1 << 32 {
        is_lowered = bar.is_lowered_at(edges, u32(x)) and bar.is_lowered_at(edges, u32(y))
        votes_needed(a, b) == if is_lowered { 1 } else { bar.min_votes }
      }
    }
  }
}

proof fn report_is_true<Id: Key + Copy + Owned, Other: Key + Copy + Owned>(
  found: Leftovers<Id, Other>,
  here: Side<Id>,
  there: Side<Other>,
  edges: Edges,
  matched: Matching,
  polls: [Poll],
  bar: Bar,
  could_pair: pure fn(Node, Node) -> Bool,
  votes_needed: pure fn(Id, Other) -> Int,
  open_votes: pure fn(Id, Other) -> Int,
) {
  require found.reports(here, there, edges.all, polls, bar)
  require search.are_only_for_unmatched(polls, matched)
  require search.are_true_polls(polls, edges, matched.pairs, bar, could_pair)
  require has_same_support(here, there, edges, matched.pairs, could_pair, open_votes)
  require has_same_needs(here, there, edges, bar, votes_needed)
  claim found.is_true(bar.margin, votes_needed, open_votes)

  prove every each in found.doubtful { each.is_true(bar.margin, votes_needed, open_votes) } by {
    doubt_is_true(
      each, here, there, edges, matched, polls, bar, could_pair, votes_needed, open_votes,
    )
  }
}

proof fn doubt_is_true<Id: Key + Copy + Owned, Other: Key + Copy + Owned>(
  each: Doubt<Id, Other>,
  here: Side<Id>,
  there: Side<Other>,
  edges: Edges,
  matched: Matching,
  polls: [Poll],
  bar: Bar,
  could_pair: pure fn(Node, Node) -> Bool,
  votes_needed: pure fn(Id, Other) -> Int,
  open_votes: pure fn(Id, Other) -> Int,
) {
  require each.reports(here, there, edges.all, polls, bar)
  require search.are_only_for_unmatched(polls, matched)
  require search.are_true_polls(polls, edges, matched.pairs, bar, could_pair)
  require has_same_support(here, there, edges, matched.pairs, could_pair, open_votes)
  require has_same_needs(here, there, edges, bar, votes_needed)
  claim each.is_true(bar.margin, votes_needed, open_votes)

  if here.number(each.node) is some(x) and there.number(each.candidate) is some(y) {
    prove not is_taken(matched.pairs, u32(x))
    prove polls[x].sums_up(edges, matched.pairs, bar, u32(x), could_pair)
    prove not is_taken(matched.pairs, u32(y))
    prove each.votes == open_votes(each.node, each.candidate)
    prove every other: Other { open_votes(each.node, other) <= each.votes }
    if each.reason is :other_suitor(_, _) {
      prove polls[y].sums_up(edges, matched.pairs, bar, u32(y), could_pair)
    }
  }
}

proof fn Numbered.explains_leftovers(
  self,
  left_over: Leftovers<Left, Right>,
  right_over: Leftovers<Right, Left>,
  left: Side<Left>,
  right: Side<Right>,
  matched: Matching,
  polls: [Poll],
  options: Options,
  match_dead_ends: Bool,
  could_match: pure fn(Left, Right) -> Bool,
  could_pair: pure fn(Node, Node) -> Bool,
) {
  require @is_faithful(), matched.pairs == @pairs, @has_same_test(could_match, could_pair)
  require identical(left.ids, @stage.left.ids), left.first == 0
  require identical(right.ids, @stage.right.ids), right.first == left.ids.size
  require left_over.reports(left, right, @edges.all, polls, options.bar(match_dead_ends))
  require right_over.reports(right, left, @edges.all, polls, options.bar(match_dead_ends))
  require search.are_only_for_unmatched(polls, matched)
  require search.are_true_polls(polls, @edges, @pairs, options.bar(match_dead_ends), could_pair)
  claim @stage.explains(left_over, right_over, options, match_dead_ends, could_match)

  prove every a: Left {
    every b: Right {
      if left.number(a) is some(x) and right.number(b) is some(y) {
        x < 1 << 32
          and y < 1 << 32
          and if is_taken(@pairs, u32(x)) or is_taken(@pairs, u32(y)) {
            @stage.open_votes(a, b, could_match) == 0
          } else {
            @stage.open_votes(a, b, could_match)
                == support(@edges, @pairs, u32(x), u32(y), could_pair)
              and @stage.open_votes(a, b, could_match)
                == support(@edges, @pairs, u32(y), u32(x), could_pair)
          }
      } else {
        @stage.open_votes(a, b, could_match) == 0
      }
    }
  } by {
    if left.number(a) is some(x) and right.number(b) is some(y) {
      @same_support(u32(x), u32(y), a, b, could_match, could_pair)
    }
  }

  prove every a: Left {
    every b: Right {
      if left.number(a) is some(x) and right.number(b) is some(y) {
        @stage.left.is_dead_end(a) == has_one_neighbor(@edges.all, u32(x))
          and @stage.right.is_dead_end(b) == has_one_neighbor(@edges.all, u32(y))
      }
    }
  } by {
    if left.number(a) is some(x) and right.number(b) is some(y) {
      @same_dead_ends(u32(x), u32(y), a, b)
    }
  }

  report_is_true(
    left_over,
    left,
    right,
    @edges,
    matched,
    polls,
    options.bar(match_dead_ends),
    could_pair,
    (a, b) => @stage.votes_needed(a, b, options, match_dead_ends),
    (a, b) => @stage.open_votes(a, b, could_match),
  )

  report_is_true(
    right_over,
    right,
    left,
    @edges,
    matched,
    polls,
    options.bar(match_dead_ends),
    could_pair,
    (b, a) => @stage.votes_needed(a, b, options, match_dead_ends),
    (b, a) => @stage.open_votes(a, b, could_match),
  )
}
