// Why what's proved of numbered labels holds for the caller's own.

part of align

spec fn carries_named<Label: Key + Copy + Owned>(
  edges: [LabeledEdge],
  names: Set<Label>,
  from: Int,
  to: Int,
  label: Label,
) -> Bool {
  names.position(label) is some(number) and carries(edges, from, to, number)
}

// Whether the labeled edges are those of both graphs, with each label numbered as in the names.
spec fn holds_both_labels<Left: Key + Copy + Owned, Right: Key + Copy + Owned, Label: Key + Copy + Owned>(
  left: LabeledGraph<Left, Label>,
  right: LabeledGraph<Right, Label>,
  names: Set<Label>,
  edges: [LabeledEdge],
) -> Bool {
  opaque
  split = left.ids.size
  (every edge in edges { edge.label < names.size }) and every a: Node {
    every b: Node {
      every label: Label {
        carries_named(edges, names, a, b, label)
          == (left.carries_at(a, b, label) or right.carries_at(a - split, b - split, label))
      }
    }
  }
}

proof fn carried_by_either(ours: [LabeledEdge], theirs: [LabeledEdge]) {
  claim every a: Node {
    every b: Node {
      every number: Size {
        carries(ours + theirs, a, b, number)
          == (carries(ours, a, b, number) or carries(theirs, a, b, number))
      }
    }
  }
}

proof fn both_are_among<Left: Key + Copy + Owned, Right: Key + Copy + Owned, Label: Key + Copy + Owned>(
  left: LabeledGraph<Left, Label>,
  right: LabeledGraph<Right, Label>,
  names: Set<Label>,
  edges: [network.Edge],
  labeled: [LabeledEdge],
) {
  require holds_both(left, right, edges), holds_both_labels(left, right, names, labeled)
  claim are_among(labeled, edges)

  prove every edge in labeled {
    network.leads(edges, edge.from, edge.to)
      and (not edge.is_two_way or network.leads(edges, edge.to, edge.from))
  } by {
    label = names.key_at(edge.label)
    prove carries_named(labeled, names, edge.from, edge.to, label)
    prove not edge.is_two_way or carries_named(labeled, names, edge.to, edge.from, label)
  }
}

proof fn Stage.at_most_two_each(self, a: Left, b: Right) {
  claim @votes(a, b) <= 2 * @voter_count(a, b)

  prove every voter in @matches { not @seconds(voter, a, b) or @votes_for(voter, a, b) }
}

proof fn Stage.rests_on_neighbors(
  self,
  trusted: [(Left, Right)],
  options: Options,
  match_dead_ends: Bool,
  could_match: pure fn(Left, Right) -> Bool,
) {
  require @matches.size <= 1 << 56, @is_earned(trusted, options, match_dead_ends, could_match)
  claim every each in @matches {
    2 * each.evidence.size >= @votes_needed(each.left, each.right, options, match_dead_ends)
      or trusted.has((each.left, each.right))
  }

  prove every at, each in @matches {
    2 * each.evidence.size >= @votes_needed(each.left, each.right, options, match_dead_ends)
      or trusted.has((each.left, each.right))
  } by {
    @before(at).at_most_two_each(each.left, each.right)
  }
}

// Whether the numbered edge from x to y has just the labels of a graph's edge from a to b.
spec fn Numbered.stands_for<Left: Key + Copy + Owned, Right: Key + Copy + Owned, Label: Key + Copy + Owned, Id: Key + Copy + Owned>(
  self,
  x: Node,
  y: Node,
  graph: LabeledGraph<Id, Label>,
  a: Id,
  b: Id,
) -> Bool {
  (every label: Label {
    graph.carries(a, b, label) == carries_named(@edges.labeled, @labels, x, y, label)
  })
    and every number: u32 {
      carries(@edges.labeled, x, y, number)
        == (number < @labels.size and graph.carries(a, b, @labels.key_at(number)))
    }
}

proof fn Numbered.same_labels(
  self,
  l: Node,
  r: Node,
  a: Left,
  b: Right,
  l_end: Node,
  r_end: Node,
  a_end: Left,
  b_end: Right,
) {
  require @is_faithful(), @names(l, r, a, b), @names(l_end, r_end, a_end, b_end)
  claim @stands_for(l, l_end, @stage.left, a, a_end)
    and @stands_for(r, r_end, @stage.right, b, b_end)
}

proof fn Numbered.same_second_vote(self, at: Int, l: Node, r: Node, a: Left, b: Right) {
  require @is_faithful(), @names(l, r, a, b), 0 <= at < @pairs.size

  pair = @pairs[at]
  voter = @stage.matches[at]
  is_cast = @stage.seconds(voter, a, b)
  claim are_labeled_alike(@edges.labeled, l, pair.left, r, pair.right) == is_cast
  claim earn_second_vote(@edges, l, pair.left, r, pair.right) == is_cast
  claim earn_second_vote(@edges, r, pair.right, l, pair.left) == is_cast

  @same_labels(l, r, a, b, pair.left, pair.right, voter.left, voter.right)
  @same_labels(pair.left, pair.right, voter.left, voter.right, l, r, a, b)
}

proof fn Numbered.same_second_count(self, l: Node, r: Node, a: Left, b: Right) {
  require @is_faithful(), @names(l, r, a, b)
  decreases @pairs.size
  claim second_votes(@edges, @pairs, l, r) == @stage.second_count(a, b)
  claim second_votes(@edges, @pairs, r, l) == @stage.second_count(a, b)

  if @pairs.size > 0 {
    last = @pairs.size - 1
    @before(last).same_second_count(l, r, a, b)
    @same_vote(last, l, r, a, b)
    @same_second_vote(last, l, r, a, b)
    second_votes_of_one_more(@edges, @pairs[..last], @pairs[last], l, r)
    second_votes_of_one_more(@edges, @pairs[..last], @pairs[last], r, l)
    prove @pairs[..last] + [@pairs[last]] == @pairs
    prove every voter in @stage.matches {
      @stage.seconds(voter, a, b) == @stage.before(last).seconds(voter, a, b)
    }

    prove @stage.second_count(a, b)
      == @stage.before(last).second_count(a, b) + Int(@stage.seconds(@stage.matches[last], a, b))
  }
}

// The part of a pair's evidence whose edges to it share a label.
spec fn seconders(edges: [LabeledEdge], pairs: [Pair], pair: Pair) -> [Size] {
  pair.evidence.filter(at => {
    pairs.get(at) is some(voter)
      and are_labeled_alike(edges, pair.left, voter.left, pair.right, voter.right)
  })
}

spec fn LabeledMatch.is_named_from<Left: Key + Copy + Owned, Right: Key + Copy + Owned>(
  self,
  left: Side<Left>,
  right: Side<Right>,
  edges: [LabeledEdge],
  pairs: [Pair],
  at: Int,
) -> Bool {
  pairs.get(at) is some(pair)
    and left.number(@left) == Int(pair.left)
    and right.number(@right) == Int(pair.right)
    and @evidence == pair.evidence
    and @second_votes == seconders(edges, pairs, pair)
}

proof fn Numbered.same_second_votes(self, labeled: [LabeledMatch<Left, Right>]) {
  require @is_faithful(), labeled.map(each => each.plain()) == @stage.matches
  require every at, each in labeled {
    each.second_votes == seconders(@edges.labeled, @pairs, @pairs[at])
  }

  claim @stage.has_second_votes(labeled)

  prove every position, each in labeled {
    each.second_votes == each.evidence.filter(at => {
      @stage.matches.get(at) is some(voter) and @stage.seconds(voter, each.left, each.right)
    })
  } by {
    pair = @pairs[position]
    prove every at in 0..@pairs.size {
      are_labeled_alike(@edges.labeled, pair.left, @pairs[at].left, pair.right, @pairs[at].right)
        == @stage.seconds(@stage.matches[at], each.left, each.right)
    } by {
      @same_second_vote(at, pair.left, pair.right, each.left, each.right)
    }
  }
}

spec fn are_names_of<Label: Key + Copy + Owned>(
  labels: [Label],
  names: Set<Label>,
  numbers: [u32],
) -> Bool {
  labels.size == numbers.size
    and every at, label in labels { names.position(label) == Int(numbers[at]) }
}

spec fn LabelChange.is_named_from<Left: Key + Copy + Owned, Right: Key + Copy + Owned, Label: Key + Copy + Owned>(
  self,
  left: Side<Left>,
  right: Side<Right>,
  names: Set<Label>,
  matched: Matching,
  change: Change,
) -> Bool {
  left.number(@left.from) == Int(change.from)
    and left.number(@left.to) == Int(change.to)
    and matched.partner_of(change.from) is some(from)
    and matched.partner_of(change.to) is some(to)
    and right.number(@right.from) == Int(from)
    and right.number(@right.to) == Int(to)
    and @left.is_two_way == change.is_two_way
    and @right.is_two_way == change.is_two_way
    and are_names_of(@left_labels, names, change.labels.left)
    and are_names_of(@right_labels, names, change.labels.right)
}

// Whether these are the sides and the matching that it stands for.
spec fn Numbered.has_sides(self, left: Side<Left>, right: Side<Right>, matched: Matching) -> Bool {
  @is_faithful()
    and matched.pairs == @pairs
    and matched.left_count == left.ids.size
    and identical(left.ids, @stage.left.ids)
    and left.first == 0
    and identical(right.ids, @stage.right.ids)
    and right.first == left.ids.size
}

proof fn Numbered.same_partner(
  self,
  left: Side<Left>,
  right: Side<Right>,
  matched: Matching,
  a: Left,
) {
  require @has_sides(left, right, matched)
  claim if @stage.partner(a) is some(b) {
    left.number(a) is some(x)
      and x < 1 << 32
      and matched.partner_of(x) is some(y)
      and @names(u32(x), y, a, b)
  } else {
    if left.number(a) is some(x) { matched.partner_of(x) is none }
  }
}

proof fn Numbered.same_relabeling(
  self,
  left: Side<Left>,
  right: Side<Right>,
  matched: Matching,
  x: Node,
  y: Node,
  a: Left,
  b: Left,
) {
  require @has_sides(left, right, matched), left.number(a) == Int(x), left.number(b) == Int(y)
  claim @stage.is_relabeled(a, b) == is_changed(@edges, matched, x, y)

  @same_partner(left, right, matched, a)
  if @stage.partner(a) is some(c)
      and @stage.partner(b) is some(d)
      and matched.partner_of(x) is some(from)
      and matched.partner_of(y) is some(to) {
    @same_labels(x, from, a, c, y, to, b, d)
  }
}

// The names of one direction's labels are another's too, just if both have the same numbers.
proof fn Numbered.same_names<Left: Key + Copy + Owned, Right: Key + Copy + Owned, Label: Key + Copy + Owned, Id: Key + Copy + Owned>(
  self,
  labels: [Label],
  numbers: [u32],
  x: Node,
  y: Node,
  graph: LabeledGraph<Id, Label>,
  a: Id,
  b: Id,
) {
  require are_names_of(labels, @labels, numbers), are_labels_on(numbers, @edges.labeled, x, y)
  require @stands_for(x, y, graph, a, b), @stands_for(y, x, graph, b, a)
  claim has_no_repeats(labels)
  claim every label: Label { labels.has(label) == graph.carries(a, b, label) }
  claim changes.have_same_labels(@edges.labeled, x, y, y, x)
    == every label: Label { labels.has(label) == graph.carries(b, a, label) }
}

proof fn Numbered.same_change(
  self,
  left: Side<Left>,
  right: Side<Right>,
  matched: Matching,
  change: Change,
  named: LabelChange<Left, Right, Label>,
) {
  require @has_sides(left, right, matched), change.is_true(@edges, matched)
  require named.is_named_from(left, right, @labels, matched, change)
  claim @stage.is_true_change(named)

  (x, y) = (change.from, change.to)
  (a, b, c, d) = (named.left.from, named.left.to, named.right.from, named.right.to)
  @same_partner(left, right, matched, a)
  @same_partner(left, right, matched, b)
  @same_relabeling(left, right, matched, x, y, a, b)
  @same_relabeling(left, right, matched, y, x, b, a)
  if matched.partner_of(x) is some(from) and matched.partner_of(y) is some(to) {
    @same_labels(x, from, a, c, y, to, b, d)
    @same_labels(y, to, b, d, x, from, a, c)
    @same_names(named.left_labels, change.labels.left, x, y, @stage.left, a, b)
    @same_names(named.right_labels, change.labels.right, from, to, @stage.right, c, d)
  }
}

proof fn Numbered.same_changes(
  self,
  left: Side<Left>,
  right: Side<Right>,
  matched: Matching,
  found: [Change],
  named: [LabelChange<Left, Right, Label>],
) {
  require @has_sides(left, right, matched), are_all_changes(found, @edges, matched)
  require named.size == found.size
  require every at, each in named { each.is_named_from(left, right, @labels, matched, found[at]) }
  claim @stage.has_changes(named)

  prove every at, each in named { @stage.is_true_change(each) } by {
    @same_change(left, right, matched, found[at], each)
  }

  prove every a: Left {
    every b: Left {
      if @stage.is_relabeled(a, b) {
        any change in named { change.left.leads(a, b) }
      }
    }
  } by {
    if left.number(a) is some(x) and left.number(b) is some(y) {
      @same_relabeling(left, right, matched, u32(x), u32(y), a, b)
      prove has_entry(@edges, matched, u32(x), u32(y))
        or (has_entry(@edges, matched, u32(y), u32(x))
          and is_mirrored(@edges, matched, u32(y), u32(x)))
    }
  }

  prove every j in 0..named.size {
    every i in 0..j {
      every a: Left {
        every b: Left {
          not (named[i].left.leads(a, b) and named[j].left.leads(a, b))
        }
      }
    }
  } by {
    changes.never_overlap(found[i], found[j], @edges, matched)
  }
}
