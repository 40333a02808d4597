// Replays an answer on a plain model of the spec, which shares no code with the package. Unlike
// tests/model.tests, it only counts the votes near each step, so it can take large graphs.

import align { Alignment, Edge, LabelChange, LabeledAlignment, LabeledMatch, Leftovers, Options }

// Nodes are 0 up to the lists' size. A two-way edge is in both of its ends' sets, in both lists.
// The kinds, and the labels of each direction, are empty if none are given.
pub data Plain {
  leads_to: List<Set<Int>>,
  leads_from: List<Set<Int>>,
  kinds: List<Int> = [],
  labels: Map<(Int, Int), Set<Int>> = Map(),
}

pub fn Plain.new(size: Size) -> Plain {
  Plain { leads_to: List.filled(size, Set<Int>()), leads_from: List.filled(size, Set<Int>()) }
}

pub fn Plain.join(edit self, from: Int, to: Int, is_two_way: Bool) {
  @leads_to[from].add(to)
  @leads_from[to].add(from)
  if is_two_way {
    @leads_to[to].add(from)
    @leads_from[from].add(to)
  }
}

// Labels one direction, if there's an edge that way.
pub fn Plain.label(edit self, from: Int, to: Int, label: Int) {
  if @leads_to[from].has(to) { @labels.get_or_insert((from, to), Set()).add(label) }
}

fn Plain.labels_on(self, from: Int, to: Int) -> List<Int> {
  if @labels.get((from, to)) is some(labels) { labels.keys().sorted() } else { [] }
}

// Two nodes pass the caller's test if they leave the same remainder when divided by the modulus.
pub data Case {
  left: Plain,
  right: Plain,
  modulus: Size,
  trusted: List<(Int, Int)>,
  options: Options,
  match_dead_ends: Bool = false,
}

pub fn could_match(a: Int, b: Int, modulus: Size) -> Bool { a % modulus == b % modulus }

pub data Broken { rule: Text, node: Int }

Broken is Shown {
  fn text(self) -> Text { "at node {@node}, it isn't true that {@rule}" }
}

fn check(holds: Bool, rule: Str, node: Int) {
  if not holds { fail Broken { rule, node } }
}

// One graph, the other, and the partner and position of each matched node of each.
type View {
  here: read Plain,
  there: read Plain,
  matched: read Map<Int, Entry>,
  taken: read Map<Int, Entry>,
}

data Entry { partner: Int, position: Size }

// The positions of the matches that vote for a candidate, and of those that do so twice.
data Votes { first: List<Size> = [], second: List<Size> = [] }

fn Votes.count(self) -> Int { @first.size + @second.size }

fn View.share_label(self, arc: (Int, Int), other_arc: (Int, Int)) -> Bool {
  @here.labels.get(arc) is some(ours)
    and @there.labels.get(other_arc) is some(theirs)
    and ours.has_any(theirs)
}

// The votes for each of a node's candidates.
fn View.poll(self, node: Int, modulus: Size) -> Map<Int, Votes> {
  var poll = Map<Int, Votes>()
  for neighbor in @here.leads_to[node].union(@here.leads_from[node]) {
    entry = @matched.get(neighbor) else continue
    var backed = Set<Int>()
    if @here.leads_to[neighbor].has(node) { backed.add_all(@there.leads_to[entry.partner]) }
    if @here.leads_from[neighbor].has(node) { backed.add_all(@there.leads_from[entry.partner]) }
    for other in backed {
      is_same_kind = @here.kinds.get(node) == @there.kinds.get(other)
      if is_same_kind and could_match(node, other, modulus) and not @taken.has(other) {
        edit votes = poll.get_or_insert(other, Votes {})
        votes.first.push(entry.position)
        if @share_label((neighbor, node), (entry.partner, other))
            or @share_label((node, neighbor), (other, entry.partner)) {
          votes.second.push(entry.position)
        }
      }
    }
  }

  poll
}

fn View.mirrored(self) -> View {
  View { here: @there, there: @here, matched: @taken, taken: @matched }
}

fn Plain.is_dead_end(self, node: Int) -> Bool {
  @leads_to[node].union(@leads_from[node]).count(other => other != node) == 1
}

fn View.has_enough(self, case: Case, node: Int, candidate: Int, votes: Int) -> Bool {
  if votes < case.options.margin { return false }
  votes >= case.options.min_votes
    or (case.match_dead_ends and @here.is_dead_end(node) and @there.is_dead_end(candidate))
}

fn leads(poll: Map<Int, Votes>, candidate: Int, margin: Int) -> Bool {
  votes = poll.get(candidate)?.count() else return false
  poll.all((other, theirs) => other == candidate or votes - theirs.count() >= margin)
}

pub fn replay(case: Case, found: Alignment<Int, Int>) fails Broken {
  matches = found.matches.map(each => {
    LabeledMatch { left: each.left, right: each.right, evidence: each.evidence, second_votes: [] }
  })

  replay_labeled(case, LabeledAlignment {
    matches,
    left: found.left,
    right: found.right,
    changed_labels: [],
  })
}

pub fn replay_labeled(case: Case, found: LabeledAlignment<Int, Int, Int>) fails Broken {
  var lefts = Map<Int, Entry>(), rights = Map<Int, Entry>()
  check(
    found.matches.map(each => (each.left, each.right)).starts_with(case.trusted),
    "the trusted pairs come first",
    0,
  )
  for position, each in found.matches {
    check(not lefts.has(each.left) and not rights.has(each.right), "it's matched once", each.left)
    if position >= case.trusted.size {
      view = View { here: case.left, there: case.right, matched: lefts, taken: rights }
      poll = view.poll(each.left, case.modulus)
      other_poll = view.mirrored().poll(each.right, case.modulus)
      margin = case.options.margin
      check(leads(poll, each.right, margin), "its partner led its other candidates", each.left)
      check(leads(other_poll, each.left, margin), "it led its partner's others", each.left)
      has_enough = view.has_enough(case, each.left, each.right, poll[each.right].count())
      check(has_enough, "it had enough votes", each.left)
      Votes { first, second } = poll[each.right]
      check(each.evidence == first.sorted(), "its evidence is its voters", each.left)
      check(each.second_votes == second.sorted(), "its second votes are listed", each.left)
    }

    lefts[each.left] = Entry { partner: each.right, position }
    rights[each.right] = Entry { partner: each.left, position }
  }

  view = View { here: case.left, there: case.right, matched: lefts, taken: rights }
  view.check_nodes(case, found.left)
  view.check_edges(found.left)
  view.mirrored().check_nodes(case, found.right)
  view.mirrored().check_edges(found.right)
  view.check_changes(found.changed_labels)
}

// Checks that a pair had at least three quarters of the votes of any other that could have gone
// then, unless that one has a node with over 16 matched neighbors. It polls every node, and so it
// only checks about this many steps.
pub fn check_order(case: Case, pairs: [(Int, Int)], steps: Size) fails Broken {
  var lefts = Map<Int, Entry>(), rights = Map<Int, Entry>()
  stride = 1 + pairs.size / steps
  for position, (left, right) in pairs {
    if position >= case.trusted.size and position % stride == 0 {
      view = View { here: case.left, there: case.right, matched: lefts, taken: rights }
      votes = view.poll(left, case.modulus)[right].count()
      for node in 0..case.left.leads_to.size {
        check(not view.goes_before(case, node, votes), "no much stronger pair was waiting", node)
      }
    }

    lefts[left] = Entry { partner: right, position }
    rights[right] = Entry { partner: left, position }
  }
}

// Whether a node's pair has to be accepted before one with these votes.
fn View.goes_before(self, case: Case, node: Int, votes: Int) -> Bool {
  if @matched.has(node) or @may_wait(node) { return false }
  poll = @poll(node, case.modulus)
  best = poll.keys().max_by(other => poll[other].count()) else return false
  most = poll[best].count()
  4 * votes < 3 * most
    and @has_enough(case, node, best, most)
    and leads(poll, best, case.options.margin)
    and leads(@mirrored().poll(best, case.modulus), node, case.options.margin)
    and not @mirrored().may_wait(best)
}

fn View.may_wait(self, node: Int) -> Bool {
  @here.leads_to[node].union(@here.leads_from[node]).count(other => @matched.has(other)) > 16
}

fn View.check_nodes(self, case: Case, found: Leftovers<Int, Int>) {
  listed = @matched.keys() + found.doubtful.map(doubt => doubt.node) + found.unsupported
  check(
    listed.sorted() == List.filled_by(@here.leads_to.size, node => node),
    "each node is listed once",
    0,
  )
  for node in found.unsupported {
    check(@poll(node, case.modulus).is_empty(), "it has no candidate", node)
  }

  for doubt in found.doubtful {
    poll = @poll(doubt.node, case.modulus)
    is_best = poll.get(doubt.candidate)?.count() == doubt.votes
      and poll.all((_, votes) => votes.count() <= doubt.votes)
    check(is_best, "its doubt names its best candidate", doubt.node)

    // The reason also shows that the search was right to stop.
    has_enough = @has_enough(case, doubt.node, doubt.candidate, doubt.votes)
    is_right = match doubt.reason {
      :too_few_votes => not has_enough
      :other_candidate(other, votes) => has_enough
        and other != doubt.candidate
        and poll.get(other)?.count() == votes
        and doubt.votes - votes < case.options.margin
      :other_suitor(other, votes) => has_enough
        and other != doubt.node
        and @mirrored().poll(doubt.candidate, case.modulus).get(other)?.count() == votes
        and doubt.votes - votes < case.options.margin
    }

    check(is_right, "its doubt gives a true reason", doubt.node)
  }
}

fn View.check_edges(self, found: Leftovers<Int, Int>) {
  var extra = List<(Int, Int)>(), unmatched = List<(Int, Int)>()
  for from, ends in @here.leads_to {
    for to in ends {
      if @matched.get(from) is some(a) and @matched.get(to) is some(b) {
        if not @there.leads_to[a.partner].has(b.partner) { extra.push((from, to)) }
      } else {
        unmatched.push((from, to))
      }
    }
  }

  check(arcs_of(found.extra_edges) == extra.sorted(), "just the extra edges are listed", 0)
  check(
    arcs_of(found.unmatched_edges) == unmatched.sorted(),
    "just the unmatched edges are listed",
    0,
  )
}

fn View.check_changes(self, found: [LabelChange<Int, Int, Int>]) {
  var changed = Map<(Int, Int), (List<Int>, List<Int>)>()
  for from, ends in @here.leads_to {
    for to in ends {
      (a, b) = (@matched.get(from) else continue, @matched.get(to) else continue)
      (before, after) = (@here.labels_on(from, to), @there.labels_on(a.partner, b.partner))
      if @there.leads_to[a.partner].has(b.partner) and before != after {
        changed[(from, to)] = (before, after)
      }
    }
  }

  listed = arcs_of(found.map(change => change.left))
  check(listed == changed.keys().sorted(), "just the changed labels are listed", 0)
  for change in found {
    Edge { from, to, is_two_way } = change.left
    is_right = change.right
        == Edge { from: @matched[from].partner, to: @matched[to].partner, is_two_way }
      and changed[(from, to)] == (change.left_labels.sorted(), change.right_labels.sorted())
      and is_two_way == (changed.get((to, from)) == changed[(from, to)])
    check(is_right, "its change has the right ends and labels", from)
  }
}

fn arcs_of(edges: [Edge<Int>]) -> List<(Int, Int)> {
  var arcs = List<(Int, Int)>()
  for edge in edges {
    arcs.push((edge.from, edge.to))
    if edge.is_two_way and edge.from != edge.to { arcs.push((edge.to, edge.from)) }
  }

  arcs.sorted()
}
