// Replays each answer on a slow, plain model of the spec, which shares no code with the package.

import align {
  Alignment, Edge, Graph, LabelChange, LabeledAlignment, LabeledGraph, LabeledMatch, Leftovers,
  Options,
}
import random

// Nodes are 0 up to size. A two-way edge is two arcs. The kinds and the arcs' labels are empty if
// none are given.
data Plain {
  size: Int,
  arcs: Set<(Int, Int)>,
  kinds: List<Int> = [],
  labels: Map<(Int, Int), Set<Int>> = Map(),
}

// A pair passes the caller's test if it isn't banned.
data Case {
  left: Plain,
  right: Plain,
  trusted: List<(Int, Int)>,
  banned: Set<(Int, Int)>,
  options: Options,
  match_dead_ends: Bool = false,
}

fn Plain.graph(self) -> Graph<Int> {
  var graph = Graph<Int>.new()
  for (from, to) in @arcs {
    if @arcs.has((to, from)) { graph.add_edge(from, to) } else { graph.add_one_way(from, to) }
  }

  for node in 0..@size { graph.add_node(node) }
  graph
}

fn Plain.labeled_graph(self) -> LabeledGraph<Int, Int> {
  var graph = LabeledGraph<Int, Int>.new()
  for (from, to) in @arcs { graph.add_one_way(from, to) }
  for node in 0..@size { graph.add_node(node) }
  for (from, to), labels in @labels {
    for label in labels {
      if @labels_on(to, from).has(label) {
        graph.add_edge(from, to, label)
      } else {
        graph.add_one_way(from, to, label)
      }
    }
  }

  graph
}

fn Plain.labels_on(self, from: Int, to: Int) -> Set<Int> { @labels.get((from, to)) else Set() }

// The positions of the accepted pairs that are neighbors of a pair.
fn Case.voters(self, accepted: [(Int, Int)], left: Int, right: Int) -> List<Int> {
  var positions = List<Int>()
  for at, (a, b) in accepted {
    leads_to = @left.arcs.has((a, left)) and @right.arcs.has((b, right))
    leads_from = @left.arcs.has((left, a)) and @right.arcs.has((right, b))
    if leads_to or leads_from { positions.push(at) }
  }

  positions
}

// The positions of those that cast a second vote.
fn Case.seconders(self, accepted: [(Int, Int)], left: Int, right: Int) -> List<Int> {
  @voters(accepted, left, right).filter(at => {
    (a, b) = accepted[at]
    @left.labels_on(a, left).has_any(@right.labels_on(b, right))
      or @left.labels_on(left, a).has_any(@right.labels_on(right, b))
  })
}

// The votes of every pair that could still be matched.
fn Case.open_pairs(self, accepted: [(Int, Int)]) -> Map<(Int, Int), Int> {
  var open = Map<(Int, Int), Int>()
  for left in 0..@left.size {
    for right in 0..@right.size {
      is_taken = accepted.any(((a, b)) => a == left or b == right)
      kinds_differ = @left.kinds.get(left) != @right.kinds.get(right)
      if is_taken or kinds_differ or @banned.has((left, right)) { continue }
      open[(left, right)] = @voters(accepted, left, right).size
      if @has_labels() {
        open[(left, right)] += @seconders(accepted, left, right).size
      }
    }
  }

  open
}

fn Plain.is_dead_end(self, node: Int) -> Bool {
  List.filled_by(@size, other => other).count(other => other != node and @joins(node, other)) == 1
}

fn Case.has_enough(self, pair: (Int, Int), votes: Int) -> Bool {
  if votes < @options.margin { return false }
  votes >= @options.min_votes
    or (@match_dead_ends and @left.is_dead_end(pair.0) and @right.is_dead_end(pair.1))
}

// The votes of every pair that may be accepted next.
fn Case.acceptable(self, accepted: [(Int, Int)]) -> Map<(Int, Int), Int> {
  open = @open_pairs(accepted)
  open.filter((pair, votes) => {
    @has_enough(pair, votes) and open.all((other, other_votes) => {
      is_rival = other != pair and (other.0 == pair.0 or other.1 == pair.1)
      not is_rival or votes - other_votes >= @options.margin
    })
  })
}

// Whether either node has over 16 matched neighbors, so that the pair may be kept waiting.
fn Case.has_hub(self, accepted: [(Int, Int)], pair: (Int, Int)) -> Bool {
  accepted.count(each => @left.joins(each.0, pair.0)) > 16
    or accepted.count(each => @right.joins(each.1, pair.1)) > 16
}

fn Plain.joins(self, a: Int, b: Int) -> Bool { @arcs.has((a, b)) or @arcs.has((b, a)) }

fn Case.has_labels(self) -> Bool { not @left.labels.is_empty() or not @right.labels.is_empty() }

fn Case.solve(self) -> LabeledAlignment<Int, Int, Int> {
  if @has_labels() {
    return align.graphs_with_labels(
      @left.labeled_graph(),
      @right.labeled_graph(),
      @trusted,
      @options,
      (a, b) => {
        if @left.kinds.get(a) != @right.kinds.get(b) { panic("the test was asked about two kinds") }
        not @banned.has((a, b))
      },
      a => @left.kinds.get(a),
      b => @right.kinds.get(b),
      @match_dead_ends,
    )
  }

  Alignment { matches, left, right } = @solve_without_labels()
  labeled = matches.map(each => {
    LabeledMatch { left: each.left, right: each.right, evidence: each.evidence, second_votes: [] }
  })

  LabeledAlignment { matches: labeled, left, right, changed_labels: [] }
}

fn Case.solve_without_labels(self) -> Alignment<Int, Int> {
  left = @left.graph()
  right = @right.graph()
  if @left.kinds.is_empty() {
    return align.graphs(
      left,
      right,
      @trusted,
      @options,
      (a, b) => not @banned.has((a, b)),
      @match_dead_ends,
    )
  }

  align.graphs_with_kinds(
    left,
    right,
    @trusted,
    a => @left.kinds[a],
    b => @right.kinds[b],
    @options,
    (a, b) => {
      if @left.kinds[a] != @right.kinds[b] { panic("the test was asked about two kinds") }
      not @banned.has((a, b))
    },
    @match_dead_ends,
  )
}

fn check(case: Case) {
  found = case.solve()
  pairs = found.matches.map(each => (each.left, each.right))
  expect pairs.starts_with(case.trusted)
  expect Set.of(pairs.map(pair => pair.0)).size == pairs.size
  expect Set.of(pairs.map(pair => pair.1)).size == pairs.size
  for at, each in found.matches {
    if at < case.trusted.size {
      expect each.evidence.is_empty() and each.second_votes.is_empty()
      continue
    }

    acceptable = case.acceptable(pairs[..at])
    expect acceptable.has(pairs[at])
    expect acceptable.all((other, votes) => {
      4 * acceptable[pairs[at]] >= 3 * votes or case.has_hub(pairs[..at], other)
    })

    expect each.evidence.map(position => Int(position))
      == case.voters(pairs[..at], each.left, each.right)
    expect each.second_votes.map(position => Int(position))
      == case.seconders(pairs[..at], each.left, each.right)
  }

  expect case.acceptable(pairs).is_empty()
  case.check_unmatched(pairs, found.left)
  case.mirrored().check_unmatched(mirror(pairs), found.right)
  case.check_edges(pairs, found.left)
  case.mirrored().check_edges(mirror(pairs), found.right)
  case.check_changes(pairs, found.changed_labels)
}

fn mirror(pairs: [(Int, Int)]) -> List<(Int, Int)> { pairs.map(((a, b)) => (b, a)) }

fn Case.mirrored(self) -> Case {
  banned = Set.of(mirror(@banned.keys()))
  Case { ..self, left: @right, right: @left, trusted: mirror(@trusted), banned }
}

fn Case.check_unmatched(self, pairs: [(Int, Int)], found: Leftovers<Int, Int>) {
  listed = pairs.map(pair => pair.0) + found.doubtful.map(doubt => doubt.node) + found.unsupported
  expect listed.sorted() == List.filled_by(@left.size, node => node)

  open = @open_pairs(pairs)
  expect open.all((pair, votes) => votes == 0 or not found.unsupported.has(pair.0))
  for doubt in found.doubtful {
    expect doubt.votes > 0 and open.get((doubt.node, doubt.candidate)) == doubt.votes
    expect open.all((pair, votes) => pair.0 != doubt.node or votes <= doubt.votes)

    has_enough = @has_enough((doubt.node, doubt.candidate), doubt.votes)
    expect has_enough == (doubt.reason is not :too_few_votes)
    (rival, rival_votes) = match doubt.reason {
      :too_few_votes => continue
      :other_candidate(other, votes) => ((doubt.node, other), votes)
      :other_suitor(other, votes) => ((other, doubt.candidate), votes)
    }

    expect rival != (doubt.node, doubt.candidate) and open.get(rival) == rival_votes
    expect doubt.votes - rival_votes < @options.margin
  }
}

fn Case.check_edges(self, pairs: [(Int, Int)], found: Leftovers<Int, Int>) {
  partners = Map.of(pairs, pair => pair)
  var extra = List<(Int, Int)>(), unmatched = List<(Int, Int)>()
  for (from, to) in @left.arcs {
    if not partners.has(from) or not partners.has(to) {
      unmatched.push((from, to))
    } else if not @right.arcs.has((partners[from], partners[to])) {
      extra.push((from, to))
    }
  }

  expect arcs_of(found.extra_edges) == extra.sorted()
  expect arcs_of(found.unmatched_edges) == unmatched.sorted()
}

fn Case.check_changes(self, pairs: [(Int, Int)], found: [LabelChange<Int, Int, Int>]) {
  partners = Map.of(pairs, pair => pair)
  var changed = Map<(Int, Int), (List<Int>, List<Int>)>()
  for (from, to) in @left.arcs {
    if not partners.has(from) or not partners.has(to) { continue }
    before = @left.labels_on(from, to)
    after = @right.labels_on(partners[from], partners[to])
    if @right.arcs.has((partners[from], partners[to])) and before != after {
      changed[(from, to)] = (before.keys().sorted(), after.keys().sorted())
    }
  }

  expect arcs_of(found.map(change => change.left)) == changed.keys().sorted()
  for change in found {
    Edge { from, to, is_two_way } = change.left
    expect change.right == Edge { from: partners[from], to: partners[to], is_two_way }
    expect changed[(from, to)] == (change.left_labels.sorted(), change.right_labels.sorted())
    expect is_two_way == (changed.get((to, from)) == changed[(from, to)])
  }
}

fn arcs_of(edges: [Edge<Int>]) -> List<(Int, Int)> {
  var arcs = List<(Int, Int)>()
  for edge in edges {
    arcs.push((edge.from, edge.to))
    if edge.is_two_way and edge.from != edge.to { arcs.push((edge.to, edge.from)) }
  }

  arcs.sorted()
}

// Two damaged copies of one random graph. Now and then a trusted pair is wrong.
fn random_case(edit rng: random.Rng, size: Int) -> Case {
  var left = Plain { size: size - rng.below(2), arcs: Set() }
  var right = Plain { size: size - rng.below(2), arcs: Set() }
  loss = 0.3 * rng.float()
  one_way_share = rng.float() * F64(rng.below(2))
  for _ in 0..rng.between(size, 3 * size) {
    (from, to) = (rng.below(size), rng.below(size))
    is_two_way = not rng.chance(one_way_share)
    if not rng.chance(loss) { left.join(from, to, is_two_way) }
    if not rng.chance(loss) { right.join(from, to, is_two_way or rng.chance(loss)) }
  }

  var trusted = List.filled_by(rng.between(1, 4), node => (node, node))
  if rng.chance(0.2) { trusted.push((4, 5)) }
  var banned = Set<(Int, Int)>()
  for _ in 0..rng.below(2) * rng.below(size * size) {
    banned.add((rng.below(size), rng.below(size)))
  }

  options = Options { min_votes: 1 + rng.below(5) / 2, margin: 1 + rng.below(4) / 3 }
  Case { left, right, trusted, banned, options }
}

fn Plain.join(edit self, from: Int, to: Int, is_two_way: Bool) {
  if from >= @size or to >= @size { return }
  @arcs.add((from, to))
  if is_two_way { @arcs.add((to, from)) }
}

// Now and then a node's kind differs between the editions, even if it's trusted.
fn with_kinds(edit rng: random.Rng, take case: Case) -> Case {
  size = max(case.left.size, case.right.size)
  count = 1 + rng.below(if rng.chance(0.7) { 4 } else { size })
  case.left.kinds = List.filled_by(size, _ => rng.below(count))
  case.right.kinds =
    case.left.kinds.map(kind => if rng.chance(0.1) { rng.below(count + 1) } else { kind })
  case
}

// An edge has up to three labels, mostly the same in both directions and in both editions.
fn with_labels(edit rng: random.Rng, take case: Case) -> Case {
  count = 1 + rng.below(if rng.chance(0.7) { 4 } else { 40 })
  (most, drift) = (1 + rng.below(3), 0.5 * rng.float())
  for (a, b) in case.left.arcs.union(case.right.arcs) {
    if a > b and rng.chance(0.8) { continue }
    for _ in 0..rng.below(most + 1) {
      label = rng.below(1 + rng.below(count))
      for arc in [(a, b), (b, a)] {
        case.left.label(arc, if rng.chance(drift / 4.0) { rng.below(count) } else { label })
        case.right.label(arc, if rng.chance(drift) { rng.below(count + 1) } else { label })
      }
    }
  }

  case
}

fn Plain.label(edit self, arc: (Int, Int), label: Int) {
  if @arcs.has(arc) { @labels.get_or_insert(arc, Set()).add(label) }
}

test "on random editions of a graph, every step follows the rules" (seed: u64) {
  var rng = random.new(seed)
  for size in 7..14 { check(random_case(edit rng, size)) }
}

test "on random editions with kinds, every step follows the rules" (seed: u64) {
  var rng = random.new(seed)
  for size in 7..14 {
    case = random_case(edit rng, size)
    check(with_kinds(edit rng, case))
  }
}

test "on random editions with labels, every step follows the rules" (seed: u64) {
  var rng = random.new(seed)
  for size in 7..14 {
    var case = random_case(edit rng, size)
    case.options = Options { min_votes: 1 + rng.below(4), margin: 1 + rng.below(5) / 3 }
    if rng.chance(0.4) { case = with_kinds(edit rng, case) }
    check(with_labels(edit rng, case))
  }
}

// Hangs some new nodes on the first few. Now and then one has a loop or a second neighbor, or is on
// another node, in just one edition.
fn with_dead_ends(edit rng: random.Rng, take case: Case) -> Case {
  first = max(case.left.size, case.right.size)
  size = first + 1 + rng.below(6)
  (case.left.size, case.right.size) = (size, size)
  for node in first..size {
    holder = if rng.chance(0.7) { rng.below(4) } else { rng.below(node) }
    (from, to) = if rng.chance(0.5) { (holder, node) } else { (node, holder) }
    is_two_way = rng.chance(0.6)
    case.left.hang(edit rng, node, (from, to), is_two_way)
    case.right.hang(edit rng, node, (from, to), is_two_way)
  }

  case.options = Options { min_votes: 1 + rng.below(4), margin: 1 + rng.below(5) / 4 }
  case.match_dead_ends = true
  case
}

fn Plain.hang(edit self, edit rng: random.Rng, node: Int, arc: (Int, Int), is_two_way: Bool) {
  if rng.chance(0.9) { @join(arc.0, arc.1, is_two_way) }
  if rng.chance(0.2) { @join(node, node, is_two_way) }
  if rng.chance(0.15) { @join(rng.below(node), node, is_two_way) }
}

fn check_with_dead_ends(edit rng: random.Rng, plain: Case) {
  var case = with_dead_ends(edit rng, plain)
  if rng.chance(0.4) { case = with_kinds(edit rng, case) }
  if rng.chance(0.5) { case = with_labels(edit rng, case) }
  check(case)
}

test "on random editions with dead ends, every step follows the rules" (seed: u64) {
  set_time_limit(120s)
  var rng = random.new(seed)
  for size in 7..14 {
    case = random_case(edit rng, size)
    check_with_dead_ends(edit rng, case)
  }
}

// With most nodes trusted from the start, the hubs have enough voters for their polls to be put
// off.
fn case_with_hubs(edit rng: random.Rng) -> Case {
  var case = random_case(edit rng, 36)
  case.trusted = List.filled_by(22, node => (node, node))
  for node in 0..30 {
    for hub in 32..35 {
      is_in_both = rng.chance(0.95)
      if is_in_both or rng.chance(0.2) { case.left.join(node, hub, is_two_way: true) }
      if is_in_both or rng.chance(0.2) { case.right.join(node, hub, is_two_way: true) }
    }
  }

  case
}

test "with hubs that are nearly alike, every step follows the rules" (seed: u64) {
  var rng = random.new(seed)
  check(case_with_hubs(edit rng))
}

test "with such hubs and kinds, every step follows the rules" (seed: u64) {
  var rng = random.new(seed)
  case = case_with_hubs(edit rng)
  check(with_kinds(edit rng, case))
}

test "with such hubs and labels, every step follows the rules" (seed: u64) {
  set_time_limit(120s)
  var rng = random.new(seed)
  var case = case_with_hubs(edit rng)
  if rng.chance(0.4) { case = with_kinds(edit rng, case) }
  check(with_labels(edit rng, case))
}

test "with such hubs and dead ends, every step follows the rules" (seed: u64) {
  set_time_limit(120s)
  var rng = random.new(seed)
  case = case_with_hubs(edit rng)
  check_with_dead_ends(edit rng, case)
}

type Few = u8 where it < 5
type Small = Int where 1 <= it <= 3

test "on any two tiny graphs, every step follows the rules" (
  left_edges: List<(Few, Few, Bool)>,
  right_edges: List<(Few, Few, Bool)>,
  min_votes: Small,
  margin: Small,
) {
  var left = Plain { size: 5, arcs: Set() }, right = Plain { size: 5, arcs: Set() }
  for (from, to, is_two_way) in left_edges { left.join(from, to, is_two_way) }
  for (from, to, is_two_way) in right_edges { right.join(from, to, is_two_way) }
  options = Options { min_votes, margin }
  for match_dead_ends in [false, true] {
    check(Case { left, right, trusted: [(0, 0), (1, 1)], banned: Set(), options, match_dead_ends })
  }
}

fn tiny_labeled(edges: [(Few, Few, Bool, Small?)]) -> Plain {
  var plain = Plain { size: 5, arcs: Set() }
  for (from, to, is_two_way, given) in edges {
    plain.join(from, to, is_two_way)
    label = given else continue
    plain.label((from, to), label)
    if is_two_way { plain.label((to, from), label) }
  }

  plain
}

test "on any two tiny graphs with labels, every step follows the rules" (
  left_edges: List<(Few, Few, Bool, Small?)>,
  right_edges: List<(Few, Few, Bool, Small?)>,
  min_votes: Small,
  margin: Small,
) {
  (left, right) = (tiny_labeled(left_edges), tiny_labeled(right_edges))
  options = Options { min_votes, margin }
  for match_dead_ends in [false, true] {
    check(Case { left, right, trusted: [(0, 0), (1, 1)], banned: Set(), options, match_dead_ends })
  }
}
