// Aligns two editions of a generated graph that has hubs, and checks every step of the answer on a
// plain model. Its arguments are a number of nodes, the most neighbors for a hub, a seed, and
// perhaps a number of kinds, and after that a number of labels. A last word of "dead_ends" adds
// many of those, and turns on the option for them. With up to 1,000 nodes, it also checks that
// strong pairs go first.

import align { Alignment, Graph, LabeledAlignment, LabeledGraph, Options }
import random
import ./model { Case, Plain }

const hub_count = 8

// The hubs come first, and each odd one is nearly the twin of the one before it. A node with few
// other neighbors gets most of its votes from their lists, which are too long to be tallied.
fn random_edges(edit rng: random.Rng, size: Size, hub_size: Size) -> List<(Int, Int)> {
  var edges =
    List.filled_by(rng.between(2 * size, 4 * size), _ => (rng.below(size), rng.below(size)))

  // The hubs share their neighbors, so that some nodes have several long lists.
  for hub in 0..hub_count by 2 {
    share = 0.3 + 0.7 * rng.float()
    for node in hub_count..hub_count + hub_size {
      if not rng.chance(share) { continue }
      edges.push((hub, node))
      if rng.chance(0.99) { edges.push((hub + 1, node)) }
    }
  }

  edges
}

// Two damaged copies of one graph. Now and then a trusted pair is wrong.
fn random_case(edit rng: random.Rng, size: Size, hub_size: Size) -> Case {
  var left = Plain.new(size), right = Plain.new(size)
  loss = 0.1 * rng.float()
  one_way_share = rng.float() * F64(rng.below(2))
  for (from, to) in random_edges(edit rng, size, hub_size) {
    is_two_way = not rng.chance(one_way_share)
    if not rng.chance(loss) { left.join(from, to, is_two_way) }
    if not rng.chance(loss) { right.join(from, to, is_two_way or rng.chance(loss)) }
  }

  var trusted = List<(Int, Int)>()
  for node in 0..size - 2 {
    if rng.chance(if node < hub_count { 0.4 } else { 0.2 }) { trusted.push((node, node)) }
  }

  if rng.chance(0.2) { trusted.push((size - 1, size - 2)) }
  options = Options { min_votes: 1 + rng.below(3), margin: 1 + rng.below(4) / 3 }
  Case { left, right, modulus: 1 + rng.below(2) * rng.below(20), trusted, options }
}

// Adds nodes that hang on a hub or on any other node. Now and then one has a loop or a second
// neighbor in just one edition.
fn give_dead_ends(edit rng: random.Rng, edit case: Case, count: Size) {
  case.match_dead_ends = true
  for _ in 0..count {
    node = case.left.leads_to.size
    holder = rng.below(if rng.chance(0.1) { hub_count } else { node })
    (from, to) = if rng.chance(0.5) { (holder, node) } else { (node, holder) }
    is_two_way = rng.chance(0.6)
    add_dead_end(edit rng, edit case.left, from, to, is_two_way)
    add_dead_end(edit rng, edit case.right, from, to, is_two_way)
  }
}

fn add_dead_end(edit rng: random.Rng, edit plain: Plain, from: Int, to: Int, is_two_way: Bool) {
  node = plain.leads_to.size
  plain.leads_to.push(Set())
  plain.leads_from.push(Set())
  plain.join(from, to, is_two_way)
  if rng.chance(0.1) { plain.join(node, node, is_two_way) }
  if rng.chance(0.1) { plain.join(rng.below(node), node, is_two_way) }
}

// The first kinds are much the largest. Now and then a node's kind differs between the editions.
fn give_kinds(edit rng: random.Rng, edit case: Case, count: Size) {
  case.left.kinds = List.filled_by(case.left.leads_to.size, _ => rng.below(1 + rng.below(count)))
  case.right.kinds =
    case.left.kinds.map(kind => if rng.chance(0.02) { rng.below(count) } else { kind })
}

// An edge has up to three labels, of which the first are much the most common. Now and then one
// differs between the directions or the editions.
fn give_labels(edit rng: random.Rng, edit case: Case, count: Size) {
  (most, drift) = (1 + rng.below(3), 0.3 * rng.float())
  for a in 0..case.left.leads_to.size {
    for b in case.left.leads_to[a].union(case.left.leads_from[a]).keys() {
      if a > b or rng.chance(0.1) { continue }
      for _ in 0..1 + rng.below(most) {
        label = if rng.chance(0.6) { rng.below(min(count, 3)) } else { rng.below(count) }
        revised = if rng.chance(drift) { rng.below(count + 1) } else { label }
        for (from, to) in [(a, b), (b, a)] {
          case.left.label(from, to, label)
          case.right.label(from, to, if rng.chance(0.02) { rng.below(count) } else { revised })
        }
      }
    }
  }
}

// The nodes are added in a random order, so that partners don't have the same numbers inside.
fn graph_of(edit rng: random.Rng, plain: Plain) -> Graph<Int> {
  var graph = Graph<Int>.new(), nodes = List.filled_by(plain.leads_to.size, node => node)
  rng.shuffle(edit nodes)
  for from in nodes {
    graph.add_node(from)
    for to in plain.leads_to[from] {
      if plain.leads_to[to].has(from) {
        graph.add_edge(from, to)
      } else {
        graph.add_one_way(from, to)
      }
    }
  }

  graph
}

fn solve(edit rng: random.Rng, case: Case) -> Alignment<Int, Int> {
  left = graph_of(edit rng, case.left)
  right = graph_of(edit rng, case.right)
  if case.left.kinds.is_empty() {
    return align.graphs(
      left,
      right,
      case.trusted,
      case.options,
      (a, b) => model.could_match(a, b, case.modulus),
      case.match_dead_ends,
    )
  }

  align.graphs_with_kinds(
    left,
    right,
    case.trusted,
    a => case.left.kinds[a],
    b => case.right.kinds[b],
    case.options,
    (a, b) => model.could_match(a, b, case.modulus),
    case.match_dead_ends,
  )
}

fn labeled_graph_of(edit rng: random.Rng, plain: Plain) -> LabeledGraph<Int, Int> {
  var graph = LabeledGraph<Int, Int>.new()
  var nodes = List.filled_by(plain.leads_to.size, node => node)
  rng.shuffle(edit nodes)
  for from in nodes {
    graph.add_node(from)
    for to in plain.leads_to[from] { graph.add_one_way(from, to) }
  }

  for (from, to), labels in plain.labels {
    for label in labels { graph.add_one_way(from, to, label) }
  }

  graph
}

fn solve_labeled(edit rng: random.Rng, case: Case) -> LabeledAlignment<Int, Int, Int> {
  align.graphs_with_labels(
    labeled_graph_of(edit rng, case.left),
    labeled_graph_of(edit rng, case.right),
    case.trusted,
    case.options,
    (a, b) => model.could_match(a, b, case.modulus),
    a => case.left.kinds.get(a),
    b => case.right.kinds.get(b),
    case.match_dead_ends,
  )
}

data Usage {}

Usage is Shown {
  fn text(self) -> Text {
    "give a number of nodes, a smaller number of neighbors for a hub, a seed, perhaps kinds, and labels"
  }
}

fn main() {
  var args = Env.args()
  has_dead_ends = args.last() is some(word) and word.utf8_lossy() == "dead_ends"
  if has_dead_ends { _ = args.pop() }
  [size_text, hub_text, seed_text, ..] = args else fail Usage {}
  size = size_text.to_int() else fail Usage {}
  hub_size = hub_text.to_int() else fail Usage {}
  var rng = random.new(seed_text.to_u64() else fail Usage {})
  if not 0 <= hub_size <= size - hub_count or size > 100_000_000 { fail Usage {} }

  var case = random_case(edit rng, size, hub_size)
  if has_dead_ends { give_dead_ends(edit rng, edit case, size / 3) }
  if args.get(3) is some(count_text) {
    count = count_text.to_int() else fail Usage {}
    if not 1 <= count <= size or args.size > 5 { fail Usage {} }
    give_kinds(edit rng, edit case, count)
  }

  (pairs, doubts) = if args.get(4) is some(count_text) {
    count = count_text.to_int() else fail Usage {}
    if not 1 <= count <= size { fail Usage {} }
    give_labels(edit rng, edit case, count)
    found = solve_labeled(edit rng, case)
    model.replay_labeled(case, found)
    (found.matches.map(each => (each.left, each.right)), found.left.doubtful.size)
  } else {
    found = solve(edit rng, case)
    model.replay(case, found)
    (found.matches.map(each => (each.left, each.right)), found.left.doubtful.size)
  }

  if size <= 1000 { model.check_order(case, pairs, steps: 30) }
  steps = pairs.size - case.trusted.size
  Console.print("replayed {steps} steps and {doubts} doubts, with {case.options}")
}
