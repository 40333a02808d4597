// Aligns two editions of a large generated graph, and prints the time and how many matches are
// right. Its arguments are a shape and a number of nodes, as in "roads 1000000". To label
// the edges, add a number of labels and the percentage that change, as in "roads 1000000 5000 2".
// A last word of "dead_ends" turns on the option for those.

import align { Alignment, Graph, LabeledGraph, Options }
import random

// The last seven are hard cases, with nodes that neighbor much of the graph.
type Shape =
  | sparse        // Random, with 12 neighbors a node.
  | dense         // Random, with 200 neighbors a node.
  | social        // A few nodes have thousands of neighbors.
  | roads         // A grid with gaps, and a test that rules out places that are far apart.
  | catalog       // A chain of assemblies, each of which uses two of eight common parts.
  | lost_hub      // A chain, a third of which shares one neighbor that the right edition lacks.
  | twin_hubs     // A chain, a third of which shares two neighbors that nothing tells apart.
  | common_parts  // A catalog in which half of the assemblies use nothing but common parts.
  | assemblies    // A tree of assemblies that use common fasteners.
  | categories    // The same tree, and a test of 50 categories.
  | descriptions  // The same tree, with a description for every three parts as the kinds.

// A thing is a number from 0. The right edition calls it by the negative of that.
data Editions { left: List<(Int, Int)>, right: List<(Int, Int)> }

// Each edition lacks this share of the edges, and the right one lists them in another order.
fn editions_of(edit rng: random.Rng, take edges: List<(Int, Int)>, loss: F64) -> Editions {
  left = edges.filter(_ => not rng.chance(loss))
  rng.shuffle(edit edges)
  edges.retain(_ => not rng.chance(loss))
  Editions { left, right: edges }
}

fn graph_of(take edges: List<(Int, Int)>, trusted: [Int], sign: Int) -> Graph<Int> {
  var graph = Graph<Int>.new()
  for (a, b) in edges { graph.add_edge(sign * a, sign * b) }
  for thing in trusted { graph.add_node(sign * thing) }
  graph
}

// The first labels are the most common, as small quantities are.
data Labeling { count: Size, percent_changed: Size }

// The sign is -1 for the right edition, in which some labels have changed.
fn Labeling.graph_of(
  self,
  take edges: List<(Int, Int)>,
  trusted: [Int],
  sign: Int,
) -> LabeledGraph<Int, Int> {
  var graph = LabeledGraph<Int, Int>.new()
  for (a, b) in edges {
    var rng = random.new((u64(a) << 32) + u64(b))
    var label = rng.below(1 + rng.below(@count))
    if sign < 0 and rng.below(100) < @percent_changed { label += 1 + rng.below(@count) }
    graph.add_edge(sign * a, sign * b, label)
  }

  for thing in trusted { graph.add_node(sign * thing) }
  graph
}

fn random_edges(edit rng: random.Rng, size: Size, degree: Size) -> List<(Int, Int)> {
  List.filled_by(size * degree / 2, _ => (rng.below(size), rng.below(size)))
}

// Each new node joins the ends of random earlier edges, which favors the popular nodes.
fn social_edges(edit rng: random.Rng, size: Size) -> List<(Int, Int)> {
  var edges: List<(Int, Int)> = [(0, 1)]
  for node in 2..size {
    for _ in 0..6 {
      (a, b) = edges[rng.below(edges.size)]
      edges.push((node, if rng.chance(0.5) { a } else { b }))
    }
  }

  edges
}

fn road_edges(edit rng: random.Rng, size: Size) -> List<(Int, Int)> {
  width = size.isqrt()
  var edges = List<(Int, Int)>()
  for node in 0..size {
    if (node + 1) % width != 0 and node + 1 < size and rng.chance(0.8) {
      edges.push((node, node + 1))
    }

    if node + width < size and rng.chance(0.8) { edges.push((node, node + width)) }
  }

  edges
}

const hub_count = 8

// Each node from hub_count on is joined to the two before it.
fn chain_edges(size: Size) -> List<(Int, Int)> {
  var edges = List<(Int, Int)>()
  for node in hub_count + 2..size { edges.extend([(node - 2, node), (node - 1, node)]) }
  edges
}

fn edges_to_hubs(edit rng: random.Rng, size: Size) -> List<(Int, Int)> {
  var edges = List<(Int, Int)>()
  for node in hub_count..size {
    edges.extend([(node, rng.below(hub_count)), (node, rng.below(hub_count))])
  }

  edges
}

// The second fastener is used half as often as the first, the third a third as often, and so on.
fn assembly_edges(edit rng: random.Rng, size: Size) -> List<(Int, Int)> {
  var edges = List<(Int, Int)>()
  fastener_count = size.ceil_div(600)
  parts = size - fastener_count
  for part in 1..parts {
    edges.push((fastener_count + part, fastener_count + rng.below(part)))
  }

  for fastener in 0..fastener_count {
    for _ in 0..size / 5 / (fastener + 1) {
      edges.push((fastener, fastener_count + rng.below(parts)))
    }
  }

  edges
}

fn generate(shape: Shape, size: Size) -> Editions {
  var rng = random.new(1)
  var edges = match shape {
    :sparse => random_edges(edit rng, size, 12)
    :dense => random_edges(edit rng, size, 200)
    :social => social_edges(edit rng, size)
    :roads => road_edges(edit rng, size)
    :catalog => chain_edges(size) + edges_to_hubs(edit rng, size)
    :common_parts => chain_edges(size / 2) + edges_to_hubs(edit rng, size)
    :lost_hub | :twin_hubs => chain_edges(size)
    :assemblies | :categories | :descriptions => assembly_edges(edit rng, size)
  }

  if shape is :twin_hubs {
    for node in hub_count..size by 3 { edges.extend([(node, 0), (node, 1)]) }
  }

  loss = match shape {
    :sparse | :dense | :social => 0.05
    :roads | :assemblies | :categories | :descriptions => 0.01
    :catalog | :common_parts | :lost_hub | :twin_hubs => 0.0
  }

  var editions = editions_of(edit rng, edges, loss)
  if shape is :lost_hub {
    for node in hub_count..size by 3 { editions.left.push((node, 0)) }
  }

  editions
}

fn trusted_things(shape: Shape, size: Size) -> List<Int> {
  match shape {
    :sparse | :dense | :social | :roads | :assemblies | :categories | :descriptions =>
      List.filled_by(size / 50, at => at * 50)
    :catalog | :common_parts => List.filled_by(hub_count + 2, at => at)
    :lost_hub | :twin_hubs => [hub_count, hub_count + 1]
  }
}

// Whether two places are at most one block apart.
fn is_near(a: Int, b: Int, width: Int) -> Bool {
  (a % width - b % width).abs() <= 1 and (a / width - b / width).abs() <= 1
}

fn solve(
  shape: Shape,
  size: Size,
  left: Graph<Int>,
  right: Graph<Int>,
  trusted: [(Int, Int)],
  match_dead_ends: Bool,
) -> Alignment<Int, Int> {
  if shape is :categories | :descriptions {
    var rng = random.new(2)
    count = if shape is :categories { 50 } else { size / 3 }
    labels = List.filled_by(size, _ => "part of type {rng.below(count)}")
    if shape is :categories {
      return align.graphs(
        left,
        right,
        trusted,
        Options {},
        (a, b) => labels[a] == labels[-b],
        match_dead_ends,
      )
    }

    return align.graphs_with_kinds(
      left,
      right,
      trusted,
      a => labels[a],
      b => labels[-b],
      match_dead_ends: match_dead_ends,
    )
  }

  options = Options { min_votes: if shape is :roads { 1 } else { 2 } }
  width = size.isqrt()
  align.graphs(
    left,
    right,
    trusted,
    options,
    (a, b) => shape is not :roads or is_near(a, -b, width),
    match_dead_ends,
  )
}

data Outcome { right: Size, wrong: Size, doubtful: Size, time: Duration }

fn run(shape: Shape, size: Size, things: [Int], match_dead_ends: Bool) -> Outcome {
  editions = generate(shape, size)
  left = graph_of(take editions.left, things, sign: 1)
  right = graph_of(take editions.right, things, sign: -1)
  start = Clock.monotonic()
  found = solve(shape, size, left, right, things.map(thing => (thing, -thing)), match_dead_ends)
  time = Clock.monotonic() - start
  wrong = found.matches.count(each => each.left != -each.right)
  Outcome { right: found.matches.size - wrong, wrong, doubtful: found.left.doubtful.size, time }
}

// The labels are all that it has to go on, with no kinds and no test.
fn run_labeled(
  shape: Shape,
  size: Size,
  things: [Int],
  labeling: Labeling,
  match_dead_ends: Bool,
) -> Outcome {
  editions = generate(shape, size)
  left = labeling.graph_of(take editions.left, things, sign: 1)
  right = labeling.graph_of(take editions.right, things, sign: -1)
  start = Clock.monotonic()
  trusted = things.map(thing => (thing, -thing))
  found = align.graphs_with_labels(left, right, trusted, match_dead_ends: match_dead_ends)
  time = Clock.monotonic() - start
  wrong = found.matches.count(each => each.left != -each.right)
  Outcome { right: found.matches.size - wrong, wrong, doubtful: found.left.doubtful.size, time }
}

data Usage {}

Usage is Shown {
  fn text(self) -> Text {
    "give a shape, 100 to 100000000 nodes, and perhaps a number of labels and a percentage"
  }
}

fn main() {
  var args = Env.args()
  match_dead_ends = args.last() is some(word) and word.utf8_lossy() == "dead_ends"
  if match_dead_ends { _ = args.pop() }
  [shape_name, size_text, ..] = args else fail Usage {}
  shape = Shape.from_name(shape_name.utf8_lossy()) else fail Usage {}
  size = size_text.to_int() else fail Usage {}
  if not 100 <= size <= 100_000_000 { fail Usage {} }

  trusted = trusted_things(shape, size)
  Outcome { right, wrong, doubtful, time } = if args.size == 2 {
    run(shape, size, trusted, match_dead_ends)
  } else {
    [_, _, count_text, percent_text] = args else fail Usage {}
    count = count_text.to_int() else fail Usage {}
    percent_changed = percent_text.to_int() else fail Usage {}
    if not 1 <= count <= 100_000_000 or not 0 <= percent_changed <= 100 { fail Usage {} }
    run_labeled(shape, size, trusted, Labeling { count, percent_changed }, match_dead_ends)
  }

  Console.print(
    "{shape.name}: {right} right, {wrong} wrong, {doubtful} doubtful, in {time.ms()} ms"
  )
}
