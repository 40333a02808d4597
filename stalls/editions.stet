// Two editions of a graph, in which a node has the same id on both sides.

import align { LabeledAlignment, LabeledGraph, Options }
import random

// A two-way edge, with one of its labels.
pub data Joined { from: Int, to: Int, label: Int? = none }

pub data Editions {
  left: List<Joined> = [],
  right: List<Joined> = [],
  trusted: List<Int> = [],
  // Both editions have these nodes, even if they have no edges.
  shared_nodes: List<Int> = [],
  // The nodes from this one on are of a second kind.
  second_kind: Int = Int.max_value(),
  options: Options = Options {},
}

// The order in which each edition lists its edges.
pub type Order = as_built | backward | shuffled_alike | shuffled_apart | right_shuffled

pub fn Editions.join(edit self, from: Int, to: Int, label: Int? = none) {
  @left.push(Joined { from, to, label })
  @right.push(Joined { from, to, label })
}

pub fn Editions.reorder(edit self, order: Order, seed: u64) {
  var rng = random.new(seed), same = random.new(seed)
  match order {
    :as_built => {}
    :backward => {
      @left.reverse()
      @right.reverse()
    }
    :shuffled_alike => {
      rng.shuffle(edit @left)
      same.shuffle(edit @right)
    }
    :shuffled_apart => {
      rng.shuffle(edit @left)
      rng.shuffle(edit @right)
    }
    :right_shuffled => rng.shuffle(edit @right)
  }
}

pub fn Editions.kind(self, node: Int) -> Int { Int(node >= @second_kind) }

fn Editions.graph(self, edges: [Joined]) -> LabeledGraph<Int, Int> {
  var graph = LabeledGraph<Int, Int>.new()
  for edge in edges { graph.add_edge(edge.from, edge.to, edge.label) }
  for node in @trusted + @shared_nodes { graph.add_node(node) }
  graph
}

// The time is that of the call alone.
pub fn Editions.solve(self) -> (LabeledAlignment<Int, Int, Int>, Duration) {
  (left, right) = (@graph(@left), @graph(@right))
  start = Clock.monotonic()
  found = align.graphs_with_labels(
    left,
    right,
    @trusted.map(node => (node, node)),
    @options,
    left_kind: node => @kind(node),
    right_kind: node => @kind(node),
  )

  (found, Clock.monotonic() - start)
}
