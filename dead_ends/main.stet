// Aligns the dead ends at a trusted hub, and prints the time and what became of them. Its arguments
// are a layout, and the numbers of dead ends and of groups, as in "kinds 200000 100000".

import align { LabeledAlignment, LabeledGraph, Options }
import random

type Layout =
  | kinds   // Each group is a kind.
  | labels  // Each group has a label, and five votes are needed.
  | rivals  // Each is a kind, and the hub also has as many nodes of those kinds that form a row.

// The dead ends are numbered from 0, and the row comes after them.
data Star { layout: Layout, dead_ends: Size, groups: Size }

const hub = -1

// The row is matched from this trusted end, and each of its nodes is a rival until then.
const row_start = -2

fn Star.graph(self, edit rng: random.Rng) -> LabeledGraph<Int, Int> {
  var edges = List.filled_by(@dead_ends, node => (hub, node))
  if @layout is :rivals {
    for node in @dead_ends..2 * @dead_ends {
      edges.extend([(hub, node), (if node == @dead_ends { row_start } else { node - 1 }, node)])
    }
  }

  rng.shuffle(edit edges)
  var graph = LabeledGraph<Int, Int>.new()
  graph.add_node(row_start)
  for (from, to) in edges {
    graph.add_edge(from, to, if @layout is :labels { to % @groups } else { none })
  }

  graph
}

fn Star.kind(self, node: Int) -> Int {
  if @layout is :labels { 0 } else { node % @groups }
}

// Counts the dead ends that are rightly matched, and those on each side that tie with their group.
fn Star.summary(self, found: LabeledAlignment<Int, Int, Int>) -> Text {
  matched = found.matches.count(each => 0 <= each.left < @dead_ends and each.left == each.right)
  tied = (found.left.doubtful + found.right.doubtful).count(doubt => {
    doubt.reason is :other_candidate(_, _) and doubt.node % @groups == doubt.candidate % @groups
  })

  "{matched} matched, {tied} tied"
}

data Usage {}

Usage is Shown {
  fn text(self) -> Text {
    "give a layout, and numbers from 1 to 100000000 of dead ends and groups"
  }
}

fn count_in(text: [u8]) -> Size {
  count = text.to_int() else fail Usage {}
  if not 1 <= count <= 100_000_000 { fail Usage {} }
  count
}

fn main() {
  [layout_name, dead_ends, groups] = Env.args() else fail Usage {}
  star = Star {
    layout: Layout.from_name(layout_name.utf8_lossy()) else fail Usage {},
    dead_ends: count_in(dead_ends),
    groups: count_in(groups),
  }

  var rng = random.new(1)
  left = star.graph(edit rng)
  right = star.graph(edit rng)
  start = Clock.monotonic()
  found = align.graphs_with_labels(
    left,
    right,
    [(hub, hub), (row_start, row_start)],
    Options { min_votes: if star.layout is :labels { 5 } else { 2 } },
    left_kind: node => star.kind(node),
    right_kind: node => star.kind(node),
    match_dead_ends: true,
  )

  time = Clock.monotonic() - start
  Console.print("{star.summary(found)}, in {time.ms()} ms")
}
