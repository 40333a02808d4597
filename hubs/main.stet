// Aligns the neighbors of some trusted hubs by their kinds alone, and prints the time and what
// became of them. Its arguments are a layout, and the numbers of hubs, of neighbors, and of those
// that share each kind, as in "shuffled 3 200000 2".

import align { Alignment, Graph, Options }
import random

type Layout =
  | tidy      // Both sides list their nodes a kind at a time.
  | dealt     // They list one of each kind, and then the next one of each.
  | shuffled  // Each side has a random order of its own.
  | apart     // It's shuffled, and no left neighbor shares a kind with a right one.

// The neighbors are numbered from 0, and are all joined to every hub. The hubs are negative.
data Star { layout: Layout, hubs: Size, neighbors: Size, kind_size: Size }

fn Star.graph(self, edit rng: random.Rng) -> Graph<Int> {
  var nodes = List.filled_by(@neighbors, node => node)
  match @layout {
    :tidy => {}
    :dealt => nodes.sort_by(node => node % @kind_size)
    :shuffled | :apart => rng.shuffle(edit nodes)
  }

  var graph = Graph<Int>.new()
  for node in nodes {
    for hub in 1..=@hubs { graph.add_edge(-hub, node) }
  }

  graph
}

fn Star.left_kind(self, node: Int) -> Int { node.floor_div(@kind_size) }

fn Star.right_kind(self, node: Int) -> Int {
  @left_kind(node) + if @layout is :apart and node >= 0 { @neighbors } else { 0 }
}

// What became of one side's neighbors. A match or a doubt only counts if it keeps to their kind.
data Fates { matched: Size, doubtful: Size, unsupported: Size }

fn Star.fates(self, found: Alignment<Int, Int>) -> (Fates, Fates) {
  matched = found.matches.count(each => each.left >= 0 and @are_same(each.left, each.right))
  left = found.left.doubtful.count(doubt => @are_same(doubt.node, doubt.candidate))
  right = found.right.doubtful.count(doubt => @are_same(doubt.candidate, doubt.node))
  (
    Fates { matched, doubtful: left, unsupported: found.left.unsupported.size },
    Fates { matched, doubtful: right, unsupported: found.right.unsupported.size },
  )
}

fn Star.are_same(self, left: Int, right: Int) -> Bool { @left_kind(left) == @right_kind(right) }

Fates is Shown {
  fn text(self) -> Text {
    "{@matched} matched, {@doubtful} doubtful, {@unsupported} unsupported"
  }
}

data Usage {}

Usage is Shown {
  fn text(self) -> Text {
    "give a layout, and numbers from 1 to 100000000 of hubs, neighbors and neighbors of each kind"
  }
}

fn count_in(text: [u8]) -> Size {
  count = text.to_int() else fail Usage {}
  if not 1 <= count <= 100_000_000 { fail Usage {} }
  count
}

fn main() {
  [layout_name, hubs, neighbors, kind_size] = Env.args() else fail Usage {}
  star = Star {
    layout: Layout.from_name(layout_name.utf8_lossy()) else fail Usage {},
    hubs: count_in(hubs),
    neighbors: count_in(neighbors),
    kind_size: count_in(kind_size),
  }

  var rng = random.new(1)
  left = star.graph(edit rng)
  right = star.graph(edit rng)
  trusted = List.filled_by(star.hubs, hub => (-1 - hub, -1 - hub))
  start = Clock.monotonic()
  found = align.graphs_with_kinds(
    left,
    right,
    trusted,
    node => star.left_kind(node),
    node => star.right_kind(node),
    Options { min_votes: 1 },
  )

  time = Clock.monotonic() - start
  (left_fates, right_fates) = star.fates(found)
  Console.print("left: {left_fates}; right: {right_fates}; in {time.ms()} ms")
}
