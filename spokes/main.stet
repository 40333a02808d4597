// Aligns the neighbors of some trusted hubs by the labels on their edges alone, and prints the time
// and what became of them. Its arguments are a layout, and the numbers of hubs, of neighbors, and
// of those that share each label, as in "shuffled 3 200000 2".

import align { Doubt, LabeledGraph }
import random

// All but the first are shuffled.
type Layout =
  | tidy      // Both sides list their edges a label at a time.
  | shuffled  // Each side has a random order of its own.
  | apart     // No left edge shares a label with a right one.
  | mixed     // Each edge also has one of four common labels.
  | revised   // It's mixed, but at the first hub, the right side's common labels are new.
  | moved     // At the first hub, the right side's labels are on other neighbors.
  | bundled   // The left side has just one neighbor, whose edges have every label.

// The neighbors are numbered from 0, and are all joined to every hub. The hubs are negative.
data Star { layout: Layout, hubs: Size, neighbors: Size, label_size: Size }

fn Star.label(self, node: Int) -> Int { node / @label_size }

fn Star.labels(self, hub: Int, node: Int, is_right: Bool) -> List<Int> {
  label = @label(node)
  common = -1 - label % 4
  match @layout {
    :apart if is_right => [label + @neighbors]
    :revised if is_right and hub == -1 => [label, common - 4]
    :mixed | :revised => [label, common]
    :moved if is_right and hub == -1 => [@label((node + @label_size) % @neighbors)]
    else => [label]
  }
}

fn Star.graph(self, edit rng: random.Rng, is_right: Bool) -> LabeledGraph<Int, Int> {
  var edges = List.filled_by(@neighbors * @hubs, at => (-1 - at % @hubs, at / @hubs))
  if @layout is not :tidy { rng.shuffle(edit edges) }
  var graph = LabeledGraph<Int, Int>.new()
  for (hub, node) in edges {
    end = if @layout is :bundled and not is_right { 0 } else { node }
    for label in @labels(hub, node, is_right) { graph.add_edge(hub, end, label) }
  }

  graph
}

// Counts the doubts that are alike, as in "5 tied at 2 by label", for two votes for a
// candidate that has the node's label.
fn Star.summary(self, doubts: [Doubt<Int, Int>], is_right: Bool) -> Text {
  var counts = Map<Text, Int>()
  for doubt in doubts {
    is_own = @labels(-1, doubt.node, is_right)[0] == @labels(-1, doubt.candidate, not is_right)[0]
    whose = if is_own and @layout is not :bundled { " by label" } else { "" }
    why = if doubt.reason is :too_few_votes { "short" } else { "tied" }
    counts.increment("{why} at {doubt.votes}{whose}")
  }

  if counts.is_empty() {
    "no doubts"
  } else {
    counts.map((fate, count) => "{count} {fate}").sorted().join(", ")
  }
}

data Usage {}

Usage is Shown {
  fn text(self) -> Text {
    "give a layout, and numbers from 1 to 100000000 of hubs, neighbors and neighbors of each label"
  }
}

fn count_in(text: [u8]) -> Size {
  count = text.to_int() else fail Usage {}
  if not 1 <= count <= 100_000_000 { fail Usage {} }
  count
}

fn main() {
  [layout_name, hubs, neighbors, label_size] = Env.args() else fail Usage {}
  star = Star {
    layout: Layout.from_name(layout_name.utf8_lossy()) else fail Usage {},
    hubs: count_in(hubs),
    neighbors: count_in(neighbors),
    label_size: count_in(label_size),
  }

  var rng = random.new(1)
  left = star.graph(edit rng, is_right: false)
  right = star.graph(edit rng, is_right: true)
  trusted = List.filled_by(star.hubs, hub => (-1 - hub, -1 - hub))
  start = Clock.monotonic()
  found = align.graphs_with_labels(left, right, trusted)
  time = Clock.monotonic() - start
  matched = found.matches.count(each => each.left >= 0 and each.left == each.right)
  ours = star.summary(found.left.doubtful, is_right: false)
  theirs = star.summary(found.right.doubtful, is_right: true)
  changes = found.changed_labels.size
  Console.print("{matched} matched; {changes} changed; {ours}; {theirs}; in {time.ms()} ms")
}
