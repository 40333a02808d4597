// Aligns two editions of a village's road map. The old one names its junctions, and the new one
// numbers them. We only know where two of them are.

import align { Doubt, Edge, Graph, Options }

const old_roads = [
  ("church", "market"),
  ("church", "school"),
  ("market", "school"),
  ("market", "bridge"),
  ("school", "bridge"),
  ("bridge", "mill"),
  ("school", "mill"),
  ("church", "mill"),
  ("bridge", "north farm"),
  ("bridge", "south farm"),
  ("market", "inn"),
  ("market", "quay"),
]

const new_roads = [
  (10, 11),
  (10, 12),
  (11, 12),
  (11, 13),
  (12, 13),
  (13, 14),
  (12, 14),
  (13, 15),
  (13, 16),
  (11, 17),
  (11, 18),
  (18, 19),
]

// Both editions mark the junctions that are on the river, and those can only match each other.
fn could_match(name: Text, number: Int) -> Bool {
  (name is "bridge" | "mill" | "quay") == (number is 13 | 14 | 18)
}

fn explain(doubt: Doubt<Text, Int>) -> Text {
  match doubt.reason {
    :too_few_votes => "but it has too few votes"
    :other_candidate(number, _) => "or {number}"
    :other_suitor(name, _) => "but so may {name}"
  }
}

fn road<Id: Shown>(edge: Edge<Id>) -> Text {
  "{edge.from} {if edge.is_two_way { "<->" } else { "->" }} {edge.to}"
}

fn main() {
  var old_map = Graph<Text>.new(), new_map = Graph<Int>.new()
  for (from, to) in old_roads { old_map.add_edge(from, to) }
  for (from, to) in new_roads { new_map.add_edge(from, to) }
  new_map.add_one_way(17, 18)

  // Junctions have few neighbors, so one vote has to be enough.
  trusted: List<(Text, Int)> = [("church", 10), ("market", 11)]
  found = align.graphs(old_map, new_map, trusted, Options { min_votes: 1 }, could_match)

  for each in found.matches {
    voters = each.evidence.map(at => found.matches[at].left)
    why = if voters.is_empty() { "trusted" } else { "next to {voters.join(", ")}" }
    Console.print("{each.left} is {each.right} ({why})")
  }

  for doubt in found.left.doubtful {
    Console.print("{doubt.node} may be {doubt.candidate}, {explain(doubt)}")
  }

  for number in found.right.unsupported { Console.print("nothing supports a name for {number}") }
  for edge in found.left.extra_edges { Console.print("closed: {road(edge)}") }
  for edge in found.right.extra_edges { Console.print("opened: {road(edge)}") }
}
