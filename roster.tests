import ./kinds { Kinds }
import ./labels { LabeledEdge, Labels }
import ./network { Edge }

test "a hub's unmatched neighbors are grouped by their links to hubs of its size or more" {
  // Hub 0 has nodes 10 to 25. Hub 1 is larger, and hub 2 is smaller.
  var edges = List<Edge>()
  for node in 10..26 {
    edges.push(Edge { from: 0, to: u32(node), is_two_way: node != 25 })
  }

  for node in 20..40 {
    edges.push(Edge { from: 1, to: u32(node), is_two_way: true })
  }

  for node in 15..22 {
    edges.push(Edge { from: 2, to: u32(node), is_two_way: true })
  }

  // Node 10 is matched, and node 11 has too many links to be grouped.
  for node in 3..7 {
    edges.push(Edge { from: 11, to: u32(node), is_two_way: true })
  }

  var matching = Matching(40, 1), rng = random.new(0)
  matching.trust(10, 40)

  network = Network(41, edges)
  lists = Lists(Kinds(network, [0; 41]), Labels(41, []))
  groups = of(network, lists, matching, Source { hub: 0 }, like: 0, edit rng)
  expected: Roster = [[11], [12, 13, 14, 15, 16, 17, 18, 19], [20, 21, 22, 23, 24], [25]]
  expect groups.map(group => group.sorted()).sorted() == expected
}

test "a roster has just one kind, and goes by how many neighbors of that kind a hub has" {
  // Hub 0 has nodes 10 to 29. Hub 1 is larger, but has fewer of the even kind.
  var edges = List<Edge>()
  for node in 10..30 {
    edges.push(Edge { from: 0, to: u32(node), is_two_way: true })
  }

  for node in 20..60 {
    if node < 24 or node % 2 == 1 {
      edges.push(Edge { from: 1, to: u32(node), is_two_way: true })
    }
  }

  network = Network(60, edges)
  lists = Lists(Kinds(network, List.filled_by(60, node => node % 2)), Labels(60, []))
  var rng = random.new(0)
  even = of(network, lists, Matching(60, 0), Source { hub: 0 }, like: 2, edit rng)
  expect even.map(group => group.sorted()) == [[10, 12, 14, 16, 18, 20, 22, 24, 26, 28]]

  odd = of(network, lists, Matching(60, 0), Source { hub: 0 }, like: 3, edit rng)
  expect odd.map(group => group.sorted()).sorted() == [[11, 13, 15, 17, 19], [21, 23, 25, 27, 29]]
}

test "a label's roster is split by the labels that are as common, and not by the rarer ones" {
  // At hub 0, nodes 10 to 17 have label 0, and 14 to 39 label 1. Each also has a label of its own.
  var edges = List<Edge>(), labeled = List<LabeledEdge>()
  for node in 10..40 {
    edges.push(Edge { from: 0, to: u32(node), is_two_way: true })
    own = LabeledEdge { from: 0, to: u32(node), is_two_way: true, label: u32(node) }
    labeled.push(own)
    if node < 18 { labeled.push(LabeledEdge { ..own, label: 0 }) }
    if node >= 14 { labeled.push(LabeledEdge { ..own, label: 1 }) }
  }

  network = Network(40, edges)
  lists = Lists(Kinds(network, [0; 40]), Labels(40, labeled))
  var rng = random.new(0)
  rare = of(network, lists, Matching(40, 0), Source { hub: 0, label: 0 }, like: 0, edit rng)
  expect rare.map(group => group.sorted()).sorted() == [[10, 11, 12, 13], [14, 15, 16, 17]]

  common = of(network, lists, Matching(40, 0), Source { hub: 0, label: 1 }, like: 0, edit rng)
  expect common.map(group => group.size) == [26]

  all = of(network, lists, Matching(40, 0), Source { hub: 0 }, like: 0, edit rng)
  expect all.map(group => group.size) == [30]
}
