import ./kinds { Kinds }
import ./labels { LabeledEdge, Labels }
import ./network { Edge }

test "a hub's unmatched neighbors are grouped by their links to hubs of its size or more" {
  // Hub 0 has nodes 10 to 25. Hub 1 is larger, and hub 2 is smaller.
  var edges = List<Edge>()
  for node in 10..26 {
    edges.push(Edge { from: 0, to: u32(node), is_two_way: node != 25 })
  }

  for node in 20..40 {
    edges.push(Edge { from: 1, to: u32(node), is_two_way: true })
  }

  for node in 15..22 {
    edges.push(Edge { from: 2, to: u32(node), is_two_way: true })
  }

  // Node 10 is matched, and nodes 11 and 12 have so many other links that they're grouped by twins.
  for node in 41..121 {
    edges.push(Edge { from: u32(11 + node % 2), to: u32(node), is_two_way: true })
  }

  var matching = Matching(121, 1), twins = Twins()
  matching.trust(10, 121)

  network = Network(122, edges)
  lists = Lists(Kinds(network, [0; 122]), Labels(122, []))
  groups = of(network, lists, matching, Source { hub: 0 }, like: 0, edit twins)
  expected: Roster = [[11, 12], [13, 14, 15, 16, 17, 18, 19], [20, 21, 22, 23, 24], [25]]
  expect groups.map(group => group.sorted()).sorted() == expected
}

test "a roster has just one kind, and goes by how many neighbors of that kind a hub has" {
  // Hub 0 has nodes 10 to 29. Hub 1 is larger, but has fewer of the even kind.
  var edges = List<Edge>()
  for node in 10..30 {
    edges.push(Edge { from: 0, to: u32(node), is_two_way: true })
  }

  for node in 20..60 {
    if node < 24 or node % 2 == 1 {
      edges.push(Edge { from: 1, to: u32(node), is_two_way: true })
    }
  }

  network = Network(60, edges)
  lists = Lists(Kinds(network, List.filled_by(60, node => node % 2)), Labels(60, []))
  var twins = Twins()
  even = of(network, lists, Matching(60, 0), Source { hub: 0 }, like: 2, edit twins)
  expect even.map(group => group.sorted()) == [[10, 12, 14, 16, 18, 20, 22, 24, 26, 28]]

  odd = of(network, lists, Matching(60, 0), Source { hub: 0 }, like: 3, edit twins)
  expect odd.map(group => group.sorted()).sorted() == [[11, 13, 15, 17, 19], [21, 23, 25, 27, 29]]
}

test "a label's roster is split by the labels that are as common, and not by the rarer ones" {
  // At hub 0, nodes 10 to 17 have label 0, and 14 to 39 label 1. Each also has a label of its own.
  var edges = List<Edge>(), labeled = List<LabeledEdge>()
  for node in 10..40 {
    edges.push(Edge { from: 0, to: u32(node), is_two_way: true })
    own = LabeledEdge { from: 0, to: u32(node), is_two_way: true, label: u32(node) }
    labeled.push(own)
    if node < 18 { labeled.push(LabeledEdge { ..own, label: 0 }) }
    if node >= 14 { labeled.push(LabeledEdge { ..own, label: 1 }) }
  }

  network = Network(40, edges)
  lists = Lists(Kinds(network, [0; 40]), Labels(40, labeled))
  var twins = Twins()
  rare = of(network, lists, Matching(40, 0), Source { hub: 0, label: 0 }, like: 0, edit twins)
  expect rare.map(group => group.sorted()).sorted() == [[10, 11, 12, 13], [14, 15, 16, 17]]

  common = of(network, lists, Matching(40, 0), Source { hub: 0, label: 1 }, like: 0, edit twins)
  expect common.map(group => group.size) == [26]

  all = of(network, lists, Matching(40, 0), Source { hub: 0 }, like: 0, edit twins)
  expect all.map(group => group.size) == [30]
}

test "members with many labels are grouped on every roster, by twins that are only found once" {
  // At hub 0, nodes 1 to 8 have the labels 0 to 39, and 5 to 16 have label 40.
  var edges = List<Edge>(), labeled = List<LabeledEdge>()
  for node in 1..=16 {
    edges.push(Edge { from: 0, to: u32(node), is_two_way: true })
    edge = LabeledEdge { from: 0, to: u32(node), is_two_way: true, label: 40 }
    if node >= 5 { labeled.push(edge) }
    if node <= 8 {
      labeled += List.filled_by(40, label => LabeledEdge { ..edge, label: u32(label) })
    }
  }

  network = Network(17, edges)
  lists = Lists(Kinds(network, [0; 17]), Labels(17, labeled))
  var twins = Twins()
  first = of(network, lists, Matching(17, 0), Source { hub: 0, label: 0 }, like: 0, edit twins)
  expect first.map(group => group.sorted()).sorted() == [[1, 2, 3, 4], [5, 6, 7, 8]]
  for label in 1..40 {
    source = Source { hub: 0, label: u32(label) }
    expect of(network, lists, Matching(17, 0), source, like: 0, edit twins) == first
  }

  expect twins.of_members.size == 8 and twins.by_likeness.size == 2

  // No label is as common as the hub's whole list, so its twins aren't the same ones.
  all = of(network, lists, Matching(17, 0), Source { hub: 0 }, like: 0, edit twins)
  expect all.map(group => group.size).sorted() == [8, 8]
}
