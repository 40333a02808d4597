import random
import ./labels { LabeledEdge }
import ./network { Edge }

type Corner = u8 where it < 5
type Color = u8 where it < 3

test "a label's list has just the neighbors of one kind that have that label" (
  given: List<(Corner, Corner, Bool, Color)>,
  shades: [Bool; 5],
) {
  edges = given.map(((from, to, is_two_way, label)) => LabeledEdge { from, to, is_two_way, label })
    + [LabeledEdge { from: 0, to: 1, is_two_way: true, label: 0 }]

  network = Network(5, edges.map(edge => Edge {
    from: edge.from,
    to: edge.to,
    is_two_way: edge.is_two_way,
  }))

  lists = Lists(Kinds(network, shades), Labels(5, edges))
  hub = u32(each(0..5))
  for like in 0..5 {
    for label in 0..3 {
      expected = lists.labels.of(hub).filter(mark => {
        mark.label == label and shades[mark.neighbor] == shades[like]
      })

      source = Source { hub, label: u32(label) }
      expect lists.marks(hub, u32(label), u32(like)) == expected
      expect lists.members(network, source, u32(like)) == expected.map(mark => mark.neighbor)
      expect lists.weight(network, source, u32(like)) == expected.size
    }
  }
}

test "a second vote goes to each node that shares a label, however many lists it's on" (seed: u64) {
  // Node 1 is joined to hub 0, whose partner 2 has the nodes from 3 on.
  var rng = random.new(seed), labeled = List<LabeledEdge>()
  for (hub, node) in [(0, 1)] + List.filled_by(9, at => (2, 3 + at)) {
    (first, count) = (rng.below(2) * rng.below(60), rng.below(60))
    (from, to) = if rng.chance(0.5) { (u32(hub), u32(node)) } else { (u32(node), u32(hub)) }
    edge = LabeledEdge { from, to, is_two_way: rng.chance(0.5), label: 0 }
    labeled += List.filled_by(count + 1, at => LabeledEdge { ..edge, label: u32(first + at) })
  }

  edges = labeled.map(edge => Edge { from: edge.from, to: edge.to, is_two_way: edge.is_two_way })
  network = Network(12, edges)
  lists = Lists(Kinds(network, List.filled_by(12, node => node == 7)), Labels(12, labeled))
  labels = lists.labels
  expected = List.filled_by(12, node => u32(node)).filter(other => {
    other != 7
      and (labels.on(0, 1).any(label => labels.on(2, other).has(label))
        or labels.on(1, 0).any(label => labels.on(other, 2).has(label)))
  })

  expect lists.seconded(network, 1, 0, 2) == expected
}
