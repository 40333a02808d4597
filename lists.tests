import ./labels { LabeledEdge }
import ./network { Edge }

type Corner = u8 where it < 5
type Color = u8 where it < 3

test "a label's list has just the neighbors of one kind that have that label" (
  given: List<(Corner, Corner, Bool, Color)>,
  shades: [Bool; 5],
) {
  edges = given.map(((from, to, is_two_way, label)) => LabeledEdge { from, to, is_two_way, label })
    + [LabeledEdge { from: 0, to: 1, is_two_way: true, label: 0 }]

  network = Network(5, edges.map(edge => Edge {
    from: edge.from,
    to: edge.to,
    is_two_way: edge.is_two_way,
  }))

  lists = Lists(Kinds(network, shades), Labels(5, edges))
  hub = u32(each(0..5))
  for like in 0..5 {
    for label in 0..3 {
      expected = lists.labels.of(hub).filter(mark => {
        mark.label == label and shades[mark.neighbor] == shades[like]
      })

      source = Source { hub, label: u32(label) }
      expect lists.marks(hub, u32(label), u32(like)) == expected
      expect lists.members(network, source, u32(like)) == expected.map(mark => mark.neighbor)
      expect lists.weight(network, source, u32(like)) == expected.size
    }
  }
}
