type Corner = u8 where it < 4
type Color = u8 where it < 3

test "two nodes have just the labels that their edges were given" (
  given: List<(Corner, Corner, Bool, Color)>,
) {
  edges = given.map(((from, to, is_two_way, label)) => LabeledEdge { from, to, is_two_way, label })
  labels = Labels(4, edges)
  for node in 0..4 {
    for other in 0..4 {
      var expected = List<Mark>()
      for label in 0..3 {
        var ways: Ways = 0
        if is_given(edges, node, other, label) { ways |= outward }
        if is_given(edges, other, node, label) { ways |= inward }
        if ways != 0 {
          expected.push(Mark { neighbor: u32(other), label: u32(label), ways })
        }
      }

      expect labels.between(u32(node), u32(other)) == expected
    }
  }
}

fn is_given(edges: [LabeledEdge], from: Int, to: Int, label: Int) -> Bool {
  labeled = edges.filter(edge => edge.label == label)
  labeled.any(edge => edge.from == from and edge.to == to)
    or labeled.any(edge => edge.is_two_way and edge.from == to and edge.to == from)
}

test "if no edge has a label, nothing is stored" {
  labels = Labels(2, [])
  expect labels.of_nodes.is_empty() and labels.between(0, 1).is_empty()
}
