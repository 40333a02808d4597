type Corner = u8 where it < 4
type Color = u8 where it < 3

test "two nodes have just the labels that their edges were given" (
  given: List<(Corner, Corner, Bool, Color?)>,
) {
  edges = given.map(((from, to, is_two_way, color)) => {
    Edge { from, to, is_two_way, label: color.map(each => Label(each)) }
  })

  labels = Labels(4, edges)
  for node in 0..4 {
    for other in 0..4 {
      var expected = List<Mark>()
      for label in 0..3 {
        var ways: Ways = 0
        if is_given(edges, node, other, label) { ways |= outward }
        if is_given(edges, other, node, label) { ways |= inward }
        if ways != 0 {
          expected.push(Mark { neighbor: u32(other), label: Label(label), ways })
        }
      }

      expect labels.between(u32(node), u32(other)) == expected
    }
  }
}

fn is_given(edges: [Edge], from: Int, to: Int, label: Int) -> Bool {
  labeled = edges.filter(edge => edge.label == Label(label))
  labeled.any(edge => edge.from == from and edge.to == to)
    or labeled.any(edge => edge.is_two_way and edge.from == to and edge.to == from)
}

test "if no edge has a label, nothing is stored" {
  labels = Labels(2, [Edge { from: 0, to: 1, is_two_way: true }])
  expect labels.of_nodes.is_empty() and labels.between(0, 1).is_empty()
}
