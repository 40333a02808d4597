type Corner = u8 where it < 6
type Color = red | green | blue

test "a node's links to a kind are just those to its neighbors of that kind" (
  given: List<(Corner, Corner, Bool)>,
  colors: [Color; 6],
) {
  network = Network(6, given.map(((from, to, is_two_way)) => Edge { from, to, is_two_way }))
  kinds = Kinds(network, colors)
  for node in 0..6 {
    for like in 0..6 {
      expect (kinds.of(u32(node)) == kinds.of(u32(like))) == (colors[node] == colors[like])
      expect kinds.links(network, u32(node), u32(like))
        == network.links(u32(node)).filter(link => colors[link.neighbor] == colors[like])
    }
  }
}

test "if there's only one kind, nothing is stored" {
  network = Network(2, [Edge { from: 0, to: 1, is_two_way: true }])
  kinds = Kinds(network, [Color.red, Color.red])
  expect kinds.of_nodes.is_empty() and kinds.all_links.is_empty()
  expect kinds.links(network, 0, like: 0) == network.links(0)
}

test "a list with more than a few links weighs as much as the node's whole list" {
  // Node 0 has 32 red neighbors, 33 green ones and no blue one.
  network =
    Network(66, List.filled_by(65, at => Edge { from: 0, to: u32(at + 1), is_two_way: true }))
  kinds = Kinds(network, [Color.blue] + List.filled(32, Color.red) + List.filled(33, Color.green))
  expect kinds.weight(network, 0, like: 0) == 0
  expect kinds.weight(network, 0, like: 1) == 32
  expect kinds.weight(network, 0, like: 65) == 65
}
