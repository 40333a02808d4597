type Corner = u8 where it < 5

test "a network has just the edges that it was given" (given: List<(Corner, Corner, Bool)>) {
  edges = given.map(((from, to, is_two_way)) => Edge { from, to, is_two_way })
  network = Network(5, edges)
  for node in 0..5 {
    var expected = List<Link>()
    for other in 0..5 {
      var ways: Ways = 0
      if leads_to(edges, node, other) { ways |= outward }
      if leads_to(edges, other, node) { ways |= inward }
      expect network.ways(u32(node), u32(other)) == ways
      if ways != 0 { expected.push(Link { neighbor: u32(other), ways }) }
    }

    expect network.links(u32(node)) == expected
    expect network.is_dead_end(u32(node)) == (expected.count(link => link.neighbor != node) == 1)
  }
}

fn leads_to(edges: [Edge], from: Int, to: Int) -> Bool {
  edges.any(edge => edge.from == from and edge.to == to)
    or edges.any(edge => edge.is_two_way and edge.from == to and edge.to == from)
}

test "a network may have no nodes" { expect Network(0, []).node_count == 0 }
