import ./network { Edge }

fn one_way(from: Node, to: Node) -> Edge { Edge { from, to, is_two_way: false } }

test "the evidence is the earlier pairs that are joined to both nodes in the same direction" {
  // Nodes 0 to 4 are on the left, and 5 to 9 are their partners.
  left_edges = [one_way(0, 1), one_way(2, 0), one_way(0, 3), one_way(0, 4)]
  right_edges = [one_way(5, 6), one_way(7, 5), one_way(8, 5), one_way(5, 9)]
  network = Network(10, left_edges[..] + right_edges)

  var matching = Matching(5, 5)
  matching.trust(3, 8)
  matching.trust(2, 7)
  matching.trust(1, 6)
  matching.accept(network, 0, 5)
  expect matching.pairs[3] == Pair { left: 0, right: 5, evidence: [1, 2] }
  expect matching.partner(0) == 5 and matching.partner(5) == 0 and matching.is_free(4)
}
