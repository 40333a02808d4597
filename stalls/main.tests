import /replay/model { Case, Plain }
import ./editions { Joined }

fn plain_of(editions: Editions, edges: [Joined]) -> Plain {
  kinds = editions.shared_nodes.map(node => editions.kind(node))
  var plain = Plain { ..Plain.new(kinds.size), kinds }
  for edge in edges {
    plain.join(edge.from, edge.to, is_two_way: true)
    label = edge.label else continue
    plain.label(edge.from, edge.to, label)
    plain.label(edge.to, edge.from, label)
  }

  plain
}

test "in a small input of each family, every step follows the rules" (seed: u64) {
  set_time_limit(120s)
  var editions = drawn(Family.all[Int(seed % u64(Family.all.size))], seed, size: 2000)
  ends = (editions.left + editions.right).map(edge => max(edge.from, edge.to))
  editions.shared_nodes = List.filled_by(1 + ((ends + editions.trusted).max() else 0), node => node)
  case = Case {
    left: plain_of(editions, editions.left),
    right: plain_of(editions, editions.right),
    modulus: 1,
    trusted: editions.trusted.map(node => (node, node)),
    options: editions.options,
  }

  model.replay_labeled(case, editions.solve().0)
}

test "a table of fares is matched from first to last, in any order of edges" (seed: u64) {
  set_time_limit(120s)
  var editions = Clique { stations: 30, clue: :fares, trusted: 1 }.editions()
  editions.reorder(Order.all[Int(seed % u64(Order.all.size))], seed)
  found = editions.solve().0
  expect found.matches.map(each => (each.left, each.right)) == List.filled_by(30, at => (at, at))
  expect found.matches[1].evidence == [0] and found.matches[1].second_votes == [0]
}
