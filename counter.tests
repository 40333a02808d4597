import random
import ./kinds { Kinds }
import ./labels { LabeledEdge, Labels }
import ./network { Edge }

const side_size = 12

// Node 0 is polled. Left node n is matched to right node n + side_size, for n from 1 to matched.
fn random_case(seed: u64, label_count: Size) -> (Network, Labels, Matching) {
  var rng = random.new(seed), edges = List<Edge>(), labeled = List<LabeledEdge>()
  for base in [0, side_size] {
    for _ in 0..rng.below(150) {
      from = u32(base + rng.below(side_size))
      to = u32(base + rng.below(side_size))
      is_two_way = rng.chance(0.5)
      edges.push(Edge { from, to, is_two_way })

      // The first labels are the most common.
      for _ in 0..rng.below(min(label_count, 3) + 1) {
        label = u32(rng.below(1 + rng.below(label_count)))
        labeled.push(LabeledEdge { from, to, is_two_way, label })
      }
    }
  }

  var matching = Matching(side_size, side_size)
  for node in 1..=rng.below(side_size) { matching.trust(u32(node), u32(node + side_size)) }
  (Network(2 * side_size, edges), Labels(2 * side_size, labeled), matching)
}

fn plain_votes(network: Network, labels: Labels, matching: Matching, right: Node) -> Int {
  matching.pairs.count(pair => (network.ways(pair.left, 0) & network.ways(pair.right, right)) != 0)
    + matching.pairs.count(pair => {
      labels.on(pair.left, 0).any(label => labels.on(pair.right, right).has(label))
        or labels.on(0, pair.left).any(label => labels.on(right, pair.right).has(label))
    })
}

fn is_allowed(kinds: Kinds, right: Node) -> Bool {
  right % 5 != 0 and kinds.of(right) == kinds.of(0)
}

fn expect_true_poll(edit counter: Counter, network: Network, matching: Matching, floor: u32) {
  var all_votes = Map<Node, Int>()
  for number in side_size..2 * side_size {
    right = u32(number)
    votes = plain_votes(network, counter.lists.labels, matching, right)
    if votes > 0 and is_allowed(counter.lists.kinds, right) and matching.is_free(right) {
      all_votes[right] = votes
    }
  }

  kinds = counter.lists.kinds
  poll = counter.poll(network, matching, 0, floor, (_, right) => is_allowed(kinds, right))
  if not poll.is_settled(counter.bar) {
    most = poll.most_votes()
    expect floor > 0 and most < floor + counter.bar.margin
    expect all_votes.all((_, votes) => votes <= most)
    return
  }

  expect poll.leader?.votes == all_votes.values().max()
  leader = poll.leader else return
  expect all_votes.swap_remove(leader.node) == leader.votes

  close = all_votes.filter((_, votes) => leader.votes - votes < counter.bar.margin)
  expect close.is_empty() == (poll.rival is none)
  if poll.rival is some(rival) { expect close.get(rival.node) == rival.votes }
}

test "a poll finds the leader and any close rival, whichever lists count as long" (seed: u64) {
  var rng = random.new(seed)
  set_time_limit(120s)
  (kind_count, label_count) = (each(1, 2, 4), each(0, 2, 12))
  for long_factor in [0, 1, 16] {
    for margin in 1..=3 {
      (network, labels, trusted) = random_case(rng.next(), label_count)
      kinds = Kinds(network, List.filled_by(2 * side_size, _ => rng.below(kind_count)))
      lists = Lists(kinds, labels)
      var counter = Counter(2 * side_size, lists, Bar { min_votes: 1, margin })
      counter.long_factor = long_factor

      // The same counter goes on while the rest of the nodes are matched.
      var matching = trusted
      for node in matching.pairs.size + 1..side_size {
        expect_true_poll(edit counter, network, matching, floor: u32(rng.below(8)))
        expect_true_poll(edit counter, network, matching, floor: 0)
        matching.trust(u32(node), u32(node + side_size))
      }
    }
  }
}
