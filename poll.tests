import random
import ./network { Edge }

fn poll_of(first: Size, second: Size) -> Poll {
  Poll {
    first: Candidate { node: 1, votes: first },
    second: if second > 0 { Candidate { node: 2, votes: second } } else { none },
  }
}

fn is_won(first: Size, second: Size, min_votes: Int, margin: Int) -> Bool {
  poll_of(first, second).winner(Bar { min_votes, margin }) is not none
}

test is_won {
  2, 0, 2, 1 => true
  1, 0, 2, 1 => false
  3, 3, 1, 1 => false
  3, 2, 1, 1 => true
  3, 2, 1, 2 => false
  4, 2, 1, 2 => true
  1, 0, 1, 2 => false
}

const side_size = 12

// Node 0 is polled. Left node n is matched to right node n + side_size, for n from 1 to matched.
fn random_case(seed: u64) -> (Network, Matching) {
  var rng = random.new(seed), edges = List<Edge>()
  for base in [0, side_size] {
    for _ in 0..rng.below(80) {
      from = u32(base + rng.below(side_size))
      to = u32(base + rng.below(side_size))
      edges.push(Edge { from, to, is_two_way: rng.chance(0.5) })
    }
  }

  var matching = Matching(2 * side_size)
  for node in 1..=rng.below(side_size) { matching.trust(u32(node), u32(node + side_size)) }
  (Network(2 * side_size, edges), matching)
}

fn plain_votes(network: Network, matching: Matching, right: Node) -> Int {
  matching.pairs.count(pair => (network.ways(pair.left, 0) & network.ways(pair.right, right)) != 0)
}

test "a poll finds the two allowed candidates with the most votes" (seed: u64) {
  (network, matching) = random_case(seed)
  var all_votes: List<Int> = [0, 0]
  for right in side_size..2 * side_size {
    if right % 5 != 0 and matching.is_free(u32(right)) {
      all_votes.push(plain_votes(network, matching, u32(right)))
    }
  }

  all_votes.sort_by(votes => -votes)
  var counter = Counter(2 * side_size)
  poll = counter.poll(network, matching, 0, right => right % 5 != 0)
  expect votes_of(poll.first) == all_votes[0] and votes_of(poll.second) == all_votes[1]
  for place in [poll.first, poll.second] {
    candidate = place else continue
    expect candidate.node % 5 != 0 and matching.is_free(candidate.node)
    expect candidate.votes == plain_votes(network, matching, candidate.node)
  }

  expect counter.counts.all(count => count == 0)
}
