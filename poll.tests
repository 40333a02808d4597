fn winner_of(all_votes: [Size], min_votes: Int, margin: Int) -> Node? {
  bar = Bar { min_votes, margin }
  var poll = Poll {}
  for node, votes in all_votes { poll.offer(Candidate { node: u32(node), votes }, bar) }
  poll.winner(bar.fewest_votes(is_lowered: false))?.node
}

test winner_of {
  [2], 2, 1       => 0
  [1], 2, 1       => none
  [3, 3], 1, 1    => none
  [2, 3], 1, 1    => 1
  [3, 2], 1, 2    => none
  [2, 3], 1, 2    => none
  [4, 2], 1, 2    => 0
  [2, 2, 4], 1, 2 => 2
  [1], 1, 2       => none
}

test "a candidate that's offered twice isn't its own rival" {
  bar = Bar { min_votes: 1, margin: 1 }
  var poll = Poll {}
  for _ in 0..2 { poll.offer(Candidate { node: 7, votes: 2 }, bar) }
  expect poll.winner(bar.fewest_votes(is_lowered: false))?.node == 7
}

test "a poll with a floor is settled just when its leader is clear of it, or has a rival over it" {
  bar = Bar { min_votes: 1, margin: 2 }
  var poll = Poll { floor: 3 }
  poll.offer(Candidate { node: 1, votes: 3 }, bar)
  expect poll.leader is none and not poll.is_settled(bar)
  poll.offer(Candidate { node: 2, votes: 4 }, bar)
  expect poll.leader?.node == 2 and not poll.is_settled(bar)
  poll.offer(Candidate { node: 3, votes: each(4, 5, 6) }, bar)
  expect poll.is_settled(bar)
}
