fn winner_of(all_votes: [Size], min_votes: Int, margin: Int) -> Node? {
  bar = Bar { min_votes, margin }
  var poll = Poll {}
  for node, votes in all_votes { poll.offer(Candidate { node: u32(node), votes }, bar) }
  poll.winner(bar.fewest_votes(is_lowered: false))?.node
}

test winner_of {
  [2], 2, 1       => 0
  [1], 2, 1       => none
  [3, 3], 1, 1    => none
  [2, 3], 1, 1    => 1
  [3, 2], 1, 2    => none
  [2, 3], 1, 2    => none
  [4, 2], 1, 2    => 0
  [2, 2, 4], 1, 2 => 2
  [1], 1, 2       => none
}

test "a candidate that's offered twice isn't its own rival" {
  bar = Bar { min_votes: 1, margin: 1 }
  var poll = Poll {}
  for _ in 0..2 { poll.offer(Candidate { node: 7, votes: 2 }, bar) }
  expect poll.winner(bar.fewest_votes(is_lowered: false))?.node == 7
}
