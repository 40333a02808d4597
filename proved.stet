// This file is only here for its proofs, and the package's users can't import it.

import ./poll { Bar, Candidate, Poll }

// Holds a poll as the counter does: candidates come in any order, and some come more than once.
pub fn winner_among(candidates: [Candidate], bar: Bar) -> Candidate? {
  proved require every a in candidates {
    every b in candidates { a.node != b.node or a == b }
  }

  // A winner has enough votes, and leads every other candidate by the margin.
  claim if result is some(winner) { candidates.has(winner) and wins(winner, candidates, bar) }

  // A candidate that does is never passed over.
  claim every each in candidates {
    if wins(each, candidates, bar) { result == each }
  }

  var poll = Poll {}
  for at, candidate in candidates {
    invariant sums_up(poll, candidates[..at], bar)

    poll.offer(candidate, bar)
  }

  poll.winner(bar)
}

spec fn wins(one: Candidate, candidates: [Candidate], bar: Bar) -> Bool {
  one.votes >= bar.min_votes and one.votes >= bar.margin and every other in candidates {
    other.node == one.node or one.votes - other.votes >= bar.margin
  }
}

spec fn sums_up(poll: Poll, offered: [Candidate], bar: Bar) -> Bool {
  leader = poll.leader else return poll.rival is none and every each in offered { each.votes == 0 }
  offered.has(leader)
    and (every each in offered { each.votes <= leader.votes })
    and if poll.rival is some(rival) {
      offered.has(rival) and rival.node != leader.node and leader.votes - rival.votes < bar.margin
    } else {
      every each in offered {
        each.node == leader.node or each.votes == 0 or leader.votes - each.votes >= bar.margin
      }
    }
}
