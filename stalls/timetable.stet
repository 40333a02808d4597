// Trusted hubs whose edges are labeled with the days on which they run.

import random
import ./editions { Editions, Joined }

// Whether the first hub's stops are also joined to the last hub in the left edition, and what
// became of those edges.
pub type Branch = none_ever | closed | on_other_days

pub data Timetable {
  hubs: Size,
  // How many neighbors of its own each hub has by labeled edges, and by edges without a label.
  stops: Size,
  unlabeled: Size,
  days: Size,
  // The chance that a stop has any one day.
  share: F64 = 1.0,
  // If so, each of a hub's stops is joined to the next, and the first is trusted.
  has_rows: Bool = false,
  // How many nodes are joined to every hub on every day.
  junctions: Size = 0,
  branch: Branch = :none_ever,
}

const next_stop = -1

// The hubs come first, and then each hub's neighbors, and the junctions.
pub fn Timetable.editions(self) -> Editions {
  var rng = random.new(1), editions = Editions { trusted: List.filled_by(@hubs, hub => hub) }
  neighbors = @stops + @unlabeled
  for hub in 0..@hubs {
    first = @hubs + hub * neighbors
    if @has_rows { editions.trusted.push(first) }
    for stop in first..first + @stops {
      for day in 0..@days {
        if rng.chance(@share) { editions.join(hub, stop, day) }
      }

      if @has_rows and stop > first { editions.join(stop - 1, stop, next_stop) }
      if hub == 0 { @add_branch(edit editions, stop) }
    }

    for node in first + @stops..first + neighbors { editions.join(hub, node) }
  }

  for at in 0..@junctions {
    for hub in 0..@hubs {
      for day in 0..@days { editions.join(hub, @hubs * (1 + neighbors) + at, day) }
    }
  }

  editions
}

fn Timetable.add_branch(self, edit editions: Editions, stop: Int) {
  if @branch is :none_ever { return }
  for day in 0..@days {
    edge = Joined { from: @hubs - 1, to: stop, label: day }
    editions.left.push(edge)
    if @branch is :on_other_days { editions.right.push(Joined { ..edge, label: @days + day }) }
  }
}

// It has at most about this many labels.
pub fn Timetable.draw(edit rng: random.Rng, size: Size) -> Timetable {
  hubs = 1 + rng.below(3)
  days = rng.between(size.isqrt() / 6, size.isqrt() / 3)
  unlabeled = rng.below(3)
  share = if rng.chance(0.7) { 1.0 } else { 0.3 + 0.7 * rng.float() }

  // Stops that lost a hub, and each have their own mix of days, are one of the README's slow cases.
  may_branch = hubs > 1 and (share == 1.0 or size < 10_000)
  Timetable {
    hubs,
    stops: size / days / hubs,
    unlabeled,
    days,
    share,
    has_rows: rng.chance(0.5),
    junctions: rng.below(3),
    branch: if may_branch { Branch.all[rng.below(Branch.all.size)] } else { :none_ever },
  }
}
