// Stations of which each two are joined, and which can only be told apart one after another.

import random
import ./editions { Editions, Joined }

// What tells the next station from the later ones.
pub type Clue =
  | fares  // Neighbors in the row are joined by the label 7, and all others by 0.
  | signs  // A node of a second kind is joined to it and to the two before it.

pub data Clique {
  stations: Size,
  clue: Clue,
  // How many stations are trusted, from the first.
  trusted: Size,
  // How many more stations only the left edition has, and only the right.
  closed: Size = 0,
  opened: Size = 0,
  // If so, those are of the second kind, and so have no candidates.
  are_odd: Bool = false,
}

// The stations come first, and the signs last.
pub fn Clique.editions(self) -> Editions {
  all = @stations + @closed + @opened
  var editions = Editions {
    trusted: List.filled_by(@trusted, station => station),
    second_kind: if @are_odd { @stations } else { all },
  }

  for to in 0..all {
    for from in 0..min(to, @stations) {
      fare = if from + 1 == to and to < @stations { 7 } else { 0 }
      edge = Joined { from, to, label: if @clue is :fares { fare } else { none } }
      if to < @stations + @closed { editions.left.push(edge) }
      if to < @stations or to >= @stations + @closed { editions.right.push(edge) }
    }
  }

  if @clue is :signs {
    for last in @trusted..@stations {
      for station in last - 2..=last { editions.join(all + last - @trusted, station) }
    }
  }

  editions
}

// It has about this many edges.
pub fn Clique.draw(edit rng: random.Rng, size: Size) -> Clique {
  stations = (2 * size).isqrt()
  clue = Clue.all[rng.below(Clue.all.size)]
  Clique {
    stations,
    clue,
    trusted: 2 + rng.below(stations / 10),
    closed: rng.below(2) * rng.below(stations / 4),
    opened: if clue is :fares { rng.below(2) * rng.below(stations / 4) } else { 0 },
    are_odd: clue is :fares and rng.chance(0.3),
  }
}
