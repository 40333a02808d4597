// Assemblies that each use some drawn parts. The k-th part is 1/k as likely as the first.

import random
import ./editions { Editions, Joined }

pub data Catalog {
  parts: Size,
  assemblies: Size,
  parts_each: Size = 10,
  // How many more assemblies only the left edition has, and only the right.
  discontinued: Size = 0,
  introduced: Size = 0,
}

// The parts come first. Every 50th node that both editions have is trusted.
pub fn Catalog.editions(self) -> Editions {
  var total = 0.0, totals = List<F64>()
  for part in 0..@parts {
    total += 1.0 / F64(part + 1)
    totals.push(total)
  }

  shared = @parts + @assemblies
  var rng = random.new(1)
  var editions = Editions { trusted: List.filled_by(shared.ceil_div(50), at => 50 * at) }
  for assembly in @parts..shared + @discontinued + @introduced {
    is_left = assembly < shared + @discontinued
    for _ in 0..@parts_each {
      drawn = total * rng.float()
      edge = Joined { from: assembly, to: totals.partition_point(sum => sum < drawn) }
      if is_left { editions.left.push(edge) }
      if assembly < shared or not is_left { editions.right.push(edge) }
    }
  }

  editions
}

// It has about this many edges. Only one edition has assemblies of its own, since many on both
// sides are one of the README's slow cases, unless it's small.
pub fn Catalog.draw(edit rng: random.Rng, size: Size) -> Catalog {
  parts_each = rng.between(6, 30)
  assemblies = size / parts_each
  (extra, is_left) = (rng.below(assemblies / 2), rng.chance(0.5))
  Catalog {
    parts: assemblies / rng.between(2, 5),
    assemblies,
    parts_each,
    discontinued: if is_left or size < 10_000 { extra } else { 0 },
    introduced: if is_left { 0 } else { extra },
  }
}
