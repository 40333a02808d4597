// A chain of parts that all use the same trusted hubs, and are known by the two parts before them.

import random
import ./editions { Editions, Joined }

pub data Kit {
  parts: Size,
  hubs: Size,
  // The right edition's parts use this many other hubs in place of the first few, which have other
  // neighbors there.
  replaced: Size = 0,
  // How many nodes only the left edition has, each joined to the hubs and to some drawn parts.
  dropped: Size = 0,
  dropped_uses: Size = 0,
  // How many parts are trusted, from the first.
  trusted_parts: Size = 2,
}

// The parts come first, and then the hubs.
pub fn Kit.editions(self) -> Editions {
  hubs = List.filled_by(@hubs + @replaced, at => @parts + at)
  var rng = random.new(1), next = @parts + hubs.size
  var editions = Editions { trusted: hubs + List.filled_by(@trusted_parts, part => part) }
  for part in 0..@parts {
    for earlier in max(part - 2, 0)..part { editions.join(earlier, part) }
    for hub in hubs[..@hubs] { editions.left.push(Joined { from: part, to: hub }) }
    for hub in hubs[@replaced..] { editions.right.push(Joined { from: part, to: hub }) }
    if @replaced > 0 {
      for hub in hubs[..@replaced] { editions.right.push(Joined { from: next, to: hub }) }
      next += 1
    }
  }

  for node in next..next + @dropped {
    ends = copy hubs[..@hubs] + List.filled_by(@dropped_uses, _ => rng.below(@parts))
    for end in ends { editions.left.push(Joined { from: node, to: end }) }
  }

  editions
}

// It has about this many edges.
pub fn Kit.draw(edit rng: random.Rng, size: Size) -> Kit {
  hubs = 1 + rng.below(1 + rng.below(size.isqrt() / 4))
  parts = size / (hubs + 2)
  dropped_uses = 1 + rng.below(size.isqrt() / 2)
  Kit {
    parts,
    hubs,
    replaced: if rng.chance(0.5) { rng.below(min(hubs, 4)) } else { 0 },
    dropped: if rng.chance(0.5) { size / 2 / (hubs + dropped_uses) } else { 0 },
    dropped_uses,
    trusted_parts: if rng.chance(0.7) { 2 } else { parts },
  }
}
