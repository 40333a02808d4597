// A shop whose edges to its regular customers have very many rare labels, and one common label.

import random
import ./editions { Editions, Joined }

// The regulars each have this many order numbers as labels, of which the right edition has moved on
// from the first few. The shop and its other customers are trusted.
pub data Shop { orders: Size, moved: Size, regulars: Size = 1, others: Size }

const shop = 0
const active = -1

pub fn Shop.editions(self) -> Editions {
  others = List.filled_by(@others, at => 1 + @regulars + at)
  var editions = Editions { trusted: [shop] + others }
  for regular in 1..=@regulars {
    for order in 0..@orders {
      editions.left.push(Joined { from: shop, to: regular, label: order })
      editions.right.push(Joined { from: shop, to: regular, label: order + @moved })
    }
  }

  for other in others { editions.join(shop, other, active) }
  for regular in 1..=@regulars { editions.join(shop, regular, active) }
  editions
}

// It has about this many labels.
pub fn Shop.draw(edit rng: random.Rng, size: Size) -> Shop {
  regulars = [1, 1, 2, 40][rng.below(4)]
  orders = size / regulars
  Shop { orders, moved: rng.below(orders + 1), regulars, others: rng.between(40, 40 + size / 4) }
}
