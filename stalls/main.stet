// Aligns graphs of shapes that are easy to be slow on, and prints the answer in brief and the time.
// Its arguments are an input's name and the order of its edges, as in "shop as_built".

import align { LabeledAlignment, Leftovers }
import ./editions { Editions, Order }
import ./shop { Shop }

type Name = shop

fn named(name: Name) -> Editions {
  match name {
    :shop => Shop { orders: 100_000, moved: 50_000, others: 100 }.editions()
  }
}

fn summary(editions: Editions, found: LabeledAlignment<Int, Int, Int>) -> Text {
  wrong = found.matches.count(each => each.left != each.right)
  var parts: List<Text> = ["{found.matches.size - wrong} right, {wrong} wrong"]
  if found.matches.get(editions.trusted.size) is some(first) {
    parts.push("first {first.left} by {first.evidence.size} and {first.second_votes.size} again")
  }

  parts += [left_over(found.left), left_over(found.right)]
  for change in found.changed_labels {
    ways = if change.left.is_two_way { "two-way" } else { "one-way" }
    parts.push("{ways} change of {change.left_labels.size} to {change.right_labels.size}")
  }

  parts.join("; ")
}

// Counts what's alike, as in "5 tied at 2, 1 short at 1, 6 edges".
fn left_over(side: Leftovers<Int, Int>) -> Text {
  var counts = Map<Text, Int>()
  for doubt in side.doubtful {
    why = match doubt.reason {
      :too_few_votes => "short"
      :other_candidate(_, votes) => if votes == doubt.votes { "tied" } else { "close" }
      :other_suitor(_, _) => "outbid"
    }

    counts.increment("{why} at {doubt.votes}")
  }

  counts["unsupported"] = side.unsupported.size
  counts["edges"] = side.extra_edges.size + side.unmatched_edges.size
  counts.retain((_, count) => count > 0)
  if counts.is_empty() { return "nothing left" }
  counts.map((what, count) => "{count} {what}").sorted().join(", ")
}

data Usage {}

Usage is Shown {
  fn text(self) -> Text { "give an input's name and an order" }
}

fn main() {
  [name, order] = Env.args().map(arg => arg.utf8_lossy()) else fail Usage {}
  var editions = named(Name.from_name(name) else fail Usage {})
  editions.reorder(Order.from_name(order) else fail Usage {}, seed: 1)
  (found, time) = editions.solve()
  Console.print("{summary(editions, found)}; in {time.ms()} ms")
}
