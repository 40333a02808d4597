// Aligns graphs of shapes that are easy to be slow on, and prints the answer in brief and the time.
// Its arguments are an input's name and the order of its edges, as in "shop as_built".
//
// Given a family and a seed, as in "shops 3", it draws an input and an order, and prints how many
// times as long that takes as the same graphs with no trusted pairs, which are only read and
// listed.

import align { LabeledAlignment, Leftovers }
import random
import ./catalog { Catalog }
import ./clique { Clique }
import ./editions { Editions, Order }
import ./kit { Kit }
import ./shop { Shop }
import ./timetable { Timetable }

type Name =
  | shop
  | timetable
  | junction
  | kit
  | small_kit
  | old_kit
  | fares
  | signs
  | catalog
  | thinned
  | large_catalog
  | large_thinned

fn named(name: Name) -> Editions {
  match name {
    :shop => Shop { orders: 100_000, moved: 50_000, others: 100 }.editions()
    :timetable => Timetable { hubs: 1, stops: 5000, unlabeled: 1, days: 365 }.editions()
    :junction => Timetable {
      hubs: 2,
      stops: 4000,
      unlabeled: 1,
      days: 365,
      has_rows: true,
      junctions: 1,
    }.editions()
    :kit => Kit { parts: 40_000, hubs: 50 }.editions()
    :small_kit => Kit { parts: 14_000, hubs: 30 }.editions()
    :old_kit => Kit {
      parts: 600_000,
      hubs: 1,
      dropped: 10_000,
      dropped_uses: 200,
      trusted_parts: 600_000,
    }.editions()
    :fares => Clique { stations: 800, clue: :fares, trusted: 1 }.editions()
    :signs => Clique { stations: 1000, clue: :signs, trusted: 40 }.editions()
    :catalog => Catalog { parts: 20_000, assemblies: 100_000 }.editions()
    :thinned => Catalog { parts: 20_000, assemblies: 100_000, discontinued: 10_000 }.editions()
    :large_catalog => Catalog { parts: 120_000, assemblies: 600_000 }.editions()
    :large_thinned =>
      Catalog { parts: 120_000, assemblies: 600_000, discontinued: 60_000 }.editions()
  }
}

type Family = shops | timetables | kits | cliques | catalogs

// It has about this many edges or labels on each side.
fn drawn(family: Family, seed: u64, size: Size) -> Editions {
  var rng = random.new(seed)
  var editions = match family {
    :shops => Shop.draw(edit rng, size / 4).editions()
    :catalogs => Catalog.draw(edit rng, 2 * size).editions()
    :cliques => Clique.draw(edit rng, size / 2).editions()
    :kits => Kit.draw(edit rng, size).editions()
    :timetables => Timetable.draw(edit rng, 2 * size).editions()
  }

  editions.reorder(Order.all[rng.below(Order.all.size)], seed)
  editions
}

fn times_as_long(take editions: Editions) -> Int {
  (_, time) = editions.solve()
  editions.trusted.clear()
  (_, reading) = editions.solve()
  time.micros() / reading.micros()
}

fn summary(editions: Editions, found: LabeledAlignment<Int, Int, Int>) -> Text {
  wrong = found.matches.count(each => each.left != each.right)
  var parts: List<Text> = ["{found.matches.size - wrong} right, {wrong} wrong"]
  if found.matches[editions.trusted.size..].map(each => each.left).is_sorted() {
    parts[0] += ", in order"
  }

  if found.matches.get(editions.trusted.size) is some(first) {
    parts.push("first {first.left} by {first.evidence.size} and {first.second_votes.size} again")
  }

  if not lists_every_node(editions, found) { parts = ["a node is missing"] }
  parts += [left_over(found.left), left_over(found.right)]
  for change in found.changed_labels {
    ways = if change.left.is_two_way { "two-way" } else { "one-way" }
    parts.push("{ways} change of {change.left_labels.size} to {change.right_labels.size}")
  }

  parts.join("; ")
}

fn lists_every_node(editions: Editions, found: LabeledAlignment<Int, Int, Int>) -> Bool {
  doubtful = found.left.doubtful.map(doubt => doubt.node)
  listed = Set.of(found.matches.map(each => each.left) + doubtful + found.left.unsupported)
  editions.left.all(edge => listed.has(edge.from) and listed.has(edge.to))
}

// Counts what's alike, as in "5 tied at 2, 1 short at 1, 6 edges".
fn left_over(side: Leftovers<Int, Int>) -> Text {
  var counts = Map<Text, Int>()
  for doubt in side.doubtful {
    why = match doubt.reason {
      :too_few_votes => "short"
      :other_candidate(_, votes) => if votes == doubt.votes { "tied" } else { "close" }
      :other_suitor(_, _) => "outbid"
    }

    counts.increment("{why} at {doubt.votes}")
  }

  counts["unsupported"] = side.unsupported.size
  counts["edges"] = side.extra_edges.size + side.unmatched_edges.size
  counts.retain((_, count) => count > 0)
  if counts.is_empty() { return "nothing left" }
  counts.map((what, count) => "{count} {what}").sorted().join(", ")
}

data Usage {}

Usage is Shown {
  fn text(self) -> Text { "give an input's name and an order, or a family and a seed" }
}

fn main() {
  [name, how] = Env.args().map(arg => arg.utf8_lossy()) else fail Usage {}
  if Family.from_name(name) is some(family) {
    editions = drawn(family, how.to_u64() else fail Usage {}, size: 400_000)
    Console.print("{times_as_long(editions)} times as long")
    return
  }

  var editions = named(Name.from_name(name) else fail Usage {})
  editions.reorder(Order.from_name(how) else fail Usage {}, seed: 1)
  (found, time) = editions.solve()
  Console.print("{summary(editions, found)}; in {time.ms()} ms")
}
