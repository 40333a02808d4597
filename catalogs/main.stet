// Aligns two editions of a large parts catalog, and prints the time and how many matches are right.
// Its arguments are the catalog's name, or a seed to draw one by, and its number of parts, as in
// "depot 100000". A number of kinds may follow.
//
// Unlike bench/, both editions list their parts in the same tidy order, as real catalogs do.

import align { Alignment, Graph }
import random

// How a part is joined to a hub.
type Joint = both_ways | to_hub | from_hub

data Use { hub: Int, joint: Joint = :both_ways }

// Parts that all use the same hubs. Each belongs to its own assembly, and the assemblies form a
// chain. Matches spread along the chain from an end at which two of them are trusted.
data Family {
  uses: List<Use>,
  // What they use in the right edition, if that's different.
  revised: List<Use>? = none,
  trusted_first: Size = 0,
  trusted_last: Size = 0,
  // If so, only the third assembly has a part, and the other parts follow that one in a row.
  is_row: Bool = false,
  // How many more hubs they all use, which aren't trusted and can't be told apart.
  twins: Size = 0,
}

fn Family.right_uses(self) -> List<Use> { @revised else @uses }

data Joined { from: Int, to: Int, is_two_way: Bool = true }

// A node has the same id in both editions. The hubs that families use come first, and are trusted.
data Catalog {
  node_count: Size,
  left: List<Joined>,
  right: List<Joined>,
  trusted: List<Int>,
  kinds: List<Int> = [],
}

fn Use.edge(self, part: Int) -> Joined {
  match @joint {
    :both_ways => Joined { from: part, to: @hub }
    :to_hub => Joined { from: part, to: @hub, is_two_way: false }
    :from_hub => Joined { from: @hub, to: part, is_two_way: false }
  }
}

fn Catalog.add_node(edit self, neighbors: [Int]) -> Int {
  node = @node_count
  @node_count += 1
  edges = neighbors.map(neighbor => Joined { from: neighbor, to: node })
  @left += edges
  @right += edges
  node
}

fn Catalog.add_family(edit self, family: Family, size: Size) {
  var twins = List<Int>(), assemblies = List<Int>(), parts = List<Int>()
  for _ in 0..family.twins { twins.push(@add_node([])) }
  for at in 0..size {
    if at < 3 or not family.is_row {
      assembly = @add_node(assemblies.last_items(2))
      assemblies.push(assembly)
      if at < family.trusted_first or size - at <= family.trusted_last { @trusted.push(assembly) }
    }

    if at < 2 and family.is_row { continue }
    holder = if at > 2 and family.is_row { parts.last_items(1) } else { assemblies.last_items(1) }
    part = @add_node(holder + copy twins)
    parts.push(part)
    @left += family.uses.map(each => each.edge(part))
    @right += family.right_uses().map(each => each.edge(part))
  }
}

// The parts are shared equally among the families.
fn catalog_of(families: [Family], part_count: Size) -> Catalog {
  hubs = families.flat_map(family => family.uses + family.right_uses()).map(each => each.hub)
  node_count = 1 + (hubs.max() else 0)
  trusted = List.filled_by(node_count, hub => hub)
  var catalog = Catalog { node_count, left: [], right: [], trusted }
  for family in families { catalog.add_family(family, part_count / families.size) }
  catalog
}

// The kinds are dealt out in turn, to two nodes at a time, which are often an assembly and its
// part.
fn Catalog.give_kinds(edit self, count: Size) {
  @kinds = List.filled_by(@node_count, node => node / 2 % count)
}

fn using(hubs: [Int]) -> List<Use> { hubs.map(hub => Use { hub }) }

fn row_using(hub_count: Size, twins: Size) -> Family {
  uses = List.filled_by(hub_count, hub => Use { hub })
  Family { uses, trusted_first: 2, is_row: true, twins }
}

type Name =
  | spares    // Every part uses the same two hubs, and they're matched from the last to the first.
  | kits      // Each thousand parts use their own eight hubs, and are matched from first to last.
  | depot     // Half of the parts lead to a hub, and it leads to the other half.
  | overlap   // Some parts use one hub, some use another, and the last ones use both.
  | replaced  // Half of the parts used hubs 0 and 1, and now use 0 and 2. The rest still use 1.
  | reversed  // Every part led to a hub, and now the hub leads to them.
  | crowded   // A row of parts that all use 17 trusted hubs, and two that can't be matched.

fn families_of(name: Name, part_count: Size) -> List<Family> {
  match name {
    :spares => [Family { uses: using([0, 1]), trusted_first: 1, trusted_last: 2 }]
    :kits => List.filled_by(part_count.ceil_div(1000), kit => {
      Family { uses: List.filled_by(8, at => Use { hub: 8 * kit + at }), trusted_first: 2 }
    })
    :depot => [
      Family { uses: [Use { hub: 0, joint: :to_hub }] },
      Family { uses: [Use { hub: 0, joint: :from_hub }] },
    ]
    :overlap => [
      Family { uses: using([0]) },
      Family { uses: using([1]) },
      Family { uses: using([0, 1]) },
    ]
    :replaced => [
      Family { uses: using([0, 1]), revised: using([0, 2]) },
      Family { uses: using([1]) },
    ]
    :crowded => [row_using(17, twins: 2)]
    :reversed => [
      Family {
        uses: [Use { hub: 0, joint: :to_hub }],
        revised: [Use { hub: 0, joint: :from_hub }],
      },
    ]
  }
}

// A few families that share a few hubs, in any way, and are matched from either end or not at all.
// With an even seed, the right edition changes what some of them use. With a multiple of five,
// there's also a row with enough hubs for its polls to be put off.
fn random_families(seed: u64) -> List<Family> {
  var rng = random.new(seed), families = List<Family>()
  hub_count = 1 + rng.below(4)
  for _ in 0..2 + rng.below(3) {
    uses = random_uses(edit rng, hub_count)
    families.push(Family { uses, trusted_first: rng.below(3), trusted_last: rng.below(3) })
  }

  for edit family in families {
    if seed % 2 == 0 and rng.chance(0.6) { family.revised = random_uses(edit rng, hub_count) }
  }

  if seed % 5 == 0 {
    families.push(row_using(16 + rng.below(8), twins: rng.below(12)))
  }

  families
}

fn random_uses(edit rng: random.Rng, hub_count: Size) -> List<Use> {
  var uses = List<Use>()
  for hub in 0..hub_count {
    if rng.chance(0.7) {
      uses.push(Use { hub, joint: Joint.all[rng.below(Joint.all.size)] })
    }
  }

  uses
}

fn graph_of(edges: [Joined], node_count: Size) -> Graph<Int> {
  var graph = Graph<Int>.new()
  for node in 0..node_count { graph.add_node(node) }
  for edge in edges {
    if edge.is_two_way {
      graph.add_edge(edge.from, edge.to)
    } else {
      graph.add_one_way(edge.from, edge.to)
    }
  }

  graph
}

fn Catalog.solve(self) -> Alignment<Int, Int> {
  trusted = @trusted.map(node => (node, node))
  left = graph_of(@left, @node_count)
  right = graph_of(@right, @node_count)
  if @kinds.is_empty() { return align.graphs(left, right, trusted) }
  align.graphs_with_kinds(left, right, trusted, node => @kinds[node], node => @kinds[node])
}

data Usage {}

Usage is Shown {
  fn text(self) -> Text {
    "give a catalog's name or a seed, a number of parts from 100 to 100000000, and perhaps kinds"
  }
}

fn main() {
  args = Env.args()
  [name_text, size_text, ..] = args else fail Usage {}
  size = size_text.to_int() else fail Usage {}
  if not 100 <= size <= 100_000_000 { fail Usage {} }
  label = name_text.utf8_lossy()
  families = if Name.from_name(label) is some(name) {
    families_of(name, size)
  } else {
    random_families(label.to_u64() else fail Usage {})
  }

  var catalog = catalog_of(families, size)
  if args.get(2) is some(count_text) {
    count = count_text.to_int() else fail Usage {}
    if not 1 <= count <= size or args.size > 3 { fail Usage {} }
    catalog.give_kinds(count)
  }

  start = Clock.monotonic()
  found = catalog.solve()
  time = Clock.monotonic() - start
  wrong = found.matches.count(each => each.left != each.right)
  right = found.matches.size - wrong
  doubtful = found.left.doubtful.size
  Console.print("{label}: {right} right, {wrong} wrong, {doubtful} doubtful, in {time.ms()} ms")
}
