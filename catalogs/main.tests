import align { Options }
import /replay/model { Case, Plain }

fn plain_of(edges: [Joined], catalog: Catalog) -> Plain {
  var plain = Plain { ..Plain.new(catalog.node_count), kinds: catalog.kinds }
  for edge in edges { plain.join(edge.from, edge.to, edge.is_two_way) }
  plain
}

// With this many parts, most hubs' lists are too long to be tallied.
fn replay(families: [Family], kind_count: Size? = none) {
  var catalog = catalog_of(families, 200)
  if kind_count is some(count) { catalog.give_kinds(count) }
  case = Case {
    left: plain_of(catalog.left, catalog),
    right: plain_of(catalog.right, catalog),
    modulus: 1,
    trusted: catalog.trusted.map(node => (node, node)),
    options: Options {},
  }

  model.replay(case, catalog.solve())
}

test "in each named catalog, every step follows the rules" {
  set_time_limit(120s)
  replay(families_of(each(Name.all), 200))
}

test "in any drawn catalog, every step follows the rules" (seed: u64) {
  set_time_limit(120s)
  replay(random_families(seed))
}

test "in any drawn catalog with kinds, every step follows the rules" (seed: u64) {
  set_time_limit(120s)
  replay(random_families(seed), kind_count: [2, 3, 40][Int(seed % 3)])
}
