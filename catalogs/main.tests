import align { Options }
import /replay/model { Case, Plain }

fn plain_of(edges: [Joined], node_count: Size) -> Plain {
  var plain = Plain.new(node_count)
  for edge in edges { plain.join(edge.from, edge.to, edge.is_two_way) }
  plain
}

// With this many parts, most hubs' lists are too long to be tallied.
fn replay(families: [Family]) {
  catalog = catalog_of(families, 200)
  case = Case {
    left: plain_of(catalog.left, catalog.node_count),
    right: plain_of(catalog.right, catalog.node_count),
    modulus: 1,
    trusted: catalog.trusted.map(node => (node, node)),
    options: Options {},
  }

  model.replay(case, catalog.solve())
}

test "in each named catalog, every step follows the rules" {
  set_time_limit(120s)
  replay(families_of(each(Name.all), 200))
}

test "in any drawn catalog, every step follows the rules" (seed: u64) {
  set_time_limit(120s)
  replay(random_families(seed))
}
