// Why the members of a roster's group are alike.

part of roster

spec fn Likeness.fits(self, edges: [Edge], member: Node, hub_size: Int) -> Bool {
  opaque
  match self {
    :only(node) => member == node
    :same_hubs(links) => every other: Node {
      degree_of(edges, other) < hub_size
        or ways_between(edges, member, other)
          == (links.first_where(link => link.neighbor == other)?.ways else 0)
    }
  }
}

proof fn groups_make_roster(
  groups: Map<Likeness, List<Node>>,
  members: [Node],
  edges: [Edge],
  pairs: [Pair],
  hub: Node,
) {
  require every key, group in groups {
    every member in group { key.fits(edges, member, degree_of(edges, hub)) }
  }

  require every member in members {
    any _, group in groups { group.has(member) }
  }

  require every other: Node {
    ways_between(edges, hub, other) == 0 or is_taken(pairs, other) or members.has(other)
  }

  claim is_roster(groups.values(), edges, pairs, hub)
}
