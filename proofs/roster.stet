// Why the members of a roster's group are alike.

part of roster

spec fn Likeness.fits(self, kinds: Kinds, member: Node, kind: Kind, hub_weight: Int) -> Bool {
  opaque
  match self {
    :only(node) => member == node
    :same_hubs(links) => every other: Node {
      kinds.weight_of(other, kind) < hub_weight
        or ways_between(kinds.edges, member, other)
          == (links.first_where(link => link.neighbor == other)?.ways else 0)
    }
  }
}

proof fn groups_make_roster(
  groups: Map<Likeness, List<Node>>,
  members: [Node],
  kinds: Kinds,
  pairs: [Pair],
  hub: Node,
  kind: Kind,
) {
  require every key, group in groups {
    every member in group { key.fits(kinds, member, kind, kinds.weight_of(hub, kind)) }
  }

  require every member in members {
    any _, group in groups { group.has(member) }
  }

  require every other: Node {
    ways_between(kinds.edges, hub, other) == 0
      or kinds.kind_of(other) != kind
      or is_taken(pairs, other)
      or members.has(other)
  }

  claim is_roster(groups.values(), kinds, pairs, hub, kind)
}
