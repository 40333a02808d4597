// Why the members of a roster's group are alike.

part of roster

spec fn Likeness.fits(self, lists: Lists, member: Node, kind: Kind, weight: Int) -> Bool {
  opaque
  match self {
    :only(node) => member == node
    :same_lists(links, marks) => fit_links(links, lists, member, kind, weight)
      and fit_marks(marks, lists, member, kind, weight)
  }
}

spec fn fit_links(links: [Link], lists: Lists, member: Node, kind: Kind, weight: Int) -> Bool {
  opaque
  every other: Node {
    lists.kinds.weight_of(other, kind) < weight
      or ways_between(lists.kinds.edges, member, other)
        == (links.first_where(link => link.neighbor == other)?.ways else 0)
  }
}

spec fn fit_marks(marks: [Mark], lists: Lists, member: Node, kind: Kind, weight: Int) -> Bool {
  opaque
  every other: Node {
    every label: Label {
      lists.size_of(other, label, kind) < weight
        or ways_with(lists.labels.edges, member, other, label)
          == (marks.first_where(mark => mark.neighbor == other and mark.label == label)?.ways
            else 0)
    }
  }
}

proof fn groups_make_roster(
  groups: Map<Likeness, List<Node>>,
  members: [Node],
  lists: Lists,
  pairs: [Pair],
  source: Source,
  kind: Kind,
) {
  require every key, group in groups {
    every member in group { key.fits(lists, member, kind, lists.weight_of(source, kind)) }
  }

  require every member in members {
    any _, group in groups { group.has(member) }
  }

  require every other: Node {
    source.ways_to(lists.edges(), other) == 0
      or lists.kinds.kind_of(other) != kind
      or is_taken(pairs, other)
      or members.has(other)
  }

  claim is_roster(groups.values(), lists, pairs, source, kind)
}
