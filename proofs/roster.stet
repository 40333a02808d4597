// Why the members of a roster's group are alike.

part of roster

spec fn Likeness.fits(self, lists: Lists, member: Node, kind: Kind, weight: Int) -> Bool {
  opaque
  match self {
    :twin_of(twin) => are_twins(lists, member, twin, kind, weight)
    :same_lists(links, marks) => fit_links(links, lists, member, kind, weight)
      and fit_marks(marks, lists, member, kind, weight)
  }
}

// Whether each list with at least this weight has both nodes in the same way, or neither.
spec fn are_twins(lists: Lists, a: Node, b: Node, kind: Kind, weight: Int) -> Bool {
  opaque
  every source: Source {
    lists.weight_of(source, kind) < weight
      or source.ways_to(lists.edges(), a) == source.ways_to(lists.edges(), b)
  }
}

pub spec fn Twins.are_true(self, lists: Lists) -> Bool {
  opaque
  (every key, twin in @of_members { are_twins(lists, key.1, twin, key.0.kind, key.0.weight) })
    and every key, twin in @by_likeness { key.1.fits(lists, twin, key.0.kind, key.0.weight) }
}

proof fn fitting_makes_twins(
  likeness: Likeness,
  lists: Lists,
  a: Node,
  b: Node,
  kind: Kind,
  weight: Int,
) {
  require likeness.fits(lists, a, kind, weight), likeness.fits(lists, b, kind, weight)
  claim are_twins(lists, a, b, kind, weight)
}

spec fn fit_links(links: [Link], lists: Lists, member: Node, kind: Kind, weight: Int) -> Bool {
  opaque
  every other: Node {
    lists.kinds.weight_of(other, kind) < weight
      or ways_between(lists.kinds.edges, member, other)
        == (links.first_where(link => link.neighbor == other)?.ways else 0)
  }
}

spec fn fit_marks(marks: [Mark], lists: Lists, member: Node, kind: Kind, weight: Int) -> Bool {
  opaque
  every other: Node {
    every label: Label {
      lists.size_of(other, label, kind) < weight
        or ways_with(lists.labels.edges, member, other, label)
          == (marks.first_where(mark => mark.neighbor == other and mark.label == label)?.ways
            else 0)
    }
  }
}

proof fn groups_make_roster(
  groups: Map<Likeness, List<Node>>,
  members: [Node],
  lists: Lists,
  pairs: [Pair],
  source: Source,
  kind: Kind,
) {
  require every key, group in groups {
    every member in group { key.fits(lists, member, kind, lists.weight_of(source, kind)) }
  }

  require every member in members {
    any _, group in groups { group.has(member) }
  }

  require every other: Node {
    source.ways_to(lists.edges(), other) == 0
      or lists.kinds.kind_of(other) != kind
      or is_taken(pairs, other)
      or members.has(other)
  }

  claim is_roster(groups.values(), lists, pairs, source, kind)

  prove every key, group in groups { are_alike(group, lists, source, kind) } by {
    prove every a in group {
      every b in group { are_twins(lists, a, b, kind, lists.weight_of(source, kind)) }
    } by {
      fitting_makes_twins(key, lists, a, b, kind, lists.weight_of(source, kind))
    }
  }
}
