// Sorts the nodes on a long list into groups that no list of its size or larger can tell apart.
//
// Long lists of votes are read from the shortest. So when a hub's list is read, the lists that are
// left treat a whole group alike, and one member shows whether any of them could have enough votes.
//
// A list has a roster for each kind of neighbor, and its size is its weight for that kind.

part proofs/roster

import ./kinds { Kind }
import ./labels { Label, Mark, ways_with }
import ./lists { Lists, Source }
import ./matching { Matching, Pair }
import ./network { Link, Network, Node, ways_between }
import ./votes { is_taken }

pub type Roster = List<List<Node>>

// What the members of a group have in common.
type Likeness = same_lists(List<Link>, List<Mark>) | twin_of(Node)

// The lists that count, which are those with at least this weight for this kind.
data Scale { kind: Kind, weight: Size }

// A member with many links or labels may be on as many rosters, and reading them for each would be
// slow. So it's given a twin, which is the first node found that's on the same lists, and the twin
// stands for it on all the rosters whose weights round down to the same power of two.
pub type Twins {
  of_members: Map<(Scale, Node), Node> = Map(),
  by_likeness: Map<(Scale, Likeness), Node> = Map(),
}

pub fn Twins.new() -> Twins {
  claim every lists: Lists { result.are_true(lists) }

  Twins {}
}

// A member with this many links and labels, or fewer, doesn't need a twin.
const few_lists = 32

// Groups the nodes that are of the same kind as another node. The groups and their members are in a
// scrambled order, which is the same on every roster, so that twins have the same one first.
internal fn of(
  network: Network,
  lists: Lists,
  matching: Matching,
  source: Source,
  like: Node,
  edit twins: Twins,
) -> Roster {
  spec kind = lists.kinds.kind_of(like)
  proved require lists.kinds.edges == network.edges, twins.are_true(lists)
  claim is_roster(result, lists, matching.pairs, source, kind) and twins.are_true(lists)

  var members = lists.members(network, source, like)
  members.retain(member => matching.is_free(member))
  members.sort_by_int(scrambled)
  weight = lists.weight(network, source, like)
  scale = Scale { kind: lists.kinds.of(like), weight: rounded_down(weight) }
  for member in members {
    if network.degree(member) + lists.labels.of(member).size > few_lists {
      twins.add(network, lists, member, like, scale)
    }
  }

  groups = members.group_by(member => twins.likeness(network, lists, member, like, weight, scale))
  prove every key, group in groups {
    every member in group { key.fits(lists, member, kind, weight) }
  }

  prove every member in members {
    groups.get(twins.likeness(network, lists, member, like, weight, scale)) is some(group)
      and group.has(member)
  }

  prove every member in members {
    any _, group in groups { group.has(member) }
  }

  proof groups_make_roster(groups, members, lists, matching.pairs, source, kind)
  groups.values()
}

fn scrambled(node: Node) -> Int {
  mixed = node *% 0x9e37_79b1
  (mixed ^ (mixed >> 15)) *% 0x85eb_ca6b
}

fn rounded_down(weight: Size) -> Size {
  claim result <= weight

  if weight == 0 { 0 } else { 1 << (weight.bit_width() - 1) }
}

// Finds a member's twin, unless that's been done.
fn Twins.add(edit self, network: Network, lists: Lists, member: Node, like: Node, scale: Scale) {
  proved require lists.kinds.edges == network.edges, scale.kind == lists.kinds.kind_of(like)
  proved require @are_true(lists)
  claim @are_true(lists)

  if @of_members.has((scale, member)) { return }
  likeness = heavy_lists(network, lists, member, like, scale.weight)
  twin = @by_likeness.get((scale, likeness)) else member
  proof fitting_makes_twins(likeness, lists, member, twin, scale.kind, scale.weight)
  @by_likeness[(scale, likeness)] = twin
  @of_members[(scale, member)] = twin
}

fn Twins.likeness(
  self,
  network: Network,
  lists: Lists,
  member: Node,
  like: Node,
  weight: Size,
  scale: Scale,
) -> Likeness {
  spec kind = lists.kinds.kind_of(like)
  claim if lists.kinds.edges == network.edges
      and @are_true(lists)
      and scale.kind == kind
      and scale.weight <= weight {
    result.fits(lists, member, kind, weight)
  }

  if @of_members.get((scale, member)) is some(twin) { return :twin_of(twin) }
  heavy_lists(network, lists, member, like, weight)
}

// The lists of this weight or more that a member is on.
fn heavy_lists(network: Network, lists: Lists, member: Node, like: Node, weight: Size) -> Likeness {
  claim if lists.kinds.edges == network.edges {
    result.fits(lists, member, lists.kinds.kind_of(like), weight)
  }

  (links, marks) = (network.links(member), lists.labels.of(member))
  :same_lists(
    links.filter(link => lists.kinds.weight(network, link.neighbor, like) >= weight),
    marks.filter(mark => lists.has_at_least(weight, mark.neighbor, mark.label, like)),
  )
}

// Whether each group's members are alike, and each unmatched node of this kind on the list is in
// one.
pub spec fn is_roster(
  groups: [List<Node>],
  lists: Lists,
  pairs: [Pair],
  source: Source,
  kind: Kind,
) -> Bool {
  opaque
  (every group in groups { are_alike(group, lists, source, kind) }) and every other: Node {
    source.ways_to(lists.edges(), other) == 0
      or lists.kinds.kind_of(other) != kind
      or is_taken(pairs, other)
      or any group in groups { group.has(other) }
  }
}

// Whether each list with at least this one's weight has all of these in the same way, or none.
pub spec fn are_alike(group: [Node], lists: Lists, source: Source, kind: Kind) -> Bool {
  every a in group {
    every b in group {
      every other: Source {
        lists.weight_of(other, kind) < lists.weight_of(source, kind)
          or other.ways_to(lists.edges(), a) == other.ways_to(lists.edges(), b)
      }
    }
  }
}
