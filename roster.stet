// Sorts the nodes on a long list into groups that no list of its size or larger can tell apart.
//
// Long lists of votes are read from the shortest. So when a hub's list is read, the lists that are
// left treat a whole group alike, and one member shows whether any of them could have enough votes.
//
// A list has a roster for each kind of neighbor, and its size is its weight for that kind.

part proofs/roster

import random
import ./kinds { Kind }
import ./labels { Label, Mark, ways_with }
import ./lists { Lists, Source }
import ./matching { Matching, Pair }
import ./network { Link, Network, Node, ways_between }
import ./votes { is_taken }

pub type Roster = List<List<Node>>

// What the members of a group have in common.
type Likeness = same_lists(List<Link>, List<Mark>) | only(Node)

// Groups the nodes that are of the same kind as another node. The groups and their members are in a
// shuffled order.
internal fn of(
  network: Network,
  lists: Lists,
  matching: Matching,
  source: Source,
  like: Node,
  edit rng: random.Rng,
) -> Roster {
  spec kind = lists.kinds.kind_of(like)
  proved require lists.kinds.edges == network.edges
  claim is_roster(result, lists, matching.pairs, source, kind)

  var members = lists.members(network, source, like)
  members.retain(member => matching.is_free(member))
  rng.shuffle(edit members)
  weight = lists.weight(network, source, like)
  most_links = network.degree(source.hub).isqrt()
  groups = members.group_by(member => likeness(network, lists, member, like, weight, most_links))
  prove every key, group in groups {
    every member in group { key.fits(lists, member, kind, weight) }
  }

  prove every member in members {
    groups.get(likeness(network, lists, member, like, weight, most_links)) is some(group)
      and group.has(member)
  }

  prove every member in members {
    any _, group in groups { group.has(member) }
  }

  proof groups_make_roster(groups, members, lists, matching.pairs, source, kind)
  groups.values()
}

fn likeness(
  network: Network,
  lists: Lists,
  member: Node,
  like: Node,
  weight: Size,
  most_links: Size,
) -> Likeness {
  claim if lists.kinds.edges == network.edges {
    result.fits(lists, member, lists.kinds.kind_of(like), weight)
  }

  // A member with many links or labels may be on many rosters, and reading them for each would be
  // slow.
  (links, marks) = (network.links(member), lists.labels.of(member))
  if links.size > most_links or marks.size > weight { return :only(member) }
  :same_lists(
    links.filter(link => lists.kinds.weight(network, link.neighbor, like) >= weight),
    marks.filter(mark => lists.has_at_least(weight, mark.neighbor, mark.label, like)),
  )
}

// Whether each group's members are alike, and each unmatched node of this kind on the list is in
// one.
pub spec fn is_roster(
  groups: [List<Node>],
  lists: Lists,
  pairs: [Pair],
  source: Source,
  kind: Kind,
) -> Bool {
  opaque
  (every group in groups { are_alike(group, lists, source, kind) }) and every other: Node {
    source.ways_to(lists.edges(), other) == 0
      or lists.kinds.kind_of(other) != kind
      or is_taken(pairs, other)
      or any group in groups { group.has(other) }
  }
}

// Whether each list with at least this one's weight has all of these in the same way, or none.
pub spec fn are_alike(group: [Node], lists: Lists, source: Source, kind: Kind) -> Bool {
  every a in group {
    every b in group {
      every other: Source {
        lists.weight_of(other, kind) < lists.weight_of(source, kind)
          or other.ways_to(lists.edges(), a) == other.ways_to(lists.edges(), b)
      }
    }
  }
}
