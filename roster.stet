// Sorts a hub's neighbors into groups that no hub of its size or larger can tell apart.
//
// Long lists of votes are read from the shortest. So when a hub's list is read, the lists that are
// left treat a whole group alike, and one member shows whether any of them could have enough votes.
//
// A hub has a roster for each kind of neighbor, and its size is its weight for that kind.

part proofs/roster

import random
import ./kinds { Kind, Kinds }
import ./matching { Matching, Pair }
import ./network { Edge, Link, Network, Node, ways_between }
import ./votes { is_taken }

pub type Roster = List<List<Node>>

// What the members of a group have in common.
type Likeness = same_hubs(List<Link>) | only(Node)

// Groups the neighbors that are of the same kind as another node. The groups and their members are
// in a shuffled order.
internal fn of(
  network: Network,
  kinds: Kinds,
  matching: Matching,
  hub: Node,
  like: Node,
  edit rng: random.Rng,
) -> Roster {
  spec kind = kinds.kind_of(like)
  proved require kinds.edges == network.edges
  claim is_roster(result, kinds, matching.pairs, hub, kind)

  var members = List<Node>()
  links = kinds.links(network, hub, like)
  for at, link in links {
    invariant every each in links[..at] {
      is_taken(matching.pairs, each.neighbor) or members.has(each.neighbor)
    }

    if matching.is_free(link.neighbor) { members.push(link.neighbor) }
  }

  rng.shuffle(edit members)
  hub_weight = kinds.weight(network, hub, like)
  most_links = network.degree(hub).isqrt()
  groups =
    members.group_by(member => likeness(network, kinds, member, like, hub_weight, most_links))
  prove every key, group in groups {
    every member in group { key.fits(kinds, member, kind, hub_weight) }
  }

  prove every member in members {
    groups.get(likeness(network, kinds, member, like, hub_weight, most_links)) is some(group)
      and group.has(member)
  }

  prove every member in members {
    any _, group in groups { group.has(member) }
  }

  proof groups_make_roster(groups, members, kinds, matching.pairs, hub, kind)
  groups.values()
}

fn likeness(
  network: Network,
  kinds: Kinds,
  member: Node,
  like: Node,
  hub_weight: Size,
  most_links: Size,
) -> Likeness {
  claim if kinds.edges == network.edges {
    result.fits(kinds, member, kinds.kind_of(like), hub_weight)
  }

  // A member with many links may be on many rosters, and reading them for each would be slow.
  links = network.links(member)
  if links.size > most_links { return :only(member) }
  :same_hubs(links.filter(link => kinds.weight(network, link.neighbor, like) >= hub_weight))
}

// Whether each group's members are alike, and each of the hub's unmatched neighbors of this kind is
// in one.
pub spec fn is_roster(
  groups: [List<Node>],
  kinds: Kinds,
  pairs: [Pair],
  hub: Node,
  kind: Kind,
) -> Bool {
  opaque
  (every group in groups { are_alike(group, kinds, hub, kind) }) and every other: Node {
    ways_between(kinds.edges, hub, other) == 0
      or kinds.kind_of(other) != kind
      or is_taken(pairs, other)
      or any group in groups { group.has(other) }
  }
}

// Whether each node with at least the hub's weight is joined to all of these the same way.
pub spec fn are_alike(group: [Node], kinds: Kinds, hub: Node, kind: Kind) -> Bool {
  every a in group {
    every b in group {
      every other: Node {
        kinds.weight_of(other, kind) < kinds.weight_of(hub, kind)
          or ways_between(kinds.edges, other, a) == ways_between(kinds.edges, other, b)
      }
    }
  }
}
