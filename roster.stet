// Sorts a hub's neighbors into groups that no hub of its size or larger can tell apart.
//
// Long lists of votes are read from the shortest. So when a hub's list is read, the lists that are
// left treat a whole group alike, and one member shows whether any of them could have enough votes.

part proofs/roster

import random
import ./matching { Matching, Pair }
import ./network { Edge, Link, Network, Node, degree_of, ways_between }
import ./votes { is_taken }

pub type Roster = List<List<Node>>

// What the members of a group have in common.
type Likeness = same_hubs(List<Link>) | only(Node)

// The groups and their members are in a shuffled order.
pub fn of(network: Network, matching: Matching, hub: Node, edit rng: random.Rng) -> Roster {
  claim is_roster(result, network.edges, matching.pairs, hub)

  var members = List<Node>()
  links = network.links(hub)
  for at, link in links {
    invariant every each in links[..at] {
      is_taken(matching.pairs, each.neighbor) or members.has(each.neighbor)
    }

    if matching.is_free(link.neighbor) { members.push(link.neighbor) }
  }

  rng.shuffle(edit members)
  hub_size = network.degree(hub)
  groups = members.group_by(member => likeness(network, member, hub_size))
  prove every key, group in groups {
    every member in group { key.fits(network.edges, member, hub_size) }
  }

  prove every member in members {
    any _, group in groups { group.has(member) }
  }

  proof groups_make_roster(groups, members, network.edges, matching.pairs, hub)
  groups.values()
}

fn likeness(network: Network, member: Node, hub_size: Size) -> Likeness {
  claim result.fits(network.edges, member, hub_size)

  // A member with many links may be on many rosters, and reading them for each would be slow.
  links = network.links(member)
  if links.size > hub_size.isqrt() { return :only(member) }
  :same_hubs(links.filter(link => network.degree(link.neighbor) >= hub_size))
}

// Whether each group's members are alike, and every unmatched neighbor of the hub is in one.
pub spec fn is_roster(groups: [List<Node>], edges: [Edge], pairs: [Pair], hub: Node) -> Bool {
  opaque
  (every group in groups { are_alike(group, edges, hub) }) and every other: Node {
    ways_between(edges, hub, other) == 0
      or is_taken(pairs, other)
      or any group in groups { group.has(other) }
  }
}

// Whether each node with at least as many links as the hub is joined to all of these the same way.
pub spec fn are_alike(group: [Node], edges: [Edge], hub: Node) -> Bool {
  every a in group {
    every b in group {
      every other: Node {
        degree_of(edges, other) < degree_of(edges, hub)
          or ways_between(edges, other, a) == ways_between(edges, other, b)
      }
    }
  }
}
