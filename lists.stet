// Finds the nodes that a match votes for. Its first votes go to a hub's neighbors of one kind, and
// its second votes to those that the hub has by a label.

part proofs/lists

import ./kinds { Kind, Kinds, count_one_run }
import ./labels {
  Label, LabeledEdge, Labels, Mark, alike_by_ways, are_among, are_labeled_alike, ways_with,
}
import ./network { Link, Network, Node, Ways, reversed, ways_between }
import ./votes { Edges, votes_by }

// Which list is meant: all of a hub's neighbors, or those that it has by one label.
pub data Source { hub: Node, label: Label? = none }

// The directions in which a node is on the list, as the hub sees them, or 0 if it isn't.
pub spec fn Source.ways_to(self, edges: Edges, other: Node) -> Ways {
  label = @label else return ways_between(edges.all, @hub, other)
  ways_with(edges.labeled, @hub, other, label)
}

// by_label has each node's marks again, in order of label and then of the neighbor's kind.
pub type Lists {
  pub readonly kinds: Kinds,
  pub readonly labels: Labels,
  by_label: List<List<Mark>>,
}
  claim are_among(@labels.edges, @kinds.edges)
  claim every node, marks in @by_label { are_by_label(marks, @kinds, @labels.edges, node) }

pub spec fn Lists.edges(self) -> Edges { Edges { all: @kinds.edges, labeled: @labels.edges } }

internal fn Lists.new(take kinds: Kinds, take labels: Labels) -> Lists {
  proved require are_among(labels.edges, kinds.edges)
  claim identical(result.kinds, old kinds) and identical(result.labels, old labels)

  var by_label = List<List<Mark>>()
  for node in 0..labels.of_nodes.size { by_label.push(sorted_by_label(kinds, labels, u32(node))) }

  Lists { kinds, labels, by_label }
}

fn sorted_by_label(kinds: Kinds, labels: Labels, node: Node) -> List<Mark> {
  claim are_by_label(result, kinds, labels.edges, node)

  var marks = copy labels.of(node)
  marks.sort_by(mark => place(kinds, mark))
  marks
}

fn place(kinds: Kinds, mark: Mark) -> (Label, Kind) { (mark.label, kinds.of(mark.neighbor)) }

// A hub's marks with one label, to the neighbors that are of the same kind as another node.
pub fn Lists.marks(self, hub: Node, label: Label, like: Node) -> [Mark] {
  spec kind = @kinds.kind_of(like)
  claim result.size == @size_of(hub, label, kind)
  claim every mark in result {
    @kinds.kind_of(mark.neighbor) == kind
      and mark.ways == ways_with(@labels.edges, hub, mark.neighbor, label)
  }

  claim every other: Node {
    ways_with(@labels.edges, hub, other, label) == 0
      or @kinds.kind_of(other) != kind
      or any mark in result { mark.neighbor == other }
  }

  marks = @by_label[hub]
  wanted = (label, @kinds.of(like))
  from = marks.partition_point(mark => place(@kinds, mark) < wanted)
  to = marks.partition_point(mark => place(@kinds, mark) <= wanted)
  proof count_one_run(
    marks,
    from,
    to,
    mark => mark.label == label and @kinds.kind_of(mark.neighbor) == kind,
  )
  marks[from..to]
}

// Whether there are this many of those. Most nodes have too few marks to be worth searching.
pub fn Lists.has_at_least(self, count: Size, hub: Node, label: Label, like: Node) -> Bool {
  claim result == (@size_of(hub, label, @kinds.kind_of(like)) >= count)

  @by_label[hub].size >= count and @marks(hub, label, like).size >= count
}

const many_times = 16

// The nodes of a node's kind that get a second vote from its neighbor and the neighbor's partner.
// Each is there once, however many labels it shares.
internal fn Lists.seconded(
  self,
  network: Network,
  node: Node,
  neighbor: Node,
  partner: Node,
) -> List<Node> {
  spec edges = @labels.edges
  proved require @kinds.edges == network.edges
  claim every j in 0..result.size {
    every i in 0..j { result[i] < result[j] }
  }

  claim every other: Node {
    result.has(other)
      == (@kinds.kind_of(other) == @kinds.kind_of(node)
        and are_labeled_alike(edges, node, neighbor, other, partner))
  }

  // If the lists name each node many times over, it's quicker to ask about each one.
  own = @labels.between(node, neighbor)
  if own.size > many_times {
    links = @kinds.links(network, partner, like: node)
    if own.sum(mark => @marks(partner, mark.label, like: node).size) > many_times * links.size {
      others = links.map(link => link.neighbor)
      prove every other: Node {
        if @kinds.kind_of(other) == @kinds.kind_of(node)
            and are_labeled_alike(edges, node, neighbor, other, partner) {
          others.has(other)
        }
      } by {
        prove ways_between(network.edges, partner, other) != 0
      }

      return others.filter(other => @labels.are_alike(node, neighbor, other, partner))
    }
  }

  var found = List<Node>()
  for at, mark in own {
    invariant every other: Node {
      found.has(other) == any each in own[..at] { @shares(each, partner, node, other) }
    }

    @add_sharing(edit found, mark, partner, like: node)
  }

  prove every other: Node {
    found.has(other)
      == (@kinds.kind_of(other) == @kinds.kind_of(node)
        and are_labeled_alike(edges, node, neighbor, other, partner))
  } by {
    alike_by_ways(edges, node, neighbor, other, partner)
  }

  found.sort()
  found.dedup()
  found
}

// Adds the nodes that are joined to the partner as the mark's node is to its neighbor.
inline fn Lists.add_sharing(self, edit found: List<Node>, own: Mark, partner: Node, like: Node) {
  claim every other: Node {
    found.has(other) == ((old found).has(other) or @shares(own, partner, like, other))
  }

  marks = @marks(partner, own.label, like)
  for at, mark in marks {
    invariant every other: Node {
      found.has(other)
        == ((old found).has(other)
          or (@shares(own, partner, like, other)
            and any each in marks[..at] { each.neighbor == other }))
    }

    if (reversed(mark.ways) & own.ways) != 0 { found.push(mark.neighbor) }
  }
}

// The most votes that a match can cast for a candidate of one of its neighbors.
pub inline fn Lists.most_votes_from(self, taken: Node, partner: Node, node: Node) -> Size {
  claim every other: Node {
    @kinds.kind_of(other) != @kinds.kind_of(node)
      or votes_by(@edges(), node, taken, other, partner) <= result
  }

  if @labels.is_empty() { return 1 }
  is_shared = @labels.between(taken, node)
    .any(mark => { not @marks(partner, mark.label, like: node).is_empty() })

  if is_shared { 2 } else { 1 }
}

// Whether it casts a second vote for some of them by a label that only a few have.
pub fn Lists.shares_rare_label(self, taken: Node, partner: Node, node: Node) -> Bool {
  @labels.between(taken, node).any(mark => 0 < @marks(partner, mark.label, like: node).size <= 4)
}

// The votes that it casts for one candidate of the neighbor at the end of a link.
internal fn Lists.votes_from(
  self,
  network: Network,
  taken: Node,
  partner: Node,
  link: Link,
  candidate: Node,
) -> Size {
  proved require @kinds.edges == network.edges,
    link.ways == ways_between(network.edges, taken, link.neighbor)
  claim result == votes_by(@edges(), link.neighbor, taken, candidate, partner)

  if (network.ways(partner, candidate) & link.ways) == 0 { return 0 }
  if @labels.are_alike(taken, link.neighbor, partner, candidate) { 2 } else { 1 }
}

// The nodes on a list that are of the same kind as another node.
internal fn Lists.members(self, network: Network, source: Source, like: Node) -> List<Node> {
  proved require @kinds.edges == network.edges
  claim every other: Node {
    source.ways_to(@edges(), other) == 0
      or @kinds.kind_of(other) != @kinds.kind_of(like)
      or result.has(other)
  }

  if source.label is some(label) {
    @marks(source.hub, label, like).map(mark => mark.neighbor)
  } else {
    @kinds.links(network, source.hub, like).map(link => link.neighbor)
  }
}

// How long that list counts as.
internal inline fn Lists.weight(self, network: Network, source: Source, like: Node) -> Size {
  claim if @kinds.edges == network.edges { result == @weight_of(source, @kinds.kind_of(like)) }

  if source.label is some(label) {
    @marks(source.hub, label, like).size
  } else {
    @kinds.weight(network, source.hub, like)
  }
}

pub spec fn Lists.weight_of(self, source: Source, kind: Kind) -> Int {
  label = source.label else return @kinds.weight_of(source.hub, kind)
  @size_of(source.hub, label, kind)
}

pub spec fn Lists.size_of(self, hub: Node, label: Label, kind: Kind) -> Int {
  opaque
  marks = @by_label.get(hub) else return 0
  marks.count(mark => mark.label == label and @kinds.kind_of(mark.neighbor) == kind)
}
