// Finds the nodes that a match votes for. Its first votes go to a hub's neighbors of one kind, and
// its second votes to those that the hub has by a label.

import ./kinds { Kind, Kinds }
import ./labels { Label, Labels, Mark, ways_with }
import ./network { Network, Node, Ways, reversed, ways_between }
import ./votes { Edges }

// Which list is meant: all of a hub's neighbors, or those that it has by one label.
pub data Source { hub: Node, label: Label? = none }

// The directions in which a node is on the list, as the hub sees them, or 0 if it isn't.
pub spec fn Source.ways_to(self, edges: Edges, other: Node) -> Ways {
  label = @label else return ways_between(edges.all, @hub, other)
  ways_with(edges.labeled, @hub, other, label)
}

// by_label has each node's marks again, in order of label and then of the neighbor's kind.
pub type Lists {
  pub readonly kinds: Kinds,
  pub readonly labels: Labels,
  by_label: List<List<Mark>>,
}

pub spec fn Lists.edges(self) -> Edges { Edges { all: @kinds.edges, labeled: @labels.edges } }

pub fn Lists.new(take kinds: Kinds, take labels: Labels) -> Lists {
  by_label = labels.of_nodes.map(marks => marks.sorted_by(mark => place(kinds, mark)))
  Lists { kinds, labels, by_label }
}

fn place(kinds: Kinds, mark: Mark) -> (Label, Kind) { (mark.label, kinds.of(mark.neighbor)) }

// A hub's marks with one label, to the neighbors that are of the same kind as another node.
pub fn Lists.marks(self, hub: Node, label: Label, like: Node) -> [Mark] {
  marks = @by_label[hub]
  wanted = (label, @kinds.of(like))
  from = marks.partition_point(mark => place(@kinds, mark) < wanted)
  to = marks.partition_point(mark => place(@kinds, mark) <= wanted)
  marks[from..to]
}

// Whether there are this many of those. Most nodes have too few marks to be worth searching.
pub fn Lists.has_at_least(self, count: Size, hub: Node, label: Label, like: Node) -> Bool {
  @by_label[hub].size >= count and @marks(hub, label, like).size >= count
}

// The nodes of a node's kind that get a second vote from its neighbor and the neighbor's partner.
// Each is there once, however many labels it shares.
pub fn Lists.seconded(self, node: Node, neighbor: Node, partner: Node) -> List<Node> {
  var found = List<Node>()
  for own in @labels.between(node, neighbor) {
    for mark in @marks(partner, own.label, like: node) {
      if (mark.ways & reversed(own.ways)) != 0 { found.push(mark.neighbor) }
    }
  }

  found.sort()
  found.dedup()
  found
}

// The nodes on a list that are of the same kind as another node.
internal fn Lists.members(self, network: Network, source: Source, like: Node) -> List<Node> {
  if source.label is some(label) {
    @marks(source.hub, label, like).map(mark => mark.neighbor)
  } else {
    @kinds.links(network, source.hub, like).map(link => link.neighbor)
  }
}

// How long that list counts as.
internal inline fn Lists.weight(self, network: Network, source: Source, like: Node) -> Size {
  if source.label is some(label) {
    @marks(source.hub, label, like).size
  } else {
    @kinds.weight(network, source.hub, like)
  }
}

pub spec fn Lists.weight_of(self, source: Source, kind: Kind) -> Int {
  label = source.label else return @kinds.weight_of(source.hub, kind)
  @size_of(source.hub, label, kind)
}

pub spec fn Lists.size_of(self, hub: Node, label: Label, kind: Kind) -> Int {
  opaque
  marks = @by_label.get(hub) else return 0
  marks.count(mark => mark.label == label and @kinds.kind_of(mark.neighbor) == kind)
}
