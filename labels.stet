// Finds the labels on the edges between two nodes.

part proofs/labels

import ./network { Edge, Node, Ways, as_ways, both_ways, inward, leads, outward }

pub type Label = u32

// Labels are kept apart from the network's edges, so that they cost nothing if there are none.
pub data LabeledEdge { from: Node, to: Node, is_two_way: Bool, label: Label }

// One end's view of one label on the edges between two nodes, and of the directions that have it.
pub data Mark { neighbor: Node, label: Label, ways: Ways }

// A node's marks are in order of neighbor and then of label. If no edge has a label, as when the
// caller gives none, there are no lists.
pub type Labels {
  pub readonly edges: ProofOnly<List<LabeledEdge>>,
  pub readonly of_nodes: List<List<Mark>> = [],
}
  claim @of_nodes.is_empty() == @edges.is_empty()
  claim every node: Node { are_marks_of(marks_in(@of_nodes, node), @edges, node) }

// Whether one of the edges leads from one node to another with this label.
pub spec fn carries(edges: [LabeledEdge], from: Int, to: Int, label: Int) -> Bool {
  opaque
  any edge in edges {
    edge.label == label
      and ((edge.from == from and edge.to == to)
        or (edge.is_two_way and edge.from == to and edge.to == from))
  }
}

// Whether each direction that has a label is one of the plain edges' too.
pub spec fn are_among(labeled: [LabeledEdge], edges: [Edge]) -> Bool {
  opaque
  every edge in labeled {
    leads(edges, edge.from, edge.to) and (not edge.is_two_way or leads(edges, edge.to, edge.from))
  }
}

// Whether a is joined to a_end, and b to b_end, by the same label in the same direction.
pub spec fn are_labeled_alike(
  edges: [LabeledEdge],
  a: Node,
  a_end: Node,
  b: Node,
  b_end: Node,
) -> Bool {
  opaque
  any label: Label {
    (carries(edges, a, a_end, label) and carries(edges, b, b_end, label))
      or (carries(edges, a_end, a, label) and carries(edges, b_end, b, label))
  }
}

pub spec fn ways_with(edges: [LabeledEdge], node: Int, other: Int, label: Label) -> Ways {
  as_ways(carries(edges, node, other, label), carries(edges, other, node, label))
}

// Whether the marks name each of a node's labels once for each neighbor, in order, with just the
// right directions.
pub spec fn are_marks_of(marks: [Mark], edges: [LabeledEdge], node: Int) -> Bool {
  opaque
  are_in_order(marks)
    and (every mark in marks {
      mark.ways != 0 and mark.ways == ways_with(edges, node, mark.neighbor, mark.label)
    })
    and every other: Node {
      every label: Label {
        ways_with(edges, node, other, label) == 0
          or any mark in marks { mark.neighbor == other and mark.label == label }
      }
    }
}

// The same, for the marks to one neighbor.
pub spec fn are_marks_between(
  marks: [Mark],
  edges: [LabeledEdge],
  node: Node,
  neighbor: Node,
) -> Bool {
  (every j in 0..marks.size {
    every i in 0..j { marks[i].label < marks[j].label }
  })
    and (every mark in marks {
      mark.ways != 0 and mark.ways == ways_with(edges, node, neighbor, mark.label)
    })
    and every label: Label {
      ways_with(edges, node, neighbor, label) == 0 or any mark in marks { mark.label == label }
    }
}

// Whether these are the labels that lead from one node to another, in rising order.
pub spec fn are_labels_on(labels: [Label], edges: [LabeledEdge], from: Node, to: Node) -> Bool {
  (every j in 0..labels.size {
    every i in 0..j { labels[i] < labels[j] }
  }) and every label: Label { labels.has(label) == carries(edges, from, to, label) }
}

// Both ends of each edge must be less than node_count. An edge may be repeated.
pub fn Labels.new(node_count: Size, edges: [LabeledEdge]) -> Labels {
  claim result.edges == edges

  if edges.is_empty() { return Labels { edges: proof_only(edges) } }
  var of_nodes = group_by_node(node_count, edges)
  for node, edit marks in of_nodes {
    invariant every n in 0..node { are_marks_of(of_nodes[n], edges, n) }

    spec unsorted = marks
    marks.sort_by(mark => (mark.neighbor, mark.label))
    spec sorted = marks
    marks = merged(marks)
    proof merged_marks_are_right(edges, node, unsorted, sorted, marks)
  }

  Labels { edges: proof_only(edges), of_nodes }
}

// Makes a mark for each end of each edge.
fn group_by_node(node_count: Size, edges: [LabeledEdge]) -> List<List<Mark>> {
  claim result.size == node_count and (edges.is_empty() or node_count > 0)
  claim every node: Size { has_labels_of(marks_in(result, node), edges, node) }

  var of_nodes = List.filled(node_count, List<Mark>())
  for at, edge in edges {
    invariant of_nodes.size == node_count
    invariant every node: Size { has_labels_of(marks_in(of_nodes, node), edges[..at], node) }

    (forth, back) = if edge.is_two_way { (both_ways, both_ways) } else { (outward, inward) }
    of_nodes[edge.from].push(Mark { neighbor: edge.to, label: edge.label, ways: forth })
    of_nodes[edge.to].push(Mark { neighbor: edge.from, label: edge.label, ways: back })
  }

  of_nodes
}

// One mark for each neighbor and label, with the directions of all the sorted marks that name them.
fn merged(sorted: [Mark]) -> List<Mark> {
  proved require every mark in sorted { 1 <= mark.ways <= 3 }
  proved require every j in 0..sorted.size {
    every i in 0..j { not is_before(sorted[j], sorted[i]) }
  }

  claim is_merged(result, sorted)

  var marks = List<Mark>()
  marks.reserve_exact(sorted.size)
  for at, mark in sorted {
    invariant is_merged(marks, sorted[..at]) and marks.is_empty() == (at == 0)
    invariant if marks.last() is some(last) {
      last.neighbor == sorted[at - 1].neighbor and last.label == sorted[at - 1].label
    }

    if marks.last() is some(last) and last.neighbor == mark.neighbor and last.label == mark.label {
      marks[marks.size - 1].ways |= mark.ways
    } else {
      marks.push(mark)
    }
  }

  marks
}

pub fn Labels.is_empty(self) -> Bool { @of_nodes.is_empty() }

pub fn Labels.of(self, node: Node) -> [Mark] {
  claim are_marks_of(result, @edges, node)

  if @is_empty() { [] } else { @of_nodes[node][..] }
}

pub fn Labels.between(self, node: Node, neighbor: Node) -> [Mark] {
  claim are_marks_between(result, @edges, node, neighbor)

  marks = @of(node)
  from = marks.partition_point(mark => mark.neighbor < neighbor)
  to = marks.partition_point(mark => mark.neighbor <= neighbor)
  marks[from..to]
}

// The labels that lead from one node to another, in rising order.
pub fn Labels.on(self, from: Node, to: Node) -> List<Label> {
  claim are_labels_on(result, @edges, from, to)

  @between(from, to).filter(mark => mark.ways != inward).map(mark => mark.label)
}

// Whether the edge from a to a_end, and that from b to b_end, share a label in the same direction.
pub fn Labels.are_alike(self, a: Node, a_end: Node, b: Node, b_end: Node) -> Bool {
  claim result == are_labeled_alike(@edges, a, a_end, b, b_end)

  // One edge may have very many labels, so the other's are looked up among those.
  (one, other) = (@between(a, a_end), @between(b, b_end))
  proof alike_by_ways(@edges, a, a_end, b, b_end)
  if one.size <= other.size { overlap(one, other) } else { overlap(other, one) }
}

fn overlap(few: [Mark], many: [Mark]) -> Bool {
  proved require every j in 0..many.size {
    every i in 0..j { many[i].label < many[j].label }
  }

  claim result == any one in few {
    any other in many { other.label == one.label and (other.ways & one.ways) != 0 }
  }

  few.any(mark => {
    at = many.partition_point(each => each.label < mark.label)
    at < many.size and many[at].label == mark.label and (many[at].ways & mark.ways) != 0
  })
}
