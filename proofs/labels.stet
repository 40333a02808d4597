// Why the marks have just the labels that the edges were given.

part of labels

spec fn marks_in(of_nodes: [List<Mark>], node: Int) -> [Mark] {
  if 0 <= node < of_nodes.size { of_nodes[node] } else { [] }
}

spec fn is_before(a: Mark, b: Mark) -> Bool {
  a.neighbor < b.neighbor or (a.neighbor == b.neighbor and a.label < b.label)
}

spec fn are_in_order(marks: [Mark]) -> Bool {
  every j in 0..marks.size {
    every i in 0..j { is_before(marks[i], marks[j]) }
  }
}

// Whether some mark for the neighbor and the label has this one direction.
spec fn has_way(marks: [Mark], neighbor: Node, label: Label, way: Ways) -> Bool {
  any mark in marks {
    mark.neighbor == neighbor
      and mark.label == label
      and (mark.ways == way or mark.ways == both_ways)
  }
}

// Whether the marks have just a node's labels, in any order and perhaps with repeats.
spec fn has_labels_of(marks: [Mark], edges: [LabeledEdge], node: Int) -> Bool {
  (every mark in marks { 1 <= mark.ways <= 3 }) and every other: Node {
    every label: Label {
      has_way(marks, other, label, outward) == carries(edges, node, other, label)
        and has_way(marks, other, label, inward) == carries(edges, other, node, label)
    }
  }
}

spec fn is_merged(merged: [Mark], marks: [Mark]) -> Bool {
  are_in_order(merged) and (every mark in merged { 1 <= mark.ways <= 3 }) and every other: Node {
    every label: Label {
      has_way(merged, other, label, outward) == has_way(marks, other, label, outward)
        and has_way(merged, other, label, inward) == has_way(marks, other, label, inward)
    }
  }
}

proof fn merged_marks_are_right(
  edges: [LabeledEdge],
  node: Int,
  unsorted: [Mark],
  sorted: [Mark],
  merged: [Mark],
) {
  require has_labels_of(unsorted, edges, node), is_permutation(sorted, unsorted)
  require is_merged(merged, sorted)
  claim are_marks_of(merged, edges, node)

  prove has_labels_of(sorted, edges, node)
}

pub proof fn alike_by_ways(edges: [LabeledEdge], a: Node, a_end: Node, b: Node, b_end: Node) {
  claim are_labeled_alike(edges, a, a_end, b, b_end) == any label: Label {
    (ways_with(edges, a, a_end, label) & ways_with(edges, b, b_end, label)) != 0
  }
}
