// Why the marks that are found for a label are just those to the neighbors that have it.

part of lists

// Whether these are all of a node's marks, in order of label and then of the neighbor's kind.
spec fn are_by_label(marks: [Mark], kinds: Kinds, edges: [LabeledEdge], node: Int) -> Bool {
  opaque
  (every j in 0..marks.size {
    every i in 0..j {
      (marks[i].label, kinds.kind_of(marks[i].neighbor))
        <= (marks[j].label, kinds.kind_of(marks[j].neighbor))
    }
  })
    and (every mark in marks {
      mark.ways == ways_with(edges, node, mark.neighbor, mark.label)
    })
    and every other: Node {
      every label: Label {
        ways_with(edges, node, other, label) == 0
          or any mark in marks { mark.neighbor == other and mark.label == label }
      }
    }
}

// Whether another node of the right kind has the mark's label to the partner, in one of its ways.
spec fn Lists.shares(self, own: Mark, partner: Node, like: Node, other: Node) -> Bool {
  @kinds.kind_of(other) == @kinds.kind_of(like)
    and (own.ways & ways_with(@labels.edges, other, partner, own.label)) != 0
}
