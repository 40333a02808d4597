// Why comparing two lists of labels tells whether the edges have the same ones.

part of changes

proof fn same_labels(
  edges: [LabeledEdge],
  one: [Label],
  other: [Label],
  a: Node,
  b: Node,
  c: Node,
  d: Node,
) {
  require are_labels_on(one, edges, a, b), are_labels_on(other, edges, c, d)
  claim (one == other) == have_same_labels(edges, a, b, c, d)

  if have_same_labels(edges, a, b, c, d) { same_members_sorted(one, other, (x, y) => x < y) }
}

proof fn mirrored_if_same(
  edges: Edges,
  matching: Matching,
  from: Node,
  to: Node,
  forth: Difference,
  back: Difference?,
) {
  require is_changed(edges, matching, from, to), forth.is_at(edges, matching, from, to)
  require (back is not none) == is_changed(edges, matching, to, from)
  require if back is some(found) { found.is_at(edges, matching, to, from) }
  claim (back == forth) == is_mirrored(edges, matching, from, to)

  if back is some(found)
      and matching.partner_of(from) is some(a)
      and matching.partner_of(to) is some(b) {
    same_labels(edges.labeled, forth.left, found.left, from, to, to, from)
    same_labels(edges.labeled, forth.right, found.right, a, b, b, a)
  }
}

// Whether the list is right as far as this node's first few neighbors.
spec fn lists_up_to(
  found: [Change],
  edges: Edges,
  matching: Matching,
  node: Int,
  neighbor: Int,
) -> Bool {
  are_in_order(found)
    and (every change in found {
      change.is_true(edges, matching)
        and (change.from < node or (change.from == node and change.to < neighbor))
    })
    and every a: Node {
      every b: Node {
        if (a < node or (a == node and b < neighbor)) and has_entry(edges, matching, a, b) {
          any change in found { change.from == a and change.to == b }
        }
      }
    }
}

// Two entries with the same ends are for opposite directions.
pub proof fn never_overlap(one: Change, other: Change, edges: Edges, matching: Matching) {
  require one.is_true(edges, matching), other.is_true(edges, matching)
  require one.from != other.from or one.to != other.to
  claim if one.from == other.to and one.to == other.from {
    not one.is_two_way and not other.is_two_way
  }
}
