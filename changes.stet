// Finds the edges between matched nodes that both graphs have, but with different labels.

part proofs/changes

import ./labels { Label, LabeledEdge, Labels, are_labels_on, carries }
import ./matching { Matching }
import ./network { Network, Node, leads, outward }
import ./votes { Edges }

// One direction's labels in each graph, in rising order.
pub data Difference { left: List<Label>, right: List<Label> }

// The ends are the left graph's.
pub data Change { from: Node, to: Node, is_two_way: Bool, labels: Difference }

internal fn find(network: Network, labels: Labels, matching: Matching) -> List<Change> {
  spec edges = Edges { all: network.edges, labeled: labels.edges }
  claim are_all_changes(result, edges, matching)

  var found = List<Change>()
  if labels.is_empty() { return found }
  for number in 0..matching.left_count {
    invariant lists_up_to(found, edges, matching, number, 0)

    from = u32(number)
    links = network.links(from)
    for at, link in links {
      invariant lists_up_to(
        found,
        edges,
        matching,
        from,
        if at == 0 { 0 } else { links[at - 1].neighbor + 1 },
      )

      to = link.neighbor
      forth = difference(network, labels, matching, from, to) else continue
      back = difference(network, labels, matching, to, from)
      proof mirrored_if_same(edges, matching, from, to, forth, back)
      is_two_way = back == forth

      // A two-way change is listed from its earlier end.
      if from <= to or not is_two_way { found.push(Change { from, to, is_two_way, labels: forth }) }
    }
  }

  found
}

// The labels from one node to another and between their partners, if both edges exist and differ.
fn difference(
  network: Network,
  labels: Labels,
  matching: Matching,
  from: Node,
  to: Node,
) -> Difference? {
  spec edges = Edges { all: network.edges, labeled: labels.edges }
  claim (result is not none) == is_changed(edges, matching, from, to)
  claim if result is some(found) { found.is_at(edges, matching, from, to) }

  (right_from, right_to) = (try matching.partner(from), try matching.partner(to))
  (left, right) = (labels.on(from, to), labels.on(right_from, right_to))
  proof same_labels(labels.edges, left, right, from, to, right_from, right_to)
  if left == right { return none }
  is_on_both_sides = (network.ways(from, to) & network.ways(right_from, right_to) & outward) != 0
  if is_on_both_sides { Difference { left, right } } else { none }
}

pub spec fn have_same_labels(edges: [LabeledEdge], a: Node, b: Node, c: Node, d: Node) -> Bool {
  every label: Label { carries(edges, a, b, label) == carries(edges, c, d, label) }
}

// Whether both graphs have this direction of an edge between matched nodes, with different labels.
pub spec fn is_changed(edges: Edges, matching: Matching, from: Node, to: Node) -> Bool {
  opaque
  matching.partner_of(from) is some(a)
    and matching.partner_of(to) is some(b)
    and leads(edges.all, from, to)
    and leads(edges.all, a, b)
    and not have_same_labels(edges.labeled, from, to, a, b)
}

// Whether the other direction has changed too, from and to the same labels.
pub spec fn is_mirrored(edges: Edges, matching: Matching, from: Node, to: Node) -> Bool {
  opaque
  is_changed(edges, matching, to, from)
    and matching.partner_of(from) is some(a)
    and matching.partner_of(to) is some(b)
    and have_same_labels(edges.labeled, from, to, to, from)
    and have_same_labels(edges.labeled, a, b, b, a)
}

// Whether a change is listed from the first of these nodes to the second.
pub spec fn has_entry(edges: Edges, matching: Matching, from: Node, to: Node) -> Bool {
  opaque
  from < matching.left_count
    and is_changed(edges, matching, from, to)
    and (from <= to or not is_mirrored(edges, matching, from, to))
}

pub spec fn Difference.is_at(self, edges: Edges, matching: Matching, from: Node, to: Node) -> Bool {
  opaque
  matching.partner_of(from) is some(a)
    and matching.partner_of(to) is some(b)
    and are_labels_on(@left, edges.labeled, from, to)
    and are_labels_on(@right, edges.labeled, a, b)
}

pub spec fn Change.is_true(self, edges: Edges, matching: Matching) -> Bool {
  has_entry(edges, matching, @from, @to)
    and @labels.is_at(edges, matching, @from, @to)
    and @is_two_way == is_mirrored(edges, matching, @from, @to)
}

pub spec fn are_in_order(found: [Change]) -> Bool {
  every j in 0..found.size {
    every i in 0..j { (found[i].from, found[i].to) < (found[j].from, found[j].to) }
  }
}

// Whether each change is listed once, and nothing else is.
pub spec fn are_all_changes(found: [Change], edges: Edges, matching: Matching) -> Bool {
  are_in_order(found)
    and (every change in found { change.is_true(edges, matching) })
    and every a: Node {
      every b: Node {
        not has_entry(edges, matching, a, b)
          or any change in found { change.from == a and change.to == b }
      }
    }
}
