// Finds the edges between matched nodes that both graphs have, but with different labels.

import ./labels { Label, Labels }
import ./matching { Matching }
import ./network { Network, Node, outward }

// One direction's labels in each graph, in rising order.
pub data Difference { left: List<Label>, right: List<Label> }

// The ends are the left graph's.
pub data Change { from: Node, to: Node, is_two_way: Bool, labels: Difference }

internal fn find(network: Network, labels: Labels, matching: Matching) -> List<Change> {
  var found = List<Change>()
  if labels.is_empty() { return found }
  for number in 0..matching.left_count {
    from = u32(number)
    for link in network.links(from) {
      to = link.neighbor
      forth = difference(network, labels, matching, from, to) else continue
      is_two_way = difference(network, labels, matching, to, from) == forth

      // A two-way change is listed from its earlier end.
      if from <= to or not is_two_way { found.push(Change { from, to, is_two_way, labels: forth }) }
    }
  }

  found
}

// The labels from one node to another and between their partners, if both edges exist and differ.
fn difference(
  network: Network,
  labels: Labels,
  matching: Matching,
  from: Node,
  to: Node,
) -> Difference? {
  (right_from, right_to) = (try matching.partner(from), try matching.partner(to))
  (left, right) = (labels.on(from, to), labels.on(right_from, right_to))
  if left == right { return none }
  is_on_both_sides = (network.ways(from, to) & network.ways(right_from, right_to) & outward) != 0
  if is_on_both_sides { Difference { left, right } } else { none }
}
