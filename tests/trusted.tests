import align { BadPair, Graph }
import ./sketch { graph, matches, pairs }

fn trusting(trusted: Str) -> Text {
  matches(align.graphs(graph("a b"), graph("A B"), pairs(trusted)))
}

test "trusted pairs come first, in the order given, and a repeated one counts once" {
  expect trusting("b=A a=B b=A") == "b=A a=B"
  expect trusting("") == ""
}

test "a trusted pair that can't be kept is refused, by its position" {
  expect trusting("a=A c=B") fails :unknown_left(1)
  expect trusting("a=a") fails :unknown_right(0)
  expect trusting("a=A a=A a=B") fails :left_in_two_pairs(2)
  expect trusting("a=A b=A") fails :right_in_two_pairs(1)
}

test "a refusal says what's wrong" {
  expect "{BadPair.unknown_left(1)}" == "trusted pair 1 names a node that isn't in the left graph"
  expect "{BadPair.unknown_right(0)}" == "trusted pair 0 names a node that isn't in the right graph"
  expect "{BadPair.left_in_two_pairs(2)}" == "trusted pair 2 gives its left node a second partner"
  expect "{BadPair.right_in_two_pairs(3)}" == "trusted pair 3 gives its right node a second partner"
}

test "the two graphs may have different kinds of id" {
  var numbered = Graph<Int>.new()
  numbered.add_edge(70, 80)
  found = align.graphs(graph("a-b"), numbered, [("b", 80)])
  expect found.matches[0].left == "b" and found.matches[0].right == 80
}
