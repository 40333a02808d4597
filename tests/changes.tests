import align { Alignment, Edge, Graph, LabelChange, LabeledGraph, Match }
import ./sketch { changes, edge_text, graph, labeled, pairs }

// The changes between two graphs, when a with 1 and b with 2 are trusted.
fn changes_between(left: Str, right: Str) -> List<Text> {
  changes(align.graphs_with_labels(labeled(left), labeled(right), pairs("a=1 b=2")))
}

test "an edge whose labels differ is listed, with all of them" {
  expect changes_between("a-b:p", "1-2:q") == ["a-b:p to 1-2:q"]
  expect changes_between("a-b:p a-b:q", "2-1:q 1-2:r") == ["a-b:p,q to 1-2:q,r"]
}

test "gaining or losing a label is a change" {
  expect changes_between("a-b", "1-2:p") == ["a-b: to 1-2:p"]
  expect changes_between("a-b:p", "1-2") == ["a-b:p to 1-2:"]
  expect changes_between("a-b:p", "1-2:p 1-2:q") == ["a-b:p to 1-2:p,q"]
}

test "the order and repeats of labels don't matter, and an edge without one takes none away" {
  expect changes_between("a-b:p a-b:q b-a:p a-b", "1-2:q 1>2:p 2>1:p").is_empty()
  expect changes_between("a-b:p a-b:p a-b", "1-2:q 1-2:q") == ["a-b:p to 1-2:q"]
}

test "each direction is compared by itself, and they're merged only if they changed alike" {
  expect changes_between("a>b:p b>a:p", "1>2:q 2>1:q") == ["a-b:p to 1-2:q"]
  expect changes_between("a-b:p", "1>2:p 2>1:q") == ["b>a:p to 2>1:q"]
  expect changes_between("a-b:p", "1>2:q 2>1:r") == ["a>b:p to 1>2:q", "b>a:p to 2>1:r"]
  expect changes_between("a>b:p b>a:q", "1-2:r") == ["a>b:p to 1>2:r", "b>a:q to 2>1:r"]
}

test "an edge that's on one side only, or has an unmatched end, isn't a change" {
  expect changes_between("a>b:p", "2>1:q").is_empty()
  expect changes_between("a-b:p", "2>1") == ["b>a:p to 2>1:"]
  expect changes_between("a-b a-c:p", "1-2 1-3:q").is_empty()
}

test "a loop is listed once, and a road that became one-way changed in just that direction" {
  left = labeled("P-P:A P-Q:C")
  found = align.graphs_with_labels(left, labeled("1-1:B 1>2:D"), pairs("P=1 Q=2"))
  expect changes(found) == ["P-P:A to 1-1:B", "P>Q:C to 1>2:D"]
  expect found.left.extra_edges.map(edge_text) == ["Q>P"] and found.right.extra_edges.is_empty()
  expect changes_between("a>a:p a-b", "1>1:q 1-2") == ["a-a:p to 1-1:q"]
}

data Line { quantity: Int, positions: List<Text> }

test "the sides may have different types of id, and a label may be a record" {
  (two, four) = (Line { quantity: 2, positions: [] }, Line { quantity: 4, positions: ["rear"] })
  var left = LabeledGraph<Text, Line>.new(), right = LabeledGraph<Int, Line>.new()
  left.add_one_way("kit", "bolt", two)
  right.add_one_way(1, 2, four)
  found = align.graphs_with_labels(left, right, [("kit", 1), ("bolt", 2)])
  expect found.changed_labels == [
    LabelChange {
      left: Edge { from: "kit", to: "bolt", is_two_way: false },
      right: Edge { from: 1, to: 2, is_two_way: false },
      left_labels: [two],
      right_labels: [four],
    },
  ]
}

// A new type parameter or a new field would break this caller.
test "a program that gives no labels may write out its types and take its answer apart" {
  var left: Graph<Text> = Graph.new<Text>()
  left.add_node("a")
  found: Alignment<Text, Text> = align.graphs<Text, Text>(left, graph("1"), pairs("a=1"))
  expect found
    == align.graphs_with_kinds<Text, Text, Int>(left, graph("1"), pairs("a=1"), _ => 0, _ => 0)

  Alignment { matches, left: _, right: _ } = found
  expect matches is [Match { left: "a", right: "1", evidence: [] }]
}
