import align { Doubt, Edge, Options }
import ./sketch { graph, pairs }

test "a node with too few votes is doubtful, and one with none is unsupported" {
  found = align.graphs(graph("a-b b-c d"), graph("A-B"), pairs("a=A"))
  expect found.left.doubtful
    == [Doubt { node: "b", candidate: "B", votes: 1, reason: :too_few_votes }]
  expect found.left.unsupported == ["c", "d"]
  expect found.right.doubtful.map(doubt => doubt.node) == ["B"] and found.right.unsupported == []
}

test "a tie names the rival, on whichever side it is" {
  found = align.graphs(graph("a-b"), graph("A-B A-C"), pairs("a=A"), Options { min_votes: 1 })
  expect found.left.doubtful
    == [Doubt { node: "b", candidate: "B", votes: 1, reason: :other_candidate("C", 1) }]

  expect found.right.doubtful == [
    Doubt { node: "B", candidate: "b", votes: 1, reason: :other_suitor("C", 1) },
    Doubt { node: "C", candidate: "b", votes: 1, reason: :other_suitor("B", 1) },
  ]
}

test "a node whose candidates all fail the caller's test is unsupported" {
  found = align.graphs(graph("a-b"), graph("A-B"), pairs("a=A"), could_match: (_, _) => false)
  expect found.left.unsupported == ["b"] and found.right.unsupported == ["B"]
}

fn sketch_of(edges: [Edge<Text>]) -> Text {
  edges.map(edge => edge.from + (if edge.is_two_way { "-" } else { ">" }) + edge.to).join(" ")
}

test "edges that are surely on one side are kept apart from those at an unmatched node" {
  left = graph("a-b b-c c-b d>c a>a")
  right = graph("A-B C>A")
  found = align.graphs(left, right, pairs("a=A b=B c=C"))
  expect sketch_of(found.left.extra_edges) == "a-a b-c"
  expect sketch_of(found.left.unmatched_edges) == "d>c"
  expect sketch_of(found.right.extra_edges) == "C>A" and found.right.unmatched_edges.is_empty()
}

test "a road that became one-way, or was turned round, differs in just that direction" {
  found = align.graphs(graph("a-b b>c"), graph("A>B C>B"), pairs("a=A b=B c=C"))
  expect sketch_of(found.left.extra_edges) == "b>a b>c"
  expect sketch_of(found.right.extra_edges) == "C>B"
}
