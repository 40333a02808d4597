import align { Doubt, Options }
import ./sketch { graph, pairs }

test "a node with too few votes is doubtful, and one with none is unsupported" {
  found = align.graphs(graph("a-b b-c d"), graph("A-B"), pairs("a=A"))
  expect found.left.doubtful
    == [Doubt { node: "b", candidate: "B", votes: 1, reason: :too_few_votes }]
  expect found.left.unsupported == ["c", "d"]
  expect found.right.doubtful.map(doubt => doubt.node) == ["B"] and found.right.unsupported == []
}

test "a tie names the rival, on whichever side it is" {
  found = align.graphs(graph("a-b"), graph("A-B A-C"), pairs("a=A"), Options { min_votes: 1 })
  expect found.left.doubtful
    == [Doubt { node: "b", candidate: "B", votes: 1, reason: :other_candidate("C", 1) }]

  expect found.right.doubtful == [
    Doubt { node: "B", candidate: "b", votes: 1, reason: :other_suitor("C", 1) },
    Doubt { node: "C", candidate: "b", votes: 1, reason: :other_suitor("B", 1) },
  ]
}

test "a node whose candidates all fail the caller's test is unsupported" {
  found = align.graphs(graph("a-b"), graph("A-B"), pairs("a=A"), could_match: (_, _) => false)
  expect found.left.unsupported == ["b"] and found.right.unsupported == ["B"]
}
