import align { Alignment, Doubt, Graph, Options }
import ./sketch { graph, matches, pairs }

const one_vote = Options { min_votes: 1, margin: 1 }

// Reads kinds such as "a=bolt 1=bolt". Any other node is a nut.
fn kind_in(sketch: Str, node: Str) -> Text {
  pairs(sketch).first_where(pair => pair.0 == node)?.1 else "nut"
}

fn left_kit() -> Graph<Text> { graph("H-a H-b H-c") }
fn right_kit() -> Graph<Text> { graph("10-1 10-2 10-3") }

const kit_kinds = "H=kit 10=kit a=bolt 1=bolt"

fn align_kits(
  kinds: Str,
  could_match: pure fn(Text, Text) -> Bool = align.any_pair,
) -> Alignment<Text, Text> {
  align.graphs_with_kinds(
    left_kit(),
    right_kit(),
    pairs("H=10"),
    node => kind_in(kinds, node),
    node => kind_in(kinds, node),
    one_vote,
    could_match,
  )
}

// Expects just these nodes to be doubtful, each with a tie between the two candidates.
fn expect_ties(doubts: [Doubt<Text, Text>], nodes: [Text], candidates: [Text]) {
  expect doubts.map(doubt => doubt.node) == nodes
  for doubt in doubts {
    :other_candidate(rival, 1) = doubt.reason else panic("the reason is a rival with one vote")
    expect doubt.votes == 1 and [doubt.candidate, rival].sorted() == candidates
  }
}

fn expect_nuts_tied(found: Alignment<Text, Text>) {
  expect_ties(found.left.doubtful, ["b", "c"], ["2", "3"])
  expect_ties(found.right.doubtful, ["2", "3"], ["b", "c"])
}

test "a node of another kind is nobody's rival" {
  found = align_kits(kit_kinds)
  expect matches(found) == "H=10 a=1" and found.matches[1].evidence == [0]
  expect_nuts_tied(found)
  expect matches(align.graphs(left_kit(), right_kit(), pairs("H=10"), one_vote)) == "H=10"
}

fn is_uncrossed(a: Text, b: Text) -> Bool { not pairs("b=3 c=2").has((a, b)) }

test "a pair has to be of one kind and pass the test" {
  found = align_kits(kit_kinds, is_uncrossed)
  expect found.matches.map(each => (each.left, each.right)).sorted() == pairs("H=10 a=1 b=2 c=3")
}

test "the test is never asked about two nodes of different kinds" {
  found = align_kits(kit_kinds, (a, b) => {
    if kind_in(kit_kinds, a) != kind_in(kit_kinds, b) { panic("asked about {a} and {b}") }
    is_uncrossed(a, b)
  })

  expect found == align_kits(kit_kinds, is_uncrossed)
}

test "a node with no candidate of its kind is unsupported" {
  found = align_kits("H=kit 10=kit a=bolt 1=rivet")
  expect matches(found) == "H=10"
  expect found.left.unsupported == ["a"] and found.right.unsupported == ["1"]
  expect_nuts_tied(found)
  expect found.left.unmatched_edges.map(edge => (edge.from, edge.to)) == pairs("H=a H=b H=c")
  expect found.right.unmatched_edges.map(edge => (edge.from, edge.to)) == pairs("10=1 10=2 10=3")
  expect found.left.extra_edges.is_empty() and found.right.extra_edges.is_empty()
}

test "a trusted pair whose kinds differ is kept, and votes" {
  expect align_kits("H=nut 10=bolt a=bolt 1=bolt") == align_kits(kit_kinds)
}

test "a candidate of the right kind beats one with more votes" {
  left = graph("x-P x-Q")
  right = graph("7-1 7-2 8-1")
  trusted = pairs("P=1 Q=2")
  found = align.graphs_with_kinds(
    left,
    right,
    trusted,
    node => kind_in("x=bolt", node),
    node => kind_in("8=bolt", node),
    one_vote,
  )

  expect matches(found) == "P=1 Q=2 x=8" and found.matches[2].evidence == [0]
  expect found.right.unsupported == ["7"]
  expect found.left.extra_edges.map(edge => (edge.from, edge.to)) == pairs("x=Q")
  expect matches(align.graphs(left, right, trusted, one_vote)) == "P=1 Q=2 x=7"
}

data Thread { size: Int, standards: List<Text> }

test "the sides may have different types of id, and a kind may be a record" {
  var right = Graph<Int>.new()
  for node in 1..=3 { right.add_edge(10, node) }
  found = align.graphs_with_kinds(
    left_kit(),
    right,
    [("H", 10)],
    name => Thread { size: Int(name[0]) - 96, standards: ["metric"] },
    number => Thread { size: number, standards: [if number == 3 { "inch" } else { "metric" }] },
    one_vote,
  )

  expect found.matches.map(each => (each.left, each.right)) == [("H", 10), ("a", 1), ("b", 2)]
}

test "graphs with no nodes need no kinds" {
  found = align.graphs_with_kinds(graph(""), graph(""), [], node => node, node => node)
  expect found.matches.is_empty() and found.left.unsupported.is_empty()
}

test "a bad trusted pair is refused before its kind is asked for" {
  kinds = Map.of_pairs(pairs("a=nut"))
  expect align.graphs_with_kinds(
    graph("a"),
    graph("a"),
    pairs("b=a"),
    a => kinds[a],
    b => kinds[b],
  ) fails :unknown_left(0)
}
