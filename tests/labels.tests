import align { Doubt, LabeledAlignment, LabeledMatch, Options }
import ./sketch { changes, edge_text, labeled, pairs }

type Found = LabeledAlignment<Text, Text, Text>

fn aligned(left: Str, right: Str, trusted: Str, options: Options = Options {}) -> Found {
  align.graphs_with_labels(labeled(left), labeled(right), pairs(trusted), options)
}

// Each left node's partner, evidence and second votes, as in "a=1 [0, 1] [0]".
fn matches(found: Found) -> List<Text> {
  found.matches.map(each => "{each.left}={each.right} {each.evidence} {each.second_votes}").sorted()
}

fn junction(options: Options) -> Found {
  aligned("H-a:Mill H-b:High H-c", "10-1:Mill 10-2:High 10-3", "H=10", options)
}

test "one neighbor supplies two votes if the edges share a label, and one if neither has any" {
  found = junction(Options {})
  expect matches(found) == ["H=10 [] []", "a=1 [0] [0]", "b=2 [0] [0]"]
  expect found.left.doubtful
    == [Doubt { node: "c", candidate: "3", votes: 1, reason: :too_few_votes }]
  expect found.right.doubtful
    == [Doubt { node: "3", candidate: "c", votes: 1, reason: :too_few_votes }]
  expect found.changed_labels.is_empty()

  expect matches(junction(Options { min_votes: 1 }))
    == ["H=10 [] []", "a=1 [0] [0]", "b=2 [0] [0]", "c=3 [0] []"]
}

test "a rival keeps its first vote whatever its label, which counts against the margin" {
  found = junction(Options { margin: 2 })
  expect matches(found) == ["H=10 [] []"]
  expect found.left.doubtful[0]
    is Doubt { node: "a", candidate: "1", votes: 2, reason: :other_candidate("2" | "3", 1) }
}

test "a renamed road still votes once, and is reported" {
  (left, right) = ("x-P:Mill x-Q:Quay", "7-1:Mill 7-2:Harbor")
  found = aligned(left, right, "P=1 Q=2", Options { min_votes: 3 })
  expect found.matches[2..]
    == [LabeledMatch { left: "x", right: "7", evidence: [0, 1], second_votes: [0] }]
  expect changes(found) == ["x-Q:Quay to 7-2:Harbor"]
  expect found.left.extra_edges.is_empty() and found.right.extra_edges.is_empty()

  expect changes(aligned(left, "7-1:Mill 7-2", "P=1 Q=2", Options { min_votes: 3 }))
    == ["x-Q:Quay to 7-2:"]

  strict = aligned(left, right, "P=1 Q=2", Options { min_votes: 4 })
  expect strict.left.doubtful
    == [Doubt { node: "x", candidate: "7", votes: 3, reason: :too_few_votes }]
  expect strict.changed_labels.is_empty()
}

test "a second vote is a position among the matches, as evidence is" {
  found = aligned("O-P x-P:A x-Q:B", "0-1 7-1:C 7-2:B", "O=0 P=1 Q=2")
  expect matches(found).last() == "x=7 [1, 2] [2]"
}

fn kind(node: Text) -> Text {
  if node == "8" { "nut" } else { "bolt" }
}

test "a second vote can make a tie, but can't take a pair past the kinds or the test" {
  (left, right) = (labeled("x-P:A x-Q:B"), labeled("7-1:C 7-2:D 8-1:A"))
  trusted = pairs("P=1 Q=2")
  [doubt] = align.graphs_with_labels(left, right, trusted).left.doubtful else panic("one doubt")
  :other_candidate(rival, 2) = doubt.reason else panic("the reason is a rival with two votes")
  expect doubt.node == "x" and doubt.votes == 2 and [doubt.candidate, rival].sorted() == ["7", "8"]

  found = align.graphs_with_labels(left, right, trusted, left_kind: kind, right_kind: kind)
  expect matches(found) == ["P=1 [] []", "Q=2 [] []", "x=7 [0, 1] []"]
  expect found.right.unsupported == ["8"]
  expect changes(found) == ["x-P:A to 7-1:C", "x-Q:B to 7-2:D"]
  expect found == align.graphs_with_labels(left, right, trusted, could_match: (_, b) => b != "8")
}

test "a label only counts in its own direction" {
  (left, right) = ("P>x:A x>P:B", "1>7:B 7>1:A 1>8:A")
  found = aligned(left, right, "P=1")
  expect matches(found) == ["P=1 [] []", "x=8 [0] [0]"]
  expect found.left.extra_edges.map(edge_text) == ["x>P"] and found.changed_labels.is_empty()
  expect aligned(left, right, "P=1", Options { margin: 2 }).left.doubtful
    == [Doubt { node: "x", candidate: "8", votes: 2, reason: :other_candidate("7", 1) }]

  expect changes(aligned(left, right, "P=1 x=7")) == ["P>x:A to 1>7:B", "x>P:B to 7>1:A"]
}

test "a match never casts more than two votes, however many labels and directions agree" {
  (left, right) = ("H-a:p H-a:q H-a:p H-a", "10-1:q 10-1:p 10-2:s")
  found = aligned(left, right, "H=10")
  expect matches(found) == ["H=10 [] []", "a=1 [0] [0]"] and found.changed_labels.is_empty()
  expect aligned(left, right, "H=10", Options { min_votes: 3 }).left.doubtful
    == [Doubt { node: "a", candidate: "1", votes: 2, reason: :too_few_votes }]

  revised = aligned(left, "10-1:q 10-1:r 10-2:s", "H=10")
  expect matches(revised) == matches(found) and changes(revised) == ["H-a:p,q to 10-1:q,r"]
}

test "a pair with second votes goes before one with more neighbors but fewer votes" {
  sketch = "P-x Q-x R-x R-y:A S-y:B T-y:C U-x"
  found = aligned(sketch, sketch, "P=P Q=Q R=R S=S T=T U=U")
  expect found.matches[6..].map(each => each.left) == ["y", "x"]
}
