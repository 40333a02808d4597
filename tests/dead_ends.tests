import align { Alignment, Doubt, LabeledAlignment, LabeledMatch, Leftovers, Options }
import ./sketch { changes, edge_text, graph, labeled, matches, pairs }

fn aligned(
  left: Str,
  right: Str,
  trusted: Str,
  options: Options = Options {},
) -> Alignment<Text, Text> {
  align.graphs(graph(left), graph(right), pairs(trusted), options, match_dead_ends: true)
}

fn aligned_with_labels(
  left: Str,
  right: Str,
  trusted: Str,
  options: Options,
) -> LabeledAlignment<Text, Text, Text> {
  align.graphs_with_labels(
    labeled(left),
    labeled(right),
    pairs(trusted),
    options,
    match_dead_ends: true,
  )
}

fn one_vote_short(node: Str, candidate: Str) -> Doubt<Text, Text> {
  Doubt { node, candidate, votes: 1, reason: :too_few_votes }
}

test "one vote is enough for two dead ends, but only with the option on" {
  (left, right) = ("inn-mill inn-quay mill-quay quay-farm", "1-2 1-3 2-3 3-4")
  found = aligned(left, right, "inn=1 mill=2")
  expect matches(found) == "inn=1 mill=2 quay=3 farm=4" and found.matches[3].evidence == [2]
  nothing = Leftovers<Text, Text> {
    doubtful: [],
    unsupported: [],
    extra_edges: [],
    unmatched_edges: [],
  }

  expect found.left == nothing and found.right == nothing

  off = align.graphs(graph(left), graph(right), pairs("inn=1 mill=2"))
  expect matches(off) == "inn=1 mill=2 quay=3"
  expect off.left.doubtful == [one_vote_short("farm", "4")]
  expect off.right.doubtful == [one_vote_short("4", "farm")]
}

test "a node with one matched neighbor and one unmatched isn't a dead end" {
  found = aligned("P-a a-b", "1-2 2-3", "P=1")
  expect matches(found) == "P=1"
  expect found.left.doubtful == [one_vote_short("a", "2")] and found.left.unsupported == ["b"]
  expect found.right.doubtful == [one_vote_short("2", "a")] and found.right.unsupported == ["3"]
}

test "a pair with only one dead end needs the usual votes" {
  found = aligned("P-x", "1-7 7-8", "P=1")
  expect matches(found) == "P=1"
  expect found.left.doubtful == [one_vote_short("x", "7")] and found.left.unsupported.is_empty()
  expect found.right.doubtful == [one_vote_short("7", "x")] and found.right.unsupported == ["8"]

  swapped = aligned("1-7 7-8", "P-x", "1=P")
  expect matches(swapped) == "1=P" and swapped.left == found.right and swapped.right == found.left
}

test "a loop and a second edge add no neighbor, and a vote still needs edges that lead alike" {
  found = aligned("P>x x>P x-x", "1-7", "P=1")
  expect matches(found) == "P=1 x=7"
  expect found.left.extra_edges.map(edge_text) == ["x-x"] and found.right.extra_edges.is_empty()

  opposed = aligned("P>x", "7>1", "P=1")
  expect matches(opposed) == "P=1"
  expect opposed.left.unsupported == ["x"] and opposed.right.unsupported == ["7"]
}

test "a one-way edge in either direction makes a neighbor" {
  expect matches(aligned("P>x y>P", "1>7 8>1", "P=1")) == "P=1 x=7 y=8"
  expect matches(aligned(each("P-x x>y", "P-x y>x"), "1-7", "P=1")) == "P=1"
}

test "dead ends are matched however many votes are needed, and their labels are compared" {
  five = Options { min_votes: 5 }
  found = aligned_with_labels("P-x:Mill_Lane", "1-7:Mill_Lane", "P=1", five)
  expect found.matches[1..]
    == [LabeledMatch { left: "x", right: "7", evidence: [0], second_votes: [0] }]
  expect found.changed_labels.is_empty()

  renamed = aligned_with_labels("P-x:Mill_Lane", "1-7:Harbor_Road", "P=1", five)
  expect renamed.matches[1..]
    == [LabeledMatch { left: "x", right: "7", evidence: [0], second_votes: [] }]
  expect changes(renamed) == ["P-x:Mill_Lane to 1-7:Harbor_Road"]

  expect matches(aligned("P-x", "1-7", "P=1", Options { min_votes: Int.max_value() })) == "P=1 x=7"
}

table kind(part: Str) -> Text {
  "H" or "10" => "kit"
  "a" or "2"  => "bolt"
  "b" or "1"  => "nut"
  "c"         => "washer"
  else        => "spring"
}

fn aligned_kit(refused: Str) -> Alignment<Text, Text> {
  align.graphs_with_kinds(
    graph("H-a H-b H-c"),
    graph("10-1 10-2 10-3"),
    pairs("H=10"),
    part => kind(part),
    part => kind(part),
    could_match: (a, b) => "{a}={b}" != refused,
    match_dead_ends: true,
  )
}

test "dead ends have to be of one kind, and pass the caller's test" {
  found = aligned_kit(refused: "")
  expect matches(found) == "H=10 a=2 b=1"
  expect found.left.unsupported == ["c"] and found.right.unsupported == ["3"]

  strict = aligned_kit(refused: "a=2")
  expect matches(strict) == "H=10 b=1"
  expect strict.left.unsupported == ["a", "c"] and strict.right.unsupported == ["2", "3"]
}

test "dead ends that tie are doubtful for that reason" {
  found = aligned("P-x", "1-7 1-8", "P=1")
  expect matches(found) == "P=1"
  expect found.left.doubtful is [Doubt { reason: :other_candidate("7" | "8", 1), .. }]
  expect found.right.doubtful.map(doubt => doubt.reason)
    == [:other_suitor("8", 1), :other_suitor("7", 1)]
}

test "a candidate that isn't a dead end is a rival until it's matched elsewhere" {
  expect matches(aligned("P-x", "1-7 1-8 8-9", "P=1")) == "P=1"

  // The hub has so many matched neighbors that it's put off until after x has been polled.
  var sides = "P-x P-hub", trusted = "P=P"
  for n in 0..40 {
    sides.add(" t{n}-hub")
    trusted.add(" t{n}=t{n}")
  }

  expect matches(aligned(sides, sides, trusted)).ends_with("hub=hub x=x")
}

test "dead ends still have to lead by the margin" {
  wide = Options { min_votes: 5, margin: 2 }
  expect aligned("P-x", "1-7", "P=1", wide).left.doubtful == [one_vote_short("x", "7")]
  expect aligned_with_labels("P-x:A", "1-7:A", "P=1", wide).matches.size == 2
  expect aligned_with_labels("P-x:A", "1-7:A 1-8", "P=1", wide).left.doubtful
    == [Doubt { node: "x", candidate: "7", votes: 2, reason: :other_candidate("8", 1) }]
}

test "the option doesn't waive the margin, even for two dead ends that have no rival" {
  found = aligned("P-x", "1-7", "P=1", Options { margin: 2 })
  expect found.left.doubtful == [one_vote_short("x", "7")]
  expect found.right.doubtful == [one_vote_short("7", "x")]

  named = aligned_with_labels("P-x:Mill_Lane", "1-7:Mill_Lane", "P=1", Options { margin: 2 })
  expect named.matches[1..]
    == [LabeledMatch { left: "x", right: "7", evidence: [0], second_votes: [0] }]
}

test "a caller's pattern that lists the fields of Options still compiles" {
  Options { min_votes, margin } = Options {}
  expect min_votes == 2 and margin == 1
}
