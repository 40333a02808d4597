import align { Options }
import ./sketch { graph, matches, pairs }

const one_vote = Options { min_votes: 1 }

fn aligned(left: Str, right: Str, trusted: Str, options: Options = Options {}) -> Text {
  matches(align.graphs(graph(left), graph(right), pairs(trusted), options))
}

test "matches spread from the trusted pairs, and each lists the earlier ones that voted for it" {
  left = graph("a-c b-c b-d c-d c-e d-e a-e")
  right = graph("E-A E-D E-C D-C D-B C-B C-A")
  found = align.graphs(left, right, pairs("a=A b=B"))
  expect matches(found) == "a=A b=B c=C d=D e=E"
  expect found.matches.map(each => each.evidence.size) == [0, 0, 2, 2, 3]
  expect found.matches[2].evidence == [0, 1]
}

test "a pair needs enough votes" {
  expect aligned("a-b b-c", "A-B B-C", "a=A") == "a=A"
  expect aligned("a-b b-c", "A-B B-C", "a=A", one_vote) == "a=A b=B c=C"
}

test "a tie on either side stops a pair" {
  expect aligned("a-b a-c", "A-B", "a=A", one_vote) == "a=A"
  expect aligned("a-b", "A-B A-C", "a=A", one_vote) == "a=A"
}

test "a tie ends when a rival's node is matched elsewhere" {
  expect aligned("a-x a-y b-y", "A-X A-Y B-Y", "a=A b=B", one_vote) == "a=A b=B y=Y x=X"
}

test "a lead has to reach the margin" {
  left = "a-x b-x c-x"
  right = "A-X B-X C-X A-Y"
  expect aligned(left, right, "a=A b=B c=C", Options { margin: 2 }) == "a=A b=B c=C x=X"
  expect aligned(left, right, "a=A b=B c=C", Options { margin: 3 }) == "a=A b=B c=C"
}

test "no pair meets the largest thresholds" {
  most = Options { min_votes: Int.max_value(), margin: Int.max_value() }
  expect aligned("a-b", "A-B", "a=A", most) == "a=A"
}

test "a vote needs edges that lead the same way" {
  expect aligned("a>b c>a", "A>B C>A", "a=A", one_vote) == "a=A b=B c=C"
  expect aligned("a>b", "B>A", "a=A", one_vote) == "a=A"
  expect aligned("a>b", "A-B", "a=A", one_vote) == "a=A b=B"
}

test "repeated edges and loops cast no extra votes" {
  expect aligned("a-b b-a a>b b-b", "A-B A-B B>A B-B", "a=A") == "a=A"
}

test "the caller's test rules out pairs and rivals, but not trusted pairs" {
  left = graph("a-b a-c a-d")
  right = graph("Z-C Z-B Z-E")
  found = align.graphs(left, right, pairs("a=Z"), one_vote, (l, r) => l == r.lower_ascii())
  expect matches(found) == "a=Z b=B c=C"
}

test "two empty graphs have no matches" { expect aligned("", "", "") == "" }

test "twin hubs are matched once a last vote tells them apart" {
  var left = "s-x x-one", right = "s-x x-one", trusted = "s=s"
  for n in 0..40 {
    left.add(" t{n}-one t{n}-two")
    right.add(" t{n}-one t{n}-two")
    trusted.add(" t{n}=t{n}")
  }

  expect aligned(left, right, trusted, one_vote).ends_with("t39=t39 x=x one=one two=two")
}

// The pair of hubs has a vote from each trusted neighbor, and x=x has just one.
fn hub_and_weak_pair(matched: Int, unmatched: Int) -> Text {
  var sketch = "s-x", trusted = "s=s"
  for n in 0..matched {
    sketch.add(" t{n}-hub")
    trusted.add(" t{n}=t{n}")
  }

  for n in 0..unmatched { sketch.add(" u{n}-hub") }
  aligned(sketch, sketch, trusted, one_vote)
}

test "a node with up to 16 matched neighbors doesn't wait, however many others it has" {
  expect hub_and_weak_pair(each(2, 16), unmatched: each(0, 40)).ends_with("hub=hub x=x")
}

test "a node whose tie is ended by its 16th matched neighbor goes before a weaker pair" {
  var sketch = "s-x x-one x-y", trusted = "s=s"
  for n in 0..15 {
    sketch.add(" t{n}-one t{n}-two")
    trusted.add(" t{n}=t{n}")
  }

  for n in 0..each(0, 40) { sketch.add(" u{n}-one u{n}-two") }
  expect aligned(sketch, sketch, trusted, one_vote).ends_with("x=x one=one two=two y=y")
}
