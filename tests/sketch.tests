// Lets a test write a small graph as text.

import align { Alignment, Edge, Graph, LabeledAlignment, LabeledGraph }

// In "a-b b>c d", a and b are joined both ways, b leads to c, and d has no edges.
pub fn graph(sketch: Str) -> Graph<Text> {
  var built = Graph<Text>.new()
  for word in sketch.words() {
    if word.cut('-') is (from, some(to)) {
      built.add_edge(from, to)
    } else if word.cut('>') is (from, some(to)) {
      built.add_one_way(from, to)
    } else {
      built.add_node(word)
    }
  }

  built
}

// The same, but in "a-b:red b>c", the edge between a and b has a label.
pub fn labeled(sketch: Str) -> LabeledGraph<Text, Text> {
  var built = LabeledGraph<Text, Text>.new()
  for word in sketch.words() {
    (edge, label) = word.cut(':')
    if edge.cut('-') is (from, some(to)) {
      built.add_edge(from, to, label)
    } else {
      (from, to) = edge.cut('>')
      built.add_one_way(from, to else panic("an edge needs a - or a >"), label)
    }
  }

  built
}

// Writes an edge as graph reads it.
pub fn edge_text(edge: Edge<Text>) -> Text {
  edge.from + (if edge.is_two_way { "-" } else { ">" }) + edge.to
}

// Writes each change as its edge and labels in one graph and then the other: "a-b:p,q to 1-2:q".
pub fn changes(found: LabeledAlignment<Text, Text, Text>) -> List<Text> {
  found.changed_labels.map(change => {
    before = "{edge_text(change.left)}:{change.left_labels.sorted().join(",")}"
    "{before} to {edge_text(change.right)}:{change.right_labels.sorted().join(",")}"
  })
}

// Reads pairs such as "a=A b=B".
pub fn pairs(sketch: Str) -> List<(Text, Text)> {
  var list = List<(Text, Text)>()
  for word in sketch.words() {
    (left, right) = word.cut('=')
    list.push((left, right else panic("a pair needs an =")))
  }

  list
}

// Writes the matches as pairs reads them.
pub fn matches(found: Alignment<Text, Text>) -> Text {
  found.matches.map(each => "{each.left}={each.right}").join(" ")
}
