// Lets a test write a small graph as text.

import align { Alignment, Graph }

// In "a-b b>c d", a and b are joined both ways, b leads to c, and d has no edges.
pub fn graph(sketch: Str) -> Graph<Text> {
  var built = Graph<Text>.new()
  for word in sketch.words() {
    if word.cut('-') is (from, some(to)) {
      built.add_edge(from, to)
    } else if word.cut('>') is (from, some(to)) {
      built.add_one_way(from, to)
    } else {
      built.add_node(word)
    }
  }

  built
}

// Reads pairs such as "a=A b=B".
pub fn pairs(sketch: Str) -> List<(Text, Text)> {
  var list = List<(Text, Text)>()
  for word in sketch.words() {
    (left, right) = word.cut('=')
    list.push((left, right else panic("a pair needs an =")))
  }

  list
}

// Writes the matches as pairs reads them.
pub fn matches(found: Alignment<Text, Text>) -> Text {
  found.matches.map(each => "{each.left}={each.right}").join(" ")
}
