# align
Extends a few known matches between two large, imperfectly similar graphs into a correspondence, such as between two editions of a road map or a parts catalog. It accepts a pair only when its neighbors give clear support.

Add it to a Stet program with `stet add PATH_TO_THIS_FOLDER local/align`.

```stet
import local/align { Graph, Options }

fn main() {
  var before = Graph<Text>.new(), after = Graph<Int>.new()
  for (a, b) in [("inn", "mill"), ("inn", "quay"), ("mill", "quay"), ("quay", "farm")] {
    before.add_edge(a, b)
  }

  for (a, b) in [(1, 2), (1, 3), (2, 3), (3, 4)] { after.add_edge(a, b) }

  trusted: List<(Text, Int)> = [("inn", 1), ("mill", 2)]
  found = align.graphs(before, after, trusted, Options { min_votes: 2, margin: 1 })
  for each in found.matches { Console.print("{each.left} is {each.right}") }
  for doubt in found.left.doubtful { Console.print("{doubt.node} may be {doubt.candidate}") }
}
```
```text
inn is 1
mill is 2
quay is 3
farm may be 4
```
demo/main.stet is a longer example, with a test of which nodes could match, evidence and changed roads.

## How it decides
An accepted pair casts one **vote** for each pair of its neighbors whose edges lead the same way. `add_edge` leads both ways and `add_one_way` one, and a graph may have both. Edges that share a [label](#labels) earn a second vote. A pair's **rivals** are the other pairs of unmatched nodes that share a node with it and pass your test. A pair is accepted when it has enough votes and leads every rival by the margin. Then it votes too, until no more can be accepted.

| `align.graphs` takes | |
|-|-|
| `left`, `right` | The graphs. Their ids can be of any two key types. |
| `trusted` | The known pairs. It fails with `BadPair` if one names an unknown node or contradicts an earlier one. |
| `options` | `min_votes` (2 by default) and `margin` (1). Both are at least 1, so a tie is never accepted. |
| `could_match` | Optional. Says whether a left id and a right id could match, as in `(a, b) => (mass[a] - new_mass[b]).abs() < 5`. To compare for equality, give [kinds](#kinds) instead. |
| `match_dead_ends` | Optional, and off by default. Lets one vote be enough for two [dead ends](#dead-ends). |

| It returns | |
|-|-|
| `matches` | The pairs in the order accepted, trusted ones first. Each one's `evidence` has the positions in this list of the pairs that voted for it. |
| `left.doubtful` | Unmatched nodes, each with its best candidate, the votes, and why that wasn't enough. |
| `left.unsupported` | Unmatched nodes with no candidate that has a vote. |
| `left.extra_edges` | Edges between matched nodes that the other graph lacks. |
| `left.unmatched_edges` | Edges with an unmatched end, which can't be compared. |
| `right.…` | The same four for the right graph. |

In a tree or a road map, few nodes ever get two votes. There, give labels, or use `min_votes: 1` with kinds or a strict `could_match`. A match is never taken back, so raise the margin where a wrong one would be costly.

## Kinds
If a node's partner must have the same category, description or name, give that as its **kind**. `align.graphs_with_kinds` takes a function for each side, after the trusted pairs, and is otherwise the same. Both return one type, which can be any that an id can be.

```stet
import local/align { Graph, Options }

fn main() {
  var before = Graph<Text>.new(), after = Graph<Int>.new()
  for part in ["a", "b"] { before.add_edge("H", part) }
  for part in [1, 2] { after.add_edge(10, part) }

  old_kinds = Map<Text, Text>.of_pairs([("H", "kit"), ("a", "bolt"), ("b", "nut")])
  new_kinds = Map<Int, Text>.of_pairs([(10, "kit"), (1, "nut"), (2, "bolt")])
  found = align.graphs_with_kinds(
    before,
    after,
    [("H", 10)],
    name => old_kinds[name],
    number => new_kinds[number],
    Options { min_votes: 1 },
  )

  for each in found.matches { Console.print("{each.left} is {each.right}") }
}
```
```text
H is 10
a is 2
b is 1
```
A pair whose kinds differ is treated just as one that fails your test. A trusted pair is kept even so, and votes like any other. A node's kind is never compared with its neighbor's.

**Prefer kinds to a test whenever the test would be `==`.** A test has to be asked about each candidate, so at a hub, the stricter it is, the longer you wait. With kinds, a node's candidates are only looked for among those of its kind. Keep `could_match` for what isn't an equality, such as being near. If you give both, a pair has to pass both, and the test is only asked about nodes of one kind.

## Labels
If your edges have names or quantities, build a `LabeledGraph` and call `align.graphs_with_labels`. Both graphs have one type of label, which can be any that an id can be. Here one road was renamed.

```stet
import local/align { LabeledGraph }

fn main() {
  var before = LabeledGraph<Text, Text>.new(), after = LabeledGraph<Int, Text>.new()
  before.add_edge("inn", "mill", "Mill Lane")
  before.add_edge("inn", "quay", "Quay Road")
  before.add_edge("mill", "quay")
  after.add_edge(1, 2, "Mill Lane")
  after.add_edge(1, 3, "Harbor Road")
  after.add_edge(2, 3)

  found = align.graphs_with_labels(before, after, [("inn", 1)])
  for each in found.matches[1..] {
    Console.print("{each.left} is {each.right}, by {each.evidence} and again by {each.second_votes}")
  }

  for change in found.changed_labels {
    road = "{change.left.from} to {change.left.to}"
    Console.print("{road}: {change.left_labels.join(", ")} is now {change.right_labels.join(", ")}")
  }
}
```
```text
mill is 2, by [0] and again by [0]
quay is 3, by [0, 1] and again by []
inn to quay: Quay Road is now Harbor Road
```
A match votes for the same pairs whatever the labels. It casts a **second vote** if the two edges share a label in the same direction, and never more than two. Second votes count wherever votes do.

**One neighbor can now supply both of the default two votes,** as the inn does for the mill. So one wrong match, or a common label that agrees by chance, can be enough for another. To insist on two neighbors, use `min_votes: 3`, and leave `match_dead_ends` off.

A label belongs to a direction, and `add_edge` puts it on both. An edge that's added again keeps every label that it was given, and one that's added without a label loses none.

After the trusted pairs, `graphs_with_labels` takes `options`, `could_match`, `left_kind`, `right_kind` and `match_dead_ends`, which are all optional. No label takes a pair past your kinds or your test. Its answer has all that `graphs` returns, and two things more:

| It also returns | |
|-|-|
| A match's `second_votes` | The items of its `evidence` that voted twice. |
| `changed_labels` | Edges between matched nodes that both graphs have, but with different labels. Gaining or losing one is a change. Each has the edge in both graphs, as `left` and `right`, and all its labels, as `left_labels` and `right_labels`. |

Each direction is compared by itself. Two that changed alike make one two-way entry, and so does a loop. The other lists of edges ignore labels.

## Dead ends
A **dead end** has exactly one neighbor in its own graph, not counting itself, as a cul-de-sac does, or a part that's used in just one assembly. Edges in either direction make a neighbor, and several to one node make just one. With `match_dead_ends: true`, one vote is enough for a pair of two dead ends, whatever `min_votes` is. All three functions take it. In the first example, this call would add `farm is 4`:

```stet
found = align.graphs(before, after, trusted, match_dead_ends: true)
```
**Use it when many of your doubts are dead ends with too few votes,** and `min_votes: 1` would let in too many wrong matches among the other nodes. On the benchmark's catalog of 600,000 parts with kinds, it raised the right matches from 487,752 to 542,746, with no wrong ones, in about the same time.

Leave it off if dead ends are often replaced and your kinds or your test can't tell. Such a match rests on one neighbor, so a part that was dropped from an assembly can be taken for one that was added to it.

Nothing else is eased:
- A pair in which only one node is a dead end needs the usual votes.
- Two dead ends still have to be of one kind, pass your test, and lead every rival by the margin, even a rival that has too few votes itself. Several at one node tie, unless kinds, your test, labels or directions tell them apart.
- Any pair needs as many votes as the margin. So with a margin of 2, dead ends need a shared label, and with a larger one they're never matched.

## Speed
Memory is roughly in proportion to the graphs and their labels, even with hubs. These are from bench/main.stet, on one core, and the memory includes the input.

| Each graph | Nodes | Trusted | Matched rightly | Wrongly | Time | Memory |
|-|-:|-:|-:|-:|-:|-:|
| Random, 6 million edges, 5% lost | 1,000,000 | 2% | 999,761 | 0 | 7 s | 600 MB |
| Random, 5 million edges, 5% lost | 50,000 | 2% | 50,000 | 0 | 4 s | 350 MB |
| A road grid, 1% lost, one vote needed | 1,000,000 | 2% | 725,590 | 26 | 2 s | 370 MB |
| A catalog with 8 parts used everywhere | 1,000,000 | 10 | 1,000,000 | 0 | 2 s | 420 MB |
| A catalog with common fasteners, 1% lost, and a test of 50 categories | 600,000 | 2% | 479,269 | 5 | 5 s | 300 MB |
| The same, with 200,000 descriptions as kinds | 600,000 | 2% | 487,752 | 0 | 3 s | 360 MB |
| The same, with no kinds or test | 600,000 | 2% | 445,553 | 11 | 6 s | 280 MB |
| The same, with 12 quantities as labels, 2% changed | 600,000 | 2% | 587,175 | 36 | 14 s | 590 MB |
| A road grid, 1% lost, with 5,000 names as labels, 2% changed | 1,000,000 | 2% | 996,459 | 0 | 6 s | 700 MB |

A few hubs don't make it slow, whatever order the input is in, and however the two graphs use them. Nor do kinds, whether they're few and large or many and small. 200,000 neighbors of three hubs, known only by their kinds, take up to a second or two. Millions of tiny kinds in a random order outgrow the processor's cache: 6 million such neighbors, in kinds of two, took 86 s, and 11 s in a tidy order.

Nor do labels, whether a hub has a few common ones or very many rare ones. 200,000 neighbors known only by their labels take about half a second at one hub, and a second or two at three, or up to 7 s if they're tied in many small groups. A hub whose 5,000 edges each have the same 365 labels takes 2 s, and an edge with 100,000 labels a tenth of a second. Labels that have all changed cost the most: a dense graph took seven times as long as without them.

Nor do dead ends. 200,000 at one hub, known only by their kinds or their labels, take under a second.

Nor do many hubs that the same nodes all use, or nodes that are all joined to each other and are recognized one after another. A chain of 40,000 parts that each use the same 50 hubs takes under a second, and so does a table of fares between 800 stations, in any order.

Nor do nodes that just one of the editions has. Take a catalog of 20,000 parts and 100,000 assemblies, each of which uses 10 parts, with the k-th part 1/k as likely as the first. It takes 1.3 s, and 1.6 s with a tenth more assemblies in one edition.

In four known cases, the time does grow faster than the graphs, and at worst with the square of a hub's size:
- **A strict test among very many nodes of one kind.** Without kinds, that's all of them. Each of a hub's neighbors that has no other support yet has to be tested against all of the other hub's neighbors of its kind. With a test that's just `==`, that took 0.6 s for 20,000 neighbors and 20 s for 100,000.
- **Nodes that each have their own mix of many hubs,** while those are all that they're known by. Each label at a hub counts as a hub here, and so does each direction of a one-way edge.
  - For 20,000 nodes that each use about 7 of 20 hubs at random, it took 6 s, and for twice as many, 28 s.
  - That chain of parts, if each lacks a random tenth of the 50 hubs, took 3 s for 20,000 and 26 s for 80,000.
  - That catalog at six times the size took 17 s, or 24 s with the extra assemblies.
  - 2,000 nodes that each have their own half of 365 labels at one hub, and an edge to a second hub in only one edition, took 14 s. Twice as many took 50 s.
- **Many nodes without a partner in both editions, at the same hubs.** They're all each other's candidates, and a doubt has to name the best. With a tenth more assemblies in each edition, that catalog took 3 s, and 64 s at six times the size.
- **Editions that differ, of a graph whose nodes have hundreds of neighbors.** A node then costs up to the square of its number of neighbors. The table's graph of 50,000 nodes took 9 s if each edition also lacked a tenth of the nodes, and 11 s with 30% of the edges lost. With half of all pairs joined, and 5% of the nodes and edges lost, 1,500 nodes took 0.7 s and 3,000 took 9 s.

The two graphs together must have fewer than 2^32 nodes, and fewer than 2^32 different labels.

## What's proved
These rules are proved of `align.graphs`, `align.graphs_with_kinds` and `align.graphs_with_labels`, with `match_dead_ends` on or off. Here votes include second votes, and two nodes of different kinds count as failing your test.
- No node is matched twice.
- Two nodes of different kinds are never matched, unless you trusted that pair.
- Every trusted pair is in the answer, unchanged, and before any other match.
- The call fails exactly when a trusted pair names an unknown node or contradicts another. The failure names the first pair at fault, and what's wrong with it.
- A match that you didn't trust passed your test, had enough votes, and led every rival on both sides by the margin, **at the moment it was accepted**. Enough is `min_votes`, or one for two dead ends with `match_dead_ends` on.
- That match's evidence lists each earlier match that voted for it, once and in order, and nothing else. `second_votes` has just those that voted twice. So its evidence has at least half as many neighbors as the votes that it needed.
- The search always stops, and when it does, no other pair could be accepted.
- Each unmatched node is listed once, as doubtful or unsupported, and no matched node is.
- An unsupported node has no candidate with a vote. A doubt names a candidate that no other beats, with its true votes, and a reason that does stop the pair.
- `extra_edges` has just the edges between matched nodes that the other graph lacks, direction by direction. `unmatched_edges` has just the edges with an unmatched end.
- `changed_labels` covers the edges between matched nodes that both graphs have. It lists each direction whose labels changed, once, and nothing else. An entry has the right ends in both graphs, and all the labels on each side, each once. It's two-way just when it's true of both directions.
- Adding a node, an edge or a label to a graph adds just that.

The proofs stop here:
- They show that a match followed these rules, and not that its two nodes are really the same thing.
- They don't say how long a call takes, or that it doesn't panic. Indexes, sums and the limits on nodes and labels are checked at run time.
- They cover Int ids, labels and kinds, with any test (proved.stet), and the calls in this folder's own programs, such as the demo. Your other types, such as Text, run the same code, but aren't proved here.

rules.stet defines the words of these rules, and proofs/ has the lemmas.

## What's only tested
- That no edge is listed twice in `extra_edges` or `unmatched_edges`, and the order of the lists.
- That strong pairs go before weak ones, except that a node with over 16 matched neighbors may be kept waiting.
- That your test is never asked about two nodes of different kinds.
- Accuracy, time, and that a call doesn't panic.

That the answers without `match_dead_ends` are just those from before it was added was only checked by hand.

Two plain models replay each step of an answer, with kinds, labels and the option for dead ends and without, and check the proved rules again as they go. tests/model.tests takes generated graphs of up to 36 nodes, and checks at each step that strong pairs go first. replay/ takes graphs with hubs, where the search uses its shortcuts, and test/order.sh checks that order there at a sample of the steps. test/large.sh runs that on 50,000 nodes, and checks accuracy and time on the benchmark's shapes. test/labels.sh does both with labels. catalogs/ draws parts catalogs that are listed in a tidy order, or whose editions use their hubs differently. Its tests replay small ones, and test/catalogs.sh times large ones. test/hubs.sh times a hub's neighbors that are known only by their kinds, and test/spokes.sh those known only by their labels. test/dead_ends.sh times a hub's dead ends, and checks accuracy and replays large graphs with the option on. stalls/ has catalogs with discontinued assemblies, parts that share many hubs, complete graphs, and edges with very many labels. Its tests replay small ones. test/stalls.sh and test/thinned.sh time large ones, slow/thinned.sh a larger catalog, and test/proportion.sh drawn ones in any order. Memory, and the slow cases under Speed, were only measured by hand.
