# Reviews

## 2027-01-09, at 6f29df5
I found no answer that breaks a rule, and no panic. I found three inputs that take minutes where a second would do.

**What I tried,** all from a program that imports the package:
- About 6,000 drawn pairs of graphs, of 0 to 260 nodes, against a plain model of my own. They mixed hubs, ties, loops, one-way and repeated edges, labels, kinds, a test, dead ends, repeated trusted pairs, and options up to the largest Int. The model checked each step, the evidence, that strong pairs go first, the doubts and every list of edges. All agreed.
- The README's examples, empty graphs, tuples and lists as ids, empty and non-ASCII labels, a bad trusted pair, and a release of the importing program. All were fine.
- Times of catalogs with common fasteners, up to 480,000 nodes, with various kinds, labels and options, and of the shapes below.

### Bugs
Each breaks the rule in NOTES.md that time stays roughly in proportion to the graphs and their labels, and none is one of the README's two exceptions. The answers were right. Edges are two-way, and the options are the defaults, with no kinds or test. The times are of the call alone, on a noisy machine.

**1. One hub, and large assemblies that only one edition has: 196 s.**
- Input: both graphs have parts 0 to 599,999, each joined to the one before it and to one hub. The hub and all the parts are trusted. The left graph also has 10,000 discontinued assemblies, each joined to the hub and to 200 random parts.
- Right: a second or two, since there's nothing to match. The README says "A few hubs don't make it slow, whatever order the input is in, and however the two graphs use them."
- Seen: 196 s. With **more** parts, 700,000, it took 1.3 s. On a like input, in which each part was joined to the two before it, 200,000 parts and 2,000 assemblies took 10 s, twice as many of both took 38 s, and each took under a second without the assemblies' edges to the hub.

**2. Parts that all use the same 40 or 50 common parts, and are known by their other neighbors: 206 s.**
- Input: two identical graphs. Parts 0 to 39,999 are each joined to the two before them, and to all of 50 hubs. The hubs and parts 0 and 1 are trusted.
- Right: about a second. The README's exception is for nodes "known only by their mix of dozens of hubs". Here every part has the same hubs, and is known by the two before it, which always give it a clear lead.
- Seen: 206 s, while 50,000 parts took 0.5 s. With 40 hubs, 25,000 parts took 78 s and 30,000 took 0.4 s. With 30 hubs, 14,000 took 18 s and 20,000 took 0.2 s.

**3. One edge with very many rare labels and one common one: 178 s, for 102 nodes.**
- Input, for `graphs_with_labels`, in this order: a shop is joined to a customer by the labels 0 to 99,999 on the left, and 50,000 to 149,999 on the right, as with order numbers of which half have rolled over. On both sides, the shop is joined to 100 other customers by the label -1, such as "active", and then to the first customer by -1 too. The shop and those 100 are trusted.
- Right: well under a second. The README says that labels don't make it slow, "whether a hub has a few common ones or very many rare ones", and NOTES.md adds "in any order of input".
- Seen: 178 s. It took 6 s with 20,000 labels, and 27 s with 40,000. With 100,000, it took 0.05 s if that edge lacked the label -1, and 0.3 s if the edges with -1 were added first.

### Known gaps, for the owner to decide
The README or NOTES.md names each of these. I tried them, and each could hurt a user.
- **A node with over 16 matched neighbors may wait, and that can let a wrong match in.** Only NOTES.md gives the wait, and not this effect. Use `min_votes: 1`. On both sides, h and g are joined to the same 17 trusted nodes, z to h and to two other trusted nodes, and x to h. One more trusted node is joined to x on the left, and to y on the right. Then x is matched with y, on one vote, while h with h waits with 18. With 14 in place of 17, h goes first, and x is rightly doubtful between x and y.
- **A strict test at a hub is slow with a margin of 2 even for nodes that have other support.** The README only warns of those with none. 100,000 neighbors of a trusted hub, each with a trusted neighbor of its own, and a test that's `==`, took 50 s with a margin of 2, and 0.06 s with 1. With no other support, they took 36 s with `min_votes: 1`, and 63 s or more with the default.
- **Nodes known only by their mix of 20 hubs** took 8 s for 20,000, 35 s for 40,000 and 100 s for 80,000.
- **A replaced part can be matched with no warning.** With `match_dead_ends`, a kit's dropped bolt was matched with its added spring. With labels and the default options, so were two different parts whose edges had the same label.
- **With a margin of 2, `match_dead_ends` does nothing without labels.** Two dead ends with no rival stayed doubtful. This is the open question in NOTES.md.

## 2027-01-09, a second review, at a6a2f89
I found no wrong answer and no panic in what I tried. I found three more inputs that take minutes where seconds would do. The code hasn't changed since the review above, so its bugs and gaps are still open, and I didn't try them again.

**What I tried,** from programs that import the package, and in the benchmark:
- Times of about 80 inputs, mostly of shapes that the first review doesn't list: dense, geometric, banded and complete graphs, graphs with a power law of degrees, catalogs whose assemblies use many parts, editions that differ by up to half, hubs with one-way edges, and edges with hundreds of common labels. Here I counted right and wrong matches, and had no model.
- The ticket's promise of the same answers without `match_dead_ends`. On 400 drawn pairs of graphs of up to 3,000 nodes, with hubs, kinds, labels and one-way edges, the answer was the same as at bae4ec4, in every list and in its order.
- The ticket's promise to win back the time that labels cost. On `dense 50000`, this was 4 to 7% faster than before labels (b7ceea7) in four runs of five, and 21% slower in the fifth, on a noisy machine.
- Records and optionals as ids, with `none` among them; optionals, Decimals, variants and `()` as labels; ids that are all multiples of 2^32 or 2^44; one graph given as both sides; and an answer given back as the trusted pairs. All were fine.

### Bugs
Each breaks the rule in NOTES.md that time stays roughly in proportion to the graphs and their labels. Edges are two-way, and the options are the defaults, with no test. The times are of a call to `graphs_with_labels` alone, with other runs going on beside it, and one input's time varied by up to half.

**1. An ordinary catalog, in which a tenth more assemblies are in just one edition: 165 s.**
- Input: there are 120,000 parts and 600,000 assemblies, with no labels. Each assembly is joined to 10 parts, drawn so that the k-th part is 1/k as likely as the first, as the benchmark's fasteners are. Every 50th node is trusted. The graphs are the same, except that the right one's edges are shuffled, and the left one has 60,000 more such assemblies, which were discontinued.
- Right: about as long as without the discontinued ones, which add a tenth to one graph's edges. The README's exception is for nodes "known only by their mix of dozens of hubs", but half of each assembly's parts aren't among the commonest 250.
- Seen: 165 s, against 18 s without them. Neither run had a wrong match. At a sixth of the size it took 5 s, at a third 16 to 28 s, and at two thirds 73 to 112 s. At that last size, trusting the 1,000 commonest parts too didn't help (99 s), and it took 80 s if each edition lacked a random tenth of the nodes instead.

**2. A dense group whose members are recognized one after another: 155 s, for 800 nodes.**
- Input: two identical graphs, like a table of fares along one line. Each two of the stations 0 to 799 are joined, by the label 7 if their numbers are next to each other, and otherwise by 0. These 319,600 edges are added in a shuffled order, the same on both sides. Station 0 is trusted.
- Right: a second or two, since each station gives the next a clear lead. NOTES.md says "in any order of input", and neither of the README's exceptions fits.
- Seen: 155 s, while the same edges in order, (0, 1), (0, 2), (1, 2), (0, 3) and so on, took 1.7 s. Both matched all 800 rightly. Shuffled, 400 stations took 10 s, and 600 took 68 s.
- It needs neither labels nor a shuffle. Join each two of the nodes 0 to 999, in that order, and trust 0 to 39. For each i from 40 on, add a node of a second kind, joined to i - 2, i - 1 and i. That took 126 s.

**3. Hundreds of common labels on a hub's edges, and one edge without any: 121 s.**
- Input: two identical graphs, like a timetable with the days on which each service runs. Two hubs each have 7,000 neighbors of their own, and each of those edges has all of the labels 0 to 364. Each hub's neighbors also form a row, each joined to the next by the label -1. One more node is joined to both hubs by all 365 labels. Each hub also has one neighbor whose edge has no label. The hubs and the first node of each row are trusted.
- Right: about 2 s. NOTES.md says "however common the labels". The README counts each label as a hub, but its exception is for nodes that are known only by their mix of those. Here all have the same labels, and the rows tell them apart.
- Seen: 121 s. It took 2.4 s without the two unlabeled edges, and 1.9 s without the node that's joined to both hubs. No match was wrong.
- A simpler input shows it too, though its nodes all tie. One trusted hub with 5,000 neighbors, each by all 365 labels, took 1.2 s. With one more neighbor, whose edge has no label, it took 83 s.

### Known gaps, for the owner to decide
- **A mix of hubs is slow well short of "dozens", if the edges are one-way.** Take 10 trusted hubs, and 200,000 nodes that each have, at random, an edge to each hub, an edge from it, or neither. That took 72 s, and 33 s for 100,000 nodes. With 8 hubs it took 9 s, and with 12 hubs and two-way edges, 2 s. The README says that each label counts as a hub, but not that each direction does.
- **Editions that differ more cost much more than the README's table suggests.** Its random graph of 50,000 nodes and 5 million edges, listed at 5 s, took 32 s with 30% of the edges lost in place of 5%. It took 19 s if each edition also lacked a tenth of the nodes, at 5%.
- **Nodes that only one edition has are often matched with each other, with no warning.** That last run had 889 wrong matches among 41,534, where the table's has none. The rules allow this, since two chance votes are enough. The README advises a higher margin where a wrong match would be costly, but the random graphs in its table lose only edges.
