# Reviews

## 2027-01-09, at 6f29df5
I found no answer that breaks a rule, and no panic. I found three inputs that take minutes where a second would do.

**What I tried,** all from a program that imports the package:
- About 6,000 drawn pairs of graphs, of 0 to 260 nodes, against a plain model of my own. They mixed hubs, ties, loops, one-way and repeated edges, labels, kinds, a test, dead ends, repeated trusted pairs, and options up to the largest Int. The model checked each step, the evidence, that strong pairs go first, the doubts and every list of edges. All agreed.
- The README's examples, empty graphs, tuples and lists as ids, empty and non-ASCII labels, a bad trusted pair, and a release of the importing program. All were fine.
- Times of catalogs with common fasteners, up to 480,000 nodes, with various kinds, labels and options, and of the shapes below.

### Bugs
Each breaks the rule in NOTES.md that time stays roughly in proportion to the graphs and their labels, and none is one of the README's two exceptions. The answers were right. Edges are two-way, and the options are the defaults, with no kinds or test. The times are of the call alone, on a noisy machine.

**1. One hub, and large assemblies that only one edition has: 196 s.**
- Input: both graphs have parts 0 to 599,999, each joined to the one before it and to one hub. The hub and all the parts are trusted. The left graph also has 10,000 discontinued assemblies, each joined to the hub and to 200 random parts.
- Right: a second or two, since there's nothing to match. The README says "A few hubs don't make it slow, whatever order the input is in, and however the two graphs use them."
- Seen: 196 s. With **more** parts, 700,000, it took 1.3 s. On a like input, in which each part was joined to the two before it, 200,000 parts and 2,000 assemblies took 10 s, twice as many of both took 38 s, and each took under a second without the assemblies' edges to the hub.

**2. Parts that all use the same 40 or 50 common parts, and are known by their other neighbors: 206 s.**
- Input: two identical graphs. Parts 0 to 39,999 are each joined to the two before them, and to all of 50 hubs. The hubs and parts 0 and 1 are trusted.
- Right: about a second. The README's exception is for nodes "known only by their mix of dozens of hubs". Here every part has the same hubs, and is known by the two before it, which always give it a clear lead.
- Seen: 206 s, while 50,000 parts took 0.5 s. With 40 hubs, 25,000 parts took 78 s and 30,000 took 0.4 s. With 30 hubs, 14,000 took 18 s and 20,000 took 0.2 s.

**3. One edge with very many rare labels and one common one: 178 s, for 102 nodes.**
- Input, for `graphs_with_labels`, in this order: a shop is joined to a customer by the labels 0 to 99,999 on the left, and 50,000 to 149,999 on the right, as with order numbers of which half have rolled over. On both sides, the shop is joined to 100 other customers by the label -1, such as "active", and then to the first customer by -1 too. The shop and those 100 are trusted.
- Right: well under a second. The README says that labels don't make it slow, "whether a hub has a few common ones or very many rare ones", and NOTES.md adds "in any order of input".
- Seen: 178 s. It took 6 s with 20,000 labels, and 27 s with 40,000. With 100,000, it took 0.05 s if that edge lacked the label -1, and 0.3 s if the edges with -1 were added first.

### Known gaps, for the owner to decide
The README or NOTES.md names each of these. I tried them, and each could hurt a user.
- **A node with over 16 matched neighbors may wait, and that can let a wrong match in.** Only NOTES.md gives the wait, and not this effect. Use `min_votes: 1`. On both sides, h and g are joined to the same 17 trusted nodes, z to h and to two other trusted nodes, and x to h. One more trusted node is joined to x on the left, and to y on the right. Then x is matched with y, on one vote, while h with h waits with 18. With 14 in place of 17, h goes first, and x is rightly doubtful between x and y.
- **A strict test at a hub is slow with a margin of 2 even for nodes that have other support.** The README only warns of those with none. 100,000 neighbors of a trusted hub, each with a trusted neighbor of its own, and a test that's `==`, took 50 s with a margin of 2, and 0.06 s with 1. With no other support, they took 36 s with `min_votes: 1`, and 63 s or more with the default.
- **Nodes known only by their mix of 20 hubs** took 8 s for 20,000, 35 s for 40,000 and 100 s for 80,000.
- **A replaced part can be matched with no warning.** With `match_dead_ends`, a kit's dropped bolt was matched with its added spring. With labels and the default options, so were two different parts whose edges had the same label.
- **With a margin of 2, `match_dead_ends` does nothing without labels.** Two dead ends with no rival stayed doubtful. This is the open question in NOTES.md.
