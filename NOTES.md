# Notes

## Open questions about the spec
None.

## Rules that must always hold
1. No node is matched twice.
2. Every pair that I trust is in the answer, unchanged. If my pairs contradict each other or name a node that isn't there, I'm told which one.
3. A pair is accepted only if it's of one kind, passes my test, has enough votes, and leads every rival by my margin at that moment. Second votes count.
4. A match's evidence is just the neighboring pairs that were accepted before it, each once. The match says just which of them cast a second vote.
5. The search doesn't stop while some pair could still be accepted.
6. Nothing goes missing: each node is matched or listed as unmatched, and each edge is on both sides or listed.
7. Two nodes of different kinds are never matched, unless I trusted that pair.
8. Every change of labels on an edge that both graphs have between matched nodes is listed, and nothing else is listed as one.
9. Unless I trusted it, no pair is accepted with fewer votes than I asked for, except two dead ends with the option on.
10. A program that doesn't turn that option on compiles as it is, and gets the same answers. So the option is a last parameter: a new field of `Options` would break a pattern that lists its fields.

## Other rules
- A dead end has exactly one neighbor in its own graph, not counting itself. Edges in either direction make a neighbor, and several edges to one node make just one. Matches, kinds, labels and my test have no part in that.
- With the option on, one vote is enough for two dead ends. A pair with only one dead end needs the usual number. A doubt says that there are too few votes just when its own pair has too few.
- The option doesn't waive the margin. So with a margin of 2, two dead ends with one vote stay doubtful even if they have no rival.
- A pair that has too few votes is still a rival. So a dead end waits while a candidate that isn't one ties with its own.
- A label belongs to a direction, and a two-way edge has it in both. An edge keeps every label that it was ever given, and their order and repeats don't matter.
- A pair that votes casts a second vote if the two edges share a label in the same direction, and never more than two. Two edges without labels share none.
- Second votes count wherever votes do, but no label lets a pair past my kinds or my test.
- Each direction's labels are compared by themselves, and gaining or losing one is a change. Two directions with the same labels before, and the same after, make one two-way entry. So does a loop. No direction is listed twice.
- The labels in a change are in no promised order.
- The list of changed labels depends only on the graphs and the matches, trusted ones too. The other lists of edges ignore labels.
- A pair whose kinds differ is treated just as one that fails my test. It's never accepted, it's nobody's rival, and no doubt names it.
- My test is never asked about two nodes of different kinds.
- Kinds are compared only between a node and its candidate, never between a node and its neighbor.
- A trusted pair is kept even if it fails my test or its kinds differ, and it votes like any other.
- A rival shares a node with the pair, its other node is unmatched too, and it's of one kind and passes my test. So a tie ends when one of the tied nodes is matched elsewhere.
- The doubtful nodes are the unmatched ones that still have a candidate with at least one vote. The other unmatched nodes are in a list of their own.
- An edge at an unmatched node is listed apart from those that are surely on one side only, since the node may be new or just unrecognized. Both lists depend only on the graphs and the matches.
- Time and memory stay roughly in proportion to the graphs and their labels, at a hub too, whatever the sizes of the kinds, however common the labels, in any order of input, and with nodes that only one edition has. README.md names the only exceptions.
- A program that gives no labels needs no edit for them: `Graph`, `graphs`, `graphs_with_kinds` and their answers have no type parameter or field for labels.
- A pair has to lead by the margin even when no rival has a vote, so it needs at least as many votes as the margin.
- A trusted pair that's given twice counts once.
- Edges between the same two nodes are merged, so two opposite one-way edges are reported as one two-way edge. So is a loop, however it was added.
- Strong pairs go first: a pair is accepted only when it has at least three quarters of the votes of any other that could be, except that a node with over 16 matched neighbors may be kept waiting. Beyond that, no order is promised.
- When candidates tie, a doubt may name any of them. The same input always gives the same answer.
