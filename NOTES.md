# Notes

## Open questions about the spec
None.

## Rules that must always hold
1. No node is matched twice.
2. Every pair that I trust is in the answer, unchanged. If my pairs contradict each other or name a node that isn't there, I'm told which one.
3. A pair is accepted only if it's of one kind, passes my test, has enough votes, and leads every rival by my margin at that moment.
4. A match's evidence is just the neighboring pairs that were accepted before it.
5. The search doesn't stop while some pair could still be accepted.
6. Nothing goes missing: each node is matched or listed as unmatched, and each edge is on both sides or listed.
7. Two nodes of different kinds are never matched, unless I trusted that pair.

## Other rules
- A pair whose kinds differ is treated just as one that fails my test. It's never accepted, it's nobody's rival, and no doubt names it.
- My test is never asked about two nodes of different kinds.
- Kinds are compared only between a node and its candidate, never between a node and its neighbor.
- A trusted pair is kept even if it fails my test or its kinds differ, and it votes like any other.
- A rival shares a node with the pair, its other node is unmatched too, and it's of one kind and passes my test. So a tie ends when one of the tied nodes is matched elsewhere.
- The doubtful nodes are the unmatched ones that still have a candidate with at least one vote. The other unmatched nodes are in a list of their own.
- An edge at an unmatched node is listed apart from those that are surely on one side only, since the node may be new or just unrecognized. Both lists depend only on the graphs and the matches.
- With kinds, time and memory stay roughly in proportion to the graphs, at a hub too, whatever the sizes of the kinds and the order of the input. README.md has the two exceptions.
- A pair has to lead by the margin even when no rival has a vote, so it needs at least as many votes as the margin.
- A trusted pair that's given twice counts once.
- Edges between the same two nodes are merged, so two opposite one-way edges are reported as one two-way edge. So is a loop, however it was added.
- Strong pairs go first: a pair is accepted only when it has at least three quarters of the votes of any other that could be, except that a node with over 16 matched neighbors may be kept waiting. Beyond that, no order is promised.
- When candidates tie, a doubt may name any of them. The same input always gives the same answer.
