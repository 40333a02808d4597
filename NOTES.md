# Notes

## Open questions about the spec
- **Is a pair still a rival once one of its nodes is matched?** Taken as no. A rival shares a node with the pair, its other node is unmatched too, and it passes the user's test. So a tie ends when one of the tied nodes is matched elsewhere.
- **Does an edge at an unmatched node count as "found on only one side"?** Nobody can tell, since the node may be new or just unrecognized. Such edges are returned, in a list apart from those that are surely missing.
- **Which nodes are "doubtful"?** Taken as the unmatched nodes that still have a candidate with at least one vote. The other unmatched nodes are returned in a list of their own.
- **What if a trusted pair fails the user's test?** It's kept, since trusted pairs are never changed.
- **Should a user also be able to give each node a kind, which its partner must share?** The spec has only a test of two nodes, so that's what was built. A strict test at a large hub has to be asked about every pair of its neighbors (README.md has the times), since any one might pass. With kinds, only the nodes of one kind would be compared.

## Rules that must always hold
1. No node is matched twice.
2. Every pair that I trust is in the answer, unchanged. If my pairs contradict each other or name a node that isn't there, I'm told which one.
3. A pair is accepted only if it passes my test, has enough votes, and leads every rival by my margin at that moment.
4. A match's evidence is just the neighboring pairs that were accepted before it.
5. The search doesn't stop while some pair could still be accepted.
6. Nothing goes missing: each node is matched or listed as unmatched, and each edge is on both sides or listed.

## Other rules
- A pair has to lead by the margin even when no rival has a vote, so it needs at least as many votes as the margin.
- A trusted pair that's given twice counts once.
- Edges between the same two nodes are merged, so two opposite one-way edges are reported as one two-way edge. So is a loop, however it was added.
- Strong pairs go first: a pair is accepted only when it has at least three quarters of the votes of any other that could be, except that a node with over 16 matched neighbors may be kept waiting. Beyond that, no order is promised.
- When candidates tie, a doubt may name any of them. The same input always gives the same answer.
