// This file is only here for its proofs, and the package's users can't import it.

import ./align { Alignment, BadPair, Graph, LabeledAlignment, LabeledGraph, Options }

// A generic function's claims are proved for each test that it's given. A set of pairs can stand
// for any test of two Int ids, so this call has them proved for all of those.
pub fn with_any_test(
  left: Graph<Int>,
  right: Graph<Int>,
  trusted: [(Int, Int)],
  options: Options,
  passing: Set<(Int, Int)>,
  match_dead_ends: Bool,
) -> Alignment<Int, Int> fails BadPair {
  align.graphs(left, right, trusted, options, (a, b) => passing.has((a, b)), match_dead_ends)
}

// In the same way, a map can stand for any kinds.
pub fn with_any_kinds(
  left: Graph<Int>,
  right: Graph<Int>,
  trusted: [(Int, Int)],
  left_kinds: Map<Int, Int>,
  right_kinds: Map<Int, Int>,
  options: Options,
  passing: Set<(Int, Int)>,
  match_dead_ends: Bool,
) -> Alignment<Int, Int> fails BadPair {
  align.graphs_with_kinds(
    left,
    right,
    trusted,
    a => left_kinds.get(a) else 0,
    b => right_kinds.get(b) else 0,
    options,
    (a, b) => passing.has((a, b)),
    match_dead_ends,
  )
}

// Ints stand for any labels.
pub fn with_any_labels(
  left: LabeledGraph<Int, Int>,
  right: LabeledGraph<Int, Int>,
  trusted: [(Int, Int)],
  left_kinds: Map<Int, Int>,
  right_kinds: Map<Int, Int>,
  options: Options,
  passing: Set<(Int, Int)>,
  match_dead_ends: Bool,
) -> LabeledAlignment<Int, Int, Int> fails BadPair {
  align.graphs_with_labels(
    left,
    right,
    trusted,
    options,
    (a, b) => passing.has((a, b)),
    a => left_kinds.get(a) else 0,
    b => right_kinds.get(b) else 0,
    match_dead_ends,
  )
}
