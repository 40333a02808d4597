import ./model { Broken }

test "with long lists and hubs, every step follows the rules" (seed: u64) {
  set_time_limit(120s)
  var rng = random.new(seed)
  case = random_case(edit rng, 200, hub_size: 180)
  model.replay(case, solve(edit rng, case))
}

test "with kinds too, every step follows the rules" (seed: u64) {
  set_time_limit(120s)
  var rng = random.new(seed)
  var case = random_case(edit rng, 200, hub_size: 180)
  count = [2, 3, 10, 200][rng.below(4)]
  give_kinds(edit rng, edit case, count)
  model.replay(case, solve(edit rng, case))
}

test "with labels too, every step follows the rules" (seed: u64) {
  set_time_limit(120s)
  var rng = random.new(seed)
  var case = random_case(edit rng, 200, hub_size: 180)
  case.options.min_votes += rng.below(3)
  if rng.chance(0.3) { give_kinds(edit rng, edit case, 2) }
  count = [1, 2, 4, 200][rng.below(4)]
  give_labels(edit rng, edit case, count)
  model.replay_labeled(case, solve_labeled(edit rng, case))
}

test "with dead ends too, every step follows the rules" (seed: u64) {
  set_time_limit(120s)
  var rng = random.new(seed)
  var case = random_case(edit rng, 200, hub_size: 180)
  case.options.min_votes += rng.below(3)
  give_dead_ends(edit rng, edit case, 70)
  count = [2, 4, 200][rng.below(3)]
  if rng.chance(0.5) { give_kinds(edit rng, edit case, count) }
  if rng.chance(0.5) {
    give_labels(edit rng, edit case, count)
    model.replay_labeled(case, solve_labeled(edit rng, case))
  } else {
    model.replay(case, solve(edit rng, case))
  }
}

test "the model refuses an answer that has the option for dead ends the other way" {
  var rng = random.new(1)
  var on = random_case(edit rng, 200, hub_size: 180)
  on.options = Options { min_votes: 2, margin: 1 }
  give_dead_ends(edit rng, edit on, 70)
  off = Case { ..on, match_dead_ends: false }
  expect model.replay(off, solve(edit rng, on)) fails Broken { rule: "it had enough votes", .. }
  expect model.replay(on, solve(edit rng, off)) fails Broken {
    rule: "its doubt gives a true reason",
    ..,
  }
}

test "the model refuses an answer that ignores the labels, or leaves out a change" {
  var rng = random.new(1)
  var case = random_case(edit rng, 200, hub_size: 180)
  case.options = Options { min_votes: 2, margin: 1 }
  unlabeled = solve(edit rng, case)
  give_labels(edit rng, edit case, 4)
  expect model.replay(case, unlabeled) fails Broken { .. }

  var found = solve_labeled(edit rng, case)
  _ = found.changed_labels.pop()
  expect model.replay_labeled(case, found) fails Broken {
    rule: "just the changed labels are listed",
    ..,
  }
}

test "the model refuses an answer that ignores the kinds" {
  var rng = random.new(1)
  var case = random_case(edit rng, 200, hub_size: 180)
  case.options = Options { min_votes: 2, margin: 1 }
  found = solve(edit rng, case)
  give_kinds(edit rng, edit case, 10)
  expect model.replay(case, found) fails Broken { .. }
}

test "the model refuses an answer that's been tampered with" {
  var rng = random.new(1)
  var case = random_case(edit rng, 200, hub_size: 180)
  case.options = Options { min_votes: 2, margin: 1 }
  found = solve(edit rng, case)
  model.replay(case, found)

  var short = copy found
  _ = short.matches[short.matches.size - 1].evidence.pop()
  expect model.replay(case, short) fails Broken { rule: "its evidence is its voters", .. }

  var unlisted = copy found
  _ = unlisted.left.extra_edges.pop()
  expect model.replay(case, unlisted) fails Broken { rule: "just the extra edges are listed", .. }

  case.options = Options { min_votes: 2, margin: 3 }
  expect model.replay(case, found) fails Broken { .. }
}

test "the model refuses an answer in which a weak pair went first" {
  // Node 3 has three trusted neighbors, and node 4 has two.
  var plain = Plain.new(6)
  for (from, to) in [(0, 3), (1, 3), (2, 3), (2, 4), (5, 4)] { plain.join(from, to, true) }
  trusted: List<(Int, Int)> = [(0, 0), (1, 1), (2, 2), (5, 5)]
  case = Case { left: plain, right: plain, modulus: 1, trusted, options: Options {} }
  model.check_order(case, trusted + [(3, 3), (4, 4)], steps: 10)
  expect model.check_order(case, trusted + [(4, 4), (3, 3)], steps: 10) fails Broken { node: 3, .. }
}
