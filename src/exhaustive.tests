import ./brute_force { Problem }

test "the search finds the lowest cost that trying everything does" (problem: Problem) {
  lowest = problem.lowest_cost()
  expect cost.lower_bound(problem.values(), problem.counts(), problem.targets()) <= lowest

  var steps = 1_000_000
  outcome = search(problem.values(), problem.counts(), problem.targets(), 1 << 60, edit steps)
  best = outcome.best else panic("empty envelopes are always allowed")
  expect outcome.is_complete and problem.cost_of(best) == lowest
}

test "it says so when it runs out of steps" {
  var steps = 20
  targets = [Target { due: 60, most: 60 }, Target { due: 50, most: 50 }]
  expect not search([50, 20], [1, 3], targets, 1 << 60, edit steps).is_complete
}
