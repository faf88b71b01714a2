import ./brute_force { Problem }

fn paid(values: [Int], counts: [Int], dues: [Int], max_over: Int) -> List<Int> {
  found = fill(values, counts, dues.map(due => target(due, max_over)))
  expect found.is_best
  List.filled_by(dues.size, person => found.packing.paid(person))
}

test "an exact fill is found where largest-first misses it" {
  expect paid([50, 20], [1, 3], [60, 50], 0) == [60, 50]
  expect paid([25, 10], [3, 3], [30, 75], 0) == [30, 75]
}

test "an envelope is rounded up if that's nearer, and within the limit" {
  expect paid([20], [9], [39, 34, 21], 5) == [40, 20, 20]
  expect paid([20], [9], [39, 34, 21], 6) == [40, 40, 20]
  expect paid([20], [9], [39, 34, 21], 0) == [20, 20, 20]
}

test "a short drawer leaves everyone equally short" {
  expect paid([10, 1], [9, 10], [70, 50, 3], 5) == [60, 40, 0]
}

test "someone who is due nothing gets nothing" {
  expect paid([1], [9], [0, -3, 2], 5) == [0, 0, 2]
  expect paid([1], [9], [], 5) == []
}

test "a small problem gets the lowest cost there is" (problem: Problem) {
  found = fill(problem.values(), problem.counts(), problem.targets())
  expect found.is_best and problem.cost_of(found.packing) == problem.lowest_cost()
}

type Steps = Int where 0 <= it <= 3000

test "a search that's cut short keeps the rules, and doesn't boast" (
  problem: Problem,
  steps: Steps,
) {
  found = fill(problem.values(), problem.counts(), problem.targets(), steps)
  found_cost = problem.cost_of(found.packing) else panic("the packing breaks a rule")
  expect not found.is_best or found_cost == problem.lowest_cost()
}
