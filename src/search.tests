import ./brute_force { Problem }

fn paid(values: [Int], counts: [Int], dues: [Int], max_over: Int) -> List<Int> {
  found = fill(values, counts, dues.map(due => target(due, max_over)))
  expect found.is_best
  found.packing.amounts()
}

test "an exact fill is found where largest-first misses it" {
  expect paid([50, 20], [1, 3], [60, 50], 0) == [60, 50]
  expect paid([25, 10], [3, 3], [30, 75], 0) == [30, 75]
}

test "an envelope is rounded up if that's nearer, and within the limit" {
  expect paid([20], [9], [39, 34, 21], 5) == [40, 20, 20]
  expect paid([20], [9], [39, 34, 21], 6) == [40, 40, 20]
  expect paid([20], [9], [39, 34, 21], 0) == [20, 20, 20]
}

test "a short drawer leaves everyone equally short" {
  expect paid([10, 1], [9, 10], [70, 50, 3], 5) == [60, 40, 0]
}

test "someone who is due nothing gets nothing" {
  expect paid([1], [9], [0, -3, 2], 5) == [0, 0, 2]
  expect paid([1], [9], [], 5) == []
}

test "a small problem gets the lowest cost there is" (problem: Problem) {
  found = fill(problem.values(), problem.counts(), problem.targets())
  expect found.is_best and problem.cost_of(found.packing) == problem.lowest_cost()
}

type Steps = Int where 0 <= it <= 3000

test "a search that's cut short keeps the rules, and doesn't boast" (
  problem: Problem,
  steps: Steps,
) {
  found = fill(problem.values(), problem.counts(), problem.targets(), steps)
  found_cost = problem.cost_of(found.packing) else panic("the packing breaks a rule")
  expect not found.is_best or found_cost == problem.lowest_cost()
}

const dollars = [10_000, 5000, 2000, 1000, 500, 100, 25, 10, 5, 1]
const euros = [5000, 2000, 1000, 500, 200, 100, 50, 20, 10, 5, 2, 1]

test "thirty envelopes that are tipped into the drawer can be filled again exactly" {
  values: [Int] = if each(true, false) { dollars } else { euros }
  var rng = random.new(each(1..=20)), counts = List.filled(values.size, 0), dues = List<Int>()
  for _ in 0..30 {
    envelope = values.map(value => if value == 2000 { rng.below(7) } else { rng.below(5) / 3 })
    for kind, count in envelope { counts[kind] += count }
    dues.push(packing.worth(values, envelope))
  }

  expect paid(values, counts, dues, 0) == dues
}

test "a large staff with little change is still paid to within a dollar or so" {
  var rng = random.new(each(1..=3))
  dues = List.filled_by(30, _ => 3000 + rng.below(20_000))
  targets = dues.map(due => target(due, 500))
  found = fill(dollars, [2, 9, 200, 20, 20, 45, 9, 5, 0, 3], targets, default_steps / 10)
  for person, due in dues { expect (found.packing.paid(person) - due).abs() <= 150 }
}

test "large notes are spread around when the amounts allow it" {
  found = fill([50, 10], [2, 20], [target(108, 5), target(108, 5)])
  expect found.packing.envelopes == [[1, 6], [1, 6]]
}
