import ./brute_force { Problem, checked_cost }
import ./full_size { dollars, euros }

fn paid(values: [Int], counts: [Int], dues: [Int], max_over: Int) -> List<Int> {
  found = fill(values, counts, dues.map(due => target(due, max_over)))
  expect found.is_best
  found.packing.amounts()
}

test "an exact fill is found where largest-first misses it" {
  expect paid([50, 20], [1, 3], [60, 50], 0) == [60, 50]
  expect paid([25, 10], [3, 3], [30, 75], 0) == [30, 75]
}

test "an envelope is rounded up if that's nearer, and within the limit" {
  expect paid([20], [9], [39, 34, 21], 5) == [40, 20, 20]
  expect paid([20], [9], [39, 34, 21], 6) == [40, 40, 20]
  expect paid([20], [9], [39, 34, 21], 0) == [20, 20, 20]
}

test "a short drawer leaves everyone equally short" {
  expect paid([10, 1], [9, 10], [70, 50, 3], 5) == [60, 40, 0]
}

test "someone who is due nothing gets nothing" {
  expect paid([1], [9], [0, -3, 2], 5) == [0, 0, 2]
  expect paid([1], [9], [], 5) == []
}

test "a small problem gets the lowest cost there is" (problem: Problem) {
  found = fill(problem.values(), problem.counts(), problem.targets())
  expect found.is_best and problem.cost_of(found.packing) == problem.lowest_cost()
}

type Steps = Int where 0 <= it <= 3000

test "a search that's cut short keeps the rules, and doesn't boast" (
  problem: Problem,
  steps: Steps,
) {
  set_time_limit(120s)
  found = fill(problem.values(), problem.counts(), problem.targets(), steps)
  found_cost = problem.cost_of(found.packing) else panic("the packing breaks a rule")
  expect not found.is_best or found_cost == problem.lowest_cost()
}

type Staff = Int where 2 <= it <= 60

test "wherever a search stops, whoever is due more gets no less, and the fill is no further off" (
  seed: u32,
  staff: Staff,
  steps: Steps,
) {
  var rng = random.new(seed)
  max_over = [0, 500, 2500][rng.below(3)]
  targets = List.filled_by(staff, _ => target(rng.below(100) * 97 - 500, max_over))
  counts = dollars.map(_ => rng.below(staff))
  filled = fill(dollars, counts, targets, steps * 100).packing
  for one, more in targets {
    for other, less in targets {
      if more.due > less.due { expect filled.paid(one) >= filled.paid(other) }
    }
  }

  searched = find_packing(dollars, counts, targets, steps * 100).packing
  found_cost =
    checked_cost(dollars, counts, targets, filled) else panic("the packing breaks a rule")
  expect found_cost <= cost.of(searched, targets)
}

// How the search did on a problem whose lowest cost is known.
data Attempt { packing: Packing, is_closest: Bool, says_closest: Bool }

fn attempt(values: [Int], counts: [Int], targets: [Target], lowest: Int) -> Attempt {
  found = fill(values, counts, targets, default_steps / 50)
  found_cost =
    checked_cost(values, counts, targets, found.packing) else panic("the packing breaks a rule")
  expect found_cost >= lowest and (not found.is_best or found_cost == lowest)

  // `fill` has usually met the best packing before it tries to rule out a better one, and that
  // would hide a bound that rules out too much. So this asks the search to find it unaided.
  expect cost.lower_bound(values, counts, targets) <= lowest
  var steps = default_steps / 100
  outcome = exhaustive.search(values, counts, targets, lowest + 1, edit steps)
  if outcome.is_complete {
    expect outcome.best is some(best) and checked_cost(values, counts, targets, best) == lowest
  }

  Attempt { packing: found.packing, is_closest: found_cost == lowest, says_closest: found.is_best }
}

// Tries a full-size night with notes to spare, and then with none.
fn attempts(seed: Int) -> List<Attempt> {
  full_size.FullNight { drawer, targets } = full_size.draw_night(seed)
  lowest = drawer.lowest_cost(targets)
  first = attempt(drawer.values, drawer.counts, targets, lowest)
  if not first.is_closest or drawer.ample is none { return [first] }
  tight = drawer.tightened(first.packing.envelopes, seed)
  [first, attempt(drawer.values, tight, targets, lowest)]
}

test "a full-size night is only called the closest if no fill is closer" (seed: u32) {
  expect attempts(seed).size > 0
}

// A search that never said so would pass the test above.
test "most full-size nights get the closest fill, and many are told so" {
  set_time_limit(120s)
  tried = List.filled_by(100, seed => attempts(seed)).join([])
  expect tried.count(each => each.is_closest) * 100 >= tried.size * 95
  expect tried.count(each => each.says_closest) * 3 >= tried.size
}

test "thirty envelopes that are tipped into the drawer can be filled again exactly" {
  values: [Int] = if each(true, false) { dollars } else { euros }
  var rng = random.new(each(1..=20)), counts = List.filled(values.size, 0), dues = List<Int>()
  for _ in 0..30 {
    envelope = values.map(value => if value == 2000 { rng.below(7) } else { rng.below(5) / 3 })
    for kind, count in envelope { counts[kind] += count }
    dues.push(packing.worth(values, envelope))
  }

  expect paid(values, counts, dues, 0) == dues
}

test "a large staff with little change is still paid to within a dollar or so" {
  var rng = random.new(each(1..=3))
  dues = List.filled_by(30, _ => 3000 + rng.below(20_000))
  targets = dues.map(due => target(due, 500))
  found = fill(dollars, [2, 9, 200, 20, 20, 45, 9, 5, 0, 3], targets, default_steps / 10)
  for person, due in dues { expect (found.packing.paid(person) - due).abs() <= 150 }
}

test "large notes are spread around when the amounts allow it" {
  found = fill([50, 10], [2, 20], [target(108, 5), target(108, 5)])
  expect found.packing.envelopes == [[1, 6], [1, 6]]
}

test "a tie for a scarce note goes to the first in the order" {
  expect paid([100, 20], [1, 3], [74, 74, 18], 50) == [100, 60, 0]
}

test "people who are all due the same are paid in order" (problem: Problem, due: brute_force.Due) {
  amounts = paid(problem.values(), problem.counts(), [due; 3], problem.max_over)
  expect amounts.reversed().is_sorted()
}
