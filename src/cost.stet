// How good a packing is, and how good one could possibly be.
import ./packing { Packing, worth }

// The sum of the squares of the cents that each person is over or short. Squaring makes several
// small differences better than one large one.
pub type Cost = i128

// What an envelope should hold, and the most that it may.
pub data Target { due: Int, most: Int } where 0 <= due <= most

pub fn square(cents: Int) -> Cost { i128(cents) * cents }

pub fn of(packing: Packing, targets: [Target]) -> Cost {
  var sum: Cost = 0
  for person, target in targets { sum += square(target.due - packing.paid(person)) }
  sum
}

// The least that it can cost for some people to be `gap` cents short between them.
pub fn of_gap(gap: Int, people: Int) -> Cost {
  if gap <= 0 or people == 0 { return 0 }
  each_short = gap / people
  one_more = gap % people
  square(each_short + 1) * one_more + square(each_short) * (people - one_more)
}

// Returns a cost that no packing of these pieces can be below.
//
// Wherever the kinds are cut into large and small, the large ones can only pay multiples of their
// greatest common divisor, and the rest of each amount has to come from the small ones.
pub fn lower_bound(values: [Int], counts: [Int], targets: [Target]) -> Cost {
  var small_change = worth(values, counts), step = 0
  var bound = of_gap(targets.sum(target => target.due) - small_change, targets.size)
  for kind, count in counts {
    if count == 0 { continue }
    small_change -= values[kind] * count
    step = step.gcd(values[kind])
    bound = max(bound, rounding_bound(step, small_change, targets))
  }

  bound
}

// Supposes that there's no end of pieces worth `step`, and that the small change is all in cents.
// Then those who are nearest the next step are rounded up to it, and the others share the change.
fn rounding_bound(step: Int, small_change: Int, targets: [Target]) -> Cost {
  var remainders = targets.map(target => target.due % step)
  var gap = remainders.sum() - small_change
  if gap <= 0 { return 0 }

  remainders.sort()
  var bound = of_gap(gap, remainders.size), rounding: Cost = 0
  for others, remainder in reverse remainders {
    rounding += square(step - remainder)
    gap -= remainder
    bound = min(bound, rounding + of_gap(gap, others))
  }

  bound
}

test "the bound sees a short drawer, and a lack of small change" {
  targets = [Target { due: 130, most: 200 }, Target { due: 190, most: 200 }]
  expect lower_bound([1], [313], targets) == 4 * 4 + 3 * 3
  expect lower_bound([100, 1], [9, 25], targets) == 5 * 5 + 10 * 10
  expect lower_bound([100, 1], [9, 120], targets) == 0
}
