// Chooses what goes in each envelope. The same input always gives the same answer.
import ./cost { Target }
import ./exhaustive
import ./packing { Packing }

// Finding the best packing is NP-hard, so the work is limited. This takes about a second.
pub const default_steps = 100_000_000

// `is_best` is false if the search stopped before it could rule out a better packing.
pub data Found { packing: Packing, is_best: Bool }

// An envelope is empty if nothing is due, and otherwise at most `max_over` too full.
pub fn target(due: Int, max_over: Int) -> Target {
  require max_over >= 0
  claim result.most == 0 or (due > 0 and result.most <= due + max_over)

  if due <= 0 { return Target { due: 0, most: 0 } }

  // Paying more than twice what's due would be further off than paying nothing.
  Target { due, most: due + min(max_over, due) }
}

pub fn fill(values: [Int], counts: [Int], targets: [Target], steps: Int = default_steps) -> Found {
  dealt = packing.deal(values, counts, targets.map(each => each.due))
  var steps_left = steps
  outcome = exhaustive.search(values, counts, targets, cost.of(dealt, targets), edit steps_left)
  Found { packing: outcome.best else dealt, is_best: outcome.is_complete }
}
