// Chooses what goes in each envelope. The same input always gives the same answer.
import random
import ./cost { Cost, Target }
import ./exhaustive
import ./handout { cents_in_each, dues_of, is_in_order }
import ./packing { Packing }

// Finding the best packing is NP-hard, so the work is limited. This takes about a second.
pub const default_steps = 100_000_000

// No one group of envelopes may use up the work that the others need.
const max_group_steps = 50_000

// `is_best` is false if the search stopped before it could rule out a better packing.
pub data Found { packing: Packing, is_best: Bool }

// An envelope is empty if nothing is due, and otherwise at most `max_over` too full.
pub fn target(due: Int, max_over: Int) -> Target {
  require max_over >= 0
  claim result.most == 0 or (due > 0 and result.most <= due + max_over)

  // No amount that `max_over` allows is ruled out, unless an empty envelope would be closer.
  claim result.due == max(due, 0)
  claim every paid: Int {
    if due > 0 and result.most < paid <= due + max_over { paid - due > due }
  }

  if due <= 0 { return Target { due: 0, most: 0 } }

  // Paying more than twice what's due would be further off than paying nothing.
  Target { due, most: due + min(max_over, due) }
}

// Chooses an envelope for each target, from a drawer that has `counts` of each of `values`. It's
// the closest fill that about `steps` of work can find, and whoever is due more gets no less.
pub fn fill(values: [Int], counts: [Int], targets: [Target], steps: Int = default_steps) -> Found {
  claim is_in_order(dues_of(targets), cents_in_each(values, result.packing.envelopes))

  var found = find_packing(values, counts, targets, steps)
  found.packing.envelopes = handout.hand_out(values, found.packing.envelopes, targets)
  found
}

// If this isn't the best packing, it may give a thinner envelope to someone who is due more.
fn find_packing(values: [Int], counts: [Int], targets: [Target], steps: Int) -> Found {
  dealt = packing.deal(values, counts, targets.map(each => each.due))
  ideal = cost.lower_bound(values, counts, targets)
  if cost.of(dealt, targets) == ideal { return Found { packing: dealt, is_best: true } }

  // If the bound can be met, as it is by an exact fill, asking for just that finds it quickly.
  var steps_left = steps / 16
  outcome = exhaustive.search(values, counts, targets, ideal + 1, edit steps_left)
  var found = if outcome.best is some(best) {
    Found { packing: best, is_best: true }
  } else {
    improve(dealt, targets, steps)
  }

  // The exhaustive search gives the first people the large notes and the last ones the change. If
  // dealing can make the same amounts, it spreads them more evenly.
  amounts = found.packing.amounts()
  even = packing.deal(values, counts, amounts)
  if even.amounts() == amounts { found.packing = even }
  found
}

// Refilling a few envelopes at a time gets near the best packing quickly. That gives the search
// over all of them a tight limit, so it can often finish. The early rounds are short, so that an
// easy night doesn't wait.
fn improve(take start: Packing, targets: [Target], steps: Int) -> Found {
  var best = start, rng = random.new(1)
  everyone = List.filled_by(targets.size, person => person)
  for round_steps in [steps / 128, steps / 16, steps / 2] {
    var steps_left = round_steps
    while steps_left > 0 {
      allowed = min(steps_left, max_group_steps)
      var unused = allowed
      _ = refill(edit best, pick_group(targets.size, edit rng), targets, edit unused)
      steps_left -= allowed - unused
    }

    steps_left = round_steps / 2
    if refill(edit best, everyone, targets, edit steps_left) {
      return Found { packing: best, is_best: true }
    }
  }

  Found { packing: best, is_best: false }
}

// Picks two, three or four different people, if there are that many.
fn pick_group(people: Int, edit rng: random.Rng) -> List<Int> {
  size = min(2 + rng.below(3), people)
  var group = List<Int>()
  while group.size < size { _ = group.push_unique(rng.below(people)) }
  group
}

// Fills the group's envelopes again, from their contents and the drawer, if there's a better way.
// Returns true if they're now known to be as good as they can be.
fn refill(edit best: Packing, group: [Int], targets: [Target], edit steps: Int) -> Bool {
  var counts = copy best.left, limit: Cost = 0
  for person in group {
    limit += cost.square(targets[person].due - best.paid(person))
    for kind, count in best.envelopes[person] { counts[kind] += count }
  }

  group_targets = group.map(person => targets[person])
  outcome = exhaustive.search(best.values, counts, group_targets, limit, edit steps)
  if outcome.best is some(better) {
    for at, person in group { best.envelopes[person] = better.envelopes[at] }
    best.left = better.left
  }

  outcome.is_complete
}
