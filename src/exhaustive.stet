// Finds the best packing by branch and bound: one person at a time, and for each of them one kind
// at a time.
import ./cost { Cost, Target, square }
import ./packing { Packing, worth }

// The search recurses once for each kind in each envelope. It doesn't try a problem that would go
// deeper than this, which it couldn't finish anyway.
const max_depth = 2000

// If it's complete, no packing costs less than `best`, or less than the limit if there's no best.
pub data Outcome { best: Packing?, is_complete: Bool }

// One piece of a larger kind is worth exactly `pieces` of a smaller one.
type Exchange { larger: Int, pieces: Int }

type Search {
  targets: List<Target>,
  exchanges: List<List<Exchange>>,  // For each kind, starting with the fewest pieces.
  trial: Packing,
  best: Packing? = none,
  limit: Cost,  // Only a packing that costs less than this is of interest.
  steps_left: Int,

  // The lowest cost at which a person's turn has begun with a given drawer.
  seen: Map<(Int, List<Int>), Cost> = Map(),
}

// What stays the same while one person's envelope is chosen.
type Turn {
  person: Int,
  cost_before: Cost,
  bound_after: Cost,  // The later envelopes cost at least this.
  gap: Int,           // What this person and the later ones are due, less the cash that's left.
}

// Looks for the best packing that costs less than `limit`. Its work is taken from `steps`, and it
// gives up when they run out.
pub fn search(
  values: [Int],
  counts: [Int],
  targets: [Target],
  limit: Cost,
  edit steps: Int,
) -> Outcome {
  steps -= 1 + values.size * (values.size + targets.size)
  if steps <= 0 or values.size * targets.size > max_depth {
    return Outcome { best: none, is_complete: false }
  }

  envelopes = List.filled(targets.size, List.filled(values.size, 0))
  var state = Search {
    targets,
    exchanges: List.filled_by(values.size, kind => exchanges_for(kind, values)),
    trial: Packing { values, envelopes, left: counts },
    limit,
    steps_left: steps,
  }

  state.begin_turn(0, 0)
  steps = state.steps_left
  Outcome { best: state.best, is_complete: steps > 0 }
}

fn exchanges_for(kind: Int, values: [Int]) -> List<Exchange> {
  var exchanges = List<Exchange>()
  for larger in reverse 0..kind {
    if values[larger] % values[kind] == 0 {
      exchanges.push(Exchange { larger, pieces: values[larger] / values[kind] })
    }
  }

  exchanges
}

fn Search.begin_turn(edit self, person: Int, cost_before: Cost) {
  if person == @targets.size {
    @best = @trial
    @limit = cost_before
    return
  }

  @steps_left -= @trial.values.size * (@targets.size - person)
  if cost_before + cost.lower_bound(@trial.values, @trial.left, @targets[person..]) >= @limit {
    return
  }

  key = (person, copy @trial.left)
  if @seen.get(key) is some(earlier) and earlier <= cost_before { return }
  @seen[key] = cost_before

  turn = Turn {
    person,
    cost_before,
    bound_after: cost.lower_bound(@trial.values, @trial.left, @targets[person + 1..]),
    gap: @targets[person..].sum(target => target.due) - worth(@trial.values, @trial.left),
  }

  var usable = copy @trial.left
  _ = @find_usable(0, edit usable)
  @choose(turn, 0, 0, edit usable)
}

// Tries each count of this kind, for an envelope that has `paid` in the larger kinds.
fn Search.choose(edit self, turn: Turn, kind: Int, paid: Int, edit usable: List<Int>) {
  target = @targets[turn.person]
  if kind == @trial.values.size {
    return @begin_turn(turn.person + 1, turn.cost_before + square(target.due - paid))
  }

  value = @trial.values[kind]
  available = @trial.left[kind]
  for count in reverse 0..min(usable[kind], (target.most - paid) / value) + 1 {
    @steps_left -= @trial.values.size - kind
    if @steps_left <= 0 { break }
    @trial.left[kind] = available - count
    @trial.envelopes[turn.person][kind] = count

    low = paid + count * value
    high = low + @find_usable(kind + 1, edit usable)
    if @may_improve(turn, low, high) {
      @choose(turn, kind + 1, low, edit usable)
    } else if high < target.due - @fair_shortfall(turn) {
      break  // It's too little already, and a lower count would be less.
    }
  }

  @trial.left[kind] = available
}

// Sets how many pieces this envelope could use of each kind from `first` on, and returns their
// worth.
//
// It never needs small pieces that make up a larger one which it leaves in the drawer. It could
// take that one instead, and whoever would have had it later can have the small pieces.
fn Search.find_usable(self, first: Int, edit usable: List<Int>) -> Int {
  var cents = 0
  for kind in first..usable.size {
    var count = @trial.left[kind]
    for exchange in @exchanges[kind] {
      may_be_taken = if exchange.larger < first { 0 } else { usable[exchange.larger] }
      if @trial.left[exchange.larger] > may_be_taken {
        count = min(count, exchange.pieces - 1)
        break
      }
    }

    usable[kind] = count
    cents += count * @trial.values[kind]
  }

  cents
}

// This person's part of the gap, if it were spread evenly.
fn Search.fair_shortfall(self, turn: Turn) -> Int {
  max(turn.gap, 0) / (@targets.size - turn.person)
}

// Returns false if no amount from `low` to `high` in this envelope can lead to a better packing.
fn Search.may_improve(self, turn: Turn, low: Int, high: Int) -> Bool {
  due = @targets[turn.person].due
  allowed = @limit - turn.cost_before
  if square(due - due.clamp(low, high)) + turn.bound_after >= allowed { return false }

  // Whatever part of the gap this person doesn't bear falls on the later ones.
  short = @fair_shortfall(turn).clamp(due - high, due - low)
  square(short) + cost.of_gap(turn.gap - short, @targets.size - turn.person - 1) < allowed
}
