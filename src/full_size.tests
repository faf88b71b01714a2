// Problems with as many people and kinds as a real night, and a model that solves them exactly.
//
// Trying every fill of a whole drawer would take too long. So in these drawers one value is
// *ample*: there are enough of it and its multiples to pay everyone any multiple of it. The model
// then tries every way to give out the other pieces. It uses none of the search's bounds.
import random
import ./brute_force { Problem }
import ./cost { Target }

pub const dollars = [10_000, 5000, 2000, 1000, 500, 100, 25, 10, 5, 1]
pub const euros = [5000, 2000, 1000, 500, 200, 100, 50, 20, 10, 5, 2, 1]

// The model's work for each person. It limits how many scarce pieces a drawer has.
const max_choices = 60_000

// More than any fill here costs.
const impossible = 1 << 60

// If no value is ample, every piece is scarce.
pub data Drawer { values: List<Int>, counts: List<Int>, ample: Int? }

// The drawer is for at most `people`, of whom none may be paid more than `most`.
pub fn draw_drawer(edit rng: random.Rng, people: Int, most: Int) -> Drawer {
  values: [Int] = if rng.below(2) == 0 { dollars } else { euros }
  step = values[rng.below(values.size)]
  var drawer = Drawer {
    values,
    counts: List.filled(values.size, 0),
    ample: if step > 1 { step } else { none },
  }

  // Paying from the largest down, less than one piece of the kind before is left for each kind.
  var rest = most, scarce = List<Int>()
  for kind, value in values {
    if drawer.is_ample(value) {
      drawer.counts[kind] = people * (rest / value)
      rest = min(rest, value - 1)
    } else {
      scarce.push(kind)
    }
  }

  for _ in 0..rng.below(4 * people) {
    kind = scarce[rng.below(scarce.size)]
    drawer.counts[kind] += 1
    if drawer.choice_count() > max_choices { drawer.counts[kind] -= 1 }
  }

  drawer
}

fn Drawer.is_ample(self, value: Int) -> Bool { @ample is some(step) and value % step == 0 }

fn Drawer.choice_count(self) -> Int {
  var choices = 1
  for kind, count in @counts {
    if not @is_ample(@values[kind]) { choices *= (count + 1) * (count + 2) / 2 }
  }

  choices
}

// A *handful* is some of the scarce pieces. It's numbered with one digit for each kind's count, so
// taking one handful out of another subtracts their numbers.
pub fn Drawer.lowest_cost(self, targets: [Target]) -> Int {
  // What each handful is worth, and each way to take a part out of a handful.
  var worths: List<Int> = [0], choices: List<(Int, Int)> = [(0, 0)]
  for kind, value in @values {
    if @is_ample(value) { continue }
    base = @counts[kind] + 1
    worths = worths.flat_map(worth => List.filled_by(base, count => worth + count * value))
    var longer = List<(Int, Int)>()
    for (handful, taken) in choices {
      for count in 0..base {
        for more in 0..=count { longer.push((handful * base + count, taken * base + more)) }
      }
    }

    choices = longer
  }

  // For each handful, the lowest cost of paying the people so far from it.
  var lowest = List.filled(worths.size, 0)
  for target in targets {
    own = worths.map(worth => @topped_up_cost(worth, target))
    var next = List.filled(worths.size, impossible)
    for (handful, taken) in choices {
      next[handful] = min(next[handful], own[taken] + lowest[handful - taken])
    }

    lowest = next
  }

  lowest[lowest.size - 1]
}

// The lowest cost of an envelope that has `worth` in scarce pieces, and any number of ample ones.
fn Drawer.topped_up_cost(self, worth: Int, target: Target) -> Int {
  step = @ample else 0
  below = if step > 0 { worth + max(target.due - worth, 0) / step * step } else { worth }
  allowed = [below, below + step].filter(paid => paid <= target.most)
  allowed.map(paid => (target.due - paid).pow(2)).min() else impossible
}

// Returns counts for a drawer with no ample pieces to spare, which can still pay these envelopes'
// amounts. It can't pay any that this drawer couldn't, so if they're the best here, they're the
// best there too.
pub fn Drawer.tightened(self, envelopes: [List<Int>], seed: Int) -> List<Int> {
  var rng = random.new(seed)
  var counts =
    List.filled_by(@values.size, kind => if @is_ample(@values[kind]) { 0 } else { @counts[kind] })
  for envelope in envelopes {
    var rest = 0
    for kind, value in @values {
      if not @is_ample(value) { continue }

      // Sometimes a piece is changed for smaller ones.
      rest += envelope[kind] * value
      count = max(rest / value - (if value == @ample { 0 } else { rng.below(2) }), 0)
      counts[kind] += count
      rest -= count * value
    }
  }

  counts
}

pub data FullNight { drawer: Drawer, targets: List<Target> }

// Ten to sixteen people, who are mostly due up to 300.00.
pub fn draw_night(seed: Int) -> FullNight {
  var rng = random.new(seed)
  max_over = [0, 3, 50, 500, 500, 2500][rng.below(6)]
  targets = List.filled_by(10 + rng.below(7), _ => {
    due = match rng.below(10) {
      0 => 0
      1 => rng.below(200)
      2 => 12_345
      else => rng.below(30_000)
    }

    Target { due, most: if due == 0 { 0 } else { due + max_over } }
  })

  FullNight { drawer: draw_drawer(edit rng, targets.size, 30_000 + max_over), targets }
}

test "the model agrees with giving out the pieces one at a time" (problem: Problem) {
  scarce = Drawer { values: problem.values(), counts: problem.counts(), ample: none }
  expect scarce.lowest_cost(problem.targets()) == problem.lowest_cost()
}

type Due = Int where 0 <= it <= 40

test "the model's ample pieces are as good as plenty of them" (
  dues: [Due; 2],
  over: brute_force.Over,
) {
  targets = dues.map(due => Target { due, most: due + over })
  ample = Drawer { values: [25, 20, 10, 1], counts: [2, 4, 10, 3], ample: 10 }
  expect ample.lowest_cost(targets) == Drawer { ..ample, ample: none }.lowest_cost(targets)
}
