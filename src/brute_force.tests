// Small problems, and a model that solves them by trying every packing.
import ./cost { Target }
import ./packing { Packing }

// In each, some values divide others and some don't.
pub type Currency = dollar_coins | euro_notes | odd

pub type Few = Int where 0 <= it <= 5
pub type Due = Int where 0 <= it <= 90
pub type Over = Int where 0 <= it <= 10

pub data Problem { currency: Currency, pieces: [Few; 4], dues: [Due?; 4], max_over: Over }

pub fn Problem.values(self) -> List<Int> {
  match @currency {
    :dollar_coins => [25, 10, 5, 1]
    :euro_notes => [50, 20, 5, 2]
    :odd => [12, 7, 4, 3]
  }
}

pub fn Problem.counts(self) -> List<Int> { @pieces.map(count => Int(count)) }

pub fn Problem.targets(self) -> List<Target> {
  @dues.filter_map(due => due.map(cents => Target { due: cents, most: cents + @max_over }))
}

// Lists every way to give out the pieces one at a time, keeping just each person's total.
pub fn Problem.lowest_cost(self) -> Int {
  targets = @targets()
  var reached = Set.of([[0; 4]])
  for kind, value in @values() {
    for _ in 0..@pieces[kind] {
      for totals in reached.keys() {
        for person, target in targets {
          var more = copy totals
          more[person] += value
          if more[person] <= target.most { _ = reached.add(more) }
        }
      }
    }
  }

  reached.map(totals => squares(targets, totals)).min() else panic("nobody need get anything")
}

fn squares(targets: [Target], totals: [Int]) -> Int {
  var sum = 0
  for person, target in targets { sum += (target.due - totals[person]).pow(2) }
  sum
}

pub fn Problem.cost_of(self, packing: Packing) -> Int? {
  checked_cost(@values(), @counts(), @targets(), packing)
}

// Returns none if the packing breaks a rule.
pub fn checked_cost(values: [Int], counts: [Int], targets: [Target], packing: Packing) -> Int? {
  var totals = List.filled(targets.size, 0), left = copy counts
  for person, envelope in packing.envelopes {
    for kind, value in values {
      totals[person] += value * envelope[kind]
      left[kind] -= envelope[kind]
      if envelope[kind] < 0 or left[kind] < 0 or totals[person] > targets[person].most {
        return none
      }
    }
  }

  if left == packing.left { squares(targets, totals) } else { none }
}
