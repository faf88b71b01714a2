// Decides who gets which envelope, so that nobody gets less than someone who is due less.
import ./cost { Target }
import ./packing { worth_cents }

// Each person is paid an amount, and it's no less than that of anyone who is due less.
pub spec fn is_in_order(dues: [Int], paid: [Int]) -> Bool {
  paid.size == dues.size and every one, more in dues {
    every other, less in dues { more <= less or paid[one] >= paid[other] }
  }
}

pub spec fn dues_of(targets: [Target]) -> [Int] { targets.map(target => target.due) }

pub spec fn cents_in_each(values: [Int], envelopes: [List<Int>]) -> [Int] {
  envelopes.map(envelope => worth_cents(values, envelope))
}

// Gives the fullest envelope to whoever is due most, and so on down, with the first of those who
// are due the same going first. That's the closest way to hand out these envelopes. None ends up
// too full, since someone who is due more may also be paid more.
pub fn hand_out(values: [Int], envelopes: [List<Int>], targets: [Target]) -> List<List<Int>> {
  claim is_in_order(dues_of(targets), cents_in_each(values, result))

  everyone = List.filled_by(targets.size, person => person)
  in_line = everyone.sorted_by(person => -targets[person].due)
  fullest_first = in_line.sorted_by(person => -packing.worth(values, envelopes[person]))
  prove every person in 0..targets.size { in_line.has(person) }
  prove every later in 0..targets.size {
    every at in 0..later {
      in_line[at] != in_line[later]
        and targets[in_line[at]].due >= targets[in_line[later]].due
        and worth_cents(values, envelopes[fullest_first[at]])
          >= worth_cents(values, envelopes[fullest_first[later]])
    }
  }

  var handed = List.filled(targets.size, List<Int>())
  for at, person in in_line {
    invariant handed.size == targets.size
      and every done in 0..at { handed[in_line[done]] == envelopes[fullest_first[done]] }

    handed[person] = envelopes[fullest_first[at]]
  }

  handed
}
