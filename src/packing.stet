// A trial way to fill the envelopes. The search works in whole cents, and a *kind* is the position
// of a note or coin in `values`.

pub data Packing {
  values: List<Int>,           // From largest to smallest.
  envelopes: List<List<Int>>,  // For each person, a count of each kind.
  left: List<Int>,             // A count of each kind that's still in the drawer.
}

pub spec fn worth_cents(values: [Int], counts: [Int]) -> Int {
  range_list(0, counts.size).sum(kind => (values.get(kind) else 0) * counts[kind])
}

pub fn worth(values: [Int], counts: [Int]) -> Int {
  claim result == worth_cents(values, counts)

  var cents = 0
  for kind, count in counts { cents += values[kind] * count }
  cents
}

pub fn Packing.paid(self, person: Int) -> Int { worth(@values, @envelopes[person]) }

pub fn Packing.amounts(self) -> List<Int> { @envelopes.map(envelope => worth(@values, envelope)) }

// Deals out the pieces from the largest down, each to whoever is furthest from their amount, and
// never takes anyone over it. That spreads the large notes and the small change evenly, but it can
// miss a better answer: from a 50 and three 20s, it makes 60 as just the 50.
pub fn deal(values: [Int], counts: [Int], amounts: [Int]) -> Packing {
  var packing = Packing { values, envelopes: List.filled(amounts.size, List<Int>()), left: [] }
  var needs = copy amounts
  for kind, value in values {
    dealt = deal_kind(value, counts[kind], needs)
    for person, count in dealt {
      packing.envelopes[person].push(count)
      needs[person] -= count * value
    }

    packing.left.push(counts[kind] - dealt.sum())
  }

  packing
}

// There may be millions of pieces, so this doesn't deal them one by one. It finds the lowest level
// that they can bring every need down toward.
fn deal_kind(value: Int, count: Int, needs: [Int]) -> List<Int> {
  var level = 0, enough = needs.max() else 0
  while level < enough {
    middle = (level + enough) / 2
    if needs.sum(need => pieces_above(middle, need, value)) <= count {
      enough = middle
    } else {
      level = middle + 1
    }
  }

  var dealt = needs.map(need => pieces_above(level, need, value))
  if level == 0 { return dealt }

  // The last few pieces go to the first of those who are tied for the next one.
  var spare = count - dealt.sum()
  for person, need in needs {
    if spare > 0 and pieces_above(level - 1, need, value) > dealt[person] {
      dealt[person] += 1
      spare -= 1
    }
  }

  dealt
}

fn pieces_above(level: Int, need: Int, value: Int) -> Int { max(need - level, 0) / value }
