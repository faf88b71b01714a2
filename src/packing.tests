type Few = Int where 0 <= it <= 12
type Cents = Int where -50 <= it <= 300

test "dealing matches handing out one piece at a time" (counts: [Few; 4], amounts: List<Cents>) {
  values = [50, 20, 10, 1]
  var needs = amounts.map(amount => Int(amount)), left = counts.map(count => Int(count))
  packing = deal(values, left, needs)

  var envelopes = List.filled(amounts.size, List.filled(4, 0))
  for kind, value in values {
    while left[kind] > 0 {
      person = needs.find_max_by(need => need) else break
      if needs[person] < value { break }
      needs[person] -= value
      envelopes[person][kind] += 1
      left[kind] -= 1
    }
  }

  expect packing == Packing { values, envelopes, left }
}

test "a vast count is dealt at once" {
  expect deal([1], [100_000_000_000], [70_000_000_000, 50_000_000_000]).envelopes
    == [[60_000_000_000], [40_000_000_000]]
}
