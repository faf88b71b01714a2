import ./helpers { january }

pub fn night(day: Int, entries: [Entry] = []) -> ClosedNight {
  ClosedNight { date: january(day), entries, sheet: [] }
}

test "a night can't be recorded twice, or before a later one" {
  var ledger = Ledger()
  ledger.record(night(8))
  expect ledger.record(night(each(7, 8))) fails NotLater { last: january(8) }
  expect ledger.nights.size == 1
}

test "a saved ledger with a night repeated isn't read" {
  one = `{"date":"2027-01-08","entries":[],"sheet":[]}`
  expect json.decode_saved<Ledger>("\{\"nights\":[{one}]}").nights == [night(8)]
  expect json.decode_saved<Ledger>("\{\"nights\":[{one},{one}]}") fails json.Error { .. }
}

fn with_payrolls(days: [Int]) -> Ledger {
  nights = [8, 10].map(day => `{"date":"` + "{january(day)}" + `","entries":[],"sheet":[]}`)
  payrolls = days.map(day => `{"through":"` + "{january(day)}" + `","shorts":[],"statement":[]}`)
  json.decode_saved<Ledger>(
    "\{\"nights\":[{nights.join(",")}],\"payrolls\":[{payrolls.join(",")}]}"
  )
}

test "a saved ledger isn't read if its payrolls overlap, or one ends on no night" {
  expect with_payrolls([8, 10]).paid_through() == january(10)
  expect with_payrolls(each([8, 8], [10, 8], [8, 9], [10, 11])) fails json.Error { .. }
}
