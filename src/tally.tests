import ./ledger { night }

test "balances add up over the nights, including those that someone was off" {
  var book = Ledger()
  book.record(night(8, [Entry { person: "Ana", earned: 10.40, paid: 10 }]))
  book.record(night(9, [Entry { person: "Ben", earned: 4.75, paid: 5 }]))
  book.record(night(11, [Entry { person: "Ana", earned: 7.30, paid: 8 }]))
  expect balances(book).map((person, owed) => "{person} {owed}") == ["Ana -0.30", "Ben -0.25"]
}
