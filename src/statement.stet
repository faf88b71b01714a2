// Works out a payroll's statement: the card tips of some closed nights, and the cash that's still
// short. It changes nothing, since paying.stet does the recording.
import time
import ./ledger { Ledger }
import ./money { Money }
import ./tally { least_cents, owed_cents, total_cents }

// One person's line of a statement. README.md says what each column means.
pub data Row { person: Text, brought: Money, cash: Money, handed: Money, short: Money, card: Money }

pub fn Row.pay(self) -> Money { @short + @card }

fn Row.is_listed(self) -> Bool { @cash != 0 or @handed != 0 or @short != 0 or @card != 0 }

pub data Statement { first: time.Date, last: time.Date, rows: List<Row> }

spec fn is_right_row(row: Row, book: Ledger, start: Int, end: Int) -> Bool {
  nights = book.nights[start..end]
  row.brought.units == owed_cents(book.nights[..start], book.payrolls, row.person)
    and row.cash.units == total_cents(nights, row.person, entry => entry.earned)
    and row.handed.units == total_cents(nights, row.person, entry => entry.paid)
    and row.card.units == total_cents(nights, row.person, entry => entry.card)
    and row.short.units == max(least_cents(book, row.person, end, book.nights.size), 0)
}

// The person has 0 in every column besides Brought.
spec fn has_nothing(person: Text, book: Ledger, start: Int, end: Int) -> Bool {
  nights = book.nights[start..end]
  total_cents(nights, person, entry => entry.earned) == 0
    and total_cents(nights, person, entry => entry.paid) == 0
    and total_cents(nights, person, entry => entry.card) == 0
    and least_cents(book, person, end, book.nights.size) <= 0
}

// The amount in one column of the person's row, which is 0 if they aren't listed.
pub spec fn column_cents(rows: [Row], person: Text, column: fn(Row) -> Money) -> Int {
  rows.sum(row => if row.person == person { column(row).units } else { 0 })
}

// Covers the closed nights up to and including `date`, that no recorded payroll covers.
pub fn draw_up(book: Ledger, date: time.Date) -> Statement {
  claim succeeds == (book.is_closed(date) and not book.is_covered(date))
  claim if succeeds {
    (start, end) = book.nights_to_pay(date)
    result.first == book.nights[start].date
      and result.last == date
      and every row in result.rows { is_right_row(row, book, start, end) }
  }

  // Everyone who has an amount is listed, just once, and nobody else is.
  claim if succeeds {
    (start, end) = book.nights_to_pay(date)
    every person: Text {
      result.rows.count(row => row.person == person)
        == if has_nothing(person, book, start, end) { 0 } else { 1 }
    }
  }

  (start, end) = book.nights_to_pay(date)
  Statement { first: book.nights[start].date, last: date, rows: list_rows(book, start, end) }
}

fn list_rows(book: Ledger, start: Int, end: Int) -> List<Row> {
  require 0 <= start <= end <= book.nights.size
  claim every row in result { is_right_row(row, book, start, end) }
  claim every person: Text {
    result.count(row => row.person == person)
      == if has_nothing(person, book, start, end) { 0 } else { 1 }
  }

  nights = book.nights[start..end]
  brought = tally.balances_after(book, start)
  cash = tally.totals(nights, entry => entry.earned)
  handed = tally.totals(nights, entry => entry.paid)
  card = tally.totals(nights, entry => entry.card)

  // A later envelope may have paid some of what was short, and payroll mustn't pay that again.
  least = tally.least_balances(book, end)
  var rows = List<Row>()
  for person, balance in least {
    invariant every row in rows { is_right_row(row, book, start, end) }
    invariant every other: Text {
      rows.count(row => row.person == other)
        == if least.has(other)
            and not _rest.has(other)
            and not has_nothing(other, book, start, end) {
              1
            } else {
              0
            }
    }

    row = Row {
      person,
      brought: brought.get(person) else 0,
      cash: cash.get(person) else 0,
      handed: handed.get(person) else 0,
      short: max(balance, 0),
      card: card.get(person) else 0,
    }

    prove is_right_row(row, book, start, end)
    prove row.is_listed() == not has_nothing(person, book, start, end)
    if row.is_listed() { rows.push(row) }
  }

  prove every person: Text { least.has(person) or has_nothing(person, book, start, end) } by {
    if not least.has(person) { stranger_has_nothing(person, book, start, end) }
  }

  rows
}

proof fn stranger_has_nothing(person: Text, book: Ledger, start: Int, end: Int) {
  require 0 <= start <= end <= book.nights.size
  require not tally.is_in_ledger(book.nights, book.payrolls, person)
  claim has_nothing(person, book, start, end)
}

pub proof fn own_row(rows: [Row], book: Ledger, start: Int, end: Int, person: Text) {
  require 0 <= start <= end <= book.nights.size
  require every row in rows { is_right_row(row, book, start, end) }
  require rows.count(row => row.person == person)
    == if has_nothing(person, book, start, end) { 0 } else { 1 }
  claim column_cents(rows, person, row => row.short)
    == max(least_cents(book, person, end, book.nights.size), 0)
  claim column_cents(rows, person, row => row.card)
    == total_cents(book.nights[start..end], person, entry => entry.card)
}
