// Works out a payroll: the card tips of some closed nights, and the cash that's still short.
import time
import ./ledger { Ledger }
import ./money { Money }

// One person's line of a statement. README.md says what each column means.
pub data Row { person: Text, brought: Money, cash: Money, handed: Money, short: Money, card: Money }

pub fn Row.pay(self) -> Money { @short + @card }

fn Row.is_listed(self) -> Bool { @cash != 0 or @handed != 0 or @short != 0 or @card != 0 }

pub data Statement { first: time.Date, last: time.Date, rows: List<Row> }

// Covers the closed nights up to and including `date`, that no recorded payroll covers.
pub fn draw_up(book: Ledger, date: time.Date) -> Statement {
  (start, end) = book.nights_to_pay(date)
  nights = book.nights[start..end]
  brought = book.balances_after(start)
  cash = ledger.totals(nights, entry => entry.earned)
  handed = ledger.totals(nights, entry => entry.paid)
  card = ledger.totals(nights, entry => entry.card)

  // A later envelope may have paid some of what was short, and payroll mustn't pay that again.
  rows = book.least_balances(end).map((person, least) => Row {
    person,
    brought: brought.get(person) else 0,
    cash: cash.get(person) else 0,
    handed: handed.get(person) else 0,
    short: max(least, 0),
    card: card.get(person) else 0,
  })

  Statement { first: nights[0].date, last: date, rows: rows.filter(row => row.is_listed()) }
}
