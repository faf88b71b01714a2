// Adds up the ledger's nights and payrolls, into each person's balance and totals.
import time
import ./ledger { ClosedNight, Entry, Ledger, Payroll, Short }
import ./money { Amount, Money }

pub spec fn unpaid_cents(entries: [Entry], person: Text) -> Int {
  entries.sum(entry => if entry.person == person {
    entry.earned.units - entry.paid.units
  } else {
    0
  })
}

pub spec fn short_cents(shorts: [Short], person: Text) -> Int {
  shorts.sum(short => if short.person == person { short.amount.units } else { 0 })
}

// All the cash that the person has earned, less all that they've been handed or payroll made up.
pub spec fn owed_cents(nights: [ClosedNight], payrolls: [Payroll], person: Text) -> Int {
  nights.sum(night => unpaid_cents(night.entries, person))
    - payrolls.sum(payroll => short_cents(payroll.shorts, person))
}

pub spec fn total_cents(nights: [ClosedNight], person: Text, amount: fn(Entry) -> Amount) -> Int {
  nights.sum(night => night.entries.sum(entry => if entry.person == person {
    amount(entry).units
  } else {
    0
  }))
}

pub spec fn is_in_ledger(nights: [ClosedNight], payrolls: [Payroll], person: Text) -> Bool {
  nights.any(night => night.entries.any(entry => entry.person == person))
    or payrolls.any(payroll => payroll.shorts.any(short => short.person == person))
}

// Where a ledger stands, which is all that the next night needs from it.
pub data Standing { last_date: time.Date?, paid_through: time.Date?, balances: Map<Text, Money> }

pub fn standing(book: Ledger) -> Standing {
  claim result.last_date == book.last_date() and result.paid_through == book.paid_through()
  claim identical(result.balances, balances(book))

  Standing {
    last_date: book.last_date(),
    paid_through: book.paid_through(),
    balances: balances(book),
  }
}

// Returns a balance for everyone in the ledger, even if it's 0.
pub fn balances(book: Ledger) -> Map<Text, Money> {
  claim every person: Text {
    (result.get(person) else 0).units == owed_cents(book.nights, book.payrolls, person)
  }

  claim every person: Text {
    result.has(person) == is_in_ledger(book.nights, book.payrolls, person)
  }

  balances_after(book, book.nights.size)
}

// Returns the balances after the first `count` nights, with every payroll's Short taken off,
// whenever that was recorded.
pub fn balances_after(book: Ledger, count: Int) -> Map<Text, Money> {
  require 0 <= count <= book.nights.size
  claim every person: Text {
    (result.get(person) else 0).units == owed_cents(book.nights[..count], book.payrolls, person)
  }

  claim every person: Text {
    result.has(person) == is_in_ledger(book.nights[..count], book.payrolls, person)
  }

  var owed = Map<Text, Money>()
  for night in book.nights[..count] { add_entries(edit owed, night.entries) }
  for payroll in book.payrolls { take_off(edit owed, payroll.shorts) }
  owed
}

// The least of the person's balances after the first `from` nights, and so on up to the first `to`.
pub spec fn least_cents(book: Ledger, person: Text, from: Int, to: Int) -> Int {
  require 0 <= from <= to <= book.nights.size
  claim every count in from..=to {
    result <= owed_cents(book.nights[..count], book.payrolls, person)
  }

  latest = owed_cents(book.nights[..to], book.payrolls, person)
  if to == from { latest } else { min(least_cents(book, person, from, to - 1), latest) }
}

// Returns the least of each person's balances after the first `count` nights and each later one.
pub fn least_balances(book: Ledger, count: Int) -> Map<Text, Money> {
  require 0 <= count <= book.nights.size
  claim every person: Text {
    (result.get(person) else 0).units == least_cents(book, person, count, book.nights.size)
  }

  claim every person: Text {
    result.has(person) == is_in_ledger(book.nights, book.payrolls, person)
  }

  var owed = balances_after(book, count), least = copy owed
  for at in count..book.nights.size {
    invariant every person: Text {
      (owed.get(person) else 0).units == owed_cents(book.nights[..at], book.payrolls, person)
        and (least.get(person) else 0).units == least_cents(book, person, count, at)
    }

    invariant every person: Text {
      owed.has(person) == is_in_ledger(book.nights[..at], book.payrolls, person)
        and least.has(person) == owed.has(person)
    }

    add_entries(edit owed, book.nights[at].entries)
    least = lower_of(least, owed)
  }

  least
}

fn lower_of(least: Map<Text, Money>, owed: Map<Text, Money>) -> Map<Text, Money> {
  claim every person: Text { result.has(person) == owed.has(person) }
  claim every person, low in result { low == min(least.get(person) else 0, owed[person]) }

  var lower = copy owed
  for person, edit low in lower { low = min(least.get(person) else 0, low) }
  lower
}

// Adds up one amount of the nights' entries, for each person.
pub fn totals(nights: [ClosedNight], amount: pure fn(Entry) -> Amount) -> Map<Text, Money> {
  claim every person: Text {
    (result.get(person) else 0).units == total_cents(nights, person, amount)
  }

  var sums = Map<Text, Money>()
  for night in nights {
    for entry in night.entries { sums.get_or_insert(entry.person, 0) += amount(entry) }
  }

  sums
}

fn add_entries(edit owed: Map<Text, Money>, entries: [Entry]) {
  claim every person: Text {
    (owed.get(person) else 0).units
      == ((old owed).get(person) else 0).units + unpaid_cents(entries, person)
  }

  claim every person: Text {
    owed.has(person) == ((old owed).has(person) or entries.any(entry => entry.person == person))
  }

  for entry in entries {
    owed.get_or_insert(entry.person, 0) += entry.earned - entry.paid
  }
}

fn take_off(edit owed: Map<Text, Money>, shorts: [Short]) {
  claim every person: Text {
    (owed.get(person) else 0).units
      == ((old owed).get(person) else 0).units - short_cents(shorts, person)
  }

  claim every person: Text {
    owed.has(person) == ((old owed).has(person) or shorts.any(short => short.person == person))
  }

  for short in shorts { owed.get_or_insert(short.person, 0) -= short.amount }
}
