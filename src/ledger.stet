// The record of the nights that have been closed, and of the payrolls. Balances aren't stored.
// They're added up from those, so the two can't disagree.
import json { Json }
import time
import ./money { Amount, Money, Owed }

// `earned` and `paid` are cash, and `card` is the person's share of the card tips.
pub data Entry { person: Text, earned: Amount, paid: Amount, card: Amount = 0 }

// The sheet is kept line by line as it was printed, since that's what the staff agreed to.
pub data ClosedNight { date: time.Date, entries: List<Entry>, sheet: List<Text> }

// The cash that a payroll made up to one person.
pub data Short { person: Text, amount: Owed }

// A payroll covers the nights after the one before it, up to and including `through`, and pays all
// of their card tips. Its statement is kept as it was printed.
pub data Payroll { through: time.Date, shorts: List<Short>, statement: List<Text> }

pub type Ledger {
  pub readonly nights: List<ClosedNight>,
  pub readonly payrolls: List<Payroll> = [],
}
  // The nights are in order, so none is recorded twice.
  claim every at in 1..@nights.size { @nights[at - 1].date < @nights[at].date }

  // So are the payrolls, so no night is in two.
  claim every at in 1..@payrolls.size { @payrolls[at - 1].through < @payrolls[at].through }

  // Each payroll ends on a closed night.
  // allow(slow-guard): there's at most one night and one payroll a day.
  claim every payroll in @payrolls { @nights.any(night => night.date == payroll.through) }

pub Ledger is Json { is_saved = true }

// A night has to be later than the last one that was closed.
pub data NotLater { last: time.Date }

// A payroll has to end on a closed night.
pub data NotClosed {}

// A night that a payroll covers can't be paid again, or undone.
pub data Covered {}

pub fn Ledger.new() -> Ledger { Ledger { nights: [] } }

pub fn Ledger.last_date(self) -> time.Date? { @nights.last()?.date }

pub fn Ledger.paid_through(self) -> time.Date? { @payrolls.last()?.through }

pub fn Ledger.is_closed(self, date: time.Date) -> Bool { @nights.any(night => night.date == date) }

pub fn Ledger.is_covered(self, date: time.Date) -> Bool {
  claim result == @payrolls.any(payroll => date <= payroll.through)

  @paid_through() is some(through) and date <= through
}

pub fn Ledger.check_is_next(self, date: time.Date) {
  if @last_date() is some(last) and date <= last { fail NotLater { last } }
}

pub fn Ledger.record(edit self, take night: ClosedNight) {
  claim fails == ((old @nights).last() is some(last) and (old night).date <= last.date)
  claim @nights == if succeeds { old @nights + [old night] } else { old @nights }
  claim @payrolls == old @payrolls

  // No payroll covers a new night, so its card tips are waiting for the next.
  claim if succeeds { not @is_covered((old night).date) }

  @check_is_next(night.date)
  @nights.push(night)
}

// Removes the last night, and returns false if that isn't the one named. Later nights were paid
// from an earlier one's balances, so only the last can go.
pub fn Ledger.undo(edit self, date: time.Date) -> Bool {
  claim fails == ((old self).is_closed(date) and (old self).is_covered(date))
  claim @payrolls == old @payrolls
  claim if succeeds {
    result == ((old @nights).last() is some(last) and last.date == date)
  }

  claim @nights
    == if succeeds and result { (old @nights)[..(old @nights).size - 1] } else { old @nights }

  if @is_closed(date) and @is_covered(date) { fail Covered {} }
  if @last_date() != date { return false }
  _ = @nights.pop()
  true
}

// Returns where the nights of a payroll through `date` start and end.
pub fn Ledger.nights_to_pay(self, date: time.Date) -> (Int, Int) {
  claim succeeds == (@is_closed(date) and not @is_covered(date))
  claim if succeeds {
    (start, end) = result
    0 <= start < end <= @nights.size
      and @nights[end - 1].date == date
      and every at, night in @nights {
        (at < start) == @is_covered(night.date) and (at < end) == (night.date <= date)
      }
  }

  last = @nights.find_where(night => night.date == date) else fail NotClosed {}
  if @is_covered(date) { fail Covered {} }
  first =
    @nights.find_where(night => not @is_covered(night.date)) else panic("the last isn't covered")
  proof @in_order(first)
  proof @in_order(last)
  (first, last + 1)
}

proof fn Ledger.in_order(self, pivot: Int) {
  require 0 <= pivot < @nights.size
  claim every at, night in @nights {
    (at < pivot) == (night.date < @nights[pivot].date)
      and (at > pivot) == (night.date > @nights[pivot].date)
  }
}

pub fn Ledger.record_payroll(edit self, take payroll: Payroll) {
  claim succeeds
    == ((old self).is_closed((old payroll).through)
      and not (old self).is_covered((old payroll).through))
  claim @payrolls == if succeeds { old @payrolls + [old payroll] } else { old @payrolls }
  claim @nights == old @nights

  _ = @nights_to_pay(payroll.through)
  @payrolls.push(payroll)
}

// Removes the latest payroll, and returns false if that doesn't end on `date`. Later payrolls were
// worked out from an earlier one's Shorts, so only the latest can go.
pub fn Ledger.unpay(edit self, date: time.Date) -> Bool {
  claim result == ((old @payrolls).last() is some(last) and last.through == date)
  claim @payrolls
    == if result { (old @payrolls)[..(old @payrolls).size - 1] } else { old @payrolls }
  claim @nights == old @nights

  if @paid_through() != date { return false }
  _ = @payrolls.pop()
  true
}

pub spec fn unpaid_cents(entries: [Entry], person: Text) -> Int {
  entries.sum(entry => if entry.person == person {
    entry.earned.units - entry.paid.units
  } else {
    0
  })
}

pub spec fn short_cents(shorts: [Short], person: Text) -> Int {
  shorts.sum(short => if short.person == person { short.amount.units } else { 0 })
}

// All the cash that the person has earned, less all that they've been handed or payroll made up.
pub spec fn owed_cents(nights: [ClosedNight], payrolls: [Payroll], person: Text) -> Int {
  nights.sum(night => unpaid_cents(night.entries, person))
    - payrolls.sum(payroll => short_cents(payroll.shorts, person))
}

pub spec fn total_cents(nights: [ClosedNight], person: Text, amount: fn(Entry) -> Amount) -> Int {
  nights.sum(night => night.entries.sum(entry => if entry.person == person {
    amount(entry).units
  } else {
    0
  }))
}

pub spec fn is_in_ledger(nights: [ClosedNight], payrolls: [Payroll], person: Text) -> Bool {
  nights.any(night => night.entries.any(entry => entry.person == person))
    or payrolls.any(payroll => payroll.shorts.any(short => short.person == person))
}

// Returns a balance for everyone in the ledger, even if it's 0.
pub fn Ledger.balances(self) -> Map<Text, Money> {
  claim every person: Text {
    (result.get(person) else 0).units == owed_cents(@nights, @payrolls, person)
  }

  claim every person: Text {
    result.has(person) == is_in_ledger(@nights, @payrolls, person)
  }

  @balances_after(@nights.size)
}

// Returns the balances after the first `count` nights, with every payroll's Short taken off,
// whenever that was recorded.
pub fn Ledger.balances_after(self, count: Int) -> Map<Text, Money> {
  require 0 <= count <= @nights.size
  claim every person: Text {
    (result.get(person) else 0).units == owed_cents(@nights[..count], @payrolls, person)
  }

  claim every person: Text {
    result.has(person) == is_in_ledger(@nights[..count], @payrolls, person)
  }

  var balances = Map<Text, Money>()
  for night in @nights[..count] { add_entries(edit balances, night.entries) }
  for payroll in @payrolls { take_off(edit balances, payroll.shorts) }
  balances
}

// The least of the person's balances after the first `from` nights, and so on up to the first `to`.
pub spec fn Ledger.least_cents(self, person: Text, from: Int, to: Int) -> Int {
  require 0 <= from <= to <= @nights.size
  claim every count in from..=to { result <= owed_cents(@nights[..count], @payrolls, person) }

  latest = owed_cents(@nights[..to], @payrolls, person)
  if to == from { latest } else { min(@least_cents(person, from, to - 1), latest) }
}

// Returns the least of each person's balances after the first `count` nights and each later one.
pub fn Ledger.least_balances(self, count: Int) -> Map<Text, Money> {
  require 0 <= count <= @nights.size
  claim every person: Text {
    (result.get(person) else 0).units == @least_cents(person, count, @nights.size)
  }

  claim every person: Text {
    result.has(person) == is_in_ledger(@nights, @payrolls, person)
  }

  var balances = @balances_after(count), least = copy balances
  for at in count..@nights.size {
    invariant every person: Text {
      (balances.get(person) else 0).units == owed_cents(@nights[..at], @payrolls, person)
        and (least.get(person) else 0).units == @least_cents(person, count, at)
    }

    invariant every person: Text {
      balances.has(person) == is_in_ledger(@nights[..at], @payrolls, person)
        and least.has(person) == balances.has(person)
    }

    add_entries(edit balances, @nights[at].entries)
    least = lower_of(least, balances)
  }

  least
}

fn lower_of(least: Map<Text, Money>, balances: Map<Text, Money>) -> Map<Text, Money> {
  claim every person: Text { result.has(person) == balances.has(person) }
  claim every person, low in result { low == min(least.get(person) else 0, balances[person]) }

  var lower = copy balances
  for person, edit low in lower { low = min(least.get(person) else 0, low) }
  lower
}

// Adds up one amount of the nights' entries, for each person.
pub fn totals(nights: [ClosedNight], amount: pure fn(Entry) -> Amount) -> Map<Text, Money> {
  claim every person: Text {
    (result.get(person) else 0).units == total_cents(nights, person, amount)
  }

  var sums = Map<Text, Money>()
  for night in nights {
    for entry in night.entries { sums.get_or_insert(entry.person, 0) += amount(entry) }
  }

  sums
}

fn add_entries(edit balances: Map<Text, Money>, entries: [Entry]) {
  claim every person: Text {
    (balances.get(person) else 0).units
      == ((old balances).get(person) else 0).units + unpaid_cents(entries, person)
  }

  claim every person: Text {
    balances.has(person)
      == ((old balances).has(person) or entries.any(entry => entry.person == person))
  }

  for entry in entries {
    balances.get_or_insert(entry.person, 0) += entry.earned - entry.paid
  }
}

fn take_off(edit balances: Map<Text, Money>, shorts: [Short]) {
  claim every person: Text {
    (balances.get(person) else 0).units
      == ((old balances).get(person) else 0).units - short_cents(shorts, person)
  }

  claim every person: Text {
    balances.has(person)
      == ((old balances).has(person) or shorts.any(short => short.person == person))
  }

  for short in shorts { balances.get_or_insert(short.person, 0) -= short.amount }
}
