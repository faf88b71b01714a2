// The record of the nights that have been closed, and of the payrolls. Balances aren't stored.
// tally.stet adds them up from those, so the two can't disagree.
import json { Json }
import time
import ./money { Amount, Owed }

// `earned` and `paid` are cash, and `card` is the person's share of the card tips.
pub data Entry { person: Text, earned: Amount, paid: Amount, card: Amount = 0 }

// The sheet is kept line by line as it was printed, since that's what the staff agreed to.
pub data ClosedNight { date: time.Date, entries: List<Entry>, sheet: List<Text> }

// The cash that a payroll made up to one person.
pub data Short { person: Text, amount: Owed }

// A payroll covers the nights after the one before it, up to and including `through`, and pays all
// of their card tips. Its statement is kept as it was printed.
pub data Payroll { through: time.Date, shorts: List<Short>, statement: List<Text> }

pub type Ledger {
  pub readonly nights: List<ClosedNight>,
  pub readonly payrolls: List<Payroll> = [],
}
  // The nights are in order, so none is recorded twice.
  claim every at in 1..@nights.size { @nights[at - 1].date < @nights[at].date }

  // So are the payrolls, so no night is in two.
  claim every at in 1..@payrolls.size { @payrolls[at - 1].through < @payrolls[at].through }

  // Each payroll ends on a closed night.
  // allow(slow-guard): there's at most one night and one payroll a day.
  claim every payroll in @payrolls { @nights.any(night => night.date == payroll.through) }

pub Ledger is Json { is_saved = true }

// A night has to be later than the last one that was closed.
pub data NotLater { last: time.Date }

// A payroll has to end on a closed night, which no other payroll covers.
pub type PayRefusal = not_closed | covered

// Only the last night can be undone, and not once a payroll covers it.
pub type UndoRefusal = no_nights | covered | not_last(last: time.Date)

// Only the latest payroll can be removed.
pub type UnpayRefusal = no_payrolls | not_latest(latest: time.Date)

pub fn Ledger.new() -> Ledger { Ledger { nights: [] } }

pub fn Ledger.last_date(self) -> time.Date? { @nights.last()?.date }

pub fn Ledger.paid_through(self) -> time.Date? { @payrolls.last()?.through }

pub fn Ledger.is_closed(self, date: time.Date) -> Bool { @nights.any(night => night.date == date) }

pub fn Ledger.is_covered(self, date: time.Date) -> Bool {
  claim result == @payrolls.any(payroll => date <= payroll.through)

  @paid_through() is some(through) and date <= through
}

pub fn Ledger.check_is_next(self, date: time.Date) {
  if @last_date() is some(last) and date <= last { fail NotLater { last } }
}

pub fn Ledger.record(edit self, take night: ClosedNight) {
  claim fails == ((old @nights).last() is some(last) and (old night).date <= last.date)
  claim @nights == if succeeds { old @nights + [old night] } else { old @nights }
  claim @payrolls == old @payrolls

  // No payroll covers a new night, so its card tips are waiting for the next.
  claim if succeeds { not @is_covered((old night).date) }

  @check_is_next(night.date)
  @nights.push(night)
}

// Removes the last night, which has to be the one named. Later nights were paid from an earlier
// one's balances, so only the last can go.
pub fn Ledger.undo(edit self, date: time.Date) {
  claim succeeds
    == ((old @nights).last() is some(last)
      and last.date == date
      and not (old self).is_covered(date))
  claim (fails UndoRefusal.covered) == ((old self).is_closed(date) and (old self).is_covered(date))
  claim @nights == if succeeds { (old @nights)[..(old @nights).size - 1] } else { old @nights }
  claim @payrolls == old @payrolls

  last = @last_date() else fail UndoRefusal.no_nights
  if @is_closed(date) and @is_covered(date) { fail UndoRefusal.covered }
  if date != last { fail UndoRefusal.not_last(last) }
  _ = @nights.pop()
}

fn Ledger.check_can_pay(self, date: time.Date) {
  if not @is_closed(date) { fail PayRefusal.not_closed }
  if @is_covered(date) { fail PayRefusal.covered }
}

// Returns where the nights of a payroll through `date` start and end.
pub fn Ledger.nights_to_pay(self, date: time.Date) -> (Int, Int) {
  claim succeeds == (@is_closed(date) and not @is_covered(date))
  claim if succeeds {
    (start, end) = result
    0 <= start < end <= @nights.size
      and @nights[end - 1].date == date
      and every at, night in @nights {
        (at < start) == @is_covered(night.date) and (at < end) == (night.date <= date)
      }
  }

  @check_can_pay(date)
  last = @nights.find_where(night => night.date == date) else panic("that night is closed")
  first =
    @nights.find_where(night => not @is_covered(night.date)) else panic("the last isn't covered")
  proof @in_order(first)
  proof @in_order(last)
  (first, last + 1)
}

proof fn Ledger.in_order(self, pivot: Int) {
  require 0 <= pivot < @nights.size
  claim every at, night in @nights {
    (at < pivot) == (night.date < @nights[pivot].date)
      and (at > pivot) == (night.date > @nights[pivot].date)
  }
}

pub fn Ledger.record_payroll(edit self, take payroll: Payroll) {
  claim succeeds
    == ((old self).is_closed((old payroll).through)
      and not (old self).is_covered((old payroll).through))
  claim @payrolls == if succeeds { old @payrolls + [old payroll] } else { old @payrolls }
  claim @nights == old @nights

  @check_can_pay(payroll.through)
  @payrolls.push(payroll)
}

// Removes the latest payroll, which has to end on `date`. Later payrolls were worked out from an
// earlier one's Shorts, so only the latest can go.
pub fn Ledger.unpay(edit self, date: time.Date) {
  claim succeeds == ((old @payrolls).last() is some(last) and last.through == date)
  claim @payrolls
    == if succeeds { (old @payrolls)[..(old @payrolls).size - 1] } else { old @payrolls }
  claim @nights == old @nights

  latest = @paid_through() else fail UnpayRefusal.no_payrolls
  if date != latest { fail UnpayRefusal.not_latest(latest) }
  _ = @payrolls.pop()
}
