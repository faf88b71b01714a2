// Works out a whole night's payout.
import time
import ./cash { Till }
import ./money { Money }
import ./night { Night }
import ./search
import ./shares { Split }

// A balance is positive if the person is short, and negative if they've been overpaid.
pub data Payee { person: Text, brought_forward: Money, earned: Money, paid: Money }

pub fn Payee.due(self) -> Money { @brought_forward + @earned }
pub fn Payee.carried(self) -> Money { @due() - @paid }

// The till has an envelope for each payee, and each split has a share for each, in the same order.
pub data Payout {
  date: time.Date,
  splits: List<Split>,
  payees: List<Payee>,
  till: Till,
  is_best: Bool,
}

pub fn settle(night: Night, balances: Map<Text, Money>) -> Payout {
  people = people_to_pay(night, balances)
  splits = night.periods.map(period => shares.split(period, night.shifts, people))
  unpaid = List.filled_by(people.size, at => Payee {
    person: people[at],
    brought_forward: balances.get(people[at]) else 0,
    earned: splits.sum(split => split.shares[at].amount),
    paid: 0,
  })

  found = search.fill(
    night.drawer.map(stack => stack.value.units),
    night.drawer.map(stack => Int(stack.count)),
    unpaid.map(payee => search.target(payee.due().units, night.max_over.units)),
  )

  var till = Till(night.drawer)
  for at in 0..people.size { till.fill_envelope(found.packing.envelopes[at]) }
  payees =
    List.filled_by(people.size, at => Payee { ..unpaid[at], paid: cash.total(till.envelopes[at]) })
  Payout { date: night.date, splits, payees, till, is_best: found.is_best }
}

// Those who worked, and then anyone else who is owed money.
fn people_to_pay(night: Night, balances: Map<Text, Money>) -> List<Text> {
  var people = night.crew()
  for person, balance in balances {
    if balance > 0 { _ = people.push_unique(person) }
  }

  people
}
