// Works out a whole night's payout.
import time
import ./cash { Till }
import ./money { Money }
import ./night { Night }
import ./search
import ./shares { Split }

pub data Payee { person: Text, earned: Money }

// The till has an envelope for each payee, in the same order.
pub data Payout {
  date: time.Date,
  splits: List<Split>,
  payees: List<Payee>,
  till: Till,
  is_best: Bool,
}

pub fn Payout.paid(self, at: Int) -> Money { cash.total(@till.envelopes[at]) }

pub fn settle(night: Night) -> Payout {
  crew = night.crew()
  splits = night.periods.map(period => shares.split(period, night.shifts, crew))
  payees = List.filled_by(crew.size, at => Payee {
    person: crew[at],
    earned: splits.sum(split => split.shares[at].amount),
  })

  found = search.fill(
    night.drawer.map(stack => stack.value.units),
    night.drawer.map(stack => Int(stack.count)),
    payees.map(payee => search.target(payee.earned.units, night.max_over.units)),
  )

  var till = Till(night.drawer)
  for counts in found.packing.envelopes { till.fill_envelope(counts) }
  Payout { date: night.date, splits, payees, till, is_best: found.is_best }
}
