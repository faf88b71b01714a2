// Works out a whole night's payout.
import ./cash { Till, cents_in, values_in }
import ./earnings { earned_cents, tips_while_working }
import ./handout { is_in_order }
import ./money { Amount, Money }
import ./night { Night, Tender }
import ./packing { worth_cents }
import ./search
import ./shares { Split, are_fair_splits, can_be_shared, tips_cents }

// A balance is positive if the person is short, and negative if they've been overpaid. What they
// earned on cards isn't in `earned`, since it waits for payroll.
pub data Payee { person: Text, brought_forward: Money, earned: Money, paid: Money, card: Money }

pub fn Payee.due(self) -> Money { @brought_forward + @earned }
pub fn Payee.carried(self) -> Money { @due() - @paid }

// An empty envelope is always allowed. Any other needs something due, and may be `max_over` more.
fn Payee.is_within_limit(self, max_over: Amount) -> Bool {
  @paid == 0 or (@due() > 0 and @paid <= @due() + max_over)
}

// The till has an envelope for each payee, and each split has a share for each, in the same order.
pub data Payout { splits: List<Split>, payees: List<Payee>, till: Till, is_best: Bool }

// All of the night's tips, in cash and on cards, have someone to go to.
pub spec fn has_sharers(night: Night) -> Bool {
  every period in night.periods { can_be_shared(period, night.shifts) }
}

// Everyone who worked or is owed money is a payee, nobody is one twice, and each starts from their
// own balance.
spec fn has_right_payees(payees: [Payee], night: Night, balances: Map<Text, Money>) -> Bool {
  people = payees.map(payee => payee.person)
  (every shift in night.shifts { people.has(shift.person) })
    and (every person, balance in balances { balance <= 0 or people.has(person) })
    and (every person in people { people.count(each => each == person) == 1 })
    and (every payee in payees { payee.brought_forward == (balances.get(payee.person) else 0) })
}

spec fn payee_cents(payee: Payee, tender: Tender) -> Int {
  match tender {
    :cash => payee.earned.units
    :card => payee.card.units
  }
}

// What the payees earn adds up to the night's tips. Each earns the sum of their own shares, which
// is no more than the tips of the periods that they worked in.
spec fn earn_their_shares(payees: [Payee], splits: [Split], night: Night, tender: Tender) -> Bool {
  payees.sum(payee => payee_cents(payee, tender))
      == night.periods.sum(period => tips_cents(period, tender))
    and every payee in payees {
      cents = payee_cents(payee, tender)
      cents == earned_cents(payee.person, splits, tender)
        and 0 <= cents <= tips_while_working(payee.person, night.periods, night.shifts, tender)
    }
}

// Each is paid what their envelope holds, and cash paid plus cash retained equals what was counted.
spec fn is_paid_from_drawer(payees: [Payee], till: Till, night: Night) -> Bool {
  till.opening == night.drawer
    and payees.map(payee => payee.paid.units) == till.envelopes.map(envelope => cents_in(envelope))
    and payees.sum(payee => payee.paid.units) + cents_in(till.retained) == cents_in(night.drawer)
}

spec fn due_cents(payee: Payee) -> Int { payee.brought_forward.units + payee.earned.units }

// Nobody gets less than someone who is due less. Nobody is asked for cash, is paid when nothing is
// due, or is paid more than `max_over` too much.
spec fn are_paid_fairly(payees: [Payee], max_over: Amount) -> Bool {
  is_in_order(payees.map(payee => due_cents(payee)), payees.map(payee => payee.paid.units))
    and every payee in payees {
      due = due_cents(payee)
      0 <= payee.paid.units <= if due > 0 { due + max_over.units } else { 0 }
    }
}

pub fn settle(
  night: Night,
  balances: Map<Text, Money>,
  search_steps: Int = search.default_steps,
) -> Payout {
  // A night is refused only if some tips have nobody to go to, whatever the drawer or the balances.
  claim succeeds == has_sharers(night)
  claim if succeeds { has_right_payees(result.payees, night, balances) }

  // Each period is shared fairly among the payees, in cash and on cards.
  claim if succeeds {
    people = result.payees.map(payee => payee.person)
    are_fair_splits(result.splits, night.periods, night.shifts, people) and every tender: Tender {
      earn_their_shares(result.payees, result.splits, night, tender)
    }
  }

  claim if succeeds { is_paid_from_drawer(result.payees, result.till, night) }
  claim if succeeds { are_paid_fairly(result.payees, night.max_over) }

  people = people_to_pay(night, balances)
  splits = shares.split_all(night.periods, night.shifts, people)
  in_cash = earnings.totals(splits, people, :cash)
  on_cards = earnings.totals(splits, people, :card)
  proof earnings.fair_splits_add_up(splits, night.periods, night.shifts, people, :cash)
  proof earnings.fair_splits_add_up(splits, night.periods, night.shifts, people, :card)
  unpaid = List.filled_by(people.size, at => Payee {
    person: people[at],
    brought_forward: balances.get(people[at]) else 0,
    earned: in_cash[at],
    paid: 0,
    card: on_cards[at],
  })

  dues = unpaid.map(payee => payee.due().units)
  FilledTill { till, is_best } = fill_till(night, dues, search_steps)
  payees =
    List.filled_by(people.size, at => Payee { ..unpaid[at], paid: cash.total(till.envelopes[at]) })

  // The search isn't proved, so this checks the amounts that are really in the envelopes.
  if not payees.all(payee => payee.is_within_limit(night.max_over)) {
    panic("the search keeps each envelope within its limit")
  }

  Payout { splits, payees, till, is_best }
}

// `is_best` is false if the search stopped before it could rule out a closer fill.
data FilledTill { till: Till, is_best: Bool }

// Fills an envelope for each of `dues`. The search treats one that's below 0 as 0.
fn fill_till(night: Night, dues: [Int], search_steps: Int) -> FilledTill {
  claim result.till.opening == night.drawer
  claim is_in_order(
    dues.map(due => max(due, 0)),
    result.till.envelopes.map(envelope => cents_in(envelope)),
  )

  values = night.drawer.map(stack => stack.value.units)
  found = search.fill(
    values,
    night.drawer.map(stack => Int(stack.count)),
    dues.map(due => search.target(due, night.max_over.units)),
    search_steps,
  )

  var till = Till(night.drawer)
  for done, counts in found.packing.envelopes {
    invariant till.opening == night.drawer and values_in(till.retained) == values
    invariant till.envelopes.size == done and every at, envelope in till.envelopes {
      cents_in(envelope) == worth_cents(values, found.packing.envelopes[at])
    }

    till.fill_envelope(counts)
  }

  FilledTill { till, is_best: found.is_best }
}

// Those who worked, and then anyone else who is owed money.
fn people_to_pay(night: Night, balances: Map<Text, Money>) -> List<Text> {
  claim every shift in night.shifts { result.has(shift.person) }
  claim every person, balance in balances { balance <= 0 or result.has(person) }
  claim every person in result { result.count(each => each == person) == 1 }

  crew = night.crew()
  var off = List<Text>()
  for person, balance in balances {
    invariant every other in off {
      not crew.has(other) and off.count(each => each == other) == 1
    }

    if balance > 0 and not crew.has(person) { _ = off.push_unique(person) }
  }

  prove every person, balance in balances { balance <= 0 or crew.has(person) or off.has(person) }
  crew + night.in_turn(off)
}
