// Closes a night: from the text of its file to a new page in the ledger.
import ./ledger { ClosedNight, Entry, Ledger, Payroll }
import ./money { Amount }
import ./night { Night }
import ./night_file
import ./payout { Payee, has_sharers }
import ./search
import ./shares
import ./sheet
import ./tally { owed_cents, unpaid_cents }

pub fn close(edit book: Ledger, night_text: Str, search_steps: Int = search.default_steps) {
  // A night that can be read is accepted if it's the latest and its tips have someone to go to.
  claim if night_file.parse(night_text, tally.balances(old book).keys()) returns night {
    succeeds
      == ((every closed in (old book).nights { closed.date < night.date }) and has_sharers(night))
  }

  // Closing adds one night, and never changes an earlier one, or a payroll.
  claim book.payrolls == (old book).payrolls
  claim if fails { book.nights == (old book).nights }
  claim if succeeds {
    book.nights.size == (old book).nights.size + 1
      and book.nights[..book.nights.size - 1] == (old book).nights
  }

  // The new night has the date, the amounts and the sheet of one payout, which is this text's.
  claim if succeeds {
    night = night_file.parse(night_text, tally.balances(old book).keys())
    settled = payout.settle(night, tally.balances(old book), search_steps)
    closed = book.nights[book.nights.size - 1]
    closed.date == night.date
      and are_recorded(settled.payees, closed.entries)
      and closed.sheet == sheet.render(night, settled, tally.standing(old book))
      and is_carried_forward(settled.payees, (old book).nights, book.nights, book.payrolls)
  }

  // What I carry tonight is what I bring to the next night, whatever that night holds.
  claim if succeeds {
    night = night_file.parse(night_text, tally.balances(old book).keys())
    tonight = payout.settle(night, tally.balances(old book), search_steps)
    every next_night: Night {
      if tally.balances(book) returns carried and payout.settle(next_night, carried) returns next {
        every payee in tonight.payees {
          every later in next.payees {
            if later.person == payee.person { later.brought_forward == payee.carried() }
          }
        }
      }
    }
  }

  before = tally.standing(book)
  night = night_file.parse(night_text, before.balances.keys())
  book.check_is_next(night.date)
  settled = payout.settle(night, before.balances, search_steps)
  book.record(ClosedNight {
    date: night.date,
    entries: settled.payees.map(payee => entry_for(payee)),
    sheet: sheet.render(night, settled, before),
  })

  proof recording_carries_forward(settled.payees, (old book).nights, book.nights, book.payrolls)
}

spec fn are_recorded(payees: [Payee], entries: [Entry]) -> Bool {
  entries.size == payees.size and every at, payee in payees {
    entry = entries[at]
    entry.person == payee.person
      and entry.earned == payee.earned
      and entry.paid == payee.paid
      and entry.card == payee.card
  }
}

// Each payee's balance goes from what they brought to what they carry, and nobody else's changes.
spec fn is_carried_forward(
  payees: [Payee],
  before: [ClosedNight],
  after: [ClosedNight],
  payrolls: [Payroll],
) -> Bool {
  (every payee in payees {
    owed_cents(before, payrolls, payee.person) == payee.brought_forward.units
      and owed_cents(after, payrolls, payee.person)
        == payee.brought_forward.units + payee.earned.units - payee.paid.units
  })
    and (every person: Text {
      payees.any(payee => payee.person == person)
        or owed_cents(after, payrolls, person) == owed_cents(before, payrolls, person)
    })
}

fn entry_for(payee: Payee) -> Entry {
  Entry {
    person: payee.person,
    earned: Amount.of(payee.earned) else panic("nobody earns more than the night's tips"),
    paid: Amount.of(payee.paid) else panic("nobody is paid more than the drawer holds"),
    card: Amount.of(payee.card) else panic("nobody earns more than the night's tips"),
  }
}

proof fn recording_carries_forward(
  payees: [Payee],
  before: [ClosedNight],
  after: [ClosedNight],
  payrolls: [Payroll],
) {
  require after.size == before.size + 1 and after[..before.size] == before
  require are_recorded(payees, after[before.size].entries)
  require every payee in payees {
    payee.brought_forward.units == owed_cents(before, payrolls, payee.person)
  }

  require every payee in payees { payees.count(each => each.person == payee.person) == 1 }
  claim is_carried_forward(payees, before, after, payrolls)

  entries = after[before.size].entries

  prove every at, payee in payees {
    unpaid_cents(entries, payee.person) == payee.earned.units - payee.paid.units
  } by {
    own_entry(payees, entries, at)
  }
}

proof fn own_entry(payees: [Payee], entries: [Entry], at: Int) {
  require are_recorded(payees, entries)
  require 0 <= at < payees.size and payees.count(each => each.person == payees[at].person) == 1
  claim unpaid_cents(entries, payees[at].person) == payees[at].earned.units - payees[at].paid.units
}
