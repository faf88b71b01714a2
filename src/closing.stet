// Closes a night: from the text of its file to a new page in the ledger.
import ./ledger { ClosedNight, Entry, Ledger }
import ./money { Amount }
import ./night_file
import ./payout { Payee }
import ./shares { can_be_shared }
import ./sheet

pub fn close(edit book: Ledger, night_text: Str) {
  // A night that can be read is accepted if it's the latest and its tips have someone to go to.
  claim if night_file.parse(night_text, (old book).balances().keys()) returns night {
    succeeds
      == ((every closed in (old book).nights { closed.date < night.date })
        and (every period in night.periods { can_be_shared(period, night.shifts) }))
  }

  // Closing adds one night, and never changes an earlier one.
  claim if fails { book.nights == (old book).nights }
  claim if succeeds {
    book.nights.size == (old book).nights.size + 1
      and book.nights[..book.nights.size - 1] == (old book).nights
  }

  balances = book.balances()
  night = night_file.parse(night_text, balances.keys())
  book.check_is_next(night.date)
  settled = payout.settle(night, balances)
  book.record(ClosedNight {
    date: night.date,
    entries: settled.payees.map(payee => entry_for(payee)),
    sheet: sheet.render(night, settled, book.last_date()).lines().map(line => Text(line)),
  })
}

fn entry_for(payee: Payee) -> Entry {
  Entry {
    person: payee.person,
    earned: Amount.of(payee.earned) else panic("nobody earns more than the night's tips"),
    paid: Amount.of(payee.paid) else panic("nobody is paid more than the drawer holds"),
  }
}
