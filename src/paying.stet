// Pays a payroll, by drawing up its statement and adding a Payroll to the ledger. It does for a
// payroll what closing.stet does for a night.
import time
import ./ledger { Ledger, Payroll, Short }
import ./money { Owed }
import ./statement { Row, column_cents, draw_up, own_row }
import ./statement_text
import ./tally { least_cents, owed_cents, short_cents, total_cents }

// The person's card tips from the nights that no payroll covers.
spec fn waiting_cents(book: Ledger, person: Text) -> Int {
  total_cents(
    book.nights.filter(night => not book.is_covered(night.date)),
    person,
    entry => entry.card,
  )
}

spec fn balance_cents(book: Ledger, person: Text) -> Int {
  owed_cents(book.nights, book.payrolls, person)
}

pub fn pay(edit book: Ledger, date: time.Date) {
  claim succeeds == ((old book).is_closed(date) and not (old book).is_covered(date))

  // Paying adds one payroll, with the statement for that date, and changes nothing else.
  claim book.nights == (old book).nights
  claim if fails { book.payrolls == (old book).payrolls }
  claim if succeeds {
    count = (old book).payrolls.size
    book.payrolls.size == count + 1
      and book.payrolls[..count] == (old book).payrolls
      and book.payrolls[count].through == date
      and book.payrolls[count].statement == statement_text.render(draw_up(old book, date))
  }

  // No tip is paid twice or lost: my Short comes off my balance, and my Card off what's waiting.
  claim if succeeds {
    rows = draw_up(old book, date).rows
    every person: Text {
      balance_cents(book, person)
        == balance_cents(old book, person) - column_cents(rows, person, row => row.short)
    }
  }

  claim if succeeds {
    rows = draw_up(old book, date).rows
    every person: Text {
      waiting_cents(book, person)
        == waiting_cents(old book, person) - column_cents(rows, person, row => row.card)
    }
  }

  // Payroll never puts me over, or further over, even if the later nights are then undone.
  claim every person: Text {
    every count in 1..=book.nights.size {
      if book.nights[count - 1].date >= date {
        owed_cents(book.nights[..count], book.payrolls, person)
          >= min(owed_cents(book.nights[..count], (old book).payrolls, person), 0)
      }
    }
  }

  statement = draw_up(book, date)
  spec (start, end) = book.nights_to_pay(date)
  book.record_payroll(Payroll {
    through: date,
    shorts: shorts_for(statement.rows),
    statement: statement_text.render(statement),
  })

  prove every person: Text {
    column_cents(statement.rows, person, row => row.short)
        == max(least_cents(old book, person, end, book.nights.size), 0)
      and column_cents(statement.rows, person, row => row.card)
        == total_cents(book.nights[start..end], person, entry => entry.card)
  } by {
    own_row(statement.rows, old book, start, end, person)
  }

  prove every person: Text {
    waiting_cents(book, person)
      == waiting_cents(old book, person)
        - total_cents(book.nights[start..end], person, entry => entry.card)
  } by {
    rest_is_waiting(old book, start, person)
    rest_is_waiting(book, end, person)
  }

  prove every person: Text {
    book.payrolls.sum(each => short_cents(each.shorts, person))
      == (old book).payrolls.sum(each => short_cents(each.shorts, person))
        + column_cents(statement.rows, person, row => row.short)
  }
}

proof fn rest_is_waiting(book: Ledger, covered: Int, person: Text) {
  require 0 <= covered <= book.nights.size
  require every at, night in book.nights { (at < covered) == book.is_covered(night.date) }
  claim waiting_cents(book, person)
    == total_cents(book.nights[covered..], person, entry => entry.card)

  prove book.nights == book.nights[..covered] + book.nights[covered..]
  prove book.nights[..covered].filter(night => not book.is_covered(night.date)) == []
}

fn shorts_for(rows: [Row]) -> List<Short> {
  claim every person: Text {
    short_cents(result, person) == column_cents(rows, person, row => row.short)
  }

  rows.map(row => Short {
    person: row.person,
    amount: Owed.of(row.short) else panic("nobody is short by more than every night's tips"),
  })
}
