// Pays a payroll: from its last night's date to a new record in the ledger.
import time
import ./ledger { Ledger, Payroll, Short }
import ./money { Owed }
import ./payroll { Row, Statement }
import ./sheet

pub fn pay(edit book: Ledger, date: time.Date) {
  statement = payroll.draw_up(book, date)
  book.record_payroll(Payroll {
    through: date,
    shorts: statement.rows.map(row => short_for(row)),
    statement: statement_lines(statement),
  })
}

fn statement_lines(statement: Statement) -> List<Text> {
  sheet.render_statement(statement).lines().map(line => Text(line))
}

fn short_for(row: Row) -> Short {
  amount = Owed.of(row.short) else panic("nobody is short by more than every night's tips")
  Short { person: row.person, amount }
}
