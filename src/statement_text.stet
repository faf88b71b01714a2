// Prints a payroll's statement.
import unicode
import ./layout { section }
import ./statement { Row, Statement }

pub fn render(statement: Statement) -> List<Text> {
  people = statement.rows.sorted_by(row => unicode.name_key(row.person))
  var rows = people.map(row => statement_row(row))
  rows.insert(0, ["Name", "Brought", "Cash", "Handed", "Short", "Card", "Pay"])
  rows.push(statement_row(Row {
    person: "Total",
    brought: people.sum(row => row.brought),
    cash: people.sum(row => row.cash),
    handed: people.sum(row => row.handed),
    short: people.sum(row => row.short),
    card: people.sum(row => row.card),
  }))

  alignments: List<unicode.Align> = [:left, :right, :right, :right, :right, :right, :right]
  layout.to_lines(section("Payroll for {statement.first} to {statement.last}", rows, alignments))
}

fn statement_row(row: Row) -> List<Text> {
  amounts = [row.brought, row.cash, row.handed, row.short, row.card, row.pay()]
  [row.person] + amounts.map(amount => "{amount}")
}
