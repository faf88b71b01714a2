// Prints who is over or short.
import time
import unicode
import ./layout { balance_text, section }
import ./money { Money }

pub fn render(date: time.Date, balances: Map<Text, Money>) -> Text {
  var rows = List<List<Text>>()
  for person, balance in balances {
    if balance != 0 { rows.push([person, balance_text(balance)]) }
  }

  rows.sort_by(row => unicode.name_key(row[0]))
  rows.push(["Total", balance_text(balances.values().sum(balance => balance))])
  section("Balances after {date}", rows, [:left, :right])
}
