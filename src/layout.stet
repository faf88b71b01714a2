// The tables and wording that the sheet, the statement and the list of balances share.
import printf
import unicode
import ./fields { clock_text }
import ./money { Money }
import ./night { Span }

// A table below its title.
pub fn section(title: Str, rows: [List<Text>], alignments: [unicode.Align]) -> Text {
  var text = "{title}\n"
  for line in unicode.format_table(rows, alignments).lines() { text.add("  {line}\n") }
  text
}

pub fn balance_text(balance: Money) -> Text {
  if balance > 0 { "{balance} short" } else if balance < 0 { "{-balance} over" } else { "even" }
}

pub fn span_text(span: Span) -> Text { "{clock_text(span.start)}-{clock_text(span.end)}" }

// The ledger keeps what was printed as a list of lines.
pub fn to_lines(text: Str) -> List<Text> { text.lines().map(line => Text(line)) }

// The lines may come from a ledger that someone has edited.
pub fn reprint(lines: [Text]) -> Text {
  lines.map(line => printf.replace_control_chars(line) + "\n").join("")
}
