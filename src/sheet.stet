// The sheet that the staff see. It has every number that they need to check it with a calculator.
import time
import unicode
import ./cash { Stack, Till }
import ./fields { clock_text }
import ./layout { balance_text, section }
import ./money { Money }
import ./night { Night, Period, Shift, Span }
import ./payout { Payee, Payout }
import ./shares { Split, Term }

// A longer gap since the last night is pointed out, since it may be a mistyped date.
const usual_gap_days = 14

// So is a longer shift, since it may have a time from the 12-hour clock.
const usual_shift_hours = 12

// `previous`, `balances` and `paid_through` are the ledger's, from before this night.
pub fn render(
  night: Night,
  payout: Payout,
  previous: time.Date?,
  balances: Map<Text, Money>,
  paid_through: time.Date?,
) -> List<Text> {
  var top = "Tips for {payout.date}\n{origin(night, previous, balances)}{hours_warnings(night)}"
  if paid_through is some(date) { top.add("Payroll is paid through {date}.\n") }
  var sections: List<Text> = [top]
  for split in payout.splits.sorted_by(split => split.period.span.start) {
    sections.push(period_section(split))
  }

  sections.push(envelope_section(payout))
  sections.push(drawer_section(payout.till))
  sections.push(verdict(payout, night.max_over))
  layout.to_lines(sections.join("\n"))
}

// Shows at a glance if the wrong ledger is in use, a night was never closed, or a date or a name is
// mistyped.
fn origin(night: Night, previous: time.Date?, balances: Map<Text, Money>) -> Text {
  last = previous else return "This is the first night in the ledger.\n"
  var text = "Balances are brought forward from {last}.\n"
  days = night.date.day_number() - last.day_number()
  if days > usual_gap_days {
    text.add("Check the date: this night is {days} days after that one.\n")
  }

  names = newcomers(night, balances)
  if not names.is_empty() { text.add("New to the ledger: {names.join(", ")}.\n") }
  text
}

fn newcomers(night: Night, balances: Map<Text, Money>) -> List<Text> {
  claim every person: Text {
    result.has(person)
      == (night.shifts.any(shift => shift.person == person) and not balances.has(person))
  }

  claim every person in result { result.count(each => each == person) == 1 }

  night.crew()
    .filter(person => not balances.has(person))
    .sorted_by(person => unicode.name_key(person))
}

// Points out the shifts that may have been typed by the 12-hour clock.
fn hours_warnings(night: Night) -> Text {
  var text = ""
  for shift in night.shifts.sorted_by(shift => (unicode.name_key(shift.person), shift.span.start)) {
    doubt = doubt_about(shift, night.periods) else continue
    text.add("Check the hours: {shift.person}'s shift of {span_text(shift.span)} is {doubt}.\n")
  }

  text
}

fn doubt_about(shift: Shift, periods: [Period]) -> Text? {
  if shift.role.weight == 0 {
    none
  } else if shift.span.end - shift.span.start > usual_shift_hours * 60 {
    "more than {usual_shift_hours} hours long"
  } else if periods.all(period => shift.span.shared_minutes(period.span) == 0) {
    "in no period"
  } else {
    none
  }
}

fn span_text(span: Span) -> Text { "{clock_text(span.start)}-{clock_text(span.end)}" }

fn period_section(split: Split) -> Text {
  period = split.period
  var rows = List<List<Text>>()
  for share in split.shares {
    if share.terms.is_empty() { continue }
    work = share.terms.map(term => term_text(term)).join(" + ")
    var row: List<Text> = [share.person, work, "{share.points}", "{share.cash}"]
    if period.card is not none { row.push("{share.card}") }
    rows.push(row)
  }

  points = split.shares.sum(share => share.points)
  var title = "{period.name}, {span_text(period.span)}: {period.cash} in tips"
  var heading: List<Text> = ["Name", "Minutes x weight", "Points", "Share"]
  var total: List<Text> = ["Total", "", "{points}", "{split.shares.sum(share => share.cash)}"]
  if period.card is some(card) {
    title.add(", {card.amount} on cards")
    heading.push("Card")
    total.push("{split.shares.sum(share => share.card)}")
  }

  rows.sort_by(row => unicode.name_key(row[0]))
  rows.insert(0, heading)
  rows.push(total)
  section(title, rows, [:left, :left, :right, :right, :right])
}

// Returns text such as "120 x 1 server", or "60 x 0.5 host (added)".
fn term_text(term: Term) -> Text {
  weight = term.role.weight.text().without_trailing_zeros()
  "{term.minutes} x {weight} {term.role.name}{if term.is_added { " (added)" } else { "" }}"
}

fn value_text(value: Money) -> Text { Text(value.text().trim_suffix(".00")) }

fn contents_text(envelope: [Stack]) -> Text {
  terms = envelope
    .filter(stack => stack.count > 0)
    .map(stack => "{value_text(stack.value)}x{stack.count}")
  if terms.is_empty() { "empty" } else { terms.join(" + ") }
}

fn envelope_section(payout: Payout) -> Text {
  payees = payout.payees
  var rows = List.filled_by(
    payees.size,
    at => payee_row(payees[at]) + [contents_text(payout.till.envelopes[at])],
  )

  rows.sort_by(row => unicode.name_key(row[0]))
  rows.insert(0, ["Name", "Earned", "Brought", "Due", "Paid", "Carried", "Value x count"])
  rows.push(payee_row(Payee {
    person: "Total",
    brought_forward: payees.sum(payee => payee.brought_forward),
    earned: payees.sum(payee => payee.earned),
    paid: payees.sum(payee => payee.paid),
    card: payees.sum(payee => payee.card),
  }))

  alignments: List<unicode.Align> = [:left, :right, :right, :right, :right, :right]
  section("Envelopes", rows, alignments)
}

// Says whether the envelopes are exact, and if not, why.
fn verdict(payout: Payout, max_over: Money) -> Text {
  if payout.payees.all(payee => payee.carried() == 0) { return "Every envelope is exact.\n" }

  gap = payout.payees.sum(payee => max(payee.due(), 0)) - cash.total(payout.till.opening)
  warning = if gap > 0 { "The drawer holds {gap} less than is due.\n" } else { "" }
  if payout.is_best {
    "{warning}No way of filling the envelopes comes closer, with none more than {max_over} over.\n"
  } else {
    "{warning}This is the closest that the search found. It didn't try every way.\n"
  }
}

fn payee_row(payee: Payee) -> List<Text> {
  [
    payee.person,
    "{payee.earned}",
    "{payee.brought_forward}",
    "{payee.due()}",
    "{payee.paid}",
    balance_text(payee.carried()),
  ]
}

fn drawer_section(till: Till) -> Text {
  var rows: List<List<Text>> = [["Value", "Opening", "Paid", "Retained"]]
  for kind, stack in till.opening {
    paid = till.envelopes.sum(envelope => envelope[kind].count)
    rows.push([value_text(stack.value), "{stack.count}", "{paid}", "{till.retained[kind].count}"])
  }

  all_paid = till.envelopes.sum(envelope => cash.total(envelope))
  rows.push(["Cash", "{cash.total(till.opening)}", "{all_paid}", "{cash.total(till.retained)}"])
  section("Drawer", rows, [:right, :right, :right, :right])
}
