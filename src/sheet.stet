// The sheet that the staff see. It has every number that they need to check it with a calculator.
import unicode
import ./cash { Stack, Till }
import ./heading
import ./layout { balance_text, section, span_text }
import ./money { Money }
import ./night { Night }
import ./payout { Payee, Payout }
import ./shares { Split, Term }
import ./tally { Standing }

pub fn render(night: Night, payout: Payout, before: Standing) -> List<Text> {
  var sections: List<Text> = [heading.render(night, before)]
  for split in payout.splits.sorted_by(split => split.period.span.start) {
    sections.push(period_section(split))
  }

  sections.push(envelope_section(payout))
  sections.push(drawer_section(payout.till))
  sections.push(verdict(payout, night.max_over))
  layout.to_lines(sections.join("\n"))
}

fn period_section(split: Split) -> Text {
  period = split.period
  var rows = List<List<Text>>()
  for share in split.shares {
    if share.terms.is_empty() { continue }
    work = share.terms.map(term => term_text(term)).join(" + ")
    var row: List<Text> = [share.person, work, "{share.points}", "{share.cash}"]
    if period.card is not none { row.push("{share.card}") }
    rows.push(row)
  }

  points = split.shares.sum(share => share.points)
  var title = "{period.name}, {span_text(period.span)}: {period.cash} in tips"
  var heading: List<Text> = ["Name", "Minutes x weight", "Points", "Share"]
  var total: List<Text> = ["Total", "", "{points}", "{split.shares.sum(share => share.cash)}"]
  if period.card is some(card) {
    title.add(", {card.amount} on cards")
    heading.push("Card")
    total.push("{split.shares.sum(share => share.card)}")
  }

  rows.sort_by(row => unicode.name_key(row[0]))
  rows.insert(0, heading)
  rows.push(total)
  section(title, rows, [:left, :left, :right, :right, :right])
}

// Returns text such as "120 x 1 server", or "60 x 0.5 host (added)".
fn term_text(term: Term) -> Text {
  weight = term.role.weight.text().without_trailing_zeros()
  "{term.minutes} x {weight} {term.role.name}{if term.is_added { " (added)" } else { "" }}"
}

fn value_text(value: Money) -> Text { Text(value.text().trim_suffix(".00")) }

fn contents_text(envelope: [Stack]) -> Text {
  terms = envelope
    .filter(stack => stack.count > 0)
    .map(stack => "{value_text(stack.value)}x{stack.count}")
  if terms.is_empty() { "empty" } else { terms.join(" + ") }
}

fn envelope_section(payout: Payout) -> Text {
  payees = payout.payees
  var rows = List.filled_by(
    payees.size,
    at => payee_row(payees[at]) + [contents_text(payout.till.envelopes[at])],
  )

  rows.sort_by(row => unicode.name_key(row[0]))
  rows.insert(0, ["Name", "Earned", "Brought", "Due", "Paid", "Carried", "Value x count"])
  rows.push(payee_row(Payee {
    person: "Total",
    brought_forward: payees.sum(payee => payee.brought_forward),
    earned: payees.sum(payee => payee.earned),
    paid: payees.sum(payee => payee.paid),
    card: payees.sum(payee => payee.card),
  }))

  alignments: List<unicode.Align> = [:left, :right, :right, :right, :right, :right]
  section("Envelopes", rows, alignments)
}

// Says whether the envelopes are exact, and if not, why.
fn verdict(payout: Payout, max_over: Money) -> Text {
  if payout.payees.all(payee => payee.carried() == 0) { return "Every envelope is exact.\n" }

  gap = payout.payees.sum(payee => max(payee.due(), 0)) - cash.total(payout.till.opening)
  warning = if gap > 0 { "The drawer holds {gap} less than is due.\n" } else { "" }
  if payout.is_best {
    "{warning}No way of filling the envelopes comes closer, with none more than {max_over} over.\n"
  } else {
    "{warning}This is the closest that the search found. It didn't try every way.\n"
  }
}

fn payee_row(payee: Payee) -> List<Text> {
  [
    payee.person,
    "{payee.earned}",
    "{payee.brought_forward}",
    "{payee.due()}",
    "{payee.paid}",
    balance_text(payee.carried()),
  ]
}

fn drawer_section(till: Till) -> Text {
  var rows: List<List<Text>> = [["Value", "Opening", "Paid", "Retained"]]
  for kind, stack in till.opening {
    paid = till.envelopes.sum(envelope => envelope[kind].count)
    rows.push([value_text(stack.value), "{stack.count}", "{paid}", "{till.retained[kind].count}"])
  }

  all_paid = till.envelopes.sum(envelope => cash.total(envelope))
  rows.push(["Cash", "{cash.total(till.opening)}", "{all_paid}", "{cash.total(till.retained)}"])
  section("Drawer", rows, [:right, :right, :right, :right])
}
