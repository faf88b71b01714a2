// The sheet that the staff see. It has every number that they need to check it with a calculator.
import unicode
import ./fields { clock_text }
import ./night { Night, Period, Shift }
import ./payout { Payout }
import ./shares { Split }

pub fn render(night: Night, payout: Payout) -> Text {
  var sections: List<Text> = ["Tips for {payout.date}\n"]
  for split in payout.splits.sorted_by(split => split.period.span.start) {
    sections.push(period_section(split, night.shifts))
  }

  sections.join("\n")
}

fn section(title: Str, rows: [List<Text>], alignments: [unicode.Align]) -> Text {
  var text = "{title}\n"
  for line in unicode.format_table(rows, alignments).lines() { text.add("  {line}\n") }
  text
}

fn period_section(split: Split, shifts: [Shift]) -> Text {
  period = split.period
  var rows: List<List<Text>> = [["Name", "Minutes x weight", "Points", "Share"]]
  for share in split.shares.sorted_by(share => unicode.name_key(share.person)) {
    work = work_text(share.person, period, shifts)
    if not work.is_empty() {
      rows.push([share.person, work, "{share.points}", "{share.amount}"])
    }
  }

  points = split.shares.sum(share => share.points)
  rows.push(["Total", "", "{points}", "{split.shares.sum(share => share.amount)}"])
  hours = "{clock_text(period.span.start)}-{clock_text(period.span.end)}"
  section("{period.name}, {hours}: {period.tips} in tips", rows, [:left, :left, :right, :right])
}

// Returns text such as "120 x 1 server + 60 x 0.5 host", which is empty if they weren't there.
fn work_text(person: Text, period: Period, shifts: [Shift]) -> Text {
  var terms = List<Text>()
  for shift in shifts.filter(shift => shift.person == person).sorted_by(shift => shift.span.start) {
    minutes = shift.span.shared_minutes(period.span)
    weight = shift.weight.text().without_trailing_zeros()
    if minutes > 0 { terms.push("{minutes} x {weight} {shift.role}") }
  }

  terms.join(" + ")
}
