// A sheet's opening lines. They show at a glance if the wrong ledger is in use, a night was never
// closed, or a date, a name or a time is mistyped.
import unicode
import ./layout { span_text }
import ./money { Money }
import ./night { Night, Period, Shift }
import ./tally { Standing }

// A longer gap since the last night is pointed out, since it may be a mistyped date.
const usual_gap_days = 14

// So is a longer shift, since it may have a time from the 12-hour clock.
const usual_shift_hours = 12

// `before` is where the ledger stood before this night.
pub fn render(night: Night, before: Standing) -> Text {
  var text = "Tips for {night.date}\n"
  if before.last_date is some(last) {
    text.add("Balances are brought forward from {last}.\n")
    days = night.date.day_number() - last.day_number()
    if days > usual_gap_days {
      text.add("Check the date: this night is {days} days after that one.\n")
    }

    names = newcomers(night, before.balances)
    if not names.is_empty() { text.add("New to the ledger: {names.join(", ")}.\n") }
  } else {
    text.add("This is the first night in the ledger.\n")
  }

  for shift in night.shifts.sorted_by(shift => (unicode.name_key(shift.person), shift.span.start)) {
    doubt = doubt_about(shift, night.periods) else continue
    text.add("Check the hours: {shift.person}'s shift of {span_text(shift.span)} is {doubt}.\n")
  }

  if before.paid_through is some(date) { text.add("Payroll is paid through {date}.\n") }
  text
}

fn newcomers(night: Night, balances: Map<Text, Money>) -> List<Text> {
  claim every person: Text {
    result.has(person)
      == (night.shifts.any(shift => shift.person == person) and not balances.has(person))
  }

  claim every person in result { result.count(each => each == person) == 1 }

  night.crew()
    .filter(person => not balances.has(person))
    .sorted_by(person => unicode.name_key(person))
}

// Says why the shift may have been typed by the 12-hour clock, if it may.
fn doubt_about(shift: Shift, periods: [Period]) -> Text? {
  if shift.role.weight == 0 {
    none
  } else if shift.span.end - shift.span.start > usual_shift_hours * 60 {
    "more than {usual_shift_hours} hours long"
  } else if periods.all(period => shift.span.shared_minutes(period.span) == 0) {
    "in no period"
  } else {
    none
  }
}
