// Counts a short shift as a minimum length, by adding minutes after its end.
import ./night { Minute, Shift }

// Returns the same shifts, each with its added minutes.
pub fn top_up(shifts: [Shift], minimum: Minute, day_end: Minute) -> List<Shift> {
  shifts.map(shift => Shift { ..shift, added: minutes_to_add(shift, shifts, minimum, day_end) })
}

fn minutes_to_add(shift: Shift, shifts: [Shift], minimum: Minute, day_end: Minute) -> Minute {
  if shift.span.end - shift.span.start >= minimum { return 0 }

  var latest_end = day_end
  for other in shifts {
    if other.person == shift.person and other.span.start >= shift.span.end {
      latest_end = min(latest_end, other.span.start)
    }
  }

  if latest_end <= shift.span.end { return 0 }
  max(min(unbroken_start(shift, shifts) + minimum, latest_end) - shift.span.end, 0)
}

// Shifts of one person with no gap between them count as one, from the first one's start.
fn unbroken_start(shift: Shift, shifts: [Shift]) -> Minute {
  var start = shift.span.start
  loop {
    earlier = shifts.first_where(
      other => other.person == shift.person and other.span.start < start <= other.span.end
    ) else return start
    start = earlier.span.start
  }
}
