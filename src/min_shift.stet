// Counts a short shift as a minimum length, by adding minutes after its end.
import ./night { Minute, Role, Shift, Weight }

spec fn is_at_work(person: Text, minute: Int, shifts: [Shift]) -> Bool {
  any shift in shifts {
    shift.person == person and shift.span.start <= minute < shift.span.end
  }
}

// The person came in at `start`, and has had no gap from then until this shift began.
spec fn came_in_at(start: Int, shift: Shift, shifts: [Shift]) -> Bool {
  start <= shift.span.start
    and not is_at_work(shift.person, start - 1, shifts)
    and (every minute in start..shift.span.start { is_at_work(shift.person, minute, shifts) })
}

// The minimum, the day or the gap before the person's next shift is over by this time.
spec fn must_stop(time: Int, shift: Shift, shifts: [Shift], due_end: Int, day_end: Int) -> Bool {
  time >= due_end or time >= day_end or any next in shifts {
    next.person == shift.person and shift.span.end <= next.span.start <= time
  }
}

// Minutes are added until they must stop, and no further.
spec fn is_right(added: Int, shift: Shift, shifts: [Shift], minimum: Int, day_end: Int) -> Bool {
  end = shift.span.end + added
  every start: Int {
    if came_in_at(start, shift, shifts) {
      must_stop(end, shift, shifts, start + minimum, day_end)
        and (added == 0 or not must_stop(end - 1, shift, shifts, start + minimum, day_end))
    }
  }
}

// The person's shifts from `start` on, up to and including this one.
spec fn is_already_worked(other: Shift, start: Int, shift: Shift) -> Bool {
  other.person == shift.person and start <= other.span.start <= shift.span.start
}

spec fn ranks_no_higher(other: Shift, best: Shift) -> Bool {
  other.role.weight < best.role.weight
    or (other.role.weight == best.role.weight and other.span.start <= best.span.start)
}

// Of the roles worked since coming in, it has the highest weight, and is the latest that does.
spec fn is_right_role(role: Role, shift: Shift, shifts: [Shift]) -> Bool {
  every start: Int {
    if came_in_at(start, shift, shifts) {
      any best in shifts {
        is_already_worked(best, start, shift) and best.role == role and every other in shifts {
          not is_already_worked(other, start, shift) or ranks_no_higher(other, best)
        }
      }
    }
  }
}

// No minute, worked or added, is in two of one person's shifts.
pub spec fn are_apart(shifts: [Shift]) -> Bool {
  every at, one in shifts {
    every other_at, other in shifts {
      at == other_at
        or one.person != other.person
        or one.span.end + one.added <= other.span.start
        or other.span.end + other.added <= one.span.start
    }
  }
}

// Returns the same shifts, each with its added minutes.
pub fn top_up(shifts: [Shift], minimum: Minute, day_end: Minute) -> List<Shift> {
  claim result.size == shifts.size and every at, shift in shifts {
    result[at] == Shift { ..shift, added: result[at].added, added_role: result[at].added_role }
      and is_right(result[at].added, shift, shifts, minimum, day_end)
  }

  claim every at, shift in shifts {
    result[at].added == 0 or is_right_role(result[at].added_role, shift, shifts)
  }

  // No minute counts twice.
  claim if are_apart(shifts) { are_apart(result) }

  // A shift never counts for more than the minimum unless it was really that long.
  claim every shift in result {
    shift.added == 0 or shift.span.end + shift.added - shift.span.start <= minimum
  }

  shifts.map(shift => {
    added = minutes_to_add(shift, shifts, minimum, day_end)
    Shift {
      ..shift,
      added,
      added_role: if added > 0 { best_role(shift, shifts) } else { shift.role },
    }
  })
}

fn best_role(shift: Shift, shifts: [Shift]) -> Role {
  claim if shifts.has(shift) { is_right_role(result, shift, shifts) }

  start = unbroken_start(shift, shifts)
  var best = shift
  for done, other in shifts {
    invariant is_already_worked(best, start, shift) and (best == shift or shifts.has(best))
    invariant every seen in shifts[..done] {
      not is_already_worked(seen, start, shift) or ranks_no_higher(seen, best)
    }

    is_worked = other.person == shift.person and start <= other.span.start <= shift.span.start
    if is_worked and rank(other) > rank(best) { best = other }
  }

  prove every time: Int {
    if came_in_at(time, shift, shifts) { time == start }
  }

  best.role
}

fn rank(shift: Shift) -> (Weight, Minute) { (shift.role.weight, shift.span.start) }

fn minutes_to_add(shift: Shift, shifts: [Shift], minimum: Minute, day_end: Minute) -> Minute {
  claim is_right(result, shift, shifts, minimum, day_end)
  claim result == 0 or shift.span.end + result - shift.span.start <= minimum
  claim every next in shifts {
    if next.person == shift.person and next.span.start >= shift.span.end {
      shift.span.end + result <= next.span.start
    }
  }

  if shift.span.end - shift.span.start >= minimum { return 0 }

  var latest_end = day_end
  for other in shifts {
    if other.person == shift.person and other.span.start >= shift.span.end {
      latest_end = min(latest_end, other.span.start)
    }
  }

  if latest_end <= shift.span.end { return 0 }
  max(min(unbroken_start(shift, shifts) + minimum, latest_end) - shift.span.end, 0)
}

// Shifts of one person with no gap between them count as one, from the first one's start.
fn unbroken_start(shift: Shift, shifts: [Shift]) -> Minute {
  claim result <= shift.span.start and not is_at_work(shift.person, result - 1, shifts)
  claim every minute in result..shift.span.start { is_at_work(shift.person, minute, shifts) }

  var start = shift.span.start
  loop {
    earlier = shifts.first_where(
      other => other.person == shift.person and other.span.start < start <= other.span.end
    ) else return start
    start = earlier.span.start
  }
}
