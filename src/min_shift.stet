// Counts a short shift as a minimum length, by adding minutes after its end.
import ./night { AddedTime, Minute, Role, Shift, Span, Weight }

// A gap of this many minutes or more starts a new minimum. A shorter one is a break.
const long_gap = 60

// When the shift stops counting, which is after its added minutes if it has any.
spec fn counted_end(shift: Shift) -> Int { shift.added?.span.end else shift.span.end }

// A shift that began at this time would count as one with an earlier shift of the person's.
spec fn would_join(person: Text, time: Int, shifts: [Shift]) -> Bool {
  any shift in shifts {
    shift.person == person and shift.span.start < time and time - shift.span.end < 60
  }
}

// The person came in at `start`, and has had no gap of an hour from then until this shift began.
spec fn came_in_at(start: Int, shift: Shift, shifts: [Shift]) -> Bool {
  start <= shift.span.start
    and not would_join(shift.person, start, shifts)
    and (every time in start + 1..=shift.span.start { would_join(shift.person, time, shifts) })
}

// The minimum, the day or the gap before the person's next shift is over by this time.
spec fn must_stop(time: Int, shift: Shift, shifts: [Shift], due_end: Int, day_end: Int) -> Bool {
  time >= due_end or time >= day_end or any next in shifts {
    next.person == shift.person and shift.span.end <= next.span.start <= time
  }
}

// Minutes are added until they must stop, and no further.
spec fn is_right_end(end: Int, shift: Shift, shifts: [Shift], minimum: Int, day_end: Int) -> Bool {
  every start: Int {
    if came_in_at(start, shift, shifts) {
      must_stop(end, shift, shifts, start + minimum, day_end)
        and (end == shift.span.end
          or not must_stop(end - 1, shift, shifts, start + minimum, day_end))
    }
  }
}

// The person's shifts from `start` on, up to and including this one.
spec fn is_already_worked(other: Shift, start: Int, shift: Shift) -> Bool {
  other.person == shift.person and start <= other.span.start <= shift.span.start
}

spec fn ranks_no_higher(other: Shift, best: Shift) -> Bool {
  other.role.weight < best.role.weight
    or (other.role.weight == best.role.weight and other.span.start <= best.span.start)
}

// Of the roles worked since coming in, it has the highest weight, and is the latest that does.
spec fn is_right_role(role: Role, shift: Shift, shifts: [Shift]) -> Bool {
  every start: Int {
    if came_in_at(start, shift, shifts) {
      any best in shifts {
        is_already_worked(best, start, shift) and best.role == role and every other in shifts {
          not is_already_worked(other, start, shift) or ranks_no_higher(other, best)
        }
      }
    }
  }
}

// No minute, worked or added, is in two of one person's shifts.
pub spec fn are_apart(shifts: [Shift]) -> Bool {
  every at, one in shifts {
    every other_at, other in shifts {
      at == other_at
        or one.person != other.person
        or counted_end(one) <= other.span.start
        or counted_end(other) <= one.span.start
    }
  }
}

// Returns the same shifts, each with its added minutes.
pub fn top_up(shifts: [Shift], minimum: Minute, day_end: Minute) -> List<Shift> {
  claim result.size == shifts.size and every at, shift in shifts {
    result[at] == Shift { ..shift, added: result[at].added }
      and is_right_end(counted_end(result[at]), shift, shifts, minimum, day_end)
  }

  claim every at, shift in shifts {
    if result[at].added is some(added) { is_right_role(added.role, shift, shifts) }
  }

  // No minute counts twice.
  claim if are_apart(shifts) { are_apart(result) }

  // A shift never counts for more than the minimum unless it was really that long.
  claim every shift in result {
    shift.added is none or counted_end(shift) - shift.span.start <= minimum
  }

  shifts.map(shift => {
    end = shift.span.end + minutes_to_add(shift, shifts, minimum, day_end)
    added = if end > shift.span.end {
      AddedTime { role: best_role(shift, shifts), span: Span { start: shift.span.end, end } }
    } else {
      none
    }

    Shift { ..shift, added }
  })
}

fn best_role(shift: Shift, shifts: [Shift]) -> Role {
  claim if shifts.has(shift) { is_right_role(result, shift, shifts) }

  start = first_start(shift, shifts)
  var best = shift
  for done, other in shifts {
    invariant is_already_worked(best, start, shift) and (best == shift or shifts.has(best))
    invariant every seen in shifts[..done] {
      not is_already_worked(seen, start, shift) or ranks_no_higher(seen, best)
    }

    is_worked = other.person == shift.person and start <= other.span.start <= shift.span.start
    if is_worked and rank(other) > rank(best) { best = other }
  }

  best.role
}

fn rank(shift: Shift) -> (Weight, Minute) { (shift.role.weight, shift.span.start) }

fn minutes_to_add(shift: Shift, shifts: [Shift], minimum: Minute, day_end: Minute) -> Minute {
  claim is_right_end(shift.span.end + result, shift, shifts, minimum, day_end)
  claim result == 0 or shift.span.end + result - shift.span.start <= minimum
  claim every next in shifts {
    if next.person == shift.person and next.span.start >= shift.span.end {
      shift.span.end + result <= next.span.start
    }
  }

  // The last line would give 0 for such a shift too. But most are this long, and returning here
  // saves looking through all the others.
  if shift.span.end - shift.span.start >= minimum { return 0 }

  var latest_end = day_end
  for other in shifts {
    if other.person == shift.person and other.span.start >= shift.span.end {
      latest_end = min(latest_end, other.span.start)
    }
  }

  // With no room to add minutes, this saves `first_start` a slow walk back through unbroken shifts.
  if latest_end <= shift.span.end { return 0 }
  max(min(first_start(shift, shifts) + minimum, latest_end) - shift.span.end, 0)
}

// Shifts of one person with no long gap between them count as one. Returns the first one's start.
fn first_start(shift: Shift, shifts: [Shift]) -> Minute {
  claim came_in_at(result, shift, shifts)

  own = shifts.filter_map(other => if other.person == shift.person { other.span } else { none })
  var start = shift.span.start

  // Going back as far as possible each time keeps this quick, even for hundreds of tiny shifts.
  loop {
    earlier = own
        .filter(span => span.start < start < span.end + long_gap)
        .min_by(span => span.start)
      else return start
    start = earlier.start
  }
}

pub spec fn is_counted(person: Text, minute: Int, shifts: [Shift]) -> Bool {
  any shift in shifts {
    shift.person == person and shift.span.start <= minute < counted_end(shift)
  }
}

// The shift lasts under an hour, from the end of one of its person's shifts to the start of
// another.
pub spec fn fills_a_break(through: Shift, shifts: [Shift]) -> Bool {
  through.span.end - through.span.start < 60
    and (any one in shifts {
      one.person == through.person and one.span.end == through.span.start
    })
    and (any one in shifts {
      one.person == through.person and one.span.start == through.span.end
    })
}

// Each minute that counts for me with a short break would count if I worked through it too.
pub proof fn a_break_gains_nothing(
  with_break: [Shift],
  no_break: [Shift],
  through: Shift,
  minimum: Minute,
  day_end: Minute,
  minute: Int,
) {
  require fills_a_break(through, with_break) and no_break == with_break + [through]
  claim if is_counted(through.person, minute, top_up(with_break, minimum, day_end)) {
    is_counted(through.person, minute, top_up(no_break, minimum, day_end))
  }

  prove every time: Int {
    would_join(through.person, time, with_break) == would_join(through.person, time, no_break)
  }

  less = top_up(with_break, minimum, day_end)
  more = top_up(no_break, minimum, day_end)
  if less.find_where(
    shift => shift.person == through.person and shift.span.start <= minute < counted_end(shift)
  ) is some(at) {
    // The shift that the minute counts in has the same first start either way.
    shift = with_break[at]
    prove no_break[at] == shift and came_in_at(first_start(shift, with_break), shift, no_break)
    prove more[with_break.size].span == through.span
    prove minute < counted_end(more[at]) or through.span.start <= minute < through.span.end
  }
}
