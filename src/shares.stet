// Shares out each period's tips, in proportion to minutes, worked or added, times role weight.
import ./money { Amount, Money }
import ./night { Minute, Period, Role, Shift, Span, Tender }

// Minutes times weight.
pub type Points = Decimal(2)

// Some of a person's minutes in a period, which all count in one role.
pub data Term { minutes: Minute, role: Role, is_added: Bool }

// The points come from the terms, which are what the sheet prints.
pub data Share { person: Text, terms: List<Term>, points: Points, cash: Money, card: Money }

// How a period's tips were shared. There's a share for each of the crew, even if it's 0.
pub data Split { period: Period, shares: List<Share> }

// A period has tips, and nobody has any points in it.
pub data NobodyToShare { period: Text }

pub spec fn tips_cents(period: Period, tender: Tender) -> Int {
  match tender {
    :cash => period.cash.units
    :card => period.card?.amount.units else 0
  }
}

pub spec fn share_cents(share: Share, tender: Tender) -> Int {
  match tender {
    :cash => share.cash.units
    :card => share.card.units
  }
}

// Added minutes aren't work.
pub spec fn worked_in(person: Text, period: Period, shifts: [Shift]) -> Bool {
  any shift in shifts {
    shift.person == person
      and shift.span.start < period.span.end
      and period.span.start < shift.span.end
  }
}

// The role's weight, times the minutes of the span that are in the period.
spec fn span_points(role: Role, span: Span, period: Period) -> Int {
  role.weight.units * max(min(span.end, period.span.end) - max(span.start, period.span.start), 0)
}

// Worked and added minutes each count in their own role.
spec fn counted_points(shift: Shift, period: Period) -> Int {
  span_points(shift.role, shift.span, period)
    + if shift.added is some(added) { span_points(added.role, added.span, period) } else { 0 }
}

// A shift has points only in a period that its person worked in.
spec fn exact_shift_points(shift: Shift, period: Period, shifts: [Shift]) -> Int {
  if worked_in(shift.person, period, shifts) { counted_points(shift, period) } else { 0 }
}

spec fn exact_points(person: Text, period: Period, shifts: [Shift]) -> Int {
  shifts.sum(shift => if shift.person == person {
    exact_shift_points(shift, period, shifts)
  } else {
    0
  })
}

spec fn term_points(terms: [Term]) -> Int {
  terms.sum(term => term.role.weight.units * term.minutes)
}

// The points of every shift, whoever worked it.
spec fn pool_points(period: Period, shifts: [Shift]) -> Int {
  shifts.sum(shift => exact_shift_points(shift, period, shifts))
}

// The period has no tips, or some shift has points in it.
pub spec fn can_be_shared(period: Period, shifts: [Shift]) -> Bool {
  (tips_cents(period, :cash) == 0 and tips_cents(period, :card) == 0)
    or any shift in shifts { exact_shift_points(shift, period, shifts) > 0 }
}

// Everyone who worked is in the crew, and nobody is in it twice.
pub spec fn is_whole_crew(crew: [Text], shifts: [Shift]) -> Bool {
  (every shift in shifts { crew.has(shift.person) })
    and (every person in crew { crew.count(each => each == person) == 1 })
}

// It's less than a cent from tips * points / pool, and is 0 if there are no tips or no points.
spec fn is_fair_part(cents: Int, tips: Int, points: Int, pool: Int) -> Bool {
  if tips == 0 or points == 0 { return cents == 0 }
  cents >= 0 and -pool < cents * pool - tips * points < pool
}

// The share has the person's own points, and a fair part of the tips by those. It has no terms and
// no money if they didn't work in the period.
pub spec fn is_fair_share(share: Share, period: Period, shifts: [Shift]) -> Bool {
  points = exact_points(share.person, period, shifts)
  has_worked = worked_in(share.person, period, shifts)
  share.points.units == points
    and term_points(share.terms) == points
    and share.terms.is_empty() == not has_worked
    and every tender: Tender {
      cents = share_cents(share, tender)
      (has_worked or cents == 0)
        and is_fair_part(cents, tips_cents(period, tender), points, pool_points(period, shifts))
    }
}

// Each of the crew has a fair share of this period, and the shares add up to its tips.
pub spec fn is_fair_split(split: Split, period: Period, shifts: [Shift], crew: [Text]) -> Bool {
  split.period == period
    and split.shares.map(share => share.person) == crew
    and (every share in split.shares { is_fair_share(share, period, shifts) })
    and every tender: Tender {
      split.shares.sum(share => share_cents(share, tender)) == tips_cents(period, tender)
    }
}

// There's a fair split of each period, in the same order.
pub spec fn are_fair_splits(
  splits: [Split],
  periods: [Period],
  shifts: [Shift],
  crew: [Text],
) -> Bool {
  splits.size == periods.size
    and every at, period in periods { is_fair_split(splits[at], period, shifts, crew) }
}

pub fn split_all(periods: [Period], shifts: [Shift], crew: [Text]) -> List<Split> {
  proved require is_whole_crew(crew, shifts)
  claim succeeds == every period in periods { can_be_shared(period, shifts) }
  claim if succeeds { are_fair_splits(result, periods, shifts, crew) }

  var splits = List<Split>(), with_unshared_cards = List<Period>()
  for done, period in periods {
    invariant if with_unshared_cards.is_empty() {
      are_fair_splits(splits, periods[..done], shifts, crew)
    }

    // A refusal names a period with cash tips before one with only card tips.
    match split(period, shifts, crew) {
      some(next) => splits.push(next)
      none if period.cash > 0 => fail NobodyToShare { period: period.name }
      none => with_unshared_cards.push(period)
    }
  }

  if with_unshared_cards.min_by(period => period.card?.line_number else 0) is some(first) {
    fail NobodyToShare { period: first.name }
  }

  splits
}

// Returns the person's minutes that count in the period, in order of time. There are none unless
// they really worked in it, so added minutes alone never get someone a share.
fn terms_for(person: Text, period: Period, shifts: [Shift]) -> List<Term> {
  claim term_points(result) == exact_points(person, period, shifts)
  claim result.is_empty() == not worked_in(person, period, shifts)

  own = shifts.filter(shift => shift.person == person)
  if own.all(shift => shift.span.shared_minutes(period.span) == 0) { return [] }

  in_order = own.sorted_by(shift => shift.span.start)
  var terms = List<Term>()
  for done, shift in in_order {
    invariant term_points(terms) == in_order[..done].sum(each => counted_points(each, period))
    invariant if worked_in(person, period, in_order[..done]) { not terms.is_empty() }

    terms += shift_terms(shift, period)
  }

  terms
}

fn shift_terms(shift: Shift, period: Period) -> List<Term> {
  claim term_points(result) == counted_points(shift, period)
  claim if shift.span.shared_minutes(period.span) > 0 { not result.is_empty() }

  var terms = List<Term>()
  worked = shift.span.shared_minutes(period.span)
  if worked > 0 {
    terms.push(Term { minutes: worked, role: shift.role, is_added: false })
  }

  if shift.added is some(added) {
    minutes = added.span.shared_minutes(period.span)
    if minutes > 0 {
      terms.push(Term { minutes, role: added.role, is_added: true })
    }
  }

  terms
}

fn points_of(terms: [Term]) -> Points {
  claim result >= 0 and result.units == term_points(terms)

  Points.units(terms.sum(term => term.role.weight.units * term.minutes))
}

// Returns none if the period has tips, and nobody has any points in it.
fn split(period: Period, shifts: [Shift], crew: [Text]) -> Split? {
  proved require is_whole_crew(crew, shifts)
  claim (result is not none) == can_be_shared(period, shifts)
  claim if result is some(found) { is_fair_split(found, period, shifts, crew) }

  proof crew_holds_the_pool(period, shifts, crew)
  terms = crew.map(person => terms_for(person, period, shifts))
  points = terms.map(own => points_of(own))
  prove every at, person in crew {
    term_points(terms[at]) == exact_points(person, period, shifts)
      and terms[at].is_empty() == not worked_in(person, period, shifts)
      and points[at].units == exact_points(person, period, shifts)
  }

  prove points.sum(each => each.units) == pool_points(period, shifts)
  cash = try divide(period.cash, points)
  card = try divide(period.card?.amount else 0, points)
  shares = List.filled_by(crew.size, at => Share {
    person: crew[at],
    terms: terms[at],
    points: points[at],
    cash: cash[at],
    card: card[at],
  })

  Split { period, shares }
}

// Each part is rounded down, and the cents that are left go to those who lost the most by that, or
// in a tie to whoever comes first. Returns none if there are tips and nobody has any points.
fn divide(tips: Amount, points: [Points]) -> List<Money>? {
  proved require every each in points { each >= 0 }
  claim (result is none) == (tips > 0 and points.all(each => each == 0))
  claim if result is some(parts) {
    parts.size == points.size
      and parts.sum(part => part.units) == tips.units
      and every at, part in parts {
        is_fair_part(part.units, tips.units, points[at].units, points.sum(each => each.units))
      }
  }

  if tips == 0 { return List.filled(points.size, Money(0)) }
  Money(tips).split_by_weights(points.map(each => each.units))
}

// No shift's points are left out or counted twice.
proof fn crew_holds_the_pool(period: Period, shifts: [Shift], crew: [Text]) {
  require is_whole_crew(crew, shifts)
  claim crew.sum(person => exact_points(person, period, shifts)) == pool_points(period, shifts)

  sum_by_rows_or_columns(
    crew,
    shifts,
    (person, shift) => if shift.person == person {
      exact_shift_points(shift, period, shifts)
    } else {
      0
    },
    person => exact_points(person, period, shifts),
    shift => exact_shift_points(shift, period, shifts),
  )
}
