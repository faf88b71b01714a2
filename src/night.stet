// What the manager enters about one night.
import time
import ./cash { Stack }
import ./money { Amount }

pub const minutes_per_day = 1440

// Minutes since the midnight that begins the night's date, so 01:00 the next morning is 1500.
pub type Minute = Int where 0 <= it <= 2 * minutes_per_day

// A stretch of time, which includes its start and not its end.
pub data Span { start: Minute, end: Minute } where start < end

pub type Hundredths = Decimal(2)

pub const max_weight: Hundredths = 1_000_000

// What a minute of work in a role counts for.
pub type Weight = Hundredths where 0 <= it <= max_weight

// Tips of each tender are shared separately, by the same points.
pub type Tender = cash | card

// What a period's card line gives. If several can't be shared, the refusal names the first line's.
pub data CardTips { amount: Amount, line_number: Int }

pub data Period { name: Text, span: Span, cash: Amount, card: CardTips? = none }

pub data Role { name: Text, weight: Weight }

// The minutes that count after a short shift's end, and the role that they count in.
pub data AddedTime { role: Role, span: Span }

// `span` is when they really worked.
pub data Shift { person: Text, role: Role, span: Span, added: AddedTime? = none }
  where (added?.span.start else span.end) == span.end

pub data Night {
  date: time.Date,
  periods: List<Period>,
  shifts: List<Shift>,
  drawer: List<Stack>,  // One stack for each value, with the largest first.
  max_over: Amount,     // How much more than is due an envelope may hold.
}

pub fn Span.shared_minutes(self, other: Span) -> Minute {
  claim (result > 0) == (@start < other.end and other.start < @end)

  max(min(@end, other.end) - max(@start, other.start), 0)
}

// Returns everyone who worked, once each, in the order that breaks ties.
pub fn Night.crew(self) -> List<Text> {
  claim every shift in @shifts { result.has(shift.person) }
  claim every person in result { @shifts.any(shift => shift.person == person) }
  claim every person in result { result.count(each => each == person) == 1 }

  var names = List<Text>()
  for shift in @shifts { _ = names.push_unique(shift.person) }
  @in_turn(names)
}

// Ties are broken by name, starting one person further on each day, so that the odd cent or the
// scarce note doesn't always go to the same one.
pub fn Night.in_turn(self, names: [Text]) -> List<Text> {
  claim every person: Text {
    result.count(each => each == person) == names.count(each => each == person)
  }

  claim every person: Text { result.has(person) == names.has(person) }

  if names.is_empty() { return [] }
  sorted = names.sorted()
  first = @date.day_number().floor_mod(sorted.size)
  sorted[first..] + sorted[..first]
}
