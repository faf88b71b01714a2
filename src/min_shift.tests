import ./fields { clock_text }
import ./night_file
import ./shares

// Each of `work` is a person and a span. Returns the time until which each one counts.
fn counted_until(work: [Str], settings: Str = "min-shift 120") -> Text {
  shifts = work.map(each => "shift {each.replace(" ", " server ")}\n").join("")
  night = night_file.parse("date 2027-01-08\nrole server 1\ndrawer 1 x 0\n{shifts}{settings}")
  night.shifts.map(shift => clock_text(shift.added?.span.end else shift.span.end)).join(" ")
}

test "only a shift that's shorter than the minimum gets more minutes" {
  expect counted_until(["Ana 17:00-17:45", "Ben 17:00-18:59", "Cy 17:00-19:00", "Di 17:00-19:01"])
    == "19:00 19:00 19:00 19:01"
}

test "a minimum of 0 adds nothing, and is the default" {
  expect counted_until(["Ana 17:00-17:01"], each("min-shift 0", "")) == "17:01"
}

test "shifts with no gap count as one, in any order and spelling" {
  expect counted_until(["Ana 17:20-17:40", "ANA 17:40-18:00", "ana 17:00-17:20"])
    == "17:40 19:00 17:20"
  expect counted_until(["Ana 17:00-22:00", "Ana 22:00-22:30"]) == "22:00 22:30"
}

test "a break is added as far as the minimum, which runs from the first start" {
  expect counted_until(["Ana 18:30-18:40", "Ana 17:00-17:30", "Ana 17:31-18:00"])
    == "19:00 17:31 18:30"
  expect counted_until(["Ana 17:00-18:45", "Ana 19:44-19:50"]) == "19:00 19:50"
}

test "a gap of an hour starts a new minimum, even if added minutes fill it" {
  expect counted_until(["Ana 18:30-18:40", "Ana 17:00-17:30"]) == "20:30 18:30"
}

test "someone else's shift neither joins mine nor stops its added minutes" {
  expect counted_until(["Ana 16:00-17:00", "Ben 17:00-17:30", "Cy 18:00-21:00"])
    == "18:00 19:00 21:00"
}

test "added minutes pass midnight, and stop when the day ends" {
  expect counted_until(["Ana 23:30-24:00", "Ben 04:00-04:20", "Cy 04:30-05:00"])
    == "01:30 05:00 05:00"
  expect counted_until(["Ana 23:00-23:30"], "min-shift 120\nday-starts 00:00") == "00:00"
  expect counted_until(["Ana 23:59-00:01", "Ben 23:00-23:01"], "min-shift 1440\nday-starts 23:59")
    == "23:59 23:59"
}

type Minimum = Int where 0 <= it <= 400
type Gap = Int where 0 <= it <= 90
type Length = Int where 1 <= it <= 100
type WholeWeight = Int where 0 <= it <= 3

// One of Ana's shifts, which begins `gap` minutes after the one before.
data Stint { gap: Gap, minutes: Length, weight: WholeWeight }

// Her points in a period that lasts all day.
fn points(stints: [Stint], minimum: Minimum) -> Int {
  var text = "date 2027-01-08\ndrawer 1 x 0\ntips all 05:00-05:00 0\nmin-shift {minimum}\n"
  var end = 300
  for at, stint in stints {
    start = end + stint.gap
    end = start + stint.minutes
    text.add("role r{at} {stint.weight}\nshift Ana r{at} {clock_text(start)}-{clock_text(end)}\n")
  }

  night = night_file.parse(text)
  shares.split_all(night.periods, night.shifts, night.crew())[0].shares
      .sum(share => share.points.units)
    / 100
}

test "staying on lowers the worth of no minutes but those that I stay for" (
  day: [Stint?; 4],
  minutes: Length,
  weight: WholeWeight,
  minimum: Minimum,
) {
  stints = day.filter_map(stint => stint)
  highest = stints.map(stint => Int(stint.weight)).max() else 0
  expect points(stints + [Stint { gap: 0, minutes, weight }], minimum)
    >= points(stints, minimum) - minutes * (highest - weight)
}

type Break = Int where 1 <= it <= 59

// At a weight of 1, her points are her minutes.
fn counted_minutes(stints: [Stint], minimum: Minimum) -> Int {
  points(stints.map(stint => Stint { ..stint, weight: 1 }), minimum)
}

test "a break of under an hour never counts for more minutes than working through it" (
  earlier: [Stint?; 2],
  first: Stint,
  pause: Break,
  second: Stint,
  later: [Stint?; 2],
  minimum: Minimum,
) {
  before = earlier.filter_map(stint => stint) + [first]
  after = later.filter_map(stint => stint)
  with_break = [Stint { ..second, gap: pause }]
  through = [Stint { ..second, gap: 0, minutes: pause }, Stint { ..second, gap: 0 }]
  expect counted_minutes(before + with_break + after, minimum)
    <= counted_minutes(before + through + after, minimum)
}
