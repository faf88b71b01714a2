// Reads the fields of a night file: names, numbers, dates and times.
import time
import ./cash { Count, Denomination }
import ./money { Amount, Money, max_amount }
import ./night { Hundredths, Minute, Span, Weight, max_weight, minutes_per_day }

// What's wrong, in words for the manager.
pub data Mistake { message: Text }

// Minutes since midnight.
pub type ClockTime = Int where 0 <= it < minutes_per_day

// Decimal's own reader also takes signs, exponents and 1.000, which here would be typing mistakes.
fn is_plain_number(word: Str) -> Bool {
  (whole, fraction) = word.cut('.')
  places = fraction else ""
  whole.bytes.all(b => b.is_digit()) and places.bytes.all(b => b.is_digit()) and places.size <= 2
}

pub fn amount(word: Str) -> Amount {
  if is_plain_number(word) and Money.read(word) is some(value) and 0 <= value <= max_amount {
    return value
  }

  fail Mistake { message: "'{word}' isn't an amount such as 12.50, from 0 to {max_amount}" }
}

pub fn denomination(word: Str) -> Denomination {
  Denomination.of(amount(word)) else fail Mistake { message: "no note or coin is worth 0" }
}

pub fn count(word: Str) -> Count {
  if word.parse_digits(10) is some(number) and Count.of(number) is some(pieces) { return pieces }
  fail Mistake { message: "'{word}' isn't a count such as 12, from 0 to {max_amount.units}" }
}

pub fn minutes(word: Str) -> Minute {
  if word.parse_digits(10) is some(number) and number <= minutes_per_day { return Minute(number) }
  fail Mistake { message: "'{word}' isn't whole minutes such as 120, from 0 to {minutes_per_day}" }
}

pub fn weight(word: Str) -> Weight {
  if is_plain_number(word) and Hundredths.read(word) is some(value) and 0 <= value <= max_weight {
    return value
  }

  fail Mistake { message: "'{word}' isn't a weight such as 0.75, from 0 to {max_weight}" }
}

// The name of a person or a period, which may have several words. If one is a span of time, two
// lines have run together, and the first would be lost.
pub fn name(words: [Text]) -> Text {
  for word in words {
    if word.count(":") >= 2 and word.bytes.any(b => b.is_digit()) {
      fail Mistake { message: "a line has one span of time, so {word} needs a line of its own" }
    }
  }

  words.join(" ")
}

pub fn date(word: Str) -> time.Date {
  time.Date.parse(word) else fail Mistake { message: "'{word}' isn't a date such as 2027-01-08" }
}

// The hour needs both its digits, so that 3:00 in the afternoon isn't taken for the morning.
pub fn clock_time(word: Str) -> ClockTime {
  if word == "24:00" { return 0 }
  if word.size == 5 and time.TimeOfDay.parse(word) is some(clock) {
    return clock.hour * 60 + clock.minute
  }

  fail Mistake { message: "'{word}' isn't a 24-hour time such as 09:30 or 17:00" }
}

pub fn clock_text(minute: Minute) -> Text {
  "{(minute / 60 % 24).zero_pad(2)}:{(minute % 60).zero_pad(2)}"
}

// A time that's earlier than `day_start` is after midnight, and so is 24:00.
pub fn span(word: Str, day_start: ClockTime) -> Span {
  (first, some(last)) = word.cut('-')
    else fail Mistake { message: "'{word}' isn't a span of time such as 17:00-23:30" }
  from = clock_time(first)
  to = clock_time(last)
  start = if from < day_start or first == "24:00" { from + minutes_per_day } else { from }
  end = if to <= day_start { to + minutes_per_day } else { to }
  if start >= end {
    fail Mistake {
      message: "{word} doesn't end after it starts, in a day that starts at {clock_text(day_start)}",
    }
  }

  Span { start, end }
}

// A period from `day_start` to `day_start` is the whole day, but such a shift may mean a day off.
pub fn shift_span(word: Str, day_start: ClockTime) -> Span {
  hours = span(word, day_start)
  (first, last) = word.cut('-')
  if last == first {
    fail Mistake { message: "a shift can't start and end at the same time, as {word} does" }
  }

  hours
}
