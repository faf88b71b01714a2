test "an amount is plain digits, with at most two places" {
  expect amount("12.5") == 12.50 and amount(".25") == 0.25 and amount("0") == 0
  expect amount("1000000000") == max_amount
  expect amount(
    each("", ".", "-1", "+1", "1e3", "1.000", "1,000", "$5", "1000000000.01")
  ) fails Mistake { .. }
}

test "a weight has a range" {
  expect weight("0.75") == 0.75 and weight("0") == 0 and weight("1000000") == 1_000_000
  expect weight(each("-1", "0.125", "1000000.01", "half")) fails Mistake { .. }
}

test "the small hours belong to the night before" {
  expect span("17:00-23:30", 300) == Span { start: 1020, end: 1410 }
  expect span("22:00-01:30", 300) == Span { start: 1320, end: 1530 }
  expect span("00:30-05:00", 300) == Span { start: 1470, end: 1740 }
  expect span("05:00-24:00", 300) == Span { start: 300, end: 1440 }
  expect span("00:00-24:00", 0) == Span { start: 0, end: 1440 }
}

test "a span that's backward, empty or not on the 24-hour clock is refused" {
  expect span(each("17:00-11:00", "17:00-17:00", "04:00-06:00", "11:00-3:00"), 300) fails Mistake {
    ..,
  }

  expect span(each("17:00", "17:00-25:00", "17:60-18:00", "17:00-18:00:30"), 300) fails Mistake {
    ..,
  }
}

test "24:00 is the end of a day that starts at midnight, and never its start" {
  expect span("24:00-02:00", 300) == Span { start: 1440, end: 1560 }
  expect span(each("24:00-02:00", "24:00-24:00"), 0) fails Mistake { .. }
}

test "a time reads back as it's printed" (minute: ClockTime) {
  expect clock_time(clock_text(minute)) == minute
}
