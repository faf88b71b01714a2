import ./helpers { january }
import ./money { Amount }
import ./night { Night, Role, Span, Weight }

type Hour = Int where 0 <= it <= 30

fn hours(start: Hour, end: Hour) -> Span { Span { start: start * 60, end: end * 60 } }

fn shift(person: Str, weight: Weight, span: Span) -> Shift {
  Shift { person, role: Role { name: "server", weight }, span }
}

fn dinner(cash: Amount) -> Period { Period { name: "dinner", span: hours(17, 23), cash } }

fn shares_of(period: Period, shifts: [Shift], crew: [Text]) -> List<Share> {
  split_all([period], shifts, crew)[0].shares
}

fn amounts(period: Period, shifts: [Shift]) -> Text {
  "{shares_of(period, shifts, ["Ana", "Ben", "Cy"]).map(share => share.cash)}"
}

test "tips follow the hours inside the period, times the role's weight" {
  shifts = [
    shift("Ana", 1, hours(11, 23)),
    shift("Ben", 0.5, hours(17, 25)),
    shift("Cy", 1, hours(22, 23)),
  ]

  expect amounts(dinner(100), shifts) == "[60.00, 30.00, 10.00]"
}

test "a shift that only touches the period earns nothing from it" {
  shifts = [
    shift("Ana", 1, hours(11, 17)),
    shift("Ben", 1, hours(18, 19)),
    shift("Cy", 1, hours(23, 25)),
  ]

  expect amounts(dinner(100), shifts) == "[0.00, 100.00, 0.00]"
}

test "two shifts in different roles add up" {
  shifts = [
    shift("Ana", 1, hours(17, 19)),
    shift("Ana", 0.5, hours(21, 23)),
    shift("Ben", 1, hours(17, 18)),
  ]

  expect amounts(dinner(100), shifts) == "[75.00, 25.00, 0.00]"
}

test "tips with nobody to share them are refused, and a period with no tips isn't" {
  shifts = [shift("Ana", 0, hours(17, 23)), shift("Ben", 1, hours(11, 15))]
  expect amounts(dinner(0.01), shifts) fails NobodyToShare { period: "dinner" }
  expect amounts(dinner(0), shifts) == "[0.00, 0.00, 0.00]"
}

test "the odd cent of a tie goes to each person in turn" {
  shifts = ["Cy", "Ana", "Ben"].map(person => shift(person, 1, hours(17, 23)))
  var winners = List<Text>()
  for day in 1..=3 {
    date = january(day)
    crew = Night { date, periods: [], shifts, drawer: [], max_over: 0 }.crew()
    for share in shares_of(dinner(1), shifts, crew) {
      if share.cash == 0.34 { winners.push(share.person) }
    }
  }

  expect winners.sorted() == ["Ana", "Ben", "Cy"]
}

type Worker = ana | ben | cy

test "points match a count of each minute" (period: Period, work: List<(Worker, Weight, Span)>) {
  shifts = work.map(((worker, weight, span)) => shift(worker.name, weight, span))
  var expected = [0; 3]
  for (worker, weight, span) in work {
    for minute in span.start..span.end {
      if period.span.start <= minute < period.span.end { expected[Int(worker)] += weight.units }
    }
  }

  crew: List<Text> = ["ana", "ben", "cy"]
  if period.cash + (period.card?.amount else 0) > 0 and expected.sum() == 0 {
    expect shares_of(period, shifts, crew) fails NobodyToShare { .. }
  } else {
    expect shares_of(period, shifts, crew).map(share => share.points.units) == expected
  }
}
