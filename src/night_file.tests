import ./night { Span }

const start = "date 2027-01-08\nrole server 1\n"
const drawer = "\ndrawer 100 x 0"

// Returns the complaint about these lines, which begin at line 3.
fn complaint(lines: Str) -> Text {
  _ = parse(start + lines + drawer) catch e { return "{e.line_number else 0}: {e.message}" }
  "accepted"
}

test "lines come in any order, with comments, and with names of several words" {
  night = parse("""
    shift Mary  Ann Busser 22:00-06:00  # until the morning

    Tips late bar 23:00-02:00 80.5
    role busser 0.5
    day-starts 06:00
    drawer .25 x 8
    drawer 20 X 3
    date 2027-01-08
    """)

  expect "{night.date}" == "2027-01-08"
  expect night.drawer == [Stack { value: 20, count: 3 }, Stack { value: 0.25, count: 8 }]
  expect night.periods
    == [Period { name: "late bar", span: Span { start: 1380, end: 1560 }, cash: 80.50 }]
  busser = Role { name: "busser", weight: 0.5 }
  expect night.shifts
    == [Shift { person: "Mary Ann", role: busser, span: Span { start: 1320, end: 1800 } }]
}

test "a file from Windows is read" {
  expect parse("\u{feff}date 2027-01-08\r\ntips lunch 11:00-15:00 5\r\n" + drawer).periods.size == 1
}

test "a name is one person whatever its case, and keeps its first spelling" {
  night = parse(start + "shift Zoë server 11:00-15:00\nshift ZOË server 15:00-18:00" + drawer)
  expect night.crew() == ["Zoë"]
}

// Text that's pasted from a document often has one, and it looks just like a space.
test "a no-break space in a name doesn't make another person" {
  pasted = "shift Mary\u{a0}Ann server 11:00-15:00"
  typed = "shift Mary Ann server 11:00-15:00"
  expect complaint("{typed}\n{pasted}") == "4: Mary Ann already has a shift during 11:00-15:00"
  expect parse(start + pasted + drawer, ["Mary Ann"]).crew() == ["Mary Ann"]
  expect parse(start + typed + drawer, ["Mary\u{a0}Ann"]).crew() == ["Mary\u{a0}Ann"]
  expect parse(start + pasted + drawer, ["Mary Ann", "Mary\u{a0}Ann"]).crew() == ["Mary Ann"]
}

test "nobody works two shifts at once" {
  expect complaint("shift Ana server 11:00-15:00\nshift ana server 14:59-18:00")
    == "4: Ana already has a shift during 14:59-18:00"
}

// From 00:00 to 24:00.
fn written(minute: Int) -> Text { "{(minute / 60).zero_pad(2)}:{(minute % 60).zero_pad(2)}" }

fn minutes_until(from: Int, to: Int) -> Int {
  if from <= to { to - from } else { to - from + 1440 }
}

test "a shift counts just the minutes between its times, and is refused if there are none" (
  day_start: ClockTime,
  other: ClockTime,
) {
  times = [0, 1440, day_start, (day_start + 1) % 1440, (day_start + 1439) % 1440, other]
  for from in times {
    for to in times {
      lines = "day-starts {written(day_start)}\nshift Ben server {written(from)}-{written(to)}"
      minutes = minutes_until(from, to)
      if minutes > 0 and minutes_until(day_start, from) + minutes <= 1440 {
        span = parse(start + lines + drawer).shifts[0].span
        expect span.end - span.start == minutes
      } else {
        expect parse(start + lines + drawer) fails Invalid { line_number: 4, .. }
      }
    }
  }
}

test "a period from day-starts to day-starts is the whole day" (day_start: ClockTime) {
  clock = written(day_start)
  expect parse("{start}day-starts {clock}\ntips jar {clock}-{clock} 5{drawer}").periods[0].span
    == Span { start: day_start, end: day_start + 1440 }
}

test "nothing is given twice" {
  expect complaint("date 2027-01-09") == "3: the date is given twice"
  expect complaint("max-over 1\nmax-over 2") == "4: max-over is given twice"
  expect complaint("role Server 2") == "3: the role Server is given twice"
  expect complaint("day-starts 04:00\nday-starts 04:00") == "4: the start of the day is given twice"
  expect complaint("tips bar 11:00-15:00 5\ntips Bar 17:00-19:00 5")
    == "4: the period Bar is given twice"
}

test "a mistake is reported with its line" {
  expect complaint("tip lunch 11:00-15:00 5").starts_with("3: 'tip' isn't one of date, ")
  expect complaint("tips 11:00-15:00 5") == "3: expected tips PERIOD HH:MM-HH:MM AMOUNT"
  expect complaint("shift Ana cook 11:00-15:00") == "3: there's no role line for 'cook'"
  expect complaint("shift A\u{1b}na server 11:00-15:00")
    == "3: there's a control character in this line"
  expect complaint("tips a 11:00-15:00 1000000000\ntips b 11:00-15:00 0.01")
    == "4: the tips come to more than 1000000000.00"
  expect parse("role server 1") fails Invalid { line_number: none, message: "there's no date line" }
}

test "min-shift is given once, in whole minutes from 0 to 1440" {
  expect complaint("min-shift {each(0, 1, 1440)}") == "accepted"
  value =
    each("1441", "-1", "-0", "+5", "1.5", "120.0", "2:00", "2h", "1e2", "99999999999999999999")
  expect complaint("min-shift {value}")
    == "3: '{value}' isn't whole minutes such as 120, from 0 to 1440"
  expect complaint("min-shift {each("", "2 hours")}") == "3: expected min-shift MINUTES"
  expect complaint("min-shift 0\nMin-Shift 0") == "4: min-shift is given twice"
}

test "a card line names a period in any spelling, from anywhere in the file" {
  night = parse("""
    Card LATE\u{2013}night  Bar 90.5
    date 2027-01-08
    tips lunch 11:00-15:00 45
    tips late-night bar 23:00-02:00 0
    drawer 1 x 0
    """)

  expect night.periods.map(period => period.cash) == [45, 0]
  expect night.periods[0].card is none
  expect night.periods[1] == Period {
    name: "late-night bar",
    span: Span { start: 1380, end: 1560 },
    cash: 0,
    card: CardTips { amount: 90.50, line_number: 1 },
  }
}

test "a mistake in a card line is reported with its line" {
  bar = "tips bar 11:00-15:00 5"
  expect complaint("card pub 5\n{bar}") == "3: there's no tips line for 'pub'"
  expect complaint("card bar 0\n{bar}\ncard Bar 5") == "5: the card line for Bar is given twice"
  expect complaint("{bar}\ncard {each("bar", "5", "")}") == "4: expected card PERIOD AMOUNT"
  expect complaint("{bar}\ncard bar -5").starts_with("4: '-5' isn't an amount")
}

test "card tips count toward the limit on a night's tips" {
  tips = "tips a 11:00-15:00 0.01\ntips b 11:00-15:00 0\ncard a 999999999"
  expect complaint("{tips}\ncard b 0.99") == "accepted"
  expect complaint("{tips}\ncard b 1") == "6: the tips come to more than 1000000000.00"
}

test "the drawer has one count for each note or coin" {
  expect complaint("drawer 1 x 5\ndrawer 1.00 x 2") == "4: the count of 1.00 is given twice"
  expect complaint("drawer 0 x 5") == "3: no note or coin is worth 0"
  expect complaint("drawer 5 x -1").starts_with("3: '-1' isn't a count")
  expect complaint("drawer 5 x 0.25").starts_with("3: '0.25' isn't a count")
  expect complaint("drawer 5 12") == "3: expected drawer VALUE x COUNT"
  expect complaint("drawer 10 x 100000000") == "accepted"
  expect complaint("drawer 10 x 100000000\ndrawer 0.01 x 1")
    == "4: the drawer comes to more than 1000000000.00"
  expect parse(start) fails Invalid { line_number: none, message: "there's no drawer line" }
}

test "a second shift or period on a line isn't taken for part of the name" {
  expect complaint("shift Ana server 11:00-15:00 server 17:00-22:00")
    == "3: a line has one span of time, so 11:00-15:00 needs a line of its own"
  expect complaint("tips lunch 11:00-15:00 100 dinner 17:00-22:00 30")
    == "3: a line has one span of time, so 11:00-15:00 needs a line of its own"
}

// A valid night. Each of its lines makes a difference to what's read.
const whole_night = [
  "date 2027-01-08",
  "day-starts 03:00",
  "max-over 2",
  "min-shift 360",
  "role server 1",
  "tips jar 1 04:00-15:00 100",
  "tips tables 10-19 at 17:00 17:00-22:00 30",
  "shift Mary Ann server 04:00-15:00",
  "shift Jean-Luc 2 server 17:00-22:00",
  "drawer 20 x 6",
  "drawer 5 x 2",
]

// The night, with `joint` in place of the line break between two of its lines.
fn with_lines_joined(first: Int, joint: Str, second: Int) -> Text {
  var lines: List<Text> = ["{whole_night[first]}{joint}{whole_night[second]}"]
  for at, line in whole_night {
    if at != first and at != second { lines.push(line) }
  }

  lines.join("\n")
}

test "any two lines that run together are refused, so neither is lost" {
  first = each(0..whole_night.size)
  second = (first + each(1..whole_night.size)) % whole_night.size
  expect parse(with_lines_joined(first, "\n", second)).crew().sorted() == ["Jean-Luc 2", "Mary Ann"]
  joined = with_lines_joined(first, each(" ", "", ", ", ";"), second)
  expect parse(joined) fails Invalid { line_number: 1, .. }
}

test "a card line that runs together with any other is refused" {
  at = each(0..whole_night.size)
  card = "card jar 1 40"
  var lines = whole_night.map(line => Text(line))
  expect parse((lines + [card]).join("\n")).periods.count(period => period.card is not none) == 1
  lines[at] = each([lines[at], card], [card, lines[at]]).join(each(" ", ", ", ";"))
  expect parse(lines.join("\n")) fails Invalid { .. }
}

test "a comment doesn't hide a line that an editor shows below it" {
  expect complaint("# lunch{each("\r", "\u{2028}")}tips lunch 11:00-15:00 100")
    == "3: there's an unusual line break in this line, so type it again"
}

test "a line break of any kind is either read as one or refused" {
  first = each(0..whole_night.size)
  second = (first + 1) % whole_night.size
  comment = each("", " #", " # \u{200f}a\tnote")
  expected = parse(with_lines_joined(first, "\n", second))
  for usual in ["\n", "\r\n", "\r\r\n", "\n\u{c}"] {
    expect parse(with_lines_joined(first, comment + usual, second)) == expected
  }

  // These are the rest of Unicode's mandatory breaks.
  for unusual in ["\u{b}", "\u{c}", "\r", "\u{85}", "\u{2028}", "\u{2029}"] {
    joined = with_lines_joined(first, comment + unusual, second)
    expect parse(joined) fails Invalid { line_number: 1, .. }
  }
}

test "a zero-width space in a name doesn't make another person" {
  expect parse(start + "shift Ana\u{200b} server 11:00-15:00" + drawer, ["Ana"]).crew() == ["Ana"]
}

test "a no-break space doesn't let a period be counted twice" {
  expect complaint("tips late bar 23:00-01:00 30\ntips late\u{a0}bar 23:00-01:00 30")
    == "4: the period late bar is given twice"
}

test "a name can't be blank" {
  expect complaint("shift {each("\u{a0}", "\u{200b}")} server 11:00-15:00")
    == "3: expected shift PERSON ROLE HH:MM-HH:MM"
}

// Leaves out the control characters, which a line can't have, and any above U+FFFF.
fn printable_chars(is_wanted: fn(Char) -> Bool) -> List<Char> {
  var found = List<Char>()
  for code in 0..0x10000 {
    if Char.of(u32(code)) is some(c) and is_wanted(c) and not c.is_unsafe_to_print() {
      found.push(c)
    }
  }

  found
}

test "a night reads the same with any kind of space" {
  text = " " + whole_night.join(" \n \n ")
  for space in printable_chars(c => c.is_space()) {
    expect parse(text.replace(" ", "{space}")) == parse(text)
  }
}

test "no invisible character makes another person, period or role" {
  for unseen in printable_chars(c => unicode.is_default_ignorable(c)) {
    for name in ["{unseen}Jo Ann", "J{unseen}o Ann", "Jo {unseen} Ann", "Jo Ann{unseen}"] {
      expect parse("{start}shift {name} server 11:00-15:00{drawer}", ["Jo Ann"]).crew()
        == ["Jo Ann"]
      expect parse("{start}shift Jo Ann server 11:00-15:00{drawer}", [name]).crew() == [name]
      expect complaint("tips {name} 11:00-15:00 5\ntips Jo Ann 11:00-15:00 5")
        == "4: the period Jo Ann is given twice"
    }

    expect complaint("role ho{unseen}st 1\nrole host 2") == "4: the role host is given twice"
  }
}

// Each string holds characters that count as one. The last four are near misses.
const alike = [
  "'\u{2018}\u{2019}\u{2bc}",
  "-\u{2010}\u{2011}\u{2012}\u{2013}\u{2014}",
  "`",
  "\u{2bb}",
  "\u{2015}",
  "\u{201a}",
]

// Returns whether they are one person in a night, one in the ledger, one period and one role.
fn are_matched(first: Str, second: Str) -> [Bool; 4] {
  shift = "shift {second} server 11:00-15:00"
  [
    parse("{start}shift {first} server 17:00-23:00\n{shift}{drawer}").crew() == [first],
    parse(start + shift + drawer, [first]).crew() == [first],
    complaint("tips {first} 11:00-15:00 5\ntips {second} 11:00-15:00 5").ends_with("given twice"),
    complaint("role {first} 1\nshift Ana {second} 11:00-15:00") == "accepted",
  ]
}

test "no kind of apostrophe or hyphen makes another person, period or role, and other marks do" {
  (kind, other_kind) = (each(alike), each(alike))
  for mark in kind.chars {
    name = "{mark}Jo{mark}Zoë{mark}"
    expect are_matched(name, "JoZoë") == [false; 4]
    for other in other_kind.chars {
      expect are_matched(name, "{other}JO{other}ZOË{other}") == [kind == other_kind; 4]
    }
  }
}

test "a letter that has its own apostrophe matches the two typed apart" {
  for mark in alike[0].chars {
    expect are_matched("O\u{149}eil", "O{mark}Neil") == [true; 4]
  }
}

test "a dotless i still makes another name" { expect are_matched("IŞIK", "Işık") == [false; 4] }

test "of two apostrophes that a ledger already has for one person, the first is used" {
  (first, second) = each(("O'Neil", "O\u{2019}Neil"), ("O\u{2019}Neil", "O'Neil"))
  text = "{start}shift {each(first, second)} server 11:00-15:00{drawer}"
  expect parse(text, [first, second]).crew() == [first]
}
