// Audits the printed sheets of several nights, as one of the staff might. It uses only what was
// typed and what was printed, reads every line, and allows no difference at all.
import random
import ./balances_text
import ./cost { Target }
import ./full_size { Drawer }
import ./helpers { amount, cents, january }
import ./layout

// In the order that a sheet lists them.
const names = [
  "Ana", "Ben", "Cy", "Di", "Ed", "Flo", "Gus", "Hal", "Ivy", "Jo", "Mary Ann", "Ned", "Oz", "Zoë",
]

table Role | weight_text: Str | hundredths: Int {
  server   | "1"              | 100
  host     | "1"              | 100
  busser   | "0.5"            | 50
  barman   | "1.33"           | 133
  manager  | "0"              | 0
}

const day_start = 300
const day_end = day_start + 1440

// Times are in minutes since the night's first midnight, and amounts are in cents.
data Work { person: Int, role: Role, start: Int, end: Int, is_added: Bool = false }
data Pool { name: Text, start: Int, end: Int, tips: Int, card: Int? }

data Entered {
  day: Int,
  work: List<Work>,
  pools: List<Pool>,
  drawer: Drawer,
  max_over: Int,
  min_shift: Int,
}

// What the auditor remembers from the earlier sheets. Someone who has been on none has no balance.
data Memory { last_day: Int? = none, owed: Map<Int, Int> = Map() }

fn draw_tips(edit rng: random.Rng) -> Int { rng.below([1, 30, 5000, 90_000, 90_000][rng.below(5)]) }

// Shifts and periods overlap each other in any way, and may pass midnight. On some nights all times
// are whole hours, so that there are ties, and shifts that only touch a period.
fn draw_entered(edit rng: random.Rng, day: Int, staff: Int, memory: Memory) -> Entered {
  grain = if rng.below(3) == 0 { 60 } else { 1 }
  var work = List<Work>()
  for person in 0..staff {
    var start = 600 + rng.below(420) / grain * grain
    for _ in 0..[0, 1, 1, 2, 2, 4][rng.below(6)] {
      length = if rng.below(8) == 0 {
        720 + [0, 1, rng.below(420)][rng.below(3)]
      } else {
        grain + rng.below(300) / grain * grain
      }

      end = min(start + length, day_end)
      work.push(Work { person, role: Role.all[rng.below(Role.all.size)], start, end })
      start = end + [0, 0, 59, 60, rng.below(120)][rng.below(5)] / grain * grain
      if start >= day_end { break }
    }
  }

  var pools = List<Pool>(), start = 540
  for at in 0..rng.below(5) {
    start += grain + rng.below(180) / grain * grain
    end = start + grain + rng.below(400) / grain * grain
    card = if rng.below(2) == 0 { draw_tips(edit rng) } else { none }
    pools.push(Pool { name: "jar {at}", start, end, tips: draw_tips(edit rng), card })
  }

  max_over = [0, 3, 500, 500, 2500][rng.below(5)]
  most = pools.sum(pool => pool.tips) + max(memory.owed.values().max() else 0, 0) + max_over
  drawer = full_size.draw_drawer(edit rng, staff, most)
  min_shift = [0, 0, 120, rng.below(400), rng.below(1441)][rng.below(5)]
  Entered { day, work, pools, drawer, max_over, min_shift }
}

fn face(cents: Int) -> Text {
  if cents % 100 == 0 { "{cents / 100}" } else { amount(cents) }
}

fn clock(minute: Int) -> Text {
  "{(minute / 60 % 24).zero_pad(2)}:{(minute % 60).zero_pad(2)}"
}

fn date_text(day: Int) -> Text {
  if day <= 31 { "{january(day)}" } else { "2027-02-{(day - 31).zero_pad(2)}" }
}

fn standing(owed: Int) -> Text {
  if owed == 0 {
    "even"
  } else {
    "{amount(owed.abs())} {if owed > 0 { "short" } else { "over" }}"
  }
}

// The lines are shuffled, and a name that the ledger knows may be typed in capitals.
fn Entered.text(self, edit rng: random.Rng, memory: Memory) -> Text {
  var lines = Role.all.map(role => "role {role.name} {role.weight_text}")
  lines.push("date {date_text(@day)}")
  if @max_over != 500 { lines.push("max-over {amount(@max_over)}") }
  if @min_shift != 0 { lines.push("min-shift {@min_shift}") }
  for pool in @pools {
    lines.push("tips {pool.name} {clock(pool.start)}-{clock(pool.end)} {amount(pool.tips)}")
    if pool.card is some(card) { lines.push("card {pool.name} {amount(card)}") }
  }

  for work in @work {
    name = names[work.person]
    typed = if memory.owed.has(work.person) and rng.below(4) == 0 {
      name.upper_ascii()
    } else {
      Text(name)
    }

    lines.push("shift {typed} {work.role.name} {clock(work.start)}-{clock(work.end)}")
  }

  for kind, value in @drawer.values { lines.push("drawer {face(value)} x {@drawer.counts[kind]}") }
  rng.shuffle(edit lines)
  lines.join("\n")
}

fn Work.minutes_in(self, pool: Pool) -> Int {
  var minutes = 0
  for minute in @start..@end {
    if pool.start <= minute < pool.end { minutes += 1 }
  }

  minutes
}

// Follows one person through the day, a minute at a time. Returns their shifts and their stretches
// of added minutes, in order of time.
fn Entered.day_of(self, person: Int) -> List<Work> {
  own = @work.filter(each => each.person == person)
  var day = List<Work>(), came_in = 0, minutes_away = 60, best_role = Role.manager
  for minute in day_start..day_end {
    now = own.first_where(each => each.start <= minute < each.end)
    if now is some(work) {
      if minutes_away >= 60 { came_in = minute }
      if minute == came_in or work.role.hundredths >= best_role.hundredths { best_role = work.role }
      if minute == work.start { day.push(work) }
    } else if not day.is_empty() and minute < came_in + @min_shift {
      if minutes_away == 0 {
        day.push(Work { person, role: best_role, start: minute, end: minute + 1, is_added: true })
      } else {
        day[day.size - 1].end += 1
      }
    }

    minutes_away = if now is none { minutes_away + 1 } else { 0 }
  }

  day
}

// All the minutes, worked or added, of those who really worked in the period.
fn Entered.counted_in(self, pool: Pool) -> List<Work> {
  var counted = List<Work>()
  for person in 0..names.size {
    if @work.any(each => each.person == person and each.minutes_in(pool) > 0) {
      counted.extend(@day_of(person))
    }
  }

  counted
}

fn Work.term(self, pool: Pool) -> Text {
  note = if @is_added { " (added)" } else { "" }
  "{@minutes_in(pool)} x {@role.weight_text} {@role.name}{note}"
}

fn points(work: [Work], pool: Pool) -> Int {
  work.sum(each => each.minutes_in(pool) * each.role.hundredths)
}

// A sheet's lines that haven't been read yet. Each is read as its cells, with a | between them.
data Reader { lines: List<Text> }

fn Reader.next(edit self) -> Text {
  @lines.remove(0).split_text("  ").map(cell => cell.trim()).filter(cell => cell != "").join("|")
}

fn last_cell(line: Str) -> Text {
  Text(line.cut_last('|').1 else panic("expected a table's row"))
}

// One row of a period's table, for the cash or for the cards.
data Portion { points: Int, share: Int }

fn audit_rounding(tips: Int, portions: [Portion]) {
  // What rounding down takes from each person, in parts of a cent, by whether they got an odd cent.
  var rounded_up = List<Int>(), rounded_down = List<Int>()
  whole = max(portions.sum(portion => portion.points), 1)
  for portion in portions {
    exact = tips * portion.points
    if portion.share == exact / whole {
      rounded_down.push(exact % whole)
    } else {
      expect portion.share == exact / whole + 1 and exact % whole > 0
      rounded_up.push(exact % whole)
    }
  }

  expect portions.sum(portion => portion.share) == tips
  expect rounded_up.all(up => rounded_down.all(down => down <= up))
}

// Adds each person's share of the cash to what they've earned.
fn audit_period(edit reader: Reader, work: [Work], pool: Pool, edit earned: List<Int>) {
  hours = "{clock(pool.start)}-{clock(pool.end)}"
  (card_title, card_heading, card_total) = match pool.card {
    some(card) => (", {amount(card)} on cards", "|Card", "|{amount(card)}")
    none => ("", "", "")
  }

  expect reader.next() == "{pool.name}, {hours}: {amount(pool.tips)} in tips{card_title}"
  expect reader.next() == "Name|Minutes x weight|Points|Share{card_heading}"
  var in_cash = List<Portion>(), on_cards = List<Portion>()
  for person, name in names {
    own = work.filter(each => each.person == person and each.minutes_in(pool) > 0)
    if own.is_empty() { continue }
    terms = own.map(each => each.term(pool))
    expect own.sum(each => each.minutes_in(pool)) <= pool.end - pool.start
    own_points = points(own, pool)
    var line = reader.next()
    if pool.card is not none {
      on_cards.push(Portion { points: own_points, share: cents(last_cell(line)) })
      line = Text(line.cut_last('|').0)
    }

    share = cents(last_cell(line))
    expect line == "{name}|{terms.join(" + ")}|{amount(own_points)}|{amount(share)}"
    in_cash.push(Portion { points: own_points, share })
    earned[person] += share
  }

  audit_rounding(pool.tips, in_cash)
  audit_rounding(pool.card else 0, on_cards)
  expect reader.next() == "Total|{amount(points(work, pool))}|{amount(pool.tips)}{card_total}"
  expect reader.next() == ""
}

data Row { earned: Int, brought: Int, paid: Int }

fn Row.due(self) -> Int { @earned + @brought }

fn Row.text(self) -> Text {
  [@earned, @brought, @due(), @paid].map(each => amount(each)).join("|")
    + "|{standing(@due() - @paid)}"
}

// Returns the pieces that an envelope lists, as a count of each value.
fn listed(contents: Str, values: [Int]) -> List<Int> {
  var counts = List.filled(values.size, 0)
  if contents == "empty" { return counts }
  for term in contents.split_text(" + ") {
    (value, some(count)) = term.cut('x') else panic("expected a value and a count")
    kind = values.find_where(each => face(each) == value) else panic("expected one of the drawer's")
    counts[kind] += count.to_int() else panic("expected a count")
    expect counts[kind] > 0
  }

  counts
}

// Takes each envelope's pieces from `left`, and updates the balances.
fn audit_envelopes(
  edit reader: Reader,
  entered: Entered,
  earned: [Int],
  edit left: List<Int>,
  edit memory: Memory,
) -> List<Row> {
  expect reader.next() == "Envelopes"
  expect reader.next() == "Name|Earned|Brought|Due|Paid|Carried|Value x count"
  var rows = List<Row>()
  for person, name in names {
    brought = memory.owed.get(person) else 0
    if brought <= 0 and not entered.work.any(work => work.person == person) { continue }
    line = reader.next()
    var row = Row { earned: earned[person], brought, paid: 0 }
    for kind, count in listed(last_cell(line), entered.drawer.values) {
      row.paid += count * entered.drawer.values[kind]
      left[kind] -= count
    }

    expect line == "{name}|{row.text()}|{last_cell(line)}"
    expect row.paid == 0 or (row.due() > 0 and row.paid <= row.due() + entered.max_over)
    memory.owed[person] = row.due() - row.paid
    rows.push(row)
  }

  for row in rows {
    expect rows.all(other => other.due() >= row.due() or other.paid <= row.paid)
  }

  total = Row {
    earned: entered.pools.sum(pool => pool.tips),
    brought: rows.sum(row => row.brought),
    paid: rows.sum(row => row.paid),
  }

  expect reader.next() == "Total|{total.text()}"
  expect reader.next() == ""
  rows
}

// Returns the opening cash.
fn audit_drawer(edit reader: Reader, drawer: Drawer, left: [Int], paid: Int) -> Int {
  expect reader.next() == "Drawer"
  expect reader.next() == "Value|Opening|Paid|Retained"
  var opening = 0
  for kind, value in drawer.values {
    count = drawer.counts[kind]
    expect left[kind] >= 0
    expect reader.next() == "{face(value)}|{count}|{count - left[kind]}|{left[kind]}"
    opening += value * count
  }

  expect reader.next() == "Cash|{amount(opening)}|{amount(paid)}|{amount(opening - paid)}"
  expect reader.next() == ""
  opening
}

type Ending = refused | exact | closest | closest_found | short_drawer

fn audit_verdict(edit reader: Reader, entered: Entered, rows: [Row], opening: Int) -> Ending {
  if rows.all(row => row.paid == row.due()) {
    expect reader.next() == "Every envelope is exact."
    return :exact
  }

  to_pay = rows.filter(row => row.due() > 0)
  gap = to_pay.sum(row => row.due()) - opening
  if gap > 0 {
    expect reader.next() == "The drawer holds {amount(gap)} less than is due."
  }

  line = reader.next()
  says_closest = line != "This is the closest that the search found. It didn't try every way."
  if says_closest {
    over = amount(entered.max_over)
    expect line == "No way of filling the envelopes comes closer, with none more than {over} over."
    targets = to_pay.map(row => Target { due: row.due(), most: row.due() + entered.max_over })
    expect to_pay.sum(row => (row.due() - row.paid).pow(2)) == entered.drawer.lowest_cost(targets)
  }

  if gap > 0 { :short_drawer } else if says_closest { :closest } else { :closest_found }
}

// Each person's shifts were drawn in order of time, and the people in the sheet's order.
fn audit_hours(edit reader: Reader, entered: Entered) {
  for work in entered.work.filter(each => each.role != :manager) {
    hours = "{clock(work.start)}-{clock(work.end)}"
    opening = "Check the hours: {names[work.person]}'s shift of {hours} is"
    if work.end - work.start >= 721 {
      expect reader.next() == "{opening} more than 12 hours long."
    } else if entered.pools.sum(pool => work.minutes_in(pool)) == 0 {
      expect reader.next() == "{opening} in no period."
    }
  }
}

fn audit_heading(edit reader: Reader, entered: Entered, memory: Memory) {
  expect reader.next() == "Tips for {date_text(entered.day)}"
  if memory.last_day is some(day) {
    expect reader.next() == "Balances are brought forward from {date_text(day)}."
    gap = entered.day - day
    if gap >= 15 {
      expect reader.next() == "Check the date: this night is {gap} days after that one."
    }

    var unknown = List<Text>()
    for person, name in names {
      if entered.work.any(work => work.person == person) and not memory.owed.has(person) {
        unknown.push(name)
      }
    }

    if not unknown.is_empty() {
      expect reader.next() == "New to the ledger: {unknown.join(", ")}."
    }
  } else {
    expect reader.next() == "This is the first night in the ledger."
  }

  audit_hours(edit reader, entered)
  expect reader.next() == ""
}

fn audit_sheet(lines: [Text], entered: Entered, edit memory: Memory) -> Ending {
  var reader = Reader { lines }
  audit_heading(edit reader, entered, memory)
  memory.last_day = entered.day

  var earned = List.filled(names.size, 0), left = copy entered.drawer.counts
  for pool in entered.pools {
    audit_period(edit reader, entered.counted_in(pool), pool, edit earned)
  }

  rows = audit_envelopes(edit reader, entered, earned, edit left, edit memory)
  opening = audit_drawer(edit reader, entered.drawer, left, rows.sum(row => row.paid))
  ending = audit_verdict(edit reader, entered, rows, opening)
  expect reader.lines.is_empty()
  ending
}

fn audit_balances(book: Ledger, memory: Memory) {
  date = book.last_date() else return
  var reader = Reader { lines: layout.to_lines(balances_text.render(date, tally.balances(book))) }

  expect reader.next() == "Balances after {date_text(memory.last_day else 0)}"
  for person, name in names {
    owed = memory.owed.get(person) else 0
    if owed != 0 { expect reader.next() == "{name}|{standing(owed)}" }
  }

  expect reader.next() == "Total|{standing(memory.owed.values().sum())}"
  expect reader.lines.is_empty()
}

type Staff = Int where 1 <= it <= names.size

// The search gets a small part of its usual work, which is quicker and often cuts it short.
fn audit_five_nights(seed: Int, staff: Staff) -> List<Ending> {
  var rng = random.new(seed), book = Ledger(), memory = Memory {}, endings = List<Ending>()
  for day in [1, 2, 3, 17, 32] {
    entered = draw_entered(edit rng, day, staff, memory)
    text = entered.text(edit rng, memory)
    if entered.pools.any(
      pool => pool.tips + (pool.card else 0) > 0 and points(entered.counted_in(pool), pool) == 0
    ) {
      expect close(edit book, text) fails shares.NobodyToShare { .. }
      endings.push(:refused)
    } else {
      close(edit book, text, search.default_steps / 200)
      endings.push(audit_sheet(book.nights[book.nights.size - 1].sheet, entered, edit memory))
    }

    audit_balances(book, memory)
  }

  endings
}

test "the sheets of several nights pass an audit" (seed: u32, staff: Staff) {
  expect audit_five_nights(seed, staff).size == 5
}

test "the audit meets every ending with a full staff" {
  endings = List.filled_by(30, seed => audit_five_nights(seed, names.size)).join([])
  expect Ending.all.filter(ending => not endings.has(ending)) == []
}
