// Audits the printed sheets of several nights, as one of the staff might. It uses only what was
// typed and what was printed.
import ./money { Money }

const names = ["Ana", "Ben", "Cy"]
const values = [2000, 500, 100, 25, 10]

type Hour = Int where 10 <= it <= 21
type Length = Int where 1 <= it <= 6
type Tips = Int where 0 <= it <= 9000
type Few = Int where 0 <= it <= 6
data Work { start: Hour, length: Length, is_busser: Bool }

// Lunch is from 11:00 to 15:00, and dinner from 19:00 to 01:00.
data Entered { work: [Work?; 3], tips: [Tips; 2], counts: [Few; 5] }

const period_hours = [(11, 15), (19, 25)]

fn hours_text(start: Int, end: Int) -> Text { "{start}:00-{(end % 24).zero_pad(2)}:00" }

fn Entered.text(self, day: Int) -> Text {
  var text = "date 2027-01-{day.zero_pad(2)}\nrole server 1\nrole busser 0.5\n"
  for at, (start, end) in period_hours {
    text.add("tips p{at} {hours_text(start, end)} {Money.units(@tips[at])}\n")
  }

  for person, name in names {
    work = @work[person] else continue
    role = if work.is_busser { "busser" } else { "server" }
    text.add("shift {name} {role} {hours_text(work.start, work.start + work.length)}\n")
  }

  for kind, value in values { text.add("drawer {Money.units(value)} x {@counts[kind]}\n") }
  text
}

// Returns each person's exact earnings in cents, or none if some tips have nobody to go to.
fn Entered.exact_earnings(self) -> List<F64>? {
  var earnings = List.filled(3, 0.0)
  for at, (start, end) in period_hours {
    var points = [0.0; 3]
    for person in 0..3 {
      work = @work[person] else continue
      for hour in work.start..work.start + work.length {
        if start <= hour < end {
          points[person] += if work.is_busser { 0.5 } else { 1.0 }
        }
      }
    }

    if @tips[at] == 0 { continue }
    if points.sum() == 0.0 { return none }
    for person in 0..3 {
      earnings[person] += F64(@tips[at]) * points[person] / points.sum()
    }
  }

  earnings
}

fn cents(word: Str) -> Int { (Money.read(word) else panic("expected an amount")).units }

// Returns the words of the row that begins with `label`, in the table with this title.
fn row(lines: [Text], title: Str, label: Str) -> List<Text>? {
  top = try lines.find_where(line => line == title)
  lines[top..]
    .map(line => line.words().map(word => Text(word)))
    .first_where(words => words.first() == label)
}

// Returns how many pieces of this value an envelope's row lists.
fn listed(words: [Text], value: Int) -> Int {
  words.sum(word => {
    (face, some(count)) = word.cut('x') else return 0
    if cents(face) == value { count.to_int() else panic("expected a count") } else { 0 }
  })
}

test "the sheets of several nights pass an audit" (nights: [Entered; 4]) {
  var book = Ledger(), owed = [0; 3]
  for index, entered in nights {
    exact = entered.exact_earnings() else {
      expect close(edit book, entered.text(index + 1)) fails _
      continue
    }

    close(edit book, entered.text(index + 1))
    lines = book.nights[book.nights.size - 1].sheet
    var left = entered.counts.map(count => Int(count)), all_earned = 0, all_paid = 0
    for person, name in names {
      words = row(lines, "Envelopes", name) else {
        expect entered.work[person] is none and owed[person] <= 0
        continue
      }

      // Each of the two periods may be rounded by less than a cent.
      earned = cents(words[1])
      expect (F64(earned) - exact[person]).abs() < 2.0 and (exact[person] > 0.0 or earned == 0)
      due = owed[person] + earned
      expect cents(words[2]) == owed[person] and cents(words[3]) == due

      paid = values.sum(value => value * listed(words, value))
      expect cents(words[4]) == paid and (paid == 0 or (due > 0 and paid <= due + 500))
      owed[person] = due - paid
      if paid == due {
        expect words[5] == "even"
      } else {
        expect cents(words[5]) == (due - paid).abs()
        expect words[6] == if paid < due { "short" } else { "over" }
      }

      for kind, value in values { left[kind] -= listed(words, value) }
      all_earned += earned
      all_paid += paid
    }

    expect all_earned == entered.tips[0] + entered.tips[1] and left.all(count => count >= 0)
    var retained = 0
    for kind, label in ["20", "5", "1", "0.25", "0.10"] {
      opening = entered.counts[kind]
      expect row(lines, "Drawer", label)?.join(" ")
        == "{label} {opening} {opening - left[kind]} {left[kind]}"
      retained += values[kind] * left[kind]
    }

    totals = row(lines, "Drawer", "Cash") else panic("the drawer has totals")
    expect totals[1..].map(word => cents(word)) == [all_paid + retained, all_paid, retained]
  }
}
