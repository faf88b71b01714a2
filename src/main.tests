// These tests run the real main on a simulated machine.
import server/scenarios {
  CommandResult, check_all_or_nothing, check_concurrent, read_file, run_command, write_file,
}

const friday = """
  date 2027-01-08
  role server 1
  role busser 0.5
  tips dinner 17:00-23:00 30
  tips lunch 11:00-15:00 10.40
  shift Ben busser 17:00-23:00
  shift Ana server 11:00-23:00
  drawer 20 x 2
  drawer 10 x 2
  drawer 0.25 x 3
  """

const friday_sheet = """
  Tips for 2027-01-08
  This is the first night in the ledger.

  lunch, 11:00-15:00: 10.40 in tips
    Name   Minutes x weight  Points  Share
    Ana    240 x 1 server    240.00  10.40
    Total                    240.00  10.40

  dinner, 17:00-23:00: 30.00 in tips
    Name   Minutes x weight  Points  Share
    Ana    360 x 1 server    360.00  20.00
    Ben    360 x 0.5 busser  180.00  10.00
    Total                    540.00  30.00

  Envelopes
    Name   Earned  Brought    Due   Paid    Carried  Value x count
    Ana     30.40     0.00  30.40  30.50  0.10 over  20x1 + 10x1 + 0.25x2
    Ben     10.00     0.00  10.00  10.00       even  10x1
    Total   40.40     0.00  40.40  40.50  0.10 over

  Drawer
    Value  Opening   Paid  Retained
       20        2      1         1
       10        2      2         0
     0.25        3      2         1
     Cash    60.75  40.50     20.25

  No way of filling the envelopes comes closer, with none more than 5.00 over.

  """

const ana_alone = """
  date 2027-01-08
  role server 1.00
  tips dinner 17:00-23:00 100.00
  shift Ana server 17:00-23:00
  drawer 10.00 x 10
  """

const saturday = """
  date 2027-01-09
  role server 1
  tips dinner 17:00-23:00 20.35
  shift ANA server 17:00-23:00
  drawer 20 x 2
  drawer 0.25 x 3
  """

fn with_tool(scene: fn()) {
  scenarios.run(main, autostart: false, files: [("friday", friday), ("saturday", saturday)], scene)
}

// Everyone works all of dinner.
fn dinner(date: Str, tips: Int, people: [Str], drawer: Str) -> Text {
  shifts = people.map(person => "shift {person} server 17:00-23:00\n").join("")
  "date {date}\nrole server 1\ntips dinner 17:00-23:00 {tips}\ndrawer {drawer}\n{shifts}"
}

// Each of these runs its command on a file named night.
fn plan_text(night: Str) -> CommandResult {
  write_file("night", night)
  run_command("plan night")
}

fn close_text(night: Str) -> CommandResult {
  write_file("night", night)
  run_command("close night")
}

fn close_all(nights: [Str]) {
  for night in nights { expect close_text(night).exit_code == 0 }
}

fn failure(exit_code: u8, message: Str) -> CommandResult {
  CommandResult { exit_code, stderr: "tippool: {message}\n" }
}

const nothing_recorded = "\nThis is only a plan. Nothing has been recorded.\n"

const preview_ending = nothing_recorded
  + "It can change until it's recorded, so pay only from what tippool pay prints.\n"

fn planned(printed: Str) -> CommandResult {
  CommandResult { stdout: "{printed}{nothing_recorded}" }
}

fn previewed(statement: Str) -> CommandResult {
  CommandResult { stdout: "{statement}{preview_ending}" }
}

// The lines of a sheet's heading, below the one that says where the balances come from.
fn heading_notes(result: CommandResult) -> Text {
  result.stdout.cut_text("\n\n").0.lines()[2..].join("\n")
}

test "plan prints the sheet, and records nothing" with scenarios {
  with_tool(() => {
    expect run_command("plan friday") == planned(friday_sheet)
    expect read_file("tips-ledger.json") is none
  })
}

test "the example is a valid night" with scenarios {
  with_tool(() => {
    expect plan_text(run_command("example").stdout).stdout
      .contains("120 x 0.5 busser + 240 x 1 server")
  })
}

test "a night that can't be used is refused with the reason" with scenarios {
  with_tool(() => {
    expect run_command("plan monday") == failure(2, "\"monday\": no such file or folder")
    expect plan_text("") == failure(1, "night: there's no date line")
    expect plan_text(friday + "\nshift Cy cook 17:00-23:00")
      == failure(1, "night:11: there's no role line for 'cook'")
    expect plan_text(friday + "\ntips late 23:00-01:00 5")
      == failure(1, "night: late has tips, and nobody with a weight above 0 worked then")
  })
}

test "an absence that's written as a shift of no length isn't paid as a whole day" with scenarios {
  with_tool(() => {
    (span, setting) = each(("00:00-00:00", "day-starts 00:00"), ("05:00-05:00", ""))
    write_file("night", "{ana_alone}\nshift Ben server {span}\n{setting}")
    expect run_command("{each("plan", "close")} night")
      == failure(1, "night:6: a shift can't start and end at the same time, as {span} does")
    expect read_file("tips-ledger.json") is none
  })
}

test "00:00-24:00 is a whole day's shift, in a day that starts at midnight" with scenarios {
  with_tool(() => {
    expect plan_text("{ana_alone}\nday-starts 00:00\nshift Ben server 00:00-24:00").stdout
      .contains("Ben    360 x 1 server    360.00   50.00")
  })
}

test "max-over 0 never overpays" with scenarios {
  with_tool(() => {
    expect plan_text(friday + "\nmax-over 0").stdout.contains("30.25  0.15 short")
  })
}

test "a larger max-over rounds an envelope up to just that much over" with scenarios {
  with_tool(() => {
    night = dinner("2027-01-09", 40, ["Ana"], "50 x 2")
    expect plan_text(night + "max-over 10").stdout.contains("50.00  10.00 over  50x1")
    expect plan_text(night + "max-over 9.99").stdout.contains("0.00  40.00 short  empty")
  })
}

test "the sheet says when the drawer is short" with scenarios {
  with_tool(() => {
    expect plan_text(friday.replace("drawer 20 x 2", "")).stdout
      .contains("The drawer holds 19.65 less than is due.")
  })
}

test "what's over on one night comes off the next, however the name is typed" with scenarios {
  with_tool(() => {
    expect run_command("close friday") == CommandResult { stdout: friday_sheet }
    printed = run_command("close saturday").stdout
    expect printed.contains("Balances are brought forward from 2027-01-08.")
    expect printed.contains("Ana     20.35    -0.10  20.25  20.25     even  20x1 + 0.25x1")
    expect printed.ends_with("\nEvery envelope is exact.\n")
  })
}

// This leaves each of them 4.00 over.
const overpaid = dinner("2027-01-08", 192, ["O'Neil", "Mary-Jo"], "20 x 10")

test "a curly apostrophe or a dash doesn't lose a balance" with scenarios {
  with_tool(() => {
    close_all([overpaid])
    printed =
      close_text(dinner("2027-01-22", 90, ["O\u{2019}Neil", "Mary\u{2013}Jo"], "1 x 100")).stdout
    expect printed.contains("Mary-Jo   45.00    -4.00  41.00  41.00     even  1x41")
    expect printed.contains("O'Neil    45.00    -4.00  41.00  41.00     even  1x41")
  })
}

test "a curly apostrophe doesn't get someone two shares" with scenarios {
  with_tool(() => {
    expect close_text(dinner("2027-01-23", 90, ["O'Neil", "O\u{2019}Neil"], "1 x 100"))
      == failure(1, "night:6: O'Neil already has a shift during 17:00-23:00")
  })
}

test "a ledger's second spelling of a name is still paid what it's owed" with scenarios {
  with_tool(() => {
    entries = `{"person":"O'Neil","earned":"6.00","paid":"10.00"},`
      + `{"person":"O’Neil","earned":"13.00","paid":"10.00"}`
    write_file(
      "tips-ledger.json",
      `{"nights":[{"date":"2027-01-08","sheet":["As printed"],"entries":[` + entries + `]}]}`,
    )

    printed = close_text(dinner("2027-01-09", 45, ["O\u{2019}Neil"], "1 x 100")).stdout
    expect printed.contains("O'Neil   45.00    -4.00  41.00  41.00     even  1x41")
    expect printed.contains("O’Neil    0.00     3.00   3.00   3.00     even  1x3")
    expect run_command("show 2027-01-08").stdout == "As printed\n"
  })
}

test "plan, close and show list each new name once, in the envelopes' order" with scenarios {
  with_tool(() => {
    expect heading_notes(close_text(overpaid)) == ""
    night = dinner("2027-01-09", 90, ["ONeil", "Mary\u{2013}Jo"], "10 x 9")
    write_file("night", night + "shift ana server 17:00-20:00\nshift ANA server 20:00-23:00")
    for command in ["plan night", "close night", "show"] {
      expect heading_notes(run_command(command)) == "New to the ledger: ana, ONeil."
    }
  })
}

test "someone who is even or was off isn't new, unless their only night was undone" with scenarios {
  with_tool(() => {
    close_all([
      dinner("2027-01-08", 10, ["Ana"], "10 x 1"),
      dinner("2027-01-09", 10, ["Ben"], "10 x 1"),
      dinner("2027-01-10", 10, ["Cy"], "10 x 1"),
    ])

    expect run_command("undo 2027-01-10").exit_code == 0
    expect heading_notes(close_text(dinner("2027-01-10", 30, ["Ana", "Ben", "Cy"], "10 x 3")))
      == "New to the ledger: Cy."
  })
}

test "a night more than 14 days after the last is closed, with a warning" with scenarios {
  with_tool(() => {
    (last, date, expected) = each(
      ("2027-01-08", "2027-01-22", ""),
      ("2027-02-15", "2027-03-01", ""),
      ("2027-12-31", "2028-01-01", ""),
      ("2028-02-15", "2028-03-01", "Check the date: this night is 15 days after that one."),
      ("2027-01-08", "2072-01-09", "Check the date: this night is 16437 days after that one."),
    )

    expect heading_notes(close_text(dinner(last, 10, ["Ana"], "10 x 1"))) == ""
    expect heading_notes(close_text(dinner(date, 10, ["Ana"], "10 x 1"))) == expected
    expect heading_notes(run_command("show {date}")) == expected
  })
}

test "plan, close and show put the date's warning above the new names" with scenarios {
  with_tool(() => {
    close_all([overpaid])
    expect heading_notes(close_text(dinner("2027-01-22", 90, ["O'Neil", "Mary-Jo"], "1 x 100")))
      == ""
    write_file("night", dinner("2027-02-06", 90, ["ONeil", "Mary-Jo", "ana"], "10 x 9"))
    for command in ["plan night", "close night", "show 2027-02-06"] {
      expect run_command(command).stdout.starts_with("""
        Tips for 2027-02-06
        Balances are brought forward from 2027-01-22.
        Check the date: this night is 15 days after that one.
        New to the ledger: ana, ONeil.

        dinner, 17:00-23:00: 90.00 in tips
        """)
    }
  })
}

test "show prints a sheet as it was, and balances lists those who aren't even" with scenarios {
  with_tool(() => {
    expect run_command(each("show", "balances"))
      == failure(1, "no night has been closed in tips-ledger.json")
    expect run_command("close friday").exit_code == 0
    expect run_command("balances") == CommandResult {
      stdout: "Balances after 2027-01-08\n  Ana    0.10 over\n  Total  0.10 over\n",
    }

    closed = run_command("close saturday")
    expect run_command("show") == closed
    expect run_command("show 2027-01-08") == CommandResult { stdout: friday_sheet }
    expect run_command("show 2027-01-07") == failure(1, "2027-01-07 isn't in tips-ledger.json")
    expect run_command("balances").stdout == "Balances after 2027-01-09\n  Total  even\n"
  })
}

test "a night that's closed, or earlier than one that is, is refused" with scenarios {
  with_tool(() => {
    expect run_command("close saturday").exit_code == 0
    saved = read_file("tips-ledger.json")
    name = each("friday", "saturday")
    expect run_command("{each("plan", "close")} {name}") == failure(
      1,
      "{name}: 2027-01-09 is already closed, and a new night has to be later than that",
    )
    expect read_file("tips-ledger.json") == saved
  })
}

test "undo takes back the last night and no other, and it can be closed again" with scenarios {
  with_tool(() => {
    expect run_command("undo 2027-01-08")
      == failure(1, "no night has been closed in tips-ledger.json")
    expect run_command("close friday").exit_code == 0
    after_friday = read_file("tips-ledger.json")
    closed = run_command("close saturday")
    expect run_command("undo 2027-01-08")
      == failure(1, "only the last night, 2027-01-09, can be undone")
    expect run_command("undo 2027-01-09").exit_code == 0
    expect run_command("undo 2027-01-09")
      == failure(1, "only the last night, 2027-01-08, can be undone")
    expect read_file("tips-ledger.json") == after_friday
    expect run_command("close saturday") == closed
  })
}

test "each ledger has its own nights" with scenarios {
  with_tool(() => {
    expect run_command("close saturday").exit_code == 0
    expect run_command("close friday --ledger bar.json") == CommandResult { stdout: friday_sheet }
  })
}

test "a damaged ledger is never overwritten, or taken for an empty one" with scenarios {
  with_tool(() => {
    damaged = each("", "\{}", `{"nights":[`, friday)
    write_file("tips-ledger.json", damaged)
    result = run_command(
      each(
        "close friday",
        "plan friday",
        "undo 2027-01-08",
        "balances",
        "payroll 2027-01-08",
        "pay 2027-01-08",
        "unpay 2027-01-08",
      )
    )
    expect result.exit_code == 2 and result.stdout == ""
    expect result.stderr.contains("isn't a ledger that can be read")
    expect read_file("tips-ledger.json") == damaged
  })
}

test "whatever fails, a night is recorded whole or not at all" with scenarios {
  with_tool(() => {
    if each(true, false) { _ = run_command("close friday") }
    check_all_or_nothing("close saturday")
  })
}

test "whatever fails, a night is undone whole or not at all" with scenarios {
  with_tool(() => {
    _ = run_command("close friday")
    check_all_or_nothing("undo 2027-01-08")
  })
}

table Concurrent | arguments: Str {
  close_friday   | "close friday"
  close_saturday | "close saturday"
  plan_saturday  | "plan saturday"
  undo_friday    | "undo 2027-01-08"
  pay_friday     | "pay 2027-01-08"
}

test "two commands at once act as if one ran after the other" (
  first: Concurrent,
  second: Concurrent,
) with scenarios {
  with_tool(() => {
    if each(true, false) { _ = run_command("close friday") }
    check_concurrent(first.arguments, second.arguments)
  })
}

const card_friday = """
  date 2027-01-08
  role server 1.00
  role busser 0.50
  tips lunch 11:00-15:00 40.00
  tips dinner 17:00-23:00 100.00
  shift Ana server 11:00-23:00
  shift Ben server 17:00-23:00
  shift Cy busser 17:00-23:00
  drawer 10.00 x 11
  card dinner 300.03
  """

const card_friday_sheet = """
  Tips for 2027-01-08
  This is the first night in the ledger.

  lunch, 11:00-15:00: 40.00 in tips
    Name   Minutes x weight  Points  Share
    Ana    240 x 1 server    240.00  40.00
    Total                    240.00  40.00

  dinner, 17:00-23:00: 100.00 in tips, 300.03 on cards
    Name   Minutes x weight  Points   Share    Card
    Ana    360 x 1 server    360.00   40.00  120.01
    Ben    360 x 1 server    360.00   40.00  120.01
    Cy     360 x 0.5 busser  180.00   20.00   60.01
    Total                    900.00  100.00  300.03

  Envelopes
    Name   Earned  Brought     Due    Paid      Carried  Value x count
    Ana     80.00     0.00   80.00   70.00  10.00 short  10x7
    Ben     40.00     0.00   40.00   30.00  10.00 short  10x3
    Cy      20.00     0.00   20.00   10.00  10.00 short  10x1
    Total  140.00     0.00  140.00  110.00  30.00 short

  Drawer
    Value  Opening    Paid  Retained
       10       11      11         0
     Cash   110.00  110.00      0.00

  The drawer holds 30.00 less than is due.
  No way of filling the envelopes comes closer, with none more than 5.00 over.

  """

const card_saturday = """
  date 2027-01-09
  role server 1.00
  role busser 0.50
  tips dinner 17:00-23:00 126.00
  shift Ana server 17:00-22:20
  shift Ben server 20:10-23:00
  shift Cy busser 18:00-22:40
  drawer 20.00 x 8
  card dinner 252.00
  """

const card_saturday_sheet = """
  Tips for 2027-01-09
  Balances are brought forward from 2027-01-08.

  dinner, 17:00-23:00: 126.00 in tips, 252.00 on cards
    Name   Minutes x weight  Points   Share    Card
    Ana    320 x 1 server    320.00   64.00  128.00
    Ben    170 x 1 server    170.00   34.00   68.00
    Cy     280 x 0.5 busser  140.00   28.00   56.00
    Total                    630.00  126.00  252.00

  Envelopes
    Name   Earned  Brought     Due    Paid      Carried  Value x count
    Ana     64.00    10.00   74.00   60.00  14.00 short  20x3
    Ben     34.00    10.00   44.00   40.00   4.00 short  20x2
    Cy      28.00    10.00   38.00   40.00    2.00 over  20x2
    Total  126.00    30.00  156.00  140.00  16.00 short

  Drawer
    Value  Opening    Paid  Retained
       20        8       7         1
     Cash   160.00  140.00     20.00

  No way of filling the envelopes comes closer, with none more than 5.00 over.

  """

test "card tips have their own column, and are in no envelope or balance" with scenarios {
  with_tool(() => {
    expect close_text(card_friday) == CommandResult { stdout: card_friday_sheet }
    expect close_text(card_saturday) == CommandResult { stdout: card_saturday_sheet }
  })
}

test "card tips with nobody to share them are refused" with scenarios {
  with_tool(() => {
    late = friday + "\ntips late 23:00-01:00 0\ncard late"
    expect close_text("{late} 0.01")
      == failure(1, "night: late has tips, and nobody with a weight above 0 worked then")
    expect close_text("{late} 0").stdout.contains("late, 23:00-01:00: 0.00 in tips, 0.00 on cards")
  })
}

const friday_statement = """
  Payroll for 2027-01-08 to 2027-01-08
    Name   Brought    Cash  Handed  Short    Card     Pay
    Ana       0.00   80.00   70.00  10.00  120.01  130.01
    Ben       0.00   40.00   30.00   4.00  120.01  124.01
    Cy        0.00   20.00   10.00   0.00   60.01   60.01
    Total     0.00  140.00  110.00  14.00  300.03  314.03

  """

test "payroll leaves out what a later envelope paid, and records nothing" with scenarios {
  with_tool(() => {
    close_all([card_friday, card_saturday])
    saved = read_file("tips-ledger.json")
    expect run_command("payroll 2027-01-08") == previewed(friday_statement)
    expect read_file("tips-ledger.json") == saved
  })
}

test "a payroll has to end on a closed night" with scenarios {
  with_tool(() => {
    if each(true, false) {
      close_all([card_friday, dinner("2027-01-10", 0, [], "1 x 0")])
    }

    saved = read_file("tips-ledger.json")
    date = each("2027-01-07", "2027-01-09", "2027-01-11")
    expect run_command("{each("payroll", "pay")} {date}")
      == failure(1, "{date} isn't a closed night")
    expect read_file("tips-ledger.json") == saved
  })
}

test "a statement has a Total row even if there's nobody on it" with scenarios {
  with_tool(() => {
    close_all([dinner("2027-01-08", 0, ["Ana"], "1 x 0")])
    expect run_command("payroll 2027-01-08") == previewed("""
      Payroll for 2027-01-08 to 2027-01-08
        Name   Brought  Cash  Handed  Short  Card   Pay
        Total     0.00  0.00    0.00   0.00  0.00  0.00

      """)
  })
}

test "a ledger from before card tips has none, and each of its spellings has a row" with scenarios {
  with_tool(() => {
    entries = `{"person":"O'Neil","earned":6.00,"paid":10.00},`
      + `{"person":"O’Neil","earned":13.00,"paid":10.00},`
      + `{"person":"ana","earned":10.00,"paid":10.00}`
    write_file(
      "tips-ledger.json",
      `{"nights":[{"date":"2027-01-08","sheet":["As printed"],"entries":[` + entries + `]}]}`,
    )

    expect run_command("payroll 2027-01-08") == previewed("""
      Payroll for 2027-01-08 to 2027-01-08
        Name    Brought   Cash  Handed  Short  Card   Pay
        ana        0.00  10.00   10.00   0.00  0.00  0.00
        O'Neil     0.00   6.00   10.00   0.00  0.00  0.00
        O’Neil     0.00  13.00   10.00   3.00  0.00  3.00
        Total      0.00  29.00   30.00   3.00  0.00  3.00

      """)
  })
}

const card_sunday = """
  card Late Bar 90
  date 2027-01-10
  role server 1.00
  role busser 0.50
  tips lunch 11:00-15:00 45.00
  tips late bar 21:00-23:00 0.00
  shift Ana server 11:00-23:00
  shift Cy busser 11:00-23:00
  drawer 5.00 x 9
  """

const card_sunday_sheet = """
  Tips for 2027-01-10
  Balances are brought forward from 2027-01-09.
  Payroll is paid through 2027-01-08.

  lunch, 11:00-15:00: 45.00 in tips
    Name   Minutes x weight  Points  Share
    Ana    240 x 1 server    240.00  30.00
    Cy     240 x 0.5 busser  120.00  15.00
    Total                    360.00  45.00

  late bar, 21:00-23:00: 0.00 in tips, 90.00 on cards
    Name   Minutes x weight  Points  Share   Card
    Ana    120 x 1 server    120.00   0.00  60.00
    Cy     120 x 0.5 busser   60.00   0.00  30.00
    Total                    180.00   0.00  90.00

  Envelopes
    Name   Earned  Brought    Due   Paid     Carried  Value x count
    Ana     30.00     4.00  34.00  35.00   1.00 over  5x7
    Cy      15.00    -2.00  13.00  10.00  3.00 short  5x2
    Total   45.00     2.00  47.00  45.00  2.00 short

  Drawer
    Value  Opening   Paid  Retained
        5        9      9         0
     Cash    45.00  45.00      0.00

  The drawer holds 2.00 less than is due.
  No way of filling the envelopes comes closer, with none more than 5.00 over.

  """

const sunday_statement = """
  Payroll for 2027-01-09 to 2027-01-10
    Name   Brought    Cash  Handed  Short    Card     Pay
    Ana       0.00   94.00   95.00   0.00  188.00  188.00
    Ben       6.00   34.00   40.00   0.00   68.00   68.00
    Cy       10.00   43.00   50.00   3.00   86.00   89.00
    Total    16.00  171.00  185.00   3.00  342.00  345.00

  """

// Closes three nights, and pays the first after the second is closed.
fn close_weekend() {
  close_all([card_friday, card_saturday])
  expect run_command("pay 2027-01-08") == CommandResult { stdout: friday_statement }
  expect close_text(card_sunday) == CommandResult { stdout: card_sunday_sheet }
}

test "pay takes Short off the balances, and its statement can be printed again" with scenarios {
  with_tool(() => {
    close_weekend()
    expect run_command("payroll 2027-01-10") == previewed(sunday_statement)
    expect run_command("pay 2027-01-10") == CommandResult { stdout: sunday_statement }
    expect run_command("balances").stdout
      == "Balances after 2027-01-10\n  Ana    1.00 over\n  Total  1.00 over\n"
    expect run_command("payroll 2027-01-08") == CommandResult { stdout: friday_statement }
    expect run_command("payroll 2027-01-10") == CommandResult { stdout: sunday_statement }
    expect run_command("show 2027-01-09") == CommandResult { stdout: card_saturday_sheet }
  })
}

test "a night that a payroll covers can't be paid again or undone" with scenarios {
  with_tool(() => {
    close_weekend()
    expect run_command("pay 2027-01-10").exit_code == 0
    saved = read_file("tips-ledger.json")
    for date in ["2027-01-08", "2027-01-09", "2027-01-10"] {
      expect run_command("pay {date}") == failure(1, "a payroll already covers {date}")
      expect run_command("undo {date}")
        == failure(1, "a payroll covers {date}, so it can't be undone")
    }

    expect run_command("payroll 2027-01-09") == failure(1, "a payroll already covers 2027-01-09")
    expect run_command("undo 2027-01-07")
      == failure(1, "only the last night, 2027-01-10, can be undone")
    expect read_file("tips-ledger.json") == saved
  })
}

test "undoing a later night changes no payroll, and what it paid is owed again" with scenarios {
  with_tool(() => {
    close_weekend()
    expect run_command("undo 2027-01-10").exit_code == 0
    expect run_command("undo 2027-01-09").exit_code == 0
    expect run_command("payroll 2027-01-08") == CommandResult { stdout: friday_statement }
    expect run_command("balances").stdout == """
      Balances after 2027-01-08
        Ben     6.00 short
        Cy     10.00 short
        Total  16.00 short

      """
  })
}

test "a new sheet names the latest payroll, below the other lines at its top" with scenarios {
  with_tool(() => {
    close_weekend()
    expect run_command("pay 2027-01-09").exit_code == 0
    write_file("night", dinner("2027-01-25", 10, ["Di"], "10 x 1"))
    expect heading_notes(run_command("{each("plan", "close")} night")) == """
      Check the date: this night is 15 days after that one.
      New to the ledger: Di.
      Payroll is paid through 2027-01-09.
      """
  })
}

test "a payroll may come to more than the limit on one night's tips" with scenarios {
  with_tool(() => {
    for day in 1..=2 {
      close_all([dinner("2027-01-0{day}", 1_000_000_000, ["Ana"], "1 x 0")])
    }

    for day in 3..=4 {
      close_all([dinner("2027-01-0{day}", 0, ["Ana"], "1 x 0") + "card dinner 1000000000"])
    }

    expect run_command("pay 2027-01-04").stdout
      .ends_with("0.00  2000000000.00  2000000000.00  4000000000.00\n")
    expect run_command("balances").stdout == "Balances after 2027-01-04\n  Total  even\n"
  })
}

test "unpay removes the latest payroll and no other, and it can be paid again" with scenarios {
  with_tool(() => {
    expect run_command("unpay 2027-01-08")
      == failure(1, "no payroll is recorded in tips-ledger.json")
    expect read_file("tips-ledger.json") is none
    close_weekend()
    unpaid = read_file("tips-ledger.json")
    expect run_command("pay 2027-01-10").exit_code == 0
    paid = read_file("tips-ledger.json")
    expect run_command("unpay {each("2027-01-08", "2027-01-09", "2027-01-11")}")
      == failure(1, "only the latest payroll, through 2027-01-10, can be removed")
    expect read_file("tips-ledger.json") == paid
    expect run_command("unpay 2027-01-10")
      == CommandResult { stdout: "Removed the payroll through 2027-01-10.\n" }
    expect read_file("tips-ledger.json") == unpaid
    expect run_command("pay 2027-01-10") == CommandResult { stdout: sunday_statement }
  })
}

test "unpay returns each Short, even if a night has been closed since" with scenarios {
  with_tool(() => {
    close_weekend()
    expect run_command("unpay 2027-01-08").exit_code == 0
    expect run_command("balances").stdout == """
      Balances after 2027-01-10
        Ana     9.00 short
        Ben     4.00 short
        Cy      3.00 short
        Total  16.00 short

      """
    expect run_command("show 2027-01-10") == CommandResult { stdout: card_sunday_sheet }
    expect heading_notes(close_text(dinner("2027-01-11", 0, [], "1 x 0"))) == ""
  })
}

test "each ledger has its own payrolls" with scenarios {
  with_tool(() => {
    expect run_command("close friday --ledger bar.json").exit_code == 0
    for command in ["payroll", "pay", "unpay"] {
      expect run_command("{command} 2027-01-08").exit_code == 1
      expect run_command("{command} 2027-01-08 --ledger bar.json").exit_code == 0
    }
  })
}

test "whatever fails, a payroll is recorded whole or not at all" with scenarios {
  with_tool(() => {
    close_all([card_friday])
    check_all_or_nothing("pay 2027-01-08")
  })
}

test "whatever fails, a payroll is removed whole or not at all" with scenarios {
  with_tool(() => {
    close_weekend()
    check_all_or_nothing("unpay 2027-01-08")
  })
}

test "a payroll and another change at once act as if one ran after the other" with scenarios {
  with_tool(() => {
    close_all([card_friday, card_saturday])
    if each(true, false) { _ = run_command("pay 2027-01-08") }
    check_concurrent(
      "pay 2027-01-09",
      each("pay 2027-01-09", "pay 2027-01-08", "unpay 2027-01-08", "undo 2027-01-09"),
    )
  })
}

const min_shift_friday = """
  date 2027-01-08
  role server 1.00
  role busser 0.50
  tips dinner 17:00-23:00 100.00
  shift Ana server 17:00-23:00
  shift Ben server 17:00-17:45
  drawer 50.00 x 1
  drawer 20.00 x 2
  drawer 5.00 x 2
  card dinner 200.00
  min-shift 120
  """

const min_shift_friday_sheet = """
  Tips for 2027-01-08
  This is the first night in the ledger.

  dinner, 17:00-23:00: 100.00 in tips, 200.00 on cards
    Name   Minutes x weight                       Points   Share    Card
    Ana    360 x 1 server                         360.00   75.00  150.00
    Ben    45 x 1 server + 75 x 1 server (added)  120.00   25.00   50.00
    Total                                         480.00  100.00  200.00

  Envelopes
    Name   Earned  Brought     Due    Paid  Carried  Value x count
    Ana     75.00     0.00   75.00   75.00     even  50x1 + 20x1 + 5x1
    Ben     25.00     0.00   25.00   25.00     even  20x1 + 5x1
    Total  100.00     0.00  100.00  100.00     even

  Drawer
    Value  Opening    Paid  Retained
       50        1       1         0
       20        2       2         0
        5        2       2         0
     Cash   100.00  100.00      0.00

  Every envelope is exact.

  """

const no_minimum_saturday = """
  date 2027-01-09
  role server 1.00
  role busser 0.50
  tips dinner 17:00-23:00 90.00
  shift Ana server 17:00-23:00
  shift Ben server 17:00-17:45
  drawer 10.00 x 9
  """

const no_minimum_saturday_sheet = """
  Tips for 2027-01-09
  Balances are brought forward from 2027-01-08.

  dinner, 17:00-23:00: 90.00 in tips
    Name   Minutes x weight  Points  Share
    Ana    360 x 1 server    360.00  80.00
    Ben    45 x 1 server      45.00  10.00
    Total                    405.00  90.00

  Envelopes
    Name   Earned  Brought    Due   Paid  Carried  Value x count
    Ana     80.00     0.00  80.00  80.00     even  10x8
    Ben     10.00     0.00  10.00  10.00     even  10x1
    Total   90.00     0.00  90.00  90.00     even

  Drawer
    Value  Opening   Paid  Retained
       10        9      9         0
     Cash    90.00  90.00      0.00

  Every envelope is exact.

  """

test "added minutes earn in cash and on cards, on their own night only" with scenarios {
  with_tool(() => {
    expect close_text(min_shift_friday) == CommandResult { stdout: min_shift_friday_sheet }
    expect close_text(no_minimum_saturday) == CommandResult { stdout: no_minimum_saturday_sheet }
    expect run_command("payroll 2027-01-09") == previewed("""
      Payroll for 2027-01-08 to 2027-01-09
        Name   Brought    Cash  Handed  Short    Card     Pay
        Ana       0.00  155.00  155.00   0.00  150.00  150.00
        Ben       0.00   35.00   35.00   0.00   50.00   50.00
        Total     0.00  190.00  190.00   0.00  200.00  200.00

      """)
  })
}

test "added minutes stop at the next shift, and earn nothing outside a period" with scenarios {
  with_tool(() => {
    night = """
      date 2027-01-10
      role server 1.00
      role busser 0.50
      tips dinner 17:00-23:00 130.00
      shift Ana server 17:00-17:30
      shift Ana server 18:00-21:00
      shift Ben busser 22:00-22:30
      shift Cy server 18:00-20:00
      drawer 1.00 x 130
      min-shift 120
      """

    expect plan_text(night) == planned("""
      Tips for 2027-01-10
      This is the first night in the ledger.

      dinner, 17:00-23:00: 130.00 in tips
        Name   Minutes x weight                                        Points   Share
        Ana    30 x 1 server + 30 x 1 server (added) + 180 x 1 server  240.00   80.00
        Ben    30 x 0.5 busser + 30 x 0.5 busser (added)                30.00   10.00
        Cy     120 x 1 server                                          120.00   40.00
        Total                                                          390.00  130.00

      Envelopes
        Name   Earned  Brought     Due    Paid  Carried  Value x count
        Ana     80.00     0.00   80.00   80.00     even  1x80
        Ben     10.00     0.00   10.00   10.00     even  1x10
        Cy      40.00     0.00   40.00   40.00     even  1x40
        Total  130.00     0.00  130.00  130.00     even

      Drawer
        Value  Opening    Paid  Retained
            1      130     130         0
         Cash   130.00  130.00      0.00

      Every envelope is exact.

      """)
  })
}

test "shifts with no gap count as one, and added minutes take the better role" with scenarios {
  with_tool(() => {
    night = """
      date 2027-01-10
      role server 1.00
      role busser 0.50
      tips dinner 17:00-23:00 140.00
      shift Ana server 17:00-22:00
      shift Ana busser 22:00-22:30
      shift Ben busser 17:00-17:30
      shift Ben server 17:30-18:00
      drawer 1.00 x 140
      min-shift 120
      """

    expect plan_text(night) == planned("""
      Tips for 2027-01-10
      This is the first night in the ledger.

      dinner, 17:00-23:00: 140.00 in tips
        Name   Minutes x weight                                         Points   Share
        Ana    300 x 1 server + 30 x 0.5 busser                         315.00  105.00
        Ben    30 x 0.5 busser + 30 x 1 server + 60 x 1 server (added)  105.00   35.00
        Total                                                           420.00  140.00

      Envelopes
        Name   Earned  Brought     Due    Paid  Carried  Value x count
        Ana    105.00     0.00  105.00  105.00     even  1x105
        Ben     35.00     0.00   35.00   35.00     even  1x35
        Total  140.00     0.00  140.00  140.00     even

      Drawer
        Value  Opening    Paid  Retained
            1      140     140         0
         Cash   140.00  140.00      0.00

      Every envelope is exact.

      """)
  })
}

test "added minutes pass midnight, and stop when the day ends" with scenarios {
  with_tool(() => {
    night = """
      date 2027-01-10
      role server 1.00
      role busser 0.50
      tips late 22:00-05:00 60.00
      shift Ana server 23:30-00:15
      shift Ben server 04:00-04:20
      drawer 20.00 x 3
      min-shift 120
      """

    expect plan_text(night) == planned("""
      Tips for 2027-01-10
      This is the first night in the ledger.

      late, 22:00-05:00: 60.00 in tips
        Name   Minutes x weight                       Points  Share
        Ana    45 x 1 server + 75 x 1 server (added)  120.00  40.00
        Ben    20 x 1 server + 40 x 1 server (added)   60.00  20.00
        Total                                         180.00  60.00

      Envelopes
        Name   Earned  Brought    Due   Paid  Carried  Value x count
        Ana     40.00     0.00  40.00  40.00     even  20x2
        Ben     20.00     0.00  20.00  20.00     even  20x1
        Total   60.00     0.00  60.00  60.00     even

      Drawer
        Value  Opening   Paid  Retained
           20        3      3         0
         Cash    60.00  60.00      0.00

      Every envelope is exact.

      """)
  })
}

test "a wrong or a second min-shift line is refused with its number" with scenarios {
  with_tool(() => {
    expect close_text(ana_alone.replace("role", "min-shift 1.5\nrole"))
      == failure(1, "night:2: '1.5' isn't whole minutes such as 120, from 0 to 1440")
    expect close_text(ana_alone.replace("role", "min-shift 120\nmin-shift 90\nrole"))
      == failure(1, "night:3: min-shift is given twice")
    expect read_file("tips-ledger.json") is none
  })
}

test "a night where no minutes are added gets the same sheet" with scenarios {
  with_tool(() => {
    expect close_text("{friday}\nmin-shift {each(0, 120, 360)}")
      == CommandResult { stdout: friday_sheet }
  })
}

test "added minutes alone get nobody a share of a period, in cash or on cards" with scenarios {
  with_tool(() => {
    night = "{ana_alone}\ncard dinner 50\nshift Ben server 16:00-{each("16:45", "17:00")}"
    plain = plan_text(night)
    expect plain.stdout.contains("Ana    360 x 1 server    360.00  100.00  50.00")
    expect plan_text("{night}\nmin-shift 120") == plain
  })
}

test "added minutes don't save a period that nobody worked" with scenarios {
  with_tool(() => {
    expect close_text("{ana_alone}\ntips late 23:00-01:00 5\nmin-shift 480")
      == failure(1, "night: late has tips, and nobody with a weight above 0 worked then")
  })
}

test "any shift of mine in a period lets my added minutes earn there" with scenarios {
  with_tool(() => {
    night = "{ana_alone}\nrole boss 0\nmin-shift 120\nshift Ben server 16:00-16:45\nshift Ben"
    expect plan_text("{night} server 21:00-23:00").stdout
      .contains("Ben    60 x 1 server (added) + 120 x 1 server  180.00   33.33")
    expect plan_text("{night} boss 21:00-23:00".replace("Ana server", "Ana boss")).stdout
      .contains("Ben    60 x 1 server (added) + 120 x 0 boss   60.00  100.00")
  })
}

const slips_friday = """
  date 2027-01-08
  role server 1.00
  role cleanup 0.00
  tips lunch 11:00-17:00 66.00
  tips dinner 17:00-23:00 90.00
  shift Ana server 17:00-23:00
  shift Cy server 05:00-11:00
  shift Ben server 12:00-05:00
  shift Dee server 11:00-23:00
  shift Ed cleanup 23:00-01:00
  drawer 10.00 x 15
  """

const slips_friday_sheet = """
  Tips for 2027-01-08
  This is the first night in the ledger.
  Check the hours: Ben's shift of 12:00-05:00 is more than 12 hours long.
  Check the hours: Cy's shift of 05:00-11:00 is in no period.

  lunch, 11:00-17:00: 66.00 in tips
    Name   Minutes x weight  Points  Share
    Ben    300 x 1 server    300.00  30.00
    Dee    360 x 1 server    360.00  36.00
    Total                    660.00  66.00

  dinner, 17:00-23:00: 90.00 in tips
    Name   Minutes x weight   Points  Share
    Ana    360 x 1 server     360.00  30.00
    Ben    360 x 1 server     360.00  30.00
    Dee    360 x 1 server     360.00  30.00
    Total                    1080.00  90.00

  Envelopes
    Name   Earned  Brought     Due    Paid     Carried  Value x count
    Ana     30.00     0.00   30.00   30.00        even  10x3
    Ben     60.00     0.00   60.00   60.00        even  10x6
    Cy       0.00     0.00    0.00    0.00        even  empty
    Dee     66.00     0.00   66.00   60.00  6.00 short  10x6
    Ed       0.00     0.00    0.00    0.00        even  empty
    Total  156.00     0.00  156.00  150.00  6.00 short

  Drawer
    Value  Opening    Paid  Retained
       10       15      15         0
     Cash   150.00  150.00      0.00

  The drawer holds 6.00 less than is due.
  No way of filling the envelopes comes closer, with none more than 5.00 over.

  """

const slips_saturday = """
  date 2027-01-09
  role server 1.00
  tips dinner 18:00-23:00 80.00
  shift Flo server 05:00-17:30
  shift Ben server 23:00-01:00
  shift Ben server 16:00-18:00
  shift Ana server 10:59-23:00
  shift Dee server 10:00-19:00
  shift Dee server 19:00-23:00
  drawer 20.00 x 4
  """

const slips_saturday_sheet = """
  Tips for 2027-01-09
  Balances are brought forward from 2027-01-08.
  New to the ledger: Flo.
  Check the hours: Ana's shift of 10:59-23:00 is more than 12 hours long.
  Check the hours: Ben's shift of 16:00-18:00 is in no period.
  Check the hours: Ben's shift of 23:00-01:00 is in no period.
  Check the hours: Flo's shift of 05:00-17:30 is more than 12 hours long.
  Payroll is paid through 2027-01-08.

  dinner, 18:00-23:00: 80.00 in tips
    Name   Minutes x weight                Points  Share
    Ana    300 x 1 server                  300.00  40.00
    Dee    60 x 1 server + 240 x 1 server  300.00  40.00
    Total                                  600.00  80.00

  Envelopes
    Name   Earned  Brought    Due   Paid  Carried  Value x count
    Ana     40.00     0.00  40.00  40.00     even  20x2
    Ben      0.00     0.00   0.00   0.00     even  empty
    Dee     40.00     0.00  40.00  40.00     even  20x2
    Flo      0.00     0.00   0.00   0.00     even  empty
    Total   80.00     0.00  80.00  80.00     even

  Drawer
    Value  Opening   Paid  Retained
       20        4      4         0
     Cash    80.00  80.00      0.00

  Every envelope is exact.

  """

test "a 12-hour time is shared as it's written, with a warning" with scenarios {
  with_tool(() => {
    expect plan_text(slips_friday) == planned(slips_friday_sheet)
    expect run_command("close night") == CommandResult { stdout: slips_friday_sheet }
    expect run_command("show") == CommandResult { stdout: slips_friday_sheet }
  })
}

test "each shift is judged by itself, below the new names and above the payroll" with scenarios {
  with_tool(() => {
    close_all([slips_friday])
    expect run_command("pay 2027-01-08").exit_code == 0
    expect close_text(slips_saturday) == CommandResult { stdout: slips_saturday_sheet }
  })
}

test "lines about hours are written as a title is, in the envelopes' order" with scenarios {
  with_tool(() => {
    night = """
      {ana_alone}
      day-starts 00:00
      shift Ben server 00:00-24:00
      shift al server 23:00-24:00
      shift AL server 16:00-17:00
      shift Cy server 11:00-23:00
      min-shift 120
      """

    expect heading_notes(plan_text(night)) == """
      Check the hours: al's shift of 16:00-17:00 is in no period.
      Check the hours: al's shift of 23:00-00:00 is in no period.
      Check the hours: Ben's shift of 00:00-00:00 is more than 12 hours long.
      """
  })
}

test "five minutes of cleanup don't cancel the minimum" with scenarios {
  with_tool(() => {
    night = """
      date 2027-01-10
      role server 1.00
      role busser 0.50
      role cleanup 0.00
      tips dinner 17:00-23:00 140.00
      shift Ana server 17:00-23:00
      shift Ben server 17:00-17:45
      shift Ben cleanup 17:45-17:50
      shift Cy server 17:00-17:45
      shift Dee server 17:00-17:30
      shift Dee busser 17:30-18:00
      drawer 1.00 x 140
      min-shift 120
      """

    expect plan_text(night) == planned("""
      Tips for 2027-01-10
      This is the first night in the ledger.

      dinner, 17:00-23:00: 140.00 in tips
        Name   Minutes x weight                                         Points   Share
        Ana    360 x 1 server                                           360.00   72.00
        Ben    45 x 1 server + 5 x 0 cleanup + 70 x 1 server (added)    115.00   23.00
        Cy     45 x 1 server + 75 x 1 server (added)                    120.00   24.00
        Dee    30 x 1 server + 30 x 0.5 busser + 60 x 1 server (added)  105.00   21.00
        Total                                                           700.00  140.00

      Envelopes
        Name   Earned  Brought     Due    Paid  Carried  Value x count
        Ana     72.00     0.00   72.00   72.00     even  1x72
        Ben     23.00     0.00   23.00   23.00     even  1x23
        Cy      24.00     0.00   24.00   24.00     even  1x24
        Dee     21.00     0.00   21.00   21.00     even  1x21
        Total  140.00     0.00  140.00  140.00     even

      Drawer
        Value  Opening    Paid  Retained
            1      140     140         0
         Cash   140.00  140.00      0.00

      Every envelope is exact.

      """)
  })
}

test "cleanup lets my added minutes earn in a period, in an earlier role" with scenarios {
  with_tool(() => {
    night = """
      date 2027-01-08
      role server 1
      role cleanup 0
      tips dinner 17:00-23:00 10
      shift Ben server 16:00-17:00
      shift Ben cleanup 17:00-17:05
      drawer 10 x 1
      min-shift 120
      """

    expect plan_text(night).stdout
      .contains("Ben    5 x 0 cleanup + 55 x 1 server (added)   55.00  10.00")
  })
}

test "a break of under an hour doesn't earn a second minimum" with scenarios {
  with_tool(() => {
    night = """
      date 2027-01-10
      role server 1.00
      tips dinner 17:00-01:00 114.00
      shift Ana server 17:00-22:00
      shift Ana server 22:30-23:00
      shift Ben server 17:00-17:45
      shift Ben server 17:50-18:00
      shift Cy server 17:00-18:00
      drawer 1.00 x 114
      min-shift 120
      """

    expect plan_text(night) == planned("""
      Tips for 2027-01-10
      This is the first night in the ledger.

      dinner, 17:00-01:00: 114.00 in tips
        Name   Minutes x weight                                                              Points   Share
        Ana    300 x 1 server + 30 x 1 server                                                330.00   66.00
        Ben    45 x 1 server + 5 x 1 server (added) + 10 x 1 server + 60 x 1 server (added)  120.00   24.00
        Cy     60 x 1 server + 60 x 1 server (added)                                         120.00   24.00
        Total                                                                                570.00  114.00

      Envelopes
        Name   Earned  Brought     Due    Paid  Carried  Value x count
        Ana     66.00     0.00   66.00   66.00     even  1x66
        Ben     24.00     0.00   24.00   24.00     even  1x24
        Cy      24.00     0.00   24.00   24.00     even  1x24
        Total  114.00     0.00  114.00  114.00     even

      Drawer
        Value  Opening    Paid  Retained
            1      114     114         0
         Cash   114.00  114.00      0.00

      Every envelope is exact.

      """)
  })
}

test "an hour's gap starts a new minimum, and a break takes no role from later on" with scenarios {
  with_tool(() => {
    night = """
      date 2027-01-10
      role server 1.00
      role host 1.00
      role busser 0.50
      tips dinner 17:00-23:00 73.00
      shift Ana server 17:00-17:30
      shift Ana server 18:29-18:40
      shift Ben server 17:00-17:30
      shift Ben busser 18:30-18:40
      shift Cy busser 17:00-17:20
      shift Cy server 17:40-18:00
      shift Cy host 18:00-18:10
      shift Cy busser 18:10-18:20
      drawer 1.00 x 73
      card dinner 146.00
      min-shift 120
      """

    expect plan_text(night) == planned("""
      Tips for 2027-01-10
      This is the first night in the ledger.

      dinner, 17:00-23:00: 73.00 in tips, 146.00 on cards
        Name   Minutes x weight                                                                                                 Points  Share    Card
        Ana    30 x 1 server + 59 x 1 server (added) + 11 x 1 server + 20 x 1 server (added)                                    120.00  24.00   48.00
        Ben    30 x 1 server + 60 x 1 server (added) + 10 x 0.5 busser + 110 x 0.5 busser (added)                               150.00  30.00   60.00
        Cy     20 x 0.5 busser + 20 x 0.5 busser (added) + 20 x 1 server + 10 x 1 host + 10 x 0.5 busser + 40 x 1 host (added)   95.00  19.00   38.00
        Total                                                                                                                   365.00  73.00  146.00

      Envelopes
        Name   Earned  Brought    Due   Paid  Carried  Value x count
        Ana     24.00     0.00  24.00  24.00     even  1x24
        Ben     30.00     0.00  30.00  30.00     even  1x30
        Cy      19.00     0.00  19.00  19.00     even  1x19
        Total   73.00     0.00  73.00  73.00     even

      Drawer
        Value  Opening   Paid  Retained
            1       73     73         0
         Cash    73.00  73.00      0.00

      Every envelope is exact.

      """)
  })
}

test "a preview says not to pay from it, and a recorded statement doesn't" with scenarios {
  with_tool(() => {
    statement = """
      Payroll for 2027-01-08 to 2027-01-08
        Name   Brought    Cash  Handed  Short  Card   Pay
        Ana       0.00   30.00   30.00   0.00  0.00  0.00
        Ben       0.00   60.00   60.00   0.00  0.00  0.00
        Dee       0.00   66.00   60.00   6.00  0.00  6.00
        Total     0.00  156.00  150.00   6.00  0.00  6.00

      """

    close_all([slips_friday])
    expect run_command("payroll 2027-01-08") == previewed(statement)
    expect run_command("pay 2027-01-08") == CommandResult { stdout: statement }
    expect run_command("payroll 2027-01-08") == CommandResult { stdout: statement }
  })
}

type Action = close | undo | payroll | pay | unpay
type Day = Int where 1 <= it <= 3

test "every statement is either one that's recorded, or says not to pay from it" (
  steps: [(Action, Day); 10],
) with scenarios {
  with_tool(() => {
    close_all([dinner("2027-01-01", 20, ["Ana"], "1 x 0")])
    var recorded = Map<Int, Text>()
    for (action, day) in steps {
      date = "2027-01-0{day}"
      result = match action {
        :close => close_text(dinner(date, 20, ["Ana"], "10 x {day}"))
        else => run_command("{action.name} {date}")
      }

      if result.exit_code != 0 { continue }
      if action == :pay { recorded[day] = result.stdout }
      if action == :unpay { _ = recorded.swap_remove(day) }
      if recorded.get(day) is some(statement) {
        expect result.stdout == statement and not statement.contains("plan")
      } else if result.stdout.contains("Payroll for") {
        expect result.stdout.ends_with(preview_ending)
      }
    }
  })
}
