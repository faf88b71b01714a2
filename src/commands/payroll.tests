// Previewing a payroll, paying it and removing it.
import server/scenarios {
  CommandResult, check_all_or_nothing, check_concurrent, read_file, run_command, write_file,
}
import /src/main {
  close_all, close_text, failure, heading_notes, preview_ending, previewed, with_tool,
}
import ./nights { card_friday, card_saturday, card_saturday_sheet, dinner, slips_friday }

const card_sunday = """
  card Late Bar 90
  date 2027-01-10
  role server 1.00
  role busser 0.50
  tips lunch 11:00-15:00 45.00
  tips late bar 21:00-23:00 0.00
  shift Ana server 11:00-23:00
  shift Cy busser 11:00-23:00
  drawer 5.00 x 9
  """

const card_sunday_sheet = """
  Tips for 2027-01-10
  Balances are brought forward from 2027-01-09.
  Payroll is paid through 2027-01-08.

  lunch, 11:00-15:00: 45.00 in tips
    Name   Minutes x weight  Points  Share
    Ana    240 x 1 server    240.00  30.00
    Cy     240 x 0.5 busser  120.00  15.00
    Total                    360.00  45.00

  late bar, 21:00-23:00: 0.00 in tips, 90.00 on cards
    Name   Minutes x weight  Points  Share   Card
    Ana    120 x 1 server    120.00   0.00  60.00
    Cy     120 x 0.5 busser   60.00   0.00  30.00
    Total                    180.00   0.00  90.00

  Envelopes
    Name   Earned  Brought    Due   Paid     Carried  Value x count
    Ana     30.00     4.00  34.00  35.00   1.00 over  5x7
    Cy      15.00    -2.00  13.00  10.00  3.00 short  5x2
    Total   45.00     2.00  47.00  45.00  2.00 short

  Drawer
    Value  Opening   Paid  Retained
        5        9      9         0
     Cash    45.00  45.00      0.00

  The drawer holds 2.00 less than is due.
  No way of filling the envelopes comes closer, with none more than 5.00 over.

  """

const friday_statement = """
  Payroll for 2027-01-08 to 2027-01-08
    Name   Brought    Cash  Handed  Short    Card     Pay
    Ana       0.00   80.00   70.00  10.00  120.01  130.01
    Ben       0.00   40.00   30.00   4.00  120.01  124.01
    Cy        0.00   20.00   10.00   0.00   60.01   60.01
    Total     0.00  140.00  110.00  14.00  300.03  314.03

  """

const sunday_statement = """
  Payroll for 2027-01-09 to 2027-01-10
    Name   Brought    Cash  Handed  Short    Card     Pay
    Ana       0.00   94.00   95.00   0.00  188.00  188.00
    Ben       6.00   34.00   40.00   0.00   68.00   68.00
    Cy       10.00   43.00   50.00   3.00   86.00   89.00
    Total    16.00  171.00  185.00   3.00  342.00  345.00

  """

// Closes three nights, and pays the first after the second is closed.
fn close_weekend() {
  close_all([card_friday, card_saturday])
  expect run_command("pay 2027-01-08") == CommandResult { stdout: friday_statement }
  expect close_text(card_sunday) == CommandResult { stdout: card_sunday_sheet }
}

test "payroll leaves out what a later envelope paid, and records nothing" with scenarios {
  with_tool(() => {
    close_all([card_friday, card_saturday])
    saved = read_file("tips-ledger.json")
    expect run_command("payroll 2027-01-08") == previewed(friday_statement)
    expect read_file("tips-ledger.json") == saved
  })
}

test "a payroll has to end on a closed night" with scenarios {
  with_tool(() => {
    if each(true, false) {
      close_all([card_friday, dinner("2027-01-10", 0, [], "1 x 0")])
    }

    saved = read_file("tips-ledger.json")
    date = each("2027-01-07", "2027-01-09", "2027-01-11")
    expect run_command("{each("payroll", "pay")} {date}")
      == failure(1, "{date} isn't a closed night")
    expect read_file("tips-ledger.json") == saved
  })
}

test "a statement has a Total row even if there's nobody on it" with scenarios {
  with_tool(() => {
    close_all([dinner("2027-01-08", 0, ["Ana"], "1 x 0")])
    expect run_command("payroll 2027-01-08") == previewed("""
      Payroll for 2027-01-08 to 2027-01-08
        Name   Brought  Cash  Handed  Short  Card   Pay
        Total     0.00  0.00    0.00   0.00  0.00  0.00

      """)
  })
}

test "a ledger from before card tips has none, and each of its spellings has a row" with scenarios {
  with_tool(() => {
    entries = `{"person":"O'Neil","earned":6.00,"paid":10.00},`
      + `{"person":"O’Neil","earned":13.00,"paid":10.00},`
      + `{"person":"ana","earned":10.00,"paid":10.00}`
    write_file(
      "tips-ledger.json",
      `{"nights":[{"date":"2027-01-08","sheet":["As printed"],"entries":[` + entries + `]}]}`,
    )

    expect run_command("payroll 2027-01-08") == previewed("""
      Payroll for 2027-01-08 to 2027-01-08
        Name    Brought   Cash  Handed  Short  Card   Pay
        ana        0.00  10.00   10.00   0.00  0.00  0.00
        O'Neil     0.00   6.00   10.00   0.00  0.00  0.00
        O’Neil     0.00  13.00   10.00   3.00  0.00  3.00
        Total      0.00  29.00   30.00   3.00  0.00  3.00

      """)
  })
}

test "a preview says not to pay from it, and a recorded statement doesn't" with scenarios {
  with_tool(() => {
    statement = """
      Payroll for 2027-01-08 to 2027-01-08
        Name   Brought    Cash  Handed  Short  Card   Pay
        Ana       0.00   30.00   30.00   0.00  0.00  0.00
        Ben       0.00   60.00   60.00   0.00  0.00  0.00
        Dee       0.00   66.00   60.00   6.00  0.00  6.00
        Total     0.00  156.00  150.00   6.00  0.00  6.00

      """

    close_all([slips_friday])
    expect run_command("payroll 2027-01-08") == previewed(statement)
    expect run_command("pay 2027-01-08") == CommandResult { stdout: statement }
    expect run_command("payroll 2027-01-08") == CommandResult { stdout: statement }
  })
}

type Action = close | undo | payroll | pay | unpay
type Day = Int where 1 <= it <= 3

test "every statement is either one that's recorded, or says not to pay from it" (
  steps: [(Action, Day); 10],
) with scenarios {
  with_tool(() => {
    close_all([dinner("2027-01-01", 20, ["Ana"], "1 x 0")])
    var recorded = Map<Int, Text>()
    for (action, day) in steps {
      date = "2027-01-0{day}"
      result = match action {
        :close => close_text(dinner(date, 20, ["Ana"], "10 x {day}"))
        else => run_command("{action.name} {date}")
      }

      if result.exit_code != 0 { continue }
      if action == :pay { recorded[day] = result.stdout }
      if action == :unpay { _ = recorded.swap_remove(day) }
      if recorded.get(day) is some(statement) {
        expect result.stdout == statement and not statement.contains("plan")
      } else if result.stdout.contains("Payroll for") {
        expect result.stdout.ends_with(preview_ending)
      }
    }
  })
}

test "pay takes Short off the balances, and its statement can be printed again" with scenarios {
  with_tool(() => {
    close_weekend()
    expect run_command("payroll 2027-01-10") == previewed(sunday_statement)
    expect run_command("pay 2027-01-10") == CommandResult { stdout: sunday_statement }
    expect run_command("balances").stdout
      == "Balances after 2027-01-10\n  Ana    1.00 over\n  Total  1.00 over\n"
    expect run_command("payroll 2027-01-08") == CommandResult { stdout: friday_statement }
    expect run_command("payroll 2027-01-10") == CommandResult { stdout: sunday_statement }
    expect run_command("show 2027-01-09") == CommandResult { stdout: card_saturday_sheet }
  })
}

test "a night that a payroll covers can't be paid again or undone" with scenarios {
  with_tool(() => {
    close_weekend()
    expect run_command("pay 2027-01-10").exit_code == 0
    saved = read_file("tips-ledger.json")
    for date in ["2027-01-08", "2027-01-09", "2027-01-10"] {
      expect run_command("pay {date}") == failure(1, "a payroll already covers {date}")
      expect run_command("undo {date}")
        == failure(1, "a payroll covers {date}, so it can't be undone")
    }

    expect run_command("payroll 2027-01-09") == failure(1, "a payroll already covers 2027-01-09")
    expect run_command("undo 2027-01-07")
      == failure(1, "only the last night, 2027-01-10, can be undone")
    expect read_file("tips-ledger.json") == saved
  })
}

test "undoing a later night changes no payroll, and what it paid is owed again" with scenarios {
  with_tool(() => {
    close_weekend()
    expect run_command("undo 2027-01-10").exit_code == 0
    expect run_command("undo 2027-01-09").exit_code == 0
    expect run_command("payroll 2027-01-08") == CommandResult { stdout: friday_statement }
    expect run_command("balances").stdout == """
      Balances after 2027-01-08
        Ben     6.00 short
        Cy     10.00 short
        Total  16.00 short

      """
  })
}

test "a new sheet names the latest payroll, below the other lines at its top" with scenarios {
  with_tool(() => {
    close_weekend()
    expect run_command("pay 2027-01-09").exit_code == 0
    write_file("night", dinner("2027-01-25", 10, ["Di"], "10 x 1"))
    expect heading_notes(run_command("{each("plan", "close")} night")) == """
      Check the date: this night is 15 days after that one.
      New to the ledger: Di.
      Payroll is paid through 2027-01-09.
      """
  })
}

test "a payroll may come to more than the limit on one night's tips" with scenarios {
  with_tool(() => {
    for day in 1..=2 {
      close_all([dinner("2027-01-0{day}", 1_000_000_000, ["Ana"], "1 x 0")])
    }

    for day in 3..=4 {
      close_all([dinner("2027-01-0{day}", 0, ["Ana"], "1 x 0") + "card dinner 1000000000"])
    }

    expect run_command("pay 2027-01-04").stdout
      .ends_with("0.00  2000000000.00  2000000000.00  4000000000.00\n")
    expect run_command("balances").stdout == "Balances after 2027-01-04\n  Total  even\n"
  })
}

test "unpay removes the latest payroll and no other, and it can be paid again" with scenarios {
  with_tool(() => {
    expect run_command("unpay 2027-01-08")
      == failure(1, "no payroll is recorded in tips-ledger.json")
    expect read_file("tips-ledger.json") is none
    close_weekend()
    unpaid = read_file("tips-ledger.json")
    expect run_command("pay 2027-01-10").exit_code == 0
    paid = read_file("tips-ledger.json")
    expect run_command("unpay {each("2027-01-08", "2027-01-09", "2027-01-11")}")
      == failure(1, "only the latest payroll, through 2027-01-10, can be removed")
    expect read_file("tips-ledger.json") == paid
    expect run_command("unpay 2027-01-10")
      == CommandResult { stdout: "Removed the payroll through 2027-01-10.\n" }
    expect read_file("tips-ledger.json") == unpaid
    expect run_command("pay 2027-01-10") == CommandResult { stdout: sunday_statement }
  })
}

test "unpay returns each Short, even if a night has been closed since" with scenarios {
  with_tool(() => {
    close_weekend()
    expect run_command("unpay 2027-01-08").exit_code == 0
    expect run_command("balances").stdout == """
      Balances after 2027-01-10
        Ana     9.00 short
        Ben     4.00 short
        Cy      3.00 short
        Total  16.00 short

      """
    expect run_command("show 2027-01-10") == CommandResult { stdout: card_sunday_sheet }
    expect heading_notes(close_text(dinner("2027-01-11", 0, [], "1 x 0"))) == ""
  })
}

test "whatever fails, a payroll is recorded whole or not at all" with scenarios {
  with_tool(() => {
    close_all([card_friday])
    check_all_or_nothing("pay 2027-01-08")
  })
}

test "whatever fails, a payroll is removed whole or not at all" with scenarios {
  with_tool(() => {
    close_weekend()
    check_all_or_nothing("unpay 2027-01-08")
  })
}

test "a payroll and another change at once act as if one ran after the other" with scenarios {
  with_tool(() => {
    close_all([card_friday, card_saturday])
    if each(true, false) { _ = run_command("pay 2027-01-08") }
    check_concurrent(
      "pay 2027-01-09",
      each("pay 2027-01-09", "pay 2027-01-08", "unpay 2027-01-08", "undo 2027-01-09"),
    )
  })
}
