// Closing a night, showing it again and undoing it, and the balances that go from night to night.
import server/scenarios { CommandResult, read_file, run_command, write_file }
import /src/main { close_all, close_text, failure, with_tool }
import ./nights { dinner, friday_sheet, overpaid }

test "what's over on one night comes off the next, however the name is typed" with scenarios {
  with_tool(() => {
    expect run_command("close friday") == CommandResult { stdout: friday_sheet }
    printed = run_command("close saturday").stdout
    expect printed.contains("Balances are brought forward from 2027-01-08.")
    expect printed.contains("Ana     20.35    -0.10  20.25  20.25     even  20x1 + 0.25x1")
    expect printed.ends_with("\nEvery envelope is exact.\n")
  })
}

test "a curly apostrophe or a dash doesn't lose a balance" with scenarios {
  with_tool(() => {
    close_all([overpaid])
    printed =
      close_text(dinner("2027-01-22", 90, ["O\u{2019}Neil", "Mary\u{2013}Jo"], "1 x 100")).stdout
    expect printed.contains("Mary-Jo   45.00    -4.00  41.00  41.00     even  1x41")
    expect printed.contains("O'Neil    45.00    -4.00  41.00  41.00     even  1x41")
  })
}

test "a curly apostrophe doesn't get someone two shares" with scenarios {
  with_tool(() => {
    expect close_text(dinner("2027-01-23", 90, ["O'Neil", "O\u{2019}Neil"], "1 x 100"))
      == failure(1, "night:6: O'Neil already has a shift during 17:00-23:00")
  })
}

test "a ledger's second spelling of a name is still paid what it's owed" with scenarios {
  with_tool(() => {
    entries = `{"person":"O'Neil","earned":"6.00","paid":"10.00"},`
      + `{"person":"O’Neil","earned":"13.00","paid":"10.00"}`
    write_file(
      "tips-ledger.json",
      `{"nights":[{"date":"2027-01-08","sheet":["As printed"],"entries":[` + entries + `]}]}`,
    )

    printed = close_text(dinner("2027-01-09", 45, ["O\u{2019}Neil"], "1 x 100")).stdout
    expect printed.contains("O'Neil   45.00    -4.00  41.00  41.00     even  1x41")
    expect printed.contains("O’Neil    0.00     3.00   3.00   3.00     even  1x3")
    expect run_command("show 2027-01-08").stdout == "As printed\n"
  })
}

test "show prints a sheet as it was, and balances lists those who aren't even" with scenarios {
  with_tool(() => {
    expect run_command(each("show", "balances"))
      == failure(1, "no night has been closed in tips-ledger.json")
    expect run_command("close friday").exit_code == 0
    expect run_command("balances") == CommandResult {
      stdout: "Balances after 2027-01-08\n  Ana    0.10 over\n  Total  0.10 over\n",
    }

    closed = run_command("close saturday")
    expect run_command("show") == closed
    expect run_command("show 2027-01-08") == CommandResult { stdout: friday_sheet }
    expect run_command("show 2027-01-07") == failure(1, "2027-01-07 isn't in tips-ledger.json")
    expect run_command("balances").stdout == "Balances after 2027-01-09\n  Total  even\n"
  })
}

test "a night that's closed, or earlier than one that is, is refused" with scenarios {
  with_tool(() => {
    expect run_command("close saturday").exit_code == 0
    saved = read_file("tips-ledger.json")
    name = each("friday", "saturday")
    expect run_command("{each("plan", "close")} {name}") == failure(
      1,
      "{name}: 2027-01-09 is already closed, and a new night has to be later than that",
    )
    expect read_file("tips-ledger.json") == saved
  })
}

test "undo takes back the last night and no other, and it can be closed again" with scenarios {
  with_tool(() => {
    expect run_command("undo 2027-01-08")
      == failure(1, "no night has been closed in tips-ledger.json")
    expect run_command("close friday").exit_code == 0
    after_friday = read_file("tips-ledger.json")
    closed = run_command("close saturday")
    expect run_command("undo 2027-01-08")
      == failure(1, "only the last night, 2027-01-09, can be undone")
    expect run_command("undo 2027-01-09").exit_code == 0
    expect run_command("undo 2027-01-09")
      == failure(1, "only the last night, 2027-01-08, can be undone")
    expect read_file("tips-ledger.json") == after_friday
    expect run_command("close saturday") == closed
  })
}

// Ana, Cy and Di are over, Ben is short, and Ed is even.
const mixed_ledger = `{"nights": [{"date": "2027-01-08", "entries": [`
  + `{"person": "Ana", "earned": 6.00, "paid": 10.00}, `
  + `{"person": "Ben", "earned": 19.00, "paid": 10.00}, `
  + `{"person": "Cy", "earned": 5.00, "paid": 20.00}, `
  + `{"person": "Di", "earned": 8.00, "paid": 10.00}, `
  + `{"person": "Ed", "earned": 10.00, "paid": 10.00}], `
  + `"sheet": ["Tips for 2027-01-08", "As it was printed."]}]}`

const mixed_saturday = """
  date 2027-01-09
  role server 1.00
  tips dinner 17:00-23:00 26.01
  tips jar 22:00-05:30 19.00
  shift Ana server 17:00-23:00
  shift Cy server 17:00-23:00
  shift Flo server 22:00-05:30
  drawer 5.00 x 10
  max-over 0.00
  day-starts 06:00
  """

const mixed_saturday_sheet = """
  Tips for 2027-01-09
  Balances are brought forward from 2027-01-08.
  New to the ledger: Flo.

  dinner, 17:00-23:00: 26.01 in tips
    Name   Minutes x weight  Points  Share
    Ana    360 x 1 server    360.00  12.00
    Cy     360 x 1 server    360.00  12.01
    Flo    60 x 1 server      60.00   2.00
    Total                    780.00  26.01

  jar, 22:00-05:30: 19.00 in tips
    Name   Minutes x weight  Points  Share
    Ana    60 x 1 server      60.00   2.00
    Cy     60 x 1 server      60.00   2.00
    Flo    450 x 1 server    450.00  15.00
    Total                    570.00  19.00

  Envelopes
    Name   Earned  Brought    Due   Paid     Carried  Value x count
    Ana     14.00    -4.00  10.00  10.00        even  5x2
    Ben      0.00     9.00   9.00   5.00  4.00 short  5x1
    Cy      14.01   -15.00  -0.99   0.00   0.99 over  empty
    Flo     17.00     0.00  17.00  15.00  2.00 short  5x3
    Total   45.01   -10.00  35.01  30.00  5.01 short

  Drawer
    Value  Opening   Paid  Retained
        5       10      6         4
     Cash    50.00  30.00     20.00

  No way of filling the envelopes comes closer, with none more than 0.00 over.

  """

test "balances lists both those who are over and those who are short" with scenarios {
  with_tool(() => {
    write_file("bar.json", mixed_ledger)
    expect run_command("balances --ledger bar.json") == CommandResult {
      stdout: """
        Balances after 2027-01-08
          Ana     4.00 over
          Ben    9.00 short
          Cy     15.00 over
          Di      2.00 over
          Total  12.00 over

        """,
    }
  })
}

test "a night starts from each kind of balance, is closed once, and can be undone" with scenarios {
  with_tool(() => {
    write_file("bar.json", mixed_ledger)
    write_file("night", mixed_saturday)
    expect run_command("close night --ledger bar.json")
      == CommandResult { stdout: mixed_saturday_sheet }
    expect run_command("close night --ledger bar.json") == failure(
      1,
      "night: 2027-01-09 is already closed, and a new night has to be later than that",
    )
    expect run_command("undo 2027-01-09 --ledger bar.json") == CommandResult {
      stdout: "Removed 2027-01-09. Put the cash from its envelopes back in the drawer.\n",
    }

    expect run_command("show --ledger bar.json")
      == CommandResult { stdout: "Tips for 2027-01-08\nAs it was printed.\n" }
  })
}
