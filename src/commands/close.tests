// Closing a night, showing it again and undoing it, and the balances that go from night to night.
import server/scenarios { CommandResult, read_file, run_command, write_file }
import /src/main { close_all, close_text, failure, with_tool }
import ./nights { dinner, friday_sheet, overpaid }

test "what's over on one night comes off the next, however the name is typed" with scenarios {
  with_tool(() => {
    expect run_command("close friday") == CommandResult { stdout: friday_sheet }
    printed = run_command("close saturday").stdout
    expect printed.contains("Balances are brought forward from 2027-01-08.")
    expect printed.contains("Ana     20.35    -0.10  20.25  20.25     even  20x1 + 0.25x1")
    expect printed.ends_with("\nEvery envelope is exact.\n")
  })
}

test "a curly apostrophe or a dash doesn't lose a balance" with scenarios {
  with_tool(() => {
    close_all([overpaid])
    printed =
      close_text(dinner("2027-01-22", 90, ["O\u{2019}Neil", "Mary\u{2013}Jo"], "1 x 100")).stdout
    expect printed.contains("Mary-Jo   45.00    -4.00  41.00  41.00     even  1x41")
    expect printed.contains("O'Neil    45.00    -4.00  41.00  41.00     even  1x41")
  })
}

test "a curly apostrophe doesn't get someone two shares" with scenarios {
  with_tool(() => {
    expect close_text(dinner("2027-01-23", 90, ["O'Neil", "O\u{2019}Neil"], "1 x 100"))
      == failure(1, "night:6: O'Neil already has a shift during 17:00-23:00")
  })
}

test "a ledger's second spelling of a name is still paid what it's owed" with scenarios {
  with_tool(() => {
    entries = `{"person":"O'Neil","earned":"6.00","paid":"10.00"},`
      + `{"person":"O’Neil","earned":"13.00","paid":"10.00"}`
    write_file(
      "tips-ledger.json",
      `{"nights":[{"date":"2027-01-08","sheet":["As printed"],"entries":[` + entries + `]}]}`,
    )

    printed = close_text(dinner("2027-01-09", 45, ["O\u{2019}Neil"], "1 x 100")).stdout
    expect printed.contains("O'Neil   45.00    -4.00  41.00  41.00     even  1x41")
    expect printed.contains("O’Neil    0.00     3.00   3.00   3.00     even  1x3")
    expect run_command("show 2027-01-08").stdout == "As printed\n"
  })
}

test "show prints a sheet as it was, and balances lists those who aren't even" with scenarios {
  with_tool(() => {
    expect run_command(each("show", "balances"))
      == failure(1, "no night has been closed in tips-ledger.json")
    expect run_command("close friday").exit_code == 0
    expect run_command("balances") == CommandResult {
      stdout: "Balances after 2027-01-08\n  Ana    0.10 over\n  Total  0.10 over\n",
    }

    closed = run_command("close saturday")
    expect run_command("show") == closed
    expect run_command("show 2027-01-08") == CommandResult { stdout: friday_sheet }
    expect run_command("show 2027-01-07") == failure(1, "2027-01-07 isn't in tips-ledger.json")
    expect run_command("balances").stdout == "Balances after 2027-01-09\n  Total  even\n"
  })
}

test "a night that's closed, or earlier than one that is, is refused" with scenarios {
  with_tool(() => {
    expect run_command("close saturday").exit_code == 0
    saved = read_file("tips-ledger.json")
    name = each("friday", "saturday")
    expect run_command("{each("plan", "close")} {name}") == failure(
      1,
      "{name}: 2027-01-09 is already closed, and a new night has to be later than that",
    )
    expect read_file("tips-ledger.json") == saved
  })
}

test "undo takes back the last night and no other, and it can be closed again" with scenarios {
  with_tool(() => {
    expect run_command("undo 2027-01-08")
      == failure(1, "no night has been closed in tips-ledger.json")
    expect run_command("close friday").exit_code == 0
    after_friday = read_file("tips-ledger.json")
    closed = run_command("close saturday")
    expect run_command("undo 2027-01-08")
      == failure(1, "only the last night, 2027-01-09, can be undone")
    expect run_command("undo 2027-01-09").exit_code == 0
    expect run_command("undo 2027-01-09")
      == failure(1, "only the last night, 2027-01-08, can be undone")
    expect read_file("tips-ledger.json") == after_friday
    expect run_command("close saturday") == closed
  })
}
