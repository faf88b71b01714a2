// The lines at the top of a sheet, about the date, new names and hours.
import server/scenarios { CommandResult, run_command, write_file }
import /src/main { close_all, close_text, heading_notes, plan_text, planned, with_tool }
import ./nights { ana_alone, dinner, overpaid, slips_friday }

test "a night more than 14 days after the last is closed, with a warning" with scenarios {
  with_tool(() => {
    (last, date, expected) = each(
      ("2027-01-08", "2027-01-22", ""),
      ("2027-02-15", "2027-03-01", ""),
      ("2027-12-31", "2028-01-01", ""),
      ("2028-02-15", "2028-03-01", "Check the date: this night is 15 days after that one."),
      ("2027-01-08", "2072-01-09", "Check the date: this night is 16437 days after that one."),
    )

    expect heading_notes(close_text(dinner(last, 10, ["Ana"], "10 x 1"))) == ""
    expect heading_notes(close_text(dinner(date, 10, ["Ana"], "10 x 1"))) == expected
    expect heading_notes(run_command("show {date}")) == expected
  })
}

test "plan, close and show list each new name once, in the envelopes' order" with scenarios {
  with_tool(() => {
    expect heading_notes(close_text(overpaid)) == ""
    night = dinner("2027-01-09", 90, ["ONeil", "Mary\u{2013}Jo"], "10 x 9")
    write_file("night", night + "shift ana server 17:00-20:00\nshift ANA server 20:00-23:00")
    for command in ["plan night", "close night", "show"] {
      expect heading_notes(run_command(command)) == "New to the ledger: ana, ONeil."
    }
  })
}

test "someone who is even or was off isn't new, unless their only night was undone" with scenarios {
  with_tool(() => {
    close_all([
      dinner("2027-01-08", 10, ["Ana"], "10 x 1"),
      dinner("2027-01-09", 10, ["Ben"], "10 x 1"),
      dinner("2027-01-10", 10, ["Cy"], "10 x 1"),
    ])

    expect run_command("undo 2027-01-10").exit_code == 0
    expect heading_notes(close_text(dinner("2027-01-10", 30, ["Ana", "Ben", "Cy"], "10 x 3")))
      == "New to the ledger: Cy."
  })
}

test "plan, close and show put the date's warning above the new names" with scenarios {
  with_tool(() => {
    close_all([overpaid])
    expect heading_notes(close_text(dinner("2027-01-22", 90, ["O'Neil", "Mary-Jo"], "1 x 100")))
      == ""
    write_file("night", dinner("2027-02-06", 90, ["ONeil", "Mary-Jo", "ana"], "10 x 9"))
    for command in ["plan night", "close night", "show 2027-02-06"] {
      expect run_command(command).stdout.starts_with("""
        Tips for 2027-02-06
        Balances are brought forward from 2027-01-22.
        Check the date: this night is 15 days after that one.
        New to the ledger: ana, ONeil.

        dinner, 17:00-23:00: 90.00 in tips
        """)
    }
  })
}

const slips_friday_sheet = """
  Tips for 2027-01-08
  This is the first night in the ledger.
  Check the hours: Ben's shift of 12:00-05:00 is more than 12 hours long.
  Check the hours: Cy's shift of 05:00-11:00 is in no period.

  lunch, 11:00-17:00: 66.00 in tips
    Name   Minutes x weight  Points  Share
    Ben    300 x 1 server    300.00  30.00
    Dee    360 x 1 server    360.00  36.00
    Total                    660.00  66.00

  dinner, 17:00-23:00: 90.00 in tips
    Name   Minutes x weight   Points  Share
    Ana    360 x 1 server     360.00  30.00
    Ben    360 x 1 server     360.00  30.00
    Dee    360 x 1 server     360.00  30.00
    Total                    1080.00  90.00

  Envelopes
    Name   Earned  Brought     Due    Paid     Carried  Value x count
    Ana     30.00     0.00   30.00   30.00        even  10x3
    Ben     60.00     0.00   60.00   60.00        even  10x6
    Cy       0.00     0.00    0.00    0.00        even  empty
    Dee     66.00     0.00   66.00   60.00  6.00 short  10x6
    Ed       0.00     0.00    0.00    0.00        even  empty
    Total  156.00     0.00  156.00  150.00  6.00 short

  Drawer
    Value  Opening    Paid  Retained
       10       15      15         0
     Cash   150.00  150.00      0.00

  The drawer holds 6.00 less than is due.
  No way of filling the envelopes comes closer, with none more than 5.00 over.

  """

const slips_saturday = """
  date 2027-01-09
  role server 1.00
  tips dinner 18:00-23:00 80.00
  shift Flo server 05:00-17:30
  shift Ben server 23:00-01:00
  shift Ben server 16:00-18:00
  shift Ana server 10:59-23:00
  shift Dee server 10:00-19:00
  shift Dee server 19:00-23:00
  drawer 20.00 x 4
  """

const slips_saturday_sheet = """
  Tips for 2027-01-09
  Balances are brought forward from 2027-01-08.
  New to the ledger: Flo.
  Check the hours: Ana's shift of 10:59-23:00 is more than 12 hours long.
  Check the hours: Ben's shift of 16:00-18:00 is in no period.
  Check the hours: Ben's shift of 23:00-01:00 is in no period.
  Check the hours: Flo's shift of 05:00-17:30 is more than 12 hours long.
  Payroll is paid through 2027-01-08.

  dinner, 18:00-23:00: 80.00 in tips
    Name   Minutes x weight                Points  Share
    Ana    300 x 1 server                  300.00  40.00
    Dee    60 x 1 server + 240 x 1 server  300.00  40.00
    Total                                  600.00  80.00

  Envelopes
    Name   Earned  Brought    Due   Paid  Carried  Value x count
    Ana     40.00     0.00  40.00  40.00     even  20x2
    Ben      0.00     0.00   0.00   0.00     even  empty
    Dee     40.00     0.00  40.00  40.00     even  20x2
    Flo      0.00     0.00   0.00   0.00     even  empty
    Total   80.00     0.00  80.00  80.00     even

  Drawer
    Value  Opening   Paid  Retained
       20        4      4         0
     Cash    80.00  80.00      0.00

  Every envelope is exact.

  """

test "a 12-hour time is shared as it's written, with a warning" with scenarios {
  with_tool(() => {
    expect plan_text(slips_friday) == planned(slips_friday_sheet)
    expect run_command("close night") == CommandResult { stdout: slips_friday_sheet }
    expect run_command("show") == CommandResult { stdout: slips_friday_sheet }
  })
}

test "each shift is judged by itself, below the new names and above the payroll" with scenarios {
  with_tool(() => {
    close_all([slips_friday])
    expect run_command("pay 2027-01-08").exit_code == 0
    expect close_text(slips_saturday) == CommandResult { stdout: slips_saturday_sheet }
  })
}

test "lines about hours are written as a title is, in the envelopes' order" with scenarios {
  with_tool(() => {
    night = """
      {ana_alone}
      day-starts 00:00
      shift Ben server 00:00-24:00
      shift al server 23:00-24:00
      shift AL server 16:00-17:00
      shift Cy server 11:00-23:00
      min-shift 120
      """

    expect heading_notes(plan_text(night)) == """
      Check the hours: al's shift of 16:00-17:00 is in no period.
      Check the hours: al's shift of 23:00-00:00 is in no period.
      Check the hours: Ben's shift of 00:00-00:00 is more than 12 hours long.
      """
  })
}
