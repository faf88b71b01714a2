// The minutes that a min-shift line adds, and what they earn.
import server/scenarios { CommandResult, read_file, run_command }
import /src/main { close_text, failure, plan_text, planned, previewed, with_tool }
import ./nights { ana_alone, friday, friday_sheet }

const min_shift_friday = """
  date 2027-01-08
  role server 1.00
  role busser 0.50
  tips dinner 17:00-23:00 100.00
  shift Ana server 17:00-23:00
  shift Ben server 17:00-17:45
  drawer 50.00 x 1
  drawer 20.00 x 2
  drawer 5.00 x 2
  card dinner 200.00
  min-shift 120
  """

const min_shift_friday_sheet = """
  Tips for 2027-01-08
  This is the first night in the ledger.

  dinner, 17:00-23:00: 100.00 in tips, 200.00 on cards
    Name   Minutes x weight                       Points   Share    Card
    Ana    360 x 1 server                         360.00   75.00  150.00
    Ben    45 x 1 server + 75 x 1 server (added)  120.00   25.00   50.00
    Total                                         480.00  100.00  200.00

  Envelopes
    Name   Earned  Brought     Due    Paid  Carried  Value x count
    Ana     75.00     0.00   75.00   75.00     even  50x1 + 20x1 + 5x1
    Ben     25.00     0.00   25.00   25.00     even  20x1 + 5x1
    Total  100.00     0.00  100.00  100.00     even

  Drawer
    Value  Opening    Paid  Retained
       50        1       1         0
       20        2       2         0
        5        2       2         0
     Cash   100.00  100.00      0.00

  Every envelope is exact.

  """

const no_minimum_saturday = """
  date 2027-01-09
  role server 1.00
  role busser 0.50
  tips dinner 17:00-23:00 90.00
  shift Ana server 17:00-23:00
  shift Ben server 17:00-17:45
  drawer 10.00 x 9
  """

const no_minimum_saturday_sheet = """
  Tips for 2027-01-09
  Balances are brought forward from 2027-01-08.

  dinner, 17:00-23:00: 90.00 in tips
    Name   Minutes x weight  Points  Share
    Ana    360 x 1 server    360.00  80.00
    Ben    45 x 1 server      45.00  10.00
    Total                    405.00  90.00

  Envelopes
    Name   Earned  Brought    Due   Paid  Carried  Value x count
    Ana     80.00     0.00  80.00  80.00     even  10x8
    Ben     10.00     0.00  10.00  10.00     even  10x1
    Total   90.00     0.00  90.00  90.00     even

  Drawer
    Value  Opening   Paid  Retained
       10        9      9         0
     Cash    90.00  90.00      0.00

  Every envelope is exact.

  """

test "added minutes earn in cash and on cards, on their own night only" with scenarios {
  with_tool(() => {
    expect close_text(min_shift_friday) == CommandResult { stdout: min_shift_friday_sheet }
    expect close_text(no_minimum_saturday) == CommandResult { stdout: no_minimum_saturday_sheet }
    expect run_command("payroll 2027-01-09") == previewed("""
      Payroll for 2027-01-08 to 2027-01-09
        Name   Brought    Cash  Handed  Short    Card     Pay
        Ana       0.00  155.00  155.00   0.00  150.00  150.00
        Ben       0.00   35.00   35.00   0.00   50.00   50.00
        Total     0.00  190.00  190.00   0.00  200.00  200.00

      """)
  })
}

test "a wrong or a second min-shift line is refused with its number" with scenarios {
  with_tool(() => {
    expect close_text(ana_alone.replace("role", "min-shift 1.5\nrole"))
      == failure(1, "night:2: '1.5' isn't whole minutes such as 120, from 0 to 1440")
    expect close_text(ana_alone.replace("role", "min-shift 120\nmin-shift 90\nrole"))
      == failure(1, "night:3: min-shift is given twice")
    expect read_file("tips-ledger.json") is none
  })
}

test "a night where no minutes are added gets the same sheet" with scenarios {
  with_tool(() => {
    expect close_text("{friday}\nmin-shift {each(0, 120, 360)}")
      == CommandResult { stdout: friday_sheet }
  })
}

test "added minutes stop at the next shift, and earn nothing outside a period" with scenarios {
  with_tool(() => {
    night = """
      date 2027-01-10
      role server 1.00
      role busser 0.50
      tips dinner 17:00-23:00 130.00
      shift Ana server 17:00-17:30
      shift Ana server 18:00-21:00
      shift Ben busser 22:00-22:30
      shift Cy server 18:00-20:00
      drawer 1.00 x 130
      min-shift 120
      """

    expect plan_text(night) == planned("""
      Tips for 2027-01-10
      This is the first night in the ledger.

      dinner, 17:00-23:00: 130.00 in tips
        Name   Minutes x weight                                        Points   Share
        Ana    30 x 1 server + 30 x 1 server (added) + 180 x 1 server  240.00   80.00
        Ben    30 x 0.5 busser + 30 x 0.5 busser (added)                30.00   10.00
        Cy     120 x 1 server                                          120.00   40.00
        Total                                                          390.00  130.00

      Envelopes
        Name   Earned  Brought     Due    Paid  Carried  Value x count
        Ana     80.00     0.00   80.00   80.00     even  1x80
        Ben     10.00     0.00   10.00   10.00     even  1x10
        Cy      40.00     0.00   40.00   40.00     even  1x40
        Total  130.00     0.00  130.00  130.00     even

      Drawer
        Value  Opening    Paid  Retained
            1      130     130         0
         Cash   130.00  130.00      0.00

      Every envelope is exact.

      """)
  })
}

test "added minutes pass midnight, and stop when the day ends" with scenarios {
  with_tool(() => {
    night = """
      date 2027-01-10
      role server 1.00
      role busser 0.50
      tips late 22:00-05:00 60.00
      shift Ana server 23:30-00:15
      shift Ben server 04:00-04:20
      drawer 20.00 x 3
      min-shift 120
      """

    expect plan_text(night) == planned("""
      Tips for 2027-01-10
      This is the first night in the ledger.

      late, 22:00-05:00: 60.00 in tips
        Name   Minutes x weight                       Points  Share
        Ana    45 x 1 server + 75 x 1 server (added)  120.00  40.00
        Ben    20 x 1 server + 40 x 1 server (added)   60.00  20.00
        Total                                         180.00  60.00

      Envelopes
        Name   Earned  Brought    Due   Paid  Carried  Value x count
        Ana     40.00     0.00  40.00  40.00     even  20x2
        Ben     20.00     0.00  20.00  20.00     even  20x1
        Total   60.00     0.00  60.00  60.00     even

      Drawer
        Value  Opening   Paid  Retained
           20        3      3         0
         Cash    60.00  60.00      0.00

      Every envelope is exact.

      """)
  })
}

test "a break of under an hour doesn't earn a second minimum" with scenarios {
  with_tool(() => {
    night = """
      date 2027-01-10
      role server 1.00
      tips dinner 17:00-01:00 114.00
      shift Ana server 17:00-22:00
      shift Ana server 22:30-23:00
      shift Ben server 17:00-17:45
      shift Ben server 17:50-18:00
      shift Cy server 17:00-18:00
      drawer 1.00 x 114
      min-shift 120
      """

    expect plan_text(night) == planned("""
      Tips for 2027-01-10
      This is the first night in the ledger.

      dinner, 17:00-01:00: 114.00 in tips
        Name   Minutes x weight                                                              Points   Share
        Ana    300 x 1 server + 30 x 1 server                                                330.00   66.00
        Ben    45 x 1 server + 5 x 1 server (added) + 10 x 1 server + 60 x 1 server (added)  120.00   24.00
        Cy     60 x 1 server + 60 x 1 server (added)                                         120.00   24.00
        Total                                                                                570.00  114.00

      Envelopes
        Name   Earned  Brought     Due    Paid  Carried  Value x count
        Ana     66.00     0.00   66.00   66.00     even  1x66
        Ben     24.00     0.00   24.00   24.00     even  1x24
        Cy      24.00     0.00   24.00   24.00     even  1x24
        Total  114.00     0.00  114.00  114.00     even

      Drawer
        Value  Opening    Paid  Retained
            1      114     114         0
         Cash   114.00  114.00      0.00

      Every envelope is exact.

      """)
  })
}

test "an hour's gap starts a new minimum, and a break takes no role from later on" with scenarios {
  with_tool(() => {
    night = """
      date 2027-01-10
      role server 1.00
      role host 1.00
      role busser 0.50
      tips dinner 17:00-23:00 73.00
      shift Ana server 17:00-17:30
      shift Ana server 18:29-18:40
      shift Ben server 17:00-17:30
      shift Ben busser 18:30-18:40
      shift Cy busser 17:00-17:20
      shift Cy server 17:40-18:00
      shift Cy host 18:00-18:10
      shift Cy busser 18:10-18:20
      drawer 1.00 x 73
      card dinner 146.00
      min-shift 120
      """

    expect plan_text(night) == planned("""
      Tips for 2027-01-10
      This is the first night in the ledger.

      dinner, 17:00-23:00: 73.00 in tips, 146.00 on cards
        Name   Minutes x weight                                                                                                 Points  Share    Card
        Ana    30 x 1 server + 59 x 1 server (added) + 11 x 1 server + 20 x 1 server (added)                                    120.00  24.00   48.00
        Ben    30 x 1 server + 60 x 1 server (added) + 10 x 0.5 busser + 110 x 0.5 busser (added)                               150.00  30.00   60.00
        Cy     20 x 0.5 busser + 20 x 0.5 busser (added) + 20 x 1 server + 10 x 1 host + 10 x 0.5 busser + 40 x 1 host (added)   95.00  19.00   38.00
        Total                                                                                                                   365.00  73.00  146.00

      Envelopes
        Name   Earned  Brought    Due   Paid  Carried  Value x count
        Ana     24.00     0.00  24.00  24.00     even  1x24
        Ben     30.00     0.00  30.00  30.00     even  1x30
        Cy      19.00     0.00  19.00  19.00     even  1x19
        Total   73.00     0.00  73.00  73.00     even

      Drawer
        Value  Opening   Paid  Retained
            1       73     73         0
         Cash    73.00  73.00      0.00

      Every envelope is exact.

      """)
  })
}

test "shifts with no gap count as one, and added minutes take the better role" with scenarios {
  with_tool(() => {
    night = """
      date 2027-01-10
      role server 1.00
      role busser 0.50
      tips dinner 17:00-23:00 140.00
      shift Ana server 17:00-22:00
      shift Ana busser 22:00-22:30
      shift Ben busser 17:00-17:30
      shift Ben server 17:30-18:00
      drawer 1.00 x 140
      min-shift 120
      """

    expect plan_text(night) == planned("""
      Tips for 2027-01-10
      This is the first night in the ledger.

      dinner, 17:00-23:00: 140.00 in tips
        Name   Minutes x weight                                         Points   Share
        Ana    300 x 1 server + 30 x 0.5 busser                         315.00  105.00
        Ben    30 x 0.5 busser + 30 x 1 server + 60 x 1 server (added)  105.00   35.00
        Total                                                           420.00  140.00

      Envelopes
        Name   Earned  Brought     Due    Paid  Carried  Value x count
        Ana    105.00     0.00  105.00  105.00     even  1x105
        Ben     35.00     0.00   35.00   35.00     even  1x35
        Total  140.00     0.00  140.00  140.00     even

      Drawer
        Value  Opening    Paid  Retained
            1      140     140         0
         Cash   140.00  140.00      0.00

      Every envelope is exact.

      """)
  })
}

test "five minutes of cleanup don't cancel the minimum" with scenarios {
  with_tool(() => {
    night = """
      date 2027-01-10
      role server 1.00
      role busser 0.50
      role cleanup 0.00
      tips dinner 17:00-23:00 140.00
      shift Ana server 17:00-23:00
      shift Ben server 17:00-17:45
      shift Ben cleanup 17:45-17:50
      shift Cy server 17:00-17:45
      shift Dee server 17:00-17:30
      shift Dee busser 17:30-18:00
      drawer 1.00 x 140
      min-shift 120
      """

    expect plan_text(night) == planned("""
      Tips for 2027-01-10
      This is the first night in the ledger.

      dinner, 17:00-23:00: 140.00 in tips
        Name   Minutes x weight                                         Points   Share
        Ana    360 x 1 server                                           360.00   72.00
        Ben    45 x 1 server + 5 x 0 cleanup + 70 x 1 server (added)    115.00   23.00
        Cy     45 x 1 server + 75 x 1 server (added)                    120.00   24.00
        Dee    30 x 1 server + 30 x 0.5 busser + 60 x 1 server (added)  105.00   21.00
        Total                                                           700.00  140.00

      Envelopes
        Name   Earned  Brought     Due    Paid  Carried  Value x count
        Ana     72.00     0.00   72.00   72.00     even  1x72
        Ben     23.00     0.00   23.00   23.00     even  1x23
        Cy      24.00     0.00   24.00   24.00     even  1x24
        Dee     21.00     0.00   21.00   21.00     even  1x21
        Total  140.00     0.00  140.00  140.00     even

      Drawer
        Value  Opening    Paid  Retained
            1      140     140         0
         Cash   140.00  140.00      0.00

      Every envelope is exact.

      """)
  })
}

test "added minutes alone get nobody a share of a period, in cash or on cards" with scenarios {
  with_tool(() => {
    night = "{ana_alone}\ncard dinner 50\nshift Ben server 16:00-{each("16:45", "17:00")}"
    plain = plan_text(night)
    expect plain.stdout.contains("Ana    360 x 1 server    360.00  100.00  50.00")
    expect plan_text("{night}\nmin-shift 120") == plain
  })
}

test "added minutes don't save a period that nobody worked" with scenarios {
  with_tool(() => {
    expect close_text("{ana_alone}\ntips late 23:00-01:00 5\nmin-shift 480")
      == failure(1, "night: late has tips, and nobody with a weight above 0 worked then")
  })
}

test "added minutes don't save card tips that nobody worked for" with scenarios {
  with_tool(() => {
    night = """
      date 2027-01-10
      role server 1.00
      tips dinner 17:00-23:00 10.00
      tips late 23:00-01:00 0.00
      shift Ana server 22:00-23:00
      drawer 10.00 x 1
      card late 5.00
      min-shift 120
      """

    expect close_text(night)
      == failure(1, "night: late has tips, and nobody with a weight above 0 worked then")
  })
}

test "any shift of mine in a period lets my added minutes earn there" with scenarios {
  with_tool(() => {
    night = "{ana_alone}\nrole boss 0\nmin-shift 120\nshift Ben server 16:00-16:45\nshift Ben"
    expect plan_text("{night} server 21:00-23:00").stdout
      .contains("Ben    60 x 1 server (added) + 120 x 1 server  180.00   33.33")
    expect plan_text("{night} boss 21:00-23:00".replace("Ana server", "Ana boss")).stdout
      .contains("Ben    60 x 1 server (added) + 120 x 0 boss   60.00  100.00")
  })
}

test "cleanup lets my added minutes earn in a period, in an earlier role" with scenarios {
  with_tool(() => {
    night = """
      date 2027-01-08
      role server 1
      role cleanup 0
      tips dinner 17:00-23:00 10
      shift Ben server 16:00-17:00
      shift Ben cleanup 17:00-17:05
      drawer 10 x 1
      min-shift 120
      """

    expect plan_text(night).stdout
      .contains("Ben    5 x 0 cleanup + 55 x 1 server (added)   55.00  10.00")
  })
}

test "added minutes need work in their period, and a late cleanup ends the minimum" with scenarios {
  with_tool(() => {
    night = """
      date 2027-01-10
      role server 1.00
      role cleanup 0.00
      tips lunch 11:00-17:00 48.00
      tips dinner 17:00-23:00 104.00
      shift Ana server 11:00-23:00
      shift Ben server 16:00-16:45
      shift Cy server 16:00-17:00
      shift Cy cleanup 17:00-17:05
      shift Dee server 17:00-17:45
      shift Dee cleanup 18:45-18:50
      drawer 1.00 x 152
      min-shift 120
      """

    expect plan_text(night) == planned("""
      Tips for 2027-01-10
      This is the first night in the ledger.

      lunch, 11:00-17:00: 48.00 in tips
        Name   Minutes x weight                       Points  Share
        Ana    360 x 1 server                         360.00  36.00
        Ben    45 x 1 server + 15 x 1 server (added)   60.00   6.00
        Cy     60 x 1 server                           60.00   6.00
        Total                                         480.00  48.00

      dinner, 17:00-23:00: 104.00 in tips
        Name   Minutes x weight                                                                 Points   Share
        Ana    360 x 1 server                                                                   360.00   72.00
        Cy     5 x 0 cleanup + 55 x 1 server (added)                                             55.00   11.00
        Dee    45 x 1 server + 60 x 1 server (added) + 5 x 0 cleanup + 115 x 0 cleanup (added)  105.00   21.00
        Total                                                                                   520.00  104.00

      Envelopes
        Name   Earned  Brought     Due    Paid  Carried  Value x count
        Ana    108.00     0.00  108.00  108.00     even  1x108
        Ben      6.00     0.00    6.00    6.00     even  1x6
        Cy      17.00     0.00   17.00   17.00     even  1x17
        Dee     21.00     0.00   21.00   21.00     even  1x21
        Total  152.00     0.00  152.00  152.00     even

      Drawer
        Value  Opening    Paid  Retained
            1      152     152         0
         Cash   152.00  152.00      0.00

      Every envelope is exact.

      """)
  })
}
