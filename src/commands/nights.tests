// Night files that the tests of several subjects use, and their sheets.

// Everyone works all of dinner.
pub fn dinner(date: Str, tips: Int, people: [Str], drawer: Str) -> Text {
  shifts = people.map(person => "shift {person} server 17:00-23:00\n").join("")
  "date {date}\nrole server 1\ntips dinner 17:00-23:00 {tips}\ndrawer {drawer}\n{shifts}"
}

pub const ana_alone = """
  date 2027-01-08
  role server 1.00
  tips dinner 17:00-23:00 100.00
  shift Ana server 17:00-23:00
  drawer 10.00 x 10
  """

// This leaves each of them 4.00 over.
pub const overpaid = dinner("2027-01-08", 192, ["O'Neil", "Mary-Jo"], "20 x 10")

pub const friday = """
  date 2027-01-08
  role server 1
  role busser 0.5
  tips dinner 17:00-23:00 30
  tips lunch 11:00-15:00 10.40
  shift Ben busser 17:00-23:00
  shift Ana server 11:00-23:00
  drawer 20 x 2
  drawer 10 x 2
  drawer 0.25 x 3
  """

pub const friday_sheet = """
  Tips for 2027-01-08
  This is the first night in the ledger.

  lunch, 11:00-15:00: 10.40 in tips
    Name   Minutes x weight  Points  Share
    Ana    240 x 1 server    240.00  10.40
    Total                    240.00  10.40

  dinner, 17:00-23:00: 30.00 in tips
    Name   Minutes x weight  Points  Share
    Ana    360 x 1 server    360.00  20.00
    Ben    360 x 0.5 busser  180.00  10.00
    Total                    540.00  30.00

  Envelopes
    Name   Earned  Brought    Due   Paid    Carried  Value x count
    Ana     30.40     0.00  30.40  30.50  0.10 over  20x1 + 10x1 + 0.25x2
    Ben     10.00     0.00  10.00  10.00       even  10x1
    Total   40.40     0.00  40.40  40.50  0.10 over

  Drawer
    Value  Opening   Paid  Retained
       20        2      1         1
       10        2      2         0
     0.25        3      2         1
     Cash    60.75  40.50     20.25

  No way of filling the envelopes comes closer, with none more than 5.00 over.

  """

pub const saturday = """
  date 2027-01-09
  role server 1
  tips dinner 17:00-23:00 20.35
  shift ANA server 17:00-23:00
  drawer 20 x 2
  drawer 0.25 x 3
  """

pub const card_friday = """
  date 2027-01-08
  role server 1.00
  role busser 0.50
  tips lunch 11:00-15:00 40.00
  tips dinner 17:00-23:00 100.00
  shift Ana server 11:00-23:00
  shift Ben server 17:00-23:00
  shift Cy busser 17:00-23:00
  drawer 10.00 x 11
  card dinner 300.03
  """

pub const card_friday_sheet = """
  Tips for 2027-01-08
  This is the first night in the ledger.

  lunch, 11:00-15:00: 40.00 in tips
    Name   Minutes x weight  Points  Share
    Ana    240 x 1 server    240.00  40.00
    Total                    240.00  40.00

  dinner, 17:00-23:00: 100.00 in tips, 300.03 on cards
    Name   Minutes x weight  Points   Share    Card
    Ana    360 x 1 server    360.00   40.00  120.01
    Ben    360 x 1 server    360.00   40.00  120.01
    Cy     360 x 0.5 busser  180.00   20.00   60.01
    Total                    900.00  100.00  300.03

  Envelopes
    Name   Earned  Brought     Due    Paid      Carried  Value x count
    Ana     80.00     0.00   80.00   70.00  10.00 short  10x7
    Ben     40.00     0.00   40.00   30.00  10.00 short  10x3
    Cy      20.00     0.00   20.00   10.00  10.00 short  10x1
    Total  140.00     0.00  140.00  110.00  30.00 short

  Drawer
    Value  Opening    Paid  Retained
       10       11      11         0
     Cash   110.00  110.00      0.00

  The drawer holds 30.00 less than is due.
  No way of filling the envelopes comes closer, with none more than 5.00 over.

  """

pub const card_saturday = """
  date 2027-01-09
  role server 1.00
  role busser 0.50
  tips dinner 17:00-23:00 126.00
  shift Ana server 17:00-22:20
  shift Ben server 20:10-23:00
  shift Cy busser 18:00-22:40
  drawer 20.00 x 8
  card dinner 252.00
  """

pub const card_saturday_sheet = """
  Tips for 2027-01-09
  Balances are brought forward from 2027-01-08.

  dinner, 17:00-23:00: 126.00 in tips, 252.00 on cards
    Name   Minutes x weight  Points   Share    Card
    Ana    320 x 1 server    320.00   64.00  128.00
    Ben    170 x 1 server    170.00   34.00   68.00
    Cy     280 x 0.5 busser  140.00   28.00   56.00
    Total                    630.00  126.00  252.00

  Envelopes
    Name   Earned  Brought     Due    Paid      Carried  Value x count
    Ana     64.00    10.00   74.00   60.00  14.00 short  20x3
    Ben     34.00    10.00   44.00   40.00   4.00 short  20x2
    Cy      28.00    10.00   38.00   40.00    2.00 over  20x2
    Total  126.00    30.00  156.00  140.00  16.00 short

  Drawer
    Value  Opening    Paid  Retained
       20        8       7         1
     Cash   160.00  140.00     20.00

  No way of filling the envelopes comes closer, with none more than 5.00 over.

  """

pub const slips_friday = """
  date 2027-01-08
  role server 1.00
  role cleanup 0.00
  tips lunch 11:00-17:00 66.00
  tips dinner 17:00-23:00 90.00
  shift Ana server 17:00-23:00
  shift Cy server 05:00-11:00
  shift Ben server 12:00-05:00
  shift Dee server 11:00-23:00
  shift Ed cleanup 23:00-01:00
  drawer 10.00 x 15
  """
