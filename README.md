# tippool

Shares a restaurant's tips by period, role and hours, and fills the envelopes from the notes and
coins that are really in the drawer. What each person ends up over or short adjusts their next
envelope. Card tips are shared in the same way, and are paid by payroll.

Build it with `stet build`, and copy tmp/main to a folder on your PATH as `tippool`.

## At closing time

    tippool example > friday.txt   # a night file to edit
    tippool plan friday.txt        # print the sheet, and record nothing
    tippool close friday.txt       # print the same sheet, and record the night
    tippool balances               # who is over or short
    tippool show 2027-01-08        # print a closed night's sheet again
    tippool undo 2027-01-08        # take back the last night, before the envelopes are handed out

Nights are kept in tips-ledger.json in the current folder, or in the file given by `--ledger FILE`.
The sheet shows each period's arithmetic, what stays in the drawer, and the envelopes:

    Envelopes
      Name      Earned  Brought     Due    Paid     Carried  Value x count
      Ana       269.48     0.00  269.48  269.50   0.02 over  50x3 + 20x5 + 10x1 + 5x1 + 1x4 + 0.25x2
      Ben       198.06     0.00  198.06  198.05  0.01 short  20x6 + 10x4 + 5x7 + 1x2 + 0.25x3 + 0.10x3
      Carmen    250.04     0.00  250.04  250.00  0.04 short  20x12 + 10x1
      Mary Ann  164.27     0.00  164.27  164.25  0.02 short  20x8 + 1x4 + 0.25x1
      Total     881.85     0.00  881.85  881.80  0.05 short

Read the top of the sheet before you hand out the envelopes, since it points out likely slips:

    Balances are brought forward from 2027-01-22.
    Check the date: this night is 15 days after that one.
    New to the ledger: ana, ONeil.
    Check the hours: Ben's shift of 12:00-05:00 is more than 12 hours long.
    Check the hours: Cy's shift of 05:00-11:00 is in no period.

"Check the date" appears when the night is more than 14 days after the last one closed. This is the
only check on a date that's too late, so the ledger's first night has none.

"New to the ledger" lists those with a shift tonight who are in no closed night. The ledger's first
night has no such line.

"Check the hours" appears, on the first night too, for a shift that's more than 12 hours long, or
else has none of its minutes in any period. Each shift line is judged by itself, without added
minutes, and those of weight 0 are skipped. The tips are still shared by the times as you typed
them. Other slips of this kind go unseen: `05:00-11:30`, meant as the evening, gets no warning if
lunch starts at 11:00.

While any payroll is recorded, the last of these lines names the latest, as in "Payroll is paid
through 2027-01-08."

The exit code is 1 if the night or the request is refused, 2 for a wrong command line or a file
that can't be read or saved, and 3 if the command was carried out but its output was lost.

## Payroll

    tippool payroll 2027-01-10   # print the statement, and record nothing
    tippool pay 2027-01-10       # print the statement, and record the payroll
    tippool unpay 2027-01-10     # take back the latest payroll

A payroll covers the closed nights, up to and including its date, that no recorded payroll covers.
Its date has to be one of them. Once it's recorded, `payroll` with that date prints its statement
again, and its nights can't be undone.

    Payroll for 2027-01-09 to 2027-01-10
      Name   Brought    Cash  Handed  Short    Card     Pay
      Ana       0.00   94.00   95.00   0.00  188.00  188.00
      Ben       6.00   34.00   40.00   0.00   68.00   68.00
      Cy       10.00   43.00   50.00   3.00   86.00   89.00
      Total    16.00  171.00  185.00   3.00  342.00  345.00

| Column | Meaning |
|-|-|
| Brought | Your balance before those nights. |
| Cash, Card | Your shares in those nights. |
| Handed | What your envelopes held. |
| Short | The cash that payroll makes up. A later envelope may have paid some already, so it's the least of your balances after the last of those nights and after each later one, or 0.00 if that's negative. |
| Pay | Short plus Card. Being over never reduces card tips. |

Each of these balances has every earlier payroll's Short taken off. You're listed if any column
besides Brought isn't 0.00. `pay` takes your Short off your balance, and `unpay` puts it back.

Pay only from what `pay` prints. A statement that isn't recorded can change, as when a later night's
envelope makes up a Short, and it ends by saying so.

A ledger from before card tips still opens. But once it has card tips or a payroll, don't use an
older `tippool` on it: that would ignore them, and drop them when it saves.

## The night file

Lines may come in any order, and `#` begins a comment.

| Line | Meaning |
|-|-|
| `date 2027-01-08` | The day on which the night began. It has to be later than the last one closed. |
| `role busser 0.5` | What a minute in this role counts for. With a weight of 0, it takes no share. |
| `tips dinner 17:00-23:00 641.35` | A period and its cash tips, which may be 0. |
| `card dinner 300.03` | Optional: the card tips of a period that has a `tips` line. |
| `shift Mary Ann server 18:00-00:30` | Who worked, in which role and when. A person may have several. |
| `drawer 20 x 31` | The value of a note or coin, and how many there are. |
| `max-over 5.00` | Optional: how much more than is due an envelope may hold. This is the default. |
| `min-shift 120` | Optional: a shorter shift counts as this many minutes, from 0 to 1440. The default is 0. |
| `day-starts 05:00` | Optional: earlier times than this are after midnight. This is the default. |

A shift that starts and ends at the same written time is refused, so leave out someone who is off.
Where the day starts at 00:00, a whole day's shift is `00:00-24:00`. A period may run from
`day-starts` to `day-starts`.

Names that differ only in case, spacing, invisible characters, or the kind of apostrophe (`'`, U+2018,
U+2019, U+02BC) or hyphen (`-`, U+2010 to U+2014) are one person, shown as first spelled in the
ledger. Any other difference, such as ONeil for O'Neil or IŞIK for Işık, makes a new person. Periods
and roles match in the same way.

## How it decides

**Shares.** Your points for a period are the minutes you worked inside it times your role's weight,
and its tips are divided by points. Shares are rounded down to the cent, and the cents left go to
those who lost the most by that. Card tips are divided separately, by the same points, and appear in
the period's Card column. They're no part of an envelope or a balance.

**Short shifts.** On a night with `min-shift 120`, 17:00-17:45 counts as 17:00-19:00. The added
minutes earn points, in cash and on cards, and have a term of their own:

    Ben    45 x 1 server + 75 x 1 server (added)  120.00  25.00

Your shifts count as one if each begins less than 60 minutes after the one before really ended.
Their minimum runs by the clock from the first one's start, so any part of a break inside it is
added, and nothing is added after it. 17:00-17:45 and 17:50-18:00 count as 120 minutes, and
17:00-22:00 and 22:30-23:00 get nothing added. A gap of 60 minutes or more starts a new minimum,
even if added minutes fill it.

Among the shifts that count as one, added minutes take the role with the highest weight of those
you've already worked, or of equal weights, the latest. They stop when your next shift begins or the
day ends. They earn only in a period where you really worked, so if you go home before dinner
starts, you get none of its tips.

**Envelopes.** You're due your cash shares plus your balance. The search looks for the fill with the
least sum of squared differences from what's due, so several small differences beat one large one.
It stops after a fixed amount of work, about a second. The sheet's last line says whether the fill
is exact, the closest possible, or only the closest found. In each case, nobody's envelope holds
less than that of someone who is due less.

## What's proved, checked and tested

Proved, for any night once it has been read:

- A night is refused for just two reasons: its date isn't later than the last one closed, or a
  period has tips and nobody has any points in it. No drawer or balance gets it refused.
- Cash paid plus cash retained equals the opening cash, in total and for each note and coin.
- Cash tips and card tips are each shared by these rules:
  - Nobody has a share of a period they didn't really work, whatever minutes were added.
  - A period's shares add up to its tips, and each is less than a cent from that person's exact part
    by points.
  - No minute of yours counts twice in a period, whether it's worked or added.
  - You earn the sum of your own shares, and what the staff earn adds up to the night's tips.
- A short shift's added minutes, and their role, are worked out as "Short shifts" describes. A break
  of under an hour never makes you count for more minutes than working through it would. That your
  `min-shift` and `day-starts` lines are applied to the night's shifts is only tested.
- Everyone who worked or is owed money has exactly one envelope, and starts from their own balance.
- Nobody's envelope holds less than that of someone who is due less, even if the search was cut
  short. Between two who are both due nothing or less, that rests on the check below.
- A balance is all the cash that the ledger says a person earned, less all that it says they were
  handed, and less their Short in each payroll.
- Closing records the same date, earnings, card shares and payments that the sheet is made from.
- What you carry tonight is your new balance. You bring it to the next night, unless a payroll is
  recorded or removed first. If you aren't on the sheet, your balance stays as it was.
- The list of new names has just those who have a shift and are in no closed night or payroll,
  once each.
- The ledger never has a date twice, and closing a night doesn't change an earlier one.
- A saved ledger reads back with just the nights and payrolls that were written.
- Only `close`, `undo`, `pay` and `unpay` change a file. Each saves once, and reports success only
  if the save worked.

Proved of payroll, for any ledger:

- Paying is refused just when the date isn't a closed night, or a payroll already covers it. No
  night is in two payrolls, and a night that's just been closed is in none.
- Brought, Cash, Handed, Short and Card are as the table above says. Everyone who has an amount
  besides Brought is listed once, and nobody else is.
- No tip is paid twice or lost by paying. What's proved is that just your Short comes off your
  balance, and just your Card off your waiting card tips. Adding those two up in the Pay column
  is only tested.
- Paying never puts you over, or further over, even if the later nights are then undone.
- A night that a payroll covers can't be undone. Closing or undoing a night changes no payroll.
  Paying adds one payroll, removing one takes away just the latest, and neither changes a night.

The proofs start from the night as it was read, and end before its numbers are put into text. They
don't cover matching names: someone who is typed as both Mary Ann and MaryAnn counts as two people,
and can get two shares. They also don't rule out the program stopping on an error of its own.

Checked on every run, on the fill that is paid out. The search isn't proved, so if it ever broke one
of these, the program would stop before it printed or saved anything:

- The envelopes never use more of a note or coin than the drawer holds.
- No envelope is more than `max-over` too full, and someone who is due nothing gets an empty one.

Only tested:

- That the search finds the closest fill, and is right when the sheet says that none comes closer.
  It's compared with trying every fill of small drawers, and with an exact model on nights of 10 to
  16 people and 10 or 12 kinds. Those drawers are ones that the model can solve: a few dozen small
  pieces at most, and either plenty of the larger ones or just enough. The proofs alone would allow
  every envelope to be left empty, and all that's due to be carried forward.
- That putting the envelopes in order of what's due takes no fill further off.
- Reading the night file, matching names, who gets the odd cents, who wins a tie, and printing the
  sheet and the balances. Every line of the sheets of generated nights, with up to 14 people, is
  audited to the cent.
- That a shift with the same start and end is refused, when the sheet warns of a date, of new names
  or of hours, and the order of those names and lines. That a line about hours changes no amount.
- The sheet's terms for added minutes, and that a night with none gets the same sheet as it would
  with no `min-shift` line.
- That a statement which isn't recorded says not to pay from it.
- That card tips never change an envelope, and that a `card` line gets its own period's hours.
- Printing a statement, with its Pay column, its order and its Total, and the sheet's line about
  payroll. Generated runs of closing, undoing, paying and removing are compared with a model of the
  rules. After each step, all that someone has earned has to equal their envelopes, their recorded
  Pay, their card tips still waiting and their balance.
- That `close`, `undo`, `pay` and `unpay` save and print what they worked out, and that each change
  is saved whole or not at all, through crashes, power cuts and two runs at once.
- That a valid night or payroll runs to the end, even with the largest amounts or 2,000 people.
