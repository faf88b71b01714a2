# tippool

`tippool` is a command for a restaurant's manager at closing time. It shares the night's tips by
period, role and hours, and fills each person's envelope from the notes and coins that are really in
the drawer. What someone ends up over or short adjusts their next envelope. Card tips are shared in
the same way, and are paid later by payroll.

Build it with `stet build`, and copy tmp/main to a folder on your PATH as `tippool`.

## From a night to a payroll

In an empty folder, save this as friday.txt. It gives the roles, the tips, who worked when, and what
is in the drawer.

```night
date 2027-01-08

role server 1
role busser 0.5

tips lunch  11:00-15:00  42.50
tips dinner 17:00-23:00 100.00
card dinner 300.00

shift Ana server 11:00-23:00
shift Ben server 18:00-23:00
shift Cy  busser 17:00-23:00

drawer 20 x 5
drawer 10 x 2
drawer 5 x 4
drawer 1 x 2
drawer 0.25 x 2
```

`tippool plan friday.txt` prints the night's sheet and records nothing, so use it to look for
mistakes. Then close the night, and fill the envelopes as its sheet says.

```console
$ tippool close friday.txt
Tips for 2027-01-08
This is the first night in the ledger.

lunch, 11:00-15:00: 42.50 in tips
  Name   Minutes x weight  Points  Share
  Ana    240 x 1 server    240.00  42.50
  Total                    240.00  42.50

dinner, 17:00-23:00: 100.00 in tips, 300.00 on cards
  Name   Minutes x weight  Points   Share    Card
  Ana    360 x 1 server    360.00   42.86  128.57
  Ben    300 x 1 server    300.00   35.71  107.14
  Cy     360 x 0.5 busser  180.00   21.43   64.29
  Total                    840.00  100.00  300.00

Envelopes
  Name   Earned  Brought     Due    Paid     Carried  Value x count
  Ana     85.36     0.00   85.36   85.25  0.11 short  20x4 + 5x1 + 0.25x1
  Ben     35.71     0.00   35.71   36.00   0.29 over  20x1 + 10x1 + 5x1 + 1x1
  Cy      21.43     0.00   21.43   21.25  0.18 short  10x1 + 5x2 + 1x1 + 0.25x1
  Total  142.50     0.00  142.50  142.50        even

Drawer
  Value  Opening    Paid  Retained
     20        5       5         0
     10        2       2         0
      5        4       4         0
      1        2       2         0
   0.25        2       2         0
   Cash   142.50  142.50      0.00

No way of filling the envelopes comes closer, with none more than 5.00 over.
```

The drawer couldn't pay everyone exactly, so the differences are kept for the next night.

```console
$ tippool balances
Balances after 2027-01-08
  Ana    0.11 short
  Ben     0.29 over
  Cy     0.18 short
  Total        even
```

On payday, record a payroll through the last night that it covers. Each person's Pay is their card
tips, plus any cash that they're still short.

```console
$ tippool pay 2027-01-08
Payroll for 2027-01-08 to 2027-01-08
  Name   Brought    Cash  Handed  Short    Card     Pay
  Ana       0.00   85.36   85.25   0.11  128.57  128.68
  Ben       0.00   35.71   36.00   0.00  107.14  107.14
  Cy        0.00   21.43   21.25   0.18   64.29   64.47
  Total     0.00  142.50  142.50   0.29  300.00  300.29
```

## The commands

| Command | What it does |
|-|-|
| `example` | Prints a longer night file, which you can save and edit. |
| `plan FILE` | Prints a night's sheet, and records nothing. |
| `close FILE` | Prints a night's sheet, and records the night. |
| `show [DATE]` | Prints a closed night's sheet again, or the last one's if you give no date. |
| `balances` | Lists everyone who is over or short. |
| `undo DATE` | Takes back the last night, before its envelopes are handed out. |
| `payroll DATE` | Prints a payroll's statement, and records nothing. |
| `pay DATE` | Prints a payroll's statement, and records the payroll. |
| `unpay DATE` | Takes back the latest payroll. |

**Pay only from what `close` and `pay` print.** `close` can differ from `plan` if the ledger changes
between them, as when a payroll is recorded. In the same way, `pay` can differ from `payroll`, as
when a later night's envelope makes up what someone was short.

The ledger holds the closed nights and the payrolls. It's tips-ledger.json in the current folder, or
the file given by `--ledger FILE`. A ledger from before card tips still opens. The `tippool` from
before card tips refuses a ledger to which this one has saved a night or a payroll, and leaves it
alone.

The exit code is 1 if the night or the request is refused, 2 for a wrong command line or a file
that can't be read or saved, and 3 if the command was carried out but its output was lost.

## The night file

Lines may come in any order, and `#` begins a comment.

| Line | Meaning |
|-|-|
| `date 2027-01-08` | The day on which the night began. It has to be later than the last one closed. |
| `role busser 0.5` | What a minute in this role counts for. With a weight of 0, it takes no share. |
| `tips dinner 17:00-23:00 641.35` | A period and its cash tips, which may be 0. |
| `card dinner 300.03` | Optional: the card tips of a period that has a `tips` line. |
| `shift Mary Ann server 18:00-00:30` | Who worked, in which role and when. A person may have several. |
| `drawer 20 x 31` | The value of a note or coin, and how many there are. |
| `max-over 5.00` | Optional: how much more than is due an envelope may hold. This is the default. |
| `min-shift 120` | Optional: a shorter shift counts as this many minutes, from 0 to 1440. The default is 0. |
| `day-starts 05:00` | Optional: earlier times than this are after midnight. This is the default. |

A shift that starts and ends at the same written time is refused, so leave out someone who is off.
Where the day starts at 00:00, a whole day's shift is `00:00-24:00`. A period may run from
`day-starts` to `day-starts`.

Two names are one person if they differ only in case, invisible characters, the kind or number of
spaces between words, or the kind of apostrophe (`'`, U+2018, U+2019, U+02BC) or hyphen (`-`, U+2010
to U+2014). That person is shown as first spelled in the ledger. Any other difference makes a new
person with a share of their own, as with MaryAnn for Mary Ann, ONeil for O'Neil or IŞIK for Işık.
Periods and roles match in the same way.

## Warnings on the sheet

Read the top of the sheet before you hand out the envelopes, since it points out likely slips.

- **"Check the date"** appears when the night is more than 14 days after the last one closed. This
  is the only check on a date that's too late, so the ledger's first night has none.
- **"New to the ledger"** lists those with a shift tonight who are in no closed night, which can
  show up a mistyped name. The ledger's first night has no such line.
- **"Check the hours"** appears, on the first night too, for a shift that's more than 12 hours long,
  or else has none of its minutes in any period. Each shift line is judged by itself, without added
  minutes, and those of weight 0 are skipped. The tips are still shared by the times as you typed
  them. Other slips of this kind go unseen: `05:00-11:30`, meant as the evening, gets no warning if
  lunch starts at 11:00.

While any payroll is recorded, a line below these names the latest, as in "Payroll is paid through
2027-01-08."

## How it decides

**Shares.** Your points for a period are the minutes you worked inside it times your role's weight,
and its tips are divided by points. Shares are rounded down to the cent, and the cents left go to
those who lost the most by that. Card tips are divided separately, by the same points, and appear in
the period's Card column. They're no part of an envelope or a balance.

**Short shifts.** On a night with `min-shift 120`, 17:00-17:45 counts as 17:00-19:00. The added
minutes earn points, in cash and on cards, and have a term of their own:

    Ben    45 x 1 server + 75 x 1 server (added)  120.00  25.00

Your shifts count as one if each begins less than 60 minutes after the one before really ended.
Their minimum runs by the clock from the first one's start, so any part of a break inside it is
added, and nothing is added after it. 17:00-17:45 and 17:50-18:00 count as 120 minutes, and
17:00-22:00 and 22:30-23:00 get nothing added. A gap of 60 minutes or more starts a new minimum,
even if added minutes fill it.

Among the shifts that count as one, added minutes take the role with the highest weight of those
you've already worked, or of equal weights, the latest. They stop when your next shift begins or the
day ends. They earn only in a period where you really worked, so if you go home before dinner
starts, you get none of its tips.

Coming back after an hour or more for a shift of weight 0 ends what's left of your earlier minimum,
and the new one earns nothing in that role. With `min-shift 240`, serving 17:00-17:45 and then
cleaning 18:45-18:50 at a weight of 0 counts as 105 minutes of serving, where going home counts
as 240.

**Envelopes.** You're due your cash shares plus your balance. The search looks for the fill with the
least sum of squared differences from what's due, so several small differences beat one large one.
It stops after a fixed amount of work, about a second. The sheet's last line says whether the fill
is exact, the closest possible, or only the closest found. In each case, nobody's envelope holds
less than that of someone who is due less.

**Payroll.** A payroll covers the closed nights, up to and including its date, that no recorded
payroll covers. Its date has to be one of them. Once it's recorded, `payroll` with that date prints
its statement again, and its nights can't be undone.

| Column | Meaning |
|-|-|
| Brought | Your balance before those nights. |
| Cash, Card | Your shares in those nights. |
| Handed | What your envelopes held. |
| Short | The cash that payroll makes up. A later envelope may have paid some already, so it's the least of your balances after the last of those nights and after each later one, or 0.00 if that's negative. |
| Pay | Short plus Card. Being over never reduces card tips. |

Each of these balances has every earlier payroll's Short taken off. You're listed if any column
besides Brought isn't 0.00. `pay` takes your Short off your balance, and `unpay` puts it back.

## What's proved and what's only tested

A proved rule holds for every night and ledger, and a tested one has held on the cases that were
tried. The proofs start from the night as it was read, and end before its numbers are put into text.
They don't rule out the program stopping on an error of its own.

### Proved

**Shares,** in cash and on cards:

- Nobody shares in a period that they didn't really work, and no minute of yours counts twice in it.
- A period's shares add up to its tips, and each is less than a cent from its exact part by points.
  You earn the sum of your own shares.
- For a given minimum and end of day, added minutes follow "Short shifts". A break of under an hour
  never counts for more minutes than working through it.

**Envelopes:**

- Cash paid plus cash retained equals the opening cash, for each note and coin.
- Everyone who worked or is owed money has exactly one envelope, and starts from their own balance.
- Someone who is due money never gets less than someone who is due less.

**The ledger:**

- A night is refused just when it isn't later than the last, or a period has tips and no points.
- Closing records the amounts that the sheet is made from. It repeats no date, and changes no
  earlier night.
- Your balance is the cash that you earned, less your envelopes and your Short in each payroll.
  Closing changes it to what you carry, or leaves it alone if you have no envelope.
- The names found to be new are just those with a shift who aren't in the ledger.
- A saved ledger reads back unchanged. Only `close`, `undo`, `pay` and `unpay` save, at most once,
  and they succeed only if the save did.

**Payroll:**

- Paying is refused just when the date isn't a closed night, or is already covered. A covered night
  can't be undone.
- Everyone with an amount besides Brought is listed once, and nobody else is. Each column but Pay is
  as the table above says.
- Paying takes just your Short off your balance, and just your Card off your waiting card tips. It
  never puts you over, or further over, even if later nights are undone.
- Closing and undoing change no payroll. Paying adds one, `unpay` removes the latest, and neither
  changes a night.

### Checked on every run

The search isn't proved. If its fill broke one of these rules, the program would stop before it
printed or saved anything.

- The envelopes never use more of a note or coin than the drawer holds.
- No envelope is more than `max-over` too full, and someone who is due nothing gets an empty one.

### Only tested

- **The closest fill.** The proofs alone would allow every envelope to be empty. The search and the
  sheet's last line are compared with exact models, on small drawers and on nights of 10 to 16
  people with little small change.
- **Reading.** Tests cover the night file, including how names are matched and how `card`,
  `min-shift` and `day-starts` lines are applied.
- **Ties.** Tests cover who gets an odd cent or a scarce note.
- **Printing.** Every line of generated sheets, with up to 14 people, is audited to the cent,
  warnings included. Statements, with their Pay column, are compared with a model through generated
  runs of commands, and one that isn't recorded has to say not to pay from it.
- **No side effects.** Card tips change no envelope, warnings change no amount, and a `min-shift`
  line that adds no minutes changes no sheet.
- **Saving.** Each command saves and prints what it worked out. A change is saved whole or not at
  all, through crashes, power cuts and two runs at once.
- **Size.** Nights and payrolls run to the end with the largest amounts, or with 2,000 people.
