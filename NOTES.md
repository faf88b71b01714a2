# Notes

## Rules that must always hold

1. The envelopes never use more of a note or coin than the drawer holds.
2. Cash paid plus cash retained equals the opening cash exactly.
3. Nobody shares in tips from a period they didn't work, in cash or on cards. Neither added minutes
   nor a shift that starts and ends at the same written time count as work.
4. Every cent of a period's tips goes to someone, and each share is within a cent of that person's
   exact part by role weight and minutes. That holds for cash and for cards, each by itself.
5. No minute of mine counts twice in a period, whether it's worked or added. A break of under an
   hour never makes me count for more minutes than working through it would.
6. No envelope holds more than `max-over` above what's due, or less than that of someone who is due
   less. Someone who is due nothing, or less, gets an empty one and is never asked for cash back.
7. No tip is paid twice or lost. My balance is all the cash that I've earned, less my envelopes and
   my Short in each recorded payroll. My card tips wait until one payroll pays them, and never
   change an envelope or a balance.
8. Payroll never puts me over, or further over. Being over never reduces my card tips.
9. A night or a payroll is recorded once, and whole or not at all. No night is in two payrolls. A
   night that a payroll covers can't be undone, and undoing a later one changes no payroll.
10. The kind of apostrophe or hyphen in a name never makes a second person, unless a ledger already
    has both spellings.
11. The sheet's warnings never change anyone's share, envelope or balance.

## Other rules

### The night file

- Lines end with LF or CR LF. Any other kind of line break within one is refused, even in a comment.
  A no-break space counts as a space anywhere in the file.
- The name of a person or a period can't hold a span of time, since that's two lines run together.
- Periods may overlap, as for two tip jars, but need different names. One person's shifts may not.
- Times are HH:MM on the 24-hour clock. Minutes are counted by the clock face, even on the night
  that the clocks change. A shift or period can't cross `day-starts`.
- Amounts and weights have at most two decimal places. A night's tips, cash and cards together, and
  its drawer, may each come to 1,000,000,000.00, and a weight to 1,000,000, which keeps the
  arithmetic exact. A payroll adds up several nights, and may come to more.
- The drawer is counted afresh each night, and may hold more or less than the tips. It has one line
  for each value, so a 1 note and a 1 coin are counted together. An empty one is `drawer 1 x 0`.

### Shares and envelopes

- Any of my shifts in a period, even one with a weight of 0, lets my added minutes earn there. They
  needn't come from that shift. A shift of weight 0 also joins my others like any shift.
- If several periods have tips and no points, the refusal names the first in the file that has cash
  tips, or else the one whose `card` line comes first.
- Ties follow an order of names that starts one person further on each day, with those who worked
  before those who are off. The first gets the odd cent, and of two who are due the same, never gets
  less. Between other fills that are equally close, the search keeps the first that it finds.
- With `max-over` above 0, the envelopes may add up to more than is due, if the drawer holds other
  cash too.
- When the drawer holds less than is due, the gap is spread in equal amounts, as far as the notes
  allow, and not in proportion. Someone who is due little may get nothing that night.
- Someone who is off is on the sheet only if they're owed money. An overpayment waits until they
  work again.

### The sheet

- "New to the ledger" lists someone even if they earn nothing tonight. Each is listed once, spelled
  and ordered as under Envelopes.
- A period with no tips still counts as a period for "Check the hours".
- A `card` line of 0 still gives its period the longer title and the Card column.

### The ledger and payroll

- A missing ledger is started afresh, and the sheet says so. A damaged one is refused and left alone.
- A sheet or a statement that's in the ledger stays as it was printed, even a sheet that names a
  payroll which has since been removed.
- If a ledger already has two spellings of one person, the first is used. The second is paid what
  it's owed in an envelope or a payroll row of its own, and an overpayment to it is never taken
  back.
- A statement lists someone who has a Short even if they're in none of its nights. A statement with
  nobody on it can be recorded like any other.
- `undo` assumes that the envelopes go back in the drawer, and `unpay` that the payroll's money
  wasn't paid out or has come back. There's no command to correct a night after its envelopes have
  been handed out, to join two names, or to write off a balance.
- The program never reads the clock, and refuses no date for being too late.
