# Notes

## Open questions for the owner

None.

## Rules that must always hold

1. The envelopes never use more of a note or coin than the drawer holds.
2. Cash paid plus cash retained equals the opening cash exactly.
3. Nobody shares in tips from a period they didn't work, in cash or on cards. Minutes that
   `min-shift` adds aren't work, so they earn only in a period where I really worked a minute or
   more.
4. Every cent of a period's tips goes to someone, and each share is within a cent of that person's
   exact part by role weight and minutes, worked or added. That holds for cash and for cards, each
   by itself.
5. Whatever I'm over or short is carried forward: my balance is all the cash that I've earned, less
   all that I've been handed, and less my Short in each recorded payroll.
6. A night is recorded once, and whole or not at all.
7. No envelope holds more than `max-over` above what's due. Someone who is due nothing, or less,
   gets an empty envelope and is never asked for cash back.
8. Nobody gets a share from a shift that starts and ends at the same written time.
9. The kind of apostrophe or hyphen in a name never makes a second person. A ledger that already has
   both spellings follows the rule below.
10. The sheet's lines about a late date, new names and hours never change anyone's share, envelope
    or balance.
11. No tip is paid twice or lost. All that I've earned, in cash and on cards, equals my envelopes,
    my recorded Pay, my card tips still waiting and my balance, added together.
12. Payroll never puts me over, or further over. Being over never reduces my card tips.
13. Card tips never change an envelope or a balance.
14. A payroll is recorded whole or not at all, and no night is in two. A night that a payroll covers
    can't be undone, and undoing a later one changes no payroll.
15. No minute of mine counts twice in a period, whether it's worked or added.
16. A night where no minutes are added gets the same sheet as it would with no `min-shift` line.
17. A break of under an hour never makes me count for more minutes than working through it would.
18. Nobody's envelope holds less than that of someone who is due less.

## Other rules

- With `max-over` above 0, the envelopes may add up to more than is due, if the drawer holds other
  cash too.
- When the drawer holds less than is due, the gap is spread in equal amounts, as far as the notes
  allow, and not in proportion. Someone who is due little may get nothing that night.
- Someone who is off and is owed money gets an envelope. If they were overpaid, that waits until they
  work again.
- Ties follow an order of names that starts one person further on each day, with those who worked
  before those who are off. The first gets the odd cent, and of two who are due the same, never gets
  less. Between other fills that are equally close, the search keeps the first that it finds.
- A no-break space counts as a space anywhere in the file.
- If a ledger already has two spellings of one person, the first is used. The second is paid what
  it's owed in an envelope or a payroll row of its own, and an overpayment to it is never taken
  back.
- Someone with a shift is new to the ledger if no closed night has them, even if they earn nothing
  tonight. Someone who is even isn't new. Each is listed once, spelled and ordered as under Envelopes.
- A period with no tips still counts as a period for "Check the hours".
- The program never reads the clock, and refuses no date for being too late.
- A sheet or a statement that's in the ledger stays as it was printed, even a sheet that names a
  payroll which has since been removed.
- The name of a person or a period can't hold a span of time, since that's two lines run together.
- Lines end with LF or CR LF. Any other kind of line break within one is refused, even in a comment.
- A period with tips, in cash or on cards, is refused if nobody has any points in it. Added minutes
  can't save a period that nobody worked.
- Any of my shifts in a period, even one with a weight of 0, lets my added minutes earn there. They
  needn't come from that shift.
- A shift of weight 0 joins my others, and starts a minimum, like any shift. If I come back for one
  after an hour or more, it ends what's left of my earlier minimum.
- A `card` line of 0 still gives its period the longer title and the Card column.
- Periods may overlap, as for two tip jars, but need different names. One person's shifts may not.
- Times are HH:MM on the 24-hour clock. Minutes are counted by the clock face, so the night that
  the clocks change gets no special treatment. A shift or period can't cross `day-starts`.
- Amounts and weights have at most two decimal places. A night's tips, cash and cards together, and
  its drawer, may each come to 1,000,000,000.00, and a weight to 1,000,000, which keeps the
  arithmetic exact. A payroll adds up several nights, and may come to more.
- The drawer is counted afresh each night, and may hold more or less than the tips. It has one line
  for each value, so a 1 note and a 1 coin are counted together. An empty one is `drawer 1 x 0`.
- The sheet leaves out someone who is off and isn't owed anything. `balances` lists all who aren't
  even.
- `undo` assumes that the envelopes go back in the drawer. There's no command to correct a night
  after they've been handed out, to join two names, or to write off a balance.
- A ledger's first payroll starts at its first night, even one from before there were card tips.
- A statement lists someone who has a Short even if they're in none of its nights. A statement with
  nobody on it can be recorded like any other.
- `unpay` assumes that the payroll's money wasn't paid out, or has come back.
- A missing ledger is started afresh, and the sheet says so. A damaged one is refused and left alone.
