# Notes

## Open questions for the owner

- **How far over may an envelope go?** The spec says only "small amounts". An overpayment is lost
  if the person never comes back, so the default is at most 5.00, and a night can set its own. The
  envelopes may so add up to a little more than is due, if the drawer holds other cash too.
- **Who waits when the drawer holds less than is due?** The gap is spread in equal amounts, as far
  as the notes allow, and not in proportion. Someone who is due little may get nothing that night.
- **Does someone who is off tonight get an envelope?** Yes, if they are owed money, so that a
  person who has left is still paid. If they were overpaid, that waits until they work again.
- **Should there be a way to join two names, or to write off a balance?** There's none. A mistyped
  name is a new person, and the sheet doesn't point that out. If a ledger has two spellings that now
  count as one person, the first is used. The second is paid what it's owed in an envelope of its own,
  but an overpayment to it is never taken back. Joining them would change what closed nights say.
- **Is a shift from `day-starts` to `day-starts` a whole day?** It's read as one, as such a period
  is. So with `day-starts 00:00`, someone whose absence is written 00:00-00:00 shares in every
  period. It could be refused for shifts, which would rule out one of 24 hours.
- **Should a date in the future be refused?** It isn't, since the program doesn't read the clock.
  Closing 2072 in place of 2027 blocks every later night, until it's undone and closed again. Ties may
  then fall differently from the envelopes that were handed out.

## Rules that must always hold

1. The envelopes never use more of a note or coin than the drawer holds.
2. Cash paid plus cash retained equals the opening cash exactly.
3. Nobody shares in tips from a period they didn't work.
4. Every cent of a period's tips goes to someone, and each share is within a cent of that person's
   exact part by minutes worked and role weight.
5. Whatever I'm over or short is carried forward: my balance is all that I've earned, less all that
   I've been handed.
6. A night is recorded once, and whole or not at all.
7. No envelope holds more than `max-over` above what's due. Someone who is due nothing, or less,
   gets an empty envelope and is never asked for cash back.

## Other rules

- Ties follow an order of names that starts one person further on each day, with those who worked
  before those who are off. The first gets the odd cent, and of two who are due the same, never gets
  less. Between other fills that are equally close, the search keeps the first that it finds.
- Names that differ only in case, spacing or invisible characters are one person, shown as first
  spelled in the ledger. Any other difference makes a new person. Periods and roles match in the
  same way, and a no-break space counts as a space anywhere in the file.
- The name of a person or a period can't hold a span of time, since that's two lines run together.
- Lines end with LF or CR LF. Any other kind of line break within one is refused, even in a comment.
- A period with tips is refused if nobody with a weight above 0 worked during it.
- Periods may overlap, as for two tip jars, but need different names. One person's shifts may not.
- Times are HH:MM on the 24-hour clock. Minutes are counted by the clock face, so the night that
  the clocks change gets no special treatment. A shift or period can't cross `day-starts`.
- Amounts and weights have at most two decimal places. A night's tips, and its drawer, may each
  come to 1,000,000,000.00, and a weight to 1,000,000, which keeps the arithmetic exact.
- The drawer is counted afresh each night, and may hold more or less than the tips. It has one line
  for each value, so a 1 note and a 1 coin are counted together. An empty one is `drawer 1 x 0`.
- The sheet leaves out someone who is off and isn't owed anything. `balances` lists all who aren't
  even.
- `undo` assumes that the envelopes go back in the drawer. There's no command to correct a night
  after they've been handed out, or to write off a balance.
- A missing ledger is started afresh, and the sheet says so. A damaged one is refused and left alone.
