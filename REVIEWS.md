# Reviews

## 2027-01-07, at 3c2d237, after `min-shift` was added

**No bug found.**

### What I tried, on the built program

- 2,000 generated runs of 12 steps, mixing `close`, `undo`, `pay` and `unpay`, against a model of my
  own that walks through each minute and tries every fill. They varied `min-shift`, `day-starts`,
  card tips, overlapping periods and weights of 0. Every term, share, statement and balance agreed,
  and every fill was the closest.
- 420 drawers made from known envelopes, for 4 to 200 people. All were filled exactly.
- A month of nights each for 6 to 250 people, with short drawers and little change. None took over
  2 s. With ten years in the ledger (40 MB), `close` took 1 s and `pay` 0.3 s.
- Odd numbers, dates and names, a night file given twice over or piped in, and a sheet or a ledger
  given as the night.
- A ledger that was cut short, doubled, reached through a link, or replaced during `close`. Twelve
  runs of `close` at once, and of `pay`. Killing `close` part way. Nothing was lost or recorded
  twice.

### For the owner to decide

None of these is a bug, since you could have wanted each one. But each could cost someone money.

1. **A short shift can count for less than the promised two hours.** This is the open question in
   NOTES.md. With `min-shift 120` and 100.00 in a dinner of 17:00-23:00 that Ana works in full, Ben's
   16:00-16:45 earns 0.00, and the sheet doesn't say why. Had he left at 17:01, he'd earn 14.29. The
   ticket's words would pay him 14.29 either way, and SPEC.md forbids it.
2. **Any gap starts a new minimum.** At the same dinner, 17:00-17:45 and 17:50-18:00 count as 170
   minutes, but an unbroken 17:00-18:00 counts as 120. So a five-minute break earns more.
3. **A missing space makes a second person.** Mary Ann was 4.00 over. Typed as MaryAnn the next
   night, she brought 0.00, and the sheet called her new. With both spellings on the same hours, she
   got two shares. README.md says that names which differ only in "spacing" are one person, but
   that's true only of the kind and number of spaces between words. No command joins two names.
4. **A missed night can't be put in later.** I closed 01-09, with 300.00 on cards, into the wrong
   ledger, and its sheet said that it was the first night. Then I closed 01-10 in the right one.
   01-09 is now refused, and the payroll leaves out its 300.00. The only way in is to undo 01-10,
   whose envelopes have been handed out.
5. **A shift outside every period gets no warning.** `05:00-11:00`, meant as 5 to 11 pm, earns 0.00.
   The only sign is an empty envelope, and a name that's missing from dinner's table.
6. **`unpay` and then `pay` prints the same Pay again,** with nothing to say that it was paid once.
   If the first payroll's money did go out, the staff are paid twice.
7. **A short drawer falls hardest on small earners.** With 180.00 in the drawer, Ana is due 200.00
   and gets 180.00, and Ben is due 10.00 and gets nothing that night.
8. **With a very large staff, the search can miss a plain swap.** On one night with 60 at work,
   someone due 56.85 got 48.00 while someone due 55.88 got 50.00. The sheet said that it hadn't tried
   every way, and both amounts were carried. I found no such swap with 25 or fewer at work.
9. **The night that the clocks change is counted by the clock face.** When they go forward at 02:00,
   01:00-04:00 is two hours of work, and earns the same as 22:00-01:00.
10. **In an old ledger with two spellings, an overpayment to the second stays for good.** O’Neil
    stayed 4.00 over, while O'Neil was paid in full.

### Also noticed

README.md says that an older `tippool` would ignore card tips and payrolls, and drop them when it
saves. I built the one from just before card tips (aa09b4b). It refuses a ledger that today's
program has saved, even one with no card tips or payroll, and leaves it alone.

## 2027-01-07, at 191988e, a second look where the first review didn't go

**No bug found.**

### What I tried, on the built program

- 100 ledgers that were each added to by four older builds in turn (6b64368, 8a73b36, 2b20909 and
  b7c70f6), and then by today's. Every balance, sheet and statement read back the same. Undoing the
  last night and closing it with its lines shuffled gave the same envelopes. A night with no added
  minutes got the same sheet as from the build before `min-shift`.
- 2,500 small drawers with odd values, such as 0.03, 0.15 and 2.50, against trying every fill. Each
  fill was the closest.
- 2,200 drawers made from known envelopes, many of them inexact or short, with up to hundreds of
  pieces in an envelope. Only 11 fills were worse than the known one. Those all had 300 people and
  were off by cents, and their sheets said that the search hadn't tried every way. The slowest took
  2.1 s.
- Eight runs of 100 nights with 6 to 20 at work and someone leaving each night. Nobody who was due
  more got less than someone who was due less.
- 300 runs of `close`, `undo`, `pay`, `unpay` and `balances` all at once. Each ended as if they had
  taken turns. With `close` suspended part way, `pay` said that it was waiting, and then finished.
- A save that runs out of room, closed output, a link to a missing ledger, a ledger that's empty or
  is other JSON, and wrong command lines. No ledger was damaged.
- Night files in Latin-1 and UTF-16, which are refused. Names with accents, in other scripts and
  with look-alike marks, odd times, and the first and last dates.

### For the owner to decide

These carry on from the ten above. None is a bug, but each could cost someone money.

11. **A preview can differ from what's recorded later, and nothing says so.** Ana is 20.00 short
    after 01-08, and `payroll 2027-01-08` shows Pay 20.00. Then 01-09 is closed, and her envelope
    makes up the 20.00, so `pay 2027-01-08` records 0.00. If the preview went to the bookkeeper,
    she's paid twice. Likewise, `plan` gave her an envelope of 120.00, and after a `pay`, `close`
    recorded 100.00. It's safe to pay only from what `pay` and `close` print.
12. **A 12-hour end time can pay someone for a dinner that they missed.** `12:00-05:00`, meant as
    noon to 5 pm, is read as 17 hours. Ben took 50.00 of dinner's 100.00 from Ana. The sheet shows
    his 360 minutes there, but never his shift's times, and gives no warning.
13. **A few minutes in a role with no weight can cancel the minimum.** With `min-shift 120`, Ben and
    Cy both serve 17:00-17:45, and Ben then does five minutes of `cleanup`, whose weight is 0. Cy
    gets 120 points and 22.86, and Ben gets 45 points and 8.57. The ticket does say that the added
    minutes take the last role.
14. **A wrong card amount can't be corrected once the next night is closed.** `card dinner 3000.30`
    for 300.03 is accepted, and no drawer count shows it up. To keep it out of payroll, that night
    and every later one have to be undone and closed again.
15. **People who have left go on getting envelopes, and can be overpaid for good.** Ben left 3.00
    short. The next night he was given a 5 note, and was recorded as 2.00 over. Such an envelope
    counts as handed out even if he never collects it, so payroll won't pay him. After 100 nights
    with no payroll and 8 at work, one sheet listed 104 people, and 90 of the envelopes were empty.
16. **A slip in a shift line can become part of the name.** With a role `head-server` of 1.5,
    `shift Ben head server 17:00-23:00` pays a new person, "Ben head", at a server's weight.
    `shift Ben, Cy server 17:00-23:00` gives the two of them one share. The only warning is "New to
    the ledger", which the first night doesn't have.
17. **A night file that's incomplete or stale is accepted.** I moved the example's shifts to its end
    and cut off the last line, and Mary Ann's 164.27 went to the other three. A file with only a
    date, a role and a drawer closes, and so does yesterday's with just the date changed.
18. **A ledger that's damaged but still well formed is trusted.** I changed one `paid` from 80.00 to
    30.00. `balances` then had Ana 70.00 short, while `show` still printed 20.00 short. A hard link
    to the ledger also stops following it at the first save, and keeps the old balances.
