# Reviews

## 2027-01-07, at 3c2d237, after `min-shift` was added

**No bug found.**

### What I tried, on the built program

- 2,000 generated runs of 12 steps, mixing `close`, `undo`, `pay` and `unpay`, against a model of my
  own that walks through each minute and tries every fill. They varied `min-shift`, `day-starts`,
  card tips, overlapping periods and weights of 0. Every term, share, statement and balance agreed,
  and every fill was the closest.
- 420 drawers made from known envelopes, for 4 to 200 people. All were filled exactly.
- A month of nights each for 6 to 250 people, with short drawers and little change. None took over
  2 s. With ten years in the ledger (40 MB), `close` took 1 s and `pay` 0.3 s.
- Odd numbers, dates and names, a night file given twice over or piped in, and a sheet or a ledger
  given as the night.
- A ledger that was cut short, doubled, reached through a link, or replaced during `close`. Twelve
  runs of `close` at once, and of `pay`. Killing `close` part way. Nothing was lost or recorded
  twice.

### For the owner to decide

None of these is a bug, since you could have wanted each one. But each could cost someone money.

1. **A short shift can count for less than the promised two hours.** This is the open question in
   NOTES.md. With `min-shift 120` and 100.00 in a dinner of 17:00-23:00 that Ana works in full, Ben's
   16:00-16:45 earns 0.00, and the sheet doesn't say why. Had he left at 17:01, he'd earn 14.29. The
   ticket's words would pay him 14.29 either way, and SPEC.md forbids it.
2. **Any gap starts a new minimum.** At the same dinner, 17:00-17:45 and 17:50-18:00 count as 170
   minutes, but an unbroken 17:00-18:00 counts as 120. So a five-minute break earns more.
3. **A missing space makes a second person.** Mary Ann was 4.00 over. Typed as MaryAnn the next
   night, she brought 0.00, and the sheet called her new. With both spellings on the same hours, she
   got two shares. README.md says that names which differ only in "spacing" are one person, but
   that's true only of the kind and number of spaces between words. No command joins two names.
4. **A missed night can't be put in later.** I closed 01-09, with 300.00 on cards, into the wrong
   ledger, and its sheet said that it was the first night. Then I closed 01-10 in the right one.
   01-09 is now refused, and the payroll leaves out its 300.00. The only way in is to undo 01-10,
   whose envelopes have been handed out.
5. **A shift outside every period gets no warning.** `05:00-11:00`, meant as 5 to 11 pm, earns 0.00.
   The only sign is an empty envelope, and a name that's missing from dinner's table.
6. **`unpay` and then `pay` prints the same Pay again,** with nothing to say that it was paid once.
   If the first payroll's money did go out, the staff are paid twice.
7. **A short drawer falls hardest on small earners.** With 180.00 in the drawer, Ana is due 200.00
   and gets 180.00, and Ben is due 10.00 and gets nothing that night.
8. **With a very large staff, the search can miss a plain swap.** On one night with 60 at work,
   someone due 56.85 got 48.00 while someone due 55.88 got 50.00. The sheet said that it hadn't tried
   every way, and both amounts were carried. I found no such swap with 25 or fewer at work.
9. **The night that the clocks change is counted by the clock face.** When they go forward at 02:00,
   01:00-04:00 is two hours of work, and earns the same as 22:00-01:00.
10. **In an old ledger with two spellings, an overpayment to the second stays for good.** O’Neil
    stayed 4.00 over, while O'Neil was paid in full.

### Also noticed

README.md says that an older `tippool` would ignore card tips and payrolls, and drop them when it
saves. I built the one from just before card tips (aa09b4b). It refuses a ledger that today's
program has saved, even one with no card tips or payroll, and leaves it alone.
