# Notes

## Open questions for the owner

- **How far over may an envelope go?** The spec says only "small amounts". An overpayment is lost
  if the person never comes back, so the default is at most 5.00, and a night can set its own. The
  envelopes may so add up to a little more than is due, if the drawer holds other cash too.
- **Who waits when the drawer holds less than is due?** The gap is spread in equal amounts, as far
  as the notes allow, and not in proportion. Someone who is due little may get nothing that night.
- **Does someone who is off tonight get an envelope?** Yes, if they are owed money, so that a
  person who has left is still paid. If they were overpaid, that waits until they work again.

## Rules that must always hold

1. The envelopes never use more of a note or coin than the drawer holds.
2. Cash paid plus cash retained equals the opening cash exactly.
3. Nobody shares in tips from a period they didn't work.
4. Every cent of a period's tips goes to someone, and each share is within a cent of that person's
   exact part by minutes worked and role weight.
5. Whatever I'm over or short is carried forward: my balance is all that I've earned, less all that
   I've been handed.
6. A night is recorded once, and whole or not at all.
