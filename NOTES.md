# Notes

## Open questions
None.

## What must always hold
1. An heir's deadline is the same day nine months after the death, or the last day of that month if
   it has no such day.
2. A disclaimer dated after its deadline, whole or part, never changes anyone's share.
3. An heir who disclaims in time gives up exactly that fraction of what they'd otherwise take, and
   it goes just where it would had they died first: to their descendants, or else to the other
   takers. Nothing goes to someone who died first or disclaimed everything in time.
4. The shares, with anything unclaimed, are exact fractions, and always add up to the whole estate.
5. Every heir in an estate is named in a gift, or descends from someone who is.
6. A notice changes no share, and neither a notice nor a new heir changes anyone's standing.
7. A correction gives the deadline of a new estate with that date of death, and never moves a
   creditor window. Rules 2 and 3 go by that deadline, whenever the disclaimer was entered. Whether
   it's accepted, and the standings and shares after it, depend only on the entries on record and
   the corrected date, never on their order or on earlier corrections. A refused one changes
   nothing.
8. Building an estate again in the way that README.md gives refuses no entry, and restores the same
   estate.
9. A reminder that fails is tried again while there's time. One that's due is held back as already
   sent exactly when that handler's latest success for that heir or window covers it, and gave the
   deadline as it now stands. A success doesn't count while it's dated more than one day after
   today, in the scheduler's time zone, since a repeat costs less than a miss.
10. No reminder runs after its deadline has passed, not even as a retry, or from a wait that's
    shielded from a cancel. However one handler ends, by failing, hanging or panicking, it holds up
    the others for no more than its `max_wait` and ten seconds each time, and every other reminder
    that's due still has its turn while there's time. The only exceptions are those under "Limits on
    handlers" in README.md.
11. Each example in README.md builds in a program that imports the package, and prints what it
    shows.

## Other rules
Dates
- No deadline is ever extended: not for a weekend, a holiday, or an heir who is under 21.
- The day of a notice isn't counted in its period.

Heirs and shares
- Names are compared exactly, so two heirs with the same name need something to tell them apart.
- An heir who could never take is refused even if they're someone's parent. The refusal names the
  first such heir, and any other refusal of the same entry comes before it.
- An heir may take under several gifts, and through each of their parents. The amounts add up.
- What's unclaimed doesn't go to remoter kin.
- Recording that an heir died first overrides any disclaimer of theirs. An heir who died after the
  decedent still takes.

Disclaimers
- A disclaimer's date alone decides, and not when it's entered. One that's dated in the future takes
  effect at once, and if it's timely and leaves the heir nothing, ends their reminders.
- No disclaimer or part can be withdrawn. Each stays on record, even if it's late or overridden, and
  so can stand in the way of a correction.
- A descendant may disclaim before any share has come to them. They get reminders too, since a
  parent could disclaim on the last day.
- An heir whose only disclaimers are late, whole or part, has disclaimed late as of the earliest.
  They keep their reminders, since an earlier disclaimer may still be entered.
- Parts that a timely whole disclaimer overrides are still checked. If they total 1, the earlier of
  the two dates counts.
- A part is first refused for whatever a whole disclaimer would be. Then come, in this order: a
  fraction of 0 or above 1, even if it's late; a timely part with the date of another of that
  heir's parts; one that takes their parts above 1; and one that would leave more than ten heirs
  partly disclaimed.

Reminders
- If several of a handler's reminder days were missed, one reminder makes up for them all.
- An estate's reminders run in order of deadline, and each deadline's in the order that the handlers
  were registered.
- An attempt that midnight or a cancel cuts short is `:interrupted`, even if its handler then fails
  or panics. A handler that runs past its `max_wait` and then panics is reported as having panicked.
- A handler that succeeds with none of its waits cut short is `:sent`, even if it ran past a limit.

Printing and reading
- A log shows a standing in full, with no quotes, though Stet cuts a long record that holds one.
- A standing can be written in no format but JSON and bytes, since each needs a line in the package.
- A fraction that's read from JSON or bytes may have any number of digits, and is put in lowest
  terms. One whose denominator is 0 is refused.
