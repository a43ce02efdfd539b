# Notes

## Open questions
None.

## What must always hold
1. An heir's deadline is the same day nine months after the death, or the last day of that month if
   it has no such day.
2. A disclaimer dated after its deadline, whole or part, never changes anyone's share.
3. Once an heir has disclaimed everything in time, the shares are exactly those that would follow if
   they had died first.
4. The shares, with anything unclaimed, are exact fractions, and always add up to the whole estate.
5. Nothing goes to someone who died first or disclaimed everything in time.
6. No reminder runs after its deadline has passed, not even as a retry, or from a wait that's
   shielded from a cancel. There are three limits:
   - A machine's sleep is only noticed at the next `check_every`, which is one second by default. A
     handler that wakes with less than that left to wait still sends, even days after its deadline.
   - A handler is stopped where it waits, within a millisecond or two on a machine that isn't busy.
     One that's computing can go on for ten seconds more, or in a shield for its `max_wait` and ten
     seconds. To avoid that, do long work before the run.
   - The `cleanup` clause of a value that a handler holds runs even after a stop. It can wait for
     five seconds, or for as long as it asks of `tasks.uncanceled`. So never send from one.
7. A reminder that fails is tried again while there's time, and one that succeeded isn't repeated.
   The exceptions are rule 19, and that a success doesn't count while it's dated more than one day
   after today, in the scheduler's time zone, since a repeat costs less than a miss. The next
   success replaces it.
8. A share that's passed over goes to the heir's descendants, or else to the other takers.
9. A notice changes no share, and neither a notice nor a new heir changes anyone's standing.
10. A handler that never answers holds up the others for no more than its `max_wait` each time, and
    ten seconds more if it doesn't stop when it's told to, even if it shields its waits. Rule 6's
    last two limits can add to that. An endless loop in a shared value's `edit self` method or an
    `atomic` block can't be stopped at all, and nor can a call that blocks the whole thread.
11. However one handler ends, by failing, hanging or panicking, every other reminder that's due
    still has its turn while there's time. Rule 10's limit applies here too, and a panic in such a
    method or block ends the program.
12. Every heir in an estate is named in a gift, or descends from someone who is.
13. An heir who disclaims a fraction in time gives up exactly that fraction of what they'd otherwise
    take, and it goes just where it would had they died first.
14. Whatever an importing program could print before partial disclaimers came, it can still print,
    in the same words. The limit is that the only formats that can write a standing are JSON and
    bytes, since each needs a line in the package.
15. Each example in README.md builds in a program that imports the package, and prints what it
    shows.
16. After a correction, the disclaimer deadline is that of a new estate with the corrected date of
    death. Rules 2, 3 and 13 go by that deadline, whenever the disclaimer was entered.
17. A correction never moves a creditor window.
18. A refused correction changes nothing.
19. A reminder that's due is only held back as already sent if that handler's latest success for
    that heir or window gave the deadline as it now stands.
20. Whether a correction is accepted, and the standings and shares after it, depend only on the
    entries on record and the corrected date, never on their order or on earlier corrections.
21. Building an estate again in the way that README.md gives refuses no entry, and restores the same
    estate.

## Other rules
- Each notice gives its own period, in months or days. There's no default.
- No deadline is ever extended: not for a weekend, a holiday, or an heir who is under 21.
- A disclaimer on the day of the deadline is timely. Its date alone decides, and not when it's
  entered. One that's dated in the future takes effect at once, and if it's timely and leaves the
  heir nothing, ends their reminders.
- Of an heir's whole disclaimers, the earliest counts. No disclaimer or part can be withdrawn.
- A part is a fraction of the heir's entire interest, and not of what's left, so their timely parts
  add up. Late parts count toward nothing, unless a correction makes them timely. A fraction of 1 is
  a whole disclaimer, and not a part.
- A part is first refused for whatever a whole disclaimer would be. Then come, in this order: a
  fraction of 0 or above 1, even if it's late; a timely part with the date of another of that
  heir's parts; one that takes their parts above 1; and one that would leave more than ten heirs
  partly disclaimed. Parts never cause a whole disclaimer to be refused.
- An heir whose timely parts total less than 1 is partly disclaimed, and keeps their deadline and
  its reminders. Recording a part repeats no reminder. Once the parts total 1, the heir has
  disclaimed, as of the latest one's date.
- A timely whole disclaimer overrides any parts. They're still recorded and checked, and if they
  total 1, the earlier of the two dates counts. An heir who has disclaimed everything, or died
  first, isn't one of the ten.
- When an heir is partly disclaimed by f, everyone takes (1 − f) of what they'd take without that
  heir's parts, plus f of what they'd take had the heir died first. That holds for each such heir,
  with everyone else's disclaimers in force, so the order of entry changes no share.
- A descendant may disclaim before any share has come to them. They get reminders too, since a
  parent could disclaim on the last day.
- An heir whose only disclaimers are late, whole or part, has disclaimed late as of the earliest.
  They keep their deadline and its reminders, since an earlier disclaimer may still be entered.
- Recording that an heir died first overrides any disclaimer of theirs. An heir who died after the
  decedent still takes.
- Names are compared exactly, so two heirs with the same name need something to tell them apart.
  Each notice of an estate, and each handler of a scheduler, needs its own name too.
- An heir who could never take is refused even if they're someone's parent. The refusal names the
  first such heir, and any other refusal of the same entry comes before it.
- Descendants take per stirpes, and a lapsed share goes to the nearest takers, in the order that
  README.md gives. What nobody is left to take is `:unclaimed`, and doesn't go to remoter kin. It
  may be only part of the estate, and is listed last.
- An heir may take under several gifts, and through each of their parents. The amounts add up.
- A notice can't be dated before the death, and the day of the notice isn't counted in its period.
- A correction is refused for the first of these: a deadline after 9999; a notice or a disclaimer
  that's dated before the corrected death; an heir's timely parts that share a date or go above 1;
  and more than ten heirs partly disclaimed. Every disclaimer that was accepted is on record for
  this, even one that's late or overridden.
- An estate's name is all that tells it apart in a History.
- `max_wait` is five minutes by default, and is for each attempt. So a server that's stuck costs an
  hour for every twelve reminders, and on a deadline's day that can use up the time that's left.
- If several of a handler's reminder days were missed, one reminder makes up for them all.
- An estate's reminders run in order of deadline, and each deadline's in the order that the handlers
  were registered.
- An attempt that midnight or a cancel cuts short is `:interrupted`, even if its handler then fails
  or panics. A handler that runs past its `max_wait` and then panics is reported as having panicked.
- A handler that succeeds with none of its waits cut short is `:sent`, even if it ran past a limit.
- A log shows a standing in full, with no quotes, though Stet cuts a long record that holds one.
- A fraction that's read from JSON or bytes may have any number of digits, and is put in lowest
  terms. One whose denominator is 0 is refused.
