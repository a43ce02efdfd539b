# Notes

## Open questions
- **Is it enough to contain what Stet can?** A handler can still break rules 10 and 11 by a panic or
  an endless loop in a shared value's `edit self` method or an `atomic` block, or by a call that
  blocks the whole thread. Only running each handler as a separate program would contain those.

## What must always hold
1. An heir's deadline is the same day nine months after the death, or the last day of that month if
   it has no such day.
2. A disclaimer dated after its deadline never changes anyone's share.
3. A timely disclaimer gives exactly the shares that would follow if the heir had died first.
4. The shares are exact fractions, and always add up to the whole estate.
5. Nothing goes to someone who died first or disclaimed in time.
6. No reminder runs after its deadline has passed, not even as a retry. The limit is that a
   machine's sleep is only noticed at the next `check_every`, which is one second by default. A
   handler that wakes with less than that left to wait still sends, even days after its deadline.
7. A reminder that fails is tried again while there's time, and one that succeeded isn't repeated.
   The exception is that a success doesn't count while it's dated more than one day after today, in
   the scheduler's time zone, since a repeat costs less than a miss. The next success replaces it.
8. A share that's passed over goes to the heir's descendants, or else to the other takers.
9. A notice changes no share, and neither a notice nor a new heir changes anyone's standing.
10. A handler that never answers holds up the others for no more than its `max_wait` each time, and
    ten seconds more if it doesn't stop when it's told to.
11. However one handler ends, by failing, hanging or panicking, every other reminder that's due
    still has its turn while there's time.
12. Every heir in an estate is named in a gift, or descends from someone who is.

## Other rules
- Each notice gives its own period, in months or days. There's no default.
- No deadline is ever extended: not for a weekend, a holiday, or an heir who is under 21.
- A disclaimer on the day of the deadline is timely. Its date alone decides, and not when it's
  entered. One that's dated in the future takes effect at once, and if it's timely, ends that heir's
  reminders.
- Of an heir's disclaimers, the earliest counts. None can be withdrawn.
- A descendant may disclaim before any share has come to them. They get reminders too, since a
  parent could disclaim on the last day.
- An heir whose only disclaimers are late keeps their deadline and its reminders, since an earlier
  disclaimer may still be entered.
- Recording that an heir died first overrides any disclaimer of theirs. An heir who died after the
  decedent still takes.
- Names are compared exactly, so two heirs with the same name need something to tell them apart.
  Each notice of an estate, and each handler of a scheduler, needs its own name too.
- An heir who could never take is refused even if they're someone's parent. The refusal names the
  first such heir, and any other refusal of the same entry comes before it.
- Descendants take per stirpes, and a lapsed share goes to the nearest takers, in the order that
  README.md gives. With nobody left the estate is `:unclaimed`, and doesn't go to remoter kin.
- An heir may take under several gifts, and through each of their parents. The amounts add up.
- A notice can't be dated before the death, and the day of the notice isn't counted in its period.
- An estate's name is all that tells it apart in a History.
- `max_wait` is five minutes by default, and is for each attempt. So a server that's stuck costs an
  hour for every twelve reminders, and on a deadline's day that can use up the time that's left.
- If several of a handler's reminder days were missed, one reminder makes up for them all.
- An estate's reminders run in order of deadline, and each deadline's in the order that the handlers
  were registered.
- An attempt that midnight or a cancel cuts short is `:interrupted`, even if its handler then fails
  or panics. A handler that runs past its `max_wait` and then panics is reported as having panicked.
