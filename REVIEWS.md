# Reviews

## 2027-01-07, at commit 2d029b7
Two bugs, both where a correction makes late parts timely. In each case below, the estate is
README.md's "Okafor", with the death on 2026-05-31, unless it says otherwise.

### What was tried
All of it ran from a separate program that had added the package.
- 4,000 random estates, each with up to 25 entries and corrections, most of them within a week of a
  deadline at a month's end. All 256,568 answers matched an independent model. Those heirs' parts
  never shared a date or went above 1, so such parts were tried by hand, in different orders.
- Corrections there and back, to the years 0 and 9999, and followed by a rebuild from the entries.
  Periods of 2^63 − 1 days and months, and fractions with 20 digits.
- Size: 45,000 added heirs with a History of 90,002 entries saved and loaded, 300 gifts in cents
  with ten heirs partly disclaimed, and 270 parts for one heir. Each took under half a second.
- Reminders at midnight in zones that skip or repeat an hour or skip a day, on the calendar's last
  days, with no time limits, and from three tasks at once. Histories with empty, quoted, non-ASCII
  and very long names read back, and one that's cut short is refused.

### Bugs
**1. Whether a correction is accepted depends on the order of entry, and on earlier corrections.**
- Input: Ann disclaims 1/2 dated 2026-12-01, 1/2 dated 2027-03-03 and 1/4 dated 2027-03-01, entered
  in that order. The last two are late. Then `correct_death(2026-06-03)`.
- Right answer: a refusal. Ann could still take, and her timely parts would total 5/4, which
  README.md says is refused. If NOTES.md's exception for an heir who "has disclaimed everything in
  time without them" is meant to cover this, it should be accepted every time. Either way, the same
  papers and the same date should give one answer, since a disclaimer's "date alone decides, and not
  when it's entered".
- What it did: accepted it, and dropped the 1/4 without a word. The shares are Sam 1/3, Bo 1/3 and
  Cal 1/3. With the last two parts entered the other way around, it's refused, and Ann keeps 1/6.
- Also: after that accepted correction, correct to 2026-06-01, and then to 2026-06-03 again. The
  date that was just accepted is now refused, though nothing was entered in between. Going back to
  2026-05-31 first doesn't help, so the estate is left with a wrong date and deadline.

**2. A corrected estate can't always be built again in the way that README.md says.** The package
saves nothing, so README.md says to build the estate from your entries at each start, and after a
correction to "change the date in the entries that you keep".
- Input A: Ann's 1/4 dated 2027-03-01 is entered twice, and then her whole disclaimer dated
  2027-03-02. All are accepted as late, and `correct_death(2026-06-03)` is accepted. Then make the
  same entries in a new estate with the death on 2026-06-03.
- Input B, which has no mistaken entry: twelve heirs share one gift. Eleven each disclaim 1/2 dated
  2027-03-01, and then each 1/2 dated 2027-03-02. Correct and rebuild as in A.
- Right answer: the estate that the correction gave, since every entry was accepted. In B the
  twelfth heir takes everything.
- What it did: the rebuild is refused, in A with "this heir already has a part dated 2027-03-01",
  and in B with "no more than ten heirs can be partly disclaimed". So a program that worked until it
  was restarted can't load the estate. One that skips the refused entry gets other shares: in B, 1/4
  for the eleventh heir and 3/4 for the twelfth.

### For the owner to decide
These follow the ticket, README.md or NOTES.md, but could hurt a user. Each was seen.
1. **Should undoing a correction send a new reminder?** Sam is the only heir, the death is on
   2026-05-13, and a handler runs 30 days before. On 2027-02-01 he's told 2027-02-13. On 02-07 the
   death is wrongly corrected to 2026-05-31, and he's told 2027-02-28. It's put back on 02-08, and
   daily runs send nothing more. So the last date that he was given is 15 days too late. NOTES.md
   has this rule, though README.md said that reminders fall due afresh whenever the deadline moves.
2. **Should a correction say whose standing it changed?** Bo disclaims on 2027-02-20, and the death
   is corrected to 2026-05-13. His share goes from nothing to 1/3, and the call returns only the
   deadline. The ticket says that shares carry over. This is NOTES.md's first open question. If the
   new deadline has already passed, no reminder tells the heir either.
3. **Should "died first" be reversible?** It has no date, so it carries over any correction. If Ann
   died on 2026-05-20, and the death is corrected to 2026-05-13, she in fact survived. She still
   takes nothing, and the estate has to be entered again.
4. **Should a mistaken late part block the true date of death?** Ann's late 1/4, dated 2027-03-01,
   is accepted twice. The correction to 2026-06-03 is then refused, and no part can be withdrawn.
   This is NOTES.md's second open question.
5. **Should part of an estate be unclaimed while its heirs still take?** Two heirs share everything,
   and each disclaims 1/2. They take 3/8 each, and 1/4 is unclaimed.
6. **Reminders can be lost without warning** in three ways that README.md or NOTES.md names:
   - Two estates have the same name, heir's name and deadline. The second's reminder isn't sent.
   - A handler's only day is 1, and a run on a clock that's wrongly ahead sends it months early.
     Nothing is sent on the real day.
   - One handler is stuck on the deadline's day, with the default `max_wait`. In a run at 09:00 for
     200 heirs, a second handler that works reaches only 179 of them by midnight.
