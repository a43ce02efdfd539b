# Reviews

## 2027-01-07, at commit 2d029b7
Two bugs, both where a correction makes late parts timely. In each case below, the estate is
README.md's "Okafor", with the death on 2026-05-31, unless it says otherwise.

### What was tried
All of it ran from a separate program that had added the package.
- 4,000 random estates, each with up to 25 entries and corrections, most of them within a week of a
  deadline at a month's end. All 256,568 answers matched an independent model. Those heirs' parts
  never shared a date or went above 1, so such parts were tried by hand, in different orders.
- Corrections there and back, to the years 0 and 9999, and followed by a rebuild from the entries.
  Periods of 2^63 − 1 days and months, and fractions with 20 digits.
- Size: 45,000 added heirs with a History of 90,002 entries saved and loaded, 300 gifts in cents
  with ten heirs partly disclaimed, and 270 parts for one heir. Each took under half a second.
- Reminders at midnight in zones that skip or repeat an hour or skip a day, on the calendar's last
  days, with no time limits, and from three tasks at once. Histories with empty, quoted, non-ASCII
  and very long names read back, and one that's cut short is refused.

### Bugs
**1. Whether a correction is accepted depends on the order of entry, and on earlier corrections.**
- Input: Ann disclaims 1/2 dated 2026-12-01, 1/2 dated 2027-03-03 and 1/4 dated 2027-03-01, entered
  in that order. The last two are late. Then `correct_death(2026-06-03)`.
- Right answer: a refusal. Ann could still take, and her timely parts would total 5/4, which
  README.md says is refused. If NOTES.md's exception for an heir who "has disclaimed everything in
  time without them" is meant to cover this, it should be accepted every time. Either way, the same
  papers and the same date should give one answer, since a disclaimer's "date alone decides, and not
  when it's entered".
- What it did: accepted it, and dropped the 1/4 without a word. The shares are Sam 1/3, Bo 1/3 and
  Cal 1/3. With the last two parts entered the other way around, it's refused, and Ann keeps 1/6.
- Also: after that accepted correction, correct to 2026-06-01, and then to 2026-06-03 again. The
  date that was just accepted is now refused, though nothing was entered in between. Going back to
  2026-05-31 first doesn't help, so the estate is left with a wrong date and deadline.

**2. A corrected estate can't always be built again in the way that README.md says.** The package
saves nothing, so README.md says to build the estate from your entries at each start, and after a
correction to "change the date in the entries that you keep".
- Input A: Ann's 1/4 dated 2027-03-01 is entered twice, and then her whole disclaimer dated
  2027-03-02. All are accepted as late, and `correct_death(2026-06-03)` is accepted. Then make the
  same entries in a new estate with the death on 2026-06-03.
- Input B, which has no mistaken entry: twelve heirs share one gift. Eleven each disclaim 1/2 dated
  2027-03-01, and then each 1/2 dated 2027-03-02. Correct and rebuild as in A.
- Right answer: the estate that the correction gave, since every entry was accepted. In B the
  twelfth heir takes everything.
- What it did: the rebuild is refused, in A with "this heir already has a part dated 2027-03-01",
  and in B with "no more than ten heirs can be partly disclaimed". So a program that worked until it
  was restarted can't load the estate. One that skips the refused entry gets other shares: in B, 1/4
  for the eleventh heir and 3/4 for the twelfth.

### For the owner to decide
These follow the ticket, README.md or NOTES.md, but could hurt a user. Each was seen.
1. **Should undoing a correction send a new reminder?** Sam is the only heir, the death is on
   2026-05-13, and a handler runs 30 days before. On 2027-02-01 he's told 2027-02-13. On 02-07 the
   death is wrongly corrected to 2026-05-31, and he's told 2027-02-28. It's put back on 02-08, and
   daily runs send nothing more. So the last date that he was given is 15 days too late. NOTES.md
   has this rule, though README.md said that reminders fall due afresh whenever the deadline moves.
2. **Should a correction say whose standing it changed?** Bo disclaims on 2027-02-20, and the death
   is corrected to 2026-05-13. His share goes from nothing to 1/3, and the call returns only the
   deadline. The ticket says that shares carry over. This is NOTES.md's first open question. If the
   new deadline has already passed, no reminder tells the heir either.
3. **Should "died first" be reversible?** It has no date, so it carries over any correction. If Ann
   died on 2026-05-20, and the death is corrected to 2026-05-13, she in fact survived. She still
   takes nothing, and the estate has to be entered again.
4. **Should a mistaken late part block the true date of death?** Ann's late 1/4, dated 2027-03-01,
   is accepted twice. The correction to 2026-06-03 is then refused, and no part can be withdrawn.
   This is NOTES.md's second open question.
5. **Should part of an estate be unclaimed while its heirs still take?** Two heirs share everything,
   and each disclaims 1/2. They take 3/8 each, and 1/4 is unclaimed.
6. **Reminders can be lost without warning** in three ways that README.md or NOTES.md names:
   - Two estates have the same name, heir's name and deadline. The second's reminder isn't sent.
   - A handler's only day is 1, and a run on a clock that's wrongly ahead sends it months early.
     Nothing is sent on the real day.
   - One handler is stuck on the deadline's day, with the default `max_wait`. In a run at 09:00 for
     200 heirs, a second handler that works reaches only 179 of them by midnight.

## 2027-01-07, a second review, at commit 72d06eb
Two more bugs. The first needs a handler that shields its waits, and the second changes a date but
no share. The code hasn't changed since the review above, so its bugs and questions still stand. The
estate is again README.md's "Okafor", with the death on 2026-05-31, unless it says otherwise.

### What was tried
All of it ran from a separate program that had added the package.
- Handlers in a built program on the real clock, with midnight or `max_wait` a second or two away.
  They used an SMTP relay that stalled at each step, a slow or silent HTTP server, a locked file and
  an empty pipe, or computed past midnight and then posted or saved. Only bug 1's sent late.
- A run that gets SIGTERM, and runs inside `tasks.uncanceled` and `as_cleanup`, which kept their
  limits. Memory stayed at 14 MB over 30,000 attempts, of which a third failed and a third panicked.
- 200,000 random sequences of entries and corrections, with parts that share dates or go above 1,
  which the first review only tried by hand. Each of their 666,257 corrections was compared with a
  rebuild, and undone if it was accepted. Whenever the rebuild was accepted, so was the correction,
  and the two agreed. No refusal changed anything. Undoing only went wrong after a correction whose
  rebuild was refused, as in the first review's bug 1 and in bug 2 here.
- Heirs, gifts and parts saved as JSON and entered again, 20 spellings of a fraction, and Histories
  that are doubled, empty, of the wrong shape or have a bad date. Each was read rightly or refused.
  README.md's first example passes `stet release` in a new program.
- Size: 45,000 gifts, 50,000 notices, 45,000 generations, and a child of 45,000 parents each took
  under a second. With ten heirs partly disclaimed, 1,000 gifts took 2 seconds, and 5,000 took 10.

### Bugs
**1. A handler that waits inside `tasks.uncanceled` or `as_cleanup` sends after the deadline, and
one inside `tasks.uncanceled` outlasts its `max_wait`.** Stet's manual recommends `uncanceled` for
work that should finish before a shutdown, so a firm could well put its sending there.
- Input A: Sam is the only heir, and a run starts 1.5 seconds before midnight on his deadline's day.
  The handler is `tasks.uncanceled(30s, () => { _ = tasks.sleep(20s); post(…) })`, where `post`
  makes an HTTP request. Also the same with `as_cleanup`, and a sleep of 4 seconds.
- Input B: the first of those handlers, long before midnight, with `max_wait: 1s`. A second handler
  is registered after it.
- Right answer: in A, nothing is posted, and the outcome is `:interrupted`. SPEC.md says "No
  reminder runs after its deadline has passed", and README.md that "a handler that's still waiting
  at that midnight is interrupted". In B, the attempt fails, and the second handler has its turn
  within 11 seconds, by NOTES.md's rule 10. Rules 6 and 10 list their limits, and this isn't one.
- What it did: in A, the server got the reminder 18 seconds after midnight, or 2.5 seconds after
  with `as_cleanup`. It said "0 days left", and the outcome was `:sent`. In B, the first handler
  held up the second for the whole 20 seconds, and both were `:sent`.

**2. After a correction, the date on which an heir disclaimed depends on the order of entry, and can
change with nothing entered.** This has the same kind of input as the first review's bug 1, but here
every correction is accepted.
- Input: Ann disclaims 1/2 dated 2027-03-03, 1/2 dated 2027-03-02 and 1/2 dated 2027-03-01, entered
  in that order. All are late. Then `correct_death(2026-06-03)`, and `standing("Ann")`.
- Right answer: `disclaimed(2027-03-02)`, when her parts reached 1, or else a refusal. Either way it
  should be the same in any order, since a disclaimer's "date alone decides, and not when it's
  entered".
- What it did: `disclaimed(2027-03-03)`. Entered in order of date, the same papers give
  `disclaimed(2027-03-02)`. So does the first order, after a further correction to 2026-06-02 and
  back to 2026-06-03.

### For the owner to decide
These follow README.md or NOTES.md, or neither speaks of them, but they could hurt a user. Each was
seen, and none is in the list above.
1. **Should a lapsed gift go to small legacies, in proportion?** A church and the pair Ann and Bo
   each have a gift of 1/100, and Ann's child Cal has 98/100. Cal disclaims. The church then takes
   half of the estate, and Cal's sister Dee takes nothing. No gift can be marked as the residue.
2. **Should a disclaimer that's dated in the future take effect at once?** On 2027-01-07, Ann's is
   entered with the date 2027-02-20. Her share goes to Cal and her deadline leaves the list that
   day, and if she then doesn't sign, it can't be withdrawn. A slip such as 2062-12-01 for
   2026-12-01 is accepted too, as late, so she keeps a share that she gave up.
3. **Should a valid disclaimer be refused for a limit?** Twelve heirs share one gift, and eleven
   each disclaim 1/2 in time. The eleventh is refused, so the estate can't be recorded, and
   `shares()` goes on giving that heir as much as the one who kept everything. An heir's second part
   of the same date is refused too.
4. **Should a deadline on a weekend be extended?** Okafor's, 2027-02-28, is a Sunday, so a
   disclaimer dated that Monday is late. Nor is there more time for an heir who is under 21.
5. **Should a machine's sleep let a reminder go out days late?** A handler begins a wait of half a
   second on 2027-02-26, and the machine sleeps for five days, on a simulated clock. On 03-03 it
   sends "Sam may disclaim until 2027-02-28 (2 days left)". This is the limit in NOTES.md's rule 6.
6. **Should one handler be able to end the program?** With the heirs Sam, Bo and Cal, a shared
   provider's `edit self` method panics on Bo's reminder. Sam's has gone out, but `run_due` never
   returns, so the History can't be saved, and Cal's isn't tried. README.md names this limit. It
   also says that running out of memory is contained, which held with `STET_MEMORY=256M`. But with
   no limit set, a handler took 2 GiB unhindered, and Stet's manual says that it could take all of
   the machine's memory. That wasn't tried.
7. **Should shares be writable as JSON?** An importer's `is Json` record may hold heirs, gifts,
   standings and deadlines, but one that holds a `Share` doesn't build.
8. **Should `max_wait: 0s` be a `Refusal`?** `register` panics on it, which README.md doesn't say.
