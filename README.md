# disclaimers

This Stet package is for programs that help probate paralegals. It tracks an estate's creditor
windows and nine-month disclaimer deadlines, works out who takes what in exact fractions, and runs
the firm's reminders ahead of each deadline.

Add it to your program with `stet add PATH_TO_THIS_FOLDER firm/disclaimers`. To run reminders, also
write `may use Clock, tasks`, indented, below its entry in your package.stet. This program enters an
estate, records a notice and a disclaimer, and runs the reminders that are due:

```stet
import firm/disclaimers { Estate, Fraction, Gift, Heir, History }
import time { Date }
import tzdata

fn main() {
  heirs = [
    Heir { name: "Sam" },
    Heir { name: "Ann" },
    Heir { name: "Bo" },
    Heir { name: "Cal", parents: ["Ann"] },
  ]

  will = [
    Gift { share: Fraction(1, 3), takers: ["Sam"] },
    Gift { share: Fraction(2, 3), takers: ["Ann", "Bo"] },
  ]

  var estate = Estate("Okafor", Date { year: 2026, month: 5, day: 31 }, heirs, will)
  Console.print("{estate.disclaimer_deadline}")  // 2027-02-28

  window = estate.add_notice("published", Date { year: 2026, month: 7, day: 1 }, :months(4))
  Console.print("{window.closes}")  // 2026-11-01

  timing = estate.disclaim("Ann", Date { year: 2026, month: 12, day: 1 })
  Console.print("{timing}")  // timely
  for share in estate.shares() {
    Console.print("{share.taker} {share.fraction}")  // Sam 1/3, Bo 1/3, Cal 1/3
  }

  office = tzdata.load("America/Chicago") else panic("tzdata has Chicago")
  var sent = History()  // Load this with json.decode, and save it afterward with json.encode.
  disclaimers.with_scheduler(office, (edit scheduler) => {
    scheduler.register("console", [60, 7, 1], reminder => Console.print("{reminder}"))
    for attempt in scheduler.run_due(estate, edit sent) {
      if attempt.outcome is not :sent { Log.line("not sent yet: {attempt.reminder}") }
    }
  })
}
```

Save it as src/main.stet, and run it with `stet run src/main.stet`. In the 60 days up to a deadline
it prints reminders too, such as "Okafor: Sam may disclaim until 2027-02-28 (7 days left)".
demo/main.stet is a longer example, which `stet build demo/main.stet -o tmp/demo` builds.

## An estate
| Call | What it does |
|-|-|
| `Estate(name, died, heirs, will)` | Enters an estate. List parents before their children, and name in a gift each heir who has no parents. The gifts, from the will or the intestacy rules, have to add up to 1. |
| `add_heir(heir)` | Adds a descendant who was found later. |
| `record_predeceased(heir)` | Records that an heir died before the decedent. |
| `disclaim(heir, dated)` | Records a whole disclaimer, and returns `:timely` or `:late`. |
| `disclaim_part(heir, fraction, dated)` | Records a disclaimer of a fraction, and returns the same. |
| `add_notice(notice, dated, period)` | Opens a creditor window of `:months(n)` or `:days(n)`. |
| `correct_death(died)` | Corrects the date of death, and returns the new disclaimer deadline. |
| `shares()` | Returns who takes what now. |
| `deadlines()` | Lists, by date, each window's close and the deadline of each heir who isn't passed over. |
| `standing(heir)` | Returns `eligible`, `predeceased`, `disclaimed(2026-12-01)`, `disclaimed_late(2027-03-01)` or `partly_disclaimed(1/4)`, which is also how it prints. |

Your own records can hold a standing in JSON or bytes, where a fraction is text, such as "1/4".

A disclaimer is timely if it's dated on or before the deadline, and of an heir's whole disclaimers
the earliest counts. An heir who died first or disclaimed everything in time is *passed over*, and
their share goes to their descendants, per stirpes. If none is left, it goes to the nearest other
takers: brothers and sisters if it came through a parent, then the rest of the same gift, and then
the other gifts in proportion. So to keep a share among brothers and sisters, name them in one gift,
or name their parent. What nobody is left to take is `:unclaimed`, and is listed last. NOTES.md has
the finer rules.

### Disclaiming a part
Suppose that once the estate above has been entered, Ann disclaims only a quarter:

```stet
timing = estate.disclaim_part("Ann", Fraction(1, 4), Date { year: 2026, month: 12, day: 1 })
Console.print("{timing}")  // timely
Console.print("{estate.standing("Ann")}")  // partly_disclaimed(1/4)
for share in estate.shares() {
  Console.print("{share.taker} {share.fraction}")  // Sam 1/3, Ann 1/4, Bo 1/3, Cal 1/12
}
```

Each fraction is of the heir's entire interest, so a further 1/2 would make 3/4. Ann keeps her
deadline and its reminders until her timely parts total 1, when they count as a whole disclaimer on
the latest one's date. Late parts count toward nothing. A fraction of 1 is a whole disclaimer, and a
timely whole disclaimer overrides any parts.

When an heir is partly disclaimed by f, everyone takes (1 − f) of what they'd take without that
heir's parts, plus f of what they'd take had the heir died first. So the fraction also covers what
comes to the heir through another's disclaimer, and nothing that they disclaim comes back to them.
Part of an estate can then be `:unclaimed`. There are two limits:
- **No more than ten heirs can be partly disclaimed at once,** since each doubles the time that
  `shares()` takes. Those who are passed over don't count.
- **An heir can't disclaim a sum of money, or one gift alone.**

### Correcting the date of death
Suppose instead that two heirs disclaim, and the certificate then gives another date:

```stet
_ = estate.disclaim("Ann", Date { year: 2026, month: 12, day: 1 })
_ = estate.disclaim("Bo", Date { year: 2027, month: 2, day: 20 })

deadline = estate.correct_death(Date { year: 2026, month: 5, day: 13 })
Console.print("{deadline}")  // 2027-02-13
Console.print("{estate.standing("Ann")}")  // disclaimed(2026-12-01)
Console.print("{estate.standing("Bo")}")  // disclaimed_late(2027-02-20)
```

You can move the date either way, as often as you need. Later entries go by the corrected date, and
creditor windows don't move. **A disclaimer that's dated between the old deadline and the new one
becomes late or timely,** as Bo's does here, so look at `shares()` again afterward.

### What's refused
A bad entry fails with a `Refusal`, which prints the reason, and changes nothing. An estate may be
of any size. These are refused:
- An estate, unless each heir is listed once, after their parents, and has a parent or a gift; each
  gift is above zero and names one or more heirs, each once; the gifts add up to 1; and the deadline
  falls by the end of 9999.
- A new heir whose name is taken, or who has an unknown parent or none.
- The death of an unknown heir.
- A notice whose name is taken, that's dated before the death, or whose window outlasts 9999.
- A disclaimer, whole or part, by an unknown heir or one who died first, or dated before the death.
- A fraction of 0 or above 1.
- A timely part below 1 that has the date of another of that heir's parts, takes them above 1, or
  would make an eleventh heir partly disclaimed.

A correction is refused for the first of these that applies:
- The new deadline would fall after 9999.
- A notice or a disclaimer is dated before the corrected date. The reason gives the earliest.
- An heir's timely parts would share a date or total more than 1, even if that heir is passed over.
  The reason names the first such heir as listed and, by date, their first part that doesn't fit.
  Enter the estate again without the mistaken part.
- More than ten heirs would be partly disclaimed.

## Building an estate again
The package saves nothing. Keep what you first gave `Estate(…)`, and each later entry that was
accepted, in order. When your program starts, make them all again in that order, which always
restores the same estate.

**Keep a correction of the death as one more entry, made in its turn, and leave the first date as it
was.** Each entry is checked against the deadline of its time, so one that was accepted as late may
be refused in an estate that starts with the corrected date.

```stet
import firm/disclaimers { Estate, Fraction, Gift, Heir }
import time { Date }

// Add a case for each other kind of entry that you make.
type Entry = part(Text, Fraction, Date) | correction(Date)

fn main() {
  first_date = Date { year: 2026, month: 5, day: 31 }
  kept: List<Entry> = [
    :part("Sam", Fraction(1, 2), Date { year: 2027, month: 3, day: 1 }),
    :correction(Date { year: 2026, month: 6, day: 3 }),
  ]

  will = [Gift { share: Fraction(1, 1), takers: ["Sam"] }]
  var estate = Estate("Lind", first_date, [Heir { name: "Sam" }], will)
  for entry in kept {
    match entry {
      :part(heir, fraction, dated) => _ = estate.disclaim_part(heir, fraction, dated)
      :correction(died) => _ = estate.correct_death(died)
    }
  }

  Console.print("{estate.disclaimer_deadline}")  // 2027-03-03
  Console.print("{estate.standing("Sam")}")  // partly_disclaimed(1/2)
}
```

To mend a mistake in anything but the date of death, change or drop that entry, and build the estate
again. The entries after it are checked afresh, so one may then be refused.

## Reminders
`register(name, days_before, handler)` stores a handler, which may use your ports to send mail or
add a calendar entry. It needs a name of its own and at least one day.
`run_due(estate, edit history)` runs what's due now, so call it at least once a day for each estate.
A reminder is due from each of the handler's days until it's sent. If the handler fails with an
`error.Error`, each later call tries again, until the deadline passes at midnight in the scheduler's
time zone.

A History records what was sent, so **save it after each call.** If the program stops before that,
or a handler fails after it has sent something, the reminder goes out again. **Give each estate a
name of its own,** such as "Okafor 2026-P-0417". If two share one, a History can take one's reminder
for the other's, which is then never sent.

Only a handler's latest success for an heir or a window counts, and only for the date that it gave.
So if a deadline moves, by a correction or because the estate is entered again, its reminders fall
due afresh. If it moves back, they go again only to those who have been given another date since. A
History that an earlier version saved may hold several such dates. The one that was sent on the
latest day counts, and on a tie none does.

A clock that's wrongly ahead dates its successes in the future. One doesn't count while it's dated
after tomorrow, and the next success replaces it, so reminders resume once the clock is put right,
perhaps with a repeat. **But a success that's dated tomorrow still counts.** So if a handler's only
day is 1, and a wrong clock has it send months early, it won't send again on the real day.

## Limits on handlers
Handlers run one at a time, and `register` takes two more settings for one that's slow. **Both must
be above zero, or `register` panics.**
- `max_wait` is five minutes by default. An attempt that's still waiting then fails, and is tried
  again like any other. So by default a stuck server costs an hour for every twelve reminders, and
  on a deadline's day that can use up the time that's left.
- `check_every` is one second by default. It's how soon the scheduler notices that the machine has
  slept past midnight, or that its clock was set forward.

A handler that's still waiting at its deadline's midnight, or when the run is canceled, is
interrupted. To let handlers finish before a shutdown, put `tasks.uncanceled` around `run_due`.

A handler that shields its waits, with `tasks.uncanceled` or `as_cleanup`, is stopped by force at
midnight, within a millisecond or two unless the machine is busy. After its `max_wait` or a cancel
it has 4.5 more seconds, but never past midnight, and is reported as sent if it succeeds with no
wait cut short. Stopping one takes a panic, so "a handler didn't stop when it was told to" goes to
standard error, and a test of such a handler needs `sim.allow_panics`.

A handler that panics or runs out of stack fails with "the handler panicked", and the run carries
on. The panic's own message and line go to standard error. **Running out of memory is contained in
the same way only if the process has a memory limit,** from `STET_MEMORY` or a cgroup. Without one,
a handler can take all of the machine's memory.

**These can still outlast midnight or `max_wait`, or end the program:**
- A handler that wakes from the machine's sleep, and carries on before the next `check_every`, can
  still send, however late it is.
- Computing without a wait is only stopped ten seconds past the limit, and inside a shield it can go
  on for its `max_wait` and ten seconds. If the handler succeeds first, it's reported as sent. So do
  long work before the run.
- A value's `cleanup` clause runs from its start after the handler is stopped. It may wait for five
  seconds, or for as long as it asks of `tasks.uncanceled`. So never send from one.
- A call that blocks the whole thread, such as a read from a stuck disk, can't be stopped. What
  another server has received can't be called back.
- In an `atomic` block, or an `edit self` method of a shared value such as a provider, a loop can't
  be stopped, and a panic ends the program.

## What's proved
These hold for every call that returns, and take the claims of Stet's own libraries as given.

**Dates and entries**
- The disclaimer deadline is the same day nine months after the death, or that month's last day. A
  window closes its period after its notice. `deadlines()` lists just what the table says, each
  once.
- An estate or an entry, other than a correction, is refused exactly as "What's refused" says. A
  refused entry or correction changes nothing.
- An estate holds just the heirs, parents and gifts that were entered. Every heir starts out
  eligible, and is named in a gift or descends from someone who is.
- A disclaimer, whole or part, gives the timing and the standing that this page says, and no more
  than ten heirs are ever partly disclaimed. A disclaimer or a death changes nobody else's standing,
  a new heir changes none, and a notice changes no standing, share or other window.

**Shares**
- Each share, and anything unclaimed, is exactly what the rules under "An estate" give, and they add
  up to 1. src/succession.stet is those rules as the proof reads them.
- An heir takes something exactly when they're next in line and aren't passed over. They're next in
  line if a gift names them, or a parent who is next in line is passed over or partly disclaimed.
- A late disclaimer, whole or part, changes no share. Disclaiming everything in time gives the same
  shares as dying first. An heir who is partly disclaimed gives up exactly that fraction, and it
  goes just where it would had they died first.

**Corrections**
- A correction gives the deadline that a new estate would have, and keeps the rest of what's on
  record. After it, each timely disclaimer counts, and no late one does. An heir's standing carries
  over unless one of their disclaimers becomes timely or late, and the shares do if nobody's does.
- It's refused if either of the first two reasons for that applies. Otherwise it's accepted, as long
  as no disclaimer would become timely or late. If one would, whether it's accepted isn't proved,
  but an heir's timely parts never share a date or total more than 1.

**Reminders**
- `register` is refused exactly when the name is taken or there are no days, and otherwise keeps all
  that it's given.
- Unless it's canceled, a run has a turn for each handler's name at each of the estate's deadlines,
  and it attempts no other deadline. A handler is called only if the latest reading of the clock is
  before the very moment that the deadline's day ends.
- One turn makes one attempt if the reminder is due, and otherwise none. The reminder has the right
  estate, deadline and `days_left`. A success replaces that handler's earlier ones for the same heir
  or window, and touches no other. Any other outcome leaves the History as it was.

**It isn't proved that a whole run sends every reminder that's due, or repeats none.** That it gives
each turn the right handler and your History, and doesn't otherwise change the History, is only
tested.

One rule is checked on every call, since the big-number library doesn't prove its `gcd`: dividing by
it leaves no remainder. A wrong one would panic, and not give a wrong share.

## What's only tested
- A separate slow model checks that the proved rules are the ones that were meant. Shares, standings
  and deadlines are compared with it after each of 40 random entries, in families of up to ten. That
  also checks that nobody loses by another's death or disclaimer, and that the order of parts
  changes no share.
- Other tests check that a correction doesn't depend on the order of entry or on earlier
  corrections, and that building an estate again restores it.
- Whole runs are compared with a checklist over random days, failures and wrong clocks, and are
  simulated with lost mail. That checks that an attempt calls its handler and is reported truly,
  which reminders a correction repeats, and which successes count once a History is loaded. Other
  tests check that a part repeats no reminder, and load Histories that earlier versions saved.
- Nothing under "Limits on handlers" is proved. Tests cover handlers that panic, hang, loop or
  shield their waits, and that a handler starts straight after the clock is read and is stopped at
  midnight or by a cancel.
- Tests check what a refusal says, that fractions are in lowest terms, how each type prints, and
  that a standing reads back. test/installed.sh also runs this page's examples in a new program, on
  a day when no reminder is due.
- A family of 45,000 people in three generations, or of 2,000 in 1,000 generations, takes under a
  second if nobody is partly disclaimed, and so does a correction that makes 90,000 parts timely.
  With ten heirs partly disclaimed, the shares of 45,000 people take 10 seconds or more, and those
  of 100 people with 100 gifts take under a second. That becomes two seconds if the gifts have
  dozens of unrelated denominators of 11 digits, and six seconds at 19 digits.
