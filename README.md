# disclaimers

A Stet package for probate paralegals. It tracks an estate's creditor windows and nine-month
disclaimer deadlines, works out who takes what in exact fractions, and runs the firm's reminders.

Add it to your program with `stet add PATH_TO_THIS_FOLDER firm/disclaimers`. To run reminders,
also write `may use Clock, tasks`, indented, below its entry in your package.stet.

```stet
import firm/disclaimers { Estate, Fraction, Gift, Heir, History }
import time { Date }
import tzdata

fn main() {
  heirs = [
    Heir { name: "Sam" },
    Heir { name: "Ann" },
    Heir { name: "Bo" },
    Heir { name: "Cal", parents: ["Ann"] },
  ]

  will = [
    Gift { share: Fraction(1, 3), takers: ["Sam"] },
    Gift { share: Fraction(2, 3), takers: ["Ann", "Bo"] },
  ]

  var estate = Estate("Okafor", Date { year: 2026, month: 5, day: 31 }, heirs, will)
  Console.print("{estate.disclaimer_deadline}")  // 2027-02-28

  window = estate.add_notice("published", Date { year: 2026, month: 7, day: 1 }, :months(4))
  Console.print("{window.closes}")  // 2026-11-01

  timing = estate.disclaim("Ann", Date { year: 2026, month: 12, day: 1 })
  Console.print("{timing}")  // timely
  for share in estate.shares() {
    Console.print("{share.taker} {share.fraction}")  // Sam 1/3, Bo 1/3, Cal 1/3
  }

  office = tzdata.load("America/Chicago") else panic("tzdata has Chicago")
  var sent = History()  // Load this with json.decode, and save it afterward with json.encode.
  disclaimers.with_scheduler(office, (edit scheduler) => {
    scheduler.register("console", [60, 7, 1], reminder => Console.print("{reminder}"))
    for attempt in scheduler.run_due(estate, edit sent) {
      if attempt.outcome is not :sent { Log.line("not sent yet: {attempt.reminder}") }
    }
  })
}
```

demo/main.stet is a longer example, which `stet build demo/main.stet -o tmp/demo` builds.

## An estate
| Call | What it does |
|-|-|
| `Estate(name, died, heirs, will)` | Enters an estate. List parents before their children. The gifts, from the will or the intestacy rules, have to add up to 1. An heir who has no parents and is named in no gift could never take, and is refused. |
| `add_heir(heir)` | Adds a descendant who was found later. They need at least one parent. |
| `record_predeceased(heir)` | Records that an heir died before the decedent. |
| `disclaim(heir, dated)` | Records a whole disclaimer, and returns `:timely` or `:late`. |
| `disclaim_part(heir, fraction, dated)` | Records a disclaimer of a fraction of all that would come to the heir, and returns the same. |
| `add_notice(notice, dated, period)` | Opens a creditor window of `:months(n)` or `:days(n)`. |
| `correct_death(died)` | Corrects the date of death, and returns the new disclaimer deadline. |
| `shares()` | Returns who takes what now. |
| `deadlines()` | Lists, by date, each window's close and each undecided heir's deadline. |
| `standing(heir)` | Says whether an heir is eligible, died first, disclaimed and when, or is partly disclaimed and by how much. |

A standing prints as `eligible`, `predeceased`, `disclaimed(2026-12-01)`,
`disclaimed_late(2027-03-01)` or `partly_disclaimed(1/4)`, with the total in lowest terms. Your own
records can also hold one in JSON or bytes, where a fraction is written as its text, such as "1/4".

A bad entry fails with a `Refusal`, which prints the reason, and changes nothing.

The share of an heir who died first or disclaimed in time goes to their descendants, per stirpes.
If none is left, it goes to the nearest other takers: brothers and sisters if it came through a
parent, then the rest of the same gift, and then the other gifts in proportion. So to keep a share
among brothers and sisters, name them in one gift, or name their parent. What nobody at all is left
to take is `:unclaimed`, and is listed last. NOTES.md has the finer rules.

## Building an estate again
The package saves nothing. Keep what you first gave `Estate(…)`, and each later entry that was
accepted, in order. When your program starts, make them all again in that order, which always
restores the same estate.

**Keep a correction of the death as one more entry, made in its turn, and leave the first date as it
was.** Each entry is checked against the deadline of its time, so one that was accepted as late may
be refused in an estate that starts with the corrected date.

```stet
import firm/disclaimers { Estate, Fraction, Gift, Heir }
import time { Date }

// Add a case for each other kind of entry that you make.
type Entry = part(Text, Fraction, Date) | correction(Date)

fn main() {
  first_date = Date { year: 2026, month: 5, day: 31 }
  kept: List<Entry> = [
    :part("Sam", Fraction(1, 2), Date { year: 2027, month: 3, day: 1 }),
    :correction(Date { year: 2026, month: 6, day: 3 }),
  ]

  will = [Gift { share: Fraction(1, 1), takers: ["Sam"] }]
  var estate = Estate("Lind", first_date, [Heir { name: "Sam" }], will)
  for entry in kept {
    match entry {
      :part(heir, fraction, dated) => _ = estate.disclaim_part(heir, fraction, dated)
      :correction(died) => _ = estate.correct_death(died)
    }
  }

  Console.print("{estate.disclaimer_deadline}")  // 2027-03-03
  Console.print("{estate.standing("Sam")}")  // partly_disclaimed(1/2)
}
```

To mend a mistake in anything but the date of death, change or drop that entry, and build the estate
again. The entries after it are checked afresh, so one may then be refused.

## Disclaiming a part
Suppose that once the first example's estate has been entered, Ann disclaims only a quarter:

```stet
timing = estate.disclaim_part("Ann", Fraction(1, 4), Date { year: 2026, month: 12, day: 1 })
Console.print("{timing}")  // timely
Console.print("{estate.standing("Ann")}")  // partly_disclaimed(1/4)
for share in estate.shares() {
  Console.print("{share.taker} {share.fraction}")  // Sam 1/3, Ann 1/4, Bo 1/3, Cal 1/12
}
```

Each fraction is of the heir's entire interest, and not of what's left, so a further 1/2 would make
3/4. Late parts count toward nothing. Until her timely parts total 1, Ann keeps her deadline and its
reminders. A fraction of 1 is a whole disclaimer.

When an heir is partly disclaimed by f, everyone takes (1 − f) of what they'd take without that
heir's parts, plus f of what they'd take had the heir died first. So the fraction also covers what
comes to the heir through another's disclaimer, and nothing that they disclaim comes back to them.
Part of an estate can then be `:unclaimed`.

A part is refused if its fraction is 0 or above 1. A timely one is also refused if it has the date
of another of that heir's parts, or takes them above 1. There are two limits:
- **No more than ten heirs can be partly disclaimed at once,** since each doubles the time that
  `shares()` takes. Those who have disclaimed everything or died first don't count.
- **An heir can't disclaim a sum of money, or one gift alone.** A part is always a fraction of
  everything that would come to them.

## Correcting the date of death
Suppose that the first example's estate has been entered, and the certificate gives another date:

```stet
_ = estate.disclaim("Ann", Date { year: 2026, month: 12, day: 1 })
_ = estate.disclaim("Bo", Date { year: 2027, month: 2, day: 20 })

deadline = estate.correct_death(Date { year: 2026, month: 5, day: 13 })
Console.print("{deadline}")  // 2027-02-13
Console.print("{estate.standing("Ann")}")  // disclaimed(2026-12-01)
Console.print("{estate.standing("Bo")}")  // disclaimed_late(2027-02-20)
```

You can move the date either way, as often as you need, and there's nothing to enter again. Later
entries go by the corrected date, and creditor windows don't move. Add the correction to the end
of the entries that you keep, as "Building an estate again" says.

Standings and shares carry over, with one exception. **A disclaimer that's dated between the old
deadline and the new one becomes late or timely,** as Bo's does here, and the shares follow. So look
at `shares()` again afterward.

A reminder only counts for the deadline that it gave. If the deadline moves, the heirs' reminders
fall due afresh for the new one. If it comes out the same, none is repeated, and a creditor window's
never are. If you go back to an earlier deadline, a handler sends it again only to those whom it has
given another date since.

A correction is refused, and changes nothing, for the first of these that applies:
- The new deadline would fall after the year 9999.
- A notice or a disclaimer, whole or part, is dated before the corrected date. The reason gives the
  earliest such date.
- An heir would have timely parts that share a date, or total more than 1, even if that heir died
  first or disclaimed everything. The reason names the first such heir as listed and, taking their
  parts by date, the first that doesn't fit. Enter the estate again, without the mistaken part.
- More than ten heirs would be partly disclaimed.

## Reminders
`register(name, days_before, handler)` stores a handler, which may use your ports to send mail or
add a calendar entry. `run_due(estate, edit history)` runs what's due now, so call it at least once
a day for each estate. A handler that fails with an `error.Error` is tried again on each later call,
until its deadline passes at midnight in the scheduler's time zone.

A handler that's still waiting at that midnight is interrupted. If the machine sleeps past midnight,
or its clock is set forward, the scheduler notices within a second. A handler that carries on inside
that second can still send, however late it is. To change that interval, pass `check_every` to
`register`.

Handlers run one at a time. So that a stuck one can't hold up the rest for good, an attempt that's
still waiting after five minutes fails, and is tried again like any other. If a handler needs more
time, pass `max_wait` to `register`. One that's still computing ten seconds after that, as in an
endless loop, is stopped. A call that blocks the whole thread, such as a read from a stuck disk,
can't be, and nor can a loop in a shared value's `edit self` method or an `atomic` block.

A handler that shields its waits, with `tasks.uncanceled` or `as_cleanup`, is stopped by force at
midnight, within a millisecond or two unless the machine is busy, and is interrupted too. After its
`max_wait`, or if the run is canceled, it has 4.5 more seconds, but never past midnight. If it
succeeds in that time, with no wait cut short, it's reported as sent. To let handlers finish before
a shutdown, put `tasks.uncanceled` around `run_due`. Stopping one takes a panic, so "a handler
didn't stop when it was told to" goes to standard error, and a test of such a handler needs
`sim.allow_panics`.

**Two things can still outlast midnight or `max_wait`:**
- **A value's `cleanup` clause.** Stet runs it after the handler is stopped, from its start, and
  lets it wait for five seconds, or for as long as it asks of `tasks.uncanceled`. So use one to undo
  things, and never to send.
- **Computing without a wait.** It can go on for ten seconds past the limit, or inside a shield for
  up to its `max_wait` and ten seconds. If the handler then succeeds, it's reported as sent. So do
  long work before the run.

A handler that panics has failed too, with the error "the handler panicked", and the run carries on.
The panic's own message and line go to standard error. Running out of stack or memory is contained
in the same way. **Two kinds of panic can't be contained, and still end the program:** one in an
`edit self` method of a shared value, such as a provider that your handler calls, and one in an
`atomic` block.

Save the History after each call. If the program stops before that, or a handler fails after it has
sent something, the reminder goes out again. An estate's name is all that tells it apart in a
History, so put the docket number in it, as in "Okafor 2026-P-0417". If two have the same name,
one's reminder can be taken for the other's, and never sent.

Once a handler succeeds with a new date for an heir or a creditor window, its earlier successes for
them stop counting. That also goes for an estate that's entered again under the same name. A failed
attempt changes nothing. A History that an earlier version saved may hold several dates for one heir
or window and handler. Only the one that was sent on the latest day counts, and on a tie none does.

A run on a clock that's wrongly ahead dates its successes in the future. A success doesn't count
while it's dated more than one day after today, in the scheduler's time zone, so reminders resume
once the clock is put right, and the next success replaces it. One may then be repeated. **The limit
is that a success dated tomorrow still counts,** as does any that hasn't been replaced by the day
before its date. So if a handler's only day is 1, and a wrong clock has it send months early, it
won't send again on the real day.

## What's proved
These hold for every call that returns. They take the claims of Stet's own libraries as given. An
heir is *passed over* if they died first or disclaimed everything in time.

**Dates**
- The disclaimer deadline is the same day nine months after the death, or that month's last day. A
  creditor window closes its period after its notice.
- `deadlines()` lists each window's close, and the deadline of each heir who is eligible, partly
  disclaimed or only disclaimed late. It lists each once, in order of date, and nothing else.

**Entries**
- `Estate(…)` accepts an estate of any size exactly when all of these are true:
  - each heir is listed once, after their parents, and has a parent or is named in a gift
  - each gift has a share above zero and at least one taker, and names only heirs, each once
  - the gifts add up to 1, and the deadline falls by the end of 9999
- An estate holds just the heirs, parents and gifts that were entered, and its gifts add up to 1.
  Every heir starts out eligible, including one who is added later.
- Every heir is named in a gift, or descends from someone who is.
- A disclaimer, whole or part, is timely exactly when it's dated on or before the deadline. Of an
  heir's whole disclaimers, timely or late, the earliest counts, and only a timely one overrides
  parts. A late part, or a fraction of 1, gives the standing that a whole disclaimer of that date
  would.
- An heir's timely parts add up. Below 1, they're partly disclaimed by that total, unless they've
  disclaimed everything or died first. At 1, the parts count as a whole disclaimer on the latest
  one's date. No more than ten heirs are ever partly disclaimed.
- A disclaimer or a death changes nobody else's standing. A new heir changes no standing, and a
  notice changes no standing, no share and no other window.
- A later entry is refused exactly when it's one of these, and then the estate stays as it was:
  - a disclaimer, whole or part, by an unknown heir or one who died first, or dated before the death
  - a fraction of 0 or above 1
  - a timely part below 1 that has the date of another of that heir's parts, takes them above 1, or
    would make an eleventh heir partly disclaimed
  - the death of an unknown heir
  - a new heir whose name is taken, or who has an unknown parent or none
  - a notice whose name is taken, that's dated before the death, or whose window outlasts 9999

**Corrections**
- A correction gives the estate the corrected date, and the deadline that a new estate would have
  with it. It keeps the heirs, the gifts, who died first, each creditor window, each part and each
  heir's earliest whole disclaimer.
- A refused correction changes nothing. Giving the date that the estate has is accepted, and changes
  nothing.
- A correction is refused if the deadline would outlast 9999, or a notice or a disclaimer is dated
  before the corrected date. Otherwise it's accepted, as long as no disclaimer would become timely
  or late. If one would, whether it's accepted isn't proved.
- An heir's standing carries over unless one of their disclaimers becomes timely or late. If
  nobody's does, the shares carry over.
- After any corrections, every timely part counts, and an heir's timely parts never share a date or
  total more than 1. The shares go by the deadline as it now stands. No late disclaimer counts.
  An heir with a timely whole disclaimer takes nothing, and one who isn't passed over gives up
  exactly the total of their timely parts.

**Shares**
- Each share, and anything unclaimed, is exactly what the rules under "An estate" and "Disclaiming
  a part" give, for any family and gifts, and after any entries. src/succession.stet is those rules
  as the proof reads them.
- An heir takes something exactly when they're next in line and aren't passed over. They're next in
  line if a gift names them, or if a parent who is next in line is passed over or partly disclaimed.
- The shares, with anything unclaimed, add up to exactly 1.
- A late disclaimer, whole or part, changes no share.
- A timely whole disclaimer, or the part that brings an heir's total to 1, gives the same shares as
  recording that the heir died first.
- Each heir who is partly disclaimed gives up exactly that fraction of what they'd otherwise take,
  and it goes just where it would had they died first, whatever the others have disclaimed.

**Reminders**
- A run only attempts reminders for its estate's listed deadlines, and only if the clock has said
  that the deadline's day hasn't ended in the scheduler's time zone.
- An attempt's cutoff is the very moment that day ends, even if it's the calendar's last. A
  handler is called only if the latest reading of the clock is before the cutoff. That it starts
  straight after that reading, and is stopped at the cutoff, are only tested.
- `register` is refused exactly when the name is taken or there are no days. Otherwise it keeps the
  handler, with all of its days and its time limits, and changes no other.
- Unless it's canceled, a run has a turn for each handler's name at each deadline. Telling whether
  it's canceled is only tested.

The next three are proved for one turn. **That a run gives each turn the right handler and your
History, and doesn't otherwise change the History, is only tested.** So it isn't proved that a whole
run sends every reminder that's due, or repeats none.
- A turn makes one attempt if the reminder is due, and otherwise none. It's due from each of the
  handler's days until the deadline passes, unless the handler's latest success for that heir or
  window gave this deadline, on or after that day. One that's dated after tomorrow doesn't count.
- A reminder names its estate and deadline, and its `days_left` is the true count from the day that
  its attempt began, in the scheduler's time zone. How it prints is only tested.
- A success takes the place of that handler's earlier ones for the same estate and heir or window,
  and touches no other. Any other outcome leaves the History as it was.

## What's checked on every call
- That dividing by a greatest common divisor leaves no remainder. The big-number library doesn't
  prove its `gcd`, so a wrong one would panic, and not give a wrong share.

## What's only tested
- That the proved rule is the one that was meant: shares, standings and deadlines are compared with
  a separate slow model after each of 40 random entries, parts and corrections among them, in
  families of up to ten. That also checks that nobody loses by another heir's death or disclaimer,
  and that the order in which parts were entered changes no share.
- That a correction gives the same answer, standings and shares whatever the order of entry, and
  whatever corrections came before.
- That making the kept entries and corrections again, in order, restores the same estate.
- Which reason a refusal gives, whom or what date it names, how much it says is left, and that
  fractions are in lowest terms.
- That recording a part repeats no reminder, and which reminders a correction repeats.
- Which successes count in a History that has been loaded, including one with several dates.
- How standings and the other types print, and that a standing reads back from JSON and bytes.
  test/installed.sh checks those in a new program that has added the package. It also builds this
  page's examples there, and compares what they print with their comments, on a day when no reminder
  is due.
- That an attempt calls its handler, and that the run reports it and its outcome truly. Runs are
  compared with a checklist over random days, failures and wrong clocks, with the History saved and
  loaded in between. There's also a simulation with lost mail and a clock that jumps.
- That a handler which panics fails, that one which hangs or loops fails after its `max_wait`, and
  that the others then have their turn.
- That a handler which is still waiting at midnight has its waits canceled, to the millisecond, even
  on a day when the clocks change, and within a second if the machine was asleep. That one which
  shields its waits is stopped then too. What another server has received can't be called back.
- Size: a family of 45,000 people in three generations, or of 2,000 people in 1,000 generations,
  takes under a second if nobody is partly disclaimed. With ten who are, the shares of a family of
  100 with 100 gifts take under a second, and those of 45,000 people take 10 seconds or more. Long
  fractions are slower too: the family of 100 takes two seconds if its gifts have dozens of
  unrelated denominators of 11 digits, and six seconds at 19 digits. A correction that makes 90,000
  parts timely takes under a second.
