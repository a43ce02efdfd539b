# disclaimers

A Stet package for probate paralegals. It tracks an estate's creditor windows and nine-month
disclaimer deadlines, works out who takes what in exact fractions, and runs the firm's reminders.

Add it to your program with `stet add PATH_TO_THIS_FOLDER firm/disclaimers`. To run reminders,
also write `may use Clock, tasks`, indented, below its entry in your package.stet.

```stet
import firm/disclaimers { Estate, Fraction, Gift, Heir, History }
import time { Date }
import tzdata

fn main() {
  heirs = [
    Heir { name: "Sam" },
    Heir { name: "Ann" },
    Heir { name: "Bo" },
    Heir { name: "Cal", parents: ["Ann"] },
  ]

  will = [
    Gift { share: Fraction(1, 3), takers: ["Sam"] },
    Gift { share: Fraction(2, 3), takers: ["Ann", "Bo"] },
  ]

  var estate = Estate("Okafor", Date { year: 2026, month: 5, day: 31 }, heirs, will)
  Console.print("{estate.disclaimer_deadline}")  // 2027-02-28

  window = estate.add_notice("published", Date { year: 2026, month: 7, day: 1 }, :months(4))
  Console.print("{window.closes}")  // 2026-11-01

  timing = estate.disclaim("Ann", Date { year: 2026, month: 12, day: 1 })
  Console.print("{timing}")  // timely
  for share in estate.shares() {
    Console.print("{share.taker} {share.fraction}")  // Sam 1/3, Bo 1/3, Cal 1/3
  }

  office = tzdata.load("America/Chicago") else panic("tzdata has Chicago")
  var sent = History()  // Load this with json.decode, and save it afterward with json.encode.
  disclaimers.with_scheduler(office, (edit scheduler) => {
    scheduler.register("console", [60, 7, 1], reminder => Console.print("{reminder}"))
    for attempt in scheduler.run_due(estate, edit sent) {
      if attempt.outcome is not :sent { Log.line("not sent yet: {attempt.reminder}") }
    }
  })
}
```

demo/main.stet is a longer example, which `stet build demo/main.stet -o tmp/demo` builds.

## An estate
| Call | What it does |
|-|-|
| `Estate(name, died, heirs, will)` | Enters an estate. List parents before their children. The gifts, from the will or the intestacy rules, have to add up to 1. |
| `add_heir(heir)` | Adds a descendant who was found later. |
| `record_predeceased(heir)` | Records that an heir died before the decedent. |
| `disclaim(heir, dated)` | Records a disclaimer, and returns `:timely` or `:late`. |
| `add_notice(notice, dated, period)` | Opens a creditor window of `:months(n)` or `:days(n)`. |
| `shares()` | Returns who takes what now. |
| `deadlines()` | Lists, by date, each window's close and each undecided heir's deadline. |
| `standing(heir)` | Says whether an heir is eligible, died first, or disclaimed, and when. |

A bad entry fails with a `Refusal`, which prints the reason, and changes nothing.

The share of an heir who died first or disclaimed in time goes to their descendants, per stirpes.
If none is left, it goes to the nearest other takers: brothers and sisters, then the rest of the
same gift, and then the other gifts in proportion. If nobody at all is left, the estate is
`:unclaimed`. NOTES.md lists the choices that a lawyer should confirm.

The package saves nothing. Keep your entries, and build the estate from them again when your program
starts, or to correct a mistake.

## Reminders
`register(name, days_before, handler)` stores a handler, which may use your ports to send mail or
add a calendar entry. `run_due(estate, edit history)` runs what's due now, so call it at least once
a day for each estate. A handler that fails with an `error.Error` is tried again on each later call,
until its deadline passes at midnight in the scheduler's time zone.

A handler that's still waiting at that midnight is interrupted. If the machine sleeps past it, or its
clock is set forward, that happens within a second of running again, so a wait that ends inside that
second can still send. `register`'s `check_every` changes the second.

Save the History after each call. If the program stops before that, or a handler fails after it has
sent something, the reminder goes out again.

## What's proved
These hold for every call that returns.
- The disclaimer deadline is the same day nine months after the death, or that month's last day. A
  creditor window closes its period after its notice.
- A disclaimer is timely exactly when it's dated on or before the deadline. It's refused only for an
  unknown heir, one who died first, or a date before the death.
- A late disclaimer changes no share.
- A timely disclaimer gives the same shares as recording that the heir died first.
- The shares add up to exactly 1, and none goes to someone who died first or disclaimed in time.
- A refused entry leaves the estate as it was.
- Each attempt at a reminder reads the clock, and starts its handler only if the deadline's day
  hasn't ended. An attempt that doesn't succeed leaves the History as it was.

## What's only tested
- Who gets how much: per stirpes division and lapsed gifts are compared with a slow model on random
  families, which also checks that nobody loses by another heir's disclaimer.
- That fractions are in lowest terms. That reducing one leaves no remainder is checked on every call.
- Which deadlines are listed, and that each reminder runs when it's due, is retried, and isn't
  repeated. That includes a simulation with lost mail and a clock that jumps.
- That a handler which is still waiting at midnight has its waits canceled. Work that doesn't wait,
  or that another server has already received, can't be stopped.
- Size: families of 45,000 people or 1,000 generations take under a second.
