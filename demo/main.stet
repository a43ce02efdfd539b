// Enters an estate, records two disclaimers, and runs today's reminders.

import disclaimers { Estate, Fraction, Gift, Heir, History }
import json
import time { Date }
import tzdata

fn enter_estate(died: Date) -> Estate {
  heirs = [
    Heir { name: "Sam" },
    Heir { name: "Ann" },
    Heir { name: "Bo" },
    Heir { name: "Cal", parents: ["Ann"] },
    Heir { name: "Dee", parents: ["Ann"] },
  ]

  will = [
    Gift { share: Fraction(1, 3), takers: ["Sam"] },
    Gift { share: Fraction(2, 3), takers: ["Ann", "Bo"] },
  ]

  Estate("Okafor", died, heirs, will)
}

fn print_shares(heading: Str, estate: Estate) {
  shares = estate.shares().map(share => "{share.taker} {share.fraction}")
  Console.print("{heading}: {shares.join(", ")}")
}

fn days_after(date: Date, days: Int) -> Date {
  date.plus_days(days) else panic("the demo's dates are near today")
}

fn main() {
  office = tzdata.load("America/Chicago") else panic("tzdata has Chicago")

  // The dates count back from today, so that there's always something to be reminded of.
  died = days_after(office.to_local(Clock.now()).date, -255)
  var estate = enter_estate(died)
  _ = estate.add_notice("published", days_after(died, 140), :months(4))
  print_shares("Under the will", estate)

  timing = estate.disclaim("Ann", days_after(died, 200))
  print_shares("After Ann's {timing} disclaimer", estate)

  var supposed = copy estate
  too_late = supposed.disclaim("Bo", days_after(estate.disclaimer_deadline, 1))
  print_shares("If Bo's were a day {too_late}", supposed)

  // A real program would load this from where it last saved it.
  var sent = History()
  disclaimers.with_scheduler(office, (edit scheduler) => {
    scheduler.register("console", [30, 7, 1], reminder => Console.print("Reminder for {reminder}"))
    for attempt in scheduler.run_due(estate, edit sent) {
      if attempt.outcome is not :sent { Log.line("will try again: {attempt.reminder}") }
    }
  })

  Console.print("History to save: {json.encode(sent).size} bytes")
}
