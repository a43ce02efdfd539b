// Which reminders fall due on which days, and what they say.

import clock { FakeClock }
import disclaimers { Deadline, Fraction, History, Reminder }
import time { Date }
import /src/helpers { date, describe_shares, estate_left_to, moment, set_clock }
import /tests/outcomes { describe }
import ./office { Mail, Outbox, chicago, days_reminded, mail, two_undecided }

with Mail = Outbox {}, Clock = FakeClock.new()

test "a handler needs a name of its own, and a day to run on" {
  disclaimers.with_scheduler(chicago(), (edit scheduler) => {
    scheduler.register("email", [7], mail)
    expect scheduler.register("email", [1], mail) fails :duplicate_handler("email")
    expect scheduler.register("fax", [], mail) fails :no_reminder_days("fax")
  })
}

test "each handler hears once of each deadline that's near" {
  var estate = two_undecided(), sent = History()
  _ = estate.add_notice("published", date("2026-10-22"), :months(4))
  disclaimers.with_scheduler(chicago(), (edit scheduler) => {
    scheduler.register("email", [7], mail)
    scheduler.register(
      "calendar",
      [1],
      reminder => _ = Mail.send("calendar {reminder.deadline.date}"),
    )

    set_clock(moment("2027-02-14T23:59:00-06:00"))
    expect scheduler.run_due(estate, edit sent).is_empty()
    set_clock(moment("2027-02-21T00:00:00-06:00"))
    attempts = scheduler.run_due(estate, edit sent)
    expect attempts.map(attempt => attempt.handler) == ["email", "calendar", "email", "email"]
    expect scheduler.run_due(estate, edit sent).is_empty()
  })

  expect Mail.texts == [
    "Okafor: the creditor window (published) closes on 2027-02-22 (1 day left)",
    "calendar 2027-02-22",
    "Okafor: Sam may disclaim until 2027-02-28 (7 days left)",
    "Okafor: Bo may disclaim until 2027-02-28 (7 days left)",
  ]
}

test "a handler runs for each of its days" {
  var sent = History()
  expect days_reminded([60, 30, 14, 7, 1], "2026-12-01", "2027-03-01", edit sent)
    == "2026-12-30 2027-01-29 2027-02-14 2027-02-21 2027-02-27"
}

test "a reminder that's far ahead has the true count of days" {
  var sent = History()
  expect days_reminded([120], "2026-10-30", "2026-10-31", edit sent) == "2026-10-31"
  expect Mail.texts == ["Moss: Sam may disclaim until 2027-02-28 (120 days left)"]
}

test "a reminder prints all that it holds" (estate: Text, heir: Text, last: Date, days_left: Size) {
  deadline = Deadline { subject: :disclaimer(heir), date: last }
  days = if days_left == 1 { "1 day" } else { "{days_left.with_commas()} days" }
  expect "{Reminder { estate, deadline, days_left }}"
    == "{estate}: {heir} may disclaim until {last} ({days} left)"
}

test "a part repeats no reminder, and they end once everything is disclaimed" {
  var estate = estate_left_to(["Sam"]), sent = History()
  disclaimers.with_scheduler(chicago(), (edit scheduler) => {
    scheduler.register("email", [60, 7, 1], mail)
    set_clock(moment("2026-12-30T09:00:00-06:00"))
    expect describe(scheduler.run_due(estate, edit sent)) == "sent"

    set_clock(moment("2026-12-31T09:00:00-06:00"))
    _ = estate.disclaim_part("Sam", Fraction(1, 3), date("2026-12-31"))
    expect describe_shares(estate) == "Sam 2/3, (unclaimed) 1/3"
    expect scheduler.run_due(estate, edit sent).is_empty()

    set_clock(moment("2027-02-21T09:00:00-06:00"))
    expect describe(scheduler.run_due(estate, edit sent)) == "sent"
    expect Mail.texts.last() == "Moss: Sam may disclaim until 2027-02-28 (7 days left)"

    _ = estate.disclaim_part("Sam", Fraction(2, 3), date("2027-02-22"))
    set_clock(moment("2027-02-27T09:00:00-06:00"))
    expect scheduler.run_due(estate, edit sent).is_empty()
    expect describe_shares(estate) == "(unclaimed) 1"
  })
}

test "a deadline on the calendar's last day gets its reminder" {
  var estate = two_undecided(), sent = History()
  _ = estate.add_notice("far", date("9999-12-30"), :days(1))
  set_clock(moment("2027-03-01T09:00:00-06:00"))
  disclaimers.with_scheduler(chicago(), (edit scheduler) => {
    scheduler.register("email", [3_000_000], mail)
    expect describe(scheduler.run_due(estate, edit sent)) == "sent"
  })
}
