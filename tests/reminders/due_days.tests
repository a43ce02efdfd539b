// Which reminders fall due on which days, and what they say.

import clock { FakeClock }
import disclaimers { Deadline, Fraction, Heir, History, Reminder }
import time { Date }
import ../../src/helpers { date, describe_shares, estate_left_to, lind, moment, set_clock }
import ../outcomes { describe }
import ./office { Mail, Outbox, chicago, days_reminded, mail, mailed_on, two_undecided }

with Mail = Outbox {}, Clock = FakeClock.new()

test "a handler needs a name of its own, and a day to run on" {
  disclaimers.with_scheduler(chicago(), (edit scheduler) => {
    scheduler.register("mail", [30], mail)
    expect scheduler.register("mail", [1], mail) fails refusal
      and refusal == :duplicate_handler("mail")
      and "{refusal}" == "there's already a handler called mail"
    expect scheduler.register("fax", [], mail) fails refusal
      and refusal == :no_reminder_days("fax")
      and "{refusal}" == "the handler fax has no days to run on"
  })
}

test "each handler hears once of each deadline that's near" {
  var estate = two_undecided(), sent = History()
  _ = estate.add_notice("published", date("2026-10-22"), :months(4))
  disclaimers.with_scheduler(chicago(), (edit scheduler) => {
    scheduler.register("email", [7], mail)
    scheduler.register(
      "calendar",
      [1],
      reminder => _ = Mail.send("calendar {reminder.deadline.date}"),
    )

    set_clock(moment("2027-02-14T23:59:00-06:00"))
    expect scheduler.run_due(estate, edit sent).is_empty()
    set_clock(moment("2027-02-21T00:00:00-06:00"))
    attempts = scheduler.run_due(estate, edit sent)
    expect attempts.map(attempt => attempt.handler) == ["email", "calendar", "email", "email"]
    expect scheduler.run_due(estate, edit sent).is_empty()
  })

  expect Mail.texts == [
    "Okafor: the creditor window (published) closes on 2027-02-22 (1 day left)",
    "calendar 2027-02-22",
    "Okafor: Sam may disclaim until 2027-02-28 (7 days left)",
    "Okafor: Bo may disclaim until 2027-02-28 (7 days left)",
  ]
}

test "on one date, windows come first as entered, and none is taken for the heir of its name" {
  var estate = lind(), sent = History()
  _ = estate.add_notice("Sam", date("2026-10-13"), :months(4))
  _ = estate.add_notice("mailed", date("2027-01-14"), :days(30))
  expect mailed_on("2027-02-01", estate, edit sent) == [
    "Lind: the creditor window (Sam) closes on 2027-02-13 (12 days left)",
    "Lind: the creditor window (mailed) closes on 2027-02-13 (12 days left)",
    "Lind: Sam may disclaim until 2027-02-13 (12 days left)",
  ]

  expect mailed_on("2027-02-01", estate, edit sent).is_empty()
}

test "a new heir and a new handler get just the reminders that they've missed" {
  var estate = lind(), sent = History()
  expect mailed_on("2027-02-01", estate, edit sent)
    == ["Lind: Sam may disclaim until 2027-02-13 (12 days left)"]

  estate.add_heir(Heir { name: "Eve", parents: ["Sam"] })
  disclaimers.with_scheduler(chicago(), (edit scheduler) => {
    for name in ["mail", "fax"] { scheduler.register(name, [30], mail) }
    set_clock(moment("2027-02-02T09:00:00-06:00"))
    attempts = scheduler.run_due(estate, edit sent)
    expect attempts.map(attempt => "{attempt.handler}, {attempt.reminder}") == [
      "fax, Lind: Sam may disclaim until 2027-02-13 (11 days left)",
      "mail, Lind: Eve may disclaim until 2027-02-13 (11 days left)",
      "fax, Lind: Eve may disclaim until 2027-02-13 (11 days left)",
    ]

    set_clock(moment("2027-02-03T09:00:00-06:00"))
    expect scheduler.run_due(estate, edit sent).is_empty()
  })
}

test "a handler runs for each of its days" {
  var sent = History()
  expect days_reminded([60, 30, 14, 7, 1], "2026-12-01", "2027-03-01", edit sent)
    == "2026-12-30 2027-01-29 2027-02-14 2027-02-21 2027-02-27"
}

test "a reminder that's far ahead has the true count of days" {
  var sent = History()
  expect days_reminded([120], "2026-10-30", "2026-10-31", edit sent) == "2026-10-31"
  expect Mail.texts == ["Moss: Sam may disclaim until 2027-02-28 (120 days left)"]
}

test "a reminder prints all that it holds" (estate: Text, heir: Text, last: Date, days_left: Size) {
  deadline = Deadline { subject: :disclaimer(heir), date: last }
  days = if days_left == 1 { "1 day" } else { "{days_left.with_commas()} days" }
  expect "{Reminder { estate, deadline, days_left }}"
    == "{estate}: {heir} may disclaim until {last} ({days} left)"
}

test "a part repeats no reminder, and they end once everything is disclaimed" {
  var estate = estate_left_to(["Sam"]), sent = History()
  disclaimers.with_scheduler(chicago(), (edit scheduler) => {
    scheduler.register("email", [60, 7, 1], mail)
    set_clock(moment("2026-12-30T09:00:00-06:00"))
    expect describe(scheduler.run_due(estate, edit sent)) == "sent"

    set_clock(moment("2026-12-31T09:00:00-06:00"))
    _ = estate.disclaim_part("Sam", Fraction(1, 3), date("2026-12-31"))
    expect describe_shares(estate) == "Sam 2/3, (unclaimed) 1/3"
    expect scheduler.run_due(estate, edit sent).is_empty()

    set_clock(moment("2027-02-21T09:00:00-06:00"))
    expect describe(scheduler.run_due(estate, edit sent)) == "sent"
    expect Mail.texts.last() == "Moss: Sam may disclaim until 2027-02-28 (7 days left)"

    _ = estate.disclaim_part("Sam", Fraction(2, 3), date("2027-02-22"))
    set_clock(moment("2027-02-27T09:00:00-06:00"))
    expect scheduler.run_due(estate, edit sent).is_empty()
    expect describe_shares(estate) == "(unclaimed) 1"
  })
}

test "a deadline on the calendar's last day gets its reminder" {
  var estate = two_undecided(), sent = History()
  _ = estate.add_notice("far", date("9999-12-30"), :days(1))
  set_clock(moment("2027-03-01T09:00:00-06:00"))
  disclaimers.with_scheduler(chicago(), (edit scheduler) => {
    scheduler.register("email", [3_000_000], mail)
    expect describe(scheduler.run_due(estate, edit sent)) == "sent"
  })
}
