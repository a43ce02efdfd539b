// Handlers that fail or panic. test/broken_handlers.stet has those that need the built package.

import clock { FakeClock }
import disclaimers { History }
import sim
import /src/helpers { estate_left_to, moment, set_clock }
import /tests/outcomes { describe }
import ./office { Mail, Outbox, chicago, mail, two_undecided }

with Mail = Outbox {}, Clock = FakeClock.new()

test "a failed reminder holds up no other, and is the only one tried again" {
  var sent = History()
  set_clock(moment("2027-02-21T09:00:00-06:00"))
  disclaimers.with_scheduler(chicago(), (edit scheduler) => {
    scheduler.register("email", [7], mail)
    Mail.send.answer_next(:down)
    expect describe(scheduler.run_due(two_undecided(), edit sent))
      == "the mail server is down, sent"

    set_clock(moment("2027-02-22T09:00:00-06:00"))
    expect describe(scheduler.run_due(two_undecided(), edit sent)) == "sent"
  })

  expect Mail.texts.last() == "Okafor: Sam may disclaim until 2027-02-28 (6 days left)"
}

test "a handler that panics holds up no other, and is tried again" {
  sim.allow_panics(1)
  estate = estate_left_to(["Sam", "Bo"])
  var sent = History()
  disclaimers.with_scheduler(chicago(), (edit scheduler) => {
    scheduler.register("calendar", [7], reminder => {
      is_sams = reminder.deadline.subject == :disclaimer("Sam")
      if is_sams and reminder.days_left == 7 { panic("the calendar has a bug") }
    })

    scheduler.register("email", [7], mail)
    set_clock(moment("2027-02-21T09:00:00-06:00"))
    attempts = scheduler.run_due(estate, edit sent)
    expect attempts.map(attempt => attempt.handler) == ["calendar", "email", "calendar", "email"]
    expect describe(attempts) == "the handler panicked, sent, sent, sent"

    set_clock(moment("2027-02-22T09:00:00-06:00"))
    retries = scheduler.run_due(estate, edit sent)
    expect describe(retries) == "sent" and retries[0].handler == "calendar"
    expect "{retries[0].reminder}" == "Moss: Sam may disclaim until 2027-02-28 (6 days left)"
  })

  expect Mail.texts == [
    "Moss: Sam may disclaim until 2027-02-28 (7 days left)",
    "Moss: Bo may disclaim until 2027-02-28 (7 days left)",
  ]
}
