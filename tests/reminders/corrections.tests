// Which reminders go out again once a deadline has moved.

import clock { FakeClock }
import disclaimers { History }
import ../../src/helpers { date, estate_left_to, lind, moment, okafor, set_clock }
import ../outcomes { describe }
import ./office { Mail, Outbox, chicago, mail, mailed_on }

with Mail = Outbox {}, Clock = FakeClock.new()

test "a correction repeats the heirs' reminders only if it moves their deadline" {
  var estate = okafor(), sent = History()
  _ = estate.add_notice("mailed", date("2026-10-20"), :months(4))
  set_clock(moment("2027-02-01T09:00:00-06:00"))
  disclaimers.with_scheduler(chicago(), (edit scheduler) => {
    scheduler.register("email", [30], mail)
    expect scheduler.run_due(estate, edit sent).map(attempt => attempt.reminder.days_left)
      == [19, 27, 27, 27, 27]

    expect estate.correct_death(date("2026-05-30")) == date("2027-02-28")
    expect scheduler.run_due(estate, edit sent).is_empty()

    _ = estate.correct_death(date("2026-05-13"))
    expect describe(scheduler.run_due(estate, edit sent)) == "sent, sent, sent, sent"

    // The first reminders gave this deadline, but the heirs have been given another since.
    _ = estate.correct_death(date("2026-05-31"))
    expect describe(scheduler.run_due(estate, edit sent)) == "sent, sent, sent, sent"
  })

  expect Mail.texts[5..] == [
    "Okafor: Sam may disclaim until 2027-02-13 (12 days left)",
    "Okafor: Ann may disclaim until 2027-02-13 (12 days left)",
    "Okafor: Bo may disclaim until 2027-02-13 (12 days left)",
    "Okafor: Cal may disclaim until 2027-02-13 (12 days left)",
    "Okafor: Sam may disclaim until 2027-02-28 (27 days left)",
    "Okafor: Ann may disclaim until 2027-02-28 (27 days left)",
    "Okafor: Bo may disclaim until 2027-02-28 (27 days left)",
    "Okafor: Cal may disclaim until 2027-02-28 (27 days left)",
  ]
}

test "an heir is given their date again once a wrong death is put back" {
  var estate = lind(), sent = History()
  is_entered_again = each(false, true)
  for (died, day, text) in [
    ("2026-05-13", "2027-02-01", "Lind: Sam may disclaim until 2027-02-13 (12 days left)"),
    ("2026-05-31", "2027-02-07", "Lind: Sam may disclaim until 2027-02-28 (21 days left)"),
    ("2026-05-13", "2027-02-08", "Lind: Sam may disclaim until 2027-02-13 (5 days left)"),
  ] {
    if is_entered_again { estate = lind(died) } else { _ = estate.correct_death(date(died)) }
    expect mailed_on(day, estate, edit sent) == [text]
  }

  expect mailed_on("2027-02-09", estate, edit sent).is_empty()
}

test "a handler that failed to give the wrong date doesn't repeat the right one" {
  var estate = lind(), sent = History()
  disclaimers.with_scheduler(chicago(), (edit scheduler) => {
    scheduler.register("calendar", [30], mail)
    scheduler.register("mail", [30], mail)
    set_clock(moment("2027-02-01T09:00:00-06:00"))
    expect describe(scheduler.run_due(estate, edit sent)) == "sent, sent"

    _ = estate.correct_death(date("2026-05-31"))
    set_clock(moment("2027-02-07T09:00:00-06:00"))
    Mail.send.answer_next(:down)
    expect describe(scheduler.run_due(estate, edit sent)) == "the mail server is down, sent"

    _ = estate.correct_death(date("2026-05-13"))
    set_clock(moment("2027-02-08T09:00:00-06:00"))
    expect scheduler.run_due(estate, edit sent).map(attempt => attempt.handler) == ["mail"]
  })
}

test "reminders stop if the corrected deadline has passed, and resume if it hasn't" {
  var estate = estate_left_to(["Sam"]), sent = History()
  set_clock(moment("2027-02-21T09:00:00-06:00"))
  disclaimers.with_scheduler(chicago(), (edit scheduler) => {
    scheduler.register("email", [7], mail)
    Mail.send.answer_next(:down)
    expect describe(scheduler.run_due(estate, edit sent)) == "the mail server is down"
    _ = estate.correct_death(date("2026-05-20"))
    expect scheduler.run_due(estate, edit sent).is_empty()
    _ = estate.correct_death(date("2026-05-21"))
    expect describe(scheduler.run_due(estate, edit sent)) == "sent"
  })

  expect Mail.texts == ["Moss: Sam may disclaim until 2027-02-21 (0 days left)"]
}
