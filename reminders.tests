import clock { FakeClock }
import json
import sim
import tzdata
import ./src/helpers { date, describe_shares, estate_left_to, lind, moment, okafor, set_clock }
import ./tests/outcomes { describe }

port Mail {
  send(text: Str) within 1m -> accepted | down
}

fn mail(reminder: Reminder) {
  :accepted = Mail.send("{reminder}") else fail error.unavailable("the mail server is down")
}

shared type Outbox { texts: List<Text> = [] }

Outbox is Mail {
  fn send(edit self, text: Str) -> Mail.send {
    @texts.push(text)
    :accepted
  }
}

with Mail = Outbox {}, Clock = FakeClock.new()

fn chicago() -> Zone {
  tzdata.load("America/Chicago") else panic("tzdata has Chicago")
}

// Only Sam and Bo still have until 2027-02-28 to decide.
fn two_undecided() -> Estate {
  var estate = okafor()
  for heir in ["Ann", "Cal"] { _ = estate.disclaim(heir, date("2026-07-01")) }
  estate
}

test "each handler hears once of each deadline that's near" {
  var estate = two_undecided(), sent = History()
  _ = estate.add_notice("published", date("2026-10-22"), :months(4))
  with_scheduler(chicago(), (edit scheduler) => {
    scheduler.register("email", [7], mail)
    scheduler.register(
      "calendar",
      [1],
      reminder => _ = Mail.send("calendar {reminder.deadline.date}"),
    )

    set_clock(moment("2027-02-14T23:59:00-06:00"))
    expect scheduler.run_due(estate, edit sent).is_empty()
    set_clock(moment("2027-02-21T00:00:00-06:00"))
    attempts = scheduler.run_due(estate, edit sent)
    expect attempts.map(attempt => attempt.handler) == ["email", "calendar", "email", "email"]
    expect scheduler.run_due(estate, edit sent).is_empty()
  })

  expect Mail.texts == [
    "Okafor: the creditor window (published) closes on 2027-02-22 (1 day left)",
    "calendar 2027-02-22",
    "Okafor: Sam may disclaim until 2027-02-28 (7 days left)",
    "Okafor: Bo may disclaim until 2027-02-28 (7 days left)",
  ]
}

// Runs at 09:00 in Chicago on each of those days, for Sam's deadline of 2027-02-28. Returns the day
// of each reminder that was sent.
fn days_reminded(days_before: [Size], first: Str, last: Str, edit sent: History) -> Text {
  (office, estate) = (chicago(), estate_left_to(["Sam"]))
  var days = List<Text>()
  with_scheduler(office, (edit scheduler) => {
    scheduler.register("email", days_before, mail)
    for today in date(first).through(date(last)) {
      set_clock(office.start_of_day(today) + 9h)
      for attempt in scheduler.run_due(estate, edit sent) {
        if attempt.outcome is :sent { days.push("{today}") }
      }
    }
  })

  days.join(" ")
}

test "a handler runs for each of its days" {
  var sent = History()
  expect days_reminded([60, 30, 14, 7, 1], "2026-12-01", "2027-03-01", edit sent)
    == "2026-12-30 2027-01-29 2027-02-14 2027-02-21 2027-02-27"
}

test "a reminder that's far ahead has the true count of days" {
  var sent = History()
  expect days_reminded([120], "2026-10-30", "2026-10-31", edit sent) == "2026-10-31"
  expect Mail.texts == ["Moss: Sam may disclaim until 2027-02-28 (120 days left)"]
}

test "a reminder prints all that it holds" (estate: Text, heir: Text, last: Date, days_left: Size) {
  deadline = Deadline { subject: :disclaimer(heir), date: last }
  days = if days_left == 1 { "1 day" } else { "{days_left.with_commas()} days" }
  expect "{Reminder { estate, deadline, days_left }}"
    == "{estate}: {heir} may disclaim until {last} ({days} left)"
}

test "a run on a clock that was wrongly ahead doesn't silence the deadline" {
  var sent = History()
  expect days_reminded([60, 7, 1], "2027-02-27", "2027-02-27", edit sent) == "2027-02-27"
  expect days_reminded([60, 7, 1], "2026-12-01", "2027-03-01", edit sent)
    == "2026-12-30 2027-02-21 2027-02-27"
}

test "a success that's dated tomorrow counts, and one that's dated later doesn't" {
  var sent = History()
  for day in ["2027-02-21", "2027-02-20", "2027-02-19"] {
    expect days_reminded([60, 7, 1], day, day, edit sent)
      == if day == "2027-02-20" { "" } else { day }
  }

  expect Mail.texts.last() == "Moss: Sam may disclaim until 2027-02-28 (9 days left)"
}

test "a part repeats no reminder, and they end once everything is disclaimed" {
  var estate = estate_left_to(["Sam"]), sent = History()
  with_scheduler(chicago(), (edit scheduler) => {
    scheduler.register("email", [60, 7, 1], mail)
    set_clock(moment("2026-12-30T09:00:00-06:00"))
    expect describe(scheduler.run_due(estate, edit sent)) == "sent"

    set_clock(moment("2026-12-31T09:00:00-06:00"))
    _ = estate.disclaim_part("Sam", Fraction(1, 3), date("2026-12-31"))
    expect describe_shares(estate) == "Sam 2/3, (unclaimed) 1/3"
    expect scheduler.run_due(estate, edit sent).is_empty()

    set_clock(moment("2027-02-21T09:00:00-06:00"))
    expect describe(scheduler.run_due(estate, edit sent)) == "sent"
    expect Mail.texts.last() == "Moss: Sam may disclaim until 2027-02-28 (7 days left)"

    _ = estate.disclaim_part("Sam", Fraction(2, 3), date("2027-02-22"))
    set_clock(moment("2027-02-27T09:00:00-06:00"))
    expect scheduler.run_due(estate, edit sent).is_empty()
    expect describe_shares(estate) == "(unclaimed) 1"
  })
}

test "a correction repeats the heirs' reminders only if it moves their deadline" {
  var estate = okafor(), sent = History()
  _ = estate.add_notice("mailed", date("2026-10-20"), :months(4))
  set_clock(moment("2027-02-01T09:00:00-06:00"))
  with_scheduler(chicago(), (edit scheduler) => {
    scheduler.register("email", [30], mail)
    expect scheduler.run_due(estate, edit sent).map(attempt => attempt.reminder.days_left)
      == [19, 27, 27, 27, 27]

    expect estate.correct_death(date("2026-05-30")) == date("2027-02-28")
    expect scheduler.run_due(estate, edit sent).is_empty()

    _ = estate.correct_death(date("2026-05-13"))
    expect describe(scheduler.run_due(estate, edit sent)) == "sent, sent, sent, sent"

    // The first reminders gave this deadline, but the heirs have been given another since.
    _ = estate.correct_death(date("2026-05-31"))
    expect describe(scheduler.run_due(estate, edit sent)) == "sent, sent, sent, sent"
  })

  expect Mail.texts[5..] == [
    "Okafor: Sam may disclaim until 2027-02-13 (12 days left)",
    "Okafor: Ann may disclaim until 2027-02-13 (12 days left)",
    "Okafor: Bo may disclaim until 2027-02-13 (12 days left)",
    "Okafor: Cal may disclaim until 2027-02-13 (12 days left)",
    "Okafor: Sam may disclaim until 2027-02-28 (27 days left)",
    "Okafor: Ann may disclaim until 2027-02-28 (27 days left)",
    "Okafor: Bo may disclaim until 2027-02-28 (27 days left)",
    "Okafor: Cal may disclaim until 2027-02-28 (27 days left)",
  ]
}

// Runs one handler, whose day is 30, at 09:00 in Chicago. Returns what it sent.
fn mailed_on(day: Str, estate: Estate, edit sent: History) -> List<Text> {
  set_clock(moment("{day}T09:00:00-06:00"))
  Mail.texts.clear()
  with_scheduler(chicago(), (edit scheduler) => {
    scheduler.register("mail", [30], mail)
    _ = scheduler.run_due(estate, edit sent)
  })

  copy Mail.texts
}

test "an heir is given their date again once a wrong death is put back" {
  var estate = lind(), sent = History()
  is_entered_again = each(false, true)
  for (died, day, text) in [
    ("2026-05-13", "2027-02-01", "Lind: Sam may disclaim until 2027-02-13 (12 days left)"),
    ("2026-05-31", "2027-02-07", "Lind: Sam may disclaim until 2027-02-28 (21 days left)"),
    ("2026-05-13", "2027-02-08", "Lind: Sam may disclaim until 2027-02-13 (5 days left)"),
  ] {
    if is_entered_again { estate = lind(died) } else { _ = estate.correct_death(date(died)) }
    expect mailed_on(day, estate, edit sent) == [text]
  }

  expect mailed_on("2027-02-09", estate, edit sent).is_empty()
}

test "a saved history knows which of one day's reminders came last" {
  var estate = lind(), sent = History()
  for (died, text) in [
    ("2026-05-13", "Lind: Sam may disclaim until 2027-02-13 (12 days left)"),
    ("2026-05-31", "Lind: Sam may disclaim until 2027-02-28 (27 days left)"),
    ("2026-05-13", "Lind: Sam may disclaim until 2027-02-13 (12 days left)"),
  ] {
    _ = estate.correct_death(date(died))
    expect mailed_on("2027-02-01", estate, edit sent) == [text]
    sent = json.decode<History>(json.encode(sent))
  }

  expect mailed_on("2027-02-01", estate, edit sent).is_empty()
}

test "a handler that failed to give the wrong date doesn't repeat the right one" {
  var estate = lind(), sent = History()
  with_scheduler(chicago(), (edit scheduler) => {
    scheduler.register("calendar", [30], mail)
    scheduler.register("mail", [30], mail)
    set_clock(moment("2027-02-01T09:00:00-06:00"))
    expect describe(scheduler.run_due(estate, edit sent)) == "sent, sent"

    _ = estate.correct_death(date("2026-05-31"))
    set_clock(moment("2027-02-07T09:00:00-06:00"))
    Mail.send.answer_next(:down)
    expect describe(scheduler.run_due(estate, edit sent)) == "the mail server is down, sent"

    _ = estate.correct_death(date("2026-05-13"))
    set_clock(moment("2027-02-08T09:00:00-06:00"))
    expect scheduler.run_due(estate, edit sent).map(attempt => attempt.handler) == ["mail"]
  })
}

const history_with_two_dates = `{"last_sent":[[{"estate":"Lind","deadline":{"subject":{"disclaimer":"Sam"},"date":"2027-02-13"},"handler":"mail"},"2027-02-01"],[{"estate":"Lind","deadline":{"subject":{"disclaimer":"Sam"},"date":"2027-02-28"},"handler":"mail"},"2027-02-07"]]}`

// Loads that History, with its second reminder sent on `second_day`, and runs on 2027-02-08.
fn mailed_after_loading(second_day: Str, died: Str) -> Text {
  var sent = json.decode<History>(history_with_two_dates.replace("2027-02-07", second_day))
  mailed_on("2027-02-08", lind(died), edit sent).join(", ")
}

test mailed_after_loading {
  "2027-02-07", "2026-05-13" => "Lind: Sam may disclaim until 2027-02-13 (5 days left)"
  "2027-02-07", "2026-05-31" => ""
  "2027-02-01", "2026-05-13" => "Lind: Sam may disclaim until 2027-02-13 (5 days left)"
  "2027-02-01", "2026-05-31" => "Lind: Sam may disclaim until 2027-02-28 (20 days left)"
}

test "reminders stop if the corrected deadline has passed, and resume if it hasn't" {
  var estate = estate_left_to(["Sam"]), sent = History()
  set_clock(moment("2027-02-21T09:00:00-06:00"))
  with_scheduler(chicago(), (edit scheduler) => {
    scheduler.register("email", [7], mail)
    Mail.send.answer_next(:down)
    expect describe(scheduler.run_due(estate, edit sent)) == "the mail server is down"
    _ = estate.correct_death(date("2026-05-20"))
    expect scheduler.run_due(estate, edit sent).is_empty()
    _ = estate.correct_death(date("2026-05-21"))
    expect describe(scheduler.run_due(estate, edit sent)) == "sent"
  })

  expect Mail.texts == ["Moss: Sam may disclaim until 2027-02-21 (0 days left)"]
}

test "one history serves several estates" {
  var sent = History()
  set_clock(moment("2027-02-27T09:00:00-06:00"))
  with_scheduler(chicago(), (edit scheduler) => {
    scheduler.register("email", [7], mail)
    for estate in [two_undecided(), estate_left_to(["Sam", "Bo"])] {
      expect describe(scheduler.run_due(estate, edit sent)) == "sent, sent"
    }
  })
}

test "a failed reminder holds up no other, and is the only one tried again" {
  var sent = History()
  set_clock(moment("2027-02-21T09:00:00-06:00"))
  with_scheduler(chicago(), (edit scheduler) => {
    scheduler.register("email", [7], mail)
    Mail.send.answer_next(:down)
    expect describe(scheduler.run_due(two_undecided(), edit sent))
      == "the mail server is down, sent"

    set_clock(moment("2027-02-22T09:00:00-06:00"))
    expect describe(scheduler.run_due(two_undecided(), edit sent)) == "sent"
  })

  expect Mail.texts.last() == "Okafor: Sam may disclaim until 2027-02-28 (6 days left)"
}

test "a handler that panics holds up no other, and is tried again" {
  sim.allow_panics(1)
  estate = estate_left_to(["Sam", "Bo"])
  var sent = History()
  with_scheduler(chicago(), (edit scheduler) => {
    scheduler.register("calendar", [7], reminder => {
      is_sams = reminder.deadline.subject == :disclaimer("Sam")
      if is_sams and reminder.days_left == 7 { panic("the calendar has a bug") }
    })

    scheduler.register("email", [7], mail)
    set_clock(moment("2027-02-21T09:00:00-06:00"))
    attempts = scheduler.run_due(estate, edit sent)
    expect attempts.map(attempt => attempt.handler) == ["calendar", "email", "calendar", "email"]
    expect describe(attempts) == "the handler panicked, sent, sent, sent"

    set_clock(moment("2027-02-22T09:00:00-06:00"))
    retries = scheduler.run_due(estate, edit sent)
    expect describe(retries) == "sent" and retries[0].handler == "calendar"
    expect "{retries[0].reminder}" == "Moss: Sam may disclaim until 2027-02-28 (6 days left)"
  })

  expect Mail.texts == [
    "Moss: Sam may disclaim until 2027-02-28 (7 days left)",
    "Moss: Bo may disclaim until 2027-02-28 (7 days left)",
  ]
}

test "the mail goes out though the calendar never answers" {
  var sent = History()
  set_clock(moment("2027-02-21T09:00:00-06:00"))
  with_scheduler(chicago(), (edit scheduler) => {
    scheduler.register("calendar", [7], _ => _ = tasks.sleep(forever), check_every: 1h)
    scheduler.register("email", [7], mail)
    _ = scheduler.run_due(two_undecided(), edit sent)
  })

  expect Mail.texts == [
    "Okafor: Sam may disclaim until 2027-02-28 (7 days left)",
    "Okafor: Bo may disclaim until 2027-02-28 (7 days left)",
  ]
}

test "a handler may take up to its max_wait, and is told of that limit if it needs more" {
  var sent = History()
  set_clock(moment("2027-02-21T09:00:00-06:00"))
  with_scheduler(chicago(), (edit scheduler) => {
    scheduler.register("in time", [7], _ => _ = tasks.sleep(299s))
    scheduler.register("too slow", [7], _ => _ = tasks.sleep(301s))
    scheduler.register("allowed longer", [7], _ => _ = tasks.sleep(301s), max_wait: 6m)
    attempts = scheduler.run_due(two_undecided(), edit sent)
    each_heir = "sent, the handler ran past its max_wait of 300s, sent"
    expect describe(attempts) == "{each_heir}, {each_heir}"
  })
}

test "a deadline passes at local midnight, even for a retry" {
  var sent = History()
  with_scheduler(chicago(), (edit scheduler) => {
    scheduler.register("email", [7], mail)
    set_clock(moment("2027-02-28T23:59:59-06:00"))
    Mail.send.answer_next(:down)
    expect describe(scheduler.run_due(two_undecided(), edit sent))
      == "the mail server is down, sent"

    set_clock(moment("2027-03-01T00:00:00-06:00"))
    expect scheduler.run_due(two_undecided(), edit sent).is_empty()
  })
}

test "a handler that's waiting at midnight sends nothing, and no other starts" {
  var sent = History()
  set_clock(moment("2027-02-28T23:59:00-06:00"))
  with_scheduler(chicago(), (edit scheduler) => {
    scheduler.register("slow", [7], reminder => {
      _ = tasks.sleep(2m)
      _ = Mail.send("{reminder}")
    })

    expect describe(scheduler.run_due(two_undecided(), edit sent)) == "interrupted"
  })

  expect Mail.texts.is_empty()
}

test "the mail server isn't blamed for a reminder that midnight interrupted" {
  var sent = History()
  set_clock(moment("2027-02-28T23:59:00-06:00"))
  with_scheduler(chicago(), (edit scheduler) => {
    scheduler.register("slow", [7], reminder => {
      _ = tasks.sleep(2m)
      mail(reminder)
    })

    expect describe(scheduler.run_due(two_undecided(), edit sent)) == "interrupted"
  })
}

test "a handler doesn't start if midnight comes while it waits for its turn" {
  var sent = History()
  (office, estate) = (chicago(), two_undecided())
  set_clock(moment("2027-02-28T23:59:59.999-06:00"))
  simulate(only: [], () => with_scheduler(office, (edit scheduler) => {
    scheduler.register("email", [7], reminder => {
      if office.to_local(Clock.now()).date > reminder.deadline.date { panic("it started late") }
    })

    expect not scheduler.run_due(estate, edit sent).is_empty()
  }))
}

test "a waiting handler sends nothing if the machine sleeps until after the deadline" {
  var sent = History()
  set_clock(moment("2027-02-26T17:00:00-06:00"))

  // The machine wakes a moment after midnight, or days after, with 1.5 seconds of the wait left.
  Clock.jump_after(1.5s, each(55h - 1.5s, 5 * 24h))
  with_scheduler(chicago(), (edit scheduler) => {
    scheduler.register("slow", [7], reminder => {
      _ = tasks.sleep(3s)
      _ = Mail.send("{reminder}")
    })

    expect describe(scheduler.run_due(two_undecided(), edit sent)) == "interrupted"
  })

  expect Mail.texts.is_empty()
}

test "a waiting handler carries on if the machine wakes in time" {
  var sent = History()
  set_clock(moment("2027-02-26T17:00:00-06:00"))
  Clock.jump_after(30s, 55h - 5m)
  with_scheduler(chicago(), (edit scheduler) => {
    scheduler.register("slow", [7], _ => _ = tasks.sleep(2m))
    expect describe(scheduler.run_due(two_undecided(), edit sent)) == "sent, sent"
  })
}

// Runs a handler that waits for as long as it's allowed to, and returns when it was stopped.
fn when_stopped(zone_name: Str, deadline: Str, started: Str) -> Text {
  office = tzdata.load(zone_name) else panic("tzdata has {zone_name}")
  series = Series {
    estate: "Okafor",
    deadline: Deadline { subject: :disclaimer("Sam"), date: date(deadline) },
    handler: "slow",
  }

  var sent = History()
  set_clock(moment(started))
  with_scheduler(office, (edit scheduler) => {
    scheduler.register(
      "slow",
      [365],
      _ => _ = tasks.sleep(400 * 24h),
      check_every: 1h,
      max_wait: forever,
    )
    attempt = scheduler.registrations[0].run_if_due(series, office, edit sent)
    if attempt?.outcome is not some(:interrupted) { panic("the handler wasn't interrupted") }
  })

  time.format(Clock.now())
}

// The dates are in the past, where no government can change the clocks any more.
test when_stopped {
  "America/Chicago", "2024-02-29", "2024-02-29T23:59:59.999-06:00" => "2024-03-01T06:00:00.000Z"
  "America/Chicago", "2024-02-29", "2024-02-29T00:00:00-06:00"     => "2024-03-01T06:00:00.000Z"
  "America/Chicago", "2024-02-29", "2023-05-31T09:00:07-05:00"     => "2024-03-01T06:00:00.000Z"
  "Asia/Kathmandu", "2024-02-29", "2024-02-29T09:00:00+05:45"      => "2024-02-29T18:15:00.000Z"
  // These days have 23 and 25 hours.
  "America/Chicago", "2024-03-10", "2024-03-10T00:00:00-06:00"     => "2024-03-11T05:00:00.000Z"
  "America/Chicago", "2024-11-03", "2024-11-03T00:00:00-05:00"     => "2024-11-04T06:00:00.000Z"
  // Havana's clocks skip the first of these midnights, and show the second twice.
  "America/Havana", "2024-03-09", "2024-03-09T12:00:00-05:00"      => "2024-03-10T05:00:00.000Z"
  "America/Havana", "2024-11-02", "2024-11-02T12:00:00-04:00"      => "2024-11-03T04:00:00.000Z"
  // The calendar has no day after this one.
  "Etc/GMT-13", "9999-12-31", "9999-12-31T09:00:00+13:00"          => "9999-12-31T11:00:00.000Z"
}

test "a canceled run stops, and leaves the rest due" {
  var sent = History()
  set_clock(moment("2027-02-21T09:00:00-06:00"))
  with_scheduler(chicago(), (edit scheduler) => {
    scheduler.register("slow", [7], _ => _ = tasks.sleep(2m))
    attempts = tasks.limit_waits(1m, () => scheduler.run_due(two_undecided(), edit sent))
    expect describe(attempts) == "interrupted"
    expect describe(scheduler.run_due(two_undecided(), edit sent)) == "sent, sent"
  })
}

type Interruption = nothing | midnight | machine_sleeps | caller_cancels

table Ending | outcome: Str {
  returns    | "sent"
  breaks     | "the mail server is down"
  panics     | "the handler panicked"
}

test "the outcome says what happened, however a handler ends after an interruption" {
  (interruption, ending) = (each(Interruption.all), each(Ending.all))
  if ending is :panics { sim.allow_panics(2) }
  started = if interruption is :midnight { "23:59" } else { "09:00" }
  set_clock(moment("2027-02-28T{started}:00-06:00"))
  if interruption is :machine_sleeps { Clock.jump_after(1m, 24h) }
  patience = if interruption is :caller_cancels { 1m } else { forever }

  var sent = History()
  with_scheduler(chicago(), (edit scheduler) => {
    scheduler.register("slow", [7], _ => {
      _ = tasks.sleep(2m)
      if ending is :breaks { fail error.unavailable("the mail server is down") }
      if ending is :panics { panic("the handler has a bug") }
    })

    attempts = tasks.limit_waits(patience, () => scheduler.run_due(two_undecided(), edit sent))
    expect describe(attempts)
      == if interruption is :nothing { "{ending.outcome}, {ending.outcome}" } else { "interrupted" }
  })
}

test "a handler needs a name of its own, and a day to run on" {
  with_scheduler(chicago(), (edit scheduler) => {
    scheduler.register("email", [7], mail)
    expect scheduler.register("email", [1], mail) fails :duplicate_handler("email")
    expect scheduler.register("fax", [], mail) fails :no_reminder_days("fax")
  })
}

test "a deadline on the calendar's last day gets its reminder" {
  var estate = two_undecided(), sent = History()
  _ = estate.add_notice("far", date("9999-12-30"), :days(1))
  set_clock(moment("2027-03-01T09:00:00-06:00"))
  with_scheduler(chicago(), (edit scheduler) => {
    scheduler.register("email", [3_000_000], mail)
    expect describe(scheduler.run_due(estate, edit sent)) == "sent"
  })
}

// Sam's deadline is 9999-12-31, which ends at 11:00 UTC in Auckland.
fn reminded_in_auckland(now: Str) -> Text {
  var sent = History()
  office = tzdata.load("Pacific/Auckland") else panic("tzdata has Auckland")
  set_clock(moment(now))
  attempts = with_scheduler(office, (edit scheduler) => {
    scheduler.register("mail", [0], mail)
    scheduler.run_due(lind("9999-03-31"), edit sent)
  })

  attempts.map(attempt => "{describe([attempt])} {attempt.reminder}").join(", ")
}

test reminded_in_auckland {
  "9999-12-31T10:59:59Z" => "sent Lind: Sam may disclaim until 9999-12-31 (0 days left)"
  "9999-12-31T11:00:00Z" => ""
  "9999-12-31T23:59:59Z" => ""
}

// These zones skip a day, change their clocks at or just after midnight, or are far from UTC.
test "each day ends where the next starts, and the last as the one before it did" {
  name = each(
    "Pacific/Apia",
    "America/St_Johns",
    "America/Santiago",
    "Pacific/Kiritimati",
    "America/Chicago",
  )
  office = tzdata.load(name) else panic("tzdata has {name}")
  days = date("2010-01-01").through(date("2012-01-01"))
  for i in 1..days.size {
    expect time_left(days[i - 1], office, office.start_of_day(days[i])) == 0s
  }

  last = date("9999-12-31")
  expect time_left(last, office, office.start_of_day(last)) == 24h
}
