// Nothing is sent once the deadline's day has ended, in any time zone.

import clock { FakeClock }
import disclaimers { History }
import tasks
import time
import tzdata
import zone { Zone }
import ../../src/helpers { date, estate_left_to, lind, moment, set_clock }
import ../outcomes { describe }
import ./office { Mail, Outbox, chicago, mail, two_undecided }

with Mail = Outbox {}, Clock = FakeClock.new()

test "a deadline passes at local midnight, even for a retry" {
  var sent = History()
  disclaimers.with_scheduler(chicago(), (edit scheduler) => {
    scheduler.register("email", [7], mail)
    set_clock(moment("2027-02-28T23:59:59-06:00"))
    Mail.send.answer_next(:down)
    expect describe(scheduler.run_due(two_undecided(), edit sent))
      == "the mail server is down, sent"

    set_clock(moment("2027-03-01T00:00:00-06:00"))
    expect scheduler.run_due(two_undecided(), edit sent).is_empty()
  })
}

test "a handler that's waiting at midnight sends nothing, and no other starts" {
  var sent = History()
  set_clock(moment("2027-02-28T23:59:00-06:00"))
  disclaimers.with_scheduler(chicago(), (edit scheduler) => {
    scheduler.register("slow", [7], reminder => {
      _ = tasks.sleep(2m)
      _ = Mail.send("{reminder}")
    })

    expect describe(scheduler.run_due(two_undecided(), edit sent)) == "interrupted"
  })

  expect Mail.texts.is_empty()
}

test "the mail server isn't blamed for a reminder that midnight interrupted" {
  var sent = History()
  set_clock(moment("2027-02-28T23:59:00-06:00"))
  disclaimers.with_scheduler(chicago(), (edit scheduler) => {
    scheduler.register("slow", [7], reminder => {
      _ = tasks.sleep(2m)
      mail(reminder)
    })

    expect describe(scheduler.run_due(two_undecided(), edit sent)) == "interrupted"
  })
}

test "a handler doesn't start if midnight comes while it waits for its turn" {
  var sent = History()
  (office, estate) = (chicago(), two_undecided())
  set_clock(moment("2027-02-28T23:59:59.999-06:00"))
  simulate(only: [], () => disclaimers.with_scheduler(office, (edit scheduler) => {
    scheduler.register("email", [7], reminder => {
      if office.to_local(Clock.now()).date > reminder.deadline.date { panic("it started late") }
    })

    expect not scheduler.run_due(estate, edit sent).is_empty()
  }))
}

test "in any order of tasks, a handler starts before midnight, and can't wait beyond it" {
  estate = estate_left_to(["Ann", "Bo"], died: "2026-06-03")
  midnight = estate.disclaimer_deadline.start_of_day() + 24h
  Clock.ms = (midnight - each(1ms, 10ms, 50ms, 1s, 1m)).ms()
  pause = each(0ms, 5ms, 2m)

  var sent = History()
  simulate(only: [], () => disclaimers.with_scheduler(Zone.new_utc(), (edit scheduler) => {
    for name in ["calendar", "email"] {
      scheduler.register(name, [0], _ => {
        if Clock.now() >= midnight { panic("a handler started after its deadline") }
        if Clock.now() + tasks.deadline_left() > midnight { panic("a handler may wait too long") }
        _ = tasks.sleep(pause)
      })
    }

    expect not scheduler.run_due(estate, edit sent).is_empty()
  }))
}

test "a waiting handler sends nothing if the machine sleeps until after the deadline" {
  var sent = History()
  set_clock(moment("2027-02-26T17:00:00-06:00"))

  // The machine wakes a moment after midnight, or days after, with 1.5 seconds of the wait left.
  Clock.jump_after(1.5s, each(55h - 1.5s, 5 * 24h))
  disclaimers.with_scheduler(chicago(), (edit scheduler) => {
    scheduler.register("slow", [7], reminder => {
      _ = tasks.sleep(3s)
      _ = Mail.send("{reminder}")
    })

    expect describe(scheduler.run_due(two_undecided(), edit sent)) == "interrupted"
  })

  expect Mail.texts.is_empty()
}

test "a waiting handler carries on if the machine wakes in time" {
  var sent = History()
  set_clock(moment("2027-02-26T17:00:00-06:00"))
  Clock.jump_after(30s, 55h - 5m)
  disclaimers.with_scheduler(chicago(), (edit scheduler) => {
    scheduler.register("slow", [7], _ => _ = tasks.sleep(2m))
    expect describe(scheduler.run_due(two_undecided(), edit sent)) == "sent, sent"
  })
}

// Runs a handler that waits for as long as it's allowed to, and returns when it was stopped.
fn when_stopped(zone_name: Str, deadline: Str, started: Str) -> Text {
  office = tzdata.load(zone_name) else panic("tzdata has {zone_name}")
  died = date(deadline).plus_months(-9) else panic("{deadline} is long after the year 0")
  var sent = History()
  set_clock(moment(started))
  disclaimers.with_scheduler(office, (edit scheduler) => {
    scheduler.register(
      "slow",
      [365],
      _ => _ = tasks.sleep(400 * 24h),
      check_every: 1h,
      max_wait: forever,
    )
    expect describe(scheduler.run_due(lind("{died}"), edit sent)) == "interrupted"
  })

  time.format(Clock.now())
}

// The dates are in the past, where no government can change the clocks any more.
test when_stopped {
  "America/Chicago", "2024-02-29", "2024-02-29T23:59:59.999-06:00" => "2024-03-01T06:00:00.000Z"
  "America/Chicago", "2024-02-29", "2024-02-29T00:00:00-06:00"     => "2024-03-01T06:00:00.000Z"
  "America/Chicago", "2024-02-29", "2023-05-31T09:00:07-05:00"     => "2024-03-01T06:00:00.000Z"
  "Asia/Kathmandu", "2024-02-29", "2024-02-29T09:00:00+05:45"      => "2024-02-29T18:15:00.000Z"
  // These days have 23 and 25 hours.
  "America/Chicago", "2024-03-10", "2024-03-10T00:00:00-06:00"     => "2024-03-11T05:00:00.000Z"
  "America/Chicago", "2024-11-03", "2024-11-03T00:00:00-05:00"     => "2024-11-04T06:00:00.000Z"
  // Havana's clocks skip the first of these midnights, and show the second twice.
  "America/Havana", "2024-03-09", "2024-03-09T12:00:00-05:00"      => "2024-03-10T05:00:00.000Z"
  "America/Havana", "2024-11-02", "2024-11-02T12:00:00-04:00"      => "2024-11-03T04:00:00.000Z"
  // The calendar has no day after this one.
  "Etc/GMT-13", "9999-12-31", "9999-12-31T09:00:00+13:00"          => "9999-12-31T11:00:00.000Z"
}

// Sam's deadline is 9999-12-31, which ends at 11:00 UTC in Auckland.
fn reminded_in_auckland(now: Str) -> Text {
  var sent = History()
  office = tzdata.load("Pacific/Auckland") else panic("tzdata has Auckland")
  set_clock(moment(now))
  attempts = disclaimers.with_scheduler(office, (edit scheduler) => {
    scheduler.register("mail", [0], mail)
    scheduler.run_due(lind("9999-03-31"), edit sent)
  })

  attempts.map(attempt => "{describe([attempt])} {attempt.reminder}").join(", ")
}

test reminded_in_auckland {
  "9999-12-31T10:59:59Z" => "sent Lind: Sam may disclaim until 9999-12-31 (0 days left)"
  "9999-12-31T11:00:00Z" => ""
  "9999-12-31T23:59:59Z" => ""
}
