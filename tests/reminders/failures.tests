// Handlers that fail, panic or never answer hold up no other. test/broken_handlers.stet has those
// that only the built package shows.

import clock { FakeClock }
import disclaimers { Attempt, History }
import error
import sim
import tasks
import zone { Zone }
import ../../src/helpers { estate_left_to, moment, set_clock }
import ../outcomes { describe }
import ./office { Mail, Outbox, chicago, mail, two_undecided }

with Mail = Outbox {}, Clock = FakeClock.new()

test "a failed reminder holds up no other, and is the only one tried again" {
  var sent = History()
  set_clock(moment("2027-02-21T09:00:00-06:00"))
  disclaimers.with_scheduler(chicago(), (edit scheduler) => {
    scheduler.register("email", [7], mail)
    Mail.send.answer_next(:down)
    expect describe(scheduler.run_due(two_undecided(), edit sent))
      == "the mail server is down, sent"

    set_clock(moment("2027-02-22T09:00:00-06:00"))
    expect describe(scheduler.run_due(two_undecided(), edit sent)) == "sent"
  })

  expect Mail.texts.last() == "Okafor: Sam may disclaim until 2027-02-28 (6 days left)"
}

test "a handler that panics holds up no other, and is tried again" {
  sim.allow_panics(1)
  estate = estate_left_to(["Sam", "Bo"])
  var sent = History()
  disclaimers.with_scheduler(chicago(), (edit scheduler) => {
    scheduler.register("calendar", [7], reminder => {
      is_sams = reminder.deadline.subject == :disclaimer("Sam")
      if is_sams and reminder.days_left == 7 { panic("the calendar has a bug") }
    })

    scheduler.register("email", [7], mail)
    set_clock(moment("2027-02-21T09:00:00-06:00"))
    attempts = scheduler.run_due(estate, edit sent)
    expect attempts.map(attempt => attempt.handler) == ["calendar", "email", "calendar", "email"]
    expect describe(attempts) == "the handler panicked, sent, sent, sent"

    set_clock(moment("2027-02-22T09:00:00-06:00"))
    retries = scheduler.run_due(estate, edit sent)
    expect describe(retries) == "sent" and retries[0].handler == "calendar"
    expect "{retries[0].reminder}" == "Moss: Sam may disclaim until 2027-02-28 (6 days left)"
  })

  expect Mail.texts == [
    "Moss: Sam may disclaim until 2027-02-28 (7 days left)",
    "Moss: Bo may disclaim until 2027-02-28 (7 days left)",
  ]
}

type Behavior = works | breaks | hangs | retries_forever | panics | hangs_then_panics

fn behave(behavior: Behavior) {
  match behavior {
    :works => _ = tasks.sleep(2s)
    :breaks => fail error.unavailable("the server is down")
    :hangs => _ = tasks.sleep(forever)
    :retries_forever => {
      while tasks.sleep(1m) is :woke {}
      fail error.unavailable("the server is still down")
    }
    :panics => panic("the handler has a bug")
    :hangs_then_panics => tasks.each_index(2, _ => {
      if tasks.sleep(forever) is not :woke { panic("a task of the handler's has a bug") }
    })
  }
}

// This mixes them in every order. A test's clock starts at 09:00 UTC on 2027-03-01, and the
// deadline is two days later.
test "every handler has its turn on each of its days, whatever the others do" {
  sim.allow_panics(36)  // That's one for every attempt.
  behaviors = [each(Behavior.all), each(Behavior.all), each(Behavior.all)]
  var sent = History(), attempts = List<Attempt>()
  first_run = Clock.now()
  disclaimers.with_scheduler(Zone.new_utc(), (edit scheduler) => {
    for name, behavior in behaviors {
      scheduler.register("{name}", [2, 0], _ => behave(behavior), check_every: 1h)
    }

    for day in 0..4 {
      Clock.ms += max(first_run + day * 24h - Clock.now(), 0s).ms()
      for name in ["Moss", "Nash"] {
        attempts.append(
          scheduler.run_due(estate_left_to(["Ann", "Bo"], name, "2026-06-03"), edit sent)
        )
      }
    }
  })

  // Each day has four reminders, for two heirs in two estates. Those that aren't sent are retried.
  for name, behavior in behaviors {
    own = attempts.filter(attempt => attempt.handler == "{name}")
    days: List<Size> = if behavior is :works { [2, 0] } else { [2, 1, 0] }
    expect own.map(attempt => attempt.reminder.days_left)
      == days.flat_map(day => List.filled(4, day))
    expect own.all(attempt => match attempt.outcome {
      :sent => behavior is :works
      :failed(e) => behavior is not :works
        and "{e.reason}".contains("panicked") == (behavior is :panics | :hangs_then_panics)
      :interrupted => false
    })
  }
}
