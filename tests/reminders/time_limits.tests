// Handlers that are cut short by their `max_wait` or by a cancel.

import clock { FakeClock }
import disclaimers { History }
import error
import sim
import tasks
import ../../src/helpers { moment, set_clock }
import ../outcomes { describe }
import ./office { Mail, Outbox, chicago, mail, two_undecided }

with Mail = Outbox {}, Clock = FakeClock.new()

test "the mail goes out though the calendar never answers" {
  var sent = History()
  set_clock(moment("2027-02-21T09:00:00-06:00"))
  disclaimers.with_scheduler(chicago(), (edit scheduler) => {
    scheduler.register("calendar", [7], _ => _ = tasks.sleep(forever), check_every: 1h)
    scheduler.register("email", [7], mail)
    _ = scheduler.run_due(two_undecided(), edit sent)
  })

  expect Mail.texts == [
    "Okafor: Sam may disclaim until 2027-02-28 (7 days left)",
    "Okafor: Bo may disclaim until 2027-02-28 (7 days left)",
  ]
}

test "a handler may take up to its max_wait, and is told of that limit if it needs more" {
  var sent = History()
  set_clock(moment("2027-02-21T09:00:00-06:00"))
  disclaimers.with_scheduler(chicago(), (edit scheduler) => {
    scheduler.register("in time", [7], _ => _ = tasks.sleep(299s))
    scheduler.register("too slow", [7], _ => _ = tasks.sleep(301s))
    scheduler.register("allowed longer", [7], _ => _ = tasks.sleep(301s), max_wait: 6m)
    attempts = scheduler.run_due(two_undecided(), edit sent)
    each_heir = "sent, the handler ran past its max_wait of 300s, sent"
    expect describe(attempts) == "{each_heir}, {each_heir}"
  })
}

test "register panics if max_wait or check_every isn't above zero" {
  sim.allow_panics(1)
  (check_every, max_wait) = each((0s, 5m), (-1s, 5m), (1s, 0s), (1s, -1s))
  expect tasks.isolated(() => disclaimers.with_scheduler(chicago(), (edit scheduler) => {
    scheduler.register("email", [7], _ => {}, check_every, max_wait)
  })) fails tasks.StopReport { reason: :panic, .. }
}

test "a canceled run stops, and leaves the rest due" {
  var sent = History()
  set_clock(moment("2027-02-21T09:00:00-06:00"))
  disclaimers.with_scheduler(chicago(), (edit scheduler) => {
    scheduler.register("slow", [7], _ => _ = tasks.sleep(2m))
    attempts = tasks.limit_waits(1m, () => scheduler.run_due(two_undecided(), edit sent))
    expect describe(attempts) == "interrupted"
    expect describe(scheduler.run_due(two_undecided(), edit sent)) == "sent, sent"
  })
}

type Interruption = nothing | midnight | machine_sleeps | caller_cancels

table Ending | outcome: Str {
  returns    | "sent"
  breaks     | "the mail server is down"
  panics     | "the handler panicked"
}

test "the outcome says what happened, however a handler ends after an interruption" {
  (interruption, ending) = (each(Interruption.all), each(Ending.all))
  if ending is :panics { sim.allow_panics(2) }
  started = if interruption is :midnight { "23:59" } else { "09:00" }
  set_clock(moment("2027-02-28T{started}:00-06:00"))
  if interruption is :machine_sleeps { Clock.jump_after(1m, 24h) }
  patience = if interruption is :caller_cancels { 1m } else { forever }

  var sent = History()
  disclaimers.with_scheduler(chicago(), (edit scheduler) => {
    scheduler.register("slow", [7], _ => {
      _ = tasks.sleep(2m)
      if ending is :breaks { fail error.unavailable("the mail server is down") }
      if ending is :panics { panic("the handler has a bug") }
    })

    attempts = tasks.limit_waits(patience, () => scheduler.run_due(two_undecided(), edit sent))
    expect describe(attempts)
      == if interruption is :nothing { "{ending.outcome}, {ending.outcome}" } else { "interrupted" }
  })
}
