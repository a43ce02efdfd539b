// Mixes handlers that work with ones that fail, panic or never answer, in every order.

import clock { FakeClock }
import disclaimers { Attempt, History }
import error
import sim
import tasks
import zone { Zone }
import /src/helpers { estate_left_to }

type Behavior = works | breaks | hangs | retries_forever | panics | hangs_then_panics

fn behave(behavior: Behavior) {
  match behavior {
    :works => _ = tasks.sleep(2s)
    :breaks => fail error.unavailable("the server is down")
    :hangs => _ = tasks.sleep(forever)
    :retries_forever => {
      while tasks.sleep(1m) is :woke {}
      fail error.unavailable("the server is still down")
    }
    :panics => panic("the handler has a bug")
    :hangs_then_panics => tasks.each_index(2, _ => {
      if tasks.sleep(forever) is not :woke { panic("a task of the handler's has a bug") }
    })
  }
}

// A test's clock starts at 09:00 UTC on 2027-03-01, and the deadline is two days later.
test "every handler has its turn on each of its days, whatever the others do"
    with Clock = FakeClock.new() {
  sim.allow_panics(36)  // That's one for every attempt.
  behaviors = [each(Behavior.all), each(Behavior.all), each(Behavior.all)]
  var sent = History(), attempts = List<Attempt>()
  first_run = Clock.now()
  disclaimers.with_scheduler(Zone.new_utc(), (edit scheduler) => {
    for name, behavior in behaviors {
      scheduler.register("{name}", [2, 0], _ => behave(behavior), check_every: 1h)
    }

    for day in 0..4 {
      Clock.ms += max(first_run + day * 24h - Clock.now(), 0s).ms()
      for name in ["Moss", "Nash"] {
        attempts.append(
          scheduler.run_due(estate_left_to(["Ann", "Bo"], name, "2026-06-03"), edit sent)
        )
      }
    }
  })

  // Each day has four reminders, for two heirs in two estates. Those that aren't sent are retried.
  for name, behavior in behaviors {
    own = attempts.filter(attempt => attempt.handler == "{name}")
    days: List<Size> = if behavior is :works { [2, 0] } else { [2, 1, 0] }
    expect own.map(attempt => attempt.reminder.days_left)
      == days.flat_map(day => List.filled(4, day))
    expect own.all(attempt => match attempt.outcome {
      :sent => behavior is :works
      :failed(e) => behavior is not :works
        and "{e.reason}".contains("panicked") == (behavior is :panics | :hangs_then_panics)
      :interrupted => false
    })
  }
}
