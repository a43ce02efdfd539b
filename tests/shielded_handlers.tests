// Handlers that shield their waits from a cancel. Sam is the only heir, and his deadline is
// 2027-02-28.

import clock { FakeClock }
import disclaimers { Attempt, History }
import sim
import tasks
import time
import zone { Zone }
import /src/helpers { date, estate_left_to }

shared port Mail = Outbox { send, times }

type Outbox { sent_at: List<Moment> = [] }

fn Outbox.send(edit self, now: Moment) { @sent_at.push(now) }

fn Outbox.times(self) -> List<Moment> { copy @sent_at }

with Mail = Outbox {}, Clock = FakeClock.new()

type Shield = unshielded | uncanceled | cleanup

// Sends only if the wait ends normally.
fn wait_and_send(wait: Duration) {
  if tasks.sleep(wait) is :woke { Mail.send(Clock.now()) }
}

fn send_after(wait: Duration, shield: Shield) {
  match shield {
    :unshielded => wait_and_send(wait)
    :uncanceled => tasks.uncanceled(forever, () => wait_and_send(wait))
    :cleanup => as_cleanup(() => wait_and_send(wait))
  }
}

fn midnight() -> Moment { date("2027-03-01").start_of_day() }

fn set_clock(now: Moment) { Clock.ms += (now - Clock.now()).ms() }

// Runs a handler that waits, and then one that sends at once. Returns their outcomes.
fn run(wait: Duration, shield: Shield, max_wait: Duration = 5m) -> Text {
  var sent = History()
  disclaimers.with_scheduler(Zone.new_utc(), (edit scheduler) => {
    scheduler.register("slow", [0], _ => send_after(wait, shield), max_wait: max_wait)
    scheduler.register("quick", [0], _ => Mail.send(Clock.now()))
    scheduler.run_due(estate_left_to(["Sam"]), edit sent).map(describe).join(", ")
  })
}

fn describe(attempt: Attempt) -> Text {
  match attempt.outcome {
    :sent => "sent"
    :failed(e) => "{e.reason}"
    :interrupted => "interrupted"
  }
}

test "a handler that's waiting at midnight sends nothing, even if the wait is shielded" {
  (shield, wait) = each((Shield.unshielded, 4s), (Shield.uncanceled, 20s), (Shield.cleanup, 4s))
  if shield is not :unshielded { sim.allow_panics(1) }
  set_clock(midnight() - 1.5s)
  expect run(wait, shield) == "interrupted"
  expect Mail.times().is_empty()
}

test "a shielded handler that outlasts its max_wait doesn't hold up the next" {
  sim.allow_panics(1)
  started = midnight() - 15h
  set_clock(started)
  expect run(20s, :uncanceled, max_wait: 1s) == "the handler ran past its max_wait of 1s, sent"
  expect Mail.times() is [quick] and quick - started <= 11s
}
