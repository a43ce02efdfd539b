// Handlers that shield their waits from a cancel. Sam is the only heir, and his deadline is
// 2027-02-28.

import clock { FakeClock }
import disclaimers { History }
import random
import sim
import tasks
import time
import zone { Zone }
import ../../src/helpers { date, estate_left_to, set_clock }
import ../outcomes { describe }

shared port Mail = Outbox { send, times }

type Outbox { sent_at: List<Moment> = [] }

fn Outbox.send(edit self, now: Moment) { @sent_at.push(now) }

fn Outbox.times(self) -> List<Moment> { copy @sent_at }

with Mail = Outbox {}, Clock = FakeClock.new()

type Shield = unshielded | uncanceled | cleanup | uncanceled_in_own_task

// Sends only if the wait ends normally.
fn wait_and_send(wait: Duration) {
  if tasks.sleep(wait) is :woke { Mail.send(Clock.now()) }
}

fn send_after(wait: Duration, shield: Shield) {
  match shield {
    :unshielded => wait_and_send(wait)
    :uncanceled => tasks.uncanceled(forever, () => wait_and_send(wait))
    :cleanup => as_cleanup(() => wait_and_send(wait))
    :uncanceled_in_own_task => tasks.isolated(
      () => tasks.uncanceled(forever, () => wait_and_send(wait))
    ) catch _ {}
  }
}

fn midnight() -> Moment { date("2027-03-01").start_of_day() }

// Runs a handler that waits, and then one that sends at once. Returns their outcomes.
fn run(wait: Duration, shield: Shield, max_wait: Duration = 5m) -> Text {
  var sent = History()
  disclaimers.with_scheduler(Zone.new_utc(), (edit scheduler) => {
    scheduler.register("slow", [0], _ => send_after(wait, shield), max_wait: max_wait)
    scheduler.register("quick", [0], _ => Mail.send(Clock.now()))
    describe(scheduler.run_due(estate_left_to(["Sam"]), edit sent))
  })
}

test "a handler that's waiting at midnight sends nothing, even if the wait is shielded" {
  (shield, wait) = each((Shield.unshielded, 4s), (Shield.uncanceled, 20s), (Shield.cleanup, 4s))
  if shield is not :unshielded { sim.allow_panics(1) }
  set_clock(midnight() - 1.5s)
  expect run(wait, shield) == "interrupted"
  expect Mail.times().is_empty()
}

test "a shielded handler that outlasts its max_wait doesn't hold up the next" {
  sim.allow_panics(1)
  started = midnight() - 15h
  set_clock(started)
  expect run(20s, :uncanceled, max_wait: 1s) == "the handler ran past its max_wait of 1s, sent"
  expect Mail.times() is [quick] and quick - started <= 11s
}

test "a shielded handler that finishes soon after its max_wait has sent, and the next follows" {
  started = midnight() - 15h
  set_clock(started)
  expect run(3s, :uncanceled, max_wait: 1s) == "sent, sent"
  expect Mail.times() == [started + 3s, started + 3s]
}

test "a cleanup that runs out of time isn't taken for a success" {
  sim.allow_panics(1)
  set_clock(midnight() - 15h)
  expect run(20s, :cleanup, max_wait: 1s) == "the handler ran past its max_wait of 1s, sent"
}

test "a cancel doesn't give more time to a handler that's past its max_wait" {
  sim.allow_panics(1)
  started = midnight() - 15h
  set_clock(started)
  expect tasks.limit_waits(3s, () => run(20s, :uncanceled, max_wait: 1s)) == "interrupted"
  expect Clock.now() - started == 5.5s
}

test "whatever a handler waits in, it's stopped at the first of its limits, and no sooner" (
  seed: u64,
) {
  var rng = random.new(seed)
  shield = Shield.all[rng.below(Shield.all.size)]
  if shield is not :unshielded { sim.allow_panics(1) }

  // These have different milliseconds, so that no two tie.
  wait = rng.below(20) * 1s + 2ms
  until_midnight = rng.below(30) * 1s + 4ms
  max_wait = rng.below(30) * 1s + 6ms
  until_cancel = rng.below(30) * 1s + 8ms

  // A shield gets 4.5 more seconds, but never past midnight.
  extra = if shield is :unshielded { 0s } else { 4.5s }
  limit = min(until_midnight, min(max_wait, until_cancel) + extra)

  started = midnight() - until_midnight
  set_clock(started)
  var sent = History()
  attempts = disclaimers.with_scheduler(Zone.new_utc(), (edit scheduler) => {
    scheduler.register("slow", [0], _ => send_after(wait, shield), max_wait: max_wait)
    tasks.limit_waits(until_cancel, () => scheduler.run_due(estate_left_to(["Sam"]), edit sent))
  })

  expect Mail.times().all(sent_at => sent_at < midnight())
  expect Clock.now() - started == min(wait, limit)
  expect Mail.times().size == if wait < limit { 1 } else { 0 }
  expect attempts is [attempt] and (attempt.outcome is :sent) == (wait < limit)
}

test "a shielded handler sends nothing if the machine sleeps until after the deadline" {
  shield = each(Shield.all)
  if shield is not :unshielded { sim.allow_panics(1) }
  set_clock(midnight() - 15h)
  Clock.jump_after(1.5s, 24h)

  // In one case the run has been canceled before the machine sleeps.
  expect tasks.limit_waits(each(1s, forever), () => run(3s, shield)) == "interrupted"
  expect Mail.times().is_empty()
}

test "of several runs at once, only the handlers that outlast midnight are stopped" {
  sim.allow_panics(2)
  set_clock(midnight() - 3s)
  waits = [1s, 20s, 2s, 4s]
  expect tasks.map(waits, wait => run(wait, :uncanceled))
    == ["sent, sent", "interrupted", "sent, sent", "interrupted"]
  expect Mail.times().size == 4
}

test "a run that's shielded itself lets a handler finish after a cancel, but not after midnight" {
  sim.allow_panics(1)
  (until_midnight, outcomes) = each((30s, "sent, sent"), (10s, "interrupted"))
  set_clock(midnight() - until_midnight)
  expect tasks.limit_waits(1s, () => tasks.uncanceled(forever, () => run(20s, :uncanceled)))
    == outcomes
}
