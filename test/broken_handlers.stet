// Runs handlers that break in ways that only the built package shows, and then one that works.

import disclaimers { Estate, Fraction, Gift, Heir, History, Reminder }
import tasks
import time { Date }
import zone { Zone }
import /tests/outcomes { describe }

// allow(may-not-terminate): it's meant to run out of stack
fn bottomless(depth: Int) -> Int {
  if depth < 0 { 0 } else { bottomless(depth + 1) / 2 + bottomless(depth + 2) }
}

// Repeats `step` for far longer than a handler is allowed, and yet lets this script end.
fn keep_doing(step: fn()) {
  started = Clock.monotonic()
  while Clock.monotonic() - started < 30s { step() }
}

table Fault         | outcome: Str {
  panics            | "the handler panicked"
  fails_a_guard     | "the handler panicked"
  uses_up_stack     | "the handler panicked"
  uses_up_memory    | "the handler panicked"
  ignores_cancel    | "the handler ran past its max_wait of 1s"
  computes          | "the handler ran past its max_wait of 1s"
  computes_in_tasks | "the handler ran past its max_wait of 1s"
  waits_shielded    | "the handler ran past its max_wait of 1s"
  computes_shielded | "the handler ran past its max_wait of 1s"
}

fn misbehave(fault: Fault, reminder: Reminder) {
  match fault {
    :panics => panic("the handler has a bug")
    :fails_a_guard => Console.print("{reminder.estate[reminder.days_left]}")
    :uses_up_stack => Console.print("{bottomless(reminder.days_left)}")
    :uses_up_memory => Console.print(reminder.estate.repeat(1 << 44))
    :ignores_cancel => keep_doing(() => _ = tasks.sleep(1s))
    :computes => keep_doing(() => {})
    :computes_in_tasks => tasks.each_index(2, _ => keep_doing(() => {}))
    :waits_shielded => tasks.uncanceled(forever, () => _ = tasks.sleep(30s))
    :computes_shielded => tasks.uncanceled(forever, () => keep_doing(() => {}))
  }
}

fn main() {
  will = [Gift { share: Fraction(1, 1), takers: ["Sam"] }]
  estate = Estate("Okafor", time.date(Clock.now()), [Heir { name: "Sam" }], will)

  for fault in Fault.all {
    var sent = History()
    started = Clock.monotonic()
    outcomes = disclaimers.with_scheduler(Zone.new_utc(), (edit scheduler) => {
      scheduler.register("broken", [365], reminder => misbehave(fault, reminder), max_wait: 1s)
      scheduler.register("works", [365], _ => {})
      describe(scheduler.run_due(estate, edit sent))
    })

    if Clock.monotonic() - started >= 30s { panic("the handler that {fault} wasn't stopped") }
    if outcomes != "{fault.outcome}, sent" { panic("the handler that {fault} gave {outcomes}") }
  }
}
