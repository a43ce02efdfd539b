// Runs handlers that break in ways that only the built package shows, and then one that works.

import disclaimers { Attempt, Estate, Fraction, Gift, Heir, History }
import time { Date }
import zone { Zone }

// allow(may-not-terminate): it's meant to run out of stack
fn bottomless(depth: Int) -> Int {
  if depth < 0 { 0 } else { bottomless(depth + 1) / 2 + bottomless(depth + 2) }
}

// Repeats `step` for far longer than a handler is allowed, and yet lets this script end.
fn keep_doing(step: fn()) {
  started = Clock.monotonic()
  while Clock.monotonic() - started < 30s { step() }
  panic("the handler was never stopped")
}

fn describe(attempt: Attempt) -> Text {
  match attempt.outcome {
    :sent => "sent"
    :failed(e) => "{e.reason}"
    :interrupted => "interrupted"
  }
}

fn main() {
  will = [Gift { share: Fraction(1, 1), takers: ["Sam"] }]
  estate = Estate("Okafor", time.date(Clock.now()), [Heir { name: "Sam" }], will)

  var sent = History()
  outcomes = disclaimers.with_scheduler(Zone.new_utc(), (edit scheduler) => {
    scheduler.register("panic", [365], _ => panic("the handler has a bug"))
    scheduler.register("index", [365], due => Console.print("{due.estate[due.days_left]}"))
    scheduler.register("stack", [365], due => Console.print("{bottomless(due.days_left)}"))
    scheduler.register("memory", [365], due => Console.print(due.estate.repeat(1 << 44)))
    scheduler.register("computes", [365], _ => keep_doing(() => {}), max_wait: 1s)
    scheduler.register("works", [365], _ => {})
    scheduler.run_due(estate, edit sent).map(describe)
  })

  expected: List<Text> = [
    "the handler panicked",
    "the handler panicked",
    "the handler panicked",
    "the handler panicked",
    "the handler ran past its max_wait of 1s",
    "sent",
  ]

  if outcomes != expected { panic("the outcomes were {outcomes}") }
}
