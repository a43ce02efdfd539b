// One attempt to send a reminder. Each of these functions adds a limit, and calls the next:
//
//   run_with_clock_checks   cancels the rest once the clock shows midnight, as after a sleep
//   run_with_forced_stop    stops a handler that shields its waits from the other limits
//   run_until_midnight      ends the handler's waits when the time until midnight has run out
//   run_within_max_wait     ends them after its `max_wait`, and contains a panic or an endless loop
//   call_unless_too_late    reads the clock one last time
//   call_handler
//
// `cutoff` is the midnight that ends the deadline's day. src/allowances.stet says how long a
// handler may carry on past a limit.

part of disclaimers

import ./src/allowances
import ./src/watchdog

// `limit` is the time from `started` until midnight.
fn Registration.run_with_clock_checks(
  self,
  reminder: Reminder,
  started: Moment,
  limit: Duration,
) -> Outcome {
  claim before Registration.run_with_forced_stop(_, given, until) {
    given == reminder and until == started + limit
  }

  cutoff = started + limit
  (outcome, _) = tasks.race(
    () => @run_with_forced_stop(reminder, cutoff),
    () => watchdog.watch_clock_until(cutoff, @check_every),
  )

  outcome
}

// After its `max_wait` a handler has time to clean up, but after the cutoff it has none, since it
// might send then.
fn Registration.run_with_forced_stop(self, reminder: Reminder, cutoff: Moment) -> Outcome {
  claim before Registration.run_until_midnight(_, given, until) {
    given == reminder and until == cutoff
  }

  patience = @max_wait + allowances.cleanup_time
  watchdog.run(cutoff, patience, @check_every, () => {
    @run_until_midnight(reminder, cutoff)
  }) catch stop {
    if tasks.is_canceled() { return :interrupted }
    match stop {
      :overran => :failed(too_slow(@max_wait))
      :other(report) => :failed(why_stopped(report, @max_wait))
    }
  }
}

// This keeps a handler that started in time from waiting until it's too late, and sending then.
fn Registration.run_until_midnight(self, reminder: Reminder, cutoff: Moment) -> Outcome {
  claim before Registration.run_within_max_wait(_, given, until) {
    given == reminder and until == cutoff
  }

  // A handler may fail or panic just because its wait was canceled, so an interruption comes first.
  ending = tasks.within(cutoff - Clock.now(), () => @run_within_max_wait(reminder, cutoff))
  :whole(outcome) = ending else return :interrupted
  outcome
}

// The handler gets a task of its own, so that a panic or an endless loop ends only this attempt.
fn Registration.run_within_max_wait(self, reminder: Reminder, cutoff: Moment) -> Outcome {
  claim before Registration.call_unless_too_late(_, given, until) {
    given == reminder and until == cutoff
  }

  ending = tasks.within(@max_wait, () => {
    tasks.isolated(limits: computing_limits(), () => @call_unless_too_late(reminder, cutoff))
  }) catch stop {
    return if tasks.is_canceled() { :interrupted } else { :failed(why_stopped(stop, @max_wait)) }
  }

  :whole(outcome) = ending else return :failed(too_slow(@max_wait))
  outcome
}

fn Registration.call_unless_too_late(self, reminder: Reminder, cutoff: Moment) -> Outcome {
  claim before Registration.call_handler(_, given) {
    given == reminder and last Clock.now returned now and now < cutoff
  }

  // Starting a task lets others run, so the clock is read again. Nothing may wait or start a task
  // between this and the handler.
  if Clock.now() >= cutoff { return :interrupted }
  @call_handler(reminder)
}

// This is a function so that claims can name the call.
fn Registration.call_handler(self, reminder: Reminder) -> Outcome {
  @handler(reminder) catch e { return :failed(e) }
  :sent
}

// `stop_after_cancel` spares shielded work, so one stretch of computing has a limit too.
fn computing_limits() -> tasks.Limits {
  tasks.Limits {
    stop_after_cancel: allowances.time_to_stop,
    cpu: :per_slice(tasks.deadline_left() + allowances.time_to_stop),
  }
}

// The handler may have sent something before it was stopped.
fn why_stopped(stop: tasks.StopReport, max_wait: Duration) -> error.Error {
  match stop.reason {
    :panic | :memory => error.outcome_unknown("the handler panicked", :other, :app)
    :cpu => too_slow(max_wait)
    :canceled if stop.code is none => too_slow(max_wait)
    else => error.outcome_unknown("the handler was stopped: {stop.reason}", :other, :app)
  }
}

// The handler may have sent something before it was cut short.
fn too_slow(max_wait: Duration) -> error.Error {
  error.outcome_unknown("the handler ran past its max_wait of {max_wait}", :timed_out, :app)
}
