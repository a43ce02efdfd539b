// Holds the firm's reminder handlers, and runs the ones that are due.

part of disclaimers

import error
import runs
import tasks
import zone { Zone }
import ./src/history { Series }
import ./src/midnight { has_ended, runs_out_with_day }
import ./src/watchdog

// `days_left` is 0 on the day of the deadline.
pub data Reminder { estate: Text, deadline: Deadline, days_left: Size }

pub Reminder is Shown {
  fn text(self) -> Text {
    "{@estate}: {@deadline} ({@days_left.with_noun("day", "days")} left)"
  }
}

// A handler fails to have its reminder tried again. One that panics has failed too.
pub type Handler = later fn(Reminder) fails error.Error

// A handler is `:interrupted` if its deadline passes while it waits, or the caller is canceled.
pub type Outcome = sent | failed(error.Error) | interrupted

pub data Attempt { handler: Text, reminder: Reminder, outcome: Outcome }

type Registration {
  name: Text,
  days_before: List<Size>,
  handler: Handler,
  check_every: Duration,
  max_wait: Duration,
}

pub type Scheduler { time_zone: Zone, registrations: List<Registration> = [] }

// Lends `work` a scheduler, whose handlers last until `work` ends. A deadline passes at the end of
// its day in `time_zone`.
pub fn with_scheduler<R: Owned, E>(
  time_zone: Zone,
  work: scope fn(edit Scheduler) -> R fails E,
) -> R fails E {
  runs.keeping(() => {
    var scheduler = Scheduler { time_zone }
    work(edit scheduler)
  })
}

// Has `handler` run that many days before each deadline, once for each number in `days_before`. A
// History knows the handler by `name`, so keep that the same from one run to the next. While the
// handler waits, the clock is read once per `check_every`, in case the machine has slept past the
// deadline. An attempt fails if it's still waiting after `max_wait`, so that the others get a turn.
pub fn Scheduler.register(
  edit self,
  name: Str,
  days_before: [Size],
  take handler: Handler,
  check_every: Duration = 1s,
  max_wait: Duration = 5m,
) fails Refusal {
  require check_every > 0s and max_wait > 0s
  claim fails == (days_before.is_empty() or (old @registrations).any(other => other.name == name))

  // All that was given is kept, after the handlers that came before.
  claim identical(
    @registrations,
    if fails {
      old @registrations
    } else {
      old @registrations
        + [Registration { name, days_before, handler: old handler, check_every, max_wait }]
    },
  )
  claim identical(@time_zone, old @time_zone)

  if days_before.is_empty() { fail Refusal.no_reminder_days(name) }
  if @registrations.any(other => other.name == name) { fail Refusal.duplicate_handler(name) }
  @registrations.push(Registration { name, days_before, handler, check_every, max_wait })
}

// Runs each reminder that's due, the nearest deadline first, and returns how each went. One that
// isn't sent stays due, so the next call tries it again, unless its deadline has passed.
pub fn Scheduler.run_due(self, estate: Estate, edit sent: History) -> List<Attempt>
    uses Clock, tasks {
  claim before Registration.run_within(_, reminder, started, limit) {
    reminder.estate == estate.name
      and estate.is_deadline(reminder.deadline)
      and Clock.now returned started
      and @time_zone.to_local(started).date <= reminder.deadline.date
      and not has_ended(reminder.deadline.date, started, @time_zone)
      and runs_out_with_day(limit, started, reminder.deadline.date, @time_zone)
  }

  // Unless it's canceled, a run comes to every handler for every deadline.
  claim is_canceled returned true or every deadline in estate.deadlines() {
    every registration in @registrations {
      Registration.run_if_due(series: Series {
        estate: estate.name,
        deadline,
        handler: registration.name,
      }) called
    }
  }

  // No call of a handler goes around the checks on the time, or runs outside a task of its own.
  claim never uses Registration.run_watched except [Registration.run_within]
  claim never uses Registration.outcome_before except [Registration.run_watched]
  claim never uses Registration.run_isolated except [Registration.outcome_before]
  claim never uses Registration.call_before except [Registration.run_isolated]
  claim never uses Registration.call_handler except [Registration.call_before]

  history.restore(edit sent)
  var attempts = List<Attempt>()
  for deadline in estate.deadlines() {
    for registration in @registrations {
      if is_canceled() { return attempts }
      series = Series { estate: estate.name, deadline, handler: registration.name }
      if registration.run_if_due(series, @time_zone, edit sent) is some(attempt) {
        attempts.push(attempt)
      }
    }
  }

  attempts
}

// A claim can't ask about the calls of `tasks.is_canceled` itself.
fn is_canceled() -> Bool { tasks.is_canceled() }

// This reads the clock for itself, since the handlers before it may have run past midnight.
fn Registration.run_if_due(self, series: Series, time_zone: Zone, edit sent: History) -> Attempt? {
  claim before Registration.run_within(_, reminder, started, limit) {
    Clock.now returned started
      and time_zone.to_local(started).date <= reminder.deadline.date
      and not has_ended(reminder.deadline.date, started, time_zone)
      and runs_out_with_day(limit, started, reminder.deadline.date, time_zone)
  }

  // The handler is told the truth, and the attempt reports what it was told.
  claim before Registration.run_within(_, reminder, started, _) {
    today = time_zone.to_local(started).date
    reminder.estate == series.estate
      and reminder.deadline == series.deadline
      and today.day_number() + reminder.days_left == series.deadline.date.day_number()
  }

  claim if result is some(attempt) {
    attempt.handler == @name and Registration.run_within(reminder: attempt.reminder) called
  }

  claim if not (result is some(attempt) and attempt.outcome is :sent) { identical(sent, old sent) }

  // A success ends those that gave this heir or window another date, and touches nothing else.
  claim every other: Series {
    is_replaced = result is some(attempt)
      and attempt.outcome is :sent
      and history.have_same_topic(other, series)
    other == series
      or history.sent_on(sent, other)
        == if is_replaced { none } else { history.sent_on(old sent, other) }
  }

  // The handler is tried exactly when it's due, and a success isn't repeated that day.
  claim Registration.run_within.calls.size == if result is none { 0 } else { 1 }
  claim any Clock.now returned now {
    today = time_zone.to_local(now).date
    is_in_time = every moment: Moment {
      if moment <= now { not has_ended(series.deadline.date, moment, time_zone) }
    }

    (result is not none) == (is_in_time and history.is_due(old sent, series, @days_before, today))
      and if result is some(attempt) and attempt.outcome is :sent {
        history.sent_on(sent, series) == today
      }
  }

  now = Clock.now()
  today = time_zone.to_local(now).date
  if not history.is_due(sent, series, @days_before, today) { return none }

  // After 9999, `today` stays at the calendar's last day.
  limit = midnight.time_left(series.deadline.date, time_zone, now)
  if limit <= 0s { return none }

  days_left = series.deadline.date.day_number() - today.day_number()
  reminder = Reminder { estate: series.estate, deadline: series.deadline, days_left }
  outcome = @run_within(reminder, now, limit)
  if outcome is :sent { history.record_sent(edit sent, series, today) }
  Attempt { handler: @name, reminder, outcome }
}

// The limit keeps a handler that started in time from waiting until it's too late, and sending
// then.
fn Registration.run_within(self, reminder: Reminder, started: Moment, limit: Duration) -> Outcome {
  claim before Registration.run_watched(_, given, until) {
    given == reminder and until == started + limit
  }

  end = started + limit
  (outcome, _) = tasks.race(
    () => @run_watched(reminder, end),
    () => watchdog.watch_clock_until(end, @check_every),
  )

  outcome
}

// A handler that shields its waits is stopped by force. After its `max_wait` it has time to clean
// up, but after `end` it has none, since it might send then.
fn Registration.run_watched(self, reminder: Reminder, end: Moment) -> Outcome {
  claim before Registration.outcome_before(_, given, until) { given == reminder and until == end }

  patience = @max_wait + watchdog.cleanup_time
  watchdog.run(end, patience, @check_every, () => @outcome_before(reminder, end)) catch stop {
    if tasks.is_canceled() { return :interrupted }
    :failed(if stop.reason is :panic { too_slow(@max_wait) } else { why_stopped(stop, @max_wait) })
  }
}

fn Registration.outcome_before(self, reminder: Reminder, end: Moment) -> Outcome {
  claim before Registration.run_isolated(_, given, until) { given == reminder and until == end }

  // A handler may fail or panic just because its wait was canceled, so an interruption comes first.
  ending = tasks.within(end - Clock.now(), () => @run_isolated(reminder, end))
  :whole(outcome) = ending else return :interrupted
  outcome
}

// Code that doesn't wait never notices a time limit, so it's stopped from outside. This leaves room
// for a handler's cleanups.
const time_to_stop = 10s

// `stop_after_cancel` spares shielded work, so one stretch of computing has a limit too.
fn handler_limits() -> tasks.Limits {
  tasks.Limits {
    stop_after_cancel: time_to_stop,
    cpu: :per_slice(tasks.deadline_left() + time_to_stop),
  }
}

// The handler gets a task of its own, so that a panic or an endless loop ends only this attempt.
fn Registration.run_isolated(self, reminder: Reminder, end: Moment) -> Outcome {
  claim before Registration.call_before(_, given, until) { given == reminder and until == end }

  ending = tasks.within(@max_wait, () => {
    tasks.isolated(limits: handler_limits(), () => @call_before(reminder, end))
  }) catch stop {
    return if tasks.is_canceled() { :interrupted } else { :failed(why_stopped(stop, @max_wait)) }
  }

  :whole(outcome) = ending else return :failed(too_slow(@max_wait))
  outcome
}

fn Registration.call_before(self, reminder: Reminder, end: Moment) -> Outcome {
  claim before Registration.call_handler(_, given) {
    given == reminder and last Clock.now returned now and now < end
  }

  // Starting a task lets others run, so the clock is read again. Nothing may wait or start a task
  // between this and the handler.
  if Clock.now() >= end { return :interrupted }
  @call_handler(reminder)
}

fn Registration.call_handler(self, reminder: Reminder) -> Outcome {
  @handler(reminder) catch e { return :failed(e) }
  :sent
}

// The handler may have sent something before it was stopped.
fn why_stopped(stop: tasks.StopReport, max_wait: Duration) -> error.Error {
  match stop.reason {
    :panic | :memory => error.outcome_unknown("the handler panicked", :other, :app)
    :cpu => too_slow(max_wait)
    :canceled if stop.code is none => too_slow(max_wait)
    else => error.outcome_unknown("the handler was stopped: {stop.reason}", :other, :app)
  }
}

// The handler may have sent something before it was cut short.
fn too_slow(max_wait: Duration) -> error.Error {
  error.outcome_unknown("the handler ran past its max_wait of {max_wait}", :timed_out, :app)
}
