// Holds the firm's reminder handlers, and runs the ones that are due. attempts.stet has the limits
// on each call of a handler.

part of disclaimers

import error
import runs
import tasks
import zone { Zone }
import ./src/history { Series }
import ./src/midnight { has_ended, runs_out_with_day }

// `days_left` is 0 on the day of the deadline.
pub data Reminder { estate: Text, deadline: Deadline, days_left: Size }

pub Reminder is Shown {
  fn text(self) -> Text {
    "{@estate}: {@deadline} ({@days_left.with_noun("day", "days")} left)"
  }
}

// A handler fails to have its reminder tried again. One that panics has failed too.
pub type Handler = later fn(Reminder) fails error.Error

// A handler is `:interrupted` if its deadline passes while it waits, or the caller is canceled.
pub type Outcome = sent | failed(error.Error) | interrupted

pub data Attempt { handler: Text, reminder: Reminder, outcome: Outcome }

type Registration {
  name: Text,
  days_before: List<Size>,
  handler: Handler,
  check_every: Duration,
  max_wait: Duration,
}

pub type Scheduler { time_zone: Zone, registrations: List<Registration> = [] }

// Lends `work` a scheduler, whose handlers last until `work` ends. A deadline passes at the end of
// its day in `time_zone`.
pub fn with_scheduler<R: Owned, E>(
  time_zone: Zone,
  work: scope fn(edit Scheduler) -> R fails E,
) -> R fails E {
  runs.keeping(() => {
    var scheduler = Scheduler { time_zone }
    work(edit scheduler)
  })
}

// Has `handler` run that many days before each deadline, once for each number in `days_before`. A
// History knows the handler by `name`, so keep that the same from one run to the next. While the
// handler waits, the clock is read once per `check_every`, in case the machine has slept past the
// deadline. An attempt fails if it's still waiting after `max_wait`, so that the others get a turn.
pub fn Scheduler.register(
  edit self,
  name: Str,
  days_before: [Size],
  take handler: Handler,
  check_every: Duration = 1s,
  max_wait: Duration = 5m,
) fails Refusal {
  require check_every > 0s and max_wait > 0s
  claim fails == (days_before.is_empty() or (old @registrations).any(other => other.name == name))

  // All that was given is kept, after the handlers that came before.
  claim identical(
    @registrations,
    if fails {
      old @registrations
    } else {
      old @registrations
        + [Registration { name, days_before, handler: old handler, check_every, max_wait }]
    },
  )
  claim identical(@time_zone, old @time_zone)

  if days_before.is_empty() { fail Refusal.no_reminder_days(name) }
  if @registrations.any(other => other.name == name) { fail Refusal.duplicate_handler(name) }
  @registrations.push(Registration { name, days_before, handler, check_every, max_wait })
}

// Runs each reminder that's due, the nearest deadline first, and returns how each went. One that
// isn't sent stays due, so the next call tries it again, unless its deadline has passed.
pub fn Scheduler.run_due(self, estate: Estate, edit sent: History) -> List<Attempt>
    uses Clock, tasks {
  claim before Registration.run_with_clock_checks(_, reminder, started, limit) {
    reminder.estate == estate.name
      and estate.is_deadline(reminder.deadline)
      and Clock.now returned started
      and @time_zone.to_local(started).date <= reminder.deadline.date
      and not has_ended(reminder.deadline.date, started, @time_zone)
      and runs_out_with_day(limit, started, reminder.deadline.date, @time_zone)
  }

  // Unless it's canceled, a run comes to every handler for every deadline.
  claim is_canceled returned true or every deadline in estate.deadlines() {
    every registration in @registrations {
      Registration.run_if_due(series: Series {
        estate: estate.name,
        deadline,
        handler: registration.name,
      }) called
    }
  }

  // No call of a handler goes around the checks on the time, or runs outside a task of its own.
  claim never uses Registration.run_with_forced_stop except [Registration.run_with_clock_checks]
  claim never uses Registration.run_until_midnight except [Registration.run_with_forced_stop]
  claim never uses Registration.run_within_max_wait except [Registration.run_until_midnight]
  claim never uses Registration.call_unless_too_late except [Registration.run_within_max_wait]
  claim never uses Registration.call_handler except [Registration.call_unless_too_late]

  history.build_index(edit sent)
  var attempts = List<Attempt>()
  for deadline in estate.deadlines() {
    for registration in @registrations {
      if is_canceled() { return attempts }
      series = Series { estate: estate.name, deadline, handler: registration.name }
      if registration.run_if_due(series, @time_zone, edit sent) is some(attempt) {
        attempts.push(attempt)
      }
    }
  }

  attempts
}

// A claim can't ask about the calls of `tasks.is_canceled` itself.
fn is_canceled() -> Bool { tasks.is_canceled() }

// This reads the clock for itself, since the handlers before it may have run past midnight.
fn Registration.run_if_due(self, series: Series, time_zone: Zone, edit sent: History) -> Attempt? {
  proved require history.has_index(sent)
  claim history.has_index(sent)

  claim before Registration.run_with_clock_checks(_, reminder, started, limit) {
    Clock.now returned started
      and time_zone.to_local(started).date <= reminder.deadline.date
      and not has_ended(reminder.deadline.date, started, time_zone)
      and runs_out_with_day(limit, started, reminder.deadline.date, time_zone)
  }

  // The handler is told the truth, and the attempt reports what it was told.
  claim before Registration.run_with_clock_checks(_, reminder, started, _) {
    today = time_zone.to_local(started).date
    reminder.estate == series.estate
      and reminder.deadline == series.deadline
      and today.day_number() + reminder.days_left == series.deadline.date.day_number()
  }

  claim if result is some(attempt) {
    attempt.handler == @name
      and Registration.run_with_clock_checks(reminder: attempt.reminder) called
  }

  claim if not (result is some(attempt) and attempt.outcome is :sent) { identical(sent, old sent) }

  // A success ends those that gave this heir or window another date, and touches nothing else.
  claim every other: Series {
    is_replaced = result is some(attempt)
      and attempt.outcome is :sent
      and history.have_same_topic(other, series)
    other == series
      or history.sent_on(sent, other)
        == if is_replaced { none } else { history.sent_on(old sent, other) }
  }

  // The handler is tried exactly when it's due, and a success isn't repeated that day.
  claim Registration.run_with_clock_checks.calls.size == if result is none { 0 } else { 1 }
  claim any Clock.now returned now {
    today = time_zone.to_local(now).date
    is_in_time = every moment: Moment {
      if moment <= now { not has_ended(series.deadline.date, moment, time_zone) }
    }

    (result is not none) == (is_in_time and history.is_owed(old sent, series, @days_before, today))
      and if result is some(attempt) and attempt.outcome is :sent {
        history.sent_on(sent, series) == today
      }
  }

  now = Clock.now()
  today = time_zone.to_local(now).date
  if not history.is_due(sent, series, @days_before, today) { return none }

  // After 9999, `today` stays at the calendar's last day.
  limit = midnight.time_left(series.deadline.date, time_zone, now)
  if limit <= 0s { return none }

  days_left = series.deadline.date.day_number() - today.day_number()
  reminder = Reminder { estate: series.estate, deadline: series.deadline, days_left }
  outcome = @run_with_clock_checks(reminder, now, limit)
  if outcome is :sent { history.record_sent(edit sent, series, today) }
  Attempt { handler: @name, reminder, outcome }
}
