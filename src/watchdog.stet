// Stops work that carries on after it has been told to stop.
//
// Neither a cancel nor a time limit ends a wait inside `tasks.uncanceled` or `as_cleanup`. A panic
// in the same unit of work does, so a second task keeps watch, and panics if it has to.

import tasks
import ./allowances { cleanup_time, time_to_return, turns_to_return }

// Work `:overran` if the watch stopped it. A limit further out, as on memory, may stop it too.
pub type Stop = overran | other(tasks.StopReport)

shared port Work = Progress { finish, is_finished }

type Progress { changed: tasks.Notify, has_finished: Bool = false }

fn Progress.finish(edit self) {
  @has_finished = true
  @changed.wake_all()
}

fn Progress.is_finished(self) -> Bool { @has_finished }

// Runs `work`, and fails if it has to be stopped. That's after `patience`, or once this task is
// canceled and either `end` has come or `cleanup_time` has passed. So cancel this task at `end`.
// `work` has to contain its own panics, as `tasks.isolated` does.
pub fn run<R: Copy + Owned>(
  end: Moment,
  patience: Duration,
  check_every: Duration,
  work: concurrent fn() -> R,
) -> R fails Stop {
  tasks.isolated(() => {
    changed = tasks.Notify.new()
    with Work = Progress { changed } {
      (answer, _) = tasks.all(
        () => {
          answer = work()
          Work.finish()
          answer
        },
        () => keep_watch(changed, end, patience, check_every),
      )

      answer
    }
  }) catch report {
    // The work contains its own panics, so this one came from `keep_watch`.
    fail if report.reason is :panic { Stop.overran } else { Stop.other(report) }
  }
}

fn keep_watch(changed: tasks.Notify, end: Moment, patience: Duration, check_every: Duration) {
  started = Clock.monotonic()
  if changed.wait_until(patience, () => Work.is_finished()) { return }

  // If any patience is left, this task was canceled. It can only shield its waits for five seconds.
  time_left = min(patience - (Clock.monotonic() - started), cleanup_time)
  as_cleanup(() => {
    tasks.cancel_when(
      () => _ = changed.wait_until(time_left, () => Work.is_finished()),
      () => watch_clock_until(end, check_every),
    )

    allow_return()
  })

  if not Work.is_finished() { panic("a handler didn't stop when it was told to") }
}

fn allow_return() {
  tasks.limit_waits(time_to_return, () => {
    for _ in 0..turns_to_return {
      if Work.is_finished() or tasks.sleep(0s) is not :woke { break }
    }
  })
}

// A time limit doesn't count the time that the machine is asleep, or notice when its clock is set.
// This does, at its next check. `clock.sleep_until` would need another grant from every caller.
pub fn watch_clock_until(end: Moment, check_every: Duration) {
  while Clock.now() < end and tasks.sleep(min(check_every, end - Clock.now())) is :woke {}
}
