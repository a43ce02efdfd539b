// Runs the reminders through the last days of a deadline, while the mail loses and delays calls and
// the clock jumps.

import disclaimers { Attempt, Deadline, History }
import error
import tasks
import time { Date }
import zone { Zone }
import ../../src/helpers { estate_left_to }

port Mail {
  send() within 10h -> accepted
}

shared type Outbox {}

Outbox is Mail {
  fn send(self) -> Mail.send { :accepted }
}

with Mail = Outbox {}

fn days_until(date: Date) -> Int { date.day_number() - time.date(Clock.now()).day_number() }

fn mail(deadline: Date) {
  if days_until(deadline) < 0 { panic("a handler started after its deadline") }
  :accepted = Mail.send() else fail error.unavailable("the mail server didn't answer")
}

// Returns how many days were left at each success.
fn successes(attempts: [Attempt], deadline: Deadline) -> List<Size> {
  sent =
    attempts.filter(attempt => attempt.reminder.deadline == deadline and attempt.outcome is :sent)
  sent.map(attempt => attempt.reminder.days_left)
}

// A test's clock starts at 09:00 UTC on 2027-03-01, and the deadline is two days later.
test "whatever the mail does, no reminder is late or repeated, and a failed one is retried" {
  estate = estate_left_to(["Ann", "Bo"], died: "2026-06-03")
  var sent = History(), earlier = List<Attempt>()
  simulate(() => disclaimers.with_scheduler(Zone.new_utc(), (edit scheduler) => {
    scheduler.register(
      "email",
      [2, 0],
      reminder => mail(reminder.deadline.date),
      check_every: 1h,
      max_wait: forever,
    )
    for _ in 0..16 {
      days_left = days_until(estate.disclaimer_deadline)
      attempts = scheduler.run_due(estate, edit sent)

      // A run that spans two days may see either, so only the checks at the end cover it.
      if days_left == days_until(estate.disclaimer_deadline) {
        for deadline in estate.deadlines() {
          is_covered = successes(earlier, deadline).any(days => days == 0 or days_left > 0)
          was_tried = attempts.any(attempt => attempt.reminder.deadline == deadline)
          expect was_tried == (0 <= days_left <= 2 and not is_covered)
        }
      }

      earlier.append(attempts)
      _ = tasks.sleep(5h)
    }
  }))

  for deadline in estate.deadlines() {
    days_sent = successes(earlier, deadline)
    expect days_sent.count(days => days > 0) <= 1 and days_sent.count(days => days == 0) <= 1
  }
}
