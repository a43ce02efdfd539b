// Runs several handlers for two estates through random days, entries, corrections, failures and
// wrong clocks, and compares each run with a checklist that has a line for every reminder.

import clock { FakeClock }
import disclaimers { Deadline, History, Reminder }
import error
import json
import random
import time { Date }
import zone { Zone }
import ../../src/helpers { estate_left_to }

port Mail {
  send(handler: Str, reminder: Reminder) -> Bool
}

// Loses about a third of what it's given.
shared type Outbox { rng: random.Rng, calls: List<Call> = [] }
data Call { handler: Text, reminder: Reminder, is_sent: Bool }

Outbox is Mail {
  fn send(edit self, handler: Str, reminder: Reminder) -> Bool {
    is_sent = @rng.below(3) > 0
    @calls.push(Call { handler, reminder, is_sent })
    is_sent
  }
}

fn mail(handler: Str, reminder: Reminder) {
  if not Mail.send(handler, reminder) { fail error.unavailable("the mail server is down") }
}

const heirs: List<Text> = ["Ann", "Bo", "Cy"]

// A test's clock starts on 2027-03-01, and the deadline for disclaimers is nine days later.
const died = "2026-06-10"

// Mostly returns fewer than `usual`, so that days coincide, and sometimes up to three years.
fn some_days(usual: Size, edit rng: random.Rng) -> Size {
  rng.below(if rng.below(8) == 0 { 1_100 } else { usual })
}

data Line { estate: Text, deadline: Deadline, handler: Text, days_before: Size }

// Returns the lines whose day has come.
fn lines_reached(reminder: Reminder, handler: Str, days_before: [Size]) -> List<Line> {
  reached = days_before.filter(days => reminder.days_left <= days)
  reached.map(days => Line {
    estate: reminder.estate,
    deadline: reminder.deadline,
    handler,
    days_before: days,
  })
}

// Each line that has been ticked off, with the day that the clock showed.
data Checklist { ticks: Map<Line, Date> = Map() }

fn Checklist.is_ticked(self, line: Line, today: Date) -> Bool {
  @ticks.get(line) is some(dated) and dated.day_number() <= today.day_number() + 1
}

// A success replaces that handler's earlier ticks for the same heir or window, whatever their date.
fn Checklist.tick(edit self, call: Call, days_before: [Size], today: Date) {
  @ticks.retain(
    (line, _) => (line.estate, line.deadline.subject, line.handler)
      != (call.reminder.estate, call.reminder.deadline.subject, call.handler)
  )
  for line in lines_reached(call.reminder, call.handler, days_before) { @ticks[line] = today }
}

test "each run tries exactly the reminders that are owed" (seed: u64)
    with Mail = Outbox { rng: random.new(seed) }, Clock = FakeClock.new() {
  var rng = random.new(~seed)
  var estates = [estate_left_to(heirs, "Moss", died), estate_left_to(heirs, "Nash", died)]
  var sent = History(), checklist = Checklist {}, handlers = Map<Text, List<Size>>()
  for name in 0..=rng.below(5) {
    handlers["{name}"] = List.filled_by(1 + rng.below(8), _ => some_days(12, edit rng))
  }

  disclaimers.with_scheduler(Zone.new_utc(), (edit scheduler) => {
    for name, days_before in handlers {
      scheduler.register(name, days_before, reminder => mail(name, reminder))
    }

    for step in 0..30 {
      edit estate = estates[rng.below(2)]
      days_wrong = if rng.below(6) == 0 { rng.below(13) - 4 } else { 0 }
      Clock.ms += (days_wrong * 24h).ms()
      today = time.date(Clock.now())
      match rng.below(8) {
        0 => _ = estate.disclaim(heirs[rng.below(3)], today)
        1 => _ = estate.add_notice("{step}", today, :days(1 + some_days(6, edit rng)))
        2 => sent = json.decode<History>(json.encode(sent))
        3 => _ = estate.correct_death(Date { year: 2026, month: 6, day: 7 + rng.below(7) })
        4 => if rng.below(3) == 0 { estate = estate_left_to(heirs, copy estate.name, died) }
        else => {}
      }

      var due = List<(Text, Reminder)>()
      for deadline in estate.deadlines() {
        days_left = Size.of(deadline.date.day_number() - today.day_number()) else continue
        reminder = Reminder { estate: estate.name, deadline, days_left }
        for name, days_before in handlers {
          lines = lines_reached(reminder, name, days_before)
          if lines.any(line => not checklist.is_ticked(line, today)) { due.push((name, reminder)) }
        }
      }

      Mail.calls.clear()
      attempts = scheduler.run_due(estate, edit sent)
      expect Mail.calls.map(call => (call.handler, call.reminder)) == due
      expect attempts.map(attempt => Call {
        handler: attempt.handler,
        reminder: attempt.reminder,
        is_sent: attempt.outcome is :sent,
      }) == Mail.calls

      for call in Mail.calls {
        if call.is_sent { checklist.tick(call, handlers[call.handler], today) }
      }

      Clock.ms += (rng.below(3) * rng.below(30) * 1h - days_wrong * 24h).ms()
    }
  })
}
