// Which reminders have gone out, and so which are due.

import json { Json }
import time { Date }
import ./deadlines { Deadline }

// Names one handler's reminders about one deadline.
pub data Series { estate: Text, deadline: Deadline, handler: Text }

// Save this between runs of the program, or each run will repeat the latest reminders. One History
// can serve many estates, as long as their names differ.
pub type History { last_sent: Map<Series, Date> }

pub History is Json { is_saved = true }

pub fn History.new() -> History { History { last_sent: Map() } }

// The day that the clock showed at the latest success.
pub spec fn sent_on(history: History, series: Series) -> Date? { history.last_sent.get(series) }

// True if both are one handler's reminders about the same heir or window, whatever dates they give.
pub spec fn have_same_topic(one: Series, other: Series) -> Bool {
  one.estate == other.estate
    and one.deadline.subject == other.deadline.subject
    and one.handler == other.handler
}

// Whatever was sent or loaded, only one date counts as given.
pub proof fn one_date_counts(history: History, one: Series, other: Series) {
  require have_same_topic(one, other) and one != other
  claim sent_on(history, one) is none or sent_on(history, other) is none
}

spec fn was_sent_between(history: History, series: Series, first_day: Int, last_day: Int) -> Bool {
  sent_on(history, series) is some(sent) and first_day <= sent.day_number() <= last_day
}

// A reminder falls due on each of the days that `days_before` counts back from the deadline, and
// stays due until one is sent. If several were missed, one makes up for them all. A success that's
// dated after tomorrow came from a wrong clock, so it doesn't count.
pub fn is_due(history: History, series: Series, days_before: [Size], today: Date) -> Bool {
  claim if today > series.deadline.date { not result }
  claim if was_sent_between(history, series, today.day_number(), today.day_number() + 1) {
    not result
  }

  // Whatever the History holds, only a success of today or tomorrow silences a reminder on its day.
  claim every lead in days_before {
    if today.day_number() + lead == series.deadline.date.day_number() {
      result
        or sent_on(history, series) is some(sent)
          and 0 <= sent.day_number() - today.day_number() <= 1
    }
  }

  claim result
    == (today <= series.deadline.date and any lead in days_before {
      due_day = series.deadline.date.day_number() - lead
      due_day <= today.day_number()
        and not was_sent_between(history, series, due_day, today.day_number() + 1)
    })

  if today > series.deadline.date { return false }
  last_sent = history.last_sent.get(series)
  tomorrow = today.day_number() + 1
  days_before.any(lead => {
    due_day = series.deadline.date.day_number() - lead
    is_covered = last_sent is some(sent) and due_day <= sent.day_number() <= tomorrow
    today.day_number() >= due_day and not is_covered
  })
}

pub fn record_sent(edit history: History, take series: Series, today: Date) {
  claim sent_on(history, old series) == today
  claim every other: Series {
    other == old series
      or sent_on(history, other)
        == if have_same_topic(other, old series) { none } else { sent_on(old history, other) }
  }

  history.last_sent[series] = today
}
