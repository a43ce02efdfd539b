// Which reminders have gone out, and so which are due.

import json { Json }
import time { Date }
import ./deadlines { Deadline, Subject }

// Names one handler's reminders about one deadline.
pub data Series { estate: Text, deadline: Deadline, handler: Text }

// Names one handler's reminders about one heir or window, whatever dates they give.
data Topic { estate: Text, subject: Subject, handler: Text }

fn Series.topic(self) -> Topic {
  Topic { estate: @estate, subject: @deadline.subject, handler: @handler }
}

// Save this between runs of the program, or each run will repeat the latest reminders. One History
// can serve many estates, as long as their names differ.
pub type History {
  // The day of each success. This is all that's saved.
  last_sent: Map<Series, Date>,
  // An index, which finds a topic's latest success in `last_sent` by the date that it gave. No
  // other success counts.
  last_given: Map<Topic, Date> = Map(),
}

// One map by topic would be simpler. But importers record this type as one that they save, so each
// would have to run `stet accept` after any change to its fields, or to how it's read. That's why a
// History is loaded without its index, and `build_index` adds it afterward.
pub History is Json {
  is_saved = true
  skip last_given
}

pub fn History.new() -> History { History { last_sent: Map() } }

// Every success adds to the index, and nothing takes from it. So it's only empty beside some
// successes in a History that has just been loaded.
pub fn has_index(history: History) -> Bool {
  history.last_sent.is_empty() or not history.last_given.is_empty()
}

// Does nothing if the History has its index. Earlier versions saved several dates for a topic. Only
// one that was sent after all the others is kept.
pub fn build_index(edit history: History) {
  claim has_index(history)

  if has_index(history) { return }

  var by_topic = Map<Topic, List<(Series, Date)>>()
  for series, sent in history.last_sent {
    by_topic.get_or_insert(series.topic(), []).push((series, sent))
  }

  history = History()
  for _, successes in by_topic {
    (series, latest) = successes.max_by(((_, sent)) => sent) else panic("each topic has a success")
    is_tie = successes.count(((_, sent)) => sent == latest) > 1
    if not is_tie { record_sent(edit history, series, latest) }
  }
}

// The day that the clock showed at the latest success, or none if that gave another date.
pub spec fn sent_on(history: History, series: Series) -> Date? {
  if history.last_given.get(series.topic()) != series.deadline.date { return none }
  history.last_sent.get(series)
}

// True if both are one handler's reminders about the same heir or window, whatever dates they give.
pub spec fn have_same_topic(one: Series, other: Series) -> Bool {
  one.estate == other.estate
    and one.deadline.subject == other.deadline.subject
    and one.handler == other.handler
}

// Whatever was sent or loaded, only one date counts as given.
pub proof fn one_date_counts(history: History, one: Series, other: Series) {
  require have_same_topic(one, other) and one != other
  claim sent_on(history, one) is none or sent_on(history, other) is none
}

spec fn was_sent_between(history: History, series: Series, first_day: Int, last_day: Int) -> Bool {
  sent_on(history, series) is some(sent) and first_day <= sent.day_number() <= last_day
}

// A reminder falls due on each of the days that `days_before` counts back from the deadline, and
// stays due until one is sent. If several were missed, one makes up for them all. A success that's
// dated after tomorrow came from a wrong clock, so it doesn't count.
pub spec fn is_owed(history: History, series: Series, days_before: [Size], today: Date) -> Bool {
  today <= series.deadline.date and any lead in days_before {
    due_day = series.deadline.date.day_number() - lead
    due_day <= today.day_number()
      and not was_sent_between(history, series, due_day, today.day_number() + 1)
  }
}

// Without its index, a History would seem to hold no success. So a caller has to prove that it's
// there, and one that forgets `build_index` can't be released.
pub fn is_due(history: History, series: Series, days_before: [Size], today: Date) -> Bool {
  proved require has_index(history)
  claim result == is_owed(history, series, days_before, today)

  if today > series.deadline.date { return false }
  was_given = history.last_given.get(series.topic()) == series.deadline.date
  last_sent = if was_given { history.last_sent.get(series) } else { none }
  tomorrow = today.day_number() + 1
  days_before.any(lead => {
    due_day = series.deadline.date.day_number() - lead
    is_covered = last_sent is some(sent) and due_day <= sent.day_number() <= tomorrow
    today.day_number() >= due_day and not is_covered
  })
}

// The success takes the place of the topic's last one.
pub fn record_sent(edit history: History, take series: Series, today: Date) {
  proved require has_index(history)
  claim has_index(history) and sent_on(history, old series) == today
  claim every other: Series {
    other == old series
      or sent_on(history, other)
        == if have_same_topic(other, old series) { none } else { sent_on(old history, other) }
  }

  topic = series.topic()
  if history.last_given.get(topic) is some(date) and date != series.deadline.date {
    _ = history.last_sent.swap_remove(Series {
      ..series,
      deadline: Deadline { ..series.deadline, date },
    })
  }

  history.last_given[topic] = series.deadline.date
  history.last_sent[series] = today
}
