// When a deadline's day ends in a time zone.

import time { Date }
import zone { Zone }

// Returns how long it is until `deadline` ends. That's zero or less once it has.
pub fn time_left(deadline: Date, time_zone: Zone, now: Moment) -> Duration {
  claim runs_out_with_day(result, now, deadline, time_zone)

  // `Zone.start_of_day` needs the next day, which 9999-12-31 doesn't have. So this tries each of
  // the zone's offsets in turn, from a time at which it can't yet be midnight anywhere.
  midnight_utc = deadline.start_of_day() + 24h
  var since = midnight_utc - 8 * 24h
  loop {
    invariant every earlier: Moment {
      if earlier < since { not has_ended(deadline, earlier, time_zone) }
    }

    end = max(since, midnight_utc - 1s * time_zone.offset_at(since).seconds)
    change = time_zone.next_change(since) else return end - now
    if end < change { return end - now }
    since = change
  }
}

// True if `limit`, counted from `now`, ends at the first instant at which `day` has ended.
pub spec fn runs_out_with_day(limit: Duration, now: Moment, day: Date, time_zone: Zone) -> Bool {
  has_ended(day, now + limit, time_zone) and every earlier: Moment {
    if earlier < now + limit { not has_ended(day, earlier, time_zone) }
  }
}

// This goes by what the zone's clocks show, and not by a Date, since there's none after 9999.
pub spec fn has_ended(day: Date, now: Moment, time_zone: Zone) -> Bool {
  // Wherever the calendar has a later day, that's the same as the local date's being later.
  claim if 0 < day.year < 9999 and time.min_millis <= now.ms() <= time.max_millis {
    result == (time_zone.to_local(now).date > day)
  }

  now + 1s * time_zone.offset_at(now).seconds >= day.start_of_day() + 24h
}
