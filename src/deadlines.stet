// The calendar rules. A deadline is the last day on which something may still be done.

import json { Json }
import time { Date }

pub type Count = Int where it >= 1

// How long creditors have after a notice. The day of the notice isn't counted.
pub type Period = months(Count) | days(Count)

// The days on which creditors may present claims, including both ends.
pub data Window { opens: Date, closes: Date }

// What a deadline is for. Each case holds the name of its heir or its notice.
pub type Subject = disclaimer(Text) | creditor_window(Text)

pub data Deadline is Json { subject: Subject, date: Date }

pub Deadline is Shown {
  fn text(self) -> Text {
    match @subject {
      :disclaimer(heir) => "{heir} may disclaim until {@date}"
      :creditor_window(notice) => "the creditor window ({notice}) closes on {@date}"
    }
  }
}

// Returns none if the deadline would fall after the year 9999, where Date ends.
pub fn disclaimer_deadline(died: Date) -> Date? {
  claim (result is none) == (died.year == 9999 and died.month > 3)
  claim if result is some(deadline) { is_months_after(deadline, died, 9) and died < deadline }

  died.plus_months(9)
}

// Returns none if the window would close after the year 9999.
pub fn creditor_window(noticed: Date, period: Period) -> Window? {
  claim (result is none) == match period {
    :months(count) => noticed.year * 12 + noticed.month + count > 9999 * 12 + 12
    :days(count) =>
      noticed.day_number() + count > Date { year: 9999, month: 12, day: 31 }.day_number()
  }

  claim if result is some(window) {
    window.opens == noticed and match period {
      :months(count) => is_months_after(window.closes, noticed, count)
      :days(count) => window.closes.day_number() == noticed.day_number() + count
    }
  }

  closes = match period {
    :months(count) => noticed.plus_months(count)
    :days(count) => noticed.plus_days(count)
  }

  Window { opens: noticed, closes: try closes }
}

// True if `later` is the same day that many months on, or the last day of a month that lacks it.
pub spec fn is_months_after(later: Date, start: Date, months: Int) -> Bool {
  (later.year - start.year) * 12 + later.month - start.month == months
    and later.day == min(start.day, time.days_in_month(later.year, later.month))
}
