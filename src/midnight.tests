import tzdata
import ./helpers { date }

// These zones skip a day, change their clocks at or just after midnight, or are far from UTC.
test "each day ends where the next starts, and the last as the one before it did" {
  name = each(
    "Pacific/Apia",
    "America/St_Johns",
    "America/Santiago",
    "Pacific/Kiritimati",
    "America/Chicago",
  )
  office = tzdata.load(name) else panic("tzdata has {name}")
  days = date("2010-01-01").through(date("2012-01-01"))
  for i in 1..days.size {
    expect time_left(days[i - 1], office, office.start_of_day(days[i])) == 0s
  }

  last = date("9999-12-31")
  expect time_left(last, office, office.start_of_day(last)) == 24h
}
