import ./helpers { date }

test disclaimer_deadline {
  date("2027-01-15") => date("2027-10-15")
  date("2027-04-01") => date("2028-01-01")
  date("2027-02-28") => date("2027-11-28")  // The end of one month needn't lead to another's.
  date("2026-12-31") => date("2027-09-30")
  date("2026-05-29") => date("2027-02-28")
  date("2027-05-31") => date("2028-02-29")
  date("2099-05-31") => date("2100-02-28")
  date("9999-03-31") => date("9999-12-31")
  date("9999-04-01") => none
}

test "a creditor window runs for its period from the notice" {
  opens = date("2026-10-31")
  expect creditor_window(opens, :months(4)) == Window { opens, closes: date("2027-02-28") }
  expect creditor_window(opens, :days(1)) == Window { opens, closes: date("2026-11-01") }
  expect creditor_window(opens, :days(120)) == Window { opens, closes: date("2027-02-28") }
}

test "a window can't outrun the calendar" {
  period = each(Period.months(Int.max_value()), Period.days(Int.max_value()))
  expect creditor_window(date("2027-01-01"), period) is none
}
