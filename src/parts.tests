import ./helpers { date }

fn part(top: u64, bottom: fractions.Denominator, dated: Str) -> Part {
  Part { fraction: Fraction(top, bottom), dated: date(dated) }
}

test "parts add up, and are complete as of the latest, whichever is entered first" {
  var parts = Parts()
  for dated in each(
    ["2026-07-01", "2026-09-01", "2026-08-01"],
    ["2026-09-01", "2026-08-01", "2026-07-01"],
  ) {
    expect parts.completed_on() is none
    parts.add_timely(part(1, 3, dated))
  }

  expect parts.total == Fraction(1, 1) and parts.completed_on() == date("2026-09-01")
  expect parts.add_timely(part(1, 9, "2026-10-01")) fails :too_little_left(left)
    and left == Fraction(0, 1)
}

test "a repeated date is refused before an excess, and neither changes anything" {
  var parts = Parts()
  parts.add_timely(part(1, 4, "2026-07-01"))
  expect parts.add_timely(part(4, 5, "2026-07-01")) fails :duplicate_part(_)
  expect parts.add_timely(part(4, 5, "2026-07-02")) fails :too_little_left(left)
    and left == Fraction(3, 4)
  expect parts.total == Fraction(1, 4) and parts.timely == [part(1, 4, "2026-07-01")]
}

test "a late part is kept, and counts toward nothing" {
  var parts = Parts()
  parts.add_timely(part(1, 2, "2026-07-01"))
  parts.add_late(part(1, 2, "2027-03-01"))
  expect parts.total == Fraction(1, 2) and parts.completed_on() is none
  expect parts.late == [part(1, 2, "2027-03-01")]
}

test "a part is timely again when the deadline moves back to its day" {
  (first, second) = (part(1, 4, "2026-07-01"), part(3, 4, "2027-02-28"))
  var parts = Parts()
  parts.add_timely(first)
  parts.add_timely(second)

  shortened = parts.resplit("Ann", date("2027-02-27"))
  expect shortened.timely == [first] and shortened.late == [second]
  expect shortened.total == Fraction(1, 4) and shortened.completed_on() is none
  expect shortened.resplit("Ann", date("2027-02-28")) == parts
}

test "a part that becomes timely is a misfit if it repeats a date or goes above 1" {
  (timely, late) = (part(1, 2, "2026-07-01"), part(1, 4, "2027-03-01"))
  misfit = each(part(1, 8, "2027-03-01"), part(1, 3, "2027-03-03"))
  var parts = Parts()
  for entered in each([late, misfit], [misfit, late]) { parts.add_late(entered) }
  parts.add_timely(timely)

  expect parts.resplit("Ann", date("2027-03-03")) fails :misfit_part("Ann", dated)
    and dated == misfit.dated
}
