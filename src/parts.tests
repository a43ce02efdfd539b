import ./helpers { date }

fn part(top: u64, bottom: fractions.Denominator, dated: Str) -> Part {
  Part { fraction: Fraction(top, bottom), dated: date(dated) }
}

test "parts add up, and are complete as of the latest, whichever is entered first" {
  var parts = Parts()
  for dated in each(
    ["2026-07-01", "2026-09-01", "2026-08-01"],
    ["2026-09-01", "2026-08-01", "2026-07-01"],
  ) {
    expect parts.completed_on() is none
    parts.add(part(1, 3, dated))
  }

  expect parts.total == Fraction(1, 1) and parts.completed_on() == date("2026-09-01")
  expect parts.add(part(1, 9, "2026-10-01")) fails :too_little_left(left) and left == Fraction(0, 1)
}

test "a repeated date is refused before an excess, and neither changes anything" {
  var parts = Parts()
  parts.add(part(1, 4, "2026-07-01"))
  expect parts.add(part(4, 5, "2026-07-01")) fails :duplicate_part(_)
  expect parts.add(part(4, 5, "2026-07-02")) fails :too_little_left(left) and left == Fraction(3, 4)
  expect parts.total == Fraction(1, 4) and parts.counted == [part(1, 4, "2026-07-01")]
}

test "a part that's set aside is kept, and counts toward nothing" {
  var parts = Parts()
  parts.add(part(1, 2, "2026-07-01"))
  parts.set_aside(part(1, 2, "2027-03-01"))
  expect parts.total == Fraction(1, 2) and parts.completed_on() is none
  expect parts.uncounted == [part(1, 2, "2027-03-01")]
}
