import ./helpers { date }

test "parts add up, and are complete as of the latest, whichever is entered first" {
  var parts = Parts()
  for dated in each(
    ["2026-07-01", "2026-09-01", "2026-08-01"],
    ["2026-09-01", "2026-08-01", "2026-07-01"],
  ) {
    expect parts.completed_on() is none
    parts.add(Fraction(1, 3), date(dated))
  }

  expect parts.total == Fraction(1, 1) and parts.completed_on() == date("2026-09-01")
  expect parts.add(Fraction(1, 9), date("2026-10-01")) fails :too_little_left(left)
    and left == Fraction(0, 1)
}

test "a repeated date is refused before an excess, and neither changes anything" {
  var parts = Parts()
  parts.add(Fraction(1, 4), date("2026-07-01"))
  expect parts.add(Fraction(4, 5), date("2026-07-01")) fails :duplicate_part(_)
  expect parts.add(Fraction(4, 5), date("2026-07-02")) fails :too_little_left(left)
    and left == Fraction(3, 4)
  expect parts.total == Fraction(1, 4) and parts.dates == [date("2026-07-01")]
}
