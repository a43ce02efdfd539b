fn Holdings.text(self) -> Text {
  @parts.map(part => "{fractions.reduced(part, @whole)}").join(" ")
}

test "weights that fall short of 1 are scaled up in proportion" {
  holdings = Holdings([Fraction(1, 4), Fraction(0, 1), Fraction(1, 6)])
  expect holdings.text() == "3/5 0 2/5"
}

test "an amount is split equally, and added to what the takers hold" {
  var holdings = Holdings([Fraction(1, 2), Fraction(1, 2), Fraction(0, 1), Fraction(0, 1)])
  holdings.pass_on(0, [1, 2, 3])
  expect holdings.text() == "0 2/3 1/6 1/6"

  holdings.pass_on(1, [2, 3])
  expect holdings.text() == "0 0 1/2 1/2"
}

test "a blend takes its fraction from one division, and the rest from the other" {
  halves = Holdings([Fraction(1, 2), Fraction(1, 2), Fraction(0, 1)])
  thirds = Holdings([Fraction(0, 1), Fraction(1, 3), Fraction(2, 3)])
  expect halves.blend(thirds, Fraction(1, 4)).text() == "3/8 11/24 1/6"
  expect halves.blend(thirds, Fraction(0, 1)).text() == halves.text()
  expect halves.blend(thirds, Fraction(1, 1)).text() == thirds.text()
}
