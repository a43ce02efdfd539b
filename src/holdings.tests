fn Holdings.text(self) -> Text {
  @parts.map(part => "{fractions.reduced(part, @whole)}").join(" ")
}

fn weighted(weights: [u64]) -> Holdings { Holdings(weights.map(weight => Nat.from_u64(weight))) }

test "weights are shared out in proportion" {
  holdings = weighted([3, 0, 2])
  expect holdings.text() == "3/5 0 2/5"
}

test "an amount is split equally, and added to what the takers hold" {
  var holdings = weighted([1, 1, 0, 0])
  holdings.pass_on(0, [1, 2, 3])
  expect holdings.text() == "0 2/3 1/6 1/6"

  holdings.pass_on(1, [2, 3])
  expect holdings.text() == "0 0 1/2 1/2"
}

test "a blend takes its fraction from one division, and the rest from the other" {
  halves = weighted([1, 1, 0])
  thirds = weighted([0, 1, 2])
  expect halves.blend(thirds, Fraction(1, 4)).text() == "3/8 11/24 1/6"
  expect halves.blend(thirds, Fraction(0, 1)).text() == halves.text()
  expect halves.blend(thirds, Fraction(1, 1)).text() == thirds.text()
}
