import json

test "a fraction prints in lowest terms" {
  expect "{Fraction(6, 16)}" == "3/8"
  expect "{Fraction(7, 7)}" == "1"
  expect "{Fraction(0, 5)}" == "0"
}

test "a fraction is read into lowest terms, and other text is refused" {
  expect json.try_decode<Fraction>(`"6/16"`) == Fraction(3, 8)
  expect json.try_decode<Fraction>(`"1"`) == Fraction(1, 1)
  text = each("", "/", "1/", "/2", "1/0", "0/0", "-1/2", "1/2/3", "0.5", "1 / 2")
  expect json.try_decode<Fraction>(json.quote(text)) is none
}

test "equal amounts are equal" (numerator: u16, denominator: u16, factor: u16) {
  bottom = u64(denominator) + 1
  scale = u64(factor) + 1
  expect Fraction(numerator * scale, bottom * scale) == Fraction(numerator, bottom)
}

test "sums are exact, even past 64 bits" {
  expect Fraction(1, 3).plus(Fraction(1, 6)) == Fraction(1, 2)
  sum = Fraction(1, 1 << 40).plus(Fraction(1, (1 << 40) + 1))
  expect "{sum}" == "2199023255553/1208925819615728686333952"
}

expect Fraction(2, 3).split(4) == Fraction(1, 6)

test "only the missing part of a divisor is needed" {
  expect missing_factor(Nat.from_u64(10), Nat.from_u64(4)) == Nat.from_u64(2)
  expect missing_factor(Nat.from_u64(12), Nat.from_u64(4)) == Nat.from_u64(1)
}

expect numerator_over(Fraction(3, 4), Nat.from_u64(12)) == Nat.from_u64(9)
