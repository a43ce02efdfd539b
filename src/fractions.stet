// Exact fractions. Their parts have no size limit, since each generation multiplies a denominator.

import big { Nat }
import ./ratios

pub type Denominator = u64 where it >= 1

// A fraction that's zero or more. It's kept in lowest terms, so equal amounts compare as equal.
pub type Fraction { pub readonly numerator: Nat, pub readonly denominator: Nat }
  claim @denominator.value() > 0

// Prints as "3/8", or as "1" if it's a whole number.
pub Fraction is Shown {
  fn text(self) -> Text {
    if @denominator == Nat.from_u64(1) { "{@numerator}" } else { "{@numerator}/{@denominator}" }
  }
}

// Formats write it as that text, and read back any number of digits.
pub Fraction is FromText {
  misfit = "must be a fraction, such as 3/8"

  fn read(text: Str) -> Fraction? {
    (top, bottom) = text.cut('/')
    numerator = try Nat.parse_decimal(top, max_digits: text.size)
    denominator = try Nat.parse_decimal(bottom else "1", max_digits: text.size)
    if denominator.is_zero() { none } else { reduced(numerator, denominator) }
  }
}

// A LogLine would quote a long fraction's text, or cut it short, so this adds each digit as a
// number.
pub fn in_full(fraction: Fraction) -> LogLine {
  var line: LogLine = ""
  for byte in fraction.text().bytes {
    line = if byte.to_digit(10) is some(digit) { "{line}{digit}" } else { "{line}/" }
  }

  line
}

pub fn Fraction.new(numerator: u64, denominator: Denominator) -> Fraction {
  claim result.is_ratio(numerator, denominator)

  reduced(Nat.from_u64(numerator), Nat.from_u64(denominator))
}

pub fn Fraction.plus(self, other: Fraction) -> Fraction {
  claim ratios.of(result).equals(ratios.of(self).plus(ratios.of(other)))

  numerator = @numerator.mul(other.denominator).add(other.numerator.mul(@denominator))
  reduced(numerator, @denominator.mul(other.denominator))
}

// Returns one of `count` equal portions.
pub fn Fraction.split(self, count: Denominator) -> Fraction {
  claim ratios.of(result).equals(ratios.of(self).split(count))

  reduced(@numerator, @denominator.mul(Nat.from_u64(count)))
}

// Returns -1, 0 or 1, as the fraction is below 1, is 1 or is above it.
pub fn compare_to_one(fraction: Fraction) -> Int {
  fraction.numerator.compare(fraction.denominator)
}

// Returns 1 minus the fraction.
pub fn rest(fraction: Fraction) -> Fraction {
  claim identical(ratios.of(result), ratios.of(fraction).rest())

  numerator = fraction.denominator.checked_sub(fraction.numerator) else panic("it's never above 1")
  Fraction { numerator, denominator: fraction.denominator }
}

// Returns part / whole in lowest terms.
pub fn reduced(part: Nat, whole: Nat) -> Fraction {
  require not whole.is_zero()
  claim result.is_ratio(part.value(), whole.value())

  common = part.gcd(whole)
  Fraction { numerator: divided(part, common), denominator: divided(whole, common) }
}

// Returns the fraction's numerator when it's written over `common`, a multiple of its denominator.
pub fn numerator_over(fraction: Fraction, common: Nat) -> Nat {
  claim fraction.is_ratio(result.value(), common.value())

  fraction.numerator.mul(divided(common, fraction.denominator))
}

// Divides by a number that's known to leave no remainder.
pub fn divided(dividend: Nat, divisor: Nat) -> Nat {
  claim divisor.value() > 0 and result.value() * divisor.value() == dividend.value()

  division = dividend.div_rem(divisor) else panic("the divisor is never zero")
  if not division.remainder.is_zero() { panic("the divisor is always a factor") }
  division.quotient
}

// Returns the least number that `amount` can be multiplied by to make it a multiple of `divisor`.
pub fn missing_factor(amount: Nat, divisor: Nat) -> Nat {
  claim if divisor.value() > 0 { result.value() > 0 }

  divided(divisor, amount.gcd(divisor))
}

pub spec fn Fraction.is_ratio(self, part: Int, whole: Int) -> Bool {
  @numerator.value() * whole == part * @denominator.value()
}
