// Schoolbook arithmetic on fractions, for claims to use. Nothing here runs or is ever reduced, so
// it shares no steps with the arithmetic that it judges.

part proofs/ratios

import ./fractions { Fraction }

pub spec data Ratio { numerator: Int, denominator: Int } where denominator > 0

// As a claim needs a value for every input, dividing by zero gives zero.
pub spec fn ratio(numerator: Int, denominator: Int) -> Ratio {
  if denominator > 0 { Ratio { numerator, denominator } } else { zero() }
}

pub spec fn zero() -> Ratio { Ratio { numerator: 0, denominator: 1 } }

pub spec fn of(fraction: Fraction) -> Ratio {
  ratio(fraction.numerator.value(), fraction.denominator.value())
}

pub spec fn Ratio.is_zero(self) -> Bool { @numerator == 0 }

pub spec fn Ratio.is_below_one(self) -> Bool { @numerator < @denominator }

pub spec fn Ratio.is_above_one(self) -> Bool { @numerator > @denominator }

pub spec fn Ratio.equals(self, other: Ratio) -> Bool {
  @numerator * other.denominator == other.numerator * @denominator
}

pub spec fn Ratio.plus(self, other: Ratio) -> Ratio {
  numerator = @numerator * other.denominator + other.numerator * @denominator
  ratio(numerator, @denominator * other.denominator)
}

// One of `count` equal portions.
pub spec fn Ratio.split(self, count: Int) -> Ratio { ratio(@numerator, @denominator * count) }

pub spec fn Ratio.out_of(self, whole: Ratio) -> Ratio {
  ratio(@numerator * whole.denominator, @denominator * whole.numerator)
}

pub spec fn Ratio.times(self, other: Ratio) -> Ratio {
  ratio(@numerator * other.numerator, @denominator * other.denominator)
}

// 1 minus this.
pub spec fn Ratio.rest(self) -> Ratio { ratio(@denominator - @numerator, @denominator) }

// (1 - fraction) of this, plus that fraction of `other`.
pub spec fn Ratio.blend(self, other: Ratio, fraction: Ratio) -> Ratio {
  @times(fraction.rest()).plus(other.times(fraction))
}

pub spec fn sum(amounts: [Ratio]) -> Ratio {
  last = amounts.last() else return zero()
  sum(amounts[..amounts.size - 1]).plus(last)
}

pub proof fn equals_is_transitive(a: Ratio, b: Ratio, c: Ratio) {
  claim if a.equals(b) and b.equals(c) { a.equals(c) }
}

pub proof fn equals_keep_sign(a: Ratio, b: Ratio) {
  claim if a.equals(b) {
    a.is_zero() == b.is_zero() and (a.numerator > 0) == (b.numerator > 0)
  }
}

pub proof fn plus_of_equals(a: Ratio, b: Ratio, same_a: Ratio, same_b: Ratio) {
  claim if a.equals(same_a) and b.equals(same_b) { a.plus(b).equals(same_a.plus(same_b)) }
}

// Carries a running total through one addition.
pub proof fn add_to_equals(total: Ratio, a: Ratio, b: Ratio, same_a: Ratio, same_b: Ratio) {
  claim if total.equals(a.plus(b)) and a.equals(same_a) and b.equals(same_b) {
    total.equals(same_a.plus(same_b))
  }
}

pub proof fn add_numerators(a: Int, b: Int, common: Int, same_a: Ratio, same_b: Ratio) {
  require common > 0
  claim if ratio(a, common).equals(same_a) and ratio(b, common).equals(same_b) {
    ratio(a + b, common).equals(same_a.plus(same_b))
  }
}

pub proof fn split_of_equals(a: Ratio, same_a: Ratio, count: Int) {
  claim if a.equals(same_a) { a.split(count).equals(same_a.split(count)) }
}
