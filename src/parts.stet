// The fractions that one heir has disclaimed in time. Each is of their entire interest.

import time { Date }
import ./fractions { Fraction }
import ./ratios
import ./refusals { Refusal }

pub type Parts { pub readonly total: Fraction, pub readonly dates: List<Date> }
  // Nobody disclaims more than they have.
  claim @total.numerator.value() <= @total.denominator.value()

pub fn Parts.new() -> Parts {
  claim ratios.of(result.total).is_zero() and result.dates.is_empty()

  Parts { total: Fraction(0, 1), dates: [] }
}

pub fn Parts.add(edit self, fraction: Fraction, dated: Date) fails Refusal {
  spec sum = ratios.of(old @total).plus(ratios.of(fraction))

  claim fails == ((old @dates).has(dated) or sum.is_above_one())
  claim if fails { identical(self, old self) }
  claim if succeeds {
    ratios.of(@total).equals(sum) and @dates == old @dates + [dated]
  }

  // It was probably entered twice.
  if @dates.has(dated) { fail Refusal.duplicate_part(dated) }
  total = @total.plus(fraction)
  if fractions.compare_to_one(total) > 0 { fail Refusal.too_little_left(fractions.rest(@total)) }
  @total = total
  @dates.push(dated)
}

// Returns the latest part's date if the parts total 1, and otherwise none.
pub fn Parts.completed_on(self) -> Date? {
  if fractions.compare_to_one(@total) == 0 { @dates.max() } else { none }
}
