// The fractions that one heir has disclaimed. Each is of their entire interest.

import time { Date }
import ./fractions { Fraction }
import ./ratios
import ./refusals { Refusal }

pub data Part { fraction: Fraction, dated: Date }

pub type Parts {
  pub readonly counted: List<Part>,
  pub readonly total: Fraction,  // This is the sum of those that are counted.
  // Late parts are kept too, since a corrected date of death could make them timely.
  pub readonly uncounted: List<Part>,
}
  // Nobody disclaims more than they have.
  claim @total.numerator.value() <= @total.denominator.value()

pub fn Parts.new() -> Parts {
  claim ratios.of(result.total).is_zero()
  claim result.counted.is_empty() and result.uncounted.is_empty()

  Parts { counted: [], total: Fraction(0, 1), uncounted: [] }
}

// Counts a timely part.
pub fn Parts.add(edit self, part: Part) fails Refusal {
  spec sum = ratios.of(old @total).plus(ratios.of(part.fraction))

  claim fails == ((old self).counts_one_dated(part.dated) or sum.is_above_one())
  claim if fails { identical(self, old self) }
  claim if succeeds {
    ratios.of(@total).equals(sum) and @counted == old @counted + [part]
  }

  claim @uncounted == old @uncounted

  // It was probably entered twice.
  if @counts_one_dated(part.dated) { fail Refusal.duplicate_part(part.dated) }
  total = @total.plus(part.fraction)
  if fractions.compare_to_one(total) > 0 { fail Refusal.too_little_left(fractions.rest(@total)) }
  @total = total
  @counted.push(part)
}

// Keeps a part on record without counting it.
pub fn Parts.set_aside(edit self, part: Part) { @uncounted.push(part) }

// Returns the same parts as they count once the deadline has moved. A timely one that `add` refuses
// is set aside, for `misfit` to find. Those that already count go first, so none is pushed out.
pub fn Parts.recounted(self, old_deadline: Date, deadline: Date) -> Parts {
  entered = @entered()
  if entered.all(part => (part.dated <= old_deadline) == (part.dated <= deadline)) { return self }

  var recounted = Parts()
  for part in entered {
    if part.dated > deadline {
      recounted.set_aside(part)
    } else {
      recounted.add(part) catch _ { recounted.set_aside(part) }
    }
  }

  recounted
}

// Returns a part that's timely but couldn't be counted, if there is one.
pub fn Parts.misfit(self, deadline: Date) -> Part? {
  @uncounted.first_where(part => part.dated <= deadline)
}

pub fn Parts.entered(self) -> List<Part> { @counted + @uncounted }

pub fn Parts.counts_one_dated(self, dated: Date) -> Bool {
  @counted.any(part => part.dated == dated)
}

// Returns the latest counted part's date if they total 1, and otherwise none.
pub fn Parts.completed_on(self) -> Date? {
  if fractions.compare_to_one(@total) == 0 { @counted.map(part => part.dated).max() } else { none }
}
