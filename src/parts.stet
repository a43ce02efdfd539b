// The fractions that one heir has disclaimed. Each is of their entire interest.

import time { Date }
import ./fractions { Fraction }
import ./ratios { Ratio }
import ./refusals { Refusal }

pub data Part { fraction: Fraction, dated: Date } where not fraction.numerator.is_zero()

pub type Parts {
  pub readonly counted: List<Part>,
  pub readonly total: Fraction,  // This is the sum of those that are counted.
  // Late parts are kept too, since a corrected date of death could make them timely.
  pub readonly uncounted: List<Part>,
}
  // Nobody disclaims more than they have.
  claim @total.numerator.value() <= @total.denominator.value()
  claim ratios.of(@total).equals(sum_of(@counted))
  claim @total.numerator.is_zero() == @counted.is_empty()
  claim have_own_dates(@counted)

pub spec fn have_own_dates(parts: [Part]) -> Bool {
  every part in parts { parts.count(other => other.dated == part.dated) == 1 }
}

pub spec fn sum_of(parts: [Part]) -> Ratio {
  last = parts.last() else return ratios.zero()
  sum_of(parts[..parts.size - 1]).plus(ratios.of(last.fraction))
}

pub fn Parts.new() -> Parts {
  claim ratios.of(result.total).is_zero()
  claim result.counted.is_empty() and result.uncounted.is_empty()

  Parts { counted: [], total: Fraction(0, 1), uncounted: [] }
}

// Counts a timely part.
pub fn Parts.add(edit self, part: Part) fails Refusal {
  spec sum = ratios.of(old @total).plus(ratios.of(part.fraction))

  claim fails == ((old self).counts_one_dated(part.dated) or sum.is_above_one())
  claim if fails { identical(self, old self) }
  claim if succeeds {
    ratios.of(@total).equals(sum) and @counted == old @counted + [part]
  }

  claim if succeeds { ratios.of(old @total).is_below_one() }
  claim @uncounted == old @uncounted

  // It was probably entered twice.
  if @counts_one_dated(part.dated) { fail Refusal.duplicate_part(part.dated) }
  total = @total.plus(part.fraction)
  if fractions.compare_to_one(total) > 0 { fail Refusal.too_little_left(fractions.rest(@total)) }
  proof ratios.add_to_equals(
    ratios.of(total),
    ratios.of(@total),
    ratios.of(part.fraction),
    sum_of(@counted),
    ratios.of(part.fraction),
  )
  prove sum_of(@counted + [part]) == sum_of(@counted).plus(ratios.of(part.fraction))
  @total = total
  @counted.push(part)
}

// Keeps a late part on record without counting it.
pub fn Parts.set_aside(edit self, part: Part) { @uncounted.push(part) }

// Returns the same parts as they count by another deadline. It takes them in order of date, and
// fails at the first timely one that doesn't fit.
pub fn Parts.recounted(self, heir: Str, deadline: Date) -> Parts fails Refusal {
  claim if succeeds { result.is_recount_of(self, deadline) }
  claim if @go_by(deadline) { succeeds }

  if @counted.all(part => part.dated <= deadline)
      and @uncounted.all(part => part.dated > deadline) {
    return self
  }

  by_date = (@counted + @uncounted).sorted_by(part => part.dated)
  var recounted = Parts()
  for at, part in by_date {
    invariant every one: Part {
      recounted.times_entered(one) == by_date[..at].count(other => other == one)
    }

    invariant every dated: Date {
      recounted.has_one_dated(dated) == by_date[..at].any(one => one.dated == dated)
    }

    invariant recounted.go_by(deadline)

    if part.dated > deadline {
      recounted.set_aside(part)
    } else {
      recounted.add(part) catch _ { fail Refusal.misfit_part(heir, part.dated) }
    }
  }

  recounted
}

// True if no part is lost or made up, the timely ones count, and nothing changes without cause.
pub spec fn Parts.is_recount_of(self, before: Parts, deadline: Date) -> Bool {
  (every part: Part { @times_entered(part) == before.times_entered(part) })
    and (every dated: Date { @has_one_dated(dated) == before.has_one_dated(dated) })
    and @go_by(deadline)
    and (identical(self, before) or not before.go_by(deadline))
}

// True if just the parts that are timely by this deadline are counted.
pub spec fn Parts.go_by(self, deadline: Date) -> Bool {
  @counts_none_after(deadline) and @counts_all_until(deadline)
}

pub spec fn Parts.counts_none_after(self, deadline: Date) -> Bool {
  every part in @counted { part.dated <= deadline }
}

pub spec fn Parts.counts_all_until(self, deadline: Date) -> Bool {
  every part in @uncounted { part.dated > deadline }
}

pub fn Parts.first_set_aside(self) -> Date? {
  claim (result is none) == @uncounted.is_empty()
  claim if result is some(earliest) {
    @uncounted.any(part => part.dated == earliest)
      and @uncounted.all(part => part.dated >= earliest)
  }

  @uncounted.map(part => part.dated).min()
}

pub fn Parts.earliest_date(self) -> Date? {
  claim if result is some(earliest) { @has_one_dated(earliest) }
  claim every dated: Date {
    if @has_one_dated(dated) { result is some(earliest) and earliest <= dated }
  }

  (@counted + @uncounted).map(part => part.dated).min()
}

pub spec fn Parts.has_one_dated(self, dated: Date) -> Bool {
  @counted.any(part => part.dated == dated) or @uncounted.any(part => part.dated == dated)
}

pub spec fn Parts.times_entered(self, part: Part) -> Int {
  @counted.count(other => other == part) + @uncounted.count(other => other == part)
}

// True if a part is timely by one of these deadlines, and late by the other.
pub spec fn Parts.has_one_between(self, one: Date, other: Date) -> Bool {
  any dated: Date { @has_one_dated(dated) and (dated <= one) != (dated <= other) }
}

pub fn Parts.counts_one_dated(self, dated: Date) -> Bool {
  @counted.any(part => part.dated == dated)
}

// Returns the latest counted part's date if they total 1, and otherwise none.
pub fn Parts.completed_on(self) -> Date? {
  claim (result is none) == ratios.of(@total).is_below_one()
  claim if result is some(latest) {
    @counted.any(part => part.dated == latest) and @counts_none_after(latest)
  }

  if fractions.compare_to_one(@total) == 0 { @counted.map(part => part.dated).max() } else { none }
}
