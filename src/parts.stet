// The fractions that one heir has disclaimed. Each is of their entire interest.

import time { Date }
import ./fractions { Fraction }
import ./ratios { Ratio }
import ./refusals { Refusal }

pub data Part { fraction: Fraction, dated: Date } where not fraction.numerator.is_zero()

pub type Parts {
  pub readonly timely: List<Part>,
  pub readonly total: Fraction,  // This is the sum of the timely parts.
  // Late parts are kept too, since a corrected date of death could make them timely.
  pub readonly late: List<Part>,
}
  // Nobody disclaims more than they have.
  claim @total.numerator.value() <= @total.denominator.value()
  claim ratios.of(@total).equals(sum_of(@timely))
  claim @total.numerator.is_zero() == @timely.is_empty()
  claim have_own_dates(@timely)

pub spec fn have_own_dates(parts: [Part]) -> Bool {
  every part in parts { parts.count(other => other.dated == part.dated) == 1 }
}

pub spec fn sum_of(parts: [Part]) -> Ratio {
  last = parts.last() else return ratios.zero()
  sum_of(parts[..parts.size - 1]).plus(ratios.of(last.fraction))
}

pub fn Parts.new() -> Parts {
  claim ratios.of(result.total).is_zero()
  claim result.timely.is_empty() and result.late.is_empty()

  Parts { timely: [], total: Fraction(0, 1), late: [] }
}

pub fn Parts.add_timely(edit self, part: Part) fails Refusal {
  spec sum = ratios.of(old @total).plus(ratios.of(part.fraction))

  claim fails == ((old self).has_timely_one_dated(part.dated) or sum.is_above_one())
  claim if fails { identical(self, old self) }
  claim if succeeds {
    ratios.of(@total).equals(sum) and @timely == old @timely + [part]
  }

  claim if succeeds { ratios.of(old @total).is_below_one() }
  claim @late == old @late

  // It was probably entered twice.
  if @has_timely_one_dated(part.dated) { fail Refusal.duplicate_part(part.dated) }
  total = @total.plus(part.fraction)
  if fractions.compare_to_one(total) > 0 { fail Refusal.too_little_left(fractions.rest(@total)) }
  proof ratios.add_to_equals(
    ratios.of(total),
    ratios.of(@total),
    ratios.of(part.fraction),
    sum_of(@timely),
    ratios.of(part.fraction),
  )
  prove sum_of(@timely + [part]) == sum_of(@timely).plus(ratios.of(part.fraction))
  @total = total
  @timely.push(part)
}

pub fn Parts.add_late(edit self, part: Part) { @late.push(part) }

// Returns the same parts, split into timely and late at another deadline. It takes them in order of
// date, and fails at the first timely one that doesn't fit.
pub fn Parts.resplit(self, heir: Str, deadline: Date) -> Parts fails Refusal {
  claim if succeeds { result.is_resplit_of(self, deadline) }
  claim if @is_split_at(deadline) { succeeds }

  if @timely.all(part => part.dated <= deadline) and @late.all(part => part.dated > deadline) {
    return self
  }

  by_date = (@timely + @late).sorted_by(part => part.dated)
  var resplit = Parts()
  for at, part in by_date {
    invariant every one: Part {
      resplit.times_entered(one) == by_date[..at].count(other => other == one)
    }

    invariant every dated: Date {
      resplit.has_one_dated(dated) == by_date[..at].any(one => one.dated == dated)
    }

    invariant resplit.is_split_at(deadline)

    if part.dated > deadline {
      resplit.add_late(part)
    } else {
      resplit.add_timely(part) catch _ { fail Refusal.misfit_part(heir, part.dated) }
    }
  }

  resplit
}

// True if the timely parts are all dated by this deadline, and the late ones all after it.
pub spec fn Parts.is_split_at(self, deadline: Date) -> Bool {
  (every part in @timely { part.dated <= deadline })
    and every part in @late { part.dated > deadline }
}

// True if no part is lost or made up, they're split at the deadline, and none moves needlessly.
pub spec fn Parts.is_resplit_of(self, before: Parts, deadline: Date) -> Bool {
  (every part: Part { @times_entered(part) == before.times_entered(part) })
    and (every dated: Date { @has_one_dated(dated) == before.has_one_dated(dated) })
    and @is_split_at(deadline)
    and (identical(self, before) or not before.is_split_at(deadline))
}

pub fn Parts.first_late_date(self) -> Date? {
  claim (result is none) == @late.is_empty()
  claim if result is some(earliest) {
    @late.any(part => part.dated == earliest) and @late.all(part => part.dated >= earliest)
  }

  @late.map(part => part.dated).min()
}

pub fn Parts.earliest_date(self) -> Date? {
  claim if result is some(earliest) { @has_one_dated(earliest) }
  claim every dated: Date {
    if @has_one_dated(dated) { result is some(earliest) and earliest <= dated }
  }

  (@timely + @late).map(part => part.dated).min()
}

pub spec fn Parts.has_one_dated(self, dated: Date) -> Bool {
  @timely.any(part => part.dated == dated) or @late.any(part => part.dated == dated)
}

pub spec fn Parts.times_entered(self, part: Part) -> Int {
  @timely.count(other => other == part) + @late.count(other => other == part)
}

// True if a part is timely by one of these deadlines, and late by the other.
pub spec fn Parts.has_one_between(self, one: Date, other: Date) -> Bool {
  any dated: Date { @has_one_dated(dated) and (dated <= one) != (dated <= other) }
}

pub fn Parts.has_timely_one_dated(self, dated: Date) -> Bool {
  @timely.any(part => part.dated == dated)
}

// True if the timely parts total 1.
pub fn Parts.is_complete(self) -> Bool { fractions.compare_to_one(@total) == 0 }

// Returns the latest timely part's date if they total 1, and otherwise none.
pub fn Parts.completed_on(self) -> Date? {
  claim (result is none) == ratios.of(@total).is_below_one()
  claim if result is some(latest) {
    @timely.any(part => part.dated == latest) and @timely.all(part => part.dated <= latest)
  }

  if @is_complete() { @timely.map(part => part.dated).max() } else { none }
}
