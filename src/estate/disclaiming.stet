// Recording a disclaimer, whole or part.

part of estate

// Each one doubles the time that the shares take.
const max_partly_disclaimed = 10

// Records a whole disclaimer, and says whether it was in time. That depends on the date that it
// bears, and not on when it's entered.
pub fn Estate.disclaim(edit self, heir: Str, dated: Date) -> Timing fails Refusal {
  claim fails == (not @family.has(heir) or @predeceased.has(heir) or dated < @died)
  claim if fails { identical(self, old self) }
  claim if succeeds { (result == :timely) == (dated <= @disclaimer_deadline) }
  claim every anyone: Text {
    is_this_one = succeeds and anyone == heir and dated <= @disclaimer_deadline
    @is_passed_over(anyone) == ((old self).is_passed_over(anyone) or is_this_one)
  }

  claim if succeeds {
    @known_standing(heir) == (old self).standing_after(heir, dated)
  }

  claim every other: Text {
    other == heir or @known_standing(other) == (old self).known_standing(other)
  }

  // The earliest is kept even if it has no effect now, since a correction could give it one.
  claim every anyone: Text {
    had = (old @disclaimers).get(anyone)
    @disclaimers.get(anyone) == if succeeds and anyone == heir { earlier(had, dated) } else { had }
  }

  @check_may_disclaim(heir, dated)
  timing = @timing(dated)
  edit earliest = @disclaimers.get_or_insert(heir, dated)
  if dated < earliest { earliest = dated }
  if timing is :timely { @partly_disclaimed.swap_remove(heir) }
  timing
}

// Records that an heir disclaims a fraction of everything that would come to them, and says whether
// it was in time. The fraction is of their entire interest, so their timely parts add up.
pub fn Estate.disclaim_part(edit self, heir: Str, fraction: Fraction, dated: Date) -> Timing
    fails Refusal {
  spec was = old self

  claim fails == was.refuses_part(heir, fraction, dated)
  claim if fails { identical(self, was) }
  claim if succeeds { (result == :timely) == (dated <= @disclaimer_deadline) }
  claim if succeeds { @has_counted_part(was, heir, fraction, dated) }
  claim if succeeds { @has_kept_part(was, heir, fraction, dated) }
  claim every other: Text {
    other == heir
      or @known_standing(other) == was.known_standing(other)
        and @parts.get(other) == was.parts.get(other)
  }

  @check_may_disclaim(heir, dated)
  if fraction.numerator.is_zero() or fractions.compare_to_one(fraction) > 0 {
    fail Refusal.bad_fraction(fraction)
  }

  if fractions.compare_to_one(fraction) == 0 { return @disclaim(heir, dated) }
  if @timing(dated) is :late {
    @parts.get_or_insert_by(heir, () => Parts()).add_late(Part { fraction, dated })
    return :late
  }

  // This is a copy, so that a refusal changes nothing.
  var theirs = @parts_of(heir)
  theirs.add_timely(Part { fraction, dated })
  if @interest_with(heir, theirs, @disclaimer_deadline) is :passed_over {
    @partly_disclaimed.swap_remove(heir)
  } else if not @partly_disclaimed.has(heir) {
    if @partly_disclaimed.size == max_partly_disclaimed { fail Refusal.too_many_partly_disclaimed }
    @partly_disclaimed.add(heir)
  }

  @parts[heir] = theirs
  :timely
}

fn Estate.check_may_disclaim(self, heir: Str, dated: Date) {
  _ = @family.position_of(heir)
  if @predeceased.has(heir) { fail Refusal.heir_predeceased(heir) }
  if dated < @died { fail Refusal.before_death(dated) }
}

fn Estate.parts_of(self, heir: Str) -> Parts { @parts.get(heir) else Parts() }

// The rest of this file is the rules that the claims above name. None of it runs.

// The standing that a whole disclaimer would give. The earliest counts, whether it's timely or
// late, and whenever it was entered. Only a timely one overrides parts.
spec fn Estate.standing_after(self, heir: Str, dated: Date) -> Standing {
  was = @known_standing(heir)
  earliest = match was {
    :disclaimed(other) | :disclaimed_late(other) => if other < dated { other } else { dated }
    :eligible | :predeceased | :partly_disclaimed(_) => dated
  }

  if earliest <= @disclaimer_deadline { return :disclaimed(earliest) }
  if was is :partly_disclaimed(_) { was } else { :disclaimed_late(earliest) }
}

spec fn Estate.refuses_part(self, heir: Str, fraction: Fraction, dated: Date) -> Bool {
  (standing, theirs, given) = (@known_standing(heir), @parts_of(heir), ratios.of(fraction))
  total = ratios.of(theirs.total).plus(given)
  is_repeated = theirs.timely.any(part => part.dated == dated)
  makes_eleventh = total.is_below_one()
    and standing is :eligible | :disclaimed_late(_)
    and @partly_disclaimed.size >= 10

  not @family.has(heir)
    or standing is :predeceased
    or dated < @died
    or given.is_zero()
    or given.is_above_one()
    or dated <= @disclaimer_deadline
      and given.is_below_one()
      and (is_repeated or total.is_above_one() or makes_eleventh)
}

// True if the heir's timely parts and standing are what this part should make of those in `was`.
spec fn Estate.has_counted_part(
  self,
  was: Estate,
  heir: Str,
  fraction: Fraction,
  dated: Date,
) -> Bool {
  (had, now, standing) = (was.parts_of(heir), @parts_of(heir), @known_standing(heir))

  // A late part, or a fraction of 1, gives the standing that a whole disclaimer would.
  if dated > was.disclaimer_deadline or not ratios.of(fraction).is_below_one() {
    return standing == was.standing_after(heir, dated)
      and now.timely == had.timely
      and now.total == had.total
  }

  // Timely parts add up, and at 1 they count as a whole disclaimer on the latest one's date.
  total = ratios.of(had.total).plus(ratios.of(fraction))
  before = was.known_standing(heir)
  ratios.of(now.total).equals(total)
    and now.timely == had.timely + [Part { fraction, dated }]
    and if total.is_below_one() {
      standing == if before is :disclaimed(_) { before } else { :partly_disclaimed(now.total) }
    } else {
      now.completed_on() is some(latest) and standing == was.standing_after(heir, latest)
    }
}

// True if this part is all that the heir has added to the record in `was`, even if it's late. A
// fraction of 1 is kept as a whole disclaimer.
spec fn Estate.has_kept_part(
  self,
  was: Estate,
  heir: Str,
  fraction: Fraction,
  dated: Date,
) -> Bool {
  is_whole = not ratios.of(fraction).is_below_one()
  (every part: Part {
    is_this_one = not is_whole and part.fraction == fraction and part.dated == dated
    @times_entered(heir, part) == was.times_entered(heir, part) + if is_this_one { 1 } else { 0 }
  })
    and every anyone: Text {
      had = was.disclaimers.get(anyone)
      @disclaimers.get(anyone)
        == if is_whole and anyone == heir { earlier(had, dated) } else { had }
    }
}

spec fn Estate.times_entered(self, heir: Str, part: Part) -> Int {
  if @parts.get(heir) is some(theirs) { theirs.times_entered(part) } else { 0 }
}
