// Recording a disclaimer, whole or part.

part of estate

// Each one doubles the time that the shares take.
const max_partly_disclaimed = 10

// Records a whole disclaimer, and says whether it was in time. That depends on the date that it
// bears, and not on when it's entered.
pub fn Estate.disclaim(edit self, heir: Str, dated: Date) -> Timing fails Refusal {
  claim fails == (not @family.has(heir) or @predeceased.has(heir) or dated < @died)
  claim if fails { identical(self, old self) }
  claim if succeeds { (result == :timely) == (dated <= @disclaimer_deadline) }
  claim every anyone: Text {
    is_this_one = succeeds and anyone == heir and dated <= @disclaimer_deadline
    @is_passed_over(anyone) == ((old self).is_passed_over(anyone) or is_this_one)
  }

  claim if succeeds {
    @known_standing(heir) == (old self).standing_after(heir, dated)
  }

  claim every other: Text {
    other == heir or @known_standing(other) == (old self).known_standing(other)
  }

  // The earliest is kept even if it has no effect now, since a correction could give it one.
  claim every anyone: Text {
    had = (old @disclaimers).get(anyone)
    @disclaimers.get(anyone) == if succeeds and anyone == heir { earlier(had, dated) } else { had }
  }

  @check_may_disclaim(heir, dated)
  timing = @timing(dated)
  edit earliest = @disclaimers.get_or_insert(heir, dated)
  if dated < earliest { earliest = dated }
  if timing is :timely { @partly_disclaimed.swap_remove(heir) }
  timing
}

// The standing that a whole disclaimer would give. The earliest counts, whether it's timely or
// late, and whenever it was entered. Only a timely one overrides parts.
spec fn Estate.standing_after(self, heir: Str, dated: Date) -> Standing {
  was = @known_standing(heir)
  earliest = match was {
    :disclaimed(other) | :disclaimed_late(other) => if other < dated { other } else { dated }
    :eligible | :predeceased | :partly_disclaimed(_) => dated
  }

  if earliest <= @disclaimer_deadline { return :disclaimed(earliest) }
  if was is :partly_disclaimed(_) { was } else { :disclaimed_late(earliest) }
}

// Records that an heir disclaims a fraction of everything that would come to them, and says whether
// it was in time. The fraction is of their entire interest, so their timely parts add up.
pub fn Estate.disclaim_part(edit self, heir: Str, fraction: Fraction, dated: Date) -> Timing
    fails Refusal {
  spec was = (old self).known_standing(heir)
  spec had = (old self).parts_of(heir)
  spec given = ratios.of(fraction)
  spec total = ratios.of(had.total).plus(given)
  spec is_timely_part = dated <= (old @disclaimer_deadline) and given.is_below_one()

  claim fails
    == (not @family.has(heir)
      or was is :predeceased
      or dated < @died
      or given.is_zero()
      or given.is_above_one()
      or is_timely_part
        and (had.timely.any(part => part.dated == dated)
          or total.is_above_one()
          or total.is_below_one()
            and was is :eligible | :disclaimed_late(_)
            and (old @partly_disclaimed).size >= 10))
  claim if fails { identical(self, old self) }
  claim if succeeds { (result == :timely) == (dated <= @disclaimer_deadline) }

  // A late part, or a fraction of 1, gives the standing that a whole disclaimer would.
  claim if succeeds and not is_timely_part {
    @known_standing(heir) == (old self).standing_after(heir, dated)
      and @parts_of(heir).timely == had.timely
      and @parts_of(heir).total == had.total
  }

  // Timely parts add up, and at 1 they count as a whole disclaimer on the latest one's date.
  claim if succeeds and is_timely_part {
    now = @parts_of(heir)
    ratios.of(now.total).equals(total) and now.timely == had.timely + [Part { fraction, dated }]
  }

  claim if succeeds and is_timely_part and total.is_below_one() {
    @known_standing(heir)
      == if was is :disclaimed(_) { was } else { :partly_disclaimed(@parts_of(heir).total) }
  }

  claim if succeeds and is_timely_part and not total.is_below_one() {
    @parts_of(heir).completed_on() is some(latest)
      and @known_standing(heir) == (old self).standing_after(heir, latest)
  }

  // Every part is kept, even a late one.
  claim if succeeds and given.is_below_one() {
    every part: Part {
      is_this_one = part.fraction == fraction and part.dated == dated
      @times_entered(heir, part)
        == (old self).times_entered(heir, part) + if is_this_one { 1 } else { 0 }
    }
  }

  claim every anyone: Text {
    whole = (old @disclaimers).get(anyone)
    is_this_one = succeeds and anyone == heir and not given.is_below_one()
    @disclaimers.get(anyone) == if is_this_one { earlier(whole, dated) } else { whole }
  }

  claim every other: Text {
    other == heir
      or @known_standing(other) == (old self).known_standing(other)
        and @parts.get(other) == (old @parts).get(other)
  }

  @check_may_disclaim(heir, dated)
  if fraction.numerator.is_zero() or fractions.compare_to_one(fraction) > 0 {
    fail Refusal.bad_fraction(fraction)
  }

  if fractions.compare_to_one(fraction) == 0 { return @disclaim(heir, dated) }
  if @timing(dated) is :late {
    @parts.get_or_insert_by(heir, () => Parts()).add_late(Part { fraction, dated })
    return :late
  }

  var theirs = @parts_of(heir)
  theirs.add_timely(Part { fraction, dated })
  prove theirs.is_split_at(@disclaimer_deadline)
  prove if was is :disclaimed(whole) { @disclaimers.get(heir) == whole }
  prove if @disclaimers.get(heir) is some(whole) and whole <= @disclaimer_deadline {
    was == :disclaimed(whole)
  }

  prove if was is :disclaimed_late(late) { late > @disclaimer_deadline }
  prove if theirs.completed_on() is some(latest) { latest <= @disclaimer_deadline }
  if @interest_with(heir, theirs, @disclaimer_deadline) is :passed_over {
    @partly_disclaimed.swap_remove(heir)
  } else if not @partly_disclaimed.has(heir) {
    if @partly_disclaimed.size == max_partly_disclaimed { fail Refusal.too_many_partly_disclaimed }
    @partly_disclaimed.add(heir)
  }

  spec added = theirs
  @parts[heir] = theirs
  prove identical(@parts_of(heir), added)
  prove (added.completed_on() is none) == total.is_below_one()
  prove if added.completed_on() is some(latest) {
    @known_standing(heir) == (old self).standing_after(heir, latest)
  }

  :timely
}

fn Estate.check_may_disclaim(self, heir: Str, dated: Date) {
  _ = @family.position_of(heir)
  if @predeceased.has(heir) { fail Refusal.heir_predeceased(heir) }
  if dated < @died { fail Refusal.before_death(dated) }
}

fn Estate.parts_of(self, heir: Str) -> Parts { @parts.get(heir) else Parts() }

spec fn Estate.times_entered(self, heir: Str, part: Part) -> Int {
  if @parts.get(heir) is some(theirs) { theirs.times_entered(part) } else { 0 }
}
