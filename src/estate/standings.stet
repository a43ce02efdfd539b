// Where each heir stands, given all that is on record about them.

part of estate

import bytes { Bytes }
import json { Json }

pub type Timing = timely | late

// An heir who is `:eligible` or `:disclaimed_late` takes whatever comes to them.
pub type Standing =
  | eligible
  | predeceased
  | disclaimed(Date)
  | disclaimed_late(Date)
  | partly_disclaimed(Fraction)  // This holds the total of their timely parts.

// An importer can't print a type by its parts if it holds a Fraction. This gives a LogLine because
// a log would put a Text in quotes.
pub Standing is Shown {
  fn text(self) -> LogLine {
    match self {
      :eligible => "eligible"
      :predeceased => "predeceased"
      :disclaimed(dated) => "disclaimed({dated})"
      :disclaimed_late(dated) => "disclaimed_late({dated})"
      :partly_disclaimed(total) => "partly_disclaimed({fractions.in_full(total)})"
    }
  }
}

// A type that has its own text needs a line for each format that's to write its parts.
pub Standing is Json, Bytes

// This alone decides whether an heir is passed over or partly disclaimed. It's given their parts
// and the deadline, so that an entry can ask what would follow before it changes either.
fn Estate.interest_with(self, heir: Str, parts_given: read Parts?, deadline: Date) -> Interest {
  has_disclaimed = @disclaimers.get(heir) is some(dated) and dated <= deadline
  if has_disclaimed or @predeceased.has(heir) { return :passed_over }
  theirs = parts_given else return :intact
  if theirs.timely.is_empty() { return :intact }
  if theirs.is_complete() { :passed_over } else { :partly_disclaimed(theirs.total) }
}

fn Estate.interest(self, heir: Str) -> Interest {
  @interest_with(heir, @parts.get(heir), @disclaimer_deadline)
}

fn Estate.is_passed_over(self, heir: Str) -> Bool {
  claim result
    == (@predeceased.has(heir)
      or @disclaimers.get(heir) is some(dated) and dated <= @disclaimer_deadline
      or @parts.get(heir) is some(theirs) and not ratios.of(theirs.total).is_below_one())
  claim result == (@known_standing(heir) is :predeceased | :disclaimed(_))

  @interest(heir) is :passed_over
}

pub fn Estate.standing(self, heir: Str) -> Standing fails Refusal {
  claim if @family.has(heir) { succeeds and result == @known_standing(heir) } else { fails }

  _ = @family.position_of(heir)
  @known_standing(heir)
}

// Adds the reason and the date to an heir's interest.
fn Estate.known_standing(self, heir: Str) -> Standing {
  claim (result is :partly_disclaimed(_)) == @partly_disclaimed.has(heir)

  // However the deadline has moved, no late disclaimer is honored, and no timely one is ignored.
  claim match result {
    :predeceased => @predeceased.has(heir)
    :disclaimed(dated) => dated <= @disclaimer_deadline
    :partly_disclaimed(total) => @parts.get(heir) is some(theirs)
      and ratios.of(total).equals(parts.sum_of(theirs.timely))
      and theirs.is_split_at(@disclaimer_deadline)
    :eligible | :disclaimed_late(_) => every dated: Date {
      if @has_disclaimer_dated(heir, dated) { dated > @disclaimer_deadline }
    }
  }

  if @predeceased.has(heir) { return :predeceased }
  var earliest = @disclaimers.get(heir)
  if @parts.get(heir) is some(theirs) {
    match @interest_with(heir, theirs, @disclaimer_deadline) {
      :partly_disclaimed(total) => return :partly_disclaimed(total)
      :passed_over => earliest = earlier(earliest, theirs.completed_on())
      :intact => earliest = earlier(earliest, theirs.first_late_date())
    }
  }

  dated = earliest else return :eligible
  if @timing(dated) is :timely { :disclaimed(dated) } else { :disclaimed_late(dated) }
}

fn Estate.timing(self, dated: Date) -> Timing {
  if dated <= @disclaimer_deadline { :timely } else { :late }
}

fn earlier(one: Date?, other: Date?) -> Date? {
  claim result == one or result == other
  claim every given in [one, other] {
    if given is some(dated) { result is some(first) and first <= dated }
  }

  if one is some(a) and other is some(b) and b < a { other } else { one else other }
}
