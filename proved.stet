// The rules that compare one course of events with another. Each function makes the real calls, and
// is proved to return true. Nothing imports this file. Most go by way of one lemma: where each heir
// has the same interest, the shares are the same.

import time { Date }
import ./src/deadlines { Period }
import ./src/estate { Estate }
import ./src/fractions { Fraction }

pub fn late_disclaimer_changes_no_share(before: Estate, heir: Str, dated: Date) -> Bool {
  claim if dated > before.disclaimer_deadline { result }

  var after = copy before
  _ = after.disclaim(heir, dated) catch _ {}
  prove if dated > before.disclaimer_deadline { after.shares() == before.shares() } by {
    estate.same_interests_give_same_shares(after, before)
  }

  after.shares() == before.shares()
}

pub fn late_part_changes_no_share(
  before: Estate,
  heir: Str,
  fraction: Fraction,
  dated: Date,
) -> Bool {
  claim if dated > before.disclaimer_deadline { result }

  var after = copy before
  _ = after.disclaim_part(heir, fraction, dated) catch _ {}
  prove if dated > before.disclaimer_deadline { after.shares() == before.shares() } by {
    estate.same_interests_give_same_shares(after, before)
  }

  after.shares() == before.shares()
}

// This fails only if the disclaimer is refused, and `Estate.disclaim` says when that is.
pub fn timely_disclaimer_is_like_dying_first(before: Estate, heir: Str, dated: Date) -> Bool {
  claim if succeeds and dated <= before.disclaimer_deadline { result }

  var disclaimed = copy before, predeceased = copy before
  _ = disclaimed.disclaim(heir, dated)
  predeceased.record_predeceased(heir) catch _ { return false }
  prove if dated <= before.disclaimer_deadline { disclaimed.shares() == predeceased.shares() } by {
    estate.same_interests_give_same_shares(disclaimed, predeceased)
  }

  disclaimed.shares() == predeceased.shares()
}

// This fails only if the part is refused, and `Estate.disclaim_part` says when that is.
pub fn last_part_is_like_dying_first(
  before: Estate,
  heir: Str,
  fraction: Fraction,
  dated: Date,
) -> Bool {
  claim if succeeds { result }

  var disclaimed = copy before, predeceased = copy before
  _ = disclaimed.disclaim_part(heir, fraction, dated)
  predeceased.record_predeceased(heir) catch _ { return false }
  if disclaimed.standing(heir) is not :disclaimed(_) { return true }
  proof estate.same_interests_give_same_shares(disclaimed, predeceased)
  disclaimed.shares() == predeceased.shares()
}

pub fn notice_changes_no_share(before: Estate, notice: Str, dated: Date, period: Period) -> Bool {
  claim result

  var after = copy before
  _ = after.add_notice(notice, dated, period) catch _ {}
  after.shares() == before.shares()
}

pub fn correction_carries_shares_over(before: Estate, died: Date) -> Bool {
  claim if deadlines.disclaimer_deadline(died) is some(deadline)
      and before.keeps_every_timing(deadline) {
    result
  }

  var after = copy before
  _ = after.correct_death(died) catch _ {}
  prove if before.keeps_every_timing(after.disclaimer_deadline) {
    after.shares() == before.shares()
  } by {
    estate.same_interests_give_same_shares(after, before)
  }

  after.shares() == before.shares()
}
