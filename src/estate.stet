// One estate's record: the death, the heirs and their gifts, and what has happened since. This
// file enters the family and gives the shares, and its parts do the rest.

part estate/calendar, estate/corrections, estate/disclaiming, estate/standings, proofs/estate

import time { Date }
import ./deadlines { Deadline, Period, Window }
import ./division { Interest, Share }
import ./family { Family, Heir }
import ./fractions { Fraction }
import ./gifts { CheckedGift, Gift }
import ./parts { Part, Parts }
import ./ratios { Ratio }
import ./refusals { Refusal }
import ./succession { Succession }

pub type Estate {
  pub readonly name: Text,
  pub readonly died: Date,
  // It runs from the death for every heir, even one who takes only because another disclaimed.
  pub readonly disclaimer_deadline: Date,
  family: Family,
  gifts: List<CheckedGift>,
  predeceased: Set<Text> = Set(),
  // Each heir's earliest whole disclaimer, so that a later one can't undo it.
  disclaimers: Map<Text, Date> = Map(),
  parts: Map<Text, Parts> = Map(),
  // Those with timely parts who aren't passed over, so that the limit needs no search.
  partly_disclaimed: Set<Text> = Set(),
  // Each creditor window, by the name of the notice that opened it.
  pub readonly windows: Map<Text, Window> = Map(),
}
  claim deadlines.is_months_after(@disclaimer_deadline, @died, 9)
  // Nothing is on record about a stranger, so an heir who is found later starts out eligible.
  claim every name: Text {
    @family.has(name) or not (@predeceased.has(name) or @disclaimers.has(name) or @parts.has(name))
  }
  // Each part is timely or late by the deadline as it now stands.
  claim every heir: Text {
    if @parts.get(heir) is some(theirs) { theirs.is_split_at(@disclaimer_deadline) }
  }
  // Nothing on record is dated before the death.
  claim every dated: Date {
    if @has_entry_dated(dated) { dated >= @died }
  }
  // No more than ten heirs are ever partly disclaimed.
  claim @partly_disclaimed.size <= 10
  claim every heir: Text {
    @partly_disclaimed.has(heir) == (@interest(heir) is :partly_disclaimed(_))
  }
  // A gift's takers are positions in the family, and each always stands for the same person.
  claim every gift in @gifts {
    every taker in gift.takers { taker < @family.size() }
  }
  claim every method {
    every position in 0..(old @family).size() {
      @family.name_at(position) == (old @family).name_at(position)
    }
  }
  // Every heir is named in a gift or has a parent, and so a gift could reach them.
  claim every heir in 0..@family.size() {
    succession.is_named(heir, @gifts) or @family.has_parent(heir)
  }
  // Each kind of entry changes only what it's about.
  claim every method { @name == old @name and identical(@gifts, old @gifts) }
  claim every method except [correct_death] { @died == old @died }
  claim every method except [add_heir] { identical(@family, old @family) }
  claim every method except [disclaim_part, correct_death] { identical(@parts, old @parts) }
  claim every method except [record_predeceased] { identical(@predeceased, old @predeceased) }
  claim every method except [disclaim, disclaim_part] { identical(@disclaimers, old @disclaimers) }
  claim every method except [add_notice] { identical(@windows, old @windows) }
  claim every method except [record_predeceased, disclaim, disclaim_part, correct_death] {
    every heir: Text { @known_standing(heir) == (old self).known_standing(heir) }
  }
  // No later entry brings back an heir who died first or disclaimed everything in time. Only a
  // correction can, by making their disclaimer late.
  claim every method except [correct_death] {
    every heir: Text {
      if (old self).is_passed_over(heir) { @is_passed_over(heir) }
    }
  }

// List each heir after their parents, and name in a gift each one who has none. The gifts' shares
// have to add up to 1.
pub fn Estate.new(take name: Text, died: Date, heirs: [Heir], will: [Gift]) -> Estate
    fails Refusal {
  // Every valid estate is accepted, however large, and nothing else is.
  claim succeeds
    == (deadlines.disclaimer_deadline(died) is not none
      and family.are_in_order(heirs)
      and gifts.are_valid(will, heirs.map(heir => heir.name))
      and every heir in heirs {
        not heir.parents.is_empty() or gifts.names_taker(will, heir.name)
      })

  claim if succeeds {
    result.name == old name
      and result.died == died
      and result.windows.is_empty()
      and result.parts.is_empty()
  }

  claim if succeeds {
    every heir: Text { result.known_standing(heir) == :eligible }
  }

  claim if succeeds { result.family.names() == heirs.map(heir => heir.name) }
  claim if succeeds { gifts.are_same(result.gifts, will, result.family) }
  claim if succeeds {
    every parent: Text {
      every child: Text {
        result.family.is_parent(parent, child)
          == heirs.any(heir => heir.name == child and heir.parents.has(parent))
      }
    }
  }

  disclaimer_deadline = deadlines.disclaimer_deadline(died) else fail Refusal.past_year_9999
  var kin = Family.new()
  for heir in heirs { kin.add(heir) }
  prove every position, heir in heirs { heir.parents.is_empty() or kin.has_parent(position) } by {
    if heir.parents.first() is some(parent) { family.parent_comes_first(kin, parent, position) }
  }

  checked = gifts.check_all(will, kin)
  gifts.check_all_could_take(heirs, will)
  prove every position, heir in heirs {
    not gifts.names_taker(will, heir.name) or succession.is_named(position, checked)
  } by {
    taker_is_named(kin, will, checked, position)
  }

  Estate { name, died, disclaimer_deadline, gifts: checked, family: kin }
}

// Adds a descendant who was found after the estate was entered.
pub fn Estate.add_heir(edit self, heir: Heir) fails Refusal {
  spec was = old @family

  claim fails
    == (was.has(heir.name)
      or heir.parents.is_empty()
      or heir.parents.any(name => not was.has(name)))
  claim if fails { identical(self, old self) }
  claim if succeeds {
    @family.names() == was.names() + [heir.name] and @known_standing(heir.name) == :eligible
  }

  claim every parent: Text {
    every child: Text {
      is_new_link = succeeds and child == heir.name and heir.parents.has(parent)
      @family.is_parent(parent, child) == (was.is_parent(parent, child) or is_new_link)
    }
  }

  // No gift can name someone new, so they can only take through a parent.
  if heir.parents.is_empty() and not @family.has(heir.name) {
    fail Refusal.could_never_take(heir.name)
  }

  @family.add(heir)
  prove @family.has_parent(was.size()) by {
    if heir.parents.first() is some(parent) {
      family.parent_comes_first(@family, parent, was.size())
    }
  }
}

// Records that an heir died before the decedent.
pub fn Estate.record_predeceased(edit self, heir: Str) fails Refusal {
  claim fails == not @family.has(heir)
  claim if fails { identical(self, old self) } else { @is_passed_over(heir) }
  claim if succeeds { @known_standing(heir) == :predeceased }
  claim every other: Text {
    other == heir or @is_passed_over(other) == (old self).is_passed_over(other)
  }

  claim every other: Text {
    other == heir or @known_standing(other) == (old self).known_standing(other)
  }

  _ = @family.position_of(heir)
  _ = @predeceased.add(heir)
  @partly_disclaimed.swap_remove(heir)
}

// Returns who takes what as things stand, in the order that the heirs were entered. Heirs who take
// nothing are left out, and anything that's unclaimed comes last.
pub fn Estate.shares(self) -> List<Share> {
  claim @rule().are_right_shares(result)
  claim division.is_whole_estate(result)
  claim every share in result {
    if share.taker is :heir(heir) { not @is_passed_over(heir) }
  }

  // Nobody who is next in line is left with nothing, and nobody else takes anything.
  claim every position, heir in @family.names() {
    result.any(share => share.taker is :heir(name) and name == heir)
      == (@rule().facts().is_in_line(position) and not @is_passed_over(heir))
  }

  shares = division.divide(@family, @gifts, @family.names().map(heir => @interest(heir)))
  proof succession.those_in_line_take(@rule(), @family.names(), shares)
  shares
}

spec fn Estate.rule(self) -> Succession {
  standings = range_list(0, @family.size()).map(heir => @known_standing(@family.name_at(heir)))
  interests = standings.map(standing => match standing {
    :eligible | :disclaimed_late(_) => Interest.intact
    :partly_disclaimed(total) => Interest.partly_disclaimed(total)
    :predeceased | :disclaimed(_) => Interest.passed_over
  })

  Succession { family: @family, gifts: @gifts, interests }
}
