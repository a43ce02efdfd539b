// The lemmas about who could take from an estate, and about its shares.

part of estate

proof fn taker_is_named(kin: Family, will: [Gift], checked: [CheckedGift], heir: Int) {
  require gifts.are_same(checked, will, kin) and 0 <= heir < kin.size()
  claim if gifts.names_taker(will, kin.name_at(heir)) { succession.is_named(heir, checked) }
}

// True if a gift names this heir or one of their ancestors.
spec fn Estate.could_take(self, heir: Int) -> Bool {
  decreases heir

  succession.is_named(heir, @gifts) or any parent in 0..heir {
    @family.is_parent(@family.name_at(parent), @family.name_at(heir)) and @could_take(parent)
  }
}

pub proof fn every_heir_could_take(estate: Estate, heir: Int) {
  require 0 <= heir < estate.family.size()
  decreases heir
  claim estate.could_take(heir)

  prove every parent in 0..heir { estate.could_take(parent) } by {
    every_heir_could_take(estate, parent)
  }
}

// What `shares` lists for the taker at this position, or zero if it leaves them out.
spec fn Estate.share_at(self, taker: Int) -> Ratio { @rule().share(taker) }

// Compares three estates that differ only in one heir, who has no timely disclaimer in the first,
// died first in the second, and is partly disclaimed in the third, by any number of parts.
pub proof fn parts_are_like_dying_first(
  kept: Estate,
  dead: Estate,
  partly: Estate,
  heir: Int,
  total: Fraction,
) {
  spec name = partly.family.name_at(heir)

  require 0 <= heir < partly.family.size()
  require kept.differs_only_in(name, partly) and dead.differs_only_in(name, partly)
  require kept.known_standing(name) is :eligible | :disclaimed_late(_)
  require dead.known_standing(name) is :predeceased
  require partly.known_standing(name) == :partly_disclaimed(total)

  // The heir gives up exactly that fraction of what they'd otherwise take.
  claim partly.share_at(heir).equals(kept.share_at(heir).times(ratios.of(total).rest()))

  // It goes just where it would had they died first.
  claim every taker in 0..=partly.family.size() {
    partly.share_at(taker)
      .equals(kept.share_at(taker).blend(dead.share_at(taker), ratios.of(total)))
  }

  prove partly.family.names()[heir] == name
  prove identical(kept.rule(), partly.rule().supposing(heir, :intact))
  prove identical(dead.rule(), partly.rule().supposing(heir, :passed_over))
  prove every taker in 0..=partly.family.size() {
    partly.share_at(taker)
      .equals(kept.share_at(taker).blend(dead.share_at(taker), ratios.of(total)))
  } by {
    succession.any_part_may_come_first(partly.rule(), heir, total, taker)
  }

  succession.passed_over_take_nothing(dead.rule(), heir)
  ratios.blend_with_zero(
    partly.share_at(heir),
    kept.share_at(heir),
    dead.share_at(heir),
    ratios.of(total),
  )
}

spec fn Estate.differs_only_in(self, heir: Str, other: Estate) -> Bool {
  identical(@family, other.family) and identical(@gifts, other.gifts) and every name: Text {
    name == heir or @known_standing(name) == other.known_standing(name)
  }
}

pub proof fn same_interests_give_same_shares(one: Estate, other: Estate) {
  require one.has_interests_of(other)
  claim one.shares() == other.shares()

  prove one.family.names().map(heir => one.interest(heir))
    == other.family.names().map(heir => other.interest(heir))
}

pub spec fn Estate.has_interests_of(self, other: Estate) -> Bool {
  identical(@family, other.family)
    and identical(@gifts, other.gifts)
    and every name: Text { @interest(name) == other.interest(name) }
}
