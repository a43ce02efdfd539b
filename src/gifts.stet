// What the will or the intestacy rules give, before any death or disclaimer is counted.

import ./family { Family, Heir }
import ./fractions { Fraction }
import ./ratios { Ratio }
import ./refusals { Refusal }

// A share of the estate, for one heir or for several to split equally. If one of several drops out
// and leaves no descendants, their part stays with the rest of these takers.
pub data Gift { share: Fraction, takers: List<Text> }

// A gift whose takers are positions in the family.
pub type CheckedGift { pub readonly share: Fraction, pub readonly takers: List<Size> }
  claim not @share.numerator.is_zero() and not @takers.is_empty()
  claim every i in 0..@takers.size {
    every j in 0..i { @takers[i] != @takers[j] }
  }

// True if `checked` holds the same gifts, with each name replaced by its position in the family.
pub spec fn are_same(checked: [CheckedGift], gifts: [Gift], family: Family) -> Bool {
  checked.size == gifts.size and every i, gift in gifts {
    checked[i].share == gift.share and are_positions_of(checked[i].takers, gift.takers, family)
  }
}

spec fn are_positions_of(found: [Size], names: [Text], family: Family) -> Bool {
  found.size == names.size and every i, position in found {
    position < family.size() and family.name_at(position) == names[i]
  }
}

// True if the gifts add up to 1, and each has a share and some takers, who are among `heirs`.
pub spec fn are_valid(gifts: [Gift], heirs: [Text]) -> Bool {
  total_of(gifts).equals(ratios.ratio(1, 1)) and every gift in gifts {
    gift.share.numerator.value() > 0
      and gift.takers.size > 0
      and are_each_once_from(gift.takers, heirs)
  }
}

spec fn are_each_once_from(takers: [Text], heirs: [Text]) -> Bool {
  every i, taker in takers { heirs.has(taker) and not takers[..i].has(taker) }
}

// Fails unless the gifts give away exactly the whole estate, to members of the family.
pub fn check_all(gifts: [Gift], family: Family) -> List<CheckedGift> {
  claim if succeeds { are_same(result, gifts, family) }
  claim succeeds == are_valid(gifts, family.names())

  var checked = List<CheckedGift>(), total = Fraction(0, 1)
  for index, gift in gifts {
    invariant ratios.of(total).equals(total_of(gifts[..index]))

    if gift.takers.is_empty() or gift.share.numerator.is_zero() { fail Refusal.empty_gift(index) }
    checked.push(CheckedGift { share: gift.share, takers: positions(gift.takers, family) })
    spec earlier = ratios.of(total)
    total = total.plus(gift.share)
    proof ratios.add_to_equals(
      ratios.of(total),
      earlier,
      ratios.of(gift.share),
      total_of(gifts[..index]),
      ratios.of(gift.share),
    )
  }

  proof ratios.equals_is_transitive(ratios.of(total), total_of(gifts), ratios.ratio(1, 1))
  if total.numerator.compare(total.denominator) != 0 { fail Refusal.wrong_total(total) }
  checked
}

// Fails for the first heir who has no parents and is named in no gift. If there's none, each line
// of parents leads back to someone who is named.
pub fn check_all_could_take(heirs: [Heir], gifts: [Gift]) {
  claim fails == any heir in heirs {
    heir.parents.is_empty() and not names_taker(gifts, heir.name)
  }

  named = Set.of(gifts.flat_map(gift => gift.takers))
  for heir in heirs {
    if heir.parents.is_empty() and not named.has(heir.name) {
      fail Refusal.could_never_take(heir.name)
    }
  }
}

pub spec fn names_taker(gifts: [Gift], name: Str) -> Bool {
  any gift in gifts {
    any taker in gift.takers { taker == name }
  }
}

spec fn total_of(gifts: [Gift]) -> Ratio {
  last = gifts.last() else return ratios.zero()
  total_of(gifts[..gifts.size - 1]).plus(ratios.of(last.share))
}

fn positions(takers: [Text], family: Family) -> List<Size> {
  claim if succeeds { are_positions_of(result, takers, family) }
  claim succeeds == are_each_once_from(takers, family.names())

  var found = Set<Size>()
  for name in takers {
    // A name that's repeated by mistake would take twice.
    if not found.add(family.position_of(name)) { fail Refusal.duplicate_heir(name) }
  }

  found.keys()
}
