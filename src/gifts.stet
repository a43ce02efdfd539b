// What the will or the intestacy rules give, before any death or disclaimer is counted.

import ./family { Family }
import ./fractions { Fraction }
import ./refusals { Refusal }

// A share of the estate, for one heir or for several to split equally. If one of several drops out
// and leaves no descendants, their part stays with the rest of these takers.
pub data Gift { share: Fraction, takers: List<Text> }

// A gift whose takers are positions in the family.
pub type CheckedGift { pub readonly share: Fraction, pub readonly takers: List<Size> }

// Fails unless the gifts give away exactly the whole estate, to members of the family.
pub fn check_all(gifts: [Gift], family: Family) -> List<CheckedGift> {
  var checked = List<CheckedGift>(), total = Fraction(0, 1)
  for index, gift in gifts {
    if gift.takers.is_empty() or gift.share.numerator.is_zero() { fail Refusal.empty_gift(index) }
    checked.push(CheckedGift { share: gift.share, takers: positions(gift.takers, family) })
    total = total.plus(gift.share)
  }

  if total != Fraction(1, 1) { fail Refusal.wrong_total(total) }
  checked
}

fn positions(takers: [Text], family: Family) -> List<Size> {
  var found = Set<Size>()
  for name in takers {
    // A name that's repeated by mistake would take twice.
    if not found.add(family.position_of(name)) { fail Refusal.duplicate_heir(name) }
  }

  found.keys()
}
