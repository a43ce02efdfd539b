// One estate's record: the death, the heirs and their gifts, and what has happened since.

import time { Date }
import ./deadlines
import ./division { Share }
import ./family { Family, Heir }
import ./gifts { CheckedGift, Gift }
import ./refusals { Refusal }

pub type Estate {
  pub readonly name: Text,
  pub readonly died: Date,
  // It runs from the death for every heir, even one who takes only because another disclaimed.
  pub readonly disclaimer_deadline: Date,
  family: Family,
  gifts: List<CheckedGift>,
  predeceased: Set<Text> = Set(),
}
  claim deadlines.is_months_after(@disclaimer_deadline, @died, 9)

// List each heir after their parents. The gifts' shares have to add up to 1.
pub fn Estate.new(take name: Text, died: Date, heirs: [Heir], will: [Gift]) -> Estate
    fails Refusal {
  claim if succeeds { result.died == died }

  disclaimer_deadline = deadlines.disclaimer_deadline(died) else fail Refusal.past_year_9999
  var kin = Family.new()
  for heir in heirs { kin.add(heir) }
  Estate { name, died, disclaimer_deadline, gifts: gifts.check_all(will, kin), family: kin }
}

// Adds a descendant who was found after the estate was entered.
pub fn Estate.add_heir(edit self, heir: Heir) fails Refusal {
  claim if fails { identical(self, old self) }

  @family.add(heir)
}

// Records that an heir died before the decedent.
pub fn Estate.record_predeceased(edit self, heir: Str) fails Refusal {
  claim if fails { identical(self, old self) } else { @is_passed_over(heir) }

  _ = @family.position_of(heir)
  _ = @predeceased.add(heir)
}

// Returns who takes what as things stand, in the order that the heirs were entered. Heirs who take
// nothing are left out.
pub fn Estate.shares(self) -> List<Share> {
  claim division.is_whole_estate(result)
  claim every share in result {
    if share.taker is :heir(heir) { not @is_passed_over(heir) }
  }

  division.divide(@family, @gifts, @family.names().map(heir => @is_passed_over(heir)))
}

fn Estate.is_passed_over(self, heir: Str) -> Bool { @predeceased.has(heir) }
