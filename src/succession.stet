// Who is entitled to what, as SPEC.md and NOTES.md put it, with no thought for speed. Nothing here
// runs. The division is proved to give exactly these shares, so keep the two apart.

part proofs/succession

import ./division { Interest, Share }
import ./family { Family }
import ./fractions { Fraction }
import ./gifts { CheckedGift }
import ./ratios { Ratio }

// All that the shares depend on. People are known by their positions in the family, and the
// position after the last stands for what's unclaimed.
pub spec data Succession { family: Family, gifts: List<CheckedGift>, interests: List<Interest> }

// True if `shares` lists every taker who is entitled to something, in order and with that amount.
pub spec fn Succession.are_right_shares(self, shares: [Share]) -> Bool {
  takers = range_list(0, @family.size() + 1).filter(taker => not @share(taker).is_zero())
  shares.size == takers.size and every i, taker in takers {
    ratios.of(shares[i].fraction).equals(@share(taker)) and match shares[i].taker {
      :heir(name) => taker < @family.size() and name == @family.name_at(taker)
      :unclaimed => taker == @family.size()
    }
  }
}

// If an heir is partly disclaimed by f, a taker has (1 - f) of what they'd have without that heir's
// parts, plus f of what they'd have if that heir had died first.
pub spec fn Succession.share(self, taker: Int) -> Ratio {
  decreases @interests.count(interest => interest is :partly_disclaimed(_))

  if @interests.find_where(interest => interest is :partly_disclaimed(_)) is some(heir)
      and @interests[heir] is :partly_disclaimed(fraction) {
    if_kept = @supposing(heir, :intact).share(taker)
    return if_kept.blend(@supposing(heir, :passed_over).share(taker), ratios.of(fraction))
  }

  @facts().share(taker)
}

// True if everyone has an interest, and each part is above 0 and below 1.
pub spec fn Succession.is_valid(self) -> Bool {
  @interests.size == @family.size() and every interest in @interests {
    if interest is :partly_disclaimed(fraction) {
      0 < fraction.numerator.value() < fraction.denominator.value()
    }
  }
}

pub spec fn Succession.supposing(self, heir: Int, interest: Interest) -> Succession {
  if not 0 <= heir < @interests.size { return self }
  Succession { ..self, interests: @interests.with_item_at(heir, interest) }
}

// The facts once everyone who has disclaimed anything in time is passed over.
pub spec fn Succession.facts(self) -> Facts {
  is_passed_over = @interests.map(interest => interest is not :intact)
  Facts { family: @family, gifts: @gifts, is_passed_over }
}

// All that the shares depend on when nobody is partly disclaimed.
pub spec data Facts { family: Family, gifts: List<CheckedGift>, is_passed_over: List<Bool> }

pub spec fn Facts.share(self, taker: Int) -> Ratio {
  if taker == @family.size() {
    return ratios.ratio(if @total_given().is_zero() { 1 } else { 0 }, 1)
  }

  if @is_out(taker) { ratios.zero() } else { @received(taker) }
}

// All that comes to a person. If they're passed over, it goes on to their children.
pub spec fn Facts.received(self, heir: Int) -> Ratio { @received_from(heir, heir) }

// What comes to a person from the gifts, and through any parent among the first `people` people.
pub spec fn Facts.received_from(self, heir: Int, people: Int) -> Ratio {
  decreases people

  // Dividing by the total spreads a lapsed gift over the others, in proportion to their sizes.
  if people <= 0 { return @given(heir, @gifts).out_of(@total_given()) }
  parent = people - 1
  from_others = @received_from(heir, parent)
  lines = @open_children(parent)
  if not (@is_out(parent) and lines.has(heir)) { return from_others }
  from_others.plus(@received_from(parent, parent).split(lines.size))
}

// Each gift is split equally among those of its takers whose lines are open.
pub spec fn Facts.given(self, heir: Int, gifts: [CheckedGift]) -> Ratio {
  gift = gifts.last() else return ratios.zero()
  from_others = @given(heir, gifts[..gifts.size - 1])
  lines = gift.takers.filter(taker => @is_open(taker))
  if not lines.any(taker => taker == heir) { return from_others }
  from_others.plus(ratios.of(gift.share).split(lines.size))
}

pub spec fn Facts.total_given(self) -> Ratio {
  ratios.sum(@everyone().map(heir => @given(heir, @gifts)))
}

pub spec fn Facts.open_children(self, parent: Int) -> [Int] {
  @everyone().filter(child => @is_parent(parent, child) and @is_open(child))
}

// A person's line is open if they can take, or one of their descendants can.
pub spec fn Facts.is_open(self, person: Int) -> Bool {
  decreases @family.size() - person

  not @is_out(person)
    or any child in person + 1..@family.size() { @is_parent(person, child) and @is_open(child) }
}

// True if a gift names this person, or an ancestor with only passed-over people in between. It says
// nothing of amounts or open lines, so it's a second opinion on the rules above.
pub spec fn Facts.is_in_line(self, person: Int) -> Bool {
  decreases person

  is_named(person, @gifts) or any parent in 0..person {
    @is_parent(parent, person) and @is_out(parent) and @is_in_line(parent)
  }
}

pub spec fn is_named(person: Int, gifts: [CheckedGift]) -> Bool {
  any gift in gifts {
    any taker in gift.takers { taker == person }
  }
}

pub spec fn Facts.is_parent(self, parent: Int, child: Int) -> Bool {
  @family.is_parent(@family.name_at(parent), @family.name_at(child))
}

pub spec fn Facts.is_out(self, person: Int) -> Bool { @is_passed_over.get(person) == true }

pub spec fn Facts.everyone(self) -> [Int] { range_list(0, @family.size()) }
