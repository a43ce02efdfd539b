// Divides an estate, given who is passed over or partly disclaimed. It isn't told why someone is
// passed over, so it can't treat an heir who disclaimed any differently from one who died first.

part proofs/division

import big { Nat }
import ./family { Family }
import ./fractions { Fraction }
import ./gifts { CheckedGift }
import ./holdings { Holdings }
import ./ratios
import ./succession { Facts, Succession }

// What none of the takers or their descendants is left to take is `:unclaimed`.
pub type Taker = heir(Text) | unclaimed

pub Taker is Shown {
  fn text(self) -> Text {
    match self {
      :heir(name) => name
      :unclaimed => "(unclaimed)"
    }
  }
}

pub data Share { taker: Taker, fraction: Fraction }

// How much an heir still has of whatever comes to them.
pub type Interest = intact | partly_disclaimed(Fraction) | passed_over

// Returns a share for each heir who takes something, in the family's order, and then for anything
// that's unclaimed. `interests` is indexed by position.
pub fn divide(family: Family, gifts: [CheckedGift], interests: [Interest]) -> List<Share> {
  require interests.size == family.size()
  spec rule = Succession { family, gifts, interests }

  claim rule.are_right_shares(result)
  claim is_whole_estate(result)

  held = blended_holdings(family, gifts, interests)
  shares = list_shares(held, family.names())
  proof lists_right(rule, held, family.names(), shares)
  shares
}

// Divides the estate both with and without each heir who is partly disclaimed, so each one doubles
// the work. No shortcut through the family would do, since what an heir disclaims may spread to
// the other gifts, in proportions that depend on who else is passed over.
fn blended_holdings(family: Family, gifts: [CheckedGift], interests: [Interest]) -> Holdings {
  require interests.size == family.size()
  spec rule = Succession { family, gifts, interests }

  decreases interests.count(interest => interest is :partly_disclaimed(_))
  claim terminates
  claim result.parts.size == family.size() + 1 and not result.whole.is_zero()
  claim every taker in 0..=family.size() { result.amount(taker).equals(rule.share(taker)) }

  if interests.find_where(interest => interest is :partly_disclaimed(_)) is some(heir)
      and interests[heir] is :partly_disclaimed(fraction) {
    var supposed = copy interests
    supposed[heir] = :intact

    // allow(deep-input): an estate has at most ten heirs who are partly disclaimed.
    if_kept = blended_holdings(family, gifts, supposed)
    supposed[heir] = :passed_over
    if_dead = blended_holdings(family, gifts, supposed)
    blended = if_kept.blend(if_dead, fraction)
    proof blends_right(rule, heir, fraction, if_kept, if_dead, blended)
    return blended
  }

  var held = plain_holdings(family, gifts, interests.map(interest => interest is :passed_over))
  held.add_last_resort()
  held
}

// Returns what each heir takes if nobody is partly disclaimed. The whole is zero if nobody is left.
fn plain_holdings(family: Family, gifts: [CheckedGift], is_passed_over: [Bool]) -> Holdings {
  require is_passed_over.size == family.size()
  spec facts = Facts { family, gifts, is_passed_over }

  claim result.parts.size == family.size()
  claim result.whole.is_zero() == facts.total_given().is_zero()
  claim every heir in 0..family.size() { result.amount(heir).equals(facts.share(heir)) }

  is_open = open_lines(family, is_passed_over, proof_only(facts))
  common = common_denominator(gifts, is_open)
  var held = Holdings(first_weights(gifts, is_open, common, proof_only(facts)))
  proof starts_right(facts, held, common.value())
  if held.whole.is_zero() {
    prove every heir in 0..family.size() { facts.received(heir).is_zero() } by {
      succession.nothing_to_receive(facts, heir, heir)
    }

    return held
  }

  // Parents come first, so all that's coming to a person has arrived by their turn.
  for position in 0..family.size() {
    invariant every earlier in 0..position {
      if is_passed_over[earlier] { held.parts[earlier].is_zero() }
    }

    invariant not held.whole.is_zero() and held.parts.size == family.size()
    invariant has_reached(facts, held, position)

    spec before = held
    if is_passed_over[position] and not held.parts[position].is_zero() {
      held.pass_on(position, open_children(family, position, is_open, proof_only(facts)))
      proof passes_on(facts, before, held, position)
    } else {
      proof passes_nothing(facts, held, position)
    }
  }

  held
}

// A person's line is open if they can take, or one of their descendants can. Nothing is sent down a
// closed line, so its portion stays with the nearest open ones.
fn open_lines(family: Family, is_passed_over: [Bool], facts: ProofOnly<Facts>) -> List<Bool> {
  proved require identical(facts.family, family)
    and facts.is_passed_over == is_passed_over
    and is_passed_over.size == family.size()
  claim result.size == family.size()
    and every person, is_open in result { is_open == facts.is_open(person) }

  var is_open = is_passed_over.map(is_out => not is_out)
  for position in reverse 0..family.size() {
    invariant every person, open in is_open {
      open == if person >= position { facts.is_open(person) } else { not is_passed_over[person] }
    }

    if family.children_of(position).any(child => is_open[child]) { is_open[position] = true }
  }

  is_open
}

fn open_children(
  family: Family,
  parent: Size,
  is_open: [Bool],
  facts: ProofOnly<Facts>,
) -> List<Size> {
  proved require identical(facts.family, family)
    and parent < family.size()
    and is_open.size == family.size()
  proved require every person, open in is_open { open == facts.is_open(person) }
  claim every child in result { parent < child < family.size() }
  claim every child: Size { result.has(child) == facts.open_children(parent).has(child) }
  claim every i in 0..result.size {
    every j in 0..i { result[i] != result[j] }
  }

  claim result.size == facts.open_children(parent).size

  children = family.children_of(parent).filter(child => is_open[child])
  prove every child in children { facts.open_children(parent).has(child) } by {
    is_listed(facts, parent, child)
  }

  prove every child in facts.open_children(parent) { children.has(child) }
  proof same_size(children, facts.open_children(parent))
  children
}

// Returns a denominator that suits every gift once it's split among its open lines. Adding over it
// takes no reducing, which matters when an estate is divided a thousand times.
fn common_denominator(gifts: [CheckedGift], is_open: [Bool]) -> Nat {
  claim result.value() > 0

  var common = Nat.from_u64(1)
  for gift in gifts {
    lines = gift.takers.count(taker => is_open[taker])
    if lines == 0 { continue }
    common = common.mul(fractions.missing_factor(common, gift.share.split(u64(lines)).denominator))
  }

  common
}

// Returns what the gifts give to each open line, as numerators over `common`. A gift with no open
// line lapses, and the weights then add up to less than 1.
fn first_weights(
  gifts: [CheckedGift],
  is_open: [Bool],
  common: Nat,
  facts: ProofOnly<Facts>,
) -> List<Nat> {
  proved require every person, open in is_open { open == facts.is_open(person) }
  proved require common.value() > 0
  claim result.size == is_open.size
  claim every heir, weight in result {
    ratios.ratio(weight.value(), common.value()).equals(facts.given(heir, gifts))
  }

  var weights = List.filled(is_open.size, Nat.zero())
  for index, gift in gifts {
    invariant every heir, weight in weights {
      ratios.ratio(weight.value(), common.value()).equals(facts.given(heir, gifts[..index]))
    }

    takers = gift.takers.filter(taker => is_open[taker])
    prove takers == gift.takers.filter(taker => facts.is_open(taker))
    if takers.is_empty() { continue }
    exact = gift.share.split(u64(takers.size))
    portion = fractions.numerator_over(exact, common)
    proof ratios.equals_is_transitive(
      ratios.ratio(portion.value(), common.value()),
      ratios.of(exact),
      ratios.of(gift.share).split(takers.size),
    )
    spec before = weights
    for done, taker in takers {
      invariant every heir, weight in weights {
        weight.value()
          == before[heir].value() + if takers[..done].has(heir) { portion.value() } else { 0 }
      }

      weights[taker] = weights[taker].add(portion)
    }

    proof gives_right(facts, gifts[..index + 1], portion.value(), common.value(), before, weights)
  }

  weights
}

// The holder after the last name holds what's unclaimed.
fn list_shares(held: Holdings, names: [Text]) -> List<Share> {
  require held.parts.size == names.size + 1 and not held.whole.is_zero()
  claim lists(result, held, names, held.parts.size)
  claim is_whole_estate(result)

  var shares = List<Share>()
  for position, part in held.parts {
    invariant adds_up_to(shares, holdings.total(held.parts[..position]), held.whole.value())
    invariant lists(shares, held, names, position)

    if part.is_zero() { continue }
    taker: Taker = if position < names.size { :heir(names[position]) } else { :unclaimed }
    shares.push(Share { taker, fraction: fractions.reduced(part, held.whole) })
  }

  shares
}

pub spec fn is_whole_estate(shares: [Share]) -> Bool { adds_up_to(shares, 1, 1) }

spec fn adds_up_to(shares: [Share], part: Int, whole: Int) -> Bool {
  (numerator, denominator) = sum_of(shares)
  denominator > 0 and numerator * whole == part * denominator
}

// Adds the fractions by the schoolbook rule, and returns a numerator and a denominator.
spec fn sum_of(shares: [Share]) -> (Int, Int) {
  last = shares.last() else return (0, 1)
  (a, b) = sum_of(shares[..shares.size - 1])
  (c, d) = (last.fraction.numerator.value(), last.fraction.denominator.value())
  (a * d + c * b, b * d)
}
