// Divides an estate, given who is passed over. It isn't told why they are, so it can't treat an
// heir who disclaimed any differently from one who died first.

part proofs/division

import ./family { Family }
import ./fractions { Fraction }
import ./gifts { CheckedGift }
import ./holdings { Holdings }
import ./ratios
import ./succession { Facts }

// The estate is `:unclaimed` if none of the takers or their descendants is left.
pub type Taker = heir(Text) | unclaimed

pub Taker is Shown {
  fn text(self) -> Text {
    match self {
      :heir(name) => name
      :unclaimed => "(unclaimed)"
    }
  }
}

pub data Share { taker: Taker, fraction: Fraction }

// Returns a share for each heir who takes something, in the family's order. `is_passed_over` is
// indexed by position.
pub fn divide(family: Family, gifts: [CheckedGift], is_passed_over: [Bool]) -> List<Share> {
  require is_passed_over.size == family.size()
  spec facts = Facts { family, gifts, is_passed_over }

  claim facts.are_right_shares(result)
  claim is_whole_estate(result)
  claim every share in result {
    if share.taker is :heir(name) {
      any position, each in family.names() { each == name and not is_passed_over[position] }
    }
  }

  is_open = open_lines(family, is_passed_over, proof_only(facts))
  weights = first_weights(gifts, is_open, proof_only(facts))
  var held = Holdings(weights)
  proof starts_right(facts, weights, held)
  if held.whole.is_zero() {
    return [Share { taker: :unclaimed, fraction: Fraction(1, 1) }]
  }

  // Parents come first, so all that's coming to a person has arrived by their turn.
  for position in 0..family.size() {
    invariant every earlier in 0..position {
      if is_passed_over[earlier] { held.parts[earlier].is_zero() }
    }

    invariant not held.whole.is_zero() and held.parts.size == family.size()
    invariant has_reached(facts, held, position)

    spec before = held
    if is_passed_over[position] and not held.parts[position].is_zero() {
      held.pass_on(position, open_children(family, position, is_open, proof_only(facts)))
      proof passes_on(facts, before, held, position)
    } else {
      proof passes_nothing(facts, held, position)
    }
  }

  shares = list_shares(held, family.names())
  proof ends_right(facts, held, family.names(), shares)
  shares
}

// A person's line is open if they can take, or one of their descendants can. Nothing is sent down a
// closed line, so its portion stays with the nearest open ones.
fn open_lines(family: Family, is_passed_over: [Bool], facts: ProofOnly<Facts>) -> List<Bool> {
  proved require identical(facts.family, family)
    and facts.is_passed_over == is_passed_over
    and is_passed_over.size == family.size()
  claim result.size == family.size()
    and every person, is_open in result { is_open == facts.is_open(person) }

  var is_open = is_passed_over.map(is_out => not is_out)
  for position in reverse 0..family.size() {
    invariant every person, open in is_open {
      open == if person >= position { facts.is_open(person) } else { not is_passed_over[person] }
    }

    if family.children_of(position).any(child => is_open[child]) { is_open[position] = true }
  }

  is_open
}

fn open_children(
  family: Family,
  parent: Size,
  is_open: [Bool],
  facts: ProofOnly<Facts>,
) -> List<Size> {
  proved require identical(facts.family, family)
    and parent < family.size()
    and is_open.size == family.size()
  proved require every person, open in is_open { open == facts.is_open(person) }
  claim every child in result { parent < child < family.size() }
  claim every child: Size { result.has(child) == facts.open_children(parent).has(child) }
  claim every i in 0..result.size {
    every j in 0..i { result[i] != result[j] }
  }

  claim result.size == facts.open_children(parent).size

  children = family.children_of(parent).filter(child => is_open[child])
  prove every child in children { facts.open_children(parent).has(child) } by {
    is_listed(facts, parent, child)
  }

  prove every child in facts.open_children(parent) { children.has(child) }
  proof same_size(children, facts.open_children(parent))
  children
}

// Returns what the gifts give to each open line. A gift with no open line lapses, and the weights
// then add up to less than 1.
fn first_weights(gifts: [CheckedGift], is_open: [Bool], facts: ProofOnly<Facts>) -> List<Fraction> {
  proved require every person, open in is_open { open == facts.is_open(person) }
  claim result.size == is_open.size
  claim every heir, weight in result { ratios.of(weight).equals(facts.given(heir, gifts)) }

  var weights = List.filled(is_open.size, Fraction(0, 1))
  for index, gift in gifts {
    invariant every heir, weight in weights {
      ratios.of(weight).equals(facts.given(heir, gifts[..index]))
    }

    takers = gift.takers.filter(taker => is_open[taker])
    prove takers == gift.takers.filter(taker => facts.is_open(taker))
    for done, taker in takers {
      invariant every heir, weight in weights {
        counted = if takers[..done].has(heir) { index + 1 } else { index }
        ratios.of(weight).equals(facts.given(heir, gifts[..counted]))
      }

      spec had = ratios.of(weights[taker])
      portion = gift.share.split(u64(takers.size))
      weights[taker] = weights[taker].plus(portion)
      proof ratios.add_to_equals(
        ratios.of(weights[taker]),
        had,
        ratios.of(portion),
        facts.given(taker, gifts[..index]),
        ratios.of(gift.share).split(takers.size),
      )
    }
  }

  weights
}

fn list_shares(held: Holdings, names: [Text]) -> List<Share> {
  require names.size == held.parts.size and not held.whole.is_zero()
  claim lists(result, held, names, names.size)
  claim is_whole_estate(result)
  claim every share in result {
    if share.taker is :heir(name) {
      any position, each in names { each == name and not held.parts[position].is_zero() }
    }
  }

  var shares = List<Share>()
  for position, part in held.parts {
    invariant adds_up_to(shares, holdings.total(held.parts[..position]), held.whole.value())
    invariant lists(shares, held, names, position)

    if part.is_zero() { continue }
    share = Share { taker: :heir(names[position]), fraction: fractions.reduced(part, held.whole) }
    shares.push(share)
  }

  shares
}

pub spec fn is_whole_estate(shares: [Share]) -> Bool { adds_up_to(shares, 1, 1) }

spec fn adds_up_to(shares: [Share], part: Int, whole: Int) -> Bool {
  (numerator, denominator) = sum_of(shares)
  denominator > 0 and numerator * whole == part * denominator
}

// Adds the fractions by the schoolbook rule, and returns a numerator and a denominator.
spec fn sum_of(shares: [Share]) -> (Int, Int) {
  last = shares.last() else return (0, 1)
  (a, b) = sum_of(shares[..shares.size - 1])
  (c, d) = (last.fraction.numerator.value(), last.fraction.denominator.value())
  (a * d + c * b, b * d)
}
