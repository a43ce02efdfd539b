// Divides an estate, given who is passed over. It isn't told why they are, so it can't treat an
// heir who disclaimed any differently from one who died first.

import ./family { Family }
import ./fractions { Fraction }
import ./gifts { CheckedGift }
import ./holdings { Holdings }

// The estate is `:unclaimed` if none of the takers or their descendants is left.
pub type Taker = heir(Text) | unclaimed

pub Taker is Shown {
  fn text(self) -> Text {
    match self {
      :heir(name) => name
      :unclaimed => "(unclaimed)"
    }
  }
}

pub data Share { taker: Taker, fraction: Fraction }

// Returns a share for each heir who takes something, in the family's order. `is_passed_over` is
// indexed by position.
pub fn divide(family: Family, gifts: [CheckedGift], is_passed_over: [Bool]) -> List<Share> {
  require is_passed_over.size == family.size()
  claim is_whole_estate(result)
  claim every share in result {
    if share.taker is :heir(name) {
      any position, each in family.names() { each == name and not is_passed_over[position] }
    }
  }

  is_open = open_lines(family, is_passed_over)
  var held = Holdings(first_weights(gifts, is_open))
  if held.whole.is_zero() {
    return [Share { taker: :unclaimed, fraction: Fraction(1, 1) }]
  }

  // Parents come first, so all that's coming to a person has arrived by their turn.
  for position in 0..family.size() {
    invariant every earlier in 0..position {
      if is_passed_over[earlier] { held.parts[earlier].is_zero() }
    }

    if is_passed_over[position] and not held.parts[position].is_zero() {
      held.pass_on(position, family.children_of(position).filter(child => is_open[child]))
    }
  }

  list_shares(held, family.names())
}

// A person's line is open if they can take, or one of their descendants can. Nothing is sent down a
// closed line, so its portion stays with the nearest open ones.
fn open_lines(family: Family, is_passed_over: [Bool]) -> List<Bool> {
  var is_open = is_passed_over.map(is_out => not is_out)
  for position in reverse 0..family.size() {
    if family.children_of(position).any(child => is_open[child]) { is_open[position] = true }
  }

  is_open
}

// Returns what the gifts give to each open line. A gift with no open line lapses, and the weights
// then add up to less than 1.
fn first_weights(gifts: [CheckedGift], is_open: [Bool]) -> List<Fraction> {
  var weights = List.filled(is_open.size, Fraction(0, 1))
  for gift in gifts {
    takers = gift.takers.filter(taker => is_open[taker])
    for taker in takers {
      weights[taker] = weights[taker].plus(gift.share.split(u64(takers.size)))
    }
  }

  weights
}

fn list_shares(held: Holdings, names: [Text]) -> List<Share> {
  require names.size == held.parts.size and not held.whole.is_zero()
  claim is_whole_estate(result)
  claim every share in result {
    if share.taker is :heir(name) {
      any position, each in names { each == name and not held.parts[position].is_zero() }
    }
  }

  var shares = List<Share>()
  for position, part in held.parts {
    invariant adds_up_to(shares, holdings.total(held.parts[..position]), held.whole.value())

    if part.is_zero() { continue }
    share = Share { taker: :heir(names[position]), fraction: fractions.reduced(part, held.whole) }
    shares.push(share)
  }

  shares
}

pub spec fn is_whole_estate(shares: [Share]) -> Bool { adds_up_to(shares, 1, 1) }

spec fn adds_up_to(shares: [Share], part: Int, whole: Int) -> Bool {
  (numerator, denominator) = sum_of(shares)
  denominator > 0 and numerator * whole == part * denominator
}

// Adds the fractions by the schoolbook rule, and returns a numerator and a denominator.
spec fn sum_of(shares: [Share]) -> (Int, Int) {
  last = shares.last() else return (0, 1)
  (a, b) = sum_of(shares[..shares.size - 1])
  (c, d) = (last.fraction.numerator.value(), last.fraction.denominator.value())
  (a * d + c * b, b * d)
}
