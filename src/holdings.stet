// Who holds how much while an estate is being divided. Each amount is a whole number of equal
// parts, and the parts are cut finer whenever an amount doesn't split evenly.

import big { Nat }
import ./fractions { Fraction }

// `parts` is indexed by a holder's position.
pub type Holdings { pub readonly parts: List<Nat>, pub readonly whole: Nat }
  // Nothing is ever lost or made up.
  claim total(@parts) == @whole.value()

pub spec fn total(parts: [Nat]) -> Int { parts.sum(part => part.value()) }

// Shares out the whole in proportion to the weights, which needn't add up to 1.
pub fn Holdings.new(weights: [Fraction]) -> Holdings {
  claim result.parts.size == weights.size

  var common = Nat.from_u64(1)
  for weight in weights {
    common = common.mul(fractions.missing_factor(common, weight.denominator))
  }

  parts = weights.map(weight => weight.numerator.mul(fractions.divided(common, weight.denominator)))
  var whole = Nat.zero()
  for part in parts { whole = whole.add(part) }
  Holdings { parts, whole }
}

// Moves all that `giver` holds to the takers, in equal amounts.
pub fn Holdings.pass_on(edit self, giver: Size, takers: [Size]) {
  require giver < @parts.size and not takers.is_empty()
  require every taker in takers { giver < taker < @parts.size }

  claim @parts.size == old @parts.size and @parts[giver].is_zero()
  claim every other in 0..@parts.size {
    if (old @parts)[other].is_zero() and not takers.has(other) { @parts[other].is_zero() }
  }

  count = Nat.from_u64(u64(takers.size))
  @cut_finer(fractions.missing_factor(@parts[giver], count))
  portion = fractions.divided(@parts[giver], count)
  @parts[giver] = Nat.zero()
  for done, taker in takers {
    invariant total(@parts) + (takers.size - done) * portion.value() == @whole.value()

    @parts[taker] = @parts[taker].add(portion)
  }
}

fn Holdings.cut_finer(edit self, factor: Nat) {
  // Most amounts split evenly as they are, and skipping those keeps a large family fast.
  if factor == Nat.from_u64(1) { return }
  @parts = scaled(@parts, factor)
  @whole = @whole.mul(factor)
}

fn scaled(parts: [Nat], factor: Nat) -> List<Nat> {
  claim total(result) == total(parts) * factor.value()
  claim result.size == parts.size
  claim every i, part in parts {
    if part.is_zero() { result[i].is_zero() }
  }

  var products = List<Nat>()
  for done, part in parts {
    invariant total(products) == total(parts[..done]) * factor.value()

    products.push(part.mul(factor))
  }

  products
}
