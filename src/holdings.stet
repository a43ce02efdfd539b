// Who holds how much while an estate is being divided. Each amount is a whole number of equal
// parts, and the parts are cut finer whenever an amount doesn't split evenly.

part proofs/holdings

import big { Nat }
import ./fractions { Fraction }
import ./ratios { Ratio, ratio }

// `parts` is indexed by a holder's position.
pub type Holdings { pub readonly parts: List<Nat>, pub readonly whole: Nat }
  // Nothing is ever lost or made up.
  claim total(@parts) == @whole.value()

pub spec fn total(parts: [Nat]) -> Int { parts.sum(part => part.value()) }

// The fraction of the whole that's held at this position.
pub spec fn Holdings.amount(self, holder: Int) -> Ratio {
  ratio(@parts.get(holder)?.value() else 0, @whole.value())
}

// Shares out the whole in proportion to the weights.
pub fn Holdings.new(take weights: List<Nat>) -> Holdings {
  claim result.parts == old weights

  var whole = Nat.zero()
  for weight in weights { whole = whole.add(weight) }
  Holdings { parts: weights, whole }
}

// Moves all that `giver` holds to the takers, in equal amounts.
pub fn Holdings.pass_on(edit self, giver: Size, takers: [Size]) {
  require giver < @parts.size and not takers.is_empty()
  require every taker in takers { giver < taker < @parts.size }
  proved require every i in 0..takers.size {
    every j in 0..i { takers[i] != takers[j] }
  }

  claim @whole.is_zero() == (old @whole).is_zero()
  claim every other in 0..@parts.size {
    had = (old self).amount(other)
    gain = (old self).amount(giver).split(takers.size)
    other == giver or @amount(other).equals(if takers.has(other) { had.plus(gain) } else { had })
  }

  claim @parts.size == old @parts.size and @parts[giver].is_zero()
  claim every other in 0..@parts.size {
    if (old @parts)[other].is_zero() and not takers.has(other) { @parts[other].is_zero() }
  }

  count = Nat.from_u64(u64(takers.size))
  factor = fractions.missing_factor(@parts[giver], count)
  @cut_finer(factor)
  portion = fractions.divided(@parts[giver], count)
  @parts[giver] = Nat.zero()
  for done, taker in takers {
    invariant total(@parts) + (takers.size - done) * portion.value() == @whole.value()
    invariant every other in 0..@parts.size {
      gain = if takers[..done].has(other) { portion.value() } else { 0 }
      other == giver or @parts[other].value() == (old @parts)[other].value() * factor.value() + gain
    }

    @parts[taker] = @parts[taker].add(portion)
  }

  prove every other in 0..@parts.size {
    had = (old self).amount(other)
    gain = (old self).amount(giver).split(takers.size)
    other == giver or @amount(other).equals(if takers.has(other) { had.plus(gain) } else { had })
  } by {
    finer_parts(
      (old @parts)[other].value(),
      (old @parts)[giver].value(),
      (old @whole).value(),
      factor.value(),
      portion.value(),
      takers.size,
    )
  }
}

// Adds a holder at the end, who holds everything if nobody else holds anything, and else nothing.
pub fn Holdings.add_last_resort(edit self) {
  spec last = old @parts.size

  claim @parts.size == last + 1 and not @whole.is_zero()
  claim every holder in 0..last { @amount(holder).equals((old self).amount(holder)) }
  claim @amount(last).equals(ratio(if (old @whole).is_zero() { 1 } else { 0 }, 1))

  if @whole.is_zero() {
    @whole = Nat.from_u64(1)
    @parts.push(@whole)
  } else {
    @parts.push(Nat.zero())
  }
}

// Gives each holder (1 - fraction) of their amount here, plus that fraction of their amount in
// `other`.
pub fn Holdings.blend(self, other: Holdings, fraction: Fraction) -> Holdings {
  require other.parts.size == @parts.size and not @whole.is_zero() and not other.whole.is_zero()
  claim result.parts.size == @parts.size and not result.whole.is_zero()
  claim every holder in 0..@parts.size {
    result.amount(holder).equals(@amount(holder).blend(other.amount(holder), ratios.of(fraction)))
  }

  // Using the least common multiple of the wholes keeps the numbers small through many blends.
  own_factor = fractions.missing_factor(@whole, other.whole)
  common = @whole.mul(own_factor)
  other_factor = fractions.divided(common, other.whole)
  kept = fractions.rest(fraction).numerator
  own = scaled(@parts, own_factor.mul(kept))
  others = scaled(other.parts, other_factor.mul(fraction.numerator))
  blended = Holdings { parts: added(own, others), whole: common.mul(fraction.denominator) }
  prove every holder in 0..@parts.size {
    blended.amount(holder).equals(@amount(holder).blend(other.amount(holder), ratios.of(fraction)))
  } by {
    blended_parts(
      @parts[holder].value(),
      @whole.value(),
      own_factor.value(),
      other.parts[holder].value(),
      other.whole.value(),
      other_factor.value(),
      kept.value(),
      fraction.numerator.value(),
      fraction.denominator.value(),
      blended.parts[holder].value(),
      blended.whole.value(),
    )
  }

  blended
}

fn Holdings.cut_finer(edit self, factor: Nat) {
  claim @whole.value() == (old @whole).value() * factor.value() and @parts.size == old @parts.size
  claim every i, part in old @parts { @parts[i].value() == part.value() * factor.value() }

  // Most amounts split evenly as they are, and skipping those keeps a large family fast.
  if factor == Nat.from_u64(1) { return }
  @parts = scaled(@parts, factor)
  @whole = @whole.mul(factor)
}

fn scaled(parts: [Nat], factor: Nat) -> List<Nat> {
  claim total(result) == total(parts) * factor.value()
  claim result.size == parts.size
  claim every i, part in parts {
    if part.is_zero() { result[i].is_zero() }
  }

  claim every i, part in parts { result[i].value() == part.value() * factor.value() }

  var products = List<Nat>()
  for done, part in parts {
    invariant total(products) == total(parts[..done]) * factor.value()

    products.push(part.mul(factor))
  }

  products
}

fn added(parts: [Nat], others: [Nat]) -> List<Nat> {
  require others.size == parts.size
  claim total(result) == total(parts) + total(others)
  claim result.size == parts.size
  claim every i, part in parts { result[i].value() == part.value() + others[i].value() }

  var sums = List<Nat>()
  for done, part in parts { sums.push(part.add(others[done])) }

  sums
}
