// The lemmas that turn whole numbers of parts into fractions.

part of holdings

proof fn sum_of_parts(weights: [Ratio], parts: [Nat], common: Int) {
  require common > 0 and weights.size == parts.size
  require every i, weight in weights { weight.equals(ratio(parts[i].value(), common)) }
  claim ratios.sum(weights).equals(ratio(total(parts), common))

  if parts.size > 0 {
    last = parts.size - 1
    (rest, part) = (ratio(total(parts[..last]), common), ratio(parts[last].value(), common))
    sum_of_parts(weights[..last], parts[..last], common)
    ratios.plus_of_equals(ratios.sum(weights[..last]), weights[last], rest, part)
    ratios.equals_is_transitive(ratios.sum(weights), rest.plus(part), ratio(total(parts), common))
  }
}

// Weights over a common denominator are in the same proportions as their numerators.
pub proof fn in_proportion(weights: [Ratio], parts: [Nat], common: Int) {
  require common > 0 and weights.size == parts.size
  require every i, weight in weights { weight.equals(ratio(parts[i].value(), common)) }
  claim (total(parts) == 0) == ratios.sum(weights).is_zero()
  claim every i, weight in weights {
    ratio(parts[i].value(), total(parts)).equals(weight.out_of(ratios.sum(weights)))
  }

  whole = ratio(total(parts), common)
  sum_of_parts(weights, parts, common)
  ratios.equals_keep_sign(ratios.sum(weights), whole)
}

// Cutting the parts finer changes no amount, and then a portion is an exact split of `given`.
proof fn finer_parts(held: Int, given: Int, whole: Int, factor: Int, portion: Int, count: Int) {
  require factor > 0 and count > 0 and portion * count == given * factor
  claim ratio(held * factor, whole * factor).equals(ratio(held, whole))
  claim ratio(held * factor + portion, whole * factor)
    .equals(ratio(held, whole).plus(ratio(given, whole).split(count)))
}

// Two amounts can be blended part by part, once their factors bring them to the same whole.
proof fn blended_parts(
  a: Int,
  a_whole: Int,
  a_factor: Int,
  b: Int,
  b_whole: Int,
  b_factor: Int,
  kept: Int,
  given: Int,
  out_of: Int,
  part: Int,
  whole: Int,
) {
  require a_whole > 0 and b_whole > 0 and out_of > 0 and a_factor > 0
  require b_factor * b_whole == a_whole * a_factor and kept == out_of - given
  require whole == a_whole * a_factor * out_of
  require part == a * (a_factor * kept) + b * (b_factor * given)
  claim ratio(part, whole).equals(ratio(a, a_whole).blend(ratio(b, b_whole), ratio(given, out_of)))
}
