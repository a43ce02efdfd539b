// The lemmas about blends.

part of ratios

// Carries two amounts through a blend.
pub proof fn blend_of_equals(a: Ratio, b: Ratio, same_a: Ratio, same_b: Ratio, fraction: Ratio) {
  claim if a.equals(same_a) and b.equals(same_b) {
    a.blend(b, fraction).equals(same_a.blend(same_b, fraction))
  }

  plus_of_equals(
    a.times(fraction.rest()),
    b.times(fraction),
    same_a.times(fraction.rest()),
    same_b.times(fraction),
  )
}

pub proof fn blend_with_zero(blended: Ratio, a: Ratio, b: Ratio, fraction: Ratio) {
  claim if blended.equals(a.blend(b, fraction)) and b.is_zero() {
    blended.equals(a.times(fraction.rest()))
  }
}

// Two blends give the same amount in either order.
pub proof fn blends_commute(a: Ratio, b: Ratio, c: Ratio, d: Ratio, f: Ratio, g: Ratio) {
  claim a.blend(b, f).blend(c.blend(d, f), g).equals(a.blend(c, g).blend(b.blend(d, g), f))

  blend_of_blends(a, b, c, d, f, g)
  blend_of_blends(a, c, b, d, g, f)
  prove four_way_blend(a, b, c, d, f, g) == four_way_blend(a, c, b, d, g, f)
  equals_is_transitive(
    a.blend(b, f).blend(c.blend(d, f), g),
    four_way_blend(a, b, c, d, f, g),
    a.blend(c, g).blend(b.blend(d, g), f),
  )
}

proof fn blend_of_blends(a: Ratio, b: Ratio, c: Ratio, d: Ratio, f: Ratio, g: Ratio) {
  claim a.blend(b, f).blend(c.blend(d, f), g).equals(four_way_blend(a, b, c, d, f, g))

  (left, right) = (short_blend(a, b, f), short_blend(c, d, f))

  // Each blend is put in its short form, and then f's denominator cancels once.
  blend_of_equals(a.blend(b, f), c.blend(d, f), left, right, g)
  blend_is_short(left, right, g)
  equals_is_transitive(
    a.blend(b, f).blend(c.blend(d, f), g),
    left.blend(right, g),
    short_blend(left, right, g),
  )
  cancels(short_blend(left, right, g), four_way_blend(a, b, c, d, f, g), f.denominator)
}

proof fn cancels(long: Ratio, short: Ratio, factor: Int) {
  require long.numerator == short.numerator * factor
  require long.denominator == short.denominator * factor
  claim long.equals(short)
}

proof fn blend_is_short(a: Ratio, b: Ratio, f: Ratio) {
  claim a.blend(b, f).equals(short_blend(a, b, f))
}

// A blend, with the fraction's denominator only once in its own.
spec fn short_blend(a: Ratio, b: Ratio, f: Ratio) -> Ratio {
  Ratio {
    numerator: a.numerator * b.denominator * (f.denominator - f.numerator)
      + b.numerator * a.denominator * f.numerator,
    denominator: a.denominator * b.denominator * f.denominator,
  }
}

// A blend of two blends, written so that swapping them changes neither of its two numbers.
spec fn four_way_blend(a: Ratio, b: Ratio, c: Ratio, d: Ratio, f: Ratio, g: Ratio) -> Ratio {
  (left, right) = (short_blend(a, b, f), short_blend(c, d, f))
  Ratio {
    numerator: left.numerator * c.denominator * d.denominator * (g.denominator - g.numerator)
      + right.numerator * a.denominator * b.denominator * g.numerator,
    denominator: a.denominator * b.denominator * c.denominator * d.denominator * f.denominator
      * g.denominator,
  }
}
