// The lemmas that show that exactly those who are next in line take something, and that the rule
// for a part holds for each heir who is partly disclaimed.

part of succession

pub proof fn those_in_line_take(rule: Succession, names: [Text], shares: [Share]) {
  require rule.are_right_shares(shares) and names.size == rule.family.size()
  require rule.is_valid()
  require every heir, name in names { name == rule.family.name_at(heir) }
  require every i in 0..names.size {
    every j in 0..i { names[i] != names[j] }
  }

  claim every heir in 0..names.size {
    shares.any(share => share.taker is :heir(name) and name == names[heir])
      == (rule.facts().is_in_line(heir) and rule.interests[heir] is not :passed_over)
  }

  takers = range_list(0, names.size + 1).filter(taker => not rule.share(taker).is_zero())
  prove every heir in 0..names.size {
    (not rule.share(heir).is_zero())
      == (rule.facts().is_in_line(heir) and rule.interests[heir] is not :passed_over)
  } by {
    sign_of_share(rule, heir)
  }

  prove every heir in 0..names.size { takers.has(heir) == not rule.share(heir).is_zero() }
}

proof fn sign_of_share(rule: Succession, heir: Int) {
  require rule.is_valid() and 0 <= heir < rule.family.size()
  decreases rule.interests.count(interest => interest is :partly_disclaimed(_))
  claim rule.share(heir).numerator >= 0
  claim (rule.share(heir).numerator > 0)
    == (rule.facts().is_in_line(heir) and rule.interests[heir] is not :passed_over)

  if rule.interests.find_where(interest => interest is :partly_disclaimed(_)) is some(first)
      and rule.interests[first] is :partly_disclaimed(fraction) {
    (kept, dead) = (rule.supposing(first, :intact), rule.supposing(first, :passed_over))
    sign_of_share(kept, heir)
    sign_of_share(dead, heir)
    stays_in_line(kept.facts(), rule.facts(), heir)
    stays_in_line(dead.facts(), rule.facts(), heir)
    stays_in_line(rule.facts(), dead.facts(), heir)
    if first == heir { stays_in_line(rule.facts(), kept.facts(), heir) }
    sign_of_blend(kept.share(heir), dead.share(heir), ratios.of(fraction))
  } else {
    sign_of_received(rule.facts(), heir, heir)
  }
}

// Passing over more people takes nobody out of line.
proof fn stays_in_line(fewer: Facts, more: Facts, person: Int) {
  require identical(fewer.family, more.family) and identical(fewer.gifts, more.gifts)
  require every earlier in 0..person { not fewer.is_out(earlier) or more.is_out(earlier) }
  decreases person
  claim if fewer.is_in_line(person) { more.is_in_line(person) }

  prove every parent in 0..person { not fewer.is_in_line(parent) or more.is_in_line(parent) } by {
    stays_in_line(fewer, more, parent)
  }
}

proof fn sign_of_blend(a: Ratio, b: Ratio, fraction: Ratio) {
  require a.numerator >= 0 and b.numerator >= 0 and 0 < fraction.numerator < fraction.denominator
  claim a.blend(b, fraction).numerator >= 0
  claim a.blend(b, fraction).is_zero() == (a.is_zero() and b.is_zero())
}

pub proof fn nothing_to_receive(facts: Facts, heir: Int, people: Int) {
  decreases people
  claim if facts.total_given().is_zero() { facts.received_from(heir, people).is_zero() }

  if people > 0 {
    nothing_to_receive(facts, heir, people - 1)
    nothing_to_receive(facts, people - 1, people - 1)
  }
}

proof fn sign_of_received(facts: Facts, heir: Int, people: Int) {
  require 0 <= people <= heir < facts.family.size()
  decreases people
  claim facts.received_from(heir, people).numerator >= 0
  claim (facts.received_from(heir, people).numerator > 0)
    == (facts.is_open(heir)
      and (is_named(heir, facts.gifts) or any parent in 0..people {
        facts.is_parent(parent, heir) and facts.is_out(parent) and facts.is_in_line(parent)
      }))

  if people == 0 {
    amounts = facts.everyone().map(person => facts.given(person, facts.gifts))
    prove every person in facts.everyone() { facts.given(person, facts.gifts).numerator >= 0 } by {
      sign_of_given(facts, person, facts.gifts)
    }

    sign_of_given(facts, heir, facts.gifts)
    sign_of_sum(amounts, heir)
  } else {
    parent = people - 1
    lines = facts.open_children(parent)
    sign_of_received(facts, heir, parent)
    sign_of_received(facts, parent, parent)
    prove facts.everyone()[heir] == heir
    sign_of_portion(facts.received_from(heir, parent), facts.received(parent), lines.size)
  }
}

proof fn sign_of_given(facts: Facts, heir: Int, gifts: [CheckedGift]) {
  claim facts.given(heir, gifts).numerator >= 0
  claim (facts.given(heir, gifts).numerator > 0) == (facts.is_open(heir) and is_named(heir, gifts))

  if gifts.last() is some(gift) {
    earlier = gifts[..gifts.size - 1]
    lines = gift.takers.filter(taker => facts.is_open(taker))
    sign_of_given(facts, heir, earlier)
    sign_of_portion(facts.given(heir, earlier), ratios.of(gift.share), lines.size)
  }
}

proof fn sign_of_portion(had: Ratio, amount: Ratio, count: Int) {
  spec total = had.plus(amount.split(count))
  claim if had.numerator >= 0 and amount.numerator >= 0 and count > 0 {
    total.numerator >= 0 and total.is_zero() == (had.is_zero() and amount.is_zero())
  }
}

proof fn sign_of_sum(amounts: [Ratio], at: Int) {
  require every amount in amounts { amount.numerator >= 0 }
  claim ratios.sum(amounts).numerator >= 0
  claim if 0 <= at < amounts.size and not amounts[at].is_zero() {
    not ratios.sum(amounts).is_zero()
  }

  if amounts.size > 0 { sign_of_sum(amounts[..amounts.size - 1], at) }
}

// `Succession.share` starts with the first heir who is partly disclaimed, but any would do.
pub proof fn any_part_may_come_first(rule: Succession, heir: Int, fraction: Fraction, taker: Int) {
  spec if_kept = rule.supposing(heir, :intact)
  spec if_dead = rule.supposing(heir, :passed_over)

  require 0 <= heir < rule.interests.size and rule.interests[heir] == :partly_disclaimed(fraction)
  decreases rule.interests.count(interest => interest is :partly_disclaimed(_))

  claim rule.share(taker)
    .equals(if_kept.share(taker).blend(if_dead.share(taker), ratios.of(fraction)))

  if rule.interests.find_where(interest => interest is :partly_disclaimed(_)) is some(first)
      and first != heir
      and rule.interests[first] is :partly_disclaimed(theirs) {
    (f, g) = (ratios.of(fraction), ratios.of(theirs))
    (kept, dead) = (rule.supposing(first, :intact), rule.supposing(first, :passed_over))
    any_part_may_come_first(kept, heir, fraction, taker)
    any_part_may_come_first(dead, heir, fraction, taker)
    first_part_stays(rule, first, theirs, heir, :intact, taker)
    first_part_stays(rule, first, theirs, heir, :passed_over, taker)
    (a, b) =
      (kept.supposing(heir, :intact).share(taker), kept.supposing(heir, :passed_over).share(taker))
    (c, d) =
      (dead.supposing(heir, :intact).share(taker), dead.supposing(heir, :passed_over).share(taker))
    ratios.blend_of_equals(kept.share(taker), dead.share(taker), a.blend(b, f), c.blend(d, f), g)
    ratios.blends_commute(a, b, c, d, f, g)
    ratios.equals_is_transitive(
      rule.share(taker),
      a.blend(b, f).blend(c.blend(d, f), g),
      a.blend(c, g).blend(b.blend(d, g), f),
    )
  }
}

// Supposing something of a later heir leaves the same one to be blended first.
proof fn first_part_stays(
  rule: Succession,
  first: Int,
  fraction: Fraction,
  later: Int,
  interest: Interest,
  taker: Int,
) {
  spec if_kept = rule.supposing(first, :intact).supposing(later, interest)
  spec if_dead = rule.supposing(first, :passed_over).supposing(later, interest)

  require rule.interests.find_where(each => each is :partly_disclaimed(_)) == first
  require 0 <= first < later < rule.interests.size
    and rule.interests[first] == :partly_disclaimed(fraction)

  claim rule.supposing(later, interest).share(taker)
    == if_kept.share(taker).blend(if_dead.share(taker), ratios.of(fraction))

  supposed = rule.supposing(later, interest)
  prove supposed.interests.find_where(each => each is :partly_disclaimed(_)) == first
  prove identical(supposed.supposing(first, :intact), if_kept)
  prove identical(supposed.supposing(first, :passed_over), if_dead)
}

pub proof fn passed_over_take_nothing(rule: Succession, heir: Int) {
  require 0 <= heir < rule.family.size() and rule.interests.get(heir) == :passed_over
  decreases rule.interests.count(interest => interest is :partly_disclaimed(_))
  claim rule.share(heir).is_zero()

  if rule.interests.find_where(interest => interest is :partly_disclaimed(_)) is some(first) {
    passed_over_take_nothing(rule.supposing(first, :intact), heir)
    passed_over_take_nothing(rule.supposing(first, :passed_over), heir)
  }
}
