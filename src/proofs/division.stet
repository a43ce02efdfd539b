// The lemmas that tie each step of the division to src/succession.stet.

part of division

// Lists that have the same members, and no repeats, are the same size.
proof fn same_size(found: [Size], listed: [Int]) {
  require every i in 0..found.size {
    every j in 0..i { found[i] != found[j] }
  }

  require every i in 0..listed.size {
    every j in 0..i { listed[i] != listed[j] }
  }

  require every x in found { listed.has(x) }
  require every x in listed {
    any y in found { x == y }
  }

  claim found.size == listed.size

  if found.last() is some(last) and listed.find(last) is some(at) {
    same_size(found[..found.size - 1], listed.without(at))
  }
}

// True if everyone holds what has come to them once the first `people` have had their turns, apart
// from those who have passed it on.
spec fn has_reached(facts: Facts, held: Holdings, people: Int) -> Bool {
  every heir in 0..facts.family.size() {
    (heir < people and facts.is_out(heir))
      or held.amount(heir).equals(facts.received_from(heir, min(heir, people)))
  }
}

// True if `shares` lists those of the first `people` who hold something, with what they hold.
spec fn lists(shares: [Share], held: Holdings, names: [Text], people: Int) -> Bool {
  holders = range_list(0, people).filter(holder => not held.amount(holder).is_zero())
  shares.size == holders.size and every i, holder in holders {
    ratios.of(shares[i].fraction).equals(held.amount(holder)) and match shares[i].taker {
      :heir(name) => names.get(holder) == name
      :unclaimed => holder == names.size
    }
  }
}

// Adding the last gift's portion to each of its open lines counts that gift.
proof fn gives_right(
  facts: Facts,
  gifts: [CheckedGift],
  portion: Int,
  common: Int,
  before: [Nat],
  after: [Nat],
) {
  require gifts.size > 0 and common > 0 and after.size == before.size

  spec gift = gifts[gifts.size - 1]
  spec lines = gift.takers.filter(taker => facts.is_open(taker))
  spec due = ratios.of(gift.share).split(lines.size)

  require ratios.ratio(portion, common).equals(due)
  require every heir, weight in before {
    ratios.ratio(weight.value(), common).equals(facts.given(heir, gifts[..gifts.size - 1]))
      and after[heir].value()
        == weight.value() + if lines.any(taker => taker == heir) { portion } else { 0 }
  }

  claim every heir, weight in after {
    ratios.ratio(weight.value(), common).equals(facts.given(heir, gifts))
  } by {
    earlier = facts.given(heir, gifts[..gifts.size - 1])
    ratios.add_numerators(before[heir].value(), portion, common, earlier, due)
  }
}

proof fn starts_right(facts: Facts, held: Holdings, common: Int) {
  require held.parts.size == facts.family.size() and common > 0
  require every heir, weight in held.parts {
    ratios.ratio(weight.value(), common).equals(facts.given(heir, facts.gifts))
  }

  claim held.whole.is_zero() == facts.total_given().is_zero()
  claim has_reached(facts, held, 0)

  given = facts.everyone().map(heir => facts.given(heir, facts.gifts))
  holdings.in_proportion(given, held.parts, common)
}

proof fn passes_on(facts: Facts, before: Holdings, after: Holdings, parent: Int) {
  spec lines = facts.open_children(parent)
  spec gain = before.amount(parent).split(lines.size)

  require 0 <= parent < facts.family.size()
    and facts.is_out(parent)
    and has_reached(facts, before, parent)
  require every child in lines { parent < child }
  require every other in 0..facts.family.size() {
    had = before.amount(other)
    other == parent
      or after.amount(other).equals(if lines.has(other) { had.plus(gain) } else { had })
  }

  claim has_reached(facts, after, parent + 1)

  ratios.split_of_equals(before.amount(parent), facts.received(parent), lines.size)
  prove every heir in 0..facts.family.size() {
    (heir <= parent and facts.is_out(heir))
      or after.amount(heir).equals(facts.received_from(heir, min(heir, parent + 1)))
  } by {
    due = facts.received_from(heir, min(heir, parent))
    ratios.equals_is_transitive(after.amount(heir), before.amount(heir), due)
    ratios.add_to_equals(
      after.amount(heir),
      before.amount(heir),
      gain,
      due,
      facts.received(parent).split(lines.size),
    )
  }
}

proof fn passes_nothing(facts: Facts, held: Holdings, parent: Int) {
  require 0 <= parent < facts.family.size() and has_reached(facts, held, parent)
  require not facts.is_out(parent) or held.amount(parent).is_zero()
  claim has_reached(facts, held, parent + 1)

  gain = facts.received(parent).split(facts.open_children(parent).size)
  ratios.equals_keep_sign(held.amount(parent), facts.received(parent))
  prove every heir in 0..facts.family.size() {
    (heir <= parent and facts.is_out(heir))
      or held.amount(heir).equals(facts.received_from(heir, min(heir, parent + 1)))
  } by {
    due = facts.received_from(heir, min(heir, parent))
    prove if gain.is_zero() { due.equals(due.plus(gain)) }
    ratios.equals_is_transitive(held.amount(heir), due, due.plus(gain))
  }
}

proof fn blends_right(
  rule: Succession,
  heir: Int,
  fraction: Fraction,
  if_kept: Holdings,
  if_dead: Holdings,
  blended: Holdings,
) {
  spec kept = rule.supposing(heir, :intact)
  spec dead = rule.supposing(heir, :passed_over)
  spec part = ratios.of(fraction)

  require rule.interests.find_where(interest => interest is :partly_disclaimed(_)) == heir
  require rule.interests.get(heir) == :partly_disclaimed(fraction)
  require every taker in 0..=rule.family.size() {
    if_kept.amount(taker).equals(kept.share(taker))
      and if_dead.amount(taker).equals(dead.share(taker))
      and blended.amount(taker).equals(if_kept.amount(taker).blend(if_dead.amount(taker), part))
  }

  claim every taker in 0..=rule.family.size() {
    blended.amount(taker).equals(rule.share(taker))
  } by {
    (a, b) = (if_kept.amount(taker), if_dead.amount(taker))
    ratios.blend_of_equals(a, b, kept.share(taker), dead.share(taker), part)
  }
}

proof fn lists_right(rule: Succession, held: Holdings, names: [Text], shares: [Share]) {
  spec everyone = range_list(0, names.size + 1)

  require names.size == rule.family.size()
    and every heir, name in names { name == rule.family.name_at(heir) }
  require every taker in 0..=names.size { held.amount(taker).equals(rule.share(taker)) }
  require lists(shares, held, names, names.size + 1)

  claim rule.are_right_shares(shares)

  prove every taker in everyone { rule.share(taker).is_zero() == held.amount(taker).is_zero() } by {
    ratios.equals_keep_sign(held.amount(taker), rule.share(taker))
  }
}

proof fn is_listed(facts: Facts, parent: Int, child: Int) {
  require 0 <= child < facts.family.size()
    and facts.is_parent(parent, child)
    and facts.is_open(child)
  claim facts.open_children(parent).has(child)

  prove facts.everyone()[child] == child
}
