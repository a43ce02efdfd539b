// Runs families far larger than any real one through the built package.

import disclaimers { Estate, Fraction, Gift, Heir, History }
import json
import time { Date }
import zone { Zone }

fn estate_of(heirs: [Heir]) -> Estate {
  today = time.date(Clock.now())
  Estate("Large", today, heirs, [Gift { share: Fraction(1, 1), takers: [heirs[0].name] }])
}

// 300 children, of whom the nth has n children of their own. All but the grandchildren disclaim.
fn check_wide_family() {
  var heirs: List<Heir> = [Heir { name: "root" }]
  for child in 1..=300 {
    heirs.push(Heir { name: "{child}", parents: ["root"] })
    for grandchild in 1..=child {
      heirs.push(Heir { name: "{child}.{grandchild}", parents: ["{child}"] })
    }
  }

  var estate = estate_of(heirs)
  for heir in heirs {
    if not heir.name.has('.') { _ = estate.disclaim(heir.name, estate.died) }
  }

  shares = estate.shares()
  if shares.size != 45_150 { panic("some grandchildren have no share") }
  if shares[shares.size - 1].fraction != Fraction(1, 90_000) { panic("the last share is wrong") }

  var sent = History()
  disclaimers.with_scheduler(Zone.new_utc(), (edit scheduler) => {
    scheduler.register("nothing", [365], _ => {})
    if scheduler.run_due(estate, edit sent).size != 45_150 { panic("a reminder was missed") }
    if not scheduler.run_due(estate, edit sent).is_empty() { panic("a reminder was repeated") }

    died = estate.died
    for corrected in [days_after(died, -10), died] {
      sent = json.decode<History>(json.encode(sent))
      if not scheduler.run_due(estate, edit sent).is_empty() { panic("a success was forgotten") }
      _ = estate.correct_death(corrected)
      if scheduler.run_due(estate, edit sent).size != 45_150 { panic("a date wasn't given") }
    }
  })
}

// 1,000 generations of two, both children of the two before, so there are 2^999 paths to the last.
fn check_deep_family() {
  var heirs: List<Heir> = [Heir { name: "root" }], parents: List<Text> = ["root"]
  for generation in 1..=1_000 {
    names: List<Text> = ["{generation}a", "{generation}b"]
    for name in names { heirs.push(Heir { name, parents: copy parents }) }
    parents = names
  }

  var estate = estate_of(heirs)
  for heir in heirs[..heirs.size - 2] { estate.record_predeceased(heir.name) }
  if estate.shares().map(share => "{share.fraction}") != ["1/2", "1/2"] {
    panic("the last generation doesn't share the estate equally")
  }
}

// Each of 1,000 generations keeps half and passes on half, so the last share is 1 / 2^999.
fn check_tiny_shares() {
  var heirs: List<Heir> = [Heir { name: "line 0" }]
  for generation in 1..=1_000 {
    for branch in ["keeper", "line"] {
      heirs.push(Heir { name: "{branch} {generation}", parents: ["line {generation - 1}"] })
    }
  }

  var estate = estate_of(heirs)
  for generation in 0..=1_000 { estate.record_predeceased("line {generation}") }
  shares = estate.shares()
  var total = Fraction(0, 1)
  for share in shares { total = total.plus(share.fraction) }
  if total != Fraction(1, 1) { panic("the shares don't add up") }
  if shares[999].fraction.denominator.bit_length() != 1_000 { panic("the last share is wrong") }
}

// The first ten of 100 heirs are partly disclaimed, and the 100 gifts are all of different sizes.
fn check_ten_parts(heirs: [Heir], takers_of: fn(Int) -> List<Text>) {
  cents = List.filled_by(100, gift => u64(1_000_003 + 7_919 * gift * gift * gift))
  total = cents.sum()
  will = List.filled_by(100, i => Gift { share: Fraction(cents[i], total), takers: takers_of(i) })
  var estate = Estate("Large", time.date(Clock.now()), heirs, will)
  for heir in 0..10 {
    _ = estate.disclaim_part("{heir}", Fraction(1, u64(heir) + 2), estate.died)
  }

  started = Clock.monotonic()
  shares = estate.shares()
  if Clock.monotonic() - started >= 2s { panic("the shares took two seconds") }
  if shares.size != 100 { panic("some heirs have no share") }

  var sum = Fraction(0, 1)
  for share in shares { sum = sum.plus(share.fraction) }
  if sum != Fraction(1, 1) { panic("the shares don't add up") }
}

fn check_partial_disclaimers() {
  names = List.filled_by(100, heir => "{heir}")
  strangers = names.map(name => Heir { name })

  // Each choice of gifts that lapse brings a new denominator, so these shares have thousands of
  // digits.
  check_ten_parts(strangers, gift => [names[gift]])
  check_ten_parts(strangers, gift => copy names[..=gift])
  tangled = List.filled_by(100, heir => Heir { name: names[heir], parents: names[..heir] })
  check_ten_parts(tangled, gift => [names[gift]])
}

// 45,000 children each disclaim in two halves, so that no more than one is ever partly disclaimed.
fn check_many_parts() {
  children = List.filled_by(45_000, child => Heir { name: "{child}", parents: ["root"] })
  var estate = estate_of([Heir { name: "root" }] + children)
  estate.record_predeceased("root")
  for child in children[1..] {
    for dated in [estate.died, estate.disclaimer_deadline] {
      _ = estate.disclaim_part(child.name, Fraction(1, 2), dated)
    }
  }

  if estate.shares().map(share => "{share.taker} {share.fraction}") != ["0 1"] {
    panic("the child who is left doesn't take everything")
  }
}

// 45,000 children each disclaim in two late halves, which a correction makes timely, and another
// late again. The first child also has 100,000 parts that stay late.
fn check_corrections() {
  children = List.filled_by(45_000, child => Heir { name: "{child}", parents: ["root"] })
  var estate = estate_of([Heir { name: "root" }] + children)
  estate.record_predeceased("root")
  (died, deadline) = (estate.died, estate.disclaimer_deadline)
  for days in 30..100_030 {
    _ = estate.disclaim_part("0", Fraction(1, 7), days_after(deadline, days))
  }

  for child in children[1..] {
    for days in [1, 2] {
      _ = estate.disclaim_part(child.name, Fraction(1, 2), days_after(deadline, days))
    }
  }

  _ = estate.correct_death(days_after(died, 10))
  if estate.shares().size != 1 { panic("some timely parts weren't counted") }
  _ = estate.correct_death(died)
  if estate.shares().size != 45_000 { panic("some late parts were counted") }
}

fn days_after(date: Date, days: Int) -> Date { date.plus_days(days) else panic("it's before 9999") }

fn main() {
  check_wide_family()
  check_deep_family()
  check_tiny_shares()
  check_partial_disclaimers()
  check_many_parts()
  check_corrections()
}
