// Correcting the date of death, as a caller sees it. Each estate starts with the death on
// 2026-05-31, and the deadline on 2027-02-28.

import disclaimers { Denominator, Estate, Fraction }
import ../../src/helpers { date, describe_shares, estate_left_to, okafor }

fn expect_same(estate: Estate, before: Estate) {
  expect estate.died == before.died and estate.disclaimer_deadline == before.disclaimer_deadline
  expect estate.windows == before.windows and estate.deadlines() == before.deadlines()
  expect estate.shares() == before.shares()
}

// The correction has to give this reason, and change nothing.
fn expect_refused(before: Estate, died: Str, reason: Str) {
  var estate = copy before
  expect estate.correct_death(date(died)) fails refusal and "{refusal}" == reason
  expect_same(estate, before)
}

fn too_early(dated: Str) -> Text {
  "a notice or a disclaimer is dated {dated}, which is before the corrected date of death"
}

fn misfit(heir: Str, dated: Str) -> Text {
  "{heir}'s part of {dated} would be timely, but repeats a date or takes their total above 1"
}

test "a correction moves the heirs' deadline, and no window" {
  var estate = okafor()
  _ = estate.add_notice("published", date("2026-07-01"), :months(4))
  expect estate.correct_death(date("2026-05-13")) == date("2027-02-13")
  expect estate.died == date("2026-05-13")
  expect estate.deadlines().map(deadline => "{deadline}") == [
    "the creditor window (published) closes on 2026-11-01",
    "Sam may disclaim until 2027-02-13",
    "Ann may disclaim until 2027-02-13",
    "Bo may disclaim until 2027-02-13",
    "Cal may disclaim until 2027-02-13",
  ]

  before = copy estate
  expect estate.correct_death(date("2026-05-13")) == date("2027-02-13")
  expect_same(estate, before)
}

test "standings and shares carry over, and a part adds to those from before" {
  var estate = okafor()
  estate.record_predeceased("Sam")
  _ = estate.disclaim_part("Ann", Fraction(1, 4), date("2026-12-01"))
  before = copy estate
  expect estate.correct_death(date("2026-06-03")) == date("2027-03-03")
  for either in [before, estate] {
    expect either.standing("Sam") == :predeceased
    expect either.standing("Ann") == :partly_disclaimed(Fraction(1, 4))
    expect describe_shares(either) == "Ann 3/8, Bo 1/2, Cal 1/8"
  }

  expect estate.disclaim_part("Ann", Fraction(1, 4), date("2027-03-03")) == :timely
  expect describe_shares(estate) == "Ann 1/4, Bo 1/2, Cal 1/4"
}

test "later entries go by the corrected date and the new deadline" {
  var estate = okafor()
  _ = estate.correct_death(date("2026-05-13"))
  expect estate.disclaim("Bo", date("2027-02-14")) == :late
  expect estate.disclaim("Sam", date("2026-05-12")) fails :before_death(_)
  expect estate.disclaim("Ann", date("2026-05-20")) == :timely
  expect describe_shares(estate) == "Sam 1/3, Bo 1/3, Cal 1/3"
}

test "a refusal gives the earliest date on record, unless the deadline is past 9999" {
  var estate = okafor()
  _ = estate.add_notice("published", date("2026-07-01"), :months(4))
  _ = estate.disclaim_part("Ann", Fraction(1, 4), date("2026-06-20"))
  expect_refused(estate, "2026-07-02", too_early("2026-06-20"))
  expect_refused(estate, "2026-06-21", too_early("2026-06-20"))
  expect_refused(estate, "9999-04-01", "the deadline would fall after the year 9999")
  expect estate.died == date("2026-05-31") and estate.disclaimer_deadline == date("2027-02-28")
  expect estate.correct_death(date("2026-06-20")) == date("2027-03-20")
}

test "the death may be on the day of a notice, but no later" {
  var estate = okafor()
  _ = estate.add_notice("published", date("2026-07-01"), :months(4))
  expect_refused(estate, "2026-07-02", too_early("2026-07-01"))
  expect estate.correct_death(date("2026-07-01")) == date("2027-04-01")
}

test "a disclaimer is still on record if it's late or overridden" {
  var estate = okafor()
  dated = each("2026-06-20", "2027-03-01")
  _ = estate.disclaim_part("Ann", Fraction(1, each(1, 2)), date(dated))
  _ = estate.disclaim("Ann", date("2027-03-02"))
  if each(true, false) { estate.record_predeceased("Ann") }
  expect_refused(estate, "2027-06-01", too_early(dated))
}

test "a disclaimer that a correction makes late no longer changes any share" {
  var estate = okafor()
  _ = estate.disclaim_part("Ann", Fraction(1, each(1, 4)), date("2027-02-20"))
  before = copy estate
  _ = estate.correct_death(date("2026-05-20"))
  expect estate.standing("Ann") == before.standing("Ann") and estate.shares() == before.shares()

  _ = estate.correct_death(date("2026-05-19"))
  expect estate.standing("Ann") == :disclaimed_late(date("2027-02-20"))
  expect estate.shares() == okafor().shares()
  expect estate.deadlines().any(deadline => "{deadline}" == "Ann may disclaim until 2027-02-19")

  _ = estate.correct_death(date("2026-05-31"))
  expect estate.standing("Ann") == before.standing("Ann")
  expect_same(estate, before)
}

test "a late disclaimer that a correction makes timely counts for just what it gave up" {
  var estate = okafor()
  _ = estate.disclaim("Sam", date("2027-03-01"))
  _ = estate.disclaim_part("Ann", Fraction(1, 4), date("2027-03-03"))
  _ = estate.disclaim_part("Ann", Fraction(1, 2), date("2027-03-04"))
  _ = estate.correct_death(date("2026-06-03"))
  expect estate.standing("Sam") == :disclaimed(date("2027-03-01"))
  expect estate.standing("Ann") == :partly_disclaimed(Fraction(1, 4))
  expect describe_shares(estate) == "Ann 3/8, Bo 1/2, Cal 1/8"
}

test "an heir whose last part or whole disclaimer becomes late is left with their other parts" {
  var estate = okafor()
  _ = estate.disclaim_part("Ann", Fraction(1, 4), date("2026-12-01"))
  _ = estate.disclaim_part("Ann", Fraction(each(3, 4), 4), date("2027-02-20"))
  _ = estate.correct_death(date("2026-05-13"))
  expect estate.standing("Ann") == :partly_disclaimed(Fraction(1, 4))
  expect describe_shares(estate) == "Sam 1/3, Ann 1/4, Bo 1/3, Cal 1/12"
}

test "a late part and a later whole disclaimer become timely in turn, and then late again" {
  var estate = okafor()
  _ = estate.disclaim("Ann", date("2027-03-05"))
  _ = estate.disclaim_part("Ann", Fraction(1, 4), date("2027-03-02"))
  expect estate.standing("Ann") == :disclaimed_late(date("2027-03-02"))
  for (died, standing, shares) in [
    ("2026-06-03", "partly_disclaimed(1/4)", "Sam 1/3, Ann 1/4, Bo 1/3, Cal 1/12"),
    ("2026-06-05", "disclaimed(2027-03-05)", "Sam 1/3, Bo 1/3, Cal 1/3"),
    ("2026-05-31", "disclaimed_late(2027-03-02)", "Sam 1/3, Ann 1/3, Bo 1/3"),
  ] {
    _ = estate.correct_death(date(died))
    expect "{estate.standing("Ann")}" == standing and describe_shares(estate) == shares
  }
}

test "a correction is refused if it would make timely a part that doesn't fit" {
  var estate = okafor()
  (dated, sixths) = each(("2027-03-02", 1), ("2027-03-01", 5))
  _ = estate.disclaim_part("Ann", Fraction(u64(sixths), 6), date(dated))
  _ = estate.disclaim_part("Ann", Fraction(1, 3), date("2027-03-02"))
  expect_refused(estate, "2026-06-02", misfit("Ann", "2027-03-02"))
  expect estate.correct_death(date("2026-06-01")) == date("2027-03-01")
}

test "a part that doesn't fit is a bar even if its heir takes nothing anyway" {
  var estate = okafor()
  for _ in 0..2 {
    _ = estate.disclaim_part("Ann", Fraction(2, 3), date("2027-03-01"))
  }

  match each(0..3) {
    0 => estate.record_predeceased("Ann")
    1 => _ = estate.disclaim("Ann", date("2026-12-01"))
    else => for dated in ["2026-11-01", "2026-12-01"] {
      _ = estate.disclaim_part("Ann", Fraction(1, 2), date(dated))
    }
  }

  expect_refused(estate, "2026-06-03", misfit("Ann", "2027-03-01"))
}

// Okafor, with three parts of Ann's, in each of their six orders. Each is one over its number.
fn okafor_with_any_order_of(parts: [(Denominator, Str); 3]) -> Estate {
  var estate = okafor()
  for i in each([0, 1, 2], [0, 2, 1], [1, 0, 2], [1, 2, 0], [2, 0, 1], [2, 1, 0]) {
    (denominator, dated) = parts[i]
    _ = estate.disclaim_part("Ann", Fraction(1, denominator), date(dated))
  }

  estate
}

test "parts that would total 5/4 are refused in any order, and after another correction" {
  var estate = okafor_with_any_order_of([(2, "2026-12-01"), (2, "2027-03-03"), (4, "2027-03-01")])
  expect_refused(estate, "2026-06-03", misfit("Ann", "2027-03-03"))
  expect describe_shares(estate) == "Sam 1/3, Ann 1/6, Bo 1/3, Cal 1/6"

  _ = estate.correct_death(date("2026-06-01"))
  expect describe_shares(estate) == "Sam 1/3, Ann 1/12, Bo 1/3, Cal 1/4"
  expect_refused(estate, "2026-06-03", misfit("Ann", "2027-03-03"))
}

test "three late halves give the same standing in any order" {
  var estate = okafor_with_any_order_of([(2, "2027-03-01"), (2, "2027-03-02"), (2, "2027-03-03")])
  expect_refused(estate, "2026-06-03", misfit("Ann", "2027-03-03"))
  _ = estate.correct_death(date("2026-06-02"))
  expect estate.standing("Ann") == :disclaimed(date("2027-03-02"))
  _ = estate.correct_death(date("2026-05-31"))
  expect estate.standing("Ann") == :disclaimed_late(date("2027-03-01"))
}

test "a part that was entered twice is a bar, though a whole disclaimer or a death overrides it" {
  var estate = okafor_with_any_order_of([(4, "2027-03-01"), (4, "2027-03-01"), (1, "2027-03-02")])
  expect_refused(estate, "2026-06-03", misfit("Ann", "2027-03-01"))
  estate.record_predeceased("Ann")
  expect_refused(estate, "2026-06-03", misfit("Ann", "2027-03-01"))
}

test "a refusal names the first heir as listed whose parts don't fit" {
  var estate = okafor()
  for (heir, dated) in [("Cal", "2027-03-01"), ("Sam", "2027-03-03"), ("Ann", "2027-03-02")] {
    for _ in 0..2 { _ = estate.disclaim_part(heir, Fraction(1, 4), date(dated)) }
  }

  expect_refused(estate, "2026-06-03", misfit("Sam", "2027-03-03"))
  expect_refused(estate, "2026-06-02", misfit("Ann", "2027-03-02"))
}

test "a correction can't leave more than ten heirs partly disclaimed" {
  var estate = estate_left_to(List.filled_by(11, i => "{i + 1}"))
  _ = estate.disclaim("1", date("2027-02-20"))
  for heir in 1..=11 {
    _ = estate.disclaim_part("{heir}", Fraction(1, 2), date("2026-12-01"))
  }

  expect_refused(estate, "2026-05-13", "no more than ten heirs can be partly disclaimed")

  estate.record_predeceased("11")
  _ = estate.correct_death(date("2026-05-13"))
  expect estate.standing("1") == :partly_disclaimed(Fraction(1, 2))
}

test "a correction that makes a part late makes room among the ten" {
  var estate = estate_left_to(List.filled_by(11, i => "{i + 1}"))
  for heir in 1..=10 {
    _ = estate.disclaim_part("{heir}", Fraction(1, 2), date("2027-02-{heir + 9}"))
  }

  _ = estate.correct_death(date("2026-05-18"))
  expect estate.disclaim_part("11", Fraction(1, 2), date("2026-12-01")) == :timely
  expect_refused(estate, "2026-05-19", "no more than ten heirs can be partly disclaimed")
}
