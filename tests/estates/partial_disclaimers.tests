// Disclaiming a part, as a caller sees it. The deadline is always 2027-02-28.

import disclaimers { Estate, Fraction, Heir }
import time { Date }
import ../../src/helpers { date, describe_shares, estate_left_to, okafor }

const december_1 = Date { year: 2026, month: 12, day: 1 }

test "timely parts add up, and late ones count toward nothing" {
  var estate = okafor()
  expect estate.disclaim_part("Ann", Fraction(1, 4), december_1) == :timely
  expect describe_shares(estate) == "Sam 1/3, Ann 1/4, Bo 1/3, Cal 1/12"
  expect estate.standing("Ann") == :partly_disclaimed(Fraction(1, 4))

  expect estate.disclaim_part("Ann", Fraction(1, 2), date("2027-03-01")) == :late
  expect describe_shares(estate) == "Sam 1/3, Ann 1/4, Bo 1/3, Cal 1/12"
  expect estate.standing("Ann") == :partly_disclaimed(Fraction(1, 4))

  expect estate.disclaim_part("Ann", Fraction(1, 2), date("2027-02-28")) == :timely
  expect describe_shares(estate) == "Sam 1/3, Ann 1/12, Bo 1/3, Cal 1/4"
  expect estate.standing("Ann") == :partly_disclaimed(Fraction(3, 4))

  expect estate.disclaim_part("Bo", Fraction(1, 2), date("2027-03-01")) == :late
  expect describe_shares(estate) == "Sam 1/3, Ann 1/12, Bo 1/3, Cal 1/4"
  expect estate.standing("Bo") == :disclaimed_late(date("2027-03-01"))
}

test "a part covers what comes through another's, in whichever order they're entered" {
  var estate = okafor()
  _ = estate.disclaim_part("Bo", Fraction(1, 2), december_1)
  expect describe_shares(estate) == "Sam 1/3, Ann 1/2, Bo 1/6"
  _ = estate.disclaim_part("Ann", Fraction(1, 4), december_1)
  expect describe_shares(estate) == "Sam 1/3, Ann 3/8, Bo 1/6, Cal 1/8"
  _ = estate.disclaim_part("Cal", Fraction(1, 2), december_1)
  expect describe_shares(estate) == "Sam 3/8, Ann 3/8, Bo 3/16, Cal 1/16"

  var reversed = okafor()
  _ = reversed.disclaim_part("Cal", Fraction(1, 2), december_1)
  expect reversed.shares() == okafor().shares()
  _ = reversed.disclaim_part("Ann", Fraction(1, 4), december_1)
  _ = reversed.disclaim_part("Bo", Fraction(1, 2), december_1)
  expect reversed.shares() == estate.shares()
}

test "a part reaches a new heir, and gives way to a death or a whole disclaimer" {
  var estate = okafor()
  _ = estate.disclaim_part("Sam", Fraction(1, 2), december_1)
  expect describe_shares(estate) == "Sam 1/6, Ann 5/12, Bo 5/12"

  _ = estate.disclaim_part("Ann", Fraction(1, 4), december_1)
  estate.add_heir(Heir { name: "Dee", parents: ["Ann"] })
  expect describe_shares(estate) == "Sam 1/6, Ann 5/16, Bo 5/12, Cal 5/96, Dee 5/96"

  estate.record_predeceased("Ann")
  expect estate.standing("Ann") == :predeceased
  expect describe_shares(estate) == "Sam 1/6, Bo 5/12, Cal 5/24, Dee 5/24"

  _ = estate.disclaim("Sam", date("2027-01-15"))
  expect estate.standing("Sam") == :disclaimed(date("2027-01-15"))
  expect describe_shares(estate) == "Bo 1/2, Cal 1/4, Dee 1/4"
}

test "a child of two heirs takes through each of them" {
  var estate = okafor()
  estate.add_heir(Heir { name: "Dee", parents: ["Ann", "Bo"] })
  _ = estate.disclaim("Ann", december_1)
  expect describe_shares(estate) == "Sam 1/3, Bo 1/3, Cal 1/6, Dee 1/6"
  _ = estate.disclaim_part("Bo", Fraction(1, 2), december_1)
  expect describe_shares(estate) == "Sam 1/3, Bo 1/6, Cal 1/6, Dee 1/3"
  estate.record_predeceased("Bo")
  expect describe_shares(estate) == "Sam 1/3, Cal 1/6, Dee 1/2"
}

test "nothing that's disclaimed comes back, so part of an estate can be unclaimed" {
  var estate = estate_left_to(["Sam", "Bo"])
  _ = estate.disclaim_part("Sam", Fraction(1, 2), december_1)
  expect describe_shares(estate) == "Sam 1/4, Bo 3/4"
  _ = estate.disclaim_part("Bo", Fraction(1, 2), december_1)
  expect describe_shares(estate) == "Sam 3/8, Bo 3/8, (unclaimed) 1/4"
}

test "a bad part is refused, and parts that total 1 disclaim everything" {
  var estate = okafor()
  _ = estate.disclaim_part("Ann", Fraction(1, 2), december_1)
  expect estate.disclaim_part("Ann", Fraction(2, 3), date("2026-12-02")) fails :too_little_left(
    left
  ) and left == Fraction(1, 2)
  expect estate.disclaim_part("Ann", Fraction(1, 4), december_1) fails :duplicate_part(_)
  expect estate.disclaim_part("Ann", Fraction(0, 1), date("2026-12-02")) fails :bad_fraction(_)
  expect estate.disclaim_part("Ann", Fraction(3, 2), date("2027-03-01")) fails :bad_fraction(_)
  expect estate.disclaim_part("Ann", Fraction(3, 2), date("2026-05-30")) fails :before_death(_)
  expect describe_shares(estate) == "Sam 1/3, Ann 1/6, Bo 1/3, Cal 1/6"
  expect estate.deadlines() == okafor().deadlines()

  expect estate.disclaim_part("Ann", Fraction(1, 2), date("2026-11-01")) == :timely
  expect estate.standing("Ann") == :disclaimed(december_1)
  expect not estate.deadlines().any(deadline => deadline.subject == :disclaimer("Ann"))
  expect describe_shares(estate) == "Sam 1/3, Bo 1/3, Cal 1/3"
}

test "an unknown heir, or one who died first, is refused before their fraction is" {
  var estate = okafor()
  estate.record_predeceased("Bo")
  expect estate.disclaim_part("Anne", Fraction(0, 1), december_1) fails :unknown_heir("Anne")
  expect estate.disclaim_part("Bo", Fraction(3, 2), december_1) fails :heir_predeceased("Bo")
}

test "a fraction of 1 is a whole disclaimer, which no part stands in the way of" {
  var estate = okafor()
  _ = estate.disclaim_part("Ann", Fraction(1, 2), december_1)
  expect estate.disclaim_part("Ann", Fraction(1, 1), december_1) == :timely
  expect estate.standing("Ann") == :disclaimed(december_1)
  expect describe_shares(estate) == "Sam 1/3, Bo 1/3, Cal 1/3"
}

test "of a whole disclaimer and parts that total 1, the earlier counts" {
  var estate = okafor()
  (whole, earlier) = each(("2026-08-01", "2026-08-01"), ("2027-01-15", "2026-12-01"))
  for entry in each([0, 1, 2], [1, 0, 2], [1, 2, 0]) {
    _ = match entry {
      0 => estate.disclaim("Ann", date(whole))
      1 => estate.disclaim_part("Ann", Fraction(1, 3), december_1)
      else => estate.disclaim_part("Ann", Fraction(2, 3), date("2026-07-01"))
    }
  }

  expect estate.standing("Ann") == :disclaimed(date(earlier))
}

// Eleven heirs share one gift, and the first ten have each disclaimed half.
fn ten_partly_disclaimed() -> Estate {
  var estate = estate_left_to(List.filled_by(11, i => "{i + 1}"))
  for heir in 1..=10 {
    _ = estate.disclaim_part("{heir}", Fraction(1, 2), december_1)
  }

  estate
}

test "no more than ten heirs can be partly disclaimed" {
  var estate = ten_partly_disclaimed()
  expect estate.disclaim_part("11", Fraction(1, 2), december_1) fails :too_many_partly_disclaimed
  expect estate.standing("11") == :eligible
  expect estate.disclaim_part("11", Fraction(1, 2), date("2027-03-01")) == :late
  expect describe_shares(estate)
    == List.filled_by(10, i => "{i + 1} 9217/112640, ").join("") + "11 2047/11264"

  _ = estate.disclaim("1", date("2026-12-02"))
  expect estate.disclaim_part("11", Fraction(1, 2), december_1) == :timely
  expect describe_shares(estate)
    == List.filled_by(10, i => "{i + 2} 1023/10240, ").join("") + "(unclaimed) 1/1024"
}

test "a death or a last part makes room among the ten, and a late disclaimer doesn't" {
  var estate = ten_partly_disclaimed()
  _ = estate.disclaim("1", date("2027-03-01"))
  expect estate.disclaim_part("11", Fraction(1, 2), december_1) fails :too_many_partly_disclaimed

  if each(true, false) {
    estate.record_predeceased("1")
  } else {
    _ = estate.disclaim_part("1", Fraction(1, 2), date("2026-12-02"))
  }

  expect estate.disclaim_part("11", Fraction(1, 2), december_1) == :timely
}

test "the limit only stops a part that would make an eleventh" {
  var estate = ten_partly_disclaimed()
  expect estate.disclaim_part("1", Fraction(1, 4), date("2026-12-02")) == :timely
  expect estate.disclaim_part("11", Fraction(1, 1), december_1) == :timely
  expect estate.disclaim_part("11", Fraction(1, 2), december_1) == :timely
  expect estate.standing("11") == :disclaimed(december_1)
}
