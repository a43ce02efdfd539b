import ./fractions { Fraction }
import ./helpers { date, describe_shares, okafor }

// Half goes to Sam, and half to Ann and Bo. Cal and Dee are Ann's children. The deadline for
// disclaimers is 2027-02-28.
fn reyes() -> Estate {
  heirs = [
    Heir { name: "Sam" },
    Heir { name: "Ann" },
    Heir { name: "Bo" },
    Heir { name: "Cal", parents: ["Ann"] },
    Heir { name: "Dee", parents: ["Ann"] },
  ]

  will = [
    Gift { share: Fraction(1, 2), takers: ["Sam"] },
    Gift { share: Fraction(1, 2), takers: ["Ann", "Bo"] },
  ]

  Estate("Reyes", date("2026-05-31"), heirs, will)
}

test "a new estate has its deadline, and gives what the will says" {
  estate = reyes()
  expect estate.disclaimer_deadline == date("2027-02-28")
  expect describe_shares(estate) == "Sam 1/2, Ann 1/4, Bo 1/4"
}

test "an estate whose deadline is beyond the calendar is refused" {
  will = [Gift { share: Fraction(1, 1), takers: ["Ann"] }]
  expect Estate("Far", date("9999-04-01"), [Heir { name: "Ann" }], will) fails :past_year_9999
}

test "an estate is refused if an heir has no parents and no gift" {
  expect okafor(cals_parents: []) fails refusal
    and "{refusal}" == "Cal has no parents and is named in no gift, and so could never take"
  expect okafor(cals_parents: [], rest: Fraction(1, 3)) fails :wrong_total(_)

  var estate = okafor()
  _ = estate.disclaim("Ann", date("2026-12-01"))
  expect describe_shares(estate) == "Sam 1/3, Bo 1/3, Cal 1/3"
}

test "an heir who is found later needs a parent" {
  var estate = okafor()
  _ = estate.disclaim("Ann", date("2026-12-01"))
  (shares, listed) = (estate.shares(), estate.deadlines())
  expect estate.add_heir(Heir { name: "Dee" }) fails refusal
    and "{refusal}" == "Dee has no parents and is named in no gift, and so could never take"
  expect estate.shares() == shares and estate.deadlines() == listed
  expect estate.add_heir(Heir { name: "Sam" }) fails :duplicate_heir("Sam")

  estate.add_heir(Heir { name: "Dee", parents: ["Ann"] })
  expect describe_shares(estate) == "Sam 1/3, Bo 1/3, Cal 1/6, Dee 1/6"
}

test "twenty gifts are accepted, and one that lapses goes to the other nineteen" {
  heirs = List.filled_by(20, i => Heir { name: "heir {i}" })
  will = heirs.map(heir => Gift { share: Fraction(1, 20), takers: [heir.name] })
  var estate = Estate("Twenty", date("2026-05-31"), heirs, will)
  expect describe_shares(estate) == heirs.map(heir => "{heir.name} 1/20").join(", ")

  _ = estate.disclaim("heir 0", date("2026-12-01"))
  expect describe_shares(estate) == heirs[1..].map(heir => "{heir.name} 1/19").join(", ")
}

test "an heir who died first is passed over" {
  var estate = reyes()
  estate.record_predeceased("Ann")
  expect describe_shares(estate) == "Sam 1/2, Bo 1/4, Cal 1/8, Dee 1/8"
  expect estate.record_predeceased("Anne") fails :unknown_heir("Anne")
}

test "a descendant who is found later reopens a line" {
  var estate = reyes()
  estate.record_predeceased("Bo")
  expect describe_shares(estate) == "Sam 1/2, Ann 1/2"

  estate.add_heir(Heir { name: "Eve", parents: ["Bo"] })
  expect describe_shares(estate) == "Sam 1/2, Ann 1/4, Eve 1/4"
}

test "a disclaimer is timely from the day of the death to the day of the deadline" {
  var estate = reyes()
  dated = date(each("2026-05-31", "2026-12-01", "2027-02-28"))
  expect estate.disclaim("Ann", dated) == :timely
  expect estate.standing("Ann") == :disclaimed(dated)
  expect describe_shares(estate) == "Sam 1/2, Bo 1/4, Cal 1/8, Dee 1/8"
}

test "a late disclaimer is recorded, and changes no share" {
  var estate = reyes()
  dated = date(each("2027-03-01", "2028-01-01", "9999-12-31"))
  expect estate.disclaim("Ann", dated) == :late
  expect estate.standing("Ann") == :disclaimed_late(dated)
  expect estate.shares() == reyes().shares()
}

test "an heir's earliest disclaimer counts, whichever is entered first" {
  var estate = reyes()
  (timely, late) = (date("2027-01-05"), date("2027-03-05"))
  for dated in each([timely, late], [late, timely]) { _ = estate.disclaim("Bo", dated) }
  expect estate.standing("Bo") == :disclaimed(timely)
  expect describe_shares(estate) == "Sam 1/2, Ann 1/2"
}

test "of two timely disclaimers, or two late ones, the earliest counts" {
  var estate = reyes()
  order = each([0, 1], [1, 0])
  for i in order {
    _ = estate.disclaim("Ann", date(["2026-07-01", "2027-02-28"][i]))
    _ = estate.disclaim("Bo", date(["2027-03-01", "2027-06-01"][i]))
  }

  expect estate.standing("Ann") == :disclaimed(date("2026-07-01"))
  expect estate.standing("Bo") == :disclaimed_late(date("2027-03-01"))
}

test "dying first overrides a disclaimer" {
  var estate = reyes()
  _ = estate.disclaim("Bo", date(each("2027-02-28", "2027-03-01")))
  estate.record_predeceased("Bo")
  expect estate.standing("Bo") == :predeceased
  expect describe_shares(estate) == "Sam 1/2, Ann 1/2"
}

test "a descendant may disclaim before anything has come to them" {
  var estate = reyes()
  _ = estate.disclaim("Cal", date("2026-07-01"))
  expect estate.shares() == reyes().shares()

  _ = estate.disclaim("Ann", date("2026-08-01"))
  expect describe_shares(estate) == "Sam 1/2, Bo 1/4, Dee 1/4"
}

test "an impossible disclaimer is refused" {
  var estate = reyes()
  estate.record_predeceased("Bo")
  expect estate.disclaim("Anne", date("2026-07-01")) fails :unknown_heir("Anne")
  expect estate.disclaim("Bo", date("2026-07-01")) fails :heir_predeceased("Bo")
  expect estate.disclaim("Ann", date("2026-05-30")) fails :before_death(_)
  expect estate.standing("Ann") == :eligible and estate.standing("Bo") == :predeceased
}

test "each notice opens a window of its own" {
  var estate = reyes()
  published = estate.add_notice("published", date("2026-07-31"), :months(4))
  mailed = estate.add_notice("mailed", date("2026-05-31"), :days(60))
  expect published == Window { opens: date("2026-07-31"), closes: date("2026-11-30") }
  expect mailed == Window { opens: date("2026-05-31"), closes: date("2026-07-30") }
  expect estate.windows == Map.of_pairs([("published", published), ("mailed", mailed)])
}

test "an impossible or repeated notice is refused" {
  var estate = reyes()
  _ = estate.add_notice("published", date("2026-07-31"), :months(4))
  expect estate.add_notice("published", date("2026-08-07"), :months(4)) fails :duplicate_notice(_)
  expect estate.add_notice("early", date("2026-05-30"), :months(4)) fails :before_death(_)
  expect estate.add_notice("far", date("9999-12-31"), :days(1)) fails :past_year_9999
  expect estate.windows.size == 1
}

test "a repeated heir or notice, or a dead heir's disclaimer, is refused in these words" {
  var estate = okafor()
  estate.record_predeceased("Bo")
  _ = estate.add_notice("published", date("2026-07-01"), :months(4))
  expect estate.add_heir(Heir { name: "Cal", parents: ["Bo"] }) fails refusal
    and "{refusal}" == "Cal is listed twice"
  expect estate.disclaim("Bo", date("2026-12-01")) fails refusal
    and "{refusal}" == "Bo died before the decedent, and so can't disclaim"
  expect estate.add_notice("published", date("2026-07-08"), :months(4)) fails refusal
    and "{refusal}" == "there's already a notice called published"
}

test "deadlines are listed by date, without the heirs who have nothing to decide" {
  var estate = reyes()
  _ = estate.add_notice("mailed", date("2027-02-01"), :days(60))
  _ = estate.add_notice("published", date("2026-07-31"), :months(4))
  estate.record_predeceased("Bo")
  _ = estate.disclaim("Cal", date("2026-09-01"))

  expect estate.deadlines().map(deadline => "{deadline}") == [
    "the creditor window (published) closes on 2026-11-30",
    "Sam may disclaim until 2027-02-28",
    "Ann may disclaim until 2027-02-28",
    "Dee may disclaim until 2027-02-28",
    "the creditor window (mailed) closes on 2027-04-02",
  ]
}

test "an heir who disclaimed late, or was found later, still has a deadline" {
  var estate = reyes()
  for heir in ["Sam", "Cal", "Dee"] { estate.record_predeceased(heir) }
  _ = estate.disclaim("Ann", date("2027-03-01"))
  estate.add_heir(Heir { name: "Eve", parents: ["Bo"] })

  expect estate.deadlines().map(deadline => "{deadline}") == [
    "Ann may disclaim until 2027-02-28",
    "Bo may disclaim until 2027-02-28",
    "Eve may disclaim until 2027-02-28",
  ]
}
