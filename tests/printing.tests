// What a program that imports the package can print. Stet lets a package print more of its own
// types than an importer may, so test/installed.sh runs this file again in such a program. That's
// why it shares no helpers with the other tests.

import disclaimers { Estate, Fraction, Gift, Heir }
import time { Date }

fn date(text: Str) -> Date { Date.parse(text) else panic("{text} isn't a date") }

fn okafor() -> Estate {
  heirs = [
    Heir { name: "Sam" },
    Heir { name: "Ann" },
    Heir { name: "Bo" },
    Heir { name: "Cal", parents: ["Ann"] },
  ]

  will = [
    Gift { share: Fraction(1, 3), takers: ["Sam"] },
    Gift { share: Fraction(2, 3), takers: ["Ann", "Bo"] },
  ]

  Estate("Okafor", date("2026-05-31"), heirs, will)
}

test "standings print in an estate with no parts" {
  var estate = okafor()
  estate.record_predeceased("Sam")
  _ = estate.disclaim("Ann", date("2026-12-01"))
  _ = estate.disclaim("Bo", date("2027-03-01"))
  expect "{estate.standing("Sam")}" == "predeceased"
  expect "{estate.standing("Ann")}" == "disclaimed(2026-12-01)"
  expect "{estate.standing("Bo")}" == "disclaimed_late(2027-03-01)"
  expect "{estate.standing("Cal")}" == "eligible"
}

test "a part prints, with its timing and the shares that it gives" {
  var estate = okafor()
  expect "{estate.disclaim_part("Ann", Fraction(1, 4), date("2026-12-01"))}" == "timely"
  expect "{estate.standing("Ann")}" == "partly_disclaimed(1/4)"
  expect estate.shares().map(share => "{share.taker} {share.fraction}")
    == ["Sam 1/3", "Ann 1/4", "Bo 1/3", "Cal 1/12"]
}

test "parts print as their total in lowest terms, until it reaches 1" {
  var estate = okafor()
  _ = estate.disclaim_part("Ann", Fraction(1, 6), date("2026-12-01"))
  _ = estate.disclaim_part("Ann", Fraction(1, 3), date("2026-12-02"))
  expect "{estate.standing("Ann")}" == "partly_disclaimed(1/2)"
  _ = estate.disclaim_part("Ann", Fraction(1, 2), date("2026-11-01"))
  expect "{estate.standing("Ann")}" == "disclaimed(2026-12-02)"
}

test "a late part, a timely one and a death each change what's printed" {
  var estate = okafor()
  _ = estate.disclaim_part("Bo", Fraction(1, 2), date("2027-03-01"))
  expect "{estate.standing("Bo")}" == "disclaimed_late(2027-03-01)"
  _ = estate.disclaim_part("Bo", Fraction(2, 8), date("2026-12-01"))
  expect "{estate.standing("Bo")}" == "partly_disclaimed(1/4)"
  estate.record_predeceased("Bo")
  expect "{estate.standing("Bo")}" == "predeceased"
}
