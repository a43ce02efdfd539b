import time { Date }
import ./estate { Estate }
import ./family { Heir }
import ./fractions { Fraction }
import ./gifts { Gift }

pub fn date(text: Str) -> Date { Date.parse(text) else panic("{text} isn't a date") }

// Half goes to Sam, and half to Ann and Bo. Cal and Dee are Ann's children. The deadline for
// disclaimers is 2027-02-28.
pub fn sample_estate(name: Str = "Okafor") -> Estate {
  heirs = [
    Heir { name: "Sam" },
    Heir { name: "Ann" },
    Heir { name: "Bo" },
    Heir { name: "Cal", parents: ["Ann"] },
    Heir { name: "Dee", parents: ["Ann"] },
  ]

  will = [
    Gift { share: Fraction(1, 2), takers: ["Sam"] },
    Gift { share: Fraction(1, 2), takers: ["Ann", "Bo"] },
  ]

  Estate(name, date("2026-05-31"), heirs, will)
}

// The estate in README.md. The deadline for disclaimers is 2027-02-28.
pub fn okafor() -> Estate {
  heirs = [
    Heir { name: "Sam" },
    Heir { name: "Ann" },
    Heir { name: "Bo" },
    Heir { name: "Cal", parents: ["Ann"] },
  ]

  will = [
    Gift { share: Fraction(1, 3), takers: ["Sam"] },
    Gift { share: Fraction(2, 3), takers: ["Ann", "Bo"] },
  ]

  Estate("Okafor", date("2026-05-31"), heirs, will)
}

// The takers share one gift of everything. The deadline for disclaimers is 2027-02-28.
pub fn estate_left_to(takers: List<Text>) -> Estate {
  will = [Gift { share: Fraction(1, 1), takers }]
  Estate("Okafor", date("2026-05-31"), takers.map(name => Heir { name }), will)
}

pub fn describe_shares(estate: Estate) -> Text {
  estate.shares().map(share => "{share.taker} {share.fraction}").join(", ")
}

// Returns the date of death, these heirs' standings, the deadlines and the shares.
pub fn describe_estate(estate: Estate, heirs: [Text]) -> Text {
  standings = heirs.map(heir => estate.standing(heir) catch _ { panic("{heir} isn't an heir") })
  "{estate.died}: {standings}, {estate.deadlines()}, {describe_shares(estate)}"
}
