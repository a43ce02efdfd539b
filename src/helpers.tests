import clock { FakeClock }
import time { Date }
import ./estate { Estate }
import ./family { Heir }
import ./fractions { Fraction }
import ./gifts { Gift }

with Clock = FakeClock.new()

pub fn date(text: Str) -> Date { Date.parse(text) else panic("{text} isn't a date") }

pub fn moment(text: Str) -> Moment { time.parse(text) else panic("{text} isn't a time") }

// A test that calls this needs a FakeClock too.
pub fn set_clock(now: Moment) { Clock.ms += (now - Clock.now()).ms() }

// The first estate in README.md, unless it's given other parents for Cal, or another share for Ann
// and Bo. The deadline for disclaimers is 2027-02-28.
pub fn okafor(cals_parents: List<Text> = ["Ann"], rest: Fraction = Fraction(2, 3)) -> Estate {
  heirs = [
    Heir { name: "Sam" },
    Heir { name: "Ann" },
    Heir { name: "Bo" },
    Heir { name: "Cal", parents: cals_parents },
  ]

  will = [
    Gift { share: Fraction(1, 3), takers: ["Sam"] },
    Gift { share: rest, takers: ["Ann", "Bo"] },
  ]

  Estate("Okafor", date("2026-05-31"), heirs, will)
}

// The takers share one gift of everything. By default, the deadline for disclaimers is 2027-02-28.
pub fn estate_left_to(takers: List<Text>, name: Str = "Moss", died: Str = "2026-05-31") -> Estate {
  will = [Gift { share: Fraction(1, 1), takers }]
  Estate(name, date(died), takers.map(taker => Heir { name: taker }), will)
}

// Sam is the only heir. With the death on 2026-05-13, his deadline is 2027-02-13.
pub fn lind(died: Str = "2026-05-13") -> Estate { estate_left_to(["Sam"], "Lind", died) }

pub fn describe_shares(estate: Estate) -> Text {
  estate.shares().map(share => "{share.taker} {share.fraction}").join(", ")
}

// Returns the date of death, these heirs' standings, the deadlines and the shares.
pub fn describe_estate(estate: Estate, heirs: [Text]) -> Text {
  standings = heirs.map(heir => estate.standing(heir) catch _ { panic("{heir} isn't an heir") })
  "{estate.died}: {standings}, {estate.deadlines()}, {describe_shares(estate)}"
}
