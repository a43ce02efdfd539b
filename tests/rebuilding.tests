// Keeps an estate's entries, and builds it from them again in the way that README.md gives.

import disclaimers { Estate, Fraction, Gift, Heir }
import time { Date }
import /src/helpers { date, describe_shares }

const heirs: List<Text> = List.filled_by(12, i => "{i + 1}")

type Entry = part(Text, Fraction, Date) | correction(Date)

fn make(edit estate: Estate, entry: Entry) {
  match entry {
    :part(heir, fraction, dated) => _ = estate.disclaim_part(heir, fraction, dated)
    :correction(died) => _ = estate.correct_death(died)
  }
}

// What a program keeps of an estate in which twelve heirs share one gift.
data Kept { died: Date = Date { year: 2026, month: 5, day: 31 }, entries: List<Entry> = [] }

// Makes an entry, and keeps it if it's accepted.
fn Kept.enter(edit self, edit estate: Estate, entry: Entry) {
  make(edit estate, entry)
  if entry is :correction(died) { @died = died } else { @entries.push(entry) }
}

fn Kept.build(self) -> Estate {
  will = [Gift { share: Fraction(1, 1), takers: heirs }]
  var estate = Estate("Okafor", @died, heirs.map(name => Heir { name }), will)
  for entry in @entries { make(edit estate, entry) }
  estate
}

test "an estate is built again after a correction completes eleven heirs' halves" {
  var kept = Kept {}, estate = kept.build()
  for dated in ["2027-03-01", "2027-03-02"] {
    for heir in heirs[..11] {
      kept.enter(edit estate, :part(heir, Fraction(1, 2), date(dated)))
    }
  }

  kept.enter(edit estate, :correction(date("2026-06-03")))
  for either in [estate, kept.build()] {
    expect either.disclaimer_deadline == date("2027-03-03") and describe_shares(either) == "12 1"
  }
}
