// Keeps an estate's entries, and builds it from them again in the way that README.md gives.

import disclaimers { Estate, Fraction, Heir }
import random
import time { Date }
import ../../src/helpers { date, describe_estate, describe_shares, estate_left_to }

const heirs: List<Text> = List.filled_by(12, i => "{i + 1}")

type Entry =
  | new_heir(Heir)
  | death(Text)
  | whole(Text, Date)
  | part(Text, Fraction, Date)
  | notice(Text, Date)
  | correction(Date)

fn make(edit estate: Estate, entry: Entry) {
  match entry {
    :new_heir(heir) => estate.add_heir(heir)
    :death(heir) => estate.record_predeceased(heir)
    :whole(heir, dated) => _ = estate.disclaim(heir, dated)
    :notice(name, dated) => _ = estate.add_notice(name, dated, :months(4))
    :part(heir, fraction, dated) => _ = estate.disclaim_part(heir, fraction, dated)
    :correction(died) => _ = estate.correct_death(died)
  }
}

// What a program keeps of an estate in which twelve heirs share one gift.
data Kept { entries: List<Entry> = [] }

// Makes an entry, and keeps it if it's accepted.
fn Kept.enter(edit self, edit estate: Estate, entry: Entry) {
  make(edit estate, entry)
  @entries.push(entry)
}

fn Kept.build(self) -> Estate {
  var estate = estate_left_to(heirs)
  for entry in @entries { make(edit estate, entry) }
  estate
}

test "an estate is built again after a correction completes eleven heirs' halves" {
  var kept = Kept {}, estate = kept.build()
  for dated in ["2027-03-01", "2027-03-02"] {
    for heir in heirs[..11] {
      kept.enter(edit estate, :part(heir, Fraction(1, 2), date(dated)))
    }
  }

  kept.enter(edit estate, :correction(date("2026-06-03")))
  for either in [estate, kept.build()] {
    expect either.disclaimer_deadline == date("2027-03-03") and describe_shares(either) == "12 1"
  }
}

fn some_day_after(first: Str, edit rng: random.Rng) -> Date {
  date(first).plus_days(rng.below(5)) else panic("it's near 2027")
}

// The corrections move the deadline among the disclaimers' dates.
fn some_entry(name: Str, edit rng: random.Rng) -> Entry {
  (heir, dated) = (heirs[rng.below(heirs.size)], some_day_after("2027-02-28", edit rng))
  match rng.below(8) {
    0 => :new_heir(Heir { name, parents: [heir] })
    1 => :death(heir)
    2 => :whole(heir, dated)
    3 => :part(heir, Fraction(1, 3), dated)
    4 => :notice(name, some_day_after("2026-06-02", edit rng))
    else => :correction(some_day_after("2026-05-31", edit rng))
  }
}

test "an estate is built again just as it was, after any entries and corrections" (seed: u64) {
  var rng = random.new(seed), entries = List<Entry>()

  // Every heir disclaims two halves, so that the limit of ten is in reach, and the rest are mixed
  // in.
  for dated in ["2027-03-01", "2027-03-02"] {
    for heir in heirs { entries.push(:part(heir, Fraction(1, 2), date(dated))) }
  }

  for step in 0..rng.below(20) {
    entries.insert(rng.below(entries.size + 1), some_entry("new {step}", edit rng))
  }

  var kept = Kept {}, estate = kept.build()
  for entry in entries {
    kept.enter(edit estate, entry) catch _ {}
  }

  expect describe_estate(kept.build(), heirs) == describe_estate(estate, heirs)
}
