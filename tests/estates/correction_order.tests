// Makes the same entries in different ways, in an estate with enough heirs to reach the limit of
// ten.

import disclaimers { Estate, Fraction }
import random
import time { Date }
import ../../src/helpers { describe_estate, estate_left_to }

const heirs: List<Text> = List.filled_by(12, i => "{i + 1}")

data Paper { heir: Text, fraction: Fraction, dated: Date }

// These are all late until the death is corrected, so they're accepted in any order. In some
// estates each heir's papers fit together, and in others a few more are mixed in.
fn late_papers(edit rng: random.Rng) -> List<Paper> {
  var papers = List<Paper>()
  for heir in heirs {
    var days: List<Int> = [1, 2, 3, 4]
    rng.shuffle(edit days)
    for day in days[..1 + rng.below(2)] {
      papers.push(Paper {
        heir,
        fraction: Fraction(1, u64(2 + rng.below(2))),
        dated: in_march(day),
      })
    }
  }

  for _ in 0..rng.below(5) {
    fraction = Fraction(1, u64(1 + rng.below(4)))
    papers.push(Paper { heir: heirs[rng.below(3)], fraction, dated: in_march(1 + rng.below(4)) })
  }

  papers
}

fn in_march(day: Int) -> Date { Date { year: 2027, month: 3, day } }

// Returns a death whose deadline is among the papers, or before them all.
fn some_death(edit rng: random.Rng) -> Date {
  Date { year: 2026, month: 5, day: 31 }.plus_days(rng.below(5)) else panic("it's in 2026")
}

// Returns the reason for a refusal, or else all that the corrected estate shows.
fn after_correcting(before: Estate, died: Date) -> Text {
  var estate = copy before
  _ = estate.correct_death(died) catch refusal { return "{refusal}" }
  describe_estate(estate, heirs)
}

test "a correction ignores the order of entry, and earlier corrections" (seed: u64) {
  var rng = random.new(seed), papers = late_papers(edit rng)
  dead = heirs.filter(_ => rng.below(12) == 0)
  var estates = [estate_left_to(heirs), estate_left_to(heirs)]
  for edit estate in estates {
    rng.shuffle(edit papers)
    for paper in papers {
      _ = estate.disclaim_part(paper.heir, paper.fraction, paper.dated)
    }

    for heir in dead { estate.record_predeceased(heir) }
  }

  for _ in 0..3 {
    _ = estates[1].correct_death(some_death(edit rng)) catch _ {}
    died = some_death(edit rng)
    expect after_correcting(estates[0], died) == after_correcting(estates[1], died)
  }
}
