// What a program that imports the package can print. Stet lets a package print more of its own
// types than an importer may, so test/installed.sh runs this file again in such a program. That's
// why it shares no helpers with the other tests.

import bytes { Bytes }
import disclaimers {
  Deadline, Denominator, Estate, Fraction, Gift, Heir, Period, Refusal, Reminder, Standing, Subject,
  Taker, Timing, Window,
}
import json { Json }
import time { Date }

fn date(text: Str) -> Date { Date.parse(text) else panic("{text} isn't a date") }

fn okafor() -> Estate {
  heirs = [
    Heir { name: "Sam" },
    Heir { name: "Ann" },
    Heir { name: "Bo" },
    Heir { name: "Cal", parents: ["Ann"] },
  ]

  will = [
    Gift { share: Fraction(1, 3), takers: ["Sam"] },
    Gift { share: Fraction(2, 3), takers: ["Ann", "Bo"] },
  ]

  Estate("Okafor", date("2026-05-31"), heirs, will)
}

test "standings print in an estate with no parts" {
  var estate = okafor()
  estate.record_predeceased("Sam")
  _ = estate.disclaim("Ann", date("2026-12-01"))
  _ = estate.disclaim("Bo", date("2027-03-01"))
  expect "{estate.standing("Sam")}" == "predeceased"
  expect "{estate.standing("Ann")}" == "disclaimed(2026-12-01)"
  expect "{estate.standing("Bo")}" == "disclaimed_late(2027-03-01)"
  expect "{estate.standing("Cal")}" == "eligible"
}

test "a part prints, with its timing and the shares that it gives" {
  var estate = okafor()
  expect "{estate.disclaim_part("Ann", Fraction(1, 4), date("2026-12-01"))}" == "timely"
  expect "{estate.standing("Ann")}" == "partly_disclaimed(1/4)"
  expect estate.shares().map(share => "{share.taker} {share.fraction}")
    == ["Sam 1/3", "Ann 1/4", "Bo 1/3", "Cal 1/12"]
}

test "parts print as their total in lowest terms, until it reaches 1" {
  var estate = okafor()
  _ = estate.disclaim_part("Ann", Fraction(1, 6), date("2026-12-01"))
  _ = estate.disclaim_part("Ann", Fraction(1, 3), date("2026-12-02"))
  expect "{estate.standing("Ann")}" == "partly_disclaimed(1/2)"
  _ = estate.disclaim_part("Ann", Fraction(1, 2), date("2026-11-01"))
  expect "{estate.standing("Ann")}" == "disclaimed(2026-12-02)"
}

test "a late part, a timely one and a death each change what's printed" {
  var estate = okafor()
  _ = estate.disclaim_part("Bo", Fraction(1, 2), date("2027-03-01"))
  expect "{estate.standing("Bo")}" == "disclaimed_late(2027-03-01)"
  _ = estate.disclaim_part("Bo", Fraction(2, 8), date("2026-12-01"))
  expect "{estate.standing("Bo")}" == "partly_disclaimed(1/4)"
  estate.record_predeceased("Bo")
  expect "{estate.standing("Bo")}" == "predeceased"
}

fn expect_prints<T: Shown>(value: T, words: Str) { expect "{value}" == words }

// One new case or field can take this away from a whole type, so each type that has it is here.
test "each type that can be printed keeps its words" {
  day = date("2027-02-28")
  deadline = Deadline { subject: :disclaimer("Ann"), date: day }
  expect_prints(Period.months(4), "months(4)")
  expect_prints(Period.days(30), "days(30)")
  expect_prints(
    Window { opens: day, closes: day },
    "Window \{ opens: 2027-02-28, closes: 2027-02-28 }",
  )
  expect_prints(deadline, "Ann may disclaim until 2027-02-28")
  expect_prints(Fraction(2, 8), "1/4")
  expect_prints(Timing.all, "[timely, late]")
  expect_prints(Standing.disclaimed(day), "disclaimed(2027-02-28)")
  expect_prints(Taker.heir("Ann"), "Ann")
  expect_prints(Taker.unclaimed, "(unclaimed)")
  expect_prints(Refusal.unknown_heir("Anne"), "Anne hasn't been entered as an heir")
  expect_prints(
    Reminder { estate: "Okafor", deadline, days_left: 7 },
    "Okafor: Ann may disclaim until 2027-02-28 (7 days left)",
  )
}

data Row is Json, Bytes { standing: Standing }

// A log line would put these words in quotes if it took them for data, and cut long ones short.
fn expect_prints_anywhere(standing: Standing, words: Str) {
  expect "{standing}" == words
  expect "{[standing]} {Row { standing }}" == "[{words}] Row \{ standing: {words} }"

  logged: LogLine = "{standing} {[standing]}"
  expect Str(logged) == "{words} [{words}]"
}

test "a standing prints the same in text, in a list, in a record and in a log" (dated: Date) {
  expect_prints_anywhere(:eligible, "eligible")
  expect_prints_anywhere(:predeceased, "predeceased")
  expect_prints_anywhere(:disclaimed(dated), "disclaimed({dated})")
  expect_prints_anywhere(:disclaimed_late(dated), "disclaimed_late({dated})")
}

// Their denominators are nearly unrelated, so each part makes the total some 35 digits longer.
fn total_of_tiny_parts(count: u64) -> Fraction {
  var total = Fraction(0, 1)
  for part in 0..count { total = total.plus(Fraction(1, u64.max_value() - part)) }
  total
}

test "a total of any length prints in full" {
  total = total_of_tiny_parts(each(1, 2, 3, 40))
  expect_prints_anywhere(:partly_disclaimed(total), "partly_disclaimed({total})")
}

fn row_json(standing: Standing) -> Text { json.encode(Row { standing }) }

test row_json {
  :eligible                            => `{"standing":"eligible"}`
  :predeceased                         => `{"standing":"predeceased"}`
  :disclaimed(date("2026-12-01"))      => `{"standing":{"disclaimed":"2026-12-01"}}`
  :disclaimed_late(date("2027-03-01")) => `{"standing":{"disclaimed_late":"2027-03-01"}}`
  :partly_disclaimed(Fraction(2, 8))   => `{"standing":{"partly_disclaimed":"1/4"}}`
}

test "standings that were saved as bytes before parts came still open" {
  expect bytes.try_decode<Row>([129, 79, 53, 192, 235, 166]) == Row { standing: :eligible }
  expect bytes.try_decode<Row>([129, 79, 53, 193, 159, 227, 25, 52, 81])
    == Row { standing: :disclaimed(date("2026-12-01")) }
}

fn expect_reads_back(standing: Standing) {
  row = Row { standing }
  expect json.decode<Row>(json.encode(row)) == row
  expect bytes.try_decode<Row>(bytes.encode(row)) == row
}

test "a standing reads back from JSON and bytes" (dated: Date, top: u64, bottom: Denominator) {
  expect_reads_back(:eligible)
  expect_reads_back(:predeceased)
  expect_reads_back(:disclaimed(dated))
  expect_reads_back(:disclaimed_late(dated))
  expect_reads_back(:partly_disclaimed(Fraction(top, bottom)))
}

test "a total reads back even past the 5,000 digits that a Nat does by default" {
  expect_reads_back(:partly_disclaimed(total_of_tiny_parts(320)))
}

// The other types that an importer's record can hold, and still be written in both formats.
data Others is Json, Bytes {
  heir: Heir,
  timing: Timing,
  period: Period,
  window: Window,
  subject: Subject,
}

test "the other types read back from JSON and bytes" (others: Others) {
  expect json.decode<Others>(json.encode(others)) == others
  expect bytes.try_decode<Others>(bytes.encode(others)) == others
}
