// Histories that are shared, saved and loaded, or were written by a wrong clock.

import clock { FakeClock }
import disclaimers { Estate, History }
import json
import ../../src/helpers { date, estate_left_to, lind, moment, set_clock }
import ../outcomes { describe }
import ./office { Mail, Outbox, chicago, days_reminded, mail, mailed_on, two_undecided }

with Mail = Outbox {}, Clock = FakeClock.new()

test "one history serves several estates" {
  var sent = History()
  set_clock(moment("2027-02-27T09:00:00-06:00"))
  disclaimers.with_scheduler(chicago(), (edit scheduler) => {
    scheduler.register("email", [7], mail)
    for estate in [two_undecided(), estate_left_to(["Sam", "Bo"])] {
      expect describe(scheduler.run_due(estate, edit sent)) == "sent, sent"
    }
  })
}

test "a saved history knows which of one day's reminders came last" {
  var estate = lind(), sent = History()
  for (died, text) in [
    ("2026-05-13", "Lind: Sam may disclaim until 2027-02-13 (12 days left)"),
    ("2026-05-31", "Lind: Sam may disclaim until 2027-02-28 (27 days left)"),
    ("2026-05-13", "Lind: Sam may disclaim until 2027-02-13 (12 days left)"),
  ] {
    _ = estate.correct_death(date(died))
    expect mailed_on("2027-02-01", estate, edit sent) == [text]
    sent = json.decode<History>(json.encode(sent))
  }

  expect mailed_on("2027-02-01", estate, edit sent).is_empty()
}

fn lind_with_notice(dated: Str) -> Estate {
  var estate = lind()
  _ = estate.add_notice("published", date(dated), :months(4))
  estate
}

test "a window that's entered again with another date is given afresh, and is saved once" {
  var sent = History()
  (first, moved) = (lind_with_notice("2026-10-10"), lind_with_notice("2026-10-20"))
  expect mailed_on("2027-02-01", first, edit sent) == [
    "Lind: the creditor window (published) closes on 2027-02-10 (9 days left)",
    "Lind: Sam may disclaim until 2027-02-13 (12 days left)",
  ]

  expect mailed_on("2027-02-02", moved, edit sent)
    == ["Lind: the creditor window (published) closes on 2027-02-20 (18 days left)"]
  expect mailed_on("2027-02-03", first, edit sent)
    == ["Lind: the creditor window (published) closes on 2027-02-10 (7 days left)"]
  expect mailed_on("2027-02-04", first, edit sent).is_empty()

  entries = [
    `[{"estate":"Lind","deadline":{"subject":{"disclaimer":"Sam"},"date":"2027-02-13"},"handler":"mail"},"2027-02-01"]`,
    `[{"estate":"Lind","deadline":{"subject":{"creditor_window":"published"},"date":"2027-02-10"},"handler":"mail"},"2027-02-03"]`,
  ]

  expect json.encode(sent) == "\{\"last_sent\":[{entries.join(",")}]}"
}

const history_with_two_dates = `{"last_sent":[[{"estate":"Lind","deadline":{"subject":{"disclaimer":"Sam"},"date":"2027-02-13"},"handler":"mail"},"2027-02-01"],[{"estate":"Lind","deadline":{"subject":{"disclaimer":"Sam"},"date":"2027-02-28"},"handler":"mail"},"2027-02-07"]]}`

// Loads that History, with its second reminder sent on `second_day`, and runs on 2027-02-08.
fn mailed_after_loading(second_day: Str, died: Str) -> Text {
  var sent = json.decode<History>(history_with_two_dates.replace("2027-02-07", second_day))
  mailed_on("2027-02-08", lind(died), edit sent).join(", ")
}

test mailed_after_loading {
  "2027-02-07", "2026-05-13" => "Lind: Sam may disclaim until 2027-02-13 (5 days left)"
  "2027-02-07", "2026-05-31" => ""
  "2027-02-01", "2026-05-13" => "Lind: Sam may disclaim until 2027-02-13 (5 days left)"
  "2027-02-01", "2026-05-31" => "Lind: Sam may disclaim until 2027-02-28 (20 days left)"
}

test "a run on a clock that was wrongly ahead doesn't silence the deadline" {
  var sent = History()
  expect days_reminded([60, 7, 1], "2027-02-27", "2027-02-27", edit sent) == "2027-02-27"
  expect days_reminded([60, 7, 1], "2026-12-01", "2027-03-01", edit sent)
    == "2026-12-30 2027-02-21 2027-02-27"
}

test "a success that's dated tomorrow counts, and one that's dated later doesn't" {
  var sent = History()
  for day in ["2027-02-21", "2027-02-20", "2027-02-19"] {
    expect days_reminded([60, 7, 1], day, day, edit sent)
      == if day == "2027-02-20" { "" } else { day }
  }

  expect Mail.texts.last() == "Moss: Sam may disclaim until 2027-02-28 (9 days left)"
}
