import ./helpers { date }

fn sample_series() -> Series {
  deadline = Deadline { subject: :disclaimer("Ann"), date: date("2027-03-31") }
  Series { estate: "Okafor", deadline, handler: "email" }
}

// Checks twice a day from `first` until well after the deadline, and returns when it sent.
fn days_sent(days_before: [Size], first: Str) -> Text {
  var history = History(), sent = List<Text>()
  for today in date(first).through(date("2027-04-30")) {
    for _ in 0..2 {
      if not is_due(history, sample_series(), days_before, today) { continue }
      record_sent(edit history, sample_series(), today)
      sent.push("{today}")
    }
  }

  sent.join(" ")
}

test days_sent {
  [30, 7, 0], "2027-01-01" => "2027-03-01 2027-03-24 2027-03-31"
  [1, 7, 7], "2027-01-01"  => "2027-03-24 2027-03-30"
  [30, 7, 1], "2027-03-26" => "2027-03-26 2027-03-30"
  [30, 7, 1], "2027-03-31" => "2027-03-31"
  [30, 7, 0], "2027-04-01" => ""
  [1 << 56], "2027-01-01"  => "2027-01-01"
}

fn load(saved: Str) -> History {
  var history = json.decode<History>(saved)
  build_index(edit history)
  history
}

test "a history is saved as it always was, with just the date that was given last" {
  var history = History()
  for deadline in ["2027-03-31", "2027-03-13"] {
    series = Series {
      ..sample_series(),
      deadline: Deadline { subject: :disclaimer("Ann"), date: date(deadline) },
    }

    record_sent(edit history, series, date("2027-03-01"))
  }

  expect json.encode(history)
    == `{"last_sent":[[{"estate":"Okafor","deadline":{"subject":{"disclaimer":"Ann"},"date":"2027-03-13"},"handler":"email"},"2027-03-01"]]}`
}

test "a saved history still knows what was sent" {
  var history = History()
  today = date("2027-03-24")
  record_sent(edit history, sample_series(), today)

  saved = json.encode(history)
  expect not is_due(load(saved), sample_series(), [7], today)
  expect is_due(history, Series { ..sample_series(), handler: "calendar" }, [7], today)
  expect json.decode<History>("\{}") fails json.Error { .. }
}

type Choice = Int where 0 <= it <= 2

// A success as earlier versions saved it, drawn from so few values that many coincide.
data OldSuccess {
  is_other_estate: Bool,
  is_window: Bool,
  handler: Choice,
  deadline: Choice,
  day: Choice,
}

fn OldSuccess.series(self) -> Series {
  Series {
    estate: if @is_other_estate { "Lind" } else { "Okafor" },
    deadline: Deadline {
      subject: if @is_window { :creditor_window("Ann") } else { :disclaimer("Ann") },
      date: Date { year: 2027, month: 3, day: 20 + @deadline },
    },
    handler: "{@handler}",
  }
}

fn OldSuccess.sent(self) -> Date { Date { year: 2027, month: 3, day: 1 + @day } }

data OldHistory is Json { last_sent: Map<Series, Date> }

test "of the dates in a saved history, only one that was sent after all the others counts" (
  drawn: List<OldSuccess>,
) {
  successes = Map.of(drawn, success => (success.series(), success)).values()
  saved = OldHistory { last_sent: Map.of(successes, success => (success.series(), success.sent())) }
  loaded = load(json.encode(saved))
  reloaded = load(json.encode(loaded))

  for success in successes {
    rivals = successes.filter(
      other => other != success
        and OldSuccess { ..other, deadline: success.deadline, day: success.day } == success
    )
    counts = rivals.all(other => other.day < success.day)
    for history in [loaded, reloaded] {
      expect is_due(history, success.series(), [30], date("2027-03-04")) == not counts
    }
  }
}
