// What the tests of reminders share: an office in Chicago, and a fake mail server.

import clock { FakeClock }
import disclaimers { Estate, History, Reminder }
import error
import tzdata
import zone { Zone }
import ../../src/helpers { date, estate_left_to, moment, okafor, set_clock }

pub port Mail {
  send(text: Str) within 1m -> accepted | down
}

pub shared type Outbox { pub texts: List<Text> = [] }

pub Outbox is Mail {
  fn send(edit self, text: Str) -> Mail.send {
    @texts.push(text)
    :accepted
  }
}

// A file that uses these helpers needs this line too.
with Mail = Outbox {}, Clock = FakeClock.new()

pub fn mail(reminder: Reminder) {
  :accepted = Mail.send("{reminder}") else fail error.unavailable("the mail server is down")
}

pub fn chicago() -> Zone {
  tzdata.load("America/Chicago") else panic("tzdata has Chicago")
}

// Only Sam and Bo still have until 2027-02-28 to decide.
pub fn two_undecided() -> Estate {
  var estate = okafor()
  for heir in ["Ann", "Cal"] { _ = estate.disclaim(heir, date("2026-07-01")) }
  estate
}

// Runs at 09:00 in Chicago on each of those days, for Sam's deadline of 2027-02-28. Returns the day
// of each reminder that was sent.
pub fn days_reminded(days_before: [Size], first: Str, last: Str, edit sent: History) -> Text {
  (office, estate) = (chicago(), estate_left_to(["Sam"]))
  var days = List<Text>()
  disclaimers.with_scheduler(office, (edit scheduler) => {
    scheduler.register("email", days_before, mail)
    for today in date(first).through(date(last)) {
      set_clock(office.start_of_day(today) + 9h)
      for attempt in scheduler.run_due(estate, edit sent) {
        if attempt.outcome is :sent { days.push("{today}") }
      }
    }
  })

  days.join(" ")
}

// Runs one handler, whose day is 30, at 09:00 in Chicago. Returns what it sent.
pub fn mailed_on(day: Str, estate: Estate, edit sent: History) -> List<Text> {
  set_clock(moment("{day}T09:00:00-06:00"))
  Mail.texts.clear()
  disclaimers.with_scheduler(chicago(), (edit scheduler) => {
    scheduler.register("mail", [30], mail)
    _ = scheduler.run_due(estate, edit sent)
  })

  copy Mail.texts
}
