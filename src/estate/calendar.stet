// An estate's creditor windows, and its list of deadlines.

part of estate

// Records a notice to creditors, and returns the window that it opens. An estate may have several,
// such as one that's published and one that's mailed, and each needs a name of its own.
pub fn Estate.add_notice(edit self, notice: Str, dated: Date, period: Period) -> Window
    fails Refusal {
  claim fails
    == ((old @windows).has(notice)
      or dated < @died
      or deadlines.creditor_window(dated, period) is none)
  claim if fails { identical(self, old self) } else { @windows.get(notice) == result }
  claim if succeeds { deadlines.creditor_window(dated, period) == result }
  claim every other: Text {
    other == notice or @windows.get(other) == (old @windows).get(other)
  }

  if @windows.has(notice) { fail Refusal.duplicate_notice(notice) }
  if dated < @died { fail Refusal.before_death(dated) }
  window = deadlines.creditor_window(dated, period) else fail Refusal.past_year_9999
  @windows[notice] = window
  window
}

// Returns the close of each creditor window, and the deadline of each heir who hasn't died first or
// disclaimed everything in time. They're in order of date, and include those that have passed.
pub fn Estate.deadlines(self) -> List<Deadline> {
  claim every deadline: Deadline { result.has(deadline) == @is_deadline(deadline) }
  claim every i in 0..result.size {
    every j in 0..i { result[j] != result[i] and result[j].date <= result[i].date }
  }

  windows = @windows.map((notice, window) => Deadline {
    subject: :creditor_window(notice),
    date: window.closes,
  })

  // A descendant with no share yet is listed too, since a parent could disclaim on the last day.
  undecided = @family.names().filter(heir => not @is_passed_over(heir))
  heirs = undecided.map(heir => Deadline { subject: :disclaimer(heir), date: @disclaimer_deadline })

  // Taking the two kinds apart keeps the proof of the first claim short.
  prove every deadline: Deadline {
    heirs.has(deadline) == (deadline.subject is :disclaimer(_) and @is_deadline(deadline))
  }

  prove every deadline: Deadline {
    windows.has(deadline) == (deadline.subject is :creditor_window(_) and @is_deadline(deadline))
  }

  (windows + heirs).sorted_by(deadline => deadline.date)
}

pub spec fn Estate.is_deadline(self, deadline: Deadline) -> Bool {
  match deadline.subject {
    :creditor_window(notice) =>
      @windows.get(notice) is some(window) and deadline.date == window.closes
    :disclaimer(heir) => @family.has(heir)
      and @known_standing(heir) is :eligible | :disclaimed_late(_) | :partly_disclaimed(_)
      and deadline.date == @disclaimer_deadline
  }
}
