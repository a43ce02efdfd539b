// Correcting the date of death.

part of estate

// Corrects the date of death, and returns the new deadline for disclaimers. Those on record are
// judged by it too, so one that's dated between the two deadlines becomes timely or late.
pub fn Estate.correct_death(edit self, died: Date) -> Date fails Refusal {
  spec was = old self
  spec due = deadlines.disclaimer_deadline(died)
  spec is_allowed = due is not none and every dated: Date {
    if was.has_entry_dated(dated) { dated >= died }
  }

  claim if fails { identical(self, was) }
  claim if succeeds {
    @died == died and result == @disclaimer_deadline and due == result
  }

  claim if died == was.died { succeeds and identical(self, was) }

  // If it's allowed, it's only ever refused because a disclaimer would become timely or late.
  claim if not is_allowed { fails }
  claim if is_allowed and due is some(deadline) and was.keeps_every_timing(deadline) { succeeds }

  // Every part stays on record, and a standing only changes if a disclaimer's timing does.
  claim every heir: Text {
    every part: Part { @times_entered(heir, part) == was.times_entered(heir, part) }
  }

  claim every heir: Text {
    if was.keeps_timing(heir, @disclaimer_deadline) {
      @known_standing(heir) == was.known_standing(heir)
    }
  }

  deadline = deadlines.disclaimer_deadline(died) else fail Refusal.past_year_9999
  if @earliest_entry() is some(dated) and dated < died { fail Refusal.earlier_entry(dated) }

  if deadline != @disclaimer_deadline {
    resplit = @resplit_parts(deadline)
    partly_disclaimed = @partly_disclaimed_with(resplit, deadline)
    prove if @keeps_every_timing(deadline) {
      partly_disclaimed.size <= @partly_disclaimed.size
    } by {
      prove every heir: Text { partly_disclaimed.has(heir) == @partly_disclaimed.has(heir) }
      pigeonhole(partly_disclaimed.keys(), heir => heir, @partly_disclaimed.keys())
    }

    if partly_disclaimed.size > max_partly_disclaimed { fail Refusal.too_many_partly_disclaimed }
    @parts = resplit
    @partly_disclaimed = partly_disclaimed
    @disclaimer_deadline = deadline
  }

  @died = died
  deadline
}

// Returns everyone's parts as this deadline would split them. It fails for the first heir, as
// they're listed, whose timely parts don't fit.
fn Estate.resplit_parts(self, deadline: Date) -> Map<Text, Parts> {
  claim if @keeps_every_timing(deadline) { succeeds }
  claim if succeeds {
    every heir: Text {
      if @parts.get(heir) is some(before) {
        result.get(heir) is some(theirs) and theirs.is_resplit_of(before, deadline)
      } else {
        not result.has(heir)
      }
    }
  }

  var resplit = Map<Text, Parts>()
  heirs = @family.names()
  for at, heir in heirs {
    invariant every name: Text {
      if heirs[..at].has(name) and @parts.get(name) is some(before) {
        resplit.get(name) is some(theirs) and theirs.is_resplit_of(before, deadline)
      } else {
        not resplit.has(name)
      }
    }

    theirs = @parts.get(heir) else continue
    prove if @keeps_timing(heir, deadline) { theirs.is_split_at(deadline) }
    resplit[heir] = theirs.resplit(heir, deadline)
  }

  resplit
}

fn Estate.partly_disclaimed_with(self, resplit: Map<Text, Parts>, deadline: Date) -> Set<Text> {
  claim every heir: Text {
    result.has(heir) == (@interest_with(heir, resplit.get(heir), deadline) is :partly_disclaimed(_))
  }

  var heirs = Set<Text>()
  for heir, theirs in resplit {
    if @interest_with(heir, theirs, deadline) is :partly_disclaimed(_) { heirs.add(heir) }
  }

  heirs
}

// Returns the date of the earliest notice or disclaimer, even one that's late or overridden.
fn Estate.earliest_entry(self) -> Date? {
  claim if result is some(earliest) { @has_entry_dated(earliest) }
  claim every dated: Date {
    if @has_entry_dated(dated) { result is some(earliest) and earliest <= dated }
  }

  notices = @windows.map((_, window) => window.opens)
  first_parts = @parts.filter_map((_, theirs) => theirs.earliest_date())
  (notices + @disclaimers.values() + first_parts).min()
}

spec fn Estate.has_entry_dated(self, dated: Date) -> Bool {
  any name: Text {
    @windows.get(name) is some(window) and window.opens == dated
      or @has_disclaimer_dated(name, dated)
  }
}

spec fn Estate.has_disclaimer_dated(self, heir: Str, dated: Date) -> Bool {
  @disclaimers.get(heir) == dated
    or @parts.get(heir) is some(theirs) and theirs.has_one_dated(dated)
}

// True if none of this heir's disclaimers would become timely or late by that deadline.
spec fn Estate.keeps_timing(self, heir: Str, deadline: Date) -> Bool {
  (if @disclaimers.get(heir) is some(dated) {
    (dated <= @disclaimer_deadline) == (dated <= deadline)
  } else {
    true
  })
    and not (@parts.get(heir) is some(theirs)
      and theirs.has_one_between(@disclaimer_deadline, deadline))
}

pub spec fn Estate.keeps_every_timing(self, deadline: Date) -> Bool {
  every heir: Text { @keeps_timing(heir, deadline) }
}
