// One estate's record: the death, the heirs and their gifts, and what has happened since.

import bytes { Bytes }
import json { Json }
import time { Date }
import ./deadlines { Deadline, Period, Window }
import ./division { Interest, Share }
import ./family { Family, Heir }
import ./fractions { Fraction }
import ./gifts { CheckedGift, Gift }
import ./parts { Part, Parts }
import ./ratios { Ratio }
import ./refusals { Refusal }
import ./succession { Succession }

pub type Timing = timely | late

// An heir who is `:eligible` or `:disclaimed_late` takes whatever comes to them.
pub type Standing =
  | eligible
  | predeceased
  | disclaimed(Date)
  | disclaimed_late(Date)
  | partly_disclaimed(Fraction)  // This holds the total of their timely parts.

// An importer can't print a type by its parts if it holds a Fraction. This gives a LogLine because
// a log would put a Text in quotes.
pub Standing is Shown {
  fn text(self) -> LogLine {
    match self {
      :eligible => "eligible"
      :predeceased => "predeceased"
      :disclaimed(dated) => "disclaimed({dated})"
      :disclaimed_late(dated) => "disclaimed_late({dated})"
      :partly_disclaimed(total) => "partly_disclaimed({fractions.in_full(total)})"
    }
  }
}

// A type that has its own text needs a line for each format that's to write its parts.
pub Standing is Json, Bytes

// Each one doubles the time that the shares take.
const max_partly_disclaimed = 10

pub type Estate {
  pub readonly name: Text,
  pub readonly died: Date,
  // It runs from the death for every heir, even one who takes only because another disclaimed.
  pub readonly disclaimer_deadline: Date,
  family: Family,
  gifts: List<CheckedGift>,
  predeceased: Set<Text> = Set(),
  // Each heir's earliest whole disclaimer, so that a later one can't undo it.
  disclaimers: Map<Text, Date> = Map(),
  parts: Map<Text, Parts> = Map(),
  // Those with timely parts who aren't passed over, so that the limit needs no search.
  partly_disclaimed: Set<Text> = Set(),
  // Each creditor window, by the name of the notice that opened it.
  pub readonly windows: Map<Text, Window> = Map(),
}
  claim deadlines.is_months_after(@disclaimer_deadline, @died, 9)
  // Nothing is on record about a stranger, so an heir who is found later starts out eligible.
  claim every name: Text {
    @family.has(name) or not (@predeceased.has(name) or @disclaimers.has(name) or @parts.has(name))
  }
  // Each part is timely or late by the deadline as it now stands.
  claim every heir: Text {
    if @parts.get(heir) is some(theirs) { theirs.is_split_at(@disclaimer_deadline) }
  }
  // Nothing on record is dated before the death.
  claim every dated: Date {
    if @has_entry_dated(dated) { dated >= @died }
  }
  // No more than ten heirs are ever partly disclaimed.
  claim @partly_disclaimed.size <= 10
  claim every heir: Text {
    @partly_disclaimed.has(heir)
      == (@parts.get(heir) is some(theirs) and @takes_less(heir, theirs, @disclaimer_deadline))
  }
  // A gift's takers are positions in the family, and each always stands for the same person.
  claim every gift in @gifts {
    every taker in gift.takers { taker < @family.size() }
  }
  claim every method {
    every position in 0..(old @family).size() {
      @family.name_at(position) == (old @family).name_at(position)
    }
  }
  // Every heir is named in a gift or has a parent, and so a gift could reach them.
  claim every heir in 0..@family.size() {
    succession.is_named(heir, @gifts) or @family.has_parent(heir)
  }
  // Each kind of entry changes only what it's about.
  claim every method { @name == old @name and identical(@gifts, old @gifts) }
  claim every method except [correct_death] { @died == old @died }
  claim every method except [add_heir] { identical(@family, old @family) }
  claim every method except [disclaim_part, correct_death] { identical(@parts, old @parts) }
  claim every method except [record_predeceased] { identical(@predeceased, old @predeceased) }
  claim every method except [disclaim, disclaim_part] { identical(@disclaimers, old @disclaimers) }
  claim every method except [add_notice] { identical(@windows, old @windows) }
  claim every method except [record_predeceased, disclaim, disclaim_part, correct_death] {
    every heir: Text { @known_standing(heir) == (old self).known_standing(heir) }
  }
  // No later entry brings back an heir who died first or disclaimed everything in time. Only a
  // correction can, by making their disclaimer late.
  claim every method except [correct_death] {
    every heir: Text {
      if (old self).is_passed_over(heir) { @is_passed_over(heir) }
    }
  }

// List each heir after their parents, and name in a gift each one who has none. The gifts' shares
// have to add up to 1.
pub fn Estate.new(take name: Text, died: Date, heirs: [Heir], will: [Gift]) -> Estate
    fails Refusal {
  // Every valid estate is accepted, however large, and nothing else is.
  claim succeeds
    == (deadlines.disclaimer_deadline(died) is not none
      and family.are_in_order(heirs)
      and gifts.are_valid(will, heirs.map(heir => heir.name))
      and every heir in heirs {
        not heir.parents.is_empty() or gifts.names_taker(will, heir.name)
      })

  claim if succeeds {
    result.name == old name
      and result.died == died
      and result.windows.is_empty()
      and result.parts.is_empty()
  }

  claim if succeeds {
    every heir: Text { result.known_standing(heir) == :eligible }
  }

  claim if succeeds { result.family.names() == heirs.map(heir => heir.name) }
  claim if succeeds { gifts.are_same(result.gifts, will, result.family) }
  claim if succeeds {
    every parent: Text {
      every child: Text {
        result.family.is_parent(parent, child)
          == heirs.any(heir => heir.name == child and heir.parents.has(parent))
      }
    }
  }

  disclaimer_deadline = deadlines.disclaimer_deadline(died) else fail Refusal.past_year_9999
  var kin = Family.new()
  for heir in heirs { kin.add(heir) }
  prove every position, heir in heirs { heir.parents.is_empty() or kin.has_parent(position) } by {
    if heir.parents.first() is some(parent) { family.parent_comes_first(kin, parent, position) }
  }

  checked = gifts.check_all(will, kin)
  gifts.check_all_could_take(heirs, will)
  prove every position, heir in heirs {
    not gifts.names_taker(will, heir.name) or succession.is_named(position, checked)
  } by {
    taker_is_named(kin, will, checked, position)
  }

  Estate { name, died, disclaimer_deadline, gifts: checked, family: kin }
}

proof fn taker_is_named(kin: Family, will: [Gift], checked: [CheckedGift], heir: Int) {
  require gifts.are_same(checked, will, kin) and 0 <= heir < kin.size()
  claim if gifts.names_taker(will, kin.name_at(heir)) { succession.is_named(heir, checked) }
}

// Adds a descendant who was found after the estate was entered.
pub fn Estate.add_heir(edit self, heir: Heir) fails Refusal {
  spec was = old @family

  claim fails
    == (was.has(heir.name)
      or heir.parents.is_empty()
      or heir.parents.any(name => not was.has(name)))
  claim if fails { identical(self, old self) }
  claim if succeeds {
    @family.names() == was.names() + [heir.name] and @known_standing(heir.name) == :eligible
  }

  claim every parent: Text {
    every child: Text {
      is_new_link = succeeds and child == heir.name and heir.parents.has(parent)
      @family.is_parent(parent, child) == (was.is_parent(parent, child) or is_new_link)
    }
  }

  // No gift can name someone new, so they can only take through a parent.
  if heir.parents.is_empty() and not @family.has(heir.name) {
    fail Refusal.could_never_take(heir.name)
  }

  @family.add(heir)
  prove @family.has_parent(was.size()) by {
    if heir.parents.first() is some(parent) {
      family.parent_comes_first(@family, parent, was.size())
    }
  }
}

// Records that an heir died before the decedent.
pub fn Estate.record_predeceased(edit self, heir: Str) fails Refusal {
  claim fails == not @family.has(heir)
  claim if fails { identical(self, old self) } else { @is_passed_over(heir) }
  claim if succeeds { @known_standing(heir) == :predeceased }
  claim every other: Text {
    other == heir or @is_passed_over(other) == (old self).is_passed_over(other)
  }

  claim every other: Text {
    other == heir or @known_standing(other) == (old self).known_standing(other)
  }

  _ = @family.position_of(heir)
  _ = @predeceased.add(heir)
  @partly_disclaimed.swap_remove(heir)
}

// Records a whole disclaimer, and says whether it was in time. That depends on the date that it
// bears, and not on when it's entered.
pub fn Estate.disclaim(edit self, heir: Str, dated: Date) -> Timing fails Refusal {
  claim fails == (not @family.has(heir) or @predeceased.has(heir) or dated < @died)
  claim if fails { identical(self, old self) }
  claim if succeeds { (result == :timely) == (dated <= @disclaimer_deadline) }
  claim every anyone: Text {
    is_this_one = succeeds and anyone == heir and dated <= @disclaimer_deadline
    @is_passed_over(anyone) == ((old self).is_passed_over(anyone) or is_this_one)
  }

  claim if succeeds {
    @known_standing(heir) == (old self).standing_after(heir, dated)
  }

  claim every other: Text {
    other == heir or @known_standing(other) == (old self).known_standing(other)
  }

  // The earliest is kept even if it has no effect now, since a correction could give it one.
  claim every anyone: Text {
    had = (old @disclaimers).get(anyone)
    @disclaimers.get(anyone) == if succeeds and anyone == heir { earlier(had, dated) } else { had }
  }

  @check_may_disclaim(heir, dated)
  timing = @timing(dated)
  edit earliest = @disclaimers.get_or_insert(heir, dated)
  if dated < earliest { earliest = dated }
  if timing is :timely { @partly_disclaimed.swap_remove(heir) }
  timing
}

// The standing that a whole disclaimer would give. The earliest counts, whether it's timely or
// late, and whenever it was entered. Only a timely one overrides parts.
spec fn Estate.standing_after(self, heir: Str, dated: Date) -> Standing {
  was = @known_standing(heir)
  earliest = match was {
    :disclaimed(other) | :disclaimed_late(other) => if other < dated { other } else { dated }
    :eligible | :predeceased | :partly_disclaimed(_) => dated
  }

  if earliest <= @disclaimer_deadline { return :disclaimed(earliest) }
  if was is :partly_disclaimed(_) { was } else { :disclaimed_late(earliest) }
}

// Records that an heir disclaims a fraction of everything that would come to them, and says whether
// it was in time. The fraction is of their entire interest, so their timely parts add up.
pub fn Estate.disclaim_part(edit self, heir: Str, fraction: Fraction, dated: Date) -> Timing
    fails Refusal {
  spec was = (old self).known_standing(heir)
  spec had = (old self).parts_of(heir)
  spec given = ratios.of(fraction)
  spec total = ratios.of(had.total).plus(given)
  spec is_timely_part = dated <= (old @disclaimer_deadline) and given.is_below_one()

  claim fails
    == (not @family.has(heir)
      or was is :predeceased
      or dated < @died
      or given.is_zero()
      or given.is_above_one()
      or is_timely_part
        and (had.timely.any(part => part.dated == dated)
          or total.is_above_one()
          or total.is_below_one()
            and was is :eligible | :disclaimed_late(_)
            and (old @partly_disclaimed).size >= 10))
  claim if fails { identical(self, old self) }
  claim if succeeds { (result == :timely) == (dated <= @disclaimer_deadline) }

  // A late part, or a fraction of 1, gives the standing that a whole disclaimer would.
  claim if succeeds and not is_timely_part {
    @known_standing(heir) == (old self).standing_after(heir, dated)
      and @parts_of(heir).timely == had.timely
      and @parts_of(heir).total == had.total
  }

  // Timely parts add up, and at 1 they count as a whole disclaimer on the latest one's date.
  claim if succeeds and is_timely_part {
    now = @parts_of(heir)
    ratios.of(now.total).equals(total) and now.timely == had.timely + [Part { fraction, dated }]
  }

  claim if succeeds and is_timely_part and total.is_below_one() {
    @known_standing(heir)
      == if was is :disclaimed(_) { was } else { :partly_disclaimed(@parts_of(heir).total) }
  }

  claim if succeeds and is_timely_part and not total.is_below_one() {
    @parts_of(heir).completed_on() is some(latest)
      and @known_standing(heir) == (old self).standing_after(heir, latest)
  }

  // Every part is kept, even a late one.
  claim if succeeds and given.is_below_one() {
    every part: Part {
      is_this_one = part.fraction == fraction and part.dated == dated
      @times_entered(heir, part)
        == (old self).times_entered(heir, part) + if is_this_one { 1 } else { 0 }
    }
  }

  claim every anyone: Text {
    whole = (old @disclaimers).get(anyone)
    is_this_one = succeeds and anyone == heir and not given.is_below_one()
    @disclaimers.get(anyone) == if is_this_one { earlier(whole, dated) } else { whole }
  }

  claim every other: Text {
    other == heir
      or @known_standing(other) == (old self).known_standing(other)
        and @parts.get(other) == (old @parts).get(other)
  }

  @check_may_disclaim(heir, dated)
  if fraction.numerator.is_zero() or fractions.compare_to_one(fraction) > 0 {
    fail Refusal.bad_fraction(fraction)
  }

  if fractions.compare_to_one(fraction) == 0 { return @disclaim(heir, dated) }
  if @timing(dated) is :late {
    @parts.get_or_insert_by(heir, () => Parts()).add_late(Part { fraction, dated })
    return :late
  }

  var theirs = @parts_of(heir)
  theirs.add_timely(Part { fraction, dated })
  prove theirs.is_split_at(@disclaimer_deadline)
  prove if was is :disclaimed(whole) { @disclaimers.get(heir) == whole }
  prove if @disclaimers.get(heir) is some(whole) and whole <= @disclaimer_deadline {
    was == :disclaimed(whole)
  }

  prove if was is :disclaimed_late(late) { late > @disclaimer_deadline }
  prove if theirs.completed_on() is some(latest) { latest <= @disclaimer_deadline }
  if theirs.completed_on() is not none {
    @partly_disclaimed.swap_remove(heir)
  } else if not @is_passed_over(heir) and not @partly_disclaimed.has(heir) {
    if @partly_disclaimed.size == max_partly_disclaimed { fail Refusal.too_many_partly_disclaimed }
    @partly_disclaimed.add(heir)
  }

  spec added = theirs
  @parts[heir] = theirs
  prove identical(@parts_of(heir), added)
  prove (added.completed_on() is none) == total.is_below_one()
  prove if added.completed_on() is some(latest) {
    @known_standing(heir) == (old self).standing_after(heir, latest)
  }

  :timely
}

fn Estate.check_may_disclaim(self, heir: Str, dated: Date) {
  _ = @family.position_of(heir)
  if @predeceased.has(heir) { fail Refusal.heir_predeceased(heir) }
  if dated < @died { fail Refusal.before_death(dated) }
}

fn Estate.parts_of(self, heir: Str) -> Parts { @parts.get(heir) else Parts() }

// Records a notice to creditors, and returns the window that it opens. An estate may have several,
// such as one that's published and one that's mailed, and each needs a name of its own.
pub fn Estate.add_notice(edit self, notice: Str, dated: Date, period: Period) -> Window
    fails Refusal {
  claim fails
    == ((old @windows).has(notice)
      or dated < @died
      or deadlines.creditor_window(dated, period) is none)
  claim if fails { identical(self, old self) } else { @windows.get(notice) == result }
  claim if succeeds { deadlines.creditor_window(dated, period) == result }
  claim every other: Text {
    other == notice or @windows.get(other) == (old @windows).get(other)
  }

  if @windows.has(notice) { fail Refusal.duplicate_notice(notice) }
  if dated < @died { fail Refusal.before_death(dated) }
  window = deadlines.creditor_window(dated, period) else fail Refusal.past_year_9999
  @windows[notice] = window
  window
}

// Corrects the date of death, and returns the new deadline for disclaimers. Those on record are
// judged by it too, so one that's dated between the two deadlines becomes timely or late.
pub fn Estate.correct_death(edit self, died: Date) -> Date fails Refusal {
  spec was = old self
  spec due = deadlines.disclaimer_deadline(died)
  spec is_allowed = due is not none and every dated: Date {
    if was.has_entry_dated(dated) { dated >= died }
  }

  claim if fails { identical(self, was) }
  claim if succeeds {
    @died == died and result == @disclaimer_deadline and due == result
  }

  claim if died == was.died { succeeds and identical(self, was) }

  // If it's allowed, it's only ever refused because a disclaimer would become timely or late.
  claim if not is_allowed { fails }
  claim if is_allowed and due is some(deadline) and was.keeps_every_timing(deadline) { succeeds }

  // Every part stays on record, and a standing only changes if a disclaimer's timing does.
  claim every heir: Text {
    every part: Part { @times_entered(heir, part) == was.times_entered(heir, part) }
  }

  claim every heir: Text {
    if was.keeps_timing(heir, @disclaimer_deadline) {
      @known_standing(heir) == was.known_standing(heir)
    }
  }

  deadline = deadlines.disclaimer_deadline(died) else fail Refusal.past_year_9999
  if @earliest_entry() is some(dated) and dated < died { fail Refusal.earlier_entry(dated) }

  if deadline != @disclaimer_deadline {
    resplit = @resplit_parts(deadline)
    partly_disclaimed = @partly_disclaimed_with(resplit, deadline)
    prove if @keeps_every_timing(deadline) {
      partly_disclaimed.size <= @partly_disclaimed.size
    } by {
      prove every heir: Text { partly_disclaimed.has(heir) == @partly_disclaimed.has(heir) }
      pigeonhole(partly_disclaimed.keys(), heir => heir, @partly_disclaimed.keys())
    }

    if partly_disclaimed.size > max_partly_disclaimed { fail Refusal.too_many_partly_disclaimed }
    @parts = resplit
    @partly_disclaimed = partly_disclaimed
    @disclaimer_deadline = deadline
  }

  @died = died
  deadline
}

// Returns everyone's parts as this deadline would split them. It fails for the first heir, as
// they're listed, whose timely parts don't fit.
fn Estate.resplit_parts(self, deadline: Date) -> Map<Text, Parts> {
  claim if @keeps_every_timing(deadline) { succeeds }
  claim if succeeds {
    every heir: Text {
      if @parts.get(heir) is some(before) {
        result.get(heir) is some(theirs) and theirs.is_resplit_of(before, deadline)
      } else {
        not result.has(heir)
      }
    }
  }

  var resplit = Map<Text, Parts>()
  heirs = @family.names()
  for at, heir in heirs {
    invariant every name: Text {
      if heirs[..at].has(name) and @parts.get(name) is some(before) {
        resplit.get(name) is some(theirs) and theirs.is_resplit_of(before, deadline)
      } else {
        not resplit.has(name)
      }
    }

    theirs = @parts.get(heir) else continue
    prove if @keeps_timing(heir, deadline) { theirs.is_split_at(deadline) }
    resplit[heir] = theirs.resplit(heir, deadline)
  }

  resplit
}

fn Estate.partly_disclaimed_with(self, resplit: Map<Text, Parts>, deadline: Date) -> Set<Text> {
  claim every heir: Text {
    result.has(heir) == (resplit.get(heir) is some(theirs) and @takes_less(heir, theirs, deadline))
  }

  var heirs = Set<Text>()
  for heir, theirs in resplit {
    if @takes_less(heir, theirs, deadline) { heirs.add(heir) }
  }

  heirs
}

// Returns the date of the earliest notice or disclaimer, even one that's late or overridden.
fn Estate.earliest_entry(self) -> Date? {
  claim if result is some(earliest) { @has_entry_dated(earliest) }
  claim every dated: Date {
    if @has_entry_dated(dated) { result is some(earliest) and earliest <= dated }
  }

  notices = @windows.map((_, window) => window.opens)
  first_parts = @parts.filter_map((_, theirs) => theirs.earliest_date())
  (notices + @disclaimers.values() + first_parts).min()
}

spec fn Estate.has_entry_dated(self, dated: Date) -> Bool {
  any name: Text {
    @windows.get(name) is some(window) and window.opens == dated
      or @has_disclaimer_dated(name, dated)
  }
}

spec fn Estate.has_disclaimer_dated(self, heir: Str, dated: Date) -> Bool {
  @disclaimers.get(heir) == dated
    or @parts.get(heir) is some(theirs) and theirs.has_one_dated(dated)
}

spec fn Estate.times_entered(self, heir: Str, part: Part) -> Int {
  if @parts.get(heir) is some(theirs) { theirs.times_entered(part) } else { 0 }
}

// True if none of this heir's disclaimers would become timely or late by that deadline.
spec fn Estate.keeps_timing(self, heir: Str, deadline: Date) -> Bool {
  (if @disclaimers.get(heir) is some(dated) {
    (dated <= @disclaimer_deadline) == (dated <= deadline)
  } else {
    true
  })
    and not (@parts.get(heir) is some(theirs)
      and theirs.has_one_between(@disclaimer_deadline, deadline))
}

pub spec fn Estate.keeps_every_timing(self, deadline: Date) -> Bool {
  every heir: Text { @keeps_timing(heir, deadline) }
}

// Returns the close of each creditor window, and the deadline of each heir who hasn't died first or
// disclaimed everything in time. They're in order of date, and include those that have passed.
pub fn Estate.deadlines(self) -> List<Deadline> {
  claim every deadline: Deadline { result.has(deadline) == @is_deadline(deadline) }
  claim every i in 0..result.size {
    every j in 0..i { result[j] != result[i] and result[j].date <= result[i].date }
  }

  windows = @windows.map((notice, window) => Deadline {
    subject: :creditor_window(notice),
    date: window.closes,
  })

  // A descendant with no share yet is listed too, since a parent could disclaim on the last day.
  undecided = @family.names().filter(heir => not @is_passed_over(heir))
  heirs = undecided.map(heir => Deadline { subject: :disclaimer(heir), date: @disclaimer_deadline })

  // Taking the two kinds apart keeps the proof of the first claim short.
  prove every deadline: Deadline {
    heirs.has(deadline) == (deadline.subject is :disclaimer(_) and @is_deadline(deadline))
  }

  prove every deadline: Deadline {
    windows.has(deadline) == (deadline.subject is :creditor_window(_) and @is_deadline(deadline))
  }

  (windows + heirs).sorted_by(deadline => deadline.date)
}

pub spec fn Estate.is_deadline(self, deadline: Deadline) -> Bool {
  match deadline.subject {
    :creditor_window(notice) =>
      @windows.get(notice) is some(window) and deadline.date == window.closes
    :disclaimer(heir) => @family.has(heir)
      and @known_standing(heir) is :eligible | :disclaimed_late(_) | :partly_disclaimed(_)
      and deadline.date == @disclaimer_deadline
  }
}

pub fn Estate.standing(self, heir: Str) -> Standing fails Refusal {
  claim if @family.has(heir) { succeeds and result == @known_standing(heir) } else { fails }

  _ = @family.position_of(heir)
  @known_standing(heir)
}

// Returns who takes what as things stand, in the order that the heirs were entered. Heirs who take
// nothing are left out, and anything that's unclaimed comes last.
pub fn Estate.shares(self) -> List<Share> {
  claim @rule().are_right_shares(result)
  claim division.is_whole_estate(result)
  claim every share in result {
    if share.taker is :heir(heir) { not @is_passed_over(heir) }
  }

  // Nobody who is next in line is left with nothing, and nobody else takes anything.
  claim every position, heir in @family.names() {
    result.any(share => share.taker is :heir(name) and name == heir)
      == (@rule().facts().is_in_line(position) and not @is_passed_over(heir))
  }

  shares = division.divide(@family, @gifts, @family.names().map(heir => @interest(heir)))
  proof succession.those_in_line_take(@rule(), @family.names(), shares)
  shares
}

// True if a gift names this heir or one of their ancestors.
spec fn Estate.could_take(self, heir: Int) -> Bool {
  decreases heir

  succession.is_named(heir, @gifts) or any parent in 0..heir {
    @family.is_parent(@family.name_at(parent), @family.name_at(heir)) and @could_take(parent)
  }
}

pub proof fn every_heir_could_take(estate: Estate, heir: Int) {
  require 0 <= heir < estate.family.size()
  decreases heir
  claim estate.could_take(heir)

  prove every parent in 0..heir { estate.could_take(parent) } by {
    every_heir_could_take(estate, parent)
  }
}

// What `shares` lists for the taker at this position, or zero if it leaves them out.
spec fn Estate.share_at(self, taker: Int) -> Ratio { @rule().share(taker) }

// Compares three estates that differ only in one heir, who has no timely disclaimer in the first,
// died first in the second, and is partly disclaimed in the third, by any number of parts.
pub proof fn parts_are_like_dying_first(
  kept: Estate,
  dead: Estate,
  partly: Estate,
  heir: Int,
  total: Fraction,
) {
  spec name = partly.family.name_at(heir)

  require 0 <= heir < partly.family.size()
  require kept.differs_only_in(name, partly) and dead.differs_only_in(name, partly)
  require kept.known_standing(name) is :eligible | :disclaimed_late(_)
  require dead.known_standing(name) is :predeceased
  require partly.known_standing(name) == :partly_disclaimed(total)

  // The heir gives up exactly that fraction of what they'd otherwise take.
  claim partly.share_at(heir).equals(kept.share_at(heir).times(ratios.of(total).rest()))

  // It goes just where it would had they died first.
  claim every taker in 0..=partly.family.size() {
    partly.share_at(taker)
      .equals(kept.share_at(taker).blend(dead.share_at(taker), ratios.of(total)))
  }

  prove partly.family.names()[heir] == name
  prove identical(kept.rule(), partly.rule().supposing(heir, :intact))
  prove identical(dead.rule(), partly.rule().supposing(heir, :passed_over))
  prove every taker in 0..=partly.family.size() {
    partly.share_at(taker)
      .equals(kept.share_at(taker).blend(dead.share_at(taker), ratios.of(total)))
  } by {
    succession.any_part_may_come_first(partly.rule(), heir, total, taker)
  }

  succession.passed_over_take_nothing(dead.rule(), heir)
  ratios.blend_with_zero(
    partly.share_at(heir),
    kept.share_at(heir),
    dead.share_at(heir),
    ratios.of(total),
  )
}

pub proof fn same_interests_give_same_shares(one: Estate, other: Estate) {
  require one.has_interests_of(other)
  claim one.shares() == other.shares()

  prove one.family.names().map(heir => one.interest(heir))
    == other.family.names().map(heir => other.interest(heir))
}

pub spec fn Estate.has_interests_of(self, other: Estate) -> Bool {
  identical(@family, other.family)
    and identical(@gifts, other.gifts)
    and every name: Text { @interest(name) == other.interest(name) }
}

spec fn Estate.differs_only_in(self, heir: Str, other: Estate) -> Bool {
  identical(@family, other.family) and identical(@gifts, other.gifts) and every name: Text {
    name == heir or @known_standing(name) == other.known_standing(name)
  }
}

spec fn Estate.rule(self) -> Succession {
  standings = range_list(0, @family.size()).map(heir => @known_standing(@family.name_at(heir)))
  interests = standings.map(standing => match standing {
    :eligible | :disclaimed_late(_) => Interest.intact
    :partly_disclaimed(total) => Interest.partly_disclaimed(total)
    :predeceased | :disclaimed(_) => Interest.passed_over
  })

  Succession { family: @family, gifts: @gifts, interests }
}

fn Estate.interest(self, heir: Str) -> Interest {
  if @is_passed_over(heir) { return :passed_over }
  theirs = @parts.get(heir) else return :intact
  if theirs.timely.is_empty() { :intact } else { :partly_disclaimed(theirs.total) }
}

fn Estate.timing(self, dated: Date) -> Timing {
  if dated <= @disclaimer_deadline { :timely } else { :late }
}

fn Estate.known_standing(self, heir: Str) -> Standing {
  claim (result is :partly_disclaimed(_)) == @partly_disclaimed.has(heir)

  // However the deadline has moved, no late disclaimer is honored, and no timely one is ignored.
  claim match result {
    :predeceased => @predeceased.has(heir)
    :disclaimed(dated) => dated <= @disclaimer_deadline
    :partly_disclaimed(total) => @parts.get(heir) is some(theirs)
      and ratios.of(total).equals(parts.sum_of(theirs.timely))
      and theirs.is_split_at(@disclaimer_deadline)
    :eligible | :disclaimed_late(_) => every dated: Date {
      if @has_disclaimer_dated(heir, dated) { dated > @disclaimer_deadline }
    }
  }

  if @predeceased.has(heir) { return :predeceased }
  var earliest = @disclaimers.get(heir)
  if @parts.get(heir) is some(theirs) {
    if @takes_less(heir, theirs, @disclaimer_deadline) { return :partly_disclaimed(theirs.total) }
    is_out = @takes_nothing(heir, theirs, @disclaimer_deadline)
    earliest =
      earlier(earliest, if is_out { theirs.completed_on() } else { theirs.first_late_date() })
  }

  dated = earliest else return :eligible
  if @timing(dated) is :timely { :disclaimed(dated) } else { :disclaimed_late(dated) }
}

// True if the heir would be passed over, with these parts and this deadline.
fn Estate.takes_nothing(self, heir: Str, theirs: Parts, deadline: Date) -> Bool {
  @predeceased.has(heir)
    or @disclaimers.get(heir) is some(dated) and dated <= deadline
    or fractions.compare_to_one(theirs.total) == 0
}

// True if the heir would be partly disclaimed, with these parts and this deadline.
fn Estate.takes_less(self, heir: Str, theirs: Parts, deadline: Date) -> Bool {
  not theirs.timely.is_empty() and not @takes_nothing(heir, theirs, deadline)
}

fn earlier(one: Date?, other: Date?) -> Date? {
  claim result == one or result == other
  claim every given in [one, other] {
    if given is some(dated) { result is some(first) and first <= dated }
  }

  if one is some(a) and other is some(b) and b < a { other } else { one else other }
}

fn Estate.is_passed_over(self, heir: Str) -> Bool {
  claim result
    == (@predeceased.has(heir)
      or @disclaimers.get(heir) is some(dated) and dated <= @disclaimer_deadline
      or @parts.get(heir) is some(theirs) and not ratios.of(theirs.total).is_below_one())

  @known_standing(heir) is :predeceased | :disclaimed(_)
}
