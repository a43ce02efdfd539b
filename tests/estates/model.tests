// Compares the package with a slow model that follows the spec's words, on small tangled families.

import big { Nat }
import disclaimers {
  Deadline, Estate, Fraction, Gift, Heir, Refusal, Share, Standing, Taker, Timing,
}
import random
import time { Date }
import ../../src/fractions

const names: List<Text> = ["A", "B", "C", "D", "E", "F", "G", "H", "I", "J"]

// Any gift to five or fewer, and then any path through ten people, splits this evenly. So the model
// needs no fractions.
const unit = 60 * 2520 * 840 * 420 * 60 * 60 * 12 * 6 * 2

data ModelGift { weight: Int, takers: List<Text> }
data Part { heir: Text, sixths: Size, dated: Date }

// Keeps every entry as it was made, and works everything else out when it's asked.
data Model {
  death: Date = Date { year: 2026, month: 12, day: 31 },
  heirs: List<Heir> = [],
  gifts: List<ModelGift> = [],
  dead: List<Text> = [],
  disclaimers: List<(Text, Date)> = [],
  parts: List<Part> = [],
  notices: List<Date> = [],
  windows: List<Deadline> = [],
}

fn Model.last_day(self) -> Date {
  months = @death.year * 12 + @death.month - 1 + 9
  (year, month) = (months / 12, months % 12 + 1)
  Date { year, month, day: min(@death.day, time.days_in_month(year, month)) }
}

fn Model.timing(self, dated: Date) -> Timing {
  if dated <= @last_day() { :timely } else { :late }
}

fn Model.timely_parts(self, heir: Str) -> List<Part> {
  @parts.filter(part => part.heir == heir and part.dated <= @last_day())
}

fn Model.earliest_entry(self) -> Date? {
  (@notices + @disclaimers.map(((_, dated)) => dated) + @parts.map(part => part.dated)).min()
}

// Returns the first day that has two of the heir's timely parts, or by which they total more
// than 1.
fn Model.first_misfit(self, heir: Str) -> Refusal? {
  timely = @timely_parts(heir)
  dates = timely.map(part => part.dated).filter(dated => {
    timely.count(part => part.dated == dated) > 1
      or timely.filter(part => part.dated <= dated).sum(part => part.sixths) > 6
  })

  :misfit_part(heir, try dates.min())
}

fn Model.sixths_disclaimed(self, heir: Str) -> Int { @timely_parts(heir).sum(part => part.sixths) }

fn Model.standing(self, heir: Str) -> Standing {
  if @dead.has(heir) { return :predeceased }
  wholes = @disclaimers.filter(((name, _)) => name == heir).map(((_, dated)) => dated)
  sixths = @sixths_disclaimed(heir)
  var complete = wholes.filter(dated => dated <= @last_day())
  if sixths == 6 and @timely_parts(heir).map(part => part.dated).max() is some(latest) {
    complete.push(latest)
  }

  if complete.min() is some(earliest) { return :disclaimed(earliest) }
  if sixths > 0 { return :partly_disclaimed(Fraction(u64(sixths), 6)) }
  late = wholes + @parts.filter(part => part.heir == heir).map(part => part.dated)
  :disclaimed_late(late.min() else return :eligible)
}

// These families are too small to reach the limit of ten.
fn Model.refusal(self, part: Part) -> Refusal? {
  if @dead.has(part.heir) { return :heir_predeceased(part.heir) }
  if not 0 < part.sixths <= 6 { return :bad_fraction(Fraction(u64(part.sixths), 6)) }
  if part.sixths == 6 or part.dated > @last_day() { return none }
  if @timely_parts(part.heir).any(other => other.dated == part.dated) {
    return :duplicate_part(part.dated)
  }

  left = 6 - @sixths_disclaimed(part.heir)
  if part.sixths > left { :too_little_left(Fraction(u64(left), 6)) } else { none }
}

fn Model.is_out(self, heir: Str) -> Bool {
  @dead.has(heir)
    or @disclaimers.any(((name, dated)) => name == heir and dated <= @last_day())
    or @sixths_disclaimed(heir) == 6
}

fn Model.deadlines(self) -> List<Deadline> {
  undecided = @heirs.filter(heir => not @is_out(heir.name))
  own = undecided.map(heir => Deadline { subject: :disclaimer(heir.name), date: @last_day() })
  (@windows + own).sorted_by(deadline => deadline.date)
}

fn Model.children(self, parent: Str) -> List<Text> {
  @heirs.filter(heir => heir.parents.has(parent)).map(heir => heir.name)
}

// Returns these people and all their descendants.
fn Model.lines_of(self, people: [Text]) -> List<Text> {
  people.flat_map(name => [name] + @lines_of(@children(name)))
}

// Returns the first heir whom no gift could ever reach.
fn Model.first_stranded(self) -> Text? {
  reached = @gifts.flat_map(gift => @lines_of(gift.takers))
  @heirs.map(heir => heir.name).first_where(name => not reached.has(name))
}

fn Model.has_survivor(self, people: [Text]) -> Bool {
  people.any(name => not @is_out(name) or @has_survivor(@children(name)))
}

// Returns how much of an amount that's left to these people ends up with `heir`.
fn Model.received(self, heir: Str, amount: Int, people: [Text]) -> Int {
  lines = people.filter(name => @has_survivor([name]))
  lines.sum(name => {
    portion = amount / lines.size
    if @is_out(name) { return @received(heir, portion, @children(name)) }
    if name == heir { portion } else { 0 }
  })
}

fn Model.shares_ignoring_parts(self) -> List<Share> {
  whole = @gifts.filter(gift => @has_survivor(gift.takers)).sum(gift => gift.weight * unit)
  if whole == 0 {
    return [Share { taker: :unclaimed, fraction: Fraction(1, 1) }]
  }

  var shares = List<Share>()
  for name in names {
    amount = @gifts.sum(gift => @received(name, gift.weight * unit, gift.takers))
    if amount == 0 { continue }
    shares.push(Share { taker: :heir(name), fraction: Fraction(u64(amount), u64(whole)) })
  }

  shares
}

// Tries every choice of which partly disclaimed heirs died first, each with its own weight.
fn Model.shares(self) -> List<Share> {
  partly = names.filter(name => @standing(name) is :partly_disclaimed(_))
  out = names.filter(name => @is_out(name))
  var totals = Map<Taker, Fraction>()
  for choice in 0..(1 << partly.size) {
    var supposed = Model { heirs: @heirs, gifts: @gifts, dead: out }, weight = 1
    for i, name in partly {
      has_died = (choice >> i) % 2 == 1
      if has_died { supposed.dead.push(name) }
      weight *= if has_died { @sixths_disclaimed(name) } else { 6 - @sixths_disclaimed(name) }
    }

    for share in supposed.shares_ignoring_parts() {
      amount = fractions.reduced(
        share.fraction.numerator.mul(Nat.from_u64(u64(weight))),
        share.fraction.denominator.mul(Nat.from_u64(6).pow(partly.size)),
      )

      edit total = totals.get_or_insert(share.taker, Fraction(0, 1))
      total = total.plus(amount)
    }
  }

  takers = names.map(name => Taker.heir(name)) + [Taker.unclaimed]
  takers.filter_map(taker => totals.get(taker).map(fraction => Share { taker, fraction }))
}

// Returns the next person, who is a child of about one in `rarity` of those before.
fn Model.next_heir(self, rarity: Size, edit rng: random.Rng) -> Heir {
  earlier = names[..@heirs.size]
  Heir { name: names[earlier.size], parents: earlier.filter(_ => rng.below(rarity) == 0) }
}

fn random_model(rarity: Size, edit rng: random.Rng) -> Model {
  var model = Model {}
  for _ in 0..=rng.below(names.size) { model.heirs.push(model.next_heir(rarity, edit rng)) }
  for _ in 0..=rng.below(4) {
    var takers = model.heirs.map(heir => heir.name)
    rng.shuffle(edit takers)
    takers.truncate(1 + rng.below(5))
    model.gifts.push(ModelGift { weight: 1 + rng.below(7), takers })
  }

  model
}

fn days_after(date: Date, days: Int) -> Date { date.plus_days(days) else panic("it's near 2027") }

fn Model.estate(self) -> Estate {
  total = u64(@gifts.sum(gift => gift.weight))
  will = @gifts.map(gift => Gift { share: Fraction(u64(gift.weight), total), takers: gift.takers })
  Estate("Model", @death, @heirs, will)
}

// True if the heir who held this share now holds at least as much.
fn is_kept(before: Share, shares: [Share]) -> Bool {
  after = shares.first_where(share => share.taker == before.taker) else return false
  (was, now) = (before.fraction, after.fraction)
  now.numerator.mul(was.denominator).compare(was.numerator.mul(now.denominator)) >= 0
}

// Each trial chooses how much weight to add for parts.
table EntryKind | weight: Size {
  predeceased   | 1
  whole         | 3
  new_heir      | 1
  notice        | 1
  correction    | 1
  part          | 0
}

// An estate and its model, in which the same random entries are made.
data Trial {
  estate: Estate,
  model: Model,
  rng: random.Rng,
  rarity: Size,
  kinds: List<EntryKind>,  // One that's listed more often is drawn more often.
  part_delay: Int,
  notice_delay: Int,
}

fn Trial.new(seed: u64) -> Trial {
  var rng = random.new(seed)
  rarity = 2 + rng.below(3)
  var model = random_model(rarity, edit rng)
  while model.first_stranded() is some(name) {
    expect model.estate() fails :could_never_take(refused) and refused == name
    model.gifts.push(ModelGift { weight: 1 + rng.below(7), takers: [name] })
  }

  // Some estates have no parts, some have a few, and some have little else.
  var kinds = EntryKind.all.flat_map(kind => List.filled(kind.weight, kind))
  kinds.grow_by([0, 3, 20][rng.below(3)], :part)

  // In some the parts are mostly late, and in some the notices leave room for a later death.
  (part_delay, notice_delay) = (3 * rng.below(2), 20 * rng.below(2))
  Trial { estate: model.estate(), model, rng, rarity, kinds, part_delay, notice_delay }
}

fn Trial.record_predeceased(edit self, heir: Str) {
  @estate.record_predeceased(heir)
  @model.dead.push(heir)
}

fn Trial.disclaim(edit self, heir: Str) {
  dated = days_after(@model.last_day(), @rng.below(7) - 2)
  if @model.dead.has(heir) {
    expect @estate.disclaim(heir, dated) fails :heir_predeceased(_)
  } else {
    expect @estate.disclaim(heir, dated) == @model.timing(dated)
    @model.disclaimers.push((heir, dated))
  }
}

fn Trial.disclaim_part(edit self, heir: Str) {
  dated = days_after(@model.last_day(), @rng.below(7) - 4 + @part_delay)
  part = Part { heir, sixths: @rng.below(8), dated }
  fraction = Fraction(u64(part.sixths), 6)
  if @model.refusal(part) is some(reason) {
    expect @estate.disclaim_part(heir, fraction, dated) fails refusal and refusal == reason
  } else {
    expect @estate.disclaim_part(heir, fraction, dated) == @model.timing(dated)
    if part.sixths == 6 { @model.disclaimers.push((heir, dated)) } else { @model.parts.push(part) }
  }
}

fn Trial.add_heir(edit self) {
  if @model.heirs.size == names.size { return }
  found = @model.next_heir(@rarity, edit @rng)
  @model.heirs.push(found)
  if @model.first_stranded() is some(name) {
    expect @estate.add_heir(found) fails :could_never_take(refused) and refused == name
    _ = @model.heirs.pop()
  } else {
    @estate.add_heir(found)
  }
}

fn Trial.add_notice(edit self, notice: Str) {
  days = 270 + @rng.below(7)
  dated = days_after(@model.death, @notice_delay)
  _ = @estate.add_notice(notice, dated, :days(days - @notice_delay))
  closes = days_after(@model.death, days)
  @model.notices.push(dated)
  @model.windows.push(Deadline { subject: :creditor_window(notice), date: closes })
}

fn Trial.correct_death(edit self) {
  // The deadline mostly moves among the disclaimers, but sometimes the death does.
  near = if @rng.below(8) == 0 { @model.last_day() } else { @model.death }
  died = days_after(near, @rng.below(9) - 4)
  corrected = Model { ..@model, death: died }
  if @model.earliest_entry() is some(earliest) and earliest < died {
    expect @estate.correct_death(died) fails :earlier_entry(dated) and dated == earliest
  } else if names.filter_map(name => corrected.first_misfit(name)).first() is some(reason) {
    expect @estate.correct_death(died) fails refusal and refusal == reason
  } else {
    expect @estate.correct_death(died) == corrected.last_day()
    @model = corrected
  }
}

fn Trial.expect_agreement(self) {
  expect @estate.shares() == @model.shares()
  expect @estate.died == @model.death and @estate.deadlines() == @model.deadlines()
  for heir in @model.heirs {
    expect @estate.standing(heir.name) == @model.standing(heir.name)
  }
}

test "the shares, standings and deadlines agree with the model after every entry" (seed: u64) {
  var trial = Trial(seed)
  trial.expect_agreement()
  for step in 0..40 {
    shares = trial.estate.shares()
    (family_size, death) = (trial.model.heirs.size, trial.model.death)
    heir = names[trial.rng.below(family_size)]
    kind = trial.kinds[trial.rng.below(trial.kinds.size)]
    match kind {
      :predeceased => trial.record_predeceased(heir)
      :whole => trial.disclaim(heir)
      :part => trial.disclaim_part(heir)
      :new_heir => trial.add_heir()
      :notice => trial.add_notice("{step}")
      :correction => trial.correct_death()
    }

    trial.expect_agreement()

    // Nobody loses by what another heir does, though anyone may by a new heir or a new deadline.
    if trial.model.heirs.size == family_size and trial.model.death == death {
      after = trial.estate.shares()
      expect shares.all(share => share.taker == :heir(heir) or is_kept(share, after))
    }
  }
}
