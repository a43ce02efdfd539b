// Compares the package with a slow model that follows the spec's words, on small tangled families.

import disclaimers { Deadline, Estate, Fraction, Gift, Heir, Share, Standing }
import random
import time { Date }

const names: List<Text> = ["A", "B", "C", "D", "E", "F", "G", "H", "I", "J"]
const death = Date { year: 2026, month: 12, day: 31 }
const last_day = Date { year: 2027, month: 9, day: 30 }

// Any gift to five or fewer, and then any path through ten people, splits this evenly. So the model
// needs no fractions.
const unit = 60 * 2520 * 840 * 420 * 60 * 60 * 12 * 6 * 2

data ModelGift { weight: Int, takers: List<Text> }

// Keeps every entry as it was made, and works everything else out when it's asked.
data Model {
  heirs: List<Heir> = [],
  gifts: List<ModelGift> = [],
  dead: List<Text> = [],
  disclaimers: List<(Text, Date)> = [],
  windows: List<Deadline> = [],
}

fn Model.standing(self, heir: Str) -> Standing {
  if @dead.has(heir) { return :predeceased }
  dates = @disclaimers.filter(((name, _)) => name == heir).map(((_, dated)) => dated)
  earliest = dates.min() else return :eligible
  if earliest <= last_day { :disclaimed(earliest) } else { :disclaimed_late(earliest) }
}

fn Model.is_out(self, heir: Str) -> Bool {
  @dead.has(heir) or @disclaimers.any(((name, dated)) => name == heir and dated <= last_day)
}

fn Model.deadlines(self) -> List<Deadline> {
  undecided = @heirs.filter(heir => not @is_out(heir.name))
  own = undecided.map(heir => Deadline { subject: :disclaimer(heir.name), date: last_day })
  (@windows + own).sorted_by(deadline => deadline.date)
}

fn Model.children(self, parent: Str) -> List<Text> {
  @heirs.filter(heir => heir.parents.has(parent)).map(heir => heir.name)
}

// Returns these people and all their descendants.
fn Model.lines_of(self, people: [Text]) -> List<Text> {
  people.flat_map(name => [name] + @lines_of(@children(name)))
}

// Returns the first heir whom no gift could ever reach.
fn Model.first_stranded(self) -> Text? {
  reached = @gifts.flat_map(gift => @lines_of(gift.takers))
  @heirs.map(heir => heir.name).first_where(name => not reached.has(name))
}

fn Model.has_survivor(self, people: [Text]) -> Bool {
  people.any(name => not @is_out(name) or @has_survivor(@children(name)))
}

// Returns how much of an amount that's left to these people ends up with `heir`.
fn Model.received(self, heir: Str, amount: Int, people: [Text]) -> Int {
  lines = people.filter(name => @has_survivor([name]))
  lines.sum(name => {
    portion = amount / lines.size
    if @is_out(name) { return @received(heir, portion, @children(name)) }
    if name == heir { portion } else { 0 }
  })
}

fn Model.shares(self) -> List<Share> {
  whole = @gifts.filter(gift => @has_survivor(gift.takers)).sum(gift => gift.weight * unit)
  if whole == 0 {
    return [Share { taker: :unclaimed, fraction: Fraction(1, 1) }]
  }

  var shares = List<Share>()
  for name in names {
    amount = @gifts.sum(gift => @received(name, gift.weight * unit, gift.takers))
    if amount == 0 { continue }
    shares.push(Share { taker: :heir(name), fraction: Fraction(u64(amount), u64(whole)) })
  }

  shares
}

// Returns the next person, who is a child of about one in `rarity` of those before.
fn Model.next_heir(self, rarity: Size, edit rng: random.Rng) -> Heir {
  earlier = names[..@heirs.size]
  Heir { name: names[earlier.size], parents: earlier.filter(_ => rng.below(rarity) == 0) }
}

fn random_model(rarity: Size, edit rng: random.Rng) -> Model {
  var model = Model {}
  for _ in 0..=rng.below(names.size) { model.heirs.push(model.next_heir(rarity, edit rng)) }
  for _ in 0..=rng.below(4) {
    var takers = model.heirs.map(heir => heir.name)
    rng.shuffle(edit takers)
    takers.truncate(1 + rng.below(5))
    model.gifts.push(ModelGift { weight: 1 + rng.below(7), takers })
  }

  model
}

fn days_after(date: Date, days: Int) -> Date { date.plus_days(days) else panic("it's near 2027") }

fn Model.estate(self) -> Estate {
  total = u64(@gifts.sum(gift => gift.weight))
  will = @gifts.map(gift => Gift { share: Fraction(u64(gift.weight), total), takers: gift.takers })
  Estate("Model", death, @heirs, will)
}

// True if the heir who held this share now holds at least as much.
fn is_kept(before: Share, shares: [Share]) -> Bool {
  after = shares.first_where(share => share.taker == before.taker) else return false
  (was, now) = (before.fraction, after.fraction)
  now.numerator.mul(was.denominator).compare(was.numerator.mul(now.denominator)) >= 0
}

test "the shares, standings and deadlines agree with the model after every entry" (seed: u64) {
  var rng = random.new(seed)
  rarity = 2 + rng.below(3)
  var model = random_model(rarity, edit rng)
  while model.first_stranded() is some(name) {
    expect model.estate() fails :could_never_take(refused) and refused == name
    model.gifts.push(ModelGift { weight: 1 + rng.below(7), takers: [name] })
  }

  var estate = model.estate()
  expect estate.shares() == model.shares()

  for step in 0..40 {
    var before = estate.shares()
    heir = names[rng.below(model.heirs.size)]
    match rng.below(6) {
      0 => {
        estate.record_predeceased(heir)
        model.dead.push(heir)
      }
      1 | 2 | 3 => {
        dated = days_after(last_day, rng.below(7) - 2)
        if model.dead.has(heir) {
          expect estate.disclaim(heir, dated) fails :heir_predeceased(_)
        } else {
          expect estate.disclaim(heir, dated) == if dated <= last_day { :timely } else { :late }
          model.disclaimers.push((heir, dated))
        }
      }
      4 => if model.heirs.size < names.size {
        found = model.next_heir(rarity, edit rng)
        model.heirs.push(found)
        if model.first_stranded() is some(name) {
          expect estate.add_heir(found) fails :could_never_take(refused) and refused == name
          _ = model.heirs.pop()
        } else {
          estate.add_heir(found)
          before.clear()  // Anyone may lose to an heir who is found later.
        }
      }
      else => {
        days = 270 + rng.below(7)
        _ = estate.add_notice("{step}", death, :days(days))
        model.windows.push(Deadline {
          subject: :creditor_window("{step}"),
          date: days_after(death, days),
        })
      }
    }

    after = estate.shares()
    expect after == model.shares()
    expect estate.deadlines() == model.deadlines()
    for person in model.heirs {
      expect estate.standing(person.name) == model.standing(person.name)
    }

    // Nobody loses by what another heir does.
    expect before.all(share => share.taker == :heir(heir) or is_kept(share, after))
  }
}
