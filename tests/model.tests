// Compares the package with a slow model that follows the spec's words, on small tangled families.

import disclaimers { Estate, Fraction, Gift, Heir, Share }
import random
import time { Date }

const names: List<Text> = ["A", "B", "C", "D", "E", "F"]

// Any path through six people splits this evenly, so the model needs no fractions.
const unit = 60 * 60 * 12 * 6 * 2

data ModelGift { weight: Int, takers: List<Text> }
data Model { heirs: List<Heir>, gifts: List<ModelGift>, dead: Set<Text> = Set() }

fn Model.children(self, parent: Str) -> List<Text> {
  @heirs.filter(heir => heir.parents.has(parent)).map(heir => heir.name)
}

fn Model.has_survivor(self, people: [Text]) -> Bool {
  people.any(name => not @dead.has(name) or @has_survivor(@children(name)))
}

// Returns how much of an amount that's left to these people ends up with `heir`.
fn Model.received(self, heir: Str, amount: Int, people: [Text]) -> Int {
  lines = people.filter(name => @has_survivor([name]))
  lines.sum(name => {
    portion = amount / lines.size
    if @dead.has(name) { return @received(heir, portion, @children(name)) }
    if name == heir { portion } else { 0 }
  })
}

fn Model.shares(self) -> List<Share> {
  whole = @gifts.filter(gift => @has_survivor(gift.takers)).sum(gift => gift.weight * unit)
  if whole == 0 {
    return [Share { taker: :unclaimed, fraction: Fraction(1, 1) }]
  }

  var shares = List<Share>()
  for name in names {
    amount = @gifts.sum(gift => @received(name, gift.weight * unit, gift.takers))
    if amount == 0 { continue }
    shares.push(Share { taker: :heir(name), fraction: Fraction(u64(amount), u64(whole)) })
  }

  shares
}

fn random_model(edit rng: random.Rng) -> Model {
  var model = Model { heirs: [], gifts: [] }
  for i, name in names {
    model.heirs.push(Heir { name, parents: names[..i].filter(_ => rng.below(3) == 0) })
  }

  for _ in 0..=rng.below(3) {
    var takers = copy names
    rng.shuffle(edit takers)
    takers.truncate(1 + rng.below(3))
    model.gifts.push(ModelGift { weight: 1 + rng.below(7), takers })
  }

  model
}

fn Model.estate(self) -> Estate {
  total = u64(@gifts.sum(gift => gift.weight))
  will = @gifts.map(gift => Gift { share: Fraction(u64(gift.weight), total), takers: gift.takers })
  Estate("Model", Date { year: 2026, month: 12, day: 31 }, @heirs, will)
}

// True if the heir who held this share now holds at least as much.
fn is_kept(before: Share, shares: [Share]) -> Bool {
  after = shares.first_where(share => share.taker == before.taker) else return false
  (was, now) = (before.fraction, after.fraction)
  now.numerator.mul(was.denominator).compare(was.numerator.mul(now.denominator)) >= 0
}

test "the shares agree with the model after every change" (seed: u64) {
  var rng = random.new(seed)
  var model = random_model(edit rng)
  var estate = model.estate()
  expect estate.shares() == model.shares()

  for _ in 0..20 {
    before = estate.shares()
    heir = names[rng.below(names.size)]
    if estate.standing(heir) is :predeceased { continue }
    match rng.below(3) {
      0 => {
        estate.record_predeceased(heir)
        _ = model.dead.add(heir)
      }
      1 => {
        expect estate.disclaim(heir, Date { year: 2027, month: 9, day: 30 }) == :timely
        _ = model.dead.add(heir)
      }
      else => expect estate.disclaim(heir, Date { year: 2027, month: 10, day: 1 }) == :late
    }

    after = estate.shares()
    expect after == model.shares()

    // Nobody loses by what another heir does.
    expect before.all(share => share.taker == :heir(heir) or is_kept(share, after))
  }
}
