import ./family { Heir }

fn check(gifts: [Gift]) -> List<CheckedGift> {
  var siblings = Family.new()
  for name in ["Ann", "Bo"] { siblings.add(Heir { name }) }
  check_all(gifts, siblings)
}

fn half_to(takers: List<Text>) -> Gift { Gift { share: Fraction(1, 2), takers } }

test "an heir may take under several gifts" {
  checked = check([half_to(["Bo"]), half_to(["Ann", "Bo"])])
  expect checked.map(gift => gift.takers) == [[1], [0, 1]]
}

test "the gifts have to add up to the whole estate" {
  half = half_to(["Ann"])
  expect check([]) fails :wrong_total(total) and total == Fraction(0, 1)
  expect check([half]) fails :wrong_total(total) and total == Fraction(1, 2)
  expect check([half, half, half]) fails :wrong_total(total) and total == Fraction(3, 2)
}

test "each gift needs a share, and known takers who are named once" {
  half = half_to(["Ann"])
  expect check([half, half_to([])]) fails :empty_gift(1)
  expect check([half, half, Gift { share: Fraction(0, 1), takers: ["Bo"] }]) fails :empty_gift(2)
  expect check([half, half_to(["Cy"])]) fails :unknown_heir("Cy")
  expect check([half, half_to(["Bo", "Ann", "Bo"])]) fails :duplicate_heir("Bo")
}
