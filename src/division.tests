import ./family { Heir }
import ./gifts { Gift }

// Half goes to Sam, a third to Ann and Bo together, and a sixth to Ann's child Cal.
fn divide_without(passed_over: [Str]) -> Text {
  var kin = Family.new()
  for name in ["Sam", "Ann", "Bo"] { kin.add(Heir { name }) }
  for name in ["Cal", "Dee"] { kin.add(Heir { name, parents: ["Ann"] }) }
  for name in ["Eve", "Fay", "Gus"] { kin.add(Heir { name, parents: ["Dee"] }) }
  will = [
    Gift { share: Fraction(1, 2), takers: ["Sam"] },
    Gift { share: Fraction(1, 3), takers: ["Ann", "Bo"] },
    Gift { share: Fraction(1, 6), takers: ["Cal"] },
  ]

  shares = divide(kin, gifts.check_all(will, kin), kin.names().map(name => passed_over.has(name)))
  shares.map(share => "{share.taker} {share.fraction}").join(", ")
}

test "descendants take nothing while their parent does" {
  expect divide_without([]) == "Sam 1/2, Ann 1/6, Bo 1/6, Cal 1/6"
  expect divide_without(["Dee", "Eve"]) == divide_without([])
}

test "a share is split at each generation, and adds to an heir's own gift" {
  expect divide_without(["Ann"]) == "Sam 1/2, Bo 1/6, Cal 1/4, Dee 1/12"
  expect divide_without(["Ann", "Dee"]) == "Sam 1/2, Bo 1/6, Cal 1/4, Eve 1/36, Fay 1/36, Gus 1/36"
}

test "a line that has ended leaves its portion to brothers and sisters" {
  expect divide_without(["Ann", "Dee", "Eve", "Fay", "Gus"]) == "Sam 1/2, Bo 1/6, Cal 1/3"
}

test "with no descendants, a share stays within its gift" {
  expect divide_without(["Bo"]) == "Sam 1/2, Ann 1/3, Cal 1/6"
}

test "a gift that lapses goes to the others in proportion" {
  expect divide_without(["Sam"]) == "Ann 1/3, Bo 1/3, Cal 1/3"
  expect divide_without(["Cal"]) == "Sam 3/5, Ann 1/5, Bo 1/5"
}

test "the last one left takes everything, and after that it's unclaimed" {
  expect divide_without(["Sam", "Ann", "Bo", "Cal", "Dee", "Eve", "Fay"]) == "Gus 1"
  expect divide_without(["Sam", "Ann", "Bo", "Cal", "Dee", "Eve", "Fay", "Gus"]) == "(unclaimed) 1"
}
