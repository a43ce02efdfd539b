import ./family { Heir }
import ./gifts { Gift }

// Half goes to Sam, a third to Ann and Bo together, and a sixth to Ann's child Cal.
fn divide_without(passed_over: [Str], halved: [Str] = []) -> Text {
  var kin = Family.new()
  for name in ["Sam", "Ann", "Bo"] { kin.add(Heir { name }) }
  for name in ["Cal", "Dee"] { kin.add(Heir { name, parents: ["Ann"] }) }
  for name in ["Eve", "Fay", "Gus"] { kin.add(Heir { name, parents: ["Dee"] }) }
  will = [
    Gift { share: Fraction(1, 2), takers: ["Sam"] },
    Gift { share: Fraction(1, 3), takers: ["Ann", "Bo"] },
    Gift { share: Fraction(1, 6), takers: ["Cal"] },
  ]

  interests = kin.names().map(name => {
    if halved.has(name) { return Interest.partly_disclaimed(Fraction(1, 2)) }
    if passed_over.has(name) { Interest.passed_over } else { Interest.intact }
  })

  shares = divide(kin, gifts.check_all(will, kin), interests)
  shares.map(share => "{share.taker} {share.fraction}").join(", ")
}

test "descendants take nothing while their parent does" {
  expect divide_without([]) == "Sam 1/2, Ann 1/6, Bo 1/6, Cal 1/6"
  expect divide_without(["Dee", "Eve"]) == divide_without([])
}

test "a share is split at each generation, and adds to an heir's own gift" {
  expect divide_without(["Ann"]) == "Sam 1/2, Bo 1/6, Cal 1/4, Dee 1/12"
  expect divide_without(["Ann", "Dee"]) == "Sam 1/2, Bo 1/6, Cal 1/4, Eve 1/36, Fay 1/36, Gus 1/36"
}

test "a line that has ended leaves its portion to brothers and sisters" {
  expect divide_without(["Ann", "Dee", "Eve", "Fay", "Gus"]) == "Sam 1/2, Bo 1/6, Cal 1/3"
}

test "with no descendants, a share stays within its gift" {
  expect divide_without(["Bo"]) == "Sam 1/2, Ann 1/3, Cal 1/6"
}

test "a gift that lapses goes to the others in proportion" {
  expect divide_without(["Sam"]) == "Ann 1/3, Bo 1/3, Cal 1/3"
  expect divide_without(["Cal"]) == "Sam 3/5, Ann 1/5, Bo 1/5"
}

test "the last one left takes everything, and after that it's unclaimed" {
  expect divide_without(["Sam", "Ann", "Bo", "Cal", "Dee", "Eve", "Fay"]) == "Gus 1"
  expect divide_without(["Sam", "Ann", "Bo", "Cal", "Dee", "Eve", "Fay", "Gus"]) == "(unclaimed) 1"
}

test "a part goes where the whole would, to descendants, within the gift or to the other gifts" {
  expect divide_without([], halved: ["Ann"]) == "Sam 1/2, Ann 1/12, Bo 1/6, Cal 5/24, Dee 1/24"
  expect divide_without([], halved: ["Bo"]) == "Sam 1/2, Ann 1/4, Bo 1/12, Cal 1/6"
  expect divide_without([], halved: ["Sam"]) == "Sam 1/4, Ann 1/4, Bo 1/4, Cal 1/4"
}

test "a part covers what comes through another's" {
  expect divide_without([], halved: ["Ann", "Dee"])
    == "Sam 1/2, Ann 1/12, Bo 1/6, Cal 5/24, Dee 1/48, Eve 1/144, Fay 1/144, Gus 1/144"
}

test "a part that nobody is left to take is unclaimed, and is listed last" {
  expect divide_without(["Sam", "Ann", "Bo", "Cal", "Dee", "Eve"], halved: ["Fay", "Gus"])
    == "Fay 3/8, Gus 3/8, (unclaimed) 1/4"
}
