test "a child is linked to each of its parents, once" {
  var family = Family.new()
  family.add(Heir { name: "Sam" })
  family.add(Heir { name: "Pat" })
  family.add(Heir { name: "Ann", parents: ["Sam", "Pat"] })
  family.add(Heir { name: "Bo", parents: ["Sam", "Sam"] })

  expect family.names() == ["Sam", "Pat", "Ann", "Bo"]
  expect family.position_of("Ann") == 2
  expect family.children_of(0) == [2, 3]
  expect family.children_of(1) == [2]
  expect family.children_of(2).is_empty()
}

test "a repeated name or an unknown parent is refused, and adds nobody" {
  var family = Family.new()
  family.add(Heir { name: "Sam" })

  expect family.add(Heir { name: "Sam" }) fails :duplicate_heir("Sam")
  expect family.add(Heir { name: "Ann", parents: ["Sam", "Pam"] }) fails :unknown_heir("Pam")
  expect family.add(Heir { name: "Bo", parents: ["Bo"] }) fails :unknown_heir("Bo")
  expect family.position_of("Ann") fails :unknown_heir("Ann")
  expect family.names() == ["Sam"] and family.children_of(0).is_empty()
}
