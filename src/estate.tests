import ./fractions { Fraction }
import ./helpers { date, describe_shares, sample_estate }

test "a new estate has its deadline, and gives what the will says" {
  estate = sample_estate()
  expect estate.disclaimer_deadline == date("2027-02-28")
  expect describe_shares(estate) == "Sam 1/2, Ann 1/4, Bo 1/4"
}

test "an estate whose deadline is beyond the calendar is refused" {
  will = [Gift { share: Fraction(1, 1), takers: ["Ann"] }]
  expect Estate("Far", date("9999-04-01"), [Heir { name: "Ann" }], will) fails :past_year_9999
}

test "an heir who died first is passed over" {
  var estate = sample_estate()
  estate.record_predeceased("Ann")
  expect describe_shares(estate) == "Sam 1/2, Bo 1/4, Cal 1/8, Dee 1/8"
  expect estate.record_predeceased("Anne") fails :unknown_heir("Anne")
}

test "a descendant who is found later reopens a line" {
  var estate = sample_estate()
  estate.record_predeceased("Bo")
  expect describe_shares(estate) == "Sam 1/2, Ann 1/2"

  estate.add_heir(Heir { name: "Eve", parents: ["Bo"] })
  expect describe_shares(estate) == "Sam 1/2, Ann 1/4, Eve 1/4"
}
