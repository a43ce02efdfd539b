fn message(refusal: Refusal) -> Text { "{refusal}" }

test message {
  :unknown_heir("Anne")                                 => "Anne hasn't been entered as an heir"
  :empty_gift(0)                                        => "gift 1 needs a taker, and a share above zero"
  :wrong_total(Fraction(5, 6))                          => "the gifts add up to 5/6 of the estate, and not to all of it"
  :before_death(Date { year: 2026, month: 5, day: 30 }) => "2026-05-30 is before the date of death"
  :duplicate_part(Date { year: 2026, month: 12, day: 1 }) => "this heir already has a part dated 2026-12-01"
  :too_little_left(Fraction(1, 2))                      => "this heir has only 1/2 left to disclaim"
  :bad_fraction(Fraction(3, 2))                         => "a part has to be above 0 and at most 1, and 3/2 isn't"
  :too_many_partly_disclaimed                           => "no more than ten heirs can be partly disclaimed"
}
