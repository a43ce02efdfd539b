import time { Date }
import ./fractions { Fraction }

// Why an entry was refused. A refused entry changes nothing.
pub type Refusal =
  | unknown_heir(Text)
  | duplicate_heir(Text)
  | empty_gift(Size)  // This holds the gift's index.
  | wrong_total(Fraction)
  | heir_predeceased(Text)
  | duplicate_notice(Text)
  | before_death(Date)
  | past_year_9999
  | duplicate_handler(Text)
  | no_reminder_days(Text)
  | could_never_take(Text)
  | bad_fraction(Fraction)
  | duplicate_part(Date)
  | too_little_left(Fraction)  // This holds what's left.
  | too_many_partly_disclaimed
  | earlier_entry(Date)      // This holds the date of the earliest notice or disclaimer.
  | misfit_part(Text, Date)  // This holds the heir, and the part's date.

pub Refusal is Shown {
  fn text(self) -> Text {
    match self {
      :unknown_heir(name) => "{name} hasn't been entered as an heir"
      :duplicate_heir(name) => "{name} is listed twice"
      :empty_gift(index) => "gift {index + 1} needs a taker, and a share above zero"
      :wrong_total(total) => "the gifts add up to {total} of the estate, and not to all of it"
      :heir_predeceased(name) => "{name} died before the decedent, and so can't disclaim"
      :duplicate_notice(name) => "there's already a notice called {name}"
      :before_death(date) => "{date} is before the date of death"
      :past_year_9999 => "the deadline would fall after the year 9999"
      :duplicate_handler(name) => "there's already a handler called {name}"
      :no_reminder_days(name) => "the handler {name} has no days to run on"
      :could_never_take(name) =>
        "{name} has no parents and is named in no gift, and so could never take"
      :bad_fraction(fraction) => "a part has to be above 0 and at most 1, and {fraction} isn't"
      :duplicate_part(date) => "this heir already has a part dated {date}"
      :too_little_left(left) => "this heir has only {left} left to disclaim"
      :too_many_partly_disclaimed => "no more than ten heirs can be partly disclaimed"
      :earlier_entry(date) =>
        "a notice or a disclaimer is dated {date}, which is before the corrected date of death"
      :misfit_part(name, date) =>
        "{name}'s part of {date} would be timely, but repeats a date or takes their total above 1"
    }
  }
}
