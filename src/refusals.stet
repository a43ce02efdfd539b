// Why an entry was refused. A refused entry changes nothing.
pub type Refusal = unknown_heir(Text) | duplicate_heir(Text)

pub Refusal is Shown {
  fn text(self) -> Text {
    match self {
      :unknown_heir(name) => "{name} hasn't been entered as an heir"
      :duplicate_heir(name) => "{name} is listed twice"
    }
  }
}
