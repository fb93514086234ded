// Why a command was turned down. A refused command changes nothing.
pub type Refusal = usage(Text) | bad_name | name_taken | too_many_makers

pub fn Refusal.explanation(self) -> Text {
  match self {
    :usage(form) => "say it as `{form}`."
    :bad_name => "a name is 2 to 16 letters, from a to z."
    :name_taken => "that name is taken."
    :too_many_makers => "the cooperative has no room for more members."
  }
}
