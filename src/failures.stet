// What a player is told when a line isn't carried out.
import error
import ./refusal { Refusal }

pub type Failure =
  | refused(Refusal)  // Nothing was saved.
  | unconfirmed       // The change may have been saved.

pub fn Failure.answer(self) -> Text {
  match self {
    :refused(refusal) => "No: {refusal.explanation()}"
    :unconfirmed => "Trouble: that may or may not have been saved. Check before you try it again."
  }
}

// Runs `action`, and turns whatever it fails with into a Failure.
pub fn attempt<T>(action: fn() -> T fails Refusal | error.Error | Failure) -> T fails Failure {
  action() catch e {
    fail match e {
      Refusal(refusal) => Failure.refused(refusal)
      error.Error(cause) => from_library(cause)
      Failure(failure) => failure
    }
  }
}

fn from_library(cause: error.Error) -> Failure {
  if is_players_mistake(cause) { return :refused(:rejected(cause.public_message())) }
  Log.line("can't save a change: {cause}")
  if cause.had_no_effect() { :refused(:unavailable) } else { :unconfirmed }
}

// Libraries use HTTP's statuses, where 400 to 499 blame the request, as for a weak password, and
// the rest blame the server.
fn is_players_mistake(cause: error.Error) -> Bool { cause.status < 500 }
