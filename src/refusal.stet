// Why a command was turned down. A refused command changes nothing.
import ./floor { Offer }
import ./makers
import ./state
import ./styles { Style }
import ./tending
import ./wording

pub type Refusal =
  | unknown_command  // The first word isn't a command.
  | usage(Text)      // The other words don't fit this form.
  | rejected(Text)   // A library found this fault in the line, such as a weak password.
  | unavailable      // The server failed, before it had saved anything.
  | not_a_way_in
  | bad_name
  | unreadable_password
  | name_taken
  | too_many_makers
  | too_many_joins
  | wrong_password
  | door_is_busy
  | no_such_wheel
  | record_gone
  | not_your_wheel
  | shelf_taken
  | no_more_shelves
  | already_done
  | too_fresh
  | promised
  | no_such_fair
  | entries_closed
  | fair_too_late
  | both_are_yours
  | no_such_offer(still_open: List<Offer>)
  | too_many_offers
  | no_such_tender
  | bad_last_day
  | bad_fee
  | no_such_arrangement
  | may_only_turn

pub fn Refusal.explanation(self) -> Text {
  match self {
    :unknown_command => "that isn't a command. Try `help`."
    :usage(form) => "say it as `{form}`.{hints(form)}"
    :rejected(fault) => "{fault}."
    :unavailable => "the cave can't do that just now. Try again later."
    :not_a_way_in => "that isn't a way in. {wording.how_to_enter}"
    :bad_name => "a name is 2 to 16 letters, from a to z."
    :unreadable_password => "that password isn't in UTF-8. Keep to ASCII, or switch to UTF-8."
    :name_taken => "that name is taken."
    :too_many_makers => "the cooperative has no room for more members."
    :too_many_joins => "a lot of members have joined from your address. Wait a few minutes."
    :wrong_password => "that name and password don't match."
    :door_is_busy => "your password can't be checked just now. Try again shortly."
    :no_such_wheel => "there's no such wheel in the cave."
    :record_gone => {
      kept = state.max_finished_wheels.with_commas()
      "that wheel's record is gone. The cave keeps only {kept} finished wheels."
    }
    :not_your_wheel => "that wheel isn't yours."
    :shelf_taken => "there's already a wheel on that shelf."
    :no_more_shelves => "you may rent {makers.max_shelves} shelves, or one while you're in debt."
    :already_done => "that's been done to this wheel today."
    :too_fresh => "a wheel has to spend a night in the cave first."
    :promised => "that wheel is promised to a fair, and a promise is binding."
    :no_such_fair => "there's no fair on that day. See `fairs`."
    :entries_closed => "entries for that fair have closed."
    :fair_too_late => "that wheel would be too old by then."
    :both_are_yours => "both wheels are yours. Use `move`."
    :too_many_offers => "you've made a lot of offers. Wait a minute."
    :no_such_offer(open) => "no such offer is open to you. See `offers`.{still_open(open)}"
    :no_such_tender => "there's no other member of that name."
    :bad_last_day => "the last day must be from today to {tending.max_days_ahead} days ahead."
    :bad_fee => "a fee is 0 to {tending.max_fee} coins."
    :no_such_arrangement => "you have no such arrangement."
    :may_only_turn => "you may only turn that wheel."
  }
}

fn still_open(offers: [Offer]) -> Text {
  if offers.is_empty() { "" } else { "\nThese are still open:\n{wording.offers(offers)}" }
}

// Explains the words of a command's form that a newcomer couldn't guess.
fn hints(form: Str) -> Text {
  var text = ""
  if form.contains("CULTURE") { text.add("\nA culture is white, blue, red, grey or plain.") }
  if form.contains("WHEEL") or form.contains("MINE") { text.add("\nA wheel goes by its number.") }
  if form.contains("SHELF") { text.add("\nShelves run from A1 to F12.") }
  if form.contains("STYLE") {
    text.add("\nThe styles are {Style.all.map(style => style.name).join(", ")}.")
  }

  text
}

expect Refusal.usage("move WHEEL SHELF").explanation().ends_with("Shelves run from A1 to F12.")
