// Phrases that several replies share.
import ./fairs { Promise }
import ./floor { Offer, Side, WheelId }
import ./grading { Faults }
import ./layout { Shelf }
import ./life { Condition }
import ./makers { Name }
import ./molds { Mold, Molds }
import ./styles { Style }
import ./tending { Terms }

pub const how_to_enter = "Say `join NAME PASSWORD` to become a member, or `login NAME PASSWORD`."

// Joins items as in "a, b and c".
pub fn listed(items: [Text]) -> Text {
  [.., last] = items else return ""
  if items.size == 1 { last } else { "{items[..items.size - 1].join(", ")} and {last}" }
}

expect listed(["a"]) == "a" and listed(["a", "b", "c"]) == "a, b and c"

pub fn times(count: Int) -> Text {
  match count {
    1 => "once"
    2 => "twice"
    else => "{count} times"
  }
}

pub fn percent(thousandths: Int) -> Text { "{thousandths / 10}%" }

pub fn growth(growth: Molds) -> Text {
  present = Mold.all.filter(mold => growth.of(mold) > 0).sorted_by(mold => -growth.of(mold))
  if present.is_empty() { return "clean" }
  listed(present.map(mold => {
    cover = growth.of(mold)
    if cover < 10 { "a trace of {mold.name}" } else { "{percent(cover)} {mold.name}" }
  }))
}

expect growth(Molds { white: 3, red: 615 }) == "61% red and a trace of white"

pub fn shape(condition: Condition) -> Text {
  form = match condition.sag {
    0 => "evenly shaped"
    1..=9 => "a little lopsided"
    else => "badly slumped"
  }

  if condition.cracks == 0 { return form }
  "{form}, with {condition.cracks.with_noun("crack", "cracks")}"
}

pub fn place(shelf: Shelf) -> Str {
  if shelf.is_in_the_draft() { return "in the draft from the door" }
  if shelf.is_in_a_damp_corner() { return "in a damp corner" }
  if shelf.bay >= 9 { "toward the back" } else { "in the middle of the cave" }
}

fn side(side: Side) -> Text { "{side.spot.owner}'s #{side.wheel} on {side.spot.shelf}" }

pub fn offer(offer: Offer) -> Text {
  "Offer {offer.id}: {side(offer.from)} would trade shelves with {side(offer.to)}."
}

pub fn offers(open: [Offer]) -> Text { open.map(offer).join("\n") }

pub fn swap(offer: Offer) -> Text {
  (from, to) = (offer.from, offer.to)
  "Swapped: #{from.wheel} is now on {to.spot.shelf}, and #{to.wheel} is on {from.spot.shelf}."
}

table texture(moisture: Int) -> Str {
  560..=600 => "wet and curdy"
  505..=559 => "soft and spoonable"
  465..=504 => "supple and creamy"
  420..=464 => "dense and fudgy"
  345..=419 => "firm and smooth"
  else      => "hard and crumbly"
}

table maturity(ripeness: Int) -> Str {
  0..=59    => "sour milk"
  60..=119  => "fresh cream"
  120..=199 => "sweet butter"
  200..=269 => "brown butter"
  270..=379 => "toasted hazelnuts"
  else      => "sharp ammonia"
}

table flavor(mold: Mold, is_strong: Bool) -> Str {
  :white | true  => "field mushrooms"
  :white | false => "a hint of mushroom"
  :blue  | true  => "black pepper"
  :blue  | false => "a peppery prickle"
  :red   | true  => "meaty broth"
  :red   | false => "a whiff of barnyard"
  :grey  | true  => "wet stone"
  :grey  | false => "a little cellar earth"
}

pub fn tasting(condition: Condition) -> Text {
  var flavors: List<Text> = [maturity(condition.ripeness)]
  for mold in condition.rind.visible() {
    flavors.push(flavor(mold, condition.rind.of(mold) >= 300))
  }

  "The paste is {texture(condition.moisture)}. It tastes of {listed(flavors)}."
}

pub fn against_style(condition: Condition, style: Style) -> Text {
  moisture = "{percent(condition.moisture)} (ideally {percent(style.moisture)})"
  ripeness = grading.percent_ripe(condition, style)
  "As {style.name}, it's {ripeness}% ripe, and its moisture is {moisture}."
}

// A score, and where the points were lost.
pub fn marks(faults: Faults) -> Text {
  lost = [
    ("rind", faults.rind),
    ("moisture", faults.paste),
    ("ripeness", faults.ripeness),
    ("shape", faults.shape),
    ("cracks", faults.cracks),
    ("bores", faults.bores),
  ].filter(((_, points)) => points > 0)
  if lost.is_empty() { return "{faults.score()}, without a fault" }
  "{faults.score()} ({lost.map(((name, points)) => "{name} -{points}").join(", ")})"
}

pub fn promise(promise: Promise) -> Text {
  "promised as {promise.style.name} to the {fairs.title(promise.fair_day)} on day {promise.fair_day}"
}

pub fn terms(owner: Name, wheel: WheelId, terms: Terms) -> Text {
  chores = if terms.may_wash { "turn and wash" } else { "turn" }
  fee = terms.fee.with_noun("coin", "coins")
  "{terms.tender} may {chores} {owner}'s #{wheel} through day {terms.last_day}, for {fee} a day."
}

pub fn end_of_terms(owner: Name, wheel: WheelId, ended: Terms) -> Text {
  "{ended.tender} no longer tends {owner}'s #{wheel}."
}
