import ./play { new_cave, play, reply, say }
import ./state { State }

// Ann has offered to trade her #1 on A1 with Bo's #2 on F12. Cy has #3 on C6.
fn cave_with_offer() -> State {
  var cave = new_cave()
  play(edit cave, "ann", ["make white a1"])
  play(edit cave, "bo", ["make red f12"])
  play(edit cave, "cy", ["make blue c6"])
  play(edit cave, "ann", ["swap 1 2"])
  cave
}

fn places(cave: State) -> List<Text> {
  cave.floor.spots.values().map(spot => "{spot.owner} {spot.shelf}")
}

test "a swap takes an offer from one owner and an acceptance from the other" {
  var cave = cave_with_offer()
  expect say(edit cave, "bo", "offers")
    == "Offer 1: ann's #1 on A1 would trade shelves with bo's #2 on F12."
  expect say(edit cave, "cy", "offers") == "You have no open offers."
  expect say(edit cave, "ann", "accept 1") fails :no_such_offer
  expect say(edit cave, "cy", "accept 1") fails :no_such_offer
  expect say(edit cave, "cy", "decline 1") fails :no_such_offer
  expect say(edit cave, "cy", "swap 1 2") fails :not_your_wheel
  expect say(edit cave, "cy", "swap 3 3") fails :both_are_yours
  expect places(cave) == ["ann A1", "bo F12", "cy C6"]

  expect say(edit cave, "bo", "accept 1") == "Swapped: #1 is now on F12, and #2 is on A1."
  expect places(cave) == ["ann F12", "bo A1", "cy C6"]
  expect say(edit cave, "bo", "accept 1") fails :no_such_offer
}

test "nobody can change the terms under an offer that the other has read" {
  var cave = cave_with_offer()
  match each(0..6) {
    0 => play(edit cave, "ann", ["move 1 b1", "swap 1 2"])
    1 => play(edit cave, "bo", ["move 2 b1", "move 2 f12"])
    2 => play(edit cave, "ann", ["decline 1"])
    3 => play(edit cave, "bo", ["decline 1"])
    4 => play(edit cave, "ann", ["swap 1 3"])
    else => {
      play(edit cave, "cy", ["swap 3 1"])
      play(edit cave, "ann", ["accept 2"])
    }
  }

  expect say(edit cave, "bo", "accept 1") fails :no_such_offer
}

// ## Moving a wheel that's in an offer

const no_offers = "You have no open offers."
const not_open = "No: no such offer is open to you. See `offers`."

// Cy has offered to trade his #2 on F5 with Ann's #1 on C6.
fn cave_with_cys_offer() -> State {
  var cave = new_cave()
  play(edit cave, "ann", ["make white c6"])
  play(edit cave, "cy", ["make blue f5", "swap 2 1"])
  cave
}

test "an offer lapses when the wheel that it asks for is moved" {
  var cave = cave_with_cys_offer()
  expect say(edit cave, "ann", "move 1 c7") == "You carry #1 to C7."
  expect say(edit cave, each("ann", "cy"), "offers") == no_offers
  expect reply(edit cave, "ann", "accept 1") == not_open
}
