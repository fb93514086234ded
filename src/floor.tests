import ./makers { Name }
import ./play { new_cave, pass_nights, play, reply, say }
import ./state { State }

// Ann has offered to trade her #1 on A1 with Bo's #2 on F12. Cy has #3 on C6.
fn cave_with_offer() -> State {
  var cave = new_cave()
  play(edit cave, "ann", ["make white a1"])
  play(edit cave, "bo", ["make red f12"])
  play(edit cave, "cy", ["make blue c6"])
  play(edit cave, "ann", ["swap 1 2"])
  cave
}

fn places(cave: State) -> List<Text> {
  cave.floor.spots.values().map(spot => "{spot.owner} {spot.shelf}")
}

test "a swap takes an offer from one owner and an acceptance from the other" {
  var cave = cave_with_offer()
  expect say(edit cave, "bo", "offers")
    == "Offer 1: ann's #1 on A1 would trade shelves with bo's #2 on F12."
  expect say(edit cave, "cy", "offers") == "You have no open offers."
  expect say(edit cave, "ann", "accept 1") fails :no_such_offer(_)
  expect say(edit cave, "cy", "accept 1") fails :no_such_offer(_)
  expect say(edit cave, "cy", "decline 1") fails :no_such_offer(_)
  expect say(edit cave, "cy", "swap 1 2") fails :not_your_wheel
  expect say(edit cave, "cy", "swap 3 3") fails :both_are_yours
  expect places(cave) == ["ann A1", "bo F12", "cy C6"]

  expect say(edit cave, "bo", "accept 1") == "Swapped: #1 is now on F12, and #2 is on A1."
  expect places(cave) == ["ann F12", "bo A1", "cy C6"]
  expect say(edit cave, "bo", "accept 1") fails :no_such_offer(_)
}

test "nobody can change the terms under an offer that the other has read" {
  var cave = cave_with_offer()
  match each(0..6) {
    0 => play(edit cave, "ann", ["move 1 b1", "swap 1 2"])
    1 => play(edit cave, "bo", ["move 2 b1", "move 2 f12"])
    2 => play(edit cave, "ann", ["decline 1"])
    3 => play(edit cave, "bo", ["decline 1"])
    4 => play(edit cave, "ann", ["swap 1 3"])
    else => {
      play(edit cave, "cy", ["swap 3 1"])
      play(edit cave, "ann", ["accept 2"])
    }
  }

  expect say(edit cave, "bo", "accept 1") fails :no_such_offer(_)
}

// ## Moving a wheel that's in an offer

const no_offers = "You have no open offers."
const not_open = "No: no such offer is open to you. See `offers`."

// Cy has offered to trade his #2 on F5 with Ann's #1 on C6.
fn cave_with_cys_offer() -> State {
  var cave = new_cave()
  play(edit cave, "ann", ["make white c6"])
  play(edit cave, "cy", ["make blue f5", "swap 2 1"])
  cave
}

test "an offer lapses when the wheel that it asks for is moved" {
  var cave = cave_with_cys_offer()
  expect say(edit cave, "ann", "move 1 c7") == "You carry #1 to C7."
  expect say(edit cave, each("ann", "cy"), "offers") == no_offers
  expect reply(edit cave, "ann", "accept 1") == not_open
}

// The member's open offers, which `offers` and `status` have to agree on.
fn listed(edit cave: State, maker: Name) -> List<Text> {
  (offers, status) = (say(edit cave, maker, "offers"), say(edit cave, maker, "status"))
  lines = status.lines().filter(line => line.starts_with("Offer "))
  expect offers == if lines.is_empty() { no_offers } else { lines.join("\n") }
  lines.map(line => copy line)
}

test "an offer goes with its wheel, and sends no notice" {
  var cave = cave_with_cys_offer()
  news = say(edit cave, "ann", "news")
  expect say(edit cave, "cy", "move 2 e5")
    == "You carry #2 to E5.\nYour offer to ann goes with it, as offer 2."
  expect listed(edit cave, each("ann", "cy"))
    == ["Offer 2: cy's #2 on E5 would trade shelves with ann's #1 on C6."]
  expect places(cave) == ["ann C6", "cy E5"]
  expect say(edit cave, "ann", "look f5").ends_with("It's free.")
  expect say(edit cave, "ann", "news") == news and news.lines().size == 1
}

test "an offer that went with its wheel is accepted from the new shelf" {
  var cave = cave_with_cys_offer()
  play(edit cave, "cy", ["move 2 e5"])
  expect say(edit cave, "ann", "accept 2") == "Swapped: #2 is now on C6, and #1 is on E5."
  expect listed(edit cave, each("ann", "cy")).is_empty()
}

test "a member who answers a notice can't be given a shelf that it didn't name" {
  var cave = cave_with_cys_offer()
  play(edit cave, "cy", ["move 2 a1"])
  expect say(edit cave, "ann", "news")
    .ends_with("cy's #2 on F5 would trade shelves with ann's #1 on C6. To agree, `accept 1`.")
  expect reply(edit cave, "ann", "accept 1") == """
    {not_open}
    These are still open:
    Offer 2: cy's #2 on A1 would trade shelves with ann's #1 on C6.
    """
  expect places(cave) == ["ann C6", "cy A1"]
}

test "a member who answers an offer by its old number is shown that it's still open" {
  var cave = cave_with_cys_offer()
  moved = say(edit cave, "cy", "move 2 e5")
  for (maker, line) in [("cy", "decline 1"), ("ann", "accept 1")] {
    expect reply(edit cave, maker, line) == """
      No: no such offer is open to you. See `offers`.
      These are still open:
      Offer 2: cy's #2 on E5 would trade shelves with ann's #1 on C6.
      """
  }

  expect moved == "You carry #2 to E5.\nYour offer to ann goes with it, as offer 2."
  expect places(cave) == ["ann C6", "cy E5"]
  expect reply(edit cave, "bo", "accept 2") == not_open

  expect say(edit cave, "cy", "move 2 e6")
    == "You carry #2 to E6.\nYour offer to ann goes with it, as offer 3."
  expect say(edit cave, "cy", "decline 3") == "Offer 3 is off."
  expect reply(edit cave, "ann", "accept 3") == not_open
}

test "offers for a moved wheel lapse, and either side may decline its own" {
  var cave = cave_with_cys_offer()
  play(edit cave, "bo", ["make red a9", "swap 3 2"])
  play(edit cave, "cy", ["move 2 e5"])
  expect listed(edit cave, "bo").is_empty()
  expect listed(edit cave, "cy")
    == ["Offer 3: cy's #2 on E5 would trade shelves with ann's #1 on C6."]

  expect say(edit cave, each("cy", "ann"), "decline 3") == "Offer 3 is off."
  expect say(edit cave, "cy", "move 2 e6") == "You carry #2 to E6."
}

test "of two wheels that are offered to each other, only the moved one keeps its offer" {
  var cave = cave_with_cys_offer()
  play(edit cave, "ann", ["swap 1 2"])
  expect say(edit cave, "ann", "move 1 c7")
    == "You carry #1 to C7.\nYour offer to cy goes with it, as offer 3."
  expect listed(edit cave, each("ann", "cy"))
    == ["Offer 3: ann's #1 on C7 would trade shelves with cy's #2 on F5."]
}

test "an offer that went with its wheel lapses when either wheel is swapped or leaves" {
  (owner, wheel) = each(("ann", 1), ("cy", 2))
  var cave = cave_with_cys_offer()
  play(edit cave, "cy", ["move 2 e5"])
  pass_nights(edit cave, 1)
  expect listed(edit cave, owner).size == 1
  match each(0..3) {
    0 => play(edit cave, owner, ["sell {wheel}"])
    1 => {
      play(edit cave, owner, ["promise {wheel} bloomy 7"])
      pass_nights(edit cave, 5)
    }
    else => {
      play(edit cave, "bo", ["make red a9", "swap 3 {wheel}"])
      play(edit cave, owner, ["accept 3"])
    }
  }

  expect listed(edit cave, each("ann", "cy")).is_empty()
}
