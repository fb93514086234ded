import random
import ./play { new_cave, pass_nights, play, reply, say, send_to_market, squeezed }

test "status shows a member's own purse and wheels, and what needs doing" {
  var cave = new_cave()
  play(edit cave, "ann", ["make plain c6", "promise 1 alpine 42"])
  play(edit cave, "bo", ["make red a9", "swap 2 1"])
  pass_nights(edit cave, 3)
  expect squeezed(say(edit cave, "ann", "status")) == [
    "Day 4. You have 87 coins. Your brush: clean.",
    "#1 C6 3 days clean alpine on day 42 turn it today",
    "Offer 1: bo's #2 on A9 would trade shelves with ann's #1 on C6.",
  ]
  expect squeezed(say(edit cave, "cy", "standings")) == ["1 cy 100", "2 ann 87", "2 bo 87"]
}

test "`look` at a shelf gives its air and board, and then its wheel" {
  var cave = new_cave()
  expect say(edit cave, "ann", "look a12")
    == "A12 is in a damp corner. Air: 14C 96%. Board: 60% grey.\nIt's free."

  play(edit cave, "ann", ["make plain a12"])
  expect say(edit cave, "ann", "scrub 1")
    == "You scrub the board of A12 clean, and set #1 back on it."
  expect say(edit cave, "ann", "rinse") == "You scald your brush. It's clean."
  expect say(edit cave, "ann", "look a12") == """
    A12 is in a damp corner. Air: 14C 96%. Board: clean.
    #1 is ann's, on A12. It's 0 days old.
    Starter: plain. Rind: clean.
    It's evenly shaped.
    """
}

test "`look` at a neglected wheel shows its damage, and that it wants turning" {
  var cave = new_cave()
  play(edit cave, "ann", ["make plain c1"])
  pass_nights(edit cave, 4)
  expect say(edit cave, "bo", "look 1") == """
    #1 is ann's, on C1. It's 4 days old.
    Starter: plain. Rind: clean.
    It's a little lopsided, with 4 cracks.
    It wants turning today.
    """
}

test "`fairs` lists the coming fairs, their entries and the prizes" {
  var cave = new_cave()
  play(edit cave, "ann", ["make white c6", "promise 1 bloomy 14"])
  pass_nights(edit cave, 4)
  expect say(edit cave, "bo", "fairs") == """
    Today is day 5.
    Day 7: the Carnival, featuring harlequin (entries closed)
    Day 14: the Blossom Fair, featuring bloomy
      ann's #1 (bloomy)
    Day 21: the Miners' Fair, featuring blue
    Day 28: the Abbey Fair, featuring washed
    Day 35: the Shepherds' Fair, featuring tomme
    Day 42: the Masons' Fair, featuring marbled
    Day 49: the Mountain Fair, featuring alpine
    Day 56: the Carnival, featuring harlequin
    Day 63: the Blossom Fair, featuring bloomy
    Every fair takes every style, until 3 days before. A score under 50 earns nothing.
    A ribbon pays 1.5 times the market price, or double for the featured style,
    and a coin for each day's notice. Best in show pays 30 more.
    """
}

test "news goes to the member that it concerns, who keeps the latest twenty notices" {
  var cave = new_cave()
  play(edit cave, "ann", ["make plain c6"])
  play(edit cave, "bo", ["make red a9"])
  for n in 1..=30 { play(edit cave, "ann", ["swap 1 2", "decline {n}"]) }

  notices = say(edit cave, "bo", "news").lines()
  expect notices.size == 20 and notices[19] == "Day 1: ann called off offer 30."
  expect say(edit cave, each("ann", "cy"), "news") == "There's no news for you."
}

test "the map stays lined up as wheels' numbers grow" {
  var cave = new_cave()
  for n in 1..=1000 {
    play(edit cave, "ann", ["make white c6"])
    if n < 1000 { send_to_market(edit cave, WheelId(n)) }
  }

  grid = say(edit cave, "ann", "map").lines()
  expect grid[3].contains(" @1000w ") and grid[..7].all(line => line.size == grid[0].size)
}

test "the standings show ten of the most members that there can be" {
  var cave = new_cave()
  for n in 3..10_000 {
    letters = n.zero_pad(4).bytes.map(digit => digit - '0' + 'a').utf8_lossy()
    cave.add_maker(letters, "hash")
  }

  expect cave.add_maker("late", "hash") fails :too_many_makers
  cave.pay("cy", 1)
  table_rows = squeezed(say(edit cave, "ann", "standings"))
  expect table_rows.size == 10 and table_rows[..2] == ["1 cy 101", "2 aaad 100"]
}

// ## Wheels that the cave has forgotten

const no_such_wheel = "No: there's no such wheel in the cave."
const record_gone = "No: that wheel's record is gone. The cave keeps only 5,000 finished wheels."

// This skips the command and the nights, which would be slow for thousands of wheels.
fn add_wheel(edit cave: State, shelf: Shelf) -> WheelId {
  cave.add_wheel("bo", shelf, Life { culture: none, made_on: cave.today })
}

test "a wheel's record is said to be gone once 5,000 later ones have finished" {
  var cave = new_cave()
  play(edit cave, "ann", ["make white c6", "promise 1 bloomy 14"])
  pass_nights(edit cave, 13)
  news = say(edit cave, "ann", "news")
  expect news.ends_with("See `look 1`.")

  line = each("look 1", "diary 1")
  record = say(edit cave, "ann", line)
  for later in 1..=5_000 {
    wheel = add_wheel(edit cave, Shelf { row: 0, bay: 1 })
    send_to_market(edit cave, wheel)
    if later == 4_999 { expect say(edit cave, "ann", line) == record }
  }

  expect reply(edit cave, "ann", line) == record_gone
  expect say(edit cave, "ann", "news") == news
  for other in ["turn 1", "sell 1", "look 99999"] {
    expect reply(edit cave, "ann", other) == no_such_wheel
  }
}

test "`look` and `diary` deny only the numbers that no wheel ever had" {
  finished_count = each(10, 5_000, 5_001, 5_200)
  shelves = layout.all_shelves()
  var cave = new_cave(), made = Set<WheelId>(), finished = List<WheelId>()
  var rng = random.new(each(1, 2))

  // Wheels finish in any order, and some are left in the cave.
  while finished.size < finished_count {
    shelf = shelves[rng.below(shelves.size)]
    if cave.floor.wheel_on(shelf) is some(wheel) {
      send_to_market(edit cave, wheel)
      finished.push(wheel)
    } else {
      made.add(add_wheel(edit cave, shelf))
    }
  }

  forgotten = finished.filter(wheel => not cave.finished.has(wheel))
  expect forgotten.size == max(finished_count - 5_000, 0)
  for number in -2..=made.size + 2 {
    for (verb, record) in [("look", "#{number} "), ("diary", "day ")] {
      answer = reply(edit cave, "ann", "{verb} {number}")
      if forgotten.has(WheelId(number)) {
        expect answer == record_gone
      } else if made.has(WheelId(number)) {
        expect answer.starts_with(record)
      } else {
        expect answer == no_such_wheel
      }
    }
  }
}
