import ./play { new_cave, pass_nights, play, say }

fn squeezed(text: Str) -> List<Text> { text.lines().map(line => line.words().list().join(" ")) }

test "status shows a member's own purse and wheels, and what needs doing" {
  var cave = new_cave()
  play(edit cave, "ann", ["make plain c6", "promise 1 alpine 42"])
  play(edit cave, "bo", ["make red a9", "swap 2 1"])
  pass_nights(edit cave, 3)
  expect squeezed(say(edit cave, "ann", "status")) == [
    "Day 4. You have 87 coins. Your brush: clean.",
    "#1 C6 3 days clean alpine on day 42 turn it today",
    "Offer 1: bo's #2 on A9 would trade shelves with ann's #1 on C6.",
  ]
  expect squeezed(say(edit cave, "cy", "standings")) == ["1 cy 100", "2 ann 87", "2 bo 87"]
}

test "news goes to the member that it concerns, who keeps the latest twenty notices" {
  var cave = new_cave()
  play(edit cave, "ann", ["make plain c6"])
  play(edit cave, "bo", ["make red a9"])
  for n in 1..=30 { play(edit cave, "ann", ["swap 1 2", "decline {n}"]) }

  notices = say(edit cave, "bo", "news").lines()
  expect notices.size == 20 and notices[19] == "Day 1: ann called off offer 30."
  expect say(edit cave, each("ann", "cy"), "news") == "There's no news for you."
}

test "the map stays lined up as wheels' numbers grow" {
  var cave = new_cave()
  for n in 1..=1000 {
    play(edit cave, "ann", ["make white c6"])
    if n < 1000 {
      _ = cave.finish(WheelId(n), verdicts.at_market(cave.life(WheelId(n))))
    }
  }

  grid = say(edit cave, "ann", "map").lines()
  expect grid[3].contains(" @1000w ") and grid[..7].all(line => line.size == grid[0].size)
}

test "the standings show ten of the most members that there can be" {
  var cave = new_cave()
  for n in 3..10_000 {
    letters = n.zero_pad(4).bytes.map(digit => digit - '0' + 'a').utf8_lossy()
    cave.add_maker(letters, "hash")
  }

  expect cave.add_maker("late", "hash") fails :too_many_makers
  cave.pay("cy", 1)
  table_rows = squeezed(say(edit cave, "ann", "standings"))
  expect table_rows.size == 10 and table_rows[..2] == ["1 cy 101", "2 aaad 100"]
}
