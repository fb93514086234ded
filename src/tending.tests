import ./molds { Molds }
import ./news
import ./play { new_cave, pass_nights, play, reply, say, squeezed }
import ./state { State }

fn last_line(edit cave: State, maker: Name, line: Str) -> Text {
  say(edit cave, maker, line).lines().last() else ""
}

const not_yours = "No: that wheel isn't yours."
const no_news = "There's no news for you."

test "the terms are the reply and the tender's notice, and anyone can look at them" {
  terms = "bo may turn ann's #1 through day 13, for 2 coins a day."
  var cave = new_cave()
  play(edit cave, "ann", ["make white c6", "promise 1 bloomy 14"])
  expect say(edit cave, "ann", "entrust 1 bo 13 2") == terms
  expect say(edit cave, "bo", "news") == "Day 1: {terms}"
  expect say(edit cave, "ann", "news") == no_news

  pass_nights(edit cave, each(0, 3))
  expect last_line(edit cave, "cy", each("look 1", "look c6")) == terms
}

test "entrusting is refused for the wheel, the name, the day and the fee, in that order" {
  var cave = new_cave()
  play(edit cave, "ann", ["make white c6"])
  expect reply(edit cave, "ann", "entrust 9 x 99 99") == "No: there's no such wheel in the cave."
  expect reply(edit cave, "bo", "entrust 1 x 99 99") == not_yours
  for words in ["zed 99 99", "ann 5 1", "x 5 1", "b*o 5 1"] {
    expect reply(edit cave, "ann", "entrust 1 {words}")
      == "No: there's no other member of that name."
  }

  for words in ["0 1", "62 99", "{Int.max_value()} 1", "{Int.min_value()} 1"] {
    expect reply(edit cave, "ann", "entrust 1 bo {words}")
      == "No: the last day must be from today to 60 days ahead."
  }

  for fee in [11, -1] {
    expect reply(edit cave, "ann", "entrust 1 bo 5 {fee}") == "No: a fee is 0 to 10 coins."
  }

  for words in ["bo 5", "bo 5 1 scrub", "bo 5 1 wash wash"] {
    expect say(edit cave, "ann", "entrust 1 {words}") fails :usage(
      "entrust WHEEL NAME DAY FEE [wash]"
    )
  }

  expect say(edit cave, "ann", "entrust 1 BO 61 1 wash")
    == "bo may turn and wash ann's #1 through day 61, for 1 coin a day."
}

test "new terms replace the old, and only a tender who's replaced is told that they've ended" {
  var cave = new_cave()
  play(edit cave, "ann", [
    "make white c6",
    "entrust 1 bo 9 0 wash",
    "entrust 1 bo 1 10",
    "entrust 1 cy 5 3",
  ])
  expect say(edit cave, "bo", "news") == """
    Day 1: bo may turn and wash ann's #1 through day 9, for 0 coins a day.
    Day 1: bo may turn ann's #1 through day 1, for 10 coins a day.
    Day 1: bo no longer tends ann's #1.
    """
  expect last_line(edit cave, "bo", "look 1")
    == "cy may turn ann's #1 through day 5, for 3 coins a day."
}

test "terms outlast a move, a swap and a promise, and end quietly after their last day" {
  var cave = new_cave()
  play(edit cave, "ann", ["make white c6"])
  terms = say(edit cave, "ann", "entrust 1 bo 3 2")
  play(edit cave, "cy", ["make blue f5", "swap 2 1"])
  play(edit cave, "ann", ["accept 1", "move 1 a7", "promise 1 bloomy 14"])
  pass_nights(edit cave, 2)
  expect last_line(edit cave, "cy", "look 1") == terms

  pass_nights(edit cave, 1)
  expect not say(edit cave, "cy", "look 1").contains("may turn")
  expect say(edit cave, "bo", "news") == "Day 1: {terms}"
}

const no_arrangement = "No: you have no such arrangement."

test "either party may release a wheel, and the other is told" {
  (leaver, other) = each(("bo", "ann"), ("ann", "bo"))
  var cave = new_cave()
  play(edit cave, "ann", ["make white c6"])
  terms = say(edit cave, "ann", "entrust 1 BO 61 1 wash")
  expect reply(edit cave, "cy", "release 1") == no_arrangement

  ended = "bo no longer tends ann's #1."
  expect say(edit cave, leaver, "release 1") == ended
  (anns, bos) = (say(edit cave, "ann", "news"), say(edit cave, "bo", "news"))
  if other == "ann" {
    expect anns == "Day 1: {ended}" and bos == "Day 1: {terms}"
  } else {
    expect anns == no_news and bos == "Day 1: {terms}\nDay 1: {ended}"
  }

  expect reply(edit cave, "bo", "turn 1") == not_yours
  expect reply(edit cave, other, each("release 1", "release 9")) == no_arrangement
}

test "terms end quietly when their wheel is sold, judged or too old" {
  (line, nights) = each(("sell 1", 0), ("promise 1 bloomy 7", 5), ("status", 59))
  var cave = new_cave()
  play(edit cave, "ann", ["make white c6"])
  pass_nights(edit cave, 1)
  terms = say(edit cave, "ann", "entrust 1 bo 62 1")
  play(edit cave, "ann", [line])
  pass_nights(edit cave, nights)

  expect reply(edit cave, each("ann", "bo"), "release 1") == no_arrangement
  expect say(edit cave, "bo", "turn 1") fails :no_such_wheel
  expect say(edit cave, "bo", "news") == "Day 2: {terms}"
}

test "help explains both commands" {
  var cave = new_cave()
  help = say(edit cave, "ann", "help")
  expect help.contains("\nentrust WHEEL NAME DAY FEE [wash] ") and help.contains("\nrelease WHEEL ")
}

// ## Chores

// The diary's days, with one space between words.
fn diary(edit cave: State, wheel: Int) -> List<Text> {
  squeezed(say(edit cave, "cy", "diary {wheel}"))[1..]
}

test "a tender may do only what the terms allow, wherever the wheel goes" {
  var cave = new_cave()
  play(edit cave, "ann", ["make white c6", "entrust 1 bo 13 2"])
  play(edit cave, "cy", ["make blue f5", "swap 2 1"])
  expect reply(edit cave, "bo", "wash 1") == "No: you may only turn that wheel."
  for line in [
    "sample 1",
    "scrub 1",
    "move 1 c7",
    "swap 1 2",
    "promise 1 bloomy 14",
    "sell 1",
    "entrust 1 cy 5 0",
  ] {
    expect reply(edit cave, "bo", line) == not_yours
  }

  expect reply(edit cave, "cy", each("turn 1", "wash 1")) == not_yours
  expect say(edit cave, "bo", each("accept 1", "decline 1")) fails :no_such_offer(_)

  play(edit cave, "ann", ["accept 1"])
  expect say(edit cave, "bo", "look 1").starts_with("#1 is ann's, on F5.")
  expect say(edit cave, "bo", "turn 1") == "You turn #1 onto its other face.\nann pays you 2 coins."
  expect cave.maker("ann").coins == 88 and cave.maker("bo").coins == 102
}

test "a tender washes with their own brush, and is named after the terms have ended" {
  var cave = new_cave()
  play(edit cave, "bo", ["make blue a5"])
  pass_nights(edit cave, 11)
  play(edit cave, "ann", ["make plain f5", "entrust 2 bo 12 0 wash"])
  for line in ["wash 1", "turn 2", "wash 2"] { expect say(edit cave, "bo", line).lines().size == 1 }

  pass_nights(edit cave, 1)
  expect reply(edit cave, "bo", each("turn 2", "wash 2")) == not_yours
  expect reply(edit cave, "bo", "release 2") == no_arrangement

  pass_nights(edit cave, 9)
  report = say(edit cave, "ann", "sell 2")
  expect report.starts_with("#2 scored 20 as blue")
  expect report.contains("\n  Day 12: welcome blue came on bo's brush.\n")
  expect diary(edit cave, 2)[0] == "12 F5 9C 86% turned by bo, washed by bo blue from bo's brush"
  expect say(edit cave, "ann", "status").contains("Your brush: clean.")
  expect say(edit cave, "ann", "news") == no_news
}

test "the judges count each member's brush as a separate source" {
  var cave = new_cave()
  play(edit cave, "ann", ["make plain f5"])

  // Bo's brush brings the most, but less than the other two together.
  for (washer, blue) in [("ann", 60), ("bo", 80), ("cy", 60)] {
    if washer != "ann" { play(edit cave, "ann", ["entrust 1 {washer} 9 0 wash"]) }
    cave.set_brush(washer, Molds { blue })
    play(edit cave, washer, ["wash 1"])
    pass_nights(edit cave, 1)
  }

  expect say(edit cave, "ann", "sell 1").lines().filter(line => line.contains(" came "))
    == ["  Day 2: stray blue came on bo's brush."]
}

test "a chore that's been done today is refused in the same words, whoever did it" {
  done = "No: that's been done to this wheel today."
  var cave = new_cave()
  play(edit cave, "ann", ["make white c6"])
  play(edit cave, "cy", ["make blue f5", "swap 2 1"])
  play(edit cave, "ann", ["entrust 1 bo 5 0 wash"])
  play(edit cave, "bo", ["turn 1"])
  expect reply(edit cave, "ann", "turn 1") == done
  expect reply(edit cave, "bo", "turn 1") == done
  play(edit cave, "ann", ["wash 1"])
  expect reply(edit cave, "bo", "wash 1") == done
  expect diary(edit cave, 1) == ["1 turned by bo, washed"]
}

// ## Pay

fn purses(cave: State) -> List<Int> { cave.makers.all().values().map(maker => maker.coins) }

test "a wheel costs one fee a day, even if its tender changes" {
  var cave = new_cave()
  play(edit cave, "ann", ["make red c11", "entrust 1 bo 5 3 wash"])
  expect last_line(edit cave, "bo", "turn 1") == "ann pays you 3 coins."
  expect say(edit cave, "ann", "turn 1") fails :already_done
  play(edit cave, "ann", ["entrust 1 cy 5 10 wash"])
  expect last_line(edit cave, "bo", "news") == "Day 1: bo no longer tends ann's #1."
  expect reply(edit cave, "bo", "wash 1") == not_yours
  expect say(edit cave, "cy", "wash 1") == "You wash #1 with brine. Your brush is now: 2% red."

  pass_nights(edit cave, 1)
  play(edit cave, "ann", ["turn 1"])
  expect say(edit cave, "cy", "turn 1") fails :already_done
  expect last_line(edit cave, "cy", "wash 1") == "ann pays you 10 coins."
  expect purses(cave) == [76, 103, 110] and cave.maker("ann").brush == Molds {}
  expect diary(edit cave, 1)
    == ["1 C11 13C 90% turned by bo, washed by cy", "2 turned, washed by cy"]
}

test "a chore for no fee is still the day's first" {
  (first, second) = each(("turn 1", "wash 1"), ("wash 1", "turn 1"))
  var cave = new_cave()
  play(edit cave, "ann", ["make red c11", "entrust 1 bo 5 0 wash"])
  play(edit cave, "bo", [first, "release 1"])
  play(edit cave, "ann", ["entrust 1 bo 5 1 wash"])
  play(edit cave, "bo", [second])
  expect purses(cave) == [90, 100, 100]

  pass_nights(edit cave, 1)
  expect last_line(edit cave, "bo", first) == "ann pays you 1 coin."
}

test "a fee is paid even if it puts the owner in debt" {
  var cave = new_cave()
  play(edit cave, "ann", ["make plain c6", "entrust 1 bo 61 10"])
  for day in 1..=10 {
    pass_nights(edit cave, day - cave.today)
    play(edit cave, "bo", ["turn 1"])
  }

  expect purses(cave) == [-19, 200, 100]
  expect say(edit cave, "ann", "make plain a1") fails :no_more_shelves
}

// ## Reminders

// Passes a night, and returns what this member is told.
fn dawn_for(edit cave: State, name: Name) -> Text {
  seen = news.bookmark(cave, name)
  pass_nights(edit cave, 1)
  news.since(cave, name, seen)
}

test "a tender who follows the reminders brings a wheel to the fair without a fault" {
  terms = "bo may turn ann's #1 through day 13, for 2 coins a day."
  var cave = new_cave()
  play(edit cave, "ann", ["make white c6", "promise 1 bloomy 14", "entrust 1 bo 13 2"])
  for day in [4, 7, 10, 13] {
    expect last_line(edit cave, "bo", "status") == terms
    pass_nights(edit cave, 2)
    expect dawn_for(edit cave, "bo") == "* Day {day} dawns. Time to turn #1.\n"
    expect last_line(edit cave, "bo", "status") == "{terms} Turn it today."
    expect last_line(edit cave, "ann", "status") == terms
    expect say(edit cave, "bo", "turn 1")
      == "You turn #1 onto its other face.\nann pays you 2 coins."
  }

  expect dawn_for(edit cave, "bo") == "* Day 14 dawns.\n"
  expect say(edit cave, "ann", "look 1").lines()[0]
    == "#1 scored 100 as bloomy: gold and best in show at the Blossom Fair, for 143 coins."
  expect purses(cave) == [212, 108, 100]
  turns = diary(edit cave, 1).filter(line => line.contains("turned by bo"))
  expect turns.filter_map(line => line.cut(' ').0.to_int()) == [4, 7, 10, 13]
  expect not say(edit cave, each("ann", "bo"), "status").contains("may turn")
}

test "tended wheels and a member's own are listed together, by number" {
  var cave = new_cave()
  play(edit cave, "ann", ["make plain a4", "make plain a6"])
  play(edit cave, "bo", ["make plain c4", "entrust 3 cy 9 0", "swap 3 2"])
  play(edit cave, "cy", ["make plain e4", "entrust 4 bo 9 0"])
  play(edit cave, "ann", ["entrust 2 bo 9 0"])
  pass_nights(edit cave, 2)
  play(edit cave, "ann", ["sell 1"])

  (name, due) = each(("ann", "#2"), ("bo", "#2, #3 and #4"), ("cy", "#3 and #4"))
  expect dawn_for(edit cave, name) == "* Day 4 dawns. Time to turn {due}.\n"
  expect say(edit cave, "bo", "status").lines().last_items(3) == [
    "bo may turn ann's #2 through day 9, for 0 coins a day. Turn it today.",
    "cy may turn bo's #3 through day 9, for 0 coins a day.",
    "bo may turn cy's #4 through day 9, for 0 coins a day. Turn it today.",
  ]
  expect say(edit cave, "ann", "status").count("may turn") == 1

  // Tended wheels don't count toward a member's four.
  play(edit cave, "bo", ["make plain f1", "make plain f2", "make plain f3"])
}
