import ./play { new_cave, pass_nights, play, reply, say }

test "a wheel is made on a free shelf, and shows on the map" {
  var cave = new_cave()
  expect say(edit cave, "ann", "make white a1")
    == "You press wheel #1 and set it on A1. The milk cost 10 coins."
  expect say(edit cave, "bo", "make blue A1") fails :shelf_taken
  expect say(edit cave, "bo", "make green a2") fails :usage("make CULTURE SHELF")
  play(edit cave, "bo", ["make plain a2"])
  expect cave.maker("ann").coins == 90 and cave.maker("bo").coins == 90
  expect say(edit cave, "ann", "map").lines()[1].words().list()[..4] == ["A", "@1w", "2", "."]
}

test "only its owner moves a wheel, and only to a free shelf" {
  var cave = new_cave()
  play(edit cave, "ann", ["make white a1", "make red a2"])
  expect say(edit cave, "bo", "move 1 b1") fails :not_your_wheel
  expect say(edit cave, "ann", "move 1 a2") fails :shelf_taken
  expect say(edit cave, "ann", "move 3 b1") fails :no_such_wheel
  expect say(edit cave, "ann", "move #1 b1") == "You carry #1 to B1."
  play(edit cave, "bo", ["make blue a1"])
}

test "a member rents four shelves at most, or one while in debt" {
  var cave = new_cave()
  play(edit cave, "ann", ["make red a1", "make red a2", "make red a3", "make red a4"])
  expect say(edit cave, "ann", "make red a5") fails :no_more_shelves

  cave.pay("bo", -500)
  play(edit cave, "bo", ["make red b1"])
  expect say(edit cave, "bo", "make red b2") fails :no_more_shelves

  // An empty purse isn't a debt.
  cave.pay("cy", -90)
  play(edit cave, "cy", ["make red c1", "make red c2"])
  expect say(edit cave, "cy", "make red c3") fails :no_more_shelves
}

test "washing feeds a red smear and holds back a white bloom" {
  var cave = new_cave()
  play(edit cave, "ann", ["make red a10", "make red f10", "make white a6", "make white f6"])
  for _ in 0..4 {
    play(edit cave, "ann", ["wash 1", "rinse", "wash 3", "rinse"])
    expect say(edit cave, "ann", "wash 1") fails :already_done
    expect say(edit cave, "bo", "wash 2") fails :not_your_wheel
    pass_nights(edit cave, 2)
  }

  rinds = cave.presences().map(presence => presence.condition.rind)
  expect rinds[0].red > 2 * rinds[1].red and 2 * rinds[2].white < rinds[3].white
}

test "a wheel is judged as the style that was promised, at the fair that was named" {
  style = each(Style.all).name
  (day, fair) = each((14, "Blossom Fair"), (21, "Miners' Fair"))
  var cave = new_cave()
  play(edit cave, "ann", ["make red c9"])
  expect say(edit cave, "ann", "promise 1 {style} {day}")
    == "#1 is promised as {style} to the {fair} on day {day}. It will be collected that morning."

  pass_nights(edit cave, day - 1)
  headline = say(edit cave, "ann", "look 1").lines()[0]
  expect headline.contains(" as {style}: ") and headline.contains(" at the {fair}, ")
}

test "a promised wheel can be moved and swapped, and keeps its promise" {
  var cave = new_cave()
  play(edit cave, "ann", ["make red c9", "promise 1 harlequin 21"])
  promised = say(edit cave, "ann", "look 1")
  expect promised.starts_with("#1 is ann's, on C9.")
  expect promised.ends_with("It's promised as harlequin to the Miners' Fair on day 21.")

  expect say(edit cave, "ann", "move 1 c10") == "You carry #1 to C10."
  expect say(edit cave, "ann", "look 1") == promised.replace("C9", "C10")

  play(edit cave, "bo", ["make plain a1", "swap 2 1"])
  play(edit cave, "ann", ["accept 1"])
  expect say(edit cave, "ann", "look 1") == promised.replace("C9", "A1")
}

test "a sample is held against the style that's asked for, or else the one that was promised" {
  (promised, asked) = (each(Style.all).name, each(Style.all).name)
  var cave = new_cave()
  play(edit cave, "ann", ["make red c9", "promise 1 {promised} 21"])
  expect say(edit cave, "ann", "sample 1 {asked}").contains("\nAs {asked}, ")
  expect say(edit cave, "ann", "sample 1").contains("\nAs {promised}, ")
}

test "a refused sale, swap or promise says why" {
  var cave = new_cave()
  play(edit cave, "ann", ["make white c6", "make red c9"])
  for (line, answer) in [
    ("sell 1", "No: a wheel has to spend a night in the cave first."),
    ("swap 1 2", "No: both wheels are yours. Use `move`."),
    ("promise 1 bloomy 15", "No: there's no fair on that day. See `fairs`."),
    ("promise 1 bloomy 0", "No: entries for that fair have closed."),
    ("promise 1 bloomy 63", "No: that wheel would be too old by then."),
  ] {
    expect reply(edit cave, "ann", line) == answer
  }

  // The wheel is still too fresh as well.
  play(edit cave, "ann", ["promise 1 bloomy 14"])
  expect reply(edit cave, "ann", "sell 1")
    == "No: that wheel is promised to a fair, and a promise is binding."
}

test "a command with the wrong words is answered with its form, and what its words can be" {
  var cave = new_cave()
  expect reply(edit cave, "ann", "make") == """
    No: say it as `make CULTURE SHELF`.
    A culture is white, blue, red, grey or plain.
    Shelves run from A1 to F12.
    """
  expect reply(edit cave, "ann", "promise 1 cheddar 14") == """
    No: say it as `promise WHEEL STYLE DAY`.
    A wheel goes by its number.
    The styles are bloomy, blue, washed, tomme, alpine, marbled, harlequin.
    """
}
