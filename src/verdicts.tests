import ./play { age, new_cave, pass_nights, play, say }

test "a wheel is sold once, by its owner, and its shelf and offers are freed" {
  var cave = new_cave()
  play(edit cave, "ann", ["make white c6"])
  expect say(edit cave, "ann", "sell 1") fails :too_fresh
  age(edit cave, 14, turn_every: 2)

  play(edit cave, "bo", ["make red a1", "swap 2 1"])
  expect say(edit cave, "bo", "sell 1") fails :not_your_wheel
  report = say(edit cave, "ann", "sell 1")
  expect report.starts_with("#1 scored 100 as bloomy: sold at market, for 50 coins.\n")
  expect cave.maker("ann").coins == 100 - 10 - 14 + 50

  expect say(edit cave, "ann", "sell 1") fails :no_such_wheel
  expect say(edit cave, "ann", "accept 1") fails :no_such_offer(_)
  expect say(edit cave, "cy", "look 1") == report
  expect say(edit cave, "cy", "diary 1").lines().size == 15
  expect say(edit cave, "cy", "make blue c6").contains("#3")
}

test "an abandoned wheel goes to market after sixty nights" {
  var cave = new_cave()
  play(edit cave, "ann", ["make grey c6"])
  pass_nights(edit cave, 59)
  expect say(edit cave, "ann", "look 1").contains("59 days old")
  pass_nights(edit cave, 3)
  expect say(edit cave, "ann", "look 1").contains("sold at market")
  expect cave.floor.spots.is_empty() and cave.maker("ann").coins == 100 - 10 - 60
}
