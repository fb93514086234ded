import ./floor { WheelId }
import ./play { age, new_cave, pass_nights, play, say }
import ./state { State }

fn headline(edit cave: State, wheel: Int) -> Text {
  say(edit cave, "cy", "look {wheel}").lines()[0]
}

test "a promise needs a real fair that's neither too near nor too far, and is binding" {
  var cave = new_cave()
  play(edit cave, "ann", ["make white c6", "make white a6"])
  pass_nights(edit cave, 3)
  expect say(edit cave, "bo", "promise 1 bloomy 14") fails :not_your_wheel
  expect say(edit cave, "ann", "promise 1 bloomy 15") fails :no_such_fair
  expect say(edit cave, "ann", "promise 1 bloomy -7") fails :entries_closed
  expect say(edit cave, "ann", "promise 1 bloomy 63") fails :fair_too_late
  expect say(edit cave, "ann", "promise 1 bloomy 9223372036854775807") fails :fair_too_late
  play(edit cave, "ann", ["promise 1 tomme 7"])

  expect say(edit cave, "ann", "promise 1 bloomy 14") fails :promised
  expect say(edit cave, "ann", "sell 1") fails :promised
  expect say(edit cave, "ann", "sample 1").contains("As tomme")
  expect say(edit cave, "bo", "fairs").contains("ann's #1 (tomme)")
  pass_nights(edit cave, 1)
  expect say(edit cave, "ann", "promise 2 bloomy 7") fails :entries_closed
}

test "a fair judges each wheel as the style that was promised, and ties share the top prize" {
  var cave = new_cave()
  play(edit cave, "ann", ["make white b6", "promise 1 bloomy 14", "make white b9"])
  play(edit cave, "bo", ["make white e6", "promise 3 bloomy 14"])
  play(edit cave, "cy", ["make white c1", "promise 4 washed 14"])
  play(edit cave, "ann", ["promise 2 bloomy 14"])
  age(edit cave, 12, turn_every: 1)
  expect cave.floor.spots.size == 4
  age(edit cave, 2, turn_every: 1)

  // The prize is twice the value for the featured style, 13 for the notice and 30 for the win.
  for wheel in [1, 3] {
    expect headline(edit cave, wheel)
      == "#{wheel} scored 100 as bloomy: gold and best in show at the Blossom Fair, for 143 coins."
  }

  expect headline(edit cave, 2).contains("as bloomy: gold at the Blossom Fair")
  expect headline(edit cave, 4)
    == "#4 scored 0 as washed: no ribbon at the Blossom Fair, for 0 coins."
  expect cave.maker("bo").coins == 100 - 10 - 13 + 143 and cave.floor.spots.is_empty()
}

test "a wheel that's promised for its last day goes to the fair, and not to market" {
  var cave = new_cave()
  pass_nights(edit cave, 2)
  play(edit cave, "ann", ["make plain c1", "promise 1 alpine 63"])
  pass_nights(edit cave, 60)
  expect cave.finished.get(WheelId(1))?.verdict.outlet is some(:fair(63, _))
}

test ribbon {
  49 => none
  50 => :bronze
  74 => :bronze
  75 => :silver
  89 => :silver
  90 => :gold
}
