import ./floor { WheelId }
import ./play { new_cave, pass_nights, play, say, squeezed }

test "each night goes into the diary, and costs rent" {
  var cave = new_cave()
  play(edit cave, "ann", ["make white c6", "turn 1"])
  expect say(edit cave, "ann", "turn 1") fails :already_done
  expect say(edit cave, "bo", "turn 1") fails :not_your_wheel
  pass_nights(edit cave, 1)
  play(edit cave, "ann", ["move 1 c1"])
  pass_nights(edit cave, 1)

  expect cave.today == 3 and cave.maker("ann").coins == 88 and cave.maker("bo").coins == 100
  diary = squeezed(say(edit cave, "bo", "diary 1"))
  expect diary[1..] == ["1 C6 10C 85% turned", "2 C1 7C 77%"]
}

test "a wheel dampens the shelves next to it, and no others" {
  var cave = new_cave()
  play(edit cave, "ann", ["make plain c6", "make plain d6", "make plain b7"])
  pass_nights(edit cave, 1)
  expect [1, 2, 3].map(n => cave.life(WheelId(n)).days[0].climate.humidity) == [88, 88, 86]
}

test "the draft carries off half of a neighbor's moisture" {
  var cave = new_cave()
  play(edit cave, "ann", ["make plain c3", "make plain c4"])
  pass_nights(edit cave, 1)

  // The bare air is at 79% and 83%, and a fresh wheel gives off 3.
  expect [1, 2].map(n => cave.life(WheelId(n)).days[0].climate.humidity) == [81, 86]
}
