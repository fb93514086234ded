import ./floor { WheelId }
import ./play { new_cave, pass_nights, play, say }
import ./state { State }

fn rind(cave: State, wheel: Int) -> Molds { cave.life(WheelId(wheel)).condition().rind }

test "mold drifts to the next shelf, most of all downwind, and not across a diagonal" {
  var cave = new_cave()
  play(edit cave, "ann", ["make blue c6"])
  play(edit cave, "bo", ["make plain c5", "make plain c7"])
  pass_nights(edit cave, 6)
  expect 0 < rind(cave, 2).blue < rind(cave, 3).blue
  expect say(edit cave, "bo", "diary 3").contains("blue by air from #1")

  var apart = new_cave()
  play(edit apart, "ann", ["make blue c6", "make plain d7", "make plain c8"])
  pass_nights(edit apart, 20)
  expect rind(apart, 2) == Molds {} and rind(apart, 3) == Molds {}
}

test "air carries most mold toward the back, and least toward the door" {
  var cave = new_cave()
  play(edit cave, "ann", ["make white c6"])
  pass_nights(edit cave, 10)
  play(edit cave, "bo", ["make plain c5", "make plain b6", "make plain d6", "make plain c7"])
  pass_nights(edit cave, 1)
  expect 0 < rind(cave, 2).white < rind(cave, 3).white < rind(cave, 5).white
  expect rind(cave, 3) == rind(cave, 4)
}

test "a board passes mold to its next wheel, until the mold fades" {
  nights_empty = each(0, 40)
  var cave = new_cave()
  play(edit cave, "ann", ["make white c6"])
  pass_nights(edit cave, 8)
  play(edit cave, "ann", ["move 1 f1"])
  expect say(edit cave, "bo", "look c6").contains("% white")

  pass_nights(edit cave, nights_empty)
  play(edit cave, "bo", ["make plain c6"])
  pass_nights(edit cave, 2)
  expect (rind(cave, 2).white > 0) == (nights_empty == 0)
}

test "the wild grey in a damp corner never fades" {
  var cave = new_cave()
  pass_nights(edit cave, 50)
  play(edit cave, "ann", ["make plain a12"])
  pass_nights(edit cave, 10)
  expect rind(cave, 1).visible() == [:grey]
}

test "a brush carries mold across the cave, unless it's rinsed" {
  is_rinsed = each(false, true)
  var cave = new_cave()
  play(edit cave, "ann", ["make blue a5", "make plain f9"])
  play(edit cave, "bo", ["make plain c9"])
  pass_nights(edit cave, 5)
  play(edit cave, "ann", ["wash 1"])
  if is_rinsed { play(edit cave, "ann", ["rinse"]) }
  play(edit cave, "ann", ["wash 2"])
  play(edit cave, "bo", ["wash 3"])
  pass_nights(edit cave, 1)

  expect (rind(cave, 2) == Molds {}) == is_rinsed
  expect say(edit cave, "ann", "diary 2").contains("blue from the brush") == not is_rinsed
  expect rind(cave, 3) == Molds {}
}

test "a board that's scrubbed before nightfall passes nothing on" {
  var cave = new_cave()
  play(edit cave, "ann", ["make plain a12"])
  expect say(edit cave, "bo", "scrub 1") fails :not_your_wheel
  play(edit cave, "ann", ["scrub 1"])
  pass_nights(edit cave, 10)
  expect rind(cave, 1) == Molds {}
}
