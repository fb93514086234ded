// These tests break each of the store's rules on purpose, which the commands never do.
import ./play { broken_rule, new_cave, pass_nights, play }

const promised = WheelId(1)
const unpromised = WheelId(2)
const sold = WheelId(3)

fn is_allowed(make_edit: fn(edit State) fails Refusal) -> Bool {
  var before = new_cave()
  play(edit before, "ann", ["make white c6", "make red c9", "make blue a1", "promise 1 bloomy 14"])
  pass_nights(edit before, 2)
  play(edit before, "ann", ["sell 3"])

  var after = copy before
  make_edit(edit after)
  broken_rule(before, after) is none
}

fn sell(edit cave: State, wheel: WheelId) {
  _ = cave.finish(wheel, verdicts.at_market(cave.life(wheel)))
}

test "a wheel can't vanish" {
  expect is_allowed(cave => sell(edit cave, unpromised))
  expect not is_allowed(cave => { _ = cave.floor.remove(unpromised) })
  expect not is_allowed(cave => {
    _ = cave.floor.remove(unpromised)
    cave.lives.remove(unpromised)
  })
}

test "a day in the record can't be changed" {
  expect not is_allowed(cave => {
    _ = cave.lives.update(unpromised, life => { life.days[0].care.is_turned = true })
  })
}

test "a grade can't be made up, or changed later" {
  expect not is_allowed(cave => {
    var verdict = verdicts.at_market(cave.life(unpromised))
    verdict.faults.rind = 0
    _ = cave.finish(unpromised, verdict)
  })

  expect not is_allowed(cave => {
    _ = cave.finished.update(sold, wheel => { wheel.verdict.coins += 1 })
  })
}

test "a promise can't be dodged" {
  expect not is_allowed(cave => sell(edit cave, promised))
  expect not is_allowed(cave => cave.promises.remove(promised))
}

test "the oldest verdict makes way once the archive is full" {
  var cave = new_cave()
  for _ in 0..=max_finished_wheels {
    wheel = cave.add_wheel("ann", Shelf { row: 0, bay: 1 }, Life { culture: none, made_on: 1 })
    sell(edit cave, wheel)
  }

  expect cave.finished.size() == max_finished_wheels
  expect not cave.finished.has(WheelId(1)) and cave.finished.has(WheelId(2))
}
