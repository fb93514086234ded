// These tests break each of the store's rules on purpose, which the commands never do.
import ./grading
import ./life { Arrival, Source }
import ./night
import ./play { broken_rule, new_cave, pass_nights, play, send_to_market }

const promised = WheelId(1)
const unpromised = WheelId(2)
const sold = WheelId(3)

const c5 = Shelf { row: 2, bay: 5 }
const c6 = Shelf { row: 2, bay: 6 }  // under the promised wheel, which is white
const a12 = Shelf { row: 0, bay: 12 }

// Returns the name of the rule that the edit breaks.
fn broken_by(make_edit: fn(edit State) fails Refusal) -> Text? {
  var before = new_cave()
  play(edit before, "ann", ["make white c6", "make red c9", "make blue a1", "promise 1 bloomy 14"])
  pass_nights(edit before, 2)
  play(edit before, "ann", ["sell 3"])

  var after = copy before
  make_edit(edit after)
  broken_rule(before, after)
}

fn is_allowed(make_edit: fn(edit State) fails Refusal) -> Bool { broken_by(make_edit) is none }

test "a wheel can't vanish" {
  expect is_allowed(cave => send_to_market(edit cave, unpromised))
  expect not is_allowed(cave => { _ = cave.floor.remove(unpromised) })
  expect not is_allowed(cave => {
    _ = cave.floor.remove(unpromised)
    cave.lives.remove(unpromised)
  })
}

test "a day in the record can't be changed" {
  expect not is_allowed(cave => {
    _ = cave.lives.update(unpromised, life => { life.days[0].care.is_turned = true })
  })
}

test "a grade can't be made up, or changed later" {
  expect not is_allowed(cave => {
    var verdict = verdicts.at_market(cave.life(unpromised))
    verdict.faults.rind = 0
    _ = cave.finish(unpromised, verdict)
  })

  expect not is_allowed(cave => {
    _ = cave.finished.update(sold, wheel => { wheel.verdict.coins += 1 })
  })
}

test "a promise can't be dodged" {
  expect not is_allowed(cave => send_to_market(edit cave, promised))
  expect not is_allowed(cave => cave.promises.remove(promised))
}

test "a verdict isn't forgotten while the archive has room" {
  expect broken_by(cave => cave.finished.remove(sold)) == "a wheel is judged once"
}

test "a wheel can't change hands" {
  expect broken_by(cave => {
    _ = cave.floor.remove(promised)
    cave.floor.place("bo", promised, c6)
  }) == "a wheel keeps its owner"
}

test "a day can't pass a wheel by, and a wheel can't be backdated" {
  expect broken_by(cave => {
    if each(false, true) { return cave.begin_next_day() }
    _ = cave.add_wheel("bo", c5, Life { culture: none, made_on: 1 })
  }) == "a record keeps up with the calendar"
}

test "a promise can't stay open once its fair has come, or its wheel has gone" {
  stale = "no promise outlasts its fair or its wheel"
  expect broken_by(cave => cave.add_promise(sold, cave.promises.all().values()[0])) == stale
  expect broken_by(cave => {
    night.pass(edit cave)
    cave.add_promise(unpromised, Promise { style: :washed, fair_day: cave.today, given_on: 1 })
  }) == stale
}

test "a wheel can't be judged as another style, or at a fair that it wasn't promised to" {
  expect broken_by(cave => {
    life = cave.life(unpromised)
    verdict = verdicts.at_market(life)
    _ = cave.finish(
      unpromised,
      each(
        Verdict { ..verdict, style: :alpine, faults: grading.faults(life, :alpine) },
        Verdict { ..verdict, outlet: :fair(3, false) },
      ),
    )
  }) == "a grade is the one that its record gives"
}

test "the market pays its price" {
  expect broken_by(cave => {
    var verdict = verdicts.at_market(cave.life(unpromised))
    verdict.coins += each(-1, 1)
    _ = cave.finish(unpromised, verdict)
  }) == "a verdict awards what was earned"
}

test "a fair pays its prize, and only its top wheel is best in show" {
  var dusk = new_cave()
  play(edit dusk, "ann", ["make white b6", "promise 1 bloomy 14"])
  play(edit dusk, "bo", ["make white e8", "promise 2 bloomy 14"])
  pass_nights(edit dusk, 12)

  var dawn = copy dusk
  night.pass(edit dawn)
  expect broken_rule(dusk, dawn) is none
  expect dawn.finished.all().values().map(judged => judged.verdict.outlet)
    == [:fair(14, true), :fair(14, false)]

  (extra, is_best) = each((1, false), (0, true), (fairs.best_in_show_prize, true))
  dawn.pay("bo", extra)
  _ = dawn.finished.update(WheelId(2), judged => {
    judged.verdict.coins += extra
    judged.verdict.outlet = :fair(14, is_best)
  })

  expect broken_rule(dusk, dawn) == "a verdict awards what was earned"
}

test "nobody is paid twice, left unpaid, or let off a charge" {
  expect broken_by(cave => match each(0..7) {
    0 => cave.pay("bo", each(-1, 1))
    1 => {
      send_to_market(edit cave, unpromised)
      cave.pay("ann", 1)
    }
    2 => {
      cave.add_maker("di", "hash")
      cave.pay("di", 1)
    }
    3 => cave.makers.remove("cy")
    4 => {
      _ = cave.add_wheel("bo", c5, Life { culture: none, made_on: cave.today })
    }
    5 => {
      ann = cave.maker("ann")
      night.pass(edit cave)
      cave.makers.put("ann", ann)
    }
    else => {
      send_to_market(edit cave, unpromised)
      cave.pay("ann", -1)
      cave.pay("bo", 1)
    }
  }) == "a purse changes by what's due"
}

test "a fee can't be skipped, changed, misdirected, or paid without a first chore" {
  var before = new_cave()
  play(edit before, "ann", ["make white c6", "entrust 1 bo 5 3 wash"])
  var after = copy before
  (payee, extra) = match each(0..3) {
    0 => ("bo", 3)
    1 => {
      play(edit after, "bo", ["turn 1"])
      each(("bo", -3), ("bo", 1), ("cy", 3))
    }
    else => {
      play(edit before, "bo", ["turn 1"])
      play(edit after, "bo", ["turn 1", "wash 1"])
      ("bo", 3)
    }
  }

  expect broken_rule(before, after) is none
  after.pay("ann", -extra)
  after.pay(payee, extra)
  expect broken_rule(before, after) == "a purse changes by what's due"
}

test "a board can't gain mold, except overnight from the rind on it" {
  expect is_allowed(cave => cave.set_board(c6, Molds {}))
  expect broken_by(cave => match each(0..5) {
    0 => cave.set_board(c5, Molds { blue: 500 })
    1 => cave.set_board(a12, Molds { grey: 601 })
    2 => cave.set_board(c6, Molds { white: cave.board(c6).white + 1 })
    3 => {
      night.pass(edit cave)
      cave.set_board(c5, Molds { white: 1 })
    }
    else => {
      night.pass(edit cave)
      cave.set_board(c6, each(Molds { blue: 1 }, Molds { white: 500 }))
    }
  }) == "a board's mold has a source"
}

test "a brush can't gain mold, except from the wheel that it washes" {
  expect broken_by(cave => match each(0..3) {
    0 => cave.set_brush("ann", Molds { white: 1 })
    1 => {
      play(edit cave, "ann", ["wash 1"])
      cave.set_brush("ann", Molds { red: 1 })
    }
    else => {
      play(edit cave, "ann", ["wash 1"])
      cave.set_brush("bo", Molds { white: 1 })
    }
  }) == "a brush's mold has a source"
}

const false_record = "a record has only what the wheel met"

test "a night can't record mold, air, care or a shelf that the wheel didn't have" {
  // The red wheel is three shelves away, and the board has a little white.
  made_up = [
    Arrival { source: :air(unpromised, Shelf { row: 2, bay: 9 }), spores: Molds { red: 1 } },
    Arrival { source: :air(unpromised, c5), spores: Molds { red: 1 } },
    Arrival { source: :board(c6), spores: Molds { blue: 1 } },
    Arrival { source: :board(c5), spores: Molds { white: 1 } },
    Arrival { source: :brush, spores: Molds { white: 1 } },
  ]
  expect broken_by(cave => {
    night.pass(edit cave)
    _ = cave.lives.update(promised, life => match each(0..6) {
      0 => life.days[2].arrivals.push(made_up[each(0..made_up.size)])
      1 => life.days[2].climate.humidity += 1
      2 => life.days[2].care.is_turned = true
      3 => life.days[2].shelf = c5
      4 => life.days.push(copy life.days[2])
      else => life.care_today.wash = Molds { blue: 1 }
    })
  }) == false_record
}

test "a command can't add a day to a record, or mold that wasn't on the brush" {
  expect broken_by(cave => {
    var life = cave.life(promised)
    match each(0..3) {
      0 => life.days.push(copy life.days[1])
      1 => life.care_today.wash = Molds { blue: 1 }
      else => {
        _ = cave.add_wheel("bo", c5, life)
        return
      }
    }

    cave.set_life(promised, life)
  }) == false_record
}

test "a tender's wash can't use or soil the owner's brush, or be put down to it" {
  var before = new_cave()
  play(edit before, "ann", ["make white c6", "entrust 1 bo 5 0 wash"])
  before.set_brush("ann", Molds { red: 100 })
  before.set_brush("bo", Molds { blue: 100 })
  var washed = copy before
  play(edit washed, "bo", ["wash 1"])

  var after = copy washed
  after.set_brush("ann", Molds { red: 100, white: 1 })
  expect broken_rule(before, after) == "a brush's mold has a source"

  after = copy washed
  _ = after.lives.update(WheelId(1), life => { life.care_today.wash = Molds { red: 25 } })
  expect broken_rule(before, after) == false_record

  after = copy washed
  night.pass(edit after)
  source = each(Source.brush, Source.tenders_brush("cy"))
  _ = after.lives.update(WheelId(1), life => { life.days[0].arrivals[0].source = source })
  expect broken_rule(washed, after) == false_record
}

test "the wheel with the lowest number makes way once the archive is full" {
  var cave = new_cave()
  for _ in 0..=max_finished_wheels {
    wheel = cave.add_wheel("ann", Shelf { row: 0, bay: 1 }, Life { culture: none, made_on: 1 })
    send_to_market(edit cave, wheel)
  }

  expect cave.finished.size() == max_finished_wheels
  expect not cave.finished.has(WheelId(1)) and cave.finished.has(WheelId(2))

  // The rules allow that, at market and at a fair.
  play(edit cave, "bo", ["make white c6", "make white c7", "make white c8"])
  play(edit cave, "bo", ["promise 5002 bloomy 7", "promise 5003 bloomy 7"])
  pass_nights(edit cave, 6)
  play(edit cave, "bo", ["sell 5004"])
  expect cave.finished.size() == max_finished_wheels and cave.floor.spots.is_empty()
}
