import ./play { new_cave, pass_nights, play, say }
import ./state { State }

// The wheel as it was on the morning of its day `at`.
fn rewound(life: Life, at: Int) -> Condition {
  Life { ..life, days: copy life.days[..at] }.condition()
}

// Checks a period against the record, without any of the code that found it.
fn really_happened(period: Period, life: Life, style: Style) -> Bool {
  Span { first, last } = period.span
  if period.influence is :bored(times) {
    cares = life.days.map(day => day.care) + [life.care_today]
    return cares[first].is_sampled
      and cares[last].is_sampled
      and cares[first..last + 1].count(care => care.is_sampled) == times
  }

  days = life.days[first..last + 1]
  (before, after) = (rewound(life, first), rewound(life, last + 1))
  match period.influence {
    :stayed(shelf, lost, gained) => days.all(day => day.shelf == shelf)
      and lost == before.moisture - after.moisture
      and gained == days.sum(day => day.climate.temperature)
    :caught(mold, source) => [first, last].all(at => {
      life.days[at].arrivals.any(each => each.source == source and each.spores.of(mold) > 0)
    })
    :spread(mold, from, to) => before.rind.of(mold) == from < to == after.rind.of(mold)
    :washed(times) => days.count(day => day.care.wash is not none) == times
      and [first, last].all(at => life.days[at].care.wash is not none)
    :sagged(points) =>
      days.all(day => not day.care.is_turned) and after.sag - before.sag == points > 0
    :cracked(times) => days.all(day => day.climate.humidity < 80)
      and after.cracks - before.cracks == times == days.size
    :overripened => rewound(life, first + 1).ripeness > style.ripeness
    :bored(_) => false
  }
}

test "whatever its record, all that the judges say of a wheel happened" (life: Life, style: Style) {
  periods = of(life, style)
  for period in periods { expect really_happened(period, life, style) }

  // They don't pass over damage, or a mold that shows.
  condition = life.condition()
  expect periods.any(period => period.influence is :sagged(_)) == (condition.sag > 0)
  expect periods.any(period => period.influence is :cracked(_)) == (condition.cracks > 0)
  for mold in condition.rind.visible() {
    is_traced = periods.any(period => period.influence is :caught(caught, _) and caught == mold)
    expect is_traced or life.mornings().all(morning => morning.rind.of(mold) > 0)
  }
}

test "the judges tell the story of a wheel with an eventful life" {
  var cave = new_cave()
  play(edit cave, "bo", ["make blue c5"])
  pass_nights(edit cave, 4)
  play(edit cave, "ann", ["make white c1"])
  pass_nights(edit cave, 2)
  play(edit cave, "ann", ["move 2 c6", "sample 2"])
  pass_nights(edit cave, 4)
  for _ in 0..7 {
    play(edit cave, "ann", ["turn 2"])
    pass_nights(edit cave, 2)
  }

  expect say(edit cave, "ann", "sell 2") == """
    #2 scored 85 as marbled: sold at market, for 76 coins.
    Made by ann on day 5, and aged 20 days. A fine example.
    The wheel is a little lopsided, with 2 cracks. It wears white bloom (59%) and blue mold (39%).
    The paste is supple and creamy. It tastes of sweet butter, field mushrooms and black pepper.
    As marbled, it's 107% ripe, and its moisture is 47% (ideally 48%).
    Marks: 85 (shape -9, cracks -6).
    What shaped it:
      Days 5-6: on C1, in the draft from the door, it dried 2.5% and ripened 7%.
      Days 5-6: dry air cracked it twice while it was young.
      Days 7-24: on C6, in the middle of the cave, it dried 10.5% and ripened 100%.
      Days 7-10: welcome blue came through the air from #1 on C5.
      Day 7: it was sampled once, which opens the paste to any blue.
      Days 8-12: the white bloom spread from 11% to 65% of the rind.
      Days 8-10: it lay unturned and sagged (-9).
      Days 10-14: the blue mold spread from 4% to 23% of the rind.
    """
}

test "a mold that was washed off and caught again is traced to its second source" {
  var cave = new_cave()
  play(edit cave, "bo", ["make blue c4"])
  pass_nights(edit cave, 8)
  play(edit cave, "ann", ["make plain c5"])
  pass_nights(edit cave, 4)
  play(edit cave, "ann", ["move 2 f5"])
  for _ in 0..7 {
    play(edit cave, "ann", ["rinse", "wash 2"])
    pass_nights(edit cave, 1)
  }

  expect say(edit cave, "ann", "look 2").contains("Rind: clean.")
  play(edit cave, "bo", ["make blue f4"])
  pass_nights(edit cave, 14)
  expect say(edit cave, "ann", "sell 2").lines().filter(line => line.contains(" came "))
    == ["  Days 20-26: welcome blue came through the air from #3 on F4."]
}

test "a starter that was washed off and caught again is traced too" {
  var cave = new_cave()
  play(edit cave, "ann", ["make blue c9"])
  for _ in 0..6 {
    play(edit cave, "ann", ["rinse", "wash 1"])
    pass_nights(edit cave, 1)
  }

  expect say(edit cave, "ann", "look 1").contains("Rind: clean.")
  play(edit cave, "ann", ["move 1 f5"])
  play(edit cave, "bo", ["make blue f4"])
  pass_nights(edit cave, 14)
  expect say(edit cave, "ann", "sell 1").contains("blue came through the air from #2 on F4.")
}

// It's day 21. Ann's #3 caught blue from #1, and she has washed that down to 1% on C9.
fn cave_with_faded_blue() -> State {
  var cave = new_cave()
  play(edit cave, "bo", ["make blue a5", "make blue f5"])
  pass_nights(edit cave, 14)
  play(edit cave, "ann", ["make plain b5"])
  pass_nights(edit cave, 3)
  play(edit cave, "ann", ["move 3 c9"])
  for _ in 18..=20 {
    play(edit cave, "ann", ["rinse", "scrub 3", "wash 3"])
    pass_nights(edit cave, 1)
  }

  expect say(edit cave, "ann", "look 3").contains("Rind: 1% blue.")
  cave
}

test "a mold that was washed down and came back from a new neighbor is traced to both" {
  var cave = cave_with_faded_blue()
  play(edit cave, "ann", ["move 3 e5"])
  pass_nights(edit cave, 9)

  report = say(edit cave, "ann", "sell 3")
  expect report.starts_with("#3 scored 33 as blue")
  expect report.lines().filter(line => line.contains(" came ")) == [
    "  Days 15-17: welcome blue came through the air from #1 on A5.",
    "  Days 21-22: welcome blue came through the air from #2 on F5.",
  ]
}

test "a mold that was washed down and grew back by itself has one source" {
  var cave = cave_with_faded_blue()
  for _ in 21..=39 {
    play(edit cave, "ann", ["scrub 3"])
    pass_nights(edit cave, 1)
  }

  report = say(edit cave, "ann", "sell 3")
  expect report.starts_with("#3 scored 8 as ")
  expect report.lines().filter(line => line.contains(" came "))
    == ["  Days 15-17: welcome blue came through the air from #1 on A5."]
}
