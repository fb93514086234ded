import ./floor { WheelId }
import ./life { Arrival }
import ./molds { Molds }
import ./play { new_cave, pass_nights, play, rewound, say }
import ./state { State }

// Checks a period against the record, without any of the code that found it.
fn really_happened(period: Period, life: Life, style: Style) -> Bool {
  Span { first, last } = period.span
  if period.influence is :bored(times) {
    cares = life.days.map(day => day.care) + [life.care_today]
    return cares[first].is_sampled
      and cares[last].is_sampled
      and cares[first..last + 1].count(care => care.is_sampled) == times
  }

  days = life.days[first..last + 1]
  (before, after) = (rewound(life, first), rewound(life, last + 1))
  match period.influence {
    :stayed(shelf, lost, gained) => days.all(day => day.shelf == shelf)
      and lost == before.moisture - after.moisture
      and gained == days.sum(day => day.climate.temperature)
    :caught(mold, source) => [first, last].all(at => {
      life.days[at].arrivals.any(each => each.source == source and each.spores.of(mold) > 0)
    })
    :spread(mold, from, to) => before.rind.of(mold) == from < to == after.rind.of(mold)
    :washed(times) => days.count(day => day.care.wash is not none) == times
      and [first, last].all(at => life.days[at].care.wash is not none)
    :sagged(points) =>
      days.all(day => not day.care.is_turned) and after.sag - before.sag == points > 0
    :cracked(times) => days.all(day => day.climate.humidity < 80)
      and after.cracks - before.cracks == times == days.size
    :overripened => rewound(life, first + 1).ripeness > style.ripeness
    :bored(_) => false
  }
}

test "whatever its record, all that the judges say of a wheel happened" (life: Life, style: Style) {
  periods = of(life, style)
  for period in periods { expect really_happened(period, life, style) }

  // They don't pass over damage, or a mold that shows.
  condition = life.condition()
  expect periods.any(period => period.influence is :sagged(_)) == (condition.sag > 0)
  expect periods.any(period => period.influence is :cracked(_)) == (condition.cracks > 0)
  for mold in condition.rind.visible() {
    is_traced = periods.any(period => period.influence is :caught(caught, _) and caught == mold)
    expect is_traced or life.mornings().all(morning => morning.rind.of(mold) > 0)
  }
}

test "the judges tell the story of a wheel with an eventful life" {
  var cave = new_cave()
  play(edit cave, "bo", ["make blue c5"])
  pass_nights(edit cave, 4)
  play(edit cave, "ann", ["make white c1"])
  pass_nights(edit cave, 2)
  play(edit cave, "ann", ["move 2 c6", "sample 2"])
  pass_nights(edit cave, 4)
  for _ in 0..7 {
    play(edit cave, "ann", ["turn 2"])
    pass_nights(edit cave, 2)
  }

  expect say(edit cave, "ann", "sell 2") == """
    #2 scored 85 as marbled: sold at market, for 76 coins.
    Made by ann on day 5, and aged 20 days. A fine example.
    The wheel is a little lopsided, with 2 cracks. It wears white bloom (59%) and blue mold (39%).
    The paste is supple and creamy. It tastes of sweet butter, field mushrooms and black pepper.
    As marbled, it's 107% ripe, and its moisture is 47% (ideally 48%).
    Marks: 85 (shape -9, cracks -6).
    What shaped it:
      Days 5-6: on C1, in the draft from the door, it dried 2.5% and ripened 7%.
      Days 5-6: dry air cracked it twice while it was young.
      Days 7-24: on C6, in the middle of the cave, it dried 10.5% and ripened 100%.
      Days 7-10: welcome blue came through the air from #1 on C5.
      Day 7: it was sampled once, which opens the paste to any blue.
      Days 8-12: the white bloom spread from 11% to 65% of the rind.
      Days 8-10: it lay unturned and sagged (-9).
      Days 10-14: the blue mold spread from 4% to 23% of the rind.
    """
}

test "a mold that was washed off and caught again is traced to its second source" {
  var cave = new_cave()
  play(edit cave, "bo", ["make blue c4"])
  pass_nights(edit cave, 8)
  play(edit cave, "ann", ["make plain c5"])
  pass_nights(edit cave, 4)
  play(edit cave, "ann", ["move 2 f5"])
  for _ in 0..7 {
    play(edit cave, "ann", ["rinse", "wash 2"])
    pass_nights(edit cave, 1)
  }

  expect say(edit cave, "ann", "look 2").contains("Rind: clean.")
  play(edit cave, "bo", ["make blue f4"])
  pass_nights(edit cave, 14)
  expect say(edit cave, "ann", "sell 2").lines().filter(line => line.contains(" came "))
    == ["  Days 20-26: welcome blue came through the air from #3 on F4."]
}

test "a starter that was washed off and caught again is traced too" {
  var cave = new_cave()
  play(edit cave, "ann", ["make blue c9"])
  for _ in 0..6 {
    play(edit cave, "ann", ["rinse", "wash 1"])
    pass_nights(edit cave, 1)
  }

  expect say(edit cave, "ann", "look 1").contains("Rind: clean.")
  play(edit cave, "ann", ["move 1 f5"])
  play(edit cave, "bo", ["make blue f4"])
  pass_nights(edit cave, 14)
  expect say(edit cave, "ann", "sell 1").contains("blue came through the air from #2 on F4.")
}

// It's day 21. Ann's #3 caught blue from #1, and she has washed that down to 1% on C9.
fn cave_with_faded_blue() -> State {
  var cave = new_cave()
  play(edit cave, "bo", ["make blue a5", "make blue f5"])
  pass_nights(edit cave, 14)
  play(edit cave, "ann", ["make plain b5"])
  pass_nights(edit cave, 3)
  play(edit cave, "ann", ["move 3 c9"])
  for _ in 18..=20 {
    play(edit cave, "ann", ["rinse", "scrub 3", "wash 3"])
    pass_nights(edit cave, 1)
  }

  expect say(edit cave, "ann", "look 3").contains("Rind: 1% blue.")
  cave
}

test "a mold that was washed down and came back from a new neighbor is traced to both" {
  var cave = cave_with_faded_blue()
  play(edit cave, "ann", ["move 3 e5"])
  pass_nights(edit cave, 9)

  report = say(edit cave, "ann", "sell 3")
  expect report.starts_with("#3 scored 33 as blue")
  expect report.lines().filter(line => line.contains(" came ")) == [
    "  Days 15-17: welcome blue came through the air from #1 on A5.",
    "  Days 21-22: welcome blue came through the air from #2 on F5.",
  ]
}

test "a mold that was washed down and grew back by itself has one source" {
  var cave = cave_with_faded_blue()
  for _ in 21..=39 {
    play(edit cave, "ann", ["scrub 3"])
    pass_nights(edit cave, 1)
  }

  report = say(edit cave, "ann", "sell 3")
  expect report.starts_with("#3 scored 8 as ")
  expect report.lines().filter(line => line.contains(" came "))
    == ["  Days 15-17: welcome blue came through the air from #1 on A5."]
}

// Who brought most of a mold from the morning `since` until it showed. A tie goes to the source
// that's first in those days of the diary.
fn main_source(life: Life, covers: [Cover], mold: Mold, since: Int) -> Period? {
  var entries = List<(Int, Source, Int)>()
  for at in since..life.days.size {
    if covers[at] >= 50 { break }
    for each in life.days[at].arrivals { entries.push((at, each.source, each.spores.of(mold))) }
  }

  var best: Period? = none, most = 0
  for (_, source, _) in entries {
    own = entries.filter(((_, from, spores)) => from == source and spores > 0)
    total = own.sum(((_, _, spores)) => spores)
    if total <= most { continue }
    most = total
    span = Span { first: own[0].0, last: own[own.size - 1].0 }
    best = Period { span, influence: :caught(mold, source) }
  }

  best
}

// Follows a mold from morning to morning, by the rule in NOTES.md.
fn sources_due(life: Life, mold: Mold) -> List<Period> {
  covers = life.mornings().map(morning => morning.rind.of(mold))
  if covers[life.days.size] < 12 { return [] }

  var first: Period? = none, second: Period? = none
  for at, cover in covers {
    if cover == 0 {
      first = main_source(life, covers, mold, at)
      second = none
    } else if at > 0 and covers[at - 1] >= 50 and cover < 50 {
      second = main_source(life, covers, mold, at)
    }
  }

  [first, second].filter_map(period => period)
}

const c5 = Shelf { row: 2, bay: 5 }

const carriers: List<Source> = [
  :board(c5),
  :air(WheelId(1), Shelf { row: 1, bay: 5 }),
  :air(WheelId(2), Shelf { row: 3, bay: 5 }),
]

// Doses are few and small, so that sources tie, and a mold shows and fades several times.
table Dose | spores: Molds {
  nothing  | Molds {}
  trace    | Molds { blue: 2 }
  puff     | Molds { blue: 10, white: 2 }
  cloud    | Molds { blue: 25 }
  other    | Molds { white: 25, red: 2 }
}

type Few = Int where 0 <= it <= 4

// Some nights of catching a dose from each carrier, and then some of being washed.
data Bout { doses: [Dose; 3], nights: Few, washes: Few }
type Bouts = List<Bout> where it.size <= 6

test "the judges name just the sources that are due" (culture: Mold?, bouts: Bouts) {
  var life = Life { culture, made_on: 1 }
  for bout in bouts {
    arrivals = List
      .filled_by(3, at => Arrival { source: carriers[at], spores: bout.doses[at].spores })
      .filter(arrival => arrival.spores.total() > 0)
    for night in 0..bout.nights + bout.washes {
      if night >= bout.nights { life.care_today.wash = Molds {} }
      life.end_day(c5, c5.bare_climate(), if night < bout.nights { arrivals } else { [] })

      periods = of(life, :blue)
      for mold in Mold.all {
        named = periods.filter(period => period.influence is :caught(caught, _) and caught == mold)
        expect named == sources_due(life, mold)
      }
    }
  }
}

test "a starter that was washed down and came back is traced to what brought it back" {
  var cave = new_cave()
  play(edit cave, "bo", ["make blue f4"])
  pass_nights(edit cave, 14)
  play(edit cave, "ann", ["make blue c9", "wash 2"])
  pass_nights(edit cave, 1)
  play(edit cave, "ann", ["move 2 f5"])
  pass_nights(edit cave, 9)
  expect say(edit cave, "ann", "sell 2").lines().filter(line => line.contains(" came "))
    == ["  Day 16: welcome blue came through the air from #1 on F4."]
}
