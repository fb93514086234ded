// Reads the judges' report as a player would, and checks its words against the wheel's record.
import ./layout { Shelf }
import ./life { Arrival, Care }
import ./molds { Mold }
import ./play { new_cave, pass_nights, play, rewound, say, squeezed }
import ./verdicts

fn in_words(times: Int) -> Text {
  if times == 1 { "once" } else if times == 2 { "twice" } else { "{times} times" }
}

table area(row: Int, bay: Int) -> Str {
  _      | 1..=3   => "in the draft from the door"
  0 or 5 | 11..=12 => "in a damp corner"
  _      | 9..=12  => "toward the back"
  _      | _       => "in the middle of the cave"
}

// All that could truly be said of the care that a wheel had on these days.
fn truths_of_care(cares: [Care]) -> List<Text> {
  var truths = List<Text>()
  ends = [cares[0], cares[cares.size - 1]]
  if ends.all(care => care.wash is not none) {
    times = in_words(cares.count(care => care.wash is not none))
    truths.push("it was washed {times}, which favors red over other molds")
  }

  if ends.all(care => care.is_sampled) {
    times = in_words(cares.count(care => care.is_sampled))
    truths.push("it was sampled {times}, which opens the paste to any blue")
  }

  truths
}

// All that could truly be said of the nights from `first` to `last`.
fn truths_of_nights(life: Life, style: Style, first: Int, last: Int) -> List<Text> {
  var truths = List<Text>()
  days = life.days[first..last + 1]
  (before, after) = (rewound(life, first), rewound(life, last + 1))
  shelf = days[0].shelf
  if days.all(day => day.shelf == shelf) {
    dried = (F64(before.moisture - after.moisture) / 10.0).to_fixed(1)
    ripened = days.sum(day => day.climate.temperature) * 100 / style.ripeness
    truths.push(
      "on {shelf}, {area(shelf.row, shelf.bay)}, it dried {dried}% and ripened {ripened}%"
    )
  }

  for mold in Mold.all {
    (from, to) = (before.rind.of(mold) / 10, after.rind.of(mold) / 10)
    if from < to {
      truths.push("the {mold.coat} spread from {from}% to {to}% of the rind")
    }

    sources = [days[0], days[days.size - 1]].map(day => {
      day.arrivals.filter(arrival => arrival.spores.of(mold) > 0).map(arrival => arrival.source)
    })

    came = "{if style.rind().of(mold) == 0 { "stray" } else { "welcome" }} {mold.name} came"
    for source in sources[0].filter(source => sources[1].has(source)) {
      truths.push(match source {
        :air(wheel, at) => "{came} through the air from #{wheel} on {at}"
        :board(at) => "{came} from the board of {at}"
        :brush => "{came} on the brush"
        :tenders_brush(name) => "{came} on {name}'s brush"
      })
    }
  }

  if after.sag > before.sag and days.all(day => not day.care.is_turned) {
    truths.push("it lay unturned and sagged (-{after.sag - before.sag})")
  }

  if after.cracks - before.cracks == days.size {
    truths.push("dry air cracked it {in_words(days.size)} while it was young")
  }

  if rewound(life, first + 1).ripeness > style.ripeness { truths.push("it went past its peak") }
  truths
}

fn story(report: Str) -> List<Text> {
  (_, remarks) = report.cut_text("What shaped it:\n")
  (remarks else "").lines().map(line => "{line.trim()}")
}

// `line` is like "Days 3-5: it lay unturned and sagged (-9)."
fn is_true(line: Str, life: Life, style: Style) -> Bool {
  (when, some(what)) = line.trim_suffix(".").cut_text(": ") else return false
  named = when.trim_prefix("Days ").trim_prefix("Day ").split('-').filter_map(day => day.to_int())
  (first, last) = (named[0] - life.made_on, named[named.size - 1] - life.made_on)
  cares = life.days.map(day => day.care) + [life.care_today]
  truths_of_care(cares[first..last + 1]).has(what)
    or (last < life.days.size and truths_of_nights(life, style, first, last).has(what))
}

// `line` ends like "(-9)."
fn cost_in(line: Str) -> Int {
  (_, points) = line.trim_suffix(").").cut_text("(-")
  points?.to_int() else panic("a sag has a cost")
}

// What could truly be said of the sags that these lines give no days for.
fn truth_of_other_sags(lines: [Text], life: Life) -> Text {
  named = lines.filter(line => line.contains("unturned"))
  nights = List.filled_by(life.days.size, at => rewound(life, at + 1).sag > rewound(life, at).sag)
  times = nights.chunks_by(has_sagged => has_sagged).count(run => run[0]) - named.size
  points = life.condition().sag - named.sum(line => cost_in(line))
  "Besides these, it sagged {in_words(times)} (-{points})."
}

// Some days on one shelf, with care on the first. A few of these make a long and varied life.
type Nights = Int where 1 <= it <= 9
data Spell { shelf: Shelf, nights: Nights, care: Care, arrival: Arrival? }
type Spells = List<Spell> where it.size <= 8

test "every remark in a report is true of the days that it names" (
  culture: Mold?,
  made_on: u16,
  spells: Spells,
  care_today: Care,
  style: Style,
) {
  var life = Life { culture, made_on }
  for spell in spells {
    life.care_today = spell.care
    arrivals: List<Arrival> = if spell.arrival is some(arrival) { [arrival] } else { [] }
    for _ in 0..spell.nights {
      life.end_day(spell.shelf, spell.shelf.bare_climate(), arrivals)
    }
  }

  life.care_today = care_today
  verdict = verdicts.Verdict { ..verdicts.at_market(life), style }
  lines = story(full(WheelId(1), FinishedWheel { owner: "ann", life, verdict }))
  expect spells.is_empty() or not lines.is_empty()
  for line in lines {
    expect is_true(line, life, style) or line == truth_of_other_sags(lines, life)
  }
}

test "the judges and the diary tell air, board and brush apart, and date the washing" {
  var cave = new_cave()
  play(edit cave, "ann", ["make blue f5"])
  play(edit cave, "bo", ["make white a11"])
  pass_nights(edit cave, 6)
  play(edit cave, "ann", ["make plain a12"])
  pass_nights(edit cave, 2)
  play(edit cave, "ann", ["wash 1", "wash 3"])
  pass_nights(edit cave, 2)
  play(edit cave, "ann", ["rinse", "wash 3"])
  pass_nights(edit cave, 2)

  lines = story(say(edit cave, "ann", "sell 3"))
  expect lines.filter(line => line.contains(" came ") or line.contains(" washed ")) == [
    "Days 7-12: stray white came through the air from #2 on A11.",
    "Days 7-8: stray grey came from the board of A12.",
    "Day 9: stray blue came on the brush.",
    "Days 9-11: it was washed twice, which favors red over other molds.",
  ]
  expect squeezed(say(edit cave, "bo", "diary 3"))[3]
    == "9 A12 14C 99% washed grey from the board; white+grey by air from #2; blue from the brush"
}

// The report on a wheel that was turned every fourth day, which is a day too late.
fn report_on_sagging_wheel(sold_on: Int) -> Text {
  var cave = new_cave()
  play(edit cave, "ann", ["make grey c10"])
  pass_nights(edit cave, 4)
  while cave.today < sold_on {
    play(edit cave, "ann", ["turn 1"])
    pass_nights(edit cave, 4)
  }

  say(edit cave, "ann", "sell 1")
}

fn days_of_sags(report: Str) -> List<Text> {
  story(report).filter(line => line.contains("unturned")).map(line => "{line.cut(':').0}")
}

test "a report names four sags, and ends with the count and cost of the others" {
  (sold_on, marks, others) = each(
    (29, "Marks: 84 (shape -16).", "3 times (-6)"),
    (25, "shape -14", "twice (-4)"),
    (21, "shape -12", "once (-2)"),
  )
  report = report_on_sagging_wheel(sold_on)
  expect report.contains(marks)
  expect days_of_sags(report) == ["Day 4", "Day 8", "Day 12", "Day 16"]
  expect report.lines().last() == "  Besides these, it sagged {others}."
}

test "a report that names every sag speaks of no others" {
  report = report_on_sagging_wheel(17)
  expect report.contains("shape -10") and not report.contains("Besides")
  expect days_of_sags(report) == ["Day 4", "Day 8", "Day 12", "Day 16"]
}

// The nights from each turn to the next.
type Rests = List<Nights> where it.size <= 15

test "the sags in a report add up to the mark for shape" (shelf: Shelf, rests: Rests) {
  var life = Life { culture: none, made_on: 1 }, sags = 0
  for nights in rests {
    sag_before = life.condition().sag
    life.care_today.is_turned = true
    for _ in 0..nights { life.end_day(shelf, shelf.bare_climate(), []) }
    if life.condition().sag > sag_before { sags += 1 }
  }

  verdict = verdicts.at_market(life)
  lines = story(full(WheelId(1), FinishedWheel { owner: "ann", life, verdict }))
  told = lines.filter(line => line.contains("sagged"))
  expect told.sum(line => cost_in(line)) == verdict.faults.shape
  expect told.size == min(sags, 5)
  if sags > 4 {
    expect lines[lines.size - 1].starts_with("Besides these, it sagged {in_words(sags - 4)} (-")
  }
}
