// The judges' report on a finished wheel.
import ./fairs
import ./floor { WheelId }
import ./layout { Percent }
import ./life { Life, Source }
import ./molds { Molds }
import ./periods { Period }
import ./styles { Style }
import ./verdicts { FinishedWheel }
import ./wording

pub fn headline(wheel: WheelId, finished: FinishedWheel) -> Text {
  verdict = finished.verdict
  outcome = match verdict.outlet {
    :market => "sold at market"
    :fair(day, is_best_in_show) => {
      ribbon = fairs.ribbon(verdict.faults.score())?.name else "no ribbon"
      "{ribbon}{if is_best_in_show { " and best in show" } else { "" }} at the {fairs.title(day)}"
    }
  }

  grade = "scored {verdict.faults.score()} as {verdict.style.name}"
  "#{wheel} {grade}: {outcome}, for {verdict.coins.with_noun("coin", "coins")}."
}

pub fn full(wheel: WheelId, finished: FinishedWheel) -> Text {
  FinishedWheel { owner, life, verdict } = finished
  condition = life.condition()
  age = life.days.size.with_noun("day", "days")
  lines: List<Text> = [
    headline(wheel, finished),
    "Made by {owner} on day {life.made_on}, and aged {age}. {opinion(verdict.faults.score())}",
    "The wheel is {wording.shape(condition)}. {rind(condition.rind)}",
    wording.tasting(condition),
    wording.against_style(condition, verdict.style),
    "Marks: {wording.marks(verdict.faults)}.",
    "What shaped it:",
  ]
  var story = periods.of(life, verdict.style).map(period => remark(period, life, verdict.style))
  sags = periods.other_sags(life)
  if not sags.is_empty() {
    points = sags.sum(sag => sag.sag_points())
    story.push("  Besides these, it sagged {wording.times(sags.size)} (-{points}).")
  }

  (lines + story).join("\n")
}

table opinion(score: Percent) -> Str {
  95..=100 => "The judges go back for more."
  85..=94  => "A fine example."
  70..=84  => "A good cheese, with something to mend."
  50..=69  => "Honest, but some way from the style."
  25..=49  => "The judges chew for a long time."
  else     => "The judges ask for water."
}

fn rind(growth: Molds) -> Text {
  coats = growth.visible().map(mold => "{mold.coat} ({wording.percent(growth.of(mold))})")
  if coats.is_empty() { "Its rind is bare." } else { "It wears {wording.listed(coats)}." }
}

fn remark(period: Period, life: Life, style: Style) -> Text {
  what = match period.influence {
    :stayed(shelf, lost, gained) => {
      changes = "dried {lost / 10}.{lost % 10}% and ripened {gained * 100 / style.ripeness}%"
      "on {shelf}, {wording.place(shelf)}, it {changes}"
    }
    :caught(mold, source) => {
      welcome = if style.rind().of(mold) > 0 { "welcome" } else { "stray" }
      "{welcome} {mold.name} came {route(source)}"
    }
    :spread(mold, from, to) => {
      "the {mold.coat} spread from {wording.percent(from)} to {wording.percent(to)} of the rind"
    }
    :washed(times) => "it was washed {wording.times(times)}, which favors red over other molds"
    :bored(times) => "it was sampled {wording.times(times)}, which opens the paste to any blue"
    :sagged(points) => "it lay unturned and sagged (-{points})"
    :cracked(times) => "dry air cracked it {wording.times(times)} while it was young"
    :overripened => "it went past its peak"
  }

  (first, last) = (life.made_on + period.span.first, life.made_on + period.span.last)
  if first == last { "  Day {first}: {what}." } else { "  Days {first}-{last}: {what}." }
}

fn route(source: Source) -> Text {
  match source {
    :air(wheel, shelf) => "through the air from #{wheel} on {shelf}"
    :board(shelf) => "from the board of {shelf}"
    :brush => "on the brush"
    :tenders_brush(tender) => "on {tender}'s brush"
  }
}
