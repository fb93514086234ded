// The judges' report on a finished wheel.
import ./floor { WheelId }
import ./layout { Percent }
import ./molds { Molds }
import ./verdicts { FinishedWheel }
import ./wording

pub fn headline(wheel: WheelId, finished: FinishedWheel) -> Text {
  verdict = finished.verdict
  outcome = match verdict.outlet {
    :market => "sold at market"
  }

  grade = "scored {verdict.faults.score()} as {verdict.style.name}"
  "#{wheel} {grade}: {outcome}, for {verdict.coins.with_noun("coin", "coins")}."
}

pub fn full(wheel: WheelId, finished: FinishedWheel) -> Text {
  FinishedWheel { owner, life, verdict } = finished
  condition = life.condition()
  age = life.days.size.with_noun("day", "days")
  lines: List<Text> = [
    headline(wheel, finished),
    "Made by {owner} on day {life.made_on}, and aged {age}. {opinion(verdict.faults.score())}",
    "The wheel is {wording.shape(condition)}. {rind(condition.rind)}",
    wording.tasting(condition),
    "Marks: {wording.marks(verdict.faults)}.",
  ]
  lines.join("\n")
}

table opinion(score: Percent) -> Str {
  95..=100 => "The judges go back for more."
  85..=94  => "A fine example."
  70..=84  => "A good cheese, with something to mend."
  50..=69  => "Honest, but some way from the style."
  25..=49  => "The judges chew for a long time."
  else     => "The judges ask for water."
}

fn rind(growth: Molds) -> Text {
  coats = growth.visible().map(mold => "{mold.coat} ({wording.percent(growth.of(mold))})")
  if coats.is_empty() { "Its rind is bare." } else { "It wears {wording.listed(coats)}." }
}
