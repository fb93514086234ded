// A wheel's grade. It's worked out from the wheel's record and a style, and nothing else is given
// to this module, so it can't depend on the owner.
import ./layout { Percent }
import ./life { Condition, Life, age_alike }
import ./molds { Cover, Mold }
import ./styles { Style }

// The points that a wheel loses, out of 100.
pub data Faults { rind: Size, paste: Size, ripeness: Size, shape: Size, cracks: Size, bores: Size }

pub fn Faults.score(self) -> Percent {
  max(100 - @rind - @paste - @ripeness - @shape - @cracks - @bores, 0)
}

const moisture_leeway = 15  // thousandths of the wheel's weight
const ripeness_leeway = 8   // percent of the style's ripeness
const free_samples = 2

pub fn faults(life: Life, style: Style) -> Faults {
  condition = life.condition()
  Faults {
    rind: Mold.all.sum(mold => rind_fault(condition.rind.of(mold), style.rind().of(mold))),
    paste: max((condition.moisture - style.moisture).abs() - moisture_leeway, 0) / 4,
    ripeness: max((percent_ripe(condition, style) - 100).abs() - ripeness_leeway, 0),
    shape: condition.sag,
    cracks: 3 * condition.cracks,
    bores: 3 * max(life.samples() - free_samples, 0),
  }
}

pub fn score(life: Life, style: Style) -> Percent { faults(life, style).score() }

pub fn percent_ripe(condition: Condition, style: Style) -> Int {
  condition.ripeness * 100 / style.ripeness
}

pub fn is_overripe(condition: Condition, style: Style) -> Bool {
  percent_ripe(condition, style) > 100 + ripeness_leeway
}

// A stray mold costs a point for each 1.2% of the rind, and a missing one costs up to 70.
fn rind_fault(cover: Cover, wanted: Cover) -> Size {
  if wanted == 0 { cover / 12 } else { 70 * max(wanted - cover, 0) / wanted }
}

pub fn market_price(life: Life, style: Style) -> Int { style.value * score(life, style) / 100 }

// The style that a wheel fetches most as. If it's worth nothing, it's the usual one for its
// starter.
pub fn best_style(life: Life) -> Style {
  Style.all.max_by(style => (market_price(life, style), style.starter == life.culture, -Int(style)))
    else panic("there are styles")
}

pub proof fn fresh_curd_is_worthless(life: Life, style: Style) {
  require life.days.is_empty()

  claim score(life, style) == 0
}

pub proof fn tenders_make_no_difference(life: Life, other: Life, style: Style) {
  require life.is_like(other)

  claim if life.mornings() returns _ and other.mornings() returns _ {
    faults(life, style) == faults(other, style)
  }

  age_alike(life, other, life.days.size)
}
