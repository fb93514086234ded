// What becomes of a wheel when it leaves the cave.
import ./fairs { Promise }
import ./grading { Faults }
import ./layout { Percent }
import ./life { Life }
import ./makers { Name }
import ./styles { Style }

// A wheel that nobody has taken out goes to market at this age, which frees its shelf.
pub const oldest_age = 60

pub type Outlet = market | fair(day: Int, is_best_in_show: Bool)

pub data Verdict { style: Style, faults: Faults, outlet: Outlet, coins: Int }

pub data FinishedWheel { owner: Name, life: Life, verdict: Verdict }

// Whether it has the record's own grade, as the style that was promised to the fair or that the
// record suits best. No owner comes into that.
pub fn Verdict.follows_from(self, life: Life, promise: Promise?) -> Bool {
  has_its_style = match @outlet {
    :market => @style == grading.best_style(life)
    :fair(_, _) => promise?.style == @style
  }

  has_its_style and @faults == grading.faults(life, @style)
}

pub fn at_market(life: Life) -> Verdict {
  // It pays the style's value times the score, and no other style would pay more.
  claim result.coins == result.style.value * result.faults.score() / 100
  claim every style: Style {
    style.value * grading.score(life, style) / 100 <= result.coins
  }

  style = grading.best_style(life)
  faults = grading.faults(life, style)
  Verdict { style, faults, outlet: :market, coins: grading.market_price(life, style) }
}

// `top_score` is the best of all the wheels at the fair.
pub fn at_fair(life: Life, promise: Promise, top_score: Percent) -> Verdict {
  // It's judged as the style that was promised, and the other entries don't affect its grade.
  claim result.style == promise.style and result.faults == grading.faults(life, promise.style)

  faults = grading.faults(life, promise.style)
  Verdict {
    style: promise.style,
    faults,
    outlet: :fair(promise.fair_day, fairs.is_best_in_show(faults.score(), top_score)),
    coins: fairs.prize(promise, faults.score(), top_score),
  }
}
