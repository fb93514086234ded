// What becomes of a wheel when it leaves the cave.
import ./grading { Faults }
import ./life { Life }
import ./makers { Name }
import ./styles { Style }

// A wheel that nobody has taken out goes to market at this age, which frees its shelf.
pub const oldest_age = 60

pub type Outlet = market

pub data Verdict { style: Style, faults: Faults, outlet: Outlet, coins: Int }

pub data FinishedWheel { owner: Name, life: Life, verdict: Verdict }

pub fn at_market(life: Life) -> Verdict {
  style = grading.best_style(life)
  faults = grading.faults(life, style)
  Verdict { style, faults, outlet: :market, coins: grading.market_price(life, style) }
}
