// The rind molds, and how they grow.
import ./layout { Celsius, Climate, Percent }

// `vigor` is how much a mold grows in a night, in percent, on a bare rind in its favorite air.
pub table Mold | temperature: Celsius | humidity: Percent | vigor: Percent | coat: Str {
  white        | 10                   | 87                | 75             | "white bloom"
  blue         | 9                    | 88                | 55             | "blue mold"
  red          | 13                   | 93                | 15             | "red smear"
  grey         | 12                   | 94                | 60             | "grey fur"
}

// How much of a surface a mold covers, in thousandths.
pub const whole = 1000
pub type Cover = Int where 0 <= it <= whole

// What lives on a rind, a board or a brush.
pub data Molds { white: Cover = 0, blue: Cover = 0, red: Cover = 0, grey: Cover = 0 }

pub fn Molds.of(self, mold: Mold) -> Cover {
  match mold {
    :white => @white
    :blue => @blue
    :red => @red
    :grey => @grey
  }
}

pub fn each_mold(cover: fn(Mold) -> Cover) -> Molds {
  Molds { white: cover(:white), blue: cover(:blue), red: cover(:red), grey: cover(:grey) }
}

pub fn Molds.total(self) -> Int { @white + @blue + @red + @grey }

pub const visible_cover = 50

// The molds that a person would notice, the largest first.
pub fn Molds.visible(self) -> List<Mold> {
  Mold.all.filter(mold => @of(mold) >= visible_cover).sorted_by(mold => -@of(mold))
}

pub fn Molds.share(self, percent: Percent) -> Molds {
  claim every mold: Mold { result.of(mold) <= @of(mold) }

  each_mold(mold => @of(mold) * percent / 100)
}

// Puts two growths on one surface. If they don't fit, every mold gives way in proportion.
pub fn Molds.crowded_with(self, other: Molds) -> Molds {
  claim every mold: Mold { result.of(mold) <= @of(mold) + other.of(mold) }

  wanted = max(@total() + other.total(), whole)
  each_mold(mold => (@of(mold) + other.of(mold)) * whole / wanted)
}

// A wash takes off most of every mold but the red smear, which lives on brine.
pub fn Molds.washed(self) -> Molds {
  claim every mold: Mold { result.of(mold) <= @of(mold) }

  Molds { ..@share(40), red: @red }
}

// How well the air suits a mold.
pub fn Mold.comfort(self, climate: Climate) -> Percent {
  too_warm_or_cold = (climate.temperature - @temperature).abs()
  too_damp_or_dry = (climate.humidity - @humidity).abs()
  max(100 - 8 * too_warm_or_cold - 4 * too_damp_or_dry, 0)
}

// What survives a night on a rind. The rest dies back, which makes room for newcomers.
const survival = 95

// A rind after one night, in which each mold grows by `pace` percent of itself, less as the rind
// fills up.
pub fn Molds.grown(self, pace: fn(Mold) -> Percent) -> Molds {
  claim every mold: Mold {
    if result.of(mold) > 0 { @of(mold) > 0 }
  }

  bare = max(whole - @total(), 0)
  growth = each_mold(mold => @of(mold) * pace(mold) * bare / (100 * whole))
  @share(survival).crowded_with(growth)
}
