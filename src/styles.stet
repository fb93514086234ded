// The styles that a wheel can be judged as.
import ./molds { Mold, Molds }

// `value` is what a faultless wheel fetches at market, in coins.
pub table Style | starter: Mold? | moisture: Int | ripeness: Int | value: Int {
  bloomy        | :white         | 490           | 140           | 50
  blue          | :blue          | 450           | 200           | 70
  washed        | :red           | 535           | 235           | 70
  tomme         | :grey          | 470           | 310           | 80
  alpine        | none           | 355           | 290           | 110
  marbled       | :blue          | 480           | 180           | 90
  harlequin     | :red           | 515           | 240           | 120
}

// The least cover of each mold that the style calls for. Any other mold is a fault.
pub fn Style.rind(self) -> Molds {
  match self {
    :bloomy => Molds { white: 800 }
    :blue => Molds { blue: 800 }
    :washed => Molds { red: 800 }
    :tomme => Molds { grey: 800 }
    :alpine => Molds {}
    :marbled => Molds { white: 350, blue: 350 }
    :harlequin => Molds { white: 200, red: 200, grey: 200 }
  }
}

pub table recipe(style: Style) -> Str {
  :bloomy    => "White, in the middle of the cave, for 14 days."
  :blue      => "Blue, at bay 4 or 5, for 21 days. Neighbors' damp and a sample help it."
  :washed    => "Red, toward the back, for 18 days. Wash it every third day."
  :tomme     => "Grey, toward the back, for 26 days."
  :alpine    => "Plain, at bays 4 to 8, for 38 days. At 9 days old, move it to bay 1. Wash off strays."
  :marbled   => "Blue, at bays 4 to 8, for 18 days, with a new white wheel one bay nearer the door."
  :harlequin => "Red, at bay 6 or 7, for 20 days, with a new grey wheel one bay nearer the door and a new white one a bay further back. Wash it on its first day only."
}
