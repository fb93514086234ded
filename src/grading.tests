import ./floor { WheelId }
import ./play { age, new_cave, pass_nights, play, say }

// One good way to make each style, with Bo's wheels as neighbors. styles.tests tries the recipes.
fn cooked(style: Style) -> Life {
  var cave = new_cave()
  match style {
    :bloomy => {
      play(edit cave, "ann", ["make white c6"])
      age(edit cave, 14)
    }
    :blue => {
      play(edit cave, "ann", ["make blue c5", "sample 1"])
      age(edit cave, 21)
    }
    :washed => {
      play(edit cave, "ann", ["make red a11", "scrub 1"])
      for _ in 0..6 {
        play(edit cave, "ann", ["rinse", "wash 1"])
        age(edit cave, 3)
      }
    }
    :tomme => {
      play(edit cave, "ann", ["make grey a9"])
      age(edit cave, 26)
    }
    :alpine => {
      play(edit cave, "ann", ["make plain c4"])
      age(edit cave, 9)
      play(edit cave, "ann", ["move 1 c1"])
      age(edit cave, 29)
    }
    :marbled => {
      play(edit cave, "ann", ["make blue c6"])
      play(edit cave, "bo", ["make white c5"])
      age(edit cave, 18)
    }
    :harlequin => {
      play(edit cave, "ann", ["make red c9"])
      play(edit cave, "bo", ["make white c8", "make grey c10"])
      play(edit cave, "ann", ["wash 1"])
      age(edit cave, 20)
    }
  }

  cave.life(WheelId(1))
}

test "each style can be made into a fine wheel, which is a poor one of any other style" {
  style = each(Style.all)
  life = cooked(style)
  expect score(life, style) >= 80 and best_style(life) == style
  expect Style.all.all(other => other == style or score(life, other) < 60)
}

test "neglect, a stray mold and too many samples each cost points" {
  var cave = new_cave()
  play(edit cave, "ann", ["make white c6"])
  play(edit cave, "bo", ["make blue c5"])
  for _ in 0..3 {
    play(edit cave, "ann", ["sample 1", "sample 1"])
    pass_nights(edit cave, 2)
  }

  age(edit cave, 8)
  expect faults(cave.life(WheelId(1)), :bloomy)
    == Faults { rind: 14, paste: 1, ripeness: 0, shape: 9, cracks: 0, bores: 3 }
}

test "only its owner may sample a wheel, and learns how it would do" {
  var cave = new_cave()
  play(edit cave, "ann", ["make white c6"])
  expect say(edit cave, "ann", "sample 1").contains("As bloomy, it's 0% ripe")
  age(edit cave, 14)
  expect say(edit cave, "bo", "sample 1") fails :not_your_wheel
  expect say(edit cave, "ann", "sample 1") == """
    You draw a plug from #1. The paste is supple and creamy. It tastes of sweet butter and field mushrooms.
    As bloomy, it's 100% ripe, and its moisture is 49% (ideally 49%).
    Today it would score 100, without a fault.
    """
  expect say(edit cave, "ann", "sample 1 blue").contains("score 0 (rind -148, ")
}
