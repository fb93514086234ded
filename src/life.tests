// A wheel that has spent this many nights in one climate, and was turned on every `turns`th day.
fn aged(culture: Mold?, nights: Int, climate: Climate, turns: Int = 1) -> Life {
  var life = Life { culture, made_on: 1 }
  for night in 0..nights {
    life.care_today.is_turned = night % turns == 0
    life.end_day(Shelf { row: 0, bay: 1 }, climate, [])
  }

  life
}

const drafty = Climate { temperature: 7, humidity: 77 }
const mild = Climate { temperature: 10, humidity: 86 }
const damp = Climate { temperature: 14, humidity: 96 }

test "a mold thrives in the air that it likes" {
  expect aged(:white, 10, mild).condition().rind.white > 800
  expect aged(:white, 10, drafty).condition().rind.white < 500
  expect aged(none, 10, mild).condition().rind == Molds {}
}

test "a young wheel dries and cracks in the draft, and ripens faster at the back" {
  (front, back) = (aged(none, 10, drafty).condition(), aged(none, 10, damp).condition())
  expect front.moisture < back.moisture and front.ripeness < back.ripeness
  expect front.cracks > 0 and back.cracks == 0
}

test "only air under 80% cracks a wheel, and a crack helps blue to grow" {
  cracked = aged(:blue, 6, Climate { temperature: 9, humidity: 79 }).condition()
  whole = aged(:blue, 6, Climate { temperature: 9, humidity: 80 }).condition()
  expect cracked.cracks == 6 and whole.cracks == 0 and cracked.rind.blue > whole.rind.blue
}

test "a wheel sags unless it's turned every third day" {
  expect aged(none, 12, mild, turns: 3).condition().sag == 0
  expect aged(none, 12, mild, turns: 4).condition().sag > 0
}

test "whatever its record, the molds fit on the rind, and the last morning is today" (life: Life) {
  expect life.condition().rind.total() <= molds.whole
  expect life.mornings().last() == life.condition()
}
