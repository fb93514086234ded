import ./floor { WheelId }
import ./grading
import ./layout { Shelf, all_shelves }
import ./play { age, new_cave, play, say }

test "`styles` gives each recipe on one line, and then says where mold comes from" {
  var cave = new_cave()
  expect say(edit cave, "ann", "styles") == """
    bloomy (up to 50 coins): rind 80% white; moisture 49%
      White, in the middle of the cave, for 14 days.
    blue (up to 70 coins): rind 80% blue; moisture 45%
      Blue, at bay 4 or 5, for 21 days. Neighbors' damp and a sample help it.
    washed (up to 70 coins): rind 80% red; moisture 53%
      Red, toward the back, for 18 days. Wash it every third day.
    tomme (up to 80 coins): rind 80% grey; moisture 47%
      Grey, toward the back, for 26 days.
    alpine (up to 110 coins): rind clean; moisture 35%
      Plain, at bays 4 to 8, for 38 days. At 9 days old, move it to bay 1. Wash off strays.
    marbled (up to 90 coins): rind 35% white and 35% blue; moisture 48%
      Blue, at bays 4 to 8, for 18 days, with a new white wheel one bay nearer the door.
    harlequin (up to 120 coins): rind 20% white, 20% red and 20% grey; moisture 51%
      Red, at bay 6 or 7, for 20 days, with a new grey wheel one bay nearer the door and a new white one a bay further back. Wash it on its first day only.
    Mold blows toward the back, and also comes from boards and brushes.
    Every wheel needs turning. Warmer shelves ripen it sooner, and drier ones firm it.
    Milk costs 10 coins, and a shelf 1 a night. At 60 days old, a wheel goes to market.
    """
}

test "a red wheel between a grey one and a white one sells as harlequin" {
  (bay, score, coins) = each((7, 99, 118), (6, 81, 97))
  var cave = new_cave()
  play(edit cave, "ann", ["make red c{bay}"])
  play(edit cave, "bo", ["make grey c{bay - 1}", "make white c{bay + 1}"])
  play(edit cave, "ann", ["wash 1"])
  age(edit cave, 20)
  expect say(edit cave, "ann", "sell 1").lines()[0]
    == "#1 scored {score} as harlequin: sold at market, for {coins} coins."
}

test "a plain wheel that's moved to the door at 9 days old sells as alpine" {
  var cave = new_cave()
  play(edit cave, "ann", ["make plain c8"])
  age(edit cave, 9)
  play(edit cave, "ann", ["move 1 c1"])
  age(edit cave, 29)
  expect say(edit cave, "ann", "sell 1").lines()[0]
    == "#1 scored 94 as alpine: sold at market, for 103 coins."
}

test "a blue wheel behind a white one sells as marbled" {
  var cave = new_cave()
  play(edit cave, "ann", ["make blue c6"])
  play(edit cave, "bo", ["make white c5"])
  age(edit cave, 18)
  expect say(edit cave, "ann", "sell 1").lines()[0]
    == "#1 scored 100 as marbled: sold at market, for 90 coins."
}

// ## Following a recipe by its words
// This maker knows only what a recipe says, and does nothing that it leaves vague.

// Finds a number by the words around it, as 18 in "for 18 days".
fn number_between(words: Str, before: Str, after: Str) -> Int? {
  numbers = words.words().filter_map(word => word.to_int())
  numbers.first_where(number => words.contains("{before} {number} {after}"))
}

// The first and last bays that a wheel may start at. A recipe that names none allows them all.
fn bays_allowed(words: Str) -> (Int, Int) {
  if words.contains("in the middle of the cave") { return (4, 8) }
  if words.contains("toward the back") { return (9, 12) }
  for clause in words.split(',') {
    ["at", "bay" | "bays", first, "or" | "to", last] = clause.words().list() else continue
    if (first.to_int(), last.to_int()) is (some(from), some(to)) { return (from, to) }
  }

  (1, 12)
}

// How many bays further back a neighbor with this starter goes.
fn neighbor_offset(words: Str, mold: Mold) -> Int? {
  if words.contains("a new {mold.name} wheel one bay nearer the door") { return -1 }
  if words.contains("a new {mold.name} one a bay further back") { 1 } else { none }
}

fn is_wash_day(words: Str, days_old: Int) -> Bool {
  (words.contains("Wash it every third day") and days_old % 3 == 0)
    or (words.contains("Wash it on its first day only") and days_old == 0)
}

fn score_from(shelf: Shelf, style: Style) -> Int {
  words = recipe(style)
  (culture, _) = words.cut(',')
  nights = number_between(words, "for", "days") else panic("a recipe says how long it takes")
  var cave = new_cave()
  play(edit cave, "ann", ["make {culture} {shelf}"])
  for mold in Mold.all {
    offset = neighbor_offset(words, mold) else continue
    play(edit cave, "bo", ["make {mold.name} {Shelf { ..shelf, bay: shelf.bay + offset }}"])
  }

  moved_at = number_between(words, "At", "days old, move it to bay 1.")
  for days_old in 0..nights {
    if moved_at == days_old {
      play(edit cave, "ann", ["move 1 {Shelf { ..shelf, bay: 1 }}"])
    }

    if is_wash_day(words, days_old) { play(edit cave, "ann", ["wash 1"]) }
    age(edit cave, 1)
  }

  grading.score(cave.life(WheelId(1)), style)
}

fn lowest_score(style: Style) -> Int {
  (first, last) = bays_allowed(recipe(style))
  shelves = all_shelves().filter(shelf => first <= shelf.bay <= last)
  shelves.map(shelf => score_from(shelf, style)).min() else panic("a recipe allows some shelf")
}

test "each recipe is good for silver from every shelf that it allows" {
  lowest = Style.all.map(style => (style, lowest_score(style)))
  expect lowest.filter(((_, score)) => score < 75) == []
  expect lowest.last_items(3) == [(:alpine, 91), (:marbled, 88), (:harlequin, 81)]
}
