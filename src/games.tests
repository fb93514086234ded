// Plays generated games, and checks each step against the brief's own words.
import ./floor { Spot, WheelId }
import ./layout { Shelf, all_shelves }
import ./life { Source }
import ./makers { Name }
import ./molds { Mold, Molds }
import ./play { new_cave, pass_nights, say }
import ./state { State }
import ./styles { Style }

// The games keep to nine shelves beside a damp corner, so that the wheels meet.
type Third = Int where 0 <= it < 3
type Pick = u8
type Chore = turn | wash | sample | scrub | sell

type Step =
  | make(Mold?, Third, Third)
  | move(Pick, Third, Third)
  | tend(Pick, Chore)
  | rinse
  | swap(Pick, Pick)
  | accept(Pick)
  | promise(Pick, Style)
  | sleep(Third)

const names: List<Name> = ["ann", "bo", "cy"]

fn picked(cave: State, pick: Pick) -> WheelId {
  wheels = cave.floor.wheels()
  if wheels.is_empty() { WheelId(0) } else { wheels[Int(pick) % wheels.size] }
}

fn shelf_at(row: Third, bay: Third) -> Shelf { Shelf { row, bay: 9 + bay } }

fn line_for(cave: State, step: Step, offers_made: Int) -> Text {
  match step {
    :make(culture, row, bay) => "make {culture?.name else "plain"} {shelf_at(row, bay)}"
    :move(pick, row, bay) => "move {picked(cave, pick)} {shelf_at(row, bay)}"
    :tend(pick, chore) => "{chore.name} {picked(cave, pick)}"
    :rinse => "rinse"
    :swap(mine, theirs) => "swap {picked(cave, mine)} {picked(cave, theirs)}"
    :accept(pick) => "accept {offers_made - Int(pick) % 3}"
    :promise(pick, style) => "promise {picked(cave, pick)} {style.name} {(cave.today + 9) / 7 * 7}"
    :sleep(_) => "status"
  }
}

fn rind(cave: State, wheel: WheelId) -> Molds { cave.life(wheel).condition().rind }

fn touches(a: Shelf, b: Shelf) -> Bool {
  [(0, 1), (0, -1), (1, 0), (-1, 0)].has((a.row - b.row, a.bay - b.bay))
}

// Every mold that's new on a rind or a board, and every arrival in a diary, had a source at dusk.
fn check_night(dusk: State, dawn: State) {
  for wheel, spot in dusk.floor.spots {
    life = dawn.finished.get(wheel)?.life else dawn.life(wheel)
    day = life.days[life.days.size - 1]
    expect life.days.size == dusk.life(wheel).days.size + 1 and day.shelf == spot.shelf
    for arrival in day.arrivals {
      source = match arrival.source {
        :air(neighbor, shelf) => {
          expect dusk.floor.spots[neighbor].shelf == shelf and touches(shelf, spot.shelf)
          rind(dusk, neighbor)
        }
        :board(_) => dusk.board(spot.shelf)
        :brush | :tenders_brush(_) => {
          care = dusk.life(wheel).care_today
          expect arrival.source
            == (care.washed_by.map(name => Source.tenders_brush(name)) else :brush)
          care.wash else Molds {}
        }
      }

      expect Mold.all.all(mold => arrival.spores.of(mold) <= source.of(mold))
    }
  }

  for shelf in all_shelves() {
    above = dusk.floor.wheel_on(shelf).map(wheel => rind(dusk, wheel)) else Molds {}
    expect came_from(dawn.board(shelf), [dusk.board(shelf), above])
  }
}

fn came_from(growth: Molds, sources: [Molds]) -> Bool {
  Mold.all.all(mold => growth.of(mold) == 0 or sources.any(source => source.of(mold) > 0))
}

// A command touches nothing of another member's, except that an acceptance moves the wheel that
// they offered to the shelf that they asked for. `offered` is that wheel and that shelf.
fn check_command(before: State, after: State, maker: Name, offered: (WheelId, Shelf)?) {
  var brush_sources: List<Molds> = [before.maker(maker).brush]
  for wheel, spot in before.floor.spots {
    if spot.owner != maker {
      shelf = if offered is some((named, asked)) and named == wheel { asked } else { spot.shelf }
      expect after.floor.spots.get(wheel) == Spot { ..spot, shelf }
      expect after.life(wheel) == before.life(wheel)
      expect after.board(spot.shelf) == before.board(spot.shelf)
      expect after.promises.get(wheel) == before.promises.get(wheel)
    } else if after.floor.spots.has(wheel) and before.life(wheel).care_today.wash is none {
      spores = after.life(wheel).care_today.wash else continue
      expect came_from(spores, [before.maker(maker).brush])
      brush_sources.push(rind(before, wheel))
    }
  }

  expect came_from(after.maker(maker).brush, brush_sources)
  for other in names.filter(name => name != maker) {
    expect after.maker(other).coins == before.maker(other).coins
    expect after.maker(other).brush == before.maker(other).brush
  }
}

// Every game begins with a wheel for each member, a few days old.
const opening: List<(Third, Step)> = [
  (0, :make(:white, 0, 0)),
  (1, :make(:blue, 1, 1)),
  (2, :make(none, 0, 2)),
  (0, :sleep(2)),
]

test "mold has a source, and a wheel is touched only by consent" (steps: List<(Third, Step)>) {
  var cave = new_cave(), offers = List<(WheelId, Shelf)>()
  for (who, step) in opening + steps {
    if step is :sleep(more) {
      for _ in 0..=more {
        dusk = copy cave
        pass_nights(edit cave, 1)
        check_night(dusk, cave)
      }
    }

    before = copy cave
    _ = say(edit cave, names[who], line_for(before, step, offers.size)) catch _ { continue }
    offered = if step is :accept(pick) {
      some(offers[offers.size - Int(pick) % 3 - 1])
    } else {
      none
    }

    check_command(before, cave, names[who], offered)
    if step is :swap(mine, theirs) {
      offers.push((picked(cave, mine), cave.floor.spots[picked(cave, theirs)].shelf))
    }
  }
}

test "the same care gives the same grades, whoever gives it" (steps: List<(Third, Step)>) {
  // In the second cave, each member takes another's part, and is far richer.
  var cave = new_cave(), other = new_cave(), offers_made = 0
  for at, name in names { other.pay(name, 10_000 * (at + 1)) }
  for (who, step) in opening + steps {
    if step is :sleep(more) {
      pass_nights(edit cave, more + 1)
      pass_nights(edit other, more + 1)
    }

    line = line_for(cave, step, offers_made)
    _ = say(edit cave, names[who], line) catch _ { continue }
    _ = say(edit other, names[(who + 1) % 3], line)
    if step is :swap(_, _) { offers_made += 1 }
  }

  pass_nights(edit cave, 9)  // Every promise falls due in this time.
  pass_nights(edit other, 9)
  expect cave.promises.size() == 0
  expect cave.presences() == other.presences()
  expect cave.finished.all().values().map(wheel => (wheel.life, wheel.verdict))
    == other.finished.all().values().map(wheel => (wheel.life, wheel.verdict))
}

fn answer(edit cave: State, maker: Name, line: Str) -> Text {
  say(edit cave, maker, line) catch refusal { refusal.explanation() }
}

const queries = [
  "status", "map", "look 1", "look a9", "diary 1", "offers", "fairs", "news", "standings",
]

test "no reply or refusal depends on a password's hash" (steps: List<(Third, Step)>) {
  var cave = new_cave(), other = State.new(), offers_made = 0
  for at, name in names { other.add_maker(name, "{9 - at} is {name}'s secret") }
  for (who, step) in opening + steps {
    if step is :sleep(more) {
      pass_nights(edit cave, more + 1)
      pass_nights(edit other, more + 1)
    }

    line = line_for(cave, step, offers_made)
    reply = answer(edit cave, names[who], line)
    expect reply == answer(edit other, names[who], line)
    if reply.starts_with("Offer") { offers_made += 1 }
  }

  for name in names {
    for query in queries {
      expect answer(edit cave, name, query) == answer(edit other, name, query)
    }
  }
}

test "any line is answered or refused" (line: Text) {
  var cave = new_cave()
  reply = answer(edit cave, "ann", line)
  expect not reply.trim_end().contains("\n\n")
}
