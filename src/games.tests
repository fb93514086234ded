// Plays generated games, and checks each step against the brief's own words.
import ./failures { Failure }
import ./floor { Spot, WheelId }
import ./layout { Shelf, all_shelves }
import ./life { Care, Life, Source }
import ./makers { Name }
import ./molds { Mold, Molds }
import ./play { new_cave, pass_nights, reply, say }
import ./refusal { Refusal }
import ./state { State }
import ./styles { Style }
import ./tending { Terms }

// ## Playing a game

// The games keep to nine shelves beside a damp corner, so that the wheels meet.
type Third = Int where 0 <= it < 3
type Pick = u8
type Handling = turn | wash | sample | scrub | sell

type Step =
  | make(Mold?, Third, Third)
  | move(Pick, Third, Third)
  | handle(Pick, Handling)
  | rinse
  | swap(Pick, Pick)
  | accept(Pick)
  | decline(Pick)
  | promise(Pick, Style)
  | entrust(wheel: Pick, tender: Third, days: Third, fee: Third, may_wash: Bool)
  | release(Pick)
  | sleep(Third)

const names: List<Name> = ["ann", "bo", "cy"]

fn picked(cave: State, pick: Pick) -> WheelId {
  wheels = cave.floor.wheels()
  if wheels.is_empty() { WheelId(0) } else { wheels[Int(pick) % wheels.size] }
}

fn shelf_at(row: Third, bay: Third) -> Shelf { Shelf { row, bay: 9 + bay } }

fn line_for(cave: State, offers: OfferBook, step: Step) -> Text {
  match step {
    :make(culture, row, bay) => "make {culture?.name else "plain"} {shelf_at(row, bay)}"
    :move(pick, row, bay) => "move {picked(cave, pick)} {shelf_at(row, bay)}"
    :handle(pick, handling) => "{handling.name} {picked(cave, pick)}"
    :rinse => "rinse"
    :swap(mine, theirs) => "swap {picked(cave, mine)} {picked(cave, theirs)}"
    :accept(pick) => "accept {offers.picked(pick)}"
    :decline(pick) => "decline {offers.picked(pick)}"
    :promise(pick, style) => "promise {picked(cave, pick)} {style.name} {(cave.today + 9) / 7 * 7}"
    :entrust(pick, tender, days, fee, may_wash) => {
      leave = if may_wash { "wash" } else { "" }
      "entrust {picked(cave, pick)} {names[tender]} {cave.today + days} {fee} {leave}"
    }
    :release(pick) => "release {picked(cave, pick)}"
    :sleep(_) => "status"
  }
}

// Every game begins with a wheel for each member, a few days old. Two of them have tenders, and two
// have offers out.
const opening: List<(Third, Step)> = [
  (0, :make(:white, 0, 0)),
  (1, :make(:blue, 1, 1)),
  (2, :make(none, 0, 2)),
  (0, :sleep(2)),
  (0, :entrust(0, 1, 2, 1, false)),
  (1, :entrust(1, 2, 2, 2, true)),
  (0, :swap(0, 1)),
  (1, :swap(1, 2)),
]

// A cave, and what the model says of its offers.
type Game { cave: State, offers: OfferBook }

// A member's line, and what came of it.
type Exchange {
  who: Third,
  step: Step,
  line: Text,
  answer: Text,
  refusal: Refusal?,
  before: Game,
  after: Game,
}

type Event = night(dusk: State, dawn: State) | exchange(Exchange)

fn Game.take_step(edit self, who: Third, step: Step) -> Exchange {
  before = copy self
  line = line_for(@cave, @offers, step)
  answer = say(edit @cave, names[who], line) catch refusal {
    answer = Failure.refused(refusal).answer()
    return Exchange { who, step, line, answer, refusal, before, after: copy self }
  }

  @offers.note(@cave, step)
  Exchange { who, step, line, answer, refusal: none, before, after: copy self }
}

// Plays the opening and then the steps, and has `check` look at each night and each line. Returns
// the cave at the end.
fn play_game(steps: [(Third, Step)], check: fn(Event)) -> State {
  var game = Game { cave: new_cave(), offers: OfferBook {} }
  for (who, step) in opening + steps {
    if step is :sleep(more) {
      for _ in 0..=more {
        dusk = copy game.cave
        pass_nights(edit game.cave, 1)
        check(:night(dusk, copy game.cave))
      }
    }

    check(:exchange(game.take_step(who, step)))
  }

  game.cave
}

// ## Models

// A plain model of tending, which goes by the commands that succeeded and not by the cave's terms.
type Ledger { terms: Map<WheelId, Terms> = Map(), days_paid: Set<(WheelId, Int)> = Set() }

// The wheel of another member's that this step has leave to handle.
fn Ledger.tended_by(self, cave: State, maker: Name, step: Step) -> WheelId? {
  :handle(pick, handling) = step else return none
  wheel = picked(cave, pick)
  terms = try @terms.get(wheel)
  is_allowed = handling is :turn or (handling is :wash and terms.may_wash)
  if is_allowed and terms.tender == maker and cave.today <= terms.last_day { wheel } else { none }
}

// Notes a step that succeeded, and returns the fee that it earned.
fn Ledger.note(edit self, before: State, maker: Name, step: Step) -> Int {
  if step is :entrust(pick, tender, days, fee, may_wash) {
    last_day = before.today + days
    @terms[picked(before, pick)] = Terms { tender: names[tender], last_day, fee, may_wash }
  }

  if step is :release(pick) { _ = @terms.swap_remove(picked(before, pick)) }
  wheel = @tended_by(before, maker, step) else return 0
  if @days_paid.add((wheel, before.today)) { @terms[wheel].fee } else { 0 }
}

// An offer as it stood when it took its number. `shelf` is where `theirs` was then.
type Proposal { mine: WheelId, theirs: WheelId, shelf: Shelf, is_open: Bool = true }

// A plain model of offers, which goes by the commands that succeeded. Offer 1 comes first.
type OfferBook { made: List<Proposal> = [] }

// The number of one of the last three offers, which may be closed, or not exist.
fn OfferBook.picked(self, pick: Pick) -> Int { @made.size - Int(pick) % 3 }

fn OfferBook.accepted_by(self, step: Step) -> Proposal? {
  :accept(pick) = step else return none
  @made[@picked(pick) - 1]
}

fn OfferBook.close(edit self, is_ended: fn(Proposal) -> Bool) {
  for edit offer in @made {
    if is_ended(offer) { offer.is_open = false }
  }
}

// Notes a step that succeeded, and left the cave as `after`.
fn OfferBook.note(edit self, after: State, step: Step) {
  if step is :swap(my_pick, their_pick) {
    (mine, theirs) = (picked(after, my_pick), picked(after, their_pick))
    @close(offer => offer.mine == mine)
    @made.push(Proposal { mine, theirs, shelf: after.floor.spots[theirs].shelf })
  }

  if step is :move(pick, _, _) {
    wheel = picked(after, pick)
    carried = @made.filter(offer => offer.is_open and offer.mine == wheel)
    @close(offer => offer.mine == wheel or offer.theirs == wheel)
    @made += carried
  }

  if step is :decline(pick) { @made[@picked(pick) - 1].is_open = false }
  if @accepted_by(step) is some(accepted) {
    expect accepted.is_open
    swapped = [accepted.mine, accepted.theirs]
    @close(offer => swapped.has(offer.mine) or swapped.has(offer.theirs))
  }

  @close(offer => not after.floor.spots.has(offer.mine) or not after.floor.spots.has(offer.theirs))
}

// A member's open offers, with both wheels where they are now.
fn OfferBook.lines_for(self, cave: State, name: Name) -> List<Text> {
  var lines = List<Text>()
  for at, offer in @made {
    if not offer.is_open { continue }
    (from, to) = (cave.floor.spots[offer.mine], cave.floor.spots[offer.theirs])
    if from.owner != name and to.owner != name { continue }
    mine = "{from.owner}'s #{offer.mine} on {from.shelf}"
    theirs = "{to.owner}'s #{offer.theirs} on {to.shelf}"
    lines.push("Offer {at + 1}: {mine} would trade shelves with {theirs}.")
  }

  lines
}

// ## Mold and consent

test "mold has a source, and a wheel is touched only by consent" (steps: List<(Third, Step)>) {
  var ledger = Ledger {}
  _ = play_game(steps, event => match event {
    :night(dusk, dawn) => check_night(dusk, dawn)
    :exchange(exchange) => check_exchange(exchange, edit ledger)
  })
}

fn rind(cave: State, wheel: WheelId) -> Molds { cave.life(wheel).condition().rind }

fn touches(a: Shelf, b: Shelf) -> Bool {
  [(0, 1), (0, -1), (1, 0), (-1, 0)].has((a.row - b.row, a.bay - b.bay))
}

// Every mold that's new on a rind or a board, and every arrival in a diary, had a source at dusk.
fn check_night(dusk: State, dawn: State) {
  for wheel, spot in dusk.floor.spots {
    life = dawn.finished.get(wheel)?.life else dawn.life(wheel)
    day = life.days[life.days.size - 1]
    expect life.days.size == dusk.life(wheel).days.size + 1 and day.shelf == spot.shelf
    for arrival in day.arrivals {
      source = match arrival.source {
        :air(neighbor, shelf) => {
          expect dusk.floor.spots[neighbor].shelf == shelf and touches(shelf, spot.shelf)
          rind(dusk, neighbor)
        }
        :board(_) => dusk.board(spot.shelf)
        :brush | :tenders_brush(_) => {
          care = dusk.life(wheel).care_today
          expect arrival.source
            == (care.washed_by.map(name => Source.tenders_brush(name)) else :brush)
          care.wash else Molds {}
        }
      }

      expect Mold.all.all(mold => arrival.spores.of(mold) <= source.of(mold))
    }
  }

  for shelf in all_shelves() {
    above = dusk.floor.wheel_on(shelf).map(wheel => rind(dusk, wheel)) else Molds {}
    expect came_from(dawn.board(shelf), [dusk.board(shelf), above])
  }
}

fn came_from(growth: Molds, sources: [Molds]) -> Bool {
  Mold.all.all(mold => growth.of(mold) == 0 or sources.any(source => source.of(mold) > 0))
}

fn check_exchange(exchange: Exchange, edit ledger: Ledger) {
  Exchange { who, step, before, after, .. } = exchange
  maker = names[who]
  tended = ledger.tended_by(before.cave, maker, step)
  if exchange.refusal is some(refusal) {
    expect tended is none or refusal is :already_done
    return
  }

  offered = before.offers.accepted_by(step).map(offer => (offer.mine, offer.shelf))
  check_command(before.cave, after.cave, maker, offered, tended)
  check_purses(before.cave, after.cave, maker, tended, ledger.note(before.cave, maker, step))
  check_offers_shown(copy after)
}

// A command touches no wheel of another member's, except that an acceptance moves the one that
// they offered to the shelf that they asked for, and a tender's chore goes in the record under the
// tender's name. `offered` is that wheel and that shelf, and `tended` is the wheel of the chore.
fn check_command(
  before: State,
  after: State,
  maker: Name,
  offered: (WheelId, Shelf)?,
  tended: WheelId?,
) {
  var brush_sources: List<Molds> = [before.maker(maker).brush]
  for wheel, spot in before.floor.spots {
    if spot.owner != maker {
      shelf = if offered is some((named, asked)) and named == wheel { asked } else { spot.shelf }
      expect after.floor.spots.get(wheel) == Spot { ..spot, shelf }
      (was, now) = (before.life(wheel), after.life(wheel))
      expect if tended == wheel { has_one_more_chore(was, now, maker) } else { now == was }
      expect after.board(spot.shelf) == before.board(spot.shelf)
      expect after.promises.get(wheel) == before.promises.get(wheel)
    }

    if after.floor.spots.has(wheel) and before.life(wheel).care_today.wash is none {
      spores = after.life(wheel).care_today.wash else continue
      expect came_from(spores, [before.maker(maker).brush])
      brush_sources.push(rind(before, wheel))
    }
  }

  expect came_from(after.maker(maker).brush, brush_sources)
  for other in names.filter(name => name != maker) {
    expect after.maker(other).brush == before.maker(other).brush
  }
}

fn has_one_more_chore(was: Life, now: Life, tender: Name) -> Bool {
  turned = Care { ..was.care_today, is_turned: true, turned_by: tender }
  washed = Care { ..was.care_today, wash: now.care_today.wash, washed_by: tender }
  now != was and [turned, washed].any(care_today => now == Life { ..was, care_today })
}

// No other member's purse changes, except by the fee that they owe for the `tended` wheel.
fn check_purses(before: State, after: State, maker: Name, tended: WheelId?, fee: Int) {
  payer = tended.map(wheel => before.floor.spots[wheel].owner)
  for name in names {
    gain = after.maker(name).coins - before.maker(name).coins
    if name != maker {
      expect gain == if payer == name { -fee } else { 0 }
    } else if tended is not none {
      expect gain == fee
    }
  }
}

// Each member is shown just their open offers.
fn check_offers_shown(take game: Game) {
  for name in names {
    due = game.offers.lines_for(game.cave, name)
    for query in ["offers", "status"] {
      shown = say(edit game.cave, name, query)
      expect shown.lines().filter(line => line.starts_with("Offer ")).map(line => copy line) == due
    }
  }
}

// ## Answers about offers

test "no answer leaves a member thinking that an open offer is gone" (steps: List<(Third, Step)>) {
  _ = play_game(steps, event => {
    :exchange(Exchange { answer, refusal: none, before, after, .. }) = event else return

    // Whoever gives an offer a number is told it.
    if after.offers.made.size > before.offers.made.size {
      expect answer.lower_ascii().contains("offer {after.offers.made.size}")
    }

    for name in names { check_refusals(copy after, name) }
  })
}

// Tries each number that this member can't accept or decline.
fn check_refusals(take game: Game, name: Name) {
  open = game.offers.lines_for(game.cave, name)
  var due = "No: no such offer is open to you. See `offers`."
  if not open.is_empty() { due.add("\nThese are still open:\n{open.join("\n")}") }
  for number in 0..=game.offers.made.size + 1 {
    line = open.first_where(shown => shown.starts_with("Offer {number}:"))
    if line is none {
      expect reply(edit game.cave, name, "decline {number}") == due
    }

    if line?.contains("with {name}'s") != true {
      expect reply(edit game.cave, name, "accept {number}") == due
    }
  }
}

// ## What makes no difference

// The record that a wheel would have if its owner had given all of its care.
fn without_tenders(take life: Life) -> Life {
  life.care_today = Care { ..life.care_today, turned_by: none, washed_by: none }
  for edit day in life.days {
    day.care = Care { ..day.care, turned_by: none, washed_by: none }
    for edit arrival in day.arrivals {
      if arrival.source is :tenders_brush(_) { arrival.source = :brush }
    }
  }

  life
}

fn with_next_tender(step: Step) -> Step {
  :entrust(pick, tender, days, fee, may_wash) = step else return step
  :entrust(pick, (tender + 1) % 3, days, fee, may_wash)
}

test "the same care gives the same grades, whoever gives it" (steps: List<(Third, Step)>) {
  // In the second cave, each member takes another's part, and is far richer.
  var other = new_cave()
  for at, name in names { other.pay(name, 10_000 * (at + 1)) }
  var cave = play_game(steps, event => match event {
    :night(_, _) => pass_nights(edit other, 1)
    :exchange(Exchange { who, step, refusal, before, .. }) => if refusal is none {
      line = line_for(other, before.offers, with_next_tender(step))
      _ = say(edit other, names[(who + 1) % 3], line)
    }
  })

  pass_nights(edit cave, 9)  // Every promise falls due in this time.
  pass_nights(edit other, 9)
  expect cave.promises.size() == 0
  expect cave.presences() == other.presences()
  expect cave.finished.all().values().map(wheel => (without_tenders(wheel.life), wheel.verdict))
    == other.finished.all().values().map(wheel => (without_tenders(wheel.life), wheel.verdict))
}

const queries = [
  "status", "map", "look 1", "look a9", "diary 1", "offers", "fairs", "news", "standings",
]

test "no reply or refusal depends on a password's hash" (steps: List<(Third, Step)>) {
  var other = State.new()
  for at, name in names { other.add_maker(name, "{9 - at} is {name}'s secret") }
  var cave = play_game(steps, event => match event {
    :night(_, _) => pass_nights(edit other, 1)
    :exchange(Exchange { who, line, answer, .. }) => {
      expect reply(edit other, names[who], line) == answer
    }
  })

  for name in names {
    for query in queries {
      expect reply(edit cave, name, query) == reply(edit other, name, query)
    }
  }
}

// ## Any line

test "any line is answered or refused" (line: Text) {
  var cave = new_cave()
  answer = reply(edit cave, "ann", line)
  expect not answer.trim_end().contains("\n\n")
}
