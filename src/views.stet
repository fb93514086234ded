// What a member can look at. Nothing here changes the cave.
import unicode
import ./air
import ./fairs
import ./floor { Spot, WheelId }
import ./layout { Shelf }
import ./life { Arrival, Care, Life }
import ./makers { Name }
import ./molds { Mold }
import ./protocol { Query }
import ./report
import ./state { State }
import ./styles { Style }
import ./verdicts
import ./wording

pub fn show(state: State, maker: Name, query: Query) -> Text {
  match query {
    :help => protocol.help()
    :status => status(state, maker)
    :news => latest_notices(state, maker)
    :standings => standings(state)
    :map => map(state, maker)
    :wheel(wheel) => look_at_wheel(state, wheel)
    :shelf(shelf) => look_at_shelf(state, shelf)
    :styles => style_guide()
    :fairs => fair_calendar(state)
    :offers => offers(state, maker)
    :diary(wheel) => diary(state.find_wheel(wheel).life())
  }
}

pub fn status(state: State, name: Name) -> Text {
  maker = state.maker(name)
  coins = maker.coins.with_noun("coin", "coins")
  var text = "Day {state.today}. You have {coins}. Your brush: {wording.growth(maker.brush)}.\n"
  wheels = state.floor.wheels_of(name)
  if wheels.is_empty() {
    text.add("You have no wheels. Read `styles`, or try `make white c6`.\n")
  }

  text.add(unicode.format_table(wheels.map(wheel => status_row(state, wheel)), []))
  for offer in state.floor.offers_of(name) { text.add("{wording.offer(offer)}\n") }

  for wheel in state.floor.wheels() {
    terms = state.terms(wheel) else continue
    owner = state.floor.spots[wheel].owner
    if name != owner and name != terms.tender { continue }
    is_due = name == terms.tender and state.life(wheel).wants_turning()
    text.add("{wording.terms(owner, wheel, terms)}{if is_due { " Turn it today." } else { "" }}\n")
  }

  text
}

fn status_row(state: State, wheel: WheelId) -> List<Text> {
  life = state.life(wheel)
  promise = state.promises.get(wheel)
  [
    "#{wheel}",
    "{state.floor.spots[wheel].shelf}",
    life.days.size.with_noun("day", "days"),
    wording.growth(life.condition().rind),
    promise.map(given => "{given.style.name} on day {given.fair_day}") else "not promised",
    if life.wants_turning() { "turn it today" } else { "" },
  ]
}

fn latest_notices(state: State, maker: Name) -> Text {
  notices = state.notices_after(maker, 0)
  if notices.is_empty() { return "There's no news for you." }
  notices.map(notice => "Day {notice.day}: {notice.text}").join("\n")
}

const standings_shown = 10

// Members with equal purses share a place.
fn standings(state: State) -> Text {
  purses = state.makers.all().to_list().map(((name, maker)) => (name, maker.coins))
  rows = purses
    .sorted_by(((_, coins)) => -coins)
    .first_items(standings_shown)
    .map(((name, coins)) => {
      place = 1 + purses.count(((_, others)) => others > coins)
      row: List<Text> = ["{place}", name, "{coins}"]
      row
    })

  unicode.format_table(rows, [:right, :left, :right])
}

fn map(state: State, maker: Name) -> Text {
  var rows: List<List<Text>> = [
    List.filled(1, "") + List.filled_by(layout.bay_count, at => "{at + 1}"),
  ]
  for shelves in layout.all_shelves().chunks(layout.bay_count) {
    var row: List<Text> = ["{layout.row_letter(shelves[0].row)}"]
    for shelf in shelves { row.push(map_cell(state, maker, shelf).pad_start(3)) }
    rows.push(row)
  }

  unicode.format_table(rows, List.filled(layout.bay_count + 1, unicode.Align.right)) + """
    Bay 1 is by the door, in a cool, dry draft. Bay 12 is at the back, mild and damp.
    Your wheels have an @. A letter is the main mold: white, blue, red or grey.
    """
}

fn map_cell(state: State, maker: Name, shelf: Shelf) -> Text {
  wheel = state.floor.wheel_on(shelf) else return "."
  mark = if state.floor.spots[wheel].owner == maker { "@" } else { "" }
  main_mold = state.life(wheel).condition().rind.visible().first()
  "{mark}{wheel}{main_mold?.name[..1] else ""}"
}

fn look_at_wheel(state: State, wheel: WheelId) -> Text {
  match state.find_wheel(wheel) {
    :in_cave(spot, life) => wheel_in_cave(state, wheel, spot, life)
    :finished(finished) => report.full(wheel, finished)
  }
}

fn wheel_in_cave(state: State, wheel: WheelId, spot: Spot, life: Life) -> Text {
  condition = life.condition()
  age = life.days.size.with_noun("day", "days")
  var lines: List<Text> = [
    "#{wheel} is {spot.owner}'s, on {spot.shelf}. It's {age} old.",
    "Starter: {life.culture?.name else "plain"}. Rind: {wording.growth(condition.rind)}.",
    "It's {wording.shape(condition)}.",
  ]
  if state.promises.get(wheel) is some(promise) { lines.push("It's {wording.promise(promise)}.") }
  if life.wants_turning() { lines.push("It wants turning today.") }
  if state.terms(wheel) is some(terms) { lines.push(wording.terms(spot.owner, wheel, terms)) }
  lines.join("\n")
}

fn look_at_shelf(state: State, shelf: Shelf) -> Text {
  climate = air.climate_at(shelf, state.presences())
  board = wording.growth(state.board(shelf))
  text = "{shelf} is {wording.place(shelf)}. Air: {climate.reading()}. Board: {board}."
  wheel = state.floor.wheel_on(shelf) else return "{text}\nIt's free."
  "{text}\n{look_at_wheel(state, wheel)}"
}

fn diary(life: Life) -> Text {
  var rows: List<List<Text>> = [["day", "shelf", "air", "care", "spores"]]
  for at, day in life.days {
    (air_text, spores) = (day.climate.reading(), day.arrivals.map(arrival_text).join("; "))
    rows.push(["{life.made_on + at}", "{day.shelf}", air_text, care_text(day.care), spores])
  }

  if life.care_today != Care {} {
    rows.push(["{life.made_on + life.days.size}", "", "", care_text(life.care_today)])
  }

  unicode.format_table(rows, [:right, :left, :right])
}

fn care_text(care: Care) -> Text {
  var done = List<Text>()
  if care.is_turned { done.push(chore_text("turned", care.turned_by)) }
  if care.wash is not none { done.push(chore_text("washed", care.washed_by)) }
  if care.is_sampled { done.push("sampled") }
  done.join(", ")
}

fn chore_text(chore: Str, tender: Name?) -> Text {
  if tender is some(name) { "{chore} by {name}" } else { chore }
}

fn arrival_text(arrival: Arrival) -> Text {
  names = Mold.all.filter(mold => arrival.spores.of(mold) > 0).map(mold => mold.name).join("+")
  match arrival.source {
    :air(wheel, _) => "{names} by air from #{wheel}"
    :board(_) => "{names} from the board"
    :brush => "{names} from the brush"
    :tenders_brush(tender) => "{names} from {tender}'s brush"
  }
}

fn offers(state: State, maker: Name) -> Text {
  open = state.floor.offers_of(maker)
  if open.is_empty() { "You have no open offers." } else { wording.offers(open) }
}

fn style_guide() -> Text {
  entries = Style.all.map(style => {
    wants = "rind {wording.growth(style.rind())}; moisture {wording.percent(style.moisture)}"
    "{style.name} (up to {style.value} coins): {wants}\n  {styles.recipe(style)}"
  })

  """
    {entries.join("\n")}
    Mold blows toward the back, and also comes from boards and brushes.
    Every wheel needs turning. Warmer shelves ripen it sooner, and drier ones firm it.
    Milk costs {makers.milk_price} coins, and a shelf {makers.nightly_rent} a night. At {verdicts.oldest_age} days old, a wheel goes to market.
    """
}

fn fair_calendar(state: State) -> Text {
  var text = "Today is day {state.today}.\n"
  for day in fairs.upcoming(state.today) {
    closed = if day < state.today + fairs.least_notice { " (entries closed)" } else { "" }
    text.add("Day {day}: the {fairs.title(day)}, featuring {fairs.featured(day).name}{closed}\n")
    for (wheel, promise) in state.entries_for(day) {
      text.add("  {state.floor.spots[wheel].owner}'s #{wheel} ({promise.style.name})\n")
    }
  }

  text + """
    Every fair takes every style, until {fairs.least_notice} days before. A score under 50 earns nothing.
    A ribbon pays 1.5 times the market price, or double for the featured style,
    and a coin for each day's notice. Best in show pays {fairs.best_in_show_prize} more.
    """
}
