// What counts as a real source of mold, and as a true record of a night. This is for claims and the
// rules on saved data, and the code that spreads mold or writes records mustn't use it.
import ./air { Presence }
import ./layout { Shelf }
import ./life { Arrival, Care, Life }
import ./makers { Name }
import ./molds { Molds }

// Whether there's no more of any mold than the two sources had between them.
pub fn comes_from(growth: Molds, source: Molds, other: Molds = Molds {}) -> Bool {
  growth.white <= source.white + other.white
    and growth.blue <= source.blue + other.blue
    and growth.red <= source.red + other.red
    and growth.grey <= source.grey + other.grey
}

// Whether these spores could reach a wheel on `shelf` that had this care.
pub fn is_real(
  arrival: Arrival,
  shelf: Shelf,
  board: Molds,
  care: Care,
  wheels: [Presence],
) -> Bool {
  match arrival.source {
    :brush => was_left_by(none, arrival.spores, care)
    :tenders_brush(tender) => was_left_by(tender, arrival.spores, care)
    :board(at) => at == shelf and comes_from(arrival.spores, board)
    :air(wheel, at) => touches(at, shelf) and wheels.any(other => {
      other.wheel == wheel
        and other.shelf == at
        and comes_from(arrival.spores, other.condition.rind)
    })
  }
}

fn was_left_by(tender: Name?, spores: Molds, care: Care) -> Bool {
  care.washed_by == tender and care.wash is some(left) and comes_from(spores, left)
}

fn touches(a: Shelf, b: Shelf) -> Bool {
  a != b
    and -1 <= a.row - b.row <= 1
    and -1 <= a.bay - b.bay <= 1
    and (a.row == b.row or a.bay == b.bay)
}

// Whether a board has only its own mold and that of the rind that lay on it.
pub fn is_real_board(board: Molds, shelf: Shelf, earlier: Molds, wheels: [Presence]) -> Bool {
  comes_from(board, earlier) or wheels.any(above => {
    above.shelf == shelf and comes_from(board, earlier, above.condition.rind)
  })
}

pub fn has_same_past(was: Life, now: Life) -> Bool {
  now.culture == was.culture
    and now.made_on == was.made_on
    and now.days.first_items(was.days.size) == was.days
}

// Whether `now` has one day more than `was`, with the care, the air and the spores that the wheel
// could have had on that shelf.
pub fn has_one_more_day(
  was: Life,
  now: Life,
  shelf: Shelf,
  board: Molds,
  dusk: [Presence],
) -> Bool {
  day = now.days.last() else return false
  now.days.size == was.days.size + 1
    and now.care_today == Care {}
    and day.care == was.care_today
    and day.shelf == shelf
    and day.climate == air.climate_at(shelf, dusk)
    and day.arrivals.all(arrival => is_real(arrival, shelf, board, day.care, dusk))
}
