// The tests behind `State.rules`. Each compares the cave before a change with the cave after it.
part of state

fn keeps_wheels(before: State, after: State) -> Bool {
  after.floor.spots.size == after.lives.size()
    and after.floor.spots.all((wheel, _) => after.lives.has(wheel))
    and before.floor.spots.all(
      (wheel, _) => after.floor.spots.has(wheel) != after.finished.has(wheel)
    )
}

fn keeps_records(before: State, after: State) -> Bool {
  after.lives.all_changes(before.lives, (wheel, old_life, new_life) => {
    was = old_life else return true
    now = new_life else after.finished.get(wheel)?.life else return false
    now.culture == was.culture
      and now.made_on == was.made_on
      and now.days.first_items(was.days.size) == was.days
  })
}

fn judges_by_record(before: State, after: State) -> Bool {
  after.finished.all_changes(before.finished, (wheel, earlier, judged) => {
    FinishedWheel { owner, life, verdict } = judged else return true
    earlier is none
      and before.floor.spots.get(wheel)?.owner == owner
      and verdict.faults == grading.faults(life, verdict.style)
  })
}

fn keeps_promises(before: State, after: State) -> Bool {
  after.promises.all_changes(before.promises, (wheel, given, _) => {
    promise = given else return true
    verdict = after.finished.get(wheel)?.verdict else return false
    after.today == promise.fair_day
      and verdict.style == promise.style
      and verdict.outlet is :fair(_, _)
  })
}

// ## Mold

fn is_night(before: State, after: State) -> Bool { after.today != before.today }

fn boards_have_sources(before: State, after: State, dusk: [Presence]) -> Bool {
  after.boards.all_changes(before.boards, (shelf, _, _) => {
    sources.is_real_board(after.board(shelf), shelf, before.board(shelf), dusk)
  })
}

// A brush gains mold only from a wheel of its owner's, as that wheel is washed.
fn brushes_have_sources(before: State, after: State) -> Bool {
  after.makers.all_changes(before.makers, (name, old_maker, new_maker) => {
    brush = new_maker?.brush else return true
    carried = old_maker?.brush else Molds {}
    comes_from(brush, carried) or any wheel, spot in before.floor.spots {
      spot.owner == name
        and before.lives.get(wheel) is some(was)
        and was.care_today.wash is none
        and after.lives.get(wheel)?.care_today.wash is not none
        and comes_from(brush, carried, was.condition().rind)
    }
  })
}

// A record begins empty, and gains one day in each night. In between, the only mold that it takes
// in is from one wash with its owner's brush.
fn records_what_it_met(before: State, after: State, dusk: [Presence]) -> Bool {
  after.lives.all_changes(before.lives, (wheel, old_life, new_life) => {
    now = new_life else after.finished.get(wheel)?.life else return true  // See `keeps_wheels`.
    was = old_life else return now.days.is_empty() and now.care_today == Care {}
    spot = before.floor.spots.get(wheel) else return false
    if is_night(before, after) {
      return has_one_more_day(was, now, spot.shelf, before.board(spot.shelf), dusk)
    }

    brush = before.makers.get(spot.owner)?.brush else Molds {}
    now.days.size == was.days.size and is_real_wash(was.care_today.wash, now.care_today.wash, brush)
  })
}

fn has_one_more_day(was: Life, now: Life, shelf: Shelf, board: Molds, dusk: [Presence]) -> Bool {
  day = now.days.last() else return false
  now.days.size == was.days.size + 1
    and now.care_today == Care {}
    and day.care == was.care_today
    and day.shelf == shelf
    and day.climate == air.climate_at(shelf, dusk)
    and day.arrivals.all(arrival => sources.is_real(arrival, shelf, board, day.care.wash, dusk))
}

fn is_real_wash(was: Molds?, now: Molds?, brush: Molds) -> Bool {
  now == was or (was is none and now is some(spores) and comes_from(spores, brush))
}
