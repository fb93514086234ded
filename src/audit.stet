// The checks behind `State.rules`, which the server runs before it saves a change. Each compares
// the cave before the change with the cave after it.
part of state

fn is_night(before: State, after: State) -> Bool { after.today != before.today }

// ## Wheels and their records

fn keeps_wheels(before: State, after: State) -> Bool {
  after.floor.spots.size == after.lives.size()
    and after.floor.spots.all((wheel, _) => after.lives.has(wheel))
    and before.floor.spots.all(
      (wheel, _) => after.floor.spots.has(wheel) != after.finished.has(wheel)
    )
}

fn keeps_owners(before: State, after: State) -> Bool {
  before.floor.spots.all((wheel, was) => {
    now = after.floor.spots.get(wheel) else return true
    now.owner == was.owner
  })
}

fn keeps_records(before: State, after: State) -> Bool {
  after.lives.all_changes(before.lives, (wheel, old_life, new_life) => {
    was = old_life else return true
    now = new_life else after.finished.get(wheel)?.life else return true  // See `keeps_wheels`.
    sources.has_same_past(was, now)
  })
}

// The judges and the diary work out a day's date from its position in the record.
fn keeps_dates(before: State, after: State) -> Bool {
  if is_night(before, after) {
    return after.lives.all().values().all(life => life.made_on + life.days.size == after.today)
  }

  after.lives.all_new_values(
    before.lives,
    life => life.made_on + life.days.size,
    day => day == after.today,
  )
}

fn judges_once(before: State, after: State) -> Bool {
  after.finished.all_changes(before.finished, (wheel, earlier, judged) => {
    owner = judged?.owner else return after.finished.size() >= max_finished_wheels
    earlier is none and before.floor.spots.get(wheel)?.owner == owner
  })
}

fn grades_by_record(before: State, after: State) -> Bool {
  after.finished.all_changes(before.finished, (wheel, _, judged) => {
    FinishedWheel { life, verdict, .. } = judged else return true
    verdict.follows_from(life, before.promises.get(wheel))
  })
}

// ## Promises and money

fn keeps_promises(before: State, after: State) -> Bool {
  after.promises.all_changes(before.promises, (wheel, given, _) => {
    promise = given else return true
    verdict = after.finished.get(wheel)?.verdict else return false
    after.today == promise.fair_day
      and verdict.style == promise.style
      and verdict.outlet is :fair(_, _)
  })
}

fn has_no_stale_promise(state: State) -> Bool {
  state.promises.all().to_list().all(((wheel, promise)) => {
    state.floor.spots.has(wheel) and state.today < promise.fair_day
  })
}

// Only a promised wheel goes to a fair, and only an unpromised one to market.
fn awards_what_was_earned(before: State, after: State) -> Bool {
  after.finished.all_changes(before.finished, (wheel, _, judged) => {
    verdict = judged?.verdict else return true
    score = verdict.faults.score()
    promise = before.promises.get(wheel)
      else return verdict.outlet is :market and verdict.coins == verdict.style.value * score / 100

    top = top_score(before, after, promise.fair_day)
    verdict.outlet == :fair(promise.fair_day, fairs.is_best_in_show(score, top))
      and verdict.coins == fairs.prize(promise, score, top)
  })
}

// The best score that this change gave to a wheel that was promised to that day's fair.
fn top_score(before: State, after: State, fair_day: Int) -> Percent {
  var top: Percent = 0
  for (wheel, promise) in before.promises.all().to_list() {
    if promise.fair_day != fair_day { continue }
    top = max(top, after.finished.read(wheel, judged => judged.verdict.faults.score()) else 0)
  }

  top
}

// A purse changes by just what's due, whether or not the change has touched it.
fn purses_add_up(before: State, after: State) -> Bool {
  owed = dues(before, after)
  owed.all((name, due) => gain(before, after, name) == due)
    and after.makers.all_changes(before.makers, (name, _, _) => {
      gain(before, after, name) == (owed.get(name) else 0)
    })
}

fn gain(before: State, after: State, name: Name) -> Int? {
  (try after.makers.get(name)).coins - (before.makers.get(name)?.coins else makers.starting_coins)
}

// A member is paid for each wheel that has left the cave, and charged for milk and rent. A
// wheel's owner owes its tender for the day's first chore.
fn dues(before: State, after: State) -> Map<Name, Int> {
  var owed = Map<Name, Int>()
  for wheel, spot in before.floor.spots {
    if is_night(before, after) { owed.get_or_insert(spot.owner, 0) -= makers.nightly_rent }
    if after.finished.read(wheel, judged => judged.verdict.coins) is some(coins) {
      owed.get_or_insert(spot.owner, 0) += coins
    }

    if before.terms(wheel) is some(terms)
        and is_tended(after, wheel)
        and not is_tended(before, wheel) {
      owed.get_or_insert(spot.owner, 0) -= terms.fee
      owed.get_or_insert(terms.tender, 0) += terms.fee
    }
  }

  for wheel, spot in after.floor.spots {
    if not before.floor.spots.has(wheel) { owed.get_or_insert(spot.owner, 0) -= makers.milk_price }
  }

  owed
}

fn is_tended(state: State, wheel: WheelId) -> Bool {
  state.lives.read(wheel, life => life.care_today.is_tended()) == true
}

// ## Mold

fn boards_have_sources(before: State, after: State, dusk: [Presence]) -> Bool {
  after.boards.all_changes(before.boards, (shelf, _, _) => {
    sources.is_real_board(after.board(shelf), shelf, before.board(shelf), dusk)
  })
}

// A brush gains mold only from a wheel that it washes.
fn brushes_have_sources(before: State, after: State) -> Bool {
  after.makers.all_changes(before.makers, (name, old_maker, new_maker) => {
    brush = new_maker?.brush else return true
    carried = old_maker?.brush else Molds {}
    comes_from(brush, carried) or before.floor.spots.any((wheel, spot) => {
      after.lives.get(wheel)?.care_today is some(care)
        and care.wash is not none
        and (care.washed_by else spot.owner) == name
        and before.lives.get(wheel) is some(was)
        and was.care_today.wash is none
        and comes_from(brush, carried, was.condition().rind)
    })
  })
}

// A record begins empty, and gains one day in each night. In between, the only mold that it takes
// in is from one wash, with the brush of the member who it says gave it.
fn records_what_it_met(before: State, after: State, dusk: [Presence]) -> Bool {
  after.lives.all_changes(before.lives, (wheel, old_life, new_life) => {
    now = new_life else after.finished.get(wheel)?.life else return true  // See `keeps_wheels`.
    was = old_life else return now.days.is_empty() and now.care_today == Care {}
    spot = before.floor.spots.get(wheel) else return false
    if is_night(before, after) {
      return sources.has_one_more_day(was, now, spot.shelf, before.board(spot.shelf), dusk)
    }

    brush = before.makers.get(now.care_today.washed_by else spot.owner)?.brush else Molds {}
    now.days.size == was.days.size and is_real_wash(was.care_today.wash, now.care_today.wash, brush)
  })
}

fn is_real_wash(was: Molds?, now: Molds?, brush: Molds) -> Bool {
  now == was or (was is none and now is some(spores) and comes_from(spores, brush))
}
