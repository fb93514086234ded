// The end of a day in the cave.
import ./air { Presence }
import ./floor { WheelId }
import ./grading
import ./layout { Shelf }
import ./life { Life }
import ./makers
import ./molds { Molds }
import ./report
import ./sources
import ./spread
import ./state { State }
import ./verdicts { Verdict }

pub fn pass(edit state: State) {
  // What a night does to a record or a board is worked out from the wheels' shelves and conditions
  // at dusk, which name no owner.
  spec before = old state
  claim every wheel: WheelId {
    if before.lives.row(wheel) is some(was) {
      before.floor.spots.get(wheel) is some(spot)
        and if state.record(wheel) is some(now) {
          has_aged(was, now, spot.shelf, before.board(spot.shelf), before.presences())
        }
    } else {
      state.lives.row(wheel) is none
    }
  }

  claim every shelf: Shelf {
    state.board(shelf) == aged_board(shelf, before.board(shelf), before.presences())
  }

  claim state.has_only_true_grades(before)

  // It moves no wheel, though it may take one out of the cave.
  claim every wheel, spot in state.floor.spots { before.floor.spots.get(wheel) == spot }
  claim state.today == before.today + 1

  // A wheel that stays keeps its terms, unless this was their last day.
  claim every wheel: WheelId {
    if state.lives.row(wheel) is not none {
      was = before.terms(wheel)
      state.terms(wheel) == if was?.last_day == before.today { none } else { was }
    }
  }

  // All wheels meet the cave as it was at dusk, so the order that they're taken in doesn't matter.
  dusk = state.presences()
  age_wheels(edit state, dusk)
  age_boards(edit state, dusk)
  state.begin_next_day()
  hold_any_fair(edit state)
  sell_old_wheels(edit state)
}

// Nothing calls this. It proves that two caves with the same wheels on the same shelves and boards
// come out of a night with the same records and boards, whoever owns the wheels, and whatever else
// differs.
pub fn owners_make_no_difference(edit cave: State, edit other: State) -> ProofOnly<Bool> {
  proved require identical(cave.lives, other.lives) and identical(cave.boards, other.boards)
  proved require every wheel: WheelId {
    cave.floor.spots.get(wheel)?.shelf == other.floor.spots.get(wheel)?.shelf
  }

  claim result

  // The wheels meet the same neighbors in both caves.
  (dusk, other_dusk) = (cave.presences(), other.presences())
  prove identical(dusk, other_dusk)

  spec lives = cave.lives
  pass(edit cave)
  pass(edit other)
  proof_only(
    every shelf: Shelf { cave.board(shelf) == other.board(shelf) } and every wheel: WheelId {
      if lives.row(wheel) is not none
          and cave.record(wheel) is some(life)
          and other.record(wheel) is some(other_life) {
        life == other_life
      }
    }
  )
}

// A record with one more night in it.
fn aged(take life: Life, shelf: Shelf, board: Molds, dusk: [Presence]) -> Life {
  claim sources.has_one_more_day(old life, result, shelf, board, dusk)
  claim sources.has_same_past(old life, result)

  life.end_day(shelf, air.climate_at(shelf, dusk), spread.arrivals_at(shelf, board, dusk))
  life
}

spec fn has_aged(was: Life, now: Life, shelf: Shelf, board: Molds, dusk: [Presence]) -> Bool {
  identical(now, aged(was, shelf, board, dusk))
    and sources.has_same_past(was, now)
    and sources.has_one_more_day(was, now, shelf, board, dusk)
}

spec fn has_spent_the_night(before: State, after: State, at: Presence, dusk: [Presence]) -> Bool {
  before.lives.row(at.wheel) is some(was)
    and after.lives.row(at.wheel) is some(now)
    and has_aged(was, now, at.shelf, before.board(at.shelf), dusk)
}

fn aged_board(shelf: Shelf, board: Molds, dusk: [Presence]) -> Molds {
  claim sources.is_real_board(result, shelf, board, dusk)

  rind = dusk.first_where(presence => presence.shelf == shelf)?.condition.rind else Molds {}
  spread.board_after_night(shelf, board, rind)
}

fn age_wheels(edit state: State, dusk: [Presence]) {
  proved require every i in 0..dusk.size {
    every j in 0..i { dusk[i].wheel != dusk[j].wheel }
  }

  spec before = old state
  claim every presence in dusk { has_spent_the_night(before, state, presence, dusk) }
  claim every wheel: WheelId {
    identical(state.lives.row(wheel), before.lives.row(wheel))
      or any each in dusk { each.wheel == wheel }
  }

  claim state.has_same_brushes(before)

  for at, presence in dusk {
    invariant every i in 0..at { has_spent_the_night(before, state, dusk[i], dusk) }
    invariant every wheel: WheelId {
      identical(state.lives.row(wheel), before.lives.row(wheel))
        or any i in 0..at { dusk[i].wheel == wheel }
    }

    Presence { wheel, shelf, .. } = presence
    state.set_life(wheel, aged(state.life(wheel), shelf, state.board(shelf), dusk))
    state.pay(state.floor.spots[wheel].owner, -makers.nightly_rent)
  }
}

fn age_boards(edit state: State, dusk: [Presence]) {
  spec before = old state
  claim every shelf: Shelf {
    state.board(shelf) == aged_board(shelf, before.board(shelf), dusk)
  }

  for at, shelf in layout.all_shelves() {
    invariant every other: Shelf {
      if other.position() < at {
        state.board(other) == aged_board(other, before.board(other), dusk)
      } else {
        state.board(other) == before.board(other)
      }
    }

    state.set_board(shelf, aged_board(shelf, state.board(shelf), dusk))
  }
}

fn hold_any_fair(edit state: State) {
  claim state.has_only_judged(old state)

  entries = state.entries_for(state.today)
  scores = entries.map(((wheel, promise)) => grading.score(state.life(wheel), promise.style))
  top_score = scores.max() else return
  for (wheel, promise) in entries {
    invariant state.has_only_judged(old state)

    send_out(edit state, wheel, verdicts.at_fair(state.life(wheel), promise, top_score))
  }
}

fn sell_old_wheels(edit state: State) {
  claim state.has_only_judged(old state)

  for wheel in state.floor.wheels() {
    life = state.life(wheel)
    if life.days.size >= verdicts.oldest_age {
      send_out(edit state, wheel, verdicts.at_market(life))
    }
  }
}

fn send_out(edit state: State, wheel: WheelId, verdict: Verdict) {
  proved require if state.lives.row(wheel) is some(life) {
    verdict.follows_from(life, state.promises.row(wheel))
  }

  claim state.has_only_judged(old state)

  finished = state.finish(wheel, verdict)
  state.tell(finished.owner, :verdict, "{report.headline(wheel, finished)} See `look {wheel}`.")
}
