// The end of a day in the cave.
import ./air
import ./floor { WheelId }
import ./grading
import ./layout
import ./makers
import ./molds { Molds }
import ./report
import ./spread
import ./state { State }
import ./verdicts { Verdict }

pub fn pass(edit state: State) {
  age_wheels_and_boards(edit state)
  state.begin_next_day()
  hold_any_fair(edit state)
  sell_old_wheels(edit state)
}

fn age_wheels_and_boards(edit state: State) {
  // All wheels meet the cave as it was at dusk, so the order that they're taken in doesn't matter.
  dusk = state.presences()
  for presence in dusk {
    var life = state.life(presence.wheel)
    arrivals = spread.arrivals_at(presence.shelf, state.board(presence.shelf), dusk)
    life.end_day(presence.shelf, air.climate_at(presence.shelf, dusk), arrivals)
    state.set_life(presence.wheel, life)
    state.pay(state.floor.spots[presence.wheel].owner, -makers.nightly_rent)
  }

  for shelf in layout.all_shelves() {
    rind = dusk.first_where(presence => presence.shelf == shelf)?.condition.rind else Molds {}
    state.set_board(shelf, spread.board_after_night(shelf, state.board(shelf), rind))
  }
}

fn hold_any_fair(edit state: State) {
  entries = state.entries_for(state.today)
  scores = entries.map(((wheel, promise)) => grading.score(state.life(wheel), promise.style))
  top_score = scores.max() else return
  for (wheel, promise) in entries {
    send_out(edit state, wheel, verdicts.at_fair(state.life(wheel), promise, top_score))
  }
}

fn sell_old_wheels(edit state: State) {
  for wheel in state.floor.wheels() {
    life = state.life(wheel)
    if life.days.size >= verdicts.oldest_age {
      send_out(edit state, wheel, verdicts.at_market(life))
    }
  }
}

fn send_out(edit state: State, wheel: WheelId, verdict: Verdict) {
  finished = state.finish(wheel, verdict)
  state.tell(finished.owner, "{report.headline(wheel, finished)} See `look {wheel}`.")
}
