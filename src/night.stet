// The end of a day in the cave.
import ./air
import ./layout
import ./makers
import ./molds { Molds }
import ./spread
import ./state { State }

pub fn pass(edit state: State) {
  // All wheels meet the cave as it was at dusk, so the order that they're taken in doesn't matter.
  dusk = state.presences()
  for presence in dusk {
    var life = state.life(presence.wheel)
    arrivals = spread.arrivals_at(presence.shelf, state.board(presence.shelf), dusk)
    life.end_day(presence.shelf, air.climate_at(presence.shelf, dusk), arrivals)
    state.set_life(presence.wheel, life)
    state.pay(state.floor.spots[presence.wheel].owner, -makers.nightly_rent)
  }

  for shelf in layout.all_shelves() {
    rind = dusk.first_where(presence => presence.shelf == shelf)?.condition.rind else Molds {}
    state.set_board(shelf, spread.board_after_night(shelf, state.board(shelf), rind))
  }

  state.begin_next_day()
}
