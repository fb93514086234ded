// The end of a day in the cave.
import ./air
import ./makers
import ./state { State }

pub fn pass(edit state: State) {
  // All wheels meet the cave as it was at dusk, so the order that they're taken in doesn't matter.
  dusk = state.presences()
  for presence in dusk {
    var life = state.life(presence.wheel)
    life.end_day(presence.shelf, air.climate_at(presence.shelf, dusk))
    state.set_life(presence.wheel, life)
    state.pay(state.floor.spots[presence.wheel].owner, -makers.nightly_rent)
  }

  state.begin_next_day()
}
