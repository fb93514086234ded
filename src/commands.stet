// The commands that change the cave. Each edits a draft of the State, which is discarded if the
// command is refused, and returns its reply.
import ./floor { WheelId }
import ./layout { Shelf }
import ./life { Life }
import ./makers { Name }
import ./molds { Mold }
import ./protocol { Command }
import ./refusal { Refusal }
import ./state { State }

pub fn run(edit state: State, maker: Name, command: Command) -> Text {
  match command {
    :make(culture, shelf) => make(edit state, maker, culture, shelf)
    :turn(wheel) => turn(edit state, maker, wheel)
    :move(wheel, shelf) => {
      state.floor.move(maker, wheel, shelf)
      "You carry #{wheel} to {shelf}."
    }
  }
}

fn make(edit state: State, maker: Name, culture: Mold?, shelf: Shelf) -> Text {
  if state.floor.wheels_of(maker).size >= state.maker(maker).shelf_allowance() {
    fail Refusal.no_more_shelves
  }

  wheel = state.add_wheel(maker, shelf, Life { culture, made_on: state.today })
  state.pay(maker, -makers.milk_price)
  "You press wheel #{wheel} and set it on {shelf}. The milk cost {makers.milk_price} coins."
}

// The record of a wheel, provided that it's this maker's.
fn own_life(state: State, maker: Name, wheel: WheelId) -> Life {
  _ = state.floor.own_shelf(maker, wheel)
  state.life(wheel)
}

fn turn(edit state: State, maker: Name, wheel: WheelId) -> Text {
  var life = own_life(state, maker, wheel)
  if life.care_today.is_turned { fail Refusal.already_done }
  life.care_today.is_turned = true
  state.set_life(wheel, life)
  "You turn #{wheel} onto its other face."
}
