// The commands that change the cave. Each edits a draft of the State, which is discarded if the
// command is refused, and returns its reply.
import ./layout { Shelf }
import ./life { Life }
import ./makers { Name }
import ./molds { Mold }
import ./protocol { Command }
import ./refusal { Refusal }
import ./state { State }

pub fn run(edit state: State, maker: Name, command: Command) -> Text {
  match command {
    :make(culture, shelf) => make(edit state, maker, culture, shelf)
    :move(wheel, shelf) => {
      state.floor.move(maker, wheel, shelf)
      "You carry #{wheel} to {shelf}."
    }
  }
}

fn make(edit state: State, maker: Name, culture: Mold?, shelf: Shelf) -> Text {
  if state.floor.wheels_of(maker).size >= state.maker(maker).shelf_allowance() {
    fail Refusal.no_more_shelves
  }

  wheel = state.add_wheel(maker, shelf, Life { culture, made_on: state.today })
  state.pay(maker, -makers.milk_price)
  "You press wheel #{wheel} and set it on {shelf}. The milk cost {makers.milk_price} coins."
}
