// What a member can look at. Nothing here changes the cave.
import ./layout { Shelf }
import ./makers { Name }
import ./protocol { Query }
import ./state { State }

pub fn show(state: State, maker: Name, query: Query) -> Text {
  match query {
    :help => protocol.help()
    :map => map(state, maker)
  }
}

const cell_width = 6

fn map(state: State, maker: Name) -> Text {
  var text = "  "
  for bay in 1..=layout.bay_count { text.add("{bay}".pad_start(cell_width)) }
  for row in 0..layout.row_count {
    text.add("\n{layout.row_letter(row)} ")
    for bay in 1..=layout.bay_count {
      text.add(" {map_cell(state, maker, Shelf { row, bay })}".pad_start(cell_width))
    }
  }

  "{text}\n{"  door: cool, dry, drafty".pad_end(56)}back: mild and damp\n@ marks your wheels."
}

fn map_cell(state: State, maker: Name, shelf: Shelf) -> Text {
  wheel = state.floor.wheel_on(shelf) else return "."
  if state.floor.spots[wheel].owner == maker { "@{wheel}" } else { "{wheel}" }
}
