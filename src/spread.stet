// How mold gets from one place to another.
import ./air { Presence }
import ./layout { Percent, Shelf }
import ./life { Arrival, Care }
import ./molds { Mold, Molds }
import ./sources { comes_from }

// The part of a source's mold that reaches a wheel in one night.
const upwind_share: Percent = 1
const sideways_share: Percent = 2
const downwind_share: Percent = 3
const board_share: Percent = 3

// The draft blows from the door toward the back.
fn air_share(from: Shelf, to: Shelf) -> Percent {
  if from.bay == to.bay { return sideways_share }
  if from.bay < to.bay { downwind_share } else { upwind_share }
}

// The spores that settle overnight on the wheel at `shelf`.
pub fn arrivals_at(shelf: Shelf, board: Molds, wheels: [Presence]) -> List<Arrival> {
  // Each arrival names its own board or a wheel next to it, which really has that much mold.
  claim every arrival in result { sources.is_real(arrival, shelf, board, Care {}, wheels) }

  var arrivals: List<Arrival> = [
    Arrival { source: :board(shelf), spores: board.share(board_share) },
  ]
  for other in wheels {
    if not other.shelf.is_next_to(shelf) { continue }
    spores = other.condition.rind.share(air_share(other.shelf, shelf))
    arrivals.push(Arrival { source: :air(other.wheel, other.shelf), spores })
  }

  arrivals.filter(arrival => arrival.spores.total() > 0)
}

// The boards in the damp corners were grey with wild mold before any member came.
pub fn original_board(shelf: Shelf) -> Molds {
  // Every other board began clean.
  claim result == Molds { grey: result.grey }
  claim (result.grey > 0) == ((shelf.row == 0 or shelf.row == 5) and shelf.bay >= 11)

  if shelf.is_in_a_damp_corner() { Molds { grey: 600 } } else { Molds {} }
}

// A board after a night under `rind`, which is clean if the shelf is free. Its mold fades, except
// in a damp corner.
pub fn board_after_night(shelf: Shelf, board: Molds, rind: Molds) -> Molds {
  claim comes_from(result, board, rind)

  lasting = if shelf.is_in_a_damp_corner() { board } else { board.share(90) }
  lasting.crowded_with(rind.share(10))
}

// Draws a brush over a rind, and returns the spores that it leaves there.
pub fn brush_over(edit brush: Molds, rind: Molds) -> Molds {
  // A brush leaves only what it carried, and picks up only what's on the rind.
  claim comes_from(result, old brush)
  claim comes_from(brush, old brush, rind)

  left_behind = brush.share(25)
  brush = brush.share(50).crowded_with(rind.share(50))
  left_behind
}
