// What the wheels do to the air around them.
import ./floor { WheelId }
import ./layout { Climate, Shelf }
import ./life { Condition }

// A wheel as its neighbors meet it.
pub data Presence { wheel: WheelId, shelf: Shelf, condition: Condition }

// Every wheel next to a shelf gives off moisture, until the air is saturated.
pub fn climate_at(shelf: Shelf, wheels: [Presence]) -> Climate {
  bare = shelf.bare_climate()
  neighbors = wheels.filter(other => other.shelf.is_next_to(shelf))
  given_off = neighbors.sum(neighbor => max(neighbor.condition.softness(), 1))
  kept = if shelf.is_in_the_draft() { given_off.ceil_div(2) } else { given_off }
  Climate { ..bare, humidity: min(bare.humidity + kept, 100) }
}
