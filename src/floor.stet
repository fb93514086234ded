// Whose each wheel is, and where it sits. Other modules can't write this, and each method makes its
// own checks.
import server/store
import ./layout { Shelf }
import ./makers { Name }
import ./refusal { Refusal }

pub type WheelId = distinct Int

pub data Spot { owner: Name, shelf: Shelf }

// A wheel has one Spot, so it's on exactly one shelf.
pub type Floor { pub readonly spots: Map<WheelId, Spot> = Map() }
  // No shelf holds two wheels.
  // allow(slow-guard): there are only as many wheels as shelves.
  claim every wheel, spot in @spots {
    every other, other_spot in @spots { wheel == other or spot.shelf != other_spot.shelf }
  }

pub Floor is store.Row

pub fn Floor.new() -> Floor { Floor {} }

pub fn Floor.wheel_on(self, shelf: Shelf) -> WheelId? {
  claim if result is some(wheel) { @spots.get(wheel)?.shelf == shelf }
  claim if result is none {
    every _, spot in @spots { spot.shelf != shelf }
  }

  for wheel, spot in @spots {
    if spot.shelf == shelf { return wheel }
  }

  none
}

pub fn Floor.wheels_of(self, owner: Name) -> List<WheelId> {
  @spots.keys().filter(wheel => @spots[wheel].owner == owner).sorted()
}

pub fn Floor.spot_of(self, wheel: WheelId) -> Spot {
  @spots.get(wheel) else fail Refusal.no_such_wheel
}

// Returns the shelf of a wheel, provided that it's this maker's.
pub fn Floor.own_shelf(self, maker: Name, wheel: WheelId) -> Shelf {
  claim succeeds == (@spots.get(wheel)?.owner == maker)
  claim if succeeds { @spots.get(wheel)?.shelf == result }

  spot = @spot_of(wheel)
  if spot.owner != maker { fail Refusal.not_your_wheel }
  spot.shelf
}

spec fn Floor.is_free(self, shelf: Shelf) -> Bool {
  every _, spot in @spots { spot.shelf != shelf }
}

spec fn Floor.differs_only_at(self, before: Floor, wheel: WheelId) -> Bool {
  every other: WheelId {
    other == wheel or @spots.get(other) == before.spots.get(other)
  }
}

pub fn Floor.place(edit self, maker: Name, wheel: WheelId, shelf: Shelf) {
  require not @spots.has(wheel)

  claim succeeds == (old self).is_free(shelf)
  claim if succeeds { @spots.get(wheel) == Spot { owner: maker, shelf } }
  claim @differs_only_at(old self, wheel)

  if @wheel_on(shelf) is not none { fail Refusal.shelf_taken }
  @spots[wheel] = Spot { owner: maker, shelf }
}

pub fn Floor.move(edit self, maker: Name, wheel: WheelId, shelf: Shelf) {
  // Its owner can move a wheel to any free shelf, and nobody else can move it at all.
  claim succeeds == ((old @spots).get(wheel)?.owner == maker and (old self).is_free(shelf))
  claim if succeeds { @spots.get(wheel) == Spot { owner: maker, shelf } }
  claim if fails { identical(self, old self) }
  claim @differs_only_at(old self, wheel)

  _ = @own_shelf(maker, wheel)
  if @wheel_on(shelf) is not none { fail Refusal.shelf_taken }
  @spots[wheel] = Spot { owner: maker, shelf }
}
