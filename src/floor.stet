// Whose each wheel is, and where it sits. Other modules can't write this, and each method makes its
// own checks.
import server/store
import ./layout { Shelf }
import ./makers { Name }
import ./refusal { Refusal }

pub type WheelId = distinct Int

pub data Spot { owner: Name, shelf: Shelf }

pub type OfferId = distinct Int

// One side of an offer: a wheel, and its owner and shelf when the offer was made.
pub data Side { wheel: WheelId, spot: Spot }

// The consent of `from`'s owner to trade just these two shelves. It lapses if either wheel leaves
// its shelf, though a move of `from`'s wheel puts a new offer in its place.
pub data Offer { id: OfferId, from: Side, to: Side }

// A wheel has one Spot, so it's on exactly one shelf.
pub type Floor {
  pub readonly spots: Map<WheelId, Spot> = Map(),
  pub readonly offers: List<Offer> = [],
  offers_made: Int = 0,
}
  // No shelf holds two wheels.
  // allow(slow-guard): there are only as many wheels as shelves.
  claim every wheel, spot in @spots {
    every other, other_spot in @spots { wheel == other or spot.shelf != other_spot.shelf }
  }

  // An open offer is between two owners, and describes the wheels as they are now.
  claim every offer in @offers {
    offer.from.spot.owner != offer.to.spot.owner
      and @spots.get(offer.from.wheel) == offer.from.spot
      and @spots.get(offer.to.wheel) == offer.to.spot
  }

  // A wheel has at most one offer out, and no two offers share a number.
  // allow(slow-guard): there are no more offers than wheels.
  claim every i in 0..@offers.size {
    every j in 0..i {
      @offers[i].from.wheel != @offers[j].from.wheel and @offers[i].id != @offers[j].id
    }
  }

  // A number that a member has read never comes to stand for other terms.
  claim every offer in @offers { Int(offer.id) <= @offers_made }
  claim every method {
    @offers_made >= old @offers_made
      and every offer in @offers { (old @offers).has(offer) or Int(offer.id) > old @offers_made }
  }

pub Floor is store.Row

pub fn Floor.new() -> Floor { Floor {} }

pub fn Floor.wheel_on(self, shelf: Shelf) -> WheelId? {
  claim if result is some(wheel) { @spots.get(wheel)?.shelf == shelf }
  claim if result is none {
    every _, spot in @spots { spot.shelf != shelf }
  }

  for wheel, spot in @spots {
    if spot.shelf == shelf { return wheel }
  }

  none
}

// Oldest first.
pub fn Floor.wheels(self) -> List<WheelId> { @spots.keys().sorted() }

pub fn Floor.wheels_of(self, owner: Name) -> List<WheelId> {
  @wheels().filter(wheel => @spots[wheel].owner == owner)
}

pub fn Floor.spot_of(self, wheel: WheelId) -> Spot {
  @spots.get(wheel) else fail Refusal.no_such_wheel
}

// Returns the shelf of a wheel, provided that it's this maker's.
pub fn Floor.own_shelf(self, maker: Name, wheel: WheelId) -> Shelf {
  claim succeeds == (@spots.get(wheel)?.owner == maker)
  claim if succeeds { @spots.get(wheel)?.shelf == result }

  spot = @spot_of(wheel)
  if spot.owner != maker { fail Refusal.not_your_wheel }
  spot.shelf
}

// Refuses a wheel that isn't in the cave, or isn't this maker's.
pub fn Floor.check_owner(self, maker: Name, wheel: WheelId) { _ = @own_shelf(maker, wheel) }

pub spec fn Floor.is_free(self, shelf: Shelf) -> Bool {
  every _, spot in @spots { spot.shelf != shelf }
}

spec fn Floor.differs_only_at(self, before: Floor, wheel: WheelId) -> Bool {
  every other: WheelId {
    other == wheel or @spots.get(other) == before.spots.get(other)
  }
}

spec fn Floor.has_no_new_offers(self, before: Floor) -> Bool {
  every offer in @offers { before.offers.has(offer) }
}

pub spec fn Floor.has_offer(self, from: WheelId, to: WheelId) -> Bool {
  any offer in @offers { offer.from.wheel == from and offer.to.wheel == to }
}

pub spec fn Floor.has_lapsed(self, offer: Offer) -> Bool {
  @spots.get(offer.from.wheel) != offer.from.spot or @spots.get(offer.to.wheel) != offer.to.spot
}

spec fn Floor.drops_only_lapsed_offers(self, before: Floor) -> Bool {
  every offer in before.offers { @offers.has(offer) or @has_lapsed(offer) }
}

pub fn Floor.place(edit self, maker: Name, wheel: WheelId, shelf: Shelf) {
  require not @spots.has(wheel)

  claim succeeds == (old self).is_free(shelf)
  claim if succeeds { @spots.get(wheel) == Spot { owner: maker, shelf } }
  claim @differs_only_at(old self, wheel)
  claim @has_no_new_offers(old self)

  if @wheel_on(shelf) is not none { fail Refusal.shelf_taken }
  @spots[wheel] = Spot { owner: maker, shelf }
}

// If the wheel has an offer out, this makes it again from the new shelf, and returns it. It gets a
// new number, so that a member who accepts the shelf that they read about can't be given another.
pub fn Floor.move(edit self, maker: Name, wheel: WheelId, shelf: Shelf) -> Offer? {
  // Its owner can move a wheel to any free shelf, and nobody else can move it at all.
  claim succeeds == ((old @spots).get(wheel)?.owner == maker and (old self).is_free(shelf))
  claim if succeeds { @spots.get(wheel) == Spot { owner: maker, shelf } }
  claim if fails { identical(self, old self) }
  claim @differs_only_at(old self, wheel)
  claim @drops_only_lapsed_offers(old self)

  // The wheel's offer stays open to the same wheel, and no other offer appears.
  claim if succeeds {
    match result {
      some(carried) => @offers.has(carried)
        and carried.from.wheel == wheel
        and (old self).has_offer(wheel, carried.to.wheel)
      none => every offer in old @offers { offer.from.wheel != wheel }
    }
  }

  claim if succeeds {
    every offer in @offers { (old @offers).has(offer) or result == offer }
  }

  @check_owner(maker, wheel)
  if @wheel_on(shelf) is not none { fail Refusal.shelf_taken }
  asked_for = @offers.first_where(offer => offer.from.wheel == wheel)?.to.wheel
  @offers.retain(offer => not offer.involves(wheel))
  @spots[wheel] = Spot { owner: maker, shelf }
  @offer(maker, wheel, try asked_for)
}

// Takes a wheel out of the cave, and returns its owner.
pub fn Floor.remove(edit self, wheel: WheelId) -> Name {
  claim succeeds == (old @spots).has(wheel)
  claim if succeeds { (old @spots).get(wheel)?.owner == result }
  claim not @spots.has(wheel)
  claim @differs_only_at(old self, wheel)
  claim @has_no_new_offers(old self)
  claim @drops_only_lapsed_offers(old self)

  spot = @spot_of(wheel)
  @offers.retain(offer => not offer.involves(wheel))
  _ = @spots.swap_remove(wheel)
  spot.owner
}

// ## Swaps

fn Offer.involves(self, wheel: WheelId) -> Bool { @from.wheel == wheel or @to.wheel == wheel }

fn Offer.concerns(self, maker: Name) -> Bool {
  @from.spot.owner == maker or @to.spot.owner == maker
}

pub fn Floor.offers_of(self, maker: Name) -> List<Offer> {
  @offers.filter(offer => offer.concerns(maker))
}

// A wheel is offered to one other at a time, so this replaces its earlier offer.
pub fn Floor.offer(edit self, maker: Name, mine: WheelId, theirs: WheelId) -> Offer {
  // Only a wheel's owner can offer it, and an offer by itself moves nothing.
  claim succeeds
    == ((old @spots).get(mine)?.owner == maker
      and (old @spots).get(theirs) is some(spot)
      and spot.owner != maker)
  claim if succeeds {
    @offers.has(result)
      and result.from.wheel == mine
      and result.from.spot.owner == maker
      and result.to.wheel == theirs
      and every offer in @offers { offer == result or (old @offers).has(offer) }
  }

  claim every offer in old @offers { @offers.has(offer) or offer.from.wheel == mine }
  claim if fails { identical(self, old self) }
  claim identical(@spots, old @spots)

  from = Side { wheel: mine, spot: Spot { owner: maker, shelf: @own_shelf(maker, mine) } }
  to = Side { wheel: theirs, spot: @spot_of(theirs) }
  if to.spot.owner == maker { fail Refusal.both_are_yours }

  @offers_made += 1
  offer = Offer { id: OfferId(@offers_made), from, to }
  @offers.retain(earlier => earlier.from.wheel != mine)
  @offers.push(offer)
  offer
}

pub fn Floor.accept(edit self, maker: Name, id: OfferId) -> Offer {
  // A swap takes an open offer from one owner, and its acceptance by the other.
  claim succeeds == any offer in old @offers { offer.id == id and offer.to.spot.owner == maker }
  claim if succeeds {
    (old @offers).has(result)
      and result.id == id
      and (old @spots).get(result.to.wheel)?.owner == maker
  }

  // The two wheels trade the shelves that the offer named, and keep their owners.
  claim if succeeds {
    @spots.get(result.from.wheel) == Spot { ..result.from.spot, shelf: result.to.spot.shelf }
      and @spots.get(result.to.wheel) == Spot { ..result.to.spot, shelf: result.from.spot.shelf }
  }

  // No other wheel moves, appears or goes missing, and the offer can't be used again.
  claim if succeeds {
    every other: WheelId {
      other == result.from.wheel
        or other == result.to.wheel
        or @spots.get(other) == (old @spots).get(other)
    }
  }

  claim if succeeds { not @offers.has(result) }
  claim @drops_only_lapsed_offers(old self)
  claim @has_no_new_offers(old self)
  claim if fails { identical(self, old self) }

  offer = copy @offers.first_where(open => open.id == id and open.to.spot.owner == maker)
    else fail Refusal.no_such_offer(@offers_of(maker))
  @offers.retain(open => not open.involves(offer.from.wheel) and not open.involves(offer.to.wheel))
  @spots[offer.from.wheel] = Spot { ..offer.from.spot, shelf: offer.to.spot.shelf }
  @spots[offer.to.wheel] = Spot { ..offer.to.spot, shelf: offer.from.spot.shelf }
  offer
}

// Either side may call an offer off.
pub fn Floor.decline(edit self, maker: Name, id: OfferId) -> Offer {
  claim succeeds == any offer in old @offers { offer.id == id and offer.concerns(maker) }
  claim if succeeds {
    every offer in @offers { offer.id != id }
  }

  claim every offer in old @offers { @offers.has(offer) or offer.id == id }
  claim @has_no_new_offers(old self)
  claim identical(@spots, old @spots)

  offer = copy @offers.first_where(open => open.id == id and open.concerns(maker))
    else fail Refusal.no_such_offer(@offers_of(maker))
  @offers.retain(open => open.id != id)
  offer
}
