// When a command has to be carried out, and what it then does. `commands.run` is proved to agree.
import ./fairs { Promise }
import ./floor { Offer, Spot, WheelId }
import ./layout { Shelf }
import ./makers { Name }
import ./molds { Molds }
import ./protocol { Command }
import ./state { State }
import ./tending { Terms }

pub spec fn is_allowed(cave: State, maker: Name, command: Command) -> Bool {
  match command {
    :make(_, shelf) => cave.floor.is_free(shelf)
      and cave.makers.row(maker) is some(member)
      and cave.floor.wheels_of(maker).size < if member.coins < 0 { 1 } else { 4 }
    :turn(wheel) => (owns(cave, maker, wheel) or has_leave(cave, maker, command, wheel))
      and cave.lives.row(wheel)?.care_today.is_turned == false
    :wash(wheel) => (owns(cave, maker, wheel) or has_leave(cave, maker, command, wheel))
      and cave.lives.row(wheel)?.care_today.wash is none
    :sample(wheel, _) | :scrub(wheel) => owns(cave, maker, wheel)
    :rinse => true
    :move(wheel, shelf) => owns(cave, maker, wheel) and cave.floor.is_free(shelf)
    :swap(mine, theirs) =>
      owns(cave, maker, mine) and cave.floor.spots.has(theirs) and not owns(cave, maker, theirs)
    :accept(id) => any offer in cave.floor.offers {
      offer.id == id and offer.to.spot.owner == maker
    }
    :decline(id) => any offer in cave.floor.offers {
      offer.id == id and (offer.from.spot.owner == maker or offer.to.spot.owner == maker)
    }
    :promise(wheel, _, day) => owns(cave, maker, wheel)
      and cave.promises.row(wheel) is none
      and cave.lives.row(wheel) is some(life)
      and day % 7 == 0
      and cave.today + 3 <= day <= life.made_on + 60
    :sell(wheel) => owns(cave, maker, wheel)
      and cave.promises.row(wheel) is none
      and cave.lives.row(wheel) is some(life)
      and life.days.size > 0
    :entrust(wheel, name, last_day, fee, _) => owns(cave, maker, wheel)
      and Name.of(name) is some(tender)
      and tender != maker
      and cave.makers.row(tender) is not none
      and cave.today <= last_day <= cave.today + 60
      and 0 <= fee <= 10
    :release(wheel) =>
      cave.terms(wheel) is some(terms) and (terms.tender == maker or owns(cave, maker, wheel))
  }
}

pub spec fn owns(cave: State, maker: Name, wheel: WheelId) -> Bool {
  cave.floor.spots.get(wheel)?.owner == maker
}

// Whether the command is a chore on `wheel` that its terms let this member do today.
pub spec fn has_leave(cave: State, maker: Name, command: Command, wheel: WheelId) -> Bool {
  cave.terms(wheel) is some(terms)
    and cave.floor.spots.has(wheel)
    and terms.tender == maker
    and cave.today <= terms.last_day
    and (command == :turn(wheel) or (command == :wash(wheel) and terms.may_wash))
}

pub spec fn terms_after(before: State, command: Command, wheel: WheelId) -> Terms? {
  match command {
    :entrust(named, name, last_day, fee, may_wash) if named == wheel => Terms {
      tender: try Name.of(name),
      last_day,
      fee: try tending.Fee.of(fee),
      may_wash,
    }
    :release(named) | :sell(named) if named == wheel => none
    else => before.terms(wheel)
  }
}

// What `member` gains when `maker` does a chore on `wheel`.
pub spec fn gain_from_chore(before: State, maker: Name, wheel: WheelId, member: Name) -> Int {
  care = before.lives.row(wheel)?.care_today else return 0
  is_first = care.turned_by is none and care.washed_by is none
  if owns(before, maker, wheel) or not is_first { return 0 }

  fee = before.terms(wheel)?.fee else 0
  if member == maker { fee } else if owns(before, member, wheel) { -fee } else { 0 }
}

pub spec fn promise_after(before: State, command: Command, wheel: WheelId) -> Promise? {
  if command is :promise(named, style, fair_day) and named == wheel {
    return Promise { style, fair_day, given_on: before.today }
  }

  before.promises.row(wheel)
}

// Whether `wheel` should be at `now`, which is none if it isn't in the cave.
pub spec fn is_spot_after(
  before: State,
  maker: Name,
  command: Command,
  wheel: WheelId,
  now: Spot?,
) -> Bool {
  was = before.floor.spots.get(wheel)
  match command {
    :make(_, shelf) if before.is_next_wheel(wheel) => now == Spot { owner: maker, shelf }
    :move(named, shelf) if named == wheel => now == Spot { owner: maker, shelf }
    :sell(named) if named == wheel => now is none
    :accept(id) => any offer in before.floor.offers {
      offer.id == id and now == (swapped_spot(offer, wheel) else was)
    }
    else => now == was
  }
}

spec fn swapped_spot(offer: Offer, wheel: WheelId) -> Spot? {
  if wheel == offer.from.wheel {
    return Spot { ..offer.from.spot, shelf: offer.to.spot.shelf }
  }

  if wheel == offer.to.wheel {
    return Spot { ..offer.to.spot, shelf: offer.from.spot.shelf }
  }

  none
}

pub spec fn board_after(before: State, command: Command, shelf: Shelf) -> Molds {
  is_scrubbed = command is :scrub(wheel) and before.floor.spots.get(wheel)?.shelf == shelf
  if is_scrubbed { Molds {} } else { before.board(shelf) }
}

// Whether the command names this offer's two wheels, or moves one that was offered for the other.
pub spec fn makes_offer(before: State, command: Command, offer: Offer) -> Bool {
  (mine, theirs) = (offer.from.wheel, offer.to.wheel)
  command == :swap(mine, theirs)
    or (command is :move(wheel, _) and wheel == mine and before.floor.has_offer(mine, theirs))
}

// Whether the command calls this offer off, replaces it, or takes one of its wheels from its shelf.
pub spec fn ends_offer(after: State, command: Command, offer: Offer) -> Bool {
  command == :decline(offer.id)
    or (command is :swap(mine, _) and mine == offer.from.wheel)
    or after.floor.has_lapsed(offer)
}

// What a command leaves behind, besides care, promises, spots and boards.
pub spec fn has_other_effects(before: State, after: State, maker: Name, command: Command) -> Bool {
  match command {
    :rinse => after.makers.row(maker)?.brush == Molds {}
    :move(wheel, _) => every offer in before.floor.offers {
      if offer.from.wheel == wheel { after.floor.has_offer(wheel, offer.to.wheel) }
    }
    :swap(mine, theirs) => after.floor.has_offer(mine, theirs)
    :decline(id) => every offer in after.floor.offers { offer.id != id }
    :sell(wheel) => after.finished.row(wheel) is some(sold)
      and before.lives.row(wheel) == sold.life
      and sold.owner == maker
      and sold.verdict.outlet is :market
    else => true
  }
}
