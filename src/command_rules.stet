// When a command has to be carried out, and what it then does. `commands.run` is proved to agree.
// The rules on what it does compare the cave before a command that succeeded with the cave after.
import ./fairs { Promise }
import ./floor { Floor, Offer, OfferId, Spot, WheelId }
import ./layout { Shelf }
import ./life { Care, Life }
import ./makers { Name }
import ./molds { Molds }
import ./protocol { Command }
import ./sources
import ./state { State }
import ./tending { Terms }

// ## Who may do what

pub spec fn is_allowed(cave: State, maker: Name, command: Command) -> Bool {
  match command {
    :make(_, shelf) => cave.floor.is_free(shelf)
      and cave.makers.row(maker) is some(member)
      and cave.floor.wheels_of(maker).size < if member.coins < 0 { 1 } else { 4 }
    :turn(wheel) => (owns(cave, maker, wheel) or has_leave(cave, maker, command, wheel))
      and cave.lives.row(wheel)?.care_today.is_turned == false
    :wash(wheel) => (owns(cave, maker, wheel) or has_leave(cave, maker, command, wheel))
      and cave.lives.row(wheel)?.care_today.wash is none
    :sample(wheel, _) | :scrub(wheel) => owns(cave, maker, wheel)
    :rinse => true
    :move(wheel, shelf) => owns(cave, maker, wheel) and cave.floor.is_free(shelf)
    :swap(mine, theirs) =>
      owns(cave, maker, mine) and cave.floor.spots.has(theirs) and not owns(cave, maker, theirs)
    :accept(id) => any offer in cave.floor.offers {
      offer.id == id and offer.to.spot.owner == maker
    }
    :decline(id) => any offer in cave.floor.offers {
      offer.id == id and (offer.from.spot.owner == maker or offer.to.spot.owner == maker)
    }
    :promise(wheel, _, day) => owns(cave, maker, wheel)
      and cave.promises.row(wheel) is none
      and cave.lives.row(wheel) is some(life)
      and day % 7 == 0
      and cave.today + 3 <= day <= life.made_on + 60
    :sell(wheel) => owns(cave, maker, wheel)
      and cave.promises.row(wheel) is none
      and cave.lives.row(wheel) is some(life)
      and life.days.size > 0
    :entrust(wheel, name, last_day, fee, _) => owns(cave, maker, wheel)
      and Name.of(name) is some(tender)
      and tender != maker
      and cave.makers.row(tender) is not none
      and cave.today <= last_day <= cave.today + 60
      and 0 <= fee <= 10
    :release(wheel) =>
      cave.terms(wheel) is some(terms) and (terms.tender == maker or owns(cave, maker, wheel))
  }
}

spec fn owns(cave: State, maker: Name, wheel: WheelId) -> Bool {
  cave.floor.spots.get(wheel)?.owner == maker
}

// Whether the command is a chore on `wheel` that its terms let this member do today.
spec fn has_leave(cave: State, maker: Name, command: Command, wheel: WheelId) -> Bool {
  cave.terms(wheel) is some(terms)
    and cave.floor.spots.has(wheel)
    and terms.tender == maker
    and cave.today <= terms.last_day
    and (command == :turn(wheel) or (command == :wash(wheel) and terms.may_wash))
}

// ## Shelves

pub spec fn has_right_shelves(before: State, after: State, maker: Name, command: Command) -> Bool {
  places_wheels_as_named(before, after, maker, command)
    and cleans_just_the_named_board(before, after, command)
}

spec fn places_wheels_as_named(before: State, after: State, maker: Name, command: Command) -> Bool {
  every wheel: WheelId {
    is_spot_after(before, maker, command, wheel, after.floor.spots.get(wheel))
  }
}

// Whether `wheel` should be at `now`, which is none if it isn't in the cave.
spec fn is_spot_after(
  before: State,
  maker: Name,
  command: Command,
  wheel: WheelId,
  now: Spot?,
) -> Bool {
  was = before.floor.spots.get(wheel)
  match command {
    :make(_, shelf) if before.is_next_wheel(wheel) => now == Spot { owner: maker, shelf }
    :move(named, shelf) if named == wheel => now == Spot { owner: maker, shelf }
    :sell(named) if named == wheel => now is none
    :accept(id) => any offer in before.floor.offers {
      offer.id == id and now == (swapped_spot(offer, wheel) else was)
    }
    else => now == was
  }
}

spec fn swapped_spot(offer: Offer, wheel: WheelId) -> Spot? {
  if wheel == offer.from.wheel {
    return Spot { ..offer.from.spot, shelf: offer.to.spot.shelf }
  }

  if wheel == offer.to.wheel {
    return Spot { ..offer.to.spot, shelf: offer.from.spot.shelf }
  }

  none
}

spec fn cleans_just_the_named_board(before: State, after: State, command: Command) -> Bool {
  every shelf: Shelf { after.board(shelf) == board_after(before, command, shelf) }
}

spec fn board_after(before: State, command: Command, shelf: Shelf) -> Molds {
  is_scrubbed = command is :scrub(wheel) and before.floor.spots.get(wheel)?.shelf == shelf
  if is_scrubbed { Molds {} } else { before.board(shelf) }
}

// ## Offers

pub spec fn has_right_offers(before: State, after: State, maker: Name, command: Command) -> Bool {
  keeps_other_offers(before, after, command)
    and adds_only_owners_offers(before, after, maker, command)
    and match command {
      :swap(mine, theirs) => after.floor.has_offer(mine, theirs)
      :move(wheel, _) => carries_its_offer(before, after, wheel)
      :decline(id) => is_called_off(after, id)
      else => true
    }
}

spec fn keeps_other_offers(before: State, after: State, command: Command) -> Bool {
  every offer in before.floor.offers {
    after.floor.offers.has(offer) or ends_offer(after, command, offer)
  }
}

// Whether the command calls this offer off, replaces it, or takes one of its wheels from its shelf.
spec fn ends_offer(after: State, command: Command, offer: Offer) -> Bool {
  command == :decline(offer.id)
    or (command is :swap(mine, _) and mine == offer.from.wheel)
    or after.floor.has_lapsed(offer)
}

// An offer is only ever made by the owner of the wheel that's offered.
spec fn adds_only_owners_offers(
  before: State,
  after: State,
  maker: Name,
  command: Command,
) -> Bool {
  every offer in after.floor.offers {
    before.floor.offers.has(offer)
      or (offer.from.spot.owner == maker and makes_offer(before, command, offer))
  }
}

// Whether the command names this offer's two wheels, or moves one that was offered for the other.
spec fn makes_offer(before: State, command: Command, offer: Offer) -> Bool {
  (mine, theirs) = (offer.from.wheel, offer.to.wheel)
  command == :swap(mine, theirs)
    or (command is :move(wheel, _) and wheel == mine and before.floor.has_offer(mine, theirs))
}

spec fn carries_its_offer(before: State, after: State, moved: WheelId) -> Bool {
  every offer in before.floor.offers {
    if offer.from.wheel == moved { after.floor.has_offer(moved, offer.to.wheel) }
  }
}

spec fn is_called_off(after: State, id: OfferId) -> Bool {
  every offer in after.floor.offers { offer.id != id }
}

// ## Records

pub spec fn has_right_records(before: State, after: State, maker: Name, command: Command) -> Bool {
  records_just_the_care(before, after, maker, command) and writes_only_on_shelves(before, after)
}

// A record gets just the care that the command names, under the member's name unless it's their
// wheel. A new one gets just its starter and its date.
spec fn records_just_the_care(before: State, after: State, maker: Name, command: Command) -> Bool {
  every wheel: WheelId {
    match before.lives.row(wheel) {
      some(was) => after.record(wheel) is some(now)
        and now == Life { ..was, care_today: now.care_today }
        and is_care_given(
          was.care_today,
          now.care_today,
          wheel,
          command,
          before.makers.row(maker)?.brush,
          if owns(before, maker, wheel) { none } else { some(maker) },
        )
      none => if after.lives.row(wheel) is some(life) {
        command is :make(culture, _) and life == Life { culture, made_on: before.today }
      }
    }
  }
}

// Of the member who gives the care, only their brush counts. A tender's name is noted.
spec fn is_care_given(
  was: Care,
  now: Care,
  wheel: WheelId,
  command: Command,
  brush: Molds?,
  tender: Name?,
) -> Bool {
  match command {
    :turn(named) if named == wheel => now == Care { ..was, is_turned: true, turned_by: tender }
    :sample(named, _) if named == wheel => now == Care { ..was, is_sampled: true }
    :wash(named) if named == wheel => brush is some(carried)
      and now == Care { ..was, wash: carried.share(25), washed_by: tender }
    else => now == was
  }
}

// A record changes only while its wheel is on a shelf. The proofs of `State.rules` need this.
spec fn writes_only_on_shelves(before: State, after: State) -> Bool {
  every wheel: WheelId {
    if before.lives.row(wheel) is not none and not before.floor.spots.has(wheel) {
      identical(after.lives.row(wheel), before.lives.row(wheel))
    }
  }
}

// ## Brushes

// Only a rinse or a wash changes a brush, and only the member's own.
pub spec fn has_right_brushes(before: State, after: State, maker: Name, command: Command) -> Bool {
  spares_others_brushes(before, after, maker) and match command {
    :rinse => has_clean_brush(after, maker)
    :wash(wheel) => picks_up_only_the_rind(before, after, maker, wheel)
    else => after.has_same_brushes(before)
  }
}

spec fn spares_others_brushes(before: State, after: State, maker: Name) -> Bool {
  every other: Name {
    other == maker or after.makers.row(other)?.brush == before.makers.row(other)?.brush
  }
}

spec fn has_clean_brush(after: State, maker: Name) -> Bool {
  after.makers.row(maker)?.brush == Molds {}
}

// A brush gains only what's on the rind that it washes. The proofs of `State.rules` need this.
spec fn picks_up_only_the_rind(before: State, after: State, maker: Name, washed: WheelId) -> Bool {
  before.lives.row(washed) is some(life)
    and before.makers.row(maker) is some(was)
    and after.makers.row(maker) is some(now)
    and sources.comes_from(now.brush, was.brush, life.condition().rind)
}

// ## Promises and terms

// A command sets the promise or the terms that it names, and leaves all others as they were.
pub spec fn has_right_promises_and_terms(before: State, after: State, command: Command) -> Bool {
  every wheel: WheelId {
    after.promises.row(wheel) == promise_after(before, command, wheel)
  } and every wheel: WheelId { after.terms(wheel) == terms_after(before, command, wheel) }
}

spec fn promise_after(before: State, command: Command, wheel: WheelId) -> Promise? {
  if command is :promise(named, style, fair_day) and named == wheel {
    return Promise { style, fair_day, given_on: before.today }
  }

  before.promises.row(wheel)
}

spec fn terms_after(before: State, command: Command, wheel: WheelId) -> Terms? {
  match command {
    :entrust(named, name, last_day, fee, may_wash) if named == wheel => Terms {
      tender: try Name.of(name),
      last_day,
      fee: try tending.Fee.of(fee),
      may_wash,
    }
    :release(named) | :sell(named) if named == wheel => none
    else => before.terms(wheel)
  }
}

// ## Fees

pub spec fn has_right_fees(before: State, after: State, maker: Name, command: Command) -> Bool {
  moves_just_the_fee(before, after, maker, command)
    and charges_only_for_first_chore(before, after, maker, command)
    and keeps_tenders_chores(before, after)
}

// A chore moves the fee that's due from owner to tender, and no other coins.
spec fn moves_just_the_fee(before: State, after: State, maker: Name, command: Command) -> Bool {
  if command is :turn(wheel) | :wash(wheel) {
    every member: Name {
      if before.makers.row(member) is some(was) {
        after.makers.row(member) is some(now)
          and now.coins - was.coins == gain_from_chore(before, maker, wheel, member)
      }
    }
  }
}

// What `member` gains when `maker` does a chore on `wheel`.
spec fn gain_from_chore(before: State, maker: Name, wheel: WheelId, member: Name) -> Int {
  care = before.lives.row(wheel)?.care_today else return 0
  is_first = care.turned_by is none and care.washed_by is none
  if owns(before, maker, wheel) or not is_first { return 0 }

  fee = before.terms(wheel)?.fee else 0
  if member == maker { fee } else if owns(before, member, wheel) { -fee } else { 0 }
}

// Another member's purse changes only as their wheel gets its first chore of the day from a tender.
spec fn charges_only_for_first_chore(
  before: State,
  after: State,
  maker: Name,
  command: Command,
) -> Bool {
  every other: Name {
    other == maker
      or after.makers.row(other)?.coins == before.makers.row(other)?.coins
      or (command is :turn(wheel) | :wash(wheel)
        and owns(before, other, wheel)
        and not has_tenders_chore(before.lives.row(wheel))
        and has_tenders_chore(after.lives.row(wheel)))
  }
}

// No command takes that chore out of the record, so the owner can't be charged twice.
spec fn keeps_tenders_chores(before: State, after: State) -> Bool {
  every wheel: WheelId {
    if has_tenders_chore(before.lives.row(wheel)) { has_tenders_chore(after.record(wheel)) }
  }
}

spec fn has_tenders_chore(life: Life?) -> Bool {
  care = life?.care_today else return false
  (care.is_turned and care.turned_by is not none)
    or (care.wash is not none and care.washed_by is not none)
}

// ## Verdicts

// A sale gives the record's grade, which the proofs of `State.rules` need. No command pushes a
// verdict out of anyone's news.
pub spec fn has_right_verdicts(before: State, after: State, maker: Name, command: Command) -> Bool {
  after.has_only_true_grades(before)
    and after.keeps_verdict_notices(before)
    and if command is :sell(wheel) { is_filed_as_sold(before, after, maker, wheel) }
}

spec fn is_filed_as_sold(before: State, after: State, maker: Name, wheel: WheelId) -> Bool {
  after.finished.row(wheel) is some(sold)
    and before.lives.row(wheel) == sold.life
    and sold.owner == maker
    and sold.verdict.outlet is :market
}

// ## Other members' wheels

// Nothing of another member's is touched, except that accepting their offer moves their wheel, and
// a chore that they allowed goes in its record.
pub spec fn spares_others_wheels(
  before: State,
  after: State,
  maker: Name,
  command: Command,
) -> Bool {
  every wheel, spot in before.floor.spots {
    if spot.owner != maker {
      (after.lives.row(wheel) == before.lives.row(wheel)
          or has_leave(before, maker, command, wheel))
        and after.promises.row(wheel) == before.promises.row(wheel)
        and after.board(spot.shelf) == before.board(spot.shelf)
        and after.floor.spots.get(wheel) is some(now)
        and (now == spot or is_agreed_swap(before.floor, maker, command, wheel, now))
    }
  }
}

// Whether this command accepts an offer to put `wheel` at `now`.
spec fn is_agreed_swap(
  floor: Floor,
  maker: Name,
  command: Command,
  wheel: WheelId,
  now: Spot,
) -> Bool {
  any offer in floor.offers {
    command == :accept(offer.id)
      and offer.to.spot.owner == maker
      and offer.from.wheel == wheel
      and now == Spot { ..offer.from.spot, shelf: offer.to.spot.shelf }
  }
}
