// The commands that change the cave. Each edits a draft of the State, which is discarded if the
// command is refused, and returns its reply.
import ./command_rules as rules
import ./fairs
import ./floor { OfferId, WheelId }
import ./grading
import ./layout { Shelf }
import ./life { Care, Life }
import ./makers { Name }
import ./molds { Mold, Molds }
import ./protocol { Command }
import ./refusal { Refusal }
import ./report
import ./spread
import ./state { State }
import ./styles { Style }
import ./tending { Terms }
import ./verdicts
import ./wording

pub fn run(edit state: State, maker: Name, command: Command) -> Text {
  spec before = old state

  // It's refused only for the reasons that the rules give. Otherwise it does just what it names.
  claim succeeds == rules.is_allowed(before, maker, command)
  claim if succeeds { rules.has_right_shelves(before, state, maker, command) }
  claim if succeeds { rules.has_right_offers(before, state, maker, command) }
  claim if succeeds { rules.has_right_records(before, state, maker, command) }
  claim if succeeds { rules.has_right_brushes(before, state, maker, command) }
  claim if succeeds { rules.has_right_promises_and_terms(before, state, command) }
  claim if succeeds { rules.has_right_fees(before, state, maker, command) }
  claim if succeeds { rules.has_right_verdicts(before, state, maker, command) }
  claim if succeeds { rules.spares_others_wheels(before, state, maker, command) }

  match command {
    :make(culture, shelf) => make(edit state, maker, culture, shelf)
    :turn(wheel) => turn(edit state, maker, wheel)
    :wash(wheel) => wash(edit state, maker, wheel)
    :sample(wheel, style) => sample(edit state, maker, wheel, style)
    :rinse => rinse(edit state, maker)
    :scrub(wheel) => scrub(edit state, maker, wheel)
    :move(wheel, shelf) => move(edit state, maker, wheel, shelf)
    :swap(mine, theirs) => offer_swap(edit state, maker, mine, theirs)
    :accept(id) => accept(edit state, maker, id)
    :decline(id) => decline(edit state, maker, id)
    :promise(wheel, style, fair_day) => promise(edit state, maker, wheel, style, fair_day)
    :sell(wheel) => sell(edit state, maker, wheel)
    :entrust(wheel, name, last_day, fee, may_wash) =>
      entrust(edit state, maker, wheel, name, last_day, fee, may_wash)
    :release(wheel) => release(edit state, maker, wheel)
  }
}

// The record of a wheel, provided that it's this maker's.
fn own_life(state: State, maker: Name, wheel: WheelId) -> Life {
  state.floor.check_owner(maker, wheel)
  state.life(wheel)
}

// ## Making and care

fn make(edit state: State, maker: Name, culture: Mold?, shelf: Shelf) -> Text {
  if state.floor.wheels_of(maker).size >= state.maker(maker).shelf_allowance() {
    fail Refusal.no_more_shelves
  }

  wheel = state.add_wheel(maker, shelf, Life { culture, made_on: state.today })
  state.pay(maker, -makers.milk_price)
  "You press wheel #{wheel} and set it on {shelf}. The milk cost {makers.milk_price} coins."
}

// The terms that let this maker handle a wheel, or none if it's their own. Anyone else is refused.
fn terms_for_chore(state: State, maker: Name, wheel: WheelId) -> Terms? {
  if state.floor.spot_of(wheel).owner == maker { return none }
  terms = state.terms(wheel)
  if terms?.tender != maker { fail Refusal.not_your_wheel }
  terms
}

fn turn(edit state: State, maker: Name, wheel: WheelId) -> Text {
  terms = terms_for_chore(state, maker, wheel)
  var life = state.life(wheel)
  if life.care_today.is_turned { fail Refusal.already_done }
  receipt = pay_any_fee(edit state, wheel, terms, life.care_today)
  life.care_today.is_turned = true
  life.care_today.turned_by = terms?.tender
  state.set_life(wheel, life)
  "You turn #{wheel} onto its other face.{receipt}"
}

fn wash(edit state: State, maker: Name, wheel: WheelId) -> Text {
  terms = terms_for_chore(state, maker, wheel)
  if terms?.may_wash == false { fail Refusal.may_only_turn }
  var life = state.life(wheel), brush = state.maker(maker).brush
  if life.care_today.wash is not none { fail Refusal.already_done }
  receipt = pay_any_fee(edit state, wheel, terms, life.care_today)
  life.care_today.wash = spread.brush_over(edit brush, life.condition().rind)
  life.care_today.washed_by = terms?.tender
  state.set_life(wheel, life)
  state.set_brush(maker, brush)
  "You wash #{wheel} with brine. Your brush is now: {wording.growth(brush)}.{receipt}"
}

// Pays for a chore that's done under `terms`, unless the day's earlier care had a tender. Returns
// what that adds to the reply.
fn pay_any_fee(edit state: State, wheel: WheelId, terms: Terms?, earlier: Care) -> Text {
  Terms { tender, fee, .. } = terms else return ""
  if fee == 0 or earlier.is_tended() { return "" }

  owner = state.floor.spots[wheel].owner
  state.pay(owner, -fee)
  state.pay(tender, fee)
  "\n{owner} pays you {fee.with_noun("coin", "coins")}."
}

// Tasting again on the same day uses the same bore.
fn sample(edit state: State, maker: Name, wheel: WheelId, asked: Style?) -> Text {
  var life = own_life(state, maker, wheel)
  life.care_today.is_sampled = true
  state.set_life(wheel, life)

  style = asked else state.promises.get(wheel)?.style else grading.best_style(life)
  condition = life.condition()
  """
    You draw a plug from #{wheel}. {wording.tasting(condition)}
    {wording.against_style(condition, style)}
    Today it would score {wording.marks(grading.faults(life, style))}.
    """
}

fn rinse(edit state: State, maker: Name) -> Text {
  state.set_brush(maker, Molds {})
  "You scald your brush. It's clean."
}

fn scrub(edit state: State, maker: Name, wheel: WheelId) -> Text {
  shelf = state.floor.own_shelf(maker, wheel)
  state.set_board(shelf, Molds {})
  "You scrub the board of {shelf} clean, and set #{wheel} back on it."
}

// ## Moves and swaps

fn move(edit state: State, maker: Name, wheel: WheelId, shelf: Shelf) -> Text {
  reply = "You carry #{wheel} to {shelf}."
  offer = state.floor.move(maker, wheel, shelf) else return reply
  "{reply}\nYour offer to {offer.to.spot.owner} goes with it, as offer {offer.id}."
}

fn offer_swap(edit state: State, maker: Name, mine: WheelId, theirs: WheelId) -> Text {
  offer = state.floor.offer(maker, mine, theirs)
  state.tell(offer.to.spot.owner, :other, "{wording.offer(offer)} To agree, `accept {offer.id}`.")
  "{wording.offer(offer)}\nNothing moves until {offer.to.spot.owner} accepts."
}

fn accept(edit state: State, maker: Name, id: OfferId) -> Text {
  offer = state.floor.accept(maker, id)
  state.tell(offer.from.spot.owner, :other, "{maker} accepted offer {id}. {wording.swap(offer)}")
  wording.swap(offer)
}

fn decline(edit state: State, maker: Name, id: OfferId) -> Text {
  offer = state.floor.decline(maker, id)
  other = if offer.from.spot.owner == maker { offer.to } else { offer.from }
  state.tell(other.spot.owner, :other, "{maker} called off offer {id}.")
  "Offer {id} is off."
}

// ## Fairs and the market

fn promise(edit state: State, maker: Name, wheel: WheelId, style: Style, fair_day: Int) -> Text {
  made_on = own_life(state, maker, wheel).made_on
  given = fairs.promise(style, fair_day, state.today, made_on)
  state.add_promise(wheel, given)
  "#{wheel} is {wording.promise(given)}. It will be collected that morning."
}

fn sell(edit state: State, maker: Name, wheel: WheelId) -> Text {
  life = own_life(state, maker, wheel)
  if state.promises.has(wheel) { fail Refusal.promised }
  if life.days.is_empty() { fail Refusal.too_fresh }
  report.full(wheel, state.finish(wheel, verdicts.at_market(life)))
}

// ## Tenders

fn other_member(state: State, maker: Name, typed_name: Str) -> Name {
  name = Name.of(typed_name) else fail Refusal.no_such_tender
  if name == maker or not state.makers.has(name) { fail Refusal.no_such_tender }
  name
}

fn entrust(
  edit state: State,
  owner: Name,
  wheel: WheelId,
  typed_name: Str,
  last_day: Int,
  fee: Int,
  may_wash: Bool,
) -> Text {
  state.floor.check_owner(owner, wheel)
  tender = other_member(state, owner, typed_name)
  terms = tending.terms(tender, last_day, fee, may_wash, state.today)
  if state.terms(wheel) is some(earlier) and earlier.tender != terms.tender {
    state.tell(earlier.tender, :other, wording.end_of_terms(owner, wheel, earlier))
  }

  state.set_terms(wheel, terms)
  text = wording.terms(owner, wheel, terms)
  state.tell(terms.tender, :other, text)
  text
}

fn release(edit state: State, maker: Name, wheel: WheelId) -> Text {
  terms = state.terms(wheel) else fail Refusal.no_such_arrangement
  owner = state.floor.spots[wheel].owner
  if maker != owner and maker != terms.tender { fail Refusal.no_such_arrangement }

  state.end_terms(wheel)
  text = wording.end_of_terms(owner, wheel, terms)
  state.tell(if maker == owner { terms.tender } else { owner }, :other, text)
  text
}
