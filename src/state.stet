// The stored data, and the rules that every change to it has to follow.
part audit

import server/rules
import server/saved_state
import server/store
import ./air { Presence }
import ./fairs { Promise }
import ./floor { Floor, WheelId }
import ./grading
import ./layout { Percent, Shelf }
import ./life { Care, Life }
import ./makers { Maker, Name, Notice }
import ./molds { Molds }
import ./refusal { Refusal }
import ./sources { comes_from }
import ./spread
import ./verdicts { FinishedWheel, Verdict }

const max_makers = 10_000
const notices_kept = 20  // for each member

// Beyond this, the oldest is forgotten. That's never one that has just been judged, because fewer
// wheels than this can finish in one wheel's lifetime.
const max_finished_wheels = 5_000
expect max_finished_wheels > layout.all_shelves().size * (verdicts.oldest_age + 1)

pub type State {
  pub readonly today: Int = 1,
  pub readonly makers: store.Table<Name, Maker> = store.Table(max_rows: max_makers),
  notices: store.Table<(Name, Int), Notice> = store.Table(),
  pub floor: Floor = Floor.new(),
  boards: store.Table<Shelf, Molds> = store.Table(),  // those that have changed
  wheels_made: Int = 0,
  lives: store.Table<WheelId, Life> = store.Table(),  // of the wheels that are in the cave
  pub readonly promises: store.Table<WheelId, Promise> = store.Table(),
  pub readonly finished: store.Table<WheelId, FinishedWheel> = store.Table(),
}

pub State is store.Tables

pub const database = saved_state.Database<State>.new()

pub fn State.new() -> State { State {} }

pub State is saved_state.Stored {
  keeps_jobs = true

  // This runs after every change, and nothing is saved if a rule is broken.
  fn rules(before: State, after: State, edit tx: saved_state.Tx) {
    tx.guard_rule("every wheel is on a shelf until it's judged", keeps_wheels(before, after))
    tx.guard_rule("a wheel keeps its owner", keeps_owners(before, after))
    tx.guard_rule("a wheel's past is never rewritten", keeps_records(before, after))
    tx.guard_rule("a wheel is judged once, by its record", judges_by_record(before, after))
    tx.guard_rule("a promise ends only at its fair", keeps_promises(before, after))
    tx.guard_rule("no promise outlasts its fair or its wheel", has_no_stale_promise(after))
    tx.guard_rule("a verdict awards what was earned", awards_what_was_earned(before, after))

    // The wheels that lay in the cave overnight. A change that isn't a night has none.
    dusk = if is_night(before, after) { before.presences() } else { [] }
    tx.guard_rule("a board's mold has a source", boards_have_sources(before, after, dusk))
    tx.guard_rule("a brush's mold has a source", brushes_have_sources(before, after))
    tx.guard_rule("a record has only what the wheel met", records_what_it_met(before, after, dusk))
    tx.guard_rule("a record keeps up with the calendar", keeps_dates(before, after))
    tx.guard_rule("a purse changes by what's due", purses_add_up(before, after))
  }
}

// Runs `apply` on a draft of the State, and waits until its edits are on disk. If it's refused,
// they're discarded.
pub fn change(apply: pure fn(edit State) -> Text fails Refusal uses nothing) -> Text {
  database.change(rules.no_caller(), (state, _) => apply(edit state))
}

pub fn State.begin_next_day(edit self) { @today += 1 }

// ## Makers

pub fn State.add_maker(edit self, name: Name, password_hash: Str) {
  if @makers.has(name) { fail Refusal.name_taken }
  if @makers.size() >= max_makers { fail Refusal.too_many_makers }
  @makers.insert(name, Maker { password_hash })
}

pub fn State.maker(self, name: Name) -> Maker {
  @makers.get(name) else panic("a member is never removed")
}

// A charge is a negative payment.
pub fn State.pay(edit self, name: Name, coins: Int) {
  var maker = @maker(name)
  maker.coins += coins
  @makers.put(name, maker)
}

pub fn State.set_brush(edit self, name: Name, brush: Molds) {
  @makers.put(name, Maker { ..@maker(name), brush })
}

// ## Notices

pub fn State.tell(edit self, name: Name, text: Str) {
  var maker = @maker(name)
  maker.notices_sent += 1
  @notices.insert((name, maker.notices_sent), Notice { day: @today, text })
  @notices.remove((name, maker.notices_sent - notices_kept))
  @makers.put(name, maker)
}

// A member's notices are numbered from 1.
pub fn State.notices_after(self, name: Name, number: Int) -> List<Notice> {
  @notices.all().under(name).after((name, number)).values()
}

// ## Boards

pub fn State.board(self, shelf: Shelf) -> Molds {
  @boards.get(shelf) else spread.original_board(shelf)
}

pub fn State.set_board(edit self, shelf: Shelf, board: Molds) {
  if board != @board(shelf) { @boards.put(shelf, board) }
}

// ## Wheels

pub fn State.add_wheel(edit self, owner: Name, shelf: Shelf, life: Life) -> WheelId {
  wheel = WheelId(@wheels_made + 1)
  @floor.place(owner, wheel, shelf)
  @lives.insert(wheel, life)
  @wheels_made += 1
  wheel
}

pub fn State.life(self, wheel: WheelId) -> Life {
  @lives.get(wheel) else panic("a wheel that's on a shelf has a record")
}

pub fn State.set_life(edit self, wheel: WheelId, life: Life) { @lives.put(wheel, life) }

pub fn State.presences(self) -> List<Presence> {
  @floor.wheels().map(wheel => {
    Presence { wheel, shelf: @floor.spots[wheel].shelf, condition: @life(wheel).condition() }
  })
}

// Takes a wheel out of the cave, files its verdict and pays its owner.
pub fn State.finish(edit self, wheel: WheelId, verdict: Verdict) -> FinishedWheel {
  owner = @floor.remove(wheel) catch _ { panic("only a wheel in the cave is finished") }
  finished = FinishedWheel { owner, life: @life(wheel), verdict }
  @lives.remove(wheel)
  @promises.remove(wheel)
  if @finished.size() >= max_finished_wheels {
    for oldest in @finished.all().limit(1).keys() { @finished.remove(oldest) }
  }

  @finished.insert(wheel, finished)
  @pay(owner, verdict.coins)
  finished
}

// ## Promises

pub fn State.add_promise(edit self, wheel: WheelId, promise: Promise) {
  if @promises.has(wheel) { fail Refusal.promised }
  @promises.insert(wheel, promise)
}

pub fn State.entries_for(self, fair_day: Int) -> List<(WheelId, Promise)> {
  @promises.all().to_list().filter(((_, promise)) => promise.fair_day == fair_day)
}
