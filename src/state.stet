// The stored data, and the rules that every change to it has to follow.
part audit

import server/rules
import server/saved_state
import server/store
import ./air { Presence }
import ./fairs { Promise }
import ./floor { Floor, Spot, WheelId }
import ./layout { Percent, Shelf }
import ./life { Care, Life }
import ./makers { Maker, Name, Notice, NoticeKind }
import ./molds { Molds }
import ./refusal { Refusal }
import ./sources { comes_from }
import ./spread
import ./tending { Terms }
import ./verdicts { FinishedWheel, Verdict }

const max_makers = 10_000
const notices_kept = 20  // of each kind, for each member

// Beyond this, the one with the lowest number is forgotten, whenever it finished. That's never one
// that has just been judged, because fewer wheels than this can finish in one wheel's lifetime.
pub const max_finished_wheels = 5_000
expect max_finished_wheels > layout.all_shelves().size * (verdicts.oldest_age + 1)

pub type State {
  pub readonly today: Int = 1,
  pub readonly makers: store.Table<Name, Maker> = store.Table(max_rows: max_makers),
  notices: store.Table<(Name, Int), Notice> = store.Table(),
  pub floor: Floor = Floor.new(),
  pub readonly boards: store.Table<Shelf, Molds> = store.Table(),  // those that have changed
  wheels_made: Int = 0,
  // The records of the wheels that are in the cave.
  pub readonly lives: store.Table<WheelId, Life> = store.Table(),
  pub readonly promises: store.Table<WheelId, Promise> = store.Table(),
  pub readonly finished: store.Table<WheelId, FinishedWheel> = store.Table(),
  // Each wheel's latest terms. They may have run out, so other modules have to ask `terms`.
  arrangements: store.Table<WheelId, Terms> = store.Table(),
}

pub State is store.Tables

pub const database = saved_state.Database<State>.new()

pub fn State.new() -> State { State {} }

pub State is saved_state.Stored {
  keeps_jobs = true

  // This runs after every change, and nothing is saved if a rule is broken.
  fn rules(before: State, after: State, edit tx: saved_state.Tx) {
    tx.guard_rule("every wheel is on a shelf until it's judged", keeps_wheels(before, after))
    tx.guard_rule("a wheel is judged once", judges_once(before, after))

    // The rules that have a `proved require` are also proved, for every command and for the night.
    owners = tx.keeps_rule("a wheel keeps its owner", keeps_owners(before, after))
    proved require owners
    past = tx.keeps_rule("a wheel's past is never rewritten", keeps_records(before, after))
    proved require past
    grades =
      tx.keeps_rule("a grade is the one that its record gives", grades_by_record(before, after))
    proved require grades

    // The wheels that lay in the cave overnight. A change that isn't a night has none.
    dusk = if is_night(before, after) { before.presences() } else { [] }
    boards = tx.keeps_rule("a board's mold has a source", boards_have_sources(before, after, dusk))
    proved require boards
    brushes = tx.keeps_rule("a brush's mold has a source", brushes_have_sources(before, after))
    proved require brushes
    records = tx.keeps_rule(
      "a record has only what the wheel met",
      records_what_it_met(before, after, dusk),
    )
    proved require records

    tx.guard_rule("a record keeps up with the calendar", keeps_dates(before, after))
    tx.guard_rule("a promise ends only at its fair", keeps_promises(before, after))
    tx.guard_rule("no promise outlasts its fair or its wheel", has_no_stale_promise(after))
    tx.guard_rule("a verdict awards what was earned", awards_what_was_earned(before, after))
    tx.guard_rule("a purse changes by what's due", purses_add_up(before, after))
  }
}

// Runs `apply` on a draft of the State, and waits until its edits are on disk. If it's refused,
// they're discarded.
pub fn change<T: Copy + Owned>(apply: pure fn(edit State) -> T fails Refusal uses nothing) -> T {
  database.change(rules.no_caller(), (state, _) => apply(edit state))
}

pub fn State.begin_next_day(edit self) { @today += 1 }

// ## Makers

pub fn State.check_vacancy(self, name: Name) {
  if @makers.has(name) { fail Refusal.name_taken }
  if @makers.size() >= max_makers { fail Refusal.too_many_makers }
}

pub fn State.add_maker(edit self, name: Name, password_hash: Str) {
  @check_vacancy(name)
  @makers.insert(name, Maker.new(password_hash))
}

pub fn State.maker(self, name: Name) -> Maker {
  @makers.get(name) else panic("a member is never removed")
}

// A charge is a negative payment.
pub fn State.pay(edit self, name: Name, coins: Int) {
  var maker = @maker(name)
  maker.coins += coins
  @makers.put(name, maker)
}

pub fn State.set_brush(edit self, name: Name, brush: Molds) {
  var maker = @maker(name)
  maker.brush = brush
  @makers.put(name, maker)
}

// ## Notices

pub fn State.tell(edit self, name: Name, kind: NoticeKind, text: Str) {
  // A notice can only push out one of the same member's, and of the same kind.
  claim every key: (Name, Int) {
    if (old @notices).row(key) is some(notice) and (key.0 != name or notice.kind != kind) {
      @notices.row(key) == notice
    }
  }

  var maker = @maker(name)
  maker.notices_sent += 1
  @notices.insert((name, maker.notices_sent), Notice { day: @today, kind, text })
  @makers.put(name, maker)

  alike = @notices.all().under(name).to_list().filter(((_, notice)) => notice.kind == kind)
  if alike.size > notices_kept {
    (oldest, _) = alike[0]
    @notices.remove(oldest)
  }
}

pub spec fn State.keeps_verdict_notices(self, before: State) -> Bool {
  every key: (Name, Int) {
    if before.notices.row(key) is some(notice) and notice.kind is :verdict {
      @notices.row(key) == notice
    }
  }
}

// A member's notices are numbered from 1.
pub fn State.notices_after(self, name: Name, number: Int) -> List<Notice> {
  @notices.all().under(name).after((name, number)).values()
}

// ## Boards

pub fn State.board(self, shelf: Shelf) -> Molds {
  @boards.get(shelf) else spread.original_board(shelf)
}

pub fn State.set_board(edit self, shelf: Shelf, board: Molds) {
  if board != @board(shelf) { @boards.put(shelf, board) }
}

// ## Wheels

pub fn State.add_wheel(edit self, owner: Name, shelf: Shelf, life: Life) -> WheelId {
  wheel = WheelId(@wheels_made + 1)
  @floor.place(owner, wheel, shelf)
  @lives.insert(wheel, life)
  @wheels_made += 1
  wheel
}

pub spec fn State.is_next_wheel(self, wheel: WheelId) -> Bool { Int(wheel) == @wheels_made + 1 }

pub type FoundWheel = in_cave(Spot, Life) | finished(FinishedWheel)

pub fn FoundWheel.life(self) -> read Life {
  match self {
    :in_cave(_, life) => life
    :finished(finished) => finished.life
  }
}

// Looks in the archive and the cave. A wheel that was made but is in neither has been forgotten.
pub fn State.find_wheel(self, wheel: WheelId) -> FoundWheel {
  if @finished.get(wheel) is some(finished) { return :finished(finished) }
  if @floor.spots.get(wheel) is some(spot) { return :in_cave(spot, @life(wheel)) }
  if 1 <= Int(wheel) <= @wheels_made { fail Refusal.record_gone }
  fail Refusal.no_such_wheel
}

pub fn State.life(self, wheel: WheelId) -> Life {
  @lives.get(wheel) else panic("a wheel that's on a shelf has a record")
}

pub fn State.set_life(edit self, wheel: WheelId, life: Life) { @lives.put(wheel, life) }

// A wheel's record, whether it's in the cave or has been judged.
pub spec fn State.record(self, wheel: WheelId) -> Life? {
  @lives.row(wheel) else @finished.row(wheel)?.life
}

// Oldest first.
pub fn State.presences(self) -> List<Presence> {
  // Each wheel in the cave is listed once, on its own shelf, in the condition that its record
  // gives.
  claim every presence in result {
    @floor.spots.get(presence.wheel)?.shelf == presence.shelf
      and @lives.row(presence.wheel) is some(life)
      and presence.condition == life.condition()
  }

  claim every wheel: WheelId {
    @lives.row(wheel) is none or any presence in result { presence.wheel == wheel }
  }

  claim every i in 0..result.size {
    every j in 0..i { result[i].wheel != result[j].wheel }
  }

  @lives.all().to_list().map(((wheel, life)) => {
    Presence { wheel, shelf: @floor.spots[wheel].shelf, condition: life.condition() }
  })
}

pub spec fn State.has_same_brushes(self, before: State) -> Bool {
  every name: Name { @makers.row(name)?.brush == before.makers.row(name)?.brush }
}

// Whether all that has happened to wheels, boards and brushes since `before` is that some wheels
// were graded by their records and left the cave.
pub spec fn State.has_only_judged(self, before: State) -> Bool {
  @today == before.today
    and identical(@boards, before.boards)
    and @has_same_brushes(before)
    and every wheel, spot in @floor.spots { before.floor.spots.get(wheel) == spot }
    and every wheel: WheelId {
      if @lives.row(wheel) is not none {
        before.lives.row(wheel) is not none
          and @promises.row(wheel) == before.promises.row(wheel)
          and @arrangements.row(wheel) == before.arrangements.row(wheel)
      }
    }
    and every wheel: WheelId {
      @record(wheel) is none or identical(@record(wheel), before.record(wheel))
    }
    and @has_only_true_grades(before)
}

// Whether each verdict that's new since `before` is for a wheel that was in the cave, and follows
// from its record.
pub spec fn State.has_only_true_grades(self, before: State) -> Bool {
  every wheel: WheelId {
    if @finished.row(wheel) is some(judged)
        and not identical(before.finished.row(wheel), some(judged)) {
      before.lives.row(wheel) is not none
        and judged.verdict.follows_from(judged.life, before.promises.row(wheel))
    }
  }
}

// Takes a wheel out of the cave, files its verdict and pays its owner.
pub fn State.finish(edit self, wheel: WheelId, verdict: Verdict) -> FinishedWheel {
  owner = @floor.remove(wheel) catch _ { panic("only a wheel in the cave is finished") }
  finished = FinishedWheel { owner, life: @life(wheel), verdict }
  @lives.remove(wheel)
  @promises.remove(wheel)
  @end_terms(wheel)
  if @finished.size() >= max_finished_wheels {
    for lowest in @finished.all().limit(1).keys() { @finished.remove(lowest) }
  }

  @finished.insert(wheel, finished)
  @pay(owner, verdict.coins)
  finished
}

// ## Promises

pub fn State.add_promise(edit self, wheel: WheelId, promise: Promise) {
  if @promises.has(wheel) { fail Refusal.promised }
  @promises.insert(wheel, promise)
}

pub fn State.entries_for(self, fair_day: Int) -> List<(WheelId, Promise)> {
  claim every (wheel, promise) in result { @promises.row(wheel) == promise }

  @promises.all().to_list().filter(((_, promise)) => promise.fair_day == fair_day)
}

// ## Tending

// The terms on which a wheel is tended today.
pub fn State.terms(self, wheel: WheelId) -> Terms? {
  terms = try @arrangements.get(wheel)
  if @today <= terms.last_day { terms } else { none }
}

pub fn State.set_terms(edit self, wheel: WheelId, terms: Terms) { @arrangements.put(wheel, terms) }

pub fn State.end_terms(edit self, wheel: WheelId) { @arrangements.remove(wheel) }
