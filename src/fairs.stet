// The fairs, the promises that members make to them, and their prizes.
import ./layout { Percent }
import ./refusal { Refusal }
import ./styles { Style }
import ./verdicts

pub const days_between_fairs = 7
pub const least_notice = 3  // Entries close this many days before a fair.

// Each fair takes every style, and pays extra for one.
table Fair  | title: Str        | featured: Style {
  blossom   | "Blossom Fair"    | :bloomy
  miners    | "Miners' Fair"    | :blue
  abbey     | "Abbey Fair"      | :washed
  shepherds | "Shepherds' Fair" | :tomme
  masons    | "Masons' Fair"    | :marbled
  mountain  | "Mountain Fair"   | :alpine
  carnival  | "Carnival"        | :harlequin
}

// The first fair that a wheel can be ripe for is the second, so the round begins there.
fn fair_on(day: Int) -> Fair {
  Fair.all[(day / days_between_fairs - 2).floor_mod(Fair.all.size)]
}

pub fn title(day: Int) -> Str { fair_on(day).title }

pub fn featured(day: Int) -> Style { fair_on(day).featured }

// The days of the fairs that are still to come, as far ahead as a new wheel could last.
pub fn upcoming(today: Int) -> List<Int> {
  days = List.filled_by(verdicts.oldest_age, ahead => today + 1 + ahead)
  days.filter(day => day % days_between_fairs == 0)
}

// A fair is held at dawn on `fair_day`.
pub data Promise { style: Style, fair_day: Int, given_on: Int }

pub fn promise(style: Style, fair_day: Int, today: Int, made_on: Int) -> Promise {
  // It's for a real fair, at least three days off, that comes before the wheel is too old.
  claim succeeds == (fair_day % 7 == 0 and today + 3 <= fair_day <= made_on + 60)
  claim if succeeds { result == Promise { style, fair_day, given_on: today } }

  if fair_day % days_between_fairs != 0 { fail Refusal.no_such_fair }
  if fair_day < today + least_notice { fail Refusal.entries_closed }
  if fair_day > made_on + verdicts.oldest_age { fail Refusal.fair_too_late }
  Promise { style, fair_day, given_on: today }
}

pub type Ribbon = gold | silver | bronze

pub table ribbon(score: Percent) -> Ribbon? {
  90..=100 => :gold
  75..=89  => :silver
  50..=74  => :bronze
  else     => none
}

pub const best_in_show_prize = 30

// Wheels that tie for the top score are all best in show, so no order or name breaks a tie.
pub fn is_best_in_show(score: Percent, top_score: Percent) -> Bool {
  ribbon(score) is not none and score >= top_score
}

// A wheel without a ribbon has broken its promise, and earns nothing.
pub fn prize(given: Promise, score: Percent, top_score: Percent) -> Int {
  claim if score < 50 { result == 0 }

  // 1.5 times the market price or double, a coin for each day's notice, and 30 for the top score.
  claim if score >= 50 {
    result
      == given.style.value * score * (if featured(given.fair_day) == given.style { 4 } else { 3 })
          / 200
        + (given.fair_day - given.given_on)
        + if score >= top_score { 30 } else { 0 }
  }

  if ribbon(score) is none { return 0 }
  percent = if featured(given.fair_day) == given.style { 200 } else { 150 }
  for_the_wheel = given.style.value * score * percent / 10_000
  for_notice = given.fair_day - given.given_on
  for_the_wheel
    + for_notice
    + if is_best_in_show(score, top_score) { best_in_show_prize } else { 0 }
}

pub proof fn a_better_wheel_never_wins_less(
  given: Promise,
  low: Percent,
  high: Percent,
  top: Percent,
) {
  require given.given_on <= given.fair_day and low <= high

  claim 0 <= prize(given, low, top) <= prize(given, high, top)
}
