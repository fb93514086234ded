// Finds the periods of a wheel's life that shaped it.
import ./grading
import ./layout { Shelf }
import ./life { Care, Condition, Day, Life, Source }
import ./molds { Cover, Mold }
import ./styles { Style }

pub type Influence =
  | stayed(shelf: Shelf, moisture_lost: Int, ripeness_gained: Int)
  | caught(Mold, Source)
  | spread(mold: Mold, from: Cover, to: Cover)
  | washed(times: Int)
  | bored(times: Int)
  | sagged(points: Int)
  | cracked(times: Int)
  | overripened

// Positions in a wheel's days, with both ends included.
pub data Span { first: Int, last: Int }

pub fn Span.size(self) -> Int { @last - @first + 1 }

pub data Period { span: Span, influence: Influence }

pub fn Period.sag_points(self) -> Int {
  if @influence is :sagged(points) { points } else { 0 }
}

const max_of_a_kind = 4         // The judges mention only the longest stays, and so on.
const least_noticed_cover = 12  // the least stray mold that costs a point
const spurt_nights = 5

spec fn Span.is_within(self, count: Int) -> Bool { 0 <= @first <= @last < count }

spec fn sag_points(periods: [Period]) -> Int { periods.sum(period => period.sag_points()) }

spec fn brings(day: Day, mold: Mold, source: Source) -> Bool {
  any arrival in day.arrivals { arrival.source == source and arrival.spores.of(mold) > 0 }
}

// Whether a mold was on the rind from the night of day `first` to the end. One that died out didn't
// shape the wheel, even if more of it came afterward.
spec fn has_lasted(mold: Mold, first: Int, mornings: [Condition]) -> Bool {
  every at in first + 1..mornings.size { mornings[at].rind.of(mold) > 0 }
}

spec fn care_on(life: Life, at: Int) -> Care { life.days.get(at)?.care else life.care_today }

// Whether the span runs from the first of the days that pass the test to the last, and there are
// `times` of those.
spec fn Span.covers(self, times: Int, count: Int, test: fn(Int) -> Bool) -> Bool {
  @is_within(count)
    and test(@first)
    and test(@last)
    and times == range_list(0, count).count(at => test(at))
    and every at in 0..count {
      if test(at) { @first <= at <= @last }
    }
}

// Whether the record bears a period out. `mornings` has the wheel's condition on each of its days.
spec fn happened(period: Period, life: Life, mornings: [Condition], style: Style) -> Bool {
  Span { first, last } = period.span
  if period.influence is :washed(_) | :bored(_) { return was_handled(period, life) }
  if not period.span.is_within(life.days.size) or mornings.size != life.days.size + 1 {
    return false
  }

  (before, after) = (mornings[first], mornings[last + 1])
  match period.influence {
    :stayed(shelf, lost, gained) => lost == before.moisture - after.moisture
      and gained == after.ripeness - before.ripeness
      and every at in first..last + 1 { life.days[at].shelf == shelf }
    :caught(mold, source) => brings(life.days[first], mold, source)
      and brings(life.days[last], mold, source)
      and has_lasted(mold, first, mornings)
    :spread(mold, from, to) =>
      before.rind.of(mold) == from < to == after.rind.of(mold) and has_lasted(mold, first, mornings)
    :sagged(_) => is_sag(period, mornings)
    :cracked(times) => times == last - first + 1
      and every at in first..last + 1 { mornings[at + 1].cracks > mornings[at].cracks }
    :overripened => every at in first..last + 1 { mornings[at + 1].ripeness > style.ripeness }
    :washed(_) | :bored(_) => false
  }
}

spec fn is_sag(period: Period, mornings: [Condition]) -> Bool {
  Span { first, last } = period.span
  period.span.is_within(mornings.size - 1)
    and period.influence is :sagged(points)
    and points == mornings[last + 1].sag - mornings[first].sag
    and every at in first..last + 1 { mornings[at + 1].sag > mornings[at].sag }
}

spec fn was_handled(period: Period, life: Life) -> Bool {
  match period.influence {
    :washed(times) =>
      period.span.covers(times, life.days.size, at => care_on(life, at).wash is not none)
    :bored(times) =>
      period.span.covers(times, life.days.size + 1, at => care_on(life, at).is_sampled)
    else => false
  }
}

// In the order that they began.
pub fn of(life: Life, style: Style) -> List<Period> {
  claim every period in result { happened(period, life, life.mornings(), style) }

  // The sags that are named and the others add up to the mark for shape.
  claim if grading.faults(life, style) returns faults {
    sag_points(result) + sag_points(other_sags(life)) == faults.shape
  }

  mornings = life.mornings()
  var periods = stays(life.days, mornings)
  for mold in Mold.all {
    invariant every period in periods { happened(period, life, mornings, style) }
    invariant sag_points(periods) == 0

    if mornings[life.days.size].rind.of(mold) < least_noticed_cover { continue }

    // A mold's story begins on the last morning that the rind had none. A starter that lasted has
    // no such morning.
    bare = mornings.find_last_where(morning => morning.rind.of(mold) == 0)
    if bare is some(since) {
      periods.push(origin(life.days, mornings, mold, since) else panic("mold comes from a source"))
    }

    // One that stopped showing may have had a second source, or have grown back by itself.
    if last_fading(mornings, mold, bare else 0) is some(since)
        and origin(life.days, mornings, mold, since) is some(period) {
      periods.push(period)
    }

    if spurt(mornings, mold, bare else 0) is some(period) { periods.push(period) }
  }

  named_sags = sags(life).first_items(max_of_a_kind)
  periods += handling(life) + named_sags + damage(life, mornings, style)
  prove sag_points(periods) == sag_points(named_sags)
  periods.sorted_by(period => period.span.first)
}

// The sags that `of` leaves out.
pub fn other_sags(life: Life) -> List<Period> {
  claim sag_points(sags(life).first_items(max_of_a_kind)) + sag_points(result)
    == life.condition().sag

  all = sags(life)
  copy all[min(max_of_a_kind, all.size)..]
}

// The position after the first `count` of these spans.
spec fn end_of(spans: [Span], count: Int) -> Int {
  if count == 0 { 0 } else { spans[count - 1].last + 1 }
}

// Splits `0..count` into runs with the same key.
fn runs<K: Equal + Owned>(count: Int, key: fn(Int) -> K) -> List<Span> {
  claim every span in result {
    span.is_within(count) and every at in span.first..span.last + 1 { key(at) == key(span.first) }
  }

  // Each begins where the one before it ended, and the last ends at `count`.
  claim every at, span in result { span.first == end_of(result, at) }
  claim end_of(result, result.size) == max(count, 0)

  var spans = List<Span>(), first = 0
  for last in 0..count {
    invariant 0 <= first <= last
    invariant first == end_of(spans, spans.size) and (last < count or first == last)
    invariant every at in first..min(last + 1, count) { key(at) == key(first) }

    if last + 1 < count and key(last + 1) == key(last) { continue }
    spans.push(Span { first, last })
    first = last + 1
  }

  spans
}

fn longest(spans: [Span]) -> List<Span> {
  claim every span in result { spans.has(span) }

  copy spans.sorted_by(span => -span.size()).first_items(max_of_a_kind)
}

fn longest_runs_where(count: Int, test: fn(Int) -> Bool) -> List<Span> {
  claim every span in result {
    span.is_within(count) and every at in span.first..span.last + 1 { test(at) }
  }

  longest(runs(count, test).filter(span => test(span.first)))
}

// The span from the first position that passes the test to the last, and how many pass.
fn span_where(count: Int, test: fn(Int) -> Bool) -> (Span, Int)? {
  claim if result is some((span, times)) { span.covers(times, count, test) }

  var found: (Span, Int)? = none
  for at in 0..count {
    invariant match found {
      some((span, times)) => span.covers(times, at, test)
      none => range_list(0, at).count(i => test(i)) == 0 and every i in 0..at { not test(i) }
    }

    if not test(at) { continue }
    (span, times) = found else (Span { first: at, last: at }, 0)
    found = (Span { ..span, last: at }, times + 1)
  }

  found
}

fn stays(days: [Day], mornings: [Condition]) -> List<Period> {
  claim sag_points(result) == 0

  longest(runs(days.size, at => days[at].shelf)).map(span => {
    (before, after) = (mornings[span.first], mornings[span.last + 1])
    (lost, gained) = (before.moisture - after.moisture, after.ripeness - before.ripeness)
    Period { span, influence: :stayed(days[span.first].shelf, lost, gained) }
  })
}

// The last morning after day `since` on which a mold stopped showing.
fn last_fading(mornings: [Condition], mold: Mold, since: Size) -> Size? {
  claim if result is some(at) { since < at }

  for at in reverse since + 1..mornings.size {
    if mornings[at].rind.of(mold) < molds.visible_cover <= mornings[at - 1].rind.of(mold) {
      return at
    }
  }

  none
}

// The source that brought the most of a mold from day `since` until it showed, if any brought some.
// Later spores hardly count, because by then the wheel's own board is giving them back.
fn origin(days: [Day], mornings: [Condition], mold: Mold, since: Size) -> Period? {
  claim if result is some(period) {
    since <= period.span.first
      and period.span.is_within(days.size)
      and period.influence is :caught(caught, source)
      and caught == mold
      and brings(days[period.span.first], mold, source)
      and brings(days[period.span.last], mold, source)
  }

  shows = mornings[since..].find_where(morning => morning.rind.of(mold) >= molds.visible_cover)
  early = days[..shows.map(after => since + after) else days.size]
  var brought = Map<Source, Int>()
  for day in early[since..] {
    for arrival in day.arrivals {
      brought.get_or_insert(arrival.source, 0) += arrival.spores.of(mold)
    }
  }

  source = try brought.keys().max_by(each => brought[each])
  nights = span_where(early.size, at => {
    at >= since
      and early[at].arrivals.any(
        arrival => arrival.source == source and arrival.spores.of(mold) > 0
      )
  })

  (span, _) = try nights  // The sources may all have brought only other molds.
  Period { span, influence: :caught(mold, source) }
}

// The few nights from day `since` on in which a mold gained most, if it gained enough to notice.
fn spurt(mornings: [Condition], mold: Mold, since: Size) -> Period? {
  covers = mornings[since..].map(morning => morning.rind.of(mold))
  nights = min(spurt_nights, covers.size - 1)
  gains = List.filled_by(covers.size - nights, at => covers[at + nights] - covers[at])
  first = try gains.find_max_by(gain => gain)
  if gains[first] < molds.visible_cover { return none }
  span = Span { first: since + first, last: since + first + nights - 1 }
  Period { span, influence: :spread(mold, covers[first], covers[first + nights]) }
}

// A bore counts even on the wheel's last day, but a wash needs a night to work.
fn handling(life: Life) -> List<Period> {
  claim every period in result { was_handled(period, life) }
  claim sag_points(result) == 0

  cares = life.days.map(day => day.care) + [life.care_today]
  var periods = List<Period>()
  if span_where(life.days.size, at => cares[at].wash is not none) is some((span, times)) {
    periods.push(Period { span, influence: :washed(times) })
  }

  if span_where(cares.size, at => cares[at].is_sampled) is some((span, times)) {
    periods.push(Period { span, influence: :bored(times) })
  }

  periods
}

// Every sag, the longest first.
fn sags(life: Life) -> List<Period> {
  claim every period in result { is_sag(period, life.mornings()) }
  claim sag_points(result) == life.condition().sag

  mornings = life.mornings()
  prove every at in 0..life.days.size { mornings[at + 1].sag >= mornings[at].sag }
  spans = runs(life.days.size, at => mornings[at + 1].sag > mornings[at].sag)
  var periods = List<Period>()
  for done, span in spans {
    invariant sag_points(periods) == mornings[end_of(spans, done)].sag

    if mornings[span.first + 1].sag > mornings[span.first].sag {
      points = mornings[span.last + 1].sag - mornings[span.first].sag
      periods.push(Period { span, influence: :sagged(points) })
    } else {
      // A sag never heals, so the nights between sags change nothing.
      prove every at in span.first..span.last + 1 { mornings[at + 1].sag == mornings[at].sag }
      proof stays_level(mornings, span.first, span.last + 1)
    }
  }

  periods.sorted_by(period => -period.span.size())
}

proof fn stays_level(mornings: [Condition], from: Int, to: Int) {
  require 0 <= from <= to < mornings.size

  claim if every at in from..to { mornings[at + 1].sag == mornings[at].sag } {
    mornings[to].sag == mornings[from].sag
  }

  if from < to { stays_level(mornings, from, to - 1) }
}

fn damage(life: Life, mornings: [Condition], style: Style) -> List<Period> {
  require mornings.size == life.days.size + 1

  claim every period in result { happened(period, life, mornings, style) }
  claim sag_points(result) == 0

  nights = life.days.size
  var periods = List<Period>()
  for span in longest_runs_where(nights, at => mornings[at + 1].cracks > mornings[at].cracks) {
    periods.push(Period { span, influence: :cracked(span.size()) })
  }

  for span in longest_runs_where(nights, at => grading.is_overripe(mornings[at + 1], style)) {
    periods.push(Period { span, influence: :overripened })
  }

  periods
}
