// Finds the periods of a wheel's life that shaped it.
import ./grading
import ./layout { Shelf }
import ./life { Condition, Day, Life, Source }
import ./molds { Cover, Mold }
import ./styles { Style }

pub type Influence =
  | stayed(shelf: Shelf, moisture_lost: Int, ripeness_gained: Int)
  | caught(Mold, Source)
  | spread(mold: Mold, from: Cover, to: Cover)
  | washed(times: Int)
  | bored(times: Int)
  | sagged(points: Int)
  | cracked(times: Int)
  | overripened

// Positions in a wheel's days, with both ends included.
pub data Span { first: Int, last: Int }

pub fn Span.size(self) -> Int { @last - @first + 1 }

pub data Period { span: Span, influence: Influence }

const max_of_a_kind = 4         // The judges mention only the longest stays, and so on.
const least_noticed_cover = 12  // the least stray mold that costs a point
const spurt_nights = 5

// In the order that they began.
pub fn of(life: Life, style: Style) -> List<Period> {
  mornings = life.mornings()
  var periods = stays(life.days, mornings)
  for mold in Mold.all {
    if mornings[life.days.size].rind.of(mold) < least_noticed_cover { continue }
    if life.culture != mold { periods.push(origin(life.days, mornings, mold)) }
    if spurt(mornings, mold) is some(period) { periods.push(period) }
  }

  periods += handling(life) + damage(mornings, style)
  periods.sorted_by(period => period.span.first)
}

// Splits `0..count` into runs with the same key.
fn runs<K: Equal + Owned>(count: Int, key: fn(Int) -> K) -> List<Span> {
  var spans = List<Span>(), first = 0
  for last in 0..count {
    if last + 1 < count and key(last + 1) == key(last) { continue }
    spans.push(Span { first, last })
    first = last + 1
  }

  spans
}

fn longest(spans: [Span]) -> List<Span> {
  copy spans.sorted_by(span => -span.size()).first_items(max_of_a_kind)
}

fn longest_runs_where(count: Int, test: fn(Int) -> Bool) -> List<Span> {
  longest(runs(count, test).filter(span => test(span.first)))
}

fn positions_where(count: Int, test: fn(Int) -> Bool) -> List<Int> {
  List.filled_by(count, at => at).filter(at => test(at))
}

fn span_of(positions: [Int]) -> Span? {
  Span { first: try positions.first(), last: try positions.last() }
}

fn stays(days: [Day], mornings: [Condition]) -> List<Period> {
  longest(runs(days.size, at => days[at].shelf)).map(span => {
    (before, after) = (mornings[span.first], mornings[span.last + 1])
    (lost, gained) = (before.moisture - after.moisture, after.ripeness - before.ripeness)
    Period { span, influence: :stayed(days[span.first].shelf, lost, gained) }
  })
}

// The source that brought the most of a mold before it showed. Later spores hardly count, since by
// then the wheel's own board is giving them back.
fn origin(days: [Day], mornings: [Condition], mold: Mold) -> Period {
  shows = mornings.find_where(morning => morning.rind.of(mold) >= molds.visible_cover)
  early = days[..shows else days.size]
  var brought = Map<Source, Int>()
  for day in early {
    for arrival in day.arrivals {
      brought.get_or_insert(arrival.source, 0) += arrival.spores.of(mold)
    }
  }

  source = brought.keys().max_by(each => brought[each]) else panic("mold comes from a source")
  nights = positions_where(early.size, at => {
    early[at].arrivals.any(arrival => arrival.source == source and arrival.spores.of(mold) > 0)
  })

  Period {
    span: span_of(nights) else panic("that source brought some"),
    influence: :caught(mold, source),
  }
}

// The few nights in which a mold gained most, if it gained enough to notice.
fn spurt(mornings: [Condition], mold: Mold) -> Period? {
  nights = min(spurt_nights, mornings.size - 1)
  covers = mornings.map(morning => morning.rind.of(mold))
  gains = List.filled_by(covers.size - nights, at => covers[at + nights] - covers[at])
  first = try gains.find_max_by(gain => gain)
  if gains[first] < molds.visible_cover { return none }
  span = Span { first, last: first + nights - 1 }
  Period { span, influence: :spread(mold, covers[first], covers[first + nights]) }
}

// A bore counts even on the wheel's last day, but a wash needs a night to work.
fn handling(life: Life) -> List<Period> {
  cares = life.days.map(day => day.care) + [life.care_today]
  washes = positions_where(life.days.size, at => cares[at].wash is not none)
  bores = positions_where(cares.size, at => cares[at].is_sampled)

  var periods = List<Period>()
  if span_of(washes) is some(span) {
    periods.push(Period { span, influence: :washed(washes.size) })
  }

  if span_of(bores) is some(span) { periods.push(Period { span, influence: :bored(bores.size) }) }
  periods
}

fn damage(mornings: [Condition], style: Style) -> List<Period> {
  nights = mornings.size - 1
  var periods = List<Period>()
  for span in longest_runs_where(nights, at => mornings[at + 1].sag > mornings[at].sag) {
    points = mornings[span.last + 1].sag - mornings[span.first].sag
    periods.push(Period { span, influence: :sagged(points) })
  }

  for span in longest_runs_where(nights, at => mornings[at + 1].cracks > mornings[at].cracks) {
    periods.push(Period { span, influence: :cracked(span.size()) })
  }

  for span in longest_runs_where(nights, at => grading.is_overripe(mornings[at + 1], style)) {
    periods.push(Period { span, influence: :overripened })
  }

  periods
}
