// A wheel's record, and the condition that follows from it. Nothing here knows who owns the wheel.
// The condition isn't stored, so it can't disagree with the record.
import ./floor { WheelId }
import ./layout { Climate, Percent, Shelf }
import ./makers { Name }
import ./molds { Mold, Molds }

// If it was washed, `wash` has the spores that the brush left on it. Care takes effect overnight.
pub data Care {
  is_turned: Bool = false,
  wash: Molds? = none,
  is_sampled: Bool = false,
  // The tender who did each chore. The owner's care has no name.
  turned_by: Name? = none,
  washed_by: Name? = none,
}

// Whether anyone but the owner did a chore.
pub fn Care.is_tended(self) -> Bool { @turned_by is not none or @washed_by is not none }

// `brush` is the owner's.
pub type Source = air(WheelId, Shelf) | board(Shelf) | brush | tenders_brush(Name)
pub data Arrival { source: Source, spores: Molds }

// One day, and the night after it.
pub data Day { care: Care, shelf: Shelf, climate: Climate, arrivals: List<Arrival> }

spec fn Day.brings(self, mold: Mold) -> Bool {
  any arrival in @arrivals { arrival.spores.of(mold) > 0 }
}

// A plain wheel has no starter culture. `days[0]` is day `made_on` of the cave.
pub data Life { culture: Mold?, made_on: Int, days: List<Day> = [], care_today: Care = Care {} }

pub fn Life.end_day(edit self, shelf: Shelf, climate: Climate, overnight: [Arrival]) {
  var arrivals = copy overnight
  if @care_today.wash is some(spores) and spores.total() > 0 {
    source: Source = if @care_today.washed_by is some(tender) {
      :tenders_brush(tender)
    } else {
      :brush
    }

    arrivals.push(Arrival { source, spores })
  }

  @days.push(Day { care: @care_today, shelf, climate, arrivals })
  @care_today = Care {}
}

pub fn Life.samples(self) -> Int {
  @days.count(day => day.care.is_sampled) + if @care_today.is_sampled { 1 } else { 0 }
}

// The water in the paste, in thousandths of its weight.
const driest = 250
const freshest = 600
pub type Moisture = Int where driest <= it <= freshest

pub data Condition {
  rind: Molds,
  moisture: Moisture = freshest,
  ripeness: Int = 0,  // the sum of its nights' temperatures
  sag: Int = 0,       // from lying on one face too long
  cracks: Int = 0,    // from drying too fast while young
  bores: Int = 0,     // from sampling
  nights_unturned: Int = 0,
  briny_nights: Int = 0,  // how many more nights its last wash will feed a red smear
}

const starter_cover = 50
const nights_between_turns = 3
const brine_lasts = 3  // nights

fn fresh_wheel(culture: Mold?) -> Condition {
  Condition { rind: molds.each_mold(mold => if culture == mold { starter_cover } else { 0 }) }
}

spec fn Life.has_met(self, mold: Mold, nights: Int) -> Bool {
  @culture == mold or any at in 0..min(nights, @days.size) { @days[at].brings(mold) }
}

pub fn Life.condition(self) -> Condition {
  // A wheel has no mold but its starter culture and those whose arrival is in its record.
  claim every mold: Mold {
    if result.rind.of(mold) > 0 { @has_met(mold, @days.size) }
  }

  claim if @days.is_empty() { result.ripeness == 0 and result.moisture == freshest }

  claim result == @mornings()[@days.size]

  var condition = fresh_wheel(@culture)
  for at, day in @days {
    // Each day begins in the condition that the record gives for its morning.
    invariant condition == @mornings()[at]

    condition = condition.after(day)
  }

  condition
}

// The condition on each morning, from the day that it was made until today.
pub fn Life.mornings(self) -> List<Condition> {
  claim result.size == @days.size + 1 and result[0] == fresh_wheel(@culture)
  claim every at, day in @days {
    result[at].after(day) returns _ and result[at + 1] == result[at].after(day)
  }

  var mornings: List<Condition> = [fresh_wheel(@culture)]
  for at, day in @days { mornings.push(mornings[at].after(day)) }

  mornings
}

fn Condition.after(self, day: Day) -> Condition {
  claim every mold: Mold {
    if result.rind.of(mold) > 0 { @rind.of(mold) > 0 or day.brings(mold) }
  }

  nights_unturned = if day.care.is_turned { 1 } else { @nights_unturned + 1 }
  is_cracking = day.climate.humidity < 80 and @moisture > 520
  is_washed = day.care.wash is not none
  is_briny = is_washed or @briny_nights > 0
  rind = if is_washed { @rind.washed() } else { @rind }
  Condition {
    rind: rind.grown(mold => @pace(mold, day.climate, is_briny)).crowded_with(day.spores()),
    moisture: @moisture - @moisture_lost(day.climate),
    ripeness: @ripeness + day.climate.temperature,
    sag: @sag + if nights_unturned > nights_between_turns { @softness() } else { 0 },
    cracks: @cracks + if is_cracking { 1 } else { 0 },
    bores: @bores + if day.care.is_sampled { 1 } else { 0 },
    nights_unturned,
    briny_nights: if is_washed { brine_lasts - 1 } else { max(@briny_nights - 1, 0) },
  }
}

fn Day.spores(self) -> Molds {
  claim every mold: Mold {
    if result.of(mold) > 0 { @brings(mold) }
  }

  claim result == settled(@doses())

  var spores = Molds {}
  for arrival in @arrivals { spores = spores.crowded_with(arrival.spores) }

  spores
}

fn Condition.pace(self, mold: Mold, climate: Climate, is_briny: Bool) -> Percent {
  vigor = match mold {
    :red if is_briny => 80
    :blue if @bores > 0 or @cracks > 0 => 80  // An opening lets in the air that blue needs.
    else => mold.vigor
  }

  vigor * mold.comfort(climate) / 100
}

fn Condition.moisture_lost(self, climate: Climate) -> Int {
  claim 0 <= result <= @moisture - driest

  (@moisture - driest) * (102 - climate.humidity) / 650
}

// From 3 for a fresh wheel to 0 for a hard one. A softer wheel sags faster, and gives off more
// moisture.
pub fn Condition.softness(self) -> Int { (@moisture - driest) / 100 }

// Whether it would sag tonight.
pub fn Life.wants_turning(self) -> Bool {
  condition = @condition()
  is_due = condition.nights_unturned >= nights_between_turns and condition.softness() > 0
  is_due and not @care_today.is_turned
}

// ## Who gave the care

spec fn Day.doses(self) -> [Molds] { @arrivals.map(arrival => arrival.spores) }

spec fn settled(doses: [Molds]) -> Molds {
  last = doses.last() else return Molds {}
  settled(doses[..doses.size - 1]).crowded_with(last)
}

spec fn Care.is_like(self, other: Care) -> Bool {
  @is_turned == other.is_turned and @wash == other.wash and @is_sampled == other.is_sampled
}

spec fn Day.is_like(self, other: Day) -> Bool {
  @care.is_like(other.care) and @climate == other.climate and @doses() == other.doses()
}

// Whether two wheels had the same care, air and spores, whoever and wherever those came from.
pub spec fn Life.is_like(self, other: Life) -> Bool {
  @culture == other.culture
    and @care_today.is_like(other.care_today)
    and @days.size == other.days.size
    and every at, day in @days { day.is_like(other.days[at]) }
}

pub proof fn age_alike(life: Life, other: Life, nights: Int) {
  require life.is_like(other) and 0 <= nights <= life.days.size

  claim life.mornings()[nights] == other.mornings()[nights]
    and life.days[..nights].count(day => day.care.is_sampled)
      == other.days[..nights].count(day => day.care.is_sampled)

  if nights > 0 and life.mornings() returns mornings {
    last = nights - 1
    age_alike(life, other, last)
    spend_a_night_alike(mornings[last], life.days[last], other.days[last])
  }
}

proof fn spend_a_night_alike(condition: Condition, day: Day, other: Day) {
  require day.is_like(other)

  claim condition.after(day) == condition.after(other)
}
