// How cold a bed may get without water for the rest of the night, given its readings.
//
// The cold curve is the low that 1 night in 20 has reached by each minute, and the likely curve is
// the middle night's temperature. src/plain.tests traces both in full. A plan needs only a few
// points of them, so those are all that's worked out here.
import ./bed { Spray }
import ./course { Course, Danger, Excess, higher_dangers_come_first }
import ./evidence { Evidence, Followed, are_unmatched, follow_to_origin, in_time_order }
import ./nights { Common, NightCount, Nights }
import ./ranks { is_at_most, is_ranked, lesser_ranked, lower, lower_and_rank, ranked }
import ./rows { Row }
import ./stretch { Stretch }
import ./units { Degrees, Forecast, Minute, Reading }

// One night in this many gets as cold as the cold curve.
pub const cold_odds = 20

// The same file always gives the same plan.
const seed = 1

pub data Outlook {
  danger_at: Minute?,  // the first minute at which the cold curve is down to the danger asked about
  cold_low: Degrees,
  likely_low: Degrees,
  evidence: Evidence,
}

// Whether this is what the curves show by `until`, for a bed with this danger.
pub spec fn Outlook.is_of(self, course: Course, danger: Danger, until: Minute) -> Bool {
  course.is_danger_at(@danger_at, danger, until)
    and course.is_cold_low(@cold_low, until)
    and course.is_likely_low(@likely_low, until)
    and @evidence.origin == course.origin
}

// Storing luck only pays if several beds use it, and if it fits in the processor's largest cache.
const fewest_beds_for_stored_luck = 16
const most_stored_bytes = 16 << 20

// Few beds have to be followed for longer than this after sunrise.
const usual_thaw_minutes = 80

pub fn common_for(forecast: Forecast, count: NightCount, beds: Size) -> Common {
  claim result.forecast == forecast, result.count == count

  minutes = min(forecast.sunrise + usual_thaw_minutes, most_stored_bytes / (2 * count))
  Common(forecast, count, seed, if beds >= fewest_beds_for_stored_luck { minutes } else { 0 })
}

// A bed's nights, on their way through the rest of the watch.
pub type Future {
  common: read Common,
  stretch: Stretch,
  pub readonly evidence: Evidence,
  excess: Excess,

  // The coldest that each night has been so far, and that the middle one has.
  lows: List<Row>,
  likely_low: Degrees,

  // The likely curve from sunrise, or from its start if that's later, as far as the nights have
  // got.
  morning: List<Degrees>,

  pub readonly course: ProofOnly<Course>,
}
  // The course is that of these nights.
  claim @course.origin == @evidence.origin, @course.excess == @excess
  claim @course.count == @stretch.nights.count()
  claim 0 <= @stretch.nights.minute - @course.from() < @course.temperatures.size
  claim identical(
    @course.temperatures[@stretch.nights.minute - @course.from() + 1..],
    @stretch.ahead(@common),
  )
  claim identical(@lows, @course.lows_by(@stretch.nights.minute))
  claim @course.is_likely_low(@likely_low - @excess, @stretch.nights.minute)
  claim is_morning(@morning, @course, @common.forecast.sunrise, @stretch.nights.minute)

// Whether `morning` has the middle night's temperature at each minute from sunrise to `until`.
spec fn is_morning(morning: [Degrees], course: Course, sunrise: Minute, until: Minute) -> Bool {
  first = max(course.from(), sunrise)
  morning.size == max(until - first + 1, 0) and every index, middle in morning {
    is_ranked(course.temperatures_at(first + index), course.count / 2, middle)
  }
}

// Whether the curves start no earlier than any reading that matched: at sunset, or else at a
// reading and no warmer than it.
pub spec fn Future.starts_from(self, readings: [Reading]) -> Bool {
  @evidence.has_origin_in(readings)
    and @course.origin == @evidence.origin
    and if @course.origin is some(origin) {
      @course.likely_is_down_to(origin.temperature, origin.minute)
    }
}

// The sprays explain the readings. The curves still show what would happen with no more water,
// which says how long it's needed.
pub fn Future.after(common: Common, readings: [Reading], sprays: [Spray]) -> Future {
  require readings.all(reading => 0 <= reading.minute <= common.forecast.last_minute())

  claim are_unmatched(result.evidence.unmatched, common, in_time_order(readings), sprays)
  claim result.starts_from(readings)

  Followed { nights, evidence } = follow_to_origin(common, readings, sprays)
  Future.at_origin(common, nights, evidence)
}

// Where the thermometer is colder than the middle night, it's the thermometer that is believed.
fn excess_over(origin: Reading?, middle: Degrees) -> Excess {
  reading = origin else return 0
  max(middle - reading.temperature, 0)
}

fn Future.at_origin(common: Common, take nights: Nights, take evidence: Evidence) -> Future {
  proved require nights.minute == evidence.origin_minute()

  lows = nights.temperatures()
  (from, count) = (nights.minute, nights.count())
  middle = ranked(lows, count / 2, evidence.origin?.temperature else 32)
  excess = excess_over(evidence.origin, middle)
  stretch = Stretch(nights)
  course: ProofOnly<Course> = proof_only(
    Course { origin: evidence.origin, excess, count, temperatures: [lows] + stretch.ahead(common) }
  )
  Future {
    common,
    stretch,
    evidence,
    excess,
    lows,
    likely_low: middle,
    morning: if from >= common.forecast.sunrise { [middle] } else { [] },
    course,
  }
}

pub fn Future.minute(self) -> Minute { @stretch.nights.minute }

fn Future.from(self) -> Minute { @evidence.origin_minute() }
fn Future.middle_rank(self) -> Int { @stretch.nights.count() / 2 }
fn Future.cold_rank(self) -> Int { @stretch.nights.count().ceil_div(cold_odds) }

// Moves the nights on by a stretch.
fn Future.advance(edit self) {
  spec before = (old self).minute()
  claim identical(@course, old @course), @minute() == before + @stretch.minutes, @minute() > before
  claim every index, temperatures in @stretch.temperatures() {
    identical(temperatures, @course.temperatures_at(before + index + 1))
  }

  (from, rank) = (@minute(), @middle_rank())
  @stretch.advance(@common)

  // The new stretch is the next part of the course.
  prove every index, temperatures in @stretch.temperatures() {
    identical(temperatures, @course.temperatures_at(from + index + 1))
  }

  // The likely curve is usually lowest at the end of a stretch, so that minute goes first.
  at_end = @stretch.after_minute(@stretch.minutes - 1)
  @likely_low = lesser_ranked(at_end, rank, @likely_low)

  for index in 0..@stretch.minutes {
    invariant identical(@lows, @course.lows_by(from + index))
    invariant is_morning(@morning, @course, @common.forecast.sunrise, from + index)
    invariant every level: Danger {
      (@likely_low - @excess <= level)
        == (@course.likely_is_down_to(level, from + @stretch.minutes)
          or any minute in @from()..=from + index { @course.likely_is_down_to(level, minute) })
    }

    temperatures = @stretch.after_minute(index)
    @likely_low = lower_and_rank(edit @lows, temperatures, rank, @likely_low)
    if from + index + 1 >= @common.forecast.sunrise {
      @morning.push(ranked(temperatures, rank, @morning.last() else 32))
    }
  }
}

// Whether neither curve will get any lower. That rests on src/morning.stet, and is only tested.
fn Future.is_past_lows(self) -> Bool {
  if @minute() == @common.forecast.last_minute() { return true }

  // It isn't worth asking until the likely curve has turned.
  if (@morning.last() else @likely_low) <= @likely_low { return false }

  nights = @stretch.nights
  nights.count_at_risk(@common, @lows, @cold_low()) < @cold_rank()
    and nights.count_at_risk(@common, nights.temperatures(), @likely_low) < @middle_rank()
}

fn Future.cold_low(self) -> Degrees { ranked(@lows, @cold_rank(), @likely_low) }

// The future once it's past its lows. This sees no danger, which is what keeps a higher damage
// temperature from ever making a start later.
pub spec fn Future.past_lows(self) -> Future {
  opaque

  decreases Int.max_value() - @minute()

  next = @toward_lows() else return self
  next.past_lows()
}

// Only claims use this.
fn Future.toward_lows(take self) -> Future? {
  claim if result is some(next) { next.minute() > @minute() }

  if @is_past_lows() { return none }
  @advance()
  self
}

// Looks for the curves' lows, and for when the cold curve comes down to each of the dangers, which
// go from the highest to the lowest. Call it once.
pub fn Future.outlooks(edit self, dangers: [Danger]) -> List<Outlook> {
  require @minute() == @from(), dangers.is_sorted_by(danger => -danger.units)

  claim identical(self, (old self).past_lows()), identical(@course, old @course)
  claim @evidence == old @evidence, result.size == dangers.size
  claim every index, outlook in result {
    outlook.is_of(@course, dangers[index], @minute()) and outlook.evidence == @evidence
  }

  var reached = List<Minute>(), lows = copy @lows
  @note_dangers(edit reached, dangers, lows, @from())
  while not @is_past_lows() {
    invariant identical(@past_lows(), (old self).past_lows()), identical(@course, old @course)
    invariant are_reached(reached, @course, dangers, @minute())

    from = @minute()
    lows.copy_from(@lows)
    @advance()

    // Only a stretch in which the cold curve reaches a danger is gone through again.
    if @has_reached(@lows, dangers.get(reached.size)) {
      for index in 0..@stretch.minutes {
        invariant identical(lows, @course.lows_by(from + index))

        lower(edit lows, @stretch.after_minute(index))
        @note_dangers(edit reached, dangers, lows, from + index + 1)
      }
    } else {
      proof none_after_unreached(@course, dangers, reached.size, @minute())
    }
  }

  cold_low = @cold_low()
  List.filled_by(dangers.size, index => Outlook {
    danger_at: reached.get(index),
    cold_low: cold_low - @excess,
    likely_low: @likely_low - @excess,
    evidence: @evidence,
  })
}

spec fn go_down(dangers: [Danger]) -> Bool {
  every later in 0..dangers.size {
    every earlier in 0..=later { dangers[later] <= dangers[earlier] }
  }
}

// Whether `reached` has the minute of each danger that the cold curve is down to by `until`.
spec fn are_reached(reached: [Minute], course: Course, dangers: [Danger], until: Minute) -> Bool {
  reached.size <= dangers.size
    and every index, danger in dangers { course.is_danger_at(reached.get(index), danger, until) }
}

// Adds `minute` for each danger that the cold curve has just come down to.
fn Future.note_dangers(
  self,
  edit reached: List<Minute>,
  dangers: [Danger],
  lows: [Row],
  minute: Minute,
) {
  proved require go_down(dangers), identical(lows, @course.lows_by(minute)), minute >= @from()
  proved require if minute == @from() {
    reached.is_empty()
  } else {
    are_reached(reached, @course, dangers, minute - 1)
  }

  claim are_reached(reached, @course, dangers, minute)

  while @has_reached(lows, dangers.get(reached.size)) { reached.push(minute) }

  proof none_after_unreached(@course, dangers, reached.size, minute)
}

proof fn none_after_unreached(course: Course, dangers: [Danger], first: Size, minute: Minute) {
  require go_down(dangers),
    first >= dangers.size or not course.cold_is_down_to(dangers[first], minute)

  claim every index in first..dangers.size {
    not course.cold_is_down_to(dangers[index], minute)
  } by {
    higher_dangers_come_first(course, dangers[index], dangers[first], minute)
  }
}

fn Future.has_reached(self, lows: [Row], danger: Danger?) -> Bool {
  danger is some(level) and is_at_most(lows, @cold_rank(), level + @excess)
}

// The likely curve at a minute after sunrise, or none if it hasn't started by then.
pub fn Future.likely_at(edit self, minute: Minute) -> Degrees? {
  require @common.forecast.sunrise <= minute <= @common.forecast.last_minute()

  claim identical(@course, old @course), (result is none) == (minute < @course.from())
  claim if result is some(likely) {
    every level: Danger {
      @course.likely_is_down_to(level, minute) == (likely <= level)
    }
  }

  while @minute() < minute { @advance() }
  (try @morning.get(minute - max(@from(), @common.forecast.sunrise))) - @excess
}
