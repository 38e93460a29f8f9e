// How cold a bed may get without water for the rest of the night, given its readings.
//
// The cold curve is the low that 1 night in 20 has reached by each minute, and the likely curve is
// the middle night's temperature. src/plain.tests traces both in full. A plan needs only a few
// points of them, so those are all that's worked out here.
import ./evidence { are_unmatched, follow, in_time_order, unmatched_among }
import ./nights { Common, NightCount, Nights }
import ./ranks { is_at_most, lower, lower_and_count, ranked }
import ./rows { Row, zeros }
import ./units { Degrees, Forecast, Minute, Reading, celsius }

// One night in this many gets as cold as the cold curve.
pub const cold_odds = 20

// The same file always gives the same plan.
const seed = 1

pub data Outlook {
  danger_at: Minute?,  // the first minute at which the cold curve is down to the danger asked about
  cold_low: Degrees,
  likely_low: Degrees,
  unmatched: List<Reading> = [],
  is_surprising: Bool = false,  // whether few nights matched the reading that the curves start from
}

// Storing luck only pays if several beds use it, and if it fits in the processor's largest cache.
const fewest_beds_for_stored_luck = 16
const most_stored_bytes = 16 << 20

// Few beds have to be followed for longer than this after sunrise.
const usual_thaw_minutes = 80

pub fn common_for(forecast: Forecast, count: NightCount, beds: Size) -> Common {
  minutes = min(forecast.sunrise + usual_thaw_minutes, most_stored_bytes / (2 * count))
  Common(forecast, count, seed, if beds >= fewest_beds_for_stored_luck { minutes } else { 0 })
}

// The nights are stepped for this many minutes at a time, and then looked at.
const stretch_minutes = 16

// After sunrise, any stretch may be the last that's needed.
const morning_stretch_minutes = 8

// A bed's nights, on their way through the rest of the watch.
pub type Future {
  nights: Nights,
  from: Minute,     // where the curves start
  excess: Degrees,  // how much warmer the nights were than the thermometer, there
  pub readonly unmatched: List<Reading>,
  is_surprising: Bool,

  // The temperatures after each minute of the latest stretch.
  history: List<Row> = [],

  // The likely curve from sunrise, or from its start if that's later, as far as the nights have
  // got.
  morning: List<Degrees> = [],
}

// If the sprinklers have been on since `water_on`, that explains the readings. The curves still
// show what would happen without them, which says how long they're needed.
pub fn Future.after(common: Common, readings: [Reading], water_on: Minute?) -> Future {
  require readings.all(reading => 0 <= reading.minute <= common.forecast.last_minute())

  claim are_unmatched(result.unmatched, common, in_time_order(readings), water_on)

  in_order = in_time_order(readings)
  var (nights, fits) = follow(common, in_order, water_on)
  unmatched = unmatched_among(in_order, fits)

  // The curves start from the latest reading that isn't too warm to believe, or else from sunset.
  // That's nearly always the last, so going back costs less than keeping a copy at each reading.
  believed = fits.find_last_where(fit => fit is not :too_warm).map(index => index + 1) else 0
  if believed < fits.size {
    _ = take nights  // This frees them before the next are made.
    nights = follow(common, in_order[..believed], water_on).0
  }

  // If the bed is colder than every night, the coldest ones are the best guide that there is.
  fit = fits.get(believed - 1) else :usual
  if fit is :too_cold { _ = nights.learn(ranked(nights.temperatures(), 1, 32)) }
  nights.finish_learning()

  // Where the thermometer is colder than the nights, it's the thermometer that is believed.
  excess: Degrees = if in_order.get(believed - 1) is some(reading) {
    middle = ranked(nights.temperatures(), nights.count() / 2, reading.temperature)
    max(middle - reading.temperature, 0)
  } else {
    0
  }

  Future { from: nights.minute, nights, excess, unmatched, is_surprising: fit is :surprising }
}

fn Future.middle_rank(self) -> Int { @nights.count() / 2 }
fn Future.cold_rank(self) -> Int { @nights.count().ceil_div(cold_odds) }

// The temperatures after the stretch's minute `index`.
fn Future.in_stretch(self, index: Size) -> [Row] { @history.chunk(index, @nights.rows()) }

// Moves the nights on by a stretch, and returns its minutes.
fn Future.advance(edit self, common: Common) -> Int {
  from = @nights.minute
  longest = if from < common.forecast.sunrise { stretch_minutes } else { morning_stretch_minutes }
  minutes = min(longest, common.forecast.last_minute() - from)
  @history.grow_to(minutes * @nights.rows(), zeros)
  @nights.advance(common, from + minutes, false, edit @history)
  for index in 0..minutes {
    if from + index + 1 < common.forecast.sunrise { continue }
    @morning.push(ranked(@in_stretch(index), @middle_rank(), @morning.last() else 32))
  }

  minutes
}

// Looks for the curves' lows, and for when the cold curve comes down to each of the dangers, which
// go from the highest to the lowest. Call it once.
//
// Nothing else here sees a danger, and the nights go the same way whatever they are. That's what
// keeps a higher damage temperature from ever making a start later.
pub fn Future.outlooks(edit self, common: Common, dangers: [Degrees]) -> List<Outlook> {
  require @nights.minute == @from, dangers.is_sorted_by(danger => -danger.units)

  var lows = @nights.temperatures(), lows_before = copy lows
  var likely_low = ranked(lows, @middle_rank(), 32)
  if @from >= common.forecast.sunrise { @morning.push(likely_low) }

  // A minute for each danger that the cold curve has come down to.
  var reached = List<Minute>()
  while @has_reached(lows, dangers.get(reached.size)) { reached.push(@from) }

  while not @is_past_lows(common, lows, likely_low) {
    minutes = @advance(common)
    lows_before.copy_from(lows)

    // The likely curve is usually lowest at the end of a stretch, so that minute goes first.
    for index in reverse 0..minutes {
      temperatures = @in_stretch(index)
      if lower_and_count(edit lows, temperatures, celsius(likely_low)) >= @middle_rank() {
        likely_low = ranked(temperatures, @middle_rank(), likely_low - 0.1)
      }
    }

    // Only a stretch in which the cold curve reaches a danger is gone through again, in order.
    if @has_reached(lows, dangers.get(reached.size)) {
      for index in 0..minutes {
        lower(edit lows_before, @in_stretch(index))
        minute = @nights.minute - minutes + index + 1
        while @has_reached(lows_before, dangers.get(reached.size)) { reached.push(minute) }
      }
    }
  }

  cold_low = ranked(lows, @cold_rank(), likely_low)
  List.filled_by(dangers.size, index => Outlook {
    danger_at: reached.get(index),
    cold_low: cold_low - @excess,
    likely_low: likely_low - @excess,
    unmatched: @unmatched,
    is_surprising: @is_surprising,
  })
}

fn Future.has_reached(self, lows: [Row], danger: Degrees?) -> Bool {
  danger is some(level) and is_at_most(lows, @cold_rank(), level + @excess)
}

// Whether it's certain that neither curve will get any lower.
fn Future.is_past_lows(self, common: Common, lows: [Row], likely_low: Degrees) -> Bool {
  if @nights.minute == common.forecast.last_minute() { return true }

  // It isn't worth asking until the likely curve has turned.
  if (@morning.last() else likely_low) <= likely_low { return false }

  cold_low = ranked(lows, @cold_rank(), likely_low)
  @nights.count_at_risk(common, lows, cold_low) < @cold_rank()
    and @nights.count_at_risk(common, @nights.temperatures(), likely_low) < @middle_rank()
}

// The likely curve at a minute after sunrise, or none if it hasn't started by then.
pub fn Future.likely_at(edit self, common: Common, minute: Minute) -> Degrees? {
  require common.forecast.sunrise <= minute <= common.forecast.last_minute()

  while @nights.minute < minute { _ = @advance(common) }
  (try @morning.get(minute - max(@from, common.forecast.sunrise))) - @excess
}
