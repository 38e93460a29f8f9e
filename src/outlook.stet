// How cold a bed may get without water for the rest of the night, given its readings.
//
// Nothing here sees a bed's damage temperature. That's what keeps a higher one from ever making a
// start later, so leave it out.
import ./nights { Common, Fit, NightCount, Nights, lower, ranked }
import ./rows { Row, zeros }
import ./units { Degrees, Forecast, Minute, Reading }

// One night in this many gets as cold as the cold curve.
pub const cold_odds = 20

// The same file always gives the same plan.
const seed = 1

// Each curve has an item for every minute, starting at `from`.
pub data Outlook {
  from: Minute,
  cold: List<Degrees>,    // the low that 1 night in 20 has reached by then
  likely: List<Degrees>,  // the middle night's temperature
  unmatched: List<Reading> = [],
  is_surprising: Bool = false,  // whether few nights matched the reading at `from`
} where cold.size > 0 and likely.size == cold.size

// Storing luck only pays if several beds use it, and if it fits in the processor's largest cache.
const fewest_beds_for_stored_luck = 8
const most_stored_bytes = 16 << 20

pub fn common_for(forecast: Forecast, count: NightCount, beds: Size) -> Common {
  minutes = min(forecast.last_minute(), most_stored_bytes / (4 * count))
  Common(forecast, count, seed, if beds >= fewest_beds_for_stored_luck { minutes } else { 0 })
}

// If the sprinklers have been on since `water_on`, that explains the readings. The curves still
// show what would happen without them, which says how long they're needed.
pub fn simulate_bed(common: Common, readings: [Reading], water_on: Minute? = none) -> Outlook {
  require readings.all(reading => 0 <= reading.minute <= common.forecast.last_minute())

  // Of two readings at one minute, the colder comes last, and so has the last word.
  in_order = readings.sorted_by(reading => (reading.minute, -reading.temperature.units))
  var nights = Nights.at_sunset(common)
  fits = follow(edit nights, common, in_order, water_on)
  var unmatched = List<Reading>()
  for index, fit in fits {
    if not fit.is_match { unmatched.push(in_order[index]) }
  }

  // The curves start from the latest reading that isn't too warm to believe, or else from sunset.
  // That's nearly always the last, so going back costs less than keeping a copy at each reading.
  believed = fits.find_last_where(fit => fit is not :too_warm).map(index => index + 1) else 0
  if believed < fits.size {
    nights = Nights.at_sunset(common)
    _ = follow(edit nights, common, in_order[..believed], water_on)
  }

  origin = Origin { reading: in_order.get(believed - 1), fit: fits.get(believed - 1) else :usual }
  Outlook { ..look_ahead(edit nights, common, origin), unmatched }
}

type Origin { reading: Reading?, fit: Fit }

// Takes the nights through the readings, and says how each one fit.
fn follow(
  edit nights: Nights,
  common: Common,
  readings: [Reading],
  water_on: Minute?,
) -> List<Fit> {
  var fits = List<Fit>(), no_history = List<Row>()
  for reading in readings {
    dry_until = min(reading.minute, water_on else reading.minute)
    nights.advance(common, dry_until, false, edit no_history)
    nights.advance(common, reading.minute, true, edit no_history)
    fits.push(nights.learn(reading.temperature))
  }

  fits
}

// The nights are stepped for this many minutes, and then ranked at each of them.
const stretch_minutes = 16

fn look_ahead(edit nights: Nights, common: Common, origin: Origin) -> Outlook {
  from = nights.minute

  // If the bed is colder than every night, the coldest ones are the best guide that there is.
  if origin.fit is :too_cold { _ = nights.learn(ranked(nights.temperatures(), 1, 32)) }

  var lows = nights.temperatures()
  cold_rank = nights.count().ceil_div(cold_odds)
  middle_rank = nights.count() / 2
  var cold = ranked(lows, cold_rank, 32)
  var likely = ranked(lows, middle_rank, cold)

  // Where the thermometer is colder than the nights, it's the thermometer that is believed.
  excess: Degrees = if origin.reading is some(reading) {
    max(likely - reading.temperature, 0)
  } else {
    0
  }

  var colds: List<Degrees> = [cold - excess], likelies: List<Degrees> = [likely - excess]
  var history = List.filled(stretch_minutes * lows.size, zeros)
  while nights.minute < common.forecast.last_minute() {
    minutes = min(stretch_minutes, common.forecast.last_minute() - nights.minute)
    nights.advance(common, nights.minute + minutes, false, edit history)
    for temperatures in history[..minutes * lows.size].chunks(lows.size) {
      lower(edit lows, temperatures)
      cold = ranked(lows, cold_rank, cold)
      likely = ranked(temperatures, middle_rank, likely)
      colds.push(cold - excess)
      likelies.push(likely - excess)
    }
  }

  Outlook { from, cold: colds, likely: likelies, is_surprising: origin.fit is :surprising }
}
