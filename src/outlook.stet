// How cold a bed may get without water for the rest of the night, given its readings.
//
// Nothing here sees a bed's damage temperature. That's what keeps a higher one from ever making a
// start later, so leave it out.
import ./nights { Fit, NightCount, Nights }
import ./units { Degrees, Forecast, Minute, Reading }

// One night in this many gets as cold as the cold curve.
pub const cold_odds = 20

// The same file always gives the same plan.
const seed = 1

// Each curve has an item for every minute, starting at `from`.
pub data Outlook {
  from: Minute,
  cold: List<Degrees>,    // the low that 1 night in 20 has reached by then
  likely: List<Degrees>,  // the middle night's temperature
  unmatched: List<Reading> = [],
  is_surprising: Bool = false,  // whether few nights matched the reading at `from`
} where cold.size > 0 and likely.size == cold.size

// The curves start from the latest reading that isn't too warm to believe, or else from sunset.
type Origin { nights: Nights, reading: Reading? = none, fit: Fit = :usual }

// If the sprinklers have been on since `water_on`, that explains the readings. The curves still
// show what would happen without them, which says how long they're needed.
pub fn simulate_bed(
  forecast: Forecast,
  readings: [Reading],
  count: NightCount,
  water_on: Minute? = none,
) -> Outlook {
  require readings.all(reading => 0 <= reading.minute <= forecast.last_minute())

  var nights = Nights.at_sunset(forecast, count, seed)
  var origin = Origin { nights }, unmatched = List<Reading>()

  // Of two readings at one minute, the colder comes last, and so has the last word.
  for reading in readings.sorted_by(reading => (reading.minute, -reading.temperature.units)) {
    while nights.minute < reading.minute {
      nights.step(is_sprinkled: water_on is some(since) and since <= nights.minute)
    }

    fit = nights.learn(reading.temperature)
    if not fit.is_match { unmatched.push(reading) }
    if fit is not :too_warm { origin = Origin { nights, reading, fit } }
  }

  Outlook { ..look_ahead(origin, forecast.last_minute()), unmatched }
}

fn look_ahead(origin: Origin, last_minute: Minute) -> Outlook {
  var nights = copy origin.nights

  // If the bed is colder than every night, the coldest ones are the best guide that there is.
  if origin.fit is :too_cold { _ = nights.learn(nights.ranked(:temperature, 1, 32)) }

  nights.forget_lows()
  cold_rank = nights.count().ceil_div(cold_odds)
  middle_rank = nights.count() / 2
  var cold = nights.ranked(:low, cold_rank, 32)
  var likely = nights.ranked(:temperature, middle_rank, cold)

  // Where the thermometer is colder than the nights, it's the thermometer that is believed.
  excess: Degrees = if origin.reading is some(reading) {
    max(likely - reading.temperature, 0)
  } else {
    0
  }

  var colds: List<Degrees> = [cold - excess], likelies: List<Degrees> = [likely - excess]
  while nights.minute < last_minute {
    nights.step()
    cold = nights.ranked(:low, cold_rank, cold)
    likely = nights.ranked(:temperature, middle_rank, likely)
    colds.push(cold - excess)
    likelies.push(likely - excess)
  }

  Outlook {
    from: origin.nights.minute,
    cold: colds,
    likely: likelies,
    is_surprising: origin.fit is :surprising,
  }
}
