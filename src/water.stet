// How long a pump is likely to run, and how much water that takes.
import ./bed { Bed }
import ./start { margin }
import ./units { Degrees, Forecast, Minute }

const thawed: Degrees = 33

pub data Watering {
  until: Minute,
  gallons: Int,
  has_thawed: Bool,  // If not, `until` is just where the simulation ends.
}

// A pump runs until after sunrise, when the middle night has thawed and is out of danger.
// `likely_at` gives that night's temperature, or none at a minute before the latest reading.
pub fn likely_watering(
  forecast: Forecast,
  bed: Bed,
  start: Minute,
  likely_at: fn(Minute) -> Degrees?,
) -> Watering {
  safe = max(thawed, bed.damage + margin)
  for until in max(forecast.sunrise, start + bed.startup_minutes() + 1)..=forecast.last_minute() {
    if likely_at(until) is some(temperature) and temperature > safe {
      return Watering { until, gallons: (until - start) * bed.flow, has_thawed: true }
    }
  }

  until = max(start, forecast.last_minute())
  Watering { until, gallons: (until - start) * bed.flow, has_thawed: false }
}
