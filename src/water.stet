// How long a pump is likely to run, and how much water that takes.
import ./bed { Bed }
import ./course { Course }
import ./outlook { Future }
import ./start { margin }
import ./units { Degrees, Forecast, Minute }

const thawed: Degrees = 33

pub data Watering {
  until: Minute,
  gallons: Int,
  has_thawed: Bool,  // If not, `until` is just where the simulation ends.
}

// Whether a pump may be stopped at this minute: the sun is up, its water has come on, and the
// middle night is above both 33°F and the damage temperature plus 2°F.
spec fn may_stop(
  course: Course,
  forecast: Forecast,
  bed: Bed,
  start: Minute,
  minute: Minute,
) -> Bool {
  minute >= max(forecast.sunrise, course.from)
    and 60 * (minute - 1) >= 60 * start + bed.startup
    and not course.likely_is_down_to(33, minute)
    and not course.likely_is_down_to(bed.damage + 2, minute)
}

// Whether this is the water for each minute from `start` until the pump may first be stopped, or
// else until the watch ends.
pub spec fn Watering.is_for(
  self,
  course: Course,
  forecast: Forecast,
  bed: Bed,
  start: Minute,
) -> Bool {
  opaque
  last = forecast.sunrise + 180
  @gallons == (@until - start) * bed.flow
    and start <= @until <= max(start, last)
    and (every earlier in start..@until { not may_stop(course, forecast, bed, start, earlier) })
    and @has_thawed == may_stop(course, forecast, bed, start, @until)
    and (@has_thawed or @until >= last)
}

pub fn watering_in(edit future: Future, forecast: Forecast, bed: Bed, start: Minute) -> Watering {
  claim result.is_for(future.course, forecast, bed, start),
    identical(future.course, old future.course)

  // Nobody is told to store less water than it takes to run the pump until sunrise.
  claim result.gallons >= max(forecast.sunrise - start, 0) * bed.flow

  likely_watering(forecast, bed, start, minute => future.likely_at(minute))
}

// A pump runs until after sunrise, when the middle night has thawed and is out of danger.
// `likely_at` gives that night's temperature, or none at a minute before the latest reading.
fn likely_watering(
  forecast: Forecast,
  bed: Bed,
  start: Minute,
  likely_at: fn(Minute) -> Degrees?,
) -> Watering {
  safe = max(thawed, bed.damage + margin)
  for until in max(forecast.sunrise, start + bed.startup_minutes() + 1)..=forecast.last_minute() {
    if likely_at(until) is some(temperature) and temperature > safe {
      return Watering { until, gallons: (until - start) * bed.flow, has_thawed: true }
    }
  }

  until = max(start, forecast.last_minute())
  Watering { until, gallons: (until - start) * bed.flow, has_thawed: false }
}
