// How long a pump is likely to run, and how much water that takes.
import ./bed { Bed }
import ./course { Course }
import ./outlook { Future }
import ./start { margin }
import ./units { Degrees, Forecast, Minute }

const thawed: Degrees = 33

// Above this, a bed has thawed and is out of danger.
pub fn safe_temperature(bed: Bed) -> Degrees { max(thawed, bed.damage + margin) }

// A bed's water for the whole night.
pub data Watering {
  until: Minute,
  gallons: Int,
  is_complete: Bool,  // If not, `until` is just where the simulation ends.
}

// Whether a pump may be stopped at this minute: the sun is up, its water has come on, and the
// middle night is above both 33°F and the damage temperature plus 2°F.
spec fn may_stop(
  course: Course,
  forecast: Forecast,
  bed: Bed,
  start: Minute,
  minute: Minute,
) -> Bool {
  minute >= max(forecast.sunrise, course.from())
    and 60 * (minute - 1) >= 60 * start + bed.startup
    and not course.likely_is_down_to(33, minute)
    and not course.likely_is_down_to(bed.damage + 2, minute)
}

// The pump's flow for each minute of its finished runs, and for `minutes` more.
pub spec fn gallons_for(bed: Bed, minutes: Int) -> Int {
  (bed.finished.sum(run => run.stop - run.start) + minutes) * bed.flow
}

pub spec fn gallons_used(bed: Bed, now: Minute) -> Int {
  gallons_for(bed, now - (bed.started else now))
}

// Whether this is the water for the finished runs, and for each minute from `start` until the pump
// may first be stopped, or else until the watch ends. If that has passed, it's until now.
pub spec fn Watering.is_for(
  self,
  course: Course,
  forecast: Forecast,
  bed: Bed,
  start: Minute,
  now: Minute,
) -> Bool {
  opaque
  last = forecast.sunrise + 180
  is_first_chance = every earlier in start..@until {
    not may_stop(course, forecast, bed, start, earlier)
  }

  has_chance = any minute in start..=min(@until, last) {
    may_stop(course, forecast, bed, start, minute)
  }

  @gallons == gallons_for(bed, @until - start)
    and max(start, now) <= @until <= max(max(start, now), last)
    and (@until == now or is_first_chance)
    and @is_complete == has_chance
    and (@is_complete or @until >= last)
}

fn finished_gallons(bed: Bed) -> Int { bed.finished.sum(run => run.stop - run.start) * bed.flow }

// The water for a bed that gets no more after now, or none if its pump has never been started.
pub fn watering_so_far(bed: Bed, now: Minute) -> Watering? {
  claim (result is none) == (bed.started is none and bed.finished.is_empty())
  claim if result is some(used) { used.gallons == gallons_used(bed, now) }

  if bed.started is some(start) { return watering_until(bed, start, now, is_complete: true) }
  Watering { until: try bed.off_since(), gallons: finished_gallons(bed), is_complete: true }
}

// `start` is that of the run that's under way or still to come.
pub fn watering_in(
  edit future: Future,
  forecast: Forecast,
  bed: Bed,
  start: Minute,
  now: Minute,
) -> Watering {
  claim result.is_for(future.course, forecast, bed, start, now),
    identical(future.course, old future.course)

  // Nobody is told to store less water than it takes to run the pump until sunrise.
  claim result.gallons >= gallons_for(bed, max(forecast.sunrise - start, 0))

  watering = likely_watering(forecast, bed, start, now, minute => future.likely_at(minute))
  prove watering.gallons == gallons_for(bed, watering.until - start)
  prove if watering.is_complete {
    any minute in start..=min(watering.until, forecast.sunrise + 180) {
      may_stop(future.course, forecast, bed, start, minute)
    }
  }

  watering
}

// A pump runs until after sunrise, when the middle night has thawed and is out of danger.
// `likely_at` gives that night's temperature, or none at a minute before the latest reading.
fn likely_watering(
  forecast: Forecast,
  bed: Bed,
  start: Minute,
  now: Minute,
  likely_at: fn(Minute) -> Degrees?,
) -> Watering {
  safe = safe_temperature(bed)
  for minute in max(forecast.sunrise, start + bed.startup_minutes() + 1)..=forecast.last_minute() {
    if likely_at(minute) is some(temperature) and temperature > safe {
      return watering_until(bed, start, max(minute, now), is_complete: true)
    }
  }

  watering_until(bed, start, max(max(start, now), forecast.last_minute()), is_complete: false)
}

fn watering_until(bed: Bed, start: Minute, until: Minute, is_complete: Bool) -> Watering {
  Watering { until, gallons: finished_gallons(bed) + (until - start) * bed.flow, is_complete }
}
