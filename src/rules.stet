// What's proved of each bed's plan. These are only for claims, and have their own copy of each
// number, so that one slip can't change both them and the code.
import ./bed { Bed, Spray }
import ./check { Check }
import ./course { Course }
import ./evidence { are_unmatched, in_time_order }
import ./extra_nights { Futures }
import ./nights { Common }
import ./outlook { Future, common_for }
import ./plan { Plan }
import ./units { Forecast, Minute, Reading }
import ./water { gallons_for, gallons_used }

// Whether this is the plan that the bed's own readings, water and damage temperature call for, in a
// marsh that has the `usual` nights.
pub spec fn is_plan_for(plan: Plan, bed: Bed, usual: Common, now: Minute) -> Bool {
  opaque
  (compared, sprays) = (bed.readings.filter(reading => reading.minute >= 0), bed.sprays())
  common = nights_after_readings(usual, compared, sprays) else return false
  futures = futures_of(usual, compared, sprays) else return false
  are_unmatched(futures.followed.evidence.unmatched, common, in_time_order(compared), sprays)
    and futures.followed.starts_from(compared)
    and follows_futures(plan, bed, usual.forecast, futures, now)
}

// A bed gets 65,536 nights if fewer were asked for, and a reading is surprising among those.
spec fn nights_after_readings(usual: Common, readings: [Reading], sprays: [Spray]) -> Common? {
  future = try future_after(usual, readings, sprays)
  if future.evidence.surprised_at is not none and usual.count < 65_536 {
    return more_nights(usual.forecast)
  }

  usual
}

// Only claims use these two. To a proof, their optionals are none if the call would panic.
fn future_after(common: Common, readings: [Reading], sprays: [Spray]) -> Future? {
  Future.after(common, readings, sprays)
}

fn more_nights(forecast: Forecast) -> Common? { common_for(forecast, 65_536, 1) }

// A bed has a future without its slips if, but for them, it would have kept the usual nights.
pub spec fn futures_of(usual: Common, readings: [Reading], sprays: [Spray]) -> Futures? {
  common = try nights_after_readings(usual, readings, sprays)
  followed = try future_after(common, readings, sprays)
  if common.count != usual.count and not followed.evidence.too_warm.is_empty() {
    believed = readings.filter(reading => not followed.evidence.too_warm.has(reading))
    without_slips = try future_after(usual, believed, sprays)
    if without_slips.evidence.surprised_at is none { return Futures { followed, without_slips } }
  }

  Futures { followed }
}

pub spec fn follows_futures(
  plan: Plan,
  bed: Bed,
  forecast: Forecast,
  futures: Futures,
  now: Minute,
) -> Bool {
  opaque
  future = futures.followed
  is_start_for(plan.start, bed, futures)
    and follows_course(plan, bed, forecast, future.course, future.past_lows().minute(), now)
    and starts_now_if_down_to_damage(plan.start, bed, now)
    and is_check_for(plan.check, bed, future.evidence.unmatched, plan.start, now)
    and is_pump_alarm_for(plan.pump_alarm, bed, future.evidence.unmatched)
    and alarms_if_down_to_damage(plan.pump_alarm, bed)
    and is_stop_for(plan, bed, forecast, future.evidence.unmatched, now)
    and covers_water_used(plan, bed, now)
}

// `until` is the minute at which the search for lows stops.
pub spec fn follows_course(
  plan: Plan,
  bed: Bed,
  forecast: Forecast,
  course: Course,
  until: Minute,
  now: Minute,
) -> Bool {
  opaque
  is_watering_for(plan, bed, forecast, course, now)
    and course.is_cold_low(plan.cold_low, until)
    and course.is_likely_low(plan.likely_low, until)
}

// Whether the water has to be on by this minute. Either the cold curve is within 2°F of damage a
// minute later, or a reading that was taken then is already that cold, and no later one is
// believed. Those before sunset are, and so is the one that the curves start from.
pub spec fn needs_water_by(minute: Minute, bed: Bed, course: Course, until: Minute) -> Bool {
  is_replaced = any reading in bed.readings {
    minute < reading.minute
      and (reading.minute < 0
        or (course.origin is some(origin) and reading.minute <= origin.minute))
  }

  reads_cold = any reading in bed.readings {
    reading.minute == minute and reading.temperature <= bed.damage + 2
  }

  (reads_cold and not is_replaced)
    or (course.from() <= minute + 1 <= until and course.cold_is_down_to(bed.damage + 2, minute + 1))
}

// Whether the start leaves the pump its full startup time before water is needed.
pub spec fn is_in_time(start: Minute?, bed: Bed, course: Course, until: Minute) -> Bool {
  every due: Minute {
    if needs_water_by(due, bed, course, until) {
      start is some(at) and 60 * at + bed.startup <= 60 * due
    }
  }
}

// Whether a whole minute later would be too late, if there's a start at all.
pub spec fn is_last_chance(start: Minute?, bed: Bed, course: Course, until: Minute) -> Bool {
  minute = start else return true
  needs_water_by(minute + bed.startup.ceil_div(60), bed, course, until)
}

// A start is the last whole minute that's in time for the future that's followed, and for any
// without slips.
pub spec fn is_start_for(start: Minute?, bed: Bed, futures: Futures) -> Bool {
  (followed, without_slips) = (futures.followed, futures.without_slips else futures.followed)
  (until, until_without_slips) = (followed.past_lows().minute(), without_slips.past_lows().minute())
  is_in_time(start, bed, followed.course, until)
    and is_in_time(start, bed, without_slips.course, until_without_slips)
    and (is_last_chance(start, bed, followed.course, until)
      or is_last_chance(start, bed, without_slips.course, until_without_slips))
}

// A bed that reads as cold as its buds can stand is never told to wait.
pub spec fn starts_now_if_down_to_damage(start: Minute?, bed: Bed, now: Minute) -> Bool {
  if bed.reads_at_most(bed.damage) and every reading in bed.readings { reading.minute <= now } {
    start is some(minute) and minute <= now
  }
}

spec fn is_under_sprinklers(reading: Reading, bed: Bed) -> Bool {
  bed.started is some(started) and 60 * reading.minute >= 60 * started + bed.startup
}

// Whether the pump has been started, but wasn't yet spraying at the latest reading.
pub spec fn is_priming(bed: Bed) -> Bool {
  bed.started is not none
    and every reading in bed.readings { not is_under_sprinklers(reading, bed) }
}

// Of two readings at one minute, the colder is the latest.
spec fn is_latest_reading(reading: Reading, bed: Bed) -> Bool {
  every other in bed.readings {
    other.minute < reading.minute
      or (other.minute == reading.minute and other.temperature >= reading.temperature)
  }
}

// Whether this is the latest reading, is under the sprinklers, and is either at or below damage, or
// below 32°F and unmatched.
spec fn blames_pump(reading: Reading, bed: Bed, unmatched: [Reading]) -> Bool {
  is_latest_reading(reading, bed)
    and is_under_sprinklers(reading, bed)
    and (reading.temperature <= bed.damage or (reading.temperature < 32 and unmatched.has(reading)))
}

pub spec fn is_pump_alarm_for(alarm: Reading?, bed: Bed, unmatched: [Reading]) -> Bool {
  match alarm {
    some(reading) => bed.readings.has(reading) and blames_pump(reading, bed, unmatched)
    none => every reading in bed.readings { not blames_pump(reading, bed, unmatched) }
  }
}

// A bed that reads as cold as its buds can stand is never left to a pump that should be spraying.
pub spec fn alarms_if_down_to_damage(alarm: Reading?, bed: Bed) -> Bool {
  if bed.reads_at_most(bed.damage) and bed.started is not none and not is_priming(bed) {
    alarm is not none
  }
}

// Whether the watcher is told to stop just when the bed has no start, and its latest reading meets
// every condition.
pub spec fn is_stop_for(
  plan: Plan,
  bed: Bed,
  forecast: Forecast,
  unmatched: [Reading],
  now: Minute,
) -> Bool {
  if plan.stop is some(reading) {
    return plan.start is none
      and bed.readings.has(reading)
      and shows_thaw(reading, bed, forecast, unmatched, now)
  }

  plan.start is not none
    or every reading in bed.readings { not shows_thaw(reading, bed, forecast, unmatched, now) }
}

spec fn shows_thaw(
  reading: Reading,
  bed: Bed,
  forecast: Forecast,
  unmatched: [Reading],
  now: Minute,
) -> Bool {
  is_latest_reading(reading, bed)
    and is_under_sprinklers(reading, bed)
    and reading.minute >= forecast.sunrise
    and now - reading.minute < 30
    and reading.temperature > 33
    and reading.temperature > bed.damage + 2
    and not unmatched.has(reading)
}

// Water is counted for the finished runs, and from when the one that's under way was started. If
// the pump is off, that's from its start, or from now if that has passed.
spec fn is_watering_for(
  plan: Plan,
  bed: Bed,
  forecast: Forecast,
  course: Course,
  now: Minute,
) -> Bool {
  watering =
    plan.watering else return bed.started is none and plan.start is none and bed.finished.is_empty()
  if plan.stop is not none {
    return watering.until == now
      and watering.gallons == gallons_used(bed, now)
      and watering.is_complete
  }

  if bed.started is some(started) { return watering.is_for(course, forecast, bed, started, now) }
  if plan.start is some(start) {
    return watering.is_for(course, forecast, bed, max(start, now), now)
  }

  bed.finished.last() is some(run)
    and watering.until == run.stop
    and watering.gallons == gallons_for(bed, 0)
    and watering.is_complete
}

// Likely water is never less than what has been pumped.
pub spec fn covers_water_used(plan: Plan, bed: Bed, now: Minute) -> Bool {
  (plan.watering?.gallons else 0) >= gallons_used(bed, now)
}

// After sunset, a bed with no reading counts too.
pub spec fn is_stale(bed: Bed, now: Minute) -> Bool {
  (now >= 0 or bed.readings.size > 0)
    and every reading in bed.readings { now - reading.minute >= 60 }
}

// Whether a check at this minute would be over 10 minutes after a stop from sunset on, though the
// pump is still off and there's no later reading.
pub spec fn leaves_wet_vines(minute: Minute, bed: Bed) -> Bool {
  bed.started is none
    and bed.finished.last() is some(run)
    and 0 <= run.stop < minute - 10
    and every reading in bed.readings { reading.minute <= run.stop }
}

pub spec fn is_check_for(
  check: Check,
  bed: Bed,
  unmatched: [Reading],
  start: Minute?,
  now: Minute,
) -> Bool {
  match check {
    :now(:unmatched(reading)) => unmatched.has(reading)
    :now(reason) => unmatched.is_empty()
      and not (reason is :due and is_stale(bed, now))
      and every reading in bed.readings { now - reading.minute >= 10 }
    :at(minute) => {
      sleeps_past_start = start is some(at) and now < at < minute
      awaits_first_reading = bed.readings.is_empty() and minute <= 0
      is_fresh_until_then = awaits_first_reading
        or any reading in bed.readings { minute <= reading.minute + 60 }
      skips_start = start is some(at)
        and at < minute
        and not awaits_first_reading
        and every reading in bed.readings { reading.minute < at and reading.minute + 10 < minute }
      skips_sunset = minute > 0
        and every reading in bed.readings { reading.minute < 0 and reading.minute + 10 < minute }
      unmatched.is_empty()
        and minute > now
        and is_fresh_until_then
        and not sleeps_past_start
        and not skips_start
        and not skips_sunset
        and not leaves_wet_vines(minute, bed)
    }
  }
}
