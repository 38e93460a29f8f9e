// Proofs of how a change to a bed can move its start. They cover the simulation too, whatever it
// computes, since none of these changes reaches the nights.
part of plan

// The other beds' damage temperatures may change as well, in either direction.
pub proof fn raising_damage_never_delays_a_start(
  forecast: Forecast,
  beds: [Bed],
  changed: [Bed],
  place: Size,
  count: NightCount,
  now: Minute,
) {
  require place < beds.size, changed.size == beds.size, changed[place].damage >= beds[place].damage
  require every at, bed in beds { changed[at] == Bed { ..bed, damage: changed[at].damage } }

  claim if plan_beds(forecast, beds, count, now) returns before
      and plan_beds(forecast, changed, count, now) returns after
      and before[place].start is some(start) {
    after[place].start is some(new_start) and new_start <= start
  } by {
    tender_buds_need_water_too(beds[place], changed[place])
    needier_beds_start_no_later(forecast, beds, changed, place, count, now)
  }
}

// `without` is the same marsh with no readings from before sunset.
pub proof fn early_readings_never_delay_a_start(
  forecast: Forecast,
  beds: [Bed],
  without: [Bed],
  place: Size,
  count: NightCount,
  now: Minute,
) {
  require place < beds.size, without.size == beds.size
  require every at, bed in beds {
    without[at] == Bed { ..bed, readings: bed.readings.filter(reading => reading.minute >= 0) }
  }

  claim if plan_beds(forecast, without, count, now) returns before
      and plan_beds(forecast, beds, count, now) returns after
      and before[place].start is some(start) {
    after[place].start is some(new_start) and new_start <= start
  } by {
    prove every at in 0..beds.size {
      identical(without[at].night_readings(), beds[at].night_readings())
    }

    needier_beds_start_no_later(forecast, without, beds, place, count, now)
  }
}

// Any of the other running pumps may be stopped at this minute as well.
pub proof fn a_pump_that_is_told_to_stop_has_no_start(
  forecast: Forecast,
  beds: [Bed],
  changed: [Bed],
  place: Size,
  count: NightCount,
  now: Minute,
) {
  require place < beds.size,
    changed.size == beds.size,
    is_stopped_at(now, beds[place], changed[place])
  require every at, bed in beds { changed[at] == bed or is_stopped_at(now, bed, changed[at]) }
  require every bed in beds {
    every reading in bed.readings { reading.minute <= now }
  }

  claim if plan_beds(forecast, beds, count, now) returns before
      and plan_beds(forecast, changed, count, now) returns after
      and before[place].stop is not none {
    after[place].start is none
  } by {
    prove every at in 0..beds.size { identical(changed[at].sprays(), beds[at].sprays()) }
    needier_beds_start_no_later(forecast, changed, beds, place, count, now)
  }
}

// Whether `stopped` is this bed once the run that's under way has been stopped at `now`.
pub spec fn is_stopped_at(now: Minute, bed: Bed, stopped: Bed) -> Bool {
  bed.started is some(start)
    and stopped == Bed { ..bed, finished: stopped.finished, started: none }
    and stopped.finished.size == bed.finished.size + 1
    and bed.finished.is_prefix_of(stopped.finished)
    and stopped.finished.last() is some(run)
    and run.start == start
    and run.stop == now
}

// Whether `needier` needs water whenever `bed` does, on any curves.
spec fn is_as_needy(needier: Bed, bed: Bed) -> Bool {
  every due: Minute, course: Course, until: Minute {
    if needs_water_by(due, bed, course, until) { needs_water_by(due, needier, course, until) }
  }
}

proof fn tender_buds_need_water_too(hardy: Bed, tender: Bed) {
  require tender.readings == hardy.readings, tender.damage >= hardy.damage

  claim every due: Minute, course: Course, until: Minute {
    if needs_water_by(due, hardy, course, until) { needs_water_by(due, tender, course, until) }
  } by {
    higher_dangers_come_first(course, hardy.damage + 2, tender.damage + 2, due + 1)
  }
}

// Marshes with the same histories have the same nights, so only a bed's needs can move its start.
proof fn needier_beds_start_no_later(
  forecast: Forecast,
  beds: [Bed],
  needier: [Bed],
  place: Size,
  count: NightCount,
  now: Minute,
) {
  require place < beds.size, needier.size == beds.size
  require needier[place].startup == beds[place].startup, is_as_needy(needier[place], beds[place])

  claim if plan_beds(forecast, beds, count, now) returns before
      and plan_beds(forecast, needier, count, now) returns after
      and identical(histories(needier), histories(beds))
      and before[place].start is some(start) {
    after[place].start is some(new_start) and new_start <= start
  } by {
    if usual_nights(forecast, beds, count) is some(usual)
        and futures_of(usual, beds[place].night_readings(), beds[place].sprays()) is some(futures) {
      needier_starts_are_no_later(
        plan_beds(forecast, beds, count, now)[place].start,
        plan_beds(forecast, needier, count, now)[place].start,
        beds[place],
        needier[place],
        futures,
      )
    }
  }
}

proof fn needier_starts_are_no_later(
  before: Minute?,
  after: Minute?,
  bed: Bed,
  needier: Bed,
  futures: Futures,
) {
  require needier.startup == bed.startup, is_as_needy(needier, bed)

  claim if is_start_for(before, bed, futures)
      and is_start_for(after, needier, futures)
      and before is some(start) {
    after is some(new_start) and new_start <= start
  }
}
