// All the advice for one bed.
part comparisons

import parallel
import ./bed { Bed, Spray }
import ./check { Check, next_check, pump_alarm }
import ./course { Course, Danger, higher_dangers_come_first }
import ./extra_nights { Futures, extra_nights, needs_extra_nights }
import ./nights { Common, NightCount }
import ./outlook { Future, Outlook, common_for }
import ./rules {
  alarms_if_down_to_damage, covers_water_used, follows_course, follows_futures, futures_of,
  is_check_for, is_plan_for, is_pump_alarm_for, is_start_for, is_stop_for, needs_water_by,
  starts_now_if_down_to_damage,
}
import ./start { margin, sooner, start_minute }
import ./stop { stop_reading }
import ./units { Degrees, Forecast, Minute, Reading }
import ./water { Watering, watering_in, watering_so_far }

pub data Plan {
  start: Minute?,  // It may have passed, and is none if the bed needs no water.
  check: Check,
  pump_alarm: Reading? = none,  // the latest reading, if it shows that the pump has probably failed
  stop: Reading? = none,        // the latest reading, if it shows that the pump can be stopped
  watering: Watering?,
  likely_low: Degrees,
  cold_low: Degrees,
}

// A running pump's start only says when it would have to be started again.
pub fn Plan.start_to_make(self, bed: Bed) -> Minute? {
  if bed.started is none { @start } else { none }
}

// Returns a plan for each bed, in the same order.
pub fn plan_beds(forecast: Forecast, beds: [Bed], count: NightCount, now: Minute) -> List<Plan> {
  claim result.size == beds.size

  // Each plan is made from its own bed. The others only decide whether the luck is stored.
  claim usual_nights(forecast, beds, count) is some(usual)
    and every place, bed in beds { is_plan_for(result[place], bed, usual, now) }

  groups = group_places(histories(beds))
  usual = common_for(forecast, count, groups.size)
  planned = parallel.map(groups, group => plan_group(usual, beds, group, now))

  var plans = List<Plan?>.filled(beds.size, none)
  for (place, plan) in planned.flatten() {
    invariant every at, found in plans {
      if found is some(made) { is_plan_for(made, beds[at], usual, now) }
    }

    plans[place] = plan
  }

  plans.map(plan => plan else panic("each bed is in a group"))
}

// The nights that a marsh shares. Only claims use this.
fn usual_nights(forecast: Forecast, beds: [Bed], count: NightCount) -> Common? {
  common_for(forecast, count, group_places(histories(beds)).size)
}

// Beds with the same readings since sunset and the same water have the same nights.
type History = (List<Reading>, List<Spray>)

fn histories(beds: [Bed]) -> List<History> { beds.map(bed => (bed.night_readings(), bed.sprays())) }

fn group_places(histories: [History]) -> List<List<Int>> {
  claim every group in result {
    every place in group { 0 <= place < histories.size }
  }

  claim every group in result {
    every place in group { histories[place] == histories[group[0]] }
  }

  places = List.filled_by(histories.size, place => place).sorted_by(place => histories[place])
  places.chunks_by(place => histories[place]).map(group => copy group)
}

spec fn are_plans_for(planned: [(Int, Plan)], beds: [Bed], usual: Common, now: Minute) -> Bool {
  every (place, plan) in planned {
    0 <= place < beds.size and is_plan_for(plan, beds[place], usual, now)
  }
}

// `group` has the places of beds with one history. Returns each place with its plan.
fn plan_group(usual: Common, beds: [Bed], group: [Int], now: Minute) -> List<(Int, Plan)> {
  spec has_one_history = every place in group {
    0 <= place < beds.size
      and 0 <= group[0] < beds.size
      and beds[place].night_readings() == beds[group[0]].night_readings()
      and beds[place].sprays() == beds[group[0]].sprays()
  }

  claim if has_one_history { are_plans_for(result, beds, usual, now) }

  (readings, sprays) = (beds[group[0]].night_readings(), beds[group[0]].sprays())
  future = Future.after(usual, readings, sprays)
  if not needs_extra_nights(future, usual) {
    return plan_along(Futures { followed: future }, usual.forecast, beds, group, now)
  }

  extra = extra_nights(usual.forecast)
  futures = Futures.with_extra_nights(extra, usual, readings, sprays)
  plan_along(futures, usual.forecast, beds, group, now)
}

// Runs a group's futures through the night once, looking out for each of its beds' dangers.
fn plan_along(
  take futures: Futures,
  forecast: Forecast,
  beds: [Bed],
  group: [Int],
  now: Minute,
) -> List<(Int, Plan)> {
  claim every (place, plan) in result {
    group.has(place)
      and 0 <= place < beds.size
      and follows_futures(plan, beds[place], forecast, old futures, now)
  }

  tender_first = group.sorted_by(place => -beds[place].damage.units)
  dangers = tender_first.map(place => Danger(beds[place].damage + margin))
  outlooks = futures.followed.outlooks(dangers)
  outlooks_without_slips = if edit futures.without_slips is some(future) {
    future.outlooks(dangers)
  } else {
    []
  }

  var planned = List<(Int, Plan)>()
  for index, place in tender_first {
    bed = beds[place]
    start_without_slips: Minute? = match outlooks_without_slips.get(index) {
      some(outlook) => start_minute(bed, outlook)
      none => none
    }

    plan =
      plan_from(forecast, bed, outlooks[index], start_without_slips, edit futures.followed, now)
    prove is_start_for(plan.start, bed, old futures)
    prove follows_futures(plan, bed, forecast, old futures, now)
    planned.push((place, plan))
  }

  planned
}

// `outlook` is the bed's own, from `future`.
fn plan_from(
  forecast: Forecast,
  bed: Bed,
  outlook: Outlook,
  start_without_slips: Minute?,
  edit future: Future,
  now: Minute,
) -> Plan {
  claim starts_now_if_down_to_damage(result.start, bed, now)
  claim alarms_if_down_to_damage(result.pump_alarm, bed), covers_water_used(result, bed, now)

  // The rules of `start_minute`, `next_check`, `pump_alarm` and `stop_reading` hold for the plan.
  claim result.start == sooner(start_minute(bed, outlook), start_without_slips)
  claim result.check == next_check(bed, outlook.evidence, result.start, now)
  claim is_check_for(result.check, bed, outlook.evidence.unmatched, result.start, now)
  claim is_pump_alarm_for(result.pump_alarm, bed, outlook.evidence.unmatched)
  claim is_stop_for(result, bed, forecast, outlook.evidence.unmatched, now)

  claim identical(future.course, old future.course)
  claim every until: Minute {
    if outlook.is_of(future.course, bed.damage + 2, until) {
      follows_course(result, bed, forecast, future.course, until, now)
    }
  }

  start = sooner(start_minute(bed, outlook), start_without_slips)
  stop = stop_reading(bed, outlook.evidence, start, forecast.sunrise, now)
  running_from: Minute? = bed.started else start.map(at => max(at, now))
  watering: Watering? = match running_from {
    some(at) if stop is none => watering_in(edit future, forecast, bed, at, now)
    else => watering_so_far(bed, now)
  }

  Plan {
    start,
    check: next_check(bed, outlook.evidence, start, now),
    pump_alarm: pump_alarm(bed, outlook.evidence),
    stop,
    watering,
    likely_low: outlook.likely_low,
    cold_low: outlook.cold_low,
  }
}
