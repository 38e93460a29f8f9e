// All the advice for one bed.
part comparisons

import parallel
import ./bed { Bed, Spray }
import ./check { Check, next_check, pump_alarm }
import ./course { Course, Danger, higher_dangers_come_first }
import ./nights { Common, NightCount }
import ./outlook { Future, Outlook, common_for }
import ./rules {
  alarms_if_freezing, covers_water_used, follows_course, follows_future, is_check_for, is_plan_for,
  is_pump_alarm_for, is_start_for, is_stop_for, needs_water_by,
}
import ./start { margin, sooner, start_minute }
import ./stop { stop_reading }
import ./units { Degrees, Forecast, Minute, Reading }
import ./water { Watering, watering_in, watering_so_far }

// A surprising reading leaves only copies of a few nights, which can all miss a danger. So its bed
// gets at least this many.
const nights_after_surprise = 65_536

pub data Plan {
  start: Minute?,  // It may have passed, and is none if the bed needs no water.
  check: Check,
  pump_alarm: Reading? = none,  // the latest reading, if it shows that the pump has probably failed
  stop: Reading? = none,        // the latest reading, if it shows that the pump can be stopped
  watering: Watering?,
  likely_low: Degrees,
  cold_low: Degrees,
}

// Returns a plan for each bed, in the same order.
pub fn plan_beds(forecast: Forecast, beds: [Bed], count: NightCount, now: Minute) -> List<Plan> {
  claim result.size == beds.size

  // Each plan is made from its own bed. The others only decide whether the luck is stored.
  claim common_to(forecast, beds, count) is some(common)
    and every place, bed in beds { is_own_plan(result[place], bed, common, now) }

  groups = group_places(histories(beds))
  common = common_for(forecast, count, groups.size)
  planned = parallel.map(groups, group => plan_group(common, beds, group, now))

  var plans = List<Plan?>.filled(beds.size, none)
  for (place, plan) in planned.flatten() {
    invariant plans.size == beds.size
    invariant every at, found in plans {
      if found is some(made) { is_own_plan(made, beds[at], common, now) }
    }

    plans[place] = plan
  }

  plans.map(plan => plan else panic("each bed is in a group"))
}

// Only claims use this.
fn common_to(forecast: Forecast, beds: [Bed], count: NightCount) -> Common? {
  common_for(forecast, count, group_places(histories(beds)).size)
}

// The nights that a bed is planned with, if the marsh has the `usual` ones.
spec fn common_of(bed: Bed, usual: Common) -> Common? {
  future = try Future.after(usual, bed.night_readings(), bed.sprays())
  if future.surprised_at is not none and usual.count < 65_536 { return more_nights(usual.forecast) }
  usual
}

// Only claims use this.
fn more_nights(forecast: Forecast) -> Common? { common_for(forecast, 65_536, 1) }

// A bed that gets more nights than usual must also start in time for those that it would have had
// without its slips.
spec fn second_future(bed: Bed, usual: Common, common: Common, future: Future) -> Future? {
  if common.count == usual.count { return none }
  Future.without(future.too_warm, usual, bed.night_readings(), bed.sprays())
}

spec fn is_own_plan(plan: Plan, bed: Bed, usual: Common, now: Minute) -> Bool {
  common_of(bed, usual) is some(common)
    and Future.after(common, bed.night_readings(), bed.sprays()) is some(future)
    and is_plan_for(
      plan,
      bed,
      usual.forecast,
      common,
      second_future(bed, usual, common, future),
      now,
    )
}

// Beds with the same readings since sunset and the same water have the same nights.
type History = (List<Reading>, List<Spray>)

fn histories(beds: [Bed]) -> List<History> { beds.map(bed => (bed.night_readings(), bed.sprays())) }

fn group_places(histories: [History]) -> List<List<Int>> {
  claim every group in result {
    every place in group { 0 <= place < histories.size }
  }

  claim every group in result {
    every place in group { histories[place] == histories[group[0]] }
  }

  places = List.filled_by(histories.size, place => place).sorted_by(place => histories[place])
  places.chunks_by(place => histories[place]).map(group => copy group)
}

spec fn are_plans_for(planned: [(Int, Plan)], beds: [Bed], common: Common, now: Minute) -> Bool {
  every (place, plan) in planned {
    0 <= place < beds.size and is_own_plan(plan, beds[place], common, now)
  }
}

// `group` has the places of beds with one history. Returns each place with its plan.
fn plan_group(common: Common, beds: [Bed], group: [Int], now: Minute) -> List<(Int, Plan)> {
  spec has_one_history = every place in group {
    0 <= place < beds.size
      and 0 <= group[0] < beds.size
      and beds[place].night_readings() == beds[group[0]].night_readings()
      and beds[place].sprays() == beds[group[0]].sprays()
  }

  claim if has_one_history { are_plans_for(result, beds, common, now) }

  (readings, sprays) = (beds[group[0]].night_readings(), beds[group[0]].sprays())
  future = Future.after(common, readings, sprays) else panic("no reading is after the watch")
  if future.surprised_at is none or common.count >= nights_after_surprise {
    return plan_along(future, none, common.forecast, beds, group, now)
  }

  more = common_for(common.forecast, nights_after_surprise, 1)
  closer = Future.after(more, readings, sprays) else panic("no reading is after the watch")

  // The surprise may turn out to be too warm to believe, and then it mustn't delay a start.
  second = Future.without(closer.too_warm, common, readings, sprays)
  plan_along(closer, second, common.forecast, beds, group, now)
}

// The plans follow `future`, but start no later than they would with the `second`.
fn plan_along(
  take future: Future,
  take second: Future?,
  forecast: Forecast,
  beds: [Bed],
  group: [Int],
  now: Minute,
) -> List<(Int, Plan)> {
  claim every (place, plan) in result {
    group.has(place)
      and 0 <= place < beds.size
      and follows_future(plan, beds[place], forecast, old future, old second, now)
  }

  spec begun = future
  spec other = second
  tender_first = group.sorted_by(place => -beds[place].damage.units)
  dangers = tender_first.map(place => Danger(beds[place].damage + margin))
  outlooks = future.outlooks(dangers)
  second_outlooks = if edit second is some(also) { also.outlooks(dangers) } else { [] }
  spec until = future.minute()
  var planned = List<(Int, Plan)>()
  for index, place in tender_first {
    bed = beds[place]
    start_by: Minute? = if second_outlooks.get(index) is some(also) {
      start_minute(bed, also)
    } else {
      none
    }

    plan = plan_from(forecast, bed, outlooks[index], start_by, edit future, now)
    prove follows_course(plan, bed, forecast, begun.course, until, now)
    prove is_start_for(plan.start, bed, begun, other else begun)
    prove follows_future(plan, bed, forecast, begun, other, now)
    planned.push((place, plan))
  }

  planned
}

fn plan_from(
  forecast: Forecast,
  bed: Bed,
  outlook: Outlook,
  start_by: Minute?,
  edit future: Future,
  now: Minute,
) -> Plan {
  // A bed that reads as cold as its buds can stand is never told to wait.
  claim if bed.reads_at_most(bed.damage)
      and every reading in bed.readings { reading.minute <= now } {
    result.start is some(start) and start <= now
  }

  claim alarms_if_freezing(result.pump_alarm, bed), covers_water_used(result, bed, now)

  // The rules of `start_minute`, `next_check`, `pump_alarm` and `stop_reading` hold for the plan.
  claim result.start == sooner(start_minute(bed, outlook), start_by)
  claim result.check == next_check(bed, outlook, result.start, now)
  claim is_check_for(result.check, bed, outlook.unmatched, result.start, now)
  claim is_pump_alarm_for(result.pump_alarm, bed, outlook.unmatched)
  claim is_stop_for(result, bed, forecast, outlook.unmatched, now)

  claim identical(future.course, old future.course)
  claim every until: Minute {
    if outlook.is_of(future.course, bed.damage + 2, until) {
      follows_course(result, bed, forecast, future.course, until, now)
    }
  }

  start = sooner(start_minute(bed, outlook), start_by)
  stop = stop_reading(bed, outlook, start, forecast.sunrise, now)
  running_from: Minute? = bed.started else start.map(at => max(at, now))
  watering: Watering? = match running_from {
    some(at) if stop is none => watering_in(edit future, forecast, bed, at, now)
    else => watering_so_far(bed, now)
  }

  Plan {
    start,
    check: next_check(bed, outlook, start, now),
    pump_alarm: pump_alarm(bed, outlook),
    stop,
    watering,
    likely_low: outlook.likely_low,
    cold_low: outlook.cold_low,
  }
}
