// All the advice for one bed.
import parallel
import ./bed { Bed }
import ./check { Check, next_check }
import ./course { Danger }
import ./nights { Common, NightCount }
import ./outlook { Future, Outlook, common_for }
import ./start { margin, start_minute }
import ./units { Degrees, Forecast, Minute, Reading }
import ./water { Watering, watering_in }

pub data Plan {
  start: Minute?,  // It may have passed, and is none if the bed needs no water.
  check: Check,
  watering: Watering?,
  likely_low: Degrees,
  cold_low: Degrees,
}

// Returns a plan for each bed, in the same order.
pub fn plan_beds(forecast: Forecast, beds: [Bed], count: NightCount, now: Minute) -> List<Plan> {
  // Beds with the same readings and the same water have the same nights, as all do before sunset.
  places = List
    .filled_by(beds.size, place => place)
    .sorted_by(place => (history(beds[place]), -beds[place].damage.units))
  groups = places.chunks_by(place => history(beds[place]))
  common = common_for(forecast, count, groups.size)
  planned = parallel.map(groups, group => plan_group(common, beds, group, now)).flatten()
  places.sorted_indexes((a, b) => a < b).map(index => planned[index])
}

fn history(bed: Bed) -> ([Reading], Minute) { (bed.readings, bed.water_on() else Int.max_value()) }

// `group` has the places of beds with one history, from the most tender to the hardiest.
fn plan_group(common: Common, beds: [Bed], group: [Int], now: Minute) -> List<Plan> {
  var future = Future.after(common, beds[group[0]].readings, beds[group[0]].water_on())
  outlooks = future.outlooks(group.map(place => Danger(beds[place].damage + margin)))
  List.filled_by(group.size, index => {
    bed = beds[group[index]]
    plan_from(bed, outlooks[index], now, start => {
      watering_in(edit future, common.forecast, bed, start)
    })
  })
}

fn plan_from(
  bed: Bed,
  outlook: Outlook,
  now: Minute,
  watering_from: fn(Minute) -> Watering,
) -> Plan {
  // A bed that reads as cold as its buds can stand is never told to wait.
  claim if bed.reads_at_most(bed.damage)
      and every reading in bed.readings { reading.minute <= now } {
    result.start is some(start) and start <= now
  }

  // The rules of `start_minute` and `next_check` hold for the plan.
  claim result.start == start_minute(bed, outlook.danger_at)
  claim result.check == next_check(bed, outlook, result.start, now)

  start = start_minute(bed, outlook.danger_at)
  running_from: Minute? = bed.started else start.map(at => max(at, now))
  Plan {
    start,
    check: next_check(bed, outlook, start, now),
    watering: running_from.map(at => watering_from(at)),
    likely_low: outlook.likely_low,
    cold_low: outlook.cold_low,
  }
}
