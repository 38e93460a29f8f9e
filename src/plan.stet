// All the advice for one bed.
import ./bed { Bed }
import ./check { Check, next_check }
import ./nights { Common }
import ./outlook { Future, Outlook }
import ./start { margin, start_minute }
import ./units { Degrees, Minute }
import ./water { Watering, likely_watering }

pub data Plan {
  start: Minute?,  // It may have passed, and is none if the bed needs no water.
  check: Check,
  watering: Watering?,
  likely_low: Degrees,
  cold_low: Degrees,
}

pub fn plan_bed(common: Common, bed: Bed, now: Minute) -> Plan {
  var future = Future.after(common, bed.readings, bed.water_on())
  outlook = future.outlook(common, bed.damage + margin)
  plan_from(bed, outlook, now, start => {
    likely_watering(common.forecast, bed, start, minute => future.likely_at(common, minute))
  })
}

fn plan_from(
  bed: Bed,
  outlook: Outlook,
  now: Minute,
  watering_from: fn(Minute) -> Watering,
) -> Plan {
  // A bed that reads as cold as its buds can stand is never told to wait.
  tested claim if bed.reads_at_most(bed.damage)
      and every reading in bed.readings { reading.minute <= now } {
    result.start is some(start) and start <= now
  }

  // The rules of `start_minute` and `next_check` hold for the plan.
  tested claim result.start == start_minute(bed, outlook.danger_at)
  tested claim result.check == next_check(bed, outlook, result.start, now)

  start = start_minute(bed, outlook.danger_at)
  running_from: Minute? = bed.started else start.map(at => max(at, now))
  Plan {
    start,
    check: next_check(bed, outlook, start, now),
    watering: running_from.map(at => watering_from(at)),
    likely_low: outlook.likely_low,
    cold_low: outlook.cold_low,
  }
}
