// All the advice for one bed.
import ./bed { Bed }
import ./check { Check, next_check }
import ./nights { Common }
import ./outlook { simulate_bed }
import ./start { start_minute }
import ./units { Degrees, Minute }
import ./water { Watering, likely_watering }

pub data Plan {
  start: Minute?,  // It may have passed, and is none if the bed needs no water.
  check: Check,
  watering: Watering?,
  likely_low: Degrees,
  cold_low: Degrees,
}

pub fn plan_bed(common: Common, bed: Bed, now: Minute) -> Plan {
  // A bed that reads as cold as its buds can stand is never told to wait.
  claim if bed.reads_at_most(bed.damage)
      and every reading in bed.readings { reading.minute <= now } {
    result.start is some(start) and start <= now
  }

  // The rules of `start_minute` and `next_check` hold for the simulation's own outlook.
  claim if simulate_bed(common, bed.readings, bed.water_on()) returns simulated {
    result.start == start_minute(bed, simulated)
      and result.check == next_check(bed, simulated, result.start, now)
  }

  // allow(slow-guard): One pass over the readings is nothing beside the simulation.
  outlook = simulate_bed(common, bed.readings, bed.water_on())
  start = start_minute(bed, outlook)
  running_from: Minute? = bed.started else start.map(at => max(at, now))
  Plan {
    start,
    check: next_check(bed, outlook, start, now),
    watering: running_from.map(at => likely_watering(bed, outlook, at, common.forecast.sunrise)),
    likely_low: outlook.likely.min() else panic("a curve isn't empty"),
    cold_low: outlook.cold[outlook.cold.size - 1],
  }
}

// This covers the simulation too, whatever it computes.
pub proof fn raising_damage_never_delays_a_start(
  common: Common,
  hardy: Bed,
  tender: Bed,
  now: Minute,
) {
  require tender == Bed { ..hardy, damage: tender.damage }, tender.damage >= hardy.damage

  claim if plan_bed(common, hardy, now) returns before {
    if plan_bed(common, tender, now) returns after {
      if before.start is some(start) { after.start is some(new_start) and new_start <= start }
    }
  }
}
