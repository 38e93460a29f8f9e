// All the advice for one bed.
import ./bed { Bed }
import ./check { Check, next_check }
import ./nights { NightCount }
import ./outlook { simulate_bed }
import ./start { start_minute }
import ./units { Degrees, Forecast, Minute }
import ./water { Watering, likely_watering }

pub data Plan {
  start: Minute?,  // It may have passed, and is none if the bed needs no water.
  check: Check,
  watering: Watering?,
  likely_low: Degrees,
  cold_low: Degrees,
}

pub fn plan_bed(forecast: Forecast, bed: Bed, count: NightCount, now: Minute) -> Plan {
  // A bed that reads as cold as its buds can stand is never told to wait.
  claim if bed.reads_at_most(bed.damage)
      and every reading in bed.readings { reading.minute <= now } {
    result.start is some(start) and start <= now
  }

  // The rules of `start_minute` and `next_check` hold for the simulation's own outlook.
  claim if simulate_bed(forecast, bed.readings, count, bed.water_on()) returns simulated {
    result.start == start_minute(bed, simulated)
      and result.check == next_check(bed, simulated, result.start, now)
  }

  // allow(slow-guard): One pass over the readings is nothing beside the simulation.
  outlook = simulate_bed(forecast, bed.readings, count, bed.water_on())
  start = start_minute(bed, outlook)
  running_from: Minute? = bed.started else start.map(at => max(at, now))
  Plan {
    start,
    check: next_check(bed, outlook, start, now),
    watering: running_from.map(at => likely_watering(bed, outlook, at, forecast.sunrise)),
    likely_low: outlook.likely.min() else panic("a curve isn't empty"),
    cold_low: outlook.cold[outlook.cold.size - 1],
  }
}

// This covers the simulation too, whatever it computes.
pub proof fn raising_damage_never_delays_a_start(
  forecast: Forecast,
  hardy: Bed,
  tender: Bed,
  count: NightCount,
  now: Minute,
) {
  require tender == Bed { ..hardy, damage: tender.damage }, tender.damage >= hardy.damage

  claim if plan_bed(forecast, hardy, count, now) returns before {
    if plan_bed(forecast, tender, count, now) returns after {
      if before.start is some(start) { after.start is some(new_start) and new_start <= start }
    }
  }
}
