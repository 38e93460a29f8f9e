// When to start a bed's pump.
import ./bed { Bed, latest }
import ./units { Degrees, Minute }

// Buds can be colder than the thermometer, and the first spray chills them as it evaporates.
pub const margin: Degrees = 2

// The last minute that's known to be safe without water, or none if the whole night is.
fn water_due(bed: Bed, danger_at: Minute?) -> Minute? {
  // The curve crosses at some time in the minute before it's first seen to be cold.
  predicted = danger_at.map(minute => minute - 1)
  if latest(bed.readings) is some(reading) and reading.temperature <= bed.damage + margin {
    return min(reading.minute, predicted else reading.minute)
  }

  predicted
}

// `danger_at` is the first minute at which the cold curve is within the margin of damage. Returns
// none if the bed needs no water tonight. The start may already have passed.
pub fn start_minute(bed: Bed, danger_at: Minute?) -> Minute? {
  // The water is on a whole minute before the danger.
  claim if danger_at is some(minute) {
    result is some(start) and 60 * start + bed.startup <= 60 * (minute - 1)
  }

  // While the latest reading is more than 2°F above damage, there's a start only if the curve calls
  // for one, and a minute later would be too late.
  claim if result is some(start) and not bed.reads_at_most(bed.damage + 2) {
    danger_at is some(minute) and 60 * (start + 1) + bed.startup > 60 * (minute - 1)
  }

  // Whatever the simulation says, a bed that reads too cold has no time to wait.
  claim if bed.reads_at_most(bed.damage + 2) {
    result is some(start) and any reading in bed.readings { start <= reading.minute }
  }

  due = try water_due(bed, danger_at)
  due - bed.startup_minutes()
}

// This takes it as given that the cold curve reaches a higher temperature no later.
pub proof fn tender_buds_never_start_later(
  hardy: Bed,
  tender: Bed,
  hardy_danger: Minute?,
  tender_danger: Minute?,
) {
  require tender == Bed { ..hardy, damage: tender.damage }, tender.damage >= hardy.damage
  require if hardy_danger is some(minute) { tender_danger is some(sooner) and sooner <= minute }

  claim if start_minute(hardy, hardy_danger) is some(start) {
    start_minute(tender, tender_danger) is some(tender_start) and tender_start <= start
  }
}
