// When to start a bed's pump.
import ./bed { Bed, latest }
import ./course { Course }
import ./evidence { Evidence }
import ./outlook { Outlook }
import ./rules { is_in_time, is_last_chance }
import ./units { Degrees, Minute }

// Buds can be colder than the thermometer, and the first spray chills them as it evaporates.
pub const margin: Degrees = 2

// None means never.
pub fn sooner(first: Minute?, second: Minute?) -> Minute? {
  minute = first else return second
  min(minute, second else minute)
}

// The first reading that's within the margin of damage, and has no later one that's believed.
fn first_call(bed: Bed, evidence: Evidence) -> Minute? {
  // Those before sunset are always believed, and any after the curves start are too warm to be.
  believed = bed.readings.filter(reading => {
    reading.minute < 0 or (evidence.origin is some(origin) and reading.minute <= origin.minute)
  })

  since = latest(believed)?.minute
  calls = bed.readings.filter(reading => {
    reading.temperature <= bed.damage + margin and reading.minute >= (since else reading.minute)
  })

  calls.map(reading => reading.minute).min()
}

// The last minute that's known to be safe without water, or none if the whole night is.
fn water_due(bed: Bed, outlook: Outlook) -> Minute? {
  // The curve crosses at some time in the minute before it's first seen to be cold.
  sooner(outlook.danger_at.map(minute => minute - 1), first_call(bed, outlook.evidence))
}

// The outlook's `danger_at` is the first minute at which the cold curve is within the margin of
// damage. Returns none if the bed needs no water tonight. The start may already have passed.
pub fn start_minute(bed: Bed, outlook: Outlook) -> Minute? {
  // The water is on a whole minute before the danger.
  claim if outlook.danger_at is some(minute) {
    result is some(start) and 60 * start + bed.startup <= 60 * (minute - 1)
  }

  // Unless a reading within 2°F of damage has no later one that's believed, there's a start only if
  // the curve calls for one, and a minute later would be too late.
  spec has_call = any reading in bed.readings {
    reading.temperature <= bed.damage + 2 and every other in bed.readings {
      other.minute <= reading.minute
        or other.minute > max(outlook.evidence.origin?.minute else -1, -1)
    }
  }

  claim if result is some(start) and not has_call {
    outlook.danger_at is some(minute) and 60 * (start + 1) + bed.startup > 60 * (minute - 1)
  }

  // Whatever the simulation says, a bed that reads too cold has no time to wait.
  claim if bed.reads_at_most(bed.damage + 2) {
    result is some(start) and any reading in bed.readings { start <= reading.minute }
  }

  claim every course: Course, until: Minute {
    if outlook.is_of(course, bed.damage + 2, until) {
      is_in_time(result, bed, course, until) and is_last_chance(result, bed, course, until)
    }
  }

  due = try water_due(bed, outlook)
  due - bed.startup_minutes()
}

// This takes it as given that the cold curve reaches a higher temperature no later.
pub proof fn tender_buds_never_start_later(
  hardy: Bed,
  tender: Bed,
  hardy_outlook: Outlook,
  tender_outlook: Outlook,
) {
  require tender == Bed { ..hardy, damage: tender.damage }, tender.damage >= hardy.damage
  require tender_outlook.evidence.origin == hardy_outlook.evidence.origin
  require if hardy_outlook.danger_at is some(minute) {
    tender_outlook.danger_at is some(sooner) and sooner <= minute
  }

  claim if start_minute(hardy, hardy_outlook) is some(start) {
    start_minute(tender, tender_outlook) is some(tender_start) and tender_start <= start
  }
}
