// When to start a bed's pump.
import ./bed { Bed, latest }
import ./course { Course }
import ./evidence { Evidence }
import ./outlook { Outlook }
import ./rules { is_in_time, is_last_chance }
import ./units { Degrees, Minute }

// Buds can be colder than the thermometer, and the first spray chills them as it evaporates.
pub const margin: Degrees = 2

// None means never.
pub fn sooner(first: Minute?, second: Minute?) -> Minute? {
  minute = first else return second
  min(minute, second else minute)
}

// The first reading that's within the margin of damage, and has no later one that's believed.
fn first_call(bed: Bed, evidence: Evidence) -> Minute? {
  // Those before sunset are always believed, and any after the curves start are too warm to be.
  believed = bed.readings.filter(reading => {
    reading.minute < 0 or (evidence.origin is some(origin) and reading.minute <= origin.minute)
  })

  since = latest(believed)?.minute
  calls = bed.readings.filter(reading => {
    reading.temperature <= bed.damage + margin and reading.minute >= (since else reading.minute)
  })

  calls.map(reading => reading.minute).min()
}

// The last minute that's known to be safe without water, or none if the whole night is.
fn water_due(bed: Bed, outlook: Outlook) -> Minute? {
  // The curve crosses at some time in the minute before it's first seen to be cold.
  sooner(outlook.danger_at.map(minute => minute - 1), first_call(bed, outlook.evidence))
}

// The outlook's `danger_at` is the first minute at which the cold curve is within the margin of
// damage. Returns none if the bed needs no water tonight. The start may already have passed.
pub fn start_minute(bed: Bed, outlook: Outlook) -> Minute? {
  claim every course: Course, until: Minute {
    if outlook.is_of(course, bed.damage + 2, until) {
      is_in_time(result, bed, course, until) and is_last_chance(result, bed, course, until)
    }
  }

  due = try water_due(bed, outlook)
  due - bed.startup_minutes()
}
