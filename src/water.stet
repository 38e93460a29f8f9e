// How long a pump is likely to run, and how much water that takes.
import ./bed { Bed }
import ./outlook { Outlook }
import ./start { margin }
import ./units { Degrees, Minute }

const thawed: Degrees = 33

pub data Watering {
  until: Minute,
  gallons: Int,
  has_thawed: Bool,  // If not, `until` is just where the simulation ends.
}

// A pump runs until after sunrise, when the middle night has thawed and is out of danger.
pub fn likely_watering(bed: Bed, outlook: Outlook, start: Minute, sunrise: Minute) -> Watering {
  safe = max(thawed, bed.damage + margin)
  earliest = max(sunrise, start + bed.startup_minutes() + 1)
  for index, temperature in outlook.likely {
    until = outlook.from + index
    if until >= earliest and temperature > safe {
      return Watering { until, gallons: (until - start) * bed.flow, has_thawed: true }
    }
  }

  until = max(start, outlook.from + outlook.likely.size - 1)
  Watering { until, gallons: (until - start) * bed.flow, has_thawed: false }
}
