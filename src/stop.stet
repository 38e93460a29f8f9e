// When to stop a bed's pump.
import ./bed { Bed, latest }
import ./evidence { Evidence }
import ./units { Minute, Reading }
import ./water { safe_temperature }

const fresh_minutes = 30

// The latest reading, if it shows that a running pump can be stopped. `start` is the one that the
// bed would have with its pump off.
pub fn stop_reading(
  bed: Bed,
  evidence: Evidence,
  start: Minute?,
  sunrise: Minute,
  now: Minute,
) -> Reading? {
  reading = try latest(bed.readings)
  since = try bed.water_on()
  is_thawed = reading.minute >= max(since, sunrise) and reading.temperature > safe_temperature(bed)
  is_trusted = now - reading.minute < fresh_minutes and not evidence.unmatched.has(reading)
  if start is none and is_thawed and is_trusted { reading } else { none }
}
