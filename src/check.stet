// When to read a bed's thermometer again, and when to go to its pump.
import ./bed { Bed, latest }
import ./evidence { Evidence }
import ./rules { is_stale, leaves_wet_vines }
import ./units { Degrees, Minute, Reading }

pub const stale_minutes = 60
const shortest_wait = 10
const wait_under_sprinklers = 30
const wait_after_stop = 10
const freezing: Degrees = 32

pub type Reason = unmatched(Reading) | stale(Reading) | no_reading | due

pub type Check = now(Reason) | at(Minute)

pub fn Check.minute(self, now: Minute) -> Minute {
  if self is :at(minute) { minute } else { now }
}

// Halfway to the start, so that checks come closer together as it nears.
fn wait_after(bed: Bed, reading: Reading, evidence: Evidence, start: Minute?) -> Int {
  if evidence.surprised_at == reading.minute { return shortest_wait }
  if bed.water_on() is some(since) {
    is_protected = since <= reading.minute and reading.temperature > bed.damage
    if not is_protected { return shortest_wait }

    // The check at a start stays due after that minute, until there's another reading.
    if start is some(at) and at > reading.minute {
      return (at - reading.minute).clamp(shortest_wait, wait_under_sprinklers)
    }

    return wait_under_sprinklers
  }

  at = start else return stale_minutes
  ((at - reading.minute) / 2).clamp(shortest_wait, stale_minutes)
}

pub fn next_check(bed: Bed, evidence: Evidence, start: Minute?, now: Minute) -> Check {
  // A stale reading, an unmatched one, or none at all after sunset, means a check now.
  claim if is_stale(bed, now) { result is :now(reason) and reason is not :due }
  claim (evidence.unmatched.size > 0) == (result is :now(:unmatched(_)))
  claim if result is :now(:unmatched(reading)) { evidence.unmatched.has(reading) }

  // A later check is in the future, and comes by the time that a start does or the readings go
  // stale.
  claim if result is :at(minute) { minute > now }
  claim if result is :at(minute) and start is some(at) and at > now { minute <= at }
  claim if result is :at(minute) {
    (bed.readings.is_empty() and minute <= 0)
      or any reading in bed.readings { minute <= reading.minute + 60 }
  }

  // A watcher who has just taken a good reading isn't sent straight back.
  claim if evidence.unmatched.is_empty()
      and any reading in bed.readings { now - reading.minute < 10 } {
    result is :at(_)
  }

  // With the pump running, a check is at most half an hour after a reading. Only a start, which
  // isn't shown for such a bed, brings it to less than 10 minutes after one.
  claim if bed.started is not none and result is :at(minute) and bed.readings.size > 0 {
    (any reading in bed.readings { minute <= reading.minute + 30 })
      and (start == minute or every reading in bed.readings { minute >= reading.minute + 10 })
  }

  claim if result is :at(minute) { not leaves_wet_vines(minute, bed) }

  if evidence.unmatched.last() is some(reading) { return :now(:unmatched(reading)) }

  var due = 0  // The first reading is due at sunset.
  if latest(bed.readings) is some(reading) {
    if now - reading.minute >= stale_minutes { return :now(:stale(reading)) }
    due = reading.minute + wait_after(bed, reading, evidence, start)

    // The nights learn nothing from a reading before sunset, so another is still due then.
    if reading.minute < 0 { due = min(due, max(0, reading.minute + shortest_wait)) }

    // Wet vines chill quickly.
    if bed.off_since() is some(stop) and stop >= max(0, reading.minute) {
      due = min(due, stop + wait_after_stop)
    }
  } else if now >= 0 {
    return :now(:no_reading)
  }

  // This goes for a running pump too, since its start is the last chance to find that it has
  // failed.
  if start is some(at) and at > now { due = min(due, at) }
  if due <= now { :now(:due) } else { :at(due) }
}

// Running the command again never puts a check off, except to 10 minutes after a reading, or to
// sunset if there's no reading yet.
pub proof fn checks_are_not_put_off(
  bed: Bed,
  evidence: Evidence,
  start: Minute?,
  now: Minute,
  later: Minute,
) {
  require now <= later, every reading in bed.readings { reading.minute <= now }

  claim if next_check(bed, evidence, start, later) is :at(minute) {
    next_check(bed, evidence, start, now) is :at(promised)
      and (minute <= promised
        or (bed.readings.is_empty() and minute <= 0)
        or any reading in bed.readings { minute <= reading.minute + 10 })
  }
}

// The latest reading, if it shows that the pump has probably failed.
pub fn pump_alarm(bed: Bed, evidence: Evidence) -> Reading? {
  reading = try latest(bed.readings)
  since = try bed.water_on()
  is_too_cold = reading.temperature <= bed.damage
    or (reading.temperature < freezing and evidence.unmatched.has(reading))
  if since <= reading.minute and is_too_cold { reading } else { none }
}
