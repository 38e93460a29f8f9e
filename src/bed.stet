// What the watcher knows about one bed.
import ./units { Degrees, Minute, Reading, Temperature }

pub type StartupSeconds = Int where 0 <= it <= 24 * 60 * 60
pub type GallonsAMinute = Int where 1 <= it <= 1_000_000

pub data Bed {
  name: Text,
  damage: Temperature,
  startup: StartupSeconds,  // from starting the pump until every sprinkler is spraying
  flow: GallonsAMinute,
  readings: List<Reading> = [],
  started: Minute? = none,  // when the watcher started the pump
}

pub fn Bed.startup_minutes(self) -> Int { @startup.ceil_div(60) }

// The minute from which the sprinklers have been spraying, if the pump was started.
pub fn Bed.water_on(self) -> Minute? { (try @started) + @startup_minutes() }

// No simulated night covers a reading from before sunset.
pub fn Bed.night_readings(self) -> List<Reading> {
  @readings.filter(reading => reading.minute >= 0)
}

pub fn Bed.early_readings(self) -> List<Reading> { @readings.filter(reading => reading.minute < 0) }

// Whether a reading that no other comes after is at or below `limit`.
pub spec fn Bed.reads_at_most(self, limit: Degrees) -> Bool {
  any reading in @readings {
    reading.temperature <= limit and every other in @readings { other.minute <= reading.minute }
  }
}

// Of two readings at the same minute, this is the colder.
pub fn latest(readings: [Reading]) -> Reading? {
  claim (result is none) == readings.is_empty()
  claim if result is some(last) {
    readings.has(last) and every other in readings {
      other.minute < last.minute
        or (other.minute == last.minute and other.temperature >= last.temperature)
    }
  }

  var last = try readings.first()
  for reading in readings {
    is_colder_tie = reading.minute == last.minute and reading.temperature < last.temperature
    if reading.minute > last.minute or is_colder_tie { last = reading }
  }

  last
}
