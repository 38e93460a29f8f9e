// What the watcher knows about one bed.
import ./units { Degrees, Minute, Reading, Temperature }

pub type StartupSeconds = Int where 0 <= it <= 24 * 60 * 60
pub type GallonsAMinute = Int where 1 <= it <= 1_000_000

// A pump's time from a start until its stop.
pub data Run { start: Minute, stop: Minute } where start <= stop

// Whether each run is over before the next begins, so that no minute is in two of them.
pub spec fn are_apart(finished: [Run], started: Minute?) -> Bool {
  every index, run in finished {
    run.stop <= (started else run.stop)
      and every later in index + 1..finished.size { run.stop <= finished[later].start }
  }
}

// The sprinklers spray in each minute of `from..until`.
pub data Spray { from: Minute, until: Minute }

Spray is Ordered

pub data Bed {
  name: Text,
  damage: Temperature,
  startup: StartupSeconds,  // from starting the pump until every sprinkler is spraying
  flow: GallonsAMinute,
  readings: List<Reading> = [],
  finished: List<Run> = [],  // in time order
  started: Minute? = none,   // when the run that's under way began
}

pub fn Bed.startup_minutes(self) -> Int { @startup.ceil_div(60) }

// The minute from which the run that's under way has been spraying.
pub fn Bed.water_on(self) -> Minute? { (try @started) + @startup_minutes() }

// When the pump was last stopped, unless it has been started since.
pub fn Bed.off_since(self) -> Minute? {
  if @started is none { @finished.last()?.stop } else { none }
}

// Whether some run has had its full startup by this minute, and hasn't been stopped.
spec fn Bed.is_spraying(self, minute: Minute) -> Bool {
  (@started is some(start) and 60 * minute >= 60 * start + @startup) or any run in @finished {
    60 * minute >= 60 * run.start + @startup and minute < run.stop
  }
}

// The water that explains the readings, which is what fell from sunset until the latest of them.
pub fn Bed.sprays(self) -> List<Spray> {
  last = latest(@night_readings())?.minute else 0
  var sprays =
    @finished.filter_map(run => spray(run.start + @startup_minutes(), min(run.stop, last)))
  if @water_on() is some(since) and spray(since, last) is some(under_way) { sprays.push(under_way) }
  sprays
}

fn spray(since: Minute, until: Minute) -> Spray? {
  from = max(since, 0)
  if from < until { Spray { from, until } } else { none }
}

pub proof fn sprays_cover_just_the_minutes_of_spraying(bed: Bed, minute: Minute) {
  claim bed.sprays().any(wet => wet.from <= minute < wet.until)
    == (bed.is_spraying(minute) and any reading in bed.readings { 0 <= minute < reading.minute })
}

// No simulated night covers a reading from before sunset.
pub fn Bed.night_readings(self) -> List<Reading> {
  @readings.filter(reading => reading.minute >= 0)
}

// Whether a reading that no other comes after is at or below `limit`.
pub spec fn Bed.reads_at_most(self, limit: Degrees) -> Bool {
  any reading in @readings {
    reading.temperature <= limit and every other in @readings { other.minute <= reading.minute }
  }
}

// Whether the latest reading is at or below the damage temperature.
pub fn Bed.is_down_to_damage(self) -> Bool {
  claim result == @reads_at_most(@damage)

  latest(@readings) is some(reading) and reading.temperature <= @damage
}

// Of two readings at the same minute, this is the colder.
pub fn latest(readings: [Reading]) -> Reading? {
  claim (result is none) == readings.is_empty()
  claim if result is some(last) {
    readings.has(last) and every other in readings {
      other.minute < last.minute
        or (other.minute == last.minute and other.temperature >= last.temperature)
    }
  }

  var last = try readings.first()
  for reading in readings {
    is_colder_tie = reading.minute == last.minute and reading.temperature < last.temperature
    if reading.minute > last.minute or is_colder_tie { last = reading }
  }

  last
}
