// Reads the file in which the watcher keeps a night's forecast, beds and readings.
import time
import unicode
import zone { Zone }
import ./bed { Bed, GallonsAMinute, StartupSeconds, are_apart }
import ./entries { Entry, Mistake, for_each_entry, only, read_entries }
import ./pump_log { PumpLog, Switch }
import ./units {
  CloudRange, Forecast, Minute, Reading, Temperature, TemperatureRange, Tenths, WindRange,
}
import ./wall_clock { WallClock, night_at }

pub data Watch { clock: WallClock, now: Minute, forecast: Forecast, beds: List<Bed> }

// The time to plan from: the machine's, or one that the watcher gave as HH:MM.
pub type Now = actual(Moment) | given(Text)

// Whether no reading is after the watch, no reading, start or stop is still to come, and no two of
// a pump's runs overlap.
spec fn Watch.has_possible_times(self) -> Bool {
  every bed in @beds {
    (bed.started else @now) <= @now
      and are_apart(bed.finished, bed.started)
      and (every run in bed.finished { run.stop <= @now })
      and every reading in bed.readings { reading.minute <= min(@now, @forecast.sunrise + 180) }
  }
}

// Air can't be colder than the night's low, or than its own dew point.
spec fn is_possible(forecast: Forecast) -> Bool {
  max(forecast.lowest_air.high, forecast.dew_point.high) <= forecast.sunset_air
}

// Fails with a Mistake, or with a BadTime if the time that was given is at fault.
pub fn read_watch(text: Str, local: Zone, at: Now) -> Watch {
  claim if succeeds { result.has_possible_times() }
  claim if succeeds { is_possible(result.forecast) }

  lines = read_entries(text, :setup)
  clock = read_clock(lines, local, at)
  now = clock.minute_at(match at {
    :actual(moment) => moment
    :given(word) => clock.moment_of(word)
  })

  var watch = Watch { clock, now, forecast: read_forecast(lines, clock), beds: [] }
  var places = Map<Text, Int>()
  for (heading, details) in bed_sections(lines) {
    key = unicode.name_key(heading.value)
    if places.has(key) {
      fail heading.mistake("there's already a bed named {heading.value}")
    }

    places[key] = watch.beds.size
    watch.beds.push(read_bed(heading, details))
  }

  if watch.beds.is_empty() {
    fail Mistake { line: none, message: "there's no line such as 'bed North'" }
  }

  var known = Known { places }, pumps = List.filled(watch.beds.size, PumpLog {})
  for_each_entry(text, :log, entry => {
    // Each line's time is checked as it's read.
    invariant watch.has_possible_times()
    invariant every pump in pumps { pump.has_nothing_after(watch.now) }

    if entry.key is :reading { watch.add_reading(entry, edit known) }
    if entry.key is :started | :stopped { watch.log_switch(entry, edit known, edit pumps) }
  })

  watch.set_runs(pumps)
  watch
}

fn read_clock(lines: [Entry], local: Zone, at: Now) -> WallClock {
  night = only(lines, :night, "the forecast")
  evening = time.Date.parse(night.value) else fail night.bad_value()

  // A later night's plan would say that there's nothing to do tonight.
  if at is :actual(moment) and evening > night_at(local, moment) {
    fail night.mistake(
      "the night of {evening} doesn't begin until noon on that day. "
        + "The night under way is {night_at(local, moment)}. To plan ahead, use --now"
    )
  }

  sunset = only(lines, :sunset, "the forecast")
  clock = WallClock(local, evening, sunset.value) catch e { fail sunset.mistake(e.message) }
  if clock.hour_at(0) < 12 { fail sunset.bad_value() }
  clock
}

fn read_minute(entry: Entry, word: Str, clock: WallClock) -> Minute {
  clock.minute_at(clock.moment_of(word)) catch e { fail entry.mistake(e.message) }
}

fn read_temperature(entry: Entry, word: Str) -> Temperature {
  degrees = Tenths.read(word) else fail entry.bad_value()
  Temperature.of(degrees) else fail entry.bad_value()
}

fn read_range_up_to(entry: Entry, air: Temperature) -> TemperatureRange {
  range = TemperatureRange.of(entry.range()) else fail entry.bad_value()
  if range.high > air {
    fail entry.mistake("{entry.key.word} can't be above air, but {range.high}°F is above {air}°F")
  }

  range
}

fn read_forecast(lines: [Entry], clock: WallClock) -> Forecast {
  dawn = only(lines, :sunrise, "the forecast")
  sunrise = read_minute(dawn, dawn.value, clock)
  if clock.hour_at(sunrise) >= 12 { fail dawn.bad_value() }

  air = only(lines, :air, "the forecast")
  low = only(lines, :low, "the forecast")
  dew_point = only(lines, :dew_point, "the forecast")
  cloud = only(lines, :cloud, "the forecast")
  wind = only(lines, :wind, "the forecast")
  sunset_air = read_temperature(air, air.value)
  Forecast {
    sunrise,
    sunset_air,
    lowest_air: read_range_up_to(low, sunset_air),
    dew_point: read_range_up_to(dew_point, sunset_air),
    cloud: CloudRange.of(cloud.range()) else fail cloud.bad_value(),
    wind: WindRange.of(wind.range()) else fail wind.bad_value(),
  }
}

// Each bed's line, with the details that follow it.
fn bed_sections(lines: [Entry]) -> List<(Entry, List<Entry>)> {
  var sections = List<(Entry, List<Entry>)>()
  for entry in lines {
    if entry.key is :bed { sections.push((entry, [])) }
    if entry.key is :damage | :startup | :flow {
      if sections.is_empty() {
        fail entry.mistake("{entry.key.word} belongs below a bed's line")
      }

      sections[sections.size - 1].1.push(entry)
    }
  }

  sections
}

fn read_bed(heading: Entry, details: [Entry]) -> Bed {
  if heading.value.is_empty() { fail heading.bad_value() }

  owner = "bed {heading.value}"
  damage = only(details, :damage, owner)
  startup = only(details, :startup, owner)
  flow = only(details, :flow, owner)
  gallons = flow.value.to_int() else fail flow.bad_value()
  Bed {
    name: heading.value,
    damage: read_temperature(damage, damage.value),
    startup: startup_seconds(startup.value) else fail startup.bad_value(),
    flow: GallonsAMinute.of(gallons) else fail flow.bad_value(),
  }
}

// Part of a second counts as a second, so that none of the startup is lost.
fn startup_seconds(text: Str) -> StartupSeconds? {
  length = try time.parse_duration(text)
  if length < 0s { return none }
  StartupSeconds.of(length.micros().ceil_div(1_000_000))
}

// A log repeats the same names and times, so each spelling is only worked out once.
type Known {
  places: Map<Text, Int>,  // by each name's key
  spellings: Map<Text, Int> = Map(),
  minutes: Map<Text, Minute> = Map(),
}

fn Known.bed(edit self, entry: Entry, name: Str) -> Int {
  if @spellings.get(name) is some(place) { return place }
  place = @places.get(unicode.name_key(name)) else fail entry.mistake("no bed is named {name}")
  @spellings[name] = place
  place
}

fn Known.minute(edit self, entry: Entry, word: Str, clock: WallClock) -> Minute {
  if @minutes.get(word) is some(minute) { return minute }
  minute = read_minute(entry, word, clock)
  @minutes[word] = minute
  minute
}

spec fn reading_count(beds: [Bed]) -> Int { beds.sum(bed => bed.readings.size) }

fn Watch.add_reading(edit self, entry: Entry, edit known: Known) {
  // A line that isn't refused adds one reading, and no earlier one is lost.
  claim if succeeds { reading_count(@beds) == reading_count(old @beds) + 1 }
  claim @beds.size == old @beds.size,
    every place, bed in old @beds { bed.readings.is_prefix_of(@beds[place].readings) }

  (rest, some(degrees)) = entry.value.cut_last(' ') else fail entry.bad_value()
  (name, some(when)) = rest.cut_last(' ') else fail entry.bad_value()
  temperature = read_temperature(entry, degrees)
  place = known.bed(entry, name)
  minute = known.minute(entry, when, @clock)
  last = @forecast.last_minute()
  if minute > last {
    fail entry.mistake("{when} is outside the watch, from {@clock.show(0)} to {@clock.show(last)}")
  }

  @refuse_future(entry, minute)
  @refuse_noon_hour(entry, when, minute)
  @beds[place].readings.push(Reading { minute, temperature })
}

// `pumps` has a log for each bed.
fn Watch.log_switch(self, entry: Entry, edit known: Known, edit pumps: [PumpLog]) {
  (name, some(when)) = entry.value.cut_last(' ') else fail entry.bad_value()
  place = known.bed(entry, name)
  minute = known.minute(entry, when, @clock)
  @refuse_future(entry, minute)
  @refuse_noon_hour(entry, when, minute)
  edit switches = if entry.key is :started { pumps[place].starts } else { pumps[place].stops }
  switches.push(Switch { minute, line: entry.line, name })
}

// If several beds have a mistake, this fails with the one that's highest in the file.
fn Watch.set_runs(edit self, pumps: [PumpLog]) {
  proved require @has_possible_times(), every pump in pumps { pump.has_nothing_after(@now) }

  claim @has_possible_times()

  var mistakes = List<Mistake>()
  for place, pump in pumps {
    runs = pump.runs() catch mistake {
      mistakes.push(mistake)
      continue
    }

    (@beds[place].finished, @beds[place].started) = (runs.finished, runs.started)
  }

  if mistakes.min_by(mistake => mistake.line else 0) is some(first) { fail first }
}

// With a time that's still to come, an old reading would pass as fresh, or an idle pump as running.
fn Watch.refuse_future(self, entry: Entry, minute: Minute) {
  if minute <= @now { return }
  written = "{@clock.show(minute)} on {@clock.show_date(minute)}"
  fail entry.mistake(
    "{written} is still to come, since it's {@clock.show(@now)} on {@clock.show_date(@now)}"
  )
}

// A reading, a start or a stop may come before sunset, so this is the one 12-hour time that nothing
// else would catch.
fn Watch.refuse_noon_hour(self, entry: Entry, when: Str, minute: Minute) {
  if @clock.hour_at(minute) == 12 {
    fail entry.mistake("{when} is just after noon. The hour after midnight is 00:00 to 00:59")
  }
}
