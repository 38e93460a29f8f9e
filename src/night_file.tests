import sim
import ./bed { Run }
import ./plain
import ./plan { plan_beds }
import ./samples { bed_lines, eastern, forecast_lines, north, north_file, spring_forecast }

fn watch_in(text: Str) -> Watch { read_watch(text, eastern(), :given("23:00")) }

fn mistake_in(text: Str) -> Text {
  _ = watch_in(text) catch Mistake(mistake) { return "{mistake.line else 0}: {mistake.message}" }
  "no mistake"
}

test "a file gives a forecast, beds and their readings" {
  watch = watch_in(
    north_file + """

      reading bog #3 22:55 -1.5
      bed Bog #3
        flow 90
        startup 7m30.1s
        damage 24
      reading North 23:00 38.2 # by the flume
      """
  )

  expect watch.now == 185 and watch.forecast == spring_forecast
  expect watch.beds == [
    Bed { ..north, readings: [Reading { minute: 185, temperature: 38.2 }] },
    Bed {
      name: "Bog #3",
      damage: 24,
      startup: 451,
      flow: 90,
      readings: [Reading { minute: 180, temperature: -1.5 }],
    },
  ]
}

test "a value that's wrong is refused at its line" {
  (good, bad, line) = each(
    ("2027-05-12", "2027-02-30", 1),
    ("19:55", "7:55pm", 2),
    ("19:55", "7:55", 2),
    ("05:25", "19:55", 3),
    ("air 50", "air 100.1", 4),
    ("36 to 40", "-40.1 to 40", 5),
    ("28 to 32", "32 to 28", 6),
    ("0 to 40", "0 to 101", 7),
    ("0 to 6", "-1 to 6", 8),
    ("bed North", "bed", 9),
    ("29.5", "29.55", 10),
    ("12m", "12", 11),
    ("12m", "-0.5s", 11),
    ("12m", "25h", 11),
    ("250", "0", 12),
  )

  expect watch_in(north_file.replace(good, bad)) fails Mistake { line: some(at), .. } and at == line
}

test "a forecast is refused just if its low or dew point goes above its air, and low comes first" (
  _run: u16,
) {
  air = Tenths.units(Sim.below(1201) - 300)
  numbers = List.filled_by(4, _ => air + Tenths.units(sim.one_of([Sim.below(3) - 1, -100, 100])))
  (low, dew_point) = (numbers[..2].sorted(), numbers[2..].sorted())
  text = "dew-point {dew_point[0]} to {dew_point[1]}\nlow {low[0]} to {low[1]}\n"
    + north_file.replace("air 50\nlow 36 to 40\ndew-point 28 to 32", "air {air}")
  trace(text)
  if numbers.all(number => number <= air) {
    expect watch_in(text) succeeds
  } else {
    (at, number) = if low[1] > air { (2, low[1]) } else { (1, dew_point[1]) }
    expect watch_in(text) fails Mistake { line, message }
      and line == at
      and message.contains(" {number}°F")
      and message.contains(" {air}°F")
  }
}

fn mistake_after(line: Str) -> Text { mistake_in("{north_file}\n{line}") }

test mistake_after {
  "reading Nort 22:00 38"                    => "13: no bed is named Nort"
  "reading North 23:01 38"                   => "13: 23:01 on Wed 12 May 2027 is still to come, since it's 23:00 on Wed 12 May 2027"
  "reading North 19:54 38"                   => "no mistake"
  "reading North 13:00 38"                   => "no mistake"
  "reading North 12:59 38"                   => "13: 12:59 is just after noon. The hour after midnight is 00:00 to 00:59"
  "reading North 9:30 38"                    => "13: 9:30 is outside the watch, from 19:55 to 08:25"
  "reading North 38"                         => "13: reading needs a bed, a time and °F from -40 to 100, to a tenth, as in 'reading North 21:30 38.2'"
  "reading North 19:55 38"                   => "no mistake"
  "started North 19:40"                      => "no mistake"
  "started North 13:00"                      => "no mistake"
  "started North 12:59"                      => "13: 12:59 is just after noon. The hour after midnight is 00:00 to 00:59"
  "started North 23:01"                      => "13: 23:01 on Wed 12 May 2027 is still to come, since it's 23:00 on Wed 12 May 2027"
  "started North 22:00\nstarted North 22:30" => "14: North was already started"
  "stopped North 22:00"                      => "13: North wasn't running"
  "stopped North 13:00\nstarted North 13:00" => "no mistake"
  "stopped North 12:59"                      => "13: 12:59 is just after noon. The hour after midnight is 00:00 to 00:59"
  "stopped North 23:01"                      => "13: 23:01 on Wed 12 May 2027 is still to come, since it's 23:00 on Wed 12 May 2027"
  "stopped Nort 22:00"                       => "13: no bed is named Nort"
  "stopped 22:00"                            => "13: stopped needs a bed and a time, as in 'stopped North 06:15'"
  "bed NORTH"                                => "13: there's already a bed named NORTH"
  "bed South"                                => "0: bed South needs a line such as 'damage 29.5'"
  "damage 25"                                => "13: bed North already has damage, on line 10"
}

test "of two beds whose starts and stops don't alternate, the higher line is refused" {
  expect mistake_after(bed_lines("South") + "stopped South 22:30\nstopped North 22:00")
    == "17: South wasn't running"
}

test "a file needs a bed, and a bed's details come after it" {
  (forecast, _) = north_file.cut_text("bed")
  expect mistake_in(forecast) == "0: there's no line such as 'bed North'"
  expect mistake_in("flow 9\n" + north_file) == "1: flow belongs below a bed's line"
}

test "a time in the wrong half of the day is refused at its line" {
  (sunset, sunrise, log, line) = each(
    ("5:55", "07:00", "", 2),
    ("17:55", "19:00", "", 3),
    ("17:55", "07:00", "started North 12:30", 13),
  )

  text = forecast_lines("2027-10-20", sunset, sunrise) + bed_lines("North") + log
  expect read_watch(text, eastern(), :given("00:31")) fails Mistake { line: some(at), .. }
    and at == line
}

// These take minutes since the midnight that began the evening's date.
fn on_24_hour_clock(minute: Int) -> Text { "{minute / 60 % 24}:{(minute % 60).zero_pad(2)}" }

fn on_12_hour_clock(minute: Int) -> Text {
  "{(minute / 60 + 11) % 12 + 1}:{(minute % 60).zero_pad(2)}"
}

fn file_with(sunset: Str, sunrise: Str, reading: Str, started: Str) -> Text {
  forecast_lines(sunset: sunset, sunrise: sunrise)
    + bed_lines("North")
    + "reading North {reading} 38\nstarted North {started}"
}

test "in any season, a time on the 12-hour clock is never taken for another" (_run: u16) {
  sunset = 15 * 60 + Sim.below(9 * 60)
  sunrise = 26 * 60 + Sim.below(7 * 60)
  now = sunset + Sim.below(sunrise + 180 - sunset)

  // The log's lines were written within the last two hours.
  times = [sunset, sunrise, now - Sim.below(120), now - Sim.below(120)]
  at: Now = :given(on_24_hour_clock(now))
  var words = times.map(minute => on_24_hour_clock(minute))
  meant = read_watch(file_with(words[0], words[1], words[2], words[3]), eastern(), at)

  (slip, line) = each((0, 2), (1, 3), (2, 13), (3, 14))
  words[slip] = on_12_hour_clock(times[slip])
  text = file_with(words[0], words[1], words[2], words[3])
  trace((text, at))
  watch = read_watch(text, eastern(), at) catch Mistake(mistake) {
    expect mistake.line == line and times[slip] / 60 % 24 is 0 | 13..=23
    return
  }

  expect (watch.now, watch.forecast, watch.beds) == (meant.now, meant.forecast, meant.beds)
}

// A check can be asked for at any time, since a start can be due long before sunset.
test "in any season, a reading is accepted from 13:00 until the watch ends, and at no other time" (
  _run: u16,
) {
  sunset = 12 * 60 + Sim.below(12 * 60)
  sunrise = 24 * 60 + Sim.below(12 * 60)
  edge = sim.one_of([13 * 60, sunset, sunrise + 180]) + Sim.below(3) - 1
  taken = sim.one_of([12 * 60 + Sim.below(24 * 60), edge]).clamp(12 * 60, 36 * 60 - 1)
  word = on_24_hour_clock(taken)
  text = forecast_lines(sunset: on_24_hour_clock(sunset), sunrise: on_24_hour_clock(sunrise))
    + bed_lines("North")
    + "reading North {word} 38"
  trace(text)
  if 13 * 60 <= taken <= sunrise + 180 {
    expect read_watch(text, eastern(), :given(word)).beds[0].readings
      == [Reading { minute: taken - sunset, temperature: 38 }]
  } else {
    expect read_watch(text, eastern(), :given(word)) fails Mistake { line: 13, .. }
  }
}

fn days_after(date: time.Date, days: Int) -> time.Date {
  date.plus_days(days) else panic("that's a date")
}

// These are a usual night, the last of a year, and those on which the clocks change.
test "by the machine's clock, no file is planned until noon on its date" (_run: u16) {
  date = sim.one_of(["2027-05-12", "2027-12-31", "2027-03-13", "2027-11-06"])
  tonight = time.Date.parse(date) else panic("that's a date")
  local = sim.one_of([eastern(), zone.parse_posix("NZST-12") else panic("that's a zone")])
  noon = time.TimeOfDay.of(12, 0, 0) else panic("that's a time")
  [:unique(first), :unique(next)] = [tonight, days_after(tonight, 1)].map(
    day => local.to_moment(zone.LocalTime { date: day, time: noon })
  ) else panic("noon comes once a day")
  now = sim.one_of([first + 1s * Sim.below((next - first).seconds()), first, next - 1ms])

  written = days_after(tonight, each(-1, 0, 1, 2, 365))
  text = "# The forecast\n" + forecast_lines(night: "{written}") + bed_lines("North")
  trace((written, now))
  if written <= tonight {
    expect read_watch(text, local, :actual(now)) succeeds
  } else {
    expect read_watch(text, local, :actual(now)) fails Mistake { line: 2, message }
      and message.contains(date)
      and message.contains("--now")
  }
}

// The minutes go from 13:00 until the watch ends. Many tie, and so do some temperatures.
fn any_reading() -> Reading {
  Reading {
    minute: sim.one_of([Sim.below(1166) - 415, sim.one_of([-415, -1, 0, 100, 570, 571, 750])]),
    temperature: Tenths.units(sim.one_of([Sim.below(1401) - 400, 300 + Sim.below(200), 382])),
  }
}

fn north_and_south() -> List<Bed> { [north, Bed { ..north, name: "South" }] }

fn log_line(key: Str, bed: Bed, minute: Minute, rest: Str = "") -> Text {
  "{key} {bed.name} {on_24_hour_clock(19 * 60 + 55 + minute)} {rest}"
}

// Scatters the log's lines through the file of North and South, and expects those beds to get the
// plain version's plans for `beds`. Returns the beds as they were read.
fn read_and_plan_scattered(log: [Text], beds: [Bed]) -> List<Bed> {
  var lines = "{north_file}\n{bed_lines("South")}".lines().map(line => "{line}")
  for line in log { lines.insert(Sim.below(lines.size + 1), line) }

  text = lines.join("\n")
  trace(text)
  watch = read_watch(text, eastern(), :given("08:25"))
  expect plan_beds(watch.forecast, watch.beds, 16, watch.now)
    == beds.map(bed => plain.plan_bed(spring_forecast, bed, 16, 750))
  watch.beds
}

test "every reading reaches its own bed's plan, wherever its line is" (_run: u16) {
  var beds = north_and_south(), log = List<Text>()
  for _ in 0..Sim.below(30) {
    edit bed = beds[Sim.below(2)]
    reading = any_reading()
    bed.readings.push(reading)
    log.push(log_line("reading", bed, reading.minute, "{reading.temperature}"))
  }

  expect read_and_plan_scattered(log, beds).map(bed => bed.readings.sorted())
    == beds.map(bed => bed.readings.sorted())
}

test "every start and stop reaches its own bed's plan, wherever its line is" (_run: u16) {
  var beds = north_and_south(), log = List<Text>()
  for edit bed in beds {
    reading = any_reading()
    bed.readings = [reading]
    log.push(log_line("reading", bed, reading.minute, "{reading.temperature}"))
    for minute in List.filled_by(Sim.below(8), _ => any_reading().minute).sorted() {
      log.push(log_line(if bed.started is none { "started" } else { "stopped" }, bed, minute))
      if bed.started is some(start) { bed.finished.push(Run { start, stop: minute }) }
      bed.started = if bed.started is none { minute } else { none }
    }
  }

  expect read_and_plan_scattered(log, beds) == beds
}
