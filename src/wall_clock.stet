// Turns the times on the watcher's clock into minutes since sunset, and back.
import time
import zone { LocalTime, Zone }
import ./units { Minute }

pub data BadTime { message: Text }

pub type WallClock { zone: Zone, evening: time.Date, sunset: Moment }

pub fn WallClock.new(local: Zone, evening: time.Date, sunset: Str) -> WallClock {
  WallClock { zone: local, evening, sunset: read_moment(local, evening, sunset) }
}

// Reads HH:MM. A night runs from noon to noon, so a time before noon is on the next day. A time
// that comes twice, when the clocks go back, needs its zone's abbreviation, as in 01:30EST.
fn read_moment(local: Zone, evening: time.Date, word: Str) -> Moment {
  (time_of_day, abbreviation) = split_time(word)
    else fail BadTime { message: "'{word}' isn't a 24-hour time, such as 21:30" }
  date = evening.plus_days(if time_of_day.hour < 12 { 1 } else { 0 })
    else fail BadTime { message: "{word} is after the year 9999" }

  moments: List<Moment> = match local.to_moment(LocalTime { date, time: time_of_day }) {
    :unique(only) => [only]
    :ambiguous(first, second) => [first, second]
    :skipped(_, _) => fail BadTime { message: "the clocks skip {word} on this night" }
  }

  meant =
    moments.filter(moment => abbreviation == "" or abbreviation == local.offset_at(moment).name)
  [moment] = meant else {
    choices = moments.map(choice => local.format("%H:%M%Z", choice)).join(" or ")
    fail BadTime { message: "on this night, write {word} as {choices}" }
  }

  moment
}

// The date of the night that's under way at this moment.
pub fn night_at(local: Zone, moment: Moment) -> time.Date {
  wall = local.to_local(moment)
  wall.date.plus_days(if wall.time.hour < 12 { -1 } else { 0 })
    else panic("the clock is past the calendar's first day")
}

fn split_time(word: Str) -> (time.TimeOfDay, Str)? {
  (hours, some(rest)) = word.cut(':') else return none
  minutes = rest.first_bytes(2)
  if hours.size > 2 or minutes.size < 2 { return none }
  time_of_day = try time.TimeOfDay.of(try hours.parse_digits(10), try minutes.parse_digits(10), 0)
  (time_of_day, rest.trim_prefix(minutes))
}

pub fn WallClock.moment_of(self, word: Str) -> Moment { read_moment(@zone, @evening, word) }

// The minute that a moment falls in.
pub fn WallClock.minute_at(self, moment: Moment) -> Minute {
  (moment - @sunset).micros().floor_div(60_000_000)
}

// The hour on the clock at this minute, from 0 to 23.
pub fn WallClock.hour_at(self, minute: Minute) -> Int {
  @zone.to_local(@sunset + 1m * minute).time.hour
}

// Shows a time in the form that `moment_of` reads.
pub fn WallClock.show(self, minute: Minute) -> Text {
  moment = @sunset + 1m * minute
  comes_twice = @zone.to_moment(@zone.to_local(moment)) is :ambiguous(_, _)
  @zone.format(if comes_twice { "%H:%M%Z" } else { "%H:%M" }, moment)
}

pub fn WallClock.show_date(self, minute: Minute) -> Text {
  @zone.format("%a %-d %b %Y", @sunset + 1m * minute)
}

pub fn show_span(minutes: Int) -> Text {
  if minutes < 60 { "{minutes} min" } else { "{minutes / 60} h {minutes % 60} min" }
}
