import ./samples { eastern }

fn clock_on(date: Str) -> WallClock {
  WallClock(eastern(), time.Date.parse(date) else panic("that's a date"), "18:00")
}

fn minute_on(date: Str, word: Str) -> Minute {
  clock = clock_on(date)
  clock.minute_at(clock.moment_of(word))
}

test minute_on {
  "2027-05-12", "18:00"    => 0
  "2027-05-12", "12:00"    => -360
  "2027-05-12", "00:00"    => 360
  "2027-05-12", "5:25"     => 685
  "2027-05-12", "11:59"    => 1079
  "2027-11-06", "01:30EDT" => 450
  "2027-11-06", "01:30EST" => 510
  "2027-11-06", "02:00"    => 540
  "2027-03-13", "03:00"    => 480
}

test "anything but a 24-hour time is refused" {
  word = each("", "9", "9:5", "24:00", "21:60", "9:30pm", "21:30:15", "-1:30", "21:é", "021:30")
  expect minute_on("2027-05-12", word) fails BadTime { .. }
}

test "a time that comes twice, or never, is refused" {
  expect minute_on("2027-11-06", "01:30") fails BadTime {
    message: "on this night, write 01:30 as 01:30EDT or 01:30EST",
  }

  expect minute_on("2027-03-13", "02:30") fails BadTime {
    message: "the clocks skip 02:30 on this night",
  }
}

test "each minute of a night reads back as it's shown, even when the clocks change" {
  date = each("2027-05-12", "2027-11-06", "2027-03-13")
  clock = clock_on(date)
  for minute in -360..1020 {
    expect clock.minute_at(clock.moment_of(clock.show(minute))) == minute
  }
}

test "seconds are rounded earlier, before sunset too" {
  clock = clock_on("2027-05-12")
  expect clock.minute_at(clock.moment_of("18:00") + 59s) == 0
  expect clock.minute_at(clock.moment_of("18:00") - 1s) == -1
}
