import ./samples { north }

// North's startup is 12 minutes.
const watched = Bed { ..north, readings: [Reading { minute: 300, temperature: 32 }] }

fn spray_of(start: Minute, stop: Minute) -> Text {
  sprays = Bed { ..watched, finished: [Run { start, stop }] }.sprays()
  sprays.map(spray => "{spray.from}..{spray.until}").join(" ")
}

test spray_of {
  100, 200 => "112..200"
  100, 113 => "112..113"
  100, 112 => ""
  100, 100 => ""
  -60, 5   => "0..5"
  -60, 0   => ""
  250, 310 => "262..300"
  288, 310 => ""
}

test "a restart needs the whole startup again, even at the minute of the stop" {
  bed = Bed { ..watched, startup: 450, finished: [Run { start: 100, stop: 200 }], started: 200 }
  expect bed.sprays() == [Spray { from: 108, until: 200 }, Spray { from: 208, until: 300 }]
}
