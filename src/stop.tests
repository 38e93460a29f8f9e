import ./bed { Run }
import ./samples { north }
import ./units { Temperature }

const usual = Evidence {}
const thawed = Reading { minute: 600, temperature: 36 }
const running = Bed { ..north, readings: [thawed], started: 200 }

// Sunrise is at minute 570, and North's startup is 12 minutes.
fn stops(started: Minute?, minute: Minute, temperature: Temperature, damage: Temperature) -> Bool {
  bed = Bed { ..north, damage, readings: [Reading { minute, temperature }], started }
  stop_reading(bed, usual, none, 570, 599) is not none
}

test stops {
  200, 570, 33.1, 29.5 => true
  200, 570, 33, 29.5   => false
  200, 570, 34.1, 32   => true
  200, 570, 34, 32     => false
  558, 570, 36, 29.5   => true
  559, 570, 36, 29.5   => false
  none, 570, 36, 29.5  => false
}

test "the reading has to be from sunrise on, and less than 30 minutes old" {
  expect stop_reading(running, usual, none, 600, 629) == thawed
  expect stop_reading(running, usual, none, 601, 629) is none
  expect stop_reading(running, usual, none, 600, 630) is none
}

test "a bed that would have a start keeps its water" {
  expect stop_reading(running, usual, each(580, 700), 570, 600) is none
}

test "only the latest reading has to match, and of two at one minute that's the colder" {
  slip = Reading { minute: each(300, 600, 601), temperature: 63 }
  bed = Bed { ..running, readings: [thawed, slip] }
  found = stop_reading(bed, Evidence { unmatched: [slip] }, none, 570, 601)
  expect found == if slip.minute <= 600 { some(thawed) } else { none }
}

test "a reading under a finished run stops no pump" {
  bed = Bed { ..running, finished: [Run { start: 200, stop: 601 }], started: each(none, some(601)) }
  expect stop_reading(bed, usual, none, 570, 601) is none
}
