import ./bed { Run }
import ./samples { falling_curves, north, spring_forecast }

fn watering_of(bed: Bed, start: Minute, now: Minute = 100) -> Watering {
  curves = falling_curves()
  likely_watering(spring_forecast, bed, start, now, minute => curves.likely_at(minute))
}

test "a pump runs until the likely curve is above 33°F" {
  expect watering_of(north, 201) == Watering { until: 701, gallons: 500 * 250, is_complete: true }
}

test "very tender buds need water for longer, perhaps past the simulation's end" {
  expect watering_of(Bed { ..north, damage: 34 }, 201).until == 731
  expect watering_of(Bed { ..north, damage: 36 }, 250)
    == Watering { until: 750, gallons: 500 * 250, is_complete: false }
}

test "a pump isn't stopped before sunrise, or before its water is on" {
  expect watering_of(north, 100).until == 701
  expect watering_of(north, 710).until == 723
}

test "a pump that's still running after the thaw is counted until now" {
  expect watering_of(north, 201, now: 701).until == 701
  expect watering_of(north, 201, now: 705)
    == Watering { until: 705, gallons: 504 * 250, is_complete: true }
}

const stopped_twice = Bed {
  ..north,
  finished: [Run { start: -60, stop: -53 }, Run { start: 100, stop: 150 }],
}

test "finished runs count from start to stop, whether or not they sprayed" {
  expect watering_of(stopped_twice, 201).gallons == (7 + 50 + 500) * 250
  expect watering_so_far(stopped_twice, 160)
    == Watering { until: 150, gallons: (7 + 50) * 250, is_complete: true }
  expect watering_so_far(north, 160) is none
}
