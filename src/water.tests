import ./samples { falling_curves, north, spring_forecast }

fn watering_of(bed: Bed, start: Minute) -> Watering {
  curves = falling_curves()
  likely_watering(spring_forecast, bed, start, minute => curves.likely_at(minute))
}

test "a pump runs until the likely curve is above 33°F" {
  expect watering_of(north, 201) == Watering { until: 701, gallons: 500 * 250, has_thawed: true }
}

test "very tender buds need water for longer, perhaps past the simulation's end" {
  expect watering_of(Bed { ..north, damage: 34 }, 201).until == 731
  expect watering_of(Bed { ..north, damage: 36 }, 250)
    == Watering { until: 750, gallons: 500 * 250, has_thawed: false }
}

test "a pump isn't stopped before sunrise, or before its water is on" {
  expect watering_of(north, 100).until == 701
  expect watering_of(north, 710).until == 723
}
