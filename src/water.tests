import ./samples { falling_outlook, north }

test "a pump runs until the likely curve is above 33°F" {
  expect likely_watering(north, falling_outlook(), 201, 570)
    == Watering { until: 701, gallons: 500 * 250, has_thawed: true }
}

test "very tender buds need water for longer, perhaps past the simulation's end" {
  expect likely_watering(Bed { ..north, damage: 34 }, falling_outlook(), 201, 570).until == 731
  expect likely_watering(Bed { ..north, damage: 36 }, falling_outlook(), 250, 570)
    == Watering { until: 750, gallons: 500 * 250, has_thawed: false }
}

test "a pump isn't stopped before sunrise, or before its water is on" {
  expect likely_watering(north, falling_outlook(), 100, 570).until == 701
  expect likely_watering(north, falling_outlook(), 710, 570).until == 723
}
