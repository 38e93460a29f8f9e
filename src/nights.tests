import ./samples { spring_forecast }

// The plain version follows one night by itself, with no rows.
fn plain_night(seed: Int, index: Int, minutes: Int) -> Night {
  var rng = random.new(seed)
  for _ in 0..index {
    _ = Night.at_sunset(spring_forecast, edit rng)
    _ = chance.first_dice(edit rng)
  }

  var night = Night.at_sunset(spring_forecast, edit rng), dice = chance.first_dice(edit rng)
  for minute in 0..minutes {
    hour = Hour.at(minute, spring_forecast.sunrise)
    dice = chance.rolled(dice)
    night.vines = heat.after_minute(night.vines, night.traits, night.weather, hour)
    night.weather = Sky.of(spring_forecast).next_weather(night.weather, dice)
  }

  night
}

test "each lane follows exactly the night that the plain version does" (seed: u16) {
  var nights = Nights.at_sunset(spring_forecast, 32, seed)
  for _ in 0..650 { nights.step() }
  for index in 0..32 { expect nights.night(index) == plain_night(seed, index, 650) }
}

fn Nights.temperatures(self) -> List<F32> {
  List.filled_by(@count(), index => @night(index).vines.temperature)
}

fn rounds_down_to(temperature: F32, level: Degrees) -> Bool {
  celsius(level) <= temperature < celsius(level + 0.1)
}

test "ranking agrees with a sort, from any guess" (seed: u16, place: u8, guess: units.Temperature) {
  var nights = Nights.at_sunset(spring_forecast, 32, seed)
  for _ in 0..60 { nights.step() }

  nights.forget_lows()
  var lows = nights.temperatures()
  for _ in 0..600 {
    nights.step()
    for index, temperature in nights.temperatures() { lows[index] = min(lows[index], temperature) }
  }

  rank = 1 + Int(place) % 32
  temperatures = nights.temperatures().sorted_by(temperature => temperature)
  expect rounds_down_to(temperatures[rank - 1], nights.ranked(:temperature, rank, guess))
  expect rounds_down_to(lows.sorted_by(low => low)[rank - 1], nights.ranked(:low, rank, guess))
}
