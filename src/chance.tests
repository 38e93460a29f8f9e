import ./plain
import ./samples { spring_forecast }

fn weather_of_minutes(minutes: Int, forecast: Forecast, seed: u32) -> List<Weather> {
  var rng = random.new(seed)
  var weather = Night.at_sunset(forecast, edit rng).weather, dice = first_dice(edit rng)
  var history = List<Weather>()
  for _ in 0..minutes {
    history.push(weather)
    dice = rolled(dice)
    weather = plain.next_weather(forecast, weather, dice)
  }

  history
}

test "cloud and wind stay inside the forecast's ranges" (seed: u32) {
  forecast = Forecast {
    ..spring_forecast,
    cloud: Range { low: 20, high: 50 },
    wind: Range { low: 5, high: 10 },
  }

  for weather in weather_of_minutes(600, forecast, seed) {
    expect 0.1999 < weather.cloud < 0.5001
    expect 2.235 < weather.wind < 4.471
  }
}

test "the weather reaches both ends of its ranges, and stray heat keeps its spread" {
  history = weather_of_minutes(100_000, spring_forecast, 1)
  expect history.any(weather => weather.cloud < 0.01)
    and history.any(weather => weather.cloud > 0.39)
  expect history.any(weather => weather.wind < 0.05) and history.any(weather => weather.wind > 2.6)
  variance = history.sum(weather => F64(weather.stray_heat).powi(2)) / F64(history.size)
  expect 7.0 < variance.sqrt() < 9.0
}

// This is the first number from Marsaglia's paper on xorshift generators.
expect rolled(2_463_534_242) == 723_471_715
