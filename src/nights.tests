import ./samples { spring_forecast }

// The plain version follows one night by itself, with no rows.
fn plain_night(seed: Int, index: Int, minutes: Int) -> Night {
  var rng = random.new(seed)
  for _ in 0..index {
    _ = Night.at_sunset(spring_forecast, edit rng)
    _ = chance.first_dice(edit rng)
  }

  var night = Night.at_sunset(spring_forecast, edit rng), dice = chance.first_dice(edit rng)
  for minute in 0..minutes {
    hour = Hour.at(minute, spring_forecast.sunrise)
    dice = chance.rolled(dice)
    night.vines = heat.after_minute(night.vines, night.traits, night.weather, hour)
    night.weather = Sky.of(spring_forecast).next_weather(night.weather, dice)
  }

  night
}

test "each lane follows exactly the night that the plain version does" (seed: u16) {
  var nights = Nights.at_sunset(spring_forecast, 32, seed)
  for _ in 0..650 { nights.step() }
  for index in 0..32 { expect nights.night(index) == plain_night(seed, index, 650) }
}

fn Nights.temperatures(self) -> List<F32> {
  List.filled_by(@count(), index => @night(index).vines.temperature)
}

fn rounds_down_to(temperature: F32, level: Degrees) -> Bool {
  celsius(level) <= temperature < celsius(level + 0.1)
}

test "ranking agrees with a sort, from any guess" (seed: u16, place: u8, guess: units.Temperature) {
  var nights = Nights.at_sunset(spring_forecast, 32, seed)
  for _ in 0..60 { nights.step() }

  nights.forget_lows()
  var lows = nights.temperatures()
  for _ in 0..600 {
    nights.step()
    for index, temperature in nights.temperatures() { lows[index] = min(lows[index], temperature) }
  }

  rank = 1 + Int(place) % 32
  temperatures = nights.temperatures().sorted_by(temperature => temperature)
  expect rounds_down_to(temperatures[rank - 1], nights.ranked(:temperature, rank, guess))
  expect rounds_down_to(lows.sorted_by(low => low)[rank - 1], nights.ranked(:low, rank, guess))
}

test "each night gets its share of the copies, to within one" (weights: List<u16>, last: u16) {
  all = weights.map(weight => u32(weight)) + [u32(last) + 1]
  total = all.sum(weight => Int(weight))
  chosen = choose_by_weight(all)
  expect chosen.size == all.size
  for index, weight in all {
    copies = chosen.count(source => source == index)
    expect (copies * total - Int(weight) * all.size).abs() < total
  }
}

fn nights_at(minute: Minute, count: NightCount, seed: Int) -> Nights {
  var nights = Nights.at_sunset(spring_forecast, count, seed)
  for _ in 0..minute { nights.step() }
  nights
}

fn fahrenheit_away(temperature: F32, reading: Degrees) -> F64 {
  (F64(temperature) * 1.8 + 32.0 - F64(reading)).abs()
}

type Plausible = Degrees where 25 <= it <= 55

test "a reading keeps only the nights within 1.5°F, or none matches and nothing changes" (
  seed: u16,
  reading: Plausible,
) {
  before = nights_at(60, 64, seed)
  var after = copy before
  fit = after.learn(reading)
  if fit.is_match {
    for index, temperature in after.temperatures() {
      expect fahrenheit_away(temperature, reading) < 1.501
      expect any source in 0..64 { before.night(source) == after.night(index) }
    }
  } else {
    expect before.temperatures().all(temperature => fahrenheit_away(temperature, reading) > 1.499)
    expect after == before
  }
}

test "a closer night never weighs less" (seed: u16, reading: Plausible) {
  nights = nights_at(60, 32, seed)
  weights = weights_for(nights.blocks, celsius(reading))
  distances = nights.temperatures().map(temperature => fahrenheit_away(temperature, reading))
  for a in 0..32 {
    for b in 0..32 {
      if distances[a] + 0.001 < distances[b] { expect weights[a] >= weights[b] }
      if distances[a] + 0.1 < distances[b] < 1.4 { expect weights[a] > weights[b] }
    }
  }
}

fn fit_of(nights: Nights, reading: Degrees) -> Fit {
  var trial = copy nights
  trial.learn(reading)
}

test "a reading is usual, surprising, too cold or too warm" {
  nights = nights_at(60, 512, 1)
  coldest = nights.ranked(:temperature, 1, 40)
  warmest = nights.ranked(:temperature, 512, 40)
  expect fit_of(nights, nights.ranked(:temperature, 256, 40)) == :usual
  expect fit_of(nights, coldest - 1.3) == :surprising
  expect fit_of(nights, coldest - 1.6) == :too_cold
  expect fit_of(nights, warmest + 1.7) == :too_warm
}

test "copies of one night go their own ways" {
  var nights = nights_at(60, 64, 1)
  expect nights.learn(nights.ranked(:temperature, 1, 40) - 1.3).is_match
  for _ in 0..120 { nights.step() }
  expect nights.ranked(:temperature, 64, 40) - nights.ranked(:temperature, 1, 40) > 3
}
