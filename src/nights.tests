import sim
import ./generated { any_forecast }
import ./plain
import ./ranks { lower, ranked }
import ./rows { zeros }
import ./samples { spring_forecast }

fn flat(rows: [Row]) -> List<F32> { rows.flat_map(row => row.list()) }

const over_a_tile = (tile_rows + 1) * lanes

test "each lane follows exactly the night that the plain version does" (seed: u16) {
  forecast = any_forecast()
  count = sim.one_of([16, 16, 32, over_a_tile])
  last = if count == over_a_tile { 60 } else { forecast.last_minute() }
  common = Common(forecast, count, seed, Sim.below(last + 1))
  var nights = Nights.untouched(common, Sim.below(60))
  var model = plain.Nights.at_sunset(forecast, count, seed)
  for _ in 0..nights.minute { model.step() }
  while nights.minute < last {
    minutes = min(1 + Sim.below(70), last - nights.minute)
    is_sprinkled = Sim.below(5) == 4
    var history = List.filled(minutes * count / lanes, zeros)
    nights.advance(common, nights.minute + minutes, is_sprinkled, edit history)
    for temperatures in history.chunks(count / lanes) {
      model.step(is_sprinkled)
      expect flat(temperatures) == model.temperatures()
    }

    expect flat(nights.blocks.map(block => block.water))
      == model.nights.map(night => night.vines.water)
    expect flat(nights.blocks.map(block => block.ice)) == model.nights.map(night => night.vines.ice)
  }
}

fn rounds_down_to(temperature: F32, level: Degrees) -> Bool {
  celsius(level) <= temperature < celsius(level + 0.1)
}

test "ranking agrees with a sort, from any guess" (seed: u16, place: u8, guess: units.Temperature) {
  common = Common(spring_forecast, 32, seed, 0)
  var nights = Nights.untouched(common, 60)
  var lows = nights.temperatures(), plain_lows = flat(lows)
  for minute in 61..=660 {
    nights.pass(common, minute)
    lower(edit lows, nights.temperatures())
    for index, temperature in flat(nights.temperatures()) {
      plain_lows[index] = min(plain_lows[index], temperature)
    }
  }

  rank = 1 + Int(place) % 32
  temperatures = flat(nights.temperatures()).sorted_by(temperature => temperature)
  expect rounds_down_to(temperatures[rank - 1], ranked(nights.temperatures(), rank, guess))
  expect rounds_down_to(plain_lows.sorted_by(low => low)[rank - 1], ranked(lows, rank, guess))
}

fn nights_at(minute: Minute, count: NightCount, seed: Int) -> Nights {
  Nights.untouched(Common(spring_forecast, count, seed, 0), minute)
}

// All that's known of one night, in every lane.
fn Nights.night(self, index: Size) -> Block {
  var block = Block {}
  block.combine(@blocks[index / lanes], (_, row) => [row[index % lanes]; lanes])
  block
}

fn fahrenheit_away(temperature: F32, reading: Degrees) -> F64 {
  (F64(temperature) * 1.8 + 32.0 - F64(reading)).abs()
}

type Plausible = Degrees where 25 <= it <= 55

test "a reading keeps only the nights within 1.5°F, or none matches and nothing changes" (
  seed: u16,
  reading: Plausible,
) {
  before = nights_at(60, 64, seed)
  var after = copy before
  fit = after.learn(reading)
  if fit.is_match {
    for index, temperature in flat(after.temperatures()) {
      expect fahrenheit_away(temperature, reading) < 1.501
      expect any source in 0..64 { before.night(source) == after.night(index) }
    }
  } else {
    expect flat(before.temperatures())
      .all(temperature => fahrenheit_away(temperature, reading) > 1.499)
    expect after.blocks == before.blocks
  }
}

test "a reading keeps exactly the nights that the plain version does" (
  seed: u16,
  reading: Plausible,
) {
  var nights = nights_at(20, 96, seed), model = plain.Nights.at_sunset(spring_forecast, 96, seed)
  for _ in 0..20 { model.step() }
  expect nights.learn(reading) == model.learn(reading)
  for index, night in model.nights {
    var expected = Block {}
    for k in 0..lanes { expected.set_night(k, night) }
    expect nights.night(index) == expected
  }
}

// That's how the reading fits, and whether it's surprising.
fn fit_of(nights: Nights, reading: Degrees) -> (Fit, Bool) {
  var trial = copy nights
  (trial.learn(reading), nights.are_surprised_by(reading))
}

test "a reading is usual, surprising, too cold or too warm" {
  nights = nights_at(60, 512, 1)
  coldest = ranked(nights.temperatures(), 1, 40)
  warmest = ranked(nights.temperatures(), 512, 40)
  expect fit_of(nights, ranked(nights.temperatures(), 256, 40)) == (:matched, false)
  expect fit_of(nights, coldest - 1.3) == (:matched, true)
  expect fit_of(nights, coldest - 1.6) == (:too_cold, false)
  expect fit_of(nights, warmest + 1.7) == (:too_warm, false)
}

test "a reading surprises the same nights as in the plain version" {
  count = each(112, 400, 416)
  nights = nights_at(20, count, 1)
  var model = plain.Nights.at_sunset(spring_forecast, count, 1)
  for _ in 0..20 { model.step() }
  for tenths in 250..600 {
    reading = Degrees.units(tenths)
    expect nights.are_surprised_by(reading) == model.are_surprised_by(reading)
  }
}

test "copies of one night go their own ways" {
  var nights = nights_at(60, 64, 1)
  expect nights.learn(ranked(nights.temperatures(), 1, 40) - 1.3).is_match
  nights.pass(Common(spring_forecast, 64, 1, 0), 180)
  expect ranked(nights.temperatures(), 64, 40) - ranked(nights.temperatures(), 1, 40) > 3
}
