import random
import sim
import ./chance { Night, Span }
import ./generated { any_forecast }
import ./heat { Traits, Vines, Weather }
import ./plain
import ./samples { spring_forecast }
import ./units { Forecast }

fn morning_of(sky: Sky, hours: [Hour]) -> Morning? {
  Morning.of(sky, hours.map(hour => Step { hour, humidity_changes: true }))
}

fn morning_from(forecast: Forecast, from: Int) -> Morning {
  hours =
    List.filled_by(forecast.last_minute() - from, index => Hour.at(from + index, forecast.sunrise))
  morning_of(Sky.of(forecast), hours) else panic("the bound has to suit the model's own hours")
}

fn is_safe(morning: Morning, night: Night, floor: F32) -> Bool {
  var block = Block {}
  for k in 0..lanes { block.set_night(k, night) }
  morning.count_at_risk([block], [block.temperature], floor) == 0
}

// Follows a night through the worst luck that there is, and returns its lowest temperature.
fn unluckiest_low(forecast: Forecast, from: Int, night: Night) -> F32 {
  sky = Sky.of(forecast)
  var vines = night.vines, stray_heat = night.weather.stray_heat, low = vines.temperature
  for minute in from..forecast.last_minute() {
    hour = Hour.at(minute, forecast.sunrise)
    var outcomes = List<Vines>()
    for cloud in [sky.cloud.low, sky.cloud.high] {
      for wind in [sky.wind.low, sky.wind.high] {
        outcomes.push(
          plain.after_minute(vines, night.traits, Weather { cloud, wind, stray_heat }, hour)
        )
      }
    }

    vines = outcomes.min_by(outcome => outcome.temperature) else panic("there are four")
    low = min(low, vines.temperature)
    stray_heat = plain.next_weather(forecast, Weather { ..night.weather, stray_heat }, 0).stray_heat
  }

  low
}

test "a night that's called safe stays above the floor, with the worst of luck" (seed: u16) {
  forecast = any_forecast()
  var rng = random.new(seed)
  for _ in 0..8 {
    var night = Night.at_sunset(forecast, edit rng)
    night.vines.water = sim.one_of([F32(0.0), 0.5])
    night.vines.ice = sim.one_of([F32(0.0), 0.5])
    night.weather.stray_heat *= sim.one_of([F32(1.0), 5.0])
    floor = min(night.traits.lowest_air, 8.0) - F32(Sim.below(120)) / 10.0
    night.vines.temperature = floor + sim.one_of([F32(0.0), 0.0, 0.5, 30.0])

    // The first minute at which it's called safe is the closest call.
    for minute in forecast.sunrise..forecast.last_minute() {
      if is_safe(morning_from(forecast, minute), night, floor) {
        expect unluckiest_low(forecast, minute, night) >= floor
        break
      }
    }
  }
}

test "a spring night is at risk at sunrise, and safe within the hour unless ice could chill it" {
  var rng = random.new(1)
  var night = Night.at_sunset(spring_forecast, edit rng)
  night.vines.temperature = 1.0
  expect not is_safe(morning_from(spring_forecast, 570), night, 0.5)
  expect is_safe(morning_from(spring_forecast, 630), night, 0.5)
  expect not is_safe(morning_from(spring_forecast, 630), night, 1.5)
  night.vines.ice = 0.1
  expect not is_safe(morning_from(spring_forecast, 630), night, 0.0)
  expect is_safe(morning_from(spring_forecast, 630), night, -0.5)
}

// Stray heat would settle here if every nudge were the largest.
const most_stray_heat: F32 = 180.0 * chance.largest_nudge

test "mild nights never get above the hottest, or fall from there to a floor in a minute" {
  (air, soil) = (
    each(coldest_surroundings, warmest_surroundings),
    each(coldest_surroundings, warmest_surroundings),
  )

  traits = Traits {
    sunset_air: air,
    lowest_air: air,
    dew_point: each(F32(-42.0), air),
    soil_temperature: soil,
    soil_conductance: each(F32(1.0), 4.0),
    calm_conductance: each(F32(1.0), 4.0),
    heat_capacity: 20_000.0,
    spray_temperature: 0.0,
  }

  hour = Hour { warmth_left: 0.0, sunshine: each(F32(0.0), most_sunshine) }
  cooling = Weather {
    cloud: each(F32(0.0), 1.0),
    wind: each(F32(0.0), 45.0),
    stray_heat: -most_stray_heat,
  }

  soaked = Vines { temperature: hottest, water: 100.0 }
  expect plain.after_minute(soaked, traits, cooling, hour).temperature > highest_floor + 1.0

  warming = Weather { ..cooling, stray_heat: most_stray_heat }
  for below in 0..=110 {
    dry = Vines { temperature: hottest - F32(below) }
    expect plain.after_minute(dry, traits, warming, hour).temperature < hottest
  }
}

test "there's no bound for hours that it isn't meant for" {
  usual = Hour { warmth_left: 0.0, morning_warming: 1.0, sunshine: 360.0 }
  odd = each(
    Hour { ..usual, warmth_left: 0.1 },
    Hour { ..usual, spray: 0.01 },
    Hour { ..usual, sunshine: 361.0 },
    Hour { ..usual, sunshine: -1.0 },
  )

  expect morning_of(Sky.of(spring_forecast), [usual, usual]) is not none
  expect morning_of(Sky.of(spring_forecast), [usual, odd, usual]) is none
}

// Favors the ends.
fn any_between(low: F32, high: F32) -> F32 {
  sim.one_of([low, high, low + (high - low) * F32(Sim.below(1000)) / 1000.0])
}

// A morning that another heat model might have, whose sun and warming rise and fall at random.
fn any_hours() -> List<Hour> {
  dimmest = F32(Sim.below(360))
  List.filled_by(1 + Sim.below(sim.one_of([4, 40, 180])), _ => Hour {
    warmth_left: 0.0,
    morning_warming: F32(Sim.below(80) - 20) / 10.0,
    sunshine: dimmest + (most_sunshine - dimmest) * F32(Sim.below(1000)) / 1000.0,
  })
}

// The highest floor that the night is called safe at, to a twentieth of a degree.
fn highest_safe_floor(morning: Morning, night: Night) -> F32? {
  var floor = highest_floor
  while not is_safe(morning, Night { ..night, vines: Vines { temperature: floor } }, floor) {
    floor -= 0.05
    if floor < -15.0 { return none }
  }

  floor
}

// This is the step of an induction, so it needn't find the luck that would lead to each state.
test "however the sun goes, no minute takes a safe night from above its floor to below" (
  seed: u16,
) {
  forecast = any_forecast()
  (sky, hours) = (Sky.of(forecast), any_hours())
  var rng = random.new(seed)
  var night = Night.at_sunset(forecast, edit rng)
  morning = morning_of(sky, hours) else panic("the bound is meant for these hours")
  floor = highest_safe_floor(morning, night) else return
  for hour in hours {
    for temperature in [floor, floor, floor, floor + 0.1, any_between(floor, hottest)] {
      night.weather.cloud = any_between(sky.cloud.low, sky.cloud.high)
      night.weather.wind = any_between(sky.wind.low, sky.wind.high)
      vines = Vines { temperature, water: sim.one_of([F32(0.0), 0.002, 0.5]) }
      expect floor
        <= plain.after_minute(vines, night.traits, night.weather, hour).temperature
        <= hottest
    }

    night.weather = plain.next_weather(forecast, night.weather, 0)  // That's the coldest nudge.
  }
}

// A change to the heat model that isn't made to the bound fails here, even if it's too small to
// move any of the plans that other tests look at.
test "where nothing is left to chance, the bound is just the heat model's watts" (seed: u16) {
  var rng = random.new(seed), block = Block {}
  var night = Night.at_sunset(any_forecast(), edit rng)
  night.weather.stray_heat = -night.weather.stray_heat.abs()
  block.set_night(0, night)

  hour = any_hours()[0]
  sky = Sky {
    cloud: Span { low: night.weather.cloud, high: night.weather.cloud },
    wind: Span { low: night.weather.wind, high: night.weather.wind },
  }

  // The bound counts on no heat from freezing, and on water that doesn't run out.
  before = Vines { temperature: any_between(-2.0, highest_floor), water: 0.5 }
  after = plain.after_minute(before, night.traits, night.weather, hour)
  joules =
    (after.temperature - before.temperature) * night.traits.heat_capacity - after.ice * 3.34e5
  morning = morning_of(sky, [hour]) else panic("the bound is meant for this hour")
  expect (morning.least_watts(block, 0, before.temperature) - joules / 60.0).abs()
    < spare_watts / 20.0
}
