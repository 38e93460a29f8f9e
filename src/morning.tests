import random
import sim
import ./chance { Night }
import ./generated { any_forecast }
import ./heat { Traits, Vines, Weather }
import ./plain
import ./samples { spring_forecast }
import ./units { Forecast }

fn morning_from(forecast: Forecast, minute: Int) -> Morning {
  Morning {
    sky: Sky.of(forecast),
    first: Hour.at(minute, forecast.sunrise),
    last: Hour.at(forecast.last_minute() - 1, forecast.sunrise),
    minutes: forecast.last_minute() - 1 - minute,
  }
}

fn is_safe(morning: Morning, night: Night, floor: F32) -> Bool {
  var block = Block {}
  for k in 0..lanes { block.set_night(k, night) }
  morning.count_at_risk([block], [block.temperature], floor) == 0
}

// Follows a night through the worst luck that there is, and returns its lowest temperature.
fn unluckiest_low(forecast: Forecast, from: Int, night: Night) -> F32 {
  sky = Sky.of(forecast)
  var vines = night.vines, stray_heat = night.weather.stray_heat, low = vines.temperature
  for minute in from..forecast.last_minute() {
    hour = Hour.at(minute, forecast.sunrise)
    var outcomes = List<Vines>()
    for cloud in [sky.cloud.low, sky.cloud.high] {
      for wind in [sky.wind.low, sky.wind.high] {
        outcomes.push(
          plain.after_minute(vines, night.traits, Weather { cloud, wind, stray_heat }, hour)
        )
      }
    }

    vines = outcomes.min_by(outcome => outcome.temperature) else panic("there are four")
    low = min(low, vines.temperature)
    stray_heat = plain.next_weather(forecast, Weather { ..night.weather, stray_heat }, 0).stray_heat
  }

  low
}

test "a night that's called safe stays above the floor, with the worst of luck" (seed: u16) {
  forecast = any_forecast()
  var rng = random.new(seed)
  for _ in 0..8 {
    var night = Night.at_sunset(forecast, edit rng)
    night.vines.water = sim.one_of([F32(0.0), 0.5])
    night.vines.ice = sim.one_of([F32(0.0), 0.5])
    night.weather.stray_heat *= sim.one_of([F32(1.0), 5.0])
    floor = min(night.traits.lowest_air, 8.0) - F32(Sim.below(120)) / 10.0
    night.vines.temperature = floor + sim.one_of([F32(0.0), 0.0, 0.5, 30.0])

    // The first minute at which it's called safe is the closest call.
    for minute in forecast.sunrise..forecast.last_minute() {
      if is_safe(morning_from(forecast, minute), night, floor) {
        expect unluckiest_low(forecast, minute, night) >= floor
        break
      }
    }
  }
}

test "a spring night is at risk at sunrise, and safe within the hour unless ice could chill it" {
  var rng = random.new(1)
  var night = Night.at_sunset(spring_forecast, edit rng)
  night.vines.temperature = 1.0
  expect not is_safe(morning_from(spring_forecast, 570), night, 0.5)
  expect is_safe(morning_from(spring_forecast, 630), night, 0.5)
  expect not is_safe(morning_from(spring_forecast, 630), night, 1.5)
  night.vines.ice = 0.1
  expect not is_safe(morning_from(spring_forecast, 630), night, 0.0)
  expect is_safe(morning_from(spring_forecast, 630), night, -0.5)
}

// Stray heat would settle here if every nudge were the largest.
const most_stray_heat: F32 = 180.0 * chance.largest_nudge

test "mild nights never get above the hottest, or fall from there to a floor in a minute" {
  (air, soil) = (
    each(coldest_surroundings, warmest_surroundings),
    each(coldest_surroundings, warmest_surroundings),
  )

  traits = Traits {
    sunset_air: air,
    lowest_air: air,
    dew_point: each(F32(-42.0), air),
    soil_temperature: soil,
    soil_conductance: each(F32(1.0), 4.0),
    calm_conductance: each(F32(1.0), 4.0),
    heat_capacity: 20_000.0,
    spray_temperature: 0.0,
  }

  hour = Hour { warmth_left: 0.0, sunshine: each(F32(0.0), Hour.at(181, 1).sunshine) }
  cooling = Weather {
    cloud: each(F32(0.0), 1.0),
    wind: each(F32(0.0), 45.0),
    stray_heat: -most_stray_heat,
  }

  soaked = Vines { temperature: hottest, water: 100.0 }
  expect plain.after_minute(soaked, traits, cooling, hour).temperature > highest_floor + 1.0

  warming = Weather { ..cooling, stray_heat: most_stray_heat }
  for below in 0..=110 {
    dry = Vines { temperature: hottest - F32(below) }
    expect plain.after_minute(dry, traits, warming, hour).temperature < hottest
  }
}
