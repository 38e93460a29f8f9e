import ./plain { after_minute }

const sunrise = 570
const calm_and_clear = Weather { cloud: 0.0, wind: 0.0, stray_heat: 0.0 }

// The forecast low is 3°C, which is 37°F.
const spring = Traits {
  sunset_air: 9.0,
  lowest_air: 3.0,
  dew_point: -2.0,
  soil_temperature: 8.0,
  soil_conductance: 2.5,
  calm_conductance: 2.5,
  heat_capacity: 30_000.0,
  spray_temperature: 5.0,
}

fn vines_at(minute: Int, traits: Traits, weather: Weather) -> Vines {
  var vines = Vines { temperature: traits.sunset_air }
  for each_minute in 0..minute {
    vines = after_minute(vines, traits, weather, Hour.at(each_minute, sunrise))
  }

  vines
}

fn dawn_temperature(traits: Traits, weather: Weather) -> F32 {
  vines_at(sunrise, traits, weather).temperature
}

test "on a clear, still night, a bed ends 10 to 20°F below the forecast" {
  expect 5.5 < spring.lowest_air - dawn_temperature(spring, calm_and_clear) < 11.0
}

test "cloud, wind and damp air each keep a bed warmer" {
  clear = dawn_temperature(spring, calm_and_clear)
  expect dawn_temperature(spring, Weather { ..calm_and_clear, cloud: 1.0 }) > clear + 5.0
  expect dawn_temperature(spring, Weather { ..calm_and_clear, wind: 5.0 }) > clear + 3.0
  expect dawn_temperature(Traits { ..spring, dew_point: 3.0 }, calm_and_clear) > clear + 1.0
}

test "dew forms only below the dew point, and ends the night as ice" {
  damp = Traits { ..spring, dew_point: 3.0 }
  expect vines_at(10, damp, calm_and_clear).water == 0.0
  dawn = vines_at(sunrise, damp, calm_and_clear)
  expect dawn.ice > 0.0 and dawn.water == 0.0
}

test "wet vines stay at freezing until their water is ice" {
  var vines = Vines { temperature: 0.0, water: 0.3 }, minutes = 0
  while vines.water > 0.0 {
    expect vines.temperature.abs() < 0.001
    vines = after_minute(vines, spring, calm_and_clear, Hour.at(400, sunrise))
    minutes += 1
  }

  expect 15 < minutes < 60
}

test "sprinklers hold a bed at freezing through a clear, still night" {
  var vines = Vines { temperature: 1.0 }
  for minute in 200..sunrise {
    hour = Hour { ..Hour.at(minute, sunrise), spray: sprinkler_spray }
    vines = after_minute(vines, spring, calm_and_clear, hour)
    expect vines.temperature > -0.001
  }

  expect vines.temperature < 0.001 and vines.ice == most_ice_held
}

test "the morning sun thaws a bed" {
  morning = vines_at(sunrise + 120, spring, calm_and_clear)
  expect morning.temperature > 2.0 and morning.ice == 0.0
}

test "the series for vapor pressure agrees with Magnus's formula" {
  for degrees in -40..=45 {
    t = F64(degrees)
    exact = 0.6112 * (17.62 * t / (243.12 + t)).exp()
    expect (F64(saturation_pressure(F32(degrees))) / exact - 1.0).abs() < 0.003
  }
}

test "freezing and melting lose no heat and no water" (tenths: i8, water: u8, ice: u8) {
  before = Vines {
    temperature: F32(tenths) / 10.0,
    water: F32(water) / 1024.0,
    ice: F32(ice) / 1024.0,
  }

  after = freeze_or_melt(before, 30_000.0)
  heat_gained = (after.temperature - before.temperature) * 30_000.0
  expect (heat_gained - (after.ice - before.ice) * 334_000.0).abs() < 1.0
  expect (after.water + after.ice - before.water - before.ice).abs() < 1e-6
  expect after.water >= 0.0 and after.ice >= 0.0
}

test "a step of one minute stays stable in the most extreme weather" {
  air = each(F32(-42.0), 40.0)
  traits = Traits {
    ..spring,
    sunset_air: each(F32(-42.0), 40.0),
    lowest_air: air,
    soil_temperature: air,
    dew_point: each(F32(-42.0), 40.0),
    heat_capacity: 20_000.0,
  }

  weather = Weather { cloud: each(F32(0.0), 1.0), wind: each(F32(0.0), 45.0), stray_heat: 0.0 }
  expect (dawn_temperature(traits, weather) - air).abs() < 20.0
  expect (
    dawn_temperature(traits, weather) - vines_at(sunrise - 1, traits, weather).temperature
  ).abs() < 0.1
}
