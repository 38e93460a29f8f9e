// The parts of a minute's heat loss, dew and freezing on a square meter of bed. src/tile.stet puts
// them together for speed, and `after_minute` in src/plain.tests is the whole minute in one place.
//
// Units are degrees Celsius, watts, joules, kilograms, kilopascals and meters a second. Nothing
// here skips work or calls the math library, so that a loop over nights becomes vector code.

pub const step_seconds: F32 = 60.0
const kelvin: F32 = 273.15
const stefan_boltzmann: F32 = 5.67e-8
const vine_emissivity: F32 = 0.97
pub const psychrometric_constant: F32 = 0.066
pub const heat_of_vaporization: F32 = 2.5e6
const heat_of_fusion: F32 = 3.34e5
const specific_heat_of_water: F32 = 4186.0
const most_water_held: F32 = 0.5  // Any more drips off the vines.
const most_ice_held: F32 = 0.5    // Any more lies below the buds.

// What sprinklers put down in a minute, at 0.15 inches an hour.
pub const sprinkler_spray: F32 = 0.0635

// What stays the same all through one possible night.
pub data Traits {
  sunset_air: F32,
  lowest_air: F32,
  dew_point: F32,
  soil_temperature: F32,
  soil_conductance: F32,
  calm_conductance: F32,  // to the air, when there's no wind
  heat_capacity: F32,
  spray_temperature: F32,
}

// What changes by chance.
pub data Weather {
  cloud: F32,  // from 0 to 1
  wind: F32,
  stray_heat: F32,  // from all that the model leaves out, such as cold air draining into the bed
}

pub data Vines { temperature: F32, water: F32 = 0.0, ice: F32 = 0.0 }

// What all the nights share at one minute.
pub data Hour {
  warmth_left: F32,  // The air is at `sunset_air` when this is 1, and at `lowest_air` when it's 0.
  morning_warming: F32 = 0.0,
  sunshine: F32 = 0.0,  // under a clear sky
  spray: F32 = 0.0,
}

// The air cools quickly at first and then slowly, as in Parton and Logan's model.
pub fn Hour.at(minute: Int, sunrise: Int) -> Hour {
  require sunrise > 0

  if minute >= sunrise {
    daylight = F32(minute - sunrise)
    return Hour { warmth_left: 0.0, morning_warming: 0.03 * daylight, sunshine: 2.0 * daylight }
  }

  at_sunrise = F32(-2.2).exp()
  decay = (-2.2 * F32(minute) / F32(sunrise)).exp()
  Hour { warmth_left: (decay - at_sunrise) / (1.0 - at_sunrise) }
}

// Unlike `min` and `max`, which look for NaNs, these are one instruction each.
pub inline fn lesser(a: F32, b: F32) -> F32 {
  if a < b { a } else { b }
}

pub inline fn greater(a: F32, b: F32) -> F32 {
  if a > b { a } else { b }
}

// The air at this hour, on a night that cools by `air_range` down to `lowest_air`.
pub inline fn Hour.air(self, lowest_air: F32, air_range: F32) -> F32 {
  lowest_air + air_range * @warmth_left + @morning_warming
}

pub inline fn Hour.sunshine_under(self, cloud: F32) -> F32 { @sunshine * (1.0 - 0.7 * cloud) }

// The sun stirs the air.
pub inline fn conductance_in_sun(conductance: F32, sunshine: F32) -> F32 {
  conductance + 0.04 * sunshine
}

// Magnus's formula, with exp(x) worked out as a short series for exp(x / 8), squared three times.
pub inline fn saturation_pressure(temperature: F32) -> F32 {
  pressure_from_root(pressure_root(temperature))
}

pub inline fn pressure_root(temperature: F32) -> F32 {
  x = (17.62 / 8.0) * temperature / (243.12 + temperature)
  1.0 + x * (1.0 + x * (0.5 + x * (1.0 / 6.0 + x * (1.0 / 24.0))))
}

pub inline fn pressure_from_root(eighth_root: F32) -> F32 {
  fourth_root = eighth_root * eighth_root
  square_root = fourth_root * fourth_root
  0.6112 * square_root * square_root
}

inline fn black_body(temperature: F32) -> F32 {
  squared = (temperature + kelvin) * (temperature + kelvin)
  stefan_boltzmann * squared * squared
}

// What the vines take in from a body at this temperature. A black body at their own temperature
// gives just what they lose.
pub inline fn radiation_absorbed(emissivity: F32, temperature: F32) -> F32 {
  vine_emissivity * emissivity * black_body(temperature)
}

// Berdahl and Martin's formula.
pub inline fn clear_emissivity(dew_point: F32) -> F32 {
  0.711 + dew_point * (0.0056 + dew_point * 0.000073)
}

// Cloud closes most of the gap to a black body.
pub inline fn sky_emissivity(clear: F32, cloud: F32) -> F32 { clear + (1.0 - clear) * 0.9 * cloud }

// A light wind hardly stirs the cold air that lies on a bed, and a fresh one mixes it all away.
pub inline fn wind_conductance(wind: F32) -> F32 { 30.0 * wind * wind / (wind * wind + 16.0) }

// What the vines exchange heat with.
pub data Surroundings {
  air: F32,
  air_conductance: F32,
  sky_emissivity: F32,
  soil: F32,
  soil_conductance: F32,
}

pub inline fn Surroundings.watts_into(self, temperature: F32) -> F32 {
  vine_emissivity * (@sky_emissivity * black_body(@air) - black_body(temperature))
    + @air_conductance * (@air - temperature)
    + @soil_conductance * (@soil - temperature)
}

// The dew that forms in a minute. It's negative as the vines dry, which stops when the water's
// gone.
pub inline fn dew_formed(conductance: F32, vapor_excess: F32, water: F32) -> F32 {
  dew_rate = step_seconds / (psychrometric_constant * heat_of_vaporization)
  greater(conductance * vapor_excess * dew_rate, -water)
}

pub inline fn joules_from_spray(spray: F32, warmer_by: F32) -> F32 {
  spray * specific_heat_of_water * warmer_by
}

// Freezing water holds the vines at 0°C until it's all ice, and melting ice does the same.
pub inline fn freeze_or_melt(vines: Vines, heat_capacity: F32) -> Vines {
  enough = vines.temperature * heat_capacity * (-1.0 / heat_of_fusion)
  frozen = lesser(greater(enough, -vines.ice), vines.water)
  Vines {
    temperature: vines.temperature + frozen * heat_of_fusion / heat_capacity,
    water: lesser(vines.water - frozen, most_water_held),
    ice: lesser(vines.ice + frozen, most_ice_held),
  }
}
