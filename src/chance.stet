// What's left to chance: how each possible night begins, and how its weather changes.
import random
import ./heat { Traits, Vines, Weather }
import ./units { Forecast, Range, celsius }

const meters_a_second_per_mph: F32 = 0.44704

// The chances in 256 that the cloud or the wind changes in a given minute.
const cloud_changes: u32 = 2
const wind_changes: u32 = 4

// Stray heat wanders around zero by about 8 W/m², and forgets where it was in about three hours.
const stray_heat_spread: F32 = 8.0
const stray_heat_kept: F32 = 1.0 - 1.0 / 180.0
const stray_heat_step: F32 = 2.9
pub const largest_nudge: F32 = stray_heat_step / 2.0

pub data Night { traits: Traits, weather: Weather, vines: Vines }

pub data Span { low: F32, high: F32 }

inline fn Span.at(self, share: F32) -> F32 { @low + (@high - @low) * share }

fn scaled(range: Range, scale: F32) -> Span {
  Span { low: F32(range.low) * scale, high: F32(range.high) * scale }
}

// The cloud and wind that the forecast allows.
pub data Sky { cloud: Span, wind: Span }

pub fn Sky.of(forecast: Forecast) -> Sky {
  Sky { cloud: scaled(forecast.cloud, 0.01), wind: scaled(forecast.wind, meters_a_second_per_mph) }
}

fn between(edit rng: random.Rng, low: F32, high: F32) -> F32 {
  Span { low, high }.at(F32(rng.float()))
}

fn temperature_in(edit rng: random.Rng, range: Range) -> F32 {
  between(edit rng, celsius(range.low), celsius(range.high))
}

// The ranges here cover both sheltered, dry beds and open, wet ones. Readings then tell them apart.
pub fn Night.at_sunset(forecast: Forecast, edit rng: random.Rng) -> Night {
  sunset_air = celsius(forecast.sunset_air) + between(edit rng, -1.0, 1.0)
  lowest_air = temperature_in(edit rng, forecast.lowest_air) + between(edit rng, -1.0, 1.0)
  traits = Traits {
    sunset_air,
    lowest_air,
    dew_point: temperature_in(edit rng, forecast.dew_point),
    soil_temperature: (sunset_air + lowest_air) / 2.0 + between(edit rng, 0.0, 5.0),
    soil_conductance: between(edit rng, 1.0, 4.0),
    calm_conductance: between(edit rng, 1.0, 4.0),
    heat_capacity: between(edit rng, 20_000.0, 50_000.0),
    spray_temperature: between(edit rng, 2.0, 20.0),
  }

  sky = Sky.of(forecast)
  weather = Weather {
    cloud: sky.cloud.at(F32(rng.float())),
    wind: sky.wind.at(F32(rng.float())),
    stray_heat: stray_heat_spread * F32(rng.normal()),
  }

  Night { traits, weather, vines: Vines { temperature: sunset_air + between(edit rng, -6.0, 1.0) } }
}

// The state of an xorshift generator, which needs only shifts and so suits a vector lane. It must
// not be zero.
pub fn first_dice(edit rng: random.Rng) -> u32 { u32(rng.between(1, 0xffff_ffff)) }

pub inline fn rolled(dice: u32) -> u32 {
  first = dice ^ (dice <<% 13)
  second = first ^ (first >> 17)
  second ^ (second <<% 5)
}

inline fn fraction(twelve_bits: u16) -> F32 { F32(i32(twelve_bits)) * (1.0 / 4095.0) }

inline fn level(dice: u32) -> F32 { fraction(u16((dice >> 8) & 0xfff)) }

// Cloud and wind jump and don't drift, since a sudden clearing or lull is what catches a watcher
// out.
pub inline fn changes_cloud(dice: u32) -> Bool { (dice & 0xff) < cloud_changes }
pub inline fn changes_wind(dice: u32) -> Bool { (dice & 0xff) > 255 - wind_changes }

pub inline fn Sky.new_cloud(self, dice: u32) -> F32 { @cloud.at(level(dice)) }
pub inline fn Sky.new_wind(self, dice: u32) -> F32 { @wind.at(level(dice)) }

pub inline fn nudge(dice: u32) -> u16 { u16(dice >> 20) }

pub inline fn next_stray_heat(stray_heat: F32, nudge: u16) -> F32 {
  // src/morning.stet relies on this.
  claim if nudge < 4096 and stray_heat.abs() <= 1000.0 {
    result >= min(stray_heat, 0.0) - largest_nudge - 0.001
  }

  stray_heat * stray_heat_kept + (fraction(nudge) - 0.5) * stray_heat_step
}
