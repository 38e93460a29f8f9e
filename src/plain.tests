// The simulation in its plainest form, which the fast one has to match exactly. It follows one
// night at a time, works everything out afresh each minute, and ranks the nights by sorting them.
//
// It has its own copy of each formula, so that one slip can't change both. To change the model,
// begin here. The order of the operations matters, since a difference in the last bit of one
// temperature can change which nights a reading keeps.
import random
import ./bed { Bed, Run }
import ./chance { Night }
import ./check { next_check }
import ./evidence { Evidence }
import ./heat { Hour, Traits, Vines, Weather }
import ./nights { Fit }
import ./outlook { Outlook }
import ./plan { Plan }
import ./units { Degrees, Forecast, Minute, Range, Reading, celsius }
import ./water { Watering }

fn saturation_pressure(temperature: F32) -> F32 {
  x = (17.62 / 8.0) * temperature / (243.12 + temperature)
  eighth_root = 1.0 + x * (1.0 + x * (0.5 + x * (1.0 / 6.0 + x * (1.0 / 24.0))))
  fourth_root = eighth_root * eighth_root
  square_root = fourth_root * fourth_root
  0.6112 * square_root * square_root
}

fn black_body(temperature: F32) -> F32 {
  squared = (temperature + 273.15) * (temperature + 273.15)
  5.67e-8 * squared * squared
}

const heat_of_vaporization: F32 = 2.5e6
const heat_of_fusion: F32 = 3.34e5

pub fn after_minute(vines: Vines, traits: Traits, weather: Weather, hour: Hour) -> Vines {
  cooling_left = (traits.sunset_air - traits.lowest_air) * hour.warmth_left
  air = traits.lowest_air + cooling_left + hour.morning_warming
  dew_point = min(traits.dew_point, air)
  sunshine = hour.sunshine * (1.0 - 0.7 * weather.cloud)
  from_wind = 30.0 * weather.wind * weather.wind / (weather.wind * weather.wind + 16.0)
  conductance = traits.calm_conductance + from_wind + 0.04 * sunshine

  vapor_excess = saturation_pressure(dew_point) - saturation_pressure(vines.temperature)
  dew = max(conductance * vapor_excess * (60.0 / (0.066 * heat_of_vaporization)), -vines.water)

  clear = 0.711 + dew_point * (0.0056 + dew_point * 0.000073)
  sky = (clear + (1.0 - clear) * 0.9 * weather.cloud) * black_body(air)
  watts = 0.97 * (sky - black_body(vines.temperature))
    + conductance * (air - vines.temperature)
    + traits.soil_conductance * (traits.soil_temperature - vines.temperature)
    + sunshine
    + weather.stray_heat

  from_spray = hour.spray * 4186.0 * (traits.spray_temperature - vines.temperature)
  joules = watts * 60.0 + dew * heat_of_vaporization + from_spray
  temperature = vines.temperature + joules / traits.heat_capacity

  water = vines.water + dew + hour.spray
  enough = -temperature * traits.heat_capacity * (1.0 / heat_of_fusion)
  frozen = min(max(enough, -vines.ice), water)
  Vines {
    temperature: temperature + frozen * heat_of_fusion / traits.heat_capacity,
    water: min(water - frozen, 0.5),
    ice: min(vines.ice + frozen, 0.5),
  }
}

pub fn rolled(dice: u32) -> u32 {
  first = dice ^ (dice <<% 13)
  second = first ^ (first >> 17)
  second ^ (second <<% 5)
}

fn within(range: Range, scale: F32, fraction: F32) -> F32 {
  F32(range.low) * scale + (F32(range.high) * scale - F32(range.low) * scale) * fraction
}

pub fn next_weather(forecast: Forecast, weather: Weather, dice: u32) -> Weather {
  level = F32((dice >> 8) & 0xfff) * (1.0 / 4095.0)
  nudge = F32(dice >> 20) * (1.0 / 4095.0) - 0.5
  Weather {
    cloud: if (dice & 0xff) < 2 { within(forecast.cloud, 0.01, level) } else { weather.cloud },
    wind: if (dice & 0xff) > 251 { within(forecast.wind, 0.44704, level) } else { weather.wind },
    stray_heat: weather.stray_heat * (1.0 - 1.0 / 180.0) + nudge * 2.9,
  }
}

// The dice stay where they are when a reading replaces the nights.
pub data Nights { forecast: Forecast, nights: List<Night>, dice: List<u32>, minute: Minute = 0 }

pub fn Nights.at_sunset(forecast: Forecast, count: Int, seed: Int) -> Nights {
  var rng = random.new(seed), nights = List<Night>(), dice = List<u32>()
  for _ in 0..count {
    nights.push(Night.at_sunset(forecast, edit rng))
    dice.push(chance.first_dice(edit rng))
  }

  Nights { forecast, nights, dice }
}

pub fn Nights.step(edit self, is_sprinkled: Bool = false) {
  hour = Hour {
    ..Hour.at(@minute, @forecast.sunrise),
    spray: if is_sprinkled { 0.0635 } else { 0.0 },
  }

  for index, edit night in @nights {
    @dice[index] = rolled(@dice[index])
    night.vines = after_minute(night.vines, night.traits, night.weather, hour)
    night.weather = next_weather(@forecast, night.weather, @dice[index])
  }

  @minute += 1
}

pub fn Nights.temperatures(self) -> List<F32> { @nights.map(night => night.vines.temperature) }

// The `rank`th from the coldest, rounded down to a tenth of a degree Fahrenheit.
pub fn ranked(temperatures: [F32], rank: Int) -> Degrees {
  temperature = temperatures.sorted_by(item => item)[rank - 1]
  var level = Degrees.units((temperature * 18.0).to_int() else panic("it's a number")) + 32.2
  while celsius(level) > temperature { level -= 0.1 }
  level
}

fn weight_of(temperature: F32, reading: Degrees) -> Int {
  miss = (temperature - celsius(reading)) * (1.0 / (1.5 / 1.8))
  closeness = 1.0 - miss * miss
  if closeness > 0.0 { 1 + (closeness * closeness * 65_535.0).to_int_clamped() } else { 0 }
}

// Lays the weights end to end, and takes the nights at evenly spaced points along them.
pub fn choose_by_weight(weights: [Int]) -> List<Int> {
  total = weights.sum()
  var chosen = List<Int>(), reached = 0
  for index, weight in weights {
    reached += weight
    while (2 * chosen.size + 1) * total < 2 * weights.size * reached { chosen.push(index) }
  }

  chosen
}

pub fn Nights.are_surprised_by(self, reading: Degrees) -> Bool {
  matches = @temperatures().count(temperature => weight_of(temperature, reading) > 0)
  0 < 100 * matches < @nights.size
}

pub fn Nights.learn(edit self, reading: Degrees) -> Fit {
  weights = @temperatures().map(temperature => weight_of(temperature, reading))
  if weights.all(weight => weight == 0) {
    colder_nights = @temperatures().count(temperature => temperature < celsius(reading))
    return if 2 * colder_nights > @nights.size { :too_warm } else { :too_cold }
  }

  @nights = choose_by_weight(weights).map(source => @nights[source])
  :matched
}

// Each curve has an item for every minute, starting at `from`.
pub data Curves {
  from: Minute,
  cold: List<Degrees>,    // the low that 1 night in 20 has reached by then
  likely: List<Degrees>,  // the middle night's temperature
  unmatched: List<Reading> = [],
  believed: List<Reading> = [],  // those that were compared with the nights, and weren't too warm
  surprising: List<Reading> = [],
}

pub fn Curves.cold_at(self, minute: Minute) -> Degrees { @cold[minute - @from] }
pub fn Curves.likely_at(self, minute: Minute) -> Degrees { @likely[minute - @from] }

pub fn Curves.outlook(self, danger: Degrees) -> Outlook {
  Outlook {
    danger_at: @cold.find_where(low => low <= danger).map(index => @from + index),
    cold_low: @cold[@cold.size - 1],
    likely_low: @likely.min() else panic("a curve isn't empty"),
    evidence: Evidence {
      unmatched: @unmatched,
      too_warm: @unmatched.filter(reading => not @believed.has(reading)),
      surprised_at: @surprising.last()?.minute,
      origin: @believed.last(),
    },
  }
}

// The curves start from the latest reading that isn't too warm to believe, or else from sunset.
type Origin { nights: Nights, reading: Reading? = none, fit: Fit = :matched }

// Each run sprays from its start plus the full startup until its stop.
pub fn is_spraying(bed: Bed, minute: Minute) -> Bool {
  if bed.started is some(start) and 60 * (minute - start) >= bed.startup { return true }
  bed.finished.any(run => 60 * (minute - run.start) >= bed.startup and minute < run.stop)
}

pub fn simulate_bed(
  forecast: Forecast,
  readings: [Reading],
  count: Int,
  is_sprinkled: fn(Minute) -> Bool,
) -> Curves {
  var nights = Nights.at_sunset(forecast, count, 1)
  var origin = Origin { nights }, unmatched = List<Reading>(), believed = List<Reading>()
  var surprising = List<Reading>()
  in_order = readings
    .filter(reading => reading.minute >= 0)
    .sorted_by(reading => (reading.minute, -reading.temperature.units))
  for together in in_order.chunks_by(reading => reading.minute) {
    while nights.minute < together[0].minute { nights.step(is_sprinkled(nights.minute)) }

    surprising.append(together.filter(reading => nights.are_surprised_by(reading.temperature)))
    for reading in together {
      fit = nights.learn(reading.temperature)
      if not fit.is_match { unmatched.push(reading) }
      if fit is not :too_warm {
        origin = Origin { nights, reading, fit }
        believed.push(reading)
      }
    }
  }

  Curves { ..look_ahead(origin), unmatched, believed, surprising }
}

fn look_ahead(origin: Origin) -> Curves {
  var nights = copy origin.nights
  if origin.fit is :too_cold { _ = nights.learn(ranked(nights.temperatures(), 1)) }

  var lows = nights.temperatures()
  middle = ranked(lows, lows.size / 2)
  excess: Degrees = origin.reading.map(reading => max(middle - reading.temperature, 0)) else 0
  var cold = List<Degrees>(), likely = List<Degrees>()
  loop {
    temperatures = nights.temperatures()
    for index, temperature in temperatures { lows[index] = min(lows[index], temperature) }
    cold.push(ranked(lows, lows.size.ceil_div(20)) - excess)
    likely.push(ranked(temperatures, lows.size / 2) - excess)
    if nights.minute == nights.forecast.last_minute() { break }
    nights.step()
  }

  Curves { from: origin.nights.minute, cold, likely }
}

// Goes through the minutes one at a time. `last_run` is under way or still to come.
fn gallons_pumped(bed: Bed, last_run: Run?) -> Int {
  var runs = copy bed.finished, minutes = Set<Minute>()
  if last_run is some(run) { runs.push(run) }
  for run in runs {
    for minute in run.start..run.stop { minutes.add(minute) }
  }

  minutes.size * bed.flow
}

fn watering(bed: Bed, curves: Curves, start: Minute, sunrise: Minute, now: Minute) -> Watering {
  earliest = max(sunrise, start + bed.startup.ceil_div(60) + 1)
  var until = max(start, curves.from + curves.likely.size - 1), is_complete = false
  for index, temperature in curves.likely {
    if curves.from + index >= earliest and temperature > max(33, bed.damage + 2) {
      (until, is_complete) = (curves.from + index, true)
      break
    }
  }

  until = max(until, now)
  Watering { until, gallons: gallons_pumped(bed, Run { start, stop: until }), is_complete }
}

fn curves_of(forecast: Forecast, bed: Bed, count: Int) -> Curves {
  simulate_bed(forecast, bed.readings, count, minute => is_spraying(bed, minute))
}

pub fn plan_bed(forecast: Forecast, bed: Bed, count: Int, now: Minute) -> Plan {
  usual = curves_of(forecast, bed, count)
  if count >= 65_536 or usual.surprising.is_empty() {
    return plan_along(usual, forecast, bed, none, now)
  }

  // The start is no later than it would be without the readings that are too warm to believe.
  curves = curves_of(forecast, bed, 65_536)
  readings = bed.readings.filter(reading => reading.minute < 0 or curves.believed.has(reading))
  var start_by: Minute? = none
  if readings != bed.readings {
    start_by = plan_bed(forecast, Bed { ..bed, readings }, count, now).start
  }

  plan_along(curves, forecast, bed, start_by, now)
}

fn plan_along(
  curves: Curves,
  forecast: Forecast,
  bed: Bed,
  start_by: Minute?,
  now: Minute,
) -> Plan {
  outlook = curves.outlook(bed.damage + 2)
  var due = outlook.danger_at.map(minute => minute - 1)
  var pump_alarm: Reading? = none, thawed: Reading? = none
  if bed.readings.min_by(reading => (-reading.minute, reading.temperature.units)) is some(latest) {
    if bed.started is some(started) and 60 * (latest.minute - started) >= bed.startup {
      if latest.temperature <= bed.damage { pump_alarm = latest }
      if latest.temperature < 32 and curves.unmatched.has(latest) { pump_alarm = latest }
      is_recent = latest.minute >= forecast.sunrise and now < latest.minute + 30
      is_warm = latest.temperature > 33 and latest.temperature > bed.damage + 2
      if is_recent and is_warm and not curves.unmatched.has(latest) { thawed = latest }
    }
  }

  early = bed.readings.filter(reading => reading.minute < 0)
  for reading in bed.readings {
    is_replaced = (early + curves.believed).any(other => other.minute > reading.minute)
    if reading.temperature <= bed.damage + 2 and not is_replaced {
      due = min(reading.minute, due else reading.minute)
    }
  }

  start =
    [due.map(minute => minute - bed.startup.ceil_div(60)), start_by].filter_map(at => at).min()
  running_from: Minute? = bed.started else start.map(at => max(at, now))
  var water = running_from.map(at => watering(bed, curves, at, forecast.sunrise, now))
  if water is none and bed.finished.map(run => run.stop).max() is some(until) {
    water = Watering { until, gallons: gallons_pumped(bed, none), is_complete: true }
  }

  stop: Reading? = if start is none { thawed } else { none }
  if stop is not none and bed.started is some(started) {
    gallons = gallons_pumped(bed, Run { start: started, stop: now })
    water = Watering { until: now, gallons, is_complete: true }
  }

  Plan {
    start,
    check: next_check(bed, outlook.evidence, start, now),
    pump_alarm,
    stop,
    watering: water,
    likely_low: outlook.likely_low,
    cold_low: outlook.cold_low,
  }
}
