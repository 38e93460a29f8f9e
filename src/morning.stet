// Tells when the sun is so strong that a night can't get back down to a given temperature, whatever
// its luck. Once that's true of enough nights, the rest of the watch can't change a bed's lows.
//
// Take the worst cloud, wind and stray heat that the night could still get, and let its vines dry
// as if they never ran out of water. The temperature after such a minute is a concave function of
// the one before it. So if neither the floor nor `hottest` leads below the floor, nothing between
// does.
import masks
import ./chance { Sky }
import ./heat { Hour, greater, lesser }
import ./rows { Lane, Row, lanes }
import ./tile { Block, Step }

// With air, soil and sun that are within these limits, vines never get above `hottest`, and can't
// fall from there to `highest_floor` in a minute. src/morning.tests checks both. Other nights are
// just followed to the end.
const hottest: F32 = 55.0
const highest_floor: F32 = 5.0
const coldest_surroundings: F32 = -20.0
const warmest_surroundings: F32 = 20.0
const most_sunshine: F32 = 360.0

// In W/m². It's worth a thousandth of a degree a minute, which is far more than rounding.
const spare_watts: F32 = 1.0

// What the rest of a watch without sprinklers may bring, from some minute after sunrise. It's taken
// from the hours themselves, so they can go up and down in any way.
pub type Morning {
  sky: Sky,
  least: Hour,  // has the least warming and the least sunshine of any minute
  most: Hour,

  // The least that the sun and new stray heat can give between them, under the least and the most
  // cloud.
  sun_if_clear: F32,
  sun_if_cloudy: F32,
}

// The least that the sun and new stray heat can give, some minutes from now.
fn least_sun(hour: Hour, cloud: F32, minutes: Size) -> F32 {
  hour.sunshine_under(cloud) - chance.largest_nudge * F32(minutes)
}

spec fn Morning.allows_for(self, hour: Hour, minutes: Size) -> Bool {
  hour.warmth_left == 0.0
    and hour.spray == 0.0
    and @least.morning_warming <= hour.morning_warming <= @most.morning_warming
    and 0.0 <= @least.sunshine <= hour.sunshine <= @most.sunshine <= most_sunshine
    and not (least_sun(hour, @sky.cloud.low, minutes) < @sun_if_clear)
    and not (least_sun(hour, @sky.cloud.high, minutes) < @sun_if_cloudy)
}

// Returns none if there's an hour that the bound isn't meant for.
pub fn Morning.of(sky: Sky, steps: [Step]) -> Morning? {
  claim if result is some(morning) {
    every minutes, step in steps { morning.allows_for(step.hour, minutes) }
  }

  var morning = Morning {
    sky,
    least: Hour { warmth_left: 0.0, morning_warming: F32.infinity(), sunshine: most_sunshine },
    most: Hour { warmth_left: 0.0, morning_warming: -F32.infinity(), sunshine: 0.0 },
    sun_if_clear: F32.infinity(),
    sun_if_cloudy: F32.infinity(),
  }

  for minutes, step in steps {
    invariant every earlier in 0..minutes { morning.allows_for(steps[earlier].hour, earlier) }
    invariant morning.least.sunshine >= 0.0, morning.most.sunshine <= most_sunshine
    invariant not morning.least.morning_warming.is_nan(), not morning.most.morning_warming.is_nan()

    // This names every field, so that a new one won't compile until the bound allows for it.
    Hour { warmth_left, morning_warming, sunshine, spray } = step.hour
    is_usual = warmth_left == 0.0 and spray == 0.0 and 0.0 <= sunshine <= most_sunshine
    if not is_usual or morning_warming.is_nan() { return none }

    morning.least.morning_warming = lesser(morning_warming, morning.least.morning_warming)
    morning.most.morning_warming = greater(morning_warming, morning.most.morning_warming)
    morning.least.sunshine = lesser(sunshine, morning.least.sunshine)
    morning.most.sunshine = greater(sunshine, morning.most.sunshine)
    morning.sun_if_clear =
      lesser(least_sun(step.hour, sky.cloud.low, minutes), morning.sun_if_clear)
    morning.sun_if_cloudy =
      lesser(least_sun(step.hour, sky.cloud.high, minutes), morning.sun_if_cloudy)
  }

  morning
}

// The least heat that vines at this temperature can gain. It needs each term of the heat model, and
// src/morning.tests fails if the two differ.
inline fn Morning.least_watts(self, block: Block, k: Lane, temperature: F32) -> F32 {
  air = block.air(k, @least)
  dew_point = lesser(block.dew_point[k], air)
  clear = heat.clear_emissivity(dew_point)

  // The sky and the sun are both linear in the cloud, so their least is at one end of its range.
  from_above = lesser(
    heat.radiation_absorbed(heat.sky_emissivity(clear, @sky.cloud.low), air) + @sun_if_clear,
    heat.radiation_absorbed(heat.sky_emissivity(clear, @sky.cloud.high), air) + @sun_if_cloudy,
  )

  // The air's heat and the dew's both grow with the conductance, and their sum may have either
  // sign.
  vapor_excess = heat.saturation_pressure(dew_point) - heat.saturation_pressure(temperature)
  pull = air - temperature + vapor_excess * (1.0 / heat.psychrometric_constant)
  least_stirring = heat.conductance_in_sun(
    heat.wind_conductance(@sky.wind.low),
    @least.sunshine_under(@sky.cloud.high),
  )
  most_stirring = heat.conductance_in_sun(
    heat.wind_conductance(@sky.wind.high),
    @most.sunshine_under(@sky.cloud.low),
  )
  stirring = if pull > 0.0 { least_stirring } else { most_stirring }

  from_above
    - heat.radiation_absorbed(1.0, temperature)
    + (block.calm_conductance[k] + stirring) * pull
    + block.soil_conductance[k] * (block.soil_temperature[k] - temperature)
    + lesser(block.stray_heat[k], 0.0)
}

// Whether a night that's at or above `floor` is sure to stay there.
inline fn Morning.holds_up(self, block: Block, k: Lane, floor: F32) -> Bool {
  coldest = lesser(block.air(k, @least), block.soil_temperature[k])
  warmest = greater(block.air(k, @most), block.soil_temperature[k])
  is_mild = (coldest >= coldest_surroundings)
    & (warmest <= warmest_surroundings)
    & (block.temperature[k] <= hottest)
    & (floor <= highest_floor)

  // Melting ice can take the vines down to 0°C, or a rounding error below it.
  can_melt_below = (block.ice[k] > 0.0) & (floor > -0.01)
  is_mild & (not can_melt_below) & (@least_watts(block, k, floor) >= spare_watts)
}

// Counts the nights that have been below `floor`, or may yet be. `lows` says how cold each has
// been, and includes its present temperature.
pub simd fn Morning.count_at_risk(self, blocks: [Block], lows: [Row], floor: F32) -> Int {
  require lows.size == blocks.size

  var safe = 0
  for row, block in blocks {
    safe += masks
      .bitmask_x16(k => (lows[row][k] >= floor) & @holds_up(block, k, floor))
      .count_ones()
  }

  blocks.size * lanes - safe
}
