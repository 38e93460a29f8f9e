// Tells when the sun is so strong that a night can't get back down to a given temperature, whatever
// its luck. Once that's true of enough nights, the rest of the watch can't change a bed's lows.
//
// Take the worst cloud, wind and stray heat that the night could still get, and let its vines dry
// as if they never ran out of water. The temperature after such a minute is a concave function of
// the one before it. So if neither the floor nor `hottest` leads below the floor, nothing between
// does.
import masks
import ./chance { Sky }
import ./heat { Hour, greater, lesser }
import ./rows { Lane, Row, lanes }
import ./tile { Block }

// In air and over soil that are within these limits, vines never get above `hottest`, and can't
// fall from there to `highest_floor` in a minute. src/morning.tests checks both. Other nights are
// just followed to the end.
const hottest: F32 = 55.0
const highest_floor: F32 = 5.0
const coldest_surroundings: F32 = -20.0
const warmest_surroundings: F32 = 20.0

// In W/m². It's worth a thousandth of a degree a minute, which is far more than rounding.
const spare_watts: F32 = 1.0

// The rest of a watch without sprinklers, from some minute after sunrise. The air only warms, and
// the sunshine grows at a steady rate.
pub data Morning { sky: Sky, first: Hour, last: Hour, minutes: Int }

// The least that the sky, the sun and new stray heat can give between them. They're linear in both
// the cloud and the time, so that's at one end of each.
inline fn Morning.least_from_above(self, clear: F32, air: F32, cloud: F32) -> F32 {
  at_last = @last.sunshine_under(cloud) - chance.largest_nudge * F32(@minutes)
  heat.radiation_absorbed(heat.sky_emissivity(clear, cloud), air)
    + lesser(@first.sunshine_under(cloud), at_last)
}

inline fn Morning.least_watts(self, block: Block, k: Lane, temperature: F32) -> F32 {
  air = block.air(k, @first)
  dew_point = lesser(block.dew_point[k], air)
  clear = heat.clear_emissivity(dew_point)
  from_above = lesser(
    @least_from_above(clear, air, @sky.cloud.low),
    @least_from_above(clear, air, @sky.cloud.high),
  )

  // The air's heat and the dew's both grow with the conductance, and their sum may have either
  // sign.
  vapor_excess = heat.saturation_pressure(dew_point) - heat.saturation_pressure(temperature)
  pull = air - temperature + vapor_excess * (1.0 / heat.psychrometric_constant)
  least_stirring = heat.conductance_in_sun(
    heat.wind_conductance(@sky.wind.low),
    @first.sunshine_under(@sky.cloud.high),
  )
  most_stirring = heat.conductance_in_sun(
    heat.wind_conductance(@sky.wind.high),
    @last.sunshine_under(@sky.cloud.low),
  )
  stirring = if pull > 0.0 { least_stirring } else { most_stirring }

  from_above
    - heat.radiation_absorbed(1.0, temperature)
    + (block.calm_conductance[k] + stirring) * pull
    + block.soil_conductance[k] * (block.soil_temperature[k] - temperature)
    + lesser(block.stray_heat[k], 0.0)
}

// Whether a night that's at or above `floor` is sure to stay there.
inline fn Morning.holds_up(self, block: Block, k: Lane, floor: F32) -> Bool {
  coldest = lesser(block.air(k, @first), block.soil_temperature[k])
  warmest = greater(block.air(k, @last), block.soil_temperature[k])
  is_mild = (coldest >= coldest_surroundings)
    & (warmest <= warmest_surroundings)
    & (block.temperature[k] <= hottest)
    & (floor <= highest_floor)

  // Melting ice can take the vines down to 0°C, or a rounding error below it.
  can_melt_below = (block.ice[k] > 0.0) & (floor > -0.01)
  is_mild & (not can_melt_below) & (@least_watts(block, k, floor) >= spare_watts)
}

// Counts the nights that have been below `floor`, or may yet be. `lows` says how cold each has
// been, and includes its present temperature.
pub simd fn Morning.count_at_risk(self, blocks: [Block], lows: [Row], floor: F32) -> Int {
  require lows.size == blocks.size

  var safe = 0
  for row, block in blocks {
    safe += masks
      .bitmask_x16(k => (lows[row][k] >= floor) & @holds_up(block, k, floor))
      .count_ones()
  }

  blocks.size * lanes - safe
}
