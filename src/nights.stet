// Thousands of possible nights on one bed, stepped side by side with one night in each SIMD lane.
import random
import ./chance { Night, Sky }
import ./heat { Hour, Traits, Vines, Weather }
import ./units { Degrees, Forecast, Minute, celsius }

pub const lanes = 16

// The upper limit keeps a bed's nights within a few hundred megabytes.
pub type NightCount = Int
  where lanes <= it <= 1 << 20 and it % lanes == 0, "has to be a multiple of 16, from 16 to 1048576"

type Row = [F32; lanes]
const zeros: Row = [0.0; lanes]

// Each field of a Night has its own row, so that it loads as a vector.
type Block {
  temperature: Row = zeros,
  water: Row = zeros,
  ice: Row = zeros,
  cloud: Row = zeros,
  wind: Row = zeros,
  stray_heat: Row = zeros,
  sunset_air: Row = zeros,
  lowest_air: Row = zeros,
  dew_point: Row = zeros,
  soil_temperature: Row = zeros,
  soil_conductance: Row = zeros,
  calm_conductance: Row = zeros,
  heat_capacity: Row = zeros,
  spray_temperature: Row = zeros,

  // The lowest temperature since the last call of `forget_lows`.
  low: Row = zeros,

  // The dice belong to the lane and not to its night, so that copies of a night soon go their own
  // ways.
  dice: [u32; lanes] = [0; lanes],
}

type Lane = Int where 0 <= it < lanes

inline fn Block.night(self, k: Lane) -> Night {
  Night {
    vines: Vines { temperature: @temperature[k], water: @water[k], ice: @ice[k] },
    weather: Weather { cloud: @cloud[k], wind: @wind[k], stray_heat: @stray_heat[k] },
    traits: Traits {
      sunset_air: @sunset_air[k],
      lowest_air: @lowest_air[k],
      dew_point: @dew_point[k],
      soil_temperature: @soil_temperature[k],
      soil_conductance: @soil_conductance[k],
      calm_conductance: @calm_conductance[k],
      heat_capacity: @heat_capacity[k],
      spray_temperature: @spray_temperature[k],
    },
  }
}

inline fn Block.set_state(edit self, k: Lane, vines: Vines, weather: Weather) {
  @temperature[k] = vines.temperature
  @water[k] = vines.water
  @ice[k] = vines.ice
  @cloud[k] = weather.cloud
  @wind[k] = weather.wind
  @stray_heat[k] = weather.stray_heat
}

fn Block.set_night(edit self, k: Lane, night: Night) {
  @set_state(k, night.vines, night.weather)
  @low[k] = night.vines.temperature
  @sunset_air[k] = night.traits.sunset_air
  @lowest_air[k] = night.traits.lowest_air
  @dew_point[k] = night.traits.dew_point
  @soil_temperature[k] = night.traits.soil_temperature
  @soil_conductance[k] = night.traits.soil_conductance
  @calm_conductance[k] = night.traits.calm_conductance
  @heat_capacity[k] = night.traits.heat_capacity
  @spray_temperature[k] = night.traits.spray_temperature
}

simd fn step_blocks(edit blocks: [Block], sky: Sky, hour: Hour) {
  for edit block in blocks {
    for k in 0..lanes {
      night = block.night(k)
      dice = chance.rolled(block.dice[k])
      vines = heat.after_minute(night.vines, night.traits, night.weather, hour)
      block.set_state(k, vines, sky.next_weather(night.weather, dice))
      block.low[k] = heat.lesser(block.low[k], vines.temperature)
      block.dice[k] = dice
    }
  }
}

pub type Nights { blocks: List<Block>, forecast: Forecast, pub readonly minute: Minute = 0 }

pub fn Nights.at_sunset(forecast: Forecast, count: NightCount, seed: Int) -> Nights {
  var rng = random.new(seed), blocks = List.filled(count / lanes, Block {})
  for edit block in blocks {
    for k in 0..lanes {
      block.set_night(k, Night.at_sunset(forecast, edit rng))
      block.dice[k] = chance.first_dice(edit rng)
    }
  }

  Nights { blocks, forecast }
}

pub fn Nights.count(self) -> Int { @blocks.size * lanes }

fn Nights.night(self, index: Size) -> Night { @blocks[index / lanes].night(index % lanes) }

// Moves every night on by a minute.
pub fn Nights.step(edit self, is_sprinkled: Bool = false) {
  var hour = Hour.at(@minute, @forecast.sunrise)
  if is_sprinkled { hour.spray = heat.sprinkler_spray }
  step_blocks(edit @blocks, Sky.of(@forecast), hour)
  @minute += 1
}

pub fn Nights.forget_lows(edit self) {
  for edit block in @blocks { block.low = block.temperature }
}

// What to rank the nights by: their temperature at this minute, or their lowest one so far.
pub type Measure = temperature | low

simd fn count_below(blocks: [Block], measure: Measure, limit: F32) -> Int {
  var counts = [u32(0); lanes]
  for block in blocks {
    row = if measure is :low { block.low } else { block.temperature }
    for k in 0..lanes {
      counts[k] = counts[k] +% if row[k] < limit { 1 } else { 0 }
    }
  }

  counts.sum(count => Int(count))
}

// Returns the measure of the night that's `rank`th from the coldest, rounded down to a tenth.
//
// It walks there from `guess`, and counts the nights at each tenth. The answer hardly moves in a
// minute, so with the last one as the guess, that's two or three passes in place of a sort.
pub fn Nights.ranked(self, measure: Measure, rank: Int, guess: Degrees) -> Degrees {
  require 1 <= rank <= @count()

  var level = guess
  while count_below(@blocks, measure, celsius(level)) >= rank { level -= 0.1 }
  while count_below(@blocks, measure, celsius(level + 0.1)) < rank {
    level += 0.1
    if level > 1000 {
      panic("a night's temperature has run away, or isn't a number")
    }
  }

  level
}

// A night matches a reading that's within 1.5°F of it. This is in degrees Celsius.
const match_distance: F32 = 1.5 / 1.8

// A night's weight falls smoothly with its distance from the reading, and is zero exactly when it
// doesn't match.
simd fn weights_for(blocks: [Block], reading: F32) -> List<u32> {
  var weights = List<u32>()
  for block in blocks {
    var row = [u32(0); lanes]
    for k in 0..lanes {
      miss = (block.temperature[k] - reading) * (1.0 / match_distance)
      closeness = 1.0 - miss * miss
      weight = 1 + u32((closeness * closeness * 65_535.0).to_int_clamped(0, 65_535))
      row[k] = if closeness > 0.0 { weight } else { 0 }
    }

    weights.extend(row)
  }

  weights
}

// Chooses as many nights as there are weights, each in proportion to its weight. It lays the
// weights end to end, and takes the nights at evenly spaced points along them.
fn choose_by_weight(weights: [u32]) -> List<Size> {
  require weights.any(weight => weight > 0)

  total = weights.sum(weight => Int(weight))
  var chosen = List<Size>(), reached = 0
  for index, weight in weights {
    reached += weight
    while (2 * chosen.size + 1) * total < 2 * weights.size * reached { chosen.push(index) }
  }

  chosen
}

// How a reading compares with the nights.
pub table Fit | is_match: Bool {
  usual       | true
  surprising  | true  // Fewer than 1 night in 100 matches it.
  too_cold    | false
  too_warm    | false
}

// Gives more weight to the nights that match a reading taken at this minute. Weight takes the form
// of copies: a night that matches well is copied into the lanes of those that don't, so no lane is
// spent on a night that's been ruled out. If no night matches, nothing changes.
pub fn Nights.learn(edit self, reading: Degrees) -> Fit {
  weights = weights_for(@blocks, celsius(reading))
  matches = weights.count(weight => weight > 0)
  if matches == 0 {
    colder_nights = count_below(@blocks, :temperature, celsius(reading))
    return if 2 * colder_nights > @count() { :too_warm } else { :too_cold }
  }

  before = self
  for index, source in choose_by_weight(weights) {
    @blocks[index / lanes].set_night(index % lanes, before.night(source))
  }

  if 100 * matches < @count() { :surprising } else { :usual }
}
