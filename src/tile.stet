// Steps a tile of nights through several minutes, while it stays in the processor's nearest cache.
//
// Every temperature has to come out the same as in src/plain.tests, to the last bit. So this never
// reorders or fuses arithmetic. It only remembers what seldom changes, and skips adding zeros.
import masks
import ./chance { Night }
import ./heat { Hour, Surroundings, Vines }
import ./luck { Luck, Nudges }
import ./rows { Lane, Row, lanes, tile_rows, zeros }

// Sixteen nights, with a row for each thing that's known of them.
pub data Block {
  temperature: Row = zeros,
  stray_heat: Row = zeros,
  lowest_air: Row = zeros,
  air_range: Row = zeros,
  emissivity: Row = zeros,   // of the sky, with its cloud
  conductance: Row = zeros,  // to the air, with its wind
  soil_temperature: Row = zeros,
  soil_conductance: Row = zeros,
  heat_capacity: Row = zeros,
  dew_point: Row = zeros,
  vapor_pressure: Row = zeros,  // of the air
  water: Row = zeros,
  ice: Row = zeros,
  cloud: Row = zeros,
  clear_emissivity: Row = zeros,
  calm_conductance: Row = zeros,
  spray_temperature: Row = zeros,
}

pub fn Block.set_night(edit self, k: Lane, night: Night) {
  @temperature[k] = night.vines.temperature
  @water[k] = night.vines.water
  @ice[k] = night.vines.ice
  @stray_heat[k] = night.weather.stray_heat
  @cloud[k] = night.weather.cloud
  @conductance[k] = night.traits.calm_conductance + heat.wind_conductance(night.weather.wind)
  @lowest_air[k] = night.traits.lowest_air
  @air_range[k] = night.traits.sunset_air - night.traits.lowest_air
  @dew_point[k] = night.traits.dew_point
  @soil_temperature[k] = night.traits.soil_temperature
  @soil_conductance[k] = night.traits.soil_conductance
  @calm_conductance[k] = night.traits.calm_conductance
  @heat_capacity[k] = night.traits.heat_capacity
  @spray_temperature[k] = night.traits.spray_temperature
  @set_humidity(k, night.traits.dew_point)
}

// Sets each row from itself and the same row of another block.
pub inline fn Block.combine(edit self, other: Block, new_row: fn(Row, Row) -> Row) {
  @temperature = new_row(@temperature, other.temperature)
  @stray_heat = new_row(@stray_heat, other.stray_heat)
  @lowest_air = new_row(@lowest_air, other.lowest_air)
  @air_range = new_row(@air_range, other.air_range)
  @emissivity = new_row(@emissivity, other.emissivity)
  @conductance = new_row(@conductance, other.conductance)
  @soil_temperature = new_row(@soil_temperature, other.soil_temperature)
  @soil_conductance = new_row(@soil_conductance, other.soil_conductance)
  @heat_capacity = new_row(@heat_capacity, other.heat_capacity)
  @dew_point = new_row(@dew_point, other.dew_point)
  @vapor_pressure = new_row(@vapor_pressure, other.vapor_pressure)
  @water = new_row(@water, other.water)
  @ice = new_row(@ice, other.ice)
  @cloud = new_row(@cloud, other.cloud)
  @clear_emissivity = new_row(@clear_emissivity, other.clear_emissivity)
  @calm_conductance = new_row(@calm_conductance, other.calm_conductance)
  @spray_temperature = new_row(@spray_temperature, other.spray_temperature)
}

pub inline fn Block.air(self, k: Lane, hour: Hour) -> F32 {
  hour.air(@lowest_air[k], @air_range[k])
}

inline fn Block.set_humidity(edit self, k: Lane, dew_point: F32) {
  @vapor_pressure[k] = heat.saturation_pressure(dew_point)
  @clear_emissivity[k] = heat.clear_emissivity(dew_point)
  @emissivity[k] = heat.sky_emissivity(@clear_emissivity[k], @cloud[k])
}

// Air that cools below its dew point takes the dew point down with it. `humidity_changes` is true
// at any minute when that may move a night's.
pub data Step { hour: Hour, humidity_changes: Bool }

// Vines with no water or ice on them, and this far above the dew point, stay dry for the minute.
// The margin is hundreds of times the rounding in a vapor pressure.
const dry_margin: F32 = 0.01

inline fn Block.may_form_dew(self, k: Lane) -> Bool { @temperature[k] - @dew_point[k] < dry_margin }

// A set of a tile's blocks, with a bit for each.
type Rows = u64

inline fn all_rows(blocks: [Block]) -> Rows { (u64(1) << blocks.size) - 1 }

// The blocks in which some night passes the test.
inline fn rows_where(blocks: [Block], test: fn(Block, Lane) -> Bool) -> Rows {
  require blocks.size <= tile_rows

  var rows: Rows = 0
  for row, block in blocks {
    rows |= u64(masks.bitmask_x16(k => test(block, k)) != 0) << row
  }

  rows
}

// The blocks in which some night is wet, or may become so.
inline fn wet_rows(blocks: [Block]) -> Rows {
  rows_where(blocks, (block, k) => block.may_form_dew(k) | (block.water[k] + block.ice[k] > 0.0))
}

inline fn for_each_row(rows: Rows, visit: fn(Int)) {
  var left = rows
  while left != 0 {
    visit(masks.first_set_bit(left))
    left = masks.clear_first_set_bit(left)
  }
}

// `damp` has the blocks in which the air may have been below a dew point in the last minute.
inline fn update_humidity(edit blocks: [Block], edit damp: Rows, hour: Hour) {
  now_damp = rows_where(blocks, (block, k) => block.air(k, hour) < block.dew_point[k])
  for_each_row(damp | now_damp, row => {
    edit block = blocks[row]
    for k in 0..lanes {
      block.set_humidity(k, heat.lesser(block.dew_point[k], block.air(k, hour)))
    }
  })

  damp = now_damp
}

// Which terms a minute needs. Each call passes literals, so that it gets a copy without the others.
data Terms { sun: Bool, spray: Bool }

inline fn Block.air_conductance(self, k: Lane, hour: Hour, terms: Terms) -> F32 {
  if not terms.sun { return @conductance[k] }
  heat.conductance_in_sun(@conductance[k], hour.sunshine_under(@cloud[k]))
}

// The heat that a night gains in the minute, apart from dew, spray and freezing.
inline fn Block.dry_joules(self, k: Lane, hour: Hour, terms: Terms) -> F32 {
  night_air = @lowest_air[k] + @air_range[k] * hour.warmth_left
  var watts = Surroundings {
    air: if terms.sun { night_air + hour.morning_warming } else { night_air },
    air_conductance: @air_conductance(k, hour, terms),
    sky_emissivity: @emissivity[k],
    soil: @soil_temperature[k],
    soil_conductance: @soil_conductance[k],
  }.watts_into(@temperature[k])

  if terms.sun { watts += hour.sunshine_under(@cloud[k]) }
  (watts + @stray_heat[k]) * heat.step_seconds
}

// Moves the blocks on to where they'd be if nothing froze or melted, and returns whether dew may
// now form in one that was dry.
//
// The work is split into short loops, since the processor can only overlap so many instructions.
inline fn exchange_heat(
  edit blocks: [Block],
  wet: Rows,
  nudges: [Nudges],
  edit roots: [Row; tile_rows],
  hour: Hour,
  terms: Terms,
) -> Bool {
  require blocks.size <= tile_rows, nudges.size == blocks.size

  for_each_row(wet, row => {
    for k in 0..lanes {
      roots[row][k] = heat.pressure_root(blocks[row].temperature[k])
    }
  })

  var closest = [dry_margin; lanes]
  for_each_row(all_rows(blocks) & ~wet, row => {
    edit block = blocks[row]
    for k in 0..lanes {
      block.temperature[k] += block.dry_joules(k, hour, terms) / block.heat_capacity[k]
      block.stray_heat[k] = chance.next_stray_heat(block.stray_heat[k], nudges[row][k])
      closest[k] = heat.lesser(closest[k], block.temperature[k] - block.dew_point[k])
    }
  })

  for_each_row(wet, row => {
    edit block = blocks[row]
    for k in 0..lanes {
      vapor_excess = block.vapor_pressure[k] - heat.pressure_from_root(roots[row][k])
      dew = heat.dew_formed(block.air_conductance(k, hour, terms), vapor_excess, block.water[k])
      var joules = block.dry_joules(k, hour, terms) + dew * heat.heat_of_vaporization
      block.water[k] += dew
      if terms.spray {
        warmer_by = block.spray_temperature[k] - block.temperature[k]
        joules += heat.joules_from_spray(hour.spray, warmer_by)
        block.water[k] += hour.spray
      }

      block.temperature[k] += joules / block.heat_capacity[k]
      block.stray_heat[k] = chance.next_stray_heat(block.stray_heat[k], nudges[row][k])
    }
  })

  masks.bitmask_x16(k => closest[k] < dry_margin) != 0
}

inline fn Block.freeze_or_melt(edit self) {
  for k in 0..lanes {
    before = Vines { temperature: @temperature[k], water: @water[k], ice: @ice[k] }
    after = heat.freeze_or_melt(before, @heat_capacity[k])
    (@temperature[k], @water[k], @ice[k]) = (after.temperature, after.water, after.ice)
  }
}

inline fn change_weather(edit blocks: [Block], luck: Luck, minute: Size) {
  for change in luck.clouds_in(minute) {
    edit block = blocks[change.row]
    block.cloud[change.lane] = change.value
    block.emissivity[change.lane] =
      heat.sky_emissivity(block.clear_emissivity[change.lane], change.value)
  }

  for change in luck.winds_in(minute) {
    edit block = blocks[change.row]
    block.conductance[change.lane] = block.calm_conductance[change.lane] + change.value
  }
}

// Takes the steps with the luck from its minute `first` on. Unless `history` is empty, it gets the
// temperatures after each step, `stride` rows apart.
pub simd fn step_tile(
  edit blocks: [Block],
  steps: [Step],
  is_sprinkled: Bool,
  luck: Luck,
  first: Size,
  edit history: [Row],
  stride: Size,
) {
  require blocks.size <= tile_rows

  var roots = [zeros; tile_rows]
  var wet = if is_sprinkled { all_rows(blocks) } else { wet_rows(blocks) }
  var damp = all_rows(blocks)
  for index, step in steps {
    hour = Hour { ..step.hour, spray: if is_sprinkled { heat.sprinkler_spray } else { 0.0 } }
    if step.humidity_changes { update_humidity(edit blocks, edit damp, hour) }

    nudges = luck.nudges.chunk(first + index, blocks.size)
    dew_may_form = if hour.sunshine > 0.0 {
      exchange_heat(edit blocks, wet, nudges, edit roots, hour, Terms { sun: true, spray: true })
    } else if is_sprinkled {
      exchange_heat(edit blocks, wet, nudges, edit roots, hour, Terms { sun: false, spray: true })
    } else {
      exchange_heat(edit blocks, wet, nudges, edit roots, hour, Terms { sun: false, spray: false })
    }

    change_weather(edit blocks, luck, first + index)
    for_each_row(wet, row => blocks[row].freeze_or_melt())
    if dew_may_form { wet = wet_rows(blocks) }
    if not history.is_empty() {
      edit kept = history[index * stride..index * stride + blocks.size]
      for row, block in blocks { kept[row] = block.temperature }
    }
  }
}
