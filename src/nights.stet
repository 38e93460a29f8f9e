// Thousands of possible nights on one bed, stepped side by side with one night in each SIMD lane.
import parallel
import random
import ./chance { Night, Sky }
import ./heat { Hour }
import ./luck { Dice, Luck }
import ./morning { Morning }
import ./ranks { Level, count_below }
import ./rows { Row, lanes, tile_rows }
import ./tile { Block, Step, step_tile }
import ./units { Degrees, Forecast, Minute, celsius }
import ./weights { Weights, count_matches, has_night_within }

// The upper limit keeps a bed's nights within a few hundred megabytes.
pub type NightCount = Int
  where lanes <= it <= 1 << 20 and it % lanes == 0, "has to be a multiple of 16, from 16 to 1048576"

// A bed's first reading is due at sunset, and is seldom later than this.
const last_snapshot = 48
const snapshot_minutes = 12

// What's the same for every bed: the nights until their first reading, and all that happens to them
// by chance.
pub type Common {
  pub readonly forecast: Forecast,
  pub readonly count: NightCount,
  untouched: List<List<Block>>,  // with no reading or water, at each multiple of `snapshot_minutes`
  steps: List<Step>,             // one for each minute of the watch
  stored_minutes: Size,
  stored_luck: List<Luck>,  // one for each tile
  later_dice: List<Dice>,   // as they lie after the stored minutes
}

// The luck of the first `stored_minutes` is rolled here, at 2 bytes a night for each minute. Each
// bed rolls the rest for itself, so this changes only the speed.
pub fn Common.new(
  forecast: Forecast,
  count: NightCount,
  seed: Int,
  stored_minutes: Size,
) -> Common {
  var rng = random.new(seed)
  var blocks = List.filled(count / lanes, Block {})
  var dice = List.filled(blocks.size, [u32(0); lanes])
  for row, edit block in blocks {
    for k in 0..lanes {
      block.set_night(k, Night.at_sunset(forecast, edit rng))
      dice[row][k] = chance.first_dice(edit rng)
    }
  }

  var luck = List.filled(blocks.size.ceil_div(tile_rows), Luck())
  parallel.each_index(luck.size, tile => {
    luck[tile].roll(edit dice.chunk_up_to(tile, tile_rows), Sky.of(forecast), stored_minutes)
  })

  var common = Common {
    forecast,
    count,
    steps: steps_of_watch(forecast, blocks),
    untouched: [blocks],
    stored_minutes,
    stored_luck: luck,
    later_dice: dice,
  }

  // The dice don't move while the luck is stored, so these need none of their own.
  for minute in snapshot_minutes..=min(last_snapshot, stored_minutes) by snapshot_minutes {
    var nights = Nights.untouched(common, minute)
    common.untouched.push(take nights.blocks)
  }

  common
}

fn steps_of_watch(forecast: Forecast, blocks: [Block]) -> List<Step> {
  // How far the air is above its dew point on the dampest night, at sunset and at its lowest. At
  // other hours, no night's is less than the same blend of the two as the air is.
  var at_sunset = F32.infinity(), at_lowest = F32.infinity()
  for block in blocks {
    for k in 0..lanes {
      at_lowest = min(at_lowest, block.lowest_air[k] - block.dew_point[k])
      at_sunset = min(at_sunset, block.lowest_air[k] + block.air_range[k] - block.dew_point[k])
    }
  }

  var steps = List<Step>(), was_damp = false
  for minute in 0..forecast.last_minute() {
    hour = Hour.at(minute, forecast.sunrise)
    is_damp = hour.air(at_lowest, at_sunset - at_lowest) < 0.01  // That's far more than rounding.
    steps.push(Step { hour, humidity_changes: is_damp or was_damp })
    was_damp = is_damp
  }

  steps
}

pub type Nights {
  blocks: List<Block>,
  dice: List<Dice>,
  pub readonly minute: Minute = 0,

  // Room for `learn` to work in.
  weights: Weights = Weights(),
  spare: List<Block> = [],
}

// The nights of a bed that has had no reading and no water before `minute`.
pub fn Nights.untouched(common: Common, minute: Size) -> Nights {
  claim result.minute == minute

  snapshot = min(minute / snapshot_minutes, common.untouched.size - 1)
  var nights = Nights {
    blocks: common.untouched[snapshot],
    dice: common.later_dice,
    minute: snapshot * snapshot_minutes,
  }

  nights.pass(common, minute)
  nights
}

pub fn Nights.rows(self) -> Size { @blocks.size }
pub fn Nights.count(self) -> Int { @blocks.size * lanes }

pub fn Nights.temperatures(self) -> List<Row> { @blocks.map(block => block.temperature) }

// Luck that wasn't stored is rolled for this many minutes at a time, so that it stays in the cache.
const rolled_minutes = 16

// Moves every night on to the minute `until`. Unless `history` is empty, it gets all the nights'
// temperatures after the first minute, then all after the second, and so on.
pub fn Nights.advance(
  edit self,
  common: Common,
  until: Minute,
  is_sprinkled: Bool,
  edit history: [Row],
) {
  claim @minute == max(old @minute, until), @blocks.size == old @blocks.size

  from = @minute
  stride = @blocks.size
  var rolled = Luck()
  while @minute < until {
    is_stored = @minute < common.stored_minutes
    end = min(until, if is_stored { common.stored_minutes } else { @minute + rolled_minutes })
    steps = common.steps[@minute..end]
    for tile, stored in common.stored_luck {
      edit blocks = @blocks.chunk_up_to(tile, tile_rows)
      edit kept = history[min((@minute - from) * stride + tile * tile_rows, history.size)..]
      if is_stored {
        step_tile(edit blocks, steps, is_sprinkled, stored, @minute, edit kept, stride)
      } else {
        rolled.roll(edit @dice.chunk_up_to(tile, tile_rows), Sky.of(common.forecast), steps.size)
        step_tile(edit blocks, steps, is_sprinkled, rolled, 0, edit kept, stride)
      }
    }

    @minute = end
  }
}

pub fn Nights.pass(edit self, common: Common, until: Minute, is_sprinkled: Bool = false) {
  var no_history = List<Row>()
  @advance(common, until, is_sprinkled, edit no_history)
}

// Counts the nights that have been below `floor`, as `lows` says, or that may be before the watch
// ends if they get no water.
pub fn Nights.count_at_risk(self, common: Common, lows: [Row], floor: Degrees) -> Int {
  require common.forecast.sunrise <= @minute < common.forecast.last_minute()

  morning = Morning.of(Sky.of(common.forecast), common.steps[@minute..]) else return @count()
  morning.count_at_risk(@blocks, lows, celsius(floor))
}

// How a reading compares with the nights.
pub table Fit | is_match: Bool {
  matched     | true
  too_cold    | false
  too_warm    | false
}

pub spec fn Nights.has_one_within(self, fahrenheit: F32, reading: Level) -> Bool {
  has_night_within(@blocks, celsius(reading), fahrenheit)
}

// Whether some nights match a reading taken at this minute, but fewer than 1 in 100.
pub fn Nights.are_surprised_by(self, reading: Level) -> Bool {
  0 < 100 * count_matches(@blocks, celsius(reading)) < @count()
}

// Gives more weight to the nights that match a reading taken at this minute. Weight takes the form
// of copies: a night that matches well is copied into the lanes of those that don't, so no lane is
// spent on a night that's been ruled out. If no night matches, nothing changes.
pub fn Nights.learn(edit self, reading: Level) -> Fit {
  // A reading matches just when some night is within 1.5°F of it, give or take rounding.
  claim if (old self).has_one_within(1.4999, reading) { result.is_match }
  claim if result.is_match { (old self).has_one_within(1.5001, reading) }

  claim result.is_match or identical(@blocks, old @blocks)

  @weights.weigh(@blocks, celsius(reading))
  if @weights.matches == 0 {
    colder_nights = count_below(@temperatures(), celsius(reading))
    return if 2 * colder_nights > @count() { :too_warm } else { :too_cold }
  }

  @spare.grow_to(@blocks.size, Block {})
  @weights.choose(@blocks, edit @spare)
  swap(edit @blocks, edit @spare)
  :matched
}

// Frees the room that `learn` works in.
pub fn Nights.finish_learning(edit self) { (@weights, @spare) = (Weights(), []) }
