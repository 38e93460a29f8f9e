// What the dice do to a tile's weather, minute by minute.
//
// The dice belong to the lanes and not to their nights, so that copies of a night soon go their own
// ways. No reading moves them, so every bed has the same luck, and it only has to be rolled once.
import masks
import ./chance { Sky }
import ./heat
import ./rows { lanes, tile_rows }

pub type Dice = [u32; lanes]

// Nudges to stray heat. Floats would save a little arithmetic, but take twice the memory and cache.
pub type Nudges = [u16; lanes]

// One lane of a tile gets a new cloud cover, or a new conductance from the wind.
pub data Change { row: u8, lane: u8 where it < lanes, value: F32 }

data Totals { clouds: u32, winds: u32 }

pub type Luck {
  pub readonly nudges: List<Nudges> = [],  // with all of a minute's rows together
  clouds: List<Change> = [],
  winds: List<Change> = [],
  totals: List<Totals> = [],  // the changes before each minute, and after the last
}

pub fn Luck.new() -> Luck { Luck {} }

// These count minutes from the first that was rolled.
pub inline fn Luck.clouds_in(self, minute: Size) -> [Change] {
  @clouds[Int(@totals[minute].clouds)..Int(@totals[minute + 1].clouds)]
}

pub inline fn Luck.winds_in(self, minute: Size) -> [Change] {
  @winds[Int(@totals[minute].winds)..Int(@totals[minute + 1].winds)]
}

// Replaces this luck with that of the next few minutes.
pub simd fn Luck.roll(edit self, edit dice: [Dice], sky: Sky, minutes: Size) {
  require dice.size <= tile_rows

  @nudges.grow_to(minutes * dice.size, [0; lanes])
  @clouds.clear()
  @winds.clear()
  @totals = [Totals { clouds: 0, winds: 0 }]
  for minute in 0..minutes {
    edit nudges = @nudges.chunk(minute, dice.size)
    for row, edit rolls in dice {
      for k in 0..lanes {
        rolls[k] = chance.rolled(rolls[k])
        nudges[row][k] = chance.nudge(rolls[k])
      }
    }

    for_each_lane(dice, chance.changes_cloud, (row, lane, roll) => {
      @clouds.push(Change { row, lane, value: sky.new_cloud(roll) })
    })

    for_each_lane(dice, chance.changes_wind, (row, lane, roll) => {
      @winds.push(Change { row, lane, value: heat.wind_conductance(sky.new_wind(roll)) })
    })

    @totals.push(Totals { clouds: u32(@clouds.size), winds: u32(@winds.size) })
  }
}

// Calls `visit` with the row, the lane and the roll of each of the dice that `is_wanted`.
inline fn for_each_lane(dice: [Dice], is_wanted: fn(u32) -> Bool, visit: fn(u8, u8, u32)) {
  for row, rolls in dice {
    var left = u64(masks.bitmask_x16(k => is_wanted(rolls[k])))
    while left != 0 {
      lane = masks.first_set_bit(left)
      visit(u8(row), u8(lane), rolls[lane])
      left = masks.clear_first_set_bit(left)
    }
  }
}
