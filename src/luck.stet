// What the dice do to a tile's weather, minute by minute.
//
// The dice belong to the lanes and not to their nights, so that copies of a night soon go their own
// ways. No reading moves them, so every bed has the same luck, and it only has to be rolled once.
import masks
import ./chance { Sky }
import ./heat
import ./rows { lanes, tile_rows }

pub type Dice = [u32; lanes]

// Nudges to stray heat. Floats would save a little arithmetic, but take twice the memory and cache.
pub type Nudges = [u16; lanes]

// One lane of a tile gets a new cloud cover, or a new conductance from the wind.
pub data Change { row: u8, lane: u8 where it < lanes, value: F32 }

data Totals { clouds: u32, winds: u32 }

pub type Luck {
  pub readonly nudges: List<Nudges> = [],  // with all of a minute's rows together
  clouds: List<Change> = [],
  winds: List<Change> = [],
  totals: List<Totals> = [],  // the changes before each minute, and after the last
}

pub fn Luck.new() -> Luck { Luck {} }

// These count minutes from the first that was rolled.
pub inline fn Luck.clouds_in(self, minute: Size) -> [Change] {
  @clouds[Int(@totals[minute].clouds)..Int(@totals[minute + 1].clouds)]
}

pub inline fn Luck.winds_in(self, minute: Size) -> [Change] {
  @winds[Int(@totals[minute].winds)..Int(@totals[minute + 1].winds)]
}

// Replaces this luck with that of the next few minutes.
pub fn Luck.roll(edit self, edit dice: [Dice], sky: Sky, minutes: Size) {
  require dice.size <= tile_rows

  @nudges.grow_to(minutes * dice.size, [0; lanes])
  @clouds.clear()
  @winds.clear()
  @totals = [Totals { clouds: 0, winds: 0 }]
  var new_clouds = LaneQueue {}, new_winds = LaneQueue {}
  for minute in 0..minutes {
    roll_minute(edit dice, edit @nudges.chunk(minute, dice.size), edit new_clouds, edit new_winds)
    new_clouds.drain((row, lane) => {
      @clouds.push(Change { row, lane, value: sky.new_cloud(dice[row][lane]) })
    })

    new_winds.drain((row, lane) => {
      @winds.push(Change { row, lane, value: heat.wind_conductance(sky.new_wind(dice[row][lane])) })
    })

    @totals.push(Totals { clouds: u32(@clouds.size), winds: u32(@winds.size) })
  }
}

simd fn roll_minute(
  edit dice: [Dice],
  edit nudges: [Nudges],
  edit new_clouds: LaneQueue,
  edit new_winds: LaneQueue,
) {
  require dice.size <= tile_rows, nudges.size == dice.size

  for row, edit rolls in dice {
    for k in 0..lanes {
      rolls[k] = chance.rolled(rolls[k])
      nudges[row][k] = chance.nudge(rolls[k])
    }

    new_clouds.add(u8(row), masks.bitmask_x16(k => chance.changes_cloud(rolls[k])))
    new_winds.add(u8(row), masks.bitmask_x16(k => chance.changes_wind(rolls[k])))
  }
}

// Some of a tile's lanes. They're chosen at random, so this fills and drains without branching on
// them.
type LaneQueue {
  rows: [u8; tile_rows] = [0; tile_rows],
  masks: [u16; tile_rows] = [0; tile_rows],
  size: Size = 0,
}

inline fn LaneQueue.add(edit self, row: u8, mask: u16) {
  (@rows[@size], @masks[@size]) = (row, mask)
  @size += Int(mask != 0)
}

inline fn LaneQueue.drain(edit self, visit: fn(u8, u8)) {
  var at = 0
  while at < @size {
    mask = @masks[at]
    visit(@rows[at], u8(masks.first_set_bit(mask)))
    @masks[at] = u16(masks.clear_first_set_bit(mask))
    at += Int(@masks[at] == 0)
  }

  @size = 0
}
