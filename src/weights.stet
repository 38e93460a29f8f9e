// Gives more weight to the nights that match a reading, by copying them over those that don't.
import masks
import ./rows { Lane, lanes, row_by }
import ./tile { Block }

// A night matches a reading that's within 1.5°F of it. This is in degrees Celsius.
const match_distance: F32 = 1.5 / 1.8

spec fn is_within(temperature: F32, reading: F32, fahrenheit: F32) -> Bool {
  (temperature - reading).abs() <= fahrenheit / 1.8
}

pub spec fn has_night_within(blocks: [Block], reading: F32, fahrenheit: F32) -> Bool {
  any row in 0..blocks.size {
    any k in 0..lanes { is_within(blocks[row].temperature[k], reading, fahrenheit) }
  }
}

// A night's weight falls smoothly with its distance from the reading, from 65,536. It's zero
// exactly when the night doesn't match.
inline fn weight_of(temperature: F32, reading: F32) -> i32 {
  claim result >= 0
  claim if is_within(temperature, reading, 1.4999) { result > 0 }
  claim if result > 0 { is_within(temperature, reading, 1.5001) }

  miss = (temperature - reading) * (1.0 / match_distance)
  closeness = 1.0 - miss * miss
  if closeness > 0.0 {
    1 + i32((closeness * closeness * 65_535.0).to_int_clamped(0, 65_535))
  } else {
    0
  }
}

pub simd fn count_matches(blocks: [Block], reading: F32) -> Int {
  var count = 0
  for block in blocks {
    count += masks.bitmask_x16(k => weight_of(block.temperature[k], reading) > 0).count_ones()
  }

  count
}

// One block's weights add up to at most 2^20, and no sum or difference of these is much larger. So
// the wrapping operators below never wrap.
type Amounts = [i32; lanes]

inline fn amounts_by(amount: fn(Lane) -> i32) -> Amounts {
  var amounts: Amounts = [0; lanes]
  for k in 0..lanes { amounts[k] = amount(k) }
  amounts
}

// The nights' weights, laid end to end.
pub type Weights {
  reached: List<Amounts> = [],  // where each night's weight ends, from the start of its block
  total: Int = 0,
  pub readonly matches: Int = 0,
}

pub fn Weights.new() -> Weights { Weights {} }

inline fn add_earlier(sums: Amounts, distance: Int) -> Amounts {
  amounts_by(k => sums[k] +% if k >= distance { sums[k - distance] } else { 0 })
}

inline fn Weights.lay_out(edit self, blocks: Size, weights_in: fn(Size) -> Amounts) {
  require blocks <= i32.max_value()  // So a lane's count of matches can't wrap.

  @reached.grow_to(blocks, [0; lanes])
  var total = 0, matches: Amounts = [0; lanes]
  for row, edit reached in @reached {
    invariant every k in 0..lanes { 0 <= matches[k] <= row }
    invariant every k in 0..lanes {
      (matches[k] > 0) == any done in 0..row { weights_in(done)[k] > 0 }
    }

    weights = weights_in(row)
    for k in 0..lanes { matches[k] +%= min(weights[k], 1) }
    reached = add_earlier(add_earlier(add_earlier(add_earlier(weights, 1), 2), 4), 8)
    total += reached[lanes - 1]
  }

  (@total, @matches) = (total, matches.sum(count => Int(count)))
}

pub simd fn Weights.weigh(edit self, blocks: [Block], reading: F32) {
  claim if has_night_within(blocks, reading, 1.4999) { @matches != 0 }
  claim if @matches != 0 { has_night_within(blocks, reading, 1.5001) }

  @lay_out(blocks.size, row => amounts_by(k => weight_of(blocks[row].temperature[k], reading)))
}

inline fn Weights.in_block(self, block: Size) -> Int { @reached[block][lanes - 1] }

inline fn shifted(points: Amounts, by: i32) -> Amounts { amounts_by(k => points[k] +% by) }

// For each point, the first lane whose weight ends after it, by a binary search.
inline fn lanes_at(reached: Amounts, points: Amounts) -> Amounts {
  var found: Amounts = [0; lanes]
  for half in [i32(8), 4, 2, 1] {
    for k in 0..lanes {
      found[k] |= if reached[(found[k] | (half - 1)) & 15] <= points[k] { half } else { 0 }
    }
  }

  found
}

// Fills `chosen` with the nights that lie at evenly spaced points along the weights, so that each
// night is chosen in proportion to its weight. Of n points, the i'th is (2i + 1) / 2n of the way.
//
// The points are in order, so those of one block fall in a few neighboring blocks, and a shuffle
// takes all that it needs from each.
pub simd fn Weights.choose(self, blocks: [Block], edit chosen: [Block]) {
  require @total > 0, blocks.size == @reached.size, chosen.size == blocks.size

  // A point is its block's start plus its lane's offset. Each has a whole part and a remainder.
  halves = 2 * lanes * blocks.size
  offsets = amounts_by(k => i32((2 * k + 1) * @total / halves))
  remainders = amounts_by(k => i32((2 * k + 1) * @total % halves))
  (stride, stride_remainder) = (2 * lanes * @total / halves, 2 * lanes * @total % halves)

  // `start` is measured from where the weights of the block `source` begin.
  var source = 0, start = 0, remainder = 0
  for edit block in chosen {
    carry_from = i32(halves - remainder)
    first = Int(offsets[0]) + Int(remainders[0] >= carry_from)
    last = Int(offsets[lanes - 1]) + Int(remainders[lanes - 1] >= carry_from)
    ahead = amounts_by(k => offsets[k] +% if remainders[k] >= carry_from { 1 } else { 0 })
    while start + first >= @in_block(source) {
      start -= @in_block(source)
      source += 1
    }

    found = lanes_at(@reached[source], shifted(ahead, i32(start)))
    block.combine(blocks[source], (_, row) => row_by(k => row[found[k] & 15]))
    while start + last >= @in_block(source) {
      start -= @in_block(source)
      source += 1
      if @in_block(source) == 0 { continue }

      points = shifted(ahead, i32(start))
      later = lanes_at(@reached[source], points)
      block.combine(blocks[source], (kept, row) => {
        row_by(k => if points[k] >= 0 { row[later[k] & 15] } else { kept[k] })
      })
    }

    remainder += stride_remainder
    start += stride + Int(remainder >= halves)
    if remainder >= halves { remainder -= halves }
  }
}
