// Ranks the nights by temperature, by counting them and not by sorting.
import masks
import ./heat
import ./rows { Row, lanes }
import ./units { Degrees, celsius }

pub simd fn count_below(temperatures: [Row], limit: F32) -> Int {
  var count = 0
  for row in temperatures { count += masks.bitmask_x16(k => row[k] < limit).count_ones() }
  count
}

// Whether the temperature that's `rank`th from the coldest rounds down to `level` or less.
pub fn is_at_most(temperatures: [Row], rank: Int, level: Degrees) -> Bool {
  count_below(temperatures, celsius(level + 0.1)) >= rank
}

// Returns the temperature that's `rank`th from the coldest, rounded down to a tenth.
//
// It strides out from `guess` until it has passed the answer, and then halves the gap. With a good
// guess, that's two or three passes.
pub fn ranked(temperatures: [Row], rank: Int, guess: Degrees) -> Degrees {
  require 1 <= rank <= temperatures.size * lanes

  // The answer is above `low`, and at most `high`.
  var low = guess, high = guess, stride: Degrees = 0.1
  if is_at_most(temperatures, rank, guess) {
    low -= stride
    while is_at_most(temperatures, rank, low) {
      (low, high, stride) = (low - stride, low, stride * 2)
    }
  } else {
    high += stride
    while not is_at_most(temperatures, rank, high) {
      if high > 1000 {
        panic("a night's temperature has run away, or isn't a number")
      }

      (low, high, stride) = (high, high + stride, stride * 2)
    }
  }

  while high - low > 0.1 {
    middle = low + (high - low).div(2, :floor)
    if is_at_most(temperatures, rank, middle) { high = middle } else { low = middle }
  }

  high
}

// Takes each night's low down to its temperature, and counts the temperatures below `limit` while
// they're at hand.
pub simd fn lower_and_count(edit lows: [Row], temperatures: [Row], limit: F32) -> Int {
  require lows.size == temperatures.size

  var count = 0
  for row, edit low in lows {
    count += masks.bitmask_x16(k => temperatures[row][k] < limit).count_ones()
    for k in 0..lanes { low[k] = heat.lesser(low[k], temperatures[row][k]) }
  }

  count
}

pub fn lower(edit lows: [Row], temperatures: [Row]) {
  _ = lower_and_count(edit lows, temperatures, 0.0)
}
