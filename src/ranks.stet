// Ranks the nights by temperature, by counting them and not by sorting.
import masks
import ./heat
import ./rows { Row, lanes, row_by }
import ./units { Degrees, celsius }

// A night that's hotter than this has run away, and the program panics.
pub const runaway: Degrees = 1000

// A temperature to compare the nights with.
pub type Level = Degrees where -2 * runaway <= it <= 2 * runaway

spec fn number_below(temperatures: [Row], limit: F32) -> Int {
  temperatures.sum(row => row.count(temperature => temperature < limit))
}

// Whether the temperature that's `rank`th from the coldest rounds down to `level` or less.
pub spec fn ranks_at_most(temperatures: [Row], rank: Int, level: Level) -> Bool {
  opaque
  number_below(temperatures, celsius(level + 0.1)) >= rank
}

pub proof fn higher_levels_rank_too(temperatures: [Row], rank: Int, low: Level, high: Level) {
  claim if low <= high and ranks_at_most(temperatures, rank, low) {
    ranks_at_most(temperatures, rank, high)
  }
}

inline fn count_in_row(row: Row, limit: F32) -> Int {
  claim result == row.count(temperature => temperature < limit)

  masks.bitmask_x16(k => row[k] < limit).count_ones()
}

pub simd fn count_below(temperatures: [Row], limit: F32) -> Int {
  claim result == number_below(temperatures, limit)

  var count = 0
  for row in temperatures { count += count_in_row(row, limit) }
  count
}

pub fn is_at_most(temperatures: [Row], rank: Int, level: Level) -> Bool {
  claim result == ranks_at_most(temperatures, rank, level)

  count_below(temperatures, celsius(level + 0.1)) >= rank
}

// Whether `level` is the temperature that's `rank`th from the coldest, rounded down to a tenth.
pub spec fn is_ranked(temperatures: [Row], rank: Int, level: Degrees) -> Bool {
  every other: Level { ranks_at_most(temperatures, rank, other) == (level <= other) }
}

// Returns the temperature that's `rank`th from the coldest, rounded down to a tenth.
//
// It strides out from `guess` until it has passed the answer, and then halves the gap. With a good
// guess, that's two or three passes.
pub fn ranked(temperatures: [Row], rank: Int, guess: Degrees) -> Level {
  require 1 <= rank <= temperatures.size * lanes

  claim is_ranked(temperatures, rank, result)

  // The answer is above `low`, and at most `high`.
  var low = guess, high = guess, stride: Degrees = 0.1
  if is_at_most(temperatures, rank, guess) {
    low -= stride
    while is_at_most(temperatures, rank, low) {
      invariant stride > 0 and low < high and ranks_at_most(temperatures, rank, high)

      (low, high, stride) = (low - stride, low, stride * 2)
    }
  } else {
    high += stride
    while not is_at_most(temperatures, rank, high) {
      invariant stride > 0 and low < high and not ranks_at_most(temperatures, rank, low)

      if high > runaway {
        panic("a night's temperature has run away, or isn't a number")
      }

      (low, high, stride) = (high, high + stride, stride * 2)
    }
  }

  while high - low > 0.1 {
    invariant low < high and ranks_at_most(temperatures, rank, high)
    invariant not ranks_at_most(temperatures, rank, low)

    middle = low + (high - low).div(2, :floor)
    if is_at_most(temperatures, rank, middle) { high = middle } else { low = middle }
  }

  prove every other: Level { ranks_at_most(temperatures, rank, other) == (high <= other) } by {
    higher_levels_rank_too(temperatures, rank, high, other)
  }

  high
}

inline fn lesser_row(lows: Row, temperatures: Row) -> Row {
  claim every k in 0..lanes {
    identical(result[k], if temperatures[k] < lows[k] { temperatures[k] } else { lows[k] })
  }

  row_by(k => heat.lesser(temperatures[k], lows[k]))
}

// Each night's low, once it has been at its temperature.
pub spec fn lowered(lows: [Row], temperatures: [Row]) -> [Row] {
  range_list(0, lows.size).map(row => lesser_row(lows[row], temperatures.get(row) else lows[row]))
}

pub proof fn lows_never_rise(lows: [Row], temperatures: [Row], rank: Int, level: Level) {
  claim if ranks_at_most(lows, rank, level) {
    ranks_at_most(lowered(lows, temperatures), rank, level)
  }

  prove number_below(lows, celsius(level + 0.1))
    <= number_below(lowered(lows, temperatures), celsius(level + 0.1))
}

// Takes each night's low down to its temperature, and counts the temperatures below `limit` while
// they're at hand.
simd fn lower_and_count(edit lows: [Row], temperatures: [Row], limit: F32) -> Int {
  require lows.size == temperatures.size

  claim result == number_below(temperatures, limit)
  claim identical(lows, lowered(old lows, temperatures))

  var count = 0
  for row, edit low in lows {
    count += count_in_row(temperatures[row], limit)
    low = lesser_row(low, temperatures[row])
  }

  count
}

pub fn lower(edit lows: [Row], temperatures: [Row]) {
  claim identical(lows, lowered(old lows, temperatures))

  _ = lower_and_count(edit lows, temperatures, 0.0)
}

// The lesser of `low` and the ranked temperature. If that's `low`, it takes just one pass.
pub fn lesser_ranked(temperatures: [Row], rank: Int, low: Degrees) -> Degrees {
  claim is_lesser_ranked(result, temperatures, rank, low)

  lesser_given(count_below(temperatures, celsius(low)), temperatures, rank, low)
}

// Does the work of both `lower` and `lesser_ranked`, which then share their pass.
pub fn lower_and_rank(edit lows: [Row], temperatures: [Row], rank: Int, low: Degrees) -> Degrees {
  claim identical(lows, lowered(old lows, temperatures))
  claim is_lesser_ranked(result, temperatures, rank, low)

  lesser_given(lower_and_count(edit lows, temperatures, celsius(low)), temperatures, rank, low)
}

pub spec fn is_lesser_ranked(least: Degrees, temperatures: [Row], rank: Int, low: Degrees) -> Bool {
  every level: Level {
    (least <= level) == (low <= level or ranks_at_most(temperatures, rank, level))
  }
}

fn lesser_given(count_below_low: Int, temperatures: [Row], rank: Int, low: Degrees) -> Degrees {
  proved require count_below_low == number_below(temperatures, celsius(low))

  claim is_lesser_ranked(result, temperatures, rank, low)

  just_below: Level = low - 0.1
  if count_below_low >= rank { return ranked(temperatures, rank, just_below) }

  prove every level: Level { level >= low or not ranks_at_most(temperatures, rank, level) } by {
    higher_levels_rank_too(temperatures, rank, level, just_below)
  }

  low
}
