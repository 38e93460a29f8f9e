// What the cold curve and the likely curve are, for claims. The program never holds them whole.
import ./ranks { Level, higher_levels_rank_too, lowered, lows_never_rise, ranks_at_most, runaway }
import ./rows { Row }
import ./units { Degrees, Minute, Reading }

// How much warmer the nights were than the thermometer, where the curves start.
pub type Excess = Degrees where 0 <= it <= runaway

// A temperature to look for on a curve.
pub type Danger = Degrees where -runaway <= it <= runaway

pub spec data Course {
  origin: Reading?,  // where the curves begin, if that isn't sunset
  excess: Excess,
  count: Int,
  temperatures: List<List<Row>>,  // of all the nights, at each minute from the origin on
}

pub spec fn Course.from(self) -> Minute { @origin?.minute else 0 }

pub spec fn Course.temperatures_at(self, minute: Minute) -> [Row] {
  @temperatures.get(minute - @from()) else []
}

// The coldest that each night has been by this minute.
pub spec fn Course.lows_by(self, minute: Minute) -> [Row] {
  decreases minute - @from()

  if minute <= @from() { return @temperatures_at(@from()) }
  lowered(@lows_by(minute - 1), @temperatures_at(minute))
}

// Whether 1 night in 20 has been down to `danger` by this minute.
pub spec fn Course.cold_is_down_to(self, danger: Danger, minute: Minute) -> Bool {
  ranks_at_most(@lows_by(minute), @count.ceil_div(20), danger + @excess)
}

// Whether the middle night is down to `danger` at this minute.
pub spec fn Course.likely_is_down_to(self, danger: Danger, minute: Minute) -> Bool {
  ranks_at_most(@temperatures_at(minute), @count / 2, danger + @excess)
}

pub spec fn Course.is_likely_low(self, low: Degrees, until: Minute) -> Bool {
  every level: Danger {
    (low <= level) == any minute in @from()..=until { @likely_is_down_to(level, minute) }
  }
}

pub spec fn Course.is_cold_low(self, low: Degrees, until: Minute) -> Bool {
  every level: Danger { (low <= level) == @cold_is_down_to(level, until) }
}

// Whether `found` is the first minute at which the cold curve is down to `danger`, or none if that
// hasn't happened by `until`.
pub spec fn Course.is_danger_at(self, found: Minute?, danger: Danger, until: Minute) -> Bool {
  minute = found else return not @cold_is_down_to(danger, until)
  @from() <= minute <= until
    and @cold_is_down_to(danger, minute)
    and every earlier in @from()..minute { not @cold_is_down_to(danger, earlier) }
}

pub proof fn cold_never_rises(course: Course, danger: Danger, minute: Minute) {
  about course.cold_is_down_to(danger, minute)

  decreases minute - course.from()

  claim if not course.cold_is_down_to(danger, minute) {
    every earlier in course.from()..=minute { not course.cold_is_down_to(danger, earlier) }
  }

  if minute > course.from() {
    cold_never_rises(course, danger, minute - 1)
    lows_never_rise(
      course.lows_by(minute - 1),
      course.temperatures_at(minute),
      course.count.ceil_div(20),
      danger + course.excess,
    )
  }
}

pub proof fn higher_dangers_come_first(course: Course, low: Danger, high: Danger, minute: Minute) {
  claim if low <= high and course.cold_is_down_to(low, minute) {
    course.cold_is_down_to(high, minute)
  }
}
