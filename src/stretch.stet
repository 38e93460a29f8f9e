// Steps a bed's nights, without water, for a few minutes at a time, so that they can be looked at.
import ./nights { Common, Nights }
import ./rows { Row, zeros }

const stretch_minutes = 16

// After sunrise, any stretch may be the last that's needed.
const morning_stretch_minutes = 8

pub type Stretch {
  pub readonly nights: Nights,  // as they are at its end
  pub readonly minutes: Size = 0,
  history: List<Row> = [],
}

pub fn Stretch.new(take nights: Nights) -> Stretch { Stretch { nights } }

// The nights' temperatures after this stretch's minute `index`.
pub fn Stretch.after_minute(self, index: Size) -> [Row] {
  claim if index < @minutes { identical(result, @temperatures()[index]) }
  claim result.size == @nights.rows()

  @history.chunk(index, @nights.rows())
}

pub spec fn Stretch.temperatures(self) -> [List<Row>] {
  opaque

  claim result.size == @minutes

  rows = @nights.rows()
  range_list(0, @minutes).map(index => {
    if (index + 1) * rows <= @history.size {
      @history[index * rows..(index + 1) * rows]
    } else {
      []
    }
  })
}

// Moves on to the next stretch.
pub fn Stretch.advance(edit self, common: Common) {
  claim identical((old self).ahead(common), @temperatures() + @ahead(common))
  claim @minutes > 0, @nights.minute == old @nights.minute + @minutes
  claim @nights.minute <= common.forecast.last_minute(), @nights.rows() == (old @nights).rows()

  @step(common)
}

fn Stretch.step(edit self, common: Common) {
  require @nights.minute < common.forecast.last_minute()

  from = @nights.minute
  longest = if from < common.forecast.sunrise { stretch_minutes } else { morning_stretch_minutes }
  @minutes = min(longest, common.forecast.last_minute() - from)
  @history.grow_to(@minutes * @nights.rows(), zeros)
  @nights.advance(common, from + @minutes, false, edit @history)
}

// Only claims use this.
fn Stretch.next(take self, common: Common) -> Stretch? {
  claim if result is some(next) { @nights.minute < next.nights.minute }

  if @nights.minute >= common.forecast.last_minute() { return none }
  @step(common)
  self
}

// The nights' temperatures after each minute that's left of the watch.
pub spec fn Stretch.ahead(self, common: Common) -> [List<Row>] {
  opaque

  decreases Int.max_value() - @nights.minute

  next = @next(common) else return []
  next.temperatures() + next.ahead(common)
}
