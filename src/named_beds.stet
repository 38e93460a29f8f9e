// Which beds --bed shows, and what the watcher is still told about the others.
import unicode
import ./bed { Bed, latest }
import ./check { Check, stale_minutes }
import ./night_file { Watch }
import ./plan { Plan }
import ./rules { is_stale }
import ./units { Minute }
import ./urgent { Action }

// Every bed is planned, whatever is selected.
pub data Selection {
  hidden: Set<Int>,  // the places of the beds that the watcher didn't ask to see
}

pub const every_bed = Selection { hidden: Set() }

pub data UnknownBed { name: Text }

spec fn is_name_of(name: Str, bed: Bed) -> Bool { typed_key(name) == unicode.name_key(bed.name) }

// Hides every bed that isn't named, unless there are no names.
pub fn select_beds(beds: [Bed], names: [Text]) -> Selection {
  claim fails == any name in names {
    every bed in beds { not is_name_of(name, bed) }
  }

  claim if succeeds {
    every place, bed in beds {
      result.hidden.has(place)
        == (names.size > 0 and every name in names { not is_name_of(name, bed) })
    }
  }

  // Naming every bed is the same as naming none.
  spec is_each_named = every bed in beds {
    any name in names { is_name_of(name, bed) }
  }

  claim if succeeds and (is_each_named or names.is_empty()) { identical(result, every_bed) }

  if names.is_empty() { return every_bed }

  keys = beds.map(bed => unicode.name_key(bed.name))
  known = Set.of(keys)
  if names.first_where(name => not known.has(typed_key(name))) is some(name) {
    fail UnknownBed { name }
  }

  named = Set.of(names.map(name => typed_key(name)))
  var hidden = Set<Int>()
  for place, key in keys {
    if not named.has(key) { hidden.add(place) }
  }

  Selection { hidden }
}

// As in the file's lines, any spaces between two words count as one.
fn typed_key(name: Str) -> Text { unicode.name_key(name.words().list().join(" ")) }

fn Selection.shows(self, place: Int) -> Bool { not @hidden.has(place) }

// The places of the beds that have a row, and a part in the summary.
pub fn Selection.shown(self, beds: [Bed]) -> List<Int> {
  List.filled_by(beds.size, place => place).filter(place => @shows(place))
}

// Whether the bed at `place` gets this urgent line, if its plan calls for it. A hidden bed gets
// only those that warn of danger to its buds.
pub fn Selection.keeps_line(self, action: Action, place: Int, bed: Bed, plan: Plan) -> Bool {
  if @shows(place) { return true }
  match action {
    :start_now | :check_pump => true
    :check_now => plan.check is not :now(:due) or bed.is_down_to_damage()
    :stop_now => false
  }
}

// The hidden beds' alarms that a watcher would sleep through by waiting for the next check that's
// shown. Each time comes with its bed's place. A running pump's start raises no alarm.
pub fn Selection.missed_alarms(self, watch: Watch, plans: [Plan]) -> List<(Minute, Int)> {
  checks = @shown(watch.beds).map(place => plans[place].check.minute(watch.now))
  wake = checks.min() else watch.now
  @hidden.filter_map(place => {
    (bed, plan) = (watch.beds[place], plans[place])
    alarm = try next_alarm(bed, plan.start_to_make(bed), plan.check, watch.now)
    if alarm < wake { (alarm, place) } else { none }
  })
}

// When a hidden bed will next have an urgent line. That's the first minute after now at which this
// start comes, its readings go stale, or its check comes while it's down to damage.
fn next_alarm(bed: Bed, start: Minute?, check: Check, now: Minute) -> Minute? {
  spec is_down_to_damage = bed.reads_at_most(bed.damage)
  claim if start is some(at) and at > now { result is some(minute) and minute <= at }
  claim if not is_stale(bed, now) { result is some(minute) and not is_stale(bed, minute - 1) }
  claim if is_down_to_damage and check is :at(at) and at > now {
    result is some(minute) and minute <= at
  }

  claim if result is some(minute) {
    minute > now
      and (start == minute
        or (is_stale(bed, minute) and not is_stale(bed, now))
        or (is_down_to_damage and check == :at(minute)))
  }

  stale_at = latest(bed.readings).map(reading => reading.minute + stale_minutes) else 0
  var times = [stale_at].list()
  if start is some(at) { times.push(at) }
  if check is :at(at) and bed.is_down_to_damage() { times.push(at) }
  times.filter(at => at > now).min()
}
