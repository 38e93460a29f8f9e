// Pairs a pump's `started` and `stopped` lines, which may come in any order, into its runs.
import ./bed { Run, are_apart }
import ./entries { Mistake }
import ./units { Minute }

// A line that starts or stops a pump. `name` is the bed's, as that line spells it.
pub data Switch { minute: Minute, line: Int, name: Text }

pub data PumpLog { starts: List<Switch> = [], stops: List<Switch> = [] }

pub spec fn PumpLog.has_nothing_after(self, now: Minute) -> Bool {
  (every start in @starts { start.minute <= now }) and every stop in @stops { stop.minute <= now }
}

// The finished runs, and the start of the one that's under way.
pub data Runs { finished: List<Run>, started: Minute? }

// Of two at one minute, the one that's higher in the file comes first.
fn in_time_order(switches: [Switch]) -> List<Switch> {
  claim is_permutation(result, switches)
  claim every later in 0..result.size {
    every earlier in 0..later { result[earlier].minute <= result[later].minute }
  }

  switches.sorted_by(switch => switch.minute)
}

// Whether each stop is between one start and the next, and only the last start may lack a stop.
spec fn alternate(starts: [Switch], stops: [Switch]) -> Bool {
  stops.size <= starts.size <= stops.size + 1 and every index, stop in stops {
    starts[index].minute <= stop.minute <= (starts.get(index + 1)?.minute else stop.minute)
  }
}

// Whether these runs have each of the starts and stops once, and no other.
spec fn Runs.are_of(self, starts: [Switch], stops: [Switch]) -> Bool {
  @finished.size == stops.size
    and starts.size == stops.size + Int(@started is not none)
    and @started == starts.get(stops.size)?.minute
    and every index, run in @finished {
      run.start == starts[index].minute and run.stop == stops[index].minute
    }
}

// Fails at the first line, in time order, that keeps the starts and stops from alternating.
pub fn PumpLog.runs(self) -> Runs {
  claim succeeds == alternate(in_time_order(@starts), in_time_order(@stops))
  claim if succeeds { result.are_of(in_time_order(@starts), in_time_order(@stops)) }
  claim if succeeds { are_apart(result.finished, result.started) }
  claim every now: Minute {
    if succeeds and @has_nothing_after(now) {
      (result.started else now) <= now and every run in result.finished { run.stop <= now }
    }
  }

  (starts, stops) = (in_time_order(@starts), in_time_order(@stops))
  var finished = List<Run>()
  for index, stop in stops {
    if index >= starts.size or stop.minute < starts[index].minute {
      fail Mistake { line: stop.line, message: "{stop.name} wasn't running" }
    }

    if starts.get(index + 1) is some(next) and next.minute < stop.minute {
      fail next.already_started()
    }

    finished.push(Run { start: starts[index].minute, stop: stop.minute })
  }

  if starts.get(stops.size + 1) is some(next) { fail next.already_started() }
  Runs { finished, started: starts.get(stops.size)?.minute }
}

fn Switch.already_started(self) -> Mistake {
  Mistake { line: @line, message: "{@name} was already started" }
}
