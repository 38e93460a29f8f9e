// Pairs a pump's `started` and `stopped` lines, which may come in any order, into its runs.
import ./bed { Run }
import ./entries { Mistake }
import ./units { Minute }

// A line that starts or stops a pump. `name` is the bed's, as that line spells it.
pub data Switch { minute: Minute, line: Int, name: Text }

pub data PumpLog { starts: List<Switch> = [], stops: List<Switch> = [] }

// The finished runs, and the start of the one that's under way.
pub data Runs { finished: List<Run>, started: Minute? }

// Of two at one minute, the one that's higher in the file comes first.
fn in_time_order(switches: [Switch]) -> List<Switch> { switches.sorted_by(switch => switch.minute) }

// Fails at the first line, in time order, that keeps the starts and stops from alternating.
pub fn PumpLog.runs(self) -> Runs {
  (starts, stops) = (in_time_order(@starts), in_time_order(@stops))
  var finished = List<Run>()
  for index, stop in stops {
    if index >= starts.size or stop.minute < starts[index].minute {
      fail Mistake { line: stop.line, message: "{stop.name} wasn't running" }
    }

    if starts.get(index + 1) is some(next) and next.minute < stop.minute {
      fail next.already_started()
    }

    finished.push(Run { start: starts[index].minute, stop: stop.minute })
  }

  if starts.get(stops.size + 1) is some(next) { fail next.already_started() }
  Runs { finished, started: starts.get(stops.size)?.minute }
}

fn Switch.already_started(self) -> Mistake {
  Mistake { line: @line, message: "{@name} was already started" }
}
