import sim

// A start is written as +5, and a stop as -5. The first is on line 1.
fn log_of(text: Str) -> PumpLog {
  var log = PumpLog {}
  for index, word in text.words().list() {
    minute = word[1..].to_int() else panic("that's a minute")
    switch = Switch { minute, line: index + 1, name: "North" }
    if word.starts_with("+") { log.starts.push(switch) } else { log.stops.push(switch) }
  }

  log
}

fn runs_in(text: Str) -> Text {
  runs = log_of(text).runs() catch mistake { return "{mistake.line else 0}: {mistake.message}" }
  var words = runs.finished.map(run => "{run.start}..{run.stop}")
  if runs.started is some(start) { words.push("{start}..") }
  words.join(" ")
}

test runs_in {
  ""               => ""
  "+1"             => "1.."
  "-7 +5 -3 +9 +1" => "1..3 5..7 9.."
  "-1 +1"          => "1..1"
  "+1 +3 -3"       => "1..3 3.."
  "-1 -1 +1 +1 +1" => "1..1 1..1 1.."
  "-1"             => "1: North wasn't running"
  "+2 -1"          => "2: North wasn't running"
  "+1 -3 -2"       => "2: North wasn't running"
  "+1 -2 -2"       => "3: North wasn't running"
  "+2 +1"          => "1: North was already started"
  "+1 +1"          => "2: North was already started"
  "-5 -4 +2 +1"    => "3: North was already started"
}

// The plain version goes through the minutes, and takes whichever of a minute's lines alternates.
// Returns the minutes of those that it took, and the line of the first that didn't fit.
fn take_in_turn(log: PumpLog) -> (List<Minute>, Int?) {
  var taken = List<Minute>()
  for minute in 0..10 {
    var left = [log.starts, log.stops].map(lines => lines.filter(line => line.minute == minute))
    while not left[taken.size % 2].is_empty() { taken.push(left[taken.size % 2].remove(0).minute) }
    if left.flatten().first() is some(misfit) { return (taken, misfit.line) }
  }

  (taken, none)
}

test "any lines give the plain version's runs, or its mistake" (_run: u16) {
  var words = List<Text>(), minute = 0
  for index in 0..Sim.below(9) {
    minute += Sim.below(2)
    is_start = (index % 2 == 0) != (Sim.below(8) == 7)
    words.insert(Sim.below(words.size + 1), if is_start { "+{minute}" } else { "-{minute}" })
  }

  trace(words)
  log = log_of(words.join(" "))
  (taken, misfit) = take_in_turn(log)
  runs = log.runs() catch mistake {
    expect misfit is not none and mistake.line == misfit
    return
  }

  var minutes = runs.finished.flat_map(run => [run.start, run.stop].list())
  if runs.started is some(start) { minutes.push(start) }
  expect misfit is none and minutes == taken
}
