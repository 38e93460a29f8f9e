import ./bed { Run }
import ./samples { north }

const usual = Evidence {}
const reading = Reading { minute: 100, temperature: 40 }

fn check_after_reading(start: Minute?, now: Minute) -> Check {
  next_check(Bed { ..north, readings: [reading] }, usual, start, now)
}

test "the next check is halfway to the start, and from 10 to 60 minutes after the reading" {
  expect check_after_reading(none, 100) == :at(160)
  expect check_after_reading(400, 100) == :at(160)
  expect check_after_reading(171, 100) == :at(135)
  expect check_after_reading(112, 100) == :at(110)
  expect check_after_reading(90, 100) == :at(110)
}

test "a start that comes sooner brings the check forward" {
  expect check_after_reading(104, 100) == :at(104)
}

test "running the command again doesn't put a check off" {
  expect check_after_reading(171, 134) == :at(135)
  expect check_after_reading(171, 135) == :now(:due)
}

test "a reading goes stale at 60 minutes" {
  expect check_after_reading(none, 159) == :at(160)
  expect check_after_reading(none, 160) == :now(:stale(reading))
}

test "the first reading is due at sunset, or at an earlier start" {
  expect next_check(north, usual, 200, -90) == :at(0)
  expect next_check(north, usual, -13, -90) == :at(-13)
  expect next_check(north, usual, 200, 0) == :now(:no_reading)
}

fn check_after_early(minute: Minute, start: Minute?, now: Minute) -> Check {
  next_check(Bed { ..north, readings: [Reading { minute, temperature: 40 }] }, usual, start, now)
}

test "a reading before sunset sets a check by sunset, or 10 minutes after it if that's later" {
  expect check_after_early(-100, none, -100) == :at(-40)
  expect check_after_early(-100, -20, -100) == :at(-60)
  expect check_after_early(-25, none, -25) == :at(0)
  expect check_after_early(-25, none, 0) == :now(:due)
  expect check_after_early(-1, none, 0) == :at(9)
  expect check_after_early(-1, 4, 0) == :at(4)
  expect check_after_early(0, none, 0) == :at(60)
  expect check_after_early(-100, none, -40) is :now(:stale(_))
}

test "an unmatched reading asks for a check, even after one that matched" {
  odd = Reading { minute: 70, temperature: 83 }
  evidence = Evidence { unmatched: [odd] }
  expect next_check(Bed { ..north, readings: [odd, reading] }, evidence, none, 100)
    == :now(:unmatched(odd))
}

test "a surprising reading is soon checked again, unless there's a later one" {
  (surprised_at, check) = each((100, 110), (99, 160))
  evidence = Evidence { surprised_at }
  expect next_check(Bed { ..north, readings: [reading] }, evidence, none, 100) == :at(check)
}

test "a running pump is checked every 10 minutes until a reading shows that it's working, then 30" {
  running = Bed { ..north, readings: [reading], started: 88 }
  expect next_check(running, usual, 90, 100) == :at(130)
  expect next_check(Bed { ..running, started: 89 }, usual, 90, 100) == :at(110)
  expect next_check(Bed { ..running, damage: 40 }, usual, 90, 100) == :at(110)
  expect next_check(running, usual, 90, 160) == :now(:stale(reading))
}

test "a pump that was started early is checked by the time that it had to start" {
  running = Bed { ..north, readings: [reading], started: 88 }
  expect next_check(running, usual, 131, 100) == :at(130)
  expect next_check(running, usual, 117, 100) == :at(117)
  expect next_check(running, usual, 104, 100) == :at(104)

  // Once that time has come, the check is due, unless the reading is under 10 minutes old.
  expect next_check(running, usual, 117, each(117, 129)) == :now(:due)
  expect next_check(running, usual, 104, 104) == :at(110)

  // A reading at that minute is the check.
  expect next_check(running, usual, 100, 100) == :at(130)
}

fn check_after_stop(stop: Minute, read_at: Minute, now: Minute) -> Check {
  finished = [Run { start: -60, stop: -50 }, Run { start: -40, stop }]
  readings = [Reading { minute: read_at, temperature: 40 }]
  next_check(Bed { ..north, readings, finished }, usual, none, now)
}

test "a check comes within 10 minutes of a stop from sunset on, until there's a later reading" {
  expect check_after_stop(105, 100, 114) == :at(115)
  expect check_after_stop(105, 100, 115) == :now(:due)
  expect check_after_stop(100, 100, 100) == :at(110)
  expect check_after_stop(99, 100, 100) == :at(160)
  expect check_after_stop(0, 0, 0) == :at(10)
  expect check_after_stop(-1, 0, 0) == :at(60)
  expect check_after_stop(-30, -30, -30) == :at(0)
}

test "a stop puts no check off" { expect check_after_stop(155, 100, 155) == :at(160) }

test "a restarted pump is checked as a running one" {
  finished = [Run { start: 50, stop: 100 }]
  restarted = Bed { ..north, startup: 0, readings: [reading], finished, started: 100 }
  expect next_check(restarted, usual, none, 100) == :at(130)
  expect next_check(Bed { ..restarted, startup: 1 }, usual, none, 100) == :at(110)
}

fn has_alarm(started: Minute?, temperature: units.Temperature, is_matched: Bool) -> Bool {
  last = Reading { minute: 100, temperature }
  evidence = Evidence { unmatched: if is_matched { [] } else { [last] } }
  pump_alarm(Bed { ..north, readings: [last], started }, evidence) == last
}

// North's damage temperature is 29.5°F, and its startup is 12 minutes.
test has_alarm {
  88, 29.5, true  => true
  88, 29.6, true  => false
  88, 31.9, false => true
  88, 32, false   => false
  89, 20, false   => false
  none, 20, false => false
}

test "only the latest reading can blame the pump, and of two at one minute that's the colder" {
  cold = Reading { minute: 100, temperature: 25 }
  evidence = Evidence { unmatched: [cold] }
  running = Bed { ..north, readings: [reading, cold, reading], started: 50 }
  expect pump_alarm(running, evidence) == cold

  mended = Reading { minute: 101, temperature: 31 }
  expect pump_alarm(Bed { ..running, readings: [mended, cold] }, evidence) is none
}

test "a reading under a finished run blames no pump" {
  cold = Reading { minute: 100, temperature: 25 }
  finished = [Run { start: 50, stop: 101 }]
  started = each(none, some(101))
  expect pump_alarm(Bed { ..north, readings: [cold], finished, started }, usual) is none
}
