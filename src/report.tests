import ./check { Reason }
import ./named_beds { every_bed }
import ./night_file { read_watch }
import ./samples { bed_lines, eastern, north_file }
import ./units { Reading }
import ./water { Watering }

pub const quiet = Plan {
  start: none,
  check: :at(240),
  watering: none,
  likely_low: 35,
  cold_low: 32.1,
}

// North, which pumps 250 gallons a minute, and a second bed, which pumps 9. 23:00 is minute 185.
pub fn two_beds(log: Str, second: Str = "South", now: Str = "23:00") -> Watch {
  read_watch("{north_file}\n{bed_lines(second, "27", "5m", 9)}{log}", eastern(), :given(now))
}

fn report_for(north: Plan, south: Plan) -> Report {
  report(two_beds("reading North 22:55 38.2", second: "Süd\u{1b}"), every_bed, [north, south])
}

test "a plan with nothing to do yet" {
  watering = Watering { until: 600, gallons: 88_750, is_complete: true }
  shown = report_for(Plan { ..quiet, start: 245, check: :at(212), watering }, quiet)
  expect not shown.needs_action
  expect shown.text == """
    Wed 12 May 2027, 23:00

                         Latest         Damage  Likely  1-in-20  Water   Likely
    Bed    Start  Check  reading         at °F     low      low  until  gallons
    North  00:00  23:27  38.2 at 22:55    29.5    35.0     32.1  05:55   88,800
    Süd\u{fffd}   none   23:55  none             27.0    35.0     32.1  -            0

    Next start:   00:00, in 1 h 0 min (North)
    Next check:   23:27, in 27 min (North)
    Likely water: 88,800 gallons

    """
}

test "a start is urgent from its own minute on" {
  expect not report_for(Plan { ..quiet, start: 186 }, quiet).needs_action
  shown = report_for(Plan { ..quiet, start: 185 }, Plan { ..quiet, start: 170 })
  expect shown.needs_action
  expect shown.text.contains("START NOW  North: its start was due at 23:00.\n")
  expect shown.text.contains("START NOW  Süd\u{fffd}: its start was due at 22:45.\n")
  expect shown.text.contains("\nNorth  NOW    23:55")
  expect shown.text.contains("Next start:   now (North, Süd\u{fffd})\n")
}

test "each reason to check now is urgent, and is explained" {
  reading = Reading { minute: 100, temperature: 83 }
  (reason, words) = each(
    (Reason.stale(reading), "its last reading is stale (1 h 25 min old)."),
    (Reason.unmatched(reading), "no simulated night matches 83.0°F at 21:35."),
    (Reason.no_reading, "it has no reading yet."),
    (Reason.due, "its next reading is due."),
  )

  shown = report_for(Plan { ..quiet, check: :now(reason) }, quiet)
  expect shown.needs_action and shown.text.contains("CHECK NOW  North: {words}")
  expect shown.text.contains("Next start:   none expected\nNext check:   now (North)\n")
}

test "water is added up, and marked if a bed hasn't thawed by the end" {
  north = Plan { ..quiet, watering: Watering { until: 750, gallons: 1000, is_complete: false } }
  south = Plan { ..quiet, watering: Watering { until: 600, gallons: 201, is_complete: true } }
  text = report_for(north, south).text
  expect text.contains("08:25+   1,000+\n") and text.ends_with("at least 1,300 gallons\n")
}

fn last_line_after(log: Str) -> Text {
  report(two_beds(log), every_bed, [quiet, quiet]).text.lines().last()
    else panic("a report has lines")
}

test last_line_after {
  ""                                         => "Likely water: 0 gallons"
  "started North 23:00"                      => "Water used:   0 gallons"
  "started North 22:55\nstarted South 22:59" => "Water used:   1,400 gallons"
  "started North 20:00\nstopped North 20:01\nstarted North 22:59" => "Water used:   500 gallons"
}

// These are near 23:00, so that some have passed and some tie.
type Soon = Minute where 183 <= it <= 189
data Times { start: Soon?, check: Soon, is_running: Bool, has_alarm: Bool, has_stop: Bool }

test "the table and the summary never show a later time than the plans have" (all: List<Times>) {
  var watch = read_watch(north_file, eastern(), :given("23:00"))
  watch.beds = List.filled_by(all.size, index => {
    Bed {
      ..samples.north,
      name: "b{index}",
      started: if all[index].is_running { 100 } else { none },
    }
  })

  plans = all.map(times => {
    Plan {
      ..quiet,
      start: times.start,
      check: if times.check > 185 { :at(times.check) } else { :now(:due) },
      pump_alarm: if times.has_alarm { Reading { minute: 180, temperature: 28 } } else { none },
      stop: if times.has_stop { Reading { minute: 180, temperature: 36 } } else { none },
    }
  })

  lines = report(watch, every_bed, plans).text.lines().map(line => line.words().list().join(" "))
  for index, times in all {
    start: Text = if times.is_running { "running" } else { times.start.map(cell_for) else "none" }
    expect lines.any(line => line.starts_with("b{index} {start} {cell_for(times.check)} "))
  }

  starts = all.map(times => if times.is_running { none } else { times.start })
  expect lines.has("Next start: {first_of(starts)}")
  expect lines.has("Next check: {first_of(all.map(times => some(times.check)))}")

  // That each line which is due is there is proved, but not that there's no other.
  expect lines.count(line => line.starts_with("START NOW"))
    == starts.count(start => (start else 186) <= 185)
  expect lines.count(line => line.starts_with("CHECK NOW"))
    == all.count(times => times.check <= 185)
  expect lines.count(line => line.starts_with("CHECK PUMP")) == all.count(times => times.has_alarm)
  expect lines.count(line => line.starts_with("STOP NOW")) == all.count(times => times.has_stop)

  actions = ["START NOW", "CHECK PUMP", "CHECK NOW", "STOP NOW"]
  expect lines
    .filter_map(line => actions.find_where(action => line.starts_with(action)))
    .is_sorted()
}

fn cell_for(minute: Soon) -> Text {
  if minute <= 185 { "NOW" } else { "23:0{minute - 185}" }
}

fn first_of(minutes: [Soon?]) -> Text {
  for wait in 0..=4 {
    var names = List<Text>()
    for index, minute in minutes {
      if minute is some(at) and at <= 185 + wait { names.push("b{index}") }
    }

    when: Text = if wait == 0 { "now" } else { "23:0{wait}, in {wait} min" }
    if not names.is_empty() { return "{when} ({names.join(", ")})" }
  }

  "none expected"
}
