// What the command shows with --bed: first of the beds that are named, then of the others, and then
// of generated marshes.
import sim
import server/scenarios
import ./generated { any_bed, any_forecast }
import ./main { advise, calm, refusal, run, urgent }
import ./night_file { read_watch }
import ./plan { plan_beds }
import ./report { Report, quiet, report, two_beds }
import ./samples { bed_lines, evening_log, example_file, forecast_lines, night_log, north_file }
import ./units { Degrees, Reading }

test "--bed cuts the plan down to one bed, and the columns fit its row" with scenarios {
  plan = """
    Wed 12 May 2027, 22:00

                         Latest         Damage  Likely  1-in-20  Water   Likely
    Bed    Start  Check  reading         at °F     low      low  until  gallons
    North  23:09  22:27  38.2 at 21:45    29.5    30.6     25.2  05:58  102,300

    Next start:   23:09, in 1 h 9 min (North)
    Next check:   22:27, in 27 min (North)
    Likely water: 102,300 gallons

    """

  expect run("- --now 22:00 --bed North", example_file) == calm(plan)
}

test "named beds are shown once each, in the file's order and spelling" with scenarios {
  name = each("mill pond", " MILL  Pond ")
  plan = """
    Wed 12 May 2027, 22:00

                             Latest         Damage  Likely  1-in-20  Water   Likely
    Bed        Start  Check  reading         at °F     low      low  until  gallons
    North      23:09  22:27  38.2 at 21:45    29.5    30.6     25.2  05:58  102,300
    Mill Pond  01:41  22:50  40.6 at 21:50    27.0    31.5     26.4  05:51  100,000

    Next start:   23:09, in 1 h 9 min (North)
    Next check:   22:27, in 27 min (North)
    Likely water: 202,300 gallons

    """

  expect run("- --now 22:00 --bed '{name}' --bed NORTH --bed north", example_file) == calm(plan)
}

test "a named bed has its urgent line" with scenarios {
  log = """
    reading North 22:30 34.5
    reading North 23:00 31.4
    reading Mill Pond 22:55 38.6
    reading Upland 22:58 41.0
    """

  plan = """
    Wed 12 May 2027, 23:02

    START NOW  North: its start was due at 22:47.

                         Latest         Damage  Likely  1-in-20  Water   Likely
    Bed    Start  Check  reading         at °F     low      low  until  gallons
    North  NOW    23:10  31.4 at 23:00    29.5    29.0     23.1  06:07  106,300

    Next start:   now (North)
    Next check:   23:10, in 8 min (North)
    Likely water: 106,300 gallons

    """

  expect run("- --now 23:02 --bed North", example_file + log) == urgent(plan)
}

test "the summary's water is that of the named beds" with scenarios {
  log = """
    reading North 01:00 32.0
    reading North 01:40 32.0
    reading Mill Pond 01:00 36.0
    reading Mill Pond 01:55 35.5
    reading Upland 01:00 38.5
    reading Upland 01:58 37.6
    started North 23:05
    started Mill Pond 23:30
    """

  plan = """
    Thu 13 May 2027, 02:00

                            Latest         Damage  Likely  1-in-20  Water   Likely
    Bed     Start    Check  reading         at °F     low      low  until  gallons
    North   running  02:10  32.0 at 01:40    29.5    29.4     24.5  06:34  112,300
    Upland  none     02:58  37.6 at 01:58    20.0    34.2     30.6  -            0

    Next start:   none expected
    Next check:   02:10, in 10 min (North)
    Likely water: 112,300 gallons
    Water used:   43,800 gallons

    """

  expect run("- --now 02:00 --bed North --bed Upland", example_file + log) == calm(plan)
}

test "there's no water used if only another bed's pump has been started" with scenarios {
  log = """
    reading North 22:40 37.0
    reading North 23:05 36.5
    reading Mill Pond 22:25 39.5
    reading Upland 23:06 41.0
    started North 22:20
    """

  plan = """
    Wed 12 May 2027, 23:10

                             Latest         Damage  Likely  1-in-20  Water   Likely
    Bed        Start  Check  reading         at °F     low      low  until  gallons
    Mill Pond  02:12  23:25  39.5 at 22:25    27.0    31.7     26.7  05:49   86,800

    Next start:   02:12, in 3 h 2 min (Mill Pond)
    Next check:   23:25, in 15 min (Mill Pond)
    Likely water: 86,800 gallons

    """

  expect run("- --now 23:10 --bed 'Mill Pond'", example_file + log) == calm(plan)
}

test "naming every bed, in any order, is the same as naming none" with scenarios {
  now = each("22:00", "22:30", "23:30")
  beds = each(
    "--bed North --bed 'Mill Pond' --bed Upland",
    "--bed upland --bed north --bed 'mill pond' --bed Upland",
  )

  expect run("- --now {now} {beds}", example_file) == run("- --now {now}", example_file)
}

test "a name that's no bed's is refused, even once the watch is over" with scenarios {
  (now, name) = (each("22:00", "08:26"), each("Mill", "North Pond", "Süd", ""))
  expect run("- --now {now} --bed North --bed '{name}'", example_file)
    == refusal("--bed: no bed is named '{name}'")
}

test "with --bed, another bed's mistake or the watch's end still stops the plan" with scenarios {
  over = "CHECK NOW  This file is stale, since its watch ended at 08:25 on Thu 13 May 2027. "
    + "Write tonight's forecast.\n"
  expect run("- --now 22:00 --bed {each("North", "Mill")}", example_file + "stopped Upland 21:58")
    == refusal("-:36: Upland wasn't running")
  expect run("- --now 08:26 --bed North", example_file) == urgent(over)
}

// Upland is warm and has just been read, so it has no urgent line of its own.
fn warm_upland(now: Str) -> Text { bed_lines("Upland", "10") + "reading Upland {now} 38.0\n" }

test "--bed never hides another bed's danger" with scenarios {
  (log, line) = each(
    ("reading North 01:00 29.5", "START NOW  North: its start was due at 00:47."),
    ("reading North 01:00 31.0", "START NOW  North: its start was due at 00:47."),
    (
      "started North 22:30\nstopped North 22:40\nreading North 01:00 29.0",
      "START NOW  North: its start was due at 00:47.",
    ),
    (
      "started North 22:30\nreading North 01:00 29.5",
      "CHECK PUMP  North: it read 29.5°F at 01:00 under the sprinklers.",
    ),
    ("reading North 00:00 38.0", "CHECK NOW  North: its last reading is stale (1 h 0 min old)."),
    ("reading North 01:00 83.0", "CHECK NOW  North: no simulated night matches 83.0°F at 01:00."),
    ("", "CHECK NOW  North: it has no reading yet."),
  )

  text = forecast_lines() + warm_upland("01:00") + bed_lines("North") + log
  result = run("- --now 01:00 --bed Upland", text)
  expect result.exit_code == 1 and result.stdout.contains("\n{line}")
  expect not result.stdout.contains("\nNorth ")
}

test "--bed keeps the other beds' alarms in their usual order" with scenarios {
  setup = bed_lines("Idle")
    + bed_lines("Failed", "31")
    + bed_lines("Stale", "20")
    + bed_lines("Slip", "20")
    + bed_lines("Upland", "20", "5m", flow: 180)
  log = """
    reading Idle 01:00 30.5
    reading Failed 01:00 30.9
    reading Stale 00:00 38.0
    reading Slip 00:55 38.0
    reading Slip 01:00 83.0
    reading Upland 01:00 38.0
    started Failed 22:30
    """

  plan = """
    Thu 13 May 2027, 01:00

    START NOW  Idle: its start was due at 00:47.
    CHECK PUMP  Failed: it read 30.9°F at 01:00 under the sprinklers.
    CHECK NOW  Stale: its last reading is stale (1 h 0 min old).
    CHECK NOW  Slip: no simulated night matches 83.0°F at 01:00. Correct it, or widen the forecast.

                          Latest         Damage  Likely  1-in-20  Water   Likely
    Bed     Start  Check  reading         at °F     low      low  until  gallons
    Upland  none   02:00  38.0 at 01:00    20.0    33.4     29.1  -            0

    Next start:   none expected
    Next check:   02:00, in 1 h 0 min (Upland)
    Likely water: 0 gallons
    Other beds:   check by 01:10, in 10 min (Failed)

    """

  text = forecast_lines() + setup + evening_log("Idle") + evening_log("Failed") + log
  expect run("- --now 01:00 --bed Upland", text) == urgent(plan)
}

test "--bed leaves out another bed's routine check and its stop" with scenarios {
  (log, line) = each(
    ("reading North 05:45 33.6", "CHECK NOW  North: its next reading is due."),
    ("reading North 06:10 36.0", "STOP NOW  North: it read 36.0°F at 06:10"),
  )

  north = bed_lines("North") + night_log("North") + log
  result = run("- --now 06:15 --bed Upland", forecast_lines() + warm_upland("06:15") + north)
  expect result.exit_code == 0 and not result.stdout.contains("NOW")
  named = run("- --now 06:15 --bed North", forecast_lines() + north)
  expect named.exit_code == 1 and named.stdout.contains("\n{line}")
}

test "--bed says so if its next check would be too late for another bed" with scenarios {
  plan = """
    Wed 12 May 2027, 22:00

                          Latest         Damage  Likely  1-in-20  Water   Likely
    Bed     Start  Check  reading         at °F     low      low  until  gallons
    Upland  none   22:55  43.1 at 21:55    20.0    32.5     27.6  -            0

    Next start:   none expected
    Next check:   22:55, in 55 min (Upland)
    Likely water: 0 gallons
    Other beds:   check by 22:45, in 45 min (North)

    """

  expect run("- --now 22:00 --bed Upland", example_file) == calm(plan)
}

test "Other beds leaves out a running pump's start" with scenarios {
  log = "started North 21:50\nreading North 22:10 35.0\nreading Upland 22:10 42.0"
  plan = """
    Wed 12 May 2027, 22:10

                          Latest         Damage  Likely  1-in-20  Water   Likely
    Bed     Start  Check  reading         at °F     low      low  until  gallons
    Upland  none   23:10  42.0 at 22:10    20.0    32.4     27.5  -            0

    Next start:   none expected
    Next check:   23:10, in 1 h 0 min (Upland)
    Likely water: 0 gallons
    Other beds:   check by 22:50, in 40 min (Mill Pond)

    """

  expect run("- --now 22:10", example_file + log).stdout
    .contains("Next check:   22:23, in 13 min (North)")
  expect run("- --now 22:10 --bed Upland", example_file + log) == calm(plan)
}

// The example's marsh, except that North is down to damage and has just been restarted.
fn file_with_restart() -> Text {
  setup = bed_lines("North", "31")
    + bed_lines("Mill Pond", "27", "7m30s", 400)
    + bed_lines("Upland", "20", "5m", 180)
  log = """
    reading Mill Pond 20:05 48.0
    reading Upland 20:10 49.2
    reading Mill Pond 21:00 43.4
    reading Upland 21:05 45.6
    reading Mill Pond 21:50 40.6
    reading Upland 21:55 43.1
    started North 22:30
    reading North 01:00 30.9
    stopped North 01:01
    started North 01:01
    reading Mill Pond 01:00 38
    reading Upland 01:00 36
    """

  forecast_lines() + setup + evening_log("North") + log
}

test "--bed keeps the check of a bed that's down to damage when it's due" with scenarios {
  plan = """
    Thu 13 May 2027, 01:30

    CHECK NOW  North: its next reading is due.

                          Latest         Damage  Likely  1-in-20  Water   Likely
    Bed     Start  Check  reading         at °F     low      low  until  gallons
    Upland  none   02:00  36.0 at 01:00    20.0    32.4     28.2  -            0

    Next start:   none expected
    Next check:   02:00, in 30 min (Upland)
    Likely water: 0 gallons

    """

  expect run("- --now 01:30 --bed Upland", file_with_restart()) == urgent(plan)
}

test "--bed gives the check of a bed that's down to damage while it's still ahead" with scenarios {
  plan = """
    Thu 13 May 2027, 01:05

                          Latest         Damage  Likely  1-in-20  Water   Likely
    Bed     Start  Check  reading         at °F     low      low  until  gallons
    Upland  none   02:00  36.0 at 01:00    20.0    32.4     28.2  -            0

    Next start:   none expected
    Next check:   02:00, in 55 min (Upland)
    Likely water: 0 gallons
    Other beds:   check by 01:10, in 5 min (North)

    """

  expect run("- --now 01:05 --bed Upland", file_with_restart()) == calm(plan)
}

// South's check is at 23:55, and North is hidden.
fn last_line_beside_south(log: Str, start: Minute?) -> Text {
  watch = two_beds(log)
  south = select_beds(watch.beds, ["South"])
  text = report(watch, south, [Plan { ..quiet, start }, quiet]).text
  text.lines().last() else panic("a report has lines")
}

test "a hidden bed is mentioned just if its start comes or it goes stale before the next check" {
  (log, start, line) = each(
    ("reading North 22:55 38", none, "Likely water: 0 gallons"),
    ("reading North 22:54 38", none, "Other beds:   check by 23:54, in 54 min (North)"),
    ("reading North 22:55 38", 240, "Likely water: 0 gallons"),
    ("reading North 22:55 38", 239, "Other beds:   check by 23:54, in 54 min (North)"),
    ("reading North 22:30 38", 186, "Other beds:   check by 23:01, in 1 min (North)"),
    ("reading North 22:30 38", 239, "Other beds:   check by 23:30, in 30 min (North)"),
    ("reading North 22:30 38", 185, "Other beds:   check by 23:30, in 30 min (North)"),
    ("reading North 22:00 38", 239, "Other beds:   check by 23:54, in 54 min (North)"),
    ("reading North 22:00 38", none, "Likely water: 0 gallons"),
    ("reading North 22:55 38\nstarted North 22:00", 200, "Likely water: 0 gallons"),
  )

  expect last_line_beside_south(log, start) == line
}

test "a hidden bed with no reading is due by sunset" {
  watch = two_beds("", now: "19:50")
  south = select_beds(watch.beds, ["South"])
  text =
    report(watch, south, [Plan { ..quiet, check: :at(0) }, Plan { ..quiet, check: :at(5) }]).text
  expect text.ends_with("Other beds:   check by 19:55, in 5 min (North)\n")
}

// Its beds are named b0, b1 and so on, and it's soon after the last thing in any of their logs.
fn any_watch() -> Watch {
  var watch = read_watch(north_file, samples.eastern(), :given("22:00"))
  forecast = any_forecast()
  watch.forecast = forecast
  watch.beds = List.filled_by(1 + Sim.below(4), at => Bed { ..any_bed(forecast), name: "b{at}" })
  times = watch.beds.flat_map(bed => {
    bed.readings.map(reading => reading.minute) + [bed.started else bed.off_since() else 0]
  })

  watch.now = min((times.max() else 0) + Sim.below(15), forecast.last_minute())
  watch
}

// The row and the urgent lines of one bed, without the table's padding.
fn lines_of(name: Str, advice: Report) -> List<Text> {
  advice.text.lines()
    .filter(line => line.starts_with("{name} ") or line.contains("  {name}: "))
    .map(line => line.words().list().join(" "))
}

fn table_and_summary(advice: Report) -> List<Text> {
  (before_others, _) = advice.text.cut_text("Other beds:")
  before_others.split_text("\n\n").map(part => copy part).last_items(2).list()
}

test "on any marsh, named beds are shown as in the whole plan, and summed up as if alone" (
  _run: u16,
) {
  whole = any_watch()
  names = List.filled_by(1 + Sim.below(5), _ => whole.beds[Sim.below(whole.beds.size)].name)
  selection = select_beds(whole.beds, names.map(name => sim.one_of([name, name.upper_ascii()])))
  trace((whole.forecast, whole.beds, whole.now, names))
  (all, shown) = (advise(whole, every_bed, 16), advise(whole, selection, 16))
  for bed in whole.beds {
    lines = lines_of(bed.name, all)
    var alarms = ["START NOW", "CHECK PUMP", "stale", "no reading", "no simulated"].list()
    if latest(bed.readings) is some(last) and last.temperature <= bed.damage {
      alarms.push("CHECK NOW")
    }

    dangers = lines.filter(line => alarms.any(words => line.contains(words)))

    expect lines_of(bed.name, shown) == if names.has(bed.name) { lines } else { dangers }
  }

  expect shown.needs_action == shown.text.lines().any(line => line.ends_with("."))
  named = whole.beds.filter(bed => names.has(bed.name))
  alone = advise(Watch { ..whole, beds: named }, every_bed, 16)
  expect table_and_summary(shown) == table_and_summary(alone)
  if whole.beds.all(bed => names.has(bed.name)) { expect shown == all }
}

test "on any marsh, --bed never hides the check of a bed that's down to damage" (_run: u16) {
  var watch = any_watch()
  last = latest(watch.beds[0].readings) else return
  watch.beds[0].damage = min(last.temperature + sim.one_of([Degrees(0), 0.1, 5]), 100)

  // The bed that's named has just been read, and seldom needs another look within the hour.
  fresh = Reading { ..last, minute: watch.now }
  watch.beds.push(Bed { ..samples.north, damage: -40, readings: [fresh] })
  trace((watch.forecast, watch.beds, watch.now))
  advice = advise(watch, select_beds(watch.beds, ["North"]), 16)
  match plan_beds(watch.forecast, watch.beds, 16, watch.now)[0].check {
    :now(_) => expect advice.needs_action and advice.text.contains("\nCHECK NOW  b0: ")
    :at(check) => {
      alarms = ["Next check:   ", "Other beds:   check by "]
      expect advice.text.contains("Next check:   now") or any minute in watch.now..=check {
        alarms.any(words => advice.text.contains("{words}{watch.clock.show(minute)},"))
      }
    }
  }
}
