// These tests run the real main on a simulated machine, whose clock starts at 09:00 UTC on 1 March
// 2027.
import sim
import tasks
import server/scenarios { CommandResult, run_command }
import ./bed { Bed, latest }
import ./generated { any_bed, any_forecast }
import ./samples {
  bed_lines, evening_log, example_file, forecast_lines, night_log, north_file, started_log,
}
import ./units { Degrees, Reading }

// Runs the command on a new machine. To have it read `input` as its file, give it `-`.
pub fn run(arguments: Str, input: [u8] = []) -> CommandResult {
  var result = CommandResult {}
  scenarios.run(main, autostart: false, () => { result = run_command(arguments, input) })
  result
}

// These are the three ways in which a run can end.
pub fn calm(plan: Str) -> CommandResult { CommandResult { exit_code: 0, stdout: plan } }
pub fn urgent(plan: Str) -> CommandResult { CommandResult { exit_code: 1, stdout: plan } }

pub fn refusal(message: Str) -> CommandResult {
  CommandResult { exit_code: 2, stderr: "sprinklers: {message}\n" }
}

test "the example night gets a plan, and the same one each time" with scenarios {
  scenarios.run(main, autostart: false, files: [("night.txt", example_file.bytes)], () => {
    first = run_command("night.txt --now 22:00")
    expect first.exit_code == 0 and first.stderr == ""
    expect first.stdout.starts_with("Wed 12 May 2027, 22:00\n")
    expect first.stdout.contains("\nUpland     none   22:55  43.1 at 21:55    20.0")
    expect run_command("night.txt --now 22:00") == first
  })
}

test "a cold, stale or unmatched reading needs action" with scenarios {
  (now, line, words) = each(
    ("02:00", "02:00 29.5", "START NOW  North: its start was due at 01:47."),
    ("22:00", "21:00 41", "CHECK NOW  North: its last reading is stale (1 h 0 min old)."),
    ("21:00", "21:00 83", "CHECK NOW  North: no simulated night matches 83.0°F at 21:00."),
    ("08:26", "08:25 60", "CHECK NOW  This file is stale, since its watch ended at 08:25"),
  )

  result = run("- --nights 64 --now {now}", "{north_file}\nreading North {line}")
  expect result.exit_code == 1 and result.stdout.contains(words)
}

test "a running pump needs no start, but a bed that cools under it needs a check" with scenarios {
  log = "{north_file}\nreading North 22:30 33\nstarted North 22:35\nreading North 01:00"
  working = run("- --nights 64 --now 01:00", "{log} 32")
  expect working.exit_code == 0 and working.stdout.contains("North  running  01:30  32.0 at 01:00")
  failed = run("- --nights 64 --now 01:00", "{log} 28")
  expect failed.exit_code == 1 and failed.stdout.contains("CHECK NOW  North: no simulated night")
}

test "a running pump's check is asked for when its time comes" with scenarios {
  log = "{north_file}\nreading North 22:30 35\nstarted North 22:35\nreading North 22:50 33.6"
  expect run("- --nights 64 --now 23:02", log).stdout
    .contains("Next check:   23:03, in 1 min (North)")
  due = run("- --nights 64 --now 23:03", log)
  expect due.exit_code == 1 and due.stdout.contains("CHECK NOW  North: its next reading is due.")
}

test "without --now, the time is the machine's, in its own zone" with scenarios {
  text = forecast_lines(night: "2027-02-28") + bed_lines("North") + "reading North 03:55 36"
  result = run("TZ=EST5 - --nights 64", text)
  expect result.stdout.starts_with("Mon 1 Mar 2027, 04:00\n")
  expect run("TZ=CST6 - --nights 64", text).stderr.contains("is still to come")
}

test "bad input is refused, with no plan" with scenarios {
  expect run("- --nights 64 --now 21:00", north_file + "\nreading South 21:00 40")
    == refusal("-:13: no bed is named South")
  expect run("- --nights 64 --now 21:00", "")
    == refusal("-: the forecast needs a line such as 'night 2027-05-12'")
  expect run("- --nights 64 --now 9pm", north_file)
    == refusal("--now: '9pm' isn't a 24-hour time, such as 21:30")
  expect run("-", [0xff]) == refusal("-: it isn't UTF-8 text")
  expect run("missing") == refusal("\"missing\": no such file or folder")
}

test "without --now, a file whose night hasn't begun is refused" with scenarios {
  date = each("2027-03-01", "2099-05-12")
  text = forecast_lines(night: date) + bed_lines("North")
  message = "-:1: the night of {date} doesn't begin until noon on that day. "
    + "The night under way is 2027-02-28. To plan ahead, use --now"

  // In this zone, it's 01:33 on 1 March.
  expect run("TZ=BOG7:27 - --nights 64", text) == refusal(message)
  expect run("TZ=BOG7:27 - --nights 64 --now 19:00", text).exit_code == 0
}

test "a damaged file is planned or refused, and never panics or hangs" (position: u16, byte: u8?) {
  var input = copy example_file.bytes
  index = Int(position) % input.size
  if byte is some(new_byte) { input[index] = new_byte } else { input.truncate(index) }
  text = input.utf8_lossy()
  _ = tasks.isolated(limits: tasks.Limits { cpu: :total(5s) }, () => {
    watch = read_watch(text, samples.eastern(), :given("22:00")) catch _ { return 0 }
    advise(watch, 16).text.size
  })
}

test "a bed that freezes under a running pump sends the watcher to it" with scenarios {
  text = forecast_lines()
    + bed_lines("North", "31")
    + evening_log("North")
    + "started North 22:30\nreading North 01:00 30.9"
  plan = """
    Thu 13 May 2027, 01:00

    CHECK PUMP  North: it read 30.9°F at 01:00 under the sprinklers.

                           Latest         Damage  Likely  1-in-20  Water   Likely
    Bed    Start    Check  reading         at °F     low      low  until  gallons
    North  running  01:10  30.9 at 01:00    31.0    28.1     22.8  06:38  122,000

    Next start:   none expected
    Next check:   01:10, in 10 min (North)
    Likely water: 122,000 gallons
    Water used:   37,500 gallons

    """

  expect run("- --now 01:00", text) == urgent(plan)
}

test "only a latest reading that's cold and under the sprinklers blames a pump" with scenarios {
  beds = [
    ("Failed", "27", "12m"),
    ("Equal", "31", "12m"),
    ("Above", "31", "12m"),
    ("Priming", "31", "7m30s"),
    ("Spraying", "31", "7m"),
    ("Mended", "31", "12m"),
    ("Idle", "31", "12m"),
  ]

  setup =
    beds.map(((name, damage, startup)) => bed_lines(name, damage, startup) + evening_log(name))
  log = """
    started Failed 22:30
    started Equal 22:30
    started Above 22:30
    started Mended 22:30
    started Priming 00:53
    started Spraying 00:53
    reading Mended 00:40 30.9
    reading Failed 01:00 29.0
    reading Equal 01:00 31.0
    reading Above 01:00 31.1
    reading Priming 01:00 30.5
    reading Spraying 01:00 30.5
    reading Mended 01:00 32.0
    reading Idle 01:00 30.5
    reading Above 19:00 60.0
    """

  plan = """
    Thu 13 May 2027, 01:00

    START NOW  Idle: its start was due at 00:47.
    CHECK PUMP  Failed: it read 29.0°F at 01:00 under the sprinklers.
    CHECK PUMP  Equal: it read 31.0°F at 01:00 under the sprinklers.
    CHECK PUMP  Spraying: it read 30.5°F at 01:00 under the sprinklers.
    CHECK NOW  Failed: no simulated night matches 29.0°F at 01:00. Correct it, or widen the forecast.

                              Latest         Damage  Likely  1-in-20  Water   Likely
    Bed       Start    Check  reading         at °F     low      low  until  gallons
    Failed    running  NOW    29.0 at 01:00    27.0    26.4     21.2  06:43  123,300
    Equal     running  01:10  31.0 at 01:00    31.0    28.2     23.0  06:37  121,800
    Above     running  01:30  31.1 at 01:00    31.0    28.3     23.2  06:37  121,800
    Priming   running  01:10  30.5 at 01:00    31.0    29.5     24.5  06:05   78,000
    Spraying  running  01:10  30.5 at 01:00    31.0    29.5     24.5  06:05   78,000
    Mended    running  01:30  32.0 at 01:00    31.0    29.2     23.8  06:34  121,000
    Idle      NOW      01:10  30.5 at 01:00    31.0    29.5     24.5  06:05   76,300

    Next start:   now (Idle)
    Next check:   now (Failed)
    Likely water: 720,200 gallons
    Water used:   153,600 gallons

    """

  expect run("- --now 01:00", forecast_lines() + setup.join("") + log) == urgent(plan)
}

test "a reading that's asked for before sunset is accepted" with scenarios {
  forecast = forecast_lines(air: "42", low: "28 to 32", dew_point: "20 to 24")
  text = forecast + bed_lines("North")
  plan = """
    Wed 12 May 2027, 19:42

    START NOW  North: its start was due at 19:42.

                         Latest         Damage  Likely  1-in-20  Water   Likely
    Bed    Start  Check  reading         at °F     low      low  until  gallons
    North  NOW    19:52  36.0 at 19:42    29.5    21.3     14.9  06:45  165,800

    Next start:   now (North)
    Next check:   19:52, in 10 min (North)
    Likely water: 165,800 gallons

    """

  expect run("- --now 19:00", text).stdout.contains("Next check:   19:42")
  expect run("- --now 19:42", text + "reading North 19:42 36.0") == urgent(plan)
}

test "a reading before sunset is shown, goes stale, sets the check and can call for water"
    with scenarios {
  setup = ["Early", "Late", "Cold", "Stale"].map(name => bed_lines(name))
  log = """
    reading Stale 13:00 66.0
    reading Early 19:30 47.0
    reading Cold 19:45 31.5
    reading Late 19:50 45.0
    """

  plan = """
    Wed 12 May 2027, 19:50

    START NOW  Cold: its start was due at 19:33.
    CHECK NOW  Stale: its last reading is stale (6 h 50 min old).

                         Latest         Damage  Likely  1-in-20  Water   Likely
    Bed    Start  Check  reading         at °F     low      low  until  gallons
    Early  22:09  19:55  47.0 at 19:30    29.5    30.7     24.8  05:55  116,500
    Late   22:09  20:00  45.0 at 19:50    29.5    30.7     24.8  05:55  116,500
    Cold   NOW    19:55  31.5 at 19:45    29.5    30.7     24.8  05:55  151,300
    Stale  22:09  NOW    66.0 at 13:00    29.5    30.7     24.8  05:55  116,500

    Next start:   now (Cold)
    Next check:   now (Stale)
    Likely water: 500,800 gallons

    """

  expect run("- --now 19:50", forecast_lines() + setup.join("") + log) == urgent(plan)
}

test "a reading at 12:30 isn't taken for one from the afternoon" with scenarios {
  text = forecast_lines() + bed_lines("North") + evening_log("North") + "reading North 12:30 32.4"
  expect run("- --nights 64 --now 00:35", text)
    == refusal("-:16: 12:30 is just after noon. The hour after midnight is 00:00 to 00:59")
}

test "a reading counts though it's at the last line's minute, or before it" with scenarios {
  log = """
    reading Twice 20:00 46.5
    reading Twice 20:55 41.3
    reading Twice 21:45 38.2
    reading Twice 21:45 37.0
    reading Backward 21:45 38.2
    reading Backward 20:55 14.3
    reading Backward 20:00 46.5
    """

  plan = """
    Wed 12 May 2027, 22:00

    CHECK NOW  Backward: no simulated night matches 14.3°F at 20:55. Correct it, or widen the forecast.

                            Latest         Damage  Likely  1-in-20  Water   Likely
    Bed       Start  Check  reading         at °F     low      low  until  gallons
    Twice     22:48  22:16  37.0 at 21:45    29.5    29.8     24.4  06:03  108,800
    Backward  23:07  NOW    38.2 at 21:45    29.5    30.7     25.0  05:56  102,300

    Next start:   22:48, in 48 min (Twice)
    Next check:   now (Backward)
    Likely water: 211,100 gallons

    """

  text = forecast_lines() + bed_lines("Twice") + bed_lines("Backward") + log
  expect run("- --now 22:00", text) == urgent(plan)
}

test "a reading after sunrise counts" with scenarios {
  log = """
    reading North 20:00 46.5
    reading North 20:55 41.3
    reading North 21:45 38.2
    reading North 22:45 36.0
    reading North 23:45 34.4
    reading North 00:45 33.1
    reading North 01:45 32.2
    reading North 02:45 31.4
    reading North 03:45 30.7
    reading North 04:30 30.2
    reading North 05:15 29.6
    reading North 05:30 28.9
    """

  plan = """
    Thu 13 May 2027, 05:30

    START NOW  North: its start was due at 05:17.

                         Latest         Damage  Likely  1-in-20  Water   Likely
    Bed    Start  Check  reading         at °F     low      low  until  gallons
    North  NOW    05:40  28.9 at 05:30    27.0    28.9     28.1  06:10   10,000

    Next start:   now (North)
    Next check:   05:40, in 10 min (North)
    Likely water: 10,000 gallons

    """

  expect run("- --now 05:30", forecast_lines() + bed_lines("North", "27") + log) == urgent(plan)
}

test "a stop that's before its start, or still to come, is refused" with scenarios {
  text = forecast_lines() + bed_lines("North") + evening_log("North")
  future = "01:06 on Thu 13 May 2027 is still to come, since it's 01:05 on Thu 13 May 2027"
  expect run("- --nights 64 --now 01:05", text + "stopped North 22:10\nstarted North 22:30\n")
    == refusal("-:16: North wasn't running")
  expect run("- --nights 64 --now 01:05", text + "started North 22:30\nstopped North 01:06\n")
    == refusal("-:17: {future}")
}

test "a stopped pump with no start has its water until its last stop" with scenarios {
  setup =
    bed_lines("North") + bed_lines("Checked", flow: 333) + bed_lines("Tested", "20", flow: 180)
  nights = night_log("North") + night_log("Checked") + evening_log("Tested")
  log = """
    reading North 06:10 36.0
    stopped North 06:15
    reading Checked 06:00 34.6
    stopped Checked 06:02
    reading Checked 06:12 35.0
    started Tested 15:00
    stopped Tested 15:07
    reading Tested 01:00 35.0
    reading Tested 03:00 33.5
    reading Tested 05:00 32.5
    reading Tested 06:00 34.0
    """

  plan = """
    Thu 13 May 2027, 06:20

                           Latest         Damage  Likely  1-in-20  Water   Likely
    Bed      Start  Check  reading         at °F     low      low  until  gallons
    North    none   06:25  36.0 at 06:10    29.5    35.9     35.0  06:15  106,300
    Checked  none   07:12  35.0 at 06:12    29.5    35.0     34.4  06:02  137,200
    Tested   none   07:00  34.0 at 06:00    20.0    34.0     33.1  15:07    1,300

    Next start:   none expected
    Next check:   06:25, in 5 min (North)
    Likely water: 244,800 gallons
    Water used:   244,800 gallons

    """

  expect run("- --now 06:20", forecast_lines() + setup + nights + log) == calm(plan)
}

test "a pump that's stopped in the night gets a new start, and a check soon" with scenarios {
  setup = ["Resting", "Drying", "Unchecked"].map(name => bed_lines(name) + started_log(name))
  again = bed_lines("Again", startup: "7m30s") + started_log("Again")
  log = """
    reading Resting 00:58 33.2
    stopped Resting 01:00
    reading Drying 00:30 33.3
    stopped Drying 00:30
    reading Drying 01:00 32.0
    reading Unchecked 00:50 33.2
    stopped Unchecked 00:55
    reading Again 00:00 33.5
    stopped Again 00:00
    reading Again 00:30 32.0
    started Again 00:35
    reading Again 01:00 32.4
    """

  plan = """
    Thu 13 May 2027, 01:05

    CHECK NOW  Unchecked: its next reading is due.

                               Latest         Damage  Likely  1-in-20  Water   Likely
    Bed        Start    Check  reading         at °F     low      low  until  gallons
    Resting    02:09    01:10  33.2 at 00:58    29.5    30.1     25.1  06:31   93,000
    Drying     01:45    01:22  32.0 at 01:00    29.5    29.8     24.8  06:32   91,800
    Unchecked  02:01    NOW    33.2 at 00:50    29.5    30.0     25.0  06:31   93,800
    Again      running  01:30  32.4 at 01:00    29.5    29.7     24.7  06:33  102,000

    Next start:   01:45, in 40 min (Drying)
    Next check:   now (Unchecked)
    Likely water: 380,600 gallons
    Water used:   93,800 gallons

    """

  expect run("- --now 01:05", forecast_lines() + setup.join("") + again + log) == urgent(plan)
}

test "a cold bed gets START NOW if its pump is stopped, and CHECK PUMP only under this run"
    with scenarios {
  setup = [("Failed", "29.5"), ("Caught", "31"), ("Restarted", "31"), ("Twice", "31")].map(
    ((name, damage)) => bed_lines(name, damage) + evening_log(name)
  )
  log = """
    reading Failed 01:00 29.0
    stopped Failed 22:40
    started Failed 22:30
    stopped Caught 01:02
    reading Caught 01:00 30.9
    started Caught 22:30
    started Restarted 01:02
    stopped Restarted 01:02
    reading Restarted 01:00 30.9
    started Restarted 22:30
    reading Twice 01:00 30.5
    started Twice 00:48
    stopped Twice 22:30
    started Twice 22:30
    """

  plan = """
    Thu 13 May 2027, 01:05

    START NOW  Failed: its start was due at 00:47.
    START NOW  Caught: its start was due at 00:47.
    CHECK PUMP  Twice: it read 30.5°F at 01:00 under the sprinklers.

                               Latest         Damage  Likely  1-in-20  Water   Likely
    Bed        Start    Check  reading         at °F     low      low  until  gallons
    Failed     NOW      01:10  29.0 at 01:00    29.5    28.6     23.4  06:09   78,500
    Caught     NOW      01:10  30.9 at 01:00    31.0    28.1     22.8  06:38  121,300
    Restarted  running  01:10  30.9 at 01:00    31.0    28.1     22.8  06:38  122,000
    Twice      running  01:10  30.5 at 01:00    31.0    29.5     24.5  06:05   79,300

    Next start:   now (Failed, Caught)
    Next check:   01:10, in 5 min (Failed, Caught, Restarted, Twice)
    Likely water: 401,100 gallons
    Water used:   83,600 gallons

    """

  expect run("- --now 01:05", forecast_lines() + setup.join("") + log) == urgent(plan)
}

test "a bed that has thawed gets STOP NOW" with scenarios {
  text = forecast_lines() + bed_lines("North") + night_log("North") + "reading North 06:10 36.0"
  plan = """
    Thu 13 May 2027, 06:15

    STOP NOW  North: it read 36.0°F at 06:10, and needs no more water.

                           Latest         Damage  Likely  1-in-20  Water   Likely
    Bed    Start    Check  reading         at °F     low      low  until  gallons
    North  running  06:40  36.0 at 06:10    29.5    35.9     35.0  06:15  106,300

    Next start:   none expected
    Next check:   06:40, in 25 min (North)
    Likely water: 106,300 gallons
    Water used:   106,300 gallons

    """

  expect run("- --now 06:15", text) == urgent(plan)
}

test "only a warm, fresh and matched reading under this run stops a pump" with scenarios {
  setup = ["Thawed", "Icy", "Tender", "Fresh", "Old", "Slip", "Typo", "Priming"].map(name => {
    bed_lines(name, if name == "Tender" { "32" } else { "29.5" }) + night_log(name)
  })

  log = """
    reading Thawed 06:15 33.1
    reading Icy 06:15 33.0
    reading Tender 06:15 34.0
    reading Fresh 05:46 33.6
    reading Old 05:45 33.6
    reading Slip 06:10 36.0
    reading Slip 06:15 63.0
    reading Typo 02:00 52.9
    reading Typo 06:10 36.0
    stopped Priming 05:50
    started Priming 06:05
    reading Priming 06:10 35.0
    """

  plan = """
    Thu 13 May 2027, 06:15

    CHECK NOW  Old: its next reading is due.
    CHECK NOW  Slip: no simulated night matches 63.0°F at 06:15. Correct it, or widen the forecast.
    CHECK NOW  Typo: no simulated night matches 52.9°F at 02:00. Correct it, or widen the forecast.
    STOP NOW  Thawed: it read 33.1°F at 06:15, and needs no more water.
    STOP NOW  Fresh: it read 33.6°F at 05:46, and needs no more water.
    STOP NOW  Typo: it read 36.0°F at 06:10, and needs no more water.

                             Latest         Damage  Likely  1-in-20  Water   Likely
    Bed      Start    Check  reading         at °F     low      low  until  gallons
    Thawed   running  06:45  33.1 at 06:15    29.5    32.8     31.9  06:15  106,300
    Icy      running  06:45  33.0 at 06:15    29.5    32.4     31.9  06:18  107,000
    Tender   running  06:45  34.0 at 06:15    32.0    34.0     33.0  06:16  106,500
    Fresh    running  06:16  33.6 at 05:46    29.5    33.4     32.6  06:15  106,300
    Old      running  NOW    33.6 at 05:45    29.5    33.4     32.6  06:15  106,300
    Slip     running  NOW    63.0 at 06:15    29.5    35.9     35.0  06:15  106,300
    Typo     running  NOW    36.0 at 06:10    29.5    35.9     35.0  06:15  106,300
    Priming  running  06:20  35.0 at 06:10    29.5    34.9     34.1  06:18  103,300

    Next start:   none expected
    Next check:   now (Old, Slip, Typo)
    Likely water: 848,300 gallons
    Water used:   846,600 gallons

    """

  expect run("- --now 06:15", forecast_lines() + setup.join("") + log) == urgent(plan)
}

test "no pump is stopped on a reading before sunrise, or if its bed would have a start"
    with scenarios {
  setup = [("Dark", "20"), ("Dawn", "20"), ("Cooling", "32")].map(((name, damage)) => {
    bed_lines(name, damage)
      + evening_log(name)
      + "started {name} 22:30\nreading {name} 01:00 37.0\n"
  })

  log = """
    reading Dark 03:00 36.5
    reading Dark 05:24 36.0
    reading Dawn 03:00 36.5
    reading Dawn 05:25 36.0
    reading Cooling 03:00 36.0
    reading Cooling 05:25 34.1
    """

  plan = """
    Thu 13 May 2027, 05:30

    STOP NOW  Dawn: it read 36.0°F at 05:25, and needs no more water.

                             Latest         Damage  Likely  1-in-20  Water   Likely
    Bed      Start    Check  reading         at °F     low      low  until  gallons
    Dark     running  05:54  36.0 at 05:24    20.0    34.6     33.2  05:30  105,000
    Dawn     running  05:55  36.0 at 05:25    20.0    34.6     33.4  05:30  105,000
    Cooling  running  05:55  34.1 at 05:25    32.0    33.0     31.7  05:30  105,000

    Next start:   none expected
    Next check:   05:54, in 24 min (Dark)
    Likely water: 315,000 gallons
    Water used:   315,000 gallons

    """

  expect run("- --now 05:30", forecast_lines() + setup.join("") + log) == urgent(plan)
}

test "--bed cuts the plan down to one bed, and the columns fit its row" with scenarios {
  plan = """
    Wed 12 May 2027, 22:00

                         Latest         Damage  Likely  1-in-20  Water   Likely
    Bed    Start  Check  reading         at °F     low      low  until  gallons
    North  23:09  22:27  38.2 at 21:45    29.5    30.6     25.2  05:58  102,300

    Next start:   23:09, in 1 h 9 min (North)
    Next check:   22:27, in 27 min (North)
    Likely water: 102,300 gallons

    """

  expect run("- --now 22:00 --bed North", example_file) == calm(plan)
}

test "named beds are shown once each, in the file's order and spelling" with scenarios {
  name = each("mill pond", " MILL  Pond ")
  plan = """
    Wed 12 May 2027, 22:00

                             Latest         Damage  Likely  1-in-20  Water   Likely
    Bed        Start  Check  reading         at °F     low      low  until  gallons
    North      23:09  22:27  38.2 at 21:45    29.5    30.6     25.2  05:58  102,300
    Mill Pond  01:41  22:50  40.6 at 21:50    27.0    31.5     26.4  05:51  100,000

    Next start:   23:09, in 1 h 9 min (North)
    Next check:   22:27, in 27 min (North)
    Likely water: 202,300 gallons

    """

  expect run("- --now 22:00 --bed '{name}' --bed NORTH --bed north", example_file) == calm(plan)
}

test "a named bed has its urgent line" with scenarios {
  log = """
    reading North 22:30 34.5
    reading North 23:00 31.4
    reading Mill Pond 22:55 38.6
    reading Upland 22:58 41.0
    """

  plan = """
    Wed 12 May 2027, 23:02

    START NOW  North: its start was due at 22:47.

                         Latest         Damage  Likely  1-in-20  Water   Likely
    Bed    Start  Check  reading         at °F     low      low  until  gallons
    North  NOW    23:10  31.4 at 23:00    29.5    29.0     23.1  06:07  106,300

    Next start:   now (North)
    Next check:   23:10, in 8 min (North)
    Likely water: 106,300 gallons

    """

  expect run("- --now 23:02 --bed North", example_file + log) == urgent(plan)
}

test "the summary's water is that of the named beds" with scenarios {
  log = """
    reading North 01:00 32.0
    reading North 01:40 32.0
    reading Mill Pond 01:00 36.0
    reading Mill Pond 01:55 35.5
    reading Upland 01:00 38.5
    reading Upland 01:58 37.6
    started North 23:05
    started Mill Pond 23:30
    """

  plan = """
    Thu 13 May 2027, 02:00

                            Latest         Damage  Likely  1-in-20  Water   Likely
    Bed     Start    Check  reading         at °F     low      low  until  gallons
    North   running  02:10  32.0 at 01:40    29.5    29.4     24.5  06:34  112,300
    Upland  none     02:58  37.6 at 01:58    20.0    34.2     30.6  -            0

    Next start:   none expected
    Next check:   02:10, in 10 min (North)
    Likely water: 112,300 gallons
    Water used:   43,800 gallons

    """

  expect run("- --now 02:00 --bed North --bed Upland", example_file + log) == calm(plan)
}

test "there's no water used if only another bed's pump has been started" with scenarios {
  log = """
    reading North 22:40 37.0
    reading North 23:05 36.5
    reading Mill Pond 22:25 39.5
    reading Upland 23:06 41.0
    started North 22:20
    """

  plan = """
    Wed 12 May 2027, 23:10

                             Latest         Damage  Likely  1-in-20  Water   Likely
    Bed        Start  Check  reading         at °F     low      low  until  gallons
    Mill Pond  02:12  23:25  39.5 at 22:25    27.0    31.7     26.7  05:49   86,800

    Next start:   02:12, in 3 h 2 min (Mill Pond)
    Next check:   23:25, in 15 min (Mill Pond)
    Likely water: 86,800 gallons

    """

  expect run("- --now 23:10 --bed 'Mill Pond'", example_file + log) == calm(plan)
}

test "a name that's no bed's is refused, even once the watch is over" with scenarios {
  (now, name) = (each("22:00", "08:26"), each("Mill", "North Pond", "Süd", ""))
  expect run("- --now {now} --bed North --bed '{name}'", example_file)
    == refusal("--bed: no bed is named '{name}'")
}

test "with --bed, another bed's mistake or the watch's end still stops the plan" with scenarios {
  over = "CHECK NOW  This file is stale, since its watch ended at 08:25 on Thu 13 May 2027. "
    + "Write tonight's forecast.\n"
  expect run("- --now 22:00 --bed {each("North", "Mill")}", example_file + "stopped Upland 21:58")
    == refusal("-:36: Upland wasn't running")
  expect run("- --now 08:26 --bed North", example_file) == urgent(over)
}

test "naming every bed, in any order, is the same as naming none" with scenarios {
  now = each("22:00", "22:30", "23:30")
  beds = each(
    "--bed North --bed 'Mill Pond' --bed Upland",
    "--bed upland --bed north --bed 'mill pond' --bed Upland",
  )

  expect run("- --now {now} {beds}", example_file) == run("- --now {now}", example_file)
}

// Upland is warm and has just been read, so it has no urgent line of its own.
fn warm_upland(now: Str) -> Text { bed_lines("Upland", "10") + "reading Upland {now} 38.0\n" }

test "--bed never hides another bed's danger" with scenarios {
  (log, line) = each(
    ("reading North 01:00 29.5", "START NOW  North: its start was due at 00:47."),
    ("reading North 01:00 31.0", "START NOW  North: its start was due at 00:47."),
    (
      "started North 22:30\nstopped North 22:40\nreading North 01:00 29.0",
      "START NOW  North: its start was due at 00:47.",
    ),
    (
      "started North 22:30\nreading North 01:00 29.5",
      "CHECK PUMP  North: it read 29.5°F at 01:00 under the sprinklers.",
    ),
    ("reading North 00:00 38.0", "CHECK NOW  North: its last reading is stale (1 h 0 min old)."),
    ("reading North 01:00 83.0", "CHECK NOW  North: no simulated night matches 83.0°F at 01:00."),
    ("", "CHECK NOW  North: it has no reading yet."),
  )

  text = forecast_lines() + warm_upland("01:00") + bed_lines("North") + log
  result = run("- --now 01:00 --bed Upland", text)
  expect result.exit_code == 1 and result.stdout.contains("\n{line}")
  expect not result.stdout.contains("\nNorth ")
}

test "--bed leaves out another bed's routine check and its stop" with scenarios {
  (log, line) = each(
    ("reading North 05:45 33.6", "CHECK NOW  North: its next reading is due."),
    ("reading North 06:10 36.0", "STOP NOW  North: it read 36.0°F at 06:10"),
  )

  north = bed_lines("North") + night_log("North") + log
  result = run("- --now 06:15 --bed Upland", forecast_lines() + warm_upland("06:15") + north)
  expect result.exit_code == 0 and not result.stdout.contains("NOW")
  named = run("- --now 06:15 --bed North", forecast_lines() + north)
  expect named.exit_code == 1 and named.stdout.contains("\n{line}")
}

test "--bed says so if its next check would be too late for another bed" with scenarios {
  plan = """
    Wed 12 May 2027, 22:00

                          Latest         Damage  Likely  1-in-20  Water   Likely
    Bed     Start  Check  reading         at °F     low      low  until  gallons
    Upland  none   22:55  43.1 at 21:55    20.0    32.5     27.6  -            0

    Next start:   none expected
    Next check:   22:55, in 55 min (Upland)
    Likely water: 0 gallons
    Other beds:   check by 22:45, in 45 min (North)

    """

  expect run("- --now 22:00 --bed Upland", example_file) == calm(plan)
}

// Its beds are named b0, b1 and so on, and it's soon after the last thing in any of their logs.
fn any_watch() -> Watch {
  var watch = read_watch(north_file, samples.eastern(), :given("22:00"))
  forecast = any_forecast()
  watch.forecast = forecast
  watch.beds = List.filled_by(1 + Sim.below(4), at => Bed { ..any_bed(forecast), name: "b{at}" })
  times = watch.beds.flat_map(bed => {
    bed.readings.map(reading => reading.minute) + [bed.started else bed.off_since() else 0]
  })

  watch.now = min((times.max() else 0) + Sim.below(15), forecast.last_minute())
  watch
}

// The row and the urgent lines of one bed, without the table's padding.
fn lines_of(name: Str, advice: Report) -> List<Text> {
  advice.text.lines()
    .filter(line => line.starts_with("{name} ") or line.contains("  {name}: "))
    .map(line => line.words().list().join(" "))
}

fn table_and_summary(advice: Report) -> List<Text> {
  (before_others, _) = advice.text.cut_text("Other beds:")
  before_others.split_text("\n\n").map(part => copy part).last_items(2).list()
}

test "on any marsh, named beds are shown as in the whole plan, and summed up as if alone" (
  _run: u16,
) {
  whole = any_watch()
  names = List.filled_by(1 + Sim.below(5), _ => whole.beds[Sim.below(whole.beds.size)].name)
  var cut = copy whole
  cut.show_only(names.map(name => sim.one_of([name, name.upper_ascii()])))
  trace((whole.forecast, whole.beds, whole.now, names))
  (all, shown) = (advise(whole, 16), advise(cut, 16))
  for bed in whole.beds {
    lines = lines_of(bed.name, all)
    var alarms = ["START NOW", "CHECK PUMP", "stale", "no reading", "no simulated"].list()
    if latest(bed.readings) is some(last) and last.temperature <= bed.damage {
      alarms.push("CHECK NOW")
    }

    dangers = lines.filter(line => alarms.any(words => line.contains(words)))

    expect lines_of(bed.name, shown) == if names.has(bed.name) { lines } else { dangers }
  }

  expect shown.needs_action == shown.text.lines().any(line => line.ends_with("."))
  alone = advise(Watch { ..whole, beds: whole.beds.filter(bed => names.has(bed.name)) }, 16)
  expect table_and_summary(shown) == table_and_summary(alone)
  if whole.beds.all(bed => names.has(bed.name)) { expect shown == all }
}

test "a bed that cools very fast gets the start that more nights give it" with scenarios {
  forecast = forecast_lines(air: "58", low: "44 to 48", dew_point: "36 to 40")
  log = """
    reading North 20:00 49
    reading North 20:30 40
    reading North 21:00 37
    reading North 21:30 35
    reading North 22:00 35
    reading South 20:00 51
    reading South 20:30 45
    reading South 21:00 42
    reading South 21:30 40
    reading South 22:00 39
    """

  plan = """
    Wed 12 May 2027, 22:00

                         Latest         Damage  Likely  1-in-20  Water   Likely
    Bed    Start  Check  reading         at °F     low      low  until  gallons
    North  23:11  22:35  35.0 at 22:00    29.5    34.8     27.3  05:25   93,500
    South  03:32  23:00  39.0 at 22:00    29.5    36.7     30.8  05:25   28,300

    Next start:   23:11, in 1 h 11 min (North)
    Next check:   22:35, in 35 min (North)
    Likely water: 121,800 gallons

    """

  text = forecast + bed_lines("North") + bed_lines("South") + log
  expect run("- --now 22:00", text) == calm(plan)
}

test "a bed keeps its extra nights for hours after its surprising reading" with scenarios {
  log = """
    reading North 20:00 46.5
    reading North 20:30 36.1
    reading North 20:40 34.5
    reading North 20:50 33.2
    reading North 21:00 32.2
    reading North 21:30 30.3
    reading North 22:00 29
    reading North 23:00 27
    """

  plan = """
    Wed 12 May 2027, 23:00

                         Latest         Damage  Likely  1-in-20  Water   Likely
    Bed    Start  Check  reading         at °F     low      low  until  gallons
    North  23:56  23:28  27.0 at 23:00    22.0    26.9     21.0  06:05   92,300

    Next start:   23:56, in 56 min (North)
    Next check:   23:28, in 28 min (North)
    Likely water: 92,300 gallons

    """

  text = forecast_lines() + bed_lines("North", "22") + log
  expect run("- --now 23:00", text) == calm(plan)
}

test "a low or a dew point that's above the air is refused" with scenarios {
  (low, dew_point, message) = each(
    ("73", "29 to 33", "-:6: low can't be above air, but 73.0°F is above 52.0°F"),
    ("37 to 52", "29 to 52.1", "-:7: dew-point can't be above air, but 52.1°F is above 52.0°F"),
    ("37 to 41", "92", "-:7: dew-point can't be above air, but 92.0°F is above 52.0°F"),
    ("73", "92", "-:6: low can't be above air, but 73.0°F is above 52.0°F"),
  )

  text = "# The forecast\n" + forecast_lines(low: low, dew_point: dew_point) + bed_lines("North")
  expect run("- --nights 64 --now 22:00", text) == refusal(message)
}

// The example's marsh, except that North is freezing and its pump has just been restarted.
fn file_with_restart() -> Text {
  setup = bed_lines("North", "31")
    + bed_lines("Mill Pond", "27", "7m30s", 400)
    + bed_lines("Upland", "20", "5m", 180)
  log = """
    reading Mill Pond 20:05 48.0
    reading Upland 20:10 49.2
    reading Mill Pond 21:00 43.4
    reading Upland 21:05 45.6
    reading Mill Pond 21:50 40.6
    reading Upland 21:55 43.1
    started North 22:30
    reading North 01:00 30.9
    stopped North 01:01
    started North 01:01
    reading Mill Pond 01:00 38
    reading Upland 01:00 36
    """

  forecast_lines() + setup + evening_log("North") + log
}

test "--bed keeps a freezing bed's check when it's due" with scenarios {
  plan = """
    Thu 13 May 2027, 01:30

    CHECK NOW  North: its next reading is due.

                          Latest         Damage  Likely  1-in-20  Water   Likely
    Bed     Start  Check  reading         at °F     low      low  until  gallons
    Upland  none   02:00  36.0 at 01:00    20.0    32.4     28.2  -            0

    Next start:   none expected
    Next check:   02:00, in 30 min (Upland)
    Likely water: 0 gallons

    """

  expect run("- --now 01:30 --bed Upland", file_with_restart()) == urgent(plan)
}

test "--bed gives a freezing bed's check while it's still ahead" with scenarios {
  plan = """
    Thu 13 May 2027, 01:05

                          Latest         Damage  Likely  1-in-20  Water   Likely
    Bed     Start  Check  reading         at °F     low      low  until  gallons
    Upland  none   02:00  36.0 at 01:00    20.0    32.4     28.2  -            0

    Next start:   none expected
    Next check:   02:00, in 55 min (Upland)
    Likely water: 0 gallons
    Other beds:   check by 01:10, in 5 min (North)

    """

  expect run("- --now 01:05 --bed Upland", file_with_restart()) == calm(plan)
}

test "on any marsh, --bed never lets the watcher sleep past a freezing bed's check" (_run: u16) {
  var watch = any_watch()
  last = latest(watch.beds[0].readings) else return
  watch.beds[0].damage = min(last.temperature + sim.one_of([Degrees(0), 0.1, 5]), 100)

  // The bed that's named has just been read, and seldom needs another look within the hour.
  fresh = Reading { ..last, minute: watch.now }
  watch.beds.push(Bed { ..samples.north, damage: -40, readings: [fresh] })
  watch.show_only(["North"])
  trace((watch.forecast, watch.beds, watch.now))
  advice = advise(watch, 16)
  match plan_beds(watch.forecast, watch.beds, 16, watch.now)[0].check {
    :now(_) => expect advice.needs_action and advice.text.contains("\nCHECK NOW  b0: ")
    :at(check) => {
      alarms = ["Next check:   ", "Other beds:   check by "]
      expect advice.text.contains("Next check:   now") or any minute in watch.now..=check {
        alarms.any(words => advice.text.contains("{words}{watch.clock.show(minute)},"))
      }
    }
  }
}

test "a surprising reading keeps its 10-minute check beside another at its minute" with scenarios {
  setup =
    bed_lines("North") + bed_lines("South", "22") + evening_log("North") + evening_log("South")
  log = """
    reading North 22:27 42
    reading North 22:27 42
    reading South 22:27 32.6
    reading South 22:27 31.7
    """

  plan = """
    Wed 12 May 2027, 22:27

                         Latest         Damage  Likely  1-in-20  Water   Likely
    Bed    Start  Check  reading         at °F     low      low  until  gallons
    North  01:41  22:37  42.0 at 22:27    29.5    33.6     28.3  05:25   56,000
    South  00:42  22:37  31.7 at 22:27    22.0    28.4     21.6  06:07   81,300

    Next start:   00:42, in 2 h 15 min (South)
    Next check:   22:37, in 10 min (North, South)
    Likely water: 137,300 gallons

    """

  expect run("- --now 22:27", forecast_lines() + setup + log) == calm(plan)
}

test "a slip doesn't cancel START NOW" with scenarios {
  forecast = forecast_lines(air: "42", dew_point: "5 to 9", wind: "15 to 21")
  log = """
    reading North 21:04 37
    started North 21:04
    stopped North 22:08
    reading North 22:18 34
    reading North 22:23 83
    """

  plan = """
    Wed 12 May 2027, 22:23

    START NOW  North: its start was due at 22:06.
    CHECK NOW  North: no simulated night matches 83.0°F at 22:23. Correct it, or widen the forecast.

                         Latest         Damage  Likely  1-in-20  Water   Likely
    Bed    Start  Check  reading         at °F     low      low  until  gallons
    North  NOW    NOW    83.0 at 22:23    32.0    34.6     31.7  05:25  121,500

    Next start:   now (North)
    Next check:   now (North)
    Likely water: 121,500 gallons
    Water used:   16,000 gallons

    """

  expect run("- --now 22:23", forecast + bed_lines("North", "32") + log) == urgent(plan)
}

// A few of the usual nights match 50.1, which gets the bed its 65,536. None of those does.
test "a slip that brings the extra nights doesn't delay a start" with scenarios {
  text = forecast_lines() + bed_lines("North", "24") + "reading North 19:55 50.0\n"
  plan = """
    Wed 12 May 2027, 20:42

    CHECK NOW  North: no simulated night matches 50.1°F at 20:42. Correct it, or widen the forecast.

                         Latest         Damage  Likely  1-in-20  Water   Likely
    Bed    Start  Check  reading         at °F     low      low  until  gallons
    North  02:29  NOW    50.1 at 20:42    24.0    30.7     24.5  05:56   51,800

    Next start:   02:29, in 5 h 47 min (North)
    Next check:   now (North)
    Likely water: 51,800 gallons

    """

  expect run("- --now 20:42", text).stdout.contains("\nNorth  02:29  ")
  expect run("- --now 20:42", text + "reading North 20:42 50.1") == urgent(plan)
}

test "a bed that won't thaw before the watch ends has a + on its water" with scenarios {
  forecast = forecast_lines(air: "30", low: "2 to 6", dew_point: "-5 to 0")
  setup = bed_lines("North") + bed_lines("Hardy", "-20", "5m", flow: 180)
  log = "reading North 20:00 26.0\nreading Hardy 20:00 26.0"
  plan = """
    Wed 12 May 2027, 20:00

    START NOW  North: its start was due at 19:47.

                         Latest         Damage  Likely  1-in-20  Water     Likely
    Bed    Start  Check  reading         at °F     low      low  until    gallons
    North  NOW    20:10  26.0 at 20:00    29.5    -2.8     -9.4  08:25+  186,300+
    Hardy  none   21:00  26.0 at 20:00   -20.0    -2.8     -9.4  -              0

    Next start:   now (North)
    Next check:   20:10, in 10 min (North)
    Likely water: at least 186,300 gallons

    """

  expect run("- --now 20:00", forecast + setup + log) == urgent(plan)
}

test "a bed with no reading at sunset is planned from a forecast that reaches the air"
    with scenarios {
  forecast = forecast_lines(air: "41", dew_point: "33 to 41")
  setup = bed_lines("North") + bed_lines("South", "27", "7m30s", flow: 400)
  plan = """
    Wed 12 May 2027, 19:55

    START NOW  North: its start was due at 19:42.
    CHECK NOW  North: it has no reading yet.

                         Latest         Damage  Likely  1-in-20  Water   Likely
    Bed    Start  Check  reading         at °F     low      low  until  gallons
    North  NOW    NOW    none             29.5    32.0     24.5  05:54  149,800
    South  21:14  20:34  38.0 at 19:55    27.0    32.0     24.7  05:54  208,000

    Next start:   now (North)
    Next check:   now (North)
    Likely water: 357,800 gallons

    """

  expect run("- --now 19:55", forecast + setup + "reading South 19:55 38.0") == urgent(plan)
}

test "a file can have CR LF, comments, any case and any order" with scenarios {
  lines = [
    "# Tonight",
    "NIGHT 2027-05-12",
    "Sunset 19:55 # by the almanac",
    "sunrise 5:25",
    "air 52",
    "low 37 to 41",
    "dew-point 29 to 33",
    "cloud 20",
    "wind 0 to 6",
    "",
    "reading bog  #3 21:45 38.2 # by the flume",
    "bed Bog #3",
    "\tflow 250",
    "\tstartup 7m31s",
    "\tdamage 29.5",
    "#reading Bog #3 21:50 20",
    "reading BOG #3 20:00 46.5",
    "reading Bog #3 20:55 41.3",
  ]

  plan = """
    Wed 12 May 2027, 22:00

                          Latest         Damage  Likely  1-in-20  Water   Likely
    Bed     Start  Check  reading         at °F     low      low  until  gallons
    Bog #3  23:21  22:33  38.2 at 21:45    29.5    30.6     25.8  05:57   99,000

    Next start:   23:21, in 1 h 21 min (Bog #3)
    Next check:   22:33, in 33 min (Bog #3)
    Likely water: 99,000 gallons

    """

  expect run("- --now 22:00", lines.join("\r\n") + "\r\n") == calm(plan)
}

test "--bed keeps the other beds' alarms in their usual order" with scenarios {
  setup = bed_lines("Idle")
    + bed_lines("Failed", "31")
    + bed_lines("Stale", "20")
    + bed_lines("Slip", "20")
    + bed_lines("Upland", "20", "5m", flow: 180)
  log = """
    reading Idle 01:00 30.5
    reading Failed 01:00 30.9
    reading Stale 00:00 38.0
    reading Slip 00:55 38.0
    reading Slip 01:00 83.0
    reading Upland 01:00 38.0
    started Failed 22:30
    """

  plan = """
    Thu 13 May 2027, 01:00

    START NOW  Idle: its start was due at 00:47.
    CHECK PUMP  Failed: it read 30.9°F at 01:00 under the sprinklers.
    CHECK NOW  Stale: its last reading is stale (1 h 0 min old).
    CHECK NOW  Slip: no simulated night matches 83.0°F at 01:00. Correct it, or widen the forecast.

                          Latest         Damage  Likely  1-in-20  Water   Likely
    Bed     Start  Check  reading         at °F     low      low  until  gallons
    Upland  none   02:00  38.0 at 01:00    20.0    33.4     29.1  -            0

    Next start:   none expected
    Next check:   02:00, in 1 h 0 min (Upland)
    Likely water: 0 gallons
    Other beds:   check by 01:10, in 10 min (Failed)

    """

  text = forecast_lines() + setup + evening_log("Idle") + evening_log("Failed") + log
  expect run("- --now 01:00 --bed Upland", text) == urgent(plan)
}

test "Other beds leaves out a running pump's start" with scenarios {
  log = "started North 21:50\nreading North 22:10 35.0\nreading Upland 22:10 42.0"
  plan = """
    Wed 12 May 2027, 22:10

                          Latest         Damage  Likely  1-in-20  Water   Likely
    Bed     Start  Check  reading         at °F     low      low  until  gallons
    Upland  none   23:10  42.0 at 22:10    20.0    32.4     27.5  -            0

    Next start:   none expected
    Next check:   23:10, in 1 h 0 min (Upland)
    Likely water: 0 gallons
    Other beds:   check by 22:50, in 40 min (Mill Pond)

    """

  expect run("- --now 22:10", example_file + log).stdout
    .contains("Next check:   22:23, in 13 min (North)")
  expect run("- --now 22:10 --bed Upland", example_file + log) == calm(plan)
}

test "a misspelled key is refused, with the file's name and the line" with scenarios {
  text = forecast_lines() + bed_lines("North") + evening_log("North") + "raeding North 21:58 29\n"
  keys = "night, sunset, sunrise, air, low, dew-point, cloud, wind, bed, damage, startup, flow, "
    + "reading, started, stopped"
  scenarios.run(main, autostart: false, files: [("night.txt", text.bytes)], () => {
    expect run_command("night.txt --now 22:00")
      == refusal("night.txt:16: 'raeding' isn't one of {keys}")
  })
}

test "the nights have to be a multiple of 16" with scenarios {
  result = run("- --now 22:00 --nights 1000", example_file)
  expect result.exit_code == 2 and result.stdout == ""
  expect result.stderr.contains("a multiple of 16")
}
