// These tests run the real main on a simulated machine, whose clock starts at 09:00 UTC on 1 March
// 2027. They're about its input. Its advice is tested in the same way by src/readings.tests,
// src/pumps.tests, src/extra_nights.tests and src/named_beds.tests.
import tasks
import server/scenarios { CommandResult, run_command }
import ./named_beds { every_bed }
import ./samples { bed_lines, evening_log, example_file, forecast_lines, north_file }

// Runs the command on a new machine. To have it read `input` as its file, give it `-`.
pub fn run(arguments: Str, input: [u8] = []) -> CommandResult {
  var result = CommandResult {}
  scenarios.run(main, autostart: false, () => { result = run_command(arguments, input) })
  result
}

// These are the three ways in which a run can end.
pub fn calm(plan: Str) -> CommandResult { CommandResult { exit_code: 0, stdout: plan } }
pub fn urgent(plan: Str) -> CommandResult { CommandResult { exit_code: 1, stdout: plan } }

pub fn refusal(message: Str) -> CommandResult {
  CommandResult { exit_code: 2, stderr: "sprinklers: {message}\n" }
}

test "the example night gets a plan, and the same one each time" with scenarios {
  scenarios.run(main, autostart: false, files: [("night.txt", example_file.bytes)], () => {
    first = run_command("night.txt --now 22:00")
    expect first.exit_code == 0 and first.stderr == ""
    expect first.stdout.starts_with("Wed 12 May 2027, 22:00\n")
    expect first.stdout.contains("\nUpland     none   22:55  43.1 at 21:55    20.0")
    expect run_command("night.txt --now 22:00") == first
  })
}

test "a file can have CR LF, comments, any case and any order" with scenarios {
  lines = [
    "# Tonight",
    "NIGHT 2027-05-12",
    "Sunset 19:55 # by the almanac",
    "sunrise 5:25",
    "air 52",
    "low 37 to 41",
    "dew-point 29 to 33",
    "cloud 20",
    "wind 0 to 6",
    "",
    "reading bog  #3 21:45 38.2 # by the flume",
    "bed Bog #3",
    "\tflow 250",
    "\tstartup 7m31s",
    "\tdamage 29.5",
    "#reading Bog #3 21:50 20",
    "reading BOG #3 20:00 46.5",
    "reading Bog #3 20:55 41.3",
  ]

  plan = """
    Wed 12 May 2027, 22:00

                          Latest         Damage  Likely  1-in-20  Water   Likely
    Bed     Start  Check  reading         at °F     low      low  until  gallons
    Bog #3  23:21  22:33  38.2 at 21:45    29.5    30.6     25.8  05:57   99,000

    Next start:   23:21, in 1 h 21 min (Bog #3)
    Next check:   22:33, in 33 min (Bog #3)
    Likely water: 99,000 gallons

    """

  expect run("- --now 22:00", lines.join("\r\n") + "\r\n") == calm(plan)
}

test "without --now, the time is the machine's, in its own zone" with scenarios {
  text = forecast_lines(night: "2027-02-28") + bed_lines("North") + "reading North 03:55 36"
  result = run("TZ=EST5 - --nights 64", text)
  expect result.stdout.starts_with("Mon 1 Mar 2027, 04:00\n")
  expect run("TZ=CST6 - --nights 64", text).stderr.contains("is still to come")
}

test "without --now, a file whose night hasn't begun is refused" with scenarios {
  date = each("2027-03-01", "2099-05-12")
  text = forecast_lines(night: date) + bed_lines("North")
  message = "-:1: the night of {date} doesn't begin until noon on that day. "
    + "The night under way is 2027-02-28. To plan ahead, use --now"

  // In this zone, it's 01:33 on 1 March.
  expect run("TZ=BOG7:27 - --nights 64", text) == refusal(message)
  expect run("TZ=BOG7:27 - --nights 64 --now 19:00", text).exit_code == 0
}

test "bad input is refused, with no plan" with scenarios {
  expect run("- --nights 64 --now 21:00", north_file + "\nreading South 21:00 40")
    == refusal("-:13: no bed is named South")
  expect run("- --nights 64 --now 21:00", "")
    == refusal("-: the forecast needs a line such as 'night 2027-05-12'")
  expect run("- --nights 64 --now 9pm", north_file)
    == refusal("--now: '9pm' isn't a 24-hour time, such as 21:30")
  expect run("-", [0xff]) == refusal("-: it isn't UTF-8 text")
  expect run("missing") == refusal("\"missing\": no such file or folder")
}

test "a misspelled key is refused, with the file's name and the line" with scenarios {
  text = forecast_lines() + bed_lines("North") + evening_log("North") + "raeding North 21:58 29\n"
  keys = "night, sunset, sunrise, air, low, dew-point, cloud, wind, bed, damage, startup, flow, "
    + "reading, started, stopped"
  scenarios.run(main, autostart: false, files: [("night.txt", text.bytes)], () => {
    expect run_command("night.txt --now 22:00")
      == refusal("night.txt:16: 'raeding' isn't one of {keys}")
  })
}

test "a reading at 12:30 isn't taken for one from the afternoon" with scenarios {
  text = forecast_lines() + bed_lines("North") + evening_log("North") + "reading North 12:30 32.4"
  expect run("- --nights 64 --now 00:35", text)
    == refusal("-:16: 12:30 is just after noon. The hour after midnight is 00:00 to 00:59")
}

test "a low or a dew point that's above the air is refused" with scenarios {
  (low, dew_point, message) = each(
    ("73", "29 to 33", "-:6: low can't be above air, but 73.0°F is above 52.0°F"),
    ("37 to 52", "29 to 52.1", "-:7: dew-point can't be above air, but 52.1°F is above 52.0°F"),
    ("37 to 41", "92", "-:7: dew-point can't be above air, but 92.0°F is above 52.0°F"),
    ("73", "92", "-:6: low can't be above air, but 73.0°F is above 52.0°F"),
  )

  text = "# The forecast\n" + forecast_lines(low: low, dew_point: dew_point) + bed_lines("North")
  expect run("- --nights 64 --now 22:00", text) == refusal(message)
}

test "a stop that's before its start, or still to come, is refused" with scenarios {
  text = forecast_lines() + bed_lines("North") + evening_log("North")
  future = "01:06 on Thu 13 May 2027 is still to come, since it's 01:05 on Thu 13 May 2027"
  expect run("- --nights 64 --now 01:05", text + "stopped North 22:10\nstarted North 22:30\n")
    == refusal("-:16: North wasn't running")
  expect run("- --nights 64 --now 01:05", text + "started North 22:30\nstopped North 01:06\n")
    == refusal("-:17: {future}")
}

test "the nights have to be a multiple of 16" with scenarios {
  result = run("- --now 22:00 --nights 1000", example_file)
  expect result.exit_code == 2 and result.stdout == ""
  expect result.stderr.contains("a multiple of 16")
}

test "a damaged file is planned or refused, and never panics or hangs" (position: u16, byte: u8?) {
  var input = copy example_file.bytes
  index = Int(position) % input.size
  if byte is some(new_byte) { input[index] = new_byte } else { input.truncate(index) }
  text = input.utf8_lossy()
  _ = tasks.isolated(limits: tasks.Limits { cpu: :total(5s) }, () => {
    watch = read_watch(text, samples.eastern(), :given("22:00")) catch _ { return 0 }
    advise(watch, every_bed, 16).text.size
  })
}
