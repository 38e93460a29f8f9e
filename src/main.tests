// These tests run the real main on a simulated machine, whose clock starts at 09:00 UTC on 1 March
// 2027.
import tasks
import server/scenarios { CommandResult, run_command }
import ./samples { north_file }

const example: [u8] = embed "../examples/may-night.txt"

fn with_tool(scene: fn()) {
  scenarios.run(main, autostart: false, files: [("night.txt", example)], scene)
}

fn run_at(now: Str, text: Str) -> CommandResult {
  run_command("- --nights 64 --now {now}", input: text)
}

test "the example night gets a plan, and the same one each time" with scenarios {
  with_tool(() => {
    first = run_command("night.txt --now 22:00")
    expect first.exit_code == 0 and first.stderr == ""
    expect first.stdout.starts_with("Wed 12 May 2027, 22:00\n")
    expect first.stdout.contains("\nUpland     none   22:55  43.1 at 21:55    20.0")
    expect run_command("night.txt --now 22:00") == first
  })
}

test "a cold, stale or unmatched reading needs action" with scenarios {
  (now, line, words) = each(
    ("02:00", "02:00 29.5", "START NOW  North: its start was due at 01:47."),
    ("22:00", "21:00 41", "CHECK NOW  North: its last reading is stale (1 h 0 min old)."),
    ("21:00", "21:00 83", "CHECK NOW  North: no simulated night matches 83.0°F at 21:00."),
    ("08:26", "08:25 60", "CHECK NOW  This file is stale, since its watch ended at 08:25"),
  )

  with_tool(() => {
    result = run_at(now, "{north_file}\nreading North {line}")
    expect result.exit_code == 1 and result.stdout.contains(words)
  })
}

test "a running pump needs no start, but a bed that cools under it needs a check" with scenarios {
  log = "{north_file}\nreading North 22:30 33\nstarted North 22:35\nreading North 01:00"
  with_tool(() => {
    working = run_at("01:00", "{log} 32")
    expect working.exit_code == 0
      and working.stdout.contains("North  running  01:30  32.0 at 01:00")
    failed = run_at("01:00", "{log} 28")
    expect failed.exit_code == 1 and failed.stdout.contains("CHECK NOW  North: no simulated night")
  })
}

test "a running pump's check is asked for when its time comes" with scenarios {
  log = "{north_file}\nreading North 22:30 35\nstarted North 22:35\nreading North 22:50 33.6"
  with_tool(() => {
    expect run_at("23:02", log).stdout.contains("Next check:   23:03, in 1 min (North)")
    due = run_at("23:03", log)
    expect due.exit_code == 1 and due.stdout.contains("CHECK NOW  North: its next reading is due.")
  })
}

test "without --now, the time is the machine's, in its own zone" with scenarios {
  text = north_file.replace("2027-05-12", "2027-02-28") + "\nreading North 03:55 36"
  with_tool(() => {
    result = run_command("TZ=EST5 - --nights 64", input: text)
    expect result.stdout.starts_with("Mon 1 Mar 2027, 04:00\n")
    expect run_command("TZ=CST6 - --nights 64", input: text).stderr.contains("is still to come")
  })
}

fn refusal(message: Str) -> CommandResult {
  CommandResult { exit_code: 2, stderr: "sprinklers: {message}\n" }
}

test "bad input is refused, with no plan" with scenarios {
  with_tool(() => {
    expect run_at("21:00", north_file + "\nreading South 21:00 40")
      == refusal("-:13: no bed is named South")
    expect run_at("21:00", "") == refusal("-: the forecast needs a line such as 'night 2027-05-12'")
    expect run_at("9pm", north_file) == refusal("--now: '9pm' isn't a 24-hour time, such as 21:30")
    expect run_command("-", input: [0xff]) == refusal("-: it isn't UTF-8 text")
    expect run_command("missing") == refusal("\"missing\": no such file or folder")
    expect run_command("night.txt --nights 1000").stderr.contains("a multiple of 16")
  })
}

test "a damaged file is planned or refused, and never panics or hangs" (position: u16, byte: u8?) {
  var input = copy example
  index = Int(position) % input.size
  if byte is some(new_byte) { input[index] = new_byte } else { input.truncate(index) }
  text = input.utf8_lossy()
  _ = tasks.isolated(limits: tasks.Limits { cpu: :total(5s) }, () => {
    watch = read_watch(text, samples.eastern(), :given("22:00")) catch _ { return 0 }
    advise(watch, 16).text.size
  })
}
