// What the command says once a pump has been started: its checks, its failure, its stop and its
// water.
import server/scenarios
import ./main { calm, run, urgent }
import ./samples { bed_lines, evening_log, forecast_lines, night_log, north_file, started_log }

with scenarios

test "a running pump needs no start, but a bed that cools under it needs a check" {
  log = "{north_file}\nreading North 22:30 33\nstarted North 22:35\nreading North 01:00"
  working = run("- --nights 64 --now 01:00", "{log} 32")
  expect working.exit_code == 0 and working.stdout.contains("North  running  01:30  32.0 at 01:00")
  failed = run("- --nights 64 --now 01:00", "{log} 28")
  expect failed.exit_code == 1 and failed.stdout.contains("CHECK NOW  North: no simulated night")
}

test "a running pump's check is asked for when its time comes" {
  log = "{north_file}\nreading North 22:30 35\nstarted North 22:35\nreading North 22:50 33.6"
  expect run("- --nights 64 --now 23:02", log).stdout
    .contains("Next check:   23:03, in 1 min (North)")
  due = run("- --nights 64 --now 23:03", log)
  expect due.exit_code == 1 and due.stdout.contains("CHECK NOW  North: its next reading is due.")
}

test "a bed that's down to damage under a running pump sends the watcher to it" {
  text = forecast_lines()
    + bed_lines("North", "31")
    + evening_log("North")
    + "started North 22:30\nreading North 01:00 30.9"
  plan = """
    Thu 13 May 2027, 01:00

    CHECK PUMP  North: it read 30.9°F at 01:00 under the sprinklers.

                           Latest         Damage  Likely  1-in-20  Water   Likely
    Bed    Start    Check  reading         at °F     low      low  until  gallons
    North  running  01:10  30.9 at 01:00    31.0    28.1     22.8  06:38  122,000

    Next start:   none expected
    Next check:   01:10, in 10 min (North)
    Likely water: 122,000 gallons
    Water used:   37,500 gallons

    """

  expect run("- --now 01:00", text) == urgent(plan)
}

test "only a latest reading that's cold and under the sprinklers blames a pump" {
  beds = [
    ("Failed", "27", "12m"),
    ("Equal", "31", "12m"),
    ("Above", "31", "12m"),
    ("Priming", "31", "7m30s"),
    ("Spraying", "31", "7m"),
    ("Mended", "31", "12m"),
    ("Idle", "31", "12m"),
  ]

  setup =
    beds.map(((name, damage, startup)) => bed_lines(name, damage, startup) + evening_log(name))
  log = """
    started Failed 22:30
    started Equal 22:30
    started Above 22:30
    started Mended 22:30
    started Priming 00:53
    started Spraying 00:53
    reading Mended 00:40 30.9
    reading Failed 01:00 29.0
    reading Equal 01:00 31.0
    reading Above 01:00 31.1
    reading Priming 01:00 30.5
    reading Spraying 01:00 30.5
    reading Mended 01:00 32.0
    reading Idle 01:00 30.5
    reading Above 19:00 60.0
    """

  plan = """
    Thu 13 May 2027, 01:00

    START NOW  Idle: its start was due at 00:47.
    CHECK PUMP  Failed: it read 29.0°F at 01:00 under the sprinklers.
    CHECK PUMP  Equal: it read 31.0°F at 01:00 under the sprinklers.
    CHECK PUMP  Spraying: it read 30.5°F at 01:00 under the sprinklers.
    CHECK NOW  Failed: no simulated night matches 29.0°F at 01:00. Correct it, or widen the forecast.

                              Latest         Damage  Likely  1-in-20  Water   Likely
    Bed       Start    Check  reading         at °F     low      low  until  gallons
    Failed    running  NOW    29.0 at 01:00    27.0    26.4     21.2  06:43  123,300
    Equal     running  01:10  31.0 at 01:00    31.0    28.2     23.0  06:37  121,800
    Above     running  01:30  31.1 at 01:00    31.0    28.3     23.2  06:37  121,800
    Priming   running  01:10  30.5 at 01:00    31.0    29.5     24.5  06:05   78,000
    Spraying  running  01:10  30.5 at 01:00    31.0    29.5     24.5  06:05   78,000
    Mended    running  01:30  32.0 at 01:00    31.0    29.2     23.8  06:34  121,000
    Idle      NOW      01:10  30.5 at 01:00    31.0    29.5     24.5  06:05   76,300

    Next start:   now (Idle)
    Next check:   now (Failed)
    Likely water: 720,200 gallons
    Water used:   153,600 gallons

    """

  expect run("- --now 01:00", forecast_lines() + setup.join("") + log) == urgent(plan)
}

test "a cold bed gets START NOW if its pump is stopped, and CHECK PUMP only under this run" {
  setup = [("Failed", "29.5"), ("Caught", "31"), ("Restarted", "31"), ("Twice", "31")].map(
    ((name, damage)) => bed_lines(name, damage) + evening_log(name)
  )
  log = """
    reading Failed 01:00 29.0
    stopped Failed 22:40
    started Failed 22:30
    stopped Caught 01:02
    reading Caught 01:00 30.9
    started Caught 22:30
    started Restarted 01:02
    stopped Restarted 01:02
    reading Restarted 01:00 30.9
    started Restarted 22:30
    reading Twice 01:00 30.5
    started Twice 00:48
    stopped Twice 22:30
    started Twice 22:30
    """

  plan = """
    Thu 13 May 2027, 01:05

    START NOW  Failed: its start was due at 00:47.
    START NOW  Caught: its start was due at 00:47.
    CHECK PUMP  Twice: it read 30.5°F at 01:00 under the sprinklers.

                               Latest         Damage  Likely  1-in-20  Water   Likely
    Bed        Start    Check  reading         at °F     low      low  until  gallons
    Failed     NOW      01:10  29.0 at 01:00    29.5    28.6     23.4  06:09   78,500
    Caught     NOW      01:10  30.9 at 01:00    31.0    28.1     22.8  06:38  121,300
    Restarted  running  01:10  30.9 at 01:00    31.0    28.1     22.8  06:38  122,000
    Twice      running  01:10  30.5 at 01:00    31.0    29.5     24.5  06:05   79,300

    Next start:   now (Failed, Caught)
    Next check:   01:10, in 5 min (Failed, Caught, Restarted, Twice)
    Likely water: 401,100 gallons
    Water used:   83,600 gallons

    """

  expect run("- --now 01:05", forecast_lines() + setup.join("") + log) == urgent(plan)
}

test "a pump that's stopped in the night gets a new start, and a check soon" {
  setup = ["Resting", "Drying", "Unchecked"].map(name => bed_lines(name) + started_log(name))
  again = bed_lines("Again", startup: "7m30s") + started_log("Again")
  log = """
    reading Resting 00:58 33.2
    stopped Resting 01:00
    reading Drying 00:30 33.3
    stopped Drying 00:30
    reading Drying 01:00 32.0
    reading Unchecked 00:50 33.2
    stopped Unchecked 00:55
    reading Again 00:00 33.5
    stopped Again 00:00
    reading Again 00:30 32.0
    started Again 00:35
    reading Again 01:00 32.4
    """

  plan = """
    Thu 13 May 2027, 01:05

    CHECK NOW  Unchecked: its next reading is due.

                               Latest         Damage  Likely  1-in-20  Water   Likely
    Bed        Start    Check  reading         at °F     low      low  until  gallons
    Resting    02:09    01:10  33.2 at 00:58    29.5    30.1     25.1  06:31   93,000
    Drying     01:45    01:22  32.0 at 01:00    29.5    29.8     24.8  06:32   91,800
    Unchecked  02:01    NOW    33.2 at 00:50    29.5    30.0     25.0  06:31   93,800
    Again      running  01:30  32.4 at 01:00    29.5    29.7     24.7  06:33  102,000

    Next start:   01:45, in 40 min (Drying)
    Next check:   now (Unchecked)
    Likely water: 380,600 gallons
    Water used:   93,800 gallons

    """

  expect run("- --now 01:05", forecast_lines() + setup.join("") + again + log) == urgent(plan)
}

test "a bed that has thawed gets STOP NOW" {
  text = forecast_lines() + bed_lines("North") + night_log("North") + "reading North 06:10 36.0"
  plan = """
    Thu 13 May 2027, 06:15

    STOP NOW  North: it read 36.0°F at 06:10, and needs no more water.

                           Latest         Damage  Likely  1-in-20  Water   Likely
    Bed    Start    Check  reading         at °F     low      low  until  gallons
    North  running  06:40  36.0 at 06:10    29.5    35.9     35.0  06:15  106,300

    Next start:   none expected
    Next check:   06:40, in 25 min (North)
    Likely water: 106,300 gallons
    Water used:   106,300 gallons

    """

  expect run("- --now 06:15", text) == urgent(plan)
}

test "only a warm, fresh and matched reading under this run stops a pump" {
  setup = ["Thawed", "Icy", "Tender", "Fresh", "Old", "Slip", "Typo", "Priming"].map(name => {
    bed_lines(name, if name == "Tender" { "32" } else { "29.5" }) + night_log(name)
  })

  log = """
    reading Thawed 06:15 33.1
    reading Icy 06:15 33.0
    reading Tender 06:15 34.0
    reading Fresh 05:46 33.6
    reading Old 05:45 33.6
    reading Slip 06:10 36.0
    reading Slip 06:15 63.0
    reading Typo 02:00 52.9
    reading Typo 06:10 36.0
    stopped Priming 05:50
    started Priming 06:05
    reading Priming 06:10 35.0
    """

  plan = """
    Thu 13 May 2027, 06:15

    CHECK NOW  Old: its next reading is due.
    CHECK NOW  Slip: no simulated night matches 63.0°F at 06:15. Correct it, or widen the forecast.
    CHECK NOW  Typo: no simulated night matches 52.9°F at 02:00. Correct it, or widen the forecast.
    STOP NOW  Thawed: it read 33.1°F at 06:15, and needs no more water.
    STOP NOW  Fresh: it read 33.6°F at 05:46, and needs no more water.
    STOP NOW  Typo: it read 36.0°F at 06:10, and needs no more water.

                             Latest         Damage  Likely  1-in-20  Water   Likely
    Bed      Start    Check  reading         at °F     low      low  until  gallons
    Thawed   running  06:45  33.1 at 06:15    29.5    32.8     31.9  06:15  106,300
    Icy      running  06:45  33.0 at 06:15    29.5    32.4     31.9  06:18  107,000
    Tender   running  06:45  34.0 at 06:15    32.0    34.0     33.0  06:16  106,500
    Fresh    running  06:16  33.6 at 05:46    29.5    33.4     32.6  06:15  106,300
    Old      running  NOW    33.6 at 05:45    29.5    33.4     32.6  06:15  106,300
    Slip     running  NOW    63.0 at 06:15    29.5    35.9     35.0  06:15  106,300
    Typo     running  NOW    36.0 at 06:10    29.5    35.9     35.0  06:15  106,300
    Priming  running  06:20  35.0 at 06:10    29.5    34.9     34.1  06:18  103,300

    Next start:   none expected
    Next check:   now (Old, Slip, Typo)
    Likely water: 848,300 gallons
    Water used:   846,600 gallons

    """

  expect run("- --now 06:15", forecast_lines() + setup.join("") + log) == urgent(plan)
}

test "no pump is stopped on a reading before sunrise, or if its bed would have a start" {
  setup = [("Dark", "20"), ("Dawn", "20"), ("Cooling", "32")].map(((name, damage)) => {
    bed_lines(name, damage)
      + evening_log(name)
      + "started {name} 22:30\nreading {name} 01:00 37.0\n"
  })

  log = """
    reading Dark 03:00 36.5
    reading Dark 05:24 36.0
    reading Dawn 03:00 36.5
    reading Dawn 05:25 36.0
    reading Cooling 03:00 36.0
    reading Cooling 05:25 34.1
    """

  plan = """
    Thu 13 May 2027, 05:30

    STOP NOW  Dawn: it read 36.0°F at 05:25, and needs no more water.

                             Latest         Damage  Likely  1-in-20  Water   Likely
    Bed      Start    Check  reading         at °F     low      low  until  gallons
    Dark     running  05:54  36.0 at 05:24    20.0    34.6     33.2  05:30  105,000
    Dawn     running  05:55  36.0 at 05:25    20.0    34.6     33.4  05:30  105,000
    Cooling  running  05:55  34.1 at 05:25    32.0    33.0     31.7  05:30  105,000

    Next start:   none expected
    Next check:   05:54, in 24 min (Dark)
    Likely water: 315,000 gallons
    Water used:   315,000 gallons

    """

  expect run("- --now 05:30", forecast_lines() + setup.join("") + log) == urgent(plan)
}

test "a stopped pump with no start has its water until its last stop" {
  setup =
    bed_lines("North") + bed_lines("Checked", flow: 333) + bed_lines("Tested", "20", flow: 180)
  nights = night_log("North") + night_log("Checked") + evening_log("Tested")
  log = """
    reading North 06:10 36.0
    stopped North 06:15
    reading Checked 06:00 34.6
    stopped Checked 06:02
    reading Checked 06:12 35.0
    started Tested 15:00
    stopped Tested 15:07
    reading Tested 01:00 35.0
    reading Tested 03:00 33.5
    reading Tested 05:00 32.5
    reading Tested 06:00 34.0
    """

  plan = """
    Thu 13 May 2027, 06:20

                           Latest         Damage  Likely  1-in-20  Water   Likely
    Bed      Start  Check  reading         at °F     low      low  until  gallons
    North    none   06:25  36.0 at 06:10    29.5    35.9     35.0  06:15  106,300
    Checked  none   07:12  35.0 at 06:12    29.5    35.0     34.4  06:02  137,200
    Tested   none   07:00  34.0 at 06:00    20.0    34.0     33.1  15:07    1,300

    Next start:   none expected
    Next check:   06:25, in 5 min (North)
    Likely water: 244,800 gallons
    Water used:   244,800 gallons

    """

  expect run("- --now 06:20", forecast_lines() + setup + nights + log) == calm(plan)
}

test "a bed that won't thaw before the watch ends has a + on its water" {
  forecast = forecast_lines(air: "30", low: "2 to 6", dew_point: "-5 to 0")
  setup = bed_lines("North") + bed_lines("Hardy", "-20", "5m", flow: 180)
  log = "reading North 20:00 26.0\nreading Hardy 20:00 26.0"
  plan = """
    Wed 12 May 2027, 20:00

    START NOW  North: its start was due at 19:47.

                         Latest         Damage  Likely  1-in-20  Water     Likely
    Bed    Start  Check  reading         at °F     low      low  until    gallons
    North  NOW    20:10  26.0 at 20:00    29.5    -2.8     -9.4  08:25+  186,300+
    Hardy  none   21:00  26.0 at 20:00   -20.0    -2.8     -9.4  -              0

    Next start:   now (North)
    Next check:   20:10, in 10 min (North)
    Likely water: at least 186,300 gallons

    """

  expect run("- --now 20:00", forecast + setup + log) == urgent(plan)
}
