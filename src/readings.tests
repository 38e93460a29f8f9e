// What the command makes of a bed's readings.
import server/scenarios
import ./main { run, urgent }
import ./samples { bed_lines, forecast_lines, north_file }

with scenarios

test "a cold, stale or unmatched reading needs action" {
  (now, line, words) = each(
    ("02:00", "02:00 29.5", "START NOW  North: its start was due at 01:47."),
    ("22:00", "21:00 41", "CHECK NOW  North: its last reading is stale (1 h 0 min old)."),
    ("21:00", "21:00 83", "CHECK NOW  North: no simulated night matches 83.0°F at 21:00."),
    ("08:26", "08:25 60", "CHECK NOW  This file is stale, since its watch ended at 08:25"),
  )

  result = run("- --nights 64 --now {now}", "{north_file}\nreading North {line}")
  expect result.exit_code == 1 and result.stdout.contains(words)
}

test "a reading that's asked for before sunset is accepted" {
  forecast = forecast_lines(air: "42", low: "28 to 32", dew_point: "20 to 24")
  text = forecast + bed_lines("North")
  plan = """
    Wed 12 May 2027, 19:42

    START NOW  North: its start was due at 19:42.

                         Latest         Damage  Likely  1-in-20  Water   Likely
    Bed    Start  Check  reading         at °F     low      low  until  gallons
    North  NOW    19:52  36.0 at 19:42    29.5    21.3     14.9  06:45  165,800

    Next start:   now (North)
    Next check:   19:52, in 10 min (North)
    Likely water: 165,800 gallons

    """

  expect run("- --now 19:00", text).stdout.contains("Next check:   19:42")
  expect run("- --now 19:42", text + "reading North 19:42 36.0") == urgent(plan)
}

test "a reading before sunset is shown, goes stale, sets the check and can call for water" {
  setup = ["Early", "Late", "Cold", "Stale"].map(name => bed_lines(name))
  log = """
    reading Stale 13:00 66.0
    reading Early 19:30 47.0
    reading Cold 19:45 31.5
    reading Late 19:50 45.0
    """

  plan = """
    Wed 12 May 2027, 19:50

    START NOW  Cold: its start was due at 19:33.
    CHECK NOW  Stale: its last reading is stale (6 h 50 min old).

                         Latest         Damage  Likely  1-in-20  Water   Likely
    Bed    Start  Check  reading         at °F     low      low  until  gallons
    Early  22:09  19:55  47.0 at 19:30    29.5    30.7     24.8  05:55  116,500
    Late   22:09  20:00  45.0 at 19:50    29.5    30.7     24.8  05:55  116,500
    Cold   NOW    19:55  31.5 at 19:45    29.5    30.7     24.8  05:55  151,300
    Stale  22:09  NOW    66.0 at 13:00    29.5    30.7     24.8  05:55  116,500

    Next start:   now (Cold)
    Next check:   now (Stale)
    Likely water: 500,800 gallons

    """

  expect run("- --now 19:50", forecast_lines() + setup.join("") + log) == urgent(plan)
}

test "a bed with no reading at sunset is planned from a forecast that reaches the air" {
  forecast = forecast_lines(air: "41", dew_point: "33 to 41")
  setup = bed_lines("North") + bed_lines("South", "27", "7m30s", flow: 400)
  plan = """
    Wed 12 May 2027, 19:55

    START NOW  North: its start was due at 19:42.
    CHECK NOW  North: it has no reading yet.

                         Latest         Damage  Likely  1-in-20  Water   Likely
    Bed    Start  Check  reading         at °F     low      low  until  gallons
    North  NOW    NOW    none             29.5    32.0     24.5  05:54  149,800
    South  21:14  20:34  38.0 at 19:55    27.0    32.0     24.7  05:54  208,000

    Next start:   now (North)
    Next check:   now (North)
    Likely water: 357,800 gallons

    """

  expect run("- --now 19:55", forecast + setup + "reading South 19:55 38.0") == urgent(plan)
}

test "a reading counts though it's at the last line's minute, or before it" {
  log = """
    reading Twice 20:00 46.5
    reading Twice 20:55 41.3
    reading Twice 21:45 38.2
    reading Twice 21:45 37.0
    reading Backward 21:45 38.2
    reading Backward 20:55 14.3
    reading Backward 20:00 46.5
    """

  plan = """
    Wed 12 May 2027, 22:00

    CHECK NOW  Backward: no simulated night matches 14.3°F at 20:55. Correct it, or widen the forecast.

                            Latest         Damage  Likely  1-in-20  Water   Likely
    Bed       Start  Check  reading         at °F     low      low  until  gallons
    Twice     22:48  22:16  37.0 at 21:45    29.5    29.8     24.4  06:03  108,800
    Backward  23:07  NOW    38.2 at 21:45    29.5    30.7     25.0  05:56  102,300

    Next start:   22:48, in 48 min (Twice)
    Next check:   now (Backward)
    Likely water: 211,100 gallons

    """

  text = forecast_lines() + bed_lines("Twice") + bed_lines("Backward") + log
  expect run("- --now 22:00", text) == urgent(plan)
}

test "a reading after sunrise counts" {
  log = """
    reading North 20:00 46.5
    reading North 20:55 41.3
    reading North 21:45 38.2
    reading North 22:45 36.0
    reading North 23:45 34.4
    reading North 00:45 33.1
    reading North 01:45 32.2
    reading North 02:45 31.4
    reading North 03:45 30.7
    reading North 04:30 30.2
    reading North 05:15 29.6
    reading North 05:30 28.9
    """

  plan = """
    Thu 13 May 2027, 05:30

    START NOW  North: its start was due at 05:17.

                         Latest         Damage  Likely  1-in-20  Water   Likely
    Bed    Start  Check  reading         at °F     low      low  until  gallons
    North  NOW    05:40  28.9 at 05:30    27.0    28.9     28.1  06:10   10,000

    Next start:   now (North)
    Next check:   05:40, in 10 min (North)
    Likely water: 10,000 gallons

    """

  expect run("- --now 05:30", forecast_lines() + bed_lines("North", "27") + log) == urgent(plan)
}

test "a slip doesn't cancel START NOW" {
  forecast = forecast_lines(air: "42", dew_point: "5 to 9", wind: "15 to 21")
  log = """
    reading North 21:04 37
    started North 21:04
    stopped North 22:08
    reading North 22:18 34
    reading North 22:23 83
    """

  plan = """
    Wed 12 May 2027, 22:23

    START NOW  North: its start was due at 22:06.
    CHECK NOW  North: no simulated night matches 83.0°F at 22:23. Correct it, or widen the forecast.

                         Latest         Damage  Likely  1-in-20  Water   Likely
    Bed    Start  Check  reading         at °F     low      low  until  gallons
    North  NOW    NOW    83.0 at 22:23    32.0    34.6     31.7  05:25  121,500

    Next start:   now (North)
    Next check:   now (North)
    Likely water: 121,500 gallons
    Water used:   16,000 gallons

    """

  expect run("- --now 22:23", forecast + bed_lines("North", "32") + log) == urgent(plan)
}
