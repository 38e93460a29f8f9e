// What the command says after a surprising reading. src/plan.tests tries generated ones.
import server/scenarios
import ./main { calm, run, urgent }
import ./samples { bed_lines, evening_log, forecast_lines }

with scenarios

test "a bed that cools very fast gets the start that more nights give it" {
  forecast = forecast_lines(air: "58", low: "44 to 48", dew_point: "36 to 40")
  log = """
    reading North 20:00 49
    reading North 20:30 40
    reading North 21:00 37
    reading North 21:30 35
    reading North 22:00 35
    reading South 20:00 51
    reading South 20:30 45
    reading South 21:00 42
    reading South 21:30 40
    reading South 22:00 39
    """

  plan = """
    Wed 12 May 2027, 22:00

                         Latest         Damage  Likely  1-in-20  Water   Likely
    Bed    Start  Check  reading         at °F     low      low  until  gallons
    North  23:11  22:35  35.0 at 22:00    29.5    34.8     27.3  05:25   93,500
    South  03:32  23:00  39.0 at 22:00    29.5    36.7     30.8  05:25   28,300

    Next start:   23:11, in 1 h 11 min (North)
    Next check:   22:35, in 35 min (North)
    Likely water: 121,800 gallons

    """

  text = forecast + bed_lines("North") + bed_lines("South") + log
  expect run("- --now 22:00", text) == calm(plan)
}

test "a bed keeps its extra nights for hours after its surprising reading" {
  log = """
    reading North 20:00 46.5
    reading North 20:30 36.1
    reading North 20:40 34.5
    reading North 20:50 33.2
    reading North 21:00 32.2
    reading North 21:30 30.3
    reading North 22:00 29
    reading North 23:00 27
    """

  plan = """
    Wed 12 May 2027, 23:00

                         Latest         Damage  Likely  1-in-20  Water   Likely
    Bed    Start  Check  reading         at °F     low      low  until  gallons
    North  23:56  23:28  27.0 at 23:00    22.0    26.9     21.0  06:05   92,300

    Next start:   23:56, in 56 min (North)
    Next check:   23:28, in 28 min (North)
    Likely water: 92,300 gallons

    """

  text = forecast_lines() + bed_lines("North", "22") + log
  expect run("- --now 23:00", text) == calm(plan)
}

test "a surprising reading keeps its 10-minute check beside another at its minute" {
  setup =
    bed_lines("North") + bed_lines("South", "22") + evening_log("North") + evening_log("South")
  log = """
    reading North 22:27 42
    reading North 22:27 42
    reading South 22:27 32.6
    reading South 22:27 31.7
    """

  plan = """
    Wed 12 May 2027, 22:27

                         Latest         Damage  Likely  1-in-20  Water   Likely
    Bed    Start  Check  reading         at °F     low      low  until  gallons
    North  01:41  22:37  42.0 at 22:27    29.5    33.6     28.3  05:25   56,000
    South  00:42  22:37  31.7 at 22:27    22.0    28.4     21.6  06:07   81,300

    Next start:   00:42, in 2 h 15 min (South)
    Next check:   22:37, in 10 min (North, South)
    Likely water: 137,300 gallons

    """

  expect run("- --now 22:27", forecast_lines() + setup + log) == calm(plan)
}

// A few of the usual nights match 50.1, which gets the bed its 65,536. None of those does.
test "a slip that brings the extra nights doesn't delay a start" {
  text = forecast_lines() + bed_lines("North", "24") + "reading North 19:55 50.0\n"
  plan = """
    Wed 12 May 2027, 20:42

    CHECK NOW  North: no simulated night matches 50.1°F at 20:42. Correct it, or widen the forecast.

                         Latest         Damage  Likely  1-in-20  Water   Likely
    Bed    Start  Check  reading         at °F     low      low  until  gallons
    North  02:29  NOW    50.1 at 20:42    24.0    30.7     24.5  05:56   51,800

    Next start:   02:29, in 5 h 47 min (North)
    Next check:   now (North)
    Likely water: 51,800 gallons

    """

  expect run("- --now 20:42", text).stdout.contains("\nNorth  02:29  ")
  expect run("- --now 20:42", text + "reading North 20:42 50.1") == urgent(plan)
}
