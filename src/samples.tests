// What several modules' tests share.
import zone
import ./bed { Bed }
import ./plain { Curves }
import ./units { Degrees, Forecast, Range }

// The forecast stays above freezing, but the sky may be clear and the air still.
pub const spring_forecast = Forecast {
  sunrise: 570,
  sunset_air: 50,
  lowest_air: Range { low: 36, high: 40 },
  dew_point: Range { low: 28, high: 32 },
  cloud: Range { low: 0, high: 40 },
  wind: Range { low: 0, high: 6 },
}

pub const north = Bed { name: "North", damage: 29.5, startup: 12 * 60, flow: 250 }

// From minute 100, both curves fall by a tenth a minute, from 40°F to 20°F. The likely one rises
// again from sunrise, at the same rate, until minute 750.
pub fn falling_curves() -> Curves {
  cold = List.filled_by(651, index => Degrees.units(max(400 - index, 200)))
  likely = List.filled_by(651, index => cold[index] + Degrees.units(max(index - 470, 0)))
  Curves { from: 100, cold, likely }
}

pub fn eastern() -> zone.Zone {
  zone.parse_posix("EST5EDT,M3.2.0,M11.1.0") else panic("that's a zone")
}

// This has `spring_forecast` and `north` in it, and ends at line 12.
pub const north_file = """
  night 2027-05-12
  sunset 19:55
  sunrise 05:25
  air 50
  low 36 to 40
  dew-point 28 to 32
  cloud 0 to 40
  wind 0 to 6
  bed North
    damage 29.5
    startup 12m
    flow 250
  """

pub const example_file: Str = embed "../examples/may-night.txt"

// The eight lines of a forecast. With no arguments, it's the example's.
pub fn forecast_lines(
  night: Str = "2027-05-12",
  sunset: Str = "19:55",
  sunrise: Str = "05:25",
  air: Str = "52",
  low: Str = "37 to 41",
  dew_point: Str = "29 to 33",
  wind: Str = "0 to 6",
) -> Text {
  """
    night {night}
    sunset {sunset}
    sunrise {sunrise}
    air {air}
    low {low}
    dew-point {dew_point}
    cloud 0 to 40
    wind {wind}

    """
}

// The four lines of a bed. With just a name, it's like `north`.
pub fn bed_lines(name: Str, damage: Str = "29.5", startup: Str = "12m", flow: Int = 250) -> Text {
  "bed {name}\ndamage {damage}\nstartup {startup}\nflow {flow}\n"
}

// The readings that North has in the example.
pub fn evening_log(name: Str) -> Text {
  "reading {name} 20:00 46.5\nreading {name} 20:55 41.3\nreading {name} 21:45 38.2\n"
}

// The evening's readings, and then a start at 23:10.
pub fn started_log(name: Str) -> Text {
  evening_log(name) + "reading {name} 23:10 33.6\nstarted {name} 23:10\n"
}

// That, and then the readings under the sprinklers until just before sunrise.
pub fn night_log(name: Str) -> Text {
  started_log(name)
    + "reading {name} 01:00 33.2\nreading {name} 03:00 32.5\nreading {name} 05:00 32.2\n"
}
