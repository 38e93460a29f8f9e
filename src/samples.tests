// What several modules' tests share.
import zone
import ./bed { Bed }
import ./plain { Curves }
import ./units { Degrees, Forecast, Range }

// The forecast stays above freezing, but the sky may be clear and the air still.
pub const spring_forecast = Forecast {
  sunrise: 570,
  sunset_air: 50,
  lowest_air: Range { low: 36, high: 40 },
  dew_point: Range { low: 28, high: 32 },
  cloud: Range { low: 0, high: 40 },
  wind: Range { low: 0, high: 6 },
}

pub const north = Bed { name: "North", damage: 29.5, startup: 12 * 60, flow: 250 }

// From minute 100, both curves fall by a tenth a minute, from 40°F to 20°F. The likely one rises
// again from sunrise, at the same rate, until minute 750.
pub fn falling_curves() -> Curves {
  cold = List.filled_by(651, index => Degrees.units(max(400 - index, 200)))
  likely = List.filled_by(651, index => cold[index] + Degrees.units(max(index - 470, 0)))
  Curves { from: 100, cold, likely }
}

pub fn eastern() -> zone.Zone {
  zone.parse_posix("EST5EDT,M3.2.0,M11.1.0") else panic("that's a zone")
}

// This has `spring_forecast` and `north` in it, and ends at line 12.
pub const north_file = """
  night 2027-05-12
  sunset 19:55
  sunrise 05:25
  air 50
  low 36 to 40
  dew-point 28 to 32
  cloud 0 to 40
  wind 0 to 6
  bed North
    damage 29.5
    startup 12m
    flow 250
  """
