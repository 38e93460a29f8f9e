// What several modules' tests share.
import ./units { Forecast, Range }

// The forecast stays above freezing, but the sky may be clear and the air still.
pub const spring_forecast = Forecast {
  sunrise: 570,
  sunset_air: 50,
  lowest_air: Range { low: 36, high: 40 },
  dew_point: Range { low: 28, high: 32 },
  cloud: Range { low: 0, high: 40 },
  wind: Range { low: 0, high: 6 },
}
