// The quantities that the watcher enters, and the ranges in which the model holds.

pub type Tenths = Decimal(1)

// Degrees Fahrenheit.
pub type Degrees = Tenths

// A temperature that the watcher enters.
pub type Temperature = Degrees where -40 <= it <= 100

// Minutes since sunset, which are negative before it.
pub type Minute = Int

pub data Range { low: Tenths, high: Tenths } where low <= high

pub type TemperatureRange = Range where -40 <= it.low and it.high <= 100
pub type CloudRange = Range where 0 <= it.low and it.high <= 100  // percent of the sky
pub type WindRange = Range where 0 <= it.low and it.high <= 100   // miles an hour

pub data Forecast {
  sunrise: Minute,
  sunset_air: Temperature,
  lowest_air: TemperatureRange,
  dew_point: TemperatureRange,
  cloud: CloudRange,
  wind: WindRange,
} where sunrise > 0

// The simulation goes on for three hours after sunrise, by when a bed has usually thawed.
pub fn Forecast.last_minute(self) -> Minute { @sunrise + 180 }

pub data Reading { minute: Minute, temperature: Temperature }

Reading is Ordered

// The simulation works in degrees Celsius.
pub fn celsius(degrees: Degrees) -> F32 { F32(degrees.units - 320) / 18.0 }

expect celsius(32) == 0.0
expect celsius(31.1) == -0.5
expect celsius(-40) == -40.0
