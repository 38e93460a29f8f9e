// The quantities that the watcher enters, and the ranges in which the model holds.

// Degrees Fahrenheit, to a tenth.
pub type Degrees = Decimal(1)

// A temperature that the watcher enters.
pub type Temperature = Degrees where -40 <= it <= 100

// Minutes since sunset, which are negative before it.
pub type Minute = Int

// The simulation works in degrees Celsius.
pub fn celsius(degrees: Degrees) -> F32 { F32(degrees.units - 320) / 18.0 }

expect celsius(32) == 0.0
expect celsius(31.1) == -0.5
expect celsius(-40) == -40.0
