// Takes a bed's nights through its readings, and finds those that no night matches.
import ./bed { Spray }
import ./nights { Common, Fit, Nights }
import ./units { Minute, Reading }

spec fn are_in_order(readings: [Reading]) -> Bool {
  every later in 0..readings.size {
    every earlier in 0..later { readings[earlier].minute <= readings[later].minute }
  }
}

// Of two readings at one minute, the colder comes last, and so has the last word.
pub fn in_time_order(readings: [Reading]) -> List<Reading> {
  claim is_permutation(result, readings), are_in_order(result)

  readings.sorted_by(reading => (reading.minute, -reading.temperature.units))
}

fn first_nights(common: Common, readings: [Reading], sprays: [Spray]) -> Nights {
  first = readings.first()?.minute else 0
  dry_until = sprays.first()?.from else first
  Nights.untouched(common, dry_until.clamp(0, first))
}

fn pass_until(edit nights: Nights, common: Common, minute: Minute, sprays: [Spray]) {
  claim nights.minute == max(old nights.minute, minute)

  for spray in sprays {
    nights.pass(common, min(minute, spray.from))
    nights.pass(common, min(minute, spray.until), is_sprinkled: true)
  }

  nights.pass(common, minute)
}

// The nights that have learned from the first `count` readings.
spec fn nights_after(common: Common, readings: [Reading], sprays: [Spray], count: Int) -> Nights? {
  require 0 <= count <= readings.size
  decreases count

  if count == 0 { return begun(common, readings, sprays) }
  before = try nights_after(common, readings, sprays, count - 1)
  reading = readings[count - 1]
  taught(try passed(before, common, reading.minute, sprays), reading)
}

// The nights that the reading `index` is compared with.
spec fn nights_at(common: Common, readings: [Reading], sprays: [Spray], index: Int) -> Nights? {
  require 0 <= index < readings.size

  passed(try nights_after(common, readings, sprays, index), common, readings[index].minute, sprays)
}

// Only claims use these three. To a proof, their optionals are none if the call would panic.
fn begun(common: Common, readings: [Reading], sprays: [Spray]) -> Nights? {
  first_nights(common, readings, sprays)
}

fn passed(take nights: Nights, common: Common, minute: Minute, sprays: [Spray]) -> Nights? {
  pass_until(edit nights, common, minute, sprays)
  nights
}

fn taught(take nights: Nights, reading: Reading) -> Nights? {
  _ = nights.learn(reading.temperature)
  nights
}

// The first of these readings, and the others at its minute.
fn first_minute(readings: [Reading]) -> [Reading] {
  readings[..readings.partition_point(reading => reading.minute == readings[0].minute)]
}

// Takes the nights from sunset through the readings. It says how each one fit, and the last minute
// at which one was surprising. The readings and the sprays are in time order.
pub fn follow(
  common: Common,
  readings: [Reading],
  sprays: [Spray],
) -> (Nights, List<Fit>, Minute?) {
  proved require are_in_order(readings)

  claim result.1.size == readings.size, result.0.minute == (readings.last()?.minute else 0)
  claim every index in 0..readings.size { is_fit(result.1[index], common, readings, sprays, index) }

  var nights = first_nights(common, readings, sprays), fits = List<Fit>()
  var surprised_at: Minute? = none
  for index, reading in readings {
    invariant fits.size == index
    invariant identical(nights_after(common, readings, sprays, index), some(nights))

    // Each fit so far is that of the nights which its own reading met.
    invariant every done in 0..index { is_fit(fits[done], common, readings, sprays, done) }

    pass_until(edit nights, common, reading.minute, sprays)

    // A minute's readings are all judged before any weighs the nights, so none can hide another.
    if readings.get(index - 1)?.minute != reading.minute
        and first_minute(readings[index..]).any(tie => nights.are_surprised_by(tie.temperature)) {
      surprised_at = reading.minute
    }

    fits.push(nights.learn(reading.temperature))
  }

  (nights, fits, surprised_at)
}

spec fn is_fit(fit: Fit, common: Common, readings: [Reading], sprays: [Spray], index: Int) -> Bool {
  require 0 <= index < readings.size

  nights = nights_at(common, readings, sprays, index) else return false
  temperature = readings[index].temperature
  if fit.is_match {
    nights.has_one_within(1.5001, temperature)
  } else {
    not nights.has_one_within(1.4999, temperature)
  }
}

// Whether `unmatched` has each reading that no night was within 1.5°F of, and no other, give or
// take rounding.
pub spec fn are_unmatched(
  unmatched: [Reading],
  common: Common,
  readings: [Reading],
  sprays: [Spray],
) -> Bool {
  (every index, reading in readings {
    unmatched.has(reading)
      or (nights_at(common, readings, sprays, index) is some(nights)
        and nights.has_one_within(1.5001, reading.temperature))
  })
    and every odd in unmatched {
      any index, reading in readings {
        reading == odd
          and nights_at(common, readings, sprays, index) is some(nights)
          and not nights.has_one_within(1.4999, reading.temperature)
      }
    }
}

pub fn unmatched_among(readings: [Reading], fits: [Fit]) -> List<Reading> {
  require fits.size == readings.size

  claim every index, fit in fits { fit.is_match or result.has(readings[index]) }
  claim every odd in result {
    any index, fit in fits { not fit.is_match and readings[index] == odd }
  }

  var unmatched = List<Reading>()
  for index, fit in fits {
    if not fit.is_match { unmatched.push(readings[index]) }
  }

  unmatched
}

pub fn too_warm_among(readings: [Reading], fits: [Fit]) -> List<Reading> {
  var too_warm = List<Reading>()
  for index, fit in fits {
    if fit is :too_warm { too_warm.push(readings[index]) }
  }

  too_warm
}
