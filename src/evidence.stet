// Takes a bed's nights through its readings, and notes what they show.
import ./bed { Spray }
import ./nights { Common, Fit, Nights }
import ./ranks { ranked }
import ./units { Minute, Reading }

// What a bed's readings showed when they were compared with its nights.
pub data Evidence {
  unmatched: List<Reading> = [],
  too_warm: List<Reading> = [],  // the unmatched ones that are too warm to believe
  surprised_at: Minute? = none,  // the last minute at which a reading was surprising

  // The latest reading that's believed. The curves begin there, or at sunset if there's none.
  origin: Reading? = none,
}

pub fn Evidence.origin_minute(self) -> Minute { @origin?.minute else 0 }

// The readings have to be noted in time order.
fn Evidence.note(edit self, reading: Reading, fit: Fit) {
  if not fit.is_match { @unmatched.push(reading) }
  if fit is :too_warm { @too_warm.push(reading) } else { @origin = reading }
}

// Nights that have learned from a bed's readings, and what those showed.
pub data Followed { nights: Nights, evidence: Evidence }

spec fn are_in_order(readings: [Reading]) -> Bool {
  every later in 0..readings.size {
    every earlier in 0..later { readings[earlier].minute <= readings[later].minute }
  }
}

// Of two readings at one minute, the colder comes last, and so has the last word.
pub fn in_time_order(readings: [Reading]) -> List<Reading> {
  claim is_permutation(result, readings), are_in_order(result)

  readings.sorted_by(reading => (reading.minute, -reading.temperature.units))
}

fn first_nights(common: Common, readings: [Reading], sprays: [Spray]) -> Nights {
  first = readings.first()?.minute else 0
  dry_until = sprays.first()?.from else first
  Nights.untouched(common, dry_until.clamp(0, first))
}

fn pass_until(edit nights: Nights, common: Common, minute: Minute, sprays: [Spray]) {
  claim nights.minute == max(old nights.minute, minute)

  for spray in sprays {
    nights.pass(common, min(minute, spray.from))
    nights.pass(common, min(minute, spray.until), is_sprinkled: true)
  }

  nights.pass(common, minute)
}

// The nights that have learned from the first `count` readings.
spec fn nights_after(common: Common, readings: [Reading], sprays: [Spray], count: Int) -> Nights? {
  require 0 <= count <= readings.size
  decreases count

  if count == 0 { return begun(common, readings, sprays) }
  before = try nights_after(common, readings, sprays, count - 1)
  reading = readings[count - 1]
  taught(try passed(before, common, reading.minute, sprays), reading)
}

// The nights that the reading `index` is compared with.
spec fn nights_at(common: Common, readings: [Reading], sprays: [Spray], index: Int) -> Nights? {
  require 0 <= index < readings.size

  passed(try nights_after(common, readings, sprays, index), common, readings[index].minute, sprays)
}

// Only claims use these three. To a proof, their optionals are none if the call would panic.
fn begun(common: Common, readings: [Reading], sprays: [Spray]) -> Nights? {
  first_nights(common, readings, sprays)
}

fn passed(take nights: Nights, common: Common, minute: Minute, sprays: [Spray]) -> Nights? {
  pass_until(edit nights, common, minute, sprays)
  nights
}

fn taught(take nights: Nights, reading: Reading) -> Nights? {
  _ = nights.learn(reading.temperature)
  nights
}

// The first of these readings, and the others at its minute.
fn first_minute(readings: [Reading]) -> [Reading] {
  readings[..readings.partition_point(reading => reading.minute == readings[0].minute)]
}

// Takes the nights from sunset through the readings. Those and the sprays are in time order.
pub fn follow(common: Common, readings: [Reading], sprays: [Spray]) -> Followed {
  proved require are_in_order(readings)

  claim result.nights.minute == (readings.last()?.minute else 0)
  claim are_unmatched(result.evidence.unmatched, common, readings, sprays)
  claim result.evidence.has_origin_in(readings)

  var nights = first_nights(common, readings, sprays), evidence = Evidence {}
  for index, reading in readings {
    invariant identical(nights_after(common, readings, sprays, index), some(nights))
    invariant are_unmatched_so_far(evidence.unmatched, common, readings, sprays, index)

    pass_until(edit nights, common, reading.minute, sprays)

    // A minute's readings are all judged before any weighs the nights, so none can hide another.
    if readings.get(index - 1)?.minute != reading.minute
        and first_minute(readings[index..]).any(tie => nights.are_surprised_by(tie.temperature)) {
      evidence.surprised_at = reading.minute
    }

    evidence.note(reading, nights.learn(reading.temperature))
  }

  Followed { nights, evidence }
}

// Returns the nights that the curves begin with, and what all the readings showed.
pub fn follow_to_origin(common: Common, readings: [Reading], sprays: [Spray]) -> Followed {
  claim result.nights.minute == result.evidence.origin_minute()
  claim are_unmatched(result.evidence.unmatched, common, in_time_order(readings), sprays)
  claim result.evidence.has_origin_in(readings)

  in_order = in_time_order(readings)
  var Followed { nights, evidence } = follow(common, in_order, sprays)

  // The origin is nearly always the last reading, so going back costs less than keeping a copy of
  // the nights at each one.
  believed =
    in_order.find_last_where(reading => reading == evidence.origin).map(index => index + 1) else 0
  if believed < in_order.size {
    _ = take nights  // This frees them before the next are made.
    nights = follow(common, in_order[..believed], sprays).nights
  }

  // If the bed is colder than every night, the coldest ones are the best guide that there is.
  if evidence.origin is some(origin) and evidence.unmatched.has(origin) {
    _ = nights.learn(ranked(nights.temperatures(), 1, 32))
  }

  nights.finish_learning()
  Followed { nights, evidence }
}

// Whether the origin is one of these readings, and is no earlier than any that matched. There's
// none only if none matched.
pub spec fn Evidence.has_origin_in(self, readings: [Reading]) -> Bool {
  origin = @origin else return every reading in readings { @unmatched.has(reading) }
  readings.has(origin)
    and every reading in readings { reading.minute <= origin.minute or @unmatched.has(reading) }
}

// Whether `unmatched` has each reading that no night was within 1.5°F of, and no other, give or
// take rounding.
pub spec fn are_unmatched(
  unmatched: [Reading],
  common: Common,
  readings: [Reading],
  sprays: [Spray],
) -> Bool {
  are_unmatched_so_far(unmatched, common, readings, sprays, readings.size)
}

// The same, of the first `count` readings.
spec fn are_unmatched_so_far(
  unmatched: [Reading],
  common: Common,
  readings: [Reading],
  sprays: [Spray],
  count: Int,
) -> Bool {
  require 0 <= count <= readings.size

  (every index in 0..count {
    unmatched.has(readings[index])
      or (nights_at(common, readings, sprays, index) is some(nights)
        and nights.has_one_within(1.5001, readings[index].temperature))
  })
    and every odd in unmatched {
      any index in 0..count {
        readings[index] == odd
          and nights_at(common, readings, sprays, index) is some(nights)
          and not nights.has_one_within(1.4999, odd.temperature)
      }
    }
}
