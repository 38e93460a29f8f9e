import sim
import ./bed { Run }
import ./evidence { follow }
import ./generated { any_bed, any_early_readings, any_forecast, any_rare_reading, any_ties }
import ./plain
import ./ranks { ranked }
import ./samples { north, spring_forecast }
import ./units { Range, Reading, Temperature, celsius }

fn plan_for(bed: Bed, count: nights.NightCount, now: Minute) -> Plan {
  plan_beds(spring_forecast, [bed], count, now)[0]
}

test "a start that has passed counts its water from now" {
  bed = Bed { ..north, readings: [Reading { minute: 200, temperature: 30 }] }
  plan = plan_for(bed, 128, 205)
  expect plan.start == 187 and plan.check == :at(210)
  expect plan.watering is some(watering) and watering.gallons == (watering.until - 205) * 250
}

test "a running pump counts its water from when it was started" {
  bed = Bed { ..north, readings: [Reading { minute: 300, temperature: 32 }], started: 180 }
  watering = plan_for(bed, 128, 305).watering
  expect watering is some(likely) and likely.gallons == (likely.until - 180) * 250
}

test "a reading that no night matches asks for a check now" {
  reading = Reading { minute: 60, temperature: each(Temperature(-40), 20, 70, 100) }
  plan = plan_for(Bed { ..north, readings: [reading] }, 128, 60)
  expect plan.check == :now(:unmatched(reading))
}

type Plausible = Temperature where 20 <= it <= 45

test "a reading that's too warm to believe never delays a start" (temperature: Plausible) {
  believed = Bed { ..north, readings: [Reading { minute: 200, temperature }] }
  slip = Reading { minute: each(200, 215), temperature: 83 }
  with_slip = Bed { ..believed, readings: believed.readings + [slip] }
  expect plan_for(with_slip, 32, 215).start == plan_for(believed, 32, 215).start
}

// The temperature at each minute of a night that isn't among the simulated ones.
fn true_night(seed: Int) -> List<F32> {
  var night = plain.Nights.at_sunset(spring_forecast, 1, seed), temperatures = List<F32>()
  for _ in 0..=spring_forecast.last_minute() {
    temperatures.append(night.temperatures())
    night.step()
  }

  temperatures
}

// Plays a watcher who does just as the plan says, and returns when the pump was started.
fn follow_advice(temperatures: [F32], damage: Temperature) -> Minute? {
  var bed = Bed { ..north, damage }, now = 0
  while now <= spring_forecast.sunrise {
    tenths = (temperatures[now] * 18.0 + 320.0).round().to_int() else panic("it's a number")
    bed.readings.push(Reading { minute: now, temperature: Degrees.units(tenths) })
    plan = plan_for(bed, 128, now)
    next = if plan.check is :at(minute) { minute } else { now + 5 }
    if plan.start is some(start) and start <= next { return max(start, now) }
    now = next
  }

  none
}

test "a watcher who follows the advice loses no buds, and doesn't water on mild nights" {
  set_time_limit(120s)
  var frosts = 0, mild_nights = 0
  for seed in 100..160 {
    damage: Temperature = if seed % 2 == 0 { 27 } else { 22 }
    temperatures = true_night(seed)
    started = follow_advice(temperatures, damage)
    if temperatures.find_where(temperature => temperature <= celsius(damage)) is some(frost) {
      frosts += 1
      expect started is some(minute) and minute + 12 < frost
    } else if temperatures.all(temperature => temperature > celsius(damage + 5)) {
      mild_nights += 1
      expect started is none
    }
  }

  expect frosts >= 5 and mild_nights >= 3
}

// Most of them have the same readings as another, with the same water or not.
fn any_marsh(forecast: units.Forecast) -> List<Bed> {
  var beds = [any_bed(forecast)].list()
  for _ in 0..Sim.below(5) {
    (new, earlier) = (any_bed(forecast), beds[Sim.below(beds.size)])
    beds.push(sim.one_of([
      new,
      Bed { ..earlier, damage: new.damage },
      Bed { ..new, readings: earlier.readings },
    ]))
  }

  beds
}

// A file whose start or stop is still to come is refused.
fn after_switches(now: Minute, beds: [Bed]) -> Minute {
  max(now, beds.filter_map(bed => bed.started else bed.off_since()).max() else now)
}

test "each bed of any marsh gets exactly the plain version's plan" (_run: u16) {
  forecast = any_forecast()
  beds = any_marsh(forecast)
  now = after_switches(Sim.below(forecast.last_minute() + 1), beds)
  trace((forecast, beds, now))
  expect plan_beds(forecast, beds, 32, now)
    == beds.map(bed => plain.plan_bed(forecast, bed, 32, now))
}

// It takes over 100 nights for a reading to be surprising. The plain version is too slow to follow
// 65,536 of them for each bed.
test "a bed gets the plan of 65,536 nights just if any of its readings is surprising" (_run: u16) {
  set_time_limit(120s)
  (forecast, count) = (any_forecast(), sim.one_of([112, 208]))
  bed = any_bed(forecast)
  rare = any_rare_reading(forecast, bed, count, Sim.below(forecast.last_minute() + 1))
  beds = [Bed { ..bed, readings: bed.readings + [rare] + any_ties(rare) }, bed]
  now = after_switches(rare.minute, beds)
  trace((forecast, beds, count, now))
  for place, plan in plan_beds(forecast, beds, count, now) {
    own = beds[place]
    curves = plain.simulate_bed(forecast, own.readings, count, at => plain.is_spraying(own, at))
    if curves.surprising.is_empty() {
      expect plan == plain.plan_bed(forecast, own, count, now)
    } else {
      // Only a slip can make them differ, and that's rare enough to leave to the plain version.
      expect plan == plan_beds(forecast, [own], 65_536, now)[0]
        or (plan.check is :now(:unmatched(_)) and plan == plain.plan_bed(forecast, own, count, now))
    }
  }
}

// With no water and no start to come, only a surprise can bring this bed's check forward.
test "another reading at its minute never takes away a surprising reading's check" (_run: u16) {
  set_time_limit(120s)
  forecast = any_forecast()
  now = Sim.below(forecast.last_minute() + 1)
  earlier = any_bed(forecast).readings.filter(reading => reading.minute < now)
  var alone = Bed { ..north, damage: -40, readings: earlier }
  rare = any_rare_reading(forecast, alone, 208, now)
  alone.readings.push(rare)
  tied = Bed { ..alone, readings: alone.readings + any_ties(rare) }
  trace((forecast, tied))
  [before, after] = plan_beds(forecast, [alone, tied], 208, now) else panic("one for each")
  if before.start is none and before.check == :at(now + 10) and after.check is :at(check) {
    expect check <= now + 10
  }
}

test "raising a bed's damage temperature never delays its start, or takes it away" (_run: u16) {
  forecast = any_forecast()
  hardy = any_bed(forecast)
  rise = Degrees.units(1 + Sim.below(sim.one_of([1, 20, 200])))
  tender = Bed { ..hardy, damage: min(hardy.damage + rise, 100) }
  if plan_beds(forecast, [hardy], 32, 0)[0].start is some(start) {
    expect plan_beds(forecast, [tender], 32, 0)[0].start is some(new_start) and new_start <= start
  }
}

// The proofs leave this to tests: that storing the luck, as many beds do, changes no plan.
test "a bed gets the same plan among many others as it does alone" (_run: u16) {
  forecast = any_forecast()
  beds = any_marsh(forecast)
  others = List.filled_by(16, tenths => {
    Bed { ..north, readings: [Reading { minute: 0, temperature: Degrees.units(tenths) }] }
  })

  now = Sim.below(forecast.last_minute() + 1)
  trace((forecast, beds, now))
  expect plan_beds(forecast, others + beds, 16, now)[others.size..]
    == beds.map(bed => plan_beds(forecast, [bed], 16, now)[0])
}

test "on any night, a reading that's warmer than every night is reported, and delays no start" (
  _run: u16,
) {
  forecast = any_forecast()
  bed = Bed { ..any_bed(forecast), started: none }
  slip = Reading { minute: Sim.below(forecast.sunrise), temperature: 100 }

  // On a wild night, that could be true.
  if max(forecast.sunset_air, forecast.lowest_air.high) > 70 { return }

  with_slip = Bed { ..bed, readings: bed.readings + [slip] }
  trace((forecast, with_slip))
  plans = plan_beds(forecast, [bed, with_slip], 32, forecast.last_minute())
  expect plans[1].check is :now(:unmatched(_))
  if plans[0].start is some(start) {
    expect plans[1].start is some(new_start) and new_start <= start
  }
}

// The warmest of 32,768 nights is often warmer than any of 65,536 others.
test "a reading that only the warmest nights match delays no start if it's then unmatched" (
  _run: u16,
) {
  set_time_limit(120s)
  (forecast, count) = (Forecast { ..spring_forecast, sunrise: 60 }, 32_768)
  first = Reading { minute: Sim.below(5), temperature: 45 + Degrees.units(Sim.below(50)) }
  now = 10 + Sim.below(20)
  common = common_for(forecast, count, 1)
  var nights = follow(common, [first], []).nights
  nights.pass(common, now)
  slip = Reading { minute: now, temperature: ranked(nights.temperatures(), count, 50) + 1.5 }
  trace((first, slip))

  without = List.filled_by(100, tenths => {
    Bed { ..north, damage: 28 + Degrees.units(tenths), readings: [first] }
  })

  beds = without.map(bed => Bed { ..bed, readings: [first, slip] })
  before = plan_beds(forecast, without, count, now)
  more = plan_beds(forecast, beds, 65_536, now)
  for place, plan in plan_beds(forecast, beds, count, now) {
    if plan.check is :now(:unmatched(_))
        and before[place].start is some(start)
        and (more[place].start else start + 1) > start {
      expect plan == Plan { ..more[place], start, watering: plan.watering }
    } else {
      expect plan == more[place]
    }
  }
}

test "a slip that brings the extra nights gets exactly the plain version's plan" {
  set_time_limit(120s)
  forecast = Forecast { ..spring_forecast, sunrise: 60 }
  readings = [Reading { minute: 0, temperature: 45 }, Reading { minute: 10, temperature: 47.2 }]
  bed = Bed { ..north, damage: 28, readings }
  expect plan_beds(forecast, [bed], 32_768, 10) == [plain.plan_bed(forecast, bed, 32_768, 10)]
}

// Spray chills the nights in dry air, so a reading can be near damage and yet too warm to believe.
// Then nothing else may be calling for water.
test "after spraying in dry air, no reading that's too warm to believe delays a start" (_run: u16) {
  forecast = Forecast {
    ..spring_forecast,
    sunset_air: 44,
    lowest_air: Range { low: 38, high: 42 },
    dew_point: Range { low: -20, high: Degrees.units(Sim.below(300) - 200) },
    wind: Range { low: 12, high: 12 + Degrees.units(Sim.below(100)) },
  }

  run = Run { start: 40 + Sim.below(60), stop: 130 }
  var bed = Bed { ..north, damage: 31 + Degrees.units(Sim.below(30)), finished: [run] }
  bed.readings.push(Reading { minute: run.start, temperature: 40 })
  for _ in 0..2 + Sim.below(3) {
    temperature = sim.one_of([bed.damage + Degrees.units(Sim.below(30)), 83])
    bed.readings.push(Reading { minute: 125 + Sim.below(15), temperature })
  }

  trace((forecast, bed))
  plan = plan_beds(forecast, [bed], 32, 140)[0]
  curves = plain.simulate_bed(forecast, bed.readings, 32, at => plain.is_spraying(bed, at))
  for slip in bed.readings.filter(reading => not curves.believed.has(reading)) {
    without = Bed { ..bed, readings: bed.readings.filter(reading => reading != slip) }
    if plan_beds(forecast, [without], 32, 140)[0].start is some(start) {
      expect plan.start is some(new_start) and new_start <= start
    }
  }

  expect plan == plain.plan_bed(forecast, bed, 32, 140)
}

test "a cold reading before sunset calls for water until there's a later one that's believed" {
  cold = Reading { minute: -10, temperature: 31.5 }
  (later, still_calls) = each(
    (Reading { minute: -10, temperature: 50 }, true),
    (Reading { minute: 0, temperature: 83 }, true),
    (Reading { minute: 5, temperature: 83 }, true),
    (Reading { minute: -9, temperature: 31.6 }, false),
    (Reading { minute: -9, temperature: 83 }, false),
    (Reading { minute: 0, temperature: 48 }, false),
    (Reading { minute: 5, temperature: 35 }, false),
  )

  start = plan_for(Bed { ..north, readings: [later, cold] }, 128, 5).start
  without = plan_for(Bed { ..north, readings: [later] }, 128, 5).start
  expect without != -22 and start == if still_calls { some(-22) } else { without }
}

test "readings before sunset change neither low, are never unmatched, and delay no start" (
  _run: u16,
) {
  forecast = any_forecast()
  bed = any_bed(forecast)
  slips = List.filled_by(Sim.below(3), minute => Reading { minute, temperature: 100 })
  without = Bed { ..bed, readings: sim.one_of([slips, bed.night_readings()]) }
  with_early = Bed { ..bed, readings: without.readings + any_early_readings(bed.damage) }
  now = after_switches(with_early.readings.map(reading => reading.minute).max() else -1, [bed])
  trace((forecast, with_early))
  [before, after] = plan_beds(forecast, [without, with_early], 32, now) else panic("one for each")
  expect after == plain.plan_bed(forecast, with_early, 32, now)
  expect (after.likely_low, after.cold_low) == (before.likely_low, before.cold_low)
  if after.check is :now(:unmatched(reading)) { expect reading.minute >= 0 }
  if before.start is some(start) { expect after.start is some(new_start) and new_start <= start }
}

// Few generated beds are told to stop, so this one is read as its night under the sprinklers thaws.
test "a pump that's stopped when the plan says so has no start, and the same water" {
  var stops = 0
  for seed in 0..20 {
    var bed = Bed { ..north, finished: [Run { start: 100, stop: 150 }], started: 200 }
    var night = plain.Nights.at_sunset(spring_forecast, 1, seed)
    for minute in 30..=690 by 30 {
      while night.minute < minute { night.step(plain.is_spraying(bed, night.minute)) }
      bed.readings.push(Reading { minute, temperature: plain.ranked(night.temperatures(), 1) })
      if minute < 540 { continue }

      now = minute + 2 * seed
      plan = plan_for(bed, 32, now)
      expect plan == plain.plan_bed(spring_forecast, bed, 32, now)
      if plan.stop is none { continue }

      stops += 1
      finished = bed.finished + [Run { start: 200, stop: now }]
      after = plan_for(Bed { ..bed, finished, started: none }, 32, now)
      expect after.start is none and after.stop is none and after.watering == plan.watering
    }
  }

  expect stops >= 20
}
