// Forecasts and beds that are made up at random, for comparing the fast code with the plain.
import sim
import ./bed { Bed, Run }
import ./plain
import ./units { Degrees, Forecast, Minute, Range, Reading }

fn degrees_between(low: Degrees, high: Degrees) -> Degrees {
  low + Degrees.units(Sim.below((high - low).units + 1))
}

fn range_within(low: Degrees, high: Degrees) -> Range {
  (first, second) = (degrees_between(low, high), degrees_between(low, high))
  Range { low: min(first, second), high: max(first, second) }
}

// Most are of a night that's near freezing, which may be dry or damp. The rest can be anything.
pub fn any_forecast() -> Forecast {
  is_wild = Sim.below(4) == 3
  (low, high) = if is_wild { (Degrees(-40), Degrees(100)) } else { (Degrees(22), Degrees(46)) }
  Forecast {
    sunrise: 1 + Sim.below(sim.one_of([60, 300, 700])),
    sunset_air: if is_wild { degrees_between(low, high) } else { degrees_between(30, 60) },
    lowest_air: range_within(low, high),
    dew_point: range_within(max(low - 10, -40), high),
    cloud: range_within(0, sim.one_of([Degrees(40), 100])),
    wind: range_within(0, if is_wild { 100 } else { 10 }),
  }
}

// Most are near this damage temperature, and some tie.
pub fn any_early_readings(damage: Degrees) -> List<Reading> {
  List.filled_by(Sim.below(4), _ => Reading {
    minute: -1 - Sim.below(sim.one_of([2, 30, 600])),
    temperature: (damage + degrees_between(-2, sim.one_of([Degrees(4), 30]))).clamp(-40, 100),
  })
}

// Starts and stops the pump up to `last`. Some runs are before sunset, and some runs and rests take
// no time at all.
fn add_runs(edit bed: Bed, last: Minute) {
  var minute = Sim.below(last + 30) - 29
  while minute <= last {
    if bed.started is some(start) {
      bed.finished.push(Run { start, stop: minute })
      bed.started = none
    } else {
      bed.started = minute
    }

    minute += Sim.below(sim.one_of([1, 20, 200, 2000]))
  }
}

// From sunset, its readings follow a possible night, with some slips and some ties.
pub fn any_bed(forecast: Forecast) -> Bed {
  last = Sim.below(forecast.last_minute() + 1)
  var bed = Bed {
    name: "Any",
    damage: if Sim.below(8) == 7 { degrees_between(-40, 100) } else { degrees_between(15, 36) },
    startup: Sim.below(sim.one_of([1200, 24 * 60 * 60 + 1])),
    flow: 250,
  }

  if Sim.below(2) == 1 { add_runs(edit bed, last) }
  if Sim.below(2) == 1 { bed.readings = any_early_readings(bed.damage) }

  var night = plain.Nights.at_sunset(forecast, 1, Sim.below(1000)), minute = Sim.below(60)
  while minute <= last {
    while night.minute < minute {
      night.step(is_sprinkled: plain.is_spraying(bed, night.minute))
    }

    slip: Degrees = sim.one_of([Degrees(0), 0, 0, 0, 0, 0, 0.7, -1.4, -12, 25])
    temperature = (plain.ranked(night.temperatures(), 1) + slip).clamp(-40, 100)
    bed.readings.insert(Sim.below(bed.readings.size + 1), Reading { minute, temperature })
    minute += sim.one_of([0, 1, 1]) * Sim.below(90)
  }

  bed
}

// A reading near the coldest or the warmest of the bed's nights, as they are before any reading at
// this minute. So few of them match it, or none.
pub fn any_rare_reading(forecast: Forecast, bed: Bed, count: Int, minute: Minute) -> Reading {
  var nights = plain.Nights.at_sunset(forecast, count, 1)
  while nights.minute < minute {
    taken = bed.readings.filter(reading => reading.minute == nights.minute)
    for reading in reverse taken.sorted() { _ = nights.learn(reading.temperature) }
    nights.step(is_sprinkled: plain.is_spraying(bed, nights.minute))
  }

  beyond = degrees_between(1.1, 1.6)
  coldest = plain.ranked(nights.temperatures(), 1)
  warmest = plain.ranked(nights.temperatures(), count)
  Reading { minute, temperature: sim.one_of([coldest - beyond, warmest + beyond]).clamp(-40, 100) }
}

// Up to two more readings at this one's minute: the same line again, or another thermometer's.
pub fn any_ties(reading: Reading) -> List<Reading> {
  List.filled_by(Sim.below(3), _ => {
    difference = sim.one_of([Degrees(0), degrees_between(-1.5, 1.5)])
    Reading { ..reading, temperature: (reading.temperature + difference).clamp(-40, 100) }
  })
}
