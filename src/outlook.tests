import sim
import ./generated { any_bed, any_forecast }
import ./plain { Curves }
import ./samples { spring_forecast }
import ./units { Range, Temperature }

// Returns the plain version's curves, after checking that the fast one finds the same points on
// them.
fn checked_curves(
  forecast: Forecast,
  readings: [Reading],
  count: NightCount,
  sprays: [Spray] = [],
  danger: Degrees = 29,
  beds: Size = 1,
) -> Curves {
  curves = plain.simulate_bed(forecast, readings, count, minute => {
    sprays.any(spray => spray.from <= minute < spray.until)
  })

  common = common_for(forecast, count, beds)
  var future = Future.after(common, readings, sprays)
  expect future.outlooks([danger]) == [curves.outlook(danger)]
  for minute in forecast.sunrise..=forecast.last_minute() {
    expect future.likely_at(minute) == curves.likely.get(minute - curves.from)
  }

  curves
}

fn curves_after(readings: [(Minute, Temperature)]) -> Curves {
  taken = readings.map(((minute, temperature)) => Reading { minute, temperature })
  checked_curves(spring_forecast, taken, 128)
}

test "the forecast alone gives curves from sunset until three hours after sunrise" {
  curves = curves_after([])
  expect curves.from == 0 and curves.cold.size == 751
  expect curves.cold.reversed().is_sorted()
  expect every i in 0..751 { curves.cold[i] <= curves.likely[i] }
  expect curves.cold_at(570) < 27 and 27 < curves.likely_at(570) < 34
  expect curves.likely_at(750) > 40
}

test "an overcast, windy night stays near the forecast" {
  forecast = Forecast {
    ..spring_forecast,
    cloud: Range { low: 90, high: 100 },
    wind: Range { low: 10, high: 15 },
  }

  expect checked_curves(forecast, [], 128).cold_at(570) > 33
}

test "readings narrow the outlook, and colder ones lower it" {
  unknown = curves_after([])
  warm = curves_after([(60, 43), (120, 40), (180, 38)])
  cold = curves_after([(60, 39), (120, 35), (180, 32)])
  expect warm.unmatched == [] and cold.unmatched == []
  expect warm.from == 180 and (warm.likely_at(180) - 38).abs() < 1
  expect warm.likely_at(210) - warm.cold_at(210) < unknown.likely_at(210) - unknown.cold_at(210)
  expect cold.cold_at(400) < warm.cold_at(400) and cold.likely_at(400) < warm.likely_at(400)
}

test "the order in which readings were written doesn't matter" {
  expect curves_after([(120, 36), (60, 41), (120, 37)])
    == curves_after([(60, 41), (120, 37), (120, 36)])
}

test "a reading that's too warm to believe is reported, and changes nothing else" {
  minute = each(30, 60, 200)
  curves = curves_after([(60, 41), (minute, 83)])
  expect curves
    == Curves { ..curves_after([(60, 41)]), unmatched: [Reading { minute, temperature: 83 }] }
}

test "a reading that's colder than every night is reported, and the curves start from it" {
  curves = curves_after([(60, 41), (90, 25)])
  expect curves.unmatched == [Reading { minute: 90, temperature: 25 }]
  expect curves.from == 90 and curves.likely_at(90) == 25
  expect 23 <= curves.cold_at(90) <= 25 and curves.cold_at(200) < 23
}

test "a reading at the very last minute leaves curves of one minute" {
  expect curves_after([(750, 20)]).likely == [20]
}

type NightMinute = Minute where 0 <= it <= 750

test "the cold curve never starts above the latest reading" (
  minute: NightMinute,
  temperature: Temperature,
) {
  curves = checked_curves(spring_forecast, [Reading { minute, temperature }], 16)
  expect curves.cold_at(minute) <= temperature
}

test "under sprinklers, readings near freezing match, and a bed that goes on cooling doesn't" {
  before = [Reading { minute: 60, temperature: 39 }, Reading { minute: 150, temperature: 33 }]
  later = Reading { minute: 300, temperature: each(Temperature(27), 31, 32, 35) }
  curves = checked_curves(spring_forecast, before + [later], 256, [Spray { from: 165, until: 300 }])
  expect curves.unmatched.is_empty() == (later.temperature > 27)
  expect curves.cold_at(570) < 28
}

test "a bed that goes on cooling matches if its spray soon stopped" {
  readings = [(60, Temperature(39)), (150, 33), (300, 27)].map(((minute, temperature)) => Reading {
    minute,
    temperature,
  })

  until = each(167, 300)
  curves = checked_curves(spring_forecast, readings, 256, [Spray { from: 165, until }])
  expect curves.unmatched.is_empty() == (until == 167)
}

test "the most extreme forecasts give curves that stay within reason" {
  (air, low, dew_point) =
    (each(Temperature(-40), 100), each(Temperature(-40), 100), each(Temperature(-40), 100))
  forecast = Forecast {
    sunrise: each(1, 1439),
    sunset_air: air,
    lowest_air: Range { low, high: low },
    dew_point: Range { low: dew_point, high: dew_point },
    cloud: Range { low: 0, high: 100 },
    wind: Range { low: 0, high: each(Degrees(0), 100) },
  }

  reading = Reading { minute: forecast.sunrise + 170, temperature: 100 }
  curves = checked_curves(forecast, [reading], 16, [Spray { from: each(0, 2000), until: 2000 }])
  expect curves.cold.all(degrees => degrees > -100) and curves.likely.all(degrees => degrees < 180)
}

test "any bed gets exactly the plain version's outlook" (_run: u16) {
  forecast = any_forecast()
  bed = any_bed(forecast)
  count = sim.one_of([16, 48])
  trace((forecast, bed, count))
  _ = checked_curves(
    forecast,
    bed.night_readings(),
    count,
    bed.sprays(),
    bed.damage + 2,
    sim.one_of([1, 200]),
  )
}

test "a spring night's lows are known within an hour of sunrise" {
  common = common_for(spring_forecast, 128, 1)
  var future = Future.after(common, [], [])
  _ = future.outlooks([29])
  expect 570 < future.minute() <= 630
}

test "a likely curve that has only just turned may still fall, though the cold one can't" {
  common = common_for(spring_forecast, 128, 1)
  var future = Future.after(common, [], [])
  middle = future.likely_at(570) else panic("the curve starts at sunset")
  future.lows.fill([F32(-19.0); rows.lanes])
  future.likely_low = middle - 0.2
  expect not future.is_past_lows()
  future.likely_low = 0
  expect future.is_past_lows()
}
