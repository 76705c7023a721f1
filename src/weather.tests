import ./samples { day_ms }

fn speed(time: Int) -> F64? {
  value_at([Reading { time: 0, value: 1.0 }, Reading { time: 1000, value: 2.0 }], time)
}

test "the nearest reading within an hour gives the wind" {
  expect speed(each(-3_600_000, 0, 500)) == 1.0
  expect speed(501) == 2.0
  expect speed(each(-3_600_001, 3_601_001)) == none
  expect value_at([], 0) == none
}

fn wind_of(wind: F64) -> Weather { Weather { wind } }

// One travel a day for half a year. The part wears by 0.05 s a day, and wind adds its square / 20.
fn half_year(wind_on: fn(Int) -> F64) -> List<Sample> {
  List.filled_by(180, day => {
    wind = wind_on(day)
    Sample {
      time: day * day_ms,
      seconds: 60.0 + 0.05 * F64(day) + wind * wind / 20.0,
      weather: wind_of(wind),
    }
  })
}

test "wind is told from wear, even when the season gets windier and the part jams" {
  var samples = half_year(day => F64(day / 30 + day * 3 % 7))
  for day in 5..180 by 20 { samples[day].seconds += 100.0 }

  allowance = learn(samples, wind_of(5.0))
  expect (allowance.extra_seconds(wind_of(10.0)) - allowance.extra_seconds(wind_of(0.0))).to_fixed(
    1
  ) == "5.0"
  expect allowance.extra_seconds(allowance.usual) == 0.0
  expect allowance.uncertainty([wind_of(2.0)], [wind_of(8.0)]) < 0.1
}

test "a wind that rises in step with time can't be allowed for" {
  expect learn(half_year(day => F64(day) / 18.0), wind_of(5.0))
      .uncertainty([wind_of(2.0)], [wind_of(8.0)])
    > 10.0
}

test "a wind that never changes needs no allowance" {
  expect learn(half_year(_ => 4.0), wind_of(4.0)).uncertainty([wind_of(4.0)], [wind_of(4.0)]) == 0.0
}

// It gets colder, and the colder days are the windier ones. `effect` is what temperature adds.
fn autumn(effect: fn(F64) -> F64) -> Allowance {
  chill = List.filled_by(180, day => F64(day / 12 + day * 5 % 9))
  var samples = half_year(day => chill[day] / 2.0 + F64(day * 3 % 7) / 2.0)
  for day in 0..180 {
    samples[day].weather.temperature = 20.0 - chill[day]
    samples[day].seconds += effect(20.0 - chill[day])
  }

  learn(samples, Weather { wind: 5.0, temperature: 10.0 })
}

fn Allowance.adds(self, wind: F64?, temperature: F64?) -> Text {
  @extra_seconds(Weather { wind, temperature }).to_fixed(2)
}

test "cold and wind that come together are each counted once" {
  allowance = autumn(degrees => -0.2 * degrees)
  expect allowance.adds(15.0, none) == "10.00"
  expect allowance.adds(none, 0.0) == "2.00"
  expect allowance.adds(15.0, 0.0) == "12.00"
}

test "heat may slow a part as well as cold" {
  expect autumn(degrees => (degrees - 10.0).powi(2) / 25.0).adds(none, each(0.0, 20.0)) == "4.00"
}

test "a part may slow abruptly in the cold, and again in the heat" {
  allowance =
    autumn(degrees => if degrees < 4.5 { 6.0 } else if degrees > 14.5 { 3.0 } else { 0.0 })
  expect allowance.adds(none, each(0.0, 4.0)) == "6.00"
  expect allowance.extra_seconds(Weather { temperature: each(5.0, 14.0) }).abs() < 0.01
  expect allowance.adds(none, 15.0) == "3.00"
  expect allowance.adds(15.0, none) == "10.00"
}

test "a part may slow abruptly at two strengths of wind, as well as at two temperatures" {
  var samples = half_year(day => F64(day / 30 + day * 3 % 11))
  for day, edit sample in samples {
    (wind, degrees) = (sample.weather.wind else 0.0, F64(20 - day / 12 - day * 5 % 9))
    sample.weather.temperature = degrees
    sample.seconds += 5.0
      * F64([wind > 4.0, wind > 9.0, degrees < 5.0, degrees > 14.0].count(it => it))
  }

  allowance = learn(samples, Weather { wind: 0.0, temperature: 10.0 })
  expect [4.0, 5.0, 10.0].map(wind => allowance.adds(wind, none)) == ["0.80", "6.25", "15.00"]
  expect allowance.adds(none, each(4.0, 15.0)) == "5.00"
}

test "a smooth effect gets no step" {
  expect autumn(degrees => (degrees - 14.0).powi(2) / 25.0).steps == []
}

fn daily(degrees: fn(F64) -> F64) -> List<Reading> {
  List.filled_by(180, day => Reading { time: day * day_ms, value: degrees(F64(day)) })
}

test "a temperature follows the calendar if it has a season, and no weather of its own" {
  expect follows_calendar(daily(day => 20.0 - day / 9.0))
  expect follows_calendar(daily(day => (10.0 + 10.0 * (day / 58.0).cos()).round()))
  expect not follows_calendar(daily(day => 20.0 - day / 9.0 + 1.5 * day.sin()))
  expect not follows_calendar(daily(day => 20.0 + 0.1 * day.sin()))
  expect not follows_calendar([])
}
