const day_ms = 86_400_000

fn speed(time: Int) -> F64? {
  speed_at([Reading { time: 0, value: 1.0 }, Reading { time: 1000, value: 2.0 }], time)
}

test "the nearest reading within an hour gives the wind" {
  expect speed(each(-3_600_000, 0, 500)) == 1.0
  expect speed(501) == 2.0
  expect speed(each(-3_600_001, 3_601_001)) == none
  expect speed_at([], 0) == none
}

// One travel a day for half a year. The part wears by 0.05 s a day, and wind adds its square / 20.
fn half_year(wind_on: fn(Int) -> F64) -> List<Sample> {
  List.filled_by(180, day => {
    wind = wind_on(day)
    Sample { time: day * day_ms, seconds: 60.0 + 0.05 * F64(day) + wind * wind / 20.0, wind }
  })
}

test "wind is told from wear, even when the season gets windier and the part jams" {
  var samples = half_year(day => F64(day / 30 + day * 3 % 7))
  for day in 5..180 by 20 { samples[day].seconds += 100.0 }

  allowance = learn(samples)
  expect (allowance.extra_seconds(10.0) - allowance.extra_seconds(0.0)).to_fixed(1) == "5.0"
  expect allowance.extra_seconds(allowance.usual_wind) == 0.0
  expect allowance.uncertainty([2.0], [8.0]) < 0.1
}

test "a wind that rises in step with time can't be allowed for" {
  expect learn(half_year(day => F64(day) / 18.0)).uncertainty([2.0], [8.0]) > 10.0
}

test "a wind that never changes needs no allowance" {
  expect learn(half_year(_ => 4.0)).uncertainty([4.0], [4.0]) == 0.0
}
