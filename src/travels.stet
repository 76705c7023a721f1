// One movement's full travels, and the weeks that they fall in.
import ./clock
import ./numbers
import ./spans { Instant }
import ./weather { Allowance, Weather }

pub const week_ms = 7 * 86_400_000

// `seconds` is as logged, and `allowed` is how much of that has been put down to the weather.
pub data Travel {
  time: Instant,
  seconds: F64,
  wind: F64?,
  temperature: F64? = none,
  allowed: F64 = 0.0,
}

// Each week counts once however busy it was, since the travels of one spell of weather are alike.
pub data Week { seconds: F64, travels: List<Travel> }

pub fn Travel.weather(self) -> Weather { Weather { wind: @wind, temperature: @temperature } }

pub fn Travel.in_usual_weather(self) -> F64 { @seconds - @allowed }

// The time of its first travel.
pub fn Week.start(self) -> Instant { @travels[0].time }

// Weeks begin on Monday, and 1970 began on a Thursday.
pub fn week_number(time: Instant) -> Int { (time + 3 * 86_400_000).floor_div(week_ms) }

pub fn weeks_of(travels: [Travel]) -> List<Week> {
  travels
    .chunks_by(travel => week_number(travel.time))
    .map(week => Week { seconds: typical_seconds(week), travels: week })
}

// The travel time of a week or a month, in the usual weather and without its jams.
pub fn typical_seconds(travels: [Travel]) -> F64 {
  reach = if clock.is_coarse(travels.map(it => it.seconds)) { clock.rounding_reach } else { 0.0 }
  numbers.middle_mean(travels.map(it => it.in_usual_weather()), reach)
}

pub fn starting_at(travels: [Travel], time: Instant) -> [Travel] {
  travels[travels.partition_point(travel => travel.time < time)..]
}

// Makes each allowance this many times, in place of any that was made before.
pub fn corrected(
  travels: [Travel],
  allowance: Allowance,
  wind_times: F64 = 1.0,
  temperature_times: F64 = 1.0,
) -> List<Travel> {
  travels.map(it => Travel {
    ..it,
    allowed: wind_times * allowance.extra_seconds(Weather { wind: it.wind })
      + temperature_times * allowance.extra_seconds(Weather { temperature: it.temperature }),
  })
}
