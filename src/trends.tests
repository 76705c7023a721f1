import random
import ./logs { Measure }
import ./samples { day_ms }

// Two travels a day of about a minute, with a second of scatter, and a jam now and then. `wear`
// gives the extra seconds on each day, and `season` the day's usual wind.
fn record(seed: u64, days: Int, wear: fn(F64) -> F64, season: fn(F64) -> F64) -> List<Travel> {
  var rng = random.new(seed), travels = List<Travel>()
  for half_day in 0..days * 2 {
    day = F64(half_day) / 2.0
    wind = season(day) * (0.4 + 1.2 * rng.float())
    jam = if rng.chance(0.02) { 90.0 } else { 0.0 }
    seconds = 60.0 + wear(day) + wind * wind / 15.0 + rng.normal() + jam
    travels.push(Travel { time: half_day * day_ms / 2, seconds, wind })
  }

  travels
}

fn verdict_of(travels: [Travel]) -> Verdict { assess(travels, 0.03).verdict() }

test "a sound part isn't named, whether the seasons get windier or calmer" {
  seed = u64(each(0..10))
  expect verdict_of(record(seed, 300, _ => 0.0, day => 3.0 + day / 40.0)) == :steady
  expect verdict_of(record(seed, 300, _ => 0.0, day => 11.0 - day / 40.0)) == :steady
}

test "wear is found and measured, even when calmer weather makes the times shorter" {
  trend = assess(record(u64(each(0..10)), 300, day => day / 60.0, day => 11.0 - day / 40.0), 0.03)
  expect trend.verdict() == :slowing
  expect trend.judgement.ordinary.change is some(change) and (change.growth() - 4.6).abs() < 1.0
}

test "years of steady running don't hide a recent decline" {
  expect verdict_of(record(1, 1500, day => max(day - 1400.0, 0.0) / 20.0, _ => 5.0)) == :slowing
}

test "a part that has been repaired isn't named" {
  expect verdict_of(record(1, 360, day => if day < 320.0 { day / 30.0 } else { 0.0 }, _ => 5.0))
    == :steady
}

test "a sudden change isn't called gradual, and a recent one isn't passed over" {
  expect verdict_of(record(1, 300, day => if day > 150.0 { 6.0 } else { 0.0 }, _ => 5.0)) == :jumped
  expect verdict_of(record(1, 300, day => if day > 283.0 { 6.0 } else { 0.0 }, _ => 5.0))
    == :erratic
}

test "the threshold decides how much slowing matters" {
  travels = record(1, 300, day => day / 250.0, _ => 5.0)
  expect assess(travels, 0.03).verdict() == :steady
  expect assess(travels, 0.01).verdict() == :slowing
}

test "a verdict needs eight weeks, in three months" {
  expect verdict_of([]) == :too_few
  expect verdict_of(record(1, 59, day => day, _ => 5.0)) == :too_few
  expect verdict_of(record(1, 60, day => day, _ => 5.0)) == :slowing
  expect verdict_of(record(1, 300, day => day, _ => 5.0).filter(it => it.time % (50 * day_ms) == 0))
    == :too_few
}

test "without wind readings, or without recent ones, slowing is mentioned but not named" {
  last_reading = each(-1, 250) * day_ms
  var travels = record(1, 300, day => max(day - 250.0, 0.0) / 5.0, _ => 5.0)
  for edit travel in travels {
    if travel.time > last_reading { travel.wind = none }
  }

  expect verdict_of(travels) == :no_wind
}

test "when wind and time go in step, neither is blamed" {
  (wind_rate, seconds_rate) = each((0.05, 0.05), (-0.05, 0.0))
  travels = List.filled_by(200, day => Travel {
    time: day * day_ms,
    seconds: 60.0 + F64(day) * seconds_rate,
    wind: 10.0 + F64(day) * wind_rate,
  })

  expect verdict_of(travels) == :unclear
}

test "a motor that drops to a low speed above some wind isn't taken for a worn one" {
  var travels = record(u64(each(0..10)), 300, _ => 0.0, day => 3.0 + day / 40.0)
  for edit travel in travels {
    if travel.wind is some(speed) and speed > 10.0 { travel.seconds += 20.0 }
  }

  expect verdict_of(travels) is not :slowing | :jumped
}

test "travels that take no time at all are steady" {
  expect verdict_of(List.filled_by(100, day => Travel {
    time: day * day_ms,
    seconds: 0.0,
    wind: 0.0,
  })) == :steady
}

// The travels from day `first` up to day `end` lose their readings of this measure.
fn without(measure: Measure, take travels: List<Travel>, first: Int, end: Int) -> List<Travel> {
  for edit travel in travels {
    if not (first * day_ms <= travel.time < end * day_ms) { continue }
    match measure {
      :wind => travel.wind = none
      :temperature => travel.temperature = none
    }
  }

  travels
}

test "one reading at the end doesn't hide a decline that came while the wind gauge was dead" {
  travels = record(1, 300, day => max(day - 180.0, 0.0) / 10.0, _ => 5.0)
  expect verdict_of(without(:wind, travels, 180, 299)) == :no_wind
}

test "wherever readings are missing, a part that has got 20% slower is never called steady" {
  (wear_start, wear_days) = (F64(each(30, 120, 200, 270)), each(10.0, 30.0))
  travels = record(1, 300, day => 12.0 * ((day - wear_start) / wear_days).clamp(0.0, 1.0), _ => 5.0)
  first = each(0..12) * 25
  expect verdict_of(without(:wind, travels, first, first + each(24, 74, 124, 299))) != :steady
}

test "missing winds don't get a sound part named, or listed if the weather stays the same" {
  (first, days) = (each(0..12) * 25, each(24, 74, 124))
  windier = record(1, 300, _ => 0.0, day => 3.0 + day / 40.0)
  expect verdict_of(without(:wind, windier, first, first + days)) is not :slowing | :jumped
  expect verdict_of(without(:wind, record(1, 300, _ => 0.0, _ => 5.0), first, first + days))
    == :steady
}

// Wind adds half a second for each m/s, and rises by about 7 m/s between the first and last weeks.
// So a second allowance takes about 3.5 s off the growth.
fn windier_year(wear: fn(Int) -> F64) -> Trend {
  travels = List.filled_by(350, day => {
    wind = F64(day) / 46.0 + F64(day * 3 % 7)
    Travel { time: day * day_ms, seconds: 60.0 + wear(day) + wind / 2.0, wind }
  })

  assess(travels, 0.03)
}

fn both_verdicts(trend: Trend) -> (Verdict, Verdict, Bool) {
  (trend.verdict(), trend.judgement.rough.verdict, trend.judgement.needs_good_wind())
}

test "on rough readings, a change has to reach the threshold with twice the allowance" {
  expect both_verdicts(windier_year(day => F64(day) * 0.016)) == (:slowing, :unclear, true)
  expect both_verdicts(windier_year(day => F64(day) * 0.018)) == (:slowing, :slowing, false)
  expect both_verdicts(windier_year(day => if day > 100 { 5.0 } else { 0.0 }))
    == (:jumped, :unclear, false)
  expect both_verdicts(windier_year(day => if day > 100 { 6.0 } else { 0.0 }))
    == (:jumped, :jumped, false)
}

test "on rough readings, a recent decline can be named when the whole record isn't" {
  trend = windier_year(day => F64(max(day - 170, 0)) * 0.029)
  expect both_verdicts(trend) == (:slowing, :slowing, false)
  expect trend.judgement.ordinary.change is some(whole)
    and trend.judgement.rough.change is some(recent)
    and whole.before_time < recent.before_time
}

// Adds a temperature that goes from `first` to `last` over 300 days, with a few degrees of scatter.
// Each degree of cold adds 0.3 s.
fn with_season(take travels: List<Travel>, first: F64, last: F64) -> List<Travel> {
  var rng = random.new(99)
  for edit travel in travels {
    degrees = first + (last - first) * F64(travel.time) / F64(300 * day_ms) + 3.0 * rng.normal()
    travel.temperature = degrees
    travel.seconds += 0.3 * (10.0 - degrees)
  }

  travels
}

fn seasonal_verdict(travels: [Travel]) -> Verdict {
  assess(travels, 0.03, has_thermometer: true).verdict()
}

test "cold doesn't pass for wear, nor does warming hide it, whatever the wind does" {
  (seed, wind_rate) = (u64(each(0..4)), each(-0.02, 0.0, 0.02))
  autumn = with_season(record(seed, 300, _ => 0.0, day => 7.0 + wind_rate * day), 20.0, 0.0)
  expect (verdict_of(autumn), seasonal_verdict(autumn)) == (:slowing, :steady)

  spring =
    with_season(record(seed, 300, day => day / 60.0, day => 7.0 + wind_rate * day), 0.0, 20.0)
  expect (verdict_of(spring), seasonal_verdict(spring)) == (:steady, :slowing)
}

test "with no temperatures, only a naming changes" {
  expect seasonal_verdict(record(1, 300, day => day / 60.0, _ => 5.0)) == :no_temperature
  expect seasonal_verdict(record(1, 300, day => if day > 150.0 { 6.0 } else { 0.0 }, _ => 5.0))
    == :no_temperature
  expect seasonal_verdict(record(1, 300, day => if day > 283.0 { 6.0 } else { 0.0 }, _ => 5.0))
    == :erratic
  expect seasonal_verdict(record(1, 300, _ => 0.0, _ => 5.0)) == :steady
  expect seasonal_verdict(without(:wind, record(1, 300, day => day / 60.0, _ => 5.0), 0, 300))
    == :no_wind
}

test "with no winds, temperature is still allowed for" {
  (first, last) = each((20.0, 0.0), (0.0, 20.0))
  windless = without(:wind, with_season(record(1, 300, _ => 0.0, _ => 3.0), first, last), 0, 300)
  expect seasonal_verdict(windless) == :steady
  expect seasonal_verdict(windless.map(it => Travel {
    ..it,
    seconds: it.seconds + F64(it.time / day_ms) / 60.0,
  })) == :no_wind
}

test "temperature is allowed for if half of the travels that have a wind have one too" {
  worn = without(:wind, with_season(record(1, 300, day => day / 30.0, _ => 5.0), 20.0, 0.0), 0, 100)
  half = assess(without(:temperature, worn, 0, 200), 0.03, has_thermometer: true)
  expect (half.verdict(), half.compared.size) == (:slowing, 200)

  fewer = assess(without(:temperature, worn, 0, 201), 0.03, has_thermometer: true)
  expect (fewer.verdict(), fewer.compared.size) == (:no_temperature, 400)
}

test "temperature is only allowed for if one of the last four weeks' travels has a reading" {
  worn = with_season(record(1, 300, day => day / 30.0, _ => 5.0), 20.0, 0.0)
  expect seasonal_verdict(without(:temperature, worn, 272, 300)) == :slowing
  expect seasonal_verdict(without(:temperature, worn, 271, 300)) == :no_temperature
}

test "one reading at the end doesn't hide a decline that came while the thermometer was dead" {
  worn = with_season(record(1, 300, day => max(day - 180.0, 0.0) / 10.0, _ => 5.0), 10.0, 10.0)
  patchy = without(:temperature, worn, 180, 299)
  expect seasonal_verdict(patchy) == :no_temperature
  expect seasonal_verdict(without(:wind, patchy, 50, 70)) == :no_temperature
  expect seasonal_verdict(without(:wind, patchy, 180, 299)) == :no_wind
  expect seasonal_verdict(without(:wind, patchy, 0, 300)) == :no_wind
}

test "weeks that lack one kind of reading are still corrected for the other" {
  colder = with_season(record(1, 300, _ => 0.0, _ => 5.0), 20.0, 0.0)
  expect seasonal_verdict(without(:wind, colder, 200, 299)) == :steady

  windier = with_season(record(1, 300, _ => 0.0, day => 3.0 + day / 40.0), 10.0, 10.0)
  expect seasonal_verdict(without(:temperature, windier, 200, 299)) == :steady
}

test "wherever temperatures are missing, cold gets no part named, and 20% of wear isn't passed over" {
  first = each(0..12) * 25
  end = first + each(24, 74, 124, 299)
  sound = with_season(record(1, 300, _ => 0.0, _ => 5.0), 20.0, 0.0)
  expect seasonal_verdict(without(:temperature, sound, first, end)) is not :slowing | :jumped

  worn = with_season(record(1, 300, day => day / 25.0, _ => 5.0), 0.0, 20.0)
  expect seasonal_verdict(without(:temperature, worn, first, end)) != :steady
}

test "a part that slows abruptly below 5 °C isn't named for it, and its wear still is" {
  (seed, (first, last)) = (u64(each(0..4)), each((20.0, 0.0), (0.0, 20.0)))
  (wear_a_day, verdict) = each((0.0, Verdict.steady), (0.015, :slowing))
  var travels = with_season(record(seed, 300, day => wear_a_day * day, _ => 5.0), first, last)
  for edit travel in travels {
    if travel.temperature is some(degrees) and degrees < 5.0 { travel.seconds += 12.0 }
  }

  expect seasonal_verdict(travels) == verdict
}

// Each degree adds 0.3 s within a month. But each month is 10 °C colder than the last, and takes a
// second longer than that accounts for. No two months share a temperature, so nothing says whether
// the curve is wrong or the part is worn.
test "a part is only named if it's also slower in like temperatures" {
  travels = List.filled_by(118, day => {
    month = F64([31, 59, 90].count(first => day >= first))
    degrees = 30.0 - 10.0 * month + F64(day * 3 % 7)
    Travel {
      time: day * day_ms,
      seconds: 70.0 - 0.3 * degrees + month,
      wind: F64(day % 2),
      temperature: degrees,
    }
  })

  expect seasonal_verdict(travels) == :unclear
}

test "odd weather gives a verdict with real figures, and no sound part is named" (
  picks: [u8; 12],
  gap: u8,
) {
  travels = List.filled_by(40, at => {
    pick = Int(picks[at * at % 12]) + at / 10
    Travel {
      time: at / 2 * (5 + Int(gap)) * day_ms,
      seconds: if at == Int(picks[0]) { 200.0 } else { 60.0 },
      wind: [0.0, 150.0, 4.0, none][pick % 4],
      temperature: [-90.0, 120.0, -0.0, 0.0, none][pick % 5],
    }
  })

  trend = assess(travels, 0.03, has_thermometer: true)
  expect trend.verdict() is not :slowing | :jumped
  expect trend.compared.all(it => it.in_usual_weather().is_finite())
}

// Thirty weeks of a short movement, as a whole-second clock logs it. `seconds` gives the true time,
// from the share of the record that has passed and the wind, which calms.
fn in_whole_seconds(seconds: fn(F64, F64) -> F64) -> List<Travel> {
  count = 30 * 42
  List.filled_by(count, index => {
    age = F64(index) / F64(count)
    wind = 8.0 - 6.0 * age + F64(index % 7)
    jam = if index % 50 == 0 { 20.0 } else { 0.0 }

    // The starts are spread evenly over the clock's second.
    start = F64(index * 618 % 1000) / 1000.0
    Travel {
      time: 4 * day_ms + index * day_ms / 6,
      seconds: (start + seconds(age, wind) + jam).floor(),
      wind,
    }
  })
}

test "a whole-second clock changes neither whether a short movement is named, nor its figures" {
  when_new = each(2.0, 3.0, 8.0, 29.0) + each(0.0, 0.2, 0.4, 0.6, 0.8)
  (wear, wind_share) = (each(0.0, 0.015, 0.1), each(0.0, 0.01))
  trend = assess(
    in_whole_seconds((age, wind) => when_new * (1.0 + wear * age + wind_share * (wind - 8.0))),
    0.03,
  )
  expect (trend.verdict() is :slowing) == (wear > 0.03) and trend.verdict() is not :jumped

  // The middle of the first four weeks is a fifteenth of the way through.
  change = trend.judgement.ordinary.change else panic("there are travels enough")
  expect (change.before - when_new * (1.0 + wear / 15.0)).abs() < 0.1
  if change.after <= 30.0 {
    expect (change.after - when_new * (1.0 + wear * 14.0 / 15.0)).abs() < 0.1
  }
}

test "with exact readings, a step at any whole m/s is allowed for, on top of wind's smooth effect" {
  set_time_limit(120s)
  (step, step_seconds) = (F64(each(2..=13)), each(5.0, 20.0))
  ((first, last), wear) = (each((3.0, 11.0), (11.0, 3.0)), each(0.0, 6.0))
  var travels =
    record(1, 300, day => wear * day / 300.0, day => first + (last - first) * day / 300.0)
  for edit travel in travels {
    if travel.wind is some(speed) and speed > step { travel.seconds += step_seconds }
  }

  trend = assess(travels, 0.03)
  expect trend.verdict() == (if wear > 0.0 { Verdict.slowing } else { :steady })
  expect trend.judgement.ordinary.change is some(change)
    and (change.growth() - 0.9 * wear).abs() < 1.0
}

test "missing readings never clear a part that the remaining ones would name" {
  set_time_limit(120s)

  // The weather eases by about as much as the part wears, whether that's gradually or all at once.
  is_sudden = each(false, true)
  calming = record(
    1,
    300,
    day => if not is_sudden { day / 50.0 } else if day > 100.0 { 4.0 } else { 0.0 },
    day => 11.0 - day / 40.0,
  )
  worn = with_season(calming, 0.0, 20.0)
  gaps = [(0, 0), (0, 160), (60, 230), (200, 300), (260, 300)]
  (no_winds, no_temperatures) = (each(gaps), each(gaps))
  travels = without(
    :temperature,
    without(:wind, worn, no_winds.0, no_winds.1),
    no_temperatures.0,
    no_temperatures.1,
  )

  measured = travels.filter(it => it.wind is not none and it.temperature is not none)
  alone = assess(measured, 0.03, has_thermometer: true)
  trend = assess(travels, 0.03, has_thermometer: true)
  if alone.verdict() is :slowing | :jumped {
    expect trend.verdict() is not :too_few | :steady
      and trend.judgement.rough.verdict is not :too_few | :steady
  }
}

test "a part that its measured travels name has their figures, unless it's slower as logged too" {
  (wear_a_day, is_slower_as_logged) = each((0.02, false), (0.06, true))
  worn = record(1, 300, day => wear_a_day * day, day => 11.0 - day / 40.0)
  trend = assess(without(:wind, worn, 200, 300), 0.03)
  expect trend.verdict() == :no_wind and trend.compared.size == worn.size

  source = if is_slower_as_logged { without(:wind, worn, 0, 300) } else { worn[..400] }
  expect trend.judgement.ordinary.change == assess(source, 0.03).judgement.ordinary.change
}

// One travel a day from Thursday 1 January. The deck takes 70 s until Friday 1 May, and then wears
// from 60 s by 9 s in ten weeks.
fn repaired_in_may(days: Int) -> List<Travel> {
  List.filled_by(days, day => Travel {
    time: day * day_ms,
    seconds: if day < 120 { 70.0 } else { 60.0 + 9.0 * F64(day - 120) / 69.0 },
    wind: F64(3 + day * 3 % 7),
  })
}

test "fast wear after a repair is named, once it has eight weeks in three months" {
  trend = assess(repaired_in_may(190), 0.03)
  expect trend.verdict() == :slowing
  expect trend.judgement.ordinary.change is some(change)
    and (100.0 * change.growth() / change.before).to_fixed(1) == "10.4"
  expect verdict_of(repaired_in_may(181)) is not :slowing | :jumped
}

// Four travels a day with little scatter, in a wind that calms. `wear` gives each day's extra
// seconds.
fn calming_year(wear: fn(Int) -> F64) -> List<Travel> {
  var rng = random.new(1)
  List.filled_by(4 * 330, index => {
    (day, wind) = (index / 4, (9.0 - F64(index) / 300.0) * (0.4 + 1.2 * rng.float()))
    jam = if index % 101 == 50 { 90.0 } else { 0.0 }
    seconds = 60.0 + wear(day) + wind * wind / 15.0 + 0.2 * rng.normal() + jam
    Travel { time: index * day_ms / 4, seconds, wind }
  })
}

// What a part did before its last repair.
type Past = slow | a_little_slow | wearing | repaired_before

fn Past.extra_seconds(self, days_before: Int) -> F64 {
  match self {
    :slow => 10.0
    :a_little_slow => 3.0
    :wearing => 8.0 - F64(days_before) / 12.0
    :repaired_before => if days_before > 70 { 20.0 } else { 8.0 - F64(days_before) / 10.0 }
  }
}

test "whenever a part was repaired, and whatever came before, its wear is judged as if from there" {
  set_time_limit(120s)
  (past, repair, wear) = (each(Past.all), each(20, 100, 165, 223, 255), each(4.0, 12.0))
  travels = calming_year(day => if day < repair {
    past.extra_seconds(repair - day)
  } else {
    wear * F64(day - repair) / F64(330 - repair)
  })

  (trend, since) = (assess(travels, 0.03), assess(travels[4 * repair..], 0.03))
  expect (trend.verdict(), since.verdict()) == (:slowing, :slowing)
  expect trend.judgement.ordinary.change == since.judgement.ordinary.change
  expect trend.judgement.rough.change == since.judgement.rough.change
}

test "a repaired part that stays level isn't named, even if it's slower than when it was new" {
  set_time_limit(120s)
  (past, repair) = (each(Past.all), each(20, 100, 165, 223, 280, 305))
  travels = calming_year(day => if day < repair { past.extra_seconds(repair - day) } else { 0.0 })
  expect verdict_of(travels) is not :slowing | :jumped
}

test "a part that's level since its last repair isn't named, even if an earlier one was larger" {
  travels = calming_year(day => if day < 100 {
    F64(day) / 5.0
  } else if day < 300 {
    F64(day - 100) / 16.0
  } else {
    8.5
  })

  expect verdict_of(travels) == :erratic
}

test "a bad fortnight neither hides wear after a repair, nor passes for a repair of a worn part" {
  (first, before_repair) = (each(200, 290), each(0.0, 10.0))
  travels = calming_year(day => {
    wear = if day < 120 { before_repair } else { F64(day - 120) / 40.0 }
    if first <= day < first + 14 { wear + 20.0 } else { wear }
  })

  expect verdict_of(travels) == :slowing
}

test "missing readings don't clear a part that wears after a repair, nor get it named" {
  travels = calming_year(day => if day < 120 { 10.0 } else { F64(day - 120) / 40.0 })
  (first, end) = each((280, 330), (0, 200))
  expect verdict_of(without(:wind, travels, first, end)) == :no_wind
}

test "any times at all give a verdict" (levels: List<(u8, u8)>) {
  var travels = List<Travel>(), day = 0
  for (days, seconds) in levels.first_items(12) {
    for _ in 0..Int(days) % 50 {
      travels.push(Travel {
        time: day / 2 * 3 * day_ms,
        seconds: F64(seconds % 8 + u8(day % 3 / 2)),
        wind: F64(day % 5),
      })

      day += 1
    }
  }

  trend = assess(travels, 0.03)
  expect (trend.judgement.ordinary.change is none) == (trend.verdict() is :too_few)
}
