// Judges whether a movement's weeks grow slower, once the allowance for weather has been made.
import ./numbers
import ./spans
import ./travels { Travel, Week, corrected, starting_at, weeks_of }
import ./verdicts { Change, Finding, Judgement, Verdict }
import ./weather { Allowance, Weather }

// The periods that are judged all end now. They are this many weeks, twice that and so on, up to
// the whole record, so that years of steady running can't hide a recent decline.
const shortest_period_weeks = 13

// A period's first and last weeks are compared, this many of each.
pub const compared_weeks = 4

// A finding has to stand out from chance by this many standard deviations.
const sure = 3.0

// It then has to show again among travels in like weather. Fewer can be compared that way, so less
// is asked of them.
const sure_in_like_weather = 2.0

// Like winds are in one band of this many m/s, and like temperatures in one of this many degrees.
const wind_band = 1.0
const temperature_band = 2.0

// The most serious finding of any period. `travels` are those of `weeks`, and have the readings
// that the allowance needs.
pub fn judge(weeks: [Week], travels: [Travel], allowance: Allowance, threshold: F64) -> Judgement {
  spec verdict = result.ordinary.verdict
  claim if verdict is :slowing | :jumped {
    allowance.is_for_wind() and Int(Verdict.unclear) <= Int(result.rough.verdict) <= Int(verdict)
  } else {
    result.rough.verdict == verdict
  }

  claim every it in [verdict, result.rough.verdict] {
    it is not :no_temperature and not (allowance.is_for_wind() and it is :no_wind)
  }

  judged = periods_of(weeks).map(period => judge_period(period, travels, allowance, threshold))
  Judgement {
    ordinary: verdicts.most_serious(judged.map(it => it.ordinary)),
    rough: verdicts.most_serious(judged.map(it => it.rough)),
  }
}

// The whole record comes first.
fn periods_of(weeks: [Week]) -> List<[Week]> {
  var periods: List<[Week]> = [weeks]
  var length = shortest_period_weeks
  while length < weeks.size {
    periods.push(weeks.last_items(length))
    length *= 2
  }

  periods
}

// Gives this verdict to the period that has slowed the most, and is none if none has. The verdict
// already says that a reading is lacking, so only the size of the change is tested.
pub fn if_slower(weeks: [Week], verdict: Verdict, threshold: F64) -> Judgement? {
  claim if result is some(found) {
    found.ordinary.verdict == verdict and found.rough.verdict == verdict
  }

  slower = periods_of(weeks)
    .map(period => change_over(period))
    .filter(change => not change.is_steady(threshold, margin: 0.0))
  if slower.is_empty() { return none }
  Judgement.in_any_wind(verdicts.most_serious(slower.map(change => Finding { verdict, change })))
}

// `weeks` are the period's, and `travels` are the whole record's.
fn judge_period(
  weeks: [Week],
  travels: [Travel],
  allowance: Allowance,
  threshold: F64,
) -> Judgement {
  spec found = result.ordinary.verdict
  claim if found is :slowing | :jumped {
    allowance.is_for_wind() and (result.rough.verdict == found or result.rough.verdict is :unclear)
  } else {
    result.rough.verdict == found
  }

  claim found is not :no_temperature and not (allowance.is_for_wind() and found is :no_wind)

  change = change_over(weeks)
  of_period = starting_at(travels, weeks[0].start())
  (first, last) = (weeks.first_items(compared_weeks), weeks.last_items(compared_weeks))
  margin = sure * allowance.uncertainty(weather_of(first), weather_of(last))
  verdict: Verdict = if change.is_steady(threshold, margin) {
    :steady
  } else if not change.is_slower_by(threshold) or change.growth() <= margin {
    :unclear
  } else if not allowance.is_for_wind() {
    :no_wind
  } else if not rises_steadily(weeks) {
    :erratic
  } else if not rises_in_like_weather(of_period, allowance) {
    :unclear
  } else if is_one_step(weeks) {
    :jumped
  } else {
    :slowing
  }

  ordinary = Finding { verdict, change }
  if verdict.is_naming() and not outgrows_rough_wind(of_period, allowance, threshold) {
    Judgement { ordinary, rough: Finding { ..ordinary, verdict: :unclear } }
  } else {
    Judgement.in_any_wind(ordinary)
  }
}

fn weather_of(weeks: [Week]) -> List<Weather> {
  weeks.flat_map(week => week.travels.map(travel => travel.weather()))
}

pub fn rises_steadily(weeks: [Week]) -> Bool {
  numbers.rise_score([weeks.map(week => week.seconds)]) >= sure
}

// Rough readings make wind's effect look smaller than it is, and what's left over looks like wear.
// So this allows for wind twice.
fn outgrows_rough_wind(travels: [Travel], allowance: Allowance, threshold: F64) -> Bool {
  change_over(weeks_of(corrected(travels, allowance, wind_times: 2.0))).is_slower_by(threshold)
}

// What a curve gets wrong looks like wear as the seasons change. So this does without each curve in
// turn, and compares travels that had about the same reading, corrected only for the other.
fn rises_in_like_weather(travels: [Travel], allowance: Allowance) -> Bool {
  rises_in_bands(corrected(travels, allowance, wind_times: 0.0), it => it.wind, wind_band)
    and (not allowance.is_for_temperature()
      or rises_in_bands(
        corrected(travels, allowance, temperature_times: 0.0),
        it => it.temperature,
        temperature_band,
      ))
}

fn rises_in_bands(travels: [Travel], reading: fn(Travel) -> F64?, width: F64) -> Bool {
  bands =
    travels.group_by(travel => reading(travel).map(value => (value / width).floor())?.to_int())
  series = bands.map((_, alike) => weeks_of(alike).map(week => week.seconds))
  numbers.rise_score(series) >= sure_in_like_weather
}

fn change_over(weeks: [Week]) -> Change {
  (first, last) = (weeks.first_items(compared_weeks), weeks.last_items(compared_weeks))
  Change {
    before: level(first),
    before_time: first[compared_weeks / 2].start(),
    after: level(last),
    after_time: last[compared_weeks / 2].start(),
  }
}

fn level(weeks: [Week]) -> F64 { numbers.middle_mean(weeks.map(week => week.seconds)) }

// Whether two flat levels leave less than half as much unexplained as a straight line does.
fn is_one_step(weeks: [Week]) -> Bool {
  seconds = weeks.map(week => week.seconds)
  days = weeks.map(week => spans.days_between(weeks[0].start(), week.start()))
  line_misses = numbers.line_misses(days, seconds)
  for at in 1..weeks.size {
    if numbers.spread(seconds[..at]) + numbers.spread(seconds[at..]) < line_misses / 2.0 {
      return true
    }
  }

  false
}
