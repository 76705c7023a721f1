// Decides whether one movement's full travels are getting slower.
import ./logs { Reading }
import ./numbers
import ./repairs
import ./spans
import ./travels { Travel, Week, corrected, starting_at, week_ms, week_number, weeks_of }
import ./verdicts { Change, Finding, Judgement, Verdict }
import ./weather { Allowance, Sample, Weather }

// No verdict is given on less than this.
pub const least_weeks = 8
pub const least_months = 3

// The periods that are judged all end now. They are this many weeks, twice that and so on, up to
// the whole record, so that years of steady running can't hide a recent decline.
const shortest_period_weeks = 13

// A period's first and last weeks are compared, this many of each.
const compared_weeks = 4

// A finding has to stand out from chance by this many standard deviations.
const sure = 3.0

// It then has to show again among travels in like weather. Fewer can be compared that way, so less
// is asked of them.
const sure_in_like_weather = 2.0

// Like winds are in one band of this many m/s, and like temperatures in one of this many degrees.
const wind_band = 1.0
const temperature_band = 2.0

// `compared` has the travels that the verdict rests on, with the allowance made.
// `has_temperatures` says whether enough of the travels have one.
pub data Trend {
  judgement: Judgement,
  allowance: Allowance,
  compared: List<Travel>,
  has_temperatures: Bool,
}

fn has_readings(travel: Travel, has_thermometer: Bool) -> Bool {
  travel.wind is not none and (travel.temperature is not none or not has_thermometer)
}

pub fn Trend.verdict(self) -> Verdict { @judgement.ordinary.verdict }

pub fn Trend.verdict_text(self) -> Str {
  if @verdict() is :unclear and @has_temperatures {
    "can't be told apart from the weather"
  } else {
    @verdict().text
  }
}

// `travels` are in order of time. `threshold` is the least slowing that matters, such as 0.03.
// `has_thermometer` says whether the bridge has any temperature reading, even if no travel does.
pub fn assess(travels: [Travel], threshold: F64, has_thermometer: Bool = false) -> Trend {
  spec verdict = result.judgement.ordinary.verdict
  spec rough_verdict = result.judgement.rough.verdict

  // A part is never named without allowing for wind, and for temperature if its bridge reads that.
  claim if verdict is :slowing | :jumped {
    result.allowance.is_for_wind() and result.allowance.is_for_temperature() == has_thermometer
  }

  // A bridge with no thermometer is judged without temperature.
  claim has_thermometer or not (result.has_temperatures or verdict is :no_temperature)

  // Taking the readings as rough never makes a verdict more serious. It only changes a naming, or
  // what would be one if the temperature were known, and leaves that movement on a list.
  claim Int(rough_verdict) <= Int(verdict)
  claim rough_verdict == verdict
    or (verdict is :slowing | :jumped | :no_temperature and rough_verdict is not :too_few | :steady)

  // The monthly table has no travel that wasn't given.
  claim every travel in result.compared { travels.any(given => given.time == travel.time) }

  var trend = judge_record(travels, threshold, has_thermometer)
  if trend.verdict() is :too_few { return trend }
  lack = trend.lack(has_thermometer)

  // Without an allowance, a change in the weather can hide wear that the measured travels show.
  if trend.verdict() is :steady and lack is some(lacking) {
    measured = travels.filter(it => has_readings(it, has_thermometer))
    if measured.size < travels.size {
      alone = assess(measured, threshold, has_thermometer)
      if alone.verdict().is_naming() { trend.judgement = alone.judgement.with_verdict(lacking) }
    }
  }

  // The times before a repair hide the wear after it, so the rest is judged as a record of its own.
  is_named = trend.verdict().is_naming()
  repair =
    repairs.find(weeks_of(trend.compared), threshold, only_beyond_doubt: is_named) else return trend
  var since = assess(starting_at(travels, repair), threshold, has_thermometer)
  if since.verdict().is_naming() and lack is some(lacking) {
    since.judgement = since.judgement.with_verdict(lacking)
  }

  if since.verdict().is_naming() or (since.verdict().is_listed() and trend.verdict() is :steady) {
    trend.judgement = since.judgement
  } else if is_named
      and not rises_steadily(
        repairs.weeks_since_last(starting_at(trend.compared, repair), threshold)
      ) {
    // It's slower than it once was, but it's no longer slowing.
    trend.judgement = trend.judgement.with_verdict(:erratic)
  }

  trend
}

// The verdict that stands in for a naming, if an allowance wasn't made.
fn Trend.lack(self, has_thermometer: Bool) -> Verdict? {
  if not @allowance.is_for_wind() { return :no_wind }
  if @allowance.is_for_temperature() != has_thermometer { :no_temperature } else { none }
}

// Judges the travels as one record, with one allowance.
fn judge_record(travels: [Travel], threshold: F64, has_thermometer: Bool) -> Trend {
  claim every travel in result.compared { travels.any(given => given.time == travel.time) }

  if not is_enough(travels) {
    return Trend {
      judgement: Judgement.in_any_wind(Finding { verdict: :too_few, change: none }),
      allowance: weather.no_allowance(),
      compared: travels,
      has_temperatures: false,
    }
  }

  with_wind = travels.filter(it => it.wind is not none)
  for_wind = is_usable(travels, with_wind)
  kept = if for_wind { with_wind } else { travels }
  with_temperature = kept.filter(it => has_thermometer and it.temperature is not none)
  has_temperatures = is_usable(kept, with_temperature)
  for_temperature = has_temperatures
    and not weather.follows_calendar(with_temperature.filter_map(it => Reading {
      time: it.time,
      value: try it.temperature,
    }))

  chosen = if for_temperature { with_temperature } else { kept }
  allowance = learn(chosen, for_wind, for_temperature)
  compared = corrected(chosen, allowance)
  var weeks = weeks_of(compared)
  var judgement = judge_periods(weeks, chosen, allowance, threshold)

  // The part may have slowed in weeks that have no temperatures at all, or in those with no winds.
  if judgement.ordinary.verdict is :steady and chosen.size < kept.size {
    weeks = with_unmeasured(weeks, kept, allowance)
    lacking: Verdict = if allowance.is_for_wind() { :no_temperature } else { :no_wind }
    judgement = if_slower(weeks, lacking, threshold) else judgement
  }

  if judgement.ordinary.verdict is :steady and kept.size < travels.size {
    weeks = with_unmeasured(weeks, travels, allowance)
    judgement = if_slower(weeks, :no_wind, threshold) else judgement
  }

  if has_temperatures and not for_temperature {
    // The season could have caused any change, or hidden one.
    judgement = Judgement.in_any_wind(judgement.ordinary).with_verdict(:unclear)
  } else if has_thermometer and not has_temperatures {
    judgement = judgement.without_naming(:no_temperature)
  }

  Trend { judgement, allowance, compared, has_temperatures }
}

fn judge_periods(
  weeks: [Week],
  travels: [Travel],
  allowance: Allowance,
  threshold: F64,
) -> Judgement {
  spec verdict = result.ordinary.verdict
  claim if verdict is :slowing | :jumped {
    allowance.is_for_wind() and Int(Verdict.unclear) <= Int(result.rough.verdict) <= Int(verdict)
  } else {
    result.rough.verdict == verdict
  }

  claim every it in [verdict, result.rough.verdict] {
    it is not :no_temperature and not (allowance.is_for_wind() and it is :no_wind)
  }

  judged = periods_of(weeks).map(period => judge(period, travels, allowance, threshold))
  Judgement {
    ordinary: verdicts.most_serious(judged.map(it => it.ordinary)),
    rough: verdicts.most_serious(judged.map(it => it.rough)),
  }
}

// The whole record comes first.
fn periods_of(weeks: [Week]) -> List<[Week]> {
  var periods: List<[Week]> = [weeks]
  var length = shortest_period_weeks
  while length < weeks.size {
    periods.push(weeks.last_items(length))
    length *= 2
  }

  periods
}

// Gives this verdict to the period that has slowed the most, and is none if none has. The verdict
// already says that a reading is lacking, so only the size of the change is tested.
fn if_slower(weeks: [Week], verdict: Verdict, threshold: F64) -> Judgement? {
  claim if result is some(found) {
    found.ordinary.verdict == verdict and found.rough.verdict == verdict
  }

  slower = periods_of(weeks)
    .map(period => change_over(period))
    .filter(change => not change.is_steady(threshold, margin: 0.0))
  if slower.is_empty() { return none }
  Judgement.in_any_wind(verdicts.most_serious(slower.map(change => Finding { verdict, change })))
}

fn is_enough(travels: [Travel]) -> Bool {
  travels.chunks_by(travel => week_number(travel.time)).size >= least_weeks
    and travels.chunks_by(travel => spans.month_of(travel.time)).size >= least_months
}

// If the readings miss much of the record, or its latest weeks, leaving out the travels that have
// none could hide a decline. Then all are compared as they are.
fn is_usable(travels: [Travel], measured: [Travel]) -> Bool {
  is_enough(measured)
    and measured.size * 2 >= travels.size
    and travels[travels.size - 1].time - measured[measured.size - 1].time
      <= compared_weeks * week_ms
}

fn learn(travels: [Travel], for_wind: Bool, for_temperature: Bool) -> Allowance {
  var usual = Weather {}
  if for_wind {
    usual.wind = numbers.percentile(travels.filter_map(it => it.wind), 50)
  }

  if for_temperature {
    usual.temperature = numbers.percentile(travels.filter_map(it => it.temperature), 50)
  }

  weather.learn(
    travels.map(it => Sample { time: it.time, seconds: it.seconds, weather: it.weather() }),
    usual,
  )
}

// Adds the weeks in which none of the travels was compared, corrected for what readings they have.
fn with_unmeasured(measured: [Week], travels: [Travel], allowance: Allowance) -> List<Week> {
  known = Set.of(measured.map(week => week_number(week.start())))
  unmeasured =
    weeks_of(corrected(travels, allowance)).filter(week => not known.has(week_number(week.start())))
  (measured + unmeasured).sorted_by(week => week.start())
}

// `weeks` are the period's, with the allowance made. `travels` are the whole record's, as logged,
// and have the readings that it needs.
fn judge(weeks: [Week], travels: [Travel], allowance: Allowance, threshold: F64) -> Judgement {
  change = change_over(weeks)
  of_period = starting_at(travels, weeks[0].start())
  (first, last) = (weeks.first_items(compared_weeks), weeks.last_items(compared_weeks))
  margin = sure * allowance.uncertainty(weather_of(first), weather_of(last))
  verdict: Verdict = if change.is_steady(threshold, margin) {
    :steady
  } else if not change.is_slower_by(threshold) or change.growth() <= margin {
    :unclear
  } else if not allowance.is_for_wind() {
    :no_wind
  } else if not rises_steadily(weeks) {
    :erratic
  } else if not rises_in_like_weather(of_period, allowance) {
    :unclear
  } else if is_one_step(weeks) {
    :jumped
  } else {
    :slowing
  }

  ordinary = Finding { verdict, change }
  if verdict.is_naming() and not outgrows_rough_wind(of_period, allowance, threshold) {
    Judgement { ordinary, rough: Finding { ..ordinary, verdict: :unclear } }
  } else {
    Judgement.in_any_wind(ordinary)
  }
}

fn weather_of(weeks: [Week]) -> List<Weather> {
  weeks.flat_map(week => week.travels.map(travel => travel.weather()))
}

fn rises_steadily(weeks: [Week]) -> Bool {
  numbers.rise_score([weeks.map(week => week.seconds)]) >= sure
}

// Rough readings make wind's effect look smaller than it is, and what's left over looks like wear.
// So this allows for wind twice.
fn outgrows_rough_wind(travels: [Travel], allowance: Allowance, threshold: F64) -> Bool {
  change_over(weeks_of(corrected(travels, allowance, wind_times: 2.0))).is_slower_by(threshold)
}

// What a curve gets wrong looks like wear as the seasons change. So this does without each curve in
// turn, and compares travels that had about the same reading, corrected only for the other.
fn rises_in_like_weather(travels: [Travel], allowance: Allowance) -> Bool {
  rises_in_bands(corrected(travels, allowance, wind_times: 0.0), it => it.wind, wind_band)
    and (not allowance.is_for_temperature()
      or rises_in_bands(
        corrected(travels, allowance, temperature_times: 0.0),
        it => it.temperature,
        temperature_band,
      ))
}

fn rises_in_bands(travels: [Travel], reading: fn(Travel) -> F64?, width: F64) -> Bool {
  bands =
    travels.group_by(travel => reading(travel).map(value => (value / width).floor())?.to_int())
  series = bands.map((_, alike) => weeks_of(alike).map(week => week.seconds))
  numbers.rise_score(series) >= sure_in_like_weather
}

fn change_over(weeks: [Week]) -> Change {
  (first, last) = (weeks.first_items(compared_weeks), weeks.last_items(compared_weeks))
  Change {
    before: level(first),
    before_time: first[compared_weeks / 2].start(),
    after: level(last),
    after_time: last[compared_weeks / 2].start(),
  }
}

fn level(weeks: [Week]) -> F64 { numbers.middle_mean(weeks.map(week => week.seconds)) }

// Whether two flat levels leave less than half as much unexplained as a straight line does.
fn is_one_step(weeks: [Week]) -> Bool {
  seconds = weeks.map(week => week.seconds)
  days = weeks.map(week => spans.days_between(weeks[0].start(), week.start()))
  line_misses = numbers.line_misses(days, seconds)
  for at in 1..weeks.size {
    if numbers.spread(seconds[..at]) + numbers.spread(seconds[at..]) < line_misses / 2.0 {
      return true
    }
  }

  false
}
