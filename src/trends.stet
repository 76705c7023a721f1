// Decides whether one movement's full travels are getting slower.
import ./logs { Reading }
import ./numbers
import ./periods
import ./repairs
import ./spans
import ./travels { Travel, Week, corrected, starting_at, week_ms, week_number, weeks_of }
import ./verdicts { Finding, Judgement, Verdict }
import ./weather { Allowance, Sample, Weather }

// No verdict is given on less than this.
pub const least_weeks = 8
pub const least_months = 3

// `compared` has the travels that the verdict rests on, with the allowance made.
// `has_temperatures` says whether enough of the travels have one.
pub data Trend {
  judgement: Judgement,
  allowance: Allowance,
  compared: List<Travel>,
  has_temperatures: Bool,
}

fn has_readings(travel: Travel, has_thermometer: Bool) -> Bool {
  travel.wind is not none and (travel.temperature is not none or not has_thermometer)
}

pub fn Trend.verdict(self) -> Verdict { @judgement.ordinary.verdict }

pub fn Trend.verdict_text(self) -> Str {
  if @verdict() is :unclear and @has_temperatures {
    "can't be told apart from the weather"
  } else {
    @verdict().text
  }
}

// `travels` are in order of time. `threshold` is the least slowing that matters, such as 0.03.
// `has_thermometer` says whether the bridge has any temperature reading, even if no travel does.
pub fn assess(travels: [Travel], threshold: F64, has_thermometer: Bool = false) -> Trend {
  spec verdict = result.judgement.ordinary.verdict
  spec rough_verdict = result.judgement.rough.verdict

  // A part is never named without allowing for wind, and for temperature if its bridge reads that.
  claim if verdict is :slowing | :jumped {
    result.allowance.is_for_wind() and result.allowance.is_for_temperature() == has_thermometer
  }

  // A bridge with no thermometer is judged without temperature.
  claim has_thermometer or not (result.has_temperatures or verdict is :no_temperature)

  // Taking the readings as rough never makes a verdict more serious. It only changes a naming, or
  // what would be one if the temperature were known, and leaves that movement on a list.
  claim Int(rough_verdict) <= Int(verdict)
  claim rough_verdict == verdict
    or (verdict is :slowing | :jumped | :no_temperature and rough_verdict is not :too_few | :steady)

  // The monthly table has no travel that wasn't given.
  claim every travel in result.compared { travels.any(given => given.time == travel.time) }

  var trend = judge_record(travels, threshold, has_thermometer)
  if trend.verdict() is :too_few { return trend }
  lack = trend.lack(has_thermometer)

  // Without an allowance, a change in the weather can hide wear that the measured travels show.
  if trend.verdict() is :steady and lack is some(lacking) {
    measured = travels.filter(it => has_readings(it, has_thermometer))
    if measured.size < travels.size {
      alone = assess(measured, threshold, has_thermometer)
      if alone.verdict().is_naming() { trend.judgement = alone.judgement.with_verdict(lacking) }
    }
  }

  // The times before a repair hide the wear after it, so the rest is judged as a record of its own.
  is_named = trend.verdict().is_naming()
  repair =
    repairs.find(weeks_of(trend.compared), threshold, only_beyond_doubt: is_named) else return trend
  var since = assess(starting_at(travels, repair), threshold, has_thermometer)
  if since.verdict().is_naming() and lack is some(lacking) {
    since.judgement = since.judgement.with_verdict(lacking)
  }

  if since.verdict().is_naming() or (since.verdict().is_listed() and trend.verdict() is :steady) {
    trend.judgement = since.judgement
  } else if is_named
      and not periods.rises_steadily(
        repairs.weeks_since_last(starting_at(trend.compared, repair), threshold)
      ) {
    // It's slower than it once was, but it's no longer slowing.
    trend.judgement = trend.judgement.with_verdict(:erratic)
  }

  trend
}

// The verdict that stands in for a naming, if an allowance wasn't made.
fn Trend.lack(self, has_thermometer: Bool) -> Verdict? {
  if not @allowance.is_for_wind() { return :no_wind }
  if @allowance.is_for_temperature() != has_thermometer { :no_temperature } else { none }
}

// Judges the travels as one record, with one allowance.
fn judge_record(travels: [Travel], threshold: F64, has_thermometer: Bool) -> Trend {
  claim every travel in result.compared { travels.any(given => given.time == travel.time) }

  if not is_enough(travels) {
    return Trend {
      judgement: Judgement.in_any_wind(Finding { verdict: :too_few, change: none }),
      allowance: weather.no_allowance(),
      compared: travels,
      has_temperatures: false,
    }
  }

  with_wind = travels.filter(it => it.wind is not none)
  for_wind = is_usable(travels, with_wind)
  kept = if for_wind { with_wind } else { travels }
  with_temperature = kept.filter(it => has_thermometer and it.temperature is not none)
  has_temperatures = is_usable(kept, with_temperature)
  for_temperature = has_temperatures
    and not weather.follows_calendar(with_temperature.filter_map(it => Reading {
      time: it.time,
      value: try it.temperature,
    }))

  chosen = if for_temperature { with_temperature } else { kept }
  allowance = learn(chosen, for_wind, for_temperature)
  compared = corrected(chosen, allowance)
  var weeks = weeks_of(compared)
  var judgement = periods.judge(weeks, chosen, allowance, threshold)

  // The part may have slowed in weeks that have no temperatures at all, or in those with no winds.
  if judgement.ordinary.verdict is :steady and chosen.size < kept.size {
    weeks = with_unmeasured(weeks, kept, allowance)
    lacking: Verdict = if allowance.is_for_wind() { :no_temperature } else { :no_wind }
    judgement = periods.if_slower(weeks, lacking, threshold) else judgement
  }

  if judgement.ordinary.verdict is :steady and kept.size < travels.size {
    weeks = with_unmeasured(weeks, travels, allowance)
    judgement = periods.if_slower(weeks, :no_wind, threshold) else judgement
  }

  if has_temperatures and not for_temperature {
    // The season could have caused any change, or hidden one.
    judgement = Judgement.in_any_wind(judgement.ordinary).with_verdict(:unclear)
  } else if has_thermometer and not has_temperatures {
    judgement = judgement.without_naming(:no_temperature)
  }

  Trend { judgement, allowance, compared, has_temperatures }
}

fn is_enough(travels: [Travel]) -> Bool {
  travels.chunks_by(travel => week_number(travel.time)).size >= least_weeks
    and travels.chunks_by(travel => spans.month_of(travel.time)).size >= least_months
}

// If the readings miss much of the record, or its latest weeks, leaving out the travels that have
// none could hide a decline. Then all are compared as they are.
fn is_usable(travels: [Travel], measured: [Travel]) -> Bool {
  is_enough(measured)
    and measured.size * 2 >= travels.size
    and travels[travels.size - 1].time - measured[measured.size - 1].time
      <= periods.compared_weeks * week_ms
}

fn learn(travels: [Travel], for_wind: Bool, for_temperature: Bool) -> Allowance {
  var usual = Weather {}
  if for_wind {
    usual.wind = numbers.percentile(travels.filter_map(it => it.wind), 50)
  }

  if for_temperature {
    usual.temperature = numbers.percentile(travels.filter_map(it => it.temperature), 50)
  }

  weather.learn(
    travels.map(it => Sample { time: it.time, seconds: it.seconds, weather: it.weather() }),
    usual,
  )
}

// Adds the weeks in which none of the travels was compared, corrected for what readings they have.
fn with_unmeasured(measured: [Week], travels: [Travel], allowance: Allowance) -> List<Week> {
  known = Set.of(measured.map(week => week_number(week.start())))
  unmeasured =
    weeks_of(corrected(travels, allowance)).filter(week => not known.has(week_number(week.start())))
  (measured + unmeasured).sorted_by(week => week.start())
}
