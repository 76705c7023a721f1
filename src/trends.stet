// Decides whether one movement's full travels are getting slower.
import ./logs { Reading }
import ./numbers
import ./periods
import ./repairs
import ./spans
import ./travels { Travel, Week, corrected, starting_at, week_ms, week_number, weeks_of }
import ./verdicts { Finding, Judgement, Verdict }
import ./weather { Allowance, Sample, Weather }

// No verdict is given on less than this.
pub const least_weeks = 8
pub const least_months = 3

// What a movement's temperatures are good for. Only usable ones are allowed for.
pub type Temperatures = no_thermometer | too_sparse | follow_calendar | usable

// `compared` has the travels that the verdict rests on, with the allowance made.
pub data Trend {
  judgement: Judgement,
  allowance: Allowance,
  compared: List<Travel>,
  temperatures: Temperatures,
}

// One movement's travels, and the one allowance for weather that's made for them.
data Record {
  travels: [Travel],
  threshold: F64,
  temperatures: Temperatures,
  allowance: Allowance,
  compared: List<Travel>,             // those with the readings that it needs, corrected
  weeks: List<Week>,                  // of those that are compared
  lacking_wind: List<Travel>,         // left out for want of a wind reading
  lacking_temperature: List<Travel>,  // of the rest, left out for want of a temperature
}

pub fn Trend.verdict(self) -> Verdict { @judgement.ordinary.verdict }

pub fn Trend.verdict_text(self) -> Str {
  if @verdict() is :unclear and @temperatures is :follow_calendar | :usable {
    "can't be told apart from the weather"
  } else {
    @verdict().text
  }
}

// `travels` are in order of time. `threshold` is the least slowing that matters, such as 0.03.
// `has_thermometer` says whether the bridge has any temperature reading, even if no travel does.
pub fn assess(travels: [Travel], threshold: F64, has_thermometer: Bool = false) -> Trend {
  spec verdict = result.judgement.ordinary.verdict
  spec rough_verdict = result.judgement.rough.verdict

  // A part is never named without allowing for wind, and for temperature if its bridge reads that.
  claim if verdict is :slowing | :jumped {
    result.allowance.is_for_wind() and result.allowance.is_for_temperature() == has_thermometer
  }

  // A bridge with no thermometer is judged without temperature.
  claim has_thermometer
    or (result.temperatures is :no_thermometer and verdict is not :no_temperature)

  // Taking the readings as rough never makes a verdict more serious. It only changes a naming, or
  // what would be one if the temperature were known, and leaves that movement on a list.
  claim Int(rough_verdict) <= Int(verdict)
  claim rough_verdict == verdict
    or (verdict is :slowing | :jumped | :no_temperature and rough_verdict is not :too_few | :steady)

  // The monthly table has no travel that wasn't given.
  claim every travel in result.compared { travels.any(given => given.time == travel.time) }

  if not is_enough(travels) {
    return Trend {
      judgement: Judgement.in_any_wind(Finding { verdict: :too_few, change: none }),
      allowance: weather.no_allowance(),
      compared: travels,
      temperatures: if has_thermometer { :too_sparse } else { :no_thermometer },
    }
  }

  // The compared travels give the first judgement, and then each rule may revise it. The rules
  // follow below, in this order.
  record = Record.new(travels, threshold, has_thermometer)
  var judgement = periods.judge(record.weeks, record.compared, record.allowance, threshold)
  judgement = record.count_left_out_weeks(judgement)
  judgement = record.doubt_poor_temperatures(judgement)
  judgement = record.judge_measured_alone(judgement)
  judgement = record.judge_since_repair(judgement)
  Trend {
    judgement,
    allowance: record.allowance,
    compared: record.compared,
    temperatures: record.temperatures,
  }
}

fn is_enough(travels: [Travel]) -> Bool {
  travels.chunks_by(travel => week_number(travel.time)).size >= least_weeks
    and travels.chunks_by(travel => spans.month_of(travel.time)).size >= least_months
}

// Wind is allowed for if its readings are usable, and the travels that have none are then left out.
// The same goes for temperature, among the travels that remain.
fn Record.new(travels: [Travel], threshold: F64, has_thermometer: Bool) -> Record {
  claim every travel in result.compared { travels.any(given => given.time == travel.time) }

  for_wind = is_usable(travels, travels.filter(it => it.wind is not none))
  (kept, lacking_wind) = leave_out(travels, it => for_wind and it.wind is none)

  temperatures: Temperatures = if has_thermometer { temperatures_of(kept) } else { :no_thermometer }
  for_temperature = temperatures is :usable
  (chosen, lacking_temperature) = leave_out(kept, it => for_temperature and it.temperature is none)

  allowance = learn(chosen, for_wind, for_temperature)
  compared = corrected(chosen, allowance)
  weeks = weeks_of(compared)
  Record {
    travels,
    threshold,
    temperatures,
    allowance,
    compared,
    weeks,
    lacking_wind,
    lacking_temperature,
  }
}

// If the readings miss much of the record, or its latest weeks, leaving out the travels that have
// none could hide a decline. Then all are compared as they are.
fn is_usable(travels: [Travel], measured: [Travel]) -> Bool {
  is_enough(measured)
    and measured.size * 2 >= travels.size
    and travels[travels.size - 1].time - measured[measured.size - 1].time
      <= periods.compared_weeks * week_ms
}

// The travels that remain, and those that are left out.
fn leave_out(travels: [Travel], is_left_out: fn(Travel) -> Bool) -> (List<Travel>, List<Travel>) {
  (travels.filter(it => not is_left_out(it)), travels.filter(it => is_left_out(it)))
}

fn temperatures_of(travels: [Travel]) -> Temperatures {
  measured = travels.filter(it => it.temperature is not none)
  if not is_usable(travels, measured) { return :too_sparse }

  readings = measured.filter_map(it => Reading { time: it.time, value: try it.temperature })
  if weather.follows_calendar(readings) { :follow_calendar } else { :usable }
}

fn learn(travels: [Travel], for_wind: Bool, for_temperature: Bool) -> Allowance {
  var usual = Weather {}
  if for_wind {
    usual.wind = numbers.percentile(travels.filter_map(it => it.wind), 50)
  }

  if for_temperature {
    usual.temperature = numbers.percentile(travels.filter_map(it => it.temperature), 50)
  }

  weather.learn(
    travels.map(it => Sample { time: it.time, seconds: it.seconds, weather: it.weather() }),
    usual,
  )
}

fn Record.has_thermometer(self) -> Bool { @temperatures is not :no_thermometer }

// The verdict that stands in for a naming, if an allowance wasn't made.
fn Record.lack(self) -> Verdict? {
  if not @allowance.is_for_wind() { return :no_wind }
  if @temperatures is :too_sparse | :follow_calendar { :no_temperature } else { none }
}

// A part that seems steady may have slowed in weeks whose travels were all left out. So the weeks
// with no temperatures are counted too, and then those with no winds.
fn Record.count_left_out_weeks(self, found: Judgement) -> Judgement {
  if found.ordinary.verdict is not :steady or @compared.size == @travels.size { return found }

  // If wind wasn't allowed for either, the verdict blames the wind.
  blamed: Verdict = if @allowance.is_for_wind() { :no_temperature } else { :no_wind }
  var weeks = @weeks
  for (left_out, verdict) in [
    (@lacking_temperature[..], blamed),
    (@lacking_wind[..], Verdict.no_wind),
  ] {
    if left_out.is_empty() { continue }
    weeks = with_unmeasured(weeks, left_out, @allowance)
    if periods.if_slower(weeks, verdict, @threshold) is some(slower) { return slower }
  }

  found
}

// Adds the weeks in which none of the travels was compared, corrected for what readings they have.
fn with_unmeasured(measured: [Week], travels: [Travel], allowance: Allowance) -> List<Week> {
  known = Set.of(measured.map(week => week_number(week.start())))
  unmeasured =
    weeks_of(corrected(travels, allowance)).filter(week => not known.has(week_number(week.start())))
  (measured + unmeasured).sorted_by(week => week.start())
}

// On a bridge with a thermometer, a part isn't named unless temperature was allowed for.
fn Record.doubt_poor_temperatures(self, found: Judgement) -> Judgement {
  match @temperatures {
    :no_thermometer | :usable => found
    :too_sparse => found.without_naming(:no_temperature)

    // The season could have caused any change, or hidden one.
    :follow_calendar => Judgement.in_any_wind(found.ordinary).with_verdict(:unclear)
  }
}

// Without an allowance, a change in the weather can hide wear that the measured travels show. So a
// part that seems steady is listed, with their figures, if they alone would get it named.
fn Record.judge_measured_alone(self, found: Judgement) -> Judgement {
  if found.ordinary.verdict is not :steady { return found }
  lacking = @lack() else return found

  measured = @travels.filter(it => {
    it.wind is not none and (it.temperature is not none or not @has_thermometer())
  })

  if measured.size == @travels.size { return found }
  alone = @judge_afresh(measured)
  if alone.ordinary.verdict.is_naming() { alone.with_verdict(lacking) } else { found }
}

// The times before a repair hide the wear after it, so the rest is judged as a record of its own.
fn Record.judge_since_repair(self, found: Judgement) -> Judgement {
  is_named = found.ordinary.verdict.is_naming()
  repair = repairs.find(@weeks, @threshold, only_beyond_doubt: is_named) else return found

  // The monthly table has the whole record's allowance, so a naming needs that one too.
  var since = @judge_afresh(starting_at(@travels, repair))
  if since.ordinary.verdict.is_naming() and @lack() is some(lacking) {
    since = since.with_verdict(lacking)
  }

  if since.ordinary.verdict.is_naming() { return since }
  if since.ordinary.verdict.is_listed() and found.ordinary.verdict is :steady { return since }
  if not is_named { return found }

  // A part that's been level since its last repair is slower than it once was, but isn't slowing.
  latest = repairs.weeks_since_last(starting_at(@compared, repair), @threshold)
  if periods.rises_steadily(latest) { found } else { found.with_verdict(:erratic) }
}

// Judges some of the travels as if there were no others, by every rule, with their own allowance.
fn Record.judge_afresh(self, some_travels: [Travel]) -> Judgement {
  assess(some_travels, @threshold, @has_thermometer()).judgement
}
