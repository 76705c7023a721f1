// Decides whether one movement's full travels are getting slower.
import ./numbers
import ./spans { Instant }
import ./weather { Allowance, Sample, Weather }

const week_ms = 7 * 86_400_000

// No verdict is given on less than this.
pub const least_weeks = 8
pub const least_months = 3

// The periods that are judged all end now. They are this many weeks, twice that and so on, up to
// the whole record, so that years of steady running can't hide a recent decline.
const shortest_period_weeks = 13

// A period's first and last weeks are compared, this many of each.
const compared_weeks = 4

// A finding has to stand out from chance by this many standard deviations.
const sure = 3.0

// It then has to show again among travels in like winds. Fewer can be compared that way, so less
// is asked of them.
const sure_in_like_winds = 2.0

// The cases go from the least serious to the most.
pub table Verdict | text: Str {
  too_few         | "too few travels to tell"
  steady          | "not slowing"
  wind_unclear    | "can't be told apart from the wind"
  erratic         | "slower, but not steadily"
  no_wind         | "slower, but the wind isn't known"
  jumped          | "suddenly slower"
  slowing         | "SLOWING"
}

pub data Travel { time: Instant, seconds: F64, wind: F64? }

// The travel time at the start and at the end of a period, and about when each was measured.
pub data Change { before: F64, before_time: Instant, after: F64, after_time: Instant }

// `compared` has the travels that the verdict rests on, as they would have been in the usual wind.
// `rough_verdict` and `rough_change` are what's found if the wind readings are taken to be rough.
pub data Trend {
  verdict: Verdict,
  change: Change?,
  rough_verdict: Verdict,
  rough_change: Change?,
  allowance: Allowance?,
  compared: List<Travel>,
}

// What one period shows.
data Finding { verdict: Verdict, rough_verdict: Verdict, change: Change }

// Each week counts once however busy it was, since the travels of one spell of weather are alike.
data Week { start: Instant, seconds: F64, weather: List<Weather> }

pub fn Change.growth(self) -> F64 { @after - @before }

fn Change.is_slower_by(self, threshold: F64) -> Bool {
  @growth() > 0.0 and @growth() >= threshold * @before
}

pub fn Trend.take_wind_as_rough(edit self) { (@verdict, @change) = (@rough_verdict, @rough_change) }

pub fn Trend.needs_good_wind(self) -> Bool {
  @verdict is :slowing and @rough_verdict is not :slowing
}

// `travels` are in order of time. `threshold` is the least slowing that matters, such as 0.03.
pub fn assess(travels: [Travel], threshold: F64) -> Trend {
  // A part is never named without allowing for wind.
  claim if result.verdict is :slowing | :jumped { result.allowance is not none }

  // Taking the readings as rough never makes a verdict more serious. It only changes a naming, and
  // leaves that movement on a list.
  claim Int(result.rough_verdict) <= Int(result.verdict)
  claim result.rough_verdict == result.verdict
    or (result.verdict is :slowing | :jumped and result.rough_verdict is not :too_few | :steady)

  // The monthly table has no travel that wasn't given.
  claim every travel in result.compared { travels.any(given => given.time == travel.time) }

  if not is_enough(travels) {
    return Trend {
      verdict: :too_few,
      change: none,
      rough_verdict: :too_few,
      rough_change: none,
      allowance: none,
      compared: travels,
    }
  }

  (allowance, compared) = allow_for_wind(travels)
  weeks = weeks_of(compared)
  var findings = judge_periods(weeks, travels, allowance, threshold)

  // The part may have slowed in weeks that have no readings at all.
  if findings.all(it => it.verdict is :steady) and compared.size < travels.size {
    as_logged = judge_periods(with_unmeasured(weeks, travels), travels, none, threshold)
    if as_logged.any(it => it.verdict is :no_wind) { findings = as_logged }
  }

  (verdict, change) = most_serious(findings.map(it => (it.verdict, it.change)))
  (rough_verdict, rough_change) = most_serious(findings.map(it => (it.rough_verdict, it.change)))
  Trend { verdict, change, rough_verdict, rough_change, allowance, compared }
}

fn judge_periods(
  weeks: [Week],
  travels: [Travel],
  allowance: Allowance?,
  threshold: F64,
) -> List<Finding> {
  claim every it in result {
    if it.verdict is :slowing | :jumped {
      allowance is not none
        and (it.rough_verdict == it.verdict or it.rough_verdict is :wind_unclear)
    } else {
      it.rough_verdict == it.verdict
    }
  }

  var findings: List<Finding> = [judge(weeks, travels, allowance, threshold)]
  var length = shortest_period_weeks
  while length < weeks.size {
    findings.push(judge(weeks.last_items(length), travels, allowance, threshold))
    length *= 2
  }

  findings
}

// Of equal verdicts, that with the larger change wins.
fn most_serious(found: [(Verdict, Change)]) -> (Verdict, Change) {
  claim any it in found { it.0 == result.0 }
  claim every it in found { Int(it.0) <= Int(result.0) }

  var (verdict, change) = found[0]
  for (other_verdict, other_change) in found {
    is_larger = other_verdict is not :steady and other_change.growth() > change.growth()
    if Int(other_verdict) > Int(verdict) or (other_verdict == verdict and is_larger) {
      (verdict, change) = (other_verdict, other_change)
    }
  }

  (verdict, change)
}

// Weeks begin on Monday, and 1970 began on a Thursday.
fn week_number(time: Instant) -> Int { (time + 3 * 86_400_000).floor_div(week_ms) }

fn is_enough(travels: [Travel]) -> Bool {
  travels.chunks_by(travel => week_number(travel.time)).size >= least_weeks
    and travels.chunks_by(travel => spans.month_of(travel.time)).size >= least_months
}

// If the readings miss much of the record, or its latest weeks, leaving out the travels that have
// none could hide a decline. Then all are compared as they are.
fn allow_for_wind(travels: [Travel]) -> (Allowance?, List<Travel>) {
  measured = travels.filter(travel => travel.wind is not none)
  is_usable = is_enough(measured)
    and measured.size * 2 >= travels.size
    and travels[travels.size - 1].time - measured[measured.size - 1].time
      <= compared_weeks * week_ms
  if not is_usable { return (none, travels) }

  samples = measured.map(it => Sample {
    time: it.time,
    seconds: it.seconds,
    weather: Weather { wind: it.wind },
  })

  usual = Weather { wind: numbers.percentile(measured.filter_map(it => it.wind), 50) }
  allowance = weather.learn(samples, usual)
  (allowance, in_usual_wind(travels, allowance, times: 1.0))
}

// The travels that have a wind reading, with the allowance for it made this many times.
fn in_usual_wind(travels: [Travel], allowance: Allowance, times: F64) -> List<Travel> {
  travels.filter_map(it => Travel {
    ..it,
    seconds: it.seconds - times * allowance.extra_seconds(Weather { wind: try it.wind }),
  })
}

fn weeks_of(travels: [Travel]) -> List<Week> {
  travels.chunks_by(travel => week_number(travel.time)).map(week => Week {
    start: week[0].time,
    seconds: numbers.middle_mean(week.map(travel => travel.seconds)),
    weather: week.filter_map(travel => Weather { wind: try travel.wind }),
  })
}

// Adds the weeks in which no travel has a wind reading, as they were logged.
fn with_unmeasured(measured: [Week], travels: [Travel]) -> List<Week> {
  unmeasured = weeks_of(travels).filter(week => week.weather.is_empty())
  (measured + unmeasured).sorted_by(week => week.start)
}

// `weeks` are the period's, with wind allowed for. `travels` are the whole record's, as logged.
fn judge(weeks: [Week], travels: [Travel], allowance: Allowance?, threshold: F64) -> Finding {
  change = change_over(weeks)
  is_slower = change.is_slower_by(threshold)
  known = allowance else {
    verdict: Verdict = if is_slower { :no_wind } else { :steady }
    return Finding { verdict, rough_verdict: verdict, change }
  }

  of_period = travels[travels.partition_point(travel => travel.time < weeks[0].start)..]
  least_growth = threshold * change.before
  (first, last) = (weeks.first_items(compared_weeks), weeks.last_items(compared_weeks))
  margin = sure
    * known.uncertainty(first.flat_map(week => week.weather), last.flat_map(week => week.weather))
  verdict: Verdict = if not is_slower {
    // The allowance may be so unsure that a change of twice the threshold would look like this.
    could_hide_slowing = margin > least_growth and change.growth() + margin > 2.0 * least_growth
    if could_hide_slowing { :wind_unclear } else { :steady }
  } else if change.growth() <= margin {
    :wind_unclear
  } else if numbers.rise_score([weeks.map(week => week.seconds)]) < sure {
    :erratic
  } else if not rises_in_like_winds(of_period) {
    :wind_unclear
  } else if is_one_step(weeks) {
    :jumped
  } else {
    :slowing
  }

  needs_good_wind =
    verdict is :slowing | :jumped and not outgrows_rough_wind(of_period, known, threshold)
  Finding { verdict, rough_verdict: if needs_good_wind { :wind_unclear } else { verdict }, change }
}

// Rough readings make wind's effect look smaller than it is, and what's left over looks like wear.
// So this allows for wind twice.
fn outgrows_rough_wind(travels: [Travel], allowance: Allowance, threshold: F64) -> Bool {
  change_over(weeks_of(in_usual_wind(travels, allowance, times: 2.0))).is_slower_by(threshold)
}

// The allowance is only a smooth curve, and what it gets wrong looks like wear as the seasons
// change. So this uses no curve, and compares logged times whose winds had the same whole m/s.
fn rises_in_like_winds(travels: [Travel]) -> Bool {
  bands = travels.group_by(travel => travel.wind?.to_int_clamped(0, Int.max_value()))
  series = bands.filter_map((band, alike) => {
    if band is none { return none }
    weeks_of(alike).map(week => week.seconds)
  })

  numbers.rise_score(series) >= sure_in_like_winds
}

fn change_over(weeks: [Week]) -> Change {
  (first, last) = (weeks.first_items(compared_weeks), weeks.last_items(compared_weeks))
  Change {
    before: level(first),
    before_time: first[compared_weeks / 2].start,
    after: level(last),
    after_time: last[compared_weeks / 2].start,
  }
}

fn level(weeks: [Week]) -> F64 { numbers.middle_mean(weeks.map(week => week.seconds)) }

// Whether two flat levels leave less than half as much unexplained as a straight line does.
fn is_one_step(weeks: [Week]) -> Bool {
  days = deviations(weeks.map(week => spans.days_between(weeks[0].start, week.start)))
  seconds = deviations(weeks.map(week => week.seconds))
  line_misses = spread(seconds) - numbers.dot(days, seconds).powi(2) / spread(days)
  for at in 1..weeks.size {
    if spread(seconds[..at]) + spread(seconds[at..]) < line_misses / 2.0 { return true }
  }

  false
}

fn deviations(values: [F64]) -> List<F64> {
  mean = numbers.mean(values)
  values.map(value => value - mean)
}

fn spread(values: [F64]) -> F64 { deviations(values).sum(deviation => deviation * deviation) }
