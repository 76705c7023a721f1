// Learns what wind and temperature do to one movement's travel time.
//
// Only travels of the same month are compared, and a steady drift within the month is fitted too.
// So wear over the months can't pass for weather, and a season can't pass for wear. Both effects
// are fitted at once, so that neither is counted twice when cold and wind come together.
import ./clock
import ./logs { Measure, Reading }
import ./numbers
import ./spans { Instant }

// Weather stations often report hourly.
const reading_reach_ms = 3_600_000

// The fit is repeated with less weight on the travels that it missed by far, such as jams. This is
// Huber's method, with his usual limit in standard deviations.
const refits = 8
const full_weight_limit = 1.345

// Keeps the equations solvable when the weather never varies. The uncertainty is then huge.
const ridge = 1e-6

// A good thermometer's errors and rounding can scatter its readings by up to this many degrees.
const reading_scatter = 0.75

// A part may slow abruptly beyond some wind or temperature, as when a motor drops to its low speed
// or a valve opens. So each curve gets a step wherever one stands out from chance, with travels
// enough on each side that a jam can't pass for one.
const most_steps = 2
const least_beside_step = 5

// By how many standard deviations a step has to stand out before it's fitted. Wind's can be so
// large that it's most of the scatter until then, which hides it in a short record.
table sure_to_try(measure: Measure) -> F64 {
  :wind        => 3.0
  :temperature => 4.0
}

// And by how many once it's fitted, if it's tested again. Times scatter more in strong winds, so
// chance makes larger steps there.
table sure_to_keep(measure: Measure) -> F64? {
  :wind        => 8.0
  :temperature => none
}

// The terms of a fit are the drift, the wind's curve, the temperature's curve, and then the steps.
// It stops after the last that it needs, since a long record is fitted faster without those that
// are zero.
const drift_size = 1
const curve_size = 2
const size_with_wind = drift_size + curve_size
const size_with_temperature = size_with_wind + curve_size
const size_with_steps = size_with_temperature + 2 * most_steps
type Terms = [F64; size_with_steps]

fn term_of_step(index: Int) -> Int { size_with_temperature + index }

// In metres a second and degrees Celsius.
pub data Weather { wind: F64? = none, temperature: F64? = none }

// A full travel, and the weather at the time.
pub data Sample { time: Instant, seconds: F64, weather: Weather }

// It applies in winds above `at`, or in temperatures below it.
data Step { measure: Measure, at: F64 }

// It allows for just what `usual` has.
pub type Allowance {
  pub readonly usual: Weather,
  steps: List<Step>,
  effects: List<F64>,            // seconds for each unit of a term
  information: List<List<F64>>,  // the fit's normal matrix
  scatter: F64,                  // the standard deviation of what the fit leaves unexplained
}

// A sample, as the first n terms of a fit see it.
data Row<n> { terms: [F64; n], seconds: F64, weather: Weather, weight: F64 = 1.0 }

// What the clock lets a fit expect. The scatter is never taken to be under `least_scatter`, and a
// miss of up to `rounding` may be nothing but the clock's.
data Precision { least_scatter: F64, rounding: F64 }

// An allowance, and the steps that it seems to lack, with the likeliest last.
data Attempt { allowance: Allowance, missing: List<Candidate> }

// `gain` is how much the step would explain.
data Candidate { step: Step, gain: F64 }

// The nearest of the sorted readings, if it's near enough.
pub fn value_at(readings: [Reading], time: Instant) -> F64? {
  claim if result is some(value) {
    any reading in readings {
      identical(reading.value, value) and (reading.time - time).abs() <= 3_600_000
    }
  }

  next = readings.partition_point(reading => reading.time < time)
  neighbours = readings[max(next - 1, 0)..min(next + 1, readings.size)]
  nearest = try neighbours.min_by(reading => (reading.time - time).abs())
  if (nearest.time - time).abs() <= reading_reach_ms { nearest.value } else { none }
}

// Whether the temperature changes with the season, and yet hardly leaves a straight line in any
// month. A fit would then learn from nothing but the readings' errors.
pub fn follows_calendar(readings: [Reading]) -> Bool {
  var misses = 0.0, free_count = 0
  for month in readings.chunks_by(reading => spans.month_of(reading.time)) {
    days = month.map(reading => spans.days_between(month[0].time, reading.time))
    if month.size <= 2 or numbers.spread(days) == 0.0 { continue }
    misses += numbers.line_misses(days, month.map(reading => reading.value))
    free_count += month.size - 2
  }

  misses < reading_scatter.powi(2) * F64(free_count)
    and numbers.spread(readings.map(reading => reading.value))
      > (2.0 * reading_scatter).powi(2) * F64(readings.size)
}

fn terms_of(days: F64, weather: Weather, usual: Weather, steps: [Step]) -> Terms {
  [wind, wind_squared] = curve(weather.wind, usual.wind)
  [temperature, temperature_squared] = curve(weather.temperature, usual.temperature)
  smooth: [F64; size_with_temperature] = [
    days / 30.0,
    wind,
    wind_squared,
    temperature,
    temperature_squared,
  ]

  var terms = [0.0; size_with_steps]
  for index, term in smooth { terms[index] = term }
  for index, step in steps {
    reading = weather.reading(step.measure) else continue
    usual_reading = usual.reading(step.measure) else continue
    terms[term_of_step(index)] = step.share(reading) - step.share(usual_reading)
  }

  terms
}

fn Weather.reading(self, measure: Measure) -> F64? {
  match measure {
    :wind => @wind
    :temperature => @temperature
  }
}

fn Step.applies(self, reading: F64) -> Bool {
  match @measure {
    :wind => reading > @at
    :temperature => reading < @at
  }
}

fn Step.share(self, reading: F64) -> F64 {
  if @applies(reading) { 1.0 } else { 0.0 }
}

// How far the reading is above the usual one, and the square of that. Nothing is allowed for a
// reading that's missing, or that has no usual value.
fn curve(reading: F64?, usual: F64?) -> [F64; curve_size] {
  (some(value), some(median)) = (reading, usual) else return [0.0, 0.0]
  excess = (value - median) / 10.0
  [excess, excess * excess]
}

// How many of a fit's terms can be other than zero.
fn used_term_count(usual: Weather, steps: [Step]) -> Int {
  curve_count = Measure.all.count(measure => usual.reading(measure) is not none)
  drift_size + curve_size * curve_count + steps.size
}

pub fn no_allowance() -> Allowance {
  Allowance { usual: Weather {}, steps: [], effects: [], information: [], scatter: 0.0 }
}

pub fn Allowance.is_for_wind(self) -> Bool { @usual.wind is not none }
pub fn Allowance.is_for_temperature(self) -> Bool { @usual.temperature is not none }

// `samples` are in order of time, and each has the readings that `usual` has.
pub fn learn(samples: [Sample], usual: Weather) -> Allowance {
  require not samples.is_empty()
  claim result.is_for_wind() == (usual.wind is not none)
  claim result.is_for_temperature() == (usual.temperature is not none)

  if usual.wind is none and usual.temperature is none { return no_allowance() }

  months = samples.chunks_by(sample => spans.month_of(sample.time))
  precision = precision_of(samples, months)
  var best = if usual.temperature is none {
    attempt<size_with_wind>(months, usual, [], precision)
  } else {
    attempt<size_with_temperature>(months, usual, [], precision)
  }

  while best.missing.pop() is some(candidate) {
    steps = copy best.allowance.steps + [candidate.step]
    stepped = attempt<size_with_steps>(months, usual, steps, precision)
    if stepped.allowance.is_sure_of_step(steps.size - 1) { best = stepped }
  }

  best.allowance
}

// `months` has the same samples, by month.
fn precision_of(samples: [Sample], months: [[Sample]]) -> Precision {
  // No machine repeats itself exactly, even if a coarse clock makes it look that way.
  least_scatter = max(0.002 * numbers.middle_mean(samples.map(sample => sample.seconds)), 0.001)

  coarse = months.filter(month => clock.is_coarse(month.map(sample => sample.seconds)))
  is_mostly_coarse = 2 * coarse.sum(month => month.size) >= samples.size
  Precision { least_scatter, rounding: if is_mostly_coarse { clock.rounding_reach } else { 0.0 } }
}

fn attempt<n>(months: [[Sample]], usual: Weather, steps: [Step], precision: Precision) -> Attempt {
  claim identical(result.allowance.usual, usual)

  var rows = months.map(month => rows_of<n>(month, usual, steps))
  allowance = fit_robustly(edit rows, usual, steps, precision)
  missing = Measure.all.filter_map(measure => missing_step(rows, allowance, measure))
  Attempt { allowance, missing: missing.sorted_by(candidate => candidate.gain) }
}

fn rows_of<n>(month: [Sample], usual: Weather, steps: [Step]) -> List<Row<n>> {
  month.map(sample => {
    terms = terms_of(spans.days_between(month[0].time, sample.time), sample.weather, usual, steps)
    var row = Row<n> { terms: [0.0; n], seconds: sample.seconds, weather: sample.weather }

    for term in 0..n { row.terms[term] = terms[term] }
    row
  })
}

// Leaves the rows centred and weighted as the last fit had them.
fn fit_robustly<n>(
  edit months: [List<Row<n>>],
  usual: Weather,
  steps: [Step],
  precision: Precision,
) -> Allowance {
  var allowance = fit(edit months, usual, steps, precision)
  for _ in 0..refits {
    // A miss that's only the clock's rounding keeps its full weight, or a small effect wouldn't
    // show.
    limit = max(full_weight_limit * allowance.scatter, precision.rounding)
    for edit month in months {
      for edit row in month {
        row.weight = limit / max(miss(row, allowance.effects), limit)
      }
    }

    allowance = fit(edit months, usual, steps, precision)
  }

  allowance
}

// The step at a whole m/s or degree that would explain the most, if it stands out.
fn missing_step<n>(months: [List<Row<n>>], allowance: Allowance, measure: Measure) -> Candidate? {
  if allowance.usual.reading(measure) is none { return none }
  if allowance.steps.count(step => step.measure == measure) == most_steps { return none }

  readings = months.flat_map(month => month.filter_map(row => row.weather.reading(measure)))
  (lowest, highest) = (try readings.min(), try readings.max())
  var best: Step? = none, best_gain = (sure_to_try(measure) * allowance.scatter).powi(2)
  var step = Step { measure, at: lowest.floor() }
  while step.at <= highest {
    count = readings.count(reading => step.applies(reading))
    if min(count, readings.size - count) >= least_beside_step {
      gain = step_gain(months, allowance, step)
      if gain > best_gain { (best, best_gain) = (step, gain) }
    }

    step.at += 1.0
  }

  Candidate { step: try best, gain: best_gain }
}

// How much this step would take off the fit's weighted sum of squared misses.
fn step_gain<n>(months: [List<Row<n>>], allowance: Allowance, step: Step) -> F64 {
  var missed = 0.0, spread = 0.0, overlap = [0.0; n]
  for month in months {
    var weight = 0.0, weight_beyond = 0.0
    for row in month {
      weight += row.weight
      reading = row.weather.reading(step.measure) else continue
      if not step.applies(reading) { continue }
      weight_beyond += row.weight
      missed += row.weight * (row.seconds - numbers.dot(row.terms, allowance.effects))
      for i, term in row.terms { overlap[i] += row.weight * term }
    }

    spread += weight_beyond * (1.0 - weight_beyond / weight)
  }

  // Only the part of the step that the other terms can't imitate is new.
  imitated = numbers.dot(overlap, numbers.solve(allowance.information, overlap))
  missed * missed / max(spread - imitated, ridge)
}

// Weighted least squares, with a level of its own for each month.
fn fit<n>(
  edit months: [List<Row<n>>],
  usual: Weather,
  steps: [Step],
  precision: Precision,
) -> Allowance {
  var information = List.filled(n, List.filled(n, 0.0))
  var right = List.filled(n, 0.0)
  for term in 0..n { information[term][term] = ridge }
  for edit month in months {
    centre(edit month)
    for row in month {
      for i, term in row.terms {
        right[i] += row.weight * term * row.seconds
        for j, other in row.terms { information[i][j] += row.weight * term * other }
      }
    }
  }

  effects = numbers.solve(information, right)
  scatter = scatter_of(months, effects, used_term_count(usual, steps), precision.rounding)
  Allowance { usual, steps, effects, information, scatter: max(scatter, precision.least_scatter) }
}

// Makes each row relative to the month's weighted mean.
fn centre<n>(edit month: [Row<n>]) {
  weight = month.sum(row => row.weight)
  seconds = month.sum(row => row.weight * row.seconds) / weight
  for edit row in month { row.seconds -= seconds }
  for term in 0..n {
    mean = month.sum(row => row.weight * row.terms[term]) / weight
    for edit row in month { row.terms[term] -= mean }
  }
}

fn miss<n>(row: Row<n>, effects: [F64]) -> F64 {
  (row.seconds - numbers.dot(row.terms, effects)).abs()
}

// Estimated from the median miss. Each thing that's fitted can remove one miss altogether, so that
// many of the smallest are passed over.
fn scatter_of<n>(months: [List<Row<n>>], effects: [F64], terms_used: Int, rounding: F64) -> F64 {
  misses = months.flat_map(month => month.map(row => miss(row, effects))).sorted()
  fitted = min(months.size + terms_used, misses.size - 1)
  scatter = 1.4826 * numbers.percentile(misses[fitted..], 50)
  if scatter >= rounding { return scatter }

  // On a coarse clock, the median only shows which whole second is commonest. So this takes the
  // standard deviation itself, without the jams.
  near = misses.filter(it => it < rounding + scatter)
  (numbers.dot(near, near) / F64(max(near.size - fitted, 1))).sqrt()
}

// How much longer the movement takes in this weather than in the usual one.
pub fn Allowance.extra_seconds(self, weather: Weather) -> F64 {
  numbers.dot(terms_of(0.0, weather, @usual, @steps)[..@effects.size], @effects)
}

// The standard error, in seconds, of allowing for the change from one spell of weather to another.
pub fn Allowance.uncertainty(self, before: [Weather], after: [Weather]) -> F64 {
  change = List.filled_by(@effects.size, term => @mean_term(after, term) - @mean_term(before, term))
  @standard_error(change)
}

fn Allowance.is_sure_of_step(self, index: Size) -> Bool {
  least = sure_to_keep(@steps[index].measure) else return true
  @sureness(term_of_step(index)) >= least
}

// By how many standard errors this term's effect differs from none.
fn Allowance.sureness(self, term: Size) -> F64 {
  unit = List.filled_by(@effects.size, other => if other == term { 1.0 } else { 0.0 })
  @effects[term].abs() / @standard_error(unit)
}

// Of the allowance for this change in the terms.
fn Allowance.standard_error(self, change: [F64]) -> F64 {
  @scatter * numbers.dot(change, numbers.solve(@information, change)).abs().sqrt()
}

fn Allowance.mean_term(self, spell: [Weather], term: Size) -> F64 {
  numbers.mean(spell.map(weather => terms_of(0.0, weather, @usual, @steps)[term]))
}
