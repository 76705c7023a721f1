// Learns what wind does to one movement's travel time.
//
// Only travels of the same month are compared, and a steady drift within the month is fitted too.
// So wear over the months can't pass for wind, and a windy season can't pass for wear.
import ./logs { Reading }
import ./numbers
import ./spans { Instant }

// Weather stations often report hourly.
const reading_reach_ms = 3_600_000

// The fit is repeated with less weight on the travels that it missed by far, such as jams. This is
// Huber's method, with his usual limit in standard deviations.
const refits = 8
const full_weight_limit = 1.345

// Keeps the equations solvable when the wind never varies. The uncertainty is then huge.
const ridge = 1e-6

// The terms of the fit are the drift, the wind and the wind's square.
const term_count = 3
type Terms = [F64; term_count]

// A full travel, and the wind at the time in metres a second.
pub data Sample { time: Instant, seconds: F64, wind: F64 }

pub type Allowance {
  pub readonly usual_wind: F64,
  effects: List<F64>,            // seconds for each unit of a term
  information: List<List<F64>>,  // the fit's normal matrix
  scatter: F64,                  // the standard deviation of what the fit leaves unexplained
}

data Row { terms: Terms, seconds: F64, weight: F64 = 1.0 }

// The nearest of the sorted readings, if it's near enough.
pub fn speed_at(readings: [Reading], time: Instant) -> F64? {
  claim if result is some(speed) {
    any reading in readings {
      identical(reading.value, speed) and (reading.time - time).abs() <= 3_600_000
    }
  }

  next = readings.partition_point(reading => reading.time < time)
  neighbours = readings[max(next - 1, 0)..min(next + 1, readings.size)]
  nearest = try neighbours.min_by(reading => (reading.time - time).abs())
  if (nearest.time - time).abs() <= reading_reach_ms { nearest.value } else { none }
}

fn terms_of(days: F64, wind: F64, usual_wind: F64) -> Terms {
  extra = (wind - usual_wind) / 10.0
  [days / 30.0, extra, extra * extra]
}

// `samples` are in order of time.
pub fn learn(samples: [Sample]) -> Allowance {
  require not samples.is_empty()

  usual_wind = numbers.percentile(samples.map(sample => sample.wind), 50)
  var months = samples.chunks_by(sample => spans.month_of(sample.time)).map(month => {
    month.map(sample => Row {
      terms: terms_of(spans.days_between(month[0].time, sample.time), sample.wind, usual_wind),
      seconds: sample.seconds,
    })
  })

  // No machine repeats itself exactly, even if a coarse clock makes it look that way.
  least_scatter = max(0.002 * numbers.middle_mean(samples.map(sample => sample.seconds)), 0.001)
  var allowance = fit(edit months, usual_wind, least_scatter)
  for _ in 0..refits {
    limit = full_weight_limit * allowance.scatter
    for edit month in months {
      for edit row in month {
        row.weight = limit / max(miss(row, allowance.effects), limit)
      }
    }

    allowance = fit(edit months, usual_wind, least_scatter)
  }

  allowance
}

// Weighted least squares, with a level of its own for each month.
fn fit(edit months: [List<Row>], usual_wind: F64, least_scatter: F64) -> Allowance {
  var information = List.filled(term_count, List.filled(term_count, 0.0))
  var right = List.filled(term_count, 0.0)
  for term in 0..term_count { information[term][term] = ridge }
  for edit month in months {
    centre(edit month)
    for row in month {
      for i, term in row.terms {
        right[i] += row.weight * term * row.seconds
        for j, other in row.terms { information[i][j] += row.weight * term * other }
      }
    }
  }

  effects = numbers.solve(information, right)
  Allowance {
    usual_wind,
    effects,
    information,
    scatter: max(scatter_of(months, effects), least_scatter),
  }
}

// Makes each row relative to the month's weighted mean.
fn centre(edit month: [Row]) {
  weight = month.sum(row => row.weight)
  seconds = month.sum(row => row.weight * row.seconds) / weight
  for edit row in month { row.seconds -= seconds }
  for term in 0..term_count {
    mean = month.sum(row => row.weight * row.terms[term]) / weight
    for edit row in month { row.terms[term] -= mean }
  }
}

fn miss(row: Row, effects: [F64]) -> F64 { (row.seconds - numbers.dot(row.terms, effects)).abs() }

// Estimated from the median miss. Each thing that's fitted can remove one miss altogether, so that
// many of the smallest are passed over.
fn scatter_of(months: [List<Row>], effects: [F64]) -> F64 {
  misses = months.flat_map(month => month.map(row => miss(row, effects))).sorted()
  fitted = min(months.size + term_count, misses.size - 1)
  1.4826 * numbers.percentile(misses[fitted..], 50)
}

// How much longer the movement takes in this wind than in the usual one.
pub fn Allowance.extra_seconds(self, wind: F64) -> F64 {
  numbers.dot(terms_of(0.0, wind, @usual_wind), @effects)
}

// The standard error, in seconds, of allowing for the change from one set of winds to another.
pub fn Allowance.uncertainty(self, before: [F64], after: [F64]) -> F64 {
  change = List.filled_by(term_count, term => @mean_term(after, term) - @mean_term(before, term))
  @scatter * numbers.dot(change, numbers.solve(@information, change)).abs().sqrt()
}

fn Allowance.mean_term(self, winds: [F64], term: Size) -> F64 {
  numbers.mean(winds.map(wind => terms_of(0.0, wind, @usual_wind)[term]))
}
