// The statistics that the comparison of travel times needs.

pub fn mean(values: [F64]) -> F64 {
  require not values.is_empty()

  values.sum() / F64(values.size)
}

// The value that has `percent` of the others below it.
pub fn percentile(values: [F64], percent: Int) -> F64 {
  require not values.is_empty(), 0 <= percent <= 100

  values.sorted()[(values.size - 1) * percent / 100]
}

// The mean of the middle half, and of any others that are less than `reach` beyond it. Like a
// median it ignores a jam.
pub fn middle_mean(values: [F64], reach: F64 = 0.0) -> F64 {
  require not values.is_empty()

  (sorted, trimmed) = (values.sorted(), (values.size + 1) / 4)
  (low, high) = (sorted[trimmed] - reach, sorted[values.size - 1 - trimmed] + reach)
  first = sorted[..trimmed].count(value => value <= low)
  end = values.size - sorted.last_items(trimmed).count(value => value >= high)
  mean(sorted[first..end])
}

// The Mann-Kendall score: by how many standard deviations later values exceed earlier ones more
// often than they would by chance. A value is only compared with those of its own series.
pub fn rise_score(series: [List<F64>]) -> F64 {
  var balance = 0, variance = 0.0
  for values in series {
    for index, earlier in values {
      rest = values[index + 1..]
      balance += rest.count(later => later > earlier) - rest.count(later => later < earlier)
    }

    count = F64(values.size)
    variance += count * (count - 1.0) * (2.0 * count + 5.0) / 18.0
  }

  if balance == 0 { 0.0 } else { F64(balance) / variance.sqrt() }
}

pub fn dot(a: [F64], b: [F64]) -> F64 {
  require a.size == b.size

  var total = 0.0
  for index, value in a { total += value * b[index] }
  total
}

fn deviations(values: [F64]) -> List<F64> {
  centre = mean(values)
  values.map(value => value - centre)
}

// The sum of the squared distances from the mean.
pub fn spread(values: [F64]) -> F64 { deviations(values).sum(deviation => deviation * deviation) }

// As much of their spread as the best straight line over `places` leaves unexplained.
pub fn line_misses(places: [F64], values: [F64]) -> F64 {
  (across, up) = (deviations(places), deviations(values))
  spread(up) - dot(across, up).powi(2) / spread(across)
}

// Solves `matrix` x = `right`. The matrix is symmetric and positive definite, so it needs no
// pivots.
pub fn solve(take matrix: List<List<F64>>, take right: List<F64>) -> List<F64> {
  for pivot in 0..right.size {
    for row in 0..right.size {
      if row == pivot { continue }
      factor = matrix[row][pivot] / matrix[pivot][pivot]
      for column in pivot..right.size { matrix[row][column] -= factor * matrix[pivot][column] }
      right[row] -= factor * right[pivot]
    }
  }

  List.filled_by(right.size, row => right[row] / matrix[row][row])
}

expect percentile([9.0, 1.0, 5.0], 50) == 5.0
expect middle_mean([4.0, 90.0, 5.0]) == 5.0
expect middle_mean([4.0, 90.0, 5.0, 0.0]) == 4.5
expect middle_mean([4.0, 90.0, 4.0, 4.0, 4.0, 3.0], reach: 1.5) == 3.8
expect rise_score([[1.0, 1.0, 1.0]]) == 0.0
expect rise_score([[1.0], [2.0]]) == 0.0
expect rise_score([[5.0, 6.0], [3.0, 4.0], [1.0, 2.0], [0.0, 1.0]]) == 2.0
expect rise_score([[1.0, 3.0, 2.0, 4.0]]).to_fixed(3) == "1.359"  // 4 / sqrt(26 / 3)
expect solve([[4.0, 2.0], [2.0, 3.0]], [8.0, 8.0]) == [1.0, 2.0]
expect line_misses([0.0, 1.0, 2.0], [0.0, 4.0, 2.0]) == 6.0
