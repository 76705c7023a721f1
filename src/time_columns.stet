// The columns that say what a closure's time went on, in whole seconds that add up.
import ./anatomy { Breakdown }
import ./bridges { Bridge }
import ./closures { Closure }
import ./kinds { Shares, Work }
import ./wording { clock_time, rounded_seconds }

data Seconds { closed: Int, machinery: Int, operator: Int, boat: Int }

// The headings over `cells`.
pub fn headings(by_kind: Bool) -> List<Text> {
  machinery: List<Text> = if by_kind { Work.all.map(work => "{work.name}") } else { ["machinery"] }
  ["closed"] + machinery + ["operator", "boat"]
}

// The average times of one closure or more.
pub fn cells(bridge: Bridge, closures: [Closure], by_kind: Bool) -> List<Text> {
  proved require every closure in closures { not closure.is_in_doubt() }

  times = whole_seconds(average_breakdown(closures))
  machinery: List<Int> = if by_kind {
    average_seconds(total_shares(bridge, closures), closures.size)
  } else {
    [times.machinery]
  }

  ([times.closed] + machinery + [times.operator, times.boat]).map(count => clock_time(count))
}

// Such as "closed 2:51 = machinery 1:52 + operator 0:14 + boat 0:45".
pub fn as_sum(breakdown: Breakdown) -> Text {
  times = whole_seconds(breakdown)
  "closed {clock_time(times.closed)} = machinery {clock_time(times.machinery)}"
    + " + operator {clock_time(times.operator)} + boat {clock_time(times.boat)}"
}

fn average_breakdown(closures: [Closure]) -> Breakdown {
  proved require every closure in closures { not closure.is_in_doubt() }

  times = closures.map(closure => anatomy.break_down(closure))
  Breakdown {
    machinery_ms: times.sum(it => it.machinery_ms) / times.size,
    operator_ms: times.sum(it => it.operator_ms) / times.size,
    boat_ms: times.sum(it => it.boat_ms) / times.size,
  }
}

fn total_shares(bridge: Bridge, closures: [Closure]) -> Shares {
  proved require every closure in closures { not closure.is_in_doubt() }

  var totals: Shares = [0; 4]
  for closure in closures {
    for at, ms in kinds.shares(bridge, closure) { totals[at] += ms }
  }

  totals
}

fn whole_seconds(times: Breakdown) -> Seconds {
  require times.machinery_ms >= 0, times.operator_ms >= 0, times.boat_ms >= 0
  claim result.closed == result.machinery + result.operator + result.boat
  claim (result.machinery * 1000 - times.machinery_ms).abs() < 1000
    and (result.operator * 1000 - times.operator_ms).abs() < 1000
    and (result.boat * 1000 - times.boat_ms).abs() < 1000

  parts = [times.machinery_ms, times.operator_ms, times.boat_ms]
  [machinery, operator, boat] = average_seconds(parts, 1)
  Seconds { closed: rounded_seconds(parts.sum()), machinery, operator, boat }
}

// Divides each total of milliseconds by `count`. It's the running total that's rounded, so that the
// parts still add up to their whole.
fn average_seconds<n>(totals: [Int; n], count: Int) -> [Int; n] {
  require count > 0, totals.all(ms => ms >= 0)
  claim result.sum() == rounded_seconds(totals.sum() / count)
  claim every at in 0..n {
    (result[at] * 1000 * count - totals[at]).abs() < 1000 * count
  }

  claim every at in 0..n { result[at] >= 0 }

  var seconds = [0; n], running_ms = 0
  for at, ms in totals {
    seconds[at] = rounded_mean(running_ms + ms, count) - rounded_mean(running_ms, count)
    running_ms += ms
  }

  seconds
}

fn rounded_mean(total_ms: Int, count: Int) -> Int {
  require total_ms >= 0, count > 0
  claim -500 * count <= total_ms - result * 1000 * count < 500 * count

  rounded_seconds(total_ms / count)
}

expect as_sum(Breakdown { machinery_ms: 1400, operator_ms: 1400, boat_ms: 1400 })
  == "closed 0:04 = machinery 0:01 + operator 0:02 + boat 0:01"

test average_seconds {
  [1400, 1400, 1400, 1400], 1 => [1, 2, 1, 2]
  [500, 0, 499, 0], 1         => [1, 0, 0, 0]

  // Rounding each average down to a millisecond first would lose the second.
  [749, 749, 1, 1], 3         => [0, 0, 0, 1]
}
