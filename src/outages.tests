// Puts silences in a toy bridge's logs.
import ./closures { History }
import ./samples
import ./toy { Line }

const hour_ms = 3_600_000

// Each of the toy's seconds lasts an hour here, and no movement is too long to be believed.
fn history_of(lines: [Line], has_waits: Bool) -> History {
  bridge = toy.bridge(has_waits)
  log = samples.log(bridge, toy.script(lines, 3600))
  closures.rebuild(bridge, log, 100 * hour_ms, samples.silent_after_ms)
}

// Each part that's at rest at an end says so again every hour.
fn with_repeated_arrivals(lines: [Line]) -> List<Line> {
  lines
    + List
      .filled_by(lines.size, at => {
        line = lines[at]
        next = lines[at + 1..].first_where(other => other.machine == line.machine) else return []
        if line.machine is :lights or not [line.machine.far, line.machine.home].has(line.word) {
          return []
        }

        List.filled_by(max(next.time - line.time - 1, 0), hours => Line {
          ..line,
          time: line.time + hours + 1,
        })
      })
      .flat_map(repeats => repeats)
}

test "each silence of over two hours in a closure is a fault, and puts just that one in doubt" {
  has_waits = each(false, true)
  ran = toy.run(toy.random_orders(each(0..100), 60), has_waits)
  history = history_of(each(ran.log, with_repeated_arrivals(ran.log)), has_waits)
  expect history.closures.size == ran.closures().size

  var all = List<(Int, Text)>()
  for at, real in ran.closures() {
    hours = ran.log.map(line => line.time).filter(hour => real.start <= hour <= real.end())
    silences = List
      .filled_by(hours.size - 1, it => (hours[it], hours[it + 1] - hours[it]))
      .filter(((_, length)) => length > 2)
      .map(((hour, length)) => (hour * hour_ms, "nothing was logged for {length}:00:00"))

    closure = history.closures[at]
    expect (closure.span.start, closure.span.end) == (real.start * hour_ms, real.end() * hour_ms)
    expect closure.is_in_doubt() == not silences.is_empty()
    expect closure.faults.map(fault => (fault.time, fault.text)) == silences
    all.extend(silences)
  }

  expect history.faults.map(fault => (fault.time, fault.text)) == all
}

test "wherever the log fails and comes back, no sound closure spans the outage" {
  lines = toy.run(toy.random_orders(each(0..5), 30), true).log
  failed = each(1..lines.size)
  for back in 0..lines.size {
    later = lines[back..].map(line => Line { ..line, time: line.time + 10_000 })
    for closure in history_of(lines[..failed] + later, true).closures {
      spans_outage = closure.span.start < 5000 * hour_ms < closure.span.end
      expect closure.is_in_doubt() or not spans_outage
    }
  }
}
