// Matches each movement with the ones that the description says it has to wait for.
import ./bridges { Bridge, Wait }
import ./movements { Movement }
import ./spans { Instant, Span }

// What let a movement start: the one that's `places_back` earlier in the list, and then the delay
// after it, which is empty if the description gives none.
pub data Release { places_back: Int, delay: Span }

// It has several releases if the last things that it waited for were over at the same time.
pub data Linked { movement: Movement, releases: List<Release> }

// A described delay that ran for `span`, before the movement that started at `time`.
pub data Delay { span: Span, time: Instant }

pub type BreachKind = out_of_order | delay_cut_short

// A movement that started at `time` without having waited as it should.
pub data Breach { kind: BreachKind, wait: Wait, time: Instant }

pub data Sequence { linked: List<Linked>, delays: List<Delay>, breaches: List<Breach> }

pub fn Breach.text(self, bridge: Bridge) -> Text {
  (action, after) = (bridge.label(@wait.action), bridge.label(@wait.after))
  match @kind {
    :out_of_order => "{action} didn't wait for {after}"
    :delay_cut_short => "{action} didn't wait {Duration.from_ms(@wait.delay_ms)} after {after}"
  }
}

// `movements` are sorted by their start, and then by their end.
pub fn link(bridge: Bridge, movements: [Movement]) -> Sequence {
  claim result.linked.size == movements.size
  claim every at in 0..movements.size { result.linked[at].movement == movements[at] }

  var by_part = bridge.parts.map(_ => List<Size>())
  for index, movement in movements { by_part[movement.action.part].push(index) }

  var linked = List<Linked>(), delays = List<Delay>(), breaches = List<Breach>()
  for index, movement in movements {
    time = movement.span.start

    // Each entry is an earlier movement, and the time from which it let this one start.
    var conditions = List<(Size, Instant)>()
    own = by_part[movement.action.part]
    if own.get(own.partition_point(other => other < index) - 1) is some(previous) {
      conditions.push((previous, movements[previous].span.end))
    }

    for wait in bridge.waits {
      if wait.action != movement.action { continue }
      latest = latest_begun(movements, by_part[wait.after.part], time)
      if not is_met(wait, latest.map(at => movements[at]), time) {
        breaches.push(Breach { kind: :out_of_order, wait, time })
      } else if latest is some(at) {
        ready = movements[at].span.end + wait.delay_ms
        if time < ready { breaches.push(Breach { kind: :delay_cut_short, wait, time }) }
        if at < index { conditions.push((at, min(ready, time))) }
        if wait.delay_ms > 0 {
          span = Span { start: movements[at].span.end, end: min(ready, time) }
          delays.push(Delay { span, time })
        }
      }
    }

    last_ready = conditions.map(((_, ready)) => ready).max()
    releases = conditions.filter_map(((at, ready)) => {
      if last_ready != ready { return none }
      Release { places_back: index - at, delay: Span { start: movements[at].span.end, end: ready } }
    })

    linked.push(Linked { movement, releases })
  }

  Sequence { linked, delays, breaches }
}

// Of one part's movements, the last that had begun by `time`. Times decide and the order of rows
// doesn't, since a coarse clock gives an arrival and the start that it allows the same time.
fn latest_begun(movements: [Movement], of_part: [Size], time: Instant) -> Size? {
  count =
    of_part.partition_point(at => movements[at].span.start < time or movements[at].span.end <= time)
  of_part.get(count - 1)
}

// A wait is about where the other part is, so a leaf that was never raised counts as lowered.
fn is_met(wait: Wait, latest: Movement?, time: Instant) -> Bool {
  movement = latest else return wait.after.toward is :road
  movement.action == wait.after and movement.outcome.arrives and movement.span.end <= time
}
