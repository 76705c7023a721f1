// Assembles a bridge's movements into the closures of its road.
import ./bridges { Bridge }
import ./logs { BridgeLog }
import ./movements { Movement, Trace }
import ./spans { Instant, Span }

// Something in the log that an engineer should look at. The closures that touch `doubt` are left
// out of the figures.
pub data Fault { time: Instant, text: Text, doubt: Span }

// `movements` are in the order in which they started.
pub data Closure { span: Span, movements: List<Movement>, faults: List<Fault> = [] }

pub data History { closures: List<Closure>, faults: List<Fault> }

pub fn Closure.is_in_doubt(self) -> Bool { not @faults.is_empty() }

// The span of a closure that's in doubt may begin with a guess, so this gives a time from the log.
pub fn Closure.began(self) -> Instant { @movements.first()?.span.start else @span.end }

pub fn rebuild(bridge: Bridge, log: BridgeLog, lost_after_ms: Size) -> History {
  log_end = log.events.filter_map(events => events.last()?.time).max()
    else return History { closures: [], faults: [] }

  var all_movements = List<Movement>(), faults = List<Fault>(), blocked = List<Span>()
  for index, part in bridge.parts {
    found = movements.follow(index, log.events[index], log_end, lost_after_ms)
    all_movements.extend(found.movements)
    for hole in found.holes {
      faults.push(Fault { time: hole.time, text: "{part.name} {hole.flaw.text}", doubt: hole.span })
    }

    // A hole counts as closed road, so that a missing line doesn't break a closure into pieces.
    if part.kind.stops_traffic {
      blocked.extend(found.away)
      blocked.extend(found.holes.map(hole => hole.span))
    }
  }

  all_movements.sort_by_int(movement => movement.span.start)
  faults.sort_by_int(fault => fault.time)

  var closures = spans.merge(blocked).map(span => {
    first = all_movements.partition_point(movement => movement.span.start < span.start)
    end = all_movements.partition_point(movement => movement.span.start <= span.end)
    Closure { span, movements: all_movements[first..end] }
  })

  for fault in faults { attach(edit closures, fault) }
  History { closures, faults }
}

fn attach(edit closures: [Closure], fault: Fault) {
  first = closures.partition_point(closure => closure.span.end < fault.doubt.start)
  for edit closure in closures[first..] {
    if not closure.span.touches(fault.doubt) { break }
    closure.faults.push(fault)
  }
}
