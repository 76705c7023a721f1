// Assembles a bridge's movements into the closures of its road.
import ./bridges { Bridge }
import ./logs { BridgeLog }
import ./movements { Movement }
import ./spans { Instant, Span }
import ./waits { Linked }

// Something in the log that an engineer should look at. It concerns the closures that touch `span`,
// and if it `casts_doubt`, they're left out of the figures.
pub data Fault { time: Instant, text: Text, span: Span, casts_doubt: Bool }

// `steps` are the movements that started during the closure, in that order.
pub data Closure { span: Span, steps: List<Linked>, faults: List<Fault> = [] }

pub data History { closures: List<Closure>, faults: List<Fault> }

pub fn Closure.is_in_doubt(self) -> Bool { @faults.any(fault => fault.casts_doubt) }

// The span of a closure that's in doubt may begin with a guess, so this gives a time from the log.
pub fn Closure.began(self) -> Instant { @steps.first()?.movement.span.start else @span.end }

pub fn rebuild(bridge: Bridge, log: BridgeLog, lost_after_ms: Size) -> History {
  log_end = log.events.filter_map(events => events.last()?.time).max()
    else return History { closures: [], faults: [] }

  var all_movements = List<Movement>(), faults = List<Fault>(), blocked = List<Span>()
  for index, part in bridge.parts {
    found = movements.follow(index, log.events[index], log_end, lost_after_ms)
    all_movements.extend(found.movements)
    for hole in found.holes {
      text = "{part.name} {hole.flaw.text}"
      faults.push(Fault { time: hole.time, text, span: hole.reach, casts_doubt: true })
    }

    // A hole counts as closed road, so that a missing line doesn't break a closure into pieces.
    if part.kind.stops_traffic {
      blocked.extend(found.away)
      blocked.extend(found.holes.map(hole => hole.span))
    }
  }

  all_movements.sort_by(movement => (movement.span.start, movement.span.end))
  sequence = waits.link(bridge, all_movements)
  faults.extend(sequence.breaches.map(breach => fault_of(bridge, breach)))
  faults.sort_by_int(fault => fault.time)

  var closures = spans.merge(blocked).map(span => {
    first = all_movements.partition_point(movement => movement.span.start < span.start)
    end = all_movements.partition_point(movement => movement.span.start <= span.end)
    Closure { span, steps: sequence.linked[first..end] }
  })

  for fault in faults { attach(edit closures, fault) }
  History { closures, faults }
}

// A movement that's out of order casts doubt, since a lost line looks the same as a bypassed
// interlock.
fn fault_of(bridge: Bridge, breach: waits.Breach) -> Fault {
  Fault {
    time: breach.time,
    text: breach.text(bridge),
    span: Span { start: breach.time, end: breach.time },
    casts_doubt: breach.kind is :out_of_order,
  }
}

fn attach(edit closures: [Closure], fault: Fault) {
  first = closures.partition_point(closure => closure.span.end < fault.span.start)
  for edit closure in closures[first..] {
    if not closure.span.touches(fault.span) { break }
    closure.faults.push(fault)
  }
}
