// Follows each of a bridge's parts, and pools what's found.
import ./bridges { Bridge, Part }
import ./closures { Fault }
import ./log_rules {
  bridges_over, fits, is_blocked, is_logged_travel, is_off_seat, is_surely_away, is_travel_at,
  is_unbroken, points_to,
}
import ./logs { BridgeLog, Event }
import ./movements { Hole, Movement }
import ./spans { Span }

// What following each part has found. `blocked` has the times when the road is taken to be closed,
// and `off_seat` those when a deck is off its seat.
pub data Survey {
  made: List<Movement> = [],
  faults: List<Fault> = [],
  blocked: List<Span> = [],
  off_seat: List<Span> = [],
}

// Whether it leaves out none of this part's travels, contradictions or times of blocking the road.
pub spec fn Survey.has_all_of(
  self,
  part: Int,
  stops_traffic: Bool,
  events: [Event],
  lost_after_ms: Int,
) -> Bool {
  (every at in 0..events.size {
    if is_unbroken(events, at) and fits(events, at + 1, lost_after_ms) {
      any movement in @made {
        movement.action.part == part and is_travel_at(movement, events, at)
      }
    }
  })
    and (every at in 0..events.size {
      if not fits(events, at, lost_after_ms) {
        any fault in @faults { fault.casts_doubt and points_to(fault.span, events, at) }
      }
    })
    and (every at in 0..events.size {
      if stops_traffic and is_surely_away(events, at, lost_after_ms) {
        any span in @blocked { bridges_over(span, events, at) }
      }
    })
}

// Whether `off_seat` has all the time that this deck's lines have it away.
pub spec fn has_every_lift(off_seat: [Span], events: [Event], lost_after_ms: Int) -> Bool {
  every at in 0..events.size {
    if is_surely_away(events, at, lost_after_ms) {
      any span in off_seat { bridges_over(span, events, at) }
    }
  }
}

// Whether all that it holds is in the log, apart from guesses that come with a fault.
pub spec fn Survey.invents_nothing(self, bridge: Bridge, log: BridgeLog) -> Bool {
  (every movement in @made {
    if movement.outcome is :full { is_logged_travel(log, movement) }
  })
    and every span in @blocked {
      (every instant in span.start..span.end { is_blocked(bridge, log, instant) })
        or any fault in @faults {
          fault.casts_doubt and fault.span.start <= span.start and span.end <= fault.span.end
        }
    }
}

pub fn of_log(bridge: Bridge, log: BridgeLog, lost_after_ms: Size) -> Survey {
  require log.events.size == bridge.parts.size
  claim result.invents_nothing(bridge, log)
  claim every index, part in bridge.parts {
    result.has_all_of(index, part.kind.stops_traffic, log.events[index], lost_after_ms)
  }

  claim every span in result.off_seat {
    every instant in span.start..span.end { is_off_seat(bridge, log, instant) }
  }

  claim every index, part in bridge.parts {
    if part.kind is :deck {
      has_every_lift(result.off_seat, log.events[index], lost_after_ms)
    }
  }

  var all = Survey {}
  log_end = log.events.filter_map(events => events.last()?.time).max() else return all
  has_lights = bridge.parts.any(part => part.kind is :lights)
  for index, part in bridge.parts {
    invariant every done in 0..index {
      all.has_all_of(done, bridge.parts[done].kind.stops_traffic, log.events[done], lost_after_ms)
    }

    invariant every done in 0..index {
      if bridge.parts[done].kind is :deck {
        has_every_lift(all.off_seat, log.events[done], lost_after_ms)
      }
    }

    events = log.events[index]
    found = movements.follow(index, events, log_end, lost_after_ms)
    all.made.extend(found.movements)
    if part.kind is :deck { all.off_seat.extend(found.away) }

    // With no lights to hold a closure together, this part alone may have held the road until its
    // next line.
    may_hold_alone = part.kind.stops_traffic and not has_lights
    all.faults.append(found.holes.map(hole => {
      reach = if may_hold_alone { until_next_line(hole.reach, events) } else { hole.reach }
      fault_of_hole(part, hole, reach)
    }))

    // A hole counts as closed road, so that a missing line doesn't break a closure into pieces.
    if part.kind.stops_traffic {
      all.blocked.extend(found.away)
      all.blocked.extend(found.holes.map(hole => hole.span))
    }
  }

  all
}

fn fault_of_hole(part: Part, hole: Hole, reach: Span) -> Fault {
  Fault { time: hole.time, text: "{part.name} {hole.flaw.text}", span: reach, casts_doubt: true }
}

// Lengthens the span to a line that says where the part is or where it's going, as `stopped`
// doesn't.
fn until_next_line(span: Span, events: [Event]) -> Span {
  claim result.start == span.start and result.end >= span.end

  count = events.partition_point(event => event.time <= span.end)
  if events.get(count - 1) is some(last) and last.time == span.end and last.signal is not :stop {
    return span
  }

  Span { start: span.start, end: events.get(count)?.time else span.end }
}
