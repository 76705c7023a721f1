// Assembles a bridge's movements into the closures of its road.
import ./bridges { Bridge }
import ./log_rules {
  bridges_over, fits, is_blocked, is_in_order, is_logged_travel, is_off_seat, is_surely_away,
  is_travel_at, is_unbroken, keeps_logging, points_to,
}
import ./logs { BridgeLog }
import ./movements { Movement }
import ./silences
import ./spans { Instant, Span, are_apart }
import ./survey { Survey }
import ./waits { Delay, Linked }
import ./wording

// Something in the log that an engineer should look at. It concerns the closures that touch `span`,
// and if it `casts_doubt`, they're left out of the figures.
pub data Fault { time: Instant, text: Text, span: Span, casts_doubt: Bool }

// `steps` are the movements that started during the closure, in that order, and `delays` are the
// described delays that they had to keep. `under_way` is the run of a lock that was already moving.
// `off_seat` has the times when any deck was off its seat.
pub data Closure {
  span: Span,
  steps: List<Linked>,
  delays: List<Span>,
  under_way: List<Span>,
  off_seat: List<Span>,
  faults: List<Fault> = [],
}

// `in_traffic` has the movements that started while the road was open, unless they're in doubt.
// Only a lock can make one.
pub data History { closures: List<Closure>, in_traffic: List<Movement>, faults: List<Fault> }

pub fn Closure.is_in_doubt(self) -> Bool { @faults.any(fault => fault.casts_doubt) }

// The span of a closure that's in doubt may begin with a guess, so this gives a time from the log.
pub fn Closure.began(self) -> Instant { @steps.first()?.movement.span.start else @span.end }

// Whether something that happens at `instant` happens during the closure.
pub spec fn Closure.includes(self, instant: Int) -> Bool { @span.start <= instant <= @span.end }

pub fn rebuild(
  bridge: Bridge,
  log: BridgeLog,
  lost_after_ms: Size,
  silent_after_ms: Size,
) -> History {
  require log.events.size == bridge.parts.size
  require every events in log.events {
    every at in 1..events.size { events[at - 1].time <= events[at].time }
  }

  // The road opens between any two closures.
  claim are_apart(result.closures.map(closure => closure.span))

  // A closure doesn't end while a part blocks the road, so a second lift before then is within it.
  claim every part, events in log.events {
    every at in 0..events.size {
      if bridge.parts[part].kind.stops_traffic and is_surely_away(events, at, lost_after_ms) {
        any closure in result.closures { bridges_over(closure.span, events, at) }
      }
    }
  }

  // No open road is counted as closed, except by a guess that puts the closure in doubt.
  claim every closure in result.closures {
    closure.is_in_doubt()
      or every instant in closure.span.start..closure.span.end { is_blocked(bridge, log, instant) }
  }

  // A deck is off its seat when its lines say so, and at no other time.
  claim every closure in result.closures {
    every instant in closure.span.start..closure.span.end {
      if spans.covers(closure.off_seat, instant) { is_off_seat(bridge, log, instant) }
    }
  }

  claim every part, events in log.events {
    every at in 0..events.size {
      if bridge.parts[part].kind is :deck and is_surely_away(events, at, lost_after_ms) {
        every closure in result.closures {
          every instant in closure.span.start..closure.span.end {
            if events[at].time <= instant < events[at + 1].time {
              spans.covers(closure.off_seat, instant)
            }
          }
        }
      }
    }
  }

  // A closure's movements started during it, so none belongs to two.
  claim every closure in result.closures {
    every step in closure.steps { closure.includes(step.movement.span.start) }
  }

  // Its full travels are the unbroken ones that the log has starting then.
  claim every closure in result.closures {
    every step in closure.steps {
      if step.movement.outcome is :full { is_logged_travel(log, step.movement) }
    }
  }

  claim every part, events in log.events {
    every at in 0..events.size {
      if is_unbroken(events, at) and fits(events, at + 1, lost_after_ms) {
        every closure in result.closures {
          if closure.includes(events[at].time) {
            any step in closure.steps {
              step.movement.action.part == part and is_travel_at(step.movement, events, at)
            }
          }
        }
      }
    }
  }

  // A full travel outside the closures is unbroken too, and no doubt touches it.
  claim every movement in result.in_traffic {
    (if movement.outcome is :full { is_logged_travel(log, movement) })
      and every fault in result.faults {
        not (fault.casts_doubt and fault.span.touches(movement.span))
      }
  }

  // Each contradiction in a part's lines is reported, and the closures that it touches are in
  // doubt.
  claim every events in log.events {
    every at in 0..events.size {
      if not fits(events, at, lost_after_ms) {
        any fault in result.faults { fault.casts_doubt and points_to(fault.span, events, at) }
      }
    }
  }

  claim every closure in result.closures {
    closure.is_in_doubt()
      == any fault in result.faults { fault.casts_doubt and closure.span.touches(fault.span) }
  }

  // So is a closure that's silent for too long.
  claim every closure in result.closures {
    closure.is_in_doubt() or keeps_logging(log, closure.span, silent_after_ms)
  }

  Survey { made, faults, blocked, off_seat } = take survey.of_log(bridge, log, lost_after_ms)
  history = assemble(bridge, log, made, faults, blocked, off_seat, silent_after_ms)

  // Each of a closure's milliseconds comes from some blocked span, and a guessed one has a fault.
  prove every closure in history.closures {
    every instant in closure.span.start..closure.span.end {
      closure.is_in_doubt() or is_blocked(bridge, log, instant)
    }
  }

  history
}

// Makes a closure of each stretch of `blocked` road, and gives it its movements and faults.
fn assemble(
  bridge: Bridge,
  log: BridgeLog,
  take made: List<Movement>,
  take faults: List<Fault>,
  blocked: [Span],
  off_seat: [Span],
  silent_after_ms: Size,
) -> History {
  proved require is_in_order(log)
  claim result.closures.map(closure => closure.span) == spans.merge(blocked)
  claim every closure in result.closures {
    every instant in closure.span.start..closure.span.end { spans.covers(blocked, instant) }
  }

  claim every closure in result.closures {
    every instant in closure.span.start..closure.span.end {
      spans.covers(closure.off_seat, instant) == spans.covers(off_seat, instant)
    }
  }

  claim every closure in result.closures {
    every step in closure.steps {
      closure.includes(step.movement.span.start) and (old made).has(step.movement)
    }
  }

  claim every closure in result.closures {
    every movement in old made {
      if closure.includes(movement.span.start) {
        any step in closure.steps { step.movement == movement }
      }
    }
  }

  claim every movement in result.in_traffic {
    (old made).has(movement) and every fault in result.faults {
      not (fault.casts_doubt and fault.span.touches(movement.span))
    }
  }

  claim every fault in old faults { result.faults.has(fault) }
  claim every closure in result.closures {
    closure.is_in_doubt()
      == any fault in result.faults { fault.casts_doubt and closure.span.touches(fault.span) }
  }

  claim every closure in result.closures {
    closure.is_in_doubt() or keeps_logging(log, closure.span, silent_after_ms)
  }

  made.sort_by(movement => (movement.span.start, movement.span.end))
  sequence = waits.link(bridge, made)
  prove every step in sequence.linked { (old made).has(step.movement) }
  of_locks = made.filter(movement => not bridge.parts[movement.action.part].kind.stops_traffic)
  made = []  // `sequence` has them now, and a long log has millions.
  faults.extend(sequence.breaches.map(breach => fault_of_breach(bridge, breach)))

  closed = spans.merge(blocked)
  faults.append(silence_faults(log, closed, faults, silent_after_ms))
  faults.sort_by_int(fault => fault.time)

  lock_runs = spans.merge(of_locks.map(movement => movement.span))
  openings = spans.merge(off_seat)
  var closures = closed.map(span => Closure {
    span,
    steps: steps_within(sequence.linked, span),
    delays: delays_within(sequence.delays, span),
    under_way: running_at(lock_runs, span.start),
    off_seat: spans.overlapping(openings, span),
  })

  attach_all(edit closures, faults)
  History { closures, in_traffic: sound_in_traffic(of_locks, closed, faults), faults }
}

fn doubted_spans(faults: [Fault]) -> List<Span> {
  claim are_apart(result)
  claim every span: Span {
    (any doubted in result { doubted.touches(span) })
      == any fault in faults { fault.casts_doubt and fault.span.touches(span) }
  }

  pieces = faults.filter(fault => fault.casts_doubt).map(fault => fault.span)
  merged = spans.merge(pieces)
  prove every span: Span {
    every block in merged {
      if block.touches(span) {
        any piece in pieces { piece.touches(span) }
      }
    }
  } by {
    prove if span.start < block.end and block.start <= span.end and block.start < span.start {
      spans.covers(merged, span.start)
    }
  }

  merged
}

// A closure that `others` put in doubt gets none.
fn silence_faults(log: BridgeLog, closed: [Span], others: [Fault], limit_ms: Size) -> List<Fault> {
  proved require is_in_order(log)
  claim every span in closed {
    keeps_logging(log, span, limit_ms)
      or (any fault in others { fault.casts_doubt and span.touches(fault.span) })
      or any fault in result { fault.casts_doubt and span.touches(fault.span) }
  }

  doubted = doubted_spans(others)
  var faults = List<Fault>()
  for span in closed {
    if spans.touches_any(doubted, span) { continue }
    faults.append(silences.within(log, span, limit_ms).map(quiet => fault_of_silence(quiet)))
  }

  faults
}

fn fault_of_silence(quiet: Span) -> Fault {
  Fault {
    time: quiet.start,
    text: "nothing was logged for {wording.length(quiet.length_ms())}",
    span: quiet,
    casts_doubt: true,
  }
}

// The one of these merged runs that began before `instant` and goes on after it, if there is one.
fn running_at(runs: [Span], instant: Instant) -> List<Span> {
  first = runs.partition_point(run => run.end <= instant)
  runs[first..].first_items(1).filter(run => run.start < instant)
}

fn sound_in_traffic(made: [Movement], closed: [Span], faults: [Fault]) -> List<Movement> {
  proved require are_apart(closed)
  claim every movement in result {
    made.has(movement) and every fault in faults {
      not (fault.casts_doubt and fault.span.touches(movement.span))
    }
  }

  doubted = doubted_spans(faults)
  made.filter(movement => {
    start = Span { start: movement.span.start, end: movement.span.start }
    not spans.touches_any(closed, start) and not spans.touches_any(doubted, movement.span)
  })
}

fn steps_within(linked: [Linked], span: Span) -> List<Linked> {
  proved require every i in 0..linked.size {
    every j in i..linked.size {
      linked[i].movement.span.start <= linked[j].movement.span.start
    }
  }

  claim every step in result {
    span.start <= step.movement.span.start <= span.end and linked.has(step)
  }

  claim every step in linked {
    if span.start <= step.movement.span.start <= span.end { result.has(step) }
  }

  first = linked.partition_point(step => step.movement.span.start < span.start)
  end = linked.partition_point(step => step.movement.span.start <= span.end)
  linked[first..end]
}

// The delays of the movements that started within `span`.
fn delays_within(delays: [Delay], span: Span) -> List<Span> {
  first = delays.partition_point(delay => delay.time < span.start)
  end = delays.partition_point(delay => delay.time <= span.end)
  delays[first..end].map(delay => delay.span)
}

// A movement that's out of order casts doubt, since a lost line looks the same as a bypassed
// interlock.
fn fault_of_breach(bridge: Bridge, breach: waits.Breach) -> Fault {
  Fault {
    time: breach.time,
    text: breach.text(bridge),
    span: Span { start: breach.time, end: breach.time },
    casts_doubt: breach.kind is :out_of_order,
  }
}

fn attach_all(edit closures: [Closure], faults: [Fault]) {
  proved require are_apart(closures.map(closure => closure.span))
  claim every at, closure in closures {
    closure.span == (old closures)[at].span
      and closure.steps == (old closures)[at].steps
      and closure.off_seat == (old closures)[at].off_seat
  }

  claim every at, closure in closures {
    closure.is_in_doubt()
      == ((old closures)[at].is_in_doubt()
        or any fault in faults { fault.casts_doubt and closure.span.touches(fault.span) })
  }

  for fault in faults { attach(edit closures, fault) }
}

// Gives the fault to each closure that it touches.
fn attach(edit closures: [Closure], fault: Fault) {
  proved require every i in 0..closures.size {
    every j in i + 1..closures.size { closures[i].span.end < closures[j].span.start }
  }

  claim every at, closure in closures {
    closure.span == (old closures)[at].span
      and closure.steps == (old closures)[at].steps
      and closure.off_seat == (old closures)[at].off_seat
  }

  claim every at, closure in closures {
    closure.is_in_doubt()
      == ((old closures)[at].is_in_doubt()
        or (fault.casts_doubt and closure.span.touches(fault.span)))
  }

  first = closures.partition_point(closure => closure.span.end < fault.span.start)
  end = closures.partition_point(closure => closure.span.start <= fault.span.end)
  for edit closure in closures[first..end] { closure.faults.push(fault) }
}
