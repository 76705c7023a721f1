// What the time of one closure went on.
import ./bridges { Bridge }
import ./closures { Closure }
import ./movements { Movement }
import ./spans { Instant, Span, covers }

pub data Breakdown { machinery_ms: Int, operator_ms: Int, boat_ms: Int }

// Whether a movement, or a delay that the closure had to keep, runs in this millisecond.
pub spec fn is_working(closure: Closure, instant: Int) -> Bool {
  covers(closure.delays, instant)
    or covers(closure.under_way, instant)
    or any step in closure.steps { step.movement.span.start <= instant < step.movement.span.end }
}

// A closure that's in doubt has no figures, which every caller has to prove that it respects.
pub fn break_down(closure: Closure) -> Breakdown {
  proved require not closure.is_in_doubt()

  // Every millisecond for which the road was closed is counted, and counted once.
  claim result.machinery_ms + result.operator_ms + result.boat_ms
    == closure.span.end - closure.span.start
  claim result.machinery_ms >= 0 and result.operator_ms >= 0 and result.boat_ms >= 0

  // It's the machinery's if anything is working, and otherwise the boat's if a deck is off its
  // seat.
  spec instants = range_list(closure.span.start, closure.span.end)
  claim result.machinery_ms == instants.count(at => is_working(closure, at))
  claim result.boat_ms
    == instants.count(at => not is_working(closure, at) and covers(closure.off_seat, at))

  split(closure.span, working_spans(closure), closure.off_seat)
}

// A millisecond is the machinery's if anything is `working`, or else the boat's if a deck is
// `standing` open, or else the operator's.
fn split(closed: Span, working: [Span], standing: [Span]) -> Breakdown {
  spec instants = range_list(closed.start, closed.end)
  claim result.machinery_ms == instants.count(at => covers(working, at))
  claim result.boat_ms == instants.count(at => not covers(working, at) and covers(standing, at))
  claim result.operator_ms
    == instants.count(at => not covers(working, at) and not covers(standing, at))
  claim result.machinery_ms + result.operator_ms + result.boat_ms == closed.end - closed.start

  either = working + standing
  machinery_ms = spans.covered_ms(working, closed)
  either_ms = spans.covered_ms(either, closed)
  Breakdown {
    machinery_ms,
    operator_ms: closed.length_ms() - either_ms,
    boat_ms: either_ms - machinery_ms,
  }
}

// A delay that the description calls for is the controller's doing, so it's machinery time too.
fn working_spans(closure: Closure) -> List<Span> {
  claim every instant: Int { covers(result, instant) == is_working(closure, instant) }

  closure.steps.map(step => step.movement.span) + closure.delays + closure.under_way
}

fn deck_movements(bridge: Bridge, closure: Closure) -> List<Movement> {
  spec steps =
    closure.steps.filter(step => bridge.parts.get(step.movement.action.part)?.kind == :deck)
  claim result == steps.map(step => step.movement)

  closure.steps.map(step => step.movement).filter(it => bridge.parts[it.action.part].kind is :deck)
}

// A lift is partial if no deck got all the way up.
pub type Lift = full | partial

// A new lift begins whenever a deck is raised after one was lowered, even if it never got down.
pub fn lifts(bridge: Bridge, closure: Closure) -> List<Lift> {
  proved require not closure.is_in_doubt()

  decks = deck_movements(bridge, closure)
  decks.chunks_by(movement => movement.action.toward).filter_map(run => {
    if run[0].action.toward is :road { return none }
    if run.any(movement => movement.outcome.arrives) { Lift.full } else { Lift.partial }
  })
}

// `steps` says of each step whether it held the road, and `delays` are the delays that did.
pub data CriticalPath { steps: List<Bool>, delays: List<Span> }

// A step held the road if nothing else was still running when it, or the delay after it, was over,
// or else if one that held the road was waiting for it. A delay that ran out early held nothing up,
// and nor did a lock that was still moving when the road reopened.
pub fn critical_path(closure: Closure) -> CriticalPath {
  steps = closure.steps
  holding = steps.flat_map(step => {
    if step.movement.span.end > closure.span.end { return [] }
    [step.movement.span] + step.releases.map(release => release.delay)
  })

  midway = spans.merge(holding.filter_map(span => inside(span)))
  var holds = List.filled(steps.size, false), delays = List<Span>()
  for spell in spans.merge(holding) {
    first = steps.partition_point(step => step.movement.span.start < spell.start)
    end = steps.partition_point(step => step.movement.span.start <= spell.end)
    for at in reverse first..end {
      movement = steps[at].movement
      if movement.span.end > closure.span.end { continue }
      if movement.outcome is not :switched and ends_last(movement.span, midway) { holds[at] = true }
      for release in steps[at].releases {
        has_delay = release.delay.length_ms() > 0
        if not (holds[at] or (has_delay and ends_last(release.delay, midway))) { continue }
        if has_delay { delays.push(release.delay) }
        awaited = at - release.places_back
        if awaited >= first { holds[awaited] = true }
      }
    }
  }

  // Lights take no time, so they only pass the blame on.
  for at, step in steps {
    if step.movement.outcome is :switched { holds[at] = false }
  }

  CriticalPath { steps: holds, delays }
}

// The instants that are after its start and before its end.
fn inside(span: Span) -> Span? {
  if span.length_ms() >= 2 { Span { start: span.start + 1, end: span.end - 1 } } else { none }
}

fn ends_last(span: Span, midway: [Span]) -> Bool {
  proved require spans.are_apart(midway)

  not spans.touches_any(midway, Span { start: span.end, end: span.end })
}
