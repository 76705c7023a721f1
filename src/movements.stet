// Follows one part through its events, to find its movements and the holes in its log.
import time
import ./bridges { Action, End }
import ./log_rules {
  bridges_over, fits, has_arrived, is_surely_away, is_travel_at, is_unbroken, points_to, stays_away,
}
import ./logs { Event }
import ./reversals
import ./spans { Instant, Span }

// `arrives` says whether the part is taken to be at the end that it was heading for.
pub table Outcome | arrives: Bool | text: Str {
  full            | true          | "full travel"
  completed       | true          | "completed from partway"
  stopped         | false         | "stopped"
  reversed        | false         | "reversed"
  switched        | true          | ""
  unknown         | true          | "not fully logged"
}

pub data Movement { action: Action, span: Span, outcome: Outcome }

pub table Flaw | text: Str {
  no_start     | "finished a movement whose start isn't logged"
  no_end       | "began a movement whose end isn't logged"
  no_return    | "set out for where it already was, so a movement isn't logged"
  overran      | "moved for too long before it reversed: it stalled, or a stop or arrival isn't logged"
  unfinished   | "isn't back when the log ends"
}

// A hole in the log, which showed at `time`. The missing lines are taken to be within `span`, but
// could be anywhere in `reach`.
pub data Hole { flaw: Flaw, time: Instant, span: Span, reach: Span }
  where reach.start <= span.start and span.end <= reach.end

fn hole_within(flaw: Flaw, time: Instant, span: Span) -> Hole {
  Hole { flaw, time, span, reach: span }
}

// `away` has the times when the part wasn't at rest at its road end.
pub data Trace { movements: List<Movement> = [], holes: List<Hole> = [], away: List<Span> = [] }

// A part is `presumed` to be at an end if it's probably there, but the log didn't see it arrive.
type Pose = at(End) | presumed(End) | between | moving(Run)

data Run { toward: End, start: Instant, is_from_end: Bool }

data Ended { toward: End, start: Instant, outcome: Outcome }

// What one event does to a part.
data Step { pose: Pose, ended: Ended? = none, flaw: Flaw? = none }

fn Pose.rests_at(self, end: End) -> Bool { self == :at(end) or self == :presumed(end) }

fn step_while_moving(run: Run, event: Event) -> Step {
  ended = Ended { toward: run.toward, start: run.start, outcome: :unknown }
  match event.signal {
    :stop => Step { pose: :between, ended: Ended { ..ended, outcome: :stopped } }
    :arrive(end) if end == run.toward => Step {
      pose: :at(end),
      ended: Ended { ..ended, outcome: if run.is_from_end { :full } else { :completed } },
    }
    :arrive(end) | :switch(end) => Step {
      pose: :at(end),
      ended: Ended { ..ended, toward: end },
      flaw: :no_start,
    }
    :start(toward) => {
      pose = Pose.moving(Run { toward, start: event.time, is_from_end: false })
      if toward == run.toward { return Step { pose, ended, flaw: :no_end } }
      Step { pose, ended: Ended { ..ended, outcome: :reversed } }
    }
  }
}

fn step_while_still(pose: Pose, event: Event) -> Step {
  match event.signal {
    :start(toward) => Step {
      pose: :moving(Run { toward, start: event.time, is_from_end: pose == :at(toward.opposite()) }),
      flaw: if pose.rests_at(toward) { :no_return } else { none },
    }
    :switch(toward) => Step {
      pose: :at(toward),
      ended: Ended { toward, start: event.time, outcome: :switched },
      flaw: if pose.rests_at(toward) { :no_return } else { none },
    }
    :arrive(end) if pose.rests_at(end) => Step { pose: :at(end) }  // A limit switch may bounce.
    :arrive(end) => Step {
      pose: :at(end),
      ended: Ended { toward: end, start: event.time, outcome: :unknown },
      flaw: :no_start,
    }
    :stop => Step { pose: if pose is :at(end) { :presumed(end) } else { pose }, flaw: :no_start }
  }
}

// The hole that `event` shows. Its lines belong just before that event, unless the part had to get
// back from the river first. Then they belong just after its last event, which may be closures ago.
fn hole_before(event: Event, flaw: Flaw, pose: Pose, last: Instant?, lost_after_ms: Size) -> Hole {
  now = event.time
  then = last else return hole_within(flaw, now, Span { start: now - lost_after_ms, end: now })
  is_early = flaw is :no_return and pose.rests_at(:river)
  span = if is_early {
    Span { start: then, end: min(now, then + lost_after_ms) }
  } else {
    Span { start: max(then, now - lost_after_ms), end: now }
  }

  if event.signal is not :switch(_) { return hole_within(flaw, now, span) }

  // Lights alone can hold the road for any time, so all that's between two like switches may be one
  // closure. The closure that the other switch begins or ends is whole.
  reach = if is_early {
    Span { start: then, end: max(span.end, now - 1) }
  } else {
    Span { start: min(span.start, then + 1), end: now }
  }

  Hole { flaw, time: now, span, reach }
}

// Records a movement whose end isn't logged. `now` is the part's next event, or the log's end.
fn Trace.lose(edit self, part: Size, run: Run, now: Instant, lost_after_ms: Size) {
  action = Action { part, toward: run.toward }
  @movements.push(Movement {
    action,
    span: Span { start: run.start, end: run.start },
    outcome: :unknown,
  })

  span = Span { start: run.start, end: min(now, run.start + lost_after_ms) }
  @holes.push(hole_within(:no_end, run.start, span))
}

// Whether this is where the part's first `count` events leave it.
spec fn Pose.agrees_with(self, events: [Event], count: Int, lost_after_ms: Int) -> Bool {
  if count == 0 { return self == :at(:road) }
  last = events.get(count - 1) else return false
  match self {
    :at(end) => has_arrived(events, count, end)
    :presumed(_) => last.signal is :stop and not fits(events, count - 1, lost_after_ms)
    :between => last.signal is :stop
    :moving(run) => last == Event { time: run.start, signal: :start(run.toward) }
      and run.is_from_end == has_arrived(events, count - 1, run.toward.opposite())
  }
}

// `events` are the part's own. A movement that goes on for longer than `lost_after_ms` is taken to
// have lost its end.
pub fn follow(part: Size, events: [Event], log_end: Instant, lost_after_ms: Size) -> Trace {
  require every at in 1..events.size { events[at - 1].time <= events[at].time }
  require every event in events { time.min_millis <= event.time <= log_end }

  // A movement that was stopped, reversed or resumed is never called a full travel, and any other
  // is.
  claim every movement in result.movements { movement.action.part == part }
  claim every movement in result.movements {
    if movement.outcome is :full {
      any at in 0..events.size { is_travel_at(movement, events, at) }
    }
  }

  claim every at in 0..events.size {
    if is_unbroken(events, at) and fits(events, at + 1, lost_after_ms) {
      any movement in result.movements { is_travel_at(movement, events, at) }
    }
  }

  // The part is away when its lines say so, and at no other time.
  claim every at in 0..events.size {
    if is_surely_away(events, at, lost_after_ms) {
      any span in result.away { bridges_over(span, events, at) }
    }
  }

  claim every span in result.away {
    any at in 0..events.size { stays_away(events, at, span.start, span.end) }
  }

  // No contradiction goes unnoticed.
  claim every at in 0..events.size {
    if not fits(events, at, lost_after_ms) {
      any hole in result.holes { points_to(hole.reach, events, at) }
    }
  }

  // Nor does a part that isn't back when the log ends.
  claim if not has_arrived(events, events.size, :road) {
    any hole in result.holes { hole.reach.end >= events[events.size - 1].time }
  }

  var found = Trace {}, pose = Pose.at(:road)
  for index, event in events {
    invariant pose.agrees_with(events, index, lost_after_ms)
    invariant if pose is :presumed(_) {
      any hole in found.holes { hole.reach.start <= events[index - 1].time <= hole.reach.end }
    }

    if pose is :moving(run) and event.time - run.start > lost_after_ms {
      found.lose(part, run, event.time, lost_after_ms)
      pose = :presumed(run.toward)
    }

    step = if pose is :moving(run) {
      step_while_moving(run, event)
    } else {
      step_while_still(pose, event)
    }

    last_event = events.get(index - 1)?.time
    if step.flaw is some(flaw) {
      found.holes.push(hole_before(event, flaw, pose, last_event, lost_after_ms))
    }

    // A part whose start is lost was still where the log left it, however long it stood there.
    if last_event is some(start) and not pose.rests_at(:road) and step.flaw != :no_return {
      found.away.push(Span { start, end: event.time })
    }

    if step.ended is some(ended) {
      movement = Movement {
        action: Action { part, toward: ended.toward },
        span: Span { start: ended.start, end: event.time },
        outcome: ended.outcome,
      }

      found.movements.push(movement)
    }

    pose = step.pose
  }

  if pose is :moving(run) {
    found.lose(part, run, log_end, lost_after_ms)
    pose = :presumed(run.toward)
  }

  if events.last() is some(last) and not pose.rests_at(:road) {
    found.away.push(Span { start: last.time, end: log_end })
    span = Span { start: log_end, end: log_end }
    found.holes.push(hole_within(:unfinished, log_end, span))
  }

  for span in reversals.overruns(found.movements) {
    found.holes.push(hole_within(:overran, span.start, span))
  }

  found
}
