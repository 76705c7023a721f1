// Divides a closure's machinery time between the delays and each kind of part.
import ./anatomy
import ./bridges { Bridge, Kind }
import ./closures { Closure }
import ./spans { Span, covers }

// The cases are in the order of their columns, and named after them. Time that's shared goes to
// work that held the road, and then to the lowest `precedence`.
pub table Work | precedence: Int {
  delays       | 3
  barriers     | 1
  locks        | 2
  decks        | 0
}

// Lights switch in no time, so all that they cost is the delay of a warning.
table work_of(kind: Kind) -> Work {
  :lights  => :delays
  :barrier => :barriers
  :lock    => :locks
  :deck    => :decks
}

// The milliseconds that went on each kind of work, in the order of `Work.all`.
pub type Shares = [Int; 4]

// One movement or delay. Of those that run together, the lowest rank gets the time.
data Stint { span: Span, work: Work, held_road: Bool }

const rank_count = 8

fn rank(work: Work, held_road: Bool) -> Int {
  work.precedence + if held_road { 0 } else { 4 }
}

spec fn is_moving(bridge: Bridge, closure: Closure, kind: Kind, instant: Int) -> Bool {
  any step in closure.steps {
    step.movement.span.start <= instant < step.movement.span.end
      and bridge.parts.get(step.movement.action.part)?.kind == kind
  }
}

// Whether work of this kind goes on in this millisecond.
spec fn is_running(bridge: Bridge, closure: Closure, work: Work, instant: Int) -> Bool {
  match work {
    :delays => covers(closure.delays, instant) or is_moving(bridge, closure, :lights, instant)
    :barriers => is_moving(bridge, closure, :barrier, instant)
    :locks => covers(closure.under_way, instant) or is_moving(bridge, closure, :lock, instant)
    :decks => is_moving(bridge, closure, :deck, instant)
  }
}

spec fn has_work(stints: [Stint], work: Work, instant: Int) -> Bool {
  any stint in stints {
    stint.work == work and stint.span.start <= instant < stint.span.end
  }
}

// Whether a stint whose rank is below `limit` runs in this millisecond.
spec fn is_taken(stints: [Stint], limit: Int, instant: Int) -> Bool {
  any stint in stints {
    rank(stint.work, stint.held_road) < limit and stint.span.start <= instant < stint.span.end
  }
}

pub fn shares(bridge: Bridge, closure: Closure) -> Shares {
  proved require not closure.is_in_doubt()

  // All the machinery time is counted, and none of it twice.
  claim result[0] + result[1] + result[2] + result[3] == anatomy.break_down(closure).machinery_ms

  // No kind is blamed for time in which it wasn't running, and each gets all that it had to itself.
  spec instants = range_list(closure.span.start, closure.span.end)
  claim every work: Work {
    result[Int(work)] <= instants.count(at => is_running(bridge, closure, work, at))
  }

  claim every work: Work {
    result[Int(work)] >= instants.count(at => every other: Work {
      is_running(bridge, closure, other, at) == (other == work)
    })
  }

  share_out(stints_of(bridge, closure), closure.span)
}

fn stints_of(bridge: Bridge, closure: Closure) -> List<Stint> {
  claim every instant: Int {
    is_taken(result, rank_count, instant) == anatomy.is_working(closure, instant)
  }

  claim every work: Work, instant: Int {
    has_work(result, work, instant) == is_running(bridge, closure, work, instant)
  }

  critical = anatomy.critical_path(closure)
  critical_delays = Set.of(critical.delays)
  moves = List.filled_by(closure.steps.size, at => {
    movement = closure.steps[at].movement
    work = work_of(bridge.parts[movement.action.part].kind)
    Stint { span: movement.span, work, held_road: critical.steps[at] }
  })

  moves
    + closure.delays.map(span => Stint {
      span,
      work: :delays,
      held_road: critical_delays.has(span),
    })
    + closure.under_way.map(span => Stint { span, work: :locks, held_road: false })
}

// Whether the lowest rank that runs in this millisecond is one of this work's.
spec fn goes_to(stints: [Stint], work: Work, instant: Int) -> Bool {
  (held, spare) = (rank(work, true), rank(work, false))
  (is_taken(stints, held + 1, instant) and not is_taken(stints, held, instant))
    or (is_taken(stints, spare + 1, instant) and not is_taken(stints, spare, instant))
}

// Each of the work's two ranks gets the time that it adds to the ranks before it.
fn share_of(stints: [Stint], work: Work, closed: Span) -> Int {
  claim result == range_list(closed.start, closed.end).count(at => goes_to(stints, work, at))

  (held, spare) = (rank(work, true), rank(work, false))
  time_before(stints, held + 1, closed)
    - time_before(stints, held, closed)
    + time_before(stints, spare + 1, closed)
    - time_before(stints, spare, closed)
}

fn share_out(stints: [Stint], closed: Span) -> Shares {
  spec instants = range_list(closed.start, closed.end)
  claim result[0] + result[1] + result[2] + result[3]
    == instants.count(at => is_taken(stints, rank_count, at))
  claim every work: Work {
    result[Int(work)] == instants.count(at => goes_to(stints, work, at))
  }

  [
    share_of(stints, :delays, closed),
    share_of(stints, :barriers, closed),
    share_of(stints, :locks, closed),
    share_of(stints, :decks, closed),
  ]
}

fn time_before(stints: [Stint], limit: Int, closed: Span) -> Int {
  claim result == range_list(closed.start, closed.end).count(at => is_taken(stints, limit, at))

  ahead = stints.filter(stint => rank(stint.work, stint.held_road) < limit)
  spans.covered_ms(ahead.map(stint => stint.span), closed)
}
