// Divides a closure's machinery time between the delays and each kind of part.
import arrays
import ./anatomy
import ./bridges { Bridge, Kind }
import ./closures { Closure }
import ./spans { Span, covers }

// The cases are in the order of their columns, and named after them. Time that's shared goes to
// work that held the road, and then to the lowest `precedence`.
pub table Work | precedence: Int {
  delays       | 3
  barriers     | 1
  locks        | 2
  decks        | 0
}

// Lights switch in no time, so all that they cost is the delay of a warning.
table work_of(kind: Kind) -> Work {
  :lights  => :delays
  :barrier => :barriers
  :lock    => :locks
  :deck    => :decks
}

// The milliseconds that went on each kind of work, in the order of `Work.all`.
pub type Shares = [Int; 4]

// One movement or delay. Of those that run together, the lowest rank gets the time.
data Stint { span: Span, work: Work, held_road: Bool }

const rank_count = 8

fn rank(work: Work, held_road: Bool) -> Int {
  work.precedence + if held_road { 0 } else { 4 }
}

// Whether work of this kind goes on in this millisecond.
spec fn is_running(bridge: Bridge, closure: Closure, work: Work, instant: Int) -> Bool {
  (work is :delays and covers(closure.delays, instant))
    or (work is :locks and covers(closure.under_way, instant))
    or any step in closure.steps {
      step.movement.span.start <= instant < step.movement.span.end
        and bridge.parts.get(step.movement.action.part) is some(part)
        and work_of(part.kind) == work
    }
}

pub fn shares(bridge: Bridge, closure: Closure) -> Shares {
  proved require not closure.is_in_doubt()

  share_out(stints_of(bridge, closure), closure.span)
}

fn stints_of(bridge: Bridge, closure: Closure) -> List<Stint> {
  critical = anatomy.critical_path(closure)
  critical_delays = Set.of(critical.delays)
  moves = List.filled_by(closure.steps.size, at => {
    movement = closure.steps[at].movement
    work = work_of(bridge.parts[movement.action.part].kind)
    Stint { span: movement.span, work, held_road: critical.steps[at] }
  })

  moves
    + closure.delays.map(span => Stint {
      span,
      work: :delays,
      held_road: critical_delays.has(span),
    })
    + closure.under_way.map(span => Stint { span, work: :locks, held_road: false })
}

// Each rank gets the time that it adds to the ranks before it.
fn share_out(stints: [Stint], closed: Span) -> Shares {
  before = List.filled_by(rank_count + 1, limit => time_before(stints, limit, closed))
  arrays.map(Work.all, work => {
    (held, spare) = (rank(work, true), rank(work, false))
    before[held + 1] - before[held] + before[spare + 1] - before[spare]
  })
}

fn time_before(stints: [Stint], limit: Int, closed: Span) -> Int {
  ahead = stints.filter(stint => rank(stint.work, stint.held_road) < limit)
  spans.covered_ms(ahead.map(stint => stint.span), closed)
}
