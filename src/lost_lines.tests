// Drops each line in turn from a toy bridge's logs, and compares the closures with the whole log's.
import ./anatomy
import ./bridges { Bridge }
import ./closures { Closure, History }
import ./movements { Movement }
import ./samples
import ./toy { Line, Order }

// This makes a travel take 40 to 80 seconds, and many pauses outlast `lost_after_ms`.
const stretch = 20

// A quarter of the slowest part's travel.
const unnoticed_pause_ms = 20_000

// With no lights in the log, the gate alone holds the road for much of a closure.
const unlit = "bridge b\nbarrier gate\nlock bolt\ndeck leaf other"

fn history_of(bridge: Bridge, lines: [Line]) -> History {
  samples.history(bridge, toy.script(lines, stretch))
}

fn full_travels(closure: Closure) -> List<Movement> {
  closure.steps.map(step => step.movement).filter(movement => movement.outcome is :full)
}

// Whether the line is the start of a movement that came between a stop and a reversal. Without it,
// the log shows a part that was slow on its way back, which a sound bridge can be.
fn is_untraceable(lines: [Line], at: Size) -> Bool {
  machine = lines[at].machine
  starts = [machine.outward, machine.homeward]
  before = lines[..at].last_where(line => line.machine == machine) else return false
  after = lines[at + 1..].first_where(line => line.machine == machine) else return false
  before.word == "stopped" and starts.has(lines[at].word) and starts.has(after.word)
}

test "a lost line puts its closure in doubt, or else changes its figures by little" {
  set_time_limit(120s)

  // The first lift shows how long each travel takes.
  first_lift: List<Order> = [:make_way, :make_way, :send_all_home]
  var lines = toy.run(first_lift + toy.random_orders(each(0..300), 50), true).log
  bridge = each(toy.bridge(false), toy.bridge(true), samples.bridge(unlit))
  lines.retain(line => bridge.find_part(line.machine.name) is not none)
  whole = history_of(bridge, lines).closures
  expect not whole.any(closure => closure.is_in_doubt())

  for at, lost in lines {
    if lost.time * stretch * 1000 <= whole[0].span.end { continue }
    history = history_of(bridge, lines[..at] + lines[at + 1..])
    for real in whole {
      found = history.closures.filter(closure => closure.span.touches(real.span))
      expect not found.is_empty()
      for closure in found {
        if closure.is_in_doubt() {
          expect history.faults.any(fault => fault.casts_doubt)
          continue
        }

        expect (at, closure.span) == (at, real.span)
        expect full_travels(closure).all(travel => full_travels(real).has(travel))
        if is_untraceable(lines, at) { continue }

        (times, truth) = (anatomy.break_down(closure), anatomy.break_down(real))
        expect (times.machinery_ms - truth.machinery_ms).abs() <= unnoticed_pause_ms
        expect (times.boat_ms - truth.boat_ms).abs() <= unnoticed_pause_ms
      }
    }
  }
}
