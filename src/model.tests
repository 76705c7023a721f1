// Compares the rebuilt closures with what a toy bridge really did.
import ./anatomy
import ./bridges { Action, Bridge, Wait }
import ./closures { Closure }
import ./comparison
import ./gauge { Readings }
import ./kinds
import ./samples
import ./toy { Figures, Order }

fn figures_of(closure: Closure) -> Figures {
  times = anatomy.break_down(closure)
  expect [closure.span.start, times.machinery_ms, times.operator_ms, times.boat_ms].all(
    ms => ms % 1000 == 0
  )
  Figures {
    start: closure.span.start / 1000,
    machinery: times.machinery_ms / 1000,
    operator: times.operator_ms / 1000,
    boat: times.boat_ms / 1000,
  }
}

fn expect_agreement(orders: [Order], has_waits: Bool) {
  (ran, bridge) = (toy.run(orders, has_waits), toy.bridge(has_waits))
  history = samples.history(bridge, toy.script(ran.log))
  expect history.faults == []
  expect history.closures.map(closure => figures_of(closure)) == ran.closures()

  for compared in comparison.compare(bridge, history, Readings {}, Readings {}, 0.03) {
    name = bridge.parts[compared.action.part].name
    speed = if compared.action.toward is :river { 1 } else { -1 }
    alike = ran.full_travels.filter(travel => travel.machine.name == name and travel.speed == speed)
    expect compared.trend.compared.map(travel => (travel.time, travel.seconds))
      == alike.map(travel => (travel.start * 1000, F64(travel.seconds)))
  }
}

test "closures, their times and their full travels are the toy's" (
  orders: List<Order>,
  has_waits: Bool,
) {
  expect_agreement(orders, has_waits)
}

// Generated lists are mostly short, and seldom have two things happen in the same second.
test "in long runs, closures, their times and their full travels are the toy's" {
  expect_agreement(toy.random_orders(each(0..200), 60), each(false, true))
}

// Which of the delays, barriers, locks and decks gets this millisecond, given those that really
// ran.
fn column_for(bridge: Bridge, closure: Closure, instant: Int, running: [Bool; 4]) -> Int? {
  critical = anatomy.critical_path(closure)
  var held = [critical.delays.any(span => span.start <= instant < span.end), false, false, false]
  for at, step in closure.steps {
    if critical.steps[at] and step.movement.span.start <= instant < step.movement.span.end {
      match bridge.parts[step.movement.action.part].kind {
        :barrier => held[1] = true
        :lock => held[2] = true
        :deck => held[3] = true
        :lights => panic("lights take no time")
      }
    }
  }

  order = [3, 1, 2, 0].filter(column => running[column])
  order.first_where(column => held[column]) else order.first()
}

test "each second of machinery time goes to one kind of work that the toy was doing" {
  has_waits = each(false, true)
  (ran, bridge) = (toy.run(toy.random_orders(each(0..200), 60), has_waits), toy.bridge(has_waits))
  history = samples.history(bridge, toy.script(ran.log))
  for index, figures in ran.closures() {
    closure = history.closures[index]
    var expected = [0; 4]
    for second, running in ran.work_during(figures) {
      column = column_for(bridge, closure, (figures.start + second) * 1000, running) else continue
      expected[column] += 1000
    }

    expect kinds.shares(bridge, closure) == expected
    expect expected.sum() == figures.machinery * 1000
  }
}

// The movements that held the road, in an order that doesn't depend on the description's.
fn holders(bridge: Bridge, script: Str) -> List<(Int, Text)> {
  history = samples.history(bridge, script)
  var held = List<(Int, Text)>()
  for closure in history.closures {
    for at, is_critical in anatomy.critical_path(closure).steps {
      movement = closure.steps[at].movement
      if is_critical {
        held.push((movement.span.start, bridge.label(movement.action)))
      }
    }
  }

  held.sorted()
}

test "what held the road doesn't depend on the order of the description" {
  has_waits = each(false, true)
  script = toy.script(toy.run(toy.random_orders(each(0..200), 60), has_waits).log)
  bridge = toy.bridge(has_waits)
  reordered = Bridge {
    ..samples.bridge("bridge b\ndeck other leaf\nlock bolt\nbarrier gate\nlights lights"),
    waits: bridge.waits.reversed().map(wait => Wait {
      ..wait,
      action: Action { ..wait.action, part: 4 - wait.action.part },
      after: Action { ..wait.after, part: 4 - wait.after.part },
    }),
  }

  expect holders(reordered, script) == holders(bridge, script)
}

test "with no waits, a movement held the road if it finished last, or its part's next one held it" {
  bridge = toy.bridge(false)
  script = toy.script(toy.run(toy.random_orders(each(0..200), 60), false).log)
  history = samples.history(bridge, script)
  for closure in history.closures {
    is_critical = anatomy.critical_path(closure).steps
    made = closure.steps.map(step => step.movement)
    in_time = made.filter(movement => movement.span.end <= closure.span.end)
    for at, movement in made {
      end = movement.span.end
      if end > closure.span.end or movement.outcome is :switched {
        expect not is_critical[at]
      } else if not in_time.any(other => other.span.start < end < other.span.end) {
        expect is_critical[at]
      } else if is_critical[at] {
        next = made[at + 1..].find_where(other => other.action.part == movement.action.part)
        expect next is some(places) and is_critical[at + 1 + places]
      }
    }
  }
}
