// Compares the rebuilt closures with what a toy bridge really did.
import ./anatomy
import ./bridges { Bridge }
import ./closures { Closure }
import ./comparison
import ./samples
import ./toy { Figures, Order }

fn figures_of(bridge: Bridge, closure: Closure) -> Figures {
  times = anatomy.break_down(bridge, closure)
  expect [closure.span.start, times.machinery_ms, times.operator_ms, times.boat_ms].all(
    ms => ms % 1000 == 0
  )
  Figures {
    start: closure.span.start / 1000,
    machinery: times.machinery_ms / 1000,
    operator: times.operator_ms / 1000,
    boat: times.boat_ms / 1000,
  }
}

fn expect_agreement(orders: [Order], has_waits: Bool) {
  (ran, bridge) = (toy.run(orders, has_waits), toy.bridge(has_waits))
  log = samples.log(bridge, toy.script(ran.log))
  history = closures.rebuild(bridge, log, samples.lost_after_ms)
  real = ran.closures()
  expect history.faults == []
  expect history.closures.map(closure => figures_of(bridge, closure)) == real

  // A lock's movement that starts while the road is open isn't compared.
  travels = ran.full_travels.filter(travel => real.any(it => it.start <= travel.start <= it.end()))
  for compared in comparison.compare(bridge, history.closures, [], 0.03) {
    name = bridge.parts[compared.action.part].name
    speed = if compared.action.toward is :river { 1 } else { -1 }
    alike = travels.filter(travel => travel.machine.name == name and travel.speed == speed)
    expect compared.trend.compared.map(travel => (travel.time, travel.seconds))
      == alike.map(travel => (travel.start * 1000, F64(travel.seconds)))
  }
}

test "closures, their times and their full travels are the toy's" (
  orders: List<Order>,
  has_waits: Bool,
) {
  expect_agreement(orders, has_waits)
}

// Generated lists are mostly short, and seldom have two things happen in the same second.
test "the same goes for long runs" {
  expect_agreement(toy.random_orders(each(0..200), 60), each(false, true))
}
