// Compares the rebuilt closures with what a toy bridge really did.
import random
import ./anatomy
import ./bridges { Bridge }
import ./closures { Closure, History }
import ./comparison
import ./samples
import ./toy { Figures, Machine, Speed, Toy }

type Order = drive(Machine, Speed) | drive_all(Speed) | make_way | rest | send_all_home

fn run(orders: [Order], has_waits: Bool) -> Toy {
  var running = Toy.new(has_waits)
  for order in orders {
    match order {
      :drive(machine, speed) => running.drive(machine, speed)
      :drive_all(speed) => running.drive_all(speed)
      :make_way => for _ in 0..7 { running.drive_all(1) }
      :rest => for _ in 0..3 { running.tick() }
      :send_all_home => running.send_all_home()
    }

    running.tick()
  }

  running.send_all_home()
  running
}

fn toy_bridge(has_waits: Bool) -> Bridge {
  samples.bridge(if has_waits { samples.parts + toy.waits } else { samples.parts })
}

fn history_of(bridge: Bridge, log: [Text]) -> History {
  closures.rebuild(bridge, samples.log(bridge, log.join(",")), samples.lost_after_ms)
}

fn figures_of(bridge: Bridge, closure: Closure) -> Figures {
  times = anatomy.break_down(bridge, closure)
  expect [closure.span.start, times.machinery_ms, times.operator_ms, times.boat_ms].all(
    ms => ms % 1000 == 0
  )
  Figures {
    start: closure.span.start / 1000,
    machinery: times.machinery_ms / 1000,
    operator: times.operator_ms / 1000,
    boat: times.boat_ms / 1000,
  }
}

fn expect_agreement(orders: [Order], has_waits: Bool) {
  (ran, bridge) = (run(orders, has_waits), toy_bridge(has_waits))
  history = history_of(bridge, ran.log)
  real = ran.closures()
  expect history.faults == []
  expect history.closures.map(closure => figures_of(bridge, closure)) == real

  // A lock's movement that starts while the road is open isn't compared.
  travels = ran.full_travels.filter(travel => real.any(it => it.start <= travel.start <= it.end()))
  for compared in comparison.compare(bridge, history.closures, [], 0.03) {
    name = bridge.parts[compared.action.part].name
    speed = if compared.action.toward is :river { 1 } else { -1 }
    alike = travels.filter(travel => travel.machine.name == name and travel.speed == speed)
    expect compared.trend.compared.map(travel => (travel.time, travel.seconds))
      == alike.map(travel => (travel.start * 1000, F64(travel.seconds)))
  }
}

test "closures, their times and their full travels are the toy's" (
  orders: List<Order>,
  has_waits: Bool,
) {
  expect_agreement(orders, has_waits)
}

// Generated lists are mostly short, and seldom have two things happen in the same second.
test "the same goes for long runs" {
  var rng = random.new(each(0..200))
  orders = List.filled_by(60, _ => match rng.below(12) {
    0 => Order.send_all_home
    1 => :make_way
    2 | 3 => :rest
    4 | 5 => :drive_all(rng.below(3) - 1)
    else => :drive(Machine.all[rng.below(5)], rng.below(3) - 1)
  })

  expect_agreement(orders, each(false, true))
}
