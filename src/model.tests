// Compares the rebuilt closures with a toy bridge that's run a second at a time. The toy knows
// where its parts really are, and shares no code with the program.
import ./anatomy
import ./closures
import ./samples

table Machine | travel: Int | outward: Str | far: Str | homeward: Str | home: Str {
  gate        | 2           | "lowering"   | "down"   | "raising"     | "up"
  leaf        | 3           | "raising"    | "up"     | "lowering"    | "down"
  other       | 4           | "raising"    | "up"     | "lowering"    | "down"
}

type Speed = Int where -1 <= it <= 1
type Order = drive(Machine, Speed) | flip_lights | rest | send_all_home

data Motor { position: Int = 0, speed: Int = 0, is_undisturbed: Bool = false }

data ToyClosure { start: Int, length: Int = 0, machinery: Int = 0, open_and_still: Int = 0 }

type Toy {
  now: Int = 0,
  motors: [Motor; 3] = [Motor {}; 3],
  are_lights_on: Bool = false,
  log: List<Text> = [],
  closures: List<ToyClosure> = [],
  full_travels: Int = 0,
}

fn Toy.drive(edit self, machine: Machine, speed: Int) {
  edit motor = @motors[Int(machine)]
  is_possible = 0 <= motor.position + speed <= machine.travel
  if speed == motor.speed or not is_possible { return }

  motor.is_undisturbed = motor.position == 0 or motor.position == machine.travel
  motor.speed = speed
  word = if speed == 0 { "stopped" } else if speed > 0 { machine.outward } else { machine.homeward }
  @log.push("{@now} {machine.name} {word}")
}

fn Toy.flip_lights(edit self) {
  @are_lights_on = not @are_lights_on
  @log.push("{@now} lights {if @are_lights_on { "on" } else { "off" }}")
}

fn Toy.tick(edit self) {
  is_moving = @motors.any(motor => motor.speed != 0)
  if is_moving or @are_lights_on or @motors.any(motor => motor.position != 0) {
    if @closures.last() is not some(last) or last.start + last.length < @now {
      @closures.push(ToyClosure { start: @now })
    }

    edit closure = @closures[@closures.size - 1]
    closure.length += 1
    if is_moving {
      closure.machinery += 1
    } else if @motors[1..].any(deck => deck.position > 0) {
      closure.open_and_still += 1
    }
  }

  @now += 1
  for machine in Machine.all {
    edit motor = @motors[Int(machine)]
    motor.position += motor.speed
    if motor.speed != 0 and (motor.position == 0 or motor.position == machine.travel) {
      motor.speed = 0
      if motor.is_undisturbed { @full_travels += 1 }
      @log.push(
        "{@now} {machine.name} {if motor.position == 0 { machine.home } else { machine.far }}"
      )
    }
  }
}

fn Toy.obey(edit self, order: Order) {
  match order {
    :drive(machine, speed) => @drive(machine, speed)
    :flip_lights => @flip_lights()
    :rest => for _ in 0..3 { @tick() }
    :send_all_home => {
      for machine in Machine.all { @drive(machine, -1) }
      if @are_lights_on { @flip_lights() }
      for _ in 0..3 { @tick() }
    }
  }

  @tick()
}

test "closures, their times and their full travels are the toy's" (orders: List<Order>) {
  var toy = Toy {}
  for order in orders + [Order.send_all_home] { toy.obey(order) }

  bridge = samples.bridge(samples.parts)
  history = closures.rebuild(bridge, samples.log(bridge, toy.log.join(",")), samples.lost_after_ms)
  expect history.faults == []
  expect history.closures.size == toy.closures.size
  expect history.closures.sum(it => it.steps.count(step => step.movement.outcome is :full))
    == toy.full_travels

  for index, closure in history.closures {
    real = toy.closures[index]
    times = anatomy.break_down(bridge, closure)
    expect closure.span.start == real.start * 1000
    expect closure.span.length_ms() == real.length * 1000
    expect times.machinery_ms == real.machinery * 1000
    expect times.boat_ms <= real.open_and_still * 1000
  }
}
