// A toy bridge that's run a second at a time, and writes a log. It knows where its parts really
// are, and shares no code with the program.
import random
import ./bridges { Bridge }
import ./samples

pub table Machine | travel: Int | outward: Str | far: Str   | homeward: Str | home: Str {
  lights          | 0           | "on"         | "on"       | "off"         | "off"
  gate            | 2           | "lowering"   | "down"     | "raising"     | "up"
  bolt            | 2           | "unlocking"  | "unlocked" | "locking"     | "locked"
  leaf            | 3           | "raising"    | "up"       | "lowering"    | "down"
  other           | 4           | "raising"    | "up"       | "lowering"    | "down"
}

const decks: List<Machine> = [:leaf, :other]

// 1 is outward, to make way for a boat, and -1 is homeward.
pub type Speed = Int where -1 <= it <= 1

// `machine` may set out at `speed` once `after` has been at that same end for `delay` seconds.
data Interlock { machine: Machine, speed: Speed, after: Machine, delay: Int = 0 }

const interlocks: List<Interlock> = [
  Interlock { machine: :gate, speed: 1, after: :lights, delay: 2 },
  Interlock { machine: :bolt, speed: 1, after: :gate },
  Interlock { machine: :leaf, speed: 1, after: :bolt, delay: 1 },
  Interlock { machine: :other, speed: 1, after: :bolt },
  Interlock { machine: :other, speed: 1, after: :gate, delay: 3 },
  Interlock { machine: :bolt, speed: -1, after: :leaf },
  Interlock { machine: :bolt, speed: -1, after: :other, delay: 1 },
  Interlock { machine: :gate, speed: -1, after: :bolt },
  Interlock { machine: :lights, speed: -1, after: :gate },
]

// The same, as the program is told them.
pub const waits = """
  gate lower after lights on + 2s
  bolt unlock after gate lower
  leaf raise after bolt unlock + 1s
  other raise after bolt unlock, gate lower + 3s
  bolt lock after leaf lower, other lower + 1s
  gate raise after bolt lock
  lights off after gate raise
  """

data Motor {
  position: Int = 0,
  speed: Int = 0,
  started: Int = 0,
  arrived: Int? = none,
  is_undisturbed: Bool = false,
}

// `delayed` has the start of each movement that a delay kept waiting in this second.
data Second { is_closed: Bool, motors: [Motor; 5], delayed: List<Int> = [] }

pub data Line { time: Int, machine: Machine, word: Text }

// The lines as `samples.log` takes them, where each of the toy's seconds lasts `stretch` seconds.
pub fn script(lines: [Line], stretch: Int = 1) -> Text {
  lines.map(line => "{line.time * stretch} {line.machine.name} {line.word}").join(",")
}

pub data FullTravel { start: Int, machine: Machine, speed: Int, seconds: Int }

// All of these are in seconds.
pub data Figures { start: Int, machinery: Int = 0, operator: Int = 0, boat: Int = 0 }

pub fn Figures.end(self) -> Int { @start + @machinery + @operator + @boat }

pub type Toy {
  has_waits: Bool,
  motors: [Motor; 5] = [Motor {}; 5],
  past: List<Second> = [],
  pub readonly log: List<Line> = [],
  pub readonly full_travels: List<FullTravel> = [],
}

fn Toy.new(has_waits: Bool) -> Toy { Toy { has_waits } }

fn Toy.now(self) -> Int { @past.size }

// The lights are at 1 when they're on.
fn Toy.end_of(self, machine: Machine, speed: Int) -> Int {
  if speed < 0 { 0 } else { max(machine.travel, 1) }
}

fn Toy.rests_at(self, machine: Machine, speed: Int) -> Bool {
  motor = @motors[Int(machine)]
  motor.speed == 0 and motor.position == @end_of(machine, speed)
}

fn Toy.allows(self, interlock: Interlock) -> Bool {
  @rests_at(interlock.after, interlock.speed)
    and (@motors[Int(interlock.after)].arrived is not some(then)
      or then + interlock.delay <= @now())
}

// An order that can't be carried out now is ignored.
fn Toy.drive(edit self, machine: Machine, speed: Speed) {
  if speed == @motors[Int(machine)].speed or (speed != 0 and @rests_at(machine, speed)) { return }
  kept = interlocks.filter(it => @has_waits and it.machine == machine and it.speed == speed)
  if not kept.all(interlock => @allows(interlock)) { return }

  now = @now()
  for interlock in kept {
    then = @motors[Int(interlock.after)].arrived else continue
    for edit second in @past[then..then + interlock.delay] { second.delayed.push(now) }
  }

  word = if speed == 0 { "stopped" } else if speed > 0 { machine.outward } else { machine.homeward }
  @log.push(Line { time: now, machine, word })

  position = @motors[Int(machine)].position
  @motors[Int(machine)] = if machine is :lights {
    Motor { position: 1 - position, arrived: now }
  } else {
    Motor { position, speed, started: now, is_undisturbed: @rests_at(machine, -speed) }
  }
}

fn Toy.tick(edit self) {
  @past.push(Second {
    is_closed: Machine.all.any(machine => machine is not :bolt and not @rests_at(machine, -1)),
    motors: @motors,
  })

  now = @now()
  for machine in Machine.all {
    motor = @motors[Int(machine)]
    position = motor.position + motor.speed
    if motor.speed == 0 or position != @end_of(machine, motor.speed) {
      @motors[Int(machine)].position = position
      continue
    }

    if motor.is_undisturbed {
      seconds = now - motor.started
      @full_travels.push(FullTravel { start: motor.started, machine, speed: motor.speed, seconds })
    }

    word = if position == 0 { machine.home } else { machine.far }
    @log.push(Line { time: now, machine, word })
    @motors[Int(machine)] = Motor { position, arrived: now }
  }
}

// Moves whatever may move that way, for a second.
fn Toy.drive_all(edit self, speed: Speed) {
  for machine in Machine.all { @drive(machine, speed) }
  @tick()
}

fn Toy.send_all_home(edit self) {
  while not Machine.all.all(machine => @rests_at(machine, -1)) { @drive_all(-1) }
}

fn Second.has_deck_off_seat(self) -> Bool { decks.any(deck => @motors[Int(deck)].position > 0) }

// What each closure's time really went on.
pub fn Toy.closures(self) -> List<Figures> {
  var closures = List<Figures>(), start = 0
  for spell in @past.chunks_by(second => second.is_closed) {
    end = start + spell.size
    var figures = Figures { start }
    for at in start..end {
      is_moving = @past[at].motors.any(motor => motor.speed != 0)
      if is_moving or @past[at].delayed.any(began => start <= began <= end) {
        figures.machinery += 1
      } else if @past[at].has_deck_off_seat() {
        figures.boat += 1
      } else {
        figures.operator += 1
      }
    }

    if spell[0].is_closed { closures.push(figures) }
    start = end
  }

  closures
}

// For each second of the closure, whether a delay, the gate, the bolt and a deck were running.
pub fn Toy.work_during(self, closure: Figures) -> List<[Bool; 4]> {
  @past[closure.start..closure.end()].map(second => [
    second.delayed.any(began => closure.start <= began <= closure.end()),
    second.motors[Int(Machine.gate)].speed != 0,
    second.motors[Int(Machine.bolt)].speed != 0,
    decks.any(deck => second.motors[Int(deck)].speed != 0),
  ])
}

pub type Order = drive(Machine, Speed) | drive_all(Speed) | make_way | rest | send_all_home

pub fn run(orders: [Order], has_waits: Bool) -> Toy {
  var running = Toy.new(has_waits)
  for order in orders {
    match order {
      :drive(machine, speed) => running.drive(machine, speed)
      :drive_all(speed) => running.drive_all(speed)
      :make_way => for _ in 0..7 { running.drive_all(1) }
      :rest => for _ in 0..3 { running.tick() }
      :send_all_home => running.send_all_home()
    }

    running.tick()
  }

  running.send_all_home()
  running
}

pub fn bridge(has_waits: Bool) -> Bridge {
  samples.bridge(if has_waits { samples.parts + waits } else { samples.parts })
}

// Orders that are rich in stops and reversals, since one machine often gets several in a row.
pub fn random_orders(seed: Int, count: Size) -> List<Order> {
  var rng = random.new(seed), machine = Machine.leaf
  List.filled_by(count, _ => {
    if rng.chance(0.3) { machine = Machine.all[rng.below(5)] }
    match rng.below(16) {
      0 => Order.send_all_home
      1 | 2 => :make_way
      3 | 4 => :rest
      5 | 6 => :drive_all(rng.below(3) - 1)
      else => :drive(machine, rng.below(3) - 1)
    }
  })
}
