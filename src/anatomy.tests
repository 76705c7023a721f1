import ./samples

fn only_closure(bridge: Bridge, script: Str) -> Closure {
  history = samples.history(bridge, script)
  [closure] = history.closures else panic("expected one closure")
  closure
}

// Machinery, operator and boat time, in seconds.
fn seconds(description: Str, script: Str) -> (Int, Int, Int) {
  bridge = samples.bridge(description)
  times = break_down(only_closure(bridge, script))
  (times.machinery_ms / 1000, times.operator_ms / 1000, times.boat_ms / 1000)
}

test "a delay in the description is machinery time" {
  script = samples.plain_closure(0).join(",")
  expect seconds(samples.parts, script) == (139, 21, 40)
  expect seconds(samples.interlocked, script) == (149, 11, 40)
}

test "a delay that ran out while something else was still awaited is machinery time" {
  description = "{samples.parts}gate lower after lights on + 10s, bolt unlock"
  script = [
    "0 lights on, 8 bolt unlocking, 12 bolt unlocked, 12 gate lowering, 20 gate down",
    "20 gate raising, 20 bolt locking, 24 bolt locked, 30 gate up, 30 lights off",
  ]
  expect seconds(description, script.join(",")) == (30, 0, 0)
}

test "a lock that began to move just before the road was closed is machinery time" {
  script = "0 bolt unlocking, 1 lights on, 20 bolt unlocked, 20 bolt locking, 31 bolt locked, 31 lights off"
  expect seconds(samples.parts, script) == (30, 0, 0)
}

fn deck_seconds(script: Str) -> (Int, Int, Int) { seconds(samples.parts, script) }

test deck_seconds {
  // Leaves that move together count once.
  "0 leaf raising, 2 other raising, 10 leaf up, 12 other up, 50 leaf lowering, 50 other lowering, 60 leaf down, 60 other down" =>
    (22, 0, 38)

  // The pauses between one leaf and the other are the boat's.
  "0 leaf raising, 10 leaf up, 13 other raising, 23 other up, 50 other lowering, 60 other down, 64 leaf lowering, 74 leaf down" =>
    (40, 0, 34)

  // That also goes for a leaf that leaves or reaches its seat just as the other starts or stops.
  "0 leaf raising, 5 leaf stopped, 20 leaf raising, 20 other raising, 25 leaf up, 30 other up, 30 leaf lowering, 30 other lowering, 40 leaf down, 40 other down" =>
    (25, 0, 15)
  "0 leaf raising, 0 other raising, 10 leaf up, 10 other up, 10 leaf lowering, 15 other lowering, 20 leaf down, 20 other stopped, 50 other lowering, 55 other down" =>
    (25, 0, 30)

  // A partial lift has boat time, and so does a deck that's held halfway for a late boat.
  "0 leaf raising, 5 leaf stopped, 30 leaf lowering, 35 leaf down" => (10, 0, 25)
  "0 leaf raising, 10 leaf up, 20 leaf lowering, 25 leaf stopped, 28 leaf raising, 33 leaf up, 40 leaf lowering, 50 leaf down" =>
    (30, 0, 20)

  // With the decks down, no time is a boat's.
  "0 lights on, 60 lights off"                                     => (0, 60, 0)
  "0 lights on, 0 leaf raising, 5 leaf lowering, 10 leaf down, 40 leaf raising, 45 leaf lowering, 50 leaf down, 50 lights off" =>
    (20, 30, 0)
}

fn lifts_of(script: Str) -> List<Lift> {
  bridge = samples.bridge(samples.parts)
  lifts(bridge, only_closure(bridge, script))
}

test lifts_of {
  "0 lights on, 9 lights off" => []
  "0 leaf raising, 1 other raising, 5 leaf up, 6 other up, 7 leaf lowering, 7 other lowering, 9 leaf down, 9 other down" => [:full]
  "0 leaf raising, 2 leaf stopped, 3 leaf raising, 5 leaf up, 7 leaf lowering, 9 leaf down" => [:full]
  "0 leaf raising, 4 leaf up, 5 leaf lowering, 6 leaf raising, 7 leaf lowering, 9 leaf down" => [:full, :partial]
}

test "the chain that finishes last holds the road, and not the slowest movement" {
  bridge = samples.bridge("""
    bridge b
    barrier a-in a-out b-in b-out
    a-out lower after a-in lower
    b-out lower after b-in lower
    """)
  closure = only_closure(
    bridge,
    [
      "0 a-in lowering, 10 a-in down, 11 a-out lowering, 20 a-out down",
      "0 b-in lowering, 12 b-in down, 12 b-out lowering, 18 b-out down",
      "50 a-in raising, 50 a-out raising, 50 b-in raising, 50 b-out raising",
      "55 a-in up, 55 a-out up, 57 b-in up, 55 b-out up",
    ].join(","),
  )

  expect holders(bridge, closure) == ["a-in lower", "a-out lower", "b-in raise"]
}

fn holders(bridge: Bridge, closure: Closure) -> List<Text> {
  var names = List<Text>()
  for at, is_critical in critical_path(closure).steps {
    if is_critical { names.push(bridge.label(closure.steps[at].movement.action)) }
  }

  names
}

fn held_by(script: Str) -> Text {
  bridge = samples.bridge(samples.parts)
  holders(bridge, only_closure(bridge, script)).join(", ")
}

test held_by {
  // Twin leaves finish in the same second.
  "0 leaf raising, 0 other raising, 9 leaf up, 9 other up, 20 leaf lowering, 20 other lowering, 29 leaf down, 28 other down"        =>
    "leaf raise, other raise, leaf lower"

  // The lock is still moving when the road reopens.
  "0 gate lowering, 9 gate down, 10 bolt unlocking, 15 bolt unlocked, 20 gate raising, 20 bolt locking, 29 gate up, 35 bolt locked" =>
    "gate lower, bolt unlock, gate raise"

  // Each movement starts in the second in which the last one ends.
  "0 gate lowering, 9 gate down, 9 leaf raising, 20 leaf up, 30 leaf lowering, 40 leaf down, 40 gate raising, 49 gate up"           =>
    "gate lower, leaf raise, leaf lower, gate raise"
}

// The start and end of each delay that held the road, in seconds.
fn holding_delays(waits: Str, script: Str) -> List<(Int, Int)> {
  closure = only_closure(samples.bridge(samples.parts + waits), script)
  critical_path(closure).delays.map(span => (span.start / 1000, span.end / 1000))
}

test "a delay holds the road if it was the last thing that a movement waited for" {
  waits = "gate lower after lights on + 10s, bolt unlock"
  start = "0 lights on, 0 bolt unlocking"
  rest = "12 gate lowering, 20 gate down, 20 gate raising, 20 bolt locking, 24 bolt locked, 30 gate up, 30 lights off"
  expect holding_delays(waits, "{start}, 8 bolt unlocked, {rest}") == [(0, 10)]
  expect holding_delays(waits, "{start}, 12 bolt unlocked, {rest}") == []
}

test "a delay doesn't hold the road if the movement that waited for it held nothing up" {
  script = "0 lights on, 0 leaf raising, 10 gate lowering, 15 gate down, 15 gate raising, 20 gate up, 30 leaf up, 30 leaf lowering, 60 leaf down, 60 lights off"
  expect holding_delays("gate lower after lights on + 10s", script) == []
}

test "a delay before the lights go off holds the road" {
  script = "0 lights on, 0 gate lowering, 5 gate down, 5 gate raising, 10 gate up, 13 lights off"
  expect holding_delays("lights off after gate raise + 3s", script) == [(10, 13)]
}
