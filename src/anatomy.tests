import ./samples

fn only_closure(bridge: Bridge, script: Str) -> Closure {
  history = closures.rebuild(bridge, samples.log(bridge, script), samples.lost_after_ms)
  [closure] = history.closures else panic("expected one closure")
  closure
}

// Machinery, operator and boat time, in seconds.
fn seconds(description: Str, script: Str) -> (Int, Int, Int) {
  bridge = samples.bridge(description)
  times = break_down(bridge, only_closure(bridge, script))
  (times.machinery_ms / 1000, times.operator_ms / 1000, times.boat_ms / 1000)
}

test "a delay in the description is machinery time" {
  script = samples.plain_closure(0).join(",")
  expect seconds(samples.parts, script) == (139, 21, 40)
  expect seconds(samples.interlocked, script) == (149, 11, 40)
}

fn deck_seconds(script: Str) -> (Int, Int, Int) { seconds(samples.parts, script) }

test deck_seconds {
  // Leaves that move together count once.
  "0 leaf raising, 2 other raising, 10 leaf up, 12 other up, 50 leaf lowering, 50 other lowering, 60 leaf down, 60 other down" =>
    (22, 0, 38)

  // The pauses between one leaf and the other are the operator's.
  "0 leaf raising, 10 leaf up, 13 other raising, 23 other up, 50 other lowering, 60 other down, 64 leaf lowering, 74 leaf down" =>
    (40, 7, 27)

  // A partial lift has boat time, and so does a deck that's held halfway for a late boat.
  "0 leaf raising, 5 leaf stopped, 30 leaf lowering, 35 leaf down" => (10, 0, 25)
  "0 leaf raising, 10 leaf up, 20 leaf lowering, 25 leaf stopped, 28 leaf raising, 33 leaf up, 40 leaf lowering, 50 leaf down" =>
    (30, 0, 20)

  // With the decks down, no time is a boat's.
  "0 lights on, 60 lights off"                                     => (0, 60, 0)
  "0 lights on, 0 leaf raising, 5 leaf lowering, 10 leaf down, 40 leaf raising, 45 leaf lowering, 50 leaf down, 50 lights off" =>
    (20, 30, 0)
}
