import ./samples

// The seconds that went on delays, barriers, locks and decks, in each closure.
fn seconds(waits: Str, script: Str) -> List<List<Int>> {
  bridge = samples.bridge(samples.parts + waits)
  samples.history(bridge, script).closures
    .map(closure => { shares(bridge, closure).map(ms => ms / 1000) })
}

test "work that's done by itself all counts" {
  script = samples.plain_closure(0).join(",")
  expect seconds("", script) == [[0, 23, 16, 100]]
  expect seconds("gate lower after lights on + 10s", script) == [[10, 23, 16, 100]]
  expect seconds("", "0 lights on, 60 lights off") == [[0, 0, 0, 0]]
}

test "leaves that move together count once, and so does each piece of an interrupted travel" {
  script = [
    "0 leaf raising, 2 other raising, 10 leaf up, 12 other stopped",
    "50 leaf lowering, 55 leaf raising, 60 leaf up",
    "70 leaf lowering, 70 other lowering, 80 leaf down, 80 other down",
  ]
  expect seconds("", script.join(",")) == [[0, 0, 0, 32]]
}

test "a lock only counts while the road is closed, even if it runs on into the next closure" {
  script = [
    "0 bolt unlocking, 3 lights on, 8 bolt unlocked, 20 bolt locking, 22 lights off",
    "25 lights on, 28 bolt locked, 40 lights off",
  ]
  expect seconds("", script.join(",")) == [[0, 0, 7, 0], [0, 0, 3, 0]]
}

test "time that's shared goes to what held the road" {
  lowering = "0 gate lowering, 0 bolt unlocking"
  raising = "50 gate raising, 60 gate up, 70 bolt locking, 75 bolt locked"
  expect seconds("", "{lowering}, 8 bolt unlocked, 12 gate down, {raising}") == [[0, 22, 0, 0]]
  expect seconds("", "{lowering}, 8 gate down, 12 bolt unlocked, {raising}") == [[0, 10, 12, 0]]

  // If they tie, it's the barrier's.
  expect seconds("", "{lowering}, 8 gate down, 8 bolt unlocked, {raising}") == [[0, 18, 0, 0]]
}

test "shared time goes to what held the road, even if something else finishes later" {
  script = [
    "0 gate lowering, 0 bolt unlocking, 8 bolt unlocked, 8 leaf raising, 12 gate down, 20 leaf up",
    "30 leaf lowering, 40 leaf down, 40 gate raising, 45 bolt locking, 50 gate up, 55 bolt locked",
  ]
  expect seconds("leaf raise after bolt unlock", script.join(",")) == [[0, 10, 8, 22]]
}

test "a warning gets the time of a lock that it outlasts, but not of one that outlasts it" {
  waits = "gate lower after lights on + 10s, bolt unlock"
  start = "0 lights on, 2 bolt unlocking"
  rest = "12 gate lowering, 20 gate down, 20 gate raising, 30 gate up, 30 lights off, 40 bolt locking, 45 bolt locked"
  expect seconds(waits, "{start}, 8 bolt unlocked, {rest}") == [[10, 18, 0, 0]]
  expect seconds(waits, "{start}, 12 bolt unlocked, {rest}") == [[2, 18, 10, 0]]
}
