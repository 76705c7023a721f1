import ./samples

fn history_of(script: Str) -> History {
  bridge = samples.bridge(samples.parts)
  samples.history(bridge, script)
}

fn outline(script: Str) -> Text {
  history_of(script).closures
    .map(closure => {
      end = if closure.is_in_doubt() { "?" } else { "{closure.span.end / 1000}" }
      "{closure.began() / 1000}-{end} ({closure.steps.size})"
    })
    .join(", ")
}

const lift = "20 leaf raising, 30 leaf up, 40 leaf lowering, 50 leaf down"
const shut = "0 lights on, 5 gate lowering, 10 gate down, 20 leaf raising, 30 leaf up, 40 leaf lowering, 50 leaf down"
const second_lift = "2000 leaf raising, 2010 leaf up, 2020 leaf lowering, 2030 leaf down, 2040 gate raising, 2045 gate up, 2050 lights off"

test outline {
  ""                      => ""
  lift                    => "20-50 (2)"

  // A second lift belongs to the same closure, however near the road came to reopening.
  "{shut}, {second_lift}" => "0-2050 (8)"
  "{shut}, 60 gate raising, 62 gate lowering, 64 gate down, {second_lift}" => "0-2050 (10)"
  "{shut}, 60 gate raising, 65 gate up, 70 gate lowering, 75 gate down, {second_lift}" => "0-2050 (10)"
  "{shut}, 60 lights off, 1990 lights on, {second_lift}" => "0-2050 (10)"
  "0 lights on, 9 lights off, 9 lights on, 20 lights off" => "0-20 (4)"

  // One second of open road makes two closures.
  "0 lights on, 9 lights off, 10 lights on, 20 lights off" => "0-9 (2), 10-20 (2)"

  // A lock doesn't close the road.
  "0 bolt unlocking, 5 bolt unlocked, {lift}, 90 bolt locking, 95 bolt locked" => "20-50 (2)"
}

test "whichever line is lost, its closure is in doubt and its neighbours aren't" {
  var middle = samples.plain_closure(3600)
  middle.remove(each(0..14))
  script = samples.plain_closure(0) + middle + samples.plain_closure(7200)
  history = history_of(script.join(","))
  expect history.closures.map(closure => closure.is_in_doubt()) == [false, true, false]
  expect history.closures[2].span == Span { start: 7_200_000, end: 7_400_000 }
}

test "a log that begins or ends partway through a closure has that one in doubt" {
  cut = each(1..14)
  script = samples.plain_closure(0)[cut..]
    + samples.plain_closure(3600)
    + samples.plain_closure(7200)[..cut]
  expect history_of(script.join(",")).closures.map(closure => closure.is_in_doubt())
    == [true, false, true]
}

test "an outage partway through a closure doesn't swallow the next one" {
  script = samples.plain_closure(0)[..each(1..14)] + samples.plain_closure(86_400)
  expect history_of(script.join(",")).closures.map(closure => closure.is_in_doubt())
    == [true, false]
}

test "a lost line doesn't cut a long closure into pieces that pass for whole ones" {
  lifts = "{lift}, 2000 leaf raising, 2010 leaf up, 2020 leaf lowering, 2030 leaf down"
  expect outline("5 gate lowering, 10 gate down, {lifts}, 2900 gate up") == "5-? (6)"
  expect outline("0 lights on, {lifts}, 5000 lights on, 5009 lights off")
    == "0-? (3), 2000-? (2), 5000-5009 (2)"
  expect outline("0 lights on, 9 lights off, {lifts}, 2900 lights off")
    == "0-9 (2), 20-? (2), 2000-? (2), 2900-? (1)"
}

test "a lock that's left undone doesn't put every later closure in doubt" {
  lifts = "{lift}, 920 leaf raising, 930 leaf up, 940 leaf lowering, 950 leaf down"
  expect outline("0 bolt unlocking, 5 bolt unlocked, {lifts}") == "20-50 (2), 920-? (2)"
}

// The faults of a bridge that has waits, with a ? before those that cast doubt.
fn faults_of(script: Str) -> Text {
  bridge = samples.bridge(samples.interlocked)
  history = samples.history(bridge, script)
  history.faults
    .map(fault => if fault.casts_doubt { "? {fault.text}" } else { fault.text })
    .join("; ")
}

fn plain_with(before: Str, after: Str) -> Text {
  samples.plain_closure(0).join(",").replace(before, after)
}

test faults_of {
  // The other leaf never moves, which counts as being down.
  samples.plain_closure(0).join(",")                            => ""
  plain_with("30 bolt unlocked,30 leaf raising", "30 leaf raising,30 bolt unlocked") => ""
  plain_with("30 leaf raising", "29 leaf raising")              => "? leaf raise didn't wait for bolt unlock"
  plain_with("10 gate lowering", "9 gate lowering")             => "gate lower didn't wait 10s after lights on"
  plain_with("170 leaf down", "170 leaf stopped, 190 leaf lowering, 191 leaf down") =>
    "? bolt lock didn't wait for leaf lower"
  "0 leaf raising, 50 leaf up, 60 leaf lowering, 110 leaf down" => "? leaf raise didn't wait for bolt unlock"
}

test "on a bridge with no lights, a second lift doesn't pass for a closure if a line is lost" {
  bridge = samples.bridge("bridge b\ndeck leaf")

  // What's missing is `900 leaf lowering`, or `925 leaf stopped`.
  script = each(
    "0 leaf raising, 60 leaf up, 930 leaf raising, 960 leaf up",
    "0 leaf raising, 60 leaf up, 900 leaf lowering, 1300 leaf raising, 1325 leaf up",
  )
  expect samples.history(bridge, "{script}, 1400 leaf lowering, 1460 leaf down").closures
    .all(closure => closure.is_in_doubt())
}

fn silent_faults(script: Str) -> Text {
  history_of(script).faults.map(fault => "{fault.time / 1000} {fault.text}").join("; ")
}

test silent_faults {
  "0 lights on, 7200 lights off"                 => ""
  "0 lights on, 7201 lights off"                 => "0 nothing was logged for 2:00:01"

  // A part that has never moved is already at its road end.
  "0 lights on, 5000 leaf down, 9000 lights off" => "0 nothing was logged for 2:30:00"

  // A lock that set out before the closure ends a silence when it arrives.
  "0 bolt unlocking, 1 lights on, 9 bolt unlocked, 7209 bolt locking, 7215 bolt locked, 7220 lights off" => ""

  // Another doubt comes first.
  "0 lights on, 9000 leaf up, 9010 leaf lowering, 9020 leaf down, 9030 lights off" => "9000 leaf finished a movement whose start isn't logged"
}

test "a broken wait takes the place of a silence only if it casts doubt" {
  late_end = plain_with("200 lights off", "9198 lights off")
  expect faults_of(late_end.replace("30 leaf raising", "29 leaf raising"))
    == "? leaf raise didn't wait for bolt unlock"
  expect faults_of(late_end.replace("10 gate lowering", "9 gate lowering"))
    == "gate lower didn't wait 10s after lights on; ? nothing was logged for 2:30:00"
}
