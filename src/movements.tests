import ./logs { Signal }

table Word | signal: Signal {
  raising  | :start(:river)
  up       | :arrive(:river)
  lowering | :start(:road)
  down     | :arrive(:road)
  stopped  | :stop
  on       | :switch(:river)
  off      | :switch(:road)
}

// Follows a script such as "0 raising, 60 up". A movement is lost after 100, and the log ends
// at 999.
fn follow_script(script: Str) -> Trace {
  events = script.split(',').map(entry => {
    words = entry.words().list()
    word = Word.from_name(words[1]) else panic("not an event")
    Event { time: words[0].to_int() else panic("not a time"), signal: word.signal }
  })

  follow(0, events, 999, 100)
}

fn outline(script: Str) -> Text {
  found = follow_script(script)
  movements = found.movements.map(it => "{it.outcome.name} {it.span.start}-{it.span.end}")
  holes = found.holes.map(hole => "{hole.flaw.name}! {hole.span.start}-{hole.span.end}")
  (movements + holes).join(", ")
}

test outline {
  "0 raising, 60 up, 500 lowering, 570 down"     => "full 0-60, full 500-570"
  "0 raising, 100 up, 101 up, 110 lowering, 170 down, 171 down" => "full 0-100, full 110-170"
  "0 on, 500 off"                                => "switched 0-0, switched 500-500"

  // Interruptions
  "0 raising, 30 stopped, 90 lowering, 120 down" => "stopped 0-30, completed 90-120"
  "0 raising, 30 stopped, 30 raising, 60 up, 70 lowering, 130 down" =>
    "stopped 0-30, completed 30-60, full 70-130"
  "0 raising, 60 up, 70 lowering, 90 raising, 110 up, 120 lowering, 180 down" =>
    "full 0-60, reversed 70-90, completed 90-110, full 120-180"

  // Missing lines
  "0 raising, 60 up, 150 down"                   => "full 0-60, unknown 150-150, no_start! 60-150"
  "0 raising, 90 down"                           => "unknown 0-90, no_start! 0-90"
  "0 raising, 101 lowering, 160 down"            => "unknown 0-0, completed 101-160, no_end! 0-100"
  "0 raising, 20 raising, 50 lowering, 90 down"  =>
    "unknown 0-20, reversed 20-50, completed 50-90, no_end! 0-20"
  "500 stopped, 510 raising, 540 up, 550 lowering, 610 down" =>
    "completed 510-540, full 550-610, no_start! 400-500"
  "500 lowering, 560 down"                       => "completed 500-560, no_return! 400-500"
  "0 on, 800 on, 900 off"                        => "switched 0-0, switched 800-800, switched 900-900, no_return! 0-100"
  "0 raising, 60 up, 70 lowering, 130 down, 200 raising, 291 lowering, 351 down" =>
    "full 0-60, full 70-130, reversed 200-291, completed 291-351, overran! 200-291"
  "0 raising, 60 up, 70 lowering, 130 down, 200 raising, 290 lowering, 350 down" =>
    "full 0-60, full 70-130, reversed 200-290, completed 290-350"
  "950 raising"                                  => "unknown 950-950, no_end! 950-999, unfinished! 999-999"
}

test "a part is away from when it sets out until it's back" {
  away = follow_script(
    "0 raising, 30 stopped, 90 lowering, 120 down, 500 raising, 505 lowering, 510 down"
  ).away
  expect away.map(span => (span.start, span.end))
    == [(0, 30), (30, 90), (90, 120), (500, 505), (505, 510)]
}
