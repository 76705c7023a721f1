const day_ms = 86_400_000

// One reading a day, each with a digit's speed.
fn daily(digits: Str) -> List<WindReading> {
  List.filled_by(digits.size, day => WindReading {
    time: day * day_ms,
    speed: F64(digits[day] - '0'),
  })
}

// The speeds that are trusted, and the days of each stuck run.
fn outline(digits: Str) -> Text {
  sifted = sift(daily(digits))
  runs = sifted.stuck.map(fault => " {fault.span.start / day_ms}-{fault.span.end / day_ms}")
  sifted.trusted.map(reading => "{reading.speed}").join("") + runs.join("")
}

test outline {
  ""                     => ""
  "000000000"            => "000000000"
  "10000000000"          => "1 1-10"
  "0000010000000"        => "0000010000000"
  "00000000001111111111" => " 0-9 10-19"

  // Taking out one run doesn't join its neighbours into another.
  "33333000000000033333" => "3333333333 5-14"
}
