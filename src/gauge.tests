import ./samples { day_ms }

// One reading a day, each with a digit's speed.
fn daily(digits: Str) -> List<Reading> {
  List.filled_by(digits.size, day => Reading { time: day * day_ms, value: F64(digits[day] - '0') })
}

// The speeds that are trusted, and the days of each stuck run.
fn outline(digits: Str) -> Text {
  sifted = sift(daily(digits), :wind)
  runs = sifted.stuck.map(fault => " {fault.span.start / day_ms}-{fault.span.end / day_ms}")
  sifted.trusted.map(reading => "{reading.value}").join("") + runs.join("")
}

test outline {
  ""                     => ""
  "000000000"            => "000000000"
  "10000000000"          => "1 1-10"
  "0000010000000"        => "0000010000000"
  "00000000001111111111" => " 0-9 10-19"

  // Taking out one run doesn't join its neighbours into another.
  "33333000000000033333" => "3333333333 5-14"
}

test "what's left of both sources is pooled, in order of time and then of value" {
  (one, other) = (daily("510000000000"), daily("2345"))
  pooled =
    pool(each(Sources { own: one, station: other }, Sources { own: other, station: one }), :wind)
  expect pooled.trusted.map(reading => reading.value) == [2.0, 5.0, 1.0, 3.0, 4.0, 5.0]
  expect pooled.stuck.size == 1
}

test "two sources don't make one run, and each has its own fault" {
  steady = daily("0000000000")
  expect pool(Sources { own: steady[..5], station: steady[5..] }, :wind).trusted == steady
  expect pool(Sources { own: steady, station: steady }, :wind).stuck.size == 2
}
