// How times and tables are written.
import printf
import time
import unicode
import ./anatomy { Breakdown }
import ./kinds { Shares, Work }
import ./spans { Instant }

// Such as "2026-03-02 07:30:00", in UTC.
pub fn date_time(instant: Instant) -> Text {
  moment = Moment.from_ms(instant)
  clock = time.time_of_day(moment)
  "{time.date(moment)} {clock.hour.zero_pad(2)}:{clock.minute.zero_pad(2)}:{clock.second.zero_pad(2)}"
}

fn rounded_seconds(ms: Int) -> Int { (ms + 500) / 1000 }

// Such as "4:46" or "1:02:03".
fn clock_time(count: Int) -> Text {
  rest = (count % 60).zero_pad(2)
  if count < 3600 { return "{count / 60}:{rest}" }
  "{count / 3600}:{(count / 60 % 60).zero_pad(2)}:{rest}"
}

pub fn length(ms: Int) -> Text { clock_time(rounded_seconds(ms)) }

pub fn seconds(amount: F64) -> Text { "{amount.to_fixed(1)} s" }

// Such as "+1.5" or "-0.2". An amount that rounds to nothing is "+0.0".
pub fn signed(amount: F64) -> Text {
  "{if amount <= -0.05 { "-" } else { "+" }}{amount.abs().to_fixed(1)}"
}

// Such as "-3.5". An amount that rounds to nothing has no sign.
pub fn rounded(amount: F64, places: Int) -> Text {
  size = amount.abs().to_fixed(places)
  if amount < 0.0 and size.to_float() != 0.0 { "-{size}" } else { size }
}

// The headings over `breakdown_cells`, or over `with_kinds` of them.
pub fn time_headings(by_kind: Bool) -> List<Text> {
  headings: List<Text> = ["closed", "machinery", "operator", "boat"]
  if by_kind {
    in_place_of_machinery(headings, Work.all.map(work => "{work.name}"))
  } else {
    headings
  }
}

fn in_place_of_machinery(row: [Text], cells: [Text]) -> List<Text> { row[..1] + cells + row[2..] }

// The closed, machinery, operator and boat times.
pub fn breakdown_cells(times: Breakdown) -> List<Text> {
  whole_seconds(times).map(count => clock_time(count))
}

// It's the running total that's rounded, so that the three parts still add up to the whole.
fn whole_seconds(times: Breakdown) -> [Int; 4] {
  require times.machinery_ms >= 0, times.operator_ms >= 0, times.boat_ms >= 0
  claim result[0] == result[1] + result[2] + result[3]
  claim (result[1] * 1000 - times.machinery_ms).abs() < 1000
    and (result[2] * 1000 - times.operator_ms).abs() < 1000
    and (result[3] * 1000 - times.boat_ms).abs() < 1000

  machinery = rounded_seconds(times.machinery_ms)
  with_operator = rounded_seconds(times.machinery_ms + times.operator_ms)
  closed = rounded_seconds(times.machinery_ms + times.operator_ms + times.boat_ms)
  [closed, machinery, with_operator - machinery, closed - with_operator]
}

// `row` is from `breakdown_cells`. Its machinery time gives way to the average of these shares.
pub fn with_kinds(row: [Text], shares: [Shares]) -> List<Text> {
  var totals: Shares = [0; 4]
  for at, edit total in totals { total = shares.sum(it => it[at]) }
  in_place_of_machinery(row, average_seconds(totals, shares.size).map(count => clock_time(count)))
}

// Here too it's the running total that's rounded, so that the four add up to the machinery time.
fn average_seconds(totals: Shares, count: Int) -> [Int; 4] {
  require count > 0, totals.all(ms => ms >= 0)
  claim result.sum() == rounded_seconds(totals.sum() / count)
  claim every at in 0..4 {
    (result[at] * 1000 * count - totals[at]).abs() < 1000 * count
  }

  claim every at in 0..4 { result[at] >= 0 }

  [delays, barriers, locks, decks] = totals
  first = rounded_mean(delays, count)
  second = rounded_mean(delays + barriers, count)
  third = rounded_mean(delays + barriers + locks, count)
  fourth = rounded_mean(delays + barriers + locks + decks, count)
  [first, second - first, third - second, fourth - third]
}

fn rounded_mean(total_ms: Int, count: Int) -> Int {
  require total_ms >= 0, count > 0
  claim -500 * count <= total_ms - result * 1000 * count < 500 * count

  rounded_seconds(total_ms / count)
}

// `layout` has an l or an r for each column.
pub fn indented_table(rows: [List<Text>], layout: Str) -> Text {
  alignments =
    layout.bytes.map(letter => if letter == 'r' { unicode.Align.right } else { unicode.Align.left })
  unicode.format_table(rows, alignments).lines().map(row => "  {row}\n").join("")
}

// Names come from the user's files, so a line that holds one is made safe for a terminal.
pub fn line(text: Str) -> Text { "{printf.replace_control_chars(text)}\n" }

test length {
  0         => "0:00"
  59_500    => "1:00"
  3_723_000 => "1:02:03"
}

test rounded {
  -3.5, 1  => "-3.5"
  -0.04, 1 => "0.0"
  -0.4, 0  => "0"
  -0.6, 0  => "-1"
}

expect breakdown_cells(Breakdown { machinery_ms: 1400, operator_ms: 1400, boat_ms: 1400 })
  == ["0:04", "0:01", "0:02", "0:01"]

test average_seconds {
  [1400, 1400, 1400, 1400], 1 => [1, 2, 1, 2]
  [500, 0, 499, 0], 1         => [1, 0, 0, 0]

  // Rounding each average down to a millisecond first would lose the second.
  [749, 749, 1, 1], 3         => [0, 0, 0, 1]
}
