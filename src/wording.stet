// How times and tables are written.
import printf
import time
import unicode
import ./spans { Instant }

// Such as "2026-03-02 07:30:00", in UTC.
pub fn date_time(instant: Instant) -> Text {
  moment = Moment.from_ms(instant)
  clock = time.time_of_day(moment)
  "{time.date(moment)} {clock.hour.zero_pad(2)}:{clock.minute.zero_pad(2)}:{clock.second.zero_pad(2)}"
}

pub fn rounded_seconds(ms: Int) -> Int { (ms + 500) / 1000 }

// Such as "4:46" or "1:02:03".
pub fn clock_time(count: Int) -> Text {
  rest = (count % 60).zero_pad(2)
  if count < 3600 { return "{count / 60}:{rest}" }
  "{count / 3600}:{(count / 60 % 60).zero_pad(2)}:{rest}"
}

pub fn length(ms: Int) -> Text { clock_time(rounded_seconds(ms)) }

pub fn seconds(amount: F64) -> Text { "{amount.to_fixed(1)} s" }

// Such as "+1.5" or "-0.2". An amount that rounds to nothing is "+0.0".
pub fn signed(amount: F64) -> Text {
  "{if amount <= -0.05 { "-" } else { "+" }}{amount.abs().to_fixed(1)}"
}

// Such as "-3.5". An amount that rounds to nothing has no sign.
pub fn rounded(amount: F64, places: Int) -> Text {
  size = amount.abs().to_fixed(places)
  if amount < 0.0 and size.to_float() != 0.0 { "-{size}" } else { size }
}

// `layout` has an l or an r for each column.
pub fn indented_table(rows: [List<Text>], layout: Str) -> Text {
  alignments =
    layout.bytes.map(letter => if letter == 'r' { unicode.Align.right } else { unicode.Align.left })
  unicode.format_table(rows, alignments).lines().map(row => "  {row}\n").join("")
}

// Names come from the user's files, so a line that holds one is made safe for a terminal.
pub fn line(text: Str) -> Text { "{printf.replace_control_chars(text)}\n" }

test length {
  0         => "0:00"
  59_500    => "1:00"
  3_723_000 => "1:02:03"
}

test rounded {
  -3.5, 1  => "-3.5"
  -0.04, 1 => "0.0"
  -0.4, 0  => "0"
  -0.6, 0  => "-1"
}
