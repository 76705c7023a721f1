// Instants and stretches of time.
import time

// Milliseconds since the start of 1970, in UTC.
pub type Instant = Int

pub fn timestamp(instant: Instant) -> Text { time.format(Moment.from_ms(instant)) }

pub data Span { start: Instant, end: Instant } where start <= end

pub fn Span.length_ms(self) -> Int { @end - @start }

pub fn Span.touches(self, other: Span) -> Bool { @start <= other.end and other.start <= @end }

// Whether the millisecond that begins at `instant` is inside one of the spans.
pub spec fn covers(spans: [Span], instant: Int) -> Bool {
  any span in spans { span.start <= instant < span.end }
}

// Whether the spans are in order, with some time between any two.
pub spec fn are_apart(spans: [Span]) -> Bool {
  every i in 0..spans.size {
    every j in i + 1..spans.size { spans[i].end < spans[j].start }
  }
}

// Joins the spans that overlap or touch.
pub fn merge(spans: [Span]) -> List<Span> {
  claim are_apart(result)
  claim every instant: Int { covers(result, instant) == covers(spans, instant) }

  sorted = spans.sorted_by(span => span.start)
  var merged = List<Span>()
  for index, span in sorted {
    invariant are_apart(merged)
    invariant every done in merged {
      every later in sorted[index..] { done.start <= later.start }
    }

    invariant every instant: Int { covers(merged, instant) == covers(sorted[..index], instant) }

    if edit merged.last() is some(last) and span.start <= last.end {
      last.end = max(last.end, span.end)
    } else {
      merged.push(span)
    }
  }

  merged
}
