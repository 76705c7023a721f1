// Instants and stretches of time.
import time

// Milliseconds since the start of 1970, in UTC.
pub type Instant = Int

pub fn timestamp(instant: Instant) -> Text { time.format(Moment.from_ms(instant)) }

pub fn day_of(instant: Instant) -> time.Date { time.date(Moment.from_ms(instant)) }

pub fn month_of(instant: Instant) -> time.YearMonth { day_of(instant).year_month() }

pub fn days_between(earlier: Instant, later: Instant) -> F64 { F64(later - earlier) / 86_400_000.0 }

pub data Span { start: Instant, end: Instant } where start <= end

pub fn Span.length_ms(self) -> Int { @end - @start }

pub fn Span.touches(self, other: Span) -> Bool { @start <= other.end and other.start <= @end }

pub spec fn Span.contains(self, other: Span) -> Bool { @start <= other.start and other.end <= @end }

// Whether the millisecond that begins at `instant` is inside one of the spans.
pub spec fn covers(spans: [Span], instant: Int) -> Bool {
  any span in spans { span.start <= instant < span.end }
}

// Whether the spans are in order, with some time between any two.
pub spec fn are_apart(spans: [Span]) -> Bool {
  every i in 0..spans.size {
    every j in i + 1..spans.size { spans[i].end < spans[j].start }
  }
}

// Joins the spans that overlap or touch.
pub fn merge(spans: [Span]) -> List<Span> {
  claim are_apart(result)
  claim every instant: Int { covers(result, instant) == covers(spans, instant) }
  claim every span in spans {
    any block in result { block.start <= span.start and span.end <= block.end }
  }

  claim every block in result {
    spans.any(span => span.start == block.start) and spans.any(span => span.end == block.end)
  }

  sorted = spans.sorted_by(span => span.start)
  var merged = List<Span>()
  for index, span in sorted {
    invariant every done in merged {
      every later in sorted[index..] { done.start <= later.start }
    }

    invariant every instant: Int { covers(merged, instant) == covers(sorted[..index], instant) }

    if edit merged.last() is some(last) and span.start <= last.end {
      last.end = max(last.end, span.end)
    } else {
      merged.push(span)
    }
  }

  merged
}

pub fn touches_any(blocks: [Span], span: Span) -> Bool {
  proved require are_apart(blocks)
  claim result == any block in blocks { block.touches(span) }

  blocks.get(blocks.partition_point(block => block.end < span.start)) is some(next)
    and next.touches(span)
}

// Those of the blocks that reach into `span`.
pub fn overlapping(blocks: [Span], span: Span) -> List<Span> {
  proved require are_apart(blocks)
  claim every instant in span.start..span.end { covers(result, instant) == covers(blocks, instant) }

  first = blocks.partition_point(block => block.end < span.start)
  end = blocks.partition_point(block => block.start <= span.end)
  blocks[first..end]
}

// How many of the milliseconds in start..end are inside at least one of the spans.
pub spec fn count_covered(spans: [Span], start: Int, end: Int) -> Int {
  range_list(start, end).count(instant => covers(spans, instant))
}

// Counting on from `done`, over a stretch that's bare until `start` and then covered until `end`.
proof fn count_next_block(spans: [Span], from: Int, done: Int, start: Int, end: Int) {
  require from <= done <= start <= end
  require every instant in done..end { covers(spans, instant) == (instant >= start) }
  claim count_covered(spans, from, end) == count_covered(spans, from, done) + end - start
  decreases end - done

  if end > done {
    count_next_block(spans, from, done, min(start, end - 1), end - 1)
  }
}

// How much of `within` the spans cover, where any overlap counts once.
pub fn covered_ms(spans: [Span], within: Span) -> Int {
  claim result == count_covered(spans, within.start, within.end)

  blocks = merge(spans)
  var total = 0, done = within.start
  for index, block in blocks {
    invariant total == count_covered(spans, within.start, done)
    invariant every instant in done..within.end {
      covers(spans, instant) == covers(blocks[index..], instant)
    }

    start = block.start.clamp(done, within.end)
    end = block.end.clamp(start, within.end)
    proof count_next_block(spans, within.start, done, start, end)
    total += end - start
    done = end
  }

  proof count_next_block(spans, within.start, done, within.end, within.end)
  total
}
